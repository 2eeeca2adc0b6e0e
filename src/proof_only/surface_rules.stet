// When a surface accepts a write or a fill, and what it holds afterward. None of this is compiled.

part of surface

// A call of `write`, `write_two_planes` or `write_three_planes`, with the buffers as they were
// lent. It promises one of the four things below, whichever way it ends. Only one of them can be
// true, so they also say when it's accepted, and that the buffers, the crop and the place are
// checked in order.
spec data Write {
  surface: Surface,
  before: Buffers,
  source: Frame,
  area: Crop,
  place: Place,
  mirrored: Bool,
}

// Read as a frame, the rectangle has the pixels of a copy of the crop, and nothing else has
// changed.
spec fn Write.is_done(self, after: Buffers) -> Bool {
  covered = @place.covered_by(@area)
  part = @surface.part(after, covered) else return false
  @surface.fits(@before)
    and @surface.accepts(@source, @area, @place, @mirrored)
    and picture.is_repacked(part, @source, @area, @mirrored)
    and picture.has_only_pixels(part)
    and @surface.changes_only(@before, after, covered)
}

spec fn Write.refuses_buffers(self, after: Buffers) -> Bool {
  after == @before and not @surface.fits(@before)
}

spec fn Write.refuses_crop(self, reason: CropError, after: Buffers) -> Bool {
  after == @before
    and @surface.fits(@before)
    and not @source.can_crop(@area)
    and repacked.refusal(@source, @area) == reason
}

// Any offer is one that's accepted.
spec fn Write.refuses_place(self, reason: PlaceError, after: Buffers) -> Bool {
  (layout, width, height) = (@surface.layout, @surface.width, @surface.height)
  after == @before
    and @surface.fits(@before)
    and @source.can_crop(@area)
    and not @surface.accepts(@source, @area, @place, @mirrored)
    and write_refusal(@source, @area, @place, layout, width, height, @mirrored) == reason
    and if reason is :splits_surface_color(some(offer)) {
      @surface.accepts(@source, offer.crop, offer.place, @mirrored)
    }
}

// The same for a call of `fill`, `fill_two_planes` or `fill_three_planes`, which has three endings.
spec data Fill { surface: Surface, before: Buffers, area: Crop, color: Pixel }

// Read as a frame, the rectangle has the color in every pixel, and nothing else has changed.
spec fn Fill.is_done(self, after: Buffers) -> Bool {
  part = @surface.part(after, @area) else return false
  @surface.fits(@before)
    and @surface.can_cover(@area)
    and painted.is_solid(part, @color)
    and picture.has_only_pixels(part)
    and @surface.changes_only(@before, after, @area)
}

spec fn Fill.refuses_buffers(self, after: Buffers) -> Bool {
  after == @before and not @surface.fits(@before)
}

spec fn Fill.refuses_crop(self, reason: CropError, after: Buffers) -> Bool {
  after == @before
    and @surface.fits(@before)
    and not @surface.can_cover(@area)
    and @area.refusal(@surface.width, @surface.height, @surface.layout.sharing) == reason
}

spec fn Surface.has_shape(self, layout: Layout, width: Int, height: Int) -> Bool {
  @layout == layout and @width == width and @height == height
}

// Whether the buffers meet the surface's description, as they would have to for a frame. Nor may a
// plane's buffer be longer than both the one that described it, and its rows with their padding.
spec fn Surface.fits(self, buffers: Buffers) -> Bool {
  match @description {
    :one_buffer(stride) =>
      buffers.count == 1 and describes(buffers.first.size, @layout, @width, @height, stride)
    :each_plane(planes) => buffers.count == planes.size == @layout.weave.plane_count
      and every index, described in planes {
        (bytes, stride) = (buffers.nth(index), described.stride)
        PlaneBytes { bytes, stride }.holds(@layout, index, @width, @height)
          and (bytes.size <= described.size
            or bytes.size <= stride * @layout.row_count(index, @height))
      }
  }
}

// Whether a frame's planes are where the surface's description puts them.
spec fn Surface.is_read_by(self, frame: Frame, buffers: Buffers) -> Bool {
  frame.has_shape(@layout, @width, @height)
    and buffers.hold(frame)
    and every index, plane in frame.planes {
      match @description {
        :one_buffer(stride) => plane.start
            == described_start(@layout, index, @width, @height, stride)
          and plane.stride == described_stride(@layout, index, @width, stride)
        :each_plane(planes) => plane.start == 0 and planes.get(index)?.stride == plane.stride
      }
    }
}

// Whether a rectangle is inside the surface, and splits none of its color samples.
spec fn Surface.can_cover(self, area: Crop) -> Bool {
  is_valid(area, @width, @height, @layout.sharing)
}

spec fn Surface.accepts(self, source: Frame, area: Crop, place: Place, mirrored: Bool) -> Bool {
  source.can_crop(area)
    and @can_cover(place.covered_by(area))
    and not blends(source, area.width, @layout, mirrored)
}

// Whether every byte and every pixel outside a rectangle is as it was.
spec fn Surface.changes_only(self, before: Buffers, after: Buffers, area: Crop) -> Bool {
  was = @frame(before) catch _ { return false }
  now = @frame(after) catch _ { return false }
  part = @part(before, area) else return false
  painted.keeps_other_bytes(before, after, part) and painted.keeps_other_pixels(was, now, area)
}

// A rectangle of the surface, read as a frame.
spec fn Surface.part(self, buffers: Buffers, area: Crop) -> Frame? {
  whole = @frame(buffers) catch _ { return none }
  whole.cropped(area) catch _ { return none }
}

spec fn Surface.has_window(self, window: Window, buffers: Buffers, area: Crop) -> Bool {
  buffers.has_no_extras()
    and @part(buffers, area) is some(part)
    and window.is_of(part, buffers.count)
}

proof fn surface_has_window(surface: Surface, window: Window, buffers: Buffers, area: Crop) {
  require surface.has_window(window, buffers, area)
  claim window.fits(buffers)

  whole = surface.frame(buffers)
  part = whole.cropped(area)
  window_fits(window, buffers, whole, part, area)
}

proof fn area_is_painted(
  surface: Surface,
  window: Window,
  before: Buffers,
  after: Buffers,
  area: Crop,
  paint: Paint,
) {
  require surface.has_window(window, before, area), after.count == before.count
  require window.takes(paint), window.has_paint(paint, after), window.keeps_rest(before, after)
  claim surface.changes_only(before, after, area)
  claim surface.part(after, area) is some(shown) and paint.is_shown_by(shown)

  was = surface.frame(before)
  now = surface.frame(after)
  old_part = was.cropped(area)
  new_part = now.cropped(area)
  prove painted.are_alike(was, now)
  painted.crop_is_inside(old_part, was, area)
  painted.crop_is_inside(new_part, now, area)
  prove window.is_of(new_part, after.count)
  other_bytes_are_kept(window, before, after, old_part)
  painted.other_pixels_are_kept(before, after, was, now, old_part, area)
  paint_is_shown(window, paint, after, now, new_part, area)
}

// `part` is the crop of the source that was written.
proof fn crop_is_written(call: Write, window: Window, after: Buffers, part: Frame) {
  (surface, before, covered) = (call.surface, call.before, call.place.covered_by(call.area))
  paint = Paint.picture(part, call.mirrored)

  require surface.accepts(call.source, call.area, call.place, call.mirrored)
  require surface.has_window(window, before, covered), after.count == before.count
  require window.takes(paint), window.has_paint(paint, after), window.keeps_rest(before, after)
  require picture.shows(part, call.source, call.area), part.layout == call.source.layout

  claim call.is_done(after)

  area_is_painted(surface, window, before, after, covered, paint)
  if surface.part(after, covered) is some(shown) {
    picture.copy_is_repacked(shown, part, call.source, call.area, call.mirrored)
  }
}
