// When a surface accepts a write or a fill, and what it holds afterward. None of this is compiled.

part of surface

spec fn Surface.has_shape(self, layout: Layout, width: Int, height: Int) -> Bool {
  @layout == layout and @width == width and @height == height
}

// Whether the buffers meet the surface's description, as they would have to for a frame. Nor may a
// plane's buffer be longer than both the one that described it, and its rows with their padding.
spec fn Surface.fits(self, buffers: Buffers) -> Bool {
  match @description {
    :one_buffer(stride) =>
      buffers.count == 1 and describes(buffers.first.size, @layout, @width, @height, stride)
    :each_plane(planes) => buffers.count == planes.size == @layout.weave.plane_count
      and every index, described in planes {
        (bytes, stride) = (buffers.nth(index), described.stride)
        PlaneBytes { bytes, stride }.holds(@layout, index, @width, @height)
          and (bytes.size <= described.size
            or bytes.size <= stride * @layout.row_count(index, @height))
      }
  }
}

// Whether a frame's planes are where the surface's description puts them.
spec fn Surface.is_read_by(self, frame: Frame, buffers: Buffers) -> Bool {
  frame.has_shape(@layout, @width, @height)
    and buffers.hold(frame)
    and every index, plane in frame.planes {
      match @description {
        :one_buffer(stride) => plane.start
            == described_start(@layout, index, @width, @height, stride)
          and plane.stride == described_stride(@layout, index, @width, stride)
        :each_plane(planes) => plane.start == 0 and planes.get(index)?.stride == plane.stride
      }
    }
}

// Whether a rectangle is inside the surface, and splits none of its color samples.
spec fn Surface.can_cover(self, area: Crop) -> Bool {
  is_valid(area, @width, @height, @layout.sharing)
}

spec fn Surface.accepts(self, source: Frame, area: Crop, place: Place, mirrored: Bool) -> Bool {
  source.can_crop(area)
    and @can_cover(place.covered_by(area))
    and not blends(source, area.width, @layout, mirrored)
}

// Whether this is why a valid crop can't go at a place. Any offer is one that's accepted.
spec fn Surface.is_refusal(
  self,
  reason: PlaceError,
  source: Frame,
  area: Crop,
  place: Place,
  mirrored: Bool,
) -> Bool {
  source.can_crop(area)
    and write_refusal(source, area, place, @layout, @width, @height, mirrored) == reason
    and if reason is :splits_surface_color(some(offer)) {
      @accepts(source, offer.crop, offer.place, mirrored)
    }
}

// All that a write promises. Read as a frame, its rectangle has the pixels of a copy of the crop.
spec fn Surface.is_written(
  self,
  before: Buffers,
  after: Buffers,
  source: Frame,
  area: Crop,
  place: Place,
  mirrored: Bool,
) -> Bool {
  part = @part(after, place.covered_by(area)) else return false
  picture.is_repacked(part, source, area, mirrored)
    and picture.has_only_pixels(part)
    and @changes_only(before, after, place.covered_by(area))
}

spec fn Surface.is_filled(self, before: Buffers, after: Buffers, area: Crop, color: Pixel) -> Bool {
  part = @part(after, area) else return false
  painted.is_solid(part, color)
    and picture.has_only_pixels(part)
    and @changes_only(before, after, area)
}

// Whether every byte and every pixel outside a rectangle is as it was.
spec fn Surface.changes_only(self, before: Buffers, after: Buffers, area: Crop) -> Bool {
  was = @frame(before) catch _ { return false }
  now = @frame(after) catch _ { return false }
  part = @part(before, area) else return false
  painted.keeps_other_bytes(before, after, part) and painted.keeps_other_pixels(was, now, area)
}

// A rectangle of the surface, read as a frame.
spec fn Surface.part(self, buffers: Buffers, area: Crop) -> Frame? {
  whole = @frame(buffers) catch _ { return none }
  whole.cropped(area) catch _ { return none }
}

spec fn Surface.has_window(self, window: Window, buffers: Buffers, area: Crop) -> Bool {
  buffers.has_no_extras()
    and @part(buffers, area) is some(part)
    and window.is_of(part, buffers.count)
}

proof fn surface_has_window(surface: Surface, window: Window, buffers: Buffers, area: Crop) {
  require surface.has_window(window, buffers, area)
  claim window.fits(buffers)

  whole = surface.frame(buffers)
  part = whole.cropped(area)
  window_fits(window, buffers, whole, part, area)
}

proof fn area_is_painted(
  surface: Surface,
  window: Window,
  before: Buffers,
  after: Buffers,
  area: Crop,
  paint: Paint,
) {
  require surface.has_window(window, before, area), after.count == before.count
  require window.takes(paint), window.has_paint(paint, after), window.keeps_rest(before, after)
  claim surface.changes_only(before, after, area)
  claim surface.part(after, area) is some(shown) and paint.is_shown_by(shown)

  was = surface.frame(before)
  now = surface.frame(after)
  old_part = was.cropped(area)
  new_part = now.cropped(area)
  prove painted.are_alike(was, now)
  painted.crop_is_inside(old_part, was, area)
  painted.crop_is_inside(new_part, now, area)
  prove window.is_of(new_part, after.count)
  other_bytes_are_kept(window, before, after, old_part)
  painted.other_pixels_are_kept(before, after, was, now, old_part, area)
  paint_is_shown(window, paint, after, now, new_part, area)
}

// `part` is the crop of `source` that was written.
proof fn crop_is_written(
  surface: Surface,
  window: Window,
  before: Buffers,
  after: Buffers,
  part: Frame,
  source: Frame,
  area: Crop,
  place: Place,
  mirrored: Bool,
) {
  require surface.has_window(window, before, place.covered_by(area)), after.count == before.count
  require window.takes(:picture(part, mirrored)),
    window.has_paint(:picture(part, mirrored), after),
    window.keeps_rest(before, after)
  require picture.shows(part, source, area), part.layout == source.layout
  claim surface.is_written(before, after, source, area, place, mirrored)

  area_is_painted(surface, window, before, after, place.covered_by(area), :picture(part, mirrored))
  if surface.part(after, place.covered_by(area)) is some(shown) {
    picture.copy_is_repacked(shown, part, source, area, mirrored)
  }
}
