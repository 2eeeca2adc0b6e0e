// How the proofs get from a window's bytes to a surface's pixels. None of this is compiled.

part of window

// `part` is a crop of the surface `whole`.
internal proof fn window_fits(
  window: Window,
  buffers: Buffers,
  whole: Frame,
  part: Frame,
  area: Crop,
) {
  require buffers.has_no_extras(), buffers.hold(whole), part.is_window_of(whole, area)
  require window.is_of(part, buffers.count)
  claim window.fits(buffers)

  painted.crop_is_inside(part, whole, area)

  // Each plane of the window is inside the same plane of the surface, and those are apart.
  spans_plane(window, buffers, whole, part, area, 0)
  if part.planes.size > 1 { spans_plane(window, buffers, whole, part, area, 1) }

  // The prover can find this one by itself, but the third plane is inside for the same reason.
  if part.planes.size > 2 { spans_plane(window, buffers, whole, part, area, 2) }
}

proof fn spans_plane(
  window: Window,
  buffers: Buffers,
  whole: Frame,
  part: Frame,
  area: Crop,
  index: Int,
) {
  require buffers.hold(whole), painted.has_planes_inside(part, whole, area)
  require window.is_of(part, buffers.count), 0 <= index < part.planes.size
  claim whole.planes[index].start <= window.starts[index]
  claim window.starts[index] + window.rows(index).span()
    <= whole.planes[index].end()
    <= buffers.nth(buffers.number_of(index)).size
}

// Whether a frame of a window's size has its paint, and nothing else.
internal spec fn Paint.is_shown_by(self, frame: Frame) -> Bool {
  picture.has_only_pixels(frame) and match self {
    :picture(source, mirrored) => picture.is_repacked(frame, source, source.whole(), mirrored)
    :solid(color) => painted.is_solid(frame, color)
  }
}

// Whether the window's rows are the frame's, and have been painted.
spec fn Window.is_painted(self, paint: Paint, buffers: Buffers, part: Frame) -> Bool {
  @is_of(part, buffers.count)
    and @takes(paint)
    and @has_paint(paint, buffers)
    and every index, plane in part.planes {
      plane.lies_in(buffers.nth(buffers.number_of(index)), plane.start, plane.stride)
    }
}

proof fn byte_is_painted(
  window: Window,
  paint: Paint,
  buffers: Buffers,
  part: Frame,
  index: Int,
  at: Int,
  y: Int,
) {
  require window.is_painted(paint, buffers, part), 0 <= index < part.planes.size
  require 0 <= at < part.planes[index].row_size, 0 <= y < part.planes[index].row_count
  claim part.planes[index].byte(at, y) == window.byte(paint, index, at, y)

  prove window.has_plane(paint, index, buffers.nth(buffers.number_of(index)), window.starts[index])
}

proof fn color_is_filled(
  window: Window,
  color: Pixel,
  buffers: Buffers,
  part: Frame,
  which: picture.Color,
  x: Int,
  y: Int,
) {
  require window.is_painted(:solid(color), buffers, part), 0 <= x < part.width, 0 <= y < part.height
  claim picture.color(part, which, x, y) == if which is :u { color.u } else { color.v }

  (layout, nth) = (part.layout, picture.position(part.layout, which))
  at = picture.color_at(layout, nth, picture.sample_of(x, layout.sharing.across))
  byte_is_painted(
    window,
    :solid(color),
    buffers,
    part,
    picture.color_plane(layout, nth),
    at,
    picture.sample_of(y, layout.sharing.down),
  )
}

// `part` is a crop of the surface `whole`, which is read from the buffers after the write.
internal proof fn paint_is_shown(
  window: Window,
  paint: Paint,
  buffers: Buffers,
  whole: Frame,
  part: Frame,
  area: Crop,
) {
  require buffers.hold(whole), part.is_window_of(whole, area), window.is_of(part, buffers.count)
  require window.takes(paint), window.has_paint(paint, buffers)
  claim paint.is_shown_by(part)

  prove window.is_painted(paint, buffers, part)

  match paint {
    :picture(source, mirrored) => {
      prove every index, plane in part.planes {
        every y in 0..plane.row_count {
          every at in 0..plane.row_size {
            plane.byte(at, y) == window.job(source, mirrored).byte(index, at, y)
          }
        }
      } by {
        byte_is_painted(window, paint, buffers, part, index, at, y)
      }

      copy_has_picture(window.job(source, mirrored), part)
      copy_has_only_pixels(window.job(source, mirrored), part)
    }
    :solid(color) => {
      places = if part.layout.weave.is_packed { part.planes[0].row_size / 2 } else { part.width }
      prove every y in 0..part.height {
        every x in 0..places { picture.brightness(part, x, y) == color.y }
      }

      prove every y in 0..part.height {
        every x in 0..part.width {
          picture.color(part, :u, x, y) == color.u and picture.color(part, :v, x, y) == color.v
        }
      } by {
        color_is_filled(window, color, buffers, part, :u, x, y)
        color_is_filled(window, color, buffers, part, :v, x, y)
      }
    }
  }
}

internal proof fn other_bytes_are_kept(
  window: Window,
  before: Buffers,
  after: Buffers,
  part: Frame,
) {
  require window.is_of(part, before.count), window.keeps_rest(before, after)
  claim painted.keeps_other_bytes(before, after, part)
}
