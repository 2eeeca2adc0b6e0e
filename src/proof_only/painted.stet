// What a write or a fill promises, in terms of frames and their pixels. None of this is compiled.

import ../buffers { Buffers }
import ../crop { Crop }
import ../frame { Frame, Pixel }
import ../plane { Plane }
import ./gaps { Rows, covered_at }
import ./picture { brightness, color }

// Whether the only bytes that differ are in the rows of `part`, which is a crop of the surface.
pub spec fn keeps_other_bytes(before: Buffers, after: Buffers, part: Frame) -> Bool {
  every number in 0..3 {
    (was, now) = (before.nth(number), after.nth(number))
    now.size == was.size and every i in 0..was.size {
      now[i] == was[i] or any index, plane in part.planes {
        before.number_of(index) == number and covers(plane, i)
      }
    }
  }
}

// Whether byte i of a plane's buffer is in one of its rows.
pub spec fn covers(plane: Plane, i: Int) -> Bool { rows_of(plane).cover(i - plane.start) }

pub spec fn rows_of(plane: Plane) -> Rows {
  Rows { stride: plane.stride, size: plane.row_size, count: plane.row_count }
}

// Whether each pixel outside `area` has the brightness and the color that it had.
pub spec fn keeps_other_pixels(was: Frame, now: Frame, area: Crop) -> Bool {
  every y in 0..was.height {
    every x in 0..was.width { has_pixel(area, x, y) or is_same_pixel(was, now, x, y) }
  }
}

pub spec fn has_pixel(area: Crop, x: Int, y: Int) -> Bool {
  area.x <= x < area.x + area.width and area.y <= y < area.y + area.height
}

pub spec fn is_same_pixel(was: Frame, now: Frame, x: Int, y: Int) -> Bool {
  brightness(now, x, y) == brightness(was, x, y)
    and color(now, :u, x, y) == color(was, :u, x, y)
    and color(now, :v, x, y) == color(was, :v, x, y)
}

pub spec fn is_solid(frame: Frame, pixel: Pixel) -> Bool {
  every y in 0..frame.height {
    every x in 0..frame.width {
      brightness(frame, x, y) == pixel.y
        and color(frame, :u, x, y) == pixel.u
        and color(frame, :v, x, y) == pixel.v
    }
  }
}

// Whether two frames have the same description, though their bytes may differ.
pub spec fn are_alike(was: Frame, now: Frame) -> Bool {
  now.has_shape(was.layout, was.width, was.height) and every index, plane in was.planes {
    now.planes[index].start == plane.start and now.planes[index].stride == plane.stride
  }
}

// `part` is the window of `whole` that's `left` bytes across and `top` rows down.
pub spec fn has_rows_within(part: Plane, whole: Plane, left: Int, top: Int) -> Bool {
  part.start == whole.start + top * whole.stride + left
    and part.stride == whole.stride
    and 0 <= left <= whole.row_size - part.row_size
    and 0 <= top <= whole.row_count - part.row_count
}

pub spec fn has_planes_inside(part: Frame, whole: Frame, area: Crop) -> Bool {
  part.has_shape(whole.layout, area.width, area.height)
    and crop.is_valid(area, whole.width, whole.height, whole.layout.sharing)
    and every index, plane in part.planes {
      has_rows_within(
        plane,
        whole.planes[index],
        whole.layout.row_size(index, area.x),
        whole.layout.row_count(index, area.y),
      )
        and whole.planes[index].start <= plane.start
        and plane.end() <= whole.planes[index].end()
    }
}

pub proof fn crop_is_inside(part: Frame, whole: Frame, area: Crop) {
  require part.is_window_of(whole, area)
  claim has_planes_inside(part, whole, area)

  prove every index, plane in part.planes {
    has_rows_within(
      plane,
      whole.planes[index],
      whole.layout.row_size(index, area.x),
      whole.layout.row_count(index, area.y),
    )
      and whole.planes[index].start <= plane.start
      and plane.end() <= whole.planes[index].end()
  } by {
    ends_inside(
      plane,
      whole.planes[index],
      whole.layout.row_size(index, area.x),
      whole.layout.row_count(index, area.y),
    )
  }
}

proof fn ends_inside(part: Plane, whole: Plane, left: Int, top: Int) {
  require has_rows_within(part, whole, left, top)
  claim whole.start <= part.start, part.end() <= whole.end()
}

// A window covers none of its plane's other bytes.
proof fn covers_only_its_own(part: Plane, whole: Plane, left: Int, top: Int, at: Int, y: Int) {
  i = whole.start + y * whole.stride + at

  require has_rows_within(part, whole, left, top),
    0 <= at < whole.row_size,
    0 <= y < whole.row_count

  claim whole.start <= i < whole.end()
  claim if covers(part, i) {
    left <= at < left + part.row_size and top <= y < top + part.row_count
  }

  if y >= top and at >= left {
    covered_at(rows_of(part), y - top, at - left)
  } else if y > top {
    covered_at(rows_of(part), y - top - 1, whole.stride + at - left)
  }
}

// Whether `was` and `now` are one surface, before and after a change to just the rows of `part`.
pub spec fn is_change(
  before: Buffers,
  after: Buffers,
  was: Frame,
  now: Frame,
  part: Frame,
  area: Crop,
) -> Bool {
  before.hold(was)
    and after.hold(now)
    and after.count == before.count
    and are_alike(was, now)
    and has_planes_inside(part, was, area)
    and keeps_other_bytes(before, after, part)
}

proof fn byte_is_kept(
  before: Buffers,
  after: Buffers,
  was: Frame,
  now: Frame,
  part: Frame,
  area: Crop,
  index: Int,
  at: Int,
  y: Int,
) {
  require is_change(before, after, was, now, part, area), 0 <= index < was.planes.size
  require 0 <= at < was.planes[index].row_size, 0 <= y < was.planes[index].row_count

  (whole, window) = (was.planes[index], part.planes[index])
  (left, top) = (was.layout.row_size(index, area.x), was.layout.row_count(index, area.y))

  require not (left <= at < left + window.row_size and top <= y < top + window.row_count)

  claim now.planes[index].byte(at, y) == whole.byte(at, y)

  (number, i) = (before.number_of(index), whole.start + y * whole.stride + at)
  covers_only_its_own(window, whole, left, top, at, y)
  prove every other, plane in part.planes {
    not (before.number_of(other) == number and covers(plane, i))
  }

  prove 0 <= i < before.nth(number).size
}

proof fn color_is_kept(
  before: Buffers,
  after: Buffers,
  was: Frame,
  now: Frame,
  part: Frame,
  area: Crop,
  which: picture.Color,
  x: Int,
  y: Int,
) {
  require is_change(before, after, was, now, part, area)
  require 0 <= x < was.width, 0 <= y < was.height, not has_pixel(area, x, y)
  claim color(now, which, x, y) == color(was, which, x, y)

  (layout, nth) = (was.layout, picture.position(was.layout, which))
  at = picture.color_at(layout, nth, picture.sample_of(x, layout.sharing.across))
  byte_is_kept(
    before,
    after,
    was,
    now,
    part,
    area,
    picture.color_plane(layout, nth),
    at,
    picture.sample_of(y, layout.sharing.down),
  )
}

pub proof fn other_pixels_are_kept(
  before: Buffers,
  after: Buffers,
  was: Frame,
  now: Frame,
  part: Frame,
  area: Crop,
) {
  require is_change(before, after, was, now, part, area)
  claim keeps_other_pixels(was, now, area)

  prove every y in 0..was.height {
    every x in 0..was.width { has_pixel(area, x, y) or is_same_pixel(was, now, x, y) }
  } by {
    if not has_pixel(area, x, y) {
      byte_is_kept(before, after, was, now, part, area, 0, picture.brightness_at(was.layout, x), y)
      color_is_kept(before, after, was, now, part, area, :u, x, y)
      color_is_kept(before, after, was, now, part, area, :v, x, y)
    }
  }
}
