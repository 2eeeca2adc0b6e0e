// What picture a frame's bytes stand for. The claims about pixels are all stated in these terms,
// and none of this is compiled.

part mirror_laws

import ../blending { blends }
import ../crop { Crop, is_valid }
import ../frame { Frame }
import ../layout { Layout, Sharing }
import ../plane { Plane }
import ../resample { is_rounded_mean, mean }

pub spec type Color = u | v

pub spec fn brightness(frame: Frame, x: Int, y: Int) -> u8 {
  opaque

  frame.planes[0].byte(brightness_at(frame.layout, x), y)
}

// One of the two colors of pixel (x, y), which it may share with its neighbors.
pub spec fn color(frame: Frame, which: Color, x: Int, y: Int) -> u8 {
  opaque

  (layout, nth) = (frame.layout, position(frame.layout, which))
  at = color_at(layout, nth, sample_of(x, layout.sharing.across))
  frame.planes[color_plane(layout, nth)].byte(at, sample_of(y, layout.sharing.down))
}

// Which color sample a column or a row of pixels has, if each is `span` pixels long.
pub spec fn sample_of(pixel: Int, span: Int) -> Int {
  if span == 2 { pixel / 2 } else { pixel }
}

// Whether a color is the first in memory, 0, or the second, 1.
pub spec fn position(layout: Layout, which: Color) -> Int {
  if (which is :u) == (layout.order is :uv) { 0 } else { 1 }
}

pub spec fn nth_color(layout: Layout, nth: Int) -> Color {
  if position(layout, :u) == nth { :u } else { :v }
}

// Where column x has its brightness, in a row of the first plane.
pub spec fn brightness_at(layout: Layout, x: Int) -> Int {
  match layout.weave {
    :planar | :semi_planar => x
    :brightness_first => 2 * x
    :color_first => 2 * x + 1
  }
}

pub spec fn color_plane(layout: Layout, nth: Int) -> Int {
  match layout.weave {
    :planar => 1 + nth
    :semi_planar => 1
    :brightness_first | :color_first => 0
  }
}

// Where a sample has its nth color, in a row of that color's plane.
pub spec fn color_at(layout: Layout, nth: Int, sample: Int) -> Int {
  match layout.weave {
    :planar => sample
    :semi_planar => 2 * sample + nth
    :brightness_first => 4 * sample + 2 * nth + 1
    :color_first => 4 * sample + 2 * nth
  }
}

// Whether the rows hold nothing but the picture. A packed row of odd width has a place for one more
// brightness, and if that isn't the last pixel's again, it's padding.
pub spec fn has_only_pixels(frame: Frame) -> Bool {
  places = if frame.layout.weave.is_packed { frame.planes[0].row_size / 2 } else { frame.width }
  every y in 0..frame.height {
    every x in 0..places {
      brightness(frame, x, y) == brightness(frame, min(x, frame.width - 1), y)
    }
  }
}

// Whether a frame's first plane has its last pixel's brightness in each spare place, if it has any.
pub spec fn fills_spare(plane: Plane, layout: Layout, width: Int) -> Bool {
  opaque

  (spare, last) = (brightness_at(layout, width), brightness_at(layout, width - 1))
  if layout.weave.is_packed and width % 2 == 1 {
    every y in 0..plane.row_count { plane.byte(spare, y) == plane.byte(last, y) }
  }
}

// A packed crop only has an odd width if it ends where the frame does.
pub proof fn window_fills_spare(
  part: Plane,
  whole: Plane,
  layout: Layout,
  width: Size,
  crop: Crop,
) {
  require is_valid(crop, width, whole.row_count, layout.sharing), fills_spare(whole, layout, width)
  require part.is_window_of(whole, layout.row_size(0, crop.x), crop.y)
  require part.row_size == layout.row_size(0, crop.width), part.row_count == crop.height
  claim fills_spare(part, layout, crop.width)
}

// Which column of a crop is column x of a picture that's made from it.
pub spec fn column_of(x: Int, width: Int, mirrored: Bool) -> Int {
  if mirrored { width - 1 - x } else { x }
}

// Whether `part` has the size of a crop of `whole`, and exactly its pixels.
pub spec fn shows(part: Frame, whole: Frame, crop: Crop) -> Bool {
  has_pixels_of(part, whole, crop, false)
}

spec fn has_pixels_of(part: Frame, whole: Frame, crop: Crop, mirrored: Bool) -> Bool {
  part.width == crop.width and part.height == crop.height and every y in 0..crop.height {
    every x in 0..crop.width {
      column = crop.x + column_of(x, crop.width, mirrored)
      brightness(part, x, y) == brightness(whole, column, crop.y + y)
        and color(part, :u, x, y) == color(whole, :u, column, crop.y + y)
        and color(part, :v, x, y) == color(whole, :v, column, crop.y + y)
    }
  }
}

// The color that one sample of a copy has, if its samples have this sharing. It's the mean of the
// source's pixels in the four corners of the sample, which may well be the same pixels.
pub spec fn copied_color(
  source: Frame,
  mirrored: Bool,
  sharing: Sharing,
  which: Color,
  column: Int,
  row: Int,
) -> u8 {
  opaque

  (left, right) = columns_of(column, sharing.across, source.width, mirrored)
  (top, bottom) = ends_of(row, sharing.down, source.height)
  mean(
    color(source, which, left, top),
    color(source, which, right, top),
    color(source, which, left, bottom),
    color(source, which, right, bottom),
  )
}

// The first and the last of a sample's pixels, in a row or a column of `size` pixels.
pub spec fn ends_of(sample: Int, span: Int, size: Int) -> (Int, Int) {
  if span == 2 { (2 * sample, min(2 * sample + 1, size - 1)) } else { (sample, sample) }
}

// Which columns of a crop a sample's first and last pixels come from.
spec fn columns_of(sample: Int, span: Int, width: Int, mirrored: Bool) -> (Int, Int) {
  (first, last) = ends_of(sample, span, width)
  (column_of(first, width, mirrored), column_of(last, width, mirrored))
}

// Whether `frame` has the size of a crop of `source`, and each of its pixels' brightness.
pub spec fn keeps_brightness(frame: Frame, source: Frame, crop: Crop, mirrored: Bool) -> Bool {
  frame.width == crop.width and frame.height == crop.height and every y in 0..crop.height {
    every x in 0..crop.width {
      brightness(frame, x, y)
        == brightness(source, crop.x + column_of(x, crop.width, mirrored), crop.y + y)
    }
  }
}

// Whether each pixel has the rounded mean of the colors of those pixels of the crop that now share
// its sample. There are one, two or four of them, so the corners count each of them equally often.
pub spec fn averages_color(
  frame: Frame,
  source: Frame,
  crop: Crop,
  mirrored: Bool,
  which: Color,
) -> Bool {
  (across, down) = (frame.layout.sharing.across, frame.layout.sharing.down)
  every y in 0..crop.height {
    every x in 0..crop.width {
      (left, right) = columns_of(sample_of(x, across), across, crop.width, mirrored)
      (top, bottom) = ends_of(sample_of(y, down), down, crop.height)
      sum = Int(color(source, which, crop.x + left, crop.y + top))
        + color(source, which, crop.x + right, crop.y + top)
        + color(source, which, crop.x + left, crop.y + bottom)
        + color(source, which, crop.x + right, crop.y + bottom)
      is_rounded_mean(color(frame, which, x, y), sum, 4)
    }
  }
}

// Whether `frame` is a crop of `source`, with whatever loss of color its layout calls for.
pub spec fn is_repacked(frame: Frame, source: Frame, crop: Crop, mirrored: Bool) -> Bool {
  sharing = frame.layout.sharing
  keeps_brightness(frame, source, crop, mirrored)
    and averages_color(frame, source, crop, mirrored, :u)
    and averages_color(frame, source, crop, mirrored, :v)
    and if has_as_much_color(sharing, source.layout.sharing) {
      has_pixels_of(frame, source, crop, mirrored)
    }
}

// Whether a copy's color samples are each no larger than its source's.
pub spec fn has_as_much_color(sharing: Sharing, source: Sharing) -> Bool {
  sharing.across <= source.across and sharing.down <= source.down
}

// If a copy's sample only covers pixels that shared one in the source, it has their color.
pub proof fn color_is_exact(
  source: Frame,
  mirrored: Bool,
  layout: Layout,
  which: Color,
  x: Int,
  y: Int,
) {
  sharing = layout.sharing

  require has_as_much_color(sharing, source.layout.sharing)
  require not blends(source, source.width, layout, mirrored)
  require 0 <= x < source.width, 0 <= y < source.height

  claim copied_color(
    source,
    mirrored,
    sharing,
    which,
    sample_of(x, sharing.across),
    sample_of(y, sharing.down),
  ) == color(source, which, column_of(x, source.width, mirrored), y)
}

// `part` is a crop of `source`, and `view` has the same pixels and sharing.
pub proof fn view_is_repacked(view: Frame, part: Frame, source: Frame, crop: Crop, mirrored: Bool) {
  require shows(part, source, crop), shows(view, part, part.whole())
  require part.layout == source.layout, view.layout.sharing == part.layout.sharing
  require not mirrored or crop.width == 1
  claim is_repacked(view, source, crop, mirrored)

  copy_is_repacked(view, part, source, crop, mirrored)
}

pub proof fn copy_is_repacked(
  frame: Frame,
  part: Frame,
  source: Frame,
  crop: Crop,
  mirrored: Bool,
) {
  require shows(part, source, crop),
    is_repacked(frame, part, part.whole(), mirrored),
    part.layout == source.layout
  claim is_repacked(frame, source, crop, mirrored)
}
