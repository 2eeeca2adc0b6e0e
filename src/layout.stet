// The layouts that a frame can have, and the size of each of their planes.

// How many pixels share one color sample, across and down.
pub table Sharing | across: Span | down: Span {
  one_pixel       | 1            | 1
  two_pixels      | 2            | 1
  four_pixels     | 2            | 2
}

pub type Span = Int where 1 <= it <= 2

// How many color samples a run of pixels has. Every frame's sizes are checked with this, so it
// avoids dividing by a variable.
internal inline fn sample_count(pixels: Size, span: Span) -> Size {
  if span == 2 { (pixels + 1) / 2 } else { pixels }
}

// Which samples are woven together in one plane.
pub table Weave    | plane_count: Size | is_packed: Bool {
  planar           | 3                 | false  // Brightness and the two colors each have a plane.
  semi_planar      | 2                 | false  // Brightness has a plane, and the two colors alternate in another.
  brightness_first | 1                 | true  // Two pixels take four bytes: brightness, color, brightness, color.
  color_first      | 1                 | true  // Two pixels take four bytes: color, brightness, color, brightness.
}

// Which color comes first in memory. U is also called Cb, and V is Cr.
pub type ColorOrder = uv | vu

// Each sample is one byte. The names are the layouts' usual ones.
pub table Layout | sharing: Sharing | weave: Weave      | order: ColorOrder {
  yuyv           | :two_pixels      | :brightness_first | :uv
  yvyu           | :two_pixels      | :brightness_first | :vu
  uyvy           | :two_pixels      | :color_first      | :uv
  vyuy           | :two_pixels      | :color_first      | :vu
  nv12           | :four_pixels     | :semi_planar      | :uv
  nv21           | :four_pixels     | :semi_planar      | :vu
  nv16           | :two_pixels      | :semi_planar      | :uv
  nv61           | :two_pixels      | :semi_planar      | :vu
  nv24           | :one_pixel       | :semi_planar      | :uv
  nv42           | :one_pixel       | :semi_planar      | :vu
  i420           | :four_pixels     | :planar           | :uv
  yv12           | :four_pixels     | :planar           | :vu
  i422           | :two_pixels      | :planar           | :uv
  yv16           | :two_pixels      | :planar           | :vu
  i444           | :one_pixel       | :planar           | :uv
  yv24           | :one_pixel       | :planar           | :vu
}

// How many bytes a row of `width` pixels takes in a plane, without padding. The last pixel of an
// odd width has a color sample to itself.
pub fn Layout.row_size(self, plane: Size, width: Size) -> Int {
  require plane < @weave.plane_count

  colors = sample_count(width, @sharing.across)
  match @weave {
    :brightness_first | :color_first => 4 * colors
    :semi_planar => if plane == 0 { width } else { 2 * colors }
    :planar => if plane == 0 { width } else { colors }
  }
}

// How many rows a plane has for `height` rows of pixels.
pub fn Layout.row_count(self, plane: Size, height: Size) -> Size {
  require plane < @weave.plane_count

  if plane == 0 { height } else { sample_count(height, @sharing.down) }
}
