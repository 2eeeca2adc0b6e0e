// A picture in bytes that someone else owns, and how its pixels are read.

part frame_describe, frame_crop, frame_view, proof_only/frame_rules

import ./crop { Crop, CropError, is_valid }
import ./layout { Layout }
import ./plane { Plane, is_all_samples, is_unbroken, unbroken_bytes }
import ./proof_only/picture { fills_spare, has_only_pixels, shows }
import ./strides { described_start, described_stride, plane_stride }
import ./target { Spacing, Target }

pub type Frame {
  pub readonly layout: Layout,
  pub readonly width: Size,
  pub readonly height: Size,
  pub readonly planes: List<Plane>,  // These are in the layout's order, so yv12 has V before U.
  is_one_buffer: Bool,
  is_copy: Bool = false,  // Whether its rows were written by this package, and not by a camera.
}
  // Its planes are the ones that its layout and size call for.
  where width >= 1,
    height >= 1,
    planes.size == layout.weave.plane_count,
    is_sized(planes[0], layout, 0, width, height),
    planes.size < 2 or is_sized(planes[1], layout, 1, width, height),
    planes.size < 3 or is_sized(planes[2], layout, 2, width, height)
  claim if @is_one_buffer {
    every plane in @planes { plane.shares_buffer(@planes[0]) }
  }
  claim if @is_copy { fills_spare(@planes[0], @layout, @width) }

inline fn is_sized(plane: Plane, layout: Layout, index: Size, width: Size, height: Size) -> Bool {
  index < layout.weave.plane_count
    and plane.row_size == layout.row_size(index, width)
    and plane.row_count == layout.row_count(index, height)
}

pub data Pixel { y: u8, u: u8, v: u8 }

// One pixel's brightness and color, or none if it's outside the frame. To read many, use the
// planes' rows.
pub fn Frame.pixel(self, x: Int, y: Int) -> Pixel? {
  claim never panics
  claim (result is not none) == (0 <= x < @width and 0 <= y < @height)
  claim if result is some(pixel) {
    pixel.y == picture.brightness(self, x, y)
      and pixel.u == picture.color(self, :u, x, y)
      and pixel.v == picture.color(self, :v, x, y)
  }

  if not (0 <= x < @width and 0 <= y < @height) { return none }

  row = @planes[0].row(y)
  column = x / @layout.sharing.across
  color_y = y / @layout.sharing.down
  (brightness, first, second) = match @layout.weave {
    :brightness_first => (row[2 * x], row[4 * column + 1], row[4 * column + 3])
    :color_first => (row[2 * x + 1], row[4 * column], row[4 * column + 2])
    :semi_planar => {
      pairs = @planes[1].row(color_y)
      (row[x], pairs[2 * column], pairs[2 * column + 1])
    }
    :planar => (row[x], @planes[1].row(color_y)[column], @planes[2].row(color_y)[column])
  }

  match @layout.order {
    :uv => Pixel { y: brightness, u: first, v: second }
    :vu => Pixel { y: brightness, u: second, v: first }
  }
}
