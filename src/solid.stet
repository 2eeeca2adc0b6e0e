// Fills a rectangle's rows with one brightness and color.

import ./frame { Pixel }
import ./layout { Layout }

// A rectangle in which every pixel is the same.
internal data Solid { color: Pixel, layout: Layout, width: Size, height: Size }

// `out` begins at the rectangle's first sample. It does nothing if the layout has fewer planes.
internal simd fn Solid.write(self, plane: Size, stride: Size, edit out: [u8]) {
  if plane >= @layout.weave.plane_count { return }

  (pattern, row_size) = (@pattern(plane), @layout.row_size(plane, @width))
  var block = [u8(0); 64]
  for at in 0..64 { block[at] = pattern[at % 4] }

  for y in 0..@layout.row_count(plane, @height) {
    repeat(block, edit out[y * stride..][..row_size])
  }
}

// The four bytes that repeat along each of a plane's rows.
fn Solid.pattern(self, plane: Size) -> [u8; 4] {
  Pixel { y, u, v } = @color
  (first, second) = if @layout.order is :uv { (u, v) } else { (v, u) }
  match (@layout.weave, plane) {
    (:brightness_first, _) => [y, first, y, second]
    (:color_first, _) => [first, y, second, y]
    (_, 0) => [y; 4]
    (:semi_planar, _) => [first, second, first, second]
    (:planar, 1) => [first; 4]
    (:planar, _) => [second; 4]
  }
}

inline fn repeat(block: [u8; 64], edit row: [u8]) {
  for i in 0..row.size / 64 { row[64 * i..64 * i + 64].copy_from(block) }
  row[row.size / 64 * 64..].copy_from(block[..row.size % 64])
}
