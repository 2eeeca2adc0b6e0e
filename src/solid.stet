// Fills a rectangle's rows with one brightness and color.

import ./frame { Pixel }
import ./layout { Layout }
import ./proof_only/gaps { Rows, pair_keeps_gaps, part_keeps_gaps }

// A rectangle in which every pixel is the same.
internal data Solid { color: Pixel, layout: Layout, width: Size, height: Size }
  where width >= 1, height >= 1

// `out` begins at the rectangle's first sample. It does nothing if the layout has fewer planes.
internal simd fn Solid.write(self, plane: Size, stride: Size, edit out: [u8]) {
  spec rows = Rows.of_plane(@layout, plane, @width, @height, stride)

  proved require plane >= @layout.weave.plane_count
    or (rows.size <= stride and rows.span() <= out.size)
  claim @has_rows(plane, rows, out, rows.count), rows.keep_gaps(old out, out)

  if plane >= @layout.weave.plane_count { return }

  (pattern, row_size) = (@pattern(plane), @layout.row_size(plane, @width))
  var block = [u8(0); 64]
  for at in 0..64 { block[at] = pattern[at % 4] }

  for y in 0..@layout.row_count(plane, @height) {
    invariant @has_rows(plane, rows, out, y), rows.keep_gaps(old out, out)

    spec before = out
    edit row = out[y * stride..][..row_size]
    repeat(block, edit row)
    spec written = row
    proof {
      pair_keeps_gaps(
        Rows { ..rows, count: 1 },
        row_size,
        before[y * stride..y * stride + row_size],
        written,
      )
      part_keeps_gaps(rows, y, 1, old out, before, written, out)
    }
  }
}

// Whether the first `count` rows of a plane are filled.
internal spec fn Solid.has_rows(self, plane: Size, rows: Rows, out: [u8], count: Int) -> Bool {
  every y in 0..count {
    every at in 0..rows.size { out.get(y * rows.stride + at) == @pattern(plane)[at % 4] }
  }
}

// The four bytes that repeat along each of a plane's rows.
internal fn Solid.pattern(self, plane: Size) -> [u8; 4] {
  Pixel { y, u, v } = @color
  (first, second) = if @layout.order is :uv { (u, v) } else { (v, u) }
  match (@layout.weave, plane) {
    (:brightness_first, _) => [y, first, y, second]
    (:color_first, _) => [first, y, second, y]
    (_, 0) => [y; 4]
    (:semi_planar, _) => [first, second, first, second]
    (:planar, 1) => [first; 4]
    (:planar, _) => [second; 4]
  }
}

inline fn repeat(block: [u8; 64], edit row: [u8]) {
  claim every at in 0..row.size { row[at] == block[at % 64] }

  for i in 0..row.size / 64 { row[64 * i..64 * i + 64].copy_from(block) }

  row[row.size / 64 * 64..].copy_from(block[..row.size % 64])
}
