// How the proofs say that a write stays inside its rows. None of this is compiled.

import ../layout { Layout }

// Rows of `size` bytes, each `stride` bytes after the one before.
pub spec data Rows { stride: Int, size: Int, count: Int }

// The rows that a rectangle has in a plane. There are none if the layout has fewer planes.
pub spec fn Rows.of_plane(
  layout: Layout,
  plane: Size,
  width: Size,
  height: Size,
  stride: Int,
) -> Rows {
  if plane >= layout.weave.plane_count { return Rows { stride, size: 0, count: 0 } }
  Rows { stride, size: layout.row_size(plane, width), count: layout.row_count(plane, height) }
}

// Whether the byte that's i bytes after the start of the first row is in one of the rows.
pub spec fn Rows.cover(self, i: Int) -> Bool {
  opaque

  i >= 0 and @stride >= 1 and i / @stride < @count and i % @stride < @size
}

// How many bytes there are from the start of the first row to the end of the last.
pub spec fn Rows.span(self) -> Int { (@count - 1) * @stride + @size }

// Whether only the rows have changed, in bytes that begin with the first of them.
pub spec fn Rows.keep_gaps(self, before: [u8], after: [u8]) -> Bool {
  opaque

  after.size == before.size and every i in 0..before.size { @cover(i) or after[i] == before[i] }
}

pub proof fn covered_at(rows: Rows, y: Int, at: Int) {
  require 0 <= y, 0 <= at < rows.stride
  claim rows.cover(y * rows.stride + at) == (y < rows.count and at < rows.size)
}

// `part` replaces some bytes from the start of row `top` on. It has `count` of the rows.
pub proof fn part_keeps_gaps(
  rows: Rows,
  top: Int,
  count: Int,
  original: [u8],
  before: [u8],
  part: [u8],
  after: [u8],
) {
  start = top * rows.stride

  require 0 <= top, top + count <= rows.count, rows.stride >= 1, start + part.size <= before.size
  require after == before[..start] + part + before[start + part.size..]
  require rows.keep_gaps(original, before)
  require Rows { ..rows, count }.keep_gaps(before[start..start + part.size], part)

  claim rows.keep_gaps(original, after)
}

// `part` is the first `size` bytes of one row, or goes from the start of one row to that far into
// the next.
pub proof fn pair_keeps_gaps(rows: Rows, size: Int, before: [u8], part: [u8]) {
  require 0 <= size <= rows.size <= rows.stride, 1 <= rows.count <= 2, rows.stride >= 1
  require part.size == before.size,
    part.size == (if rows.count == 2 { rows.stride } else { 0 }) + size
  require every i in size..part.size - size { part[i] == before[i] }
  claim rows.keep_gaps(before, part)
}
