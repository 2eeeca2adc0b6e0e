// Rows of samples inside a buffer. This is the only module that sees a source's row padding.

// Row y is the `row_size` bytes of the buffer that begin at `start + y * stride`.
pub type Plane {
  buffer: [u8],
  pub readonly start: Size,
  pub readonly stride: Size,
  pub readonly row_size: Size,
  pub readonly row_count: Size,
} where fits(buffer.size, start, stride, row_size, row_count)

// Whether the rows stay apart, and inside the buffer. The last one needs no padding.
fn fits(buffer_size: Size, start: Size, stride: Size, row_size: Size, row_count: Size) -> Bool {
  1 <= row_size <= stride
    and row_count >= 1
    and i128(start) + i128(row_count - 1) * i128(stride) + i128(row_size) <= i128(buffer_size)
}

// Returns none if the rows would overlap or run past the end of the buffer.
internal fn Plane.inside(
  buffer: [u8],
  start: Size,
  stride: Size,
  row_size: Size,
  row_count: Size,
) -> Plane? {
  claim (result is not none)
    == (1 <= row_size <= stride
      and row_count >= 1
      and start + (row_count - 1) * stride + row_size <= buffer.size)
  claim if result is some(plane) {
    plane.lies_in(buffer, start, stride)
      and plane.row_size == row_size
      and plane.row_count == row_count
  }

  if not fits(buffer.size, start, stride, row_size, row_count) { return none }
  Plane { buffer, start, stride, row_size, row_count }
}

internal spec fn Plane.lies_in(self, buffer: [u8], start: Int, stride: Int) -> Bool {
  @buffer == buffer and @start == start and @stride == stride
}

// Where the last row ends in the buffer.
internal spec fn Plane.end(self) -> Int { @start + (@row_count - 1) * @stride + @row_size }

internal spec fn Plane.shares_buffer(self, other: Plane) -> Bool { @buffer == other.buffer }

// Byte `at` of row y. It's 0 outside the rows, so no claim that uses this can depend on padding.
internal spec fn Plane.byte(self, at: Int, y: Int) -> u8 {
  opaque

  if not (0 <= at < @row_size and 0 <= y < @row_count) { return 0 }
  @buffer[@start + y * @stride + at]
}

// One row's samples, without its padding.
pub fn Plane.row(self, y: Size) -> [u8] {
  require y < @row_count
  claim never panics
  claim result.size == @row_size
  claim every at in 0..@row_size { result[at] == @byte(at, y) }

  at = @start + y * @stride
  @buffer[at..at + @row_size]
}

// Everything from the first sample to the last, for code that steps by `stride` itself. Unlike
// `row`, this includes whatever is between the rows.
pub fn Plane.strided_bytes(self) -> [u8] {
  claim never panics
  claim result.size == (@row_count - 1) * @stride + @row_size
  claim every y in 0..@row_count {
    every at in 0..@row_size { result.get(y * @stride + at) == @byte(at, y) }
  }

  @buffer[@start..@start + (@row_count - 1) * @stride + @row_size]
}

// A rectangle of this plane, in the same buffer. `left` and `row_size` count bytes.
internal fn Plane.window(self, left: Size, top: Size, row_size: Size, row_count: Size) -> Plane {
  require row_size >= 1, left + row_size <= @row_size
  require row_count >= 1, top + row_count <= @row_count
  claim every y in 0..row_count { result.row(y) == @row(top + y)[left..left + row_size] }
  claim result.is_window_of(self, left, top)

  Plane { ..self, start: @start + top * @stride + left, row_size, row_count }
}

internal spec fn Plane.is_window_of(self, whole: Plane, left: Int, top: Int) -> Bool {
  @lies_in(whole.buffer, whole.start + top * whole.stride + left, whole.stride)
    and every y in 0..@row_count {
      every at in 0..@row_size { @byte(at, y) == whole.byte(left + at, top + y) }
    }
}

internal fn Plane.is_unpadded(self) -> Bool { @row_count == 1 or @stride == @row_size }

// Whether each row starts at a multiple of `alignment` bytes into the buffer.
internal fn Plane.is_aligned(self, alignment: Size) -> Bool {
  require alignment >= 1
  claim result == @has_rows_at_multiples(alignment)

  // If the first two rows are aligned, so is the stride.
  prove if @has_rows_at_multiples(alignment) and @row_count > 1 { @row_start(1) % alignment == 0 }
  @start % alignment == 0 and (@row_count == 1 or @stride % alignment == 0)
}

internal spec fn Plane.has_rows_at_multiples(self, alignment: Int) -> Bool {
  alignment >= 1 and every y in 0..@row_count { @row_start(y) % alignment == 0 }
}

spec fn Plane.row_start(self, y: Int) -> Int { @start + y * @stride }

internal proof fn stays_aligned(start: Int, count: Int, stride: Int, alignment: Int) {
  require alignment >= 1, start >= 0, count >= 0, stride >= 0
  require start % alignment == 0, stride % alignment == 0
  claim (start + count * stride) % alignment == 0
}

internal proof fn rows_are_aligned(plane: Plane, alignment: Int) {
  require alignment >= 1, plane.start % alignment == 0, plane.stride % alignment == 0
  claim plane.has_rows_at_multiples(alignment)
}

// How many samples the planes before this one have.
internal spec fn samples_before(planes: [Plane], index: Int) -> Int {
  require 0 <= index <= planes.size

  if index == 0 { return 0 }
  samples_before(planes, index - 1) + planes[index - 1].row_size * planes[index - 1].row_count
}

// Whether this plane's rows begin at `start`, and each of the others where the one before it ends.
internal spec fn Plane.runs_from(self, start: Int) -> Bool {
  @start == start and (@row_count == 1 or @stride == @row_size)
}

internal spec fn is_unbroken(planes: [Plane]) -> Bool {
  every index, plane in planes {
    plane.runs_from(planes[0].start + samples_before(planes, index))
  }
}

// Whether `bytes` is each row of each plane in order, and nothing else.
internal spec fn is_all_samples(bytes: [u8], planes: [Plane]) -> Bool {
  bytes.size == samples_before(planes, planes.size) and every index, plane in planes {
    every y in 0..plane.row_count {
      every at in 0..plane.row_size {
        bytes.get(samples_before(planes, index) + y * plane.row_size + at) == plane.byte(at, y)
      }
    }
  }
}

// The samples of planes that share a buffer, if they follow each other with nothing in between.
internal fn unbroken_bytes(planes: [Plane]) -> [u8]? {
  proved require 1 <= planes.size <= 3, every plane in planes { plane.shares_buffer(planes[0]) }
  claim (result is not none) == is_unbroken(planes)
  claim if result is some(bytes) { is_all_samples(bytes, planes) }

  first = try planes.first()
  var end = Int(first.start)
  for index, plane in planes {
    invariant end == first.start + samples_before(planes, index)
    invariant every i in 0..index { planes[i].runs_from(first.start + samples_before(planes, i)) }

    if plane.start != end or not plane.is_unpadded() { return none }
    end += plane.row_size * plane.row_count
  }

  first.buffer[first.start..end]
}
