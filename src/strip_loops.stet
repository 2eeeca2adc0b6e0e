// The loops that strips.stet chooses among, from the rows of a frame down to the bytes of a strip.
//
// All but the first are inline, so that each kind of conversion becomes one function in which the
// sizes are constants. They slow down easily, so time any change with bench/main.stet, on a narrow
// frame as well as a wide one, and with bench/mirror.stet.
//
// Each loop cuts out just the bytes that the next one writes, so that one's proof is about a row
// and not a plane. `spec before` and `spec written` keep those bytes for the lemmas, which put the
// row back in its plane.

part of strips

// Writes the first `width` columns, in strips of n pixels.
simd fn write_strips<step, a, b, span, weave, across, down, mirror, n>(
  job: Job,
  width: Size,
  edit first: [u8],
  edit second: [u8],
  edit third: [u8],
) {
  require is_kind<step, a, b, span, weave, across, down>(job)
  proved require job.fits(first.size, second.size, third.size), job.mirrored == (mirror == 1)
  require n <= width <= job.source.width, width % 2 == 0
  require holds_last_rows<weave, across, down>(job, width, first.size, second.size, third.size)
  claim job.has_columns(first, second, third, width)
  claim job.keeps_all_gaps((old first, old second, old third), (first, second, third))

  write_rows<step, a, b, span, weave, across, down, n>(
    job,
    mirror == 1,
    :full_strips(width),
    edit first,
    edit second,
    edit third,
  )
}

// Which pixels of each row to write.
type Columns = full_strips(end: Size) | one_strip(start: Size, end: Size)

inline fn Columns.start(self) -> Size {
  match self {
    :full_strips(_) => 0
    :one_strip(start, _) => start
  }
}

inline fn Columns.end(self) -> Size {
  match self {
    :full_strips(end) | :one_strip(_, end) => end
  }
}

// Whether these are strips of up to n pixels that split no color sample of a row of `width`.
inline fn Columns.fit<n>(self, width: Size) -> Bool {
  match self {
    :full_strips(end) => n <= end <= width and end % 2 == 0
    :one_strip(start, end) => start < end < start + n and start % 2 == 0 and end == width
  }
}

// Whether the strips can be reversed, if the job calls for that.
spec fn Columns.suit(self, job: Job) -> Bool {
  if job.mirrored and self is :one_strip(start, end) { end == start + 1 }
}

inline fn Columns.strip_count<n>(self) -> Size { (@end() - @start() + n - 1) / n }

// The first column and the width of a strip. The last overlaps the one before it, so that it's full
// too.
inline fn Columns.strip<n>(self, number: Size) -> (Size, Size) {
  match self {
    :full_strips(end) => (min(number * n, end - n), n)
    :one_strip(start, end) => (start, end - start)
  }
}

// How far along a row the strips before this one reach.
spec fn Columns.reach<n>(self, number: Int) -> Int { min(@start() + number * n, @end()) }

// Whether each plane has the first `width` columns of its last row. Testing this once saves the
// guards on every row, which slow a narrow frame by a tenth.
inline fn holds_last_rows<weave, across, down>(
  job: Job,
  width: Size,
  first: Size,
  second: Size,
  third: Size,
) -> Bool {
  (last, samples) = (job.source.height - 1, (width + across - 1) / across)
  if weave == brightness_first or weave == color_first {
    return i128(job.stride) * last + 4 * samples <= first
  }

  i128(job.stride) * last + width <= first
    and i128(job.second_stride) * (last / down)
        + (if weave == planar { samples } else { 2 * samples })
      <= second
    and (weave == semi_planar or i128(job.third_stride) * (last / down) + samples <= third)
}

// Writes some columns of every row. As a size parameter, `mirrored` would double the time that the
// loops take to prove.
inline fn write_rows<step, a, b, span, weave, across, down, n>(
  job: Job,
  mirrored: Bool,
  columns: Columns,
  edit first: [u8],
  edit second: [u8],
  edit third: [u8],
) {
  require is_kind<step, a, b, span, weave, across, down>(job)
  proved require job.fits(first.size, second.size, third.size)
  require columns.fit<n>(job.source.width)
  proved require mirrored == job.mirrored, columns.suit(job)
  require holds_last_rows<weave, across, down>(
    job,
    columns.end(),
    first.size,
    second.size,
    third.size,
  )
  proved require job.has_columns(first, second, third, columns.start())
  claim job.has_columns(first, second, third, columns.end())
  claim job.keeps_all_gaps((old first, old second, old third), (first, second, third))

  // The test is on the size itself, so that only one of the two loops is built and proved.
  if weave == brightness_first or weave == color_first {
    write_packed_rows<step, a, b, span, weave, n>(job, mirrored, columns, edit first)
  } else {
    write_planar_rows<step, a, b, span, weave, across, down, n>(
      job,
      mirrored,
      columns,
      edit first,
      edit second,
      edit third,
    )
  }
}

// A packed target has one plane, which is written a row at a time.
inline fn write_packed_rows<step, a, b, span, weave, n>(
  job: Job,
  mirrored: Bool,
  columns: Columns,
  edit plane: [u8],
) {
  spec start = columns.start()

  require is_kind<step, a, b, span, weave, 2, 1>(job), columns.fit<n>(job.source.width)
  require holds_last_rows<weave, 2, 1>(job, columns.end(), plane.size, 0, 0)
  proved require job.fits(plane.size, 0, 0), mirrored == job.mirrored, columns.suit(job)
  proved require job.has_columns(plane, [], [], start)
  claim job.has_columns(plane, [], [], columns.end()), job.keeps_gaps(0, old plane, plane)

  reader = Reader<step, a, b, span>.new(job, mirrored)
  (end, height) = (columns.end(), job.source.height)
  samples = (end + 1) / 2
  proof pass_begins(job, 0, plane, start, end)

  for y in 0..height {
    invariant job.has_rows(0, plane, y, start, end), job.keeps_gaps(0, old plane, plane)

    row = reader.row(y, end)
    prefetch_row_end<step, a, b, span, 1>(row, row, end)

    spec before = plane
    proof rows_are_begun(job, 0, plane, y, y, start, end)
    edit out = plane[y * job.stride..][..4 * samples]
    pack_row<step, a, b, span, weave, n>(job, row, columns, edit out)
    spec written = out
    proof rows_are_done(job, 0, old plane, before, written, plane, y, y, start, end)
  }

  proof pass_ends(job, 0, plane, height, start, end)
}

// A planar or semi-planar target is written a row of color at a time, along with the one or two
// rows of brightness that it covers. A semi-planar one has no third plane.
inline fn write_planar_rows<step, a, b, span, weave, across, down, n>(
  job: Job,
  mirrored: Bool,
  columns: Columns,
  edit first: [u8],
  edit second: [u8],
  edit third: [u8],
) {
  spec start = columns.start()

  require is_kind<step, a, b, span, weave, across, down>(job), columns.fit<n>(job.source.width)
  require holds_last_rows<weave, across, down>(
    job,
    columns.end(),
    first.size,
    second.size,
    third.size,
  )
  proved require job.fits(first.size, second.size, third.size)
  proved require mirrored == job.mirrored, columns.suit(job)
  proved require job.has_columns(first, second, third, start)
  claim job.has_columns(first, second, third, columns.end())
  claim job.keeps_all_gaps((old first, old second, old third), (first, second, third))

  reader = Reader<step, a, b, span>.new(job, mirrored)
  (end, height) = (columns.end(), job.source.height)
  samples = (end + across - 1) / across
  proof {
    pass_begins(job, 0, first, start, end)
    pass_begins(job, 1, second, start, end)
    pass_begins(job, 2, third, start, end)
  }

  for color_y in 0..(height + down - 1) / down {
    invariant job.has_rows(0, first, min(color_y * down, height), start, end)
    invariant job.has_rows(1, second, color_y, start, end)
    invariant weave == semi_planar or job.has_rows(2, third, color_y, start, end)
    invariant job.keeps_all_gaps((old first, old second, old third), (first, second, third))

    // An odd last row has no neighbor, so it's done twice.
    (y, y_below) = (color_y * down, min(color_y * down + down, height) - 1)
    row = reader.row(y, end)
    below = if down == 2 { reader.row(y_below, end) } else { row }
    prefetch_row_end<step, a, b, span, down>(row, below, end)

    spec before = (first, second, third)
    proof {
      rows_are_begun(job, 0, first, y, y_below, start, end)
      rows_are_begun(job, 1, second, color_y, color_y, start, end)
      if weave == planar { rows_are_begun(job, 2, third, color_y, color_y, start, end) }
    }

    at = y * job.stride
    (one_at, other_at) = (color_y * job.second_stride, color_y * job.third_stride)
    below_at = if y_below > y { job.stride } else { 0 }
    edit out = first[at..][..below_at + end]
    edit one = second[one_at..][..if weave == planar { samples } else { 2 * samples }]
    edit other = if weave == planar { third[other_at..][..samples] } else { third }
    spread_rows<step, a, b, span, weave, across, down, n>(
      job,
      row,
      below,
      columns,
      edit out,
      edit one,
      edit other,
    )
    spec written = (out, one, other)
    proof {
      rows_are_done(job, 0, old first, before.0, written.0, first, y, y_below, start, end)
      rows_are_done(job, 1, old second, before.1, written.1, second, color_y, color_y, start, end)
      if weave == planar {
        rows_are_done(job, 2, old third, before.2, written.2, third, color_y, color_y, start, end)
      }
    }
  }

  proof {
    pass_ends(job, 0, first, height, start, end)
    pass_ends(job, 1, second, (height + down - 1) / down, start, end)
    pass_ends(job, 2, third, (height + down - 1) / down, start, end)
  }
}

// Writes one row of color, and the one or two rows of brightness that it covers. `out` goes from
// the start of the first of those to the end of the last.
inline fn spread_rows<step, a, b, span, weave, across, down, n>(
  job: Job,
  row: Row<step, a, b, span>,
  below: Row<step, a, b, span>,
  columns: Columns,
  edit out: [u8],
  edit one: [u8],
  edit other: [u8],
) {
  spec width = columns.end()
  spec color_y = row.y / down
  spec last_at = old out.size - width

  require columns.fit<n>(job.source.width), row.width == columns.end(), below.width == columns.end()
  require out.size >= columns.end()
  proved require columns.suit(job)
  proved require is_kind<step, a, b, span, weave, across, down>(job)
  proved require identical(row.job, job), identical(below.job, job)
  proved require (row.y, below.y) == picture.ends_of(color_y, down, job.source.height)
  proved require if below.y == row.y { last_at == 0 } else { last_at >= width }
  proved require one.size == job.bytes_for(1, width), other.size == job.bytes_for(2, width)
  proved require job.has_run(0, row.y, out, 0, columns.start())
  proved require job.has_run(0, below.y, out, last_at, columns.start())
  proved require job.has_run(1, color_y, one, 0, job.bytes_for(1, columns.start()))
  proved require job.has_run(2, color_y, other, 0, job.bytes_for(2, columns.start()))
  claim job.has_run(0, row.y, out, 0, width), job.has_run(0, below.y, out, last_at, width)
  claim job.has_run(1, color_y, one, 0, one.size), job.has_run(2, color_y, other, 0, other.size)
  claim every i in width..last_at { out[i] == (old out)[i] }

  for strip in 0..columns.strip_count<n>() {
    spec done = columns.reach<n>(strip)

    invariant job.has_run(0, row.y, out, 0, done), job.has_run(0, below.y, out, last_at, done)
    invariant job.has_run(1, color_y, one, 0, job.bytes_for(1, done))
    invariant job.has_run(2, color_y, other, 0, job.bytes_for(2, done))

    // What lies between the two rows is padding, or other pixels of a surface.
    invariant every i in width..last_at { out[i] == (old out)[i] }

    (x, count) = columns.strip<n>(strip)
    prefetch_source<step, a, b, span, down>(row, below, x, count)
    copy_brightness<step, a, b, span, down>(job, row, below, x, count, edit out)

    colors = row.colors<n / across>(below, Scale.between(span, across, down), x, count)
    (start, size) = (x / across, (count + across - 1) / across)
    if weave == planar {
      write_apart(job, colors, start, size, proof_only(color_y), edit one, edit other)
    } else {
      write_pairs(job, colors, start, size, proof_only(color_y), edit one)
    }
  }
}

// A row may start anywhere in a cache line, so it can end in one that no strip prefetches.
inline fn prefetch_row_end<step, a, b, span, down>(
  row: Row<step, a, b, span>,
  below: Row<step, a, b, span>,
  end: Size,
) {
  require end >= 1
  proved require end == row.width, below.width == row.width

  prefetch_source<step, a, b, span, down>(row, below, end - 1, 1)
}

inline fn prefetch_source<step, a, b, span, down>(
  row: Row<step, a, b, span>,
  below: Row<step, a, b, span>,
  x: Size,
  count: StripWidth,
) {
  proved require x + count <= row.width, below.width == row.width

  row.prefetch_brightness(x, count)
  row.prefetch_color(x, count)
  if down == 2 {
    below.prefetch_brightness(x, count)
    below.prefetch_color(x, count)
  }
}

// These three add a strip to rows that are written as far as where it starts. Each prefetches the
// part of the copy that the next pass down will write.
inline fn copy_brightness<step, a, b, span, down>(
  job: Job,
  row: Row<step, a, b, span>,
  below: Row<step, a, b, span>,
  x: Size,
  count: Size,
  edit out: [u8],
) {
  spec last_at = old out.size - row.width

  require count <= wide_strip, x + count <= row.width <= out.size, below.width == row.width
  proved require not job.layout.weave.is_packed, identical(row.job, job), identical(below.job, job)
  proved require if below.y == row.y { last_at == 0 } else { down == 2 and last_at >= row.width }
  proved require job.has_run(0, row.y, out, 0, x), job.has_run(0, below.y, out, last_at, x)
  claim job.has_run(0, row.y, out, 0, x + count), job.has_run(0, below.y, out, last_at, x + count)
  claim every i in row.width..last_at { out[i] == (old out)[i] }

  prefetch(out, x + down * job.stride, count)
  row.read_brightness(x, edit out[x..x + count])
  if down == 2 {
    at = out.size - row.width + x
    prefetch(out, at + down * job.stride, count)
    below.read_brightness(x, edit out[at..at + count])
  }
}

inline fn write_apart<step, a, b, most>(
  job: Job,
  colors: Colors<step, a, b, most>,
  start: Size,
  size: Size,
  y: ProofOnly<Int>,
  edit one: [u8],
  edit other: [u8],
) {
  require start + size <= one.size, other.size == one.size
  proved require job.layout.weave is :planar, colors.are_of(job, start, size, y)
  proved require job.has_run(1, y, one, 0, start), job.has_run(2, y, other, 0, start)
  claim job.has_run(1, y, one, 0, start + size), job.has_run(2, y, other, 0, start + size)

  prefetch(one, start + job.second_stride, size)
  prefetch(other, start + job.third_stride, size)
  colors.read_apart(edit one[start..start + size], edit other[start..start + size])
}

inline fn write_pairs<step, a, b, most>(
  job: Job,
  colors: Colors<step, a, b, most>,
  start: Size,
  size: Size,
  y: ProofOnly<Int>,
  edit pairs: [u8],
) {
  require 2 * (start + size) <= pairs.size
  proved require job.layout.weave is :semi_planar, colors.are_of(job, start, size, y)
  proved require job.has_run(1, y, pairs, 0, 2 * start)
  claim job.has_run(1, y, pairs, 0, 2 * (start + size))

  prefetch(pairs, 2 * start + job.second_stride, 2 * size)

  // Written as `2 * (start + size)`, the end would hide the strip's constant size, and halve the
  // speed.
  colors.read_pairs(edit pairs[2 * start..2 * start + 2 * size])
}

// Writes one row of a packed target.
inline fn pack_row<step, a, b, span, weave, n>(
  job: Job,
  row: Row<step, a, b, span>,
  columns: Columns,
  edit out: [u8],
) {
  require columns.fit<n>(job.source.width), row.width == columns.end()
  proved require is_kind<step, a, b, span, weave, 2, 1>(job), identical(row.job, job)
  proved require columns.suit(job), out.size == job.bytes_for(0, columns.end())
  proved require job.has_run(0, row.y, out, 0, 2 * columns.start())
  claim job.has_run(0, row.y, out, 0, out.size)

  for strip in 0..columns.strip_count<n>() {
    invariant job.has_run(0, row.y, out, 0, job.bytes_for(0, columns.reach<n>(strip)))

    (x, count) = columns.strip<n>(strip)
    prefetch_source<step, a, b, span, 1>(row, row, x, count)
    prefetch(out, 2 * x + job.stride, 2 * count)

    var brightness = [u8(0); n], pairs = [u8(0); n]
    row.read_brightness(x, edit brightness[..count])
    if count % 2 == 1 { brightness[count] = brightness[count - 1] }

    size = count + count % 2
    row.colors<n / 2>(row, Scale.between(span, 2, 1), x, count).read_pairs(edit pairs[..size])
    write_quads<weave>(job, brightness[..size], pairs[..size], x, row.y, edit out)
  }
}

// Adds a strip from column x on to a packed row that's written that far.
inline fn write_quads<weave>(
  job: Job,
  brightness: [u8],
  pairs: [u8],
  x: Size,
  y: ProofOnly<Int>,
  edit out: [u8],
) {
  require pairs.size == brightness.size, 2 * (x + pairs.size) <= out.size
  proved require job.layout.weave.is_packed, weave == number_of(job.layout.weave), x % 2 == 0
  proved require every i in 0..brightness.size {
    brightness[i] == job.brightness(min(x + i, job.source.width - 1), y)
  }

  proved require every i in 0..pairs.size { pairs[i] == job.color(i % 2, x / 2 + i / 2, y) }
  proved require job.has_run(0, y, out, 0, 2 * x)
  claim job.has_run(0, y, out, 0, 2 * (x + pairs.size))

  edit quads = out[2 * x..2 * x + 2 * pairs.size]
  if weave == brightness_first {
    shuffle.weave(brightness, pairs, edit quads)
  } else {
    shuffle.weave(pairs, brightness, edit quads)
  }
}
