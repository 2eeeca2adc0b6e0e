// Converts a frame in strips of 64 pixels, each of which is loaded, rearranged in registers and
// stored. A strip's brightness and color are done together, so each byte is fetched once.
//
// The layouts are size parameters, so every kind of conversion has its own loop with no choices
// left in it. `write` picks the loop. `step`, `a`, `b` and `span` describe the source, as in
// reader.stet, and `weave`, `across` and `down` describe the target.

import ./job { Job }
import ./packed { reorder_packed }
import ./reader { Reader, Row, prefetch }
import ./resample { Scale, is_group }
import ./shuffle

// The target's weave, as a number that can be a size parameter.
const planar = 0
const semi_planar = 1
const brightness_first = 2
const color_first = 3

// Does a job, given the copy's planes in order. Those that its layout doesn't have are empty.
internal fn write(job: Job, edit first: [u8], edit second: [u8], edit third: [u8]) {
  source = job.source.layout
  match (source.weave, source.order != job.layout.order, source.sharing.across == 2) {
    (:planar, _, false) => write_from<1, 0, 0, 1>(job, edit first, edit second, edit third)
    (:planar, _, true) => write_from<1, 0, 0, 2>(job, edit first, edit second, edit third)
    (:semi_planar, false, false) => write_from<2, 0, 1, 1>(job, edit first, edit second, edit third)
    (:semi_planar, false, true) => write_from<2, 0, 1, 2>(job, edit first, edit second, edit third)
    (:semi_planar, true, false) => write_from<2, 1, 0, 1>(job, edit first, edit second, edit third)
    (:semi_planar, true, true) => write_from<2, 1, 0, 2>(job, edit first, edit second, edit third)
    (:brightness_first, false, _) =>
      write_from<4, 1, 3, 2>(job, edit first, edit second, edit third)
    (:brightness_first, true, _) => write_from<4, 3, 1, 2>(job, edit first, edit second, edit third)
    (:color_first, false, _) => write_from<4, 0, 2, 2>(job, edit first, edit second, edit third)
    (:color_first, true, _) => write_from<4, 2, 0, 2>(job, edit first, edit second, edit third)
  }
}

fn write_from<step, a, b, span>(job: Job, edit first: [u8], edit second: [u8], edit third: [u8]) {
  match job.layout.weave {
    :planar => write_planes<step, a, b, span, planar>(job, edit first, edit second, edit third)
    :semi_planar =>
      write_planes<step, a, b, span, semi_planar>(job, edit first, edit second, edit third)
    :brightness_first | :color_first => if step == 4 {
      reorder_packed(job, edit first)
    } else if job.layout.weave is :brightness_first {
      write_as<step, a, b, span, brightness_first, 2, 1>(job, edit first, edit second, edit third)
    } else {
      write_as<step, a, b, span, color_first, 2, 1>(job, edit first, edit second, edit third)
    }
  }
}

fn write_planes<step, a, b, span, weave>(
  job: Job,
  edit first: [u8],
  edit second: [u8],
  edit third: [u8],
) {
  match job.layout.sharing {
    :one_pixel => write_as<step, a, b, span, weave, 1, 1>(job, edit first, edit second, edit third)
    :two_pixels => write_as<step, a, b, span, weave, 2, 1>(job, edit first, edit second, edit third)
    :four_pixels =>
      write_as<step, a, b, span, weave, 2, 2>(job, edit first, edit second, edit third)
  }
}

fn write_as<step, a, b, span, weave, across, down>(
  job: Job,
  edit first: [u8],
  edit second: [u8],
  edit third: [u8],
) {
  require is_group(step, a, b)

  width = job.source.width
  done = if width < 16 { 0 } else { width - width % 2 }
  if done >= 64 {
    write_strips<step, a, b, span, weave, across, down, 64>(
      job,
      done,
      edit first,
      edit second,
      edit third,
    )
  } else if done >= 16 {
    write_strips<step, a, b, span, weave, across, down, 16>(
      job,
      done,
      edit first,
      edit second,
      edit third,
    )
  }

  // What's left is either an odd last column, or the whole of a very narrow frame.
  if done < width {
    write_rows<step, a, b, span, weave, across, down, 16>(
      job,
      :one_strip(done, width),
      edit first,
      edit second,
      edit third,
    )
  }
}

// Writes the first `width` columns, in strips of n pixels.
simd fn write_strips<step, a, b, span, weave, across, down, n>(
  job: Job,
  width: Size,
  edit first: [u8],
  edit second: [u8],
  edit third: [u8],
) {
  require is_group(step, a, b), width >= n, width % 2 == 0

  write_rows<step, a, b, span, weave, across, down, n>(
    job,
    :full_strips(width),
    edit first,
    edit second,
    edit third,
  )
}

// Which pixels of each row to write.
type Columns = full_strips(end: Size) | one_strip(start: Size, end: Size)

inline fn Columns.end(self) -> Size {
  match self {
    :full_strips(end) | :one_strip(_, end) => end
  }
}

// Gives `write` the first column and the width of each strip.
inline fn Columns.each_strip<n>(self, write: fn(Size, Size)) {
  (start, count) = match self {
    :full_strips(_) => (0, n)
    :one_strip(start, end) => (start, end - start)
  }

  // The last strip overlaps the one before it, so that it's full too.
  for x in start..@end() by n { write(min(x, @end() - count), count) }
}

inline fn write_rows<step, a, b, span, weave, across, down, n>(
  job: Job,
  columns: Columns,
  edit first: [u8],
  edit second: [u8],
  edit third: [u8],
) {
  reader = Reader<step, a, b, span>.new(job.source, job.layout)
  (width, height) = (columns.end(), job.source.height)
  samples = (width + across - 1) / across
  for color_y in 0..(height + down - 1) / down {
    // An odd last row has no neighbor, so it's done twice.
    (y, y_below) = (color_y * down, min(color_y * down + down, height) - 1)
    row = reader.row(y, width)
    below = if down == 2 { reader.row(y_below, width) } else { row }

    // A row may start anywhere in a cache line, so it can end in one that no strip prefetches.
    prefetch_source<step, a, b, span, down>(row, below, width - 1, 1)

    (at, color_at) = (y * job.stride, color_y * job.color_stride)
    if weave >= brightness_first {
      pack_row<step, a, b, span, weave, n>(
        row,
        columns,
        job.stride,
        edit first[at..][..4 * samples],
      )
    } else {
      below_at = if down == 2 { (y_below - y) * job.stride } else { 0 }
      edit out = first[at..][..below_at + width]
      edit one = second[color_at..][..if weave == planar { samples } else { 2 * samples }]
      edit other = if weave == planar { third[color_at..][..samples] } else { third }
      columns.each_strip<n>((x, count) => {
        prefetch_source<step, a, b, span, down>(row, below, x, count)
        copy_brightness(row, x, down * job.stride, edit out[x..x + count])
        if down == 2 {
          copy_brightness(below, x, down * job.stride, edit out[below_at + x..below_at + x + count])
        }

        colors = row.colors<n / across>(below, Scale.between(span, across, down), x, count)
        (start, size) = (x / across, (count + across - 1) / across)
        if weave == planar {
          prefetch(one, start + job.color_stride, size)
          prefetch(other, start + job.color_stride, size)
          colors.read_apart(edit one[start..start + size], edit other[start..start + size])
        } else {
          prefetch(one, 2 * start + job.color_stride, 2 * size)
          colors.read_pairs(edit one[2 * start..2 * start + 2 * size])
        }
      })
    }
  }
}

inline fn prefetch_source<step, a, b, span, down>(
  row: Row<step, a, b, span>,
  below: Row<step, a, b, span>,
  x: Size,
  count: Size,
) {
  row.prefetch_brightness(x, count)
  row.prefetch_color(x, count)
  if down == 2 {
    below.prefetch_brightness(x, count)
    below.prefetch_color(x, count)
  }
}

// `ahead` is the distance to the part of the copy that the next pass down will write.
inline fn copy_brightness<step, a, b, span>(
  row: Row<step, a, b, span>,
  x: Size,
  ahead: Int,
  edit out: [u8],
) {
  prefetch(out, ahead, out.size)
  row.read_brightness(x, edit out)
}

inline fn pack_row<step, a, b, span, weave, n>(
  row: Row<step, a, b, span>,
  columns: Columns,
  stride: Size,
  edit out: [u8],
) {
  columns.each_strip<n>((x, count) => {
    prefetch_source<step, a, b, span, 1>(row, row, x, count)
    prefetch(out, 2 * x + stride, 2 * count)

    var brightness = [u8(0); n], pairs = [u8(0); n]
    row.read_brightness(x, edit brightness[..count])
    if count % 2 == 1 { brightness[count] = brightness[count - 1] }

    size = count + count % 2
    row.colors<n / 2>(row, Scale.between(span, 2, 1), x, count).read_pairs(edit pairs[..size])
    if weave == brightness_first {
      shuffle.weave(brightness[..size], pairs[..size], edit out[2 * x..2 * x + 2 * size])
    } else {
      shuffle.weave(pairs[..size], brightness[..size], edit out[2 * x..2 * x + 2 * size])
    }
  })
}
