// Writes a job's rows, to a copy or to a rectangle of a surface. The gaps between the rows are
// zeroed in a copy. On a surface they're padding or other pixels, and are kept as they were.
//
// A large frame is cut into bands, since one core can't use all of the memory's bandwidth.
// strips.stet writes each band.

import parallel
import ./job { Job }
import ./proof_only/gaps { Rows, part_keeps_gaps }
import ./proof_only/picture { sample_of }
import ./strips

// A copy smaller than this fits in one core's cache along with its source. Other cores would make
// it sooner, but the caller would lose that time again as it woke them and fetched their parts.
const least_shared_size = 1024 * 1024

// About how many bytes a core writes before it takes more work.
const band_size = 64 * 1024

// Writes a copy whose planes follow each other in one buffer, with zeros for padding.
internal fn write_stacked(job: Job, edit out: [u8]) {
  require job.padding is :zeroed, out.size == job.size()
  claim job.is_copy(out)

  second = job.plane_size(0)
  third = second + job.plane_size(1)
  write(job, edit out[..second], edit out[second..third], edit out[third..])
}

// Each plane begins at its first sample, and is empty if the layout has fewer.
internal fn write(job: Job, edit first: [u8], edit second: [u8], edit third: [u8]) {
  proved require job.fits(first.size, second.size, third.size)
  claim job.is_plane(0, first), job.is_plane(1, second), job.is_plane(2, third)
  claim job.keeps_all_gaps((old first, old second, old third), (first, second, third))

  (size, height) = (job.size(), job.source.height)
  if size < least_shared_size or height == 1 {
    write_on_one_core(job, edit first, edit second, edit third)
  } else {
    write_bands(job, band_height(height, size), edit first, edit second, edit third)
  }
}

// How many rows of pixels go in a band, for a copy of `size` bytes.
fn band_height(height: Size, size: Size) -> Size {
  require height >= 1, size >= least_shared_size
  claim 2 <= result <= max(height, 2), result % 2 == 0

  height.ceil_div(size / band_size).round_up(2)
}

// Cuts the frame into bands of `height` rows, and has all the cores write them. Each band has its
// own part of each plane.
fn write_bands(job: Job, height: Size, edit first: [u8], edit second: [u8], edit third: [u8]) {
  require job.has_bands_of(height)
  proved require job.fits(first.size, second.size, third.size)
  claim job.is_plane(0, first), job.is_plane(1, second), job.is_plane(2, third)
  claim job.keeps_all_gaps((old first, old second, old third), (first, second, third))

  match job.layout.weave {
    :brightness_first | :color_first => write_one_plane(job, height, edit first)
    :semi_planar => write_two_planes(job, height, edit first, edit second)
    :planar => write_three_planes(job, height, edit first, edit second, edit third)
  }
}

fn write_one_plane(job: Job, height: Size, edit first: [u8]) {
  require job.has_bands_of(height)
  proved require job.fits(first.size, 0, 0)
  claim job.is_plane(0, first), job.keeps_gaps(0, old first, first)

  first_size = job.band_size(0, height)
  parallel.each_index(job.source.height.ceil_div(height), k => {
    // The bands before this one are finished, here and in the two loops below.
    invariant job.has_bands(0, first, k, height), job.keeps_gaps(0, old first, first)

    spec before = first
    proof band_fits(job, k, height, 0, first.size)
    edit rows = first.chunk_up_to(k, first_size)
    var no_second = List<u8>(), no_third = List<u8>()
    write_band(job, k, height, edit rows, edit no_second, edit no_third)
    spec written = rows
    proof band_is_done(job, k, height, 0, old first, before, written, first)
  })
}

fn write_two_planes(job: Job, height: Size, edit first: [u8], edit second: [u8]) {
  require job.has_bands_of(height)
  require job.layout.weave is :semi_planar
  proved require job.fits(first.size, second.size, 0)
  claim job.is_plane(0, first), job.is_plane(1, second)
  claim job.keeps_gaps(0, old first, first), job.keeps_gaps(1, old second, second)

  (first_size, color_size) = (job.band_size(0, height), job.band_size(1, height))
  parallel.each_index(job.source.height.ceil_div(height), k => {
    invariant job.has_bands(0, first, k, height), job.has_bands(1, second, k, height)
    invariant job.keeps_gaps(0, old first, first), job.keeps_gaps(1, old second, second)

    spec before = (first, second)
    proof {
      band_fits(job, k, height, 0, first.size)
      band_fits(job, k, height, 1, second.size)
    }

    edit rows = first.chunk_up_to(k, first_size)
    edit pairs = second.chunk_up_to(k, color_size)
    var no_third = List<u8>()
    write_band(job, k, height, edit rows, edit pairs, edit no_third)
    spec written = (rows, pairs)
    proof {
      band_is_done(job, k, height, 0, old first, before.0, written.0, first)
      band_is_done(job, k, height, 1, old second, before.1, written.1, second)
    }
  })
}

fn write_three_planes(
  job: Job,
  height: Size,
  edit first: [u8],
  edit second: [u8],
  edit third: [u8],
) {
  require job.has_bands_of(height)
  require job.layout.weave is :planar
  proved require job.fits(first.size, second.size, third.size)
  claim job.is_plane(0, first), job.is_plane(1, second), job.is_plane(2, third)
  claim job.keeps_all_gaps((old first, old second, old third), (first, second, third))

  first_size = job.band_size(0, height)
  (second_size, third_size) = (job.band_size(1, height), job.band_size(2, height))
  parallel.each_index(job.source.height.ceil_div(height), k => {
    invariant job.has_bands(0, first, k, height), job.has_bands(1, second, k, height)
    invariant job.has_bands(2, third, k, height)
    invariant job.keeps_all_gaps((old first, old second, old third), (first, second, third))

    spec before = (first, second, third)
    proof {
      band_fits(job, k, height, 0, first.size)
      band_fits(job, k, height, 1, second.size)
      band_fits(job, k, height, 2, third.size)
    }

    edit rows = first.chunk_up_to(k, first_size)
    edit one = second.chunk_up_to(k, second_size)
    edit other = third.chunk_up_to(k, third_size)
    write_band(job, k, height, edit rows, edit one, edit other)
    spec written = (rows, one, other)
    proof {
      band_is_done(job, k, height, 0, old first, before.0, written.0, first)
      band_is_done(job, k, height, 1, old second, before.1, written.1, second)
      band_is_done(job, k, height, 2, old third, before.2, written.2, third)
    }
  })
}

// The three planes are just the band's part of each, and are empty if the layout has fewer.
fn write_band(
  job: Job,
  number: Size,
  height: Size,
  edit first: [u8],
  edit second: [u8],
  edit third: [u8],
) {
  spec band = job.band(number, height)

  require job.has_bands_of(height), number * height < job.source.height
  proved require band.fits(first.size, second.size, third.size)
  claim band.is_plane(0, first), band.is_plane(1, second), band.is_plane(2, third)
  claim band.keeps_all_gaps((old first, old second, old third), (first, second, third))

  part = job.source.band(number, height)
  write_on_one_core(Job { ..job, source: part }, edit first, edit second, edit third)
}

// Writes all of a job, which is a small picture or one band of a large one.
fn write_on_one_core(job: Job, edit first: [u8], edit second: [u8], edit third: [u8]) {
  proved require job.fits(first.size, second.size, third.size)
  claim job.is_plane(0, first), job.is_plane(1, second), job.is_plane(2, third)
  claim job.keeps_all_gaps((old first, old second, old third), (first, second, third))

  strips.write(job, edit first, edit second, edit third)
  clear_padding(job, 0, edit first)
  clear_padding(job, 1, edit second)
  clear_padding(job, 2, edit third)
}

// A buffer that's used again still has an earlier frame in it.
fn clear_padding(job: Job, plane: Size, edit out: [u8]) {
  spec width = job.source.width

  proved require job.has_room(plane, out.size)
  proved require job.has_rows(plane, out, 0, width, width)
  claim job.is_plane(plane, out), job.padding is :zeroed or identical(out, old out)

  if job.padding is :kept or plane >= job.layout.weave.plane_count { return }
  (stride, row_size) = (job.stride_of(plane), job.layout.row_size(plane, job.source.width))
  if stride == row_size { return }

  for y in 0..job.layout.row_count(plane, job.source.height) {
    invariant job.has_rows(plane, out, 0, width, width), job.has_padded_rows(plane, out, y)

    out[y * stride + row_size..y * stride + stride].fill(0)
  }
}

// A plane's chunk for a band begins inside the plane's `whole` bytes, and has the band's rows.
proof fn band_fits(job: Job, number: Size, height: Size, plane: Size, whole: Int) {
  size = job.stride_of(plane) * job.band_rows(plane, height)

  require job.has_bands_of(height), number * height < job.source.height
  require plane < job.layout.weave.plane_count, job.has_room(plane, whole)

  claim number <= number * size < whole
  claim job.band(number, height).has_room(plane, min(size, whole - number * size))

  (top, rows) = (number * job.band_rows(plane, height), job.band(number, height).rows(plane))
  prove top < job.rows(plane), rows == min(job.band_rows(plane, height), job.rows(plane) - top)
  prove 1 <= job.extent(plane) <= job.stride_of(plane)
  prove (top + rows - 1) * job.stride_of(plane) + job.extent(plane) <= whole
  prove rows * job.stride_of(plane) <= size
}

// A band's bytes are those of its rows in the whole copy.
proof fn band_has_same_bytes(
  job: Job,
  band: Job,
  number: Int,
  height: Size,
  plane: Size,
  at: Int,
  y: Int,
) {
  require band.is_band_of(job, number, height)
  require 0 <= y < band.rows(plane), 0 <= at < job.bytes_for(plane, job.source.width)
  claim band.byte(plane, at, y) == job.byte(plane, at, number * job.band_rows(plane, height) + y)

  row = number * job.band_rows(plane, height) + y
  if plane == 0 { band_has_same_brightness(job, band, number, height, y) }

  if plane > 0 or job.layout.weave.is_packed {
    prove every column in 0..sample_of(job.source.width - 1, job.layout.sharing.across) + 1 {
      band.color(0, column, y) == job.color(0, column, row)
        and band.color(1, column, y) == job.color(1, column, row)
    } by {
      band_has_same_color(job, band, number, height, 0, column, y)
      band_has_same_color(job, band, number, height, 1, column, y)
    }
  }
}

proof fn band_has_same_brightness(job: Job, band: Job, number: Int, height: Size, y: Int) {
  require band.is_band_of(job, number, height), 0 <= y < band.source.height
  claim every x in 0..job.source.width {
    band.brightness(x, y) == job.brightness(x, number * height + y)
  }
}

proof fn band_has_same_color(
  job: Job,
  band: Job,
  number: Int,
  height: Size,
  nth: Int,
  column: Int,
  y: Int,
) {
  sharing = job.layout.sharing

  require band.is_band_of(job, number, height)
  require 0 <= column <= sample_of(job.source.width - 1, sharing.across)
  require 0 <= y <= sample_of(band.source.height - 1, sharing.down)

  claim band.color(nth, column, y) == job.color(nth, column, number * job.band_rows(1, height) + y)
}

proof fn band_is_done(
  job: Job,
  number: Size,
  height: Size,
  plane: Size,
  original: [u8],
  before: [u8],
  part: [u8],
  after: [u8],
) {
  at = number * (job.stride_of(plane) * job.band_rows(plane, height))

  band = job.band(number, height)

  require job.has_bands_of(height), number * height < job.source.height
  require plane < job.layout.weave.plane_count
  require job.has_bands(plane, before, number, height), band.is_plane(plane, part)
  require 0 <= at,
    at + part.size <= before.size,
    after == before[..at] + part + before[at + part.size..]
  require job.keeps_gaps(plane, original, before),
    band.keeps_gaps(plane, before[at..at + part.size], part)

  claim job.has_bands(plane, after, number + 1, height), job.keeps_gaps(plane, original, after)

  top = number * job.band_rows(plane, height)
  prove min(top + job.band_rows(plane, height), job.rows(plane)) == top + band.rows(plane)
  if job.padding is :kept {
    prove band.rows_in(plane) == Rows { ..job.rows_in(plane), count: band.rows(plane) }
    part_keeps_gaps(job.rows_in(plane), top, band.rows(plane), original, before, part, after)
  }

  prove every y in 0..top + band.rows(plane) {
    every i in 0..job.extent(plane) {
      after.get(y * job.stride_of(plane) + i) == job.padded_byte(plane, i, y)
    }
  } by {
    if y >= top {
      if i < job.bytes_for(plane, job.source.width) {
        band_has_same_bytes(job, band, number, height, plane, i, y - top)
      }

      prove part.get((y - top) * job.stride_of(plane) + i) == band.padded_byte(plane, i, y - top)
    }
  }
}
