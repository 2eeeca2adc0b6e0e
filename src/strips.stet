// Converts a frame in strips of 64 pixels, each of which is loaded, rearranged in registers and
// stored. A strip's brightness and color are done together, so each byte is fetched once.
//
// The layouts are size parameters, so every kind of conversion has its own loop with no choices
// left in it. This file picks the loop, and strip_loops.stet has it. Each step turns one more fact
// about the job into size parameters, and passes them on:
//
//   write           `mirror`, which is 1 for a mirrored copy, and otherwise 0
//   choose_source   `step`, `a`, `b` and `span`, which describe the source as in reader.stet
//   choose_weave    the target's `weave`
//   choose_sharing  the target's `across` and `down`
//   choose_strip    `n`, which is how many pixels a strip has

part strip_loops

import ./job {
  Job, gaps_stay_kept, no_columns_at_first, pass_begins, pass_ends, rows_are_begun, rows_are_done,
}
import ./layout { Weave }
import ./packed { reorder_packed }
import ./proof_only/picture
import ./reader { Colors, Reader, Row, StripWidth, is_source, prefetch }
import ./resample { Scale }
import ./shuffle

// How many pixels a strip has. A row is cut into the widest strips that it can hold.
const wide_strip = 64
const narrow_strip = 16
const pair_strip = 2  // Only a mirror has these.

// The target's weave, as a number that can be a size parameter. Their order means nothing.
const planar = 0
const semi_planar = 1
const brightness_first = 2
const color_first = 3

table number_of(weave: Weave) -> Int {
  :planar           => planar
  :semi_planar      => semi_planar
  :brightness_first => brightness_first
  :color_first      => color_first
}

// Whether the sizes describe a job's source and target.
inline fn is_kind<step, a, b, span, weave, across, down>(job: Job) -> Bool {
  is_source<step, a, b, span>(job)
    and weave == number_of(job.layout.weave)
    and across == job.layout.sharing.across
    and down == job.layout.sharing.down
}

// Does a job, given the copy's planes in order. Those that its layout doesn't have are empty.
internal fn write(job: Job, edit first: [u8], edit second: [u8], edit third: [u8]) {
  proved require job.fits(first.size, second.size, third.size)
  claim job.has_columns(first, second, third, job.source.width)
  claim job.keeps_all_gaps((old first, old second, old third), (first, second, third))

  if job.mirrored {
    choose_source<1>(job, edit first, edit second, edit third)
  } else {
    choose_source<0>(job, edit first, edit second, edit third)
  }
}

fn choose_source<mirror>(job: Job, edit first: [u8], edit second: [u8], edit third: [u8]) {
  proved require job.fits(first.size, second.size, third.size), job.mirrored == (mirror == 1)
  claim job.has_columns(first, second, third, job.source.width)
  claim job.keeps_all_gaps((old first, old second, old third), (first, second, third))

  source = job.source.layout
  match (source.weave, source.order != job.layout.order, source.sharing.across == 2) {
    (:planar, _, false) =>
      choose_weave<1, 0, 0, 1, mirror>(job, edit first, edit second, edit third)
    (:planar, _, true) => choose_weave<1, 0, 0, 2, mirror>(job, edit first, edit second, edit third)
    (:semi_planar, false, false) =>
      choose_weave<2, 0, 1, 1, mirror>(job, edit first, edit second, edit third)
    (:semi_planar, false, true) =>
      choose_weave<2, 0, 1, 2, mirror>(job, edit first, edit second, edit third)
    (:semi_planar, true, false) =>
      choose_weave<2, 1, 0, 1, mirror>(job, edit first, edit second, edit third)
    (:semi_planar, true, true) =>
      choose_weave<2, 1, 0, 2, mirror>(job, edit first, edit second, edit third)
    (:brightness_first, false, _) =>
      choose_weave<4, 1, 3, 2, mirror>(job, edit first, edit second, edit third)
    (:brightness_first, true, _) =>
      choose_weave<4, 3, 1, 2, mirror>(job, edit first, edit second, edit third)
    (:color_first, false, _) =>
      choose_weave<4, 0, 2, 2, mirror>(job, edit first, edit second, edit third)
    (:color_first, true, _) =>
      choose_weave<4, 2, 0, 2, mirror>(job, edit first, edit second, edit third)
  }
}

fn choose_weave<step, a, b, span, mirror>(
  job: Job,
  edit first: [u8],
  edit second: [u8],
  edit third: [u8],
) {
  require is_source<step, a, b, span>(job)
  proved require job.fits(first.size, second.size, third.size), job.mirrored == (mirror == 1)
  claim job.has_columns(first, second, third, job.source.width)
  claim job.keeps_all_gaps((old first, old second, old third), (first, second, third))

  match job.layout.weave {
    :planar =>
      choose_sharing<step, a, b, span, planar, mirror>(job, edit first, edit second, edit third)
    :semi_planar => choose_sharing<step, a, b, span, semi_planar, mirror>(
      job,
      edit first,
      edit second,
      edit third,
    )
    // A packed target always has two pixels to a sample, and a packed source has a step of 4.
    :brightness_first | :color_first => if step == 4 and mirror == 0 {
      reorder_packed(job, edit first)
    } else if job.layout.weave is :brightness_first {
      choose_strip<step, a, b, span, brightness_first, 2, 1, mirror>(
        job,
        edit first,
        edit second,
        edit third,
      )
    } else {
      choose_strip<step, a, b, span, color_first, 2, 1, mirror>(
        job,
        edit first,
        edit second,
        edit third,
      )
    }
  }
}

fn choose_sharing<step, a, b, span, weave, mirror>(
  job: Job,
  edit first: [u8],
  edit second: [u8],
  edit third: [u8],
) {
  require is_source<step, a, b, span>(job), weave == number_of(job.layout.weave)
  proved require job.fits(first.size, second.size, third.size), job.mirrored == (mirror == 1)
  claim job.has_columns(first, second, third, job.source.width)
  claim job.keeps_all_gaps((old first, old second, old third), (first, second, third))

  match job.layout.sharing {
    :one_pixel =>
      choose_strip<step, a, b, span, weave, 1, 1, mirror>(job, edit first, edit second, edit third)
    :two_pixels =>
      choose_strip<step, a, b, span, weave, 2, 1, mirror>(job, edit first, edit second, edit third)
    :four_pixels =>
      choose_strip<step, a, b, span, weave, 2, 2, mirror>(job, edit first, edit second, edit third)
  }
}

fn choose_strip<step, a, b, span, weave, across, down, mirror>(
  job: Job,
  edit first: [u8],
  edit second: [u8],
  edit third: [u8],
) {
  require is_kind<step, a, b, span, weave, across, down>(job)
  proved require job.fits(first.size, second.size, third.size), job.mirrored == (mirror == 1)
  claim job.has_columns(first, second, third, job.source.width)
  claim job.keeps_all_gaps((old first, old second, old third), (first, second, third))

  proof no_columns_at_first(job, first, second, third)
  width = job.source.width
  done = columns_in_full_strips(width, mirror == 1)
  if done >= wide_strip {
    write_strips<step, a, b, span, weave, across, down, mirror, wide_strip>(
      job,
      done,
      edit first,
      edit second,
      edit third,
    )
  } else if done >= narrow_strip {
    write_strips<step, a, b, span, weave, across, down, mirror, narrow_strip>(
      job,
      done,
      edit first,
      edit second,
      edit third,
    )
  } else if mirror == 1 and done >= pair_strip {
    // Only a mirror gets here, and saying so keeps this loop from being built for a plain copy.
    write_rows<step, a, b, span, weave, across, down, pair_strip>(
      job,
      mirror == 1,
      :full_strips(done),
      edit first,
      edit second,
      edit third,
    )
  }

  if done < width {
    spec between = (first, second, third)
    write_rows<step, a, b, span, weave, across, down, narrow_strip>(
      job,
      mirror == 1,
      :one_strip(done, width),
      edit first,
      edit second,
      edit third,
    )
    proof gaps_stay_kept(job, (old first, old second, old third), between, (first, second, third))
  }
}

// How many of a row's columns go in full strips. The rest go in one short strip, which is either an
// odd last column, or the whole of a row that can't hold a narrow strip. A mirror can only leave
// the column, since a strip that's reversed has to have whole pairs of pixels. So it cuts such a
// row into pairs.
inline fn columns_in_full_strips(width: Size, mirrored: Bool) -> Size {
  if width < narrow_strip and not mirrored { 0 } else { width - width % 2 }
}
