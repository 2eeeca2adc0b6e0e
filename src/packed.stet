// Writes a packed target from a packed source, which only takes reordering each group of four
// bytes. A mirror takes more, and strips.stet does that.

import ./job { Job }
import ./proof_only/picture { brightness_at, color_at, nth_color, position }
import ./shuffle

internal fn reorder_packed(job: Job, edit out: [u8]) {
  require job.source.layout.weave.is_packed, job.layout.weave.is_packed
  proved require job.fits(out.size, 0, 0), not job.mirrored
  claim job.has_columns(out, [], [], job.source.width), job.keeps_gaps(0, old out, out)

  spec width = job.source.width

  for y in 0..job.source.height {
    invariant job.has_rows(0, out, y, 0, width), job.keeps_gaps(0, old out, out)

    quads = job.source.planes[0].row(y)
    edit row = out[y * job.stride..][..quads.size]
    reorder_row(job, quads, proof_only(y), edit row)
  }
}

inline fn reorder_row(job: Job, quads: [u8], y: ProofOnly<Int>, edit row: [u8]) {
  require row.size == quads.size, row.size >= 4, row.size % 4 == 0
  proved require is_packed_row(job, quads, y)
  claim job.has_run(0, y, row, 0, row.size)

  is_brightness_first = job.layout.weave is :brightness_first
  moves_brightness = job.source.layout.weave != job.layout.weave
  swaps_colors = job.source.layout.order != job.layout.order
  match (moves_brightness, swaps_colors, is_brightness_first) {
    (false, false, _) => row.copy_from(quads)
    (false, true, true) => shuffle.reorder<0, 3, 2, 1>(quads, edit row)   // yuyv to yvyu
    (false, true, false) => shuffle.reorder<2, 1, 0, 3>(quads, edit row)  // uyvy to vyuy
    (true, false, _) => shuffle.reorder<1, 0, 3, 2>(quads, edit row)      // yuyv to uyvy
    (true, true, true) => shuffle.reorder<1, 2, 3, 0>(quads, edit row)    // uyvy to yvyu
    (true, true, false) => shuffle.reorder<3, 0, 1, 2>(quads, edit row)   // yuyv to vyuy
  }

  prove every at in 0..row.size { is_spare(job, at) or row[at] == job.byte(0, at, y) } by {
    comes_from_origin(job, quads, y, at)
  }

  // The spare brightness of an odd row is padding in the source, so it's replaced.
  if job.source.width % 2 == 1 {
    spare = row.size - if is_brightness_first { 2 } else { 1 }
    row[spare] = row[spare - 2]
  }
}

spec fn is_packed_row(job: Job, quads: [u8], y: Int) -> Bool {
  job.source.layout.weave.is_packed
    and job.layout.weave.is_packed
    and not job.mirrored
    and quads.size == job.bytes_for(0, job.source.width)
    and every at in 0..quads.size { quads[at] == job.source.planes[0].byte(at, y) }
}

spec fn is_spare(job: Job, at: Int) -> Bool { at == brightness_at(job.layout, job.source.width) }

// Where the source has the sample that goes at this position in each group of four.
spec fn origin(job: Job, at: Int) -> Int {
  source = job.source.layout
  if at % 2 == brightness_at(job.layout, 0) { return brightness_at(source, at / 2) }
  color_at(source, position(source, nth_color(job.layout, at / 2)), 0)
}

proof fn comes_from_origin(job: Job, quads: [u8], y: Int, at: Int) {
  require is_packed_row(job, quads, y), 0 <= at < quads.size
  claim is_spare(job, at) or job.byte(0, at, y) == quads[at / 4 * 4 + origin(job, at % 4)]
}
