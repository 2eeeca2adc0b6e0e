// Writes a packed target from a packed source, which only takes reordering each group of four
// bytes.

import ./job { Job }
import ./shuffle

internal fn reorder_packed(job: Job, edit out: [u8]) {
  (source, layout) = (job.source, job.layout)
  is_brightness_first = layout.weave is :brightness_first
  moves_brightness = source.layout.weave != layout.weave
  swaps_colors = source.layout.order != layout.order
  for y in 0..source.height {
    quads = source.planes[0].row(y)
    edit row = out[y * job.stride..][..quads.size]
    match (moves_brightness, swaps_colors, is_brightness_first) {
      (false, false, _) => row.copy_from(quads)
      (false, true, true) => shuffle.reorder<0, 3, 2, 1>(quads, edit row)   // yuyv to yvyu
      (false, true, false) => shuffle.reorder<2, 1, 0, 3>(quads, edit row)  // uyvy to vyuy
      (true, false, _) => shuffle.reorder<1, 0, 3, 2>(quads, edit row)      // yuyv to uyvy
      (true, true, true) => shuffle.reorder<1, 2, 3, 0>(quads, edit row)    // uyvy to yvyu
      (true, true, false) => shuffle.reorder<3, 0, 1, 2>(quads, edit row)   // yuyv to vyuy
    }

    // The spare brightness of an odd row is padding in the source, so it's replaced.
    if source.width % 2 == 1 {
      spare = row.size - if is_brightness_first { 2 } else { 1 }
      row[spare] = row[spare - 2]
    }
  }
}
