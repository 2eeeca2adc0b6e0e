// The strides of planes that follow each other in one buffer. Only the first plane's is given, and
// the others' are in proportion to it, as in Video4Linux. Frames and surfaces are read by this
// rule, and copies are laid out by it, which is why a copy's bytes can be read as a frame.

part proof_only/stride_rules

import ./layout { Layout }

// A plane's stride, given the first plane's. It's none if that's too large for a Size.
internal fn plane_stride(layout: Layout, plane: Size, width: Size, first: Size) -> Size? {
  require plane < layout.weave.plane_count

  if plane == 0 { return first }

  colors_per_sample = if layout.weave is :semi_planar { 2 } else { 1 }
  in_proportion = (first * colors_per_sample).ceil_div(layout.sharing.across)

  // With an odd width, a row of color pairs is a byte longer than a row of brightness.
  Size.of(max(in_proportion, layout.row_size(plane, width)))
}
