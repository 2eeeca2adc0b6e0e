// Where a description puts each plane in its one buffer. This spells the rule out case by case, so
// that the proofs can check `plane_stride` against it. None of this is compiled.

part of strides

internal spec fn described_stride(layout: Layout, plane: Int, width: Size, given: Int?) -> Int {
  first = given else layout.row_size(0, width)
  if plane == 0 or layout.weave.is_packed { return first }

  in_proportion = match (layout.weave, layout.sharing) {
    (:planar, :one_pixel) => first
    (:planar, _) => (first + 1) / 2
    (_, :one_pixel) => 2 * first
    else => first
  }

  max(in_proportion, layout.row_size(1, width))
}

// How many bytes the planes before this one take.
internal spec fn described_start(
  layout: Layout,
  plane: Int,
  width: Size,
  height: Size,
  given: Int?,
) -> Int {
  if plane == 0 { return 0 }

  first = described_stride(layout, 0, width, given) * height
  if plane == 1 or layout.weave.is_packed { return first }

  color = described_stride(layout, 1, width, given) * layout.row_count(1, height)
  if plane == 2 { first + color } else { first + 2 * color }
}
