// What a copy is made from, and how its rows are laid out.

part proof_only/job_bytes, proof_only/job_picture, proof_only/job_progress

import ./blending { blends }
import ./crop { Crop }
import ./frame { Frame }
import ./layout { Layout, sample_count }
import ./proof_only/gaps { Rows, pair_keeps_gaps, part_keeps_gaps }
import ./proof_only/picture { sample_of }
import ./strides { described_stride, plane_stride }
import ./target { Alignment, Target }

// What becomes of the bytes between a copy's rows. In a caller's memory they may be other pixels.
internal type Padding = zeroed | kept

// A frame to copy, and the layout and strides of the copy. A plane that the layout doesn't have
// takes the stride of the last one that it does.
internal data Job {
  source: read Frame,
  layout: Layout,
  stride: Size,
  second_stride: Size,
  third_stride: Size,
  padding: Padding,
  mirrored: Bool = false,  // Whether the source's last column is the copy's first.
}
  where stride >= layout.row_size(0, source.width),
    second_stride >= layout.row_size(layout.weave.plane_count - 1, source.width),
    third_stride >= layout.row_size(layout.weave.plane_count - 1, source.width),
    is_addressable(stride, source.height),
    layout.weave.is_packed
      or is_addressable(second_stride, sample_count(source.height, layout.sharing.down)),
    layout.weave.is_packed
      or is_addressable(third_stride, sample_count(source.height, layout.sharing.down)),
    not blends(source, source.width, layout, mirrored)

internal inline fn is_addressable(stride: Size, row_count: Size) -> Bool {
  i128(stride) * row_count <= Size.largest()
}

internal fn copy_size(layout: Layout, height: Size, stride: Size, color_stride: Size) -> i128 {
  color_size = i128(color_stride) * sample_count(height, layout.sharing.down)
  i128(stride) * height + (layout.weave.plane_count - 1) * color_size
}

internal fn Job.new(source: Frame, target: Target, mirrored: Bool = false) -> Job {
  require not blends(source, source.width, target.layout, mirrored)
  claim result.is_for(source, target),
    result.mirrored == mirrored,
    result.size() <= Size.max_items()
  claim before too_large() { is_huge(source, target) }

  layout = target.layout
  stride = first_stride(target, source.width)
  color_stride =
    plane_stride(layout, layout.weave.plane_count - 1, source.width, stride) else too_large()

  spec widest = most_stride(source, target)
  prove stride <= widest, color_stride <= widest
  prove copy_size(layout, source.height, stride, color_stride) <= 3 * source.height * widest

  if copy_size(layout, source.height, stride, color_stride) > Size.max_items() { too_large() }
  Job {
    source,
    layout,
    stride,
    second_stride: color_stride,
    third_stride: color_stride,
    padding: :zeroed,
    mirrored,
  }
}

// Whether a generous estimate of a copy's size is more than a list can hold.
internal spec fn is_huge(source: Frame, target: Target) -> Bool {
  3 * source.height * most_stride(source, target) > Size.max_items()
}

spec fn most_stride(source: Frame, target: Target) -> Int {
  2 * source.width + 2 + if target.spacing is :aligned(alignment) { 2 * Int(alignment) } else { 0 }
}

pub fn too_large() -> never { panic("the copy would be too large for any memory") }

// The least stride for a copy's first plane that gives every plane the target's spacing.
fn first_stride(target: Target, width: Size) -> Size {
  require width >= 1
  claim is_least_stride(result, target, width)

  layout = target.layout
  row_size = layout.row_size(0, width)
  stride = match target.spacing {
    :tight | :strided | :aligned(1) => row_size
    :aligned(bytes) => match (layout.weave, layout.sharing.across) {
      // The color planes get half of this stride.
      (:planar, 2) => row_size.round_up(2 * Int(bytes))
      // The color plane gets the same stride, and at an odd width its rows are a byte longer.
      (:semi_planar, 2) => layout.row_size(1, width).round_up(Int(bytes))
      else => row_size.round_up(Int(bytes))
    }
  }

  Size.of(stride) else too_large()
}

internal inline fn Job.stride_of(self, plane: Int) -> Size {
  if plane == 0 { @stride } else if plane == 1 { @second_stride } else { @third_stride }
}

// How many bytes are written in a plane, which is 0 if the copy's layout has fewer.
internal inline fn Job.plane_size(self, plane: Size) -> Size {
  if plane >= @layout.weave.plane_count { return 0 }

  extent = if @padding is :zeroed {
    @stride_of(plane)
  } else {
    @layout.row_size(plane, @source.width)
  }

  extent * @layout.row_count(plane, @source.height)
}

internal inline fn Job.size(self) -> Int { @plane_size(0) + @plane_size(1) + @plane_size(2) }

// Whether the frame can be cut into bands of this many rows, without splitting a color sample.
internal inline fn Job.has_bands_of(self, height: Size) -> Bool {
  2 <= height <= @source.height and height % 2 == 0
}

// How many rows of a plane a band has, unless it's the last.
internal inline fn Job.band_rows(self, plane: Int, height: Size) -> Size {
  if plane > 0 and @layout.sharing.down == 2 { height / 2 } else { height }
}

internal inline fn Job.band_size(self, plane: Int, height: Size) -> Size {
  proved require 0 <= plane < @layout.weave.plane_count, @has_bands_of(height)

  @stride_of(plane) * @band_rows(plane, height)
}
