// What a copy is made from, and how its rows are laid out.

part job_bytes, job_progress

import ./crop { Crop }
import ./frame { Frame }
import ./layout { Layout, sample_count }
import ./picture { sample_of }
import ./target { Spacing, Target }

// A frame to copy, and the layout and strides of the copy.
internal data Job { source: read Frame, layout: Layout, stride: Size, color_stride: Size }
  where stride >= layout.row_size(0, source.width),
    color_stride >= layout.row_size(layout.weave.plane_count - 1, source.width),
    copy_size(layout, source.height, stride, color_stride) <= Size.max_items()

internal fn copy_size(layout: Layout, height: Size, stride: Size, color_stride: Size) -> i128 {
  color_size = i128(color_stride) * sample_count(height, layout.sharing.down)
  i128(stride) * height + (layout.weave.plane_count - 1) * color_size
}

internal fn Job.new(source: Frame, target: Target) -> Job {
  claim result.is_for(source, target)
  claim before too_large() { is_huge(source, target) }

  layout = target.layout
  stride = stride_for(target, 0, source.width)
  color_stride = stride_for(target, layout.weave.plane_count - 1, source.width)
  spec widest = most_stride(source, target)
  prove stride <= widest, color_stride <= widest
  prove copy_size(layout, source.height, stride, color_stride) <= 3 * source.height * widest

  if copy_size(layout, source.height, stride, color_stride) > Size.max_items() { too_large() }
  Job { source, layout, stride, color_stride }
}

// Whether a generous estimate of a copy's size is more than a list can hold.
internal spec fn is_huge(source: Frame, target: Target) -> Bool {
  3 * source.height * most_stride(source, target) > Size.max_items()
}

spec fn most_stride(source: Frame, target: Target) -> Int {
  2 * source.width + 2 + if target.spacing is :aligned(alignment) { Int(alignment) } else { 0 }
}

pub fn too_large() -> never { panic("the copy would be too large for any memory") }

fn stride_for(target: Target, plane: Size, width: Size) -> Size {
  require plane < target.layout.weave.plane_count

  row_size = target.layout.row_size(plane, width)
  stride = match target.spacing {
    :aligned(bytes) => row_size.round_up(Int(bytes))
    :tight | :strided => row_size
  }

  Size.of(stride) else too_large()
}

internal inline fn Job.stride_of(self, plane: Int) -> Size {
  if plane == 0 { @stride } else { @color_stride }
}

// How many bytes a plane of the copy takes, which is 0 if its layout has fewer.
internal inline fn Job.plane_size(self, plane: Size) -> Size {
  if plane >= @layout.weave.plane_count { return 0 }
  @stride_of(plane) * @layout.row_count(plane, @source.height)
}

internal inline fn Job.size(self) -> Int { @plane_size(0) + @plane_size(1) + @plane_size(2) }

// Whether the frame can be cut into bands of this many rows, without splitting a color sample.
internal inline fn Job.has_bands_of(self, height: Size) -> Bool {
  2 <= height <= @source.height + 1 and height % 2 == 0
}

// How many rows of a plane a band has, unless it's the last.
internal inline fn Job.band_rows(self, plane: Int, height: Size) -> Size {
  if plane > 0 and @layout.sharing.down == 2 { height / 2 } else { height }
}

internal inline fn Job.band_size(self, plane: Int, height: Size) -> Size {
  proved require 0 <= plane < @layout.weave.plane_count, @has_bands_of(height)

  @stride_of(plane) * @band_rows(plane, height)
}

// Whether these are the sizes of the copy's planes.
internal inline fn Job.fits(self, first: Size, second: Size, third: Size) -> Bool {
  color_size = i128(@color_stride) * sample_count(@source.height, @layout.sharing.down)
  first == i128(@stride) * @source.height
    and second == (if @layout.weave.is_packed { 0 } else { color_size })
    and third == (if @layout.weave is :planar { color_size } else { 0 })
}
