// What a copy is made from, and how its rows are laid out.

import ./crop { Crop }
import ./frame { Frame }
import ./layout { Layout, sample_count }
import ./picture { sample_of }
import ./target { Spacing, Target }

// A frame to copy, and the layout and strides of the copy.
internal data Job { source: read Frame, layout: Layout, stride: Size, color_stride: Size }
  where stride >= layout.row_size(0, source.width),
    color_stride >= layout.row_size(layout.weave.plane_count - 1, source.width),
    copy_size(layout, source.height, stride, color_stride) <= Size.max_items()

internal fn copy_size(layout: Layout, height: Size, stride: Size, color_stride: Size) -> i128 {
  color_size = i128(color_stride) * sample_count(height, layout.sharing.down)
  i128(stride) * height + (layout.weave.plane_count - 1) * color_size
}

internal fn Job.new(source: Frame, target: Target) -> Job {
  claim result.is_for(source, target)
  claim before too_large() { is_huge(source, target) }

  layout = target.layout
  stride = stride_for(target, 0, source.width)
  color_stride = stride_for(target, layout.weave.plane_count - 1, source.width)
  spec widest = most_stride(source, target)
  prove stride <= widest, color_stride <= widest
  prove copy_size(layout, source.height, stride, color_stride) <= 3 * source.height * widest by {
    mul_monotonic(sample_count(source.height, layout.sharing.down), source.height, color_stride)
  }

  if copy_size(layout, source.height, stride, color_stride) > Size.max_items() { too_large() }
  Job { source, layout, stride, color_stride }
}

// Whether a generous estimate of a copy's size is more than a list can hold.
internal spec fn is_huge(source: Frame, target: Target) -> Bool {
  3 * source.height * most_stride(source, target) > Size.max_items()
}

spec fn most_stride(source: Frame, target: Target) -> Int {
  2 * source.width + 2 + if target.spacing is :aligned(alignment) { Int(alignment) } else { 0 }
}

pub fn too_large() -> never { panic("the copy would be too large for any memory") }

internal spec fn Job.is_for(self, source: Frame, target: Target) -> Bool {
  identical(@source, source)
    and @layout == target.layout
    and is_least_stride(@stride, @bytes_for(0, source.width), target.spacing)
    and is_least_stride(
      @color_stride,
      @bytes_for(@layout.weave.plane_count - 1, source.width),
      target.spacing,
    )
}

spec fn is_least_stride(stride: Int, row_size: Int, spacing: Spacing) -> Bool {
  match spacing {
    :aligned(alignment) => stride % alignment == 0 and row_size <= stride < row_size + alignment
    :tight | :strided => stride == row_size
  }
}

fn stride_for(target: Target, plane: Size, width: Size) -> Size {
  require plane < target.layout.weave.plane_count

  row_size = target.layout.row_size(plane, width)
  stride = match target.spacing {
    :aligned(bytes) => row_size.round_up(Int(bytes))
    :tight | :strided => row_size
  }

  Size.of(stride) else too_large()
}

internal inline fn Job.stride_of(self, plane: Int) -> Size {
  if plane == 0 { @stride } else { @color_stride }
}

// How many bytes a plane of the copy takes, which is 0 if its layout has fewer.
internal inline fn Job.plane_size(self, plane: Size) -> Size {
  if plane >= @layout.weave.plane_count { return 0 }
  @stride_of(plane) * @layout.row_count(plane, @source.height)
}

internal inline fn Job.size(self) -> Int { @plane_size(0) + @plane_size(1) + @plane_size(2) }

// Whether the frame can be cut into bands of this many rows, without splitting a color sample.
internal inline fn Job.has_bands_of(self, height: Size) -> Bool {
  2 <= height <= @source.height + 1 and height % 2 == 0
}

// How many rows of a plane a band has, unless it's the last.
internal inline fn Job.band_rows(self, plane: Int, height: Size) -> Size {
  if plane > 0 and @layout.sharing.down == 2 { height / 2 } else { height }
}

internal inline fn Job.band_size(self, plane: Int, height: Size) -> Size {
  proved require 0 <= plane < @layout.weave.plane_count, @has_bands_of(height)

  @stride_of(plane) * @band_rows(plane, height)
}

internal spec fn Job.band(self, number: Size, height: Size) -> Job {
  opaque

  require @has_bands_of(height), number * height < @source.height
  claim result.is_band_of(self, number, height)

  Job { ..self, source: @source.band(number, height) }
}

internal spec fn Job.is_band_of(self, whole: Job, number: Int, height: Size) -> Bool {
  top = number * height
  whole.has_bands_of(height)
    and 0 <= top < whole.source.height
    and (@layout, @stride, @color_stride) == (whole.layout, whole.stride, whole.color_stride)
    and picture.shows(@source, whole.source, Crop {
      x: 0,
      y: top,
      width: whole.source.width,
      height: min(height, whole.source.height - top),
    })
}

// Whether these are the sizes of the copy's planes.
internal inline fn Job.fits(self, first: Size, second: Size, third: Size) -> Bool {
  color_size = i128(@color_stride) * sample_count(@source.height, @layout.sharing.down)
  first == i128(@stride) * @source.height
    and second == (if @layout.weave.is_packed { 0 } else { color_size })
    and third == (if @layout.weave is :planar { color_size } else { 0 })
}

// The copy's nth color in memory, for one of its samples.
internal spec fn Job.color(self, nth: Int, column: Int, row: Int) -> u8 {
  picture.copied_color(@source, @layout.sharing, picture.nth_color(@layout, nth), column, row)
}

// What byte `at` of row y of a plane of the copy has to be, if it isn't padding.
internal spec fn Job.byte(self, plane: Int, at: Int, y: Int) -> u8 {
  opaque

  match @layout.weave {
    :planar | :semi_planar if plane == 0 => picture.brightness(@source, at, y)
    :planar => @color(plane - 1, at, y)
    :semi_planar => @color(at % 2, at / 2, y)
    :brightness_first | :color_first => if at % 2 == picture.brightness_at(@layout, 0) {
      picture.brightness(@source, min(at / 2, @source.width - 1), y)
    } else {
      @color(at / 2 % 2, at / 4, y)
    }
  }
}

internal spec fn Job.rows(self, plane: Int) -> Int {
  if plane >= @layout.weave.plane_count { return 0 }
  if plane == 0 { @source.height } else { sample_of(@source.height - 1, @layout.sharing.down) + 1 }
}

// How many bytes the first `columns` pixels of a row take in a plane.
internal spec fn Job.bytes_for(self, plane: Int, columns: Int) -> Int {
  samples = if @layout.sharing.across == 2 { (columns + 1) / 2 } else { columns }
  match @layout.weave {
    :brightness_first | :color_first => if plane == 0 { 4 * samples } else { 0 }
    :semi_planar => if plane == 0 { columns } else if plane == 1 { 2 * samples } else { 0 }
    :planar => if plane == 0 { columns } else { samples }
  }
}

// Whether `out` has the first `size` bytes of a plane's row y, from `offset` on.
internal spec fn Job.has_run(self, plane: Int, y: Int, out: [u8], offset: Int, size: Int) -> Bool {
  0 <= offset
    and offset + size <= out.size
    and every at in 0..size { out[offset + at] == @byte(plane, at, y) }
}

// Whether a plane's rows are written as far as column `end` above row `next`, and as far as `start`
// from there on.
internal spec fn Job.has_rows(
  self,
  plane: Int,
  out: [u8],
  next: Int,
  start: Int,
  end: Int,
) -> Bool {
  opaque

  every y in 0..@rows(plane) {
    @has_run(
      plane,
      y,
      out,
      y * @stride_of(plane),
      @bytes_for(plane, if y < next { end } else { start }),
    )
  }
}

// Whether every row of every plane is written as far as a column.
internal spec fn Job.has_columns(self, first: [u8], second: [u8], third: [u8], end: Int) -> Bool {
  @has_rows(0, first, 0, end, end)
    and @has_rows(1, second, 0, end, end)
    and @has_rows(2, third, 0, end, end)
}

internal proof fn no_columns_at_first(job: Job, first: [u8], second: [u8], third: [u8]) {
  require job.fits(first.size, second.size, third.size)
  claim job.has_columns(first, second, third, 0)
}

// Whether `out` has the rows that a pass down the frame has reached, as `has_rows` says.
internal spec fn Job.is_pass(
  self,
  plane: Int,
  out: [u8],
  y: Int,
  last: Int,
  start: Int,
  end: Int,
) -> Bool {
  0 <= y <= last <= y + 1
    and last < @rows(plane)
    and 0 <= start <= end <= @source.width
    and 0 <= plane
    and out.size == @stride_of(plane) * @rows(plane)
    and @has_rows(plane, out, y, start, end)
}

// Rows y and `last` are next. They're either neighbors, or the same row.
internal proof fn rows_are_begun(
  job: Job,
  plane: Int,
  out: [u8],
  y: Int,
  last: Int,
  start: Int,
  end: Int,
) {
  at = y * job.stride_of(plane)
  below = if last == y { 0 } else { job.stride_of(plane) }
  size = below + job.bytes_for(plane, end)

  require job.is_pass(plane, out, y, last, start, end)

  claim 0 <= at, at + size <= out.size
  claim job.has_run(plane, y, out[at..][..size], 0, job.bytes_for(plane, start))
  claim job.has_run(plane, last, out[at..][..size], below, job.bytes_for(plane, start))
}

// Writing those two rows leaves the others as they were.
internal proof fn rows_are_done(
  job: Job,
  plane: Int,
  before: [u8],
  part: [u8],
  after: [u8],
  y: Int,
  last: Int,
  start: Int,
  end: Int,
) {
  at = y * job.stride_of(plane)
  below = if last == y { 0 } else { job.stride_of(plane) }

  require job.is_pass(plane, before, y, last, start, end)
  require part.size == below + job.bytes_for(plane, end), at + part.size <= before.size
  require after == before[..at] + part + before[at + part.size..]
  require job.has_run(plane, y, part, 0, job.bytes_for(plane, end))
  require job.has_run(plane, last, part, below, job.bytes_for(plane, end))

  claim job.has_rows(plane, after, last + 1, start, end)
}

internal proof fn pass_begins(job: Job, plane: Int, out: [u8], start: Int, end: Int) {
  require job.has_rows(plane, out, 0, start, start)
  claim job.has_rows(plane, out, 0, start, end)
}

internal proof fn pass_ends(job: Job, plane: Int, out: [u8], next: Int, start: Int, end: Int) {
  require job.has_rows(plane, out, next, start, end) or job.rows(plane) == 0,
    next >= job.rows(plane)
  claim job.has_rows(plane, out, 0, end, end)
}

internal spec fn Job.padded_byte(self, plane: Int, at: Int, y: Int) -> u8 {
  if at < @bytes_for(plane, @source.width) { @byte(plane, at, y) } else { 0 }
}

// Whether the first `count` rows of a plane are finished, along with their padding.
internal spec fn Job.has_padded_rows(self, plane: Int, out: [u8], count: Int) -> Bool {
  opaque

  every y in 0..count {
    every at in 0..@stride_of(plane) {
      out.get(y * @stride_of(plane) + at) == @padded_byte(plane, at, y)
    }
  }
}

internal spec fn Job.has_bands(self, plane: Int, out: [u8], count: Int, height: Size) -> Bool {
  @has_padded_rows(plane, out, min(count * @band_rows(plane, height), @rows(plane)))
}

internal spec fn Job.is_plane(self, plane: Int, out: [u8]) -> Bool {
  out.size == @stride_of(plane) * @rows(plane) and @has_padded_rows(plane, out, @rows(plane))
}

// Whether `out` is the whole copy. This leaves none of its bytes open.
internal spec fn Job.is_copy(self, out: [u8]) -> Bool {
  second = @stride * @rows(0)
  third = second + @color_stride * @rows(1)
  0 <= second <= third <= out.size
    and @is_plane(0, out[..second])
    and @is_plane(1, out[second..third])
    and @is_plane(2, out[third..])
}
