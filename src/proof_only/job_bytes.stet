// What each byte of a finished copy has to be. None of this is compiled.

part of job

// Whether `out` is the whole copy. This leaves none of its bytes open.
internal spec fn Job.is_copy(self, out: [u8]) -> Bool {
  second = @stride * @rows(0)
  third = second + @second_stride * @rows(1)
  @padding is :zeroed
    and 0 <= second <= third <= out.size
    and out.size == third + @third_stride * @rows(2)
    and @is_plane(0, out[..second])
    and @is_plane(1, out[second..third])
    and @is_plane(2, out[third..])
}

internal spec fn Job.is_plane(self, plane: Int, out: [u8]) -> Bool {
  @has_padded_rows(plane, out, @rows(plane))
}

// Whether the first `count` rows of a plane are finished, along with any padding that's zeroed.
internal spec fn Job.has_padded_rows(self, plane: Int, out: [u8], count: Int) -> Bool {
  opaque

  every y in 0..count {
    every at in 0..@extent(plane) {
      out.get(y * @stride_of(plane) + at) == @padded_byte(plane, at, y)
    }
  }
}

// How far each of a plane's rows is written.
internal spec fn Job.extent(self, plane: Int) -> Int {
  if @padding is :zeroed { @stride_of(plane) } else { @bytes_for(plane, @source.width) }
}

// Whether a job that keeps its padding has changed nothing but a plane's rows.
internal spec fn Job.keeps_gaps(self, plane: Int, before: [u8], after: [u8]) -> Bool {
  opaque

  @padding is :zeroed or @rows_in(plane).keep_gaps(before, after)
}

internal spec fn Job.keeps_all_gaps(
  self,
  before: ([u8], [u8], [u8]),
  after: ([u8], [u8], [u8]),
) -> Bool {
  @keeps_gaps(0, before.0, after.0)
    and @keeps_gaps(1, before.1, after.1)
    and @keeps_gaps(2, before.2, after.2)
}

internal spec fn Job.rows_in(self, plane: Int) -> Rows {
  Rows { stride: @stride_of(plane), size: @bytes_for(plane, @source.width), count: @rows(plane) }
}

// Whether planes of these sizes have room for the copy. One that its layout lacks has to be empty.
internal spec fn Job.fits(self, first: Int, second: Int, third: Int) -> Bool {
  @has_room(0, first) and @has_room(1, second) and @has_room(2, third)
}

internal spec fn Job.has_room(self, plane: Int, size: Int) -> Bool {
  if plane >= @layout.weave.plane_count { return size == 0 }
  (@rows(plane) - 1) * @stride_of(plane) + @extent(plane) <= size
}

internal spec fn Job.padded_byte(self, plane: Int, at: Int, y: Int) -> u8 {
  if at < @bytes_for(plane, @source.width) { @byte(plane, at, y) } else { 0 }
}

// What byte `at` of row y of a plane of the copy has to be, if it isn't padding.
internal spec fn Job.byte(self, plane: Int, at: Int, y: Int) -> u8 {
  opaque

  match @layout.weave {
    :planar | :semi_planar if plane == 0 => @brightness(at, y)
    :planar => @color(plane - 1, at, y)
    :semi_planar => @color(at % 2, at / 2, y)
    :brightness_first | :color_first => if at % 2 == picture.brightness_at(@layout, 0) {
      @brightness(min(at / 2, @source.width - 1), y)
    } else {
      @color(at / 2 % 2, at / 4, y)
    }
  }
}

// Which of the source's columns the copy has in column x.
internal spec fn Job.column(self, x: Int) -> Int { picture.column_of(x, @source.width, @mirrored) }

internal spec fn Job.brightness(self, x: Int, y: Int) -> u8 {
  picture.brightness(@source, @column(x), y)
}

// The copy's nth color in memory, for one of its samples.
internal spec fn Job.color(self, nth: Int, column: Int, row: Int) -> u8 {
  picture.copied_color(
    @source,
    @mirrored,
    @layout.sharing,
    picture.nth_color(@layout, nth),
    column,
    row,
  )
}

internal spec fn Job.rows(self, plane: Int) -> Int {
  if plane >= @layout.weave.plane_count { return 0 }
  if plane == 0 { @source.height } else { sample_of(@source.height - 1, @layout.sharing.down) + 1 }
}

// How many bytes the first `columns` pixels of a row take in a plane.
internal spec fn Job.bytes_for(self, plane: Int, columns: Int) -> Int {
  samples = if @layout.sharing.across == 2 { (columns + 1) / 2 } else { columns }
  match @layout.weave {
    :brightness_first | :color_first => if plane == 0 { 4 * samples } else { 0 }
    :semi_planar => if plane == 0 { columns } else if plane == 1 { 2 * samples } else { 0 }
    :planar => if plane == 0 { columns } else { samples }
  }
}

internal spec fn Job.is_for(self, source: Frame, target: Target) -> Bool {
  identical(@source, source)
    and (@layout, @padding) == (target.layout, :zeroed)
    and is_least_stride(@stride, target, source.width)
    and @second_stride
      == described_stride(@layout, @layout.weave.plane_count - 1, source.width, @stride)
    and @third_stride == @second_stride
}

// Whether it's the least first stride that holds a row, and gives every plane the target's spacing.
spec fn is_least_stride(stride: Size, target: Target, width: Size) -> Bool {
  row_size = target.layout.row_size(0, width)
  match target.spacing {
    :aligned(alignment) => row_size <= stride
      and aligns_planes(stride, target.layout, width, alignment)
      and every less in row_size..stride {
        not aligns_planes(less, target.layout, width, alignment)
      }
    :tight | :strided => stride == row_size
  }
}

spec fn aligns_planes(first: Size, layout: Layout, width: Size, alignment: Alignment) -> Bool {
  first % alignment == 0 and described_stride(layout, 1, width, first) % alignment == 0
}
