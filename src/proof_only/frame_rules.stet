// Which descriptions and crops a frame accepts, and when a view will do. None of this is compiled.

part of frame

internal spec fn Frame.has_shape(self, layout: Layout, width: Int, height: Int) -> Bool {
  @layout == layout and @width == width and @height == height
}

internal spec fn Frame.is_copy_in_one_buffer(self) -> Bool { @is_copy and @is_one_buffer }

// Whether `size` bytes hold each row of such a frame, and no more than the last one's padding.
internal spec fn describes(
  size: Int,
  layout: Layout,
  width: Int,
  height: Int,
  stride: Int?,
) -> Bool {
  if not (is_dimension(width) and is_dimension(height)) { return false }

  last = layout.weave.plane_count - 1
  end = described_start(layout, last + 1, width, height, stride)
  last_padding = described_stride(layout, last, width, stride) - layout.row_size(last, width)
  described_stride(layout, 0, width, stride) >= layout.row_size(0, width)
    and is_dimension(end)
    and end - last_padding <= size <= end
}

spec fn is_dimension(n: Int) -> Bool { 1 <= n <= Size.largest() }

internal spec fn planes_describe(
  given: [PlaneBytes],
  layout: Layout,
  width: Int,
  height: Int,
) -> Bool {
  is_dimension(width)
    and is_dimension(height)
    and given.size == layout.weave.plane_count
    and every index, each in given { each.holds(layout, index, width, height) }
}

// Whether these bytes hold each row of a frame's plane, with none of them overlapping.
internal spec fn PlaneBytes.holds(
  self,
  layout: Layout,
  index: Size,
  width: Size,
  height: Size,
) -> Bool {
  require index < layout.weave.plane_count

  row_size = layout.row_size(index, width)
  row_size <= @stride <= Size.largest()
    and (layout.row_count(index, height) - 1) * @stride + row_size <= @bytes.size
}

internal spec fn stacked_start(layout: Layout, height: Size, strides: [Size], plane: Int) -> Int {
  require plane <= strides.size, strides.size == layout.weave.plane_count

  (if plane > 0 { strides[0] * height } else { 0 })
    + (if plane > 1 { strides[1] * layout.row_count(1, height) } else { 0 })
    + (if plane > 2 { strides[2] * layout.row_count(2, height) } else { 0 })
}

// Whether a stacked plane's rows stay apart, and end inside `size` bytes.
spec fn has_room(
  size: Int,
  layout: Layout,
  width: Size,
  height: Size,
  strides: [Size],
  plane: Size,
) -> Bool {
  require plane < strides.size, strides.size == layout.weave.plane_count

  row_size = layout.row_size(plane, width)
  last_row = stacked_start(layout, height, strides, plane)
    + (layout.row_count(plane, height) - 1) * strides[plane]
  row_size <= strides[plane] and last_row + row_size <= size
}

internal spec fn Frame.can_crop(self, area: Crop) -> Bool {
  is_valid(area, @width, @height, @layout.sharing)
}

// Whether this is a crop of `whole` whose bytes are where they were.
internal spec fn Frame.is_window_of(self, whole: Frame, crop: Crop) -> Bool {
  is_valid(crop, whole.width, whole.height, whole.layout.sharing)
    and @has_shape(whole.layout, crop.width, crop.height)
    and (@is_one_buffer, @is_copy) == (whole.is_one_buffer, whole.is_copy)
    and every index, plane in @planes {
      plane.is_window_of(
        whole.planes[index],
        @layout.row_size(index, crop.x),
        @layout.row_count(index, crop.y),
      )
    }
}

internal spec fn Frame.meets(self, target: Target) -> Bool {
  @layout == target.layout and @is_spaced(@planes, target.spacing)
}

// Whether the frame's planes meet a target, as they are or with the two color planes swapped.
internal spec fn Frame.will_do_for(self, target: Target) -> Bool {
  are_both_planar = @layout.weave is :planar and target.layout.weave is :planar
  (target.layout == @layout or (are_both_planar and target.layout.sharing == @layout.sharing))
    and @is_spaced(@planes_for(target.layout), target.spacing)
}

internal spec fn Frame.planes_for(self, layout: Layout) -> [Plane] {
  is_swapped = @layout.weave is :planar and layout.order != @layout.order
  if is_swapped { [@planes[0], @planes[2], @planes[1]] } else { @planes }
}

// Whether the frame's planes, in the order given, have a spacing.
spec fn Frame.is_spaced(self, planes: [Plane], spacing: Spacing) -> Bool {
  match spacing {
    :strided => true
    :aligned(alignment) => every plane in planes { plane.has_rows_at_multiples(alignment) }
    :tight => @is_one_buffer
      and is_unbroken(planes)
      and (@is_copy or not @layout.weave.is_packed or @width % 2 == 0)
  }
}
