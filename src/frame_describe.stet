// Checks a description against its bytes, and makes a frame of them.

part of frame

// One plane as a camera hands it over. The stride is the number of bytes from the start of one row
// to the start of the next.
pub data PlaneBytes { bytes: [u8], stride: Int }

pub type FrameError =
  | no_pixels
  | too_large
  | stride_too_small(plane: Int, row_size: Int)
  | wrong_size(least: Int, most: Int)
  | wrong_plane_count(expected: Int)
  | plane_too_short(plane: Int)

FrameError is Shown {
  fn text(self) -> Text {
    match self {
      :no_pixels => "a frame's width and height must be at least 1"
      :too_large => "a frame of that size and stride can't fit in memory"
      :stride_too_small(plane, row_size) => "plane {plane} needs a stride of at least {row_size}"
      :wrong_size(least, most) if least == most => "that frame takes exactly {least} bytes"
      :wrong_size(least, most) => "that frame takes from {least} to {most} bytes"
      :wrong_plane_count(expected) => "that layout has {expected.with_noun("plane", "planes")}"
      :plane_too_short(plane) => "plane {plane} ends before its last row does"
    }
  }
}

// A frame whose planes follow each other in one buffer. `stride` is the first plane's, and the
// others' are in proportion, as in Video4Linux. Leave it out if the rows have no padding.
pub fn Frame.new(bytes: [u8], layout: Layout, width: Int, height: Int, stride: Int? = none) -> Frame
    fails FrameError {
  claim never panics
  claim succeeds == describes(bytes.size, layout, width, height, stride)
  claim if succeeds {
    result.has_shape(layout, width, height)
      and result.is_one_buffer
      and every index, plane in result.planes {
        start = described_start(layout, index, width, height, stride)
        plane.lies_in(bytes, start, described_stride(layout, index, width, stride))
      }
  }

  (columns, rows) = dimensions(width, height)
  first_row_size = layout.row_size(0, columns)
  first_stride = checked_stride(stride else first_row_size, 0, first_row_size)
  color_stride =
    plane_stride(layout, layout.weave.plane_count - 1, columns, first_stride) else fail :too_large
  all_strides: [Size; 3] = [first_stride, color_stride, color_stride]
  strides = all_strides[..layout.weave.plane_count]

  var most: Size = 0
  for plane, each in strides {
    invariant most == described_start(layout, plane, width, height, stride)

    most = Size.of(i128(most) + i128(each) * layout.row_count(plane, rows)) else fail :too_large
  }

  // Spare bytes usually mean padding that wasn't declared, which would be read as picture.
  last = strides.size - 1
  least = most - (strides[last] - layout.row_size(last, columns))
  if not (least <= bytes.size <= most) { fail :wrong_size(least, most) }

  Frame.stacked(bytes, layout, columns, rows, strides)
}

// A frame with a buffer and a stride for each plane, given in the layout's order. Any bytes after
// a plane's last row are ignored.
pub fn Frame.from_planes(given: [PlaneBytes], layout: Layout, width: Int, height: Int) -> Frame
    fails FrameError {
  claim never panics
  claim succeeds == planes_describe(given, layout, width, height)
  claim if succeeds {
    result.has_shape(layout, width, height)
      and result.is_one_buffer == (given.size == 1)
      and every index, each in given { result.planes[index].lies_in(each.bytes, 0, each.stride) }
  }

  (columns, rows) = dimensions(width, height)
  if given.size != layout.weave.plane_count { fail :wrong_plane_count(layout.weave.plane_count) }

  var planes = List<Plane>()
  for index, each in given {
    invariant planes.size == index
    invariant every i, plane in planes {
      is_sized(plane, layout, i, columns, rows)
        and plane.lies_in(given[i].bytes, 0, given[i].stride)
    }

    row_size = layout.row_size(index, columns)
    stride = checked_stride(each.stride, index, row_size)
    plane = Plane.inside(each.bytes, 0, stride, row_size, layout.row_count(index, rows))
      else fail :plane_too_short(index)
    planes.push(plane)
  }

  Frame { layout, width: columns, height: rows, planes, is_one_buffer: given.size == 1 }
}

// Lays the planes out one after another. The last row needn't have its padding.
internal fn Frame.stacked(
  bytes: [u8],
  layout: Layout,
  width: Size,
  height: Size,
  strides: [Size],
) -> Frame {
  from bytes
  require width >= 1, height >= 1, strides.size == layout.weave.plane_count
  proved require every index in 0..strides.size {
    has_room(bytes.size, layout, width, height, strides, index)
  }

  claim result.has_shape(layout, width, height), result.is_one_buffer
  claim every index, plane in result.planes {
    plane.lies_in(bytes, stacked_start(layout, height, strides, index), strides[index])
  }

  var planes = List<Plane>(), start = 0
  for index, stride in strides {
    invariant planes.size == index, start == stacked_start(layout, height, strides, index)
    invariant every i, plane in planes {
      is_sized(plane, layout, i, width, height)
        and plane.lies_in(bytes, stacked_start(layout, height, strides, i), strides[i])
    }

    row_count = layout.row_count(index, height)
    plane = Plane.inside(bytes, start, stride, layout.row_size(index, width), row_count) else never
    planes.push(plane)
    start += stride * row_count
  }

  Frame { layout, width, height, planes, is_one_buffer: true }
}

// Marks the frame of an OwnedFrame, whose rows have nothing of a camera's padding.
internal fn Frame.as_copy(take self) -> Frame {
  proved require fills_spare(@planes[0], @layout, @width)
  claim identical(result, Frame { ..self, is_copy: true })

  Frame { ..take self, is_copy: true }
}

fn dimensions(width: Int, height: Int) -> (Size, Size) fails FrameError {
  if width < 1 or height < 1 { fail :no_pixels }
  (Size.of(width) else fail :too_large, Size.of(height) else fail :too_large)
}

fn checked_stride(stride: Int, plane: Int, row_size: Int) -> Size fails FrameError {
  if stride < row_size { fail :stride_too_small(plane, row_size) }
  Size.of(stride) else fail :too_large
}
