// A picture in bytes that someone else owns.

import ./crop { Crop, CropError, is_valid }
import ./layout { Layout }
import ./picture { fills_spare, has_only_pixels, shows }
import ./plane { Plane, is_all_samples, is_unbroken, unbroken_bytes }
import ./strides { described_start, described_stride, plane_stride }
import ./target { Spacing, Target }

pub type Frame {
  pub readonly layout: Layout,
  pub readonly width: Size,
  pub readonly height: Size,
  pub readonly planes: List<Plane>,  // These are in the layout's order, so yv12 has V before U.
  is_one_buffer: Bool,
  is_copy: Bool = false,  // Whether its rows were written by this package, and not by a camera.
}
  // Its planes are the ones that its layout and size call for.
  where width >= 1,
    height >= 1,
    planes.size == layout.weave.plane_count,
    is_sized(planes[0], layout, 0, width, height),
    planes.size < 2 or is_sized(planes[1], layout, 1, width, height),
    planes.size < 3 or is_sized(planes[2], layout, 2, width, height)
  claim if @is_one_buffer {
    every plane in @planes { plane.shares_buffer(@planes[0]) }
  }
  claim if @is_copy { fills_spare(@planes[0], @layout, @width) }

inline fn is_sized(plane: Plane, layout: Layout, index: Size, width: Size, height: Size) -> Bool {
  index < layout.weave.plane_count
    and plane.row_size == layout.row_size(index, width)
    and plane.row_count == layout.row_count(index, height)
}

// One plane as a camera hands it over. The stride is the number of bytes from the start of one row
// to the start of the next.
pub data PlaneBytes { bytes: [u8], stride: Int }

pub data Pixel { y: u8, u: u8, v: u8 }

pub type FrameError =
  | no_pixels
  | too_large
  | stride_too_small(plane: Int, row_size: Int)
  | wrong_size(least: Int, most: Int)
  | wrong_plane_count(expected: Int)
  | plane_too_short(plane: Int)

FrameError is Shown {
  fn text(self) -> Text {
    match self {
      :no_pixels => "a frame's width and height must be at least 1"
      :too_large => "a frame of that size and stride can't fit in memory"
      :stride_too_small(plane, row_size) => "plane {plane} needs a stride of at least {row_size}"
      :wrong_size(least, most) if least == most => "that frame takes exactly {least} bytes"
      :wrong_size(least, most) => "that frame takes from {least} to {most} bytes"
      :wrong_plane_count(expected) => "that layout has {expected.with_noun("plane", "planes")}"
      :plane_too_short(plane) => "plane {plane} ends before its last row does"
    }
  }
}

// A frame whose planes follow each other in one buffer. `stride` is the first plane's, and the
// others' are in proportion, as in Video4Linux. Leave it out if the rows have no padding.
pub fn Frame.new(bytes: [u8], layout: Layout, width: Int, height: Int, stride: Int? = none) -> Frame
    fails FrameError {
  claim never panics
  claim succeeds == describes(bytes.size, layout, width, height, stride)
  claim if succeeds {
    result.has_shape(layout, width, height)
      and result.is_one_buffer
      and every index, plane in result.planes {
        start = described_start(layout, index, width, height, stride)
        plane.lies_in(bytes, start, described_stride(layout, index, width, stride))
      }
  }

  (columns, rows) = dimensions(width, height)
  first_row_size = layout.row_size(0, columns)
  first_stride = checked_stride(stride else first_row_size, 0, first_row_size)
  color_stride =
    plane_stride(layout, layout.weave.plane_count - 1, columns, first_stride) else fail :too_large
  all_strides: [Size; 3] = [first_stride, color_stride, color_stride]
  strides = all_strides[..layout.weave.plane_count]

  var most: Size = 0
  for plane, each in strides {
    invariant most == described_start(layout, plane, width, height, stride)

    most = Size.of(i128(most) + i128(each) * layout.row_count(plane, rows)) else fail :too_large
  }

  // Spare bytes usually mean padding that wasn't declared, which would be read as picture.
  last = strides.size - 1
  least = most - (strides[last] - layout.row_size(last, columns))
  if not (least <= bytes.size <= most) { fail :wrong_size(least, most) }

  Frame.stacked(bytes, layout, columns, rows, strides)
}

// Whether `size` bytes hold each row of such a frame, and no more than the last one's padding.
internal spec fn describes(
  size: Int,
  layout: Layout,
  width: Int,
  height: Int,
  stride: Int?,
) -> Bool {
  if not (is_dimension(width) and is_dimension(height)) { return false }

  last = layout.weave.plane_count - 1
  end = described_start(layout, last + 1, width, height, stride)
  last_padding = described_stride(layout, last, width, stride) - layout.row_size(last, width)
  described_stride(layout, 0, width, stride) >= layout.row_size(0, width)
    and is_dimension(end)
    and end - last_padding <= size <= end
}

spec fn is_dimension(n: Int) -> Bool { 1 <= n <= Size.largest() }

internal spec fn Frame.is_copy_in_one_buffer(self) -> Bool { @is_copy and @is_one_buffer }

internal spec fn Frame.has_shape(self, layout: Layout, width: Int, height: Int) -> Bool {
  @layout == layout and @width == width and @height == height
}

internal spec fn Frame.can_crop(self, area: Crop) -> Bool {
  is_valid(area, @width, @height, @layout.sharing)
}

// A frame with a buffer and a stride for each plane, given in the layout's order. Any bytes after
// a plane's last row are ignored.
pub fn Frame.from_planes(given: [PlaneBytes], layout: Layout, width: Int, height: Int) -> Frame
    fails FrameError {
  claim never panics
  claim succeeds == planes_describe(given, layout, width, height)
  claim if succeeds {
    result.has_shape(layout, width, height)
      and result.is_one_buffer == (given.size == 1)
      and every index, each in given { result.planes[index].lies_in(each.bytes, 0, each.stride) }
  }

  (columns, rows) = dimensions(width, height)
  if given.size != layout.weave.plane_count { fail :wrong_plane_count(layout.weave.plane_count) }

  var planes = List<Plane>()
  for index, each in given {
    invariant planes.size == index
    invariant every i, plane in planes {
      is_sized(plane, layout, i, columns, rows)
        and plane.lies_in(given[i].bytes, 0, given[i].stride)
    }

    row_size = layout.row_size(index, columns)
    stride = checked_stride(each.stride, index, row_size)
    plane = Plane.inside(each.bytes, 0, stride, row_size, layout.row_count(index, rows))
      else fail :plane_too_short(index)
    planes.push(plane)
  }

  Frame { layout, width: columns, height: rows, planes, is_one_buffer: given.size == 1 }
}

internal spec fn planes_describe(
  given: [PlaneBytes],
  layout: Layout,
  width: Int,
  height: Int,
) -> Bool {
  is_dimension(width)
    and is_dimension(height)
    and given.size == layout.weave.plane_count
    and every index, each in given { each.holds(layout, index, width, height) }
}

// Whether these bytes hold each row of a frame's plane, with none of them overlapping.
internal spec fn PlaneBytes.holds(
  self,
  layout: Layout,
  index: Size,
  width: Size,
  height: Size,
) -> Bool {
  require index < layout.weave.plane_count

  row_size = layout.row_size(index, width)
  row_size <= @stride <= Size.largest()
    and (layout.row_count(index, height) - 1) * @stride + row_size <= @bytes.size
}

// Lays the planes out one after another. The last row needn't have its padding.
internal fn Frame.stacked(
  bytes: [u8],
  layout: Layout,
  width: Size,
  height: Size,
  strides: [Size],
) -> Frame {
  from bytes
  require width >= 1, height >= 1, strides.size == layout.weave.plane_count
  proved require every index in 0..strides.size {
    has_room(bytes.size, layout, width, height, strides, index)
  }

  claim result.has_shape(layout, width, height), result.is_one_buffer
  claim every index, plane in result.planes {
    plane.lies_in(bytes, stacked_start(layout, height, strides, index), strides[index])
  }

  var planes = List<Plane>(), start = 0
  for index, stride in strides {
    invariant planes.size == index, start == stacked_start(layout, height, strides, index)
    invariant every i, plane in planes {
      is_sized(plane, layout, i, width, height)
        and plane.lies_in(bytes, stacked_start(layout, height, strides, i), strides[i])
    }

    row_count = layout.row_count(index, height)
    plane = Plane.inside(bytes, start, stride, layout.row_size(index, width), row_count) else never
    planes.push(plane)
    start += stride * row_count
  }

  Frame { layout, width, height, planes, is_one_buffer: true }
}

// Marks the frame of an OwnedFrame, whose rows have nothing of a camera's padding.
internal fn Frame.as_copy(take self) -> Frame {
  proved require fills_spare(@planes[0], @layout, @width)
  claim identical(result, Frame { ..self, is_copy: true })

  Frame { ..take self, is_copy: true }
}

internal spec fn stacked_start(layout: Layout, height: Size, strides: [Size], plane: Int) -> Int {
  require plane <= strides.size, strides.size == layout.weave.plane_count

  (if plane > 0 { strides[0] * height } else { 0 })
    + (if plane > 1 { strides[1] * layout.row_count(1, height) } else { 0 })
    + (if plane > 2 { strides[2] * layout.row_count(2, height) } else { 0 })
}

// Whether a stacked plane's rows stay apart, and end inside `size` bytes.
spec fn has_room(
  size: Int,
  layout: Layout,
  width: Size,
  height: Size,
  strides: [Size],
  plane: Size,
) -> Bool {
  require plane < strides.size, strides.size == layout.weave.plane_count

  row_size = layout.row_size(plane, width)
  last_row = stacked_start(layout, height, strides, plane)
    + (layout.row_count(plane, height) - 1) * strides[plane]
  row_size <= strides[plane] and last_row + row_size <= size
}

fn dimensions(width: Int, height: Int) -> (Size, Size) fails FrameError {
  if width < 1 or height < 1 { fail :no_pixels }
  (Size.of(width) else fail :too_large, Size.of(height) else fail :too_large)
}

fn checked_stride(stride: Int, plane: Int, row_size: Int) -> Size fails FrameError {
  if stride < row_size { fail :stride_too_small(plane, row_size) }
  Size.of(stride) else fail :too_large
}

// One pixel's brightness and color, or none if it's outside the frame. To read many, use the
// planes' rows.
pub fn Frame.pixel(self, x: Int, y: Int) -> Pixel? {
  claim never panics
  claim (result is not none) == (0 <= x < @width and 0 <= y < @height)
  claim if result is some(pixel) {
    pixel.y == picture.brightness(self, x, y)
      and pixel.u == picture.color(self, :u, x, y)
      and pixel.v == picture.color(self, :v, x, y)
  }

  if not (0 <= x < @width and 0 <= y < @height) { return none }

  row = @planes[0].row(y)
  column = x / @layout.sharing.across
  color_y = y / @layout.sharing.down
  (brightness, first, second) = match @layout.weave {
    :brightness_first => (row[2 * x], row[4 * column + 1], row[4 * column + 3])
    :color_first => (row[2 * x + 1], row[4 * column], row[4 * column + 2])
    :semi_planar => {
      pairs = @planes[1].row(color_y)
      (row[x], pairs[2 * column], pairs[2 * column + 1])
    }
    :planar => (row[x], @planes[1].row(color_y)[column], @planes[2].row(color_y)[column])
  }

  match @layout.order {
    :uv => Pixel { y: brightness, u: first, v: second }
    :vu => Pixel { y: brightness, u: second, v: first }
  }
}

// The crop that keeps every pixel.
pub fn Frame.whole(self) -> Crop {
  claim is_valid(result, @width, @height, @layout.sharing),
    result.width == @width,
    result.height == @height

  Crop { x: 0, y: 0, width: @width, height: @height }
}

// A view of part of the frame. No samples are copied.
pub fn Frame.cropped(self, crop: Crop) -> Frame fails CropError {
  claim never panics
  claim fails == (crop.refusal(@width, @height, @layout.sharing) is not none)
  claim if fails reason { crop.refusal(@width, @height, @layout.sharing) == reason }
  claim if succeeds {
    result.is_window_of(self, crop) and shows(result, self, crop)
  }

  if crop.refusal(@width, @height, @layout.sharing) is some(reason) { fail reason }
  @window(crop)
}

// One of the bands of `height` rows that make up the frame. The last may be shorter. The height is
// even, so no color sample is split.
internal fn Frame.band(self, number: Size, height: Size) -> Frame {
  require height >= 2, height % 2 == 0, number * height < @height
  spec crop = Crop {
    x: 0,
    y: number * height,
    width: @width,
    height: min(height, @height - number * height),
  }

  claim result.layout == @layout, shows(result, self, crop)

  top = number * height
  @window(Crop { x: 0, y: top, width: @width, height: min(height, @height - top) })
}

// Whether this is a crop of `whole` whose bytes are where they were.
internal spec fn Frame.is_window_of(self, whole: Frame, crop: Crop) -> Bool {
  is_valid(crop, whole.width, whole.height, whole.layout.sharing)
    and @has_shape(whole.layout, crop.width, crop.height)
    and (@is_one_buffer, @is_copy) == (whole.is_one_buffer, whole.is_copy)
    and every index, plane in @planes {
      plane.is_window_of(
        whole.planes[index],
        @layout.row_size(index, crop.x),
        @layout.row_count(index, crop.y),
      )
    }
}

fn Frame.window(self, crop: Crop) -> Frame {
  require 0 <= crop.x < crop.x + crop.width <= @width, 0 <= crop.y < crop.y + crop.height <= @height
  proved require is_valid(crop, @width, @height, @layout.sharing)
  claim result.is_window_of(self, crop), shows(result, self, crop)

  // The corner is on the edge of a sample, so what's left of it and above it is a whole frame too.
  var planes = List<Plane>()
  for index, plane in @planes {
    invariant planes.size == index
    invariant every i, part in planes {
      is_sized(part, @layout, i, crop.width, crop.height)
        and part.is_window_of(@planes[i], @layout.row_size(i, crop.x), @layout.row_count(i, crop.y))
    }

    planes.push(
      plane.window(
        left: @layout.row_size(index, crop.x),
        top: @layout.row_count(index, crop.y),
        row_size: @layout.row_size(index, crop.width),
        row_count: @layout.row_count(index, crop.height),
      )
    )
  }

  proof if @is_copy {
    picture.window_fills_spare(planes[0], @planes[0], @layout, @width, crop)
  }

  Frame { ..self, width: crop.width, height: crop.height, planes }
}

// The whole frame as one run of bytes with no padding, or none if it isn't stored that way.
pub fn Frame.tight_bytes(self) -> [u8]? {
  claim never panics
  claim (result is not none) == @is_spaced(@planes, :tight)
  claim if result is some(bytes) { is_all_samples(bytes, @planes) }
  claim if result is not none { has_only_pixels(self) }

  if @is_one_buffer and not @has_spare_padding() { unbroken_bytes(@planes) } else { none }
}

// A packed row of odd width has a place for one more pixel's brightness. A copy repeats the last
// pixel's there, but what a camera left there is padding.
fn Frame.has_spare_padding(self) -> Bool {
  @layout.weave.is_packed and @width % 2 == 1 and not @is_copy
}

// The same bytes as a frame that meets the target, or none if samples would have to move.
pub fn Frame.view_as(self, target: Target) -> Frame? {
  claim never panics
  claim (result is not none) == @will_do_for(target)
  claim if result is some(view) {
    view.meets(target) and shows(view, self, @whole()) and view.planes == @planes_for(target.layout)
  }

  wanted = target.layout
  if wanted.weave != @layout.weave or wanted.sharing != @layout.sharing { return none }

  var view = Frame { ..self, layout: wanted }
  if wanted.order != @layout.order {
    if wanted.weave is not :planar { return none }
    view.planes.swap(1, 2)
  }

  if view.has_spacing(target.spacing) { view } else { none }
}

internal spec fn Frame.meets(self, target: Target) -> Bool {
  @layout == target.layout and @is_spaced(@planes, target.spacing)
}

// Whether the frame's planes meet a target, as they are or with the two color planes swapped.
internal spec fn Frame.will_do_for(self, target: Target) -> Bool {
  are_both_planar = @layout.weave is :planar and target.layout.weave is :planar
  (target.layout == @layout or (are_both_planar and target.layout.sharing == @layout.sharing))
    and @is_spaced(@planes_for(target.layout), target.spacing)
}

internal spec fn Frame.planes_for(self, layout: Layout) -> [Plane] {
  is_swapped = @layout.weave is :planar and layout.order != @layout.order
  if is_swapped { [@planes[0], @planes[2], @planes[1]] } else { @planes }
}

// Whether the frame's planes, in the order given, have a spacing.
spec fn Frame.is_spaced(self, planes: [Plane], spacing: Spacing) -> Bool {
  match spacing {
    :strided => true
    :aligned(alignment) => every plane in planes { plane.has_rows_at_multiples(alignment) }
    :tight => @is_one_buffer
      and is_unbroken(planes)
      and (@is_copy or not @layout.weave.is_packed or @width % 2 == 0)
  }
}

fn Frame.has_spacing(self, spacing: Spacing) -> Bool {
  claim result == @is_spaced(@planes, spacing)

  match spacing {
    :strided => true
    :aligned(alignment) => @planes.all(plane => plane.is_aligned(alignment))
    :tight => @tight_bytes() is not none
  }
}
