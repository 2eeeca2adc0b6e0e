// Describing a frame, and reading its pixels and rows.

import repack { Frame, FrameError, Layout, Pixel, PlaneBytes }
import sim
import tasks
import ./canvas { captured }
import ./helpers { sevens, yuyv_2x2 }
import ./model

fn counting(size: Int) -> List<u8> { List.filled_by(size, i => u8.wrap(i)) }

// The Y, U and V of pixel (3, 1) in a 4x2 frame whose bytes count up from 0.
fn last_pixel(layout: Layout, size: Int) -> (u8, u8, u8) {
  bytes = counting(size)
  pixel = Frame.new(bytes, layout, 4, 2).pixel(3, 1) else panic("it's inside the frame")
  (pixel.y, pixel.u, pixel.v)
}

// These were worked out by hand from the layouts' definitions.
test last_pixel {
  :yuyv, 16 => (14, 13, 15)
  :yvyu, 16 => (14, 15, 13)
  :uyvy, 16 => (15, 12, 14)
  :vyuy, 16 => (15, 14, 12)
  :nv12, 12 => (7, 10, 11)
  :nv21, 12 => (7, 11, 10)
  :nv16, 16 => (7, 14, 15)
  :nv61, 16 => (7, 15, 14)
  :nv24, 24 => (7, 22, 23)
  :nv42, 24 => (7, 23, 22)
  :i420, 12 => (7, 9, 11)
  :yv12, 12 => (7, 11, 9)
  :i422, 16 => (7, 11, 15)
  :yv16, 16 => (7, 15, 11)
  :i444, 24 => (7, 15, 23)
  :yv24, 24 => (7, 23, 15)
}

test "every layout is read as the model wrote it" {
  layout = each(Layout.all)
  (width, height) = each((1, 1), (4, 2), (5, 3))
  picture = model.random_picture(layout, width, height, 1)

  bytes = picture.tight_bytes(layout)
  expect model.shows(Frame.new(bytes, layout, width, height), picture)

  capture = captured(picture, layout, 3, 0xee)
  expect model.shows(capture.frame(), picture)
}

test "there's no pixel outside the frame" {
  bytes = counting(12)
  (x, y) = each((-1, 0), (0, -1), (4, 0), (0, 2))
  expect Frame.new(bytes, :nv12, 4, 2).pixel(x, y) is none
}

fn strides(layout: Layout, width: Int, stride: Int, size: Int) -> List<Int> {
  bytes = counting(size)
  Frame.new(bytes, layout, width, 2, stride).planes.map(plane => Int(plane.stride))
}

test strides {
  :yuyv, 4, 16, 32 => [16]
  :nv12, 4, 16, 48 => [16, 16]
  :nv12, 4, 7, 21  => [7, 7]
  :nv12, 5, 5, 16  => [5, 6]
  :nv24, 4, 16, 96 => [16, 32]
  :i420, 4, 16, 48 => [16, 8, 8]
  :i420, 5, 7, 22  => [7, 4, 4]
  :i444, 4, 16, 96 => [16, 16, 16]
}

test "a plane's rows leave out the padding, which the last row needn't have" {
  bytes = counting(each(10, 12))
  frame = Frame.new(bytes, :yuyv, 2, 2, stride: 6)
  expect frame.planes[0].row(1) == [6, 7, 8, 9]
  expect frame.planes[0].strided_bytes() == bytes[..10]
}

test "padding that wasn't declared is refused" {
  bytes = counting(48)
  expect Frame.new(bytes, :nv12, 4, 2) fails :wrong_size(12, 12)
  expect Frame.new(bytes, :nv12, 4, 2, stride: 8) fails :wrong_size(20, 24)
}

test "padding that wasn't declared is read as picture if the frame is described plane by plane" {
  bytes: List<u8> = [1, 10, 2, 20, 99, 99, 99, 99, 3, 30, 4, 40, 99, 99, 99, 99]
  apart = Frame.from_planes([PlaneBytes { bytes, stride: 4 }], :yuyv, 2, 2)
  expect apart.planes[0].row(1) == [99, 99, 99, 99]
  expect Frame(bytes, :yuyv, 2, 2, stride: 4) fails FrameError(reason)
    and "{reason}" == "that frame takes exactly 8 bytes"
}

test "a description that the bytes can't meet is refused" {
  bytes = counting(12)
  huge = Int.max_value()
  expect Frame.new(bytes[..11], :nv12, 4, 2) fails :wrong_size(12, 12)
  expect Frame.new(bytes, :nv12, 0, 2) fails :no_pixels
  expect Frame.new(bytes, :nv12, 4, -2) fails :no_pixels
  expect Frame.new(bytes, :yuyv, 3, 1, stride: 6) fails :stride_too_small(0, 8)
  expect Frame.new(bytes, :nv12, 4, 2, stride: -4) fails :stride_too_small(0, 4)
  expect Frame.new(bytes, :nv12, huge, 2) fails :too_large
  expect Frame.new(bytes, :nv12, 1 << 40, 1 << 40) fails :too_large
  expect Frame.new(bytes, :nv12, 4, 2, stride: huge) fails :too_large
}

test "separate planes are each checked" {
  bytes = counting(12)
  good = PlaneBytes { bytes, stride: 4 }
  expect Frame.from_planes([good, good], :nv12, 4, 2).pixel(2, 1) == Pixel { y: 6, u: 2, v: 3 }
  expect Frame.from_planes([good], :nv12, 4, 2) fails :wrong_plane_count(2)
  expect Frame.from_planes(
    [good, PlaneBytes { bytes, stride: 3 }],
    :nv12,
    4,
    2,
  ) fails :stride_too_small(1, 4)
  expect Frame.from_planes(
    [good, PlaneBytes { bytes: bytes[..3], stride: 4 }],
    :nv12,
    4,
    2,
  ) fails :plane_too_short(1)
}

test "any description is refused, or can be read to its last pixel" (
  size: u8,
  layout: Layout,
  width: Int,
  height: Int,
  stride: Int?,
) {
  bytes = counting(size)
  frame = Frame.new(bytes, layout, width, height, stride) catch _ { return }
  expect frame.pixel(width - 1, height - 1) is not none
}

test "a refusal says what would have been accepted" {
  expect "{FrameError.wrong_size(12, 12)}" == "that frame takes exactly 12 bytes"
  expect "{FrameError.wrong_size(20, 24)}" == "that frame takes from 20 to 24 bytes"
  expect "{FrameError.stride_too_small(1, 4)}" == "plane 1 needs a stride of at least 4"
  expect "{FrameError.wrong_plane_count(1)}" == "that layout has 1 plane"
}

test "a frame with no pixels, or a plane that's too short, is refused in words" {
  bytes = try yuyv_2x2().tight_bytes()
  expect Frame(bytes, :yuyv, 0, 2) fails FrameError(reason)
    and "{reason}" == "a frame's width and height must be at least 1"

  short = PlaneBytes { bytes: bytes[..7], stride: 4 }
  expect Frame.from_planes([short], :yuyv, 2, 2) fails FrameError(reason)
    and "{reason}" == "plane 0 ends before its last row does"
}

// Each of these says whether the call panics. Rows and planes count from 0.
fn color_row_panics(y: Size) -> Bool {
  sim.allow_panics(1)
  tasks.isolated(() => {
    bytes = sevens(6)
    frame = Frame(bytes, :nv12, 2, 2) catch _ { return }
    _ = frame.planes[1].row(y)
  }) catch tasks.StopReport(_) {
    return true
  }

  false
}

fn row_size_panics(plane: Size) -> Bool {
  sim.allow_panics(1)
  tasks.isolated(() => { _ = Layout.nv12.row_size(plane, 2) }) catch tasks.StopReport(_) {
    return true
  }

  false
}

test "asking for a row or a plane that isn't there panics" {
  expect not color_row_panics(0) and color_row_panics(1)
  expect not row_size_panics(1) and row_size_panics(2)
}
