// When a view will do, and which bytes it gives out.

import repack { Crop, Frame, Layout, OwnedFrame, PlaneBytes, Spacing, Target }
import ./canvas { captured }
import ./helpers { crop, sevens }
import ./model

const whole = Crop { x: 0, y: 0, width: 8, height: 4 }
const lower = Crop { x: 0, y: 2, width: 8, height: 2 }
const right = Crop { x: 4, y: 0, width: 4, height: 4 }
const one_row = Crop { x: 4, y: 1, width: 2, height: 1 }

// Whether a view will do for a crop of an 8x4 frame, whose buffer has `size` bytes.
fn has_view(
  layout: Layout,
  stride: Int,
  size: Int,
  area: Crop,
  to: Layout,
  spacing: Spacing,
) -> Bool {
  bytes = List.filled(size, u8(0))
  frame = Frame.new(bytes, layout, 8, 4, stride)
  frame.cropped(area).view_as(Target { layout: to, spacing }) is not none
}

test has_view {
  :nv12, 8, 48, whole, :nv12, :tight         => true
  :nv12, 16, 96, whole, :nv12, :tight        => false
  :nv12, 16, 96, right, :nv12, :strided      => true
  :nv12, 8, 48, lower, :nv12, :tight         => false
  :yuyv, 16, 64, lower, :yuyv, :tight        => true
  :yuyv, 16, 64, right, :yuyv, :tight        => false
  :yuyv, 20, 80, one_row, :yuyv, :tight      => true
  :i420, 8, 48, whole, :yv12, :strided       => true
  :i420, 8, 48, whole, :yv12, :tight         => false
  :nv12, 16, 96, lower, :nv12, :aligned(16)  => true
  :nv12, 16, 96, right, :nv12, :aligned(16)  => false
  :nv12, 16, 96, right, :nv12, :aligned(4)   => true
  :i420, 16, 96, whole, :i420, :aligned(16)  => false
  :yuyv, 20, 80, one_row, :yuyv, :aligned(7) => true
}

test "with any stride, a view does for the same layout or for swapped color planes" {
  (source, wanted) = (each(Layout.all), each(Layout.all))
  picture = model.random_picture(source, 5, 3, 1)
  capture = captured(picture, source, 2, 0xee)
  swaps = [(Layout.i420, Layout.yv12), (:i422, :yv16), (:i444, :yv24)]

  view = capture.frame().view_as(Target { layout: wanted, spacing: :strided })
  expect (view is not none)
    == (source == wanted or swaps.has((source, wanted)) or swaps.has((wanted, source)))
  if view is some(frame) {
    expect frame.layout == wanted and model.shows(frame, picture)
  }
}

test "a tight view is just the crop's bytes" {
  bytes = List.filled_by(12, i => u8(i))
  middle = Frame.new(bytes, :uyvy, 2, 3).cropped(Crop { x: 0, y: 1, width: 2, height: 1 })
  expect (try middle.view_as(Target { layout: :uyvy })).tight_bytes() == bytes[4..8]
}

test "separate buffers are never taken for one" {
  bytes = List.filled(64, u8(0))
  planes = [PlaneBytes { bytes, stride: 2 }, PlaneBytes { bytes, stride: 8 }]

  // The crop's brightness ends 8 bytes into its buffer, and its color starts 8 bytes into another.
  frame = Frame.from_planes(planes, :nv12, 2, 4).cropped(Crop { x: 0, y: 2, width: 2, height: 2 })
  expect frame.tight_bytes() is none
}

test "the spare byte of an odd packed row isn't passed on in a tight view" {
  bytes: List<u8> = [10, 20, 0xee, 30]
  frame = Frame.new(bytes, :yuyv, 1, 1)
  expect frame.view_as(Target { layout: :yuyv }) is none
  expect frame.view_as(Target { layout: :yuyv, spacing: :strided }) is not none
}

test "tight_bytes doesn't give out the spare byte of a camera's odd packed row" {
  bytes: List<u8> = [1, 10, 2, 20, 3, 30, 0xee, 40]
  frame = Frame.new(bytes, :yuyv, 3, 1)
  view = repack.convert(frame, frame.whole(), Target { layout: :yuyv, spacing: :strided })
  expect view.frame().tight_bytes() is none
  expect frame.tight_bytes() is none
}

test "a copy's odd packed rows have no padding, so they're tight, and so is a crop of them" {
  bytes: List<u8> = [1, 10, 0xee, 20, 2, 30, 0xee, 40]
  owned = OwnedFrame(Frame.new(bytes, :yuyv, 1, 2), Target { layout: :yuyv })
  expect (try owned.frame().tight_bytes()) == [1, 10, 1, 20, 2, 30, 2, 40]

  second_row = owned.frame().cropped(Crop { x: 0, y: 1, width: 1, height: 1 })
  view = try second_row.view_as(Target { layout: :yuyv })
  expect (try view.tight_bytes()) == [2, 30, 2, 40]
}

fn strides_of(frame: Frame) -> List<Int> { frame.planes.map(plane => Int(plane.stride)) }

test "a strided view has what was cropped off between its rows, and a kept copy of it doesn't" {
  bytes: List<u8> = [1, 2, 201, 202, 3, 4, 203, 204, 10, 20, 30, 40]
  (frame, target) = (Frame(bytes, :nv12, 4, 2), Target { layout: :nv12, spacing: :strided })
  :view(view) = repack.convert(frame, crop(0, 0, 2, 2), target) else panic("it's a copy")
  expect strides_of(view) == [4, 4]
  expect view.planes[0].strided_bytes() == [1, 2, 201, 202, 3, 4]

  kept = OwnedFrame(view, target)
  expect strides_of(kept.frame()) == [2, 2]
  expect kept.into_bytes() == [1, 2, 3, 4, 10, 20]
}

test "an aligned view's plane of one row keeps its stride, and a mirrored copy's is aligned" {
  (y, uv) = (sevens(16), sevens(6))
  planes = [PlaneBytes { bytes: y, stride: 8 }, PlaneBytes { bytes: uv, stride: 6 }]
  frame = Frame.from_planes(planes, :nv12, 6, 2)
  target = Target { layout: :nv12, spacing: :aligned(8) }

  plain = repack.convert(frame, frame.whole(), target)
  expect plain is :view(_) and strides_of(plain.frame()) == [8, 6]

  mirrored = repack.convert(frame, frame.whole(), target, mirrored: true)
  expect mirrored is :copied(_) and strides_of(mirrored.frame()) == [8, 8]
}
