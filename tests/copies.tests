// The bytes and strides of an `OwnedFrame`, without a mirror.

import repack { Frame, Layout, OwnedFrame, Target }
import sim
import tasks
import ./canvas { Canvas, captured }
import ./model

fn copied(bytes: [u8], layout: Layout, width: Int, height: Int, to: Layout) -> List<u8> {
  OwnedFrame(Frame(bytes, layout, width, height), Target { layout: to }).into_bytes()
}

// These were worked out by hand.
test copied {
  [1, 10, 2, 20, 3, 30, 4, 41], :yuyv, 2, 2, :nv12      => [1, 2, 3, 4, 20, 31]
  [1, 10, 2, 20, 3, 30, 4, 41], :yuyv, 2, 2, :yv16      => [1, 2, 3, 4, 20, 41, 10, 30]
  [1, 10, 2, 20], :yuyv, 2, 1, :vyuy                    => [20, 1, 10, 2]
  [1, 10, 99, 20], :yuyv, 1, 1, :uyvy                   => [10, 1, 20, 1]
  [1, 2, 3, 4, 10, 20], :i420, 2, 2, :uyvy              => [10, 1, 20, 2, 10, 3, 20, 4]
  [1, 2, 3, 4, 10, 20], :nv21, 2, 2, :i444              => [1, 2, 3, 4, 20, 20, 20, 20, 10, 10, 10, 10]
  [1, 2, 3, 10, 11, 50, 20, 30, 60], :i444, 3, 1, :nv12 => [1, 2, 3, 11, 25, 50, 60]
}

test "every pair of layouts agrees with the model" {
  source = each(Layout.all)
  (width, height) = each((1, 1), (2, 2), (3, 3), (4, 5), (7, 2))
  picture = model.random_picture(source, width, height, width)
  capture = captured(picture, source, 3, 0xee)
  for layout in Layout.all {
    expected = picture.resampled(layout)
    owned = OwnedFrame(capture.frame(), Target { layout })
    expect model.shows(owned.frame(), expected)
    expect owned.into_bytes() == expected.tight_bytes(layout)
  }
}

test "every pair agrees with the model on each side of a strip's width" {
  (source, width) = (each(Layout.all), each(15, 16, 19, 63, 64, 67))
  picture = model.random_picture(source, width, 3, width)
  capture = captured(picture, source, 3, 0xee)
  for layout in Layout.all {
    owned = OwnedFrame(capture.frame(), Target { layout, spacing: :aligned(32) })
    expect owned.into_bytes() == picture.resampled(layout).aligned_bytes(layout, 32)
  }
}

test "a single row may have any stride, though rows that far on are prefetched" {
  picture = model.random_picture(:nv16, 67, 1, 1)
  capture = Canvas { ..captured(picture, :nv16, 0, 0), strides: [1 << 56, 1 << 56] }
  layout = each(Layout.all)
  expect OwnedFrame(capture.frame(), Target { layout }).into_bytes()
    == picture.resampled(layout).tight_bytes(layout)
}

test "a copy's padding is zero, whatever was in the buffer" {
  (source, layout) = (each(Layout.yuyv, :nv12, :i444), each(Layout.all))
  alignment: u32 = each(3, 16)
  picture = model.random_picture(source, 5, 3, 1)
  capture = captured(picture, source, 11, 0xee)
  used = List.filled(each(20, 500), u8(0xdd))

  owned = OwnedFrame(capture.frame(), Target { layout, spacing: :aligned(alignment) }, used)
  expected = picture.resampled(layout)
  expect model.shows(owned.frame(), expected)
  expect owned.into_bytes() == expected.aligned_bytes(layout, alignment)
}

test "an aligned copy's bytes are a frame with its first stride" {
  bytes: List<u8> = [1, 10, 2, 20, 3, 30, 4, 40]
  i420: List<u8> = [1, 2, 0, 0, 0, 0, 0, 0, 3, 4, 0, 0, 0, 0, 0, 0, 20, 0, 0, 0, 30, 0, 0, 0]
  nv24: List<u8> = [1, 2, 0, 0, 3, 4, 0, 0, 10, 20, 10, 20, 0, 0, 0, 0, 30, 40, 30, 40, 0, 0, 0, 0]
  (layout, stride, expected) = each((Layout.i420, 8, i420), (Layout.nv24, 4, nv24))

  owned = OwnedFrame(Frame(bytes, :yuyv, 2, 2), Target { layout, spacing: :aligned(4) })
  expect owned.into_bytes() == expected

  described = Frame(expected, layout, 2, 2, stride)
  (x, y) = (each(0, 1), each(0, 1))
  expect described.pixel(x, y) == owned.frame().pixel(x, y)
}

test "any aligned copy has the model's strides, and its bytes give the picture back" {
  (layout, width) = (each(Layout.all), each(1..=9))
  picture = model.random_picture(layout, width, 3, width)
  capture = captured(picture, layout, 3, 0xee)
  for alignment in 1..=9 {
    owned = OwnedFrame(capture.frame(), Target { layout, spacing: :aligned(u32(alignment)) })
    (stride, bytes) = (owned.frame().planes[0].stride, owned.into_bytes())
    expect bytes == picture.aligned_bytes(layout, alignment)
    expect model.shows(Frame(bytes, layout, width, 3, stride), picture)
  }
}

fn aligned_strides(layout: Layout, width: Int, alignment: u32) -> List<Int> {
  bytes = List.filled(3 * width, u8(0))
  owned = OwnedFrame(Frame(bytes, :i444, width, 1), Target { layout, spacing: :aligned(alignment) })
  owned.frame().planes.map(plane => Int(plane.stride))
}

test aligned_strides {
  :i420, 800, 64  => [896, 448, 448]
  :nv12, 800, 64  => [832, 832]
  :nv24, 800, 64  => [832, 1664]
  :i420, 1920, 64 => [1920, 960, 960]
  :nv12, 3, 3     => [6, 6]
  :nv12, 3, 1     => [3, 4]
  :i420, 3, 1     => [3, 2, 2]
}

test "a layout with at least as much color gives the original back" {
  (source, layout) = (each(Layout.all), each(Layout.all))
  if layout.sharing.across > source.sharing.across or layout.sharing.down > source.sharing.down {
    return
  }

  original = model.random_picture(source, 7, 5, 4).tight_bytes(source)
  expect copied(copied(original, source, 7, 5, layout), layout, 7, 5, source) == original
}

test "a copy that no memory could hold panics" {
  sim.allow_panics(1)
  expect tasks.isolated(() => {
    bytes = List.filled(4 * 70_000, u8(0))
    frame = Frame(bytes, :yuyv, 2, 70_000) catch _ { return }
    _ = OwnedFrame(frame, Target { layout: :uyvy, spacing: :aligned(u32.max_value()) })
  }) fails tasks.StopReport(_)
}
