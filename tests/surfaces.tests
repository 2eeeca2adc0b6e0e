// Describing a surface, and which buffers a write or a fill may then lend it.

import repack { BufferError, Frame, FrameError, Layout, PlaceError, PlaneBytes, Surface }
import ./canvas { Canvas, captured, noisy_canvas }
import ./helpers { at, crop, fill_color, padded_yuyv_2x2, sevens, three_planes, yuyv_2x2 }
import ./model

test "a buffer of the wrong size is refused" {
  expect Surface(sevens(each(9, 13)), :nv12, 2, 2, stride: 4) fails :wrong_size(10, 12)
}

fn error_of(describe: fn() fails FrameError) -> FrameError? {
  describe() catch reason { return reason }
  none
}

type Dimension = Int where -1 <= it <= 9
type PlaneCount = Int where 0 <= it <= 3

test "a surface is refused just as a frame is" (
  size: u8,
  layout: Layout,
  width: Dimension,
  height: Dimension,
  stride: Int?,
  strides: [Dimension; 3],
  count: PlaneCount,
) {
  bytes = List.filled(size, u8(0))
  expect error_of(() => { _ = Surface(bytes, layout, width, height, stride) })
    == error_of(() => { _ = Frame(bytes, layout, width, height, stride) })

  planes = strides[..count].map(each_stride => PlaneBytes { bytes, stride: each_stride })
  expect error_of(() => { _ = Surface.from_planes(planes, layout, width, height) })
    == error_of(() => { _ = Frame.from_planes(planes, layout, width, height) })
}

test "the memory may be an array, or part of something larger" {
  var memory = [u8(7); 10]
  planes = [
    PlaneBytes { bytes: memory[1..5], stride: 2 },
    PlaneBytes { bytes: memory[6..], stride: 2 },
  ]
  surface = Surface.from_planes(planes, :nv21, 2, 2)
  surface.write_two_planes(
    edit memory[1..5],
    edit memory[6..],
    padded_yuyv_2x2(),
    padded_yuyv_2x2().whole(),
    at(0, 0),
  )
  expect memory == [7, 1, 2, 3, 4, 7, 30, 20, 7, 7]
}

test "buffers that don't meet the surface's description are refused, and left alone" {
  var bytes = sevens(13), u = sevens(4), v = sevens(6)
  (source, area) = (padded_yuyv_2x2(), padded_yuyv_2x2().whole())
  stacked = Surface(bytes[..12], :nv12, 2, 2, stride: 4)
  expect stacked.write(edit bytes, source, area, at(0, 0)) fails BufferError.misfit(
    :wrong_size(10, 12)
  )
  expect stacked.write_two_planes(
    edit bytes[..12],
    edit v,
    source,
    area,
    at(0, 0),
  ) fails BufferError.wrong_buffer_count(1)

  var y = sevens(20)
  apart = three_planes(y, v, v)
  expect apart.write(edit y, source, area, at(0, 0)) fails BufferError.wrong_buffer_count(3)
  expect apart.write_three_planes(
    edit y,
    edit u,
    edit v,
    source,
    area,
    at(0, 0),
  ) fails BufferError.misfit(:plane_too_short(1))
  expect bytes + y + u + v == sevens(43)
}

test "a refusal of the buffers says what the surface takes" {
  expect "{BufferError.wrong_buffer_count(1)}" == "that surface has 1 buffer"
  expect "{BufferError.misfit(:wrong_size(10, 12))}"
    == "those buffers don't fit the surface: that frame takes from 10 to 12 bytes"
}

// A 2x2 nv16 surface that's described by planes of these sizes.
fn two_planes(first: Int, second: Int, stride: Int) -> Surface {
  (y, uv) = (sevens(first), sevens(second))
  Surface.from_planes(
    [PlaneBytes { bytes: y, stride }, PlaneBytes { bytes: uv, stride }],
    :nv16,
    2,
    2,
  )
}

test "buffers from a pool with a wider stride are refused" {
  (surface, source, whole) = (two_planes(4, 4, stride: 2), yuyv_2x2(), yuyv_2x2().whole())
  var y = sevens(8), uv = sevens(8)
  expect surface.write_two_planes(
    edit y,
    edit uv,
    source,
    whole,
    at(0, 0),
  ) fails BufferError.misfit(:wrong_size(4, 4))
  expect surface.fill_two_planes(edit y, edit uv, whole, fill_color) fails BufferError.misfit(
    :wrong_size(4, 4)
  )
  expect y + uv == sevens(16)

  surface.write_two_planes(edit y[..4], edit uv[..4], source, whole, at(0, 0))
  expect y[..4] == [1, 2, 3, 4] and uv[..4] == [10, 20, 30, 40]
}

test "the buffers are checked before a crop, a rectangle or a place" {
  (surface, source, empty) = (two_planes(4, 4, stride: 2), yuyv_2x2(), crop(0, 0, 0, 0))
  var y = sevens(4), uv = sevens(8)
  too_long = "those buffers don't fit the surface: that frame takes exactly 4 bytes"
  expect surface.write_two_planes(edit y, edit uv, source, empty, at(9, 9)) fails BufferError(
    reason
  ) and "{reason}" == too_long
  expect surface.fill_two_planes(edit y, edit uv, empty, fill_color) fails BufferError(reason)
    and "{reason}" == too_long
  expect surface.fill(edit y, crop(0, 0, 2, 2), fill_color) fails BufferError(reason)
    and "{reason}" == "that surface has 2 buffers"
  expect y + uv == sevens(12)
}

test "with buffers that fit, a place outside the surface is refused in words" {
  (surface, source, whole) = (two_planes(4, 4, stride: 2), yuyv_2x2(), crop(0, 0, 2, 2))
  var y = sevens(4), uv = sevens(4)
  expect surface.write_two_planes(edit y, edit uv, source, whole, at(2, 0)) fails PlaceError(reason)
    and "{reason}" == "the picture would reach outside the surface"
}

// Why a surface with planes of 6 and 10 bytes and strides of 4 refuses buffers of these sizes.
fn refusal(first: Int, second: Int) -> BufferError? {
  (surface, source) = (two_planes(6, 10, stride: 4), yuyv_2x2())
  var y = sevens(first), uv = sevens(second)
  surface.write_two_planes(
    edit y,
    edit uv,
    source,
    source.whole(),
    at(0, 0),
  ) catch BufferError(reason) {
    return reason
  }

  none
}

test refusal {
  6, 10 => none
  8, 6  => none
  9, 10 => :misfit(:wrong_size(6, 8))
  8, 11 => :misfit(:wrong_size(6, 10))
  9, 5  => :misfit(:plane_too_short(1))
}

// Whether a surface takes a canvas's buffers. If so, a write and a fill have to land where the
// canvas has its pixels. If not, both have to change nothing.
fn takes(surface: Surface, lent: Canvas) -> Bool {
  picture = model.random_picture(:i444, lent.width, lent.height, 1)
  capture = captured(picture, :i444, 0, 0)
  whole = capture.frame().whole()
  var memory = copy lent
  memory.write_as(surface, capture.frame(), whole, at(0, 0)) catch BufferError.misfit(_) {
    expect memory.fill_as(surface, whole, fill_color) fails BufferError.misfit(_)
    expect memory == lent
    return false
  }

  var expected = lent.with_picture(picture, at(0, 0))
  expect memory == expected
  memory.fill_as(surface, whole, fill_color)
  expected.fill(whole, fill_color)
  expect memory == expected
  true
}

// It has a buffer for each plane, in which every row has its padding.
fn from_pool(layout: Layout, width: Int, height: Int, padding: Int) -> Canvas {
  var memory = noisy_canvas(layout, width, height, padding, is_stacked: false)
  for plane, edit buffer in memory.buffers {
    buffer = sevens(memory.strides[plane] * layout.row_count(plane, height))
  }

  memory
}

test "a pool's buffers are written where its rows are, or are refused for their wider stride" {
  (layout, (width, height)) = (each(Layout.all), each((1, 1), (2, 2), (5, 3), (4, 6)))
  (padding, more) = (each(0, 1, 3), each(0, 1, 8))
  surface = from_pool(layout, width, height, padding).surface()
  expect takes(surface, from_pool(layout, width, height, padding + more)) == (more == 0)
}

test "each plane takes buffers as long as the one that described it, or as its padded rows" {
  (layout, extra) = (each(Layout.all), each(-2, 0, 3))
  pool = from_pool(layout, 5, 3, 2)
  for plane, padded in pool.buffers {
    var memory = copy pool
    memory.buffers[plane] = sevens(padded.size + extra)
    surface = memory.surface()
    least = padded.size - pool.strides[plane] + layout.row_size(plane, 5)
    for size in least - 1..=padded.size + 4 {
      memory.buffers[plane] = sevens(size)
      is_too_long = size > padded.size + extra and size > padded.size
      expect takes(surface, memory) == (size >= least and not is_too_long)
    }
  }
}
