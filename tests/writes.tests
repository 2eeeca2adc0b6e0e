import repack {
  BufferError, Crop, CropError, Frame, Layout, Offer, Place, PlaceError, PlaneBytes, Surface,
}
import ./helpers { at, crop, i444_3x1, offered, padded_yuyv_2x2, sevens }

test "a write leaves the padding, which the last row needn't have" {
  var bytes = sevens(each(10, 12))
  Surface(bytes, :nv12, 2, 2, stride: 4)
    .write(edit bytes, padded_yuyv_2x2(), padded_yuyv_2x2().whole(), at(0, 0))
  expected: List<u8> = [1, 2, 7, 7, 3, 4, 7, 7, 20, 30, 7, 7]
  expect bytes == expected[..bytes.size]
}

test "a buffer of the wrong size is refused" {
  expect Surface(sevens(each(9, 13)), :nv12, 2, 2, stride: 4) fails :wrong_size(10, 12)
}

fn three_planes(y: [u8], u: [u8], v: [u8]) -> Surface {
  planes = [
    PlaneBytes { bytes: y, stride: 5 },
    PlaneBytes { bytes: u, stride: 3 },
    PlaneBytes { bytes: v, stride: 2 },
  ]
  Surface.from_planes(planes, :i420, 4, 4)
}

test "each plane may have its own buffer and stride" {
  var y = sevens(20), u = sevens(6), v = sevens(6)
  three_planes(y, u, v).write_three_planes(
    edit y,
    edit u,
    edit v,
    padded_yuyv_2x2(),
    padded_yuyv_2x2().whole(),
    at(2, 2),
  )
  expect y == sevens(12) + [1, 2, 7, 7, 7, 3, 4, 7]
  expect u == [7, 7, 7, 7, 20, 7]
  expect v == [7, 7, 7, 30, 7, 7]
}

test "a refused place changes nothing" {
  var y = sevens(20), u = sevens(6), v = sevens(6)
  (surface, whole) = (three_planes(y, u, v), padded_yuyv_2x2().whole())
  (place, expected) = each(
    (at(1, 1), offered(whole, at(0, 0))),
    (at(2, 1), offered(whole, at(2, 0))),
    (at(3, 0), PlaceError.outside_surface),
    (at(-2, 0), PlaceError.outside_surface),
    (at(Int.max_value(), 0), PlaceError.outside_surface),
    (at(Int.max_value(), Int.max_value()), PlaceError.outside_surface),
  )

  expect surface.write_three_planes(
    edit y,
    edit u,
    edit v,
    padded_yuyv_2x2(),
    whole,
    place,
  ) fails PlaceError(reason) and reason == expected
  expect y + u + v == sevens(32)
}

test "the crop is checked before the place" {
  var y = sevens(20), u = sevens(6), v = sevens(6)
  surface = three_planes(y, u, v)
  expect surface.write_three_planes(
    edit y,
    edit u,
    edit v,
    padded_yuyv_2x2(),
    crop(1, 0, 1, 2),
    at(9, 9),
  ) fails CropError.splits_color(Crop { x: 0, y: 0, width: 2, height: 2 })
  expect y + u + v == sevens(32)
}

test "a surface that shares no samples takes any place inside it" {
  var bytes = sevens(9)
  Surface(bytes, :i444, 3, 1).write(edit bytes, padded_yuyv_2x2(), crop(0, 1, 2, 1), at(1, 0))
  expect bytes == [7, 3, 4, 7, 30, 30, 7, 40, 40]
}

test "a write that ends an odd packed row repeats its last brightness" {
  var bytes = sevens(12)
  Surface(bytes, :yuyv, 5, 1).write(edit bytes, i444_3x1(), i444_3x1().whole(), at(2, 0))
  expect bytes == [7, 7, 7, 7, 1, 16, 2, 45, 3, 30, 3, 60]
}

test "an odd crop that ends inside a row is offered without its last column" {
  var bytes = sevens(12)
  surface = Surface(bytes, :yuyv, 5, 1)
  expect surface.write(
    edit bytes,
    i444_3x1(),
    i444_3x1().whole(),
    at(each(0, 1), 0),
  ) fails PlaceError(reason) and reason == offered(crop(0, 0, 2, 1), at(0, 0))
  expect surface.write(
    edit bytes,
    i444_3x1(),
    crop(0, 0, 1, 1),
    at(0, 0),
  ) fails PlaceError.splits_surface_color(none)
  expect bytes == sevens(12)
}

test "buffers that don't meet the surface's description are refused, and left alone" {
  var bytes = sevens(13), u = sevens(4), v = sevens(6)
  (source, area) = (padded_yuyv_2x2(), padded_yuyv_2x2().whole())
  stacked = Surface(bytes[..12], :nv12, 2, 2, stride: 4)
  expect stacked.write(edit bytes, source, area, at(0, 0)) fails BufferError.misfit(
    :wrong_size(10, 12)
  )
  expect stacked.write_two_planes(
    edit bytes[..12],
    edit v,
    source,
    area,
    at(0, 0),
  ) fails BufferError.wrong_buffer_count(1)

  var y = sevens(20)
  apart = three_planes(y, v, v)
  expect apart.write(edit y, source, area, at(0, 0)) fails BufferError.wrong_buffer_count(3)
  expect apart.write_three_planes(
    edit y,
    edit u,
    edit v,
    source,
    area,
    at(0, 0),
  ) fails BufferError.misfit(:plane_too_short(1))
  expect bytes + y + u + v == sevens(43)
}

test "a refusal of the buffers says what the surface takes" {
  expect "{BufferError.wrong_buffer_count(1)}" == "that surface has 1 buffer"
  expect "{BufferError.misfit(:wrong_size(10, 12))}"
    == "those buffers don't fit the surface: that frame takes from 10 to 12 bytes"
}

test "the memory may be an array, or part of something larger" {
  var memory = [u8(7); 10]
  planes = [
    PlaneBytes { bytes: memory[1..5], stride: 2 },
    PlaneBytes { bytes: memory[6..], stride: 2 },
  ]
  surface = Surface.from_planes(planes, :nv21, 2, 2)
  surface.write_two_planes(
    edit memory[1..5],
    edit memory[6..],
    padded_yuyv_2x2(),
    padded_yuyv_2x2().whole(),
    at(0, 0),
  )
  expect memory == [7, 1, 2, 3, 4, 7, 30, 20, 7, 7]
}
