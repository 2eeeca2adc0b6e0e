// What a write puts on a surface, and which crops and places it refuses, with or without a mirror.

import repack { Crop, CropError, Frame, Layout, Place, PlaceError, Surface }
import sim
import ./canvas { Canvas, captured, noisy_canvas }
import ./helpers {
  at, crop, i444_3x1, nv12_3x1, nv12_5x1, offered, padded_yuyv_2x2, padded_yuyv_4x2, sevens,
  seventy_sevens, three_planes,
}
import ./model { Picture }

test "a write leaves the padding, which the last row needn't have" {
  var bytes = sevens(each(10, 12))
  Surface(bytes, :nv12, 2, 2, stride: 4)
    .write(edit bytes, padded_yuyv_2x2(), padded_yuyv_2x2().whole(), at(0, 0))
  expected: List<u8> = [1, 2, 7, 7, 3, 4, 7, 7, 20, 30, 7, 7]
  expect bytes == expected[..bytes.size]
}

test "each plane may have its own buffer and stride" {
  var y = sevens(20), u = sevens(6), v = sevens(6)
  three_planes(y, u, v).write_three_planes(
    edit y,
    edit u,
    edit v,
    padded_yuyv_2x2(),
    padded_yuyv_2x2().whole(),
    at(2, 2),
  )
  expect y == sevens(12) + [1, 2, 7, 7, 7, 3, 4, 7]
  expect u == [7, 7, 7, 7, 20, 7]
  expect v == [7, 7, 7, 30, 7, 7]
}

test "a refused place changes nothing" {
  var y = sevens(20), u = sevens(6), v = sevens(6)
  (surface, whole) = (three_planes(y, u, v), padded_yuyv_2x2().whole())
  (place, expected) = each(
    (at(1, 1), offered(whole, at(0, 0))),
    (at(2, 1), offered(whole, at(2, 0))),
    (at(3, 0), PlaceError.outside_surface),
    (at(-2, 0), PlaceError.outside_surface),
    (at(Int.max_value(), 0), PlaceError.outside_surface),
    (at(Int.max_value(), Int.max_value()), PlaceError.outside_surface),
  )

  expect surface.write_three_planes(
    edit y,
    edit u,
    edit v,
    padded_yuyv_2x2(),
    whole,
    place,
  ) fails PlaceError(reason) and reason == expected
  expect y + u + v == sevens(32)
}

test "the crop is checked before the place" {
  var y = sevens(20), u = sevens(6), v = sevens(6)
  surface = three_planes(y, u, v)
  expect surface.write_three_planes(
    edit y,
    edit u,
    edit v,
    padded_yuyv_2x2(),
    crop(1, 0, 1, 2),
    at(9, 9),
  ) fails CropError.splits_color(Crop { x: 0, y: 0, width: 2, height: 2 })
  expect y + u + v == sevens(32)
}

test "a surface that shares no samples takes any place inside it" {
  var bytes = sevens(9)
  Surface(bytes, :i444, 3, 1).write(edit bytes, padded_yuyv_2x2(), crop(0, 1, 2, 1), at(1, 0))
  expect bytes == [7, 3, 4, 7, 30, 30, 7, 40, 40]
}

test "a write that ends an odd packed row repeats its last brightness" {
  var bytes = sevens(12)
  Surface(bytes, :yuyv, 5, 1).write(edit bytes, i444_3x1(), i444_3x1().whole(), at(2, 0))
  expect bytes == [7, 7, 7, 7, 1, 16, 2, 45, 3, 30, 3, 60]
}

test "an odd crop that ends inside a row is offered without its last column" {
  var bytes = sevens(12)
  surface = Surface(bytes, :yuyv, 5, 1)
  expect surface.write(
    edit bytes,
    i444_3x1(),
    i444_3x1().whole(),
    at(each(0, 1), 0),
  ) fails PlaceError(reason) and reason == offered(crop(0, 0, 2, 1), at(0, 0))
  expect surface.write(
    edit bytes,
    i444_3x1(),
    crop(0, 0, 1, 1),
    at(0, 0),
  ) fails PlaceError.splits_surface_color(none)
  expect bytes == sevens(12)
}

test "a mirrored write's place is still the top left corner of its rectangle" {
  var bytes = seventy_sevens(30)
  surface = Surface(bytes, :nv21, 8, 2, stride: 10)
  surface.write(
    edit bytes,
    padded_yuyv_4x2(),
    padded_yuyv_4x2().whole(),
    Place { x: 2, y: 0 },
    mirrored: true,
  )
  expect bytes[..10] == [77, 77, 4, 3, 2, 1, 77, 77, 77, 77]
  expect bytes[10..20] == [77, 77, 8, 7, 6, 5, 77, 77, 77, 77]
  expect bytes[20..] == [77, 77, 61, 51, 40, 30, 77, 77, 77, 77]
}

test "a write that would blend colors loses its last column, even at the surface's odd edge" {
  var bytes = seventy_sevens(12)
  (surface, source, whole) = (Surface(bytes, :yuyv, 5, 1), nv12_3x1(), nv12_3x1().whole())
  expect surface.write(edit bytes, source, whole, at(2, 0), mirrored: true) fails PlaceError(reason)
    and reason == offered(crop(0, 0, 2, 1), at(2, 0))
  expect surface.write(
    edit bytes,
    source,
    whole,
    at(4, 0),
    mirrored: true,
  ) fails PlaceError.outside_surface
  expect bytes == seventy_sevens(12)

  surface.write(edit bytes, source, crop(0, 0, 2, 1), at(2, 0), mirrored: true)
  expect bytes == [77, 77, 77, 77, 2, 10, 1, 20, 77, 77, 77, 77]

  surface.write(edit bytes, source, whole, at(2, 0))
  expect bytes == [77, 77, 77, 77, 1, 10, 2, 20, 3, 200, 3, 220]
}

test "one offer mends both a mirrored write's place and its width" {
  var bytes = seventy_sevens(20)
  capture = seventy_sevens(10)
  (surface, source) = (Surface(bytes, :nv12, 3, 4), Frame(capture, :nv12, 3, 2))
  whole = source.whole()
  expect surface.write(edit bytes, source, whole, at(0, 1), mirrored: true) fails PlaceError(reason)
    and reason == offered(crop(0, 0, 2, 2), at(0, 0))
}

test "a mirrored write checks its crop against the frame alone" {
  var bytes = seventy_sevens(12)
  (surface, source, split) = (Surface(bytes, :yuyv, 5, 1), nv12_3x1(), crop(1, 0, 2, 1))
  expect surface.write(edit bytes, source, split, at(2, 0), mirrored: true) fails CropError(reason)
    and reason == :splits_color(crop(0, 0, 3, 1))
}

test "a mirrored write may take two offers, for its crop and then for its place" {
  var bytes = seventy_sevens(12)
  (surface, source) = (Surface(bytes, :yuyv, 5, 1), nv12_5x1())
  (asked, wider, narrower) = (crop(3, 0, 2, 1), crop(2, 0, 3, 1), crop(2, 0, 2, 1))
  expect surface.write(edit bytes, source, asked, at(1, 0), mirrored: true) fails CropError(reason)
    and reason == :splits_color(wider)
  expect bytes == seventy_sevens(12)
  expect surface.write(edit bytes, source, wider, at(1, 0), mirrored: true) fails PlaceError(reason)
    and reason == offered(narrower, at(0, 0))
  expect bytes == seventy_sevens(12)

  surface.write(edit bytes, source, narrower, at(0, 0), mirrored: true)
  expect bytes[..4] == [4, 30, 3, 40] and bytes[4..] == seventy_sevens(8)
}

// Writes a valid crop, and then any offer that's made, and compares each step with the model.
fn write_and_check(
  edit memory: Canvas,
  source: Frame,
  picture: Picture,
  area: Crop,
  place: Place,
  mirrored: Bool = false,
) {
  before = memory
  memory.write(source, area, place, mirrored) catch PlaceError(reason) {
    expect before.refusal(source.layout, area, place, mirrored) == reason
    expect memory == before
    if reason is :splits_surface_color(some(offer)) {
      memory.write(source, offer.crop, offer.place, mirrored)
      expect memory == before.with_picture(seen(picture, offer.crop, mirrored), offer.place)
    }

    return
  }

  expect before.refusal(source.layout, area, place, mirrored) is none
  expect memory == before.with_picture(seen(picture, area, mirrored), place)
}

fn seen(picture: Picture, area: Crop, mirrored: Bool) -> Picture {
  if mirrored { picture.cropped(area).mirrored() } else { picture.cropped(area) }
}

test "every small picture at every place is written or refused as the model says" {
  (layout, is_stacked, mirrored) = (each(Layout.all), each(true, false), each(false, true))
  blank = noisy_canvas(layout, 5, 3, 3, is_stacked)
  for source in [Layout.uyvy, :nv12, :i444] {
    for size in model.all_crops(4, 3).filter(area => area.x == 0 and area.y == 0) {
      picture = model.random_picture(source, size.width, size.height, 1)
      capture = captured(picture, source, 1, 0xee)
      for y in -1..=3 {
        for x in -1..=5 {
          var memory = copy blank
          write_and_check(edit memory, capture.frame(), picture, size, Place { x, y }, mirrored)
        }
      }
    }
  }
}

test "every pair is written as the model says, on each side of a strip's width" {
  (source, width, mirrored) = (each(Layout.all), each(15, 16, 19, 64, 67), each(false, true))
  picture = model.random_picture(source, width + 2, 5, width)
  capture = captured(picture, source, 3, 0xee)
  for layout in Layout.all {
    // An odd crop has to end where the surface does.
    var memory = noisy_canvas(layout, width + if width % 2 == 0 { 7 } else { 4 }, 5, 1, width < 19)
    area = Crop { x: 2, y: 2, width, height: 3 }
    write_and_check(edit memory, capture.frame(), picture, area, Place { x: 4, y: 2 }, mirrored)
  }
}

type Small = Int where 0 <= it <= 5
data Shot { layout: Layout, width: u8, height: Small, x: u8, y: Small, seed: u8, mirrored: Bool }

test "any run of writes to one surface agrees with the model" (
  shots: List<Shot>,
  layout: Layout,
  margins: (Small, Small),
  padding: Small,
  is_stacked: Bool,
) {
  // It's sized for its largest picture, so that most land inside and some reach its edges.
  width = shots.map(shot => Int(shot.x) + shot.width).max() else 0
  height = shots.map(shot => shot.y + shot.height).max() else 0
  var memory =
    noisy_canvas(layout, max(width + margins.0, 1), max(height + margins.1, 1), padding, is_stacked)
  for shot in shots {
    picture = model.random_picture(shot.layout, Int(shot.width) + 1, shot.height + 1, shot.seed)
    capture = captured(picture, shot.layout, padding, 0xee)
    frame = capture.frame()
    place = Place { x: shot.x, y: shot.y }
    write_and_check(edit memory, frame, picture, frame.whole(), place, shot.mirrored)
  }
}

test "a plane of one row may have any stride" {
  (layout, height) = (each(Layout.all), each(1, 2))
  var memory = noisy_canvas(layout, 70, height, 0, false)
  for plane, edit stride in memory.strides {
    if layout.row_count(plane, height) == 1 { stride = 1 << 56 }
  }

  picture = model.random_picture(:yuyv, 66, height, 1)
  capture = captured(picture, :yuyv, 0, 0)
  write_and_check(edit memory, capture.frame(), picture, capture.frame().whole(), Place {
    x: 2,
    y: 0,
  })
}

test "a write makes no copy of the picture" {
  bytes = List.filled(128 * 64 * 2, u8(0))
  frame = Frame(bytes, :yuyv, 128, 64)
  var memory = List.filled(256 * 64 * 3 / 2, u8(0))
  surface = Surface(memory, :nv12, 256, 64)
  (place, mirrored) = (Place { x: 64, y: 0 }, each(false, true))
  expect sim.bytes_allocated(() => {
    surface.write(edit memory, frame, frame.whole(), place, mirrored)
  }) < 1024
}
