import repack { Crop, Frame, FrameError, Layout, Place, PlaceError, PlaneBytes, Surface }
import sim
import ./canvas { Canvas, captured, noisy_canvas }
import ./model { Picture }

// Writes a valid crop, and then any offer that's made, and compares each step with the model.
fn write_and_check(
  edit memory: Canvas,
  source: Frame,
  picture: Picture,
  area: Crop,
  place: Place,
  mirrored: Bool = false,
) {
  before = memory
  memory.write(source, area, place, mirrored) catch PlaceError(reason) {
    expect before.refusal(source.layout, area, place, mirrored) == reason
    expect memory == before
    if reason is :splits_surface_color(some(offer)) {
      memory.write(source, offer.crop, offer.place, mirrored)
      expect memory == before.with_picture(seen(picture, offer.crop, mirrored), offer.place)
    }

    return
  }

  expect before.refusal(source.layout, area, place, mirrored) is none
  expect memory == before.with_picture(seen(picture, area, mirrored), place)
}

fn seen(picture: Picture, area: Crop, mirrored: Bool) -> Picture {
  if mirrored { picture.cropped(area).mirrored() } else { picture.cropped(area) }
}

test "every small picture at every place is written or refused as the model says" {
  (layout, is_stacked, mirrored) = (each(Layout.all), each(true, false), each(false, true))
  blank = noisy_canvas(layout, 5, 3, 3, is_stacked)
  for source in [Layout.uyvy, :nv12, :i444] {
    for size in model.all_crops(4, 3).filter(area => area.x == 0 and area.y == 0) {
      picture = model.random_picture(source, size.width, size.height, 1)
      capture = captured(picture, source, 1, 0xee)
      for y in -1..=3 {
        for x in -1..=5 {
          var memory = copy blank
          write_and_check(edit memory, capture.frame(), picture, size, Place { x, y }, mirrored)
        }
      }
    }
  }
}

test "every pair is written as the model says, on each side of a strip's width" {
  (source, width, mirrored) = (each(Layout.all), each(15, 16, 19, 64, 67), each(false, true))
  picture = model.random_picture(source, width + 2, 5, width)
  capture = captured(picture, source, 3, 0xee)
  for layout in Layout.all {
    // An odd crop has to end where the surface does.
    var memory = noisy_canvas(layout, width + if width % 2 == 0 { 7 } else { 4 }, 5, 1, width < 19)
    area = Crop { x: 2, y: 2, width, height: 3 }
    write_and_check(edit memory, capture.frame(), picture, area, Place { x: 4, y: 2 }, mirrored)
  }
}

type Small = Int where 0 <= it <= 5
data Shot { layout: Layout, width: u8, height: Small, x: u8, y: Small, seed: u8, mirrored: Bool }

test "any run of writes to one surface agrees with the model" (
  shots: List<Shot>,
  layout: Layout,
  margins: (Small, Small),
  padding: Small,
  is_stacked: Bool,
) {
  // It's sized for its largest picture, so that most land inside and some reach its edges.
  width = shots.map(shot => Int(shot.x) + shot.width).max() else 0
  height = shots.map(shot => shot.y + shot.height).max() else 0
  var memory =
    noisy_canvas(layout, max(width + margins.0, 1), max(height + margins.1, 1), padding, is_stacked)
  for shot in shots {
    picture = model.random_picture(shot.layout, Int(shot.width) + 1, shot.height + 1, shot.seed)
    capture = captured(picture, shot.layout, padding, 0xee)
    frame = capture.frame()
    place = Place { x: shot.x, y: shot.y }
    write_and_check(edit memory, frame, picture, frame.whole(), place, shot.mirrored)
  }
}

test "a plane of one row may have any stride" {
  (layout, height) = (each(Layout.all), each(1, 2))
  var memory = noisy_canvas(layout, 70, height, 0, false)
  for plane, edit stride in memory.strides {
    if layout.row_count(plane, height) == 1 { stride = 1 << 56 }
  }

  picture = model.random_picture(:yuyv, 66, height, 1)
  capture = captured(picture, :yuyv, 0, 0)
  write_and_check(edit memory, capture.frame(), picture, capture.frame().whole(), Place {
    x: 2,
    y: 0,
  })
}

fn error_of(describe: fn() fails FrameError) -> FrameError? {
  describe() catch reason { return reason }
  none
}

type Dimension = Int where -1 <= it <= 9
type PlaneCount = Int where 0 <= it <= 3

test "a surface is refused just as a frame is" (
  size: u8,
  layout: Layout,
  width: Dimension,
  height: Dimension,
  stride: Int?,
  strides: [Dimension; 3],
  count: PlaneCount,
) {
  bytes = List.filled(size, u8(0))
  expect error_of(() => { _ = Surface(bytes, layout, width, height, stride) })
    == error_of(() => { _ = Frame(bytes, layout, width, height, stride) })

  planes = strides[..count].map(each_stride => PlaneBytes { bytes, stride: each_stride })
  expect error_of(() => { _ = Surface.from_planes(planes, layout, width, height) })
    == error_of(() => { _ = Frame.from_planes(planes, layout, width, height) })
}

test "a write makes no copy of the picture" {
  bytes = List.filled(128 * 64 * 2, u8(0))
  frame = Frame(bytes, :yuyv, 128, 64)
  var memory = List.filled(256 * 64 * 3 / 2, u8(0))
  surface = Surface(memory, :nv12, 256, 64)
  (place, mirrored) = (Place { x: 64, y: 0 }, each(false, true))
  expect sim.bytes_allocated(() => {
    surface.write(edit memory, frame, frame.whole(), place, mirrored)
  }) < 1024
}
