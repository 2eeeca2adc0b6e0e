// What a fill puts on a surface, and which rectangles it refuses.

import repack { BufferError, Crop, CropError, Layout, Pixel, Place, Surface }
import ./canvas { Canvas, noisy_canvas }
import ./helpers { fill_color, sevens }
import ./model { Grid, Picture }

test "a fill changes just its rectangle" {
  var bytes = sevens(18)
  Surface(bytes, :nv21, 4, 2, stride: 6)
    .fill(edit bytes, Crop { x: 2, y: 0, width: 2, height: 2 }, fill_color)
  expect bytes == [7, 7, 16, 16, 7, 7, 7, 7, 16, 16, 7, 7, 7, 7, 200, 100, 7, 7]
}

test "a refused fill changes nothing" {
  var bytes = sevens(18)
  surface = Surface(bytes, :nv21, 4, 2, stride: 6)
  area = Crop { x: 1, y: 0, width: 2, height: 2 }
  expect surface.fill(edit bytes, area, fill_color) fails CropError.splits_color(Crop {
    x: 0,
    y: 0,
    width: 4,
    height: 2,
  })

  expect surface.fill(edit bytes, Crop { ..area, width: 0 }, fill_color) fails CropError.empty
  expect surface.fill(
    edit bytes,
    Crop { ..area, x: Int.max_value() },
    fill_color,
  ) fails CropError.outside_frame
  expect surface.fill(edit bytes[..15], Crop { ..area, x: 0 }, fill_color) fails BufferError.misfit(
    :wrong_size(16, 18)
  )
  expect bytes == sevens(18)
}

test "a fill's offer covers all that was asked for, and the neighbors that share its color" {
  var bytes = sevens(16)
  surface = Surface(bytes, :yuyv, 8, 1)
  asked = Crop { x: 3, y: 0, width: 2, height: 1 }
  surface.fill(edit bytes, asked, fill_color) catch CropError.splits_color(offer) {
    surface.fill(edit bytes, offer, fill_color)
  }

  expect bytes == sevens(4) + [16, 100, 16, 200, 16, 100, 16, 200] + sevens(4)
}

test "a fill that ends an odd packed row fills its spare byte" {
  var bytes = sevens(12)
  Surface(bytes, :yuyv, 5, 1).fill(edit bytes, Crop { x: 4, y: 0, width: 1, height: 1 }, fill_color)
  expect bytes == sevens(8) + [16, 100, 16, 200]
}

fn flat_grid(area: Crop, sample: u8) -> Grid {
  List.filled(area.height, List.filled(area.width, sample))
}

// The canvas after a write of a picture whose pixels are all the same.
fn filled(memory: Canvas, area: Crop) -> Canvas {
  (y, u, v) =
    (flat_grid(area, fill_color.y), flat_grid(area, fill_color.u), flat_grid(area, fill_color.v))
  memory.with_picture(Picture { across: 1, down: 1, y, u, v }, Place { x: area.x, y: area.y })
}

test "every rectangle is refused as a crop is, or changes the bytes that a write would" {
  (layout, is_stacked) = (each(Layout.all), each(true, false))
  blank = noisy_canvas(layout, 5, 3, 3, is_stacked)
  for area in model.all_crops(6, 4) {
    var memory = copy blank
    _ = blank.frame().cropped(area) catch CropError(expected) {
      expect memory.fill(area, fill_color) fails CropError(reason) and reason == expected
      expect memory == blank
      continue
    }

    memory.fill(area, fill_color)
    expect memory == filled(blank, area)
  }
}
