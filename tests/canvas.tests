// The memory that holds a camera's frame or a caller's surface, and a slow, plain model of what a
// write does to it.

import random
import repack { Crop, Frame, Layout, Offer, Pixel, Place, PlaceError, PlaneBytes, Surface }
import ./model { Grid, Picture }

// It has one buffer, or one for each plane. `strides` has the stride of each buffer's first plane.
pub data Canvas { layout: Layout, width: Int, height: Int, buffers: Grid, strides: List<Int> }

// A picture as a camera would hand it over, with a buffer for each plane. There are `padding` bytes
// of `filler` between the rows, and one in an odd packed row's spare place.
pub fn captured(picture: Picture, layout: Layout, padding: Int, filler: u8) -> Canvas {
  var planes = picture.planes(layout)
  if planes.size == 1 and picture.width() % 2 == 1 {
    spare = model.definition(layout).2.find_last('Y') else panic("a packed layout has brightness")
    for edit row in planes[0] { row[row.size - 4 + spare] = filler }
  }

  Canvas {
    layout,
    width: picture.width(),
    height: picture.height(),
    buffers: planes.map(rows => rows.join(List.filled(padding, filler))),
    strides: planes.map(rows => rows[0].size + padding),
  }
}

// Every byte is noise. Separate planes each have their own padding, and bytes after the last row.
pub fn noisy_canvas(
  layout: Layout,
  width: Int,
  height: Int,
  padding: Int,
  is_stacked: Bool,
) -> Canvas {
  var rng = random.new(padding)
  planes = model.random_picture(layout, width, height, 0).planes(layout)
  if is_stacked {
    stride = planes[0][0].size + padding
    size = least_size(layout, width, height, stride)
    return Canvas { layout, width, height, buffers: [rng.bytes(size)], strides: [stride] }
  }

  var buffers: Grid = [], strides = List<Int>()
  for index, rows in planes {
    strides.push(rows[0].size + padding * (index + 1))
    buffers.push(rng.bytes((rows.size - 1) * strides[index] + rows[0].size + 9 * padding))
  }

  Canvas { layout, width, height, buffers, strides }
}

fn least_size(layout: Layout, width: Int, height: Int, stride: Int) -> Int {
  _ = Frame(List<u8>(), layout, width, height, stride) catch :wrong_size(least, _) { return least }
  panic("no frame is empty")
}

fn Canvas.is_stacked(self) -> Bool { @buffers.size < @layout.weave.plane_count }

fn Canvas.planes(self) -> List<PlaneBytes> {
  List.filled_by(@buffers.size, i => PlaneBytes { bytes: @buffers[i], stride: @strides[i] })
}

pub fn Canvas.frame(self) -> Frame {
  if @is_stacked() {
    return Frame(@buffers[0], @layout, @width, @height, @strides[0])
  }

  Frame.from_planes(@planes(), @layout, @width, @height)
}

pub fn Canvas.surface(self) -> Surface {
  if @is_stacked() {
    return Surface(@buffers[0], @layout, @width, @height, @strides[0])
  }

  Surface.from_planes(@planes(), @layout, @width, @height)
}

// Has the package write to the canvas.
pub fn Canvas.write(edit self, source: Frame, area: Crop, place: Place, mirrored: Bool = false) {
  @write_as(@surface(), source, area, place, mirrored)
}

pub fn Canvas.fill(edit self, area: Crop, color: Pixel) { @fill_as(@surface(), area, color) }

// These two lend the canvas's buffers to a surface, which others may have described.
pub fn Canvas.write_as(
  edit self,
  surface: Surface,
  source: Frame,
  area: Crop,
  place: Place,
  mirrored: Bool = false,
) {
  edit all = @buffers
  match all.size {
    1 => surface.write(edit all[0], source, area, place, mirrored)
    2 => surface.write_two_planes(edit all[0], edit all[1], source, area, place, mirrored)
    else => surface.write_three_planes(
      edit all[0],
      edit all[1],
      edit all[2],
      source,
      area,
      place,
      mirrored,
    )
  }
}

pub fn Canvas.fill_as(edit self, surface: Surface, area: Crop, color: Pixel) {
  edit all = @buffers
  match all.size {
    1 => surface.fill(edit all[0], area, color)
    2 => surface.fill_two_planes(edit all[0], edit all[1], area, color)
    else => surface.fill_three_planes(edit all[0], edit all[1], edit all[2], area, color)
  }
}

// The canvas after each row of a picture's copy has been put at a place by hand.
pub fn Canvas.with_picture(self, picture: Picture, place: Place) -> Canvas {
  (across, down, patterns) = model.definition(@layout)
  rows = picture.resampled(@layout).planes(@layout)
  var buffers = @buffers
  for index, plane in @frame().planes {
    pattern = patterns.words().list()[index]
    left = if pattern == "Y" { place.x } else { place.x / across * pattern.size }
    top = if pattern == "Y" { place.y } else { place.y / down }
    edit buffer = buffers[if @is_stacked() { 0 } else { index }]
    for y, row in rows[index] {
      for at, byte in row {
        buffer[plane.start + (top + y) * plane.stride + left + at] = byte
      }
    }
  }

  Canvas { ..self, buffers }
}

// Why a crop can't go at a place.
pub fn Canvas.refusal(
  self,
  source: Layout,
  area: Crop,
  place: Place,
  mirrored: Bool,
) -> PlaceError? {
  if not (0 <= place.x <= @width - area.width and 0 <= place.y <= @height - area.height) {
    return :outside_surface
  }

  samples = model.random_picture(@layout, @width, @height, 0)
  var crop = area
  if mirrored { crop.width = model.mirrorable(area.width, source, @layout) }
  if crop == area and not samples.is_split_by(Crop { ..area, x: place.x, y: place.y }) {
    return none
  }

  corner = Place {
    x: place.x / samples.across * samples.across,
    y: place.y / samples.down * samples.down,
  }

  if samples.is_split_by(Crop { x: corner.x, y: 0, width: crop.width, height: @height }) {
    crop.width -= 1
  }

  if samples.is_split_by(Crop { x: 0, y: corner.y, width: @width, height: area.height }) {
    crop.height -= 1
  }

  :splits_surface_color(
    if crop.width * crop.height == 0 { none } else { Offer { crop, place: corner } }
  )
}
