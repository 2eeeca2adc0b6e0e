// Copies a frame into another layout.
//
// A copy goes down the source once, and does a row's brightness and color together, so each byte
// comes from memory once. Anything that takes two steps passes through one row of scratch space.

import ./colors { ColorReader }
import ./frame { Frame }
import ./layout { Layout }
import ./shuffle
import ./target { Target }

// A frame that has its own bytes.
pub type OwnedFrame {
  bytes: List<u8>,
  layout: Layout,
  width: Size,
  height: Size,
  strides: List<Size>,
}

// Where one plane goes in the buffer.
data Place { start: Size, stride: Size, row_size: Size, row_count: Size }

fn Place.row_start(self, y: Size) -> Int { @start + y * @stride }
fn Place.end(self) -> Int { @row_start(@row_count) }

// Copies a frame into the target's layout, even if a view would do. Any padding in the copy is
// zero. To save an allocation, pass the bytes of an earlier one as `buffer`.
pub fn OwnedFrame.new(source: Frame, target: Target, take buffer: List<u8> = []) -> OwnedFrame {
  layout = target.layout
  places = places_for(target, source.width, source.height)
  size = places[places.size - 1].end()
  var bytes = buffer
  bytes.truncate(size)
  bytes.grow_to(size, 0)

  if not layout.weave.is_packed {
    write_planes(source, layout, places, edit bytes)
  } else if source.layout.weave.is_packed {
    reorder_packed(source, layout, places[0], edit bytes)
  } else {
    write_packed(source, layout, places[0], edit bytes)
  }

  for place in places { clear_padding(place, edit bytes) }

  strides = places.map(place => place.stride)
  OwnedFrame { bytes, layout, width: source.width, height: source.height, strides }
}

pub fn OwnedFrame.frame(self) -> Frame { Frame.stacked(@bytes, @layout, @width, @height, @strides) }

// Every row of every plane, in order.
pub fn OwnedFrame.into_bytes(take self) -> List<u8> { take @bytes }

fn places_for(target: Target, width: Size, height: Size) -> List<Place> {
  alignment = match target.spacing {
    :aligned(bytes) => Int(bytes)
    :tight | :strided => 1
  }

  var places = List<Place>(), start = 0
  for plane in 0..target.layout.weave.plane_count {
    row_size = target.layout.row_size(plane, width)
    row_count = target.layout.row_count(plane, height)
    place = Place { start, stride: row_size.round_up(alignment), row_size, row_count }
    places.push(place)
    start = place.end()
  }

  places
}

// A buffer that's used again still has an earlier frame in it.
fn clear_padding(place: Place, edit out: [u8]) {
  if place.stride == place.row_size { return }

  for y in 0..place.row_count {
    out[place.row_start(y) + place.row_size..place.row_start(y + 1)].fill(0)
  }
}

// Writes a planar or a semi-planar target.
fn write_planes(source: Frame, layout: Layout, places: [Place], edit out: [u8]) {
  colors = ColorReader(source, layout)
  down = layout.sharing.down
  size = places[1].row_size
  var scratch = List.filled(2 * source.width.ceil_div(layout.sharing.across), u8(0))
  for color_y in 0..places[1].row_count {
    for y in color_y * down..min((color_y + 1) * down, source.height) {
      at = places[0].row_start(y)
      read_brightness(source, y, edit out[at..at + source.width])
    }

    first = places[1].row_start(color_y)
    if layout.weave is :planar {
      second = places[2].row_start(color_y)
      colors.read_apart(
        color_y,
        edit out[..second][first..first + size],
        edit out[second..][..size],
        edit scratch,
      )
    } else {
      colors.read_pairs(color_y, edit out[first..first + size], edit scratch)
    }
  }
}

fn read_brightness(source: Frame, y: Size, edit out: [u8]) {
  row = source.planes[0].row(y)
  match source.layout.weave {
    :planar | :semi_planar => out.copy_from(row)
    :brightness_first => shuffle.every_other<0>(row, edit out)
    :color_first => shuffle.every_other<1>(row, edit out)
  }
}

// Writes a packed target from a planar or a semi-planar source.
fn write_packed(source: Frame, layout: Layout, place: Place, edit out: [u8]) {
  colors = ColorReader(source, layout)
  even = source.width - source.width % 2
  var pairs = List.filled(place.row_size / 2, u8(0)), scratch = List.filled(pairs.size, u8(0))
  for y in 0..source.height {
    // Two rows that share their color are packed from the same pairs.
    if y % source.layout.sharing.down == 0 { colors.read_pairs(y, edit pairs, edit scratch) }

    brightness = source.planes[0].row(y)
    edit row = out[place.row_start(y)..place.row_start(y) + place.row_size]
    pack(layout, brightness[..even], pairs[..even], edit row[..2 * even])
    if even < source.width {
      pack(layout, [brightness[even], brightness[even]], pairs[even..], edit row[2 * even..])
    }
  }
}

fn pack(layout: Layout, brightness: [u8], pairs: [u8], edit out: [u8]) {
  if layout.weave is :brightness_first {
    shuffle.weave(brightness, pairs, edit out)
  } else {
    shuffle.weave(pairs, brightness, edit out)
  }
}

// Writes a packed target from a packed source.
fn reorder_packed(source: Frame, layout: Layout, place: Place, edit out: [u8]) {
  is_brightness_first = layout.weave is :brightness_first
  moves_brightness = source.layout.weave != layout.weave
  swaps_colors = source.layout.order != layout.order
  for y in 0..source.height {
    quads = source.planes[0].row(y)
    edit row = out[place.row_start(y)..place.row_start(y) + place.row_size]
    match (moves_brightness, swaps_colors, is_brightness_first) {
      (false, false, _) => row.copy_from(quads)
      (false, true, true) => shuffle.reorder<0, 3, 2, 1>(quads, edit row)   // yuyv to yvyu
      (false, true, false) => shuffle.reorder<2, 1, 0, 3>(quads, edit row)  // uyvy to vyuy
      (true, false, _) => shuffle.reorder<1, 0, 3, 2>(quads, edit row)      // yuyv to uyvy
      (true, true, true) => shuffle.reorder<1, 2, 3, 0>(quads, edit row)    // uyvy to yvyu
      (true, true, false) => shuffle.reorder<3, 0, 1, 2>(quads, edit row)   // yuyv to vyuy
    }

    // The spare brightness of an odd row is padding in the source, so it's replaced.
    if source.width % 2 == 1 {
      spare = row.size - if is_brightness_first { 2 } else { 1 }
      row[spare] = row[spare - 2]
    }
  }
}
