// Copies a frame into another layout.
//
// A copy goes down the source once, and does a row's brightness and color together, so each byte
// comes from memory once. Anything that takes two steps passes through one row of scratch space.
// A large frame is cut into bands, since one core can't use all of the memory's bandwidth.

import parallel
import ./colors { ColorReader }
import ./frame { Frame }
import ./layout { Layout }
import ./shuffle
import ./target { Target }

// A frame that has its own bytes.
pub type OwnedFrame {
  bytes: List<u8>,
  layout: Layout,
  width: Size,
  height: Size,
  strides: List<Size>,
}

// Where one plane goes in the buffer.
data Place { start: Size, stride: Size, row_size: Size, row_count: Size }

fn Place.row_start(self, y: Size) -> Int { @start + y * @stride }
fn Place.end(self) -> Int { @row_start(@row_count) }

// Copies a frame into the target's layout, even if a view would do. Any padding in the copy is
// zero. To save an allocation, pass the bytes of an earlier one as `buffer`.
pub fn OwnedFrame.new(source: Frame, target: Target, take buffer: List<u8> = []) -> OwnedFrame {
  layout = target.layout
  places = places_for(target, source.width, source.height)
  size = places[places.size - 1].end()
  var bytes = buffer
  bytes.truncate(size)
  bytes.grow_to(size, 0)

  write_bands(source, layout, places, band_height(source.height, size), edit bytes)

  strides = places.map(place => place.stride)
  OwnedFrame { bytes, layout, width: source.width, height: source.height, strides }
}

pub fn OwnedFrame.frame(self) -> Frame { Frame.stacked(@bytes, @layout, @width, @height, @strides) }

// Every row of every plane, in order.
pub fn OwnedFrame.into_bytes(take self) -> List<u8> { take @bytes }

fn places_for(target: Target, width: Size, height: Size) -> List<Place> {
  alignment = match target.spacing {
    :aligned(bytes) => Int(bytes)
    :tight | :strided => 1
  }

  var places = List<Place>(), start = 0
  for plane in 0..target.layout.weave.plane_count {
    row_size = target.layout.row_size(plane, width)
    row_count = target.layout.row_count(plane, height)
    place = Place { start, stride: row_size.round_up(alignment), row_size, row_count }
    places.push(place)
    start = place.end()
  }

  places
}

// A copy smaller than this fits in one core's cache. Other cores would make it sooner, but the
// caller would lose that time again as it fetched their parts.
const least_shared_size = 2 * 1024 * 1024

// About how many bytes a core writes before it takes more work.
const band_size = 64 * 1024

// How many rows of pixels go in a band, for a copy of `size` bytes.
fn band_height(height: Size, size: Size) -> Size {
  count = if size < least_shared_size { 1 } else { size / band_size }
  height.ceil_div(count).round_up(2)
}

// Cuts the frame into bands of `height` rows, and has all the cores write them. Each band has its
// own part of each plane.
fn write_bands(source: Frame, layout: Layout, places: [Place], height: Size, edit out: [u8]) {
  count = source.height.ceil_div(height)
  first_size = places[0].stride * height
  color_size = places[places.size - 1].stride * (height / layout.sharing.down)
  out.edit_split(places[0].end(), (first, colors) => match layout.weave {
    :brightness_first | :color_first => parallel.each_index(count, k => {
      edit rows = first.chunk_up_to(k, first_size)
      write_packed(source.band(k, height), layout, places[0], edit rows)
    })
    :semi_planar => parallel.each_index(count, k => {
      edit rows = first.chunk_up_to(k, first_size)
      edit pairs = colors.chunk_up_to(k, color_size)
      var no_plane = List<u8>()
      write_planes(source.band(k, height), layout, places, edit rows, edit pairs, edit no_plane)
    })
    :planar => colors.edit_split(colors.size / 2, (second, third) => {
      parallel.each_index(count, k => {
        edit rows = first.chunk_up_to(k, first_size)
        edit one = second.chunk_up_to(k, color_size)
        edit other = third.chunk_up_to(k, color_size)
        write_planes(source.band(k, height), layout, places, edit rows, edit one, edit other)
      })
    })
  })
}

// A buffer that's used again still has an earlier frame in it.
fn clear_padding(place: Place, edit out: [u8]) {
  if place.stride == place.row_size { return }

  for at in 0..out.size by place.stride { out[at + place.row_size..at + place.stride].fill(0) }
}

// Writes a planar or a semi-planar target.
fn write_planes(
  source: Frame,
  layout: Layout,
  places: [Place],
  edit brightness: [u8],
  edit first: [u8],
  edit second: [u8],
) {
  colors = ColorReader(source, layout)
  down = layout.sharing.down
  size = places[1].row_size
  var scratch = List.filled(2 * source.width.ceil_div(layout.sharing.across), u8(0))
  for color_y in 0..layout.row_count(1, source.height) {
    for y in color_y * down..min((color_y + 1) * down, source.height) {
      read_brightness(source, y, edit brightness[y * places[0].stride..][..source.width])
    }

    at = color_y * places[1].stride
    if layout.weave is :planar {
      colors.read_apart(
        color_y,
        edit first[at..at + size],
        edit second[at..at + size],
        edit scratch,
      )
    } else {
      colors.read_pairs(color_y, edit first[at..at + size], edit scratch)
    }
  }

  clear_padding(places[0], edit brightness)
  clear_padding(places[1], edit first)
  clear_padding(places[1], edit second)
}

fn read_brightness(source: Frame, y: Size, edit out: [u8]) {
  row = source.planes[0].row(y)
  match source.layout.weave {
    :planar | :semi_planar => out.copy_from(row)
    :brightness_first => shuffle.every_other<0>(row, edit out)
    :color_first => shuffle.every_other<1>(row, edit out)
  }
}

fn write_packed(source: Frame, layout: Layout, place: Place, edit out: [u8]) {
  if source.layout.weave.is_packed {
    reorder_packed(source, layout, place, edit out)
  } else {
    pack_planes(source, layout, place, edit out)
  }

  clear_padding(place, edit out)
}

// Writes a packed target from a planar or a semi-planar source.
fn pack_planes(source: Frame, layout: Layout, place: Place, edit out: [u8]) {
  colors = ColorReader(source, layout)
  even = source.width - source.width % 2
  var pairs = List.filled(place.row_size / 2, u8(0)), scratch = List.filled(pairs.size, u8(0))
  for y in 0..source.height {
    // Two rows that share their color are packed from the same pairs.
    if y % source.layout.sharing.down == 0 { colors.read_pairs(y, edit pairs, edit scratch) }

    brightness = source.planes[0].row(y)
    edit row = out[place.row_start(y)..place.row_start(y) + place.row_size]
    pack(layout, brightness[..even], pairs[..even], edit row[..2 * even])
    if even < source.width {
      pack(layout, [brightness[even], brightness[even]], pairs[even..], edit row[2 * even..])
    }
  }
}

fn pack(layout: Layout, brightness: [u8], pairs: [u8], edit out: [u8]) {
  if layout.weave is :brightness_first {
    shuffle.weave(brightness, pairs, edit out)
  } else {
    shuffle.weave(pairs, brightness, edit out)
  }
}

// Writes a packed target from a packed source.
fn reorder_packed(source: Frame, layout: Layout, place: Place, edit out: [u8]) {
  is_brightness_first = layout.weave is :brightness_first
  moves_brightness = source.layout.weave != layout.weave
  swaps_colors = source.layout.order != layout.order
  for y in 0..source.height {
    quads = source.planes[0].row(y)
    edit row = out[place.row_start(y)..place.row_start(y) + place.row_size]
    match (moves_brightness, swaps_colors, is_brightness_first) {
      (false, false, _) => row.copy_from(quads)
      (false, true, true) => shuffle.reorder<0, 3, 2, 1>(quads, edit row)   // yuyv to yvyu
      (false, true, false) => shuffle.reorder<2, 1, 0, 3>(quads, edit row)  // uyvy to vyuy
      (true, false, _) => shuffle.reorder<1, 0, 3, 2>(quads, edit row)      // yuyv to uyvy
      (true, true, true) => shuffle.reorder<1, 2, 3, 0>(quads, edit row)    // uyvy to yvyu
      (true, true, false) => shuffle.reorder<3, 0, 1, 2>(quads, edit row)   // yuyv to vyuy
    }

    // The spare brightness of an odd row is padding in the source, so it's replaced.
    if source.width % 2 == 1 {
      spare = row.size - if is_brightness_first { 2 } else { 1 }
      row[spare] = row[spare - 2]
    }
  }
}
