// Copies a frame into another layout.
//
// A large frame is cut into bands, since one core can't use all of the memory's bandwidth.
// strips.stet writes each band.

import parallel
import ./frame { Frame }
import ./job { Job }
import ./layout { Layout }
import ./strips
import ./target { Target }

// A frame that has its own bytes.
pub type OwnedFrame {
  bytes: List<u8>,
  layout: Layout,
  width: Size,
  height: Size,
  stride: Size,
  color_stride: Size,
}
  claim @width >= 1, @height >= 1

// The rows of one plane of a copy.
data Place { stride: Size, row_size: Size, row_count: Size }

fn Place.size(self) -> Int { @stride * @row_count }

// A copy's first plane, and each of its color planes. A packed layout has only the first.
data Places { first: Place, color: Place }

// Copies a frame into the target's layout, even if a view would do. Any padding in the copy is
// zero. To save an allocation, pass the bytes of an earlier one as `buffer`.
pub fn OwnedFrame.new(source: Frame, target: Target, take buffer: List<u8> = []) -> OwnedFrame {
  layout = target.layout
  places = places_for(target, source.width, source.height)
  size = places.first.size() + (layout.weave.plane_count - 1) * places.color.size()
  var bytes = buffer
  bytes.truncate(size)
  bytes.grow_to(size, 0)

  if size < least_shared_size {
    write_whole(source, layout, places, edit bytes)
  } else {
    write_bands(source, layout, places, band_height(source.height, size), edit bytes)
  }

  OwnedFrame {
    bytes,
    layout,
    width: source.width,
    height: source.height,
    stride: places.first.stride,
    color_stride: places.color.stride,
  }
}

pub fn OwnedFrame.frame(self) -> Frame {
  strides: [Size; 3] = [@stride, @color_stride, @color_stride]
  Frame.stacked(@bytes, @layout, @width, @height, strides[..@layout.weave.plane_count])
}

// Every row of every plane, in order.
pub fn OwnedFrame.into_bytes(take self) -> List<u8> { take @bytes }

fn places_for(target: Target, width: Size, height: Size) -> Places {
  Places {
    first: place_for(target, 0, width, height),
    color: place_for(target, target.layout.weave.plane_count - 1, width, height),
  }
}

fn place_for(target: Target, plane: Size, width: Size, height: Size) -> Place {
  row_size = target.layout.row_size(plane, width)
  stride = match target.spacing {
    :aligned(bytes) => row_size.round_up(Int(bytes))
    :tight | :strided => row_size
  }

  Place { stride, row_size, row_count: target.layout.row_count(plane, height) }
}

// A copy smaller than this fits in one core's cache along with its source. Other cores would make
// it sooner, but the caller would lose that time again as it woke them and fetched their parts.
const least_shared_size = 1024 * 1024

// About how many bytes a core writes before it takes more work.
const band_size = 64 * 1024

// How many rows of pixels go in a band, for a copy of `size` bytes.
fn band_height(height: Size, size: Size) -> Size {
  require size >= band_size

  height.ceil_div(size / band_size).round_up(2)
}

fn write_whole(source: Frame, layout: Layout, places: Places, edit out: [u8]) {
  second = places.first.size()
  third = if layout.weave is :planar { second + places.color.size() } else { out.size }
  write_band(source, layout, places, edit out[..second], edit out[second..third], edit out[third..])
}

// Cuts the frame into bands of `height` rows, and has all the cores write them. Each band has its
// own part of each plane.
fn write_bands(source: Frame, layout: Layout, places: Places, height: Size, edit out: [u8]) {
  count = source.height.ceil_div(height)
  first_size = places.first.stride * height
  color_size = places.color.stride * (height / layout.sharing.down)
  out.edit_split(places.first.size(), (first, colors) => match layout.weave {
    :brightness_first | :color_first => parallel.each_index(count, k => {
      edit rows = first.chunk_up_to(k, first_size)
      var no_second = List<u8>(), no_third = List<u8>()
      write_band(source.band(k, height), layout, places, edit rows, edit no_second, edit no_third)
    })
    :semi_planar => parallel.each_index(count, k => {
      edit rows = first.chunk_up_to(k, first_size)
      edit pairs = colors.chunk_up_to(k, color_size)
      var no_third = List<u8>()
      write_band(source.band(k, height), layout, places, edit rows, edit pairs, edit no_third)
    })
    :planar => colors.edit_split(colors.size / 2, (second, third) => {
      parallel.each_index(count, k => {
        edit rows = first.chunk_up_to(k, first_size)
        edit one = second.chunk_up_to(k, color_size)
        edit other = third.chunk_up_to(k, color_size)
        write_band(source.band(k, height), layout, places, edit rows, edit one, edit other)
      })
    })
  })
}

// A buffer that's used again still has an earlier frame in it.
fn clear_padding(place: Place, edit out: [u8]) {
  if place.stride == place.row_size { return }

  for at in 0..out.size by place.stride { out[at + place.row_size..at + place.stride].fill(0) }
}

// The three planes are just the band's part of each, and are empty if the layout has fewer.
fn write_band(
  band: Frame,
  layout: Layout,
  places: Places,
  edit first: [u8],
  edit second: [u8],
  edit third: [u8],
) {
  job = Job { source: band, layout, stride: places.first.stride, color_stride: places.color.stride }
  strips.write(job, edit first, edit second, edit third)
  clear_padding(places.first, edit first)
  clear_padding(places.color, edit second)
  clear_padding(places.color, edit third)
}
