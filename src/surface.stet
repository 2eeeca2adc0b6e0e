// A picture in memory that a caller owns, and that this package writes parts of.

import ./buffers { BufferCount, Buffers }
import ./crop { Crop, CropError }
import ./frame { Frame, FrameError, Pixel, PlaneBytes }
import ./layout { Layout }
import ./place { Place, PlaceError }
import ./window { Window }

// This only describes the memory. Each call that writes is lent the buffers, so one surface can
// serve a whole ring of them.
pub type Surface {
  pub readonly layout: Layout,
  pub readonly width: Size,
  pub readonly height: Size,
  strides: Strides,
}

type Strides = one_buffer(Int?) | each_plane(List<Int>)

// Why the buffers that a write or a fill was given can't be the surface's.
pub type BufferError = wrong_buffer_count(expected: Int) | misfit(FrameError)

BufferError is Shown {
  fn text(self) -> Text {
    match self {
      :wrong_buffer_count(expected) => "that surface has {expected.with_noun("buffer", "buffers")}"
      :misfit(reason) => "those buffers don't fit the surface: {reason}"
    }
  }
}

// A surface whose planes follow each other in one buffer. It's described as for `Frame.new`.
pub fn Surface.new(
  bytes: [u8],
  layout: Layout,
  width: Int,
  height: Int,
  stride: Int? = none,
) -> Surface fails FrameError {
  whole = Frame(bytes, layout, width, height, stride)
  Surface { layout, width: whole.width, height: whole.height, strides: :one_buffer(stride) }
}

// A surface with a buffer and a stride for each plane. It's described as for `Frame.from_planes`.
pub fn Surface.from_planes(given: [PlaneBytes], layout: Layout, width: Int, height: Int) -> Surface
    fails FrameError {
  whole = Frame.from_planes(given, layout, width, height)
  strides = given.map(plane => plane.stride)
  Surface { layout, width: whole.width, height: whole.height, strides: :each_plane(strides) }
}

// The picture that these buffers hold, if they meet the surface's description.
fn Surface.frame(self, buffers: Buffers) -> Frame fails BufferError {
  from buffers

  expected = if @strides is :each_plane(strides) { strides.size } else { 1 }
  if buffers.count != expected { fail :wrong_buffer_count(expected) }

  match @strides {
    :one_buffer(stride) => Frame(buffers.first, @layout, @width, @height, stride) catch reason {
      fail :misfit(reason)
    }
    :each_plane(strides) => {
      given =
        List.filled_by(expected, i => PlaneBytes { bytes: buffers.nth(i), stride: strides[i] })
      Frame.from_planes(given, @layout, @width, @height) catch reason { fail :misfit(reason) }
    }
  }
}

// Writes part of a frame with its top left pixel at `place`, and changes no other pixel. To write
// every pixel, pass `source.whole()`.
pub fn Surface.write(self, edit bytes: [u8], source: Frame, area: Crop, place: Place)
    fails BufferError | CropError | PlaceError {
  var no_second = List<u8>(), no_third = List<u8>()
  @write_buffers(1, edit bytes, edit no_second, edit no_third, source, area, place)
}

// Like `write`, for a surface that was described by two planes.
pub fn Surface.write_two_planes(
  self,
  edit first: [u8],
  edit second: [u8],
  source: Frame,
  area: Crop,
  place: Place,
) fails BufferError | CropError | PlaceError {
  var no_third = List<u8>()
  @write_buffers(2, edit first, edit second, edit no_third, source, area, place)
}

// Like `write`, for a surface that was described by three planes.
pub fn Surface.write_three_planes(
  self,
  edit first: [u8],
  edit second: [u8],
  edit third: [u8],
  source: Frame,
  area: Crop,
  place: Place,
) fails BufferError | CropError | PlaceError {
  @write_buffers(3, edit first, edit second, edit third, source, area, place)
}

// The caller gave `count` buffers, and the rest are empty.
fn Surface.write_buffers(
  self,
  count: BufferCount,
  edit first: [u8],
  edit second: [u8],
  edit third: [u8],
  source: Frame,
  area: Crop,
  place: Place,
) fails BufferError | CropError | PlaceError {
  whole = @frame(Buffers(count, first, second, third))
  part = source.cropped(area)
  if place.refusal(area, @width, @height, @layout.sharing) is some(reason) { fail reason }

  window = Window(whole.cropped(place.covered_by(area)), count)
  window.write(:picture(part), edit first, edit second, edit third)
}

// Gives every pixel of a rectangle one brightness and color, and changes no other pixel. The
// rectangle has to be a valid crop of the surface.
pub fn Surface.fill(self, edit bytes: [u8], area: Crop, color: Pixel)
    fails BufferError | CropError {
  var no_second = List<u8>(), no_third = List<u8>()
  @fill_buffers(1, edit bytes, edit no_second, edit no_third, area, color)
}

// Like `fill`, for a surface that was described by two planes.
pub fn Surface.fill_two_planes(self, edit first: [u8], edit second: [u8], area: Crop, color: Pixel)
    fails BufferError | CropError {
  var no_third = List<u8>()
  @fill_buffers(2, edit first, edit second, edit no_third, area, color)
}

// Like `fill`, for a surface that was described by three planes.
pub fn Surface.fill_three_planes(
  self,
  edit first: [u8],
  edit second: [u8],
  edit third: [u8],
  area: Crop,
  color: Pixel,
) fails BufferError | CropError {
  @fill_buffers(3, edit first, edit second, edit third, area, color)
}

fn Surface.fill_buffers(
  self,
  count: BufferCount,
  edit first: [u8],
  edit second: [u8],
  edit third: [u8],
  area: Crop,
  color: Pixel,
) fails BufferError | CropError {
  whole = @frame(Buffers(count, first, second, third))
  window = Window(whole.cropped(area), count)
  window.write(:solid(color), edit first, edit second, edit third)
}
