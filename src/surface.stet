// A picture in memory that a caller owns, and that this package writes parts of.
//
// What a write or a fill promises is said once, by `Write` and `Fill` in surface_rules.stet. Each
// call here only claims that it keeps those promises, in each of the ways that it can end.

part proof_only/surface_rules

import ./blending { blends, write_refusal }
import ./buffers { BufferCount, Buffers }
import ./crop { Crop, CropError, is_valid }
import ./frame { Frame, FrameError, Pixel, PlaneBytes, describes, planes_describe }
import ./layout { Layout }
import ./place { Place, PlaceError }
import ./proof_only/painted
import ./proof_only/picture
import ./repacked
import ./strides { described_start, described_stride }
import ./window { Paint, Window, other_bytes_are_kept, paint_is_shown, window_fits }

// This only describes the memory. Each call that writes is lent the buffers, so one surface can
// serve a whole ring of them.
pub type Surface {
  pub readonly layout: Layout,
  pub readonly width: Size,
  pub readonly height: Size,
  description: Description,
}
  claim @width >= 1, @height >= 1

// How the caller described the memory: as one buffer, perhaps with a stride, or plane by plane.
type Description = one_buffer(stride: Int?) | each_plane(List<DescribedPlane>)

// A plane's stride, and the size of the buffer that described it.
data DescribedPlane { stride: Int, size: Size }

// Why the buffers that a write or a fill was given can't be the surface's. If one plane's buffer is
// too long, the misfit is a `wrong_size` with the sizes that it may have.
pub type BufferError = wrong_buffer_count(expected: Int) | misfit(FrameError)

BufferError is Shown {
  fn text(self) -> Text {
    match self {
      :wrong_buffer_count(expected) => "that surface has {expected.with_noun("buffer", "buffers")}"
      :misfit(reason) => "those buffers don't fit the surface: {reason}"
    }
  }
}

// A surface whose planes follow each other in one buffer. It's described as for `Frame.new`.
pub fn Surface.new(
  bytes: [u8],
  layout: Layout,
  width: Int,
  height: Int,
  stride: Int? = none,
) -> Surface fails FrameError {
  claim never panics
  claim succeeds == describes(bytes.size, layout, width, height, stride)
  claim if succeeds {
    result.has_shape(layout, width, height)
      and result.description == :one_buffer(stride)
      and result.fits(Buffers(1, bytes))
  }

  whole = Frame(bytes, layout, width, height, stride)
  Surface { layout, width: whole.width, height: whole.height, description: :one_buffer(stride) }
}

// A surface with a buffer and a stride for each plane. It's described as for `Frame.from_planes`.
pub fn Surface.from_planes(given: [PlaneBytes], layout: Layout, width: Int, height: Int) -> Surface
    fails FrameError {
  claim never panics
  claim succeeds == planes_describe(given, layout, width, height)
  claim if succeeds {
    result.has_shape(layout, width, height)
      and result.description is :each_plane(kept)
      and kept.size == given.size
      and every index, each in given {
        kept[index].stride == each.stride and kept[index].size == each.bytes.size
      }
  }

  whole = Frame.from_planes(given, layout, width, height)
  described = given.map(plane => DescribedPlane { stride: plane.stride, size: plane.bytes.size })
  Surface { layout, width: whole.width, height: whole.height, description: :each_plane(described) }
}

// The picture that these buffers hold, if they meet the surface's description.
fn Surface.frame(self, buffers: Buffers) -> Frame fails BufferError {
  from buffers
  claim never panics
  claim succeeds == @fits(buffers)
  claim if succeeds { @is_read_by(result, buffers) }

  expected = if @description is :each_plane(described) { described.size } else { 1 }
  if buffers.count != expected { fail :wrong_buffer_count(expected) }

  match @description {
    :one_buffer(stride) => Frame(buffers.first, @layout, @width, @height, stride) catch reason {
      fail :misfit(reason)
    }
    :each_plane(described) => {
      given = List.filled_by(expected, i => PlaneBytes {
        bytes: buffers.nth(i),
        stride: described[i].stride,
      })

      whole = Frame.from_planes(given, @layout, @width, @height) catch reason {
        fail :misfit(reason)
      }

      // A longer buffer probably has a wider stride, so rows would be written into its padding.
      for index, plane in whole.planes {
        most = max(described[index].size, plane.stride * plane.row_count)
        if buffers.nth(index).size > most {
          fail :misfit(:wrong_size(plane.strided_bytes().size, most))
        }
      }

      whole
    }
  }
}

// Writes part of a frame with its top left pixel at `place`, and changes no other pixel. To write
// every pixel, pass `source.whole()`. If `mirrored`, the crop covers the same rectangle, with its
// left and right exchanged. A mirror refuses an odd width of 3 or more if both layouts share color
// across.
pub fn Surface.write(
  self,
  edit bytes: [u8],
  source: Frame,
  area: Crop,
  place: Place,
  mirrored: Bool = false,
) fails BufferError | CropError | PlaceError {
  spec before = Buffers(1, old bytes)
  spec call = Write { surface: self, before, source, area, place, mirrored }

  claim never panics
  claim if succeeds { call.is_done(Buffers(1, bytes)) }
  claim if fails BufferError(_) { call.refuses_buffers(Buffers(1, bytes)) }
  claim if fails CropError(why) { call.refuses_crop(why, Buffers(1, bytes)) }
  claim if fails PlaceError(why) { call.refuses_place(why, Buffers(1, bytes)) }

  var no_second = List<u8>(), no_third = List<u8>()
  @write_buffers(1, edit bytes, edit no_second, edit no_third, source, area, place, mirrored)
}

// Like `write`, for a surface that was described by two planes.
pub fn Surface.write_two_planes(
  self,
  edit first: [u8],
  edit second: [u8],
  source: Frame,
  area: Crop,
  place: Place,
  mirrored: Bool = false,
) fails BufferError | CropError | PlaceError {
  spec before = Buffers(2, old first, old second)
  spec call = Write { surface: self, before, source, area, place, mirrored }

  claim never panics
  claim if succeeds { call.is_done(Buffers(2, first, second)) }
  claim if fails BufferError(_) { call.refuses_buffers(Buffers(2, first, second)) }
  claim if fails CropError(why) { call.refuses_crop(why, Buffers(2, first, second)) }
  claim if fails PlaceError(why) { call.refuses_place(why, Buffers(2, first, second)) }

  var no_third = List<u8>()
  @write_buffers(2, edit first, edit second, edit no_third, source, area, place, mirrored)
}

// Like `write`, for a surface that was described by three planes.
pub fn Surface.write_three_planes(
  self,
  edit first: [u8],
  edit second: [u8],
  edit third: [u8],
  source: Frame,
  area: Crop,
  place: Place,
  mirrored: Bool = false,
) fails BufferError | CropError | PlaceError {
  spec before = Buffers(3, old first, old second, old third)
  spec call = Write { surface: self, before, source, area, place, mirrored }

  claim never panics
  claim if succeeds { call.is_done(Buffers(3, first, second, third)) }
  claim if fails BufferError(_) { call.refuses_buffers(Buffers(3, first, second, third)) }
  claim if fails CropError(why) { call.refuses_crop(why, Buffers(3, first, second, third)) }
  claim if fails PlaceError(why) { call.refuses_place(why, Buffers(3, first, second, third)) }

  @write_buffers(3, edit first, edit second, edit third, source, area, place, mirrored)
}

// The caller gave `count` buffers, and the rest are empty.
fn Surface.write_buffers(
  self,
  count: BufferCount,
  edit first: [u8],
  edit second: [u8],
  edit third: [u8],
  source: Frame,
  area: Crop,
  place: Place,
  mirrored: Bool,
) fails BufferError | CropError | PlaceError {
  spec before = Buffers(count, old first, old second, old third)
  spec call = Write { surface: self, before, source, area, place, mirrored }

  proved require before.has_no_extras()
  claim never panics
  claim if succeeds { call.is_done(Buffers(count, first, second, third)) }
  claim if fails BufferError(_) { call.refuses_buffers(Buffers(count, first, second, third)) }
  claim if fails CropError(why) { call.refuses_crop(why, Buffers(count, first, second, third)) }
  claim if fails PlaceError(why) {
    call.refuses_place(why, Buffers(count, first, second, third))
  }

  whole = @frame(Buffers(count, first, second, third))
  part = source.cropped(area)
  if write_refusal(source, area, place, @layout, @width, @height, mirrored) is some(reason) {
    fail reason
  }

  covered = place.covered_by(area)
  window = Window(whole.cropped(covered), count)
  proof surface_has_window(self, window, before, covered)
  spec written = part
  window.write(:picture(part, mirrored), edit first, edit second, edit third)
  proof crop_is_written(call, window, Buffers(count, first, second, third), written)
}

// Gives every pixel of a rectangle one brightness and color, and changes no other pixel. The
// rectangle has to be a valid crop of the surface.
pub fn Surface.fill(self, edit bytes: [u8], area: Crop, color: Pixel)
    fails BufferError | CropError {
  spec before = Buffers(1, old bytes)
  spec call = Fill { surface: self, before, area, color }

  claim never panics
  claim if succeeds { call.is_done(Buffers(1, bytes)) }
  claim if fails BufferError(_) { call.refuses_buffers(Buffers(1, bytes)) }
  claim if fails CropError(why) { call.refuses_crop(why, Buffers(1, bytes)) }

  var no_second = List<u8>(), no_third = List<u8>()
  @fill_buffers(1, edit bytes, edit no_second, edit no_third, area, color)
}

// Like `fill`, for a surface that was described by two planes.
pub fn Surface.fill_two_planes(self, edit first: [u8], edit second: [u8], area: Crop, color: Pixel)
    fails BufferError | CropError {
  spec before = Buffers(2, old first, old second)
  spec call = Fill { surface: self, before, area, color }

  claim never panics
  claim if succeeds { call.is_done(Buffers(2, first, second)) }
  claim if fails BufferError(_) { call.refuses_buffers(Buffers(2, first, second)) }
  claim if fails CropError(why) { call.refuses_crop(why, Buffers(2, first, second)) }

  var no_third = List<u8>()
  @fill_buffers(2, edit first, edit second, edit no_third, area, color)
}

// Like `fill`, for a surface that was described by three planes.
pub fn Surface.fill_three_planes(
  self,
  edit first: [u8],
  edit second: [u8],
  edit third: [u8],
  area: Crop,
  color: Pixel,
) fails BufferError | CropError {
  spec before = Buffers(3, old first, old second, old third)
  spec call = Fill { surface: self, before, area, color }

  claim never panics
  claim if succeeds { call.is_done(Buffers(3, first, second, third)) }
  claim if fails BufferError(_) { call.refuses_buffers(Buffers(3, first, second, third)) }
  claim if fails CropError(why) { call.refuses_crop(why, Buffers(3, first, second, third)) }

  @fill_buffers(3, edit first, edit second, edit third, area, color)
}

fn Surface.fill_buffers(
  self,
  count: BufferCount,
  edit first: [u8],
  edit second: [u8],
  edit third: [u8],
  area: Crop,
  color: Pixel,
) fails BufferError | CropError {
  spec before = Buffers(count, old first, old second, old third)
  spec call = Fill { surface: self, before, area, color }

  proved require before.has_no_extras()
  claim never panics
  claim if succeeds { call.is_done(Buffers(count, first, second, third)) }
  claim if fails BufferError(_) { call.refuses_buffers(Buffers(count, first, second, third)) }
  claim if fails CropError(why) { call.refuses_crop(why, Buffers(count, first, second, third)) }

  whole = @frame(Buffers(count, first, second, third))
  window = Window(whole.cropped(area), count)
  proof surface_has_window(self, window, before, area)
  window.write(:solid(color), edit first, edit second, edit third)
  proof area_is_painted(
    self,
    window,
    before,
    Buffers(count, first, second, third),
    area,
    :solid(color),
  )
}
