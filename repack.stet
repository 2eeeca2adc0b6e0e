// Moves raw camera frames between packed and planar layouts of brightness and color.

pub module

import ./src/crop
import ./src/frame
import ./src/job
import ./src/layout
import ./src/owned
import ./src/place
import ./src/plane
import ./src/repacked { can_convert, convert_into, is_converted, is_refusal }
import ./src/surface
import ./src/target

pub type Span = layout.Span

pub type Layout = layout.Layout
pub type Sharing = layout.Sharing
pub type Weave = layout.Weave
pub type ColorOrder = layout.ColorOrder

pub type Frame = frame.Frame
pub type FrameError = frame.FrameError
pub type OwnedFrame = owned.OwnedFrame
pub type Pixel = frame.Pixel
pub type Plane = plane.Plane
pub type PlaneBytes = frame.PlaneBytes

pub type Crop = crop.Crop
pub type CropError = crop.CropError

pub type Target = target.Target
pub type Spacing = target.Spacing
pub type Alignment = target.Alignment

pub type Repacked = repacked.Repacked

pub type Surface = surface.Surface
pub type BufferError = surface.BufferError
pub type Place = place.Place
pub type PlaceError = place.PlaceError
pub type Offer = place.Offer

// Gives part of a frame in the target's layout: as a view of the same bytes if that will do, and
// otherwise as a copy. To keep every pixel, pass `source.whole()`. If `mirrored`, the crop is cut
// first, and then its left and right are exchanged. A mirror refuses an odd width of 3 or more if
// both layouts share color across.
pub fn convert(source: Frame, area: Crop, wanted: Target, mirrored: Bool = false) -> Repacked
    fails CropError {
  claim never panics except [job.too_large]
  claim succeeds == can_convert(source, area, wanted, mirrored)
  claim if fails reason { is_refusal(reason, source, area, wanted, mirrored) }
  claim if succeeds { is_converted(result, source, area, wanted, mirrored) }

  var no_buffer = List<u8>()
  convert_into(source, area, wanted, mirrored, edit no_buffer)
}

// Converts a stream of frames, and makes all of its copies in one buffer.
pub type Repacker { wanted: Target, mirrored: Bool, buffer: List<u8> }

// If `mirrored`, every picture that it makes has left and right exchanged.
pub fn Repacker.new(wanted: Target, mirrored: Bool = false) -> Repacker {
  claim result.wanted == wanted, result.mirrored == mirrored

  Repacker { wanted, mirrored, buffer: [] }
}

// Like `convert`, but lends the result to `use`, since the next frame will overwrite it.
pub fn Repacker.convert<R: Owned, E>(
  edit self,
  source: Frame,
  area: Crop,
  use: fn(Frame) -> R fails E,
) -> R fails CropError | E {
  spec is_accepted = can_convert(source, area, old @wanted, old @mirrored)

  claim @wanted == old @wanted, @mirrored == old @mirrored
  claim if not is_accepted { fails CropError }
  claim if fails CropError(reason) { is_refusal(reason, source, area, old @wanted, old @mirrored) }
  claim lend.calls.size == if is_accepted { 1 } else { 0 }
  claim before lend(lent, _) { is_converted(lent, source, area, old @wanted, old @mirrored) }

  made = convert_into(source, area, @wanted, @mirrored, edit @buffer)
  answer = lend(made, use) catch failure {
    @keep_buffer(made)
    fail failure
  }

  @keep_buffer(made)
  answer
}

// A copy has taken the buffer, so it has to give it back.
fn Repacker.keep_buffer(edit self, take made: Repacked) {
  if take made is :copied(copied) { @buffer = copied.into_bytes() }
}

// A claim can't name the calls of a closure, so `use` is only called from here.
fn lend<R: Owned, E>(made: Repacked, use: fn(Frame) -> R fails E) -> R fails E { use(made.frame()) }
