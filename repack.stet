// Moves raw camera frames between packed and planar layouts of brightness and color.

pub module

import ./src/crop
import ./src/frame
import ./src/layout
import ./src/owned
import ./src/plane
import ./src/target

pub type Span = layout.Span

pub type Layout = layout.Layout
pub type Sharing = layout.Sharing
pub type Weave = layout.Weave
pub type ColorOrder = layout.ColorOrder

pub type Frame = frame.Frame
pub type FrameError = frame.FrameError
pub type OwnedFrame = owned.OwnedFrame
pub type Pixel = frame.Pixel
pub type Plane = plane.Plane
pub type PlaneBytes = frame.PlaneBytes

pub type Crop = crop.Crop
pub type CropError = crop.CropError

pub type Target = target.Target
pub type Spacing = target.Spacing
pub type Alignment = target.Alignment

pub type Repacked = view(Frame) | copied(OwnedFrame)

// The result's picture, whichever way it was made.
pub fn Repacked.frame(self) -> Frame {
  match self {
    :view(view) => view
    :copied(copied) => copied.frame()
  }
}

// Gives part of a frame in the target's layout: as a view of the same bytes if that will do, and
// otherwise as a copy. To keep every pixel, pass `source.whole()`.
pub fn convert(source: Frame, area: Crop, wanted: Target) -> Repacked fails CropError {
  part = source.cropped(area)
  if part.view_as(wanted) is some(view) { return :view(view) }
  :copied(OwnedFrame(part, wanted))
}

// Converts a stream of frames, and makes all of its copies in one buffer.
pub type Repacker { wanted: Target, buffer: List<u8> }

pub fn Repacker.new(wanted: Target) -> Repacker { Repacker { wanted, buffer: [] } }

// Like `convert`, but lends the result to `use`, since the next frame will overwrite it.
pub fn Repacker.convert<R: Owned, E>(
  edit self,
  source: Frame,
  area: Crop,
  use: fn(Frame) -> R fails E,
) -> R fails CropError | E {
  part = source.cropped(area)
  if part.view_as(@wanted) is some(view) { return use(view) }

  copied = OwnedFrame(part, @wanted, replace(edit @buffer, []))
  answer = use(copied.frame())
  @buffer = copied.into_bytes()
  answer
}
