// Moves raw camera frames between packed and planar layouts of brightness and color.

pub module

import ./src/crop
import ./src/frame
import ./src/layout
import ./src/owned
import ./src/plane
import ./src/target

pub type Span = layout.Span

pub type Layout = layout.Layout
pub type Sharing = layout.Sharing
pub type Weave = layout.Weave
pub type ColorOrder = layout.ColorOrder

pub type Frame = frame.Frame
pub type FrameError = frame.FrameError
pub type OwnedFrame = owned.OwnedFrame
pub type Pixel = frame.Pixel
pub type Plane = plane.Plane
pub type PlaneBytes = frame.PlaneBytes

pub type Crop = crop.Crop
pub type CropError = crop.CropError

pub type Target = target.Target
pub type Spacing = target.Spacing
pub type Alignment = target.Alignment
