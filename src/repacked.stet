// Chooses between a view and a copy, and says what either one promises.

import ./blending { blends, is_unblended, refuse_blending, unblended }
import ./crop { Crop, CropError }
import ./frame { Frame }
import ./job { too_large }
import ./owned { OwnedFrame }
import ./proof_only/picture
import ./target { Target }

pub type Repacked = view(Frame) | copied(OwnedFrame)

// The result's picture, whichever way it was made.
pub fn Repacked.frame(self) -> Frame {
  match self {
    :view(view) => view
    :copied(copied) => copied.frame()
  }
}

// A copy takes the buffer, and a view leaves it.
pub fn convert_into(
  source: Frame,
  area: Crop,
  wanted: Target,
  mirrored: Bool,
  edit buffer: List<u8>,
) -> Repacked fails CropError {
  from source
  claim never panics except [too_large]
  claim succeeds == can_convert(source, area, wanted, mirrored)
  claim if fails reason { is_refusal(reason, source, area, wanted, mirrored) }
  claim if succeeds { is_converted(result, source, area, wanted, mirrored) }

  part = source.cropped(area) catch :splits_color(nearest) {
    fail :splits_color(unblended(source, nearest, wanted.layout, mirrored))
  }

  refuse_blending(source, area, wanted.layout, mirrored)

  // A single column is its own mirror image.
  if (not mirrored or part.width == 1) and part.view_as(wanted) is some(view) {
    proof picture.view_is_repacked(view, part, source, area, mirrored)
    return :view(view)
  }

  copied = OwnedFrame.copy_of(part, wanted, replace(edit buffer, []), mirrored)
  proof picture.copy_is_repacked(copied.frame(), part, source, area, mirrored)
  :copied(copied)
}

internal spec fn refusal(source: Frame, area: Crop) -> CropError? {
  area.refusal(source.width, source.height, source.layout.sharing)
}

pub spec fn can_convert(source: Frame, area: Crop, wanted: Target, mirrored: Bool) -> Bool {
  source.can_crop(area) and not blends(source, area.width, wanted.layout, mirrored)
}

// Whether this is why a crop can't be converted. Any offer is one that's accepted. It's the nearest
// crop that the frame allows, without its last column if a mirror would blend it.
pub spec fn is_refusal(
  reason: CropError,
  source: Frame,
  area: Crop,
  wanted: Target,
  mirrored: Bool,
) -> Bool {
  nearest = match refusal(source, area) {
    none => area
    some(:splits_color(wider)) => wider
    some(other) => return reason == other
  }

  not can_convert(source, area, wanted, mirrored)
    and reason is :splits_color(offer)
    and is_unblended(offer, source, nearest, wanted.layout, mirrored)
    and can_convert(source, offer, wanted, mirrored)
}

// All that a conversion promises: the crop's pixels in the target's layout and spacing, as a view
// if one will do, and otherwise as a copy in which every byte is accounted for.
pub spec fn is_converted(
  repacked: Repacked,
  source: Frame,
  area: Crop,
  wanted: Target,
  mirrored: Bool,
) -> Bool {
  part = source.cropped(area) catch _ { return false }
  has_view = part.will_do_for(wanted) and (not mirrored or area.width == 1)
  repacked.frame().meets(wanted)
    and picture.is_repacked(repacked.frame(), source, area, mirrored)
    and match repacked {
      :view(view) => has_view and view.planes == part.planes_for(wanted.layout)
      :copied(copied) => not has_view and copied.is_copy_of(part, wanted, mirrored)
    }
}
