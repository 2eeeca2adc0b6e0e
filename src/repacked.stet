// Chooses between a view and a copy, and says what either one promises.

import ./crop { Crop, CropError, is_valid }
import ./frame { Frame }
import ./job { too_large }
import ./owned { OwnedFrame }
import ./picture
import ./target { Target }

pub type Repacked = view(Frame) | copied(OwnedFrame)

// The result's picture, whichever way it was made.
pub fn Repacked.frame(self) -> Frame {
  match self {
    :view(view) => view
    :copied(copied) => copied.frame()
  }
}

// A copy takes the buffer, and a view leaves it.
pub fn convert_into(
  source: Frame,
  area: Crop,
  wanted: Target,
  mirrored: Bool,
  edit buffer: List<u8>,
) -> Repacked fails CropError {
  from source
  claim never panics except [too_large]
  claim succeeds == can_crop(source, area)
  claim if fails reason { refusal(source, area) == reason }
  claim if succeeds { is_converted(result, source, area, wanted, mirrored) }

  part = source.cropped(area)

  // A single column is its own mirror image.
  if (not mirrored or part.width == 1) and part.view_as(wanted) is some(view) {
    proof picture.view_is_repacked(view, part, source, area, mirrored)
    return :view(view)
  }

  copied = OwnedFrame(part, wanted, replace(edit buffer, []), mirrored)
  proof picture.copy_is_repacked(copied.frame(), part, source, area, mirrored)
  :copied(copied)
}

pub spec fn can_crop(source: Frame, area: Crop) -> Bool {
  is_valid(area, source.width, source.height, source.layout.sharing)
}

pub spec fn refusal(source: Frame, area: Crop) -> CropError? {
  area.refusal(source.width, source.height, source.layout.sharing)
}

// All that a conversion promises: the crop's pixels in the target's layout and spacing, as a view
// if one will do, and otherwise as a copy in which every byte is accounted for.
pub spec fn is_converted(
  repacked: Repacked,
  source: Frame,
  area: Crop,
  wanted: Target,
  mirrored: Bool,
) -> Bool {
  part = source.cropped(area) catch _ { return false }
  has_view = part.will_do_for(wanted) and (not mirrored or area.width == 1)
  repacked.frame().meets(wanted)
    and picture.is_repacked(repacked.frame(), source, area, mirrored)
    and match repacked {
      :view(view) => has_view and view.planes == part.planes_for(wanted.layout)
      :copied(copied) => not has_view and copied.is_copy_of(part, wanted, mirrored)
    }
}
