// The one thing that a mirror refuses, and what's offered instead.
//
// A target's color samples start at the result's left edge. Three pixels colored A A B are mirrored
// to B A A, so a target that shares color across would blend B with A. Such a crop is refused, and
// is offered without its last column.

import ./crop { Crop, CropError, is_inside, splits }
import ./frame { Frame }
import ./layout { Layout }
import ./place { Place, PlaceError }

// Whether a picture of this many of a frame's columns has to be refused, to keep its colors apart.
internal inline fn blends(source: Frame, width: Int, target: Layout, mirrored: Bool) -> Bool {
  // It's so just when two neighbors would share a sample, and didn't in the source.
  claim result
    == (mirrored and source.layout.sharing.across == 2 and any x in 1..width {
      splits(x, width, target.sharing.across)
        and not splits(width - x, width, source.layout.sharing.across)
    })

  mirrored
    and source.layout.sharing.across == 2
    and target.sharing.across == 2
    and width >= 3
    and width % 2 == 1
}

// What to offer for a crop that the frame allows. It loses its last column if it would blend.
internal fn unblended(source: Frame, area: Crop, target: Layout, mirrored: Bool) -> Crop {
  claim if source.can_crop(area) { is_unblended(result, source, area, target, mirrored) }

  if blends(source, area.width, target, mirrored) {
    Crop { ..area, width: area.width - 1 }
  } else {
    area
  }
}

// Refuses a conversion or a kept copy that would blend. The frame has to allow the crop.
internal inline fn refuse_blending(source: Frame, area: Crop, target: Layout, mirrored: Bool)
    fails CropError {
  if blends(source, area.width, target, mirrored) {
    fail :splits_color(unblended(source, area, target, mirrored))
  }
}

// Why a surface of this layout and size can't take a crop at a place, or none if it can. A write
// that would blend is refused as a place, so that one offer can mend its width and its place.
internal fn write_refusal(
  source: Frame,
  area: Crop,
  place: Place,
  target: Layout,
  width: Size,
  height: Size,
  mirrored: Bool,
) -> PlaceError? {
  require area.width >= 1, area.height >= 1

  spec is_blended = blends(source, area.width, target, mirrored)
    and is_inside(place.covered_by(area), width, height)

  claim if not is_blended { result == place.refusal(area, width, height, target.sharing) }
  claim if is_blended {
    result is some(:splits_surface_color(offered))
      and place.is_offer(
        offered,
        Crop { ..area, width: area.width - 1 },
        width,
        height,
        target.sharing,
      )
  }

  reason = place.refusal(area, width, height, target.sharing)
  if reason is some(:outside_surface) or not blends(source, area.width, target, mirrored) {
    return reason
  }

  narrower = unblended(source, area, target, mirrored)
  :splits_surface_color(place.offer(narrower, width, height, target.sharing))
}

// Whether `offer` is a crop without the column that would blend, if any, and is one that's
// accepted.
internal spec fn is_unblended(
  offer: Crop,
  source: Frame,
  area: Crop,
  target: Layout,
  mirrored: Bool,
) -> Bool {
  dropped = if blends(source, area.width, target, mirrored) { 1 } else { 0 }
  (offer.x, offer.y, offer.height) == (area.x, area.y, area.height)
    and offer.width == area.width - dropped
    and source.can_crop(offer)
    and not blends(source, offer.width, target, mirrored)
}
