// Where on a surface a crop can be written.

must not panic

import ./crop { Crop, is_inside, is_valid, splits }
import ./layout { Sharing, Span }

// The pixel of a surface that gets a crop's top left pixel.
pub data Place { x: Int, y: Int }

// A write that would be accepted, from the same frame to the same surface.
pub data Offer { crop: Crop, place: Place }

pub type PlaceError = outside_surface | splits_surface_color(offer: Offer?)

PlaceError is Shown {
  fn text(self) -> Text {
    match self {
      :outside_surface => "the picture would reach outside the surface"
      :splits_surface_color(offered) => {
        problem = "the picture would split one of the surface's shared color samples"
        Offer { crop, place } = offered else return problem
        "{problem}; {crop.width}x{crop.height} of it can go at ({place.x}, {place.y})"
      }
    }
  }
}

// The rectangle of a surface that a crop covers from here.
internal fn Place.covered_by(self, crop: Crop) -> Crop { Crop { ..crop, x: @x, y: @y } }

// Why a surface of this size and sharing can't take a crop here, or none if it can.
internal fn Place.refusal(
  self,
  crop: Crop,
  width: Size,
  height: Size,
  sharing: Sharing,
) -> PlaceError? {
  require crop.width >= 1, crop.height >= 1

  spec covered = @covered_by(crop)

  claim (result is none) == is_valid(covered, width, height, sharing)
  claim (result is some(:outside_surface)) == not is_inside(covered, width, height)
  claim if result is some(:splits_surface_color(offered)) {
    @is_offer(offered, crop, width, height, sharing)
  }

  if @x < 0 or @y < 0 or crop.width > width - @x or crop.height > height - @y {
    return :outside_surface
  }

  offered = @offer(crop, width, height, sharing)
  if offered == Offer { crop, place: self } { none } else { :splits_surface_color(offered) }
}

// What can be written of a crop that's inside the surface, or none if no pixel would be left.
internal fn Place.offer(self, crop: Crop, width: Size, height: Size, sharing: Sharing) -> Offer? {
  require @x >= 0, 1 <= crop.width <= width - @x
  require @y >= 0, 1 <= crop.height <= height - @y
  claim @is_offer(result, crop, width, height, sharing)

  (x, columns) = settled(@x, crop.width, width, sharing.across)
  (y, rows) = settled(@y, crop.height, height, sharing.down)
  if columns == 0 or rows == 0 { return none }
  Offer { crop: Crop { ..crop, width: columns, height: rows }, place: Place { x, y } }
}

// Moves a run of pixels back to the start of a color sample, and then drops its last pixel if the
// end would split one.
fn settled(start: Size, count: Size, size: Size, span: Span) -> (Size, Size) {
  require count >= 1, start + count <= size

  corner = start - start % span
  (corner, if corner + count == size { count } else { count - count % span })
}

// Whether the place has moved to its sample's corner, and the crop has lost just a last column or
// row that would split a sample from there. What's left, if anything, splits none.
internal spec fn Place.is_offer(
  self,
  offered: Offer?,
  crop: Crop,
  width: Size,
  height: Size,
  sharing: Sharing,
) -> Bool {
  (x, y) = (@x / sharing.across * sharing.across, @y / sharing.down * sharing.down)
  columns = crop.width - if splits(x + crop.width, width, sharing.across) { 1 } else { 0 }
  rows = crop.height - if splits(y + crop.height, height, sharing.down) { 1 } else { 0 }
  (offered is none) == (columns == 0 or rows == 0)
    and if offered is some(offer) {
      (offer.place.x, offer.place.y, offer.crop.x, offer.crop.y) == (x, y, crop.x, crop.y)
        and (offer.crop.width, offer.crop.height) == (columns, rows)
        and is_valid(offer.place.covered_by(offer.crop), width, height, sharing)
    }
}
