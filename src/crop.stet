// Which rectangles can be cut out of a frame.

must not panic

import ./layout { Sharing, Span }

// A rectangle of pixels. x and y are its top left corner.
pub data Crop { x: Int, y: Int, width: Int, height: Int }

pub type CropError = empty | outside_frame | splits_color(nearest: Crop)

CropError is Shown {
  fn text(self) -> Text {
    match self {
      :empty => "a crop's width and height must be at least 1"
      :outside_frame => "the crop reaches outside the frame"
      :splits_color(Crop { x, y, width, height }) => {
        "the crop splits a shared color sample; the nearest valid one is {width}x{height} at ({x}, {y})"
      }
    }
  }
}

// Why a frame of this size and sharing can't be cropped so, or none if it can.
internal fn Crop.refusal(self, width: Size, height: Size, sharing: Sharing) -> CropError? {
  // This follows from the next claim, but is short enough to remove a caller's guards.
  claim if result is none {
    0 <= @x < @x + @width <= width and 0 <= @y < @y + @height <= height
  }

  claim (result is none) == is_valid(self, width, height, sharing)
  claim (result is some(:splits_color(_)))
    == (is_inside(self, width, height) and not is_valid(self, width, height, sharing))
  claim if result is some(:splits_color(offer)) {
    is_valid(offer, width, height, sharing) and holds(offer, self)
  }

  // No valid crop has an edge that's nearer to the one that was asked for.
  claim if result is some(:splits_color(offer)) {
    every other: Crop {
      if is_valid(other, width, height, sharing) { is_as_near(offer, other, self) }
    }
  }

  if @width < 1 or @height < 1 { return :empty }
  if @x < 0 or @y < 0 or @width > width - @x or @height > height - @y { return :outside_frame }

  (left, right) = widened(@x, @x + @width, width, sharing.across)
  (top, bottom) = widened(@y, @y + @height, height, sharing.down)
  nearest = Crop { x: left, y: top, width: right - left, height: bottom - top }
  if nearest == self { none } else { :splits_color(nearest) }
}

// Moves each end of a range of pixels outward to the edge of its color sample.
fn widened(start: Size, end: Size, size: Size, span: Span) -> (Size, Size) {
  require start < end <= size

  (start - start % span, min(end + end % span, size))
}

internal spec fn is_inside(crop: Crop, width: Int, height: Int) -> Bool {
  0 <= crop.x < crop.x + crop.width <= width and 0 <= crop.y < crop.y + crop.height <= height
}

// Whether a cut just before pixel `at` would part it from a neighbor that has the same sample.
internal spec fn splits(at: Int, size: Int, span: Int) -> Bool {
  0 < at < size and (at - 1) / span == at / span
}

internal spec fn is_valid(crop: Crop, width: Int, height: Int, sharing: Sharing) -> Bool {
  is_inside(crop, width, height)
    and not splits(crop.x, width, sharing.across)
    and not splits(crop.x + crop.width, width, sharing.across)
    and not splits(crop.y, height, sharing.down)
    and not splits(crop.y + crop.height, height, sharing.down)
}

spec fn holds(outer: Crop, inner: Crop) -> Bool {
  outer.x <= inner.x
    and inner.x + inner.width <= outer.x + outer.width
    and outer.y <= inner.y
    and inner.y + inner.height <= outer.y + outer.height
}

spec fn is_as_near(offer: Crop, other: Crop, asked: Crop) -> Bool {
  is_as_close(offer.x, other.x, asked.x)
    and is_as_close(offer.y, other.y, asked.y)
    and is_as_close(offer.x + offer.width, other.x + other.width, asked.x + asked.width)
    and is_as_close(offer.y + offer.height, other.y + other.height, asked.y + asked.height)
}

spec fn is_as_close(edge: Int, other: Int, asked: Int) -> Bool {
  (edge - asked).abs() <= (other - asked).abs()
}
