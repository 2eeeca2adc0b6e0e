// The harm that a mirror must never do. These follow from what every conversion and write
// promises, and are worded without `column_of`. None of this is compiled.

part of picture

// No pixel is lost, doubled or off by a column: each is as far from the right edge as it was from
// the crop's left.
pub proof fn mirror_exchanges_the_sides(frame: Frame, source: Frame, crop: Crop) {
  require is_repacked(frame, source, crop, true)
  claim every y in 0..crop.height {
    every x in 0..crop.width {
      brightness(frame, frame.width - 1 - x, y) == brightness(source, crop.x + x, crop.y + y)
    }
  }
}

// Nothing outside the crop tints a pixel, even where the target averages colors. Each pixel's color
// stays in any range that holds all of the crop's.
pub proof fn mirror_adds_no_color(
  frame: Frame,
  source: Frame,
  crop: Crop,
  which: Color,
  low: u8,
  high: u8,
) {
  require is_repacked(frame, source, crop, true)
  require every y in crop.y..crop.y + crop.height {
    every x in crop.x..crop.x + crop.width { low <= color(source, which, x, y) <= high }
  }

  claim every y in 0..frame.height {
    every x in 0..frame.width { low <= color(frame, which, x, y) <= high }
  }
}

// A mirror loses nothing, so long as the layouts share color alike.
pub proof fn two_mirrors_give_the_crop_back(twice: Frame, once: Frame, source: Frame, crop: Crop) {
  require is_repacked(once, source, crop, true), is_repacked(twice, once, once.whole(), true)
  require twice.layout.sharing == once.layout.sharing == source.layout.sharing
  claim shows(twice, source, crop)
}
