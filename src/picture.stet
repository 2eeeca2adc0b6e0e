// What picture a frame's bytes stand for. The claims about pixels are all stated in these terms,
// and none of this is compiled.

import ./crop { Crop }
import ./frame { Frame }
import ./layout { Layout }

internal spec type Color = u | v

internal spec fn brightness(frame: Frame, x: Int, y: Int) -> u8 {
  frame.planes[0].byte(brightness_at(frame.layout, x), y)
}

// One of the two colors of pixel (x, y), which it may share with its neighbors.
internal spec fn color(frame: Frame, which: Color, x: Int, y: Int) -> u8 {
  (layout, nth) = (frame.layout, position(frame.layout, which))
  at = color_at(layout, nth, sample_of(x, layout.sharing.across))
  frame.planes[color_plane(layout, nth)].byte(at, sample_of(y, layout.sharing.down))
}

// Which color sample a column or a row of pixels has, if each is `span` pixels long.
internal spec fn sample_of(pixel: Int, span: Int) -> Int {
  if span == 2 { pixel / 2 } else { pixel }
}

// Whether a color is the first in memory, 0, or the second, 1.
internal spec fn position(layout: Layout, which: Color) -> Int {
  if (which is :u) == (layout.order is :uv) { 0 } else { 1 }
}

// Where column x has its brightness, in a row of the first plane.
internal spec fn brightness_at(layout: Layout, x: Int) -> Int {
  match layout.weave {
    :planar | :semi_planar => x
    :brightness_first => 2 * x
    :color_first => 2 * x + 1
  }
}

internal spec fn color_plane(layout: Layout, nth: Int) -> Int {
  match layout.weave {
    :planar => 1 + nth
    :semi_planar => 1
    :brightness_first | :color_first => 0
  }
}

// Where a sample has its nth color, in a row of that color's plane.
internal spec fn color_at(layout: Layout, nth: Int, sample: Int) -> Int {
  match layout.weave {
    :planar => sample
    :semi_planar => 2 * sample + nth
    :brightness_first => 4 * sample + 2 * nth + 1
    :color_first => 4 * sample + 2 * nth
  }
}

// Whether `part` has the size of a crop of `whole`, and exactly its pixels.
internal spec fn shows(part: Frame, whole: Frame, crop: Crop) -> Bool {
  part.width == crop.width and part.height == crop.height and every y in 0..crop.height {
    every x in 0..crop.width {
      brightness(part, x, y) == brightness(whole, crop.x + x, crop.y + y)
        and color(part, :u, x, y) == color(whole, :u, crop.x + x, crop.y + y)
        and color(part, :v, x, y) == color(whole, :v, crop.x + x, crop.y + y)
    }
  }
}
