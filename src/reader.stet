// Reads a strip of a frame's pixels, with the color at the size and in the order that another
// layout has it.
//
// A source's color samples are `span` pixels wide. `step`, `a` and `b` say where they are in a row,
// as in resample.stet, so `step` is 1 for a planar source, 2 for semi-planar and 4 for packed.

import ./frame { Frame }
import ./layout { Layout }
import ./plane { Plane }
import ./resample { Scale, is_group, resample }
import ./shuffle

// How far below a strip its source is prefetched. A crop's rows are too far apart for the processor
// to see them coming.
const rows_ahead = 4

// `first` and `second` have the target's two colors. They're the same plane unless `step` is 1.
internal type Reader<step, a, b, span> {
  brightness: Plane,
  first: Plane,
  second: Plane,
  color_shift: Int where 0 <= it <= 1,  // This turns a row of pixels into its row of color.
}

internal inline fn Reader.new(source: Frame, target: Layout) -> Reader<step, a, b, span> {
  (first, second) = match step {
    1 => if source.layout.order == target.order { (1, 2) } else { (2, 1) }
    2 => (1, 1)
    else => (0, 0)
  }

  Reader {
    brightness: source.planes[0],
    first: source.planes[first],
    second: source.planes[second],
    color_shift: source.layout.sharing.down - 1,
  }
}

// One row of one plane, and how many bytes it is from there to the row that's prefetched.
data Line { bytes: [u8], ahead: Int }

// One row of pixels.
internal type Row<step, a, b, span> { brightness: Line, first: Line, second: Line }

// The first `width` pixels of row y. Cutting each line to that size here saves a guard per strip.
internal inline fn Reader.row(self, y: Size, width: Size) -> Row<step, a, b, span> {
  color_size = step * ((width + span - 1) / span)
  brightness = line(@brightness, y, 0, if step == 4 { color_size } else { width })
  first = if step == 4 { brightness } else { line(@first, y, @color_shift, color_size) }
  second = if step == 1 { line(@second, y, @color_shift, color_size) } else { first }
  Row { brightness, first, second }
}

inline fn line(plane: Plane, y: Size, shift: Int, size: Size) -> Line {
  Line { bytes: plane.row(y >> shift)[..size], ahead: (rows_ahead >> shift) * plane.stride }
}

// Starts to fetch the brightness that's a few rows below `count` pixels.
internal inline fn Row.prefetch_brightness(self, x: Size, count: Size) {
  size = if step == 4 { 2 } else { 1 }
  prefetch(@brightness.bytes, size * x + @brightness.ahead, size * count)
}

// The same for their color, if it isn't packed with the brightness.
internal inline fn Row.prefetch_color(self, x: Size, count: Size) {
  (at, size) = (x / span * step, (count + span - 1) / span * step)
  if step < 4 { prefetch(@first.bytes, at + @first.ahead, size) }
  if step < 2 { prefetch(@second.bytes, at + @second.ahead, size) }
}

// This is only a hint, so the bytes may be past the end of `row`.
internal inline fn prefetch(row: [u8], at: Int, size: Size) {
  for cache_line in 0..(size + 63) / 64 { row.prefetch(at + 64 * cache_line) }
}

// Fills `out` with the brightness of the pixels from x on.
internal inline fn Row.read_brightness(self, x: Size, edit out: [u8]) {
  if step == 4 {
    shuffle.every_other<1 - a % 2>(@brightness.bytes[2 * x..2 * (x + out.size)], edit out)
  } else {
    shuffle.move(@brightness.bytes[x..x + out.size], edit out)
  }
}

// The color of a strip, which becomes at most `most` samples. Each pair is a top and a bottom row.
internal type Colors<step, a, b, most> { scale: Scale, first: ([u8], [u8]), second: ([u8], [u8]) }

// The color of `count` pixels from x on. `below` is the row that it's averaged with, if any, and
// otherwise it's this row again.
internal inline fn Row.colors<step, a, b, span, most>(
  self,
  below: Row<step, a, b, span>,
  scale: Scale,
  x: Size,
  count: Size,
) -> Colors<step, a, b, most> {
  start = x / span * step
  end = start + (count + span - 1) / span * step
  Colors {
    scale,
    first: (@first.bytes[start..end], below.first.bytes[start..end]),
    second: (@second.bytes[start..end], below.second.bytes[start..end]),
  }
}

// Writes the two colors alternating.
internal inline fn Colors.read_pairs(self, edit pairs: [u8]) {
  require is_group(step, a, b)

  if step == 1 {
    count = pairs.size / 2
    var first = [u8(0); most], second = [u8(0); most]
    @read_planes(edit first[..count], edit second[..count])
    shuffle.weave(first[..count], second[..count], edit pairs)
  } else {
    resample<step, a, b>(@scale, @first.0, @first.1, edit pairs)
  }
}

// Writes the two colors apart.
internal inline fn Colors.read_apart(self, edit first: [u8], edit second: [u8]) {
  require is_group(step, a, b)

  if step == 1 {
    @read_planes(edit first, edit second)
  } else {
    var pairs = [u8(0); 2 * most]
    resample<step, a, b>(@scale, @first.0, @first.1, edit pairs[..2 * first.size])
    shuffle.split(pairs[..2 * first.size], edit first, edit second)
  }
}

inline fn Colors.read_planes(self, edit first: [u8], edit second: [u8]) {
  resample<1, 0, 0>(@scale, @first.0, @first.1, edit first)
  resample<1, 0, 0>(@scale, @second.0, @second.1, edit second)
}
