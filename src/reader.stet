// Reads a strip of a frame's pixels, with the color at the size and in the order that another
// layout has it.
//
// A source's color samples are `span` pixels wide. `step`, `a` and `b` say where they are in a row,
// as in resample.stet, so `step` is 1 for a planar source, 2 for semi-planar and 4 for packed.
//
// A strip's columns are the copy's. For a mirror, it's read from the other end of the source's row,
// resampled as it lies there, and then reversed.

import ./job { Job }
import ./plane { Plane }
import ./proof_only/picture { nth_color, sample_of }
import ./resample { Scale, is_group, resample, resampled, suits }
import ./shuffle

internal type StripWidth = Int where 1 <= it <= 64

// How far below a strip its source is prefetched. A crop's rows are too far apart for the processor
// to see them coming.
const rows_ahead = 4

// Whether the sizes describe a job's source, with its colors in the target's order.
internal inline fn is_source<step, a, b, span>(job: Job) -> Bool {
  source = job.source.layout
  (first, second) = if source.order == job.layout.order { (a, b) } else { (b, a) }
  span == source.sharing.across and match source.weave {
    :planar => step == 1 and first == 0 and second == 0
    :semi_planar => step == 2 and first == 0 and second == 1
    :brightness_first => step == 4 and first == 1 and second == 3
    :color_first => step == 4 and first == 0 and second == 2
  }
}

// `first` and `second` have the target's two colors. They're the same plane unless `step` is 1.
internal type Reader<step, a, b, span> {
  brightness: Plane,
  first: Plane,
  second: Plane,
  width: Size,
  color_shift: Int where 0 <= it <= 1,  // This turns a row of pixels into its row of color.
  mirrored: Bool,
  pub readonly job: ProofOnly<Job>,
}
  claim @has_planes()

spec fn Reader.has_planes(self) -> Bool {
  opaque

  (source, layout) = (@job.source, @job.source.layout)
  is_source<step, a, b, span>(@job)
    and (@width, @mirrored) == (source.width, @job.mirrored)
    and @color_shift == layout.sharing.down - 1
    and @brightness == source.planes[0]
    and @first
      == source.planes[
        picture.color_plane(layout, picture.position(layout, nth_color(@job.layout, 0)))
      ]
    and @second
      == source.planes[
        picture.color_plane(layout, picture.position(layout, nth_color(@job.layout, 1)))
      ]
}

// `mirrored` is the job's. It's passed as a constant, so that no loop is left with the choice.
internal inline fn Reader.new(job: Job, mirrored: Bool) -> Reader<step, a, b, span> {
  require is_source<step, a, b, span>(job)
  proved require mirrored == job.mirrored
  claim identical(result.job, job)

  source = job.source
  (first, second) = match step {
    1 => if source.layout.order == job.layout.order { (1, 2) } else { (2, 1) }
    2 => (1, 1)
    else => (0, 0)
  }

  Reader {
    brightness: source.planes[0],
    first: source.planes[first],
    second: source.planes[second],
    width: source.width,
    color_shift: source.layout.sharing.down - 1,
    mirrored,
    job: proof_only(job),
  }
}

// One row of one plane, and how many bytes it is from there to the row that's prefetched.
data Line { bytes: [u8], ahead: Int where 0 <= it <= rows_ahead * Size.largest() }

// What the first `width` pixels of a copy's row y are made from. The lines have the first `extent`
// pixels of the source's row, which for a mirror is all of them.
internal type Row<step, a, b, span> {
  brightness: Line,
  first: Line,
  second: Line,
  extent: Size,
  mirrored: Bool,
  pub readonly width: Size,
  pub readonly y: ProofOnly<Int>,
  pub readonly job: ProofOnly<Job>,
}
  claim @has_pixels()

spec fn Row.has_pixels(self) -> Bool {
  opaque

  source = @job.source
  samples = (@extent + span - 1) / span
  is_source<step, a, b, span>(@job)
    and 0 <= @y < source.height
    and @width <= source.width
    and @mirrored == @job.mirrored
    and @extent == (if @mirrored { source.width } else { @width })
    and @brightness.bytes.size == (if step == 4 { 4 * samples } else { @extent })
    and @first.bytes.size == step * samples
    and @second.bytes.size == step * samples
    and (step == 1 or @second.bytes == @first.bytes)
    and (every x in 0..@extent {
      @brightness.bytes[if step == 4 { 2 * x + 1 - a % 2 } else { x }]
        == picture.brightness(source, x, @y)
    })
    and (every x in 0..@extent {
      @first.bytes[x / span * step + a] == picture.color(source, nth_color(@job.layout, 0), x, @y)
    })
    and (every x in 0..@extent {
      @second.bytes[x / span * step + b] == picture.color(source, nth_color(@job.layout, 1), x, @y)
    })
}

// Cutting each line to its extent here saves a guard per strip.
internal inline fn Reader.row(self, y: Size, width: Size) -> Row<step, a, b, span> {
  proved require y < @job.source.height, width <= @job.source.width
  claim identical(result.job, @job), result.y == y, result.width == width

  extent = if @mirrored { @width } else { width }
  color_size = step * ((extent + span - 1) / span)
  brightness = line(@brightness, y, 0, if step == 4 { color_size } else { extent })
  first = if step == 4 { brightness } else { line(@first, y, @color_shift, color_size) }
  second = if step == 1 { line(@second, y, @color_shift, color_size) } else { first }
  Row { brightness, first, second, extent, mirrored: @mirrored, width, y: proof_only(y), job: @job }
}

inline fn line(plane: Plane, y: Size, shift: Int, size: Size) -> Line {
  Line { bytes: plane.row(y >> shift)[..size], ahead: (rows_ahead >> shift) * plane.stride }
}

// The source's first column for the strip of `count` pixels from x on.
inline fn Row.left(self, x: Size, count: Size) -> Size {
  proved require x + count <= @width

  if @mirrored { @extent - x - count } else { x }
}

// Starts to fetch the brightness that's a few rows below `count` pixels.
internal inline fn Row.prefetch_brightness(self, x: Size, count: StripWidth) {
  proved require x + count <= @width

  size = if step == 4 { 2 } else { 1 }
  prefetch(@brightness.bytes, size * @left(x, count) + @brightness.ahead, size * count)
}

// The same for their color, if it isn't packed with the brightness.
internal inline fn Row.prefetch_color(self, x: Size, count: StripWidth) {
  proved require x + count <= @width

  (at, size) = (@left(x, count) / span * step, (count + span - 1) / span * step)
  if step < 4 { prefetch(@first.bytes, at + @first.ahead, size) }
  if step < 2 { prefetch(@second.bytes, at + @second.ahead, size) }
}

// This is only a hint, so the bytes may be past the end of `row`.
internal inline fn prefetch(row: [u8], at: Int, size: Size) {
  require at <= Int.max_value() - size

  for cache_line in 0..(size + 63) / 64 { row.prefetch(at + 64 * cache_line) }
}

// Fills `out` with the brightness of the pixels from x on.
internal inline fn Row.read_brightness(self, x: Size, edit out: [u8]) {
  require x + out.size <= @width, out.size <= 64
  claim every i in 0..out.size { out[i] == @job.brightness(x + i, @y) }

  if @mirrored {
    var forward = [u8(0); 64]
    @read_source_brightness(@left(x, out.size), edit forward[..out.size])
    shuffle.reverse_bytes(forward[..out.size], edit out)
  } else {
    @read_source_brightness(x, edit out)
  }
}

inline fn Row.read_source_brightness(self, x: Size, edit out: [u8]) {
  require x + out.size <= @extent
  claim every i in 0..out.size { out[i] == picture.brightness(@job.source, x + i, @y) }

  if step == 4 {
    shuffle.every_other<1 - a % 2>(@brightness.bytes[2 * x..2 * (x + out.size)], edit out)
  } else {
    shuffle.move(@brightness.bytes[x..x + out.size], edit out)
  }
}

// The color of a strip, which becomes at most `most` samples. Each pair is a top and a bottom row.
// Shifting is kept apart from `scale`, so that `scale` is a constant in each loop.
internal type Colors<step, a, b, most> {
  scale: Scale,
  is_shifted: Bool,
  mirrored: Bool,
  first: ([u8], [u8]),
  second: ([u8], [u8]),
}

spec fn Colors.true_scale(self) -> Scale {
  if @is_shifted { :repeat_shifted } else { @scale }
}

// The nth color of sample i of the strip's `size`.
internal spec fn Colors.sample(self, nth: Int, i: Int, size: Int) -> u8 {
  @source_sample(nth, picture.column_of(i, size, @mirrored))
}

// The same, counting in the source's direction.
spec fn Colors.source_sample(self, nth: Int, i: Int) -> u8 {
  opaque

  (top, bottom) = if nth == 1 and step == 1 { @second } else { @first }
  resampled<step>(@true_scale(), top, bottom, i, if nth == 0 { a } else { b })
}

spec fn Colors.have_size(self, size: Int) -> Bool {
  step >= 1
    and 0 <= size <= most
    and suits(@true_scale(), @first.0.size / step, size)
    and @first.0.size == @first.1.size
    and @second.0.size == @first.0.size
    and @second.1.size == @first.0.size
}

// Whether these are `size` of the samples in row y of a job's copy, from `start` on.
internal spec fn Colors.are_of(self, job: Job, start: Int, size: Int, y: Int) -> Bool {
  opaque

  @have_size(size) and every i in 0..size {
    @sample(0, i, size) == job.color(0, start + i, y)
      and @sample(1, i, size) == job.color(1, start + i, y)
  }
}

// The color of `count` pixels from x on. `below` is the row that it's averaged with, if any, and
// otherwise it's this row again.
internal inline fn Row.colors<step, a, b, span, most>(
  self,
  below: Row<step, a, b, span>,
  scale: Scale,
  x: Size,
  count: Size,
) -> Colors<step, a, b, most> {
  spec sharing = @job.layout.sharing

  require x % 2 == 0, count >= 1, x + count <= @width, below.width == @width
  proved require sample_of(count - 1, sharing.across) < most
  proved require count % 2 == 0 or x + count == @job.source.width
  proved require count % 2 == 0 or count == 1 or not @job.mirrored
  proved require scale == Scale.between(span, sharing.across, sharing.down)
  proved require identical(below.job, @job)
  proved require (@y, below.y)
    == picture.ends_of(sample_of(@y, sharing.down), sharing.down, @job.source.height)
  claim result.are_of(
    @job,
    sample_of(x, sharing.across),
    sample_of(count - 1, sharing.across) + 1,
    sample_of(@y, sharing.down),
  )

  // In the mirror image of an odd width, a strip begins and ends in the middle of a source's
  // sample. A job only has that if it repeats the samples.
  is_shifted = @mirrored and scale is :repeat_across and count % 2 == 0 and @extent % 2 == 1
  start = @left(x, count) / span * step
  end = start + (count + span - 1) / span * step + if is_shifted { step } else { 0 }
  Colors {
    scale,
    is_shifted,
    mirrored: @mirrored,
    first: (@first.bytes[start..end], below.first.bytes[start..end]),
    second: (@second.bytes[start..end], below.second.bytes[start..end]),
  }
}

// Writes the two colors alternating.
internal inline fn Colors.read_pairs(self, edit pairs: [u8]) {
  require is_group(step, a, b)
  proved require pairs.size % 2 == 0, @have_size(pairs.size / 2)
  claim every at in 0..pairs.size { pairs[at] == @sample(at % 2, at / 2, pairs.size / 2) }

  if @mirrored {
    var forward = [u8(0); 2 * most]
    @read_source_pairs(edit forward[..pairs.size])
    shuffle.reverse_pairs(forward[..pairs.size], edit pairs)
  } else {
    @read_source_pairs(edit pairs)
  }
}

inline fn Colors.read_source_pairs(self, edit pairs: [u8]) {
  require is_group(step, a, b)
  proved require pairs.size % 2 == 0, @have_size(pairs.size / 2)
  claim every at in 0..pairs.size { pairs[at] == @source_sample(at % 2, at / 2) }

  if step == 1 {
    count = pairs.size / 2
    var first = [u8(0); most], second = [u8(0); most]
    @read_planes(edit first[..count], edit second[..count])
    shuffle.weave(first[..count], second[..count], edit pairs)
  } else if @is_shifted {
    resample<step, a, b>(:repeat_shifted, @first.0, @first.1, edit pairs)
  } else {
    resample<step, a, b>(@scale, @first.0, @first.1, edit pairs)
  }
}

// Writes the two colors apart.
internal inline fn Colors.read_apart(self, edit first: [u8], edit second: [u8]) {
  require is_group(step, a, b), first.size == second.size
  proved require @have_size(first.size)
  claim every i in 0..first.size {
    first[i] == @sample(0, i, first.size) and second[i] == @sample(1, i, first.size)
  }

  if step > 1 {
    var pairs = [u8(0); 2 * most]
    @read_pairs(edit pairs[..2 * first.size])
    shuffle.split(pairs[..2 * first.size], edit first, edit second)
  } else if @mirrored {
    var one = [u8(0); most], other = [u8(0); most]
    @read_planes(edit one[..first.size], edit other[..first.size])
    shuffle.reverse_bytes(one[..first.size], edit first)
    shuffle.reverse_bytes(other[..first.size], edit second)
  } else {
    @read_planes(edit first, edit second)
  }
}

inline fn Colors.read_planes(self, edit first: [u8], edit second: [u8]) {
  if @is_shifted {
    resample<1, 0, 0>(:repeat_shifted, @first.0, @first.1, edit first)
    resample<1, 0, 0>(:repeat_shifted, @second.0, @second.1, edit second)
  } else {
    resample<1, 0, 0>(@scale, @first.0, @first.1, edit first)
    resample<1, 0, 0>(@scale, @second.0, @second.1, edit second)
  }
}
