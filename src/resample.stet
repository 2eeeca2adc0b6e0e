// Vector loops that read one row's color samples, and copy, repeat or average them.
//
// A source row is made of groups of `step` bytes, and each group holds one color sample. If `step`
// is 1, the row is from a plane of one color, and so is the output. Otherwise each group has both
// colors, at positions `a` and `b`, and the output alternates between them in that order.

must not panic

// What happens to the color samples of a row. Repeating down is just reading a row twice.
internal type Scale =
  | keep
  | repeat_across
  | average_down
  | average_blocks
  | repeat_shifted  // This is for an even number of pixels that begin in mid-sample.

// The scale from samples that are `from` pixels wide to ones that are `across` by `down`. If the
// source's rows share a sample too, it's averaged with itself, which leaves it as it is.
internal inline fn Scale.between(from: Size, across: Size, down: Size) -> Scale {
  if across < from { return :repeat_across }
  if across > from { return :average_blocks }
  if down == 2 { :average_down } else { :keep }
}

// Makes one row of color. `bottom` is the row under `top` if the two are averaged, and otherwise
// it's `top` again.
internal inline fn resample<step, a, b>(scale: Scale, top: [u8], bottom: [u8], edit out: [u8]) {
  require is_group(step, a, b), top.size == bottom.size
  require out.size % colors(step) == 0, suits(scale, top.size / step, out.size / colors(step))
  claim is_resampled<step, a, b>(out, out.size / colors(step), scale, top, bottom)

  match scale {
    :keep => keep<step, a, b>(top, edit out)
    :repeat_across => repeat_across<step, a, b>(top, edit out)
    :average_down => average_down<step, a, b>(top, bottom, edit out)
    :average_blocks => average_blocks<step, a, b>(top, bottom, edit out)
    :repeat_shifted => repeat_shifted<step, a, b>(top, edit out)
  }
}

// Whether `out` has the first `count` samples that a scale makes of two rows.
internal spec fn is_resampled<step, a, b>(
  out: [u8],
  count: Int,
  scale: Scale,
  top: [u8],
  bottom: [u8],
) -> Bool {
  every i in 0..count {
    if step == 1 {
      out.get(i) == resampled<step>(scale, top, bottom, i, a)
    } else {
      out.get(2 * i) == resampled<step>(scale, top, bottom, i, a)
        and out.get(2 * i + 1) == resampled<step>(scale, top, bottom, i, b)
    }
  }
}

// The output's sample i, of the color that's at position `at` in each group.
internal spec fn resampled<step>(scale: Scale, top: [u8], bottom: [u8], i: Int, at: Int) -> u8 {
  (left, right) = match scale {
    :keep | :average_down => (i, i)
    :repeat_across => (i / 2, i / 2)
    :average_blocks => (2 * i, if step * (2 * i + 2) <= top.size { 2 * i + 1 } else { 2 * i })
    :repeat_shifted => ((i + 1) / 2, (i + 1) / 2)
  }

  if scale is :keep | :repeat_across | :repeat_shifted { return top.get(step * left + at) else 0 }
  mean(
    top.get(step * left + at) else 0,
    top.get(step * right + at) else 0,
    bottom.get(step * left + at) else 0,
    bottom.get(step * right + at) else 0,
  )
}

// To average two samples, name each of them twice.
internal spec fn mean(a: u8, b: u8, c: u8, d: u8) -> u8 {
  claim is_rounded_mean(result, Int(a) + b + c + d, 4)

  u8((Int(a) + b + c + d + 2) / 4)
}

internal inline fn is_group(step: Int, a: Int, b: Int) -> Bool {
  (step == 1 or step == 2 or step == 4) and 0 <= a < step and 0 <= b < step
}

// How many colors a group holds.
inline fn colors(step: Int) -> Int {
  if step == 1 { 1 } else { 2 }
}

// Whether a scale turns a row of `source` samples into one of `target` samples.
internal inline fn suits(scale: Scale, source: Size, target: Size) -> Bool {
  match scale {
    :keep | :average_down => target == source
    :repeat_across => source == (target + 1) / 2
    :average_blocks => target == (source + 1) / 2
    :repeat_shifted => target == 2 * (source - 1)
  }
}

inline fn keep<step, a, b>(row: [u8], edit out: [u8]) {
  require is_group(step, a, b), out.size / colors(step) <= row.size / step
  claim is_resampled<step, a, b>(out, out.size / colors(step), :keep, row, row)

  for i in 0..out.size / colors(step) { store<step, a, b>(edit out, i, at => row[step * i + at]) }
}

inline fn repeat_across<step, a, b>(row: [u8], edit out: [u8]) {
  require is_group(step, a, b), (out.size / colors(step) + 1) / 2 <= row.size / step
  claim is_resampled<step, a, b>(out, out.size / colors(step), :repeat_across, row, row)

  count = out.size / colors(step)
  for i in 0..count / 2 {
    store<step, a, b>(edit out, 2 * i, at => row[step * i + at])
    store<step, a, b>(edit out, 2 * i + 1, at => row[step * i + at])
  }

  if count % 2 == 1 {
    store<step, a, b>(edit out, count - 1, at => row[step * (count / 2) + at])
  }
}

inline fn average_down<step, a, b>(top: [u8], bottom: [u8], edit out: [u8]) {
  require is_group(step, a, b), top.size == bottom.size, out.size / colors(step) <= top.size / step
  claim is_resampled<step, a, b>(out, out.size / colors(step), :average_down, top, bottom)

  for i in 0..out.size / colors(step) {
    store<step, a, b>(edit out, i, at => mean_of_two(top[step * i + at], bottom[step * i + at]))
  }
}

// Averages each 2x2 block. If the rows are the same one, that's the mean of each pair in it.
inline fn average_blocks<step, a, b>(top: [u8], bottom: [u8], edit out: [u8]) {
  require is_group(step, a, b), top.size == bottom.size
  require (top.size / step + 1) / 2 <= out.size / colors(step)
  claim is_resampled<step, a, b>(out, (top.size / step + 1) / 2, :average_blocks, top, bottom)

  count = top.size / step
  for i in 0..count / 2 {
    invariant is_resampled<step, a, b>(out, i, :average_blocks, top, bottom)

    store<step, a, b>(edit out, i, at => {
      left = 2 * step * i + at
      mean_of_four(top[left], top[left + step], bottom[left], bottom[left + step])
    })
  }

  // An odd last column has no neighbor. The bytes after it are padding, or outside the crop.
  if count % 2 == 1 {
    last = step * (count - 1)
    store<step, a, b>(edit out, count / 2, at => mean_of_two(top[last + at], bottom[last + at]))
  }
}

// Repeats each sample but the first and the last.
inline fn repeat_shifted<step, a, b>(row: [u8], edit out: [u8]) {
  require is_group(step, a, b), out.size / colors(step) == 2 * (row.size / step - 1)
  claim is_resampled<step, a, b>(out, out.size / colors(step), :repeat_shifted, row, row)

  for i in 0..out.size / colors(step) / 2 {
    store<step, a, b>(edit out, 2 * i, at => row[step * i + at])
    store<step, a, b>(edit out, 2 * i + 1, at => row[step * (i + 1) + at])
  }
}

// Writes the output's sample i. `color` is given each color's position in a group.
inline fn store<step, a, b>(edit out: [u8], i: Size, color: fn(Size) -> u8) {
  if step == 1 {
    out[i] = color(a)
  } else {
    out[2 * i] = color(a)
    out[2 * i + 1] = color(b)
  }
}

inline fn mean_of_two(a: u8, b: u8) -> u8 {
  claim is_rounded_mean(result, Int(a) + b, 2)

  u8((u16(a) + b + 1) >> 1)
}

// This rounds once. Averaging two averages would round up twice, and tint the picture.
inline fn mean_of_four(a: u8, b: u8, c: u8, d: u8) -> u8 {
  claim is_rounded_mean(result, Int(a) + b + c + d, 4)

  u8((u16(a) + b + c + d + 2) >> 2)
}

// Whether `mean` is the whole number nearest to sum / count, or the larger if there's a tie.
internal spec fn is_rounded_mean(mean: Int, sum: Int, count: Int) -> Bool {
  -count < 2 * (mean * count - sum) <= count
}
