// Vector loops that move one row's samples without changing them.
//
// Each is a plain counted loop with constant offsets and no guards, which is what lets the compiler
// turn it into shuffles. So positions are size parameters, and not arguments. The inline ones are
// called from strips.stet with a constant count, and there each is only a few instructions.

must not panic

// Unlike `copy_from`, this doesn't become a call, and can stay in registers.
internal inline fn move(samples: [u8], edit out: [u8]) {
  require out.size == samples.size
  claim every i in 0..out.size { out[i] == samples[i] }

  for i in 0..out.size { out[i] = samples[i] }
}

// ABCD to DCBA.
internal inline fn reverse_bytes(samples: [u8], edit out: [u8]) {
  require out.size == samples.size
  claim every i in 0..out.size { out[i] == samples[out.size - 1 - i] }

  for i in 0..out.size { out[i] = samples[out.size - 1 - i] }
}

// ABCD to CDAB.
internal inline fn reverse_pairs(pairs: [u8], edit out: [u8]) {
  require out.size == pairs.size, out.size % 2 == 0
  claim every at in 0..out.size { out[at] == pairs[out.size - 2 - at / 2 * 2 + at % 2] }

  count = out.size / 2
  for i in 0..count {
    out[2 * i] = pairs[2 * (count - 1 - i)]
    out[2 * i + 1] = pairs[2 * (count - 1 - i) + 1]
  }
}

// ABAB to AA and BB.
internal inline fn split(pairs: [u8], edit first: [u8], edit second: [u8]) {
  require first.size == second.size, pairs.size == 2 * first.size
  claim every i in 0..first.size { first[i] == pairs[2 * i] and second[i] == pairs[2 * i + 1] }

  for i in 0..first.size {
    first[i] = pairs[2 * i]
    second[i] = pairs[2 * i + 1]
  }
}

// AA and BB to ABAB.
internal inline fn weave(first: [u8], second: [u8], edit pairs: [u8]) {
  require first.size == second.size, pairs.size == 2 * first.size
  claim every i in 0..first.size { pairs[2 * i] == first[i] and pairs[2 * i + 1] == second[i] }

  for i in 0..first.size {
    pairs[2 * i] = first[i]
    pairs[2 * i + 1] = second[i]
  }
}

// ABAB to AA if `at` is 0, or to BB if it's 1.
internal inline fn every_other<at>(pairs: [u8], edit out: [u8]) {
  require at < 2, 2 * out.size <= pairs.size
  claim every i in 0..out.size { out[i] == pairs[2 * i + at] }

  for i in 0..out.size { out[i] = pairs[2 * i + at] }
}

// Fills each group of four bytes from positions a, b, c and d of the same group in `quads`.
internal simd fn reorder<a, b, c, d>(quads: [u8], edit out: [u8]) {
  require a < 4, b < 4, c < 4, d < 4, out.size == quads.size, out.size % 4 == 0
  claim every i in 0..out.size / 4 {
    out[4 * i] == quads[4 * i + a]
      and out[4 * i + 1] == quads[4 * i + b]
      and out[4 * i + 2] == quads[4 * i + c]
      and out[4 * i + 3] == quads[4 * i + d]
  }

  for i in 0..out.size / 4 {
    out[4 * i] = quads[4 * i + a]
    out[4 * i + 1] = quads[4 * i + b]
    out[4 * i + 2] = quads[4 * i + c]
    out[4 * i + 3] = quads[4 * i + d]
  }
}
