// Mirrors a 1080p frame twice with the optimized code, which has to give the frame back.
// test/mirror.sh runs this.

import random
import repack { Frame, Target }

fn main() {
  var rng = random.new(1)
  bytes = rng.bytes(1920 * 1080 * 3 / 2)
  frame = Frame(bytes, :nv12, 1920, 1080)

  once = repack.convert(frame, frame.whole(), Target { layout: :i420 }, mirrored: true)
  for y in 0..1080 {
    for x in 0..1920 {
      if once.frame().pixel(x, y) != frame.pixel(1919 - x, y) { panic("({x}, {y}) is wrong") }
    }
  }

  twice = repack.convert(once.frame(), frame.whole(), Target { layout: :nv12 }, mirrored: true)
  if twice.frame().tight_bytes() != bytes[..] { panic("two mirrors changed the frame") }
}
