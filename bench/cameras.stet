// Times a minute of video from each of three cameras, with every frame repacked four ways.
// Its argument is the number of frames from each camera, and the default is 3600.
//
// It prints a digest of every byte of every result, so that two builds can be compared, and logs
// where the time went.

import random
import repack { Crop, Frame, Layout, Repacker, Target }

const ring_size = 8

data Format { layout: Layout, width: Int, height: Int, stride: Int, size: Size, preview: Layout }

const formats = [
  Format {
    layout: :yuyv,
    width: 1920,
    height: 1080,
    stride: 3840,
    size: 3840 * 1080,
    preview: :nv12,
  },
  Format {
    layout: :uyvy,
    width: 1920,
    height: 1080,
    stride: 4096,
    size: 4096 * 1080,
    preview: :nv12,
  },
  Format {
    layout: :nv12,
    width: 3840,
    height: 2160,
    stride: 4096,
    size: 4096 * 3240,
    preview: :yuyv,
  },
]

type Camera { format: Format, ring: List<List<u8>>, encoder: Repacker, preview: Repacker }

fn Camera.new(format: Format, edit rng: random.Rng) -> Camera {
  Camera {
    format,
    ring: List.filled_by(ring_size, _ => noise(format.size, edit rng)),
    encoder: Repacker(Target { layout: :i420 }),
    preview: Repacker(Target { layout: format.preview, spacing: :aligned(64) }),
  }
}

fn noise(size: Size, edit rng: random.Rng) -> List<u8> {
  var bytes = List.filled(size, u8(0))
  for at in 0..size by 4 { bytes.store_le32(at, u32(rng.below(1 << 32))) }
  bytes
}

// What one stage has read, and how long it has spent.
type Stage { digest: u64 = 0, repacking: Duration = 0s, reading: Duration = 0s }
type Stages { encoder: Stage, preview: Stage, detector: Stage, kept: Stage }

// Reads a result whose repacking began at `start`.
fn Stage.consume(edit self, start: MonotonicTime, result: Frame) {
  ready = Clock.monotonic()
  for plane in result.planes {
    for y in 0..plane.row_count { @digest = @digest *% 1_000_003 +% row_digest(plane.row(y)) }
  }

  @repacking += ready - start
  @reading += Clock.monotonic() - ready
}

simd fn row_digest(row: [u8]) -> u64 {
  var sum: u64 = 0
  for i in 0..row.size / 8 { sum = sum +% row.load_le64(8 * i) }
  for byte in row[row.size / 8 * 8..] { sum = sum *% 31 +% u64(byte) }
  sum
}

fn Camera.next_frame(edit self, number: Size, edit rng: random.Rng, edit stages: Stages) {
  Format { layout, width, height, stride, .. } = @format
  edit bytes = @ring[number % ring_size]
  bytes.store_le32(0, u32.wrap(number))

  var start = Clock.monotonic()
  frame = Frame(bytes, layout, width, height, stride)
  @encoder.convert(frame, frame.whole(), result => stages.encoder.consume(start, result))

  start = Clock.monotonic()
  window = Crop {
    x: 6 * number % (width - 1280),
    y: 2 * number % (height - 720),
    width: 1280,
    height: 720,
  }

  @preview.convert(frame, window, result => stages.preview.consume(start, result))

  for _ in 0..8 {
    start = Clock.monotonic()
    target = Target { layout: :i444 }
    found = repack.convert(frame, drawn_crop(frame, edit rng), target) catch :splits_color(offer) {
      repack.convert(frame, offer, target)
    }

    stages.detector.consume(start, found.frame())
  }

  if number % 10 == 0 {
    start = Clock.monotonic()
    kept = repack.convert(frame, frame.whole(), Target { layout: :nv21 })
    stages.kept.consume(start, kept.frame())
  }
}

fn drawn_crop(frame: Frame, edit rng: random.Rng) -> Crop {
  width = 48 + rng.below(273)
  height = 48 + rng.below(273)
  Crop {
    x: rng.below(frame.width - width + 1),
    y: rng.below(frame.height - height + 1),
    width,
    height,
  }
}

fn Stage.report(self, name: Str) {
  Console.print("{name} {@digest}")
  Log.line("{name}: {@repacking.ms()} ms to repack, and {@reading.ms()} ms to read")
}

fn main() -> u8 {
  count = match Env.args().map(arg => arg.to_int() else 0) {
    [] => 3600
    [n] if n > 0 => n
    else => {
      Log.line("usage: cameras [FRAMES]")
      return 2
    }
  }

  var rng = random.new(1)
  var cameras = formats.map(format => Camera(format, edit rng))
  var stages = Stages { encoder: Stage {}, preview: Stage {}, detector: Stage {}, kept: Stage {} }
  for number in 0..count {
    for edit camera in cameras { camera.next_frame(number, edit rng, edit stages) }
  }

  stages.encoder.report("encoder")
  stages.preview.report("preview")
  stages.detector.report("detector")
  stages.kept.report("kept")
  0
}
