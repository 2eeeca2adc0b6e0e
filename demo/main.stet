// Takes a small frame from a pretend webcam, and hands it to two stages that want it differently.

import repack { Crop, Frame, Repacked, Target }

// 6x2 pixels of yuyv. Each row has 12 bytes of picture, and then 4 of padding.
const capture: [u8; 32] = [
  10, 100, 11, 200, 12, 110, 13, 210, 14, 120, 15, 220, 255, 255, 255, 255,
  20, 102, 21, 202, 22, 112, 23, 212, 24, 122, 25, 222, 255, 255, 255, 255,
]

fn show(stage: Str, repacked: Repacked) {
  frame = repacked.frame()
  kind = if repacked is :view(_) { "view" } else { "copy" }
  Console.print("The {stage} gets a {frame.width}x{frame.height} {frame.layout.name} {kind}:")
  for index, plane in frame.planes {
    for y in 0..plane.row_count {
      Console.print("  plane {index}, row {y}: {plane.row(y).map(byte => Int(byte))}")
    }
  }
}

fn main() {
  frame = Frame(capture, :yuyv, 6, 2, stride: 16)

  // Pixels 2 and 3 share a color sample, so a crop can't start between them.
  asked = Crop { x: 3, y: 0, width: 3, height: 2 }
  part = frame.cropped(asked) catch :splits_color(nearest) {
    Console.print(
      "A crop from x = {asked.x} would split a sample. It starts at {nearest.x} instead."
    )
    frame.cropped(nearest)
  }

  show("preview", repack.convert(part, part.whole(), Target { layout: :yuyv, spacing: :strided }))
  show("encoder", repack.convert(part, part.whole(), Target { layout: :nv12 }))
}
