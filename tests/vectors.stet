// Checks the optimized vector code, which the other tests only run a lane at a time. Each result
// is compared with a plain version that works from single pixels. test/vectors.sh runs this.

import random
import repack { Crop, Frame, Layout, Pixel, PlaneBytes, Repacker, Target }

// A frame whose samples and padding are all noise.
fn noisy_frame(noise: [u8], layout: Layout, width: Size, height: Size) -> Frame {
  var planes = List<PlaneBytes>()
  for plane in 0..layout.weave.plane_count {
    planes.push(PlaneBytes {
      bytes: noise[plane * 1001..],
      stride: layout.row_size(plane, width) + 5,
    })
  }

  Frame.from_planes(planes, layout, width, height)
}

fn plain_pixel(source: Frame, area: Crop, layout: Layout, x: Int, y: Int) -> Pixel {
  left = x - x % layout.sharing.across
  top = y - y % layout.sharing.down
  var u = 0, v = 0, count = 0
  for row in top..min(top + layout.sharing.down, area.height) {
    for column in left..min(left + layout.sharing.across, area.width) {
      pixel = source_pixel(source, area, column, row)
      (u, v, count) = (u + pixel.u, v + pixel.v, count + 1)
    }
  }

  Pixel {
    y: source_pixel(source, area, x, y).y,
    u: u8((u + count / 2) / count),
    v: u8((v + count / 2) / count),
  }
}

fn source_pixel(source: Frame, area: Crop, x: Int, y: Int) -> Pixel {
  source.pixel(area.x + x, area.y + y) else panic("the crop is inside the frame")
}

// Converts all but the first two rows and columns of a frame.
fn compare(noise: [u8], source: Layout, target: Layout, width: Size, height: Size) {
  frame = noisy_frame(noise, source, width + 2, height + 2)
  area = Crop { x: 2, y: 2, width, height }
  var repacker = Repacker(Target { layout: target })
  agrees = repacker.convert(frame, area, result => {
    every y in 0..height {
      every x in 0..width { result.pixel(x, y) == plain_pixel(frame, area, target, x, y) }
    }
  })

  if not agrees {
    panic("{source.name} to {target.name} is wrong at {width}x{height}")
  }
}

fn main() {
  var rng = random.new(1)
  noise = List.filled_by(2 * 7700 * 4400, _ => u8(rng.below(256)))

  // These widths take each loop through whole vectors, and through every count of leftovers.
  for source in Layout.all {
    for target in Layout.all {
      for width in 1..=520 { compare(noise, source, target, width, 3) }
    }
  }

  // These are large enough to be cut into bands, on several cores. The last band is short and odd.
  for source in Layout.all {
    for target in Layout.all { compare(noise, source, target, 1301, 1103) }
  }

  for (source, target) in [(Layout.yuyv, Layout.nv12), (:nv42, :i420), (:i420, :uyvy)] {
    compare(noise, source, target, 7680, 4320)
  }
}
