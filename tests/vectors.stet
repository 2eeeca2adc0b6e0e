// Checks the optimized vector code, which the other tests only run a lane at a time. Each result
// is compared with a plain version that works from single pixels. test/vectors.sh runs this.

import random
import repack {
  Crop, Frame, Layout, OwnedFrame, Pixel, Place, PlaneBytes, Repacker, Spacing, Surface, Target,
}

// A frame whose samples and padding are all noise.
fn noisy_frame(noise: [u8], layout: Layout, width: Size, height: Size) -> Frame {
  var planes = List<PlaneBytes>()
  for plane in 0..layout.weave.plane_count {
    planes.push(PlaneBytes {
      bytes: noise[plane * 1001..],
      stride: layout.row_size(plane, width) + 5,
    })
  }

  Frame.from_planes(planes, layout, width, height)
}

fn plain_pixel(source: Frame, area: Crop, mirrored: Bool, layout: Layout, x: Int, y: Int) -> Pixel {
  left = x - x % layout.sharing.across
  top = y - y % layout.sharing.down
  var u = 0, v = 0, count = 0
  for row in top..min(top + layout.sharing.down, area.height) {
    for column in left..min(left + layout.sharing.across, area.width) {
      pixel = source_pixel(source, area, mirrored, column, row)
      (u, v, count) = (u + pixel.u, v + pixel.v, count + 1)
    }
  }

  Pixel {
    y: source_pixel(source, area, mirrored, x, y).y,
    u: u8((u + count / 2) / count),
    v: u8((v + count / 2) / count),
  }
}

fn source_pixel(source: Frame, area: Crop, mirrored: Bool, x: Int, y: Int) -> Pixel {
  column = if mirrored { area.width - 1 - x } else { x }
  source.pixel(area.x + column, area.y + y) else panic("the crop is inside the frame")
}

// The strides that a frame's planes would have in one buffer.
fn strides_from(first: Int, frame: Frame) -> List<Int> {
  List.filled_by(frame.planes.size, plane => {
    in_proportion = (first * frame.layout.row_size(plane, 2)).ceil_div(frame.layout.row_size(0, 2))
    max(in_proportion, frame.planes[plane].row_size)
  })
}

// Every row of every plane, with zeros up to the least strides that are multiples of `alignment`.
fn padded_rows(frame: Frame, alignment: Int) -> List<u8> {
  var first = Int(frame.planes[0].row_size).round_up(alignment)
  while strides_from(first, frame).any(stride => stride % alignment != 0) { first += alignment }

  var bytes = List<u8>()
  for index, stride in strides_from(first, frame) {
    plane = frame.planes[index]
    for y in 0..plane.row_count {
      bytes.extend(plane.row(y))
      bytes.grow_by(stride - plane.row_size, 0)
    }
  }

  bytes
}

// Whether copies into a buffer that's full of something else have just the rows of `expected`.
fn overwrites_all(source: Frame, mirrored: Bool, expected: Frame) -> Bool {
  [(Spacing.tight, 1), (:aligned(7), 7), (:aligned(64), 64)].all(((spacing, alignment)) => {
    wanted = padded_rows(expected, alignment)
    used = List.filled(wanted.size + 9, u8(0xdd))
    target = Target { layout: expected.layout, spacing }
    made = if mirrored {
      OwnedFrame.mirrored(source, target, used)
    } else {
      OwnedFrame(source, target, used)
    }

    made.into_bytes() == wanted
  })
}

// Whether a write to a surface that's full of something else changes just the rows of `expected`.
fn writes_only_rows(source: Frame, mirrored: Bool, expected: Frame) -> Bool {
  (layout, place) = (expected.layout, Place { x: 4, y: 2 })
  width = place.x + expected.width + if expected.width % 2 == 0 { 3 } else { 0 }
  height = place.y + expected.height + if expected.height % 2 == 0 { 3 } else { 0 }
  strides = List.filled_by(expected.planes.size, plane => layout.row_size(plane, width) + plane)
  var buffers = List.filled_by(
    strides.size,
    plane => List.filled(strides[plane] * layout.row_count(plane, height), u8(0xdd)),
  )

  var wanted = copy buffers
  for index, plane in expected.planes {
    for y in 0..plane.row_count {
      at = (layout.row_count(index, place.y) + y) * strides[index] + layout.row_size(index, place.x)
      wanted[index][at..][..plane.row_size].copy_from(plane.row(y))
    }
  }

  planes = List.filled_by(strides.size, plane => PlaneBytes {
    bytes: buffers[plane],
    stride: strides[plane],
  })

  surface = Surface.from_planes(planes, layout, width, height)
  area = source.whole()
  match buffers.size {
    1 => surface.write(edit buffers[0], source, area, place, mirrored)
    2 => surface.write_two_planes(edit buffers[0], edit buffers[1], source, area, place, mirrored)
    else => surface.write_three_planes(
      edit buffers[0],
      edit buffers[1],
      edit buffers[2],
      source,
      area,
      place,
      mirrored,
    )
  }

  buffers == wanted
}

// Converts all but the first two rows and columns of a frame, or the offer if that has to be
// refused.
fn compare(noise: [u8], source: Layout, target: Layout, width: Size, height: Size, mirrored: Bool) {
  frame = noisy_frame(noise, source, width + 2, height + 2)
  var area = Crop { x: 2, y: 2, width, height }
  var repacker = Repacker(Target { layout: target }, mirrored)
  both_share = source.sharing.across > 1 and target.sharing.across > 1
  if mirrored and both_share and width > 1 and width % 2 == 1 {
    repacker.convert(frame, area, _ => {}) catch :splits_color(offer) { area = offer }
    if area != (Crop { x: 2, y: 2, width: width - 1, height }) {
      panic("{source.name} to {target.name} didn't lose its last column at {width}x{height}")
    }
  }

  agrees = repacker.convert(frame, area, result => {
    has_pixels = every y in 0..height {
      every x in 0..area.width {
        result.pixel(x, y) == plain_pixel(frame, area, mirrored, target, x, y)
      }
    }

    part = frame.cropped(area)
    has_pixels
      and overwrites_all(part, mirrored, result)
      and writes_only_rows(part, mirrored, result)
  })

  if not agrees {
    panic("{source.name} to {target.name} is wrong at {width}x{height}, with mirrored = {mirrored}")
  }
}

// With any argument, it checks mirrored pictures.
fn main() {
  mirrored = not Env.args().is_empty()
  var rng = random.new(1)
  noise = List.filled_by(2 * 7700 * 4400, _ => u8(rng.below(256)))

  // These widths take each loop through whole vectors, and through every count of leftovers.
  for source in Layout.all {
    for target in Layout.all {
      for width in 1..=520 { compare(noise, source, target, width, 3, mirrored) }
    }
  }

  // These are large enough to be cut into bands, on several cores. The last band is short and odd.
  for source in Layout.all {
    for target in Layout.all { compare(noise, source, target, 1301, 1103, mirrored) }
  }

  for (source, target) in [(Layout.yuyv, Layout.nv12), (:nv42, :i420), (:i420, :uyvy)] {
    compare(noise, source, target, 7680, 4320, mirrored)

    // These are as large as a frame that's cut into bands, but have too few rows for more than one.
    for height in 1..=2 { compare(noise, source, target, 1_100_001, height, mirrored) }
  }
}
