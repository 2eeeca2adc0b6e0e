// Writes four 1080p cameras into one 4K picture, in every order, with the optimized code. Each
// result is compared with one whose rows were copied by hand. test/wall.sh runs this.

import random
import repack { Crop, Frame, Layout, OwnedFrame, Pixel, Place, Surface, Target }

const stride = 4096
const height = 2176

fn place_of(tile: Int) -> Place { Place { x: tile % 2 * 1920, y: tile / 2 * 1080 } }

fn blank() -> List<u8> { List.filled(stride * height * 3 / 2, u8(7)) }

fn copied_by_hand(cameras: [Frame]) -> List<u8> {
  var bytes = blank()
  for tile, camera in cameras {
    Place { x, y } = place_of(tile)
    tight = OwnedFrame(camera, Target { layout: :nv12 }).into_bytes()
    for row in 0..1080 + 540 {
      wall_row = if row < 1080 { y + row } else { height + y / 2 + row - 1080 }
      bytes[wall_row * stride + x..][..1920].copy_from(tight.chunk(row, 1920))
    }
  }

  bytes
}

fn main() {
  var rng = random.new(1)
  layouts = [Layout.yuyv, :uyvy, :nv12, :i420]
  captures =
    layouts.map(layout => rng.bytes(1920 * if layout.weave.is_packed { 2160 } else { 1620 }))
  cameras = List.filled_by(4, i => Frame(captures[i], layouts[i], 1920, 1080))
  expected = copied_by_hand(cameras)
  wall = Surface(expected, :nv12, 3840, height, stride)

  for number in 0..256 {
    order = [number % 4, number / 4 % 4, number / 16 % 4, number / 64]
    if Set.of(order).size < 4 { continue }

    var bytes = blank()
    for tile in order {
      wall.write(edit bytes, cameras[tile], cameras[tile].whole(), place_of(tile))
    }

    if bytes != expected { panic("the wall is wrong in the order {order}") }
  }

  // A fill of each tile changes the bytes that its write did, so that only 7s are left.
  var bytes = copy expected
  for tile in 0..4 {
    Place { x, y } = place_of(tile)
    wall.fill(edit bytes, Crop { x, y, width: 1920, height: 1080 }, Pixel { y: 7, u: 7, v: 7 })
  }

  if bytes != blank() { panic("a fill left part of a tile") }
}
