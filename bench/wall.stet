// Times four 1080p cameras going into one 4K picture, beside converting them into reused buffers.

import repack { Frame, Layout, Pixel, Place, Repacker, Surface, Target }
import ./timing { best_time }

const rounds = 200

fn main() {
  layouts = [Layout.yuyv, :uyvy, :nv21, :i420]
  cameras = layouts.map(layout => {
    size = if layout.weave.is_packed { 1920 * 1080 * 2 } else { 1920 * 1080 * 3 / 2 }
    List.filled_by(size, i => u8.wrap(i * 31 + i / 97))
  })

  frames = List.filled_by(4, i => Frame(cameras[i], layouts[i], 1920, 1080))
  var repackers = List.filled(4, Repacker(Target { layout: :nv12 }))
  converting = best_time(rounds, () => {
    for i, frame in frames {
      repackers[i].convert(frame, frame.whole(), _ => {})
    }
  })

  var bytes = List.filled(4096 * 2176 * 3 / 2, u8(0))
  wall = Surface(bytes, :nv12, 3840, 2176, stride: 4096)
  writing = best_time(rounds, () => {
    for i, frame in frames {
      wall.write(edit bytes, frame, frame.whole(), Place { x: i % 2 * 1920, y: i / 2 * 1080 })
    }
  })

  filling = best_time(rounds, () => {
    wall.fill(
      edit bytes,
      repack.Crop { x: 0, y: 0, width: 3840, height: 2160 },
      Pixel { y: 16, u: 128, v: 128 },
    )
  })

  Console.print("Converting into reused buffers: {converting.micros()} us")
  Console.print("Writing to the wall: {writing.micros()} us")
  Console.print("Filling the wall: {filling.micros()} us")
}
