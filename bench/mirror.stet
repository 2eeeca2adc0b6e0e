// Times a mirrored 1080p nv12 picture from each layout, beside a plain one that's reversed by hand.

import repack { Frame, Layout, OwnedFrame, Target }
import ./timing { best_time }

const rounds = 100
const width = 1920
const height = 1080

// Reversing a row of color swaps each U with its V, so they're swapped back.
simd fn reverse_nv12(edit bytes: [u8]) {
  for y in 0..height * 3 / 2 {
    edit row = bytes[y * width..][..width]
    row.reverse()
    if y >= height {
      for at in 0..width / 2 { row.swap(2 * at, 2 * at + 1) }
    }
  }
}

fn main() {
  target = Target { layout: :nv12 }
  noise = List.filled_by(3 * width * height, i => u8.wrap(i * 31 + i / 97))
  full = Frame(noise, :i444, width, height)
  Console.print("Microseconds  plain  mirrored  by hand")
  for layout in Layout.all {
    camera = OwnedFrame(full, Target { layout })
    var bytes = List<u8>(), line = layout.name.pad_end(10)
    for (mirrored, is_by_hand) in [(false, false), (true, false), (false, true)] {
      time = best_time(rounds, () => {
        used = replace(edit bytes, [])
        made = if mirrored {
          OwnedFrame.mirrored(camera.frame(), target, used) catch e { panic("{e}") }
        } else {
          OwnedFrame(camera.frame(), target, used)
        }

        bytes = made.into_bytes()
        if is_by_hand { reverse_nv12(edit bytes) }
      })

      line.add("{time.micros()}".pad_start(9))
    }

    Console.print(line)
  }
}
