// Times every pair of layouts on one frame, beside a plain copy of the same size.
// Its arguments are the frame's width and height, and the default is 1920 1080.

import repack { Frame, Layout, Repacker, Target }
import ./timing { best_time }

const rounds = 15

fn frame_size(layout: Layout, width: Size, height: Size) -> Int {
  var size = 0
  for plane in 0..layout.weave.plane_count {
    size += layout.row_size(plane, width) * layout.row_count(plane, height)
  }

  size
}

fn main() -> u8 {
  (width, height) = match Env.args().map(arg => arg.to_int() else 0) {
    [] => (1920, 1080)
    [w, h] if w > 0 and h > 0 => (w, h)
    else => {
      Log.line("usage: bench [WIDTH HEIGHT]")
      return 2
    }
  }

  noise =
    List.filled_by(frame_size(:nv24, width, height) + 2 * height, i => u8.wrap(i * 31 + i / 97))
  Console.print("Microseconds for a {width}x{height} frame. A row is a source, and 0 is a view.")
  Console.print("    " + Layout.all.map(layout => layout.name.pad_start(6)).join("") + "  bytes")
  for source in Layout.all {
    bytes = noise[..frame_size(source, width, height)]
    frame = Frame(bytes, source, width, height) catch e { panic("{e}") }
    var line = "{source.name}"
    for layout in Layout.all {
      var repacker = Repacker(Target { layout })
      time = best_time(rounds, () => {
        _ = repacker.convert(frame, frame.whole(), result => result.pixel(0, 0)) catch e {
          panic("{e}")
        }
      })

      line.add("{time.micros()}".pad_start(6))
    }

    var plain = List.filled(bytes.size, u8(0))
    time = best_time(rounds, () => plain.copy_from(bytes))
    Console.print(line + "{time.micros()}".pad_start(7))
  }

  0
}
