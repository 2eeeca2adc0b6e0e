// Sends a pretend camera's picture to a call as it is, and shows it to its owner as a mirror would.

import repack { Frame, Repacker, Target }

fn show(title: Str, picture: Frame) {
  Console.print(title)
  for plane in picture.planes {
    for y in 0..plane.row_count { Console.print("  {plane.row(y).map(byte => Int(byte))}") }
  }
}

fn main() {
  // 4x2 pixels of yuyv.
  capture: List<u8> = [1, 10, 2, 20, 3, 30, 4, 40, 5, 50, 6, 60, 7, 70, 8, 80]
  camera = Frame(capture, :yuyv, 4, 2)

  var call = Repacker(Target { layout: :nv12 })
  var self_view = Repacker(Target { layout: :nv12 }, mirrored: true)
  call.convert(camera, camera.whole(), picture => show("They see:", picture))
  self_view.convert(camera, camera.whole(), picture => show("You see:", picture))
}
