// Puts three pretend cameras on one picture, in memory that a pretend encoder handed over.

import repack { Crop, Frame, Layout, Pixel, Place, PlaceError, Surface }

const black = Pixel { y: 16, u: 128, v: 128 }

// Each camera sees one value in every sample, so that its tile stands out.
data Camera { layout: Layout, width: Int, size: Size, sample: u8, place: Place }

const cameras = [
  Camera { layout: :yuyv, width: 4, size: 16, sample: 50, place: Place { x: 0, y: 0 } },
  Camera { layout: :nv12, width: 4, size: 12, sample: 60, place: Place { x: 4, y: 0 } },
  Camera { layout: :i444, width: 3, size: 18, sample: 70, place: Place { x: 1, y: 2 } },
]

fn main() {
  // 8x4 pixels of nv12. Each row has two bytes of padding, which keep their 99.
  var memory = List.filled(10 * 6, u8(99))
  wall = Surface(memory, :nv12, 8, 4, stride: 10)
  wall.fill(edit memory, Crop { x: 0, y: 2, width: 8, height: 2 }, black)

  for camera in cameras {
    capture = List.filled(camera.size, camera.sample)
    frame = Frame(capture, camera.layout, camera.width, 2)
    wall.write(
      edit memory,
      frame,
      frame.whole(),
      camera.place,
    ) catch PlaceError.splits_surface_color(some(offer)) {
      Console.print(
        "The {camera.layout.name} camera would split a sample. It gets {offer.crop.width} columns from x = {offer.place.x} instead."
      )
      wall.write(edit memory, frame, offer.crop, offer.place)
    }
  }

  for row in memory.chunks(10) { Console.print("{row.map(byte => Int(byte))}") }
}
