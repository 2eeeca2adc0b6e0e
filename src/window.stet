// Writes one rectangle of a caller's memory.

import ./bands
import ./frame { Frame, Pixel }
import ./job { Job }
import ./layout { Layout }
import ./solid { Solid }

// What goes in a rectangle. A picture has the rectangle's size.
internal type Paint = picture(Frame) | solid(Pixel)

// Where a rectangle's rows are in its buffers. Unlike a Frame, it doesn't borrow them, so they can
// be written. A plane that the layout doesn't have starts at 0, and has the last plane's stride.
internal type Window {
  layout: Layout,
  width: Size,
  height: Size,
  starts: [Size; 3],
  strides: [Size; 3],
  is_one_buffer: Bool,
}

internal fn Window.new(part: Frame, is_one_buffer: Bool) -> Window {
  (planes, last) = (part.planes, part.planes.size - 1)
  Window {
    layout: part.layout,
    width: part.width,
    height: part.height,
    starts: [
      planes[0].start,
      if last > 0 { planes[1].start } else { 0 },
      if last > 1 { planes[2].start } else { 0 },
    ],
    strides: [planes[0].stride, planes[min(1, last)].stride, planes[last].stride],
    is_one_buffer,
  }
}

// The buffers that the surface doesn't have are empty.
internal fn Window.write(
  self,
  paint: Paint,
  edit first: [u8],
  edit second: [u8],
  edit third: [u8],
) {
  [a, b, c] = @starts
  match (@layout.weave, @is_one_buffer) {
    (:semi_planar, true) => @write_planes(paint, edit first[a..b], edit first[b..], edit third)
    (:planar, true) => @write_planes(paint, edit first[a..b], edit first[b..c], edit first[c..])
    else => @write_planes(paint, edit first[a..], edit second[b..], edit third[c..])
  }
}

// Each plane begins at the rectangle's first sample.
fn Window.write_planes(self, paint: Paint, edit first: [u8], edit second: [u8], edit third: [u8]) {
  [stride, second_stride, third_stride] = @strides
  match paint {
    :picture(source) => {
      job = Job { source, layout: @layout, stride, second_stride, third_stride, padding: :kept }
      bands.write(job, edit first, edit second, edit third)
    }
    :solid(color) => {
      solid = Solid { color, layout: @layout, width: @width, height: @height }
      solid.write(0, stride, edit first)
      solid.write(1, second_stride, edit second)
      solid.write(2, third_stride, edit third)
    }
  }
}
