// Writes one rectangle of a caller's memory.

part proof_only/window_bytes, proof_only/window_pixels

import ./bands
import ./blending { blends }
import ./buffers { BufferCount, Buffers }
import ./crop { Crop }
import ./frame { Frame, Pixel }
import ./job { Job, copy_has_only_pixels, copy_has_picture }
import ./layout { Layout }
import ./proof_only/gaps { Rows }
import ./proof_only/painted
import ./proof_only/picture
import ./solid { Solid }

// What goes in a rectangle. A picture has the rectangle's size.
internal type Paint = picture(source: Frame, mirrored: Bool) | solid(Pixel)

// Where a rectangle's rows are in its buffers. Unlike a Frame, it doesn't borrow them, so they can
// be written. A plane that the layout doesn't have starts at 0, and has the last plane's stride.
internal type Window {
  layout: Layout,
  width: Size,
  height: Size,
  starts: [Size; 3],
  strides: [Size; 3],
  buffer_count: BufferCount,
}
  claim @width >= 1, @height >= 1, @has_strides()

internal fn Window.new(part: Frame, buffer_count: BufferCount) -> Window {
  claim result.is_of(part, buffer_count)

  (planes, last) = (part.planes, part.planes.size - 1)
  Window {
    layout: part.layout,
    width: part.width,
    height: part.height,
    starts: [
      planes[0].start,
      if last > 0 { planes[1].start } else { 0 },
      if last > 1 { planes[2].start } else { 0 },
    ],
    strides: [planes[0].stride, planes[min(1, last)].stride, planes[last].stride],
    buffer_count,
  }
}

// The buffers that the surface doesn't have are empty.
internal fn Window.write(
  self,
  paint: Paint,
  edit first: [u8],
  edit second: [u8],
  edit third: [u8],
) {
  spec before = Buffers(@buffer_count, old first, old second, old third)

  proved require @takes(paint), @fits(before)
  claim @has_paint(paint, Buffers(@buffer_count, first, second, third))
  claim @keeps_rest(before, Buffers(@buffer_count, first, second, third))

  [a, b, c] = @starts
  match (@layout.weave, @buffer_count) {
    (:semi_planar, 1) => @paint_planes(paint, edit first[a..b], edit first[b..], edit third)
    (:planar, 1) => @paint_planes(paint, edit first[a..b], edit first[b..c], edit first[c..])
    else => @paint_planes(paint, edit first[a..], edit second[b..], edit third[c..])
  }
}

// Each plane begins at the rectangle's first sample.
fn Window.paint_planes(self, paint: Paint, edit first: [u8], edit second: [u8], edit third: [u8]) {
  proved require @takes(paint),
    @has_room(0, first.size),
    @has_room(1, second.size),
    @has_room(2, third.size)
  claim @has_plane(paint, 0, first, 0), @rows(0).keep_gaps(old first, first)
  claim @has_plane(paint, 1, second, 0), @rows(1).keep_gaps(old second, second)
  claim @has_plane(paint, 2, third, 0), @rows(2).keep_gaps(old third, third)

  match paint {
    :picture(source, mirrored) =>
      bands.write(@job(source, mirrored), edit first, edit second, edit third)
    :solid(color) => {
      solid = @solid(color)
      solid.write(0, @strides[0], edit first)
      solid.write(1, @strides[1], edit second)
      solid.write(2, @strides[2], edit third)
    }
  }
}

fn Window.job(self, source: Frame, mirrored: Bool) -> Job {
  require source.width == @width, source.height == @height
  require not blends(source, @width, @layout, mirrored)
  claim never panics

  [stride, second_stride, third_stride] = @strides
  Job { source, layout: @layout, stride, second_stride, third_stride, padding: :kept, mirrored }
}

fn Window.solid(self, color: Pixel) -> Solid {
  claim never panics

  Solid { color, layout: @layout, width: @width, height: @height }
}
