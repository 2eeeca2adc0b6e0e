// What a write to a window does to each byte of its buffers. None of this is compiled.

part of window

spec fn Window.rows(self, plane: Int) -> Rows {
  require 0 <= plane < 3

  Rows.of_plane(@layout, plane, @width, @height, @strides[plane])
}

spec fn Window.has_strides(self) -> Bool {
  last = @layout.weave.plane_count - 1
  (last >= 1 or @strides[1] == @strides[0])
    and (last == 2 or @strides[2] == @strides[1])
    and (last >= 1 or @starts[1] == 0)
    and (last == 2 or @starts[2] == 0)
    and @has_stride(0)
    and @has_stride(1)
    and @has_stride(2)
}

spec fn Window.has_stride(self, plane: Int) -> Bool {
  require 0 <= plane < 3

  rows = @rows(plane)
  rows.size <= rows.stride and rows.stride * rows.count <= Size.largest()
}

// Whether its rows are where a frame's are.
internal spec fn Window.is_of(self, part: Frame, buffer_count: Int) -> Bool {
  part.has_shape(@layout, @width, @height)
    and @buffer_count == buffer_count
    and every index, plane in part.planes {
      plane.start == @starts[index] and plane.stride == @strides[index]
    }
}

internal spec fn Window.takes(self, paint: Paint) -> Bool {
  if paint is :picture(source, mirrored) {
    source.width == @width
      and source.height == @height
      and not blends(source, @width, @layout, mirrored)
  }
}

// Whether `size` bytes have room for a plane's rows. One that the layout lacks has to be empty.
spec fn Window.has_room(self, plane: Int, size: Int) -> Bool {
  require 0 <= plane < 3

  if plane < @layout.weave.plane_count { @rows(plane).span() <= size } else { size == 0 }
}

// Whether each plane ends inside its buffer, and before any other plane that follows it there.
internal spec fn Window.fits(self, buffers: Buffers) -> Bool {
  (count, [a, b, c]) = (@layout.weave.plane_count, @starts)
  buffers.count == @buffer_count and buffers.has_no_extras() and match (count, buffers.count) {
    (2, 1) => @has_room(0, b - a) and @has_room(1, buffers.first.size - b)
    (3, 1) => @has_room(0, b - a) and @has_room(1, c - b) and @has_room(2, buffers.first.size - c)
    else => count == buffers.count
      and @has_room(0, buffers.first.size - a)
      and @has_room(1, buffers.second.size - b)
      and @has_room(2, buffers.third.size - c)
  }
}

// What byte `at` of row y of a plane has to be.
spec fn Window.byte(self, paint: Paint, plane: Int, at: Int, y: Int) -> u8 {
  opaque

  if not (@takes(paint) and 0 <= plane < 3 and at >= 0) { return 0 }
  match paint {
    :picture(source, mirrored) => @job(source, mirrored).byte(plane, at, y)
    :solid(color) => @solid(color).pattern(plane)[at % 4]
  }
}

// Whether a plane's rows are painted, if they begin at `start`.
spec fn Window.has_plane(self, paint: Paint, plane: Int, out: [u8], start: Int) -> Bool {
  require 0 <= plane < 3

  rows = @rows(plane)
  every y in 0..rows.count {
    every at in 0..rows.size {
      out.get(start + y * rows.stride + at) == @byte(paint, plane, at, y)
    }
  }
}

internal spec fn Window.has_paint(self, paint: Paint, buffers: Buffers) -> Bool {
  @has_plane(paint, 0, buffers.first, @starts[0])
    and @has_plane(paint, 1, buffers.nth(buffers.number_of(1)), @starts[1])
    and @has_plane(paint, 2, buffers.nth(buffers.number_of(2)), @starts[2])
}

// Whether nothing but its rows has changed.
internal spec fn Window.keeps_rest(self, before: Buffers, after: Buffers) -> Bool {
  @keeps_rest_of(0, before.first, after.first)
    and @keeps_rest_of(1, before.second, after.second)
    and @keeps_rest_of(2, before.third, after.third)
}

spec fn Window.keeps_rest_of(self, number: Int, before: [u8], after: [u8]) -> Bool {
  require 0 <= number < 3

  after.size == before.size and every i in 0..before.size {
    after[i] == before[i]
      or if @buffer_count == 1 {
        number == 0 and (@covers(0, i) or @covers(1, i) or @covers(2, i))
      } else {
        @covers(number, i)
      }
  }
}

// Whether byte i of a plane's buffer is in one of that plane's rows.
spec fn Window.covers(self, plane: Int, i: Int) -> Bool {
  require 0 <= plane < 3

  @rows(plane).cover(i - @starts[plane])
}
