// The memory that a caller lends to a write or a fill.

import ./frame { Frame }

internal type BufferCount = Int where 1 <= it <= 3

// There's either one buffer, or one for each plane. Those after the first `count` are empty.
internal data Buffers { count: BufferCount, first: [u8], second: [u8], third: [u8] }

internal fn Buffers.new(
  count: BufferCount,
  first: [u8],
  second: [u8] = [],
  third: [u8] = [],
) -> Buffers {
  Buffers { count, first, second, third }
}

internal fn Buffers.nth(self, number: Int) -> [u8] {
  if number == 0 { @first } else if number == 1 { @second } else { @third }
}

// Which of the buffers a plane is in.
internal spec fn Buffers.number_of(self, plane: Int) -> Int {
  if @count == 1 { 0 } else { plane }
}

internal spec fn Buffers.has_no_extras(self) -> Bool {
  (@count >= 2 or @second.size == 0) and (@count == 3 or @third.size == 0)
}

// Whether a frame's planes are in these buffers. If they share one, they're in order and apart.
internal spec fn Buffers.hold(self, frame: Frame) -> Bool {
  planes = frame.planes
  (@count == 1 or @count == planes.size)
    and (every index, plane in planes {
      plane.lies_in(@nth(@number_of(index)), plane.start, plane.stride)
    })
    and (@count > 1 or planes.size < 2 or planes[0].end() <= planes[1].start)
    and (@count > 1 or planes.size < 3 or planes[1].end() <= planes[2].start)
}
