// Copies a frame into another layout.

import ./bands
import ./frame { Frame }
import ./job { Job }
import ./layout { Layout }
import ./target { Target }

// A frame that has its own bytes.
pub type OwnedFrame {
  bytes: List<u8>,
  layout: Layout,
  width: Size,
  height: Size,
  stride: Size,
  color_stride: Size,
}
  claim @width >= 1, @height >= 1

// Copies a frame into the target's layout, even if a view would do. Any padding in the copy is
// zero. To save an allocation, pass the bytes of an earlier one as `buffer`.
pub fn OwnedFrame.new(source: Frame, target: Target, take buffer: List<u8> = []) -> OwnedFrame {
  job = Job(source, target)
  var bytes = buffer
  bytes.truncate(job.size())
  bytes.grow_to(job.size(), 0)
  bands.write(job, edit bytes)

  OwnedFrame {
    bytes,
    layout: target.layout,
    width: source.width,
    height: source.height,
    stride: job.stride,
    color_stride: job.color_stride,
  }
}

pub fn OwnedFrame.frame(self) -> Frame {
  strides: [Size; 3] = [@stride, @color_stride, @color_stride]
  Frame.stacked(@bytes, @layout, @width, @height, strides[..@layout.weave.plane_count])
}

// Every row of every plane, in order.
pub fn OwnedFrame.into_bytes(take self) -> List<u8> { take @bytes }
