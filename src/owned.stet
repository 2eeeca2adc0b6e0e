// Copies a frame into another layout.

import ./bands
import ./blending { blends, is_unblended, refuse_blending }
import ./crop { CropError }
import ./frame { Frame }
import ./job { Job, copy_has_picture, copy_size, is_huge, too_large }
import ./layout { Layout }
import ./plane { rows_are_aligned, stays_aligned }
import ./proof_only/picture { is_repacked, sample_of }
import ./strides { described_stride }
import ./target { Target }

// A frame that has its own bytes.
pub type OwnedFrame {
  bytes: List<u8>,
  layout: Layout,
  width: Size,
  height: Size,
  stride: Size,
  color_stride: Size,
} where width >= 1, height >= 1
  claim @stride >= @layout.row_size(0, @width)
  claim @color_stride == described_stride(@layout, @layout.weave.plane_count - 1, @width, @stride)
  claim @bytes.size == @start_of(@layout.weave.plane_count)
  claim copy_size(@layout, @height, @stride, @color_stride) <= Size.max_items()
  claim repeats_last_brightness(@bytes, @layout, @width, @height, @stride)

// Whether each packed row of odd width has its last pixel's brightness in the spare place too.
spec fn repeats_last_brightness(
  bytes: [u8],
  layout: Layout,
  width: Int,
  height: Int,
  stride: Int,
) -> Bool {
  opaque

  (spare, last) = (picture.brightness_at(layout, width), picture.brightness_at(layout, width - 1))
  if layout.weave.is_packed and width % 2 == 1 {
    every y in 0..height {
      bytes.get(y * stride + spare) == bytes.get(y * stride + last)
    }
  }
}

// How many bytes the planes before this one take.
spec fn OwnedFrame.start_of(self, plane: Int) -> Int {
  color_size = @color_stride * (sample_of(@height - 1, @layout.sharing.down) + 1)
  match plane {
    0 => 0
    1 => @stride * @height
    2 => @stride * @height + color_size
    else => @stride * @height + 2 * color_size
  }
}

// Whether `frame` is this one, with its planes one after another in its bytes.
spec fn OwnedFrame.is_read_by(self, frame: Frame) -> Bool {
  frame.has_shape(@layout, @width, @height)
    and frame.is_copy_in_one_buffer()
    and every index, plane in frame.planes {
      plane.lies_in(@bytes, @start_of(index), if index == 0 { @stride } else { @color_stride })
    }
}

// Whether each byte is what Job.byte says, or else is padding and is zero.
internal spec fn OwnedFrame.is_copy_of(
  self,
  source: Frame,
  target: Target,
  mirrored: Bool,
) -> Bool {
  (@layout, @width, @height) == (target.layout, source.width, source.height)
    and not blends(source, @width, @layout, mirrored)
    and @job(source, mirrored).is_for(source, target)
    and @job(source, mirrored).is_copy(@bytes)
}

spec fn OwnedFrame.job(self, source: Frame, mirrored: Bool) -> Job {
  require source.width == @width, source.height == @height
  require not blends(source, @width, @layout, mirrored)

  Job {
    source,
    layout: @layout,
    stride: @stride,
    second_stride: @color_stride,
    third_stride: @color_stride,
    padding: :zeroed,
    mirrored,
  }
}

// Copies a frame into the target's layout, even if a view would do. Any padding in the copy is
// zero. To save an allocation, pass the bytes of an earlier one as `buffer`.
pub fn OwnedFrame.new(source: Frame, target: Target, take buffer: List<u8> = []) -> OwnedFrame {
  claim never panics except [too_large]
  claim before too_large() { is_huge(source, target) }
  claim result.is_copy_of(source, target, false)
  claim result.frame().meets(target), is_repacked(result.frame(), source, source.whole(), false)

  OwnedFrame.copy_of(source, target, buffer, false)
}

// Like `new`, but the copy has left and right exchanged. It refuses an odd width of 3 or more if
// both layouts share color across, and offers the frame without its last column.
pub fn OwnedFrame.mirrored(source: Frame, target: Target, take buffer: List<u8> = []) -> OwnedFrame
    fails CropError {
  claim never panics except [too_large]
  claim before too_large() { is_huge(source, target) }
  claim fails == blends(source, source.width, target.layout, true)
  claim if fails reason {
    reason is :splits_color(offer)
      and is_unblended(offer, source, source.whole(), target.layout, true)
  }

  claim if succeeds {
    result.is_copy_of(source, target, true)
      and result.frame().meets(target)
      and is_repacked(result.frame(), source, source.whole(), true)
  }

  refuse_blending(source, source.whole(), target.layout, true)
  OwnedFrame.copy_of(source, target, buffer, true)
}

internal fn OwnedFrame.copy_of(
  source: Frame,
  target: Target,
  take buffer: List<u8>,
  mirrored: Bool,
) -> OwnedFrame {
  require not blends(source, source.width, target.layout, mirrored)
  claim never panics except [too_large]
  claim before too_large() { is_huge(source, target) }
  claim result.is_copy_of(source, target, mirrored)
  claim result.frame().meets(target), is_repacked(result.frame(), source, source.whole(), mirrored)

  job = Job(source, target, mirrored)
  size = job.size()
  var bytes = buffer
  bytes.truncate(size)
  bytes.grow_to(size, 0)
  bands.write_stacked(job, edit bytes)
  proof copy_repeats_last_brightness(job, bytes)

  owned = OwnedFrame {
    bytes,
    layout: target.layout,
    width: source.width,
    height: source.height,
    stride: job.stride,
    color_stride: job.second_stride,
  }

  proof {
    copy_is_spaced(owned, owned.frame(), source, target, mirrored)
    copy_is_shown(owned, owned.frame(), source, target, mirrored)
    copy_has_picture(job, owned.frame())
  }

  owned
}

pub fn OwnedFrame.frame(self) -> Frame {
  claim never panics
  claim @is_read_by(result)

  strides: [Size; 3] = [@stride, @color_stride, @color_stride]
  Frame.stacked(@bytes, @layout, @width, @height, strides[..@layout.weave.plane_count]).as_copy()
}

// Every row of every plane, in order. `Frame.new` reads them again, given the first plane's stride.
pub fn OwnedFrame.into_bytes(take self) -> List<u8> {
  claim result == @bytes

  take @bytes
}

// Any copy's bytes, described as one buffer with its first stride, give the same picture.
internal proof fn bytes_give_the_picture_back(owned: OwnedFrame) {
  claim reads_as(owned.into_bytes(), owned.frame())
}

spec fn reads_as(bytes: [u8], copied: Frame) -> Bool {
  again = Frame(
    bytes,
    copied.layout,
    copied.width,
    copied.height,
    copied.planes[0].stride,
  ) catch _ {
    return false
  }

  again.planes == copied.planes and picture.shows(again, copied, copied.whole())
}

proof fn copy_repeats_last_brightness(job: Job, bytes: [u8]) {
  require job.is_copy(bytes)
  claim repeats_last_brightness(bytes, job.layout, job.source.width, job.source.height, job.stride)
}

proof fn copy_is_spaced(
  owned: OwnedFrame,
  frame: Frame,
  source: Frame,
  target: Target,
  mirrored: Bool,
) {
  require owned.is_copy_of(source, target, mirrored), owned.is_read_by(frame)
  claim frame.meets(target)

  if target.spacing is :aligned(alignment) {
    color_rows = sample_of(owned.height - 1, owned.layout.sharing.down) + 1
    stays_aligned(owned.start_of(1), color_rows, owned.color_stride, alignment)

    prove every plane in frame.planes { plane.has_rows_at_multiples(alignment) } by {
      rows_are_aligned(plane, alignment)
    }
  }
}

proof fn copy_is_shown(
  owned: OwnedFrame,
  frame: Frame,
  source: Frame,
  target: Target,
  mirrored: Bool,
) {
  require owned.is_copy_of(source, target, mirrored), owned.is_read_by(frame)
  claim owned.job(source, mirrored).is_shown_by(frame)

  prove every index, plane in frame.planes {
    every y in 0..plane.row_count {
      every at in 0..plane.row_size {
        plane.byte(at, y) == owned.job(source, mirrored).byte(index, at, y)
      }
    }
  } by {
    plane_has_bytes(owned, frame, source, target, mirrored, index, at, y)
  }
}

proof fn plane_has_bytes(
  owned: OwnedFrame,
  frame: Frame,
  source: Frame,
  target: Target,
  mirrored: Bool,
  plane: Int,
  at: Int,
  y: Int,
) {
  require owned.is_copy_of(source, target, mirrored), owned.is_read_by(frame)
  require 0 <= plane < frame.planes.size
  require 0 <= at < frame.planes[plane].row_size, 0 <= y < frame.planes[plane].row_count
  claim frame.planes[plane].byte(at, y) == owned.job(source, mirrored).byte(plane, at, y)
}
