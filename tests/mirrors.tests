import repack { Frame, Layout, OwnedFrame, Target }
import ./model

fn mirrored_row(bytes: [u8], layout: Layout, width: Int, to: Layout) -> List<u8> {
  OwnedFrame(Frame(bytes, layout, width, 1), Target { layout: to }, mirrored: true).into_bytes()
}

// These were worked out by hand. An odd width pairs its pixels from the mirror image's left edge.
test mirrored_row {
  [1, 10, 2, 20], :yuyv, 2, :yuyv                    => [2, 10, 1, 20]
  [1, 10, 99, 20], :yuyv, 1, :uyvy                   => [10, 1, 20, 1]
  [1, 10, 2, 20, 3, 31, 99, 40], :yuyv, 3, :i444     => [3, 2, 1, 31, 10, 10, 40, 20, 20]
  [1, 10, 2, 20, 3, 31, 99, 40], :yuyv, 3, :yuyv     => [3, 21, 2, 30, 1, 10, 1, 20]
  [1, 2, 3, 10, 11, 50, 20, 30, 60], :i444, 3, :nv12 => [3, 2, 1, 31, 45, 10, 20]
}

test "every pair agrees with the model, at odd and even widths on each side of a strip's" {
  (source, width) = (each(Layout.all), each(1, 2, 3, 14, 15, 16, 17, 62, 63, 64, 65, 66, 67))
  picture = model.random_picture(source, width, 3, width)
  (capture, mirrored) = (picture.captured(source, 3, 0xee), picture.mirrored())
  for layout in Layout.all {
    expected = mirrored.resampled(layout).aligned_bytes(layout, 8)
    used = List.filled(expected.size, u8(0xdd))
    target = Target { layout, spacing: :aligned(8) }
    expect OwnedFrame(capture.frame(), target, used, mirrored: true).into_bytes() == expected
  }
}
