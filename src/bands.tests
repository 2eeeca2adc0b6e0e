import random
import /tests/model
import ./frame { Frame, PlaneBytes }
import ./layout { Layout }
import ./owned { OwnedFrame }
import ./target { Target }

test band_height {
  1, 1_048_576     => 2
  1103, 2_153_707  => 36
  720, 1_382_400   => 36
  1080, 3_110_400  => 24
  2160, 12_441_600 => 12
  3, 30_000_000    => 2
}

test "a frame that's written in bands is the same as one that's written whole" {
  (source, layout) = (each(Layout.all), each(Layout.all))
  var rng = random.new(1)
  noise = rng.bytes(200)
  var planes = List<PlaneBytes>()
  for plane in 0..source.weave.plane_count {
    planes.push(PlaneBytes { bytes: noise[plane..], stride: 17 })
  }

  target = Target { layout, spacing: :aligned(8) }
  for (height, band) in [(7, 2), (6, 4), (8, 4)] {
    frame = Frame.from_planes(planes, source, 5, height)
    whole = OwnedFrame(frame, target).into_bytes()
    var banded = List.filled(whole.size, u8(0xdd))
    write_bands(Job(frame, target), band, edit banded)
    expect banded == whole
  }
}

test "bands of strips agree with the model, and leave nothing of what was in the buffer" {
  (source, width) = (each(Layout.all), each(19, 67))
  picture = model.random_picture(source, width, 7, width)
  capture = picture.captured(source, 3, 0xee)
  for layout in Layout.all {
    expected = picture.resampled(layout).aligned_bytes(layout, 32)
    frame = capture.frame()
    var banded = List.filled(expected.size, u8(0xdd))
    write_bands(Job(frame, Target { layout, spacing: :aligned(32) }), 4, edit banded)
    expect banded == expected
  }
}
