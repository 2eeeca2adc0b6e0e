import random
import /tests/canvas { captured }
import /tests/model
import ./frame { Frame, PlaneBytes }
import ./layout { Layout }
import ./owned { OwnedFrame }
import ./target { Target }

test band_height {
  1, 1_048_576     => 2
  1103, 2_153_707  => 36
  720, 1_382_400   => 36
  1080, 3_110_400  => 24
  2160, 12_441_600 => 12
  3, 30_000_000    => 2
}

fn write_stacked_bands(job: Job, height: Size, edit out: [u8]) {
  second = job.plane_size(0)
  third = second + job.plane_size(1)
  write_bands(job, height, edit out[..second], edit out[second..third], edit out[third..])
}

test "a frame that's written in bands is the same as one that's written whole" {
  (source, layout) = (each(Layout.all), each(Layout.all))
  var rng = random.new(1)
  noise = rng.bytes(200)
  var planes = List<PlaneBytes>()
  for plane in 0..source.weave.plane_count {
    planes.push(PlaneBytes { bytes: noise[plane..], stride: 17 })
  }

  target = Target { layout, spacing: :aligned(8) }
  for (height, band) in [(7, 2), (6, 4), (8, 4)] {
    frame = Frame.from_planes(planes, source, 5, height)
    whole = OwnedFrame(frame, target).into_bytes()
    var banded = List.filled(whole.size, u8(0xdd))
    write_stacked_bands(Job(frame, target), band, edit banded)
    expect banded == whole
  }
}

test "bands of strips agree with the model, and leave nothing of what was in the buffer" {
  (source, width) = (each(Layout.all), each(19, 67))
  picture = model.random_picture(source, width, 7, width)
  capture = captured(picture, source, 3, 0xee)
  for layout in Layout.all {
    expected = picture.resampled(layout).aligned_bytes(layout, 32)
    frame = capture.frame()
    var banded = List.filled(expected.size, u8(0xdd))
    write_stacked_bands(Job(frame, Target { layout, spacing: :aligned(32) }), 4, edit banded)
    expect banded == expected
  }
}

test "bands of a mirrored copy agree with the model" {
  (source, width) = (each(Layout.all), each(19, 66))
  picture = model.random_picture(source, width, 7, width)
  (capture, mirrored) = (captured(picture, source, 3, 0xee), picture.mirrored())
  for layout in Layout.all.filter(layout => model.mirrorable(width, source, layout) == width) {
    expected = mirrored.resampled(layout).aligned_bytes(layout, 32)
    (frame, target) = (capture.frame(), Target { layout, spacing: :aligned(32) })
    var banded = List.filled(expected.size, u8(0xdd))
    write_stacked_bands(Job(frame, target, mirrored: true), 4, edit banded)
    expect banded == expected
  }
}

test "bands that keep their padding write just the rows, with a stride for each plane" {
  (source, width) = (each(Layout.all), each(5, 19, 67))
  picture = model.random_picture(source, width, 7, width)
  capture = captured(picture, source, 3, 0xee)
  for layout in Layout.all {
    // The first plane's last row has no padding, and the others are followed by more than a band.
    var expected: List<List<u8>> = [[], [], []], strides: List<Size> = []
    for plane, rows in picture.resampled(layout).planes(layout) {
      expected[plane] = rows.join(List.filled(plane + 1, u8(0xdd)))
      expected[plane].grow_by(plane * 600, 0xdd)
      strides.push(rows[0].size + plane + 1)
    }

    strides.grow_to(3, strides[strides.size - 1])
    frame = capture.frame()
    job = Job {
      source: frame,
      layout,
      stride: strides[0],
      second_stride: strides[1],
      third_stride: strides[2],
      padding: :kept,
    }

    var planes = expected.map(plane => List.filled(plane.size, u8(0xdd)))
    write_bands(job, 4, edit planes[0], edit planes[1], edit planes[2])
    expect planes == expected
  }
}
