// `convert` and `Repacker`, without a mirror.

import repack { Crop, Frame, Layout, Repacker, Spacing, Target }
import sim
import ./canvas { captured }
import ./model { Picture }

// Checks all that a result promises: its layout, its pixels and its spacing.
fn meets(frame: Frame, target: Target, expected: Picture) -> Bool {
  is_spaced = match target.spacing {
    :strided => true
    :tight => frame.tight_bytes() is some(bytes) and bytes == expected.tight_bytes(target.layout)
    :aligned(alignment) => frame.planes.all(plane => {
      every y in 0..plane.row_count { (plane.start + y * plane.stride) % alignment == 0 }
    })
  }

  frame.layout == target.layout and model.shows(frame, expected) and is_spaced
}

test "a view is used if it will do, and a copy if it won't" {
  bytes: List<u8> = [1, 2, 99, 99, 3, 4, 99, 99, 10, 20, 99, 99]
  frame = Frame(bytes, :nv12, 2, 2, stride: 4)
  expect repack.convert(frame, frame.whole(), Target { layout: :nv12, spacing: :strided })
    is :view(_)

  tight = repack.convert(frame, frame.whole(), Target { layout: :nv12 })
  expect tight is :copied(_)
  expect (try tight.frame().tight_bytes()) == [1, 2, 3, 4, 10, 20]
}

test "only the source's sharing limits a crop" {
  area = Crop { x: 1, y: 1, width: 3, height: 3 }
  shared_color = captured(model.random_picture(:nv12, 6, 6, 1), :nv12, 0, 0)
  expect repack.convert(shared_color.frame(), area, Target { layout: :i444 }) fails :splits_color(
    Crop { x: 0, y: 0, width: 4, height: 4 }
  )

  picture = model.random_picture(:i444, 6, 6, 1)
  full_color = captured(picture, :i444, 0, 0)
  target = Target { layout: :nv12 }
  repacked = repack.convert(full_color.frame(), area, target)
  expect meets(repacked.frame(), target, picture.cropped(area).resampled(:nv12))
}

test "every valid crop of a small frame reaches every layout and spacing" {
  source = each(Layout.all)
  picture = model.random_picture(source, 4, 3, 5)
  bytes = picture.tight_bytes(source)
  frame = Frame(bytes, source, 4, 3)
  for area in model.all_crops(4, 3).filter(area => not picture.is_split_by(area)) {
    for layout in Layout.all {
      expected = picture.cropped(area).resampled(layout)
      for spacing in [Spacing.tight, :strided, :aligned(4)] {
        target = Target { layout, spacing }
        expect meets(repack.convert(frame, area, target).frame(), target, expected)
      }
    }
  }
}

type Small = Int where 0 <= it <= 5
type SmallAlignment = u32 where 1 <= it <= 64

// A camera's frame, and how much of each side is cropped off, in color samples.
data Shot { layout: Layout, width: u8, height: Small, padding: u8, margins: [Small; 4], seed: u8 }

test "a Repacker agrees with the model, whatever it converted before" (
  shots: List<Shot>,
  layout: Layout,
  alignment: SmallAlignment?,
) {
  target = Target { layout, spacing: if alignment is some(n) { :aligned(n) } else { :tight } }
  var repacker = Repacker(target)
  for shot in shots {
    (across, down, _) = model.definition(shot.layout)
    [left, top, right, bottom] = shot.margins
    var area = Crop {
      x: left * across,
      y: top * down,
      width: Int(shot.width) + 1,
      height: shot.height + 1,
    }

    // Only an edge that's also the frame's can end partway through a sample.
    if right > 0 { area.width = area.width.round_up(across) }
    if bottom > 0 { area.height = area.height.round_up(down) }

    width = area.x + area.width + right
    picture = model.random_picture(shot.layout, width, area.y + area.height + bottom, shot.seed)
    capture = captured(picture, shot.layout, shot.padding, 0xee)
    expected = picture.cropped(area).resampled(layout)
    expect repacker.convert(capture.frame(), area, frame => meets(frame, target, expected))
  }
}

type Busy {}

test "a Repacker carries on after a refused crop, or a failure in its caller" {
  picture = model.random_picture(:yuyv, 4, 2, 1)
  capture = captured(picture, :yuyv, 0, 0)
  frame = capture.frame()
  target = Target { layout: :i420 }
  var repacker = Repacker(target)
  expect repacker.convert(
    frame,
    Crop { ..frame.whole(), width: 5 },
    _ => 0,
  ) fails repack.CropError.outside_frame
  expect repacker.convert(frame, frame.whole(), _ => { fail Busy {} }) fails Busy {}
  expect repacker.convert(frame, frame.whole(), result => {
    meets(result, target, picture.resampled(:i420))
  })
}

test "whichever way a frame was made, its tight bytes are those of its picture" {
  (source, padding) = (each(Layout.all), each(0, 2))
  picture = model.random_picture(source, 3, 2, 1)
  capture = captured(picture, source, padding, 0xee)
  for area in model.all_crops(3, 2).filter(area => not picture.is_split_by(area)) {
    expect has_no_stray_bytes(capture.frame().cropped(area), picture.cropped(area))
    for layout in Layout.all {
      expected = picture.cropped(area).resampled(layout)
      for spacing in [Spacing.tight, :strided, :aligned(4)] {
        repacked = repack.convert(capture.frame(), area, Target { layout, spacing })
        expect has_no_stray_bytes(repacked.frame(), expected)
      }
    }
  }
}

fn has_no_stray_bytes(frame: Frame, expected: Picture) -> Bool {
  bytes = frame.tight_bytes() else return true
  bytes == expected.tight_bytes(frame.layout)
}

test "a Repacker doesn't allocate another buffer after a failure in its caller" {
  bytes = List.filled(128 * 64 * 2, u8(0))
  frame = Frame(bytes, :yuyv, 128, 64)
  var repacker = Repacker(Target { layout: :uyvy })
  expect repacker.convert(frame, frame.whole(), _ => { fail Busy {} }) fails Busy {}
  expect sim.bytes_allocated(() => repacker.convert(frame, frame.whole(), _ => {})) < bytes.size
}

// One call of a Repacker whose target is uyvy, which may give a view, a copy or a refusal.
data Call { is_view: Bool, x: Small, height: Small, is_busy: Bool }

test "once a Repacker has copied its largest frame, no run of calls allocates a buffer" (
  calls: List<Call>,
) {
  row_size = 1024
  bytes = List.filled(row_size * 5, u8(0))
  var repacker = Repacker(Target { layout: :uyvy })
  largest = Frame(bytes, :yuyv, row_size / 2, 5)
  repacker.convert(largest, largest.whole(), _ => {})

  for call in calls {
    frame = Frame(bytes, if call.is_view { :uyvy } else { :yuyv }, row_size / 2, 5)
    area = Crop { x: call.x, y: 0, width: frame.width - call.x, height: call.height }
    allocated = sim.bytes_allocated(() => {
      repacker.convert(frame, area, _ => {
        if call.is_busy { fail Busy {} }
      }) catch _ {}
    })

    // A frame's list of planes takes a little, but any copy is nearly a row or more.
    expect allocated < row_size / 2
  }
}
