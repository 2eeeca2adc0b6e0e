// Mirrored conversions, streams and kept copies, and the widths that they refuse. Mirrored writes
// are in writes.tests.

import repack { Crop, CropError, Frame, Layout, OwnedFrame, Repacker, Spacing, Target }
import sim
import ./canvas { captured }
import ./helpers { crop, i444_3x1, nv12_3x1, nv12_5x1, padded_yuyv_4x2, seventy_sevens }
import ./model

fn mirrored_4x2(layout: Layout) -> List<u8>? {
  repacked =
    repack.convert(padded_yuyv_4x2(), padded_yuyv_4x2().whole(), Target { layout }, mirrored: true)
  copy try repacked.frame().tight_bytes()
}

test mirrored_4x2 {
  :yuyv => [4, 30, 3, 40, 2, 10, 1, 20, 8, 71, 7, 81, 6, 50, 5, 60]
  :nv12 => [4, 3, 2, 1, 8, 7, 6, 5, 51, 61, 30, 40]
  :i444 => [4, 3, 2, 1, 8, 7, 6, 5, 30, 30, 10, 10, 71, 71, 50, 50, 40, 40, 20, 20, 81, 81, 60, 60]
}

test "a picture is mirrored even where a view would have done without the mirror" {
  target = Target { layout: :yuyv, spacing: :strided }
  repacked = repack.convert(padded_yuyv_4x2(), padded_yuyv_4x2().whole(), target, mirrored: true)
  expect repacked.frame().planes[0].row(0) == [4, 30, 3, 40, 2, 10, 1, 20]
  expect repacked.frame().planes[0].row(1) == [8, 71, 7, 81, 6, 50, 5, 60]
}

test "a stream and a kept copy give the bytes that a single conversion does" {
  (target, expected) = (Target { layout: :nv12 }, try mirrored_4x2(:nv12))
  expect OwnedFrame.mirrored(padded_yuyv_4x2(), target).into_bytes() == expected

  var repacker = Repacker(target, mirrored: true)
  for _ in 0..2 {
    expect repacker.convert(
      padded_yuyv_4x2(),
      padded_yuyv_4x2().whole(),
      made => made.tight_bytes() == expected[..],
    )
  }
}

test "a crop is in the camera's columns, and is cut or refused before it's mirrored" {
  target = Target { layout: :i422, spacing: :aligned(4) }
  area = Crop { x: 2, y: 0, width: 2, height: 2 }
  :copied(copied) =
    repack.convert(padded_yuyv_4x2(), area, target, mirrored: true) else panic("it's a view")
  expect copied.into_bytes() == [
    4, 3, 0, 0, 0, 0, 0, 0, 8, 7, 0, 0, 0, 0, 0, 0, 30, 0, 0, 0, 71, 0, 0, 0, 40, 0, 0, 0, 81, 0, 0,
    0,
  ]

  split = Crop { x: 1, y: 0, width: 1, height: 2 }
  expect repack.convert(padded_yuyv_4x2(), split, target, mirrored: true) fails :splits_color(Crop {
    x: 0,
    y: 0,
    width: 2,
    height: 2,
  })
}

test "every valid crop of a small frame is mirrored or refused, and only a column is a view" {
  source = each(Layout.all)
  picture = model.random_picture(source, 5, 3, 5)
  capture = captured(picture, source, 2, 0xee)
  frame = capture.frame()
  for area in model.all_crops(5, 3).filter(area => not picture.is_split_by(area)) {
    mirrored = picture.cropped(area).mirrored()
    for layout in Layout.all {
      for spacing in [Spacing.tight, :strided] {
        target = Target { layout, spacing }
        width = model.mirrorable(area.width, source, layout)
        if width < area.width {
          expect repack.convert(frame, area, target, mirrored: true) fails CropError(reason)
            and reason == :splits_color(Crop { ..area, width })
          continue
        }

        repacked = repack.convert(frame, area, target, mirrored: true)
        expect model.shows(repacked.frame(), mirrored.resampled(layout))
        expect (repacked is :view(_))
          == (area.width == 1 and repack.convert(frame, area, target) is :view(_))
      }
    }
  }
}

test "a mirrored stream reuses its buffer" {
  (width, layout) = each((512, Layout.yuyv), (511, Layout.nv24))
  bytes = List.filled(1024 * 8, u8(0))
  frame = Frame(bytes, :yuyv, width, 8)
  var repacker = Repacker(Target { layout }, mirrored: true)
  repacker.convert(frame, frame.whole(), _ => {})
  expect sim.bytes_allocated(() => repacker.convert(frame, frame.whole(), _ => {})) < 512
}

fn mirrored_row(bytes: [u8], layout: Layout, width: Int, to: Layout) -> List<u8> {
  OwnedFrame.mirrored(Frame(bytes, layout, width, 1), Target { layout: to }).into_bytes()
}

// These were worked out by hand. An odd width pairs its pixels from the mirror image's left edge.
test mirrored_row {
  [1, 10, 2, 20], :yuyv, 2, :yuyv                    => [2, 10, 1, 20]
  [1, 10, 99, 20], :yuyv, 1, :uyvy                   => [10, 1, 20, 1]
  [1, 10, 2, 20, 3, 31, 99, 40], :yuyv, 3, :i444     => [3, 2, 1, 31, 10, 10, 40, 20, 20]
  [1, 2, 3, 10, 11, 50, 20, 30, 60], :i444, 3, :nv12 => [3, 2, 1, 31, 45, 10, 20]
}

expect mirrored_row([1, 10, 2, 20, 3, 31, 99, 40], :yuyv, 3, :yuyv) fails CropError.splits_color(
  Crop { width: 2, .. }
)

test "every pair agrees with the model, at odd and even widths on each side of a strip's" {
  (source, width) = (each(Layout.all), each(1, 2, 3, 14, 15, 16, 17, 62, 63, 64, 65, 66, 67))
  picture = model.random_picture(source, width, 3, width)
  (capture, mirrored) = (captured(picture, source, 3, 0xee), picture.mirrored())
  for layout in Layout.all {
    expected = mirrored.resampled(layout).aligned_bytes(layout, 8)
    used = List.filled(expected.size, u8(0xdd))
    target = Target { layout, spacing: :aligned(8) }
    if model.mirrorable(width, source, layout) == width {
      expect OwnedFrame.mirrored(capture.frame(), target, used).into_bytes() == expected
    } else {
      expect OwnedFrame.mirrored(capture.frame(), target, used) fails CropError(reason)
        and reason == :splits_color(Crop { x: 0, y: 0, width: width - 1, height: 3 })
    }
  }
}

test "a mirror that would blend colors is offered the crop without its last column" {
  (source, target) = (nv12_3x1(), Target { layout: each(Layout.nv12, :yuyv) })
  (whole, expected) = (source.whole(), CropError.splits_color(crop(0, 0, 2, 1)))
  expect repack.convert(source, whole, target, mirrored: true) fails CropError(reason)
    and reason == expected

  var repacker = Repacker(target, mirrored: true)
  expect repacker.convert(source, whole, _ => {}) fails CropError(reason) and reason == expected
  expect OwnedFrame.mirrored(source, target) fails CropError(reason) and reason == expected
}

test "a kept copy's offer is in the columns of the frame that it was given" {
  (area, target) = (crop(2, 0, 3, 1), Target { layout: :nv12 })
  expect repack.convert(nv12_5x1(), area, target, mirrored: true) fails CropError(reason)
    and reason == :splits_color(crop(2, 0, 2, 1))

  (part, offer) = (nv12_5x1().cropped(area), crop(0, 0, 2, 1))
  expect OwnedFrame.mirrored(part, target) fails CropError(reason)
    and reason == :splits_color(offer)
  expect OwnedFrame.mirrored(part.cropped(offer), target).into_bytes() == [4, 3, 30, 40]
}

// What's offered for the last two columns of the 3x1 nv12 frame.
fn offer_for_last_two(layout: Layout, mirrored: Bool) -> Crop? {
  (area, target) = (crop(1, 0, 2, 1), Target { layout })
  _ = repack.convert(nv12_3x1(), area, target, mirrored) catch :splits_color(offer) { return offer }
  none
}

test offer_for_last_two {
  :nv12, true  => crop(0, 0, 2, 1)
  :i444, true  => crop(0, 0, 3, 1)
  :nv12, false => crop(0, 0, 3, 1)
}

test "an odd crop that splits one of the camera's samples is still offered the crop that holds it" {
  capture = seventy_sevens(8)
  (source, target) = (Frame(capture, :nv12, 4, 1), Target { layout: :nv12 })
  expect repack.convert(source, crop(each(0, 1), 0, 3, 1), target, mirrored: true) fails CropError(
    reason
  ) and reason == :splits_color(source.whole())
}

fn mirrored_bytes(source: Frame, area: Crop, layout: Layout) -> List<u8>? {
  repacked = repack.convert(source, area, Target { layout }, mirrored: true)
  copy try repacked.frame().tight_bytes()
}

test mirrored_bytes {
  nv12_3x1(), crop(0, 0, 2, 1), :nv12 => [2, 1, 10, 20]
  nv12_3x1(), crop(0, 0, 3, 1), :i444 => [3, 2, 1, 200, 10, 10, 220, 20, 20]
  nv12_3x1(), crop(2, 0, 1, 1), :nv12 => [3, 200, 220]
  i444_3x1(), crop(0, 0, 3, 1), :nv12 => [3, 2, 1, 26, 55, 10, 40]
}
