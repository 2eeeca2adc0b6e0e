import repack {
  Crop, CropError, Frame, Layout, Offer, OwnedFrame, Place, PlaceError, Repacker, Surface, Target,
}
import ./helpers { at, crop, i444_3x1, nv12_3x1, offered, seventy_sevens }

test "a mirror that would blend colors is offered the crop without its last column" {
  (source, target) = (nv12_3x1(), Target { layout: each(Layout.nv12, :yuyv) })
  (whole, expected) = (source.whole(), CropError.splits_color(crop(0, 0, 2, 1)))
  expect repack.convert(source, whole, target, mirrored: true) fails CropError(reason)
    and reason == expected

  var repacker = Repacker(target, mirrored: true)
  expect repacker.convert(source, whole, _ => {}) fails CropError(reason) and reason == expected
  expect OwnedFrame.mirrored(source, target) fails CropError(reason) and reason == expected
}

// What's offered for the last two columns of the 3x1 nv12 frame.
fn offer_for_last_two(layout: Layout, mirrored: Bool) -> Crop? {
  (area, target) = (crop(1, 0, 2, 1), Target { layout })
  _ = repack.convert(nv12_3x1(), area, target, mirrored) catch :splits_color(offer) { return offer }
  none
}

test offer_for_last_two {
  :nv12, true  => crop(0, 0, 2, 1)
  :i444, true  => crop(0, 0, 3, 1)
  :nv12, false => crop(0, 0, 3, 1)
}

test "an odd crop that splits one of the camera's samples is still offered the crop that holds it" {
  capture = seventy_sevens(8)
  (source, target) = (Frame(capture, :nv12, 4, 1), Target { layout: :nv12 })
  expect repack.convert(source, crop(each(0, 1), 0, 3, 1), target, mirrored: true) fails CropError(
    reason
  ) and reason == :splits_color(source.whole())
}

fn mirrored_bytes(source: Frame, area: Crop, layout: Layout) -> List<u8>? {
  repacked = repack.convert(source, area, Target { layout }, mirrored: true)
  copy try repacked.frame().tight_bytes()
}

test mirrored_bytes {
  nv12_3x1(), crop(0, 0, 2, 1), :nv12 => [2, 1, 10, 20]
  nv12_3x1(), crop(0, 0, 3, 1), :i444 => [3, 2, 1, 200, 10, 10, 220, 20, 20]
  nv12_3x1(), crop(2, 0, 1, 1), :nv12 => [3, 200, 220]
  i444_3x1(), crop(0, 0, 3, 1), :nv12 => [3, 2, 1, 26, 55, 10, 40]
}

test "a write that would blend colors loses its last column, even at the surface's odd edge" {
  var bytes = seventy_sevens(12)
  (surface, source, whole) = (Surface(bytes, :yuyv, 5, 1), nv12_3x1(), nv12_3x1().whole())
  expect surface.write(edit bytes, source, whole, at(2, 0), mirrored: true) fails PlaceError(reason)
    and reason == offered(crop(0, 0, 2, 1), at(2, 0))
  expect surface.write(
    edit bytes,
    source,
    whole,
    at(4, 0),
    mirrored: true,
  ) fails PlaceError.outside_surface
  expect bytes == seventy_sevens(12)

  surface.write(edit bytes, source, crop(0, 0, 2, 1), at(2, 0), mirrored: true)
  expect bytes == [77, 77, 77, 77, 2, 10, 1, 20, 77, 77, 77, 77]

  surface.write(edit bytes, source, whole, at(2, 0))
  expect bytes == [77, 77, 77, 77, 1, 10, 2, 20, 3, 200, 3, 220]
}

test "one offer mends both a mirrored write's place and its width" {
  var bytes = seventy_sevens(20)
  capture = seventy_sevens(10)
  (surface, source) = (Surface(bytes, :nv12, 3, 4), Frame(capture, :nv12, 3, 2))
  whole = source.whole()
  expect surface.write(edit bytes, source, whole, at(0, 1), mirrored: true) fails PlaceError(reason)
    and reason == offered(crop(0, 0, 2, 2), at(0, 0))
}

test "a mirrored write checks its crop against the frame alone" {
  var bytes = seventy_sevens(12)
  (surface, source, split) = (Surface(bytes, :yuyv, 5, 1), nv12_3x1(), crop(1, 0, 2, 1))
  expect surface.write(edit bytes, source, split, at(2, 0), mirrored: true) fails CropError(reason)
    and reason == :splits_color(crop(0, 0, 3, 1))
}
