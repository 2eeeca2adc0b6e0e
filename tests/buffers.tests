import repack { BufferError, Frame, Pixel, Place, PlaneBytes, Surface }

const bytes_c: List<u8> = [1, 10, 2, 20, 3, 30, 4, 40]
const corner = Place { x: 0, y: 0 }
const color = Pixel { y: 16, u: 100, v: 200 }

fn frame_c() -> Frame { Frame(bytes_c, :yuyv, 2, 2) }
fn sevens(size: Int) -> List<u8> { List.filled(size, u8(7)) }

// A 2x2 nv16 surface that's described by planes of these sizes.
fn two_planes(first: Int, second: Int, stride: Int) -> Surface {
  (y, uv) = (sevens(first), sevens(second))
  Surface.from_planes(
    [PlaneBytes { bytes: y, stride }, PlaneBytes { bytes: uv, stride }],
    :nv16,
    2,
    2,
  )
}

test "buffers from a pool with a wider stride are refused" {
  (surface, source, whole) = (two_planes(4, 4, stride: 2), frame_c(), frame_c().whole())
  var y = sevens(8), uv = sevens(8)
  expect surface.write_two_planes(edit y, edit uv, source, whole, corner) fails BufferError.misfit(
    :wrong_size(4, 4)
  )
  expect surface.fill_two_planes(edit y, edit uv, whole, color) fails BufferError.misfit(
    :wrong_size(4, 4)
  )
  expect y + uv == sevens(16)

  surface.write_two_planes(edit y[..4], edit uv[..4], source, whole, corner)
  expect y[..4] == [1, 2, 3, 4] and uv[..4] == [10, 20, 30, 40]
}

// Why a surface with planes of 6 and 10 bytes and strides of 4 refuses buffers of these sizes.
fn refusal(first: Int, second: Int) -> BufferError? {
  (surface, source) = (two_planes(6, 10, stride: 4), frame_c())
  var y = sevens(first), uv = sevens(second)
  surface.write_two_planes(
    edit y,
    edit uv,
    source,
    source.whole(),
    corner,
  ) catch BufferError(reason) {
    return reason
  }

  none
}

test refusal {
  6, 10 => none
  8, 6  => none
  9, 10 => :misfit(:wrong_size(6, 8))
  8, 11 => :misfit(:wrong_size(6, 10))
  9, 5  => :misfit(:plane_too_short(1))
}
