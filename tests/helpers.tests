// Shorthand that several test files use, and the small frames of the examples that were worked out
// by hand. Each frame is named for its layout and size, and its brightness counts up from 1.

import repack { Crop, Frame, Offer, Pixel, Place, PlaceError, PlaneBytes, Surface }

pub fn crop(x: Int, y: Int, width: Int, height: Int) -> Crop { Crop { x, y, width, height } }
pub fn at(x: Int, y: Int) -> Place { Place { x, y } }

pub fn offered(area: Crop, place: Place) -> PlaceError {
  :splits_surface_color(Offer { crop: area, place })
}

// Memory in which a byte that has been written stands out.
pub fn sevens(size: Int) -> List<u8> { List.filled(size, u8(7)) }
pub fn seventy_sevens(size: Int) -> List<u8> { List.filled(size, u8(77)) }

pub const fill_color = Pixel { y: 16, u: 100, v: 200 }

const yuyv_2x2_bytes: List<u8> = [1, 10, 2, 20, 3, 30, 4, 40]
pub fn yuyv_2x2() -> Frame { Frame(yuyv_2x2_bytes, :yuyv, 2, 2) }

const padded_yuyv_2x2_bytes: List<u8> = [1, 10, 2, 20, 99, 99, 3, 30, 4, 40, 99, 99]
pub fn padded_yuyv_2x2() -> Frame { Frame(padded_yuyv_2x2_bytes, :yuyv, 2, 2, stride: 6) }

const padded_yuyv_4x2_bytes: List<u8> = [
  1, 10, 2, 20, 3, 30, 4, 40, 99, 99,
  5, 50, 6, 60, 7, 71, 8, 81, 99, 99,
]

pub fn padded_yuyv_4x2() -> Frame { Frame(padded_yuyv_4x2_bytes, :yuyv, 4, 2, stride: 10) }

const nv12_3x1_bytes: List<u8> = [1, 2, 3, 10, 20, 200, 220]
pub fn nv12_3x1() -> Frame { Frame(nv12_3x1_bytes, :nv12, 3, 1) }

const nv12_5x1_bytes: List<u8> = [1, 2, 3, 4, 5, 10, 20, 30, 40, 50, 60]
pub fn nv12_5x1() -> Frame { Frame(nv12_5x1_bytes, :nv12, 5, 1) }

const i444_3x1_bytes: List<u8> = [1, 2, 3, 10, 21, 30, 40, 50, 60]
pub fn i444_3x1() -> Frame { Frame(i444_3x1_bytes, :i444, 3, 1) }

// A 4x4 i420 surface whose planes have the strides 5, 3 and 2.
pub fn three_planes(y: [u8], u: [u8], v: [u8]) -> Surface {
  planes = [
    PlaneBytes { bytes: y, stride: 5 },
    PlaneBytes { bytes: u, stride: 3 },
    PlaneBytes { bytes: v, stride: 2 },
  ]
  Surface.from_planes(planes, :i420, 4, 4)
}
