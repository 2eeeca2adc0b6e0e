// A slow, plain model of pictures and layouts. It takes only the layouts' names from the package.

import random
import repack { Crop, Frame, Layout, Pixel }

// A grid of samples for each of Y, U and V. One color sample covers `across` by `down` pixels.
pub data Picture { across: Int, down: Int, y: Grid, u: Grid, v: Grid }
pub type Grid = List<List<u8>>

// Each layout's sharing, and the repeating pattern of samples in each of its planes.
pub table definition(layout: Layout) -> (Int, Int, Str) {
  :yuyv => (2, 1, "YUYV")
  :yvyu => (2, 1, "YVYU")
  :uyvy => (2, 1, "UYVY")
  :vyuy => (2, 1, "VYUY")
  :nv12 => (2, 2, "Y UV")
  :nv21 => (2, 2, "Y VU")
  :nv16 => (2, 1, "Y UV")
  :nv61 => (2, 1, "Y VU")
  :nv24 => (1, 1, "Y UV")
  :nv42 => (1, 1, "Y VU")
  :i420 => (2, 2, "Y U V")
  :yv12 => (2, 2, "Y V U")
  :i422 => (2, 1, "Y U V")
  :yv16 => (2, 1, "Y V U")
  :i444 => (1, 1, "Y U V")
  :yv24 => (1, 1, "Y V U")
}

pub fn random_picture(layout: Layout, width: Int, height: Int, seed: Int) -> Picture {
  (across, down, _) = definition(layout)
  var rng = random.new(seed)
  y = random_grid(width, height, edit rng)
  u = random_grid(width.ceil_div(across), height.ceil_div(down), edit rng)
  v = random_grid(width.ceil_div(across), height.ceil_div(down), edit rng)
  Picture { across, down, y, u, v }
}

fn random_grid(width: Int, height: Int, edit rng: random.Rng) -> Grid {
  List.filled_by(height, _ => List.filled_by(width, _ => u8(rng.below(256))))
}

pub fn Picture.width(self) -> Int { @y[0].size }
pub fn Picture.height(self) -> Int { @y.size }

pub fn Picture.pixel(self, x: Int, y: Int) -> Pixel {
  Pixel { y: @y[y][x], u: @u[y / @down][x / @across], v: @v[y / @down][x / @across] }
}

// Whether some color sample has one pixel inside the crop and another outside it.
pub fn Picture.is_split_by(self, crop: Crop) -> Bool {
  var inside = Set<(Int, Int)>(), outside = Set<(Int, Int)>()
  for y in 0..@height() {
    for x in 0..@width() {
      is_inside = crop.x <= x < crop.x + crop.width and crop.y <= y < crop.y + crop.height
      edit samples = if is_inside { inside } else { outside }
      samples.add((x / @across, y / @down))
    }
  }

  inside.has_any(outside)
}

pub fn Picture.cropped(self, crop: Crop) -> Picture {
  Picture {
    ..self,
    y: cropped_grid(@y, crop, 1, 1),
    u: cropped_grid(@u, crop, @across, @down),
    v: cropped_grid(@v, crop, @across, @down),
  }
}

fn cropped_grid(grid: Grid, crop: Crop, across: Int, down: Int) -> Grid {
  grid[crop.y / down..=(crop.y + crop.height - 1) / down].map(
    row => copy row[crop.x / across..=(crop.x + crop.width - 1) / across]
  )
}

// The picture with left and right exchanged. Each pixel takes its own color with it.
pub fn Picture.mirrored(self) -> Picture {
  full = @resampled(:i444)
  Picture { ..full, y: mirrored_grid(full.y), u: mirrored_grid(full.u), v: mirrored_grid(full.v) }
}

fn mirrored_grid(grid: Grid) -> Grid { grid.map(row => row.reversed()) }

// How many of a crop's columns can be mirrored from one layout to another.
pub fn mirrorable(width: Int, source: Layout, target: Layout) -> Int {
  both_share = definition(source).0 > 1 and definition(target).0 > 1
  if both_share and width > 1 { width / 2 * 2 } else { width }
}

// Every rectangle inside a frame of this size.
pub fn all_crops(width: Int, height: Int) -> List<Crop> {
  var crops = List<Crop>()
  for x in 0..width {
    for y in 0..height {
      for right in x + 1..=width {
        for bottom in y + 1..=height {
          crops.push(Crop { x, y, width: right - x, height: bottom - y })
        }
      }
    }
  }

  crops
}

// The same picture with a layout's sharing. Each new sample is the mean of the old ones that its
// pixels had, and a half is rounded up.
pub fn Picture.resampled(self, layout: Layout) -> Picture {
  (across, down, _) = definition(layout)
  Picture { across, down, y: @y, u: @regrid(@u, across, down), v: @regrid(@v, across, down) }
}

fn Picture.regrid(self, grid: Grid, across: Int, down: Int) -> Grid {
  List.filled_by(@height().ceil_div(down), row => {
    List.filled_by(@width().ceil_div(across), column => {
      var sum = 0.0, count = 0.0
      for y in row * down..min((row + 1) * down, @height()) {
        for x in column * across..min((column + 1) * across, @width()) {
          sum += F64(grid[y / @down][x / @across])
          count += 1.0
        }
      }

      u8((sum / count).round().to_int() else panic("a mean is finite"))
    })
  })
}

// The rows of each plane. A packed row of odd width ends with its last brightness again.
pub fn Picture.planes(self, layout: Layout) -> List<Grid> {
  definition(layout).2.words().map(pattern => {
    if pattern == "Y" { return copy @y }

    List.filled_by(@u.size, y => {
      var row = List<u8>(), x = 0
      for column in 0..@u[y].size {
        for letter in pattern.bytes {
          row.push(match letter {
            'U' => @u[y][column]
            'V' => @v[y][column]
            else => @y[y][min(x, @width() - 1)]
          })

          if letter == 'Y' { x += 1 }
        }
      }

      row
    })
  })
}

pub fn Picture.tight_bytes(self, layout: Layout) -> List<u8> { @aligned_bytes(layout, 1) }

// Every row of every plane, with zeros up to the least strides that are multiples of `alignment`.
pub fn Picture.aligned_bytes(self, layout: Layout, alignment: Int) -> List<u8> {
  planes = @planes(layout)
  var first = planes[0][0].size
  while strides(planes, layout, first).any(stride => stride % alignment != 0) { first += 1 }

  var bytes = List<u8>()
  for index, stride in strides(planes, layout, first) {
    for row in planes[index] {
      bytes.extend(row)
      bytes.grow_by(stride - row.size, 0)
    }
  }

  bytes
}

// In one buffer, a color plane's stride is in proportion to the first plane's, but holds its row.
fn strides(planes: [Grid], layout: Layout, first: Int) -> List<Int> {
  (across, _, patterns) = definition(layout)
  List.filled_by(planes.size, index => {
    if index == 0 { return first }
    max((first * patterns.words().list()[index].size).ceil_div(across), planes[index][0].size)
  })
}

// Whether the frame has the picture's size, and every one of its pixels.
pub fn shows(frame: Frame, picture: Picture) -> Bool {
  frame.width == picture.width()
    and frame.height == picture.height()
    and every y in 0..frame.height {
      every x in 0..frame.width { frame.pixel(x, y) == picture.pixel(x, y) }
    }
}
