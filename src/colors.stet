// Reads a frame's color a row at a time, at the size and in the order that another layout has it.

import ./frame { Frame }
import ./layout { Layout }
import ./resample { Scale, resample }
import ./shuffle

internal type ColorReader {
  source: read Frame,
  scale: Scale,
  rows_per_sample: Size,  // This is the target's.
  is_swapped: Bool,
}

internal fn ColorReader.new(source: Frame, target: Layout) -> ColorReader {
  ColorReader {
    source,
    scale: Scale.between(source.layout.sharing, target.sharing),
    rows_per_sample: target.sharing.down,
    is_swapped: source.layout.order != target.order,
  }
}

// Writes the target's color row y with its two colors alternating. `scratch` is as long as `pairs`.
internal fn ColorReader.read_pairs(self, y: Size, edit pairs: [u8], edit scratch: [u8]) {
  if @source.layout.weave is not :planar {
    @read_woven(y, edit pairs)
  } else if @scale is :keep {
    (first, second) = @color_planes()
    shuffle.weave(@rows(first, y).0, @rows(second, y).0, edit pairs)
  } else {
    half = scratch.size / 2
    @read_planes(y, edit scratch[..half], edit scratch[half..])
    shuffle.weave(scratch[..half], scratch[half..], edit pairs)
  }
}

// Writes the target's color row y with its two colors apart. `scratch` is as long as both.
internal fn ColorReader.read_apart(
  self,
  y: Size,
  edit first: [u8],
  edit second: [u8],
  edit scratch: [u8],
) {
  if @source.layout.weave is :planar {
    @read_planes(y, edit first, edit second)
  } else if @source.layout.weave is :semi_planar and @scale is :keep {
    pairs = @rows(1, y).0
    if @is_swapped {
      shuffle.split(pairs, edit second, edit first)
    } else {
      shuffle.split(pairs, edit first, edit second)
    }
  } else {
    @read_woven(y, edit scratch)
    shuffle.split(scratch, edit first, edit second)
  }
}

fn ColorReader.read_planes(self, y: Size, edit first: [u8], edit second: [u8]) {
  (first_plane, second_plane) = @color_planes()
  @read_groups<1, 0, 0>(first_plane, y, edit first)
  @read_groups<1, 0, 0>(second_plane, y, edit second)
}

fn ColorReader.read_woven(self, y: Size, edit pairs: [u8]) {
  match (@source.layout.weave, @is_swapped) {
    (:semi_planar, false) => @read_groups<2, 0, 1>(1, y, edit pairs)
    (:semi_planar, true) => @read_groups<2, 1, 0>(1, y, edit pairs)
    (:brightness_first, false) => @read_groups<4, 1, 3>(0, y, edit pairs)
    (:brightness_first, true) => @read_groups<4, 3, 1>(0, y, edit pairs)
    (:color_first, false) => @read_groups<4, 0, 2>(0, y, edit pairs)
    (:color_first, true) => @read_groups<4, 2, 0>(0, y, edit pairs)
    (:planar, _) => panic("a planar source's colors aren't woven")
  }
}

fn ColorReader.read_groups<step, a, b>(self, plane: Size, y: Size, edit out: [u8]) {
  (top, bottom) = @rows(plane, y)
  resample<step, a, b>(@scale, top, bottom, edit out)
}

// The planes of a planar source that have the target's first and second colors.
fn ColorReader.color_planes(self) -> (Size, Size) {
  if @is_swapped { (2, 1) } else { (1, 2) }
}

// The source's color rows for the first and last pixel rows that the target's color row y covers.
fn ColorReader.rows(self, plane: Size, y: Size) -> ([u8], [u8]) {
  first = y * @rows_per_sample
  last = min(first + @rows_per_sample, @source.height) - 1
  down = @source.layout.sharing.down
  (@source.planes[plane].row(first / down), @source.planes[plane].row(last / down))
}
