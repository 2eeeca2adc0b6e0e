// Cuts a rectangle out of a frame, and leaves its bytes where they are.

part of frame

// The crop that keeps every pixel.
pub fn Frame.whole(self) -> Crop {
  claim is_valid(result, @width, @height, @layout.sharing),
    result.width == @width,
    result.height == @height

  Crop { x: 0, y: 0, width: @width, height: @height }
}

// A view of part of the frame. No samples are copied.
pub fn Frame.cropped(self, crop: Crop) -> Frame fails CropError {
  claim never panics
  claim fails == (crop.refusal(@width, @height, @layout.sharing) is not none)
  claim if fails reason { crop.refusal(@width, @height, @layout.sharing) == reason }
  claim if succeeds {
    result.is_window_of(self, crop) and shows(result, self, crop)
  }

  if crop.refusal(@width, @height, @layout.sharing) is some(reason) { fail reason }
  @window(crop)
}

// One of the bands of `height` rows that make up the frame. The last may be shorter. The height is
// even, so no color sample is split.
internal fn Frame.band(self, number: Size, height: Size) -> Frame {
  require height >= 2, height % 2 == 0, number * height < @height
  spec crop = Crop {
    x: 0,
    y: number * height,
    width: @width,
    height: min(height, @height - number * height),
  }

  claim result.layout == @layout, shows(result, self, crop)

  top = number * height
  @window(Crop { x: 0, y: top, width: @width, height: min(height, @height - top) })
}

fn Frame.window(self, crop: Crop) -> Frame {
  require 0 <= crop.x < crop.x + crop.width <= @width, 0 <= crop.y < crop.y + crop.height <= @height
  proved require is_valid(crop, @width, @height, @layout.sharing)
  claim result.is_window_of(self, crop), shows(result, self, crop)

  // The corner is on the edge of a sample, so what's left of it and above it is a whole frame too.
  var planes = List<Plane>()
  for index, plane in @planes {
    invariant planes.size == index
    invariant every i, part in planes {
      is_sized(part, @layout, i, crop.width, crop.height)
        and part.is_window_of(@planes[i], @layout.row_size(i, crop.x), @layout.row_count(i, crop.y))
    }

    planes.push(
      plane.window(
        left: @layout.row_size(index, crop.x),
        top: @layout.row_count(index, crop.y),
        row_size: @layout.row_size(index, crop.width),
        row_count: @layout.row_count(index, crop.height),
      )
    )
  }

  proof if @is_copy {
    picture.window_fills_spare(planes[0], @planes[0], @layout, @width, crop)
  }

  Frame { ..self, width: crop.width, height: crop.height, planes }
}
