// Which crops a frame accepts, and what it offers for the others.

import repack { Crop, CropError, Frame, Layout }
import ./canvas { captured }
import ./helpers { crop, yuyv_2x2 }
import ./model

// Why a 7x5 frame refuses a crop.
fn refusal(layout: Layout, asked: Crop) -> CropError? {
  capture = captured(model.random_picture(layout, 7, 5, 1), layout, 0, 0)
  frame = capture.frame()
  _ = frame.cropped(asked) catch reason { return reason }
  none
}

test refusal {
  :nv12, crop(2, 2, 4, 2)                             => none
  :nv12, crop(2, 2, 5, 3)                             => none
  :nv12, crop(6, 4, 1, 1)                             => none
  :nv12, crop(1, 1, 2, 2)                             => :splits_color(crop(0, 0, 4, 4))
  :nv12, crop(0, 0, 3, 2)                             => :splits_color(crop(0, 0, 4, 2))
  :i420, crop(5, 3, 2, 2)                             => :splits_color(crop(4, 2, 3, 3))
  :yuyv, crop(2, 1, 2, 1)                             => none
  :yuyv, crop(3, 1, 1, 1)                             => :splits_color(crop(2, 1, 2, 1))
  :i444, crop(1, 1, 3, 3)                             => none
  :nv12, crop(0, 0, 0, 2)                             => :empty
  :nv12, crop(0, 0, 2, -2)                            => :empty
  :nv12, crop(-2, 0, 4, 2)                            => :outside_frame
  :nv12, crop(0, 0, 8, 2)                             => :outside_frame
  :nv12, crop(0, 4, 2, 2)                             => :outside_frame
  :nv12, crop(Int.max_value(), 0, Int.max_value(), 2) => :outside_frame
  :nv12, crop(0, Int.min_value(), 2, 2)               => :outside_frame
}

test "a refusal names the nearest crop" {
  expect "{try refusal(:nv12, crop(3, 1, 2, 2))}"
    == "the crop splits a shared color sample; the nearest valid one is 4x4 at (2, 0)"
}

test "a refusal with no offer says what's wrong" {
  expect yuyv_2x2().cropped(crop(0, 0, 0, 1)) fails CropError(reason)
    and "{reason}" == "a crop's width and height must be at least 1"
  expect yuyv_2x2().cropped(crop(0, 0, 4, 1)) fails CropError(reason)
    and "{reason}" == "the crop reaches outside the frame"
}

test "every crop shows its own pixels, or splits a sample and is offered one that doesn't" {
  layout = each(Layout.all)
  (width, height) = each((4, 4), (5, 3))
  picture = model.random_picture(layout, width, height, 2)
  capture = captured(picture, layout, 3, 0xee)
  frame = capture.frame()
  for asked in model.all_crops(width, height) {
    view = frame.cropped(asked) catch reason {
      :splits_color(offer) = reason else panic("{reason}")
      expect picture.is_split_by(asked) and not picture.is_split_by(offer)
      expect model.shows(frame.cropped(offer), picture.cropped(offer))
      continue
    }

    expect not picture.is_split_by(asked)
    expect model.shows(view, picture.cropped(asked))
  }
}

test "a crop of a crop counts from the first one's corner" {
  layout = each(Layout.all)
  picture = model.random_picture(layout, 9, 7, 3)
  capture = captured(picture, layout, 1, 0xee)
  inner = capture.frame().cropped(crop(2, 2, 7, 5)).cropped(crop(4, 2, 3, 2))
  expect model.shows(inner, picture.cropped(crop(6, 4, 3, 2)))
}
