fn sized(width: Int, height: Int) -> Crop { Crop { x: 10, y: 20, width, height } }

fn offered(x: Int, y: Int, width: Int, height: Int) -> PlaceError {
  :splits_surface_color(Offer { crop: sized(width, height), place: Place { x, y } })
}

// Why a 7x5 surface refuses a crop of some size at a place.
fn refusal(sharing: Sharing, x: Int, y: Int, width: Int, height: Int) -> PlaceError? {
  Place { x, y }.refusal(sized(width, height), 7, 5, sharing)
}

test refusal {
  :four_pixels, 2, 2, 4, 2             => none
  :four_pixels, 2, 2, 5, 3             => none
  :four_pixels, 6, 4, 1, 1             => none
  :two_pixels, 2, 1, 2, 1              => none
  :one_pixel, 1, 1, 3, 3               => none
  :four_pixels, 1, 1, 2, 2             => offered(0, 0, 2, 2)
  :four_pixels, 2, 2, 3, 2             => offered(2, 2, 2, 2)
  :four_pixels, 1, 1, 3, 3             => offered(0, 0, 2, 2)
  :four_pixels, 3, 1, 4, 4             => offered(2, 0, 4, 4)
  :four_pixels, 3, 2, 3, 3             => offered(2, 2, 2, 3)
  :two_pixels, 1, 1, 3, 3              => offered(0, 1, 2, 3)
  :four_pixels, 5, 0, 1, 2             => :splits_surface_color(none)
  :four_pixels, 0, 2, 2, 1             => :splits_surface_color(none)
  :four_pixels, -1, 0, 2, 2            => :outside_surface
  :four_pixels, 0, -2, 2, 2            => :outside_surface
  :four_pixels, 5, 1, 3, 2             => :outside_surface
  :one_pixel, 0, 4, 1, 2               => :outside_surface
  :one_pixel, Int.max_value(), 0, 1, 1 => :outside_surface
  :one_pixel, 0, Int.min_value(), 1, 1 => :outside_surface
}

test "a refusal names its offer" {
  problem = "the picture would split one of the surface's shared color samples"
  expect "{offered(2, 0, 4, 6)}" == "{problem}; 4x6 of it can go at (2, 0)"
  expect "{PlaceError.splits_surface_color(none)}" == problem
}
