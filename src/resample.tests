fn from_plane(scale: Scale, top: [u8], bottom: [u8], size: Size) -> List<u8> {
  var out = List.filled(size, u8(0xee))
  resample<1, 0, 0>(scale, top, bottom, edit out)
  out
}

test from_plane {
  :keep, [1, 2, 3], [1, 2, 3], 3                         => [1, 2, 3]
  :repeat_across, [1, 2], [1, 2], 4                      => [1, 1, 2, 2]
  :repeat_across, [1, 2], [1, 2], 3                      => [1, 1, 2]
  :average_down, [0, 10, 255], [1, 20, 255], 3           => [1, 15, 255]
  :average_blocks, [0, 1, 255, 255], [0, 0, 255, 255], 2 => [0, 255]
  :average_blocks, [0, 1, 9], [0, 1, 9], 2               => [1, 9]
  :average_blocks, [10, 20, 7], [30, 40, 10], 2          => [25, 9]
  :repeat_shifted, [1, 2, 3], [1, 2, 3], 4               => [1, 2, 2, 3]
}

test "both colors are read from their places in each group" {
  top: [u8; 8] = [99, 10, 99, 20, 99, 30, 99, 40]
  bottom: [u8; 8] = [0, 12, 0, 22, 0, 32, 0, 42]
  var out = [u8(0); 4]
  resample<4, 3, 1>(:average_down, top, bottom, edit out)
  expect out == [21, 11, 41, 31]

  resample<2, 1, 0>(:repeat_across, top[..2], top[..2], edit out)
  expect out == [10, 99, 10, 99]
}
