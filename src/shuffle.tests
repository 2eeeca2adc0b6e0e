test "splitting undoes weaving" {
  var pairs = [u8(0); 6], first = [u8(0); 3], second = [u8(0); 3]
  weave("abc", "123", edit pairs)
  expect pairs[..] == "a1b2c3".bytes

  split(pairs, edit first, edit second)
  expect first[..] == "abc".bytes and second[..] == "123".bytes
}

test "every other byte is taken from either position" {
  var out = [u8(0); 3]
  every_other<0>("a1b2c3d4", edit out)
  expect out[..] == "abc".bytes

  every_other<1>("a1b2c3d4", edit out)
  expect out[..] == "123".bytes
}

test "each group of four is reordered alike" {
  var out = [u8(0); 8]
  reorder<3, 0, 1, 2>("abcd1234", edit out)
  expect out[..] == "dabc4123".bytes
}

test "a row is reversed by bytes or by pairs" {
  var out = [u8(0); 6]
  reverse_bytes("a1b2c3", edit out)
  expect out[..] == "3c2b1a".bytes

  reverse_pairs("a1b2c3", edit out)
  expect out[..] == "c3b2a1".bytes
}
