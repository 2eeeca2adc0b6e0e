import system { FakeStdout }

test "each camera gets its tile, the rest is black, and the padding is left alone" {
  var stdout = FakeStdout.new()
  code = with Console = edit stdout { main() }
  expect code == 0
  expect stdout.out.utf8_lossy().lines() == [
    "The i444 camera would split a sample. It gets 2 columns from x = 0 instead.",
    "[50, 50, 50, 50, 60, 60, 60, 60, 99, 99]",
    "[50, 50, 50, 50, 60, 60, 60, 60, 99, 99]",
    "[70, 70, 16, 16, 16, 16, 16, 16, 99, 99]",
    "[70, 70, 16, 16, 16, 16, 16, 16, 99, 99]",
    "[50, 50, 50, 50, 60, 60, 60, 60, 99, 99]",
    "[70, 70, 128, 128, 128, 128, 128, 128, 99, 99]",
  ]
}
