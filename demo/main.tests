import system { FakeStdout }

test "the preview gets a view, and the encoder gets averaged color" {
  var stdout = FakeStdout.new()
  code = with Console = edit stdout { main() }
  expect code == 0
  expect stdout.out.utf8_lossy().lines() == [
    "A crop from x = 3 would split a sample. It starts at 2 instead.",
    "The preview gets a 4x2 yuyv view:",
    "  plane 0, row 0: [12, 110, 13, 210, 14, 120, 15, 220]",
    "  plane 0, row 1: [22, 112, 23, 212, 24, 122, 25, 222]",
    "The encoder gets a 4x2 nv12 copy:",
    "  plane 0, row 0: [12, 13, 14, 15]",
    "  plane 0, row 1: [22, 23, 24, 25]",
    "  plane 1, row 0: [111, 211, 121, 221]",
  ]
}
