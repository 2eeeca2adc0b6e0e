import system { FakeStdout }

test "only the self view has left and right exchanged" {
  var stdout = FakeStdout.new()
  code = with Console = edit stdout { main() }
  expect code == 0
  expect stdout.out.utf8_lossy().lines() == [
    "They see:",
    "  [1, 2, 3, 4]",
    "  [5, 6, 7, 8]",
    "  [30, 40, 50, 60]",
    "You see:",
    "  [4, 3, 2, 1]",
    "  [8, 7, 6, 5]",
    "  [50, 60, 30, 40]",
  ]
}
