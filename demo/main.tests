import system { FakeStdout }

test "the demo books a cab, cancels a search and answers a menu" {
  var stdout = FakeStdout.new()
  with Console = edit stdout { main() }
  expect stdout.out.utf8_lossy().lines()[..5] == [
    "job 1 reads: Zoë\t12 High St\tairport",
    "job 2 gets the signal interrupt",
    "job 2 is in the background, and can't read",
    "job 1 waits for up to 500ms",
    "job 1 reads: 7",
  ]
}
