import system { FakeLog, FakeStdout }

test "the demo shows each kind of answer" {
  var stdout = FakeStdout.new()
  code = with Console = edit stdout, Log = FakeLog.new() { main() }
  expect code == 0
  expect stdout.out.utf8_lossy().lines() == [
    "a simple polygon: [0, 2, 4, 5, 1, 3]",
    "swapped 0-2 and 1-3 for 0-1 and 2-3",
    "place 0 gets label 2",
    "place 1 gets label 0",
    "place 2 gets label 1",
    "the lines 0-0 and 1-1 overlap, so move a label",
  ]
}
