import system { FakeLog, FakeStdout }

test "the demo returns two blocks, and says why it keeps the others" {
  var stdout = FakeStdout.new()
  code = with Console = edit stdout, Log = FakeLog.new() { main() }
  expect code == 0
  expect stdout.out.utf8_lossy().lines() == [
    "return 2125551: contamination 0",
    "       0 ported out, 0 to port back",
    "return 2125552: contamination 100",
    "       40 ported out, 60 to port back",
    "keep   2125553: contamination 130, 30 over the limit, 0 in aging",
    "keep   2125554: contamination 0, 0 over the limit, 1 in aging",
  ]
}
