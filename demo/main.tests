import system { FakeLog, FakeStdout }

test "the spot on the west bank only moves for the rush" {
  var stdout = FakeStdout.new()
  code = with Console = edit stdout, Log = FakeLog.new() { main() }
  expect code == 0
  printed = stdout.out.utf8_lossy()
  expect printed.lines().filter(line => line.contains("could use")) == [
    "A at (21, 2) could use 12 more couriers",
    "B at (12, 2) could use 6 more couriers",
    "C at (10, 2) could use 8 more couriers",
    "A at (21, 2) could use 12 more couriers",
    "B at (10, 2) could use 11 more couriers",
    "C at (12, 2) could use 6 more couriers",
    "A at (7, 4) could use 22 more couriers",
    "B at (21, 2) could use 12 more couriers",
    "C at (12, 2) could use 6 more couriers",
  ]
}
