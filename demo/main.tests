import system { FakeLog, FakeStdout }

test "the evening has each kind of event, and the scattered pickups cause none" {
  var stdout = FakeStdout.new()
  code = with Console = edit stdout, Log = FakeLog.new() { main() }
  expect code == 0
  printed = stdout.out.utf8_lossy()
  expect printed.lines().filter(line => line.contains("#")) == [
    "18:10 #1 appeared",
    "18:40 #2 appeared",
    "19:40 #3 split from #1",
    "20:20 #3 merged into #2",
    "21:00 #1 faded away",
  ]
}
