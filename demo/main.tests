import system { FakeLog, FakeStdout }

test "the wind outlasts one blocked path, but not two" {
  var stdout = FakeStdout.new()
  code = with Console = edit stdout, Log = FakeLog.new() { main() }
  expect code == 0
  text = stdout.out.utf8_lossy()
  expect text.contains(
    "3:30  good    blocked good     271° 18 kt, gusts 33, crosswind 15 from the left"
  )
  expect text.contains("4:30  good    blocked blocked  wind unavailable")
}
