import system { FakeLog, FakeStdout }

test "the demo finds the slow close, the spike and the fast opening" {
  var stdout = FakeStdout.new()
  code = with Console = edit stdout, Log = FakeLog.new() { main() }
  expect code == 0

  printed = stdout.out.utf8_lossy()
  expect printed.contains("20..45   -> 20..70   slower    at 0.50x")
  expect printed.contains("55..60   -> 80..87   different")
  expect printed.contains("74..114  -> 99..119  faster    at 2.00x")
  expect printed.contains("markers [19, 44, 74] -> [19, 68, 99]")
}
