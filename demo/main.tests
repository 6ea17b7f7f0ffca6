import system { FakeLog, FakeStdout }

test "the closed parts are filled, and the hole is reported" {
  var stdout = FakeStdout.new()
  code = with Console = edit stdout, Log = FakeLog.new() { main() }
  expect code == 0
  lines = stdout.out.utf8_lossy()
  expect lines.contains(" # # o o o o o # # o o # # o o o o o # #\n")
  expect lines.contains("332 runs, 0 unbalanced columns\n")
  expect lines.contains(" # # o o o o o # # o o # # . . . . . # #\n")
  expect lines.contains("311 runs, 28 unbalanced columns\n")
}
