import system { FakeLog, FakeStdout }

test "the demo shows both kinds of recovery, and the same answer on every core" {
  var stdout = FakeStdout.new()
  code = with Console = edit stdout, Log = FakeLog.new() { main() }
  output = stdout.out.utf8_lossy()
  expect code == 0
  expect output.contains("wrong, checkpoint drops 3") and output.contains("wrong, walking back 3")
  expect output.count(" 441 ") == cores.size
}
