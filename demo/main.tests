import system { FakeLog, FakeStdout }

test "the demo shows both kinds of recovery, a stall's views, and the same answer on every core" {
  var stdout = FakeStdout.new()
  code = with Console = edit stdout, Log = FakeLog.new() { main() }
  output = stdout.out.utf8_lossy()
  expect code == 0
  expect output.contains("wrong, checkpoint drops 3") and output.contains("wrong, walking back 3")
  expect output.contains("@1  div r2, r1, 2              12")
    and output.contains("#3 @3 first input")
  expect output.contains("add p3, p9, 1       15") and output.contains("#3 retiring      15")
  expect output.count(" 441 ") == cores.size
}
