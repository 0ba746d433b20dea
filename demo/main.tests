import system { FakeLog, FakeStdout }

test "the demo blames the sessions, and nothing else" {
  var stdout = FakeStdout.new()
  code = with Console = edit stdout, Log = FakeLog.new() { main() }
  expect code == 0
  expect stdout.out.utf8_lossy().lines().filter(line => line.starts_with("still growing"))
    == ["still growing: session"]
}
