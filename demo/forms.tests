import system { FakeLog, FakeStdout }

test "a thousand equal forms become one" {
  var stdout = FakeStdout.new()
  code = with Console = edit stdout, Log = FakeLog.new() { main() }
  expect code == 0
  expect stdout.out.utf8_lossy().lines() == [
    "type   kept  merged  unreachable  bytes kept  bytes saved",
    "form      1     999            0          28       27,972",
    "field     1     999            0          25       24,975",
    "total     2   1,998            0          53       52,947",
    "memory in use: 24,431 bytes before, 499 after",
  ]
}
