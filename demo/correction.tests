import system { FakeLog, FakeStdout }

test "the field leads to the corrected label" {
  var stdout = FakeStdout.new()
  code = with Console = edit stdout, Log = FakeLog.new() { main() }
  expect code == 0
  expect stdout.out.utf8_lossy() == "The field asks for a Town.\n"
}
