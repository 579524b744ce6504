import system { FakeLog, FakeStdout }

test "a link leads to the name, after each collection" {
  var stdout = FakeStdout.new()
  code = with Console = edit stdout, Log = FakeLog.new() { main() }
  expect code == 0
  expect stdout.out.utf8_lossy() == "The card is for Bob.\nThe card is for Bob.\n"
}
