import system { FakeLog, FakeStdout }

test "the offices end up sharing two forms" {
  var stdout = FakeStdout.new()
  code = with Console = edit stdout, Log = FakeLog.new() { main() }
  expect code == 0
  expect stdout.out.utf8_lossy().lines() == [
    "type     kept  merged  unreachable  bytes kept  bytes saved",
    "field       6   7,494        1,500         150      224,850",
    "text        4   7,496        1,500          89      199,411",
    "form        2   2,498          500          72      107,928",
    "office  2,500       0          500      62,500       12,500",
    "total   2,512  17,488        4,000      62,811      544,689",
    "memory in use: 360,784 bytes before, 143,652 after",
    "Office 0 asks for a Postcode.",
    "Office 1 asks for a ZIP.",
    "Office 2 asks for a Postcode.",
    "A second pass saves 0 bytes.",
  ]
}
