import system { FakeLog, FakeStdout }

test "a lie changes the hours of a bid, and not its years" {
  var stdout = FakeStdout.new()
  code = with Console = edit stdout, Log = FakeLog.new() { main() }
  expect code == 0
  expect stdout.out.utf8_lossy().contains("2 hours (9 years) -> 1 hour (9 years)")
}
