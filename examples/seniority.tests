import system { FakeLog, FakeStdout }

test "a lie changes the hours of a bid, and not its years" {
  var stdout = FakeStdout.new()
  code = with Console = edit stdout, Log = FakeLog.new() { main() }
  expect code == 0
  expect stdout.out.utf8_lossy().contains("2 hours (9 years) -> 1 hour (9 years)")
}

test "a bid for negative hours is rejected" {
  week = Situation(20, [("Ann", Bid { hours: -1, years: 9 })])
  expect probe(_ => [0], [week], (_, hours) => hours) fails :invalid_request(0, "Ann")
}
