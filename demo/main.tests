import system { FakeLog, FakeStdout }

test "sharing in proportion rewards lying and taking turns splitting, while rounding is excused" {
  var stdout = FakeStdout.new()
  code = with Console = edit stdout, Log = FakeLog.new() { main() }
  expect code == 0

  printed = stdout.out.utf8_lossy()
  lines = printed.lines().filter(line => line.starts_with("IN ") or line.contains("BROKEN"))
  expect lines.map(line => line.trim_suffix(" beyond the allowance")) == [
    "IN PROPORTION",
    "No envy                         BROKEN, worst 19, 4 of 7 claimants",
    "No gain from lying              BROKEN, worst 35, 7 of 7 claimants",
    "IN TURNS",
    "No gain from splitting          BROKEN, worst 14, 5 of 7 claimants",
  ]

  expect printed.contains("\"No gain from splitting\": 1 in samples[0], excused")
  expect printed.contains("\"No loss from more supply\": 1 in samples[1], excused")
}
