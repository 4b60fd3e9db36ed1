import system { FakeLog, FakeStdout }

test "sharing in proportion breaks four properties, and taking turns only rewards splitting" {
  var stdout = FakeStdout.new()
  code = with Console = edit stdout, Log = FakeLog.new() { main() }
  expect code == 0

  printed = stdout.out.utf8_lossy()
  lines = printed.lines().filter(line => line.starts_with("IN ") or line.ends_with("BROKEN"))
  expect lines.map(line => line.trim_suffix("BROKEN").trim()) == [
    "IN PROPORTION",
    "No envy",
    "No gain from lying",
    "No gain from splitting",
    "No loss from more supply",
    "IN TURNS",
    "No gain from splitting",
  ]
}
