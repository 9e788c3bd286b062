import system { FakeLog, FakeStdout }

test "the demo gives up the banner, and promises the posters" {
  var stdout = FakeStdout.new()
  code = with Console = edit stdout, Log = FakeLog.new() { main() }
  printed = stdout.out.utf8_lossy()
  expect code == 0 and printed.starts_with("late_jobs = 1 (optimal, by finished_search)\n")
  expect printed.contains("We can promise them by 100.")
  expect printed.contains("posters  90 to 100   on time")
}
