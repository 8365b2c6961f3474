import system { FakeLog, FakeStdout }

test "the demo bounds the county's strikes, and finds the small storm" {
  set_time_limit(120s)
  var stdout = FakeStdout.new()
  code = with Console = edit stdout, Log = FakeLog.new() { main() }
  expect code == 0
  expect stdout.out.contains("The county had 470779 to 496419. The true count is 487086.\n")
  expect stdout.out.contains("are:\n  381000..382000 x 370000..371000, with at least 510\n")
}
