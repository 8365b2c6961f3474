import system { FakeLog, FakeStdout }

test "the README's first example prints what it shows" {
  var stdout = FakeStdout.new()
  code = with Console = edit stdout, Log = FakeLog.new() { main() }
  expect code == 0
  expect stdout.out.lines() == [
    "9824 to 10000 clicks hit the button",
    "305..306 x 700..701 had at least 65",
    "305..306 x 701..702 had at least 65",
    "306..307 x 700..701 had at least 65",
    "about 10000 in column 2 of row 5",
  ]
}
