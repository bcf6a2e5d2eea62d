import system { FakeLog, FakeStdout }

test "the demo finds the crossbar, the tip, the gap and the margin" {
  var stdout = FakeStdout.new()
  code = with Console = edit stdout, Log = FakeLog.new() { main() }
  expect code == 0
  printed = stdout.out.utf8_lossy()
  expect printed.lines().filter(line => not line.starts_with(" ")) == [
    "width 10 of letters: 6.00 from (70, 77) to (70, 83), at H crossbar",
    "width 10 of letters: 0.00 from (291, 80) to (291, 80), at arrow",
    "spacing 8 of letters: 7.00 from (110, 80) to (117, 80), at H, I",
    "margin 20 of sheet around letters: 9.00 from (291, 80) to (300, 80), at arrow, blank",
  ]
}
