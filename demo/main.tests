import system { FakeLog, FakeStdout }

test "the walk stops at its target, with the true answer in its error bar" {
  var stdout = FakeStdout.new()
  code = with Console = edit stdout, Log = FakeLog.new() { main() }
  expect code == 0
  output = stdout.out.utf8_lossy()
  expect output.starts_with("after 0: hasn't leveled off\n") and output.contains("needs about")
  line = output.lines().first_where(line => line.starts_with("mean of x²:")) else panic("no result")
  expect line.words().list() is [_, _, _, mean, "±", error]
    and mean.to_float() is some(center)
    and error.to_float() is some(width)
    and center.is_near(1.0, 2.0 * width)
    and width <= 0.0101 * center
}
