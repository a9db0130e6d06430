import system { FakeLog, FakeStdout }

test "the demo tells its three signals apart" {
  var stdout = FakeStdout.new()
  code = with Console = edit stdout, Log = FakeLog.new() { main() }
  expect code == 0

  output = stdout.out.utf8_lossy()
  expect output.lines().filter(line => line.contains("spacing 1:")) == [
    "  spacing 1: entropy 1.00, asymmetry 0.00, balance 0.00, has every pattern",
    "  spacing 1: entropy 0.83, asymmetry 0.60, balance 0.33, never [210]",
    "  spacing 1: entropy 0.41, asymmetry 1.00, balance 0.75, never [210]",
  ]
}
