import system { FakeLog, FakeStdout }

test "names outrank descriptions, and changes show at once" {
  var stdout = FakeStdout.new()
  code = with Console = edit stdout, Log = FakeLog.new() { main() }
  expect code == 0
  expect stdout.out.utf8_lossy().lines() == [
    "hex bolt: B-10 (2.02), B-11 (1.34), N-20 (0.61)",
    `"hex bolt": B-10 (2.02), N-20 (0.61)`,
    "+steel -zinc nut: N-20 (2.27), W-30 (0.46)",
    "B-10 is withdrawn, and W-30 gets a new description.",
    `"hex bolt": W-30 (0.27), N-20 (0.25)`,
  ]
}
