import system { FakeLog, FakeStdout }

test "the demo finds a cancellation, Horner's rule and a shift" {
  var stdout = FakeStdout.new()
  code = with Console = edit stdout, Log = FakeLog.new() { main() }
  expect code == 0
  printed = stdout.out.utf8_lossy()
  expect printed.contains("  = a\n  cost 27 -> 1, saturated\n")
  expect printed.contains("cost 37 -> 22, saturated\n")
  expect printed.contains("cost 22 -> 5, out_of_nodes\n")
  expect printed.contains("(<< index 1)")
}
