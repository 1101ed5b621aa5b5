import system { FakeLog, FakeStdout }

test "the renamed country is caught on the day of the deploy" {
  var stdout = FakeStdout.new()
  code = with Console = edit stdout, Log = FakeLog.new() { main() }
  expect code == 0

  text = stdout.out.utf8_lossy()
  expect text.contains("Day 1. No drift") and text.contains("Day 2. No drift")
  expect text.contains("Day 3. Drift") and text.contains("Day 4. Drift")
  expect text.contains("responsible: de, DE\n")
}
