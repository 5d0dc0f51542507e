import system { FakeLog, FakeStdout }

test "the demo finds both wrong labels, and hedges on the close call" {
  var stdout = FakeStdout.new()
  code = with Console = edit stdout, Log = FakeLog.new() { main() }
  expect code == 0

  printed = stdout.out.utf8_lossy()
  expect printed.contains("  lemon: 52 of 54\n")
  expect printed.contains("#7 (51 mm, hue 78) is labeled orange, but 100% say lime\n")
  expect printed.contains("#42 (81 mm, hue 33) is labeled lemon, but 100% say orange\n")
  expect printed.contains("To be 98% sure, say lime.\n")
  expect printed.contains("To be 98% sure, say orange or mandarin.\n")
}
