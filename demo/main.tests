import system { FakeLog, FakeStdout }

test "the demo shows a plan's guards, and where going in alone leaks" {
  var stdout = FakeStdout.new()
  code = with Console = edit stdout, Log = FakeLog.new() { main() }
  printed = stdout.out.utf8_lossy()
  expect code == 0 and printed.starts_with("A team of 2 can clear the tunnels:\n")
  expect printed.contains("member 1 walks from the hall to the well, while 0 guards the hall\n")
  expect printed.ends_with("move 1, through the hall.\n  lost again: hall-well, gate-hall\n")
}
