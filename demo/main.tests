import system { FakeLog, FakeStdout }

test "the report names who goes dry, and leaves out the doubled main" {
  var stdout = FakeStdout.new()
  code = with Console = edit stdout, Log = FakeLog.new() { main() }
  expect code == 0
  expect stdout.out.utf8_lossy().lines() == [
    "If pipe 6 bursts: Farm, Hilltop",
    "If pipe 7 bursts: Farm",
    "If Hilltop fails: Farm",
    "If School fails: Farm, Hilltop",
    "If Works fails: Farm, Hilltop, Market, School",
    "Hilltop is in the block Farm-Hilltop",
    "Hilltop is in the block Hilltop-School",
    "School is in the block Hilltop-School",
    "School is in the block Market-School-Works",
    "Works is in the block Market-School-Works",
    "Works is in the block Reservoir-Works",
  ]
}
