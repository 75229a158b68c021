import system { FakeLog, FakeStdout }

test "the report names who goes dry, worst first, and leaves out what the other source covers" {
  var stdout = FakeStdout.new()
  code = with Console = edit stdout, Log = FakeLog.new() { main() }
  expect code == 0
  expect stdout.out.utf8_lossy().lines() == [
    "If pipe 6 bursts, a demand of 15 goes unmet: Farm, Hilltop",
    "If pipe 7 bursts, a demand of 5 goes unmet: Farm",
    "If School fails, a demand of 40 goes unmet: Farm, Hilltop, School",
    "If Hilltop fails, a demand of 15 goes unmet: Farm, Hilltop",
    "Farm depends on the pipes [7, 6], and on Hilltop, School",
    "Hilltop is in the block Farm-Hilltop",
    "Hilltop is in the block Hilltop-School",
    "Market is in the block Market-School-Works",
    "Market is in the block Market-Spring",
    "School is in the block Hilltop-School",
    "School is in the block Market-School-Works",
    "Works is in the block Market-School-Works",
    "Works is in the block Reservoir-Works",
  ]
}
