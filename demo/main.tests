import system { FakeLog, FakeStdout }

test "the demo shows the printer's loss, all that the others had accepted, and their refusals" {
  var stdout = FakeStdout.new()
  code = with Console = edit stdout, Log = FakeLog.new() { main() }
  expect code == 0

  output = stdout.out.utf8_lossy()
  expect output.contains("printer  [9994 messages lost up to here]")
  expect output.contains("desk     [after a refusal] ann logged out")
  expect output.ends_with("cluster  [ends with 1 refused, of 600 bytes]\n")
  expect output.contains("desk     holds 2 chunks with a share of 2: kept 2, lost 0")
  expect output.contains("cluster  holds 2 chunks with a share of 4: kept 2, lost 0")
}
