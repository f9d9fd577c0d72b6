import system { FakeLog, FakeStdout }

fn demo_output() -> Text {
  var stdout = FakeStdout.new()
  code = with Console = edit stdout, Log = FakeLog.new() { main() }
  expect code == 0
  stdout.out.utf8_lossy()
}

test "the demo shows the printer's loss, all that the others had accepted, and their refusals" {
  output = demo_output()
  expect output.contains("printer  [9994 messages lost up to here]")
  expect output.contains("desk     [after a refusal] ann logged out")
  expect output.contains("cluster  [ends with 1 refused, of 600 bytes]\n\nThe printer moves")
  expect output.contains("desk     holds 2 chunks with a share of 2: kept 2, lost 0")
  expect output.contains("cluster  holds 2 chunks with a share of 4: kept 2, lost 0")
}

test "the demo shows the printer being moved, and then replaced" {
  output = demo_output()
  expect output.contains("Physics  holds 6 chunks for cluster and printer")
  (_, rest) = output.cut_text("Physics  removed 1: kept 6, lost 9994")
  expect rest is some(end) and end.contains("printer  ready") and not end.contains("paper jam")
  expect output.contains("the old one fails: this machine has been removed\n\nExpiring")
}

test "the demo shows old messages expiring, and the one at the cutoff staying" {
  (_, rest) = demo_output().cut_text("Expiring discards 3 messages, of 86 bytes:")
  expect rest is some(end)
    and end.starts_with("\n0 overdue messages are left")
    and end.contains("cluster  holds 0 chunks with a share of 2: kept 0, lost 2")
    and end.contains("desk     [1 messages lost up to here]")
    and end.contains("ann logged out")
    and not end.contains("ann logged in")
    and end.ends_with("printer  ready\n")
}
