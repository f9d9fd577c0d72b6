import fairlog { Amount, DepartmentStatus, MachineRemoved, MachineStatus, Refusals, RemovedTotals }
import ./helpers { Campus, losses, refuse, say, send_lines, shown }

const printer_totals = RemovedTotals {
  machines: 1,
  kept: Amount { messages: 7, bytes: 308 },
  lost: Amount { messages: 3, bytes: 132 },
  refused: Refusals { messages: 1, bytes: 600 },
}

fn after_a_flood() -> Campus {
  var campus = Campus.new()
  send_lines(edit campus.log, campus.desk, 1)
  send_lines(edit campus.log, campus.printer, 10)
  refuse(edit campus.log, campus.printer)
  campus
}

test "removing a machine frees all that it had, and its department keeps the counts" {
  var Campus { log, library, desk, printer, cluster, .. } = after_a_flood()
  RemovedTotals { kept, lost, refused, .. } = printer_totals
  expect log.remove_machine(printer)
    == MachineStatus { department: library, share: 2, held: 7, kept, lost, refused }
  expect log.department_status(library)
    == DepartmentStatus { share: 4, promised: 2, held: 1, removed: printer_totals }
  expect log.machines_in(library) == [desk] and log.machine_named("printer") is none
  expect shown(log, log.timeline()) == ["desk 1 at 1: line"] and log.last_arrival == 11

  send_lines(edit log, cluster, 7)
  expect losses(log, [desk, cluster]) == [0, 0]
}

test "a machine that takes a removed one's name is new, and the old id changes nothing" {
  var Campus { log, library, desk, printer, cluster, .. } = after_a_flood()
  log.remove_machine(printer)
  send_lines(edit log, cluster, 7)
  replacement = log.add_machine(library, "printer", 2)
  expect log.machine_named("printer") == replacement and replacement != printer
  say(edit log, replacement, "new")

  expect say(edit log, printer, each("late", "x".repeat(600))) fails MachineRemoved(e)
    and e.machine == printer
  expect log.set_machine_share(printer, each(1, 9)) fails MachineRemoved { .. }
  expect log.remove_machine(printer) fails MachineRemoved { .. }
  expect log.name_of(printer) fails MachineRemoved { .. }
  expect log.machine_status(printer) fails MachineRemoved { .. }
  expect log.guaranteed_size(printer) fails MachineRemoved { .. }
  expect log.history(printer).count() == 0 and log.recent(printer, 5).count() == 0
  expect shown(log, log.timeline_of([printer, desk])) == ["desk 1 at 1: line"]

  expect shown(log, log.history(replacement)) == ["printer 1 at 19: new"]
  expect shown(log, log.timeline_of([printer, replacement])) == ["printer 1 at 19: new"]
  expect log.last_arrival == 19 and log.machine_status(replacement).refused == Refusals {}
  expect log.department_status(library)
    == DepartmentStatus { share: 4, promised: 4, held: 2, removed: printer_totals }
}

test "an old id doesn't show the closing entry of the machine that came after it" {
  var Campus { log, library, printer, .. } = Campus.new()
  log.remove_machine(printer)
  scanner = log.add_machine(library, "scanner", 2)
  refuse(edit log, scanner)
  expect log.history(printer).count() == 0 and log.recent(printer, 5).count() == 0
}

test "a follower doesn't take a removed machine's messages for a new one's" {
  var Campus { log, library, desk, printer, .. } = Campus.new()
  for (machine, text) in [(desk, "a"), (printer, "p"), (desk, "b"), (printer, "q")] {
    say(edit log, machine, text)
  }

  log.remove_machine(printer)
  scanner = log.add_machine(library, "scanner", 2)
  say(edit log, scanner, "s")
  expect shown(log, log.timeline(after: 1)) == ["desk 2 at 3: b", "scanner 1 at 5: s"]
  expect shown(log, log.timeline(after: 3)) == ["scanner 1 at 5: s"]
}

test "no reader is shown a removed machine's loss, however far behind it is" {
  var Campus { log, desk, printer, .. } = after_a_flood()
  log.remove_machine(printer)
  say(edit log, desk, "b")
  expect shown(log, log.timeline(after: each(1..=11))) == ["desk 2 at 12: b"]
}

test "a new machine is the last to pay on a tie, even in an earlier one's slot" {
  var Campus { log, physics, desk, printer, cluster, .. } = Campus.new()
  log.remove_machine(printer)
  scanner = log.add_machine(physics, "scanner", 2)
  expect log.machines_in(physics) == [cluster, scanner] and cluster < scanner
  for machine in [scanner, cluster, desk] { send_lines(edit log, machine, 3) }
  expect losses(log, [scanner, cluster, desk]) == [0, 1, 0]
}

test "a department can be emptied, and then give up its share or start again" {
  var Campus { log, library, physics, desk, printer, cluster } = after_a_flood()
  for machine in each([desk, printer], [printer, desk]) { log.remove_machine(machine) }
  expect log.machines_in(library) == [] and log.timeline().count() == 0
  log.set_department_share(library, 0)
  send_lines(edit log, cluster, 9)
  laptop = log.add_machine(library, "laptop", 0)
  send_lines(edit log, laptop, 1)
  expect losses(log, [cluster, laptop]) == [2, 0]
  expect log.department_status(library).removed.machines == 2
  expect log.department_status(physics).removed == RemovedTotals {}
}
