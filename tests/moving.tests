import fairlog {
  Amount, DepartmentStatus, MachineRemoved, MachineStatus, Refusals, RemovedTotals, ShareTooLarge,
}
import ./helpers { Campus, losses, refuse, send_lines, shown }

test "a machine takes its history and its counts to its new department" {
  var Campus { log, library, physics, desk, printer, cluster } = Campus.new()
  for count in [9, 1] {
    send_lines(edit log, printer, count)
    refuse(edit log, printer)
  }

  history = log.history(printer).list()
  status = log.machine_status(printer)
  log.move_machine(printer, physics, 1)
  expect log.history(printer).list() == history
  expect shown(log, log.history(printer))
    == ["printer lost 2 of 88 at 2"]
      + List.filled_by(7, i => "printer {i + 3} at {i + 3}: line")
      + ["printer 10 at 10: line (marked)", "printer refused 1 of 600"]
  expect log.machine_named("printer") == printer
  expect log.machine_status(printer) == MachineStatus { ..status, department: physics, share: 1 }
  expect log.department_status(library) == DepartmentStatus { share: 4, promised: 2, held: 0 }
  expect log.department_status(physics) == DepartmentStatus { share: 4, promised: 3, held: 8 }
  expect log.machines_in(library) == [desk] and log.machines_in(physics) == [cluster, printer]

  log.remove_machine(printer)
  expect log.department_status(library).removed == RemovedTotals {}
  expect log.department_status(physics).removed == RemovedTotals {
    machines: 1,
    kept: Amount { messages: 8, bytes: 352 },
    lost: Amount { messages: 2, bytes: 88 },
    refused: Refusals { messages: 2, bytes: 1200 },
  }
}

test "a move needs a share that's left to promise" {
  var Campus { log, library, physics, desk, printer, cluster } = Campus.new()
  expect log.move_machine(printer, physics, 3) fails ShareTooLarge { asked: 3, available: 2 }
  expect log.machine_status(printer) is MachineStatus { department, share: 2, .. }
    and department == library
  expect log.machines_in(physics) == [cluster]

  // Within a department, the machine's own share is there to be promised again.
  expect log.move_machine(desk, library, 3) fails ShareTooLarge { asked: 3, available: 2 }
  log.move_machine(desk, library, 1)
  expect log.department_status(library).promised == 3
  expect log.machines_in(library) == [desk, printer]
}

test "a moved machine's chunks count toward its new department" {
  var Campus { log, physics, desk, printer, cluster, .. } = Campus.new()
  for (machine, count) in [(desk, 3), (printer, 3), (cluster, 2)] {
    send_lines(edit log, machine, count)
  }

  is_moved = each(true, false)
  if is_moved { log.move_machine(printer, physics, 2) }
  send_lines(edit log, desk, 1)
  expect losses(log, [desk, printer, cluster]) == if is_moved { [0, 1, 0] } else { [1, 0, 0] }
}

test "of two machines that are equally far over, the one that joined first pays" {
  var Campus { log, physics, desk, printer, cluster, .. } = Campus.new()
  log.move_machine(printer, physics, 2)
  for machine in [printer, cluster, desk] { send_lines(edit log, machine, 3) }
  expect losses(log, [printer, cluster, desk]) == [0, 1, 0]
}

test "a machine that comes back is the last to have joined" {
  var Campus { log, library, physics, desk, printer, .. } = Campus.new()
  log.move_machine(desk, physics, 0)
  log.move_machine(desk, library, 2)
  expect log.machines_in(library) == [printer, desk]
}

test "a removed machine's id doesn't move the one that came after it" {
  var Campus { log, library, physics, desk, printer, cluster } = Campus.new()
  log.remove_machine(printer)
  replacement = log.add_machine(library, "printer", 2)
  expect log.move_machine(printer, each(library, physics), each(1, 9)) fails MachineRemoved { .. }
  expect log.machines_in(library) == [desk, replacement] and log.machines_in(physics) == [cluster]
  expect log.machine_status(replacement).share == 2
}
