import fairlog { DepartmentStatus, ShareTooLarge, ShareTooSmall }
import ./helpers { Campus, losses, numbers, send_lines, small_log }

test "a share can change only within what's available and what's promised" {
  var log = small_log(10)
  library = log.add_department(6)
  _ = log.add_department(3)
  printer = log.add_machine(library, "printer", 2)
  _ = log.add_machine(library, "desk", 3)

  expect log.set_machine_share(printer, 4) fails ShareTooLarge { asked: 4, available: 3 }
  expect log.set_department_share(library, 8) fails ShareTooLarge { asked: 8, available: 7 }
  expect log.set_department_share(library, 4) fails ShareTooSmall { asked: 4, promised: 5 }
  expect log.department_status(library) == DepartmentStatus { share: 6, promised: 5, held: 0 }

  log.set_department_share(library, 7)
  log.set_machine_share(printer, 4)
  send_lines(edit log, printer, 9)
  expect log.department_status(library) == DepartmentStatus { share: 7, promised: 7, held: 9 }
}

test "a retired machine keeps its history until the space is needed" {
  var log = small_log(4)
  library = log.add_department(4)
  retired = log.add_machine(library, "old server", 4)
  send_lines(edit log, retired, 4)
  log.set_machine_share(retired, 0)
  expect numbers(log, retired) == [1, 2, 3, 4]

  server = log.add_machine(library, "new server", 4)
  send_lines(edit log, server, 3)
  expect numbers(log, retired) == [4]
}

test "raising a share protects what was borrowed" {
  var log = small_log(10)
  library = log.add_department(10)
  server = log.add_machine(library, "server", 1)
  printer = log.add_machine(library, "printer", 1)
  send_lines(edit log, server, 9)
  log.set_machine_share(server, 9)
  send_lines(edit log, printer, 100)
  expect numbers(log, server).size == 9
}

test "a department's lowered share costs it nothing until another needs the space" {
  var Campus { log, library, physics, desk, printer, cluster } = Campus.new()
  for machine in [cluster, printer] { send_lines(edit log, machine, 4) }
  log.set_department_share(physics, 2)
  log.set_department_share(library, 6)
  expect losses(log, [desk, printer, cluster]) == [0, 0, 0]

  send_lines(edit log, desk, 2)
  expect losses(log, [desk, printer, cluster]) == [0, 0, 2]
  send_lines(edit log, desk, 1)
  expect losses(log, [desk, printer, cluster]) == [0, 1, 2]
}
