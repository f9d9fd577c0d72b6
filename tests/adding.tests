import fairlog {
  Amount, Entry, LogBuffer, Loss, MachineStatus, Message, NameTaken, NoRoom, Refusals,
  ShareTooLarge,
}
import sim
import tasks
import ./helpers { Campus, chunk_size, losses, numbers, say, send_lines, shown, small_log }

test "a machine is found by its name, which no other can have" {
  var log = small_log(10)
  library = log.add_department(10)
  printer = log.add_machine(library, "printer", 2)
  desk = log.add_machine(library, "desk", 2)
  expect log.add_machine(library, "desk", 2) fails NameTaken { name: "desk" }
  expect log.machine_named("printer") == printer and log.machine_named("scanner") is none
  expect log.name_of(desk) == "desk"
  expect log.history(desk).count() == 0
}

test "machines are numbered, and their ids ordered, as they were added" {
  var log = small_log(10)
  library = log.add_department(10)
  printer = log.add_machine(library, "printer", 2)
  desk = log.add_machine(library, "desk", 2)
  expect printer.number == 0 and desk.number == 1 and printer < desk
}

test "a machine that can't be added takes no name and no number" {
  var Campus { log, physics, .. } = Campus.new()
  expect log.add_machine(physics, "desk", 3) fails NameTaken { name: "desk" }
  expect log.add_machine(physics, "laptop", 3) fails ShareTooLarge { asked: 3, available: 2 }
  expect log.machine_named("laptop") is none
  expect log.add_machine(physics, "laptop", 2).number == 3
}

test "a history has the loss, and then the newest messages" {
  var log = small_log(2)
  library = log.add_department(2)
  machine = log.add_machine(library, "printer", 2)

  // With their overhead, two of these fill a chunk.
  for i, text in ["one", "two", "three", "four", "five"] {
    log.add(machine, Moment.from_seconds(i), text.pad_end(12))
  }

  lost = Amount { messages: 2, bytes: 24 }
  expect shown(log, log.history(machine)) == [
    "printer lost 2 of 24 at 2, time 1",
    "printer 3 at 3: three",
    "printer 4 at 4: four",
    "printer 5 at 5: five",
  ]
  expect log.history(machine).first()
    == Entry.loss(Loss { machine, lost, arrival: 2, time: Moment.from_seconds(1) })
  expect log.history(machine).last() == Entry.message(Message {
    machine,
    number: 5,
    arrival: 5,
    time: Moment.from_seconds(4),
    text: copy "five".pad_end(12).bytes,
    follows_refusal: false,
  })

  expect log.machine_status(machine) == MachineStatus {
    department: library,
    share: 2,
    held: 2,
    kept: Amount { messages: 3, bytes: 36 },
    lost,
    refused: Refusals {},
  }
}

test "a flood borrows the idle space, and then overwrites only itself" {
  var log = small_log(10)
  printer = log.add_machine(log.add_department(5), "printer", 1)
  server = log.add_machine(log.add_department(5), "server", 3)
  send_lines(edit log, server, 3)
  send_lines(edit log, printer, 1000)
  expect numbers(log, server) == [1, 2, 3]
  expect numbers(log, printer) == [994, 995, 996, 997, 998, 999, 1000]
}

test "a machine that comes late takes its share back" {
  var log = small_log(10)
  library = log.add_department(10)
  printer = log.add_machine(library, "printer", 2)
  send_lines(edit log, printer, 10)
  desk = log.add_machine(library, "desk", 8)
  send_lines(edit log, desk, 9)
  expect numbers(log, printer) == [9, 10]
  expect numbers(log, desk) == [2, 3, 4, 5, 6, 7, 8, 9]
}

test "two floods split the idle space evenly, whichever came first" {
  var log = small_log(20)
  library = log.add_department(20)
  printer = log.add_machine(library, "printer", 1)
  scanner = log.add_machine(library, "scanner", 5)
  send_lines(edit log, printer, 100)
  send_lines(edit log, scanner, 100)
  expect log.machine_status(printer).held == 1 + 7 and log.machine_status(scanner).held == 5 + 7
}

test "what a machine borrows within its department is safe from other departments" {
  var log = small_log(10)
  printer = log.add_machine(log.add_department(2), "printer", 2)
  cluster = log.add_machine(log.add_department(8), "cluster", 1)
  send_lines(edit log, cluster, 8)
  send_lines(edit log, printer, 100)
  expect log.machine_status(cluster).lost == Amount {}
}

test "a department takes back its idle share even for a flood" {
  var log = small_log(100)
  printer = log.add_machine(log.add_department(90), "printer", 1)
  desk = log.add_machine(log.add_department(10), "desk", 10)
  send_lines(edit log, desk, 12)
  send_lines(edit log, printer, 1000)
  expect log.machine_status(printer).held == 90 and log.machine_status(desk).held == 10
}

test "of two departments that are equally far over, the one that was added first pays" {
  var log = small_log(8)
  a = log.add_machine(log.add_department(2), "a", 2)
  b = log.add_machine(log.add_department(2), "b", 2)
  c = log.add_machine(log.add_department(4), "c", 4)
  for machine in [b, a] { send_lines(edit log, machine, 4) }

  send_lines(edit log, c, 1)
  expect losses(log, [a, b, c]) == [1, 0, 0]
  send_lines(edit log, c, 1)
  expect losses(log, [a, b, c]) == [1, 1, 0]
}

test "a borrower can lose a message, though the next to pay frees enough alone" {
  var log = small_log(8)
  department = log.add_department(8)
  server = log.add_machine(department, "server", 4)
  laptop = log.add_machine(department, "laptop", 1)
  say(edit log, server, "x".repeat(236))
  send_lines(edit log, laptop, 4)
  say(edit log, server, "x".repeat(108))

  expect log.machine_status(laptop).lost == Amount { messages: 1, bytes: 44 }
  expect log.machine_status(server).lost == Amount { messages: 1, bytes: 236 }
  expect log.machine_status(laptop).held == 3 and log.machine_status(server).held == 2
  expect log.department_status(department).held == 8 - 3
}

test "a share counts the chunks that messages touch, and not their bytes" {
  var log = small_log(4)
  library = log.add_department(4)
  desk = log.add_machine(library, "desk", 2)
  printer = log.add_machine(library, "printer", 2)
  send_lines(edit log, printer, 1)

  // The last two take 118 bytes of the share's 128, but they start at byte 54 of a chunk.
  for size in [98, 44, 34] { log.add(desk, Moment.epoch(), "x".repeat(size)) }
  expect numbers(log, desk) == [2, 3] and log.machine_status(desk).held == 3

  send_lines(edit log, printer, 1)
  expect numbers(log, desk) == [3]
}

test "a message of the guaranteed size can be lost with the one before it" {
  var log = small_log(8)
  library = log.add_department(8)
  desk = log.add_machine(library, "desk", 4)
  printer = log.add_machine(library, "printer", 4)
  log.add(desk, Moment.epoch(), "hello")
  log.add(desk, Moment.epoch(), "x".repeat(4 * chunk_size - 20))
  expect log.guaranteed_size(desk) == 4 * chunk_size - 20 and log.machine_status(desk).held == 5

  send_lines(edit log, printer, 4)
  expect shown(log, log.history(desk)) == ["desk lost 2 of 241 at 2"]
}

test "a share that only has room for the overhead guarantees an empty text" {
  var log = LogBuffer.new(8, 20)
  department = log.add_department(3)
  machines = List.filled_by(3, share => log.add_machine(department, "machine {share}", share))
  expect machines.map(machine => log.guaranteed_size(machine)) == [none, 0, 20]
}

test "the guaranteed size always fits, and a refusal costs no history" {
  var log = small_log(4)
  library = log.add_department(4)
  printer = log.add_machine(library, "printer", 2)
  desk = log.add_machine(library, "desk", 2)
  send_lines(edit log, desk, 2)
  log.add(printer, Moment.epoch(), "ready")

  expect log.add(printer, Moment.epoch(), "x".repeat(109)) fails NoRoom {
    size: 109,
    guaranteed_size: 108,
  }

  expect shown(log, log.history(printer)) == ["printer 1 at 3: ready", "printer refused 1 of 109"]
  expect log.machine_status(printer).refused == Refusals { messages: 1, bytes: 109 }

  log.add(printer, Moment.epoch(), "x".repeat(108))
  expect numbers(log, printer) == [2] and numbers(log, desk) == [1, 2]
}

test "a message that's larger than its share borrows, but only from those further over" {
  var log = small_log(10)
  library = log.add_department(10)
  desk = log.add_machine(library, "desk", 1)
  printer = log.add_machine(each(library, log.add_department(0)), "printer", 0)
  send_lines(edit log, printer, 10)

  // Five chunks would put the desk four over its share, and leave the printer five over.
  log.add(desk, Moment.epoch(), "x".repeat(5 * chunk_size - 20))
  expect numbers(log, desk) == [1] and numbers(log, printer) == [6, 7, 8, 9, 10]

  // The printer can't win any of that back by sending one huge message.
  expect log.add(printer, Moment.epoch(), "x".repeat(6 * chunk_size - 20)) fails NoRoom {
    size: 364,
    guaranteed_size: none,
  }

  expect numbers(log, desk) == [1] and numbers(log, printer) == [6, 7, 8, 9, 10]
}

test "one message can fill an idle pool, and no more" {
  var log = small_log(10)
  printer = log.add_machine(log.add_department(1), "printer", 1)
  expect log.add(printer, Moment.epoch(), "x".repeat(621)) fails NoRoom { size: 621, .. }
  expect log.add(printer, Moment.epoch(), "x".repeat(620)) succeeds
}

test "an id that the log doesn't have is a panic" {
  sim.allow_panics(2)
  var other = small_log(10)
  library = other.add_department(10)
  printer = other.add_machine(library, "printer", 2)
  expect tasks.isolated(() => small_log(10).machine_status(printer)) fails _
  expect tasks.isolated(() => small_log(10).department_status(library)) fails _
}

test "an id that the log never gave out doesn't pass for a removed machine's" {
  sim.allow_panics(1)
  var log = small_log(10), other = small_log(10)
  log.remove_machine(log.add_machine(log.add_department(10), "printer", 2))
  library = other.add_department(10)
  other.remove_machine(other.add_machine(library, "printer", 2))
  later = other.add_machine(library, "printer", 2)
  expect tasks.isolated(() => log.history(later).count()) fails _
}
