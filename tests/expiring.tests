import fairlog {
  Amount, Closing, Entry, Expiry, LogBuffer, Loss, MachineId, Refusals, RemovedTotals,
}
import ./helpers { Campus, at, losses, refuse, say, send_lines_at, shown }

fn loss(machine: MachineId, messages: Size, bytes: Size, arrival: Size, time: Int) -> Entry {
  :loss(Loss { machine, lost: Amount { messages, bytes }, arrival, time: at(time) })
}

test "messages before the cutoff are lost, and one at the cutoff stays" {
  var Campus { log, library, desk, printer, .. } = Campus.new()
  for (machine, time) in [(desk, 10), (printer, 15), (desk, 20), (printer, 25), (desk, 30)] {
    send_lines_at(edit log, machine, [time])
  }

  expect log.expire(at(25)) == Expiry { messages: 3, bytes: 132 }
  expect log.department_status(library).held == 2
  timeline = log.timeline().list()
  expect timeline[..2]
    == [loss(printer, 1, 44, arrival: 2, time: 15), loss(desk, 2, 88, arrival: 3, time: 20)]
  expect shown(log, log.timeline())[2..] == ["printer 2 at 4: t25", "desk 3 at 5: t30"]

  expect log.expire(at(25)) == Expiry {} and log.expire(at(5)) == Expiry {}
  expect log.timeline().list() == timeline
}

test "an old message goes even if a newer one shares its chunk" {
  var Campus { log, desk, .. } = Campus.new()
  for i, text in ["a", "b", "c"] { log.add(desk, at(i + 1), text) }
  expect log.expire(at(2)) == Expiry { messages: 1, bytes: 1 }
  expect shown(log, log.history(desk))
    == ["desk lost 1 of 1 at 1, time 1", "desk 2 at 2: b", "desk 3 at 3: c"]
  expect log.machine_status(desk).held == 1

  log.add(desk, at(4), "d")
  expect log.expire(at(4)) == Expiry { messages: 2, bytes: 2 }
  expect shown(log, log.history(desk)) == ["desk lost 3 of 3 at 3, time 3", "desk 4 at 4: d"]
  expect log.machine_status(desk).held == 2
}

test "what expires joins the earlier losses, and its chunks are free at once" {
  var Campus { log, desk, printer, cluster, .. } = Campus.new()
  send_lines_at(edit log, printer, List.filled_by(10, i => i + 1))
  expect losses(log, [printer]) == [2]
  expect log.expire(at(6)) == Expiry { messages: 3, bytes: 132 }
  expect log.history(printer).first() == loss(printer, 5, 220, arrival: 5, time: 5)
  expect shown(log, log.history(printer))[1..]
    == [6, 7, 8, 9, 10].map(n => "printer {n} at {n}: t{n}")
  expect log.machine_status(printer).held == 5

  send_lines_at(edit log, cluster, [11, 12, 13])
  expect losses(log, [desk, printer, cluster]) == [0, 5, 0]
  send_lines_at(edit log, cluster, [14])
  expect losses(log, [desk, printer, cluster]) == [0, 6, 0]
}

test "a message that has expired isn't lost again when its chunk is taken" {
  var Campus { log, desk, printer, .. } = Campus.new()
  for i, text in ["a", "b", "cc"] { log.add(printer, at(i + 1), text) }
  times = [4, 5, 6, 7, 8, 9, 10]
  send_lines_at(edit log, printer, times)
  expect log.expire(at(2)) == Expiry { messages: 1, bytes: 1 }
  expect log.machine_status(printer).held == 8

  send_lines_at(edit log, desk, [11])
  expect log.history(printer).first() == loss(printer, 3, 4, arrival: 3, time: 3)
  expect shown(log, log.history(printer))[1..] == times.map(n => "printer {n} at {n}: t{n}")
}

test "refusals, their marks and the closing entry outlast expiring" {
  var Campus { log, desk, .. } = Campus.new()
  for time in [1, 3] {
    send_lines_at(edit log, desk, [time])
    refuse(edit log, desk, time: time + 1)
  }

  log.expire(at(3))
  expect shown(log, log.history(desk)) == [
    "desk lost 1 of 44 at 1, time 1",
    "desk 2 at 2: t3 (marked)",
    "desk refused 1 of 600, time 4",
  ]

  log.expire(at(100))
  closing = Closing { machine: desk, refused: Refusals { messages: 1, bytes: 600 }, time: at(4) }
  expect log.history(desk).list() == [loss(desk, 2, 88, arrival: 2, time: 3), :closing(closing)]
  status = log.machine_status(desk)
  expect status.held == 0 and status.refused == Refusals { messages: 2, bytes: 1200 }

  send_lines_at(edit log, desk, [101])
  expect shown(log, log.history(desk))
    == ["desk lost 2 of 88 at 2, time 3", "desk 3 at 3: t101 (marked)"]
}

test "a follower is shown what expired as a loss, unless it had read all of that" {
  var Campus { log, desk, .. } = Campus.new()
  send_lines_at(edit log, desk, [1, 2, 3, 4])
  log.expire(at(4))
  both: List<Text> = ["desk lost 3 of 132 at 3, time 3", "desk 4 at 4: t4"]
  expect shown(log, log.timeline(after: 1)) == both and shown(log, log.recent(desk, 2)) == both
  expect shown(log, log.timeline(after: 3)) == both[1..] and log.last_arrival == 4
}

test "expiring passes over a removed machine, and a later removal counts it as lost" {
  var Campus { log, library, physics, printer, cluster, .. } = Campus.new()
  send_lines_at(edit log, printer, [1, 2])
  log.remove_machine(printer)
  send_lines_at(edit log, cluster, [3])
  expect log.expire(at(10)) == Expiry { messages: 1, bytes: 44 }
  expect log.department_status(library).removed
    == RemovedTotals { machines: 1, kept: Amount { messages: 2, bytes: 88 } }

  log.remove_machine(cluster)
  expect log.department_status(physics).removed
    == RemovedTotals { machines: 1, lost: Amount { messages: 1, bytes: 44 } }
}

test "a log doesn't remember the cutoff" {
  var Campus { log, desk, .. } = Campus.new()
  expect log.expire(at(100)) == Expiry {}
  send_lines_at(edit log, desk, [1, 2])
  expect shown(log, log.history(desk)) == ["desk 1 at 1: t1", "desk 2 at 2: t2"]
  expect log.expire(at(2)) == Expiry { messages: 1, bytes: 44 }
}

test "a log with no machines has nothing to expire" {
  var log = LogBuffer.new(1)
  expect log.expire(at(1)) == Expiry {}
}

test "a cutoff is exact to the microsecond, at any date" {
  var Campus { log, desk, .. } = Campus.new()
  cutoff = at(each(-500_000_000_000, 0, 1_799_312_400, 500_000_000_000))
  for time in [cutoff - 1us, cutoff - 1us, cutoff, cutoff, cutoff + 1us] { log.add(desk, time, "") }
  expect log.expire(cutoff) == Expiry { messages: 2, bytes: 0 }
}

// A history is an unbroken run, and a message that isn't old has to stay (NOTES.md, 3 and 11).
test "an old message waits for a newer one that arrived before it, and only its machine waits" {
  var Campus { log, desk, printer, .. } = Campus.new()
  size = each(1, 44)
  for time in [1, 50, 2, 3] { log.add(desk, at(time), "x".repeat(size)) }
  send_lines_at(edit log, printer, [4])
  expect log.expire(at(10)) == Expiry { messages: 2, bytes: size + 44, overdue: 2 }
  expect losses(log, [desk, printer]) == [1, 1]

  expect log.expire(at(50)) == Expiry { overdue: 2 }
  expect log.expire(at(51)) == Expiry { messages: 3, bytes: 3 * size }
}

test "a message that's dated years ahead makes the later ones overdue, and each call says so" {
  var log = LogBuffer.new(2048, 512)
  desk = log.add_machine(log.add_department(16), "desk", 16)
  text = "x".repeat(20)
  log.add(desk, Moment.epoch() + 24h * 3650, text)
  for day in 1..=365 { log.add(desk, Moment.epoch() + 24h * day, text) }

  for _ in 0..2 {
    expect log.expire(Moment.epoch() + 24h * 335) == Expiry { overdue: 334 }
  }

  status = log.machine_status(desk)
  expect status.kept.messages == 366 and status.lost == Amount {}
}

test "only what's before each call's own cutoff is overdue" {
  var Campus { log, desk, printer, .. } = Campus.new()
  send_lines_at(edit log, desk, [10, 50, 20, 30, 60])
  send_lines_at(edit log, printer, [15, 45])
  expect log.expire(at(30)) == Expiry { messages: 2, bytes: 88, overdue: 1 }
  expect log.expire(at(50)) == Expiry { messages: 1, bytes: 44, overdue: 2 }
  expect log.expire(at(51)) == Expiry { messages: 3, bytes: 132, overdue: 0 }
}

test "a refused message isn't overdue, and a lost one holds nothing up" {
  var Campus { log, printer, .. } = Campus.new()
  send_lines_at(edit log, printer, [100, 1, 2, 3, 4, 5, 6, 7])
  refuse(edit log, printer, time: 8)
  expect log.expire(at(50)) == Expiry { overdue: 7 }

  send_lines_at(edit log, printer, [9])
  expect losses(log, [printer]) == [1]
  expect log.expire(at(50)) == Expiry { messages: 8, bytes: 352, overdue: 0 }
}

test "overdue messages expire once another machine has taken the chunk that held them up" {
  var Campus { log, desk, cluster, .. } = Campus.new()
  send_lines_at(edit log, desk, [9])
  say(edit log, desk, "x".repeat(172), time: 1)
  send_lines_at(edit log, desk, [2])
  expect log.machine_status(desk).held == 5
  expect log.expire(at(5)) == Expiry { overdue: 2 }

  send_lines_at(edit log, cluster, [10, 10, 10, 10])
  expect losses(log, [desk, cluster]) == [1, 0]
  expect log.expire(at(5)) == Expiry { messages: 2, bytes: 216, overdue: 0 }
  expect log.machine_status(desk).held == 0
}

test "messages stay overdue when their machine moves, but not when it's removed" {
  var Campus { log, physics, desk, cluster, .. } = Campus.new()
  for (text, time) in [("a", 9), ("b", 1), ("c", 2)] { log.add(desk, at(time), text) }
  send_lines_at(edit log, cluster, [9, 3])
  expect log.expire(at(5)) == Expiry { overdue: 3 }

  log.move_machine(desk, physics, 2)
  expect log.expire(at(5)) == Expiry { overdue: 3 }
  log.remove_machine(cluster)
  expect log.expire(at(5)) == Expiry { overdue: 2 }

  laptop = log.add_machine(physics, "laptop", 2)
  send_lines_at(edit log, laptop, [1, 9])
  expect log.expire(at(5)) == Expiry { messages: 1, bytes: 44, overdue: 2 }
}

test "staff can be rid of overdue messages, and keep the machine's others" {
  var Campus { log, desk, printer, .. } = Campus.new()
  send_lines_at(edit log, desk, [9000, 10, 20, 40])
  send_lines_at(edit log, printer, [45])
  (cutoff, now) = (at(30), at(50))
  expect log.expire(cutoff) == Expiry { overdue: 2 }

  // These are README.md's steps.
  history = log.history(desk).list()
  last = log.remove_machine(desk)
  replacement = log.add_machine(last.department, "desk", last.share)
  for entry in history {
    if entry is :message(message) and cutoff <= message.time <= now {
      log.add(replacement, message.time, message.text)
    }
  }

  expect log.expire(cutoff) == Expiry {}
  expect shown(log, log.timeline()) == ["printer 1 at 5: t45", "desk 1 at 6: t40"]
}
