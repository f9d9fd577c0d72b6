import fairlog { Expiry, LogBuffer }
import ./helpers { Campus, at, line, say, send_lines, send_lines_at, shown, small_log }

test "a loss is marked where the last lost message was" {
  var log = small_log(5)
  library = log.add_department(5)
  printer = log.add_machine(library, "printer", 2)
  desk = log.add_machine(library, "desk", 3)
  say(edit log, desk, line("login"))
  for text in ["jam 1", "jam 2"] { say(edit log, printer, line(text)) }
  say(edit log, desk, line("print"))
  for text in ["jam 3", "jam 4"] { say(edit log, printer, line(text)) }
  say(edit log, desk, line("logout"))
  expect shown(log, log.timeline()) == [
    "desk 1 at 1: login",
    "printer lost 2 of 88 at 3",
    "desk 2 at 4: print",
    "printer 3 at 5: jam 3",
    "printer 4 at 6: jam 4",
    "desk 3 at 7: logout",
  ]
}

test "a machine that has lost everything is still in the timeline" {
  var log = small_log(1)
  library = log.add_department(1)
  guest = log.add_machine(library, "guest", 0)
  desk = log.add_machine(library, "desk", 1)
  say(edit log, guest, line("hello"))
  say(edit log, desk, line("login"))
  expect shown(log, log.timeline()) == ["guest lost 1 of 44 at 1", "desk 1 at 2: login"]
}

test "a wrong clock doesn't move a message" {
  var log = small_log(5)
  library = log.add_department(5)
  printer = log.add_machine(library, "printer", 2)
  desk = log.add_machine(library, "desk", 3)
  say(edit log, printer, line("first"), time: 500_000_000_000)
  say(edit log, desk, line("second"), time: -500_000_000_000)
  expect shown(log, log.timeline()) == ["printer 1 at 1: first", "desk 1 at 2: second"]
}

test "a time is kept to the microsecond, in a message and in a loss" {
  var log = small_log(1)
  printer = log.add_machine(log.add_department(1), "printer", 1)
  time = Moment.from_seconds(each(-500_000_000_000, -1, 1_799_312_400)) + 123_457us
  log.add(printer, time, line("jam 1"))
  log.add(printer, time + 1us, line("jam 2"))
  times = log.history(printer).map(entry => match entry {
    :message(message) => message.time
    :loss(loss) => loss.time
    :closing(closing) => closing.time
  })

  expect times == [time, time + 1us]
}

test "a read goes on correctly after a long message" {
  size = each(255, 256, 65_535, 65_536, 200_000)
  chunk_size = each(512, 70_000, 1 << 20)
  var log = LogBuffer.new((1 << 20) / chunk_size + 2, chunk_size)
  library = log.add_department(0)
  server = log.add_machine(library, "server", 0)
  desk = log.add_machine(library, "desk", 0)
  dump = "0123456789".repeat(size / 10).pad_end(size, '.')
  for (machine, text) in [(server, dump[..]), (desk, "login"), (server, "restarted")] {
    log.add(machine, Moment.epoch(), text)
  }

  all: List<Text> = ["server 1 at 1: {dump}", "desk 1 at 2: login", "server 2 at 3: restarted"]
  expect shown(log, log.history(server)) == [all[0], all[2]]
  expect shown(log, log.recent(server, 1)) == [all[2]]
  expect shown(log, log.timeline()) == all
  expect shown(log, log.timeline_of([desk, server])) == all
}

test "a reader that follows the log is told of a loss only if it missed something" {
  var log = small_log(2)
  printer = log.add_machine(log.add_department(2), "printer", 2)
  for text in ["jam 1", "jam 2"] { say(edit log, printer, line(text)) }
  seen = log.last_arrival
  expect shown(log, log.timeline(after: seen)) == []

  for text in ["jam 3", "jam 4"] { say(edit log, printer, line(text)) }
  expect shown(log, log.timeline(after: seen)) == ["printer 3 at 3: jam 3", "printer 4 at 4: jam 4"]

  say(edit log, printer, line("jam 5"))
  expect shown(log, log.timeline(after: seen))
    == ["printer lost 3 of 132 at 3", "printer 4 at 4: jam 4", "printer 5 at 5: jam 5"]
}

test "a reader gets the same entries however far behind it is" {
  // The printer overwrites even its latest messages, while the desk's stay.
  var log = small_log(8)
  library = log.add_department(8)
  printer = log.add_machine(library, "printer", 1)
  desk = log.add_machine(library, "desk", 7)
  for n in 1..=7 {
    say(edit log, desk, line("line {n}"))
    for text in ["jam {n}a", "jam {n}b"] { say(edit log, printer, line(text)) }
  }

  after = each(0..=22)
  kept = List.filled_by(7, i => (3 * i + 1, "desk {i + 1} at {3 * i + 1}: line {i + 1}"))
    + [(20, "printer lost 13 of 572 at 20"), (21, "printer 14 at 21: jam 7b")]
  expect shown(log, log.timeline(after))
    == kept.filter(entry => entry.0 > after).map(entry => entry.1)
}

test "a page begins with what was lost since the one before it" {
  var Campus { log, desk, printer, .. } = Campus.new()
  send_lines(edit log, printer, 8)
  expect shown(log, log.timeline())[..2] == ["printer 1 at 1: line", "printer 2 at 2: line"]

  send_lines(edit log, desk, 3)
  expect shown(log, log.timeline(after: 2))[..2]
    == ["printer lost 3 of 132 at 3", "printer 4 at 4: line"]
  expect log.timeline(after: 2).first() is some(:loss(loss)) and loss.arrival == 3
}

test "the next page shows what has expired since, and nothing of a machine that was removed" {
  var Campus { log, desk, printer, .. } = Campus.new()
  for time in 1..=6 {
    send_lines_at(edit log, if time % 2 == 1 { desk } else { printer }, [time])
  }

  expect shown(log, log.timeline())[..1] == ["desk 1 at 1: t1"]

  expect log.expire(at(4)) == Expiry { messages: 3, bytes: 132, overdue: 0 }
  log.remove_machine(printer)
  expect shown(log, log.timeline(after: 1)) == ["desk lost 2 of 88 at 3, time 3", "desk 3 at 5: t5"]
}

test "recent messages have a loss only if it cuts into them" {
  var log = small_log(2)
  printer = log.add_machine(log.add_department(2), "printer", 2)
  for text in ["jam 1", "jam 2", "jam 3"] { say(edit log, printer, line(text)) }
  expect shown(log, log.recent(printer, 0)) == []
  expect shown(log, log.recent(printer, 1)) == ["printer 3 at 3: jam 3"]
  expect shown(log, log.recent(printer, 2)) == ["printer 2 at 2: jam 2", "printer 3 at 3: jam 3"]
  expect shown(log, log.recent(printer, each(3, 100)))
    == ["printer lost 1 of 44 at 1", "printer 2 at 2: jam 2", "printer 3 at 3: jam 3"]
}

test "a timeline can be limited to some machines" {
  var log = small_log(6)
  expect shown(log, log.timeline()) == []

  library = log.add_department(4)
  printer = log.add_machine(library, "printer", 2)
  cluster = log.add_machine(log.add_department(2), "cluster", 2)
  desk = log.add_machine(library, "desk", 2)
  say(edit log, desk, line("login"))
  say(edit log, cluster, line("job"))
  say(edit log, printer, line("jam"))
  expect shown(log, log.timeline_of(log.machines_in(library)))
    == ["desk 1 at 1: login", "printer 1 at 3: jam"]
  expect shown(log, log.timeline_of([cluster, desk, cluster]))
    == ["desk 1 at 1: login", "cluster 1 at 2: job"]
  expect shown(log, log.timeline_of([])) == []
}

test "a timeline of some machines can start after any arrival" {
  var Campus { log, desk, printer, cluster, .. } = Campus.new()
  for (machine, count) in [(printer, 8), (desk, 2), (cluster, 1)] {
    send_lines(edit log, machine, count)
  }

  chosen = [printer, cluster]
  messages = [4, 5, 6, 7, 8].map(n => "printer {n} at {n}: line") + ["cluster 1 at 11: line"]
  expect shown(log, log.timeline_of(chosen, after: 2)) == ["printer lost 3 of 132 at 3"] + messages
  expect shown(log, log.timeline_of(chosen, after: 3)) == messages
  expect shown(log, log.timeline_of(chosen, after: 8)) == ["cluster 1 at 11: line"]
  expect shown(log, log.timeline_of(chosen, after: each(11, 1000))) == []
}
