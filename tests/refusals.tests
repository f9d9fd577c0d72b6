// What a reader is shown of the messages that were refused.
import fairlog { Closing, Entry, LogBuffer, MachineId, Refusals }
import ./helpers { refuse, say, send_lines, send_lines_at, shown, small_log }

// The pool is so small that a text of 300 bytes is always refused.
fn library(desk_share: Size = 2) -> (LogBuffer, MachineId, MachineId) {
  var log = small_log(4)
  department = log.add_department(4)
  desk = log.add_machine(department, "desk", desk_share)
  printer = log.add_machine(department, "printer", 4 - desk_share)
  (log, desk, printer)
}

test "only the message after a refusal is marked, in every kind of read" {
  var (log, desk, _) = library()
  say(edit log, desk, "a")
  refuse(edit log, desk, 500)
  say(edit log, desk, "b")
  say(edit log, desk, "c")

  expect shown(log, log.history(desk))
    == ["desk 1 at 1: a", "desk 2 at 2: b (marked)", "desk 3 at 3: c"]
  expect log.timeline().list() == log.history(desk).list()
  expect log.timeline_of([desk]).list() == log.history(desk).list()
  expect shown(log, log.recent(desk, 2)) == ["desk 2 at 2: b (marked)", "desk 3 at 3: c"]
  expect shown(log, log.timeline(after: 1)) == ["desk 2 at 2: b (marked)", "desk 3 at 3: c"]
}

test "a first message can be marked, but only by its own machine's refusal" {
  var (log, desk, printer) = library()
  refuse(edit log, desk, 500, time: 1)
  closing = Closing {
    machine: desk,
    refused: Refusals { messages: 1, bytes: 500 },
    time: Moment.from_seconds(1),
  }

  expect log.history(desk).list() == [Entry.closing(closing)]
  expect log.recent(desk, 5).list() == [Entry.closing(closing)]
  expect shown(log, log.history(printer)) == []

  say(edit log, printer, "p")
  say(edit log, desk, "")
  expect shown(log, log.timeline()) == ["printer 1 at 1: p", "desk 1 at 2:  (marked)"]
}

test "a mark outlasts the message before it, and is lost with its own" {
  var (log, desk, printer) = library()
  send_lines(edit log, printer, 2)
  send_lines(edit log, desk, 1)
  refuse(edit log, desk, 500)
  send_lines(edit log, desk, 2)
  expect shown(log, log.history(desk))
    == ["desk lost 1 of 44 at 3", "desk 2 at 4: line (marked)", "desk 3 at 5: line"]

  send_lines(edit log, desk, 1)
  expect shown(log, log.history(desk))
    == ["desk lost 2 of 88 at 4", "desk 3 at 5: line", "desk 4 at 6: line"]
}

test "a mark outlasts another machine's flood" {
  var (log, desk, printer) = library()
  say(edit log, desk, "a")
  refuse(edit log, desk, 500)
  say(edit log, desk, "b")
  send_lines(edit log, printer, 5000)
  expect shown(log, log.timeline()) == [
    "desk 1 at 1: a",
    "desk 2 at 2: b (marked)",
    "printer lost 4997 of 219868 at 4999",
    "printer 4998 at 5000: line",
    "printer 4999 at 5001: line",
    "printer 5000 at 5002: line",
  ]
}

test "a marked message takes no more room, even with its header cut into single bytes" {
  var log = LogBuffer.new(100, 1)
  machine = log.add_machine(log.add_department(100), "desk", 100)
  text = "0123456789".repeat(8)
  refuse(edit log, machine, 81)
  say(edit log, machine, text)
  expect shown(log, log.history(machine)) == ["desk 1 at 1: {text} (marked)"]
  expect log.machine_status(machine).held == 100
}

test "a closing entry counts what was refused since the newest message" {
  var (log, desk, _) = library()
  say(edit log, desk, "a", time: 1)
  refuse(edit log, desk, 500, time: 9)
  refuse(edit log, desk, 300, time: 5)
  expect shown(log, log.history(desk)) == ["desk 1 at 1: a", "desk refused 2 of 800, time 5"]
  expect shown(log, log.recent(desk, 1)) == ["desk 1 at 1: a", "desk refused 2 of 800, time 5"]
  expect shown(log, log.recent(desk, 0)) == []
  expect shown(log, log.timeline()) == ["desk 1 at 1: a"]
  expect shown(log, log.timeline_of([desk])) == ["desk 1 at 1: a"]
  expect log.last_arrival == 1

  say(edit log, desk, "b", time: 6)
  expect shown(log, log.history(desk)) == ["desk 1 at 1: a", "desk 2 at 2: b (marked)"]

  refuse(edit log, desk, 400, time: 7)
  expect shown(log, log.history(desk))
    == ["desk 1 at 1: a", "desk 2 at 2: b (marked)", "desk refused 1 of 400, time 7"]
  expect log.machine_status(desk).refused == Refusals { messages: 3, bytes: 1200 }
}

test "a closing entry outlasts all of its machine's messages" {
  var (log, desk, printer) = library(desk_share: 0)
  send_lines_at(edit log, desk, [1])
  refuse(edit log, desk, 500, time: 2)
  send_lines(edit log, printer, 4)
  expect shown(log, log.history(desk))
    == ["desk lost 1 of 44 at 1, time 1", "desk refused 1 of 500, time 2"]
  expect log.recent(desk, 1).list() == log.history(desk).list()
}

test "even an empty text leaves a closing entry, which is given once" {
  var log = LogBuffer.new(1, 19)
  machine = log.add_machine(log.add_department(1), "desk", 1)
  refuse(edit log, machine, 0)
  var entries = log.history(machine)
  expect entries.next()
    is some(:closing(Closing { refused: Refusals { messages: 1, bytes: 0 }, .. }))
  expect entries.next() is none and entries.next() is none
}
