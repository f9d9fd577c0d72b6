// What a reader is shown of the messages that were refused.
import fairlog { Closing, Entries, Entry, LogBuffer, MachineId, Refusals }

// A text of 44 bytes fills a chunk, and one of 300 is always refused.
fn library(desk_share: Size = 2) -> (LogBuffer, MachineId, MachineId) {
  var log = LogBuffer.new(4, 64)
  department = log.add_department(4)
  desk = log.add_machine(department, "desk", desk_share)
  printer = log.add_machine(department, "printer", 4 - desk_share)
  (log, desk, printer)
}

fn say(edit log: LogBuffer, machine: MachineId, text: Str, time: Int = 0) {
  log.add(machine, Moment.from_seconds(time), text)
}

fn fill_chunks(edit log: LogBuffer, machine: MachineId, count: Size, time: Int = 0) {
  for _ in 0..count { say(edit log, machine, "x".pad_end(44), time) }
}

fn refuse(edit log: LogBuffer, machine: MachineId, size: Size, time: Int = 0) {
  expect log.add(machine, Moment.from_seconds(time), "x".repeat(size)) fails _
}

// Shows a message as in "2 b", which is its number and its text.
fn shown(take entries: Entries) -> List<Text> {
  (take entries).map(entry => match entry {
    :message(message) => {
      mark = if message.follows_refusal { " (marked)" } else { "" }
      "{message.number} {message.text.utf8_lossy().trim()}{mark}"
    }
    :loss(loss) => "lost {loss.lost.messages} of {loss.lost.bytes} bytes at {loss.time.seconds()}"
    :closing(Closing { refused, time, .. }) =>
      "refused {refused.messages} of {refused.bytes} bytes at {time.seconds()}"
  })
}

fn arrivals(take entries: Entries) -> List<Int> {
  (take entries).filter_map(entry => if entry is :message(message) {
    message.arrival
  } else {
    none
  })
}

test "only the message after a refusal is marked, in every kind of read" {
  var (log, desk, _) = library()
  say(edit log, desk, "a")
  refuse(edit log, desk, 500)
  say(edit log, desk, "b")
  say(edit log, desk, "c")

  expect shown(log.history(desk)) == ["1 a", "2 b (marked)", "3 c"]
  expect arrivals(log.history(desk)) == [1, 2, 3]
  expect log.timeline().list() == log.history(desk).list()
  expect log.timeline_of([desk]).list() == log.history(desk).list()
  expect shown(log.recent(desk, 2)) == ["2 b (marked)", "3 c"]
  expect shown(log.timeline(after: 1)) == ["2 b (marked)", "3 c"]
}

test "a first message can be marked, but only by its own machine's refusal" {
  var (log, desk, printer) = library()
  refuse(edit log, desk, 500, time: 1)
  closing = Closing {
    machine: desk,
    refused: Refusals { messages: 1, bytes: 500 },
    time: Moment.from_seconds(1),
  }

  expect log.history(desk).list() == [Entry.closing(closing)]
  expect log.recent(desk, 5).list() == [Entry.closing(closing)]
  expect shown(log.history(printer)) == []

  say(edit log, printer, "p")
  say(edit log, desk, "")
  expect shown(log.timeline()) == ["1 p", "1  (marked)"]
  expect arrivals(log.timeline()) == [1, 2]
}

test "a mark outlasts the message before it, and is lost with its own" {
  var (log, desk, printer) = library()
  fill_chunks(edit log, printer, 2)
  fill_chunks(edit log, desk, 1)
  refuse(edit log, desk, 500)
  fill_chunks(edit log, desk, 2)
  expect shown(log.history(desk)) == ["lost 1 of 44 bytes at 0", "2 x (marked)", "3 x"]

  fill_chunks(edit log, desk, 1)
  expect shown(log.history(desk)) == ["lost 2 of 88 bytes at 0", "3 x", "4 x"]
}

test "a mark outlasts another machine's flood" {
  var (log, desk, printer) = library()
  say(edit log, desk, "a")
  refuse(edit log, desk, 500)
  say(edit log, desk, "b")
  fill_chunks(edit log, printer, 5000)
  expect shown(log.timeline())
    == ["1 a", "2 b (marked)", "lost 4997 of 219868 bytes at 0", "4998 x", "4999 x", "5000 x"]
}

test "a marked message takes no more room, even with its header cut into single bytes" {
  var log = LogBuffer.new(100, 1)
  machine = log.add_machine(log.add_department(100), "desk", 100)
  text = "0123456789".repeat(8)
  refuse(edit log, machine, 81)
  say(edit log, machine, text)
  expect shown(log.history(machine)) == ["1 {text} (marked)"]
  expect log.machine_status(machine).held == 100
}

test "a closing entry counts what was refused since the newest message" {
  var (log, desk, _) = library()
  say(edit log, desk, "a", time: 1)
  refuse(edit log, desk, 500, time: 9)
  refuse(edit log, desk, 300, time: 5)
  expect shown(log.history(desk)) == ["1 a", "refused 2 of 800 bytes at 5"]
  expect shown(log.recent(desk, 1)) == ["1 a", "refused 2 of 800 bytes at 5"]
  expect shown(log.recent(desk, 0)) == []
  expect shown(log.timeline()) == ["1 a"] and shown(log.timeline_of([desk])) == ["1 a"]
  expect log.last_arrival == 1

  say(edit log, desk, "b", time: 6)
  expect shown(log.history(desk)) == ["1 a", "2 b (marked)"]

  refuse(edit log, desk, 400, time: 7)
  expect shown(log.history(desk)) == ["1 a", "2 b (marked)", "refused 1 of 400 bytes at 7"]
  expect log.machine_status(desk).refused == Refusals { messages: 3, bytes: 1200 }
}

test "a closing entry outlasts all of its machine's messages" {
  var (log, desk, printer) = library(desk_share: 0)
  fill_chunks(edit log, desk, 1, time: 1)
  refuse(edit log, desk, 500, time: 2)
  fill_chunks(edit log, printer, 4)
  expect shown(log.history(desk)) == ["lost 1 of 44 bytes at 1", "refused 1 of 500 bytes at 2"]
  expect log.recent(desk, 1).list() == log.history(desk).list()
}

test "even an empty text leaves a closing entry, which is given once" {
  var log = LogBuffer.new(1, 19)
  machine = log.add_machine(log.add_department(1), "desk", 1)
  refuse(edit log, machine, 0)
  var entries = log.history(machine)
  expect entries.next()
    is some(:closing(Closing { refused: Refusals { messages: 1, bytes: 0 }, .. }))
  expect entries.next() is none and entries.next() is none
}
