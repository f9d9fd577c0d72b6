// The logs that the hand-written tests start from, and how those tests send and read.
import fairlog { DepartmentId, Entries, LogBuffer, MachineId, NoRoom }

pub const chunk_size = 64

// With its 20 bytes of overhead, a text of this size fills one chunk. Such a text is a "line".
const line_size = 44

pub fn small_log(chunk_count: Int) -> LogBuffer { LogBuffer.new(chunk_count, chunk_size) }

pub data Campus {
  log: LogBuffer,
  library: DepartmentId,
  physics: DepartmentId,
  desk: MachineId,
  printer: MachineId,
  cluster: MachineId,
}

pub fn Campus.new() -> Campus {
  var log = small_log(8)
  library = log.add_department(4)
  physics = log.add_department(4)
  desk = log.add_machine(library, "desk", 2)
  printer = log.add_machine(library, "printer", 2)
  cluster = log.add_machine(physics, "cluster", 2)
  Campus { log, library, physics, desk, printer, cluster }
}

// The helpers take each time in seconds.
pub fn at(seconds: Int) -> Moment { Moment.from_seconds(seconds) }

// Pads a text to make it a line.
pub fn line(text: Str) -> Text { text.pad_end(line_size) }

pub fn say(edit log: LogBuffer, machine: MachineId, text: Str, time: Int = 0) {
  log.add(machine, at(time), text)
}

pub fn send_lines(edit log: LogBuffer, machine: MachineId, count: Size) {
  for _ in 0..count { say(edit log, machine, line("line")) }
}

// Each of these lines has its time as its text, as in "t25".
pub fn send_lines_at(edit log: LogBuffer, machine: MachineId, times: [Int]) {
  for time in times { say(edit log, machine, line("t{time}"), time) }
}

// Sends a text that has to be refused. By default it's larger than a Campus's whole pool.
pub fn refuse(edit log: LogBuffer, machine: MachineId, size: Size = 600, time: Int = 0) {
  expect say(edit log, machine, "x".repeat(size), time) fails NoRoom { .. }
}

// Returns the numbers of the messages that a machine still has.
pub fn numbers(log: LogBuffer, machine: MachineId) -> List<Int> {
  log.history(machine).filter_map(entry => {
    if entry is :message(message) { message.number } else { none }
  })
}

// Returns how many messages each of these machines has lost.
pub fn losses(log: LogBuffer, machines: [MachineId]) -> List<Int> {
  machines.map(machine => log.machine_status(machine).lost.messages)
}

// Shows each entry in one of these forms, where "at" gives its arrival number:
//
//   desk 2 at 3: b (marked)          The desk's message 2 is "b", and follows a refusal.
//   desk lost 2 of 88 at 3, time 5   It has lost 2 messages, of 88 bytes.
//   desk refused 1 of 600, time 5    Its history closes with 1 refusal, of 600 bytes.
//
// A time of 0 is left out.
pub fn shown(log: LogBuffer, entries: Entries) -> List<Text> {
  (copy entries).map(entry => match entry {
    :message(message) => {
      mark = if message.follows_refusal { " (marked)" } else { "" }
      text = message.text.utf8_lossy().trim()
      "{log.name_of(message.machine)} {message.number} at {message.arrival}: {text}{mark}"
    }
    :loss(loss) => {
      amount = "{loss.lost.messages} of {loss.lost.bytes}"
      "{log.name_of(loss.machine)} lost {amount} at {loss.arrival}{time_shown(loss.time)}"
    }
    :closing(closing) => {
      amount = "{closing.refused.messages} of {closing.refused.bytes}"
      "{log.name_of(closing.machine)} refused {amount}{time_shown(closing.time)}"
    }
  })
}

fn time_shown(time: Moment) -> Text {
  if time == at(0) { "" } else { ", time {time.seconds()}" }
}
