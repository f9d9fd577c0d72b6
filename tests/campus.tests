// The small campus on which machines are removed and moved, and messages expire.
import fairlog { DepartmentId, Entries, LogBuffer, MachineId }

pub data Campus {
  log: LogBuffer,
  library: DepartmentId,
  physics: DepartmentId,
  desk: MachineId,
  printer: MachineId,
  cluster: MachineId,
}

pub fn Campus.new() -> Campus {
  var log = LogBuffer.new(8, 64)
  library = log.add_department(4)
  physics = log.add_department(4)
  desk = log.add_machine(library, "desk", 2)
  printer = log.add_machine(library, "printer", 2)
  cluster = log.add_machine(physics, "cluster", 2)
  Campus { log, library, physics, desk, printer, cluster }
}

pub fn say(edit log: LogBuffer, machine: MachineId, text: Str) {
  log.add(machine, Moment.epoch(), text)
}

// Each line fills one chunk.
pub fn send_lines(edit log: LogBuffer, machine: MachineId, count: Size) {
  for _ in 0..count { say(edit log, machine, "line".pad_end(44)) }
}

pub fn refuse(edit log: LogBuffer, machine: MachineId) {
  expect say(edit log, machine, "x".repeat(600)) fails fairlog.NoRoom { .. }
}

// Returns how many messages each of these machines has lost.
pub fn losses(log: LogBuffer, machines: [MachineId]) -> List<Int> {
  machines.map(machine => log.machine_status(machine).lost.messages)
}

// Shows a message as in "desk 2 at 3: b", which has its number and then its arrival.
pub fn shown(log: LogBuffer, entries: Entries) -> List<Text> {
  (copy entries).map(entry => match entry {
    :message(message) => {
      mark = if message.follows_refusal { " (marked)" } else { "" }
      text = message.text.utf8_lossy().trim()
      "{log.name_of(message.machine)} {message.number} at {message.arrival}: {text}{mark}"
    }
    :loss(loss) => "{log.name_of(loss.machine)} lost {loss.lost.messages} of {loss.lost.bytes}"
    :closing(end) => "refused {end.refused.messages} of {end.refused.bytes}"
  })
}
