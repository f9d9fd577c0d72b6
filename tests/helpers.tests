import fairlog { Entries, LogBuffer, MachineId }

// With its overhead, a text of this size fills one chunk of `small_log`.
pub const chunk_of_text = 30

pub fn small_log(chunk_count: Int) -> LogBuffer { LogBuffer.new(chunk_count, chunk_of_text + 20) }

// Sends messages that each fill one chunk of `small_log`.
pub fn send(edit log: LogBuffer, machine: MachineId, count: Size) {
  for _ in 0..count { log.add(machine, Moment.epoch(), "x".repeat(chunk_of_text)) }
}

// Returns the numbers of the messages that a machine still has.
pub fn numbers(log: LogBuffer, machine: MachineId) -> List<Int> {
  log.history(machine).filter_map(entry => {
    if entry is :message(message) { message.number } else { none }
  })
}

// Shows a message as its text, and the rest as in "printer lost 3" and "desk had 2 refused".
pub fn lines(log: LogBuffer, entries: Entries) -> List<Text> {
  (copy entries).map(entry => match entry {
    :message(message) => message.text.utf8_lossy().trim()
    :loss(loss) => "{log.name_of(loss.machine)} lost {loss.lost.messages}"
    :closing(closing) => "{log.name_of(closing.machine)} had {closing.refused.messages} refused"
  })
}
