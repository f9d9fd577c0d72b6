// What staff can read from a log.
part of fairlog

// A number of messages, and the total size of their texts.
pub data Amount { messages: Size = 0, bytes: Size = 0 }

fn Amount.count(edit self, text_size: Size) {
  @messages += 1
  @bytes += text_size
}

// `share` and `held` are in chunks. All that the machine has sent is kept, lost or refused.
pub data MachineStatus {
  department: DepartmentId,
  share: Size,
  held: Size,
  kept: Amount,
  lost: Amount,
  refused: Amount,
}

// These are in chunks. `promised` is the total of its machines' shares.
pub data DepartmentStatus { share: Size, promised: Size, held: Size }

// `number` counts this machine's accepted messages from 1, and `arrival` counts the whole log's.
pub data Message { machine: MachineId, number: Size, arrival: Size, time: Moment, text: List<u8> }

// Stands for all that a machine has lost, which is its messages from number 1 to `lost.messages`.
// `arrival` and `time` are those of the last of them.
pub data Loss { machine: MachineId, lost: Amount, arrival: Size, time: Moment }

pub type Entry = message(Message) | loss(Loss)

pub fn LogBuffer.machine_named(self, name: Str) -> MachineId? { try @names.get(name) }

pub fn LogBuffer.name_of(self, machine: MachineId) -> Str { @names.key_at(Int(machine)) }

pub fn LogBuffer.machine_status(self, machine: MachineId) -> MachineStatus {
  account = @shares.machines[machine]
  sender = @senders[machine]
  sent = sender.chain.sent
  lost = sender.chain.lost
  MachineStatus {
    department: account.department,
    share: account.share,
    held: account.held,
    kept: Amount { messages: sent.messages - lost.messages, bytes: sent.bytes - lost.bytes },
    lost: amount_of(lost),
    refused: sender.refused,
  }
}

pub fn LogBuffer.department_status(self, department: DepartmentId) -> DepartmentStatus {
  account = @shares.departments[department]
  DepartmentStatus { share: account.share, promised: account.promised, held: account.held }
}

// Returns all that's left of a machine's messages, oldest first, after a Loss if it has lost any.
pub fn LogBuffer.history(self, machine: MachineId) -> Entries { @timeline_of([machine]) }

// Returns a machine's newest `count` messages, oldest first. If any of those are lost, it begins
// with a Loss.
pub fn LogBuffer.recent(self, machine: MachineId, count: Size) -> Entries {
  skipped = @senders[machine].chain.sent.messages - count
  @entries([machine], (number, _) => number <= skipped)
}

// Merges every machine's history in the order of arrival, with each Loss in the place of the last
// message that it stands for. To follow the log, pass the `last_arrival` of the previous read as
// `after`. A Loss is then shown only if a message that came after that is lost.
pub fn LogBuffer.timeline(self, after: Size = 0) -> Entries {
  if @last_arrival - after <= @journal.reach() {
    return Entries { log: self, replayed: after, merge: none }
  }

  @entries(@names.values(), (_, arrival) => arrival <= after)
}

// Returns the part of the timeline that belongs to these machines.
pub fn LogBuffer.timeline_of(self, machines: [MachineId], after: Size = 0) -> Entries {
  from self

  @entries(Set.of(machines).keys(), (_, arrival) => arrival <= after)
}

pub fn LogBuffer.machines_in(self, department: DepartmentId) -> [MachineId] {
  @shares.departments[department].machines
}

// Copies out one entry at a time. It borrows the log, so no message can be overwritten meanwhile.
//
// The entries come either from replaying the end of the journal, or from merging readers.
pub type Entries {
  log: read LogBuffer,

  // The arrival that the replay has reached. In a merge, it starts at the end.
  replayed: Size,
  merge: Merge?,
}

fn LogBuffer.entries(self, machines: [MachineId], is_old: fn(Size, Size) -> Bool) -> Entries {
  from self

  var readers = List<Reader>()
  for machine in machines {
    chain = @senders[machine].chain
    lost = chain.lost
    var reader = Reader { machine, cursor: @pool.seek(chain, is_old), newest: chain.sent.messages }
    if lost.messages > 0 and not is_old(lost.messages, lost.last_arrival) {
      reader.owes_loss = true
      reader.arrival = lost.last_arrival
    } else {
      reader.look_ahead(@pool, proof_only(chain))
    }

    if not reader.is_finished() { readers.push(reader) }
  }

  Entries { log: self, replayed: @last_arrival, merge: Merge.of(readers) }
}

pub Entries is Iterator {
  inline fn next(edit self) -> Entry? {
    while @replayed < @log.last_arrival {
      @replayed += 1
      record = @log.journal.record(@replayed)
      lost = @log.senders[record.machine].chain.lost.messages
      if record.number > lost { return @log.message_at(record) }
      if record.number == lost { return @log.loss_of(record.machine) }
    }

    @next_merged()
  }
}

fn Entries.next_merged(edit self) -> Entry? {
  edit merge = @merge else return none
  var reader = copy merge.first()
  if reader.is_finished() { return none }
  entry = if reader.owes_loss {
    @log.loss_of(reader.machine)
  } else {
    number = reader.cursor.passed + 1
    @log.message_at(Record { machine: reader.machine, number, place: reader.cursor.place })
  }

  reader.step(@log.pool, proof_only(@log.senders[reader.machine].chain))
  merge.replace_first(reader, @log.pool)
  entry
}

inline fn LogBuffer.message_at(self, record: Record) -> Entry {
  header = @pool.header_at(record.place)
  :message(Message {
    machine: record.machine,
    number: record.number,
    arrival: header.arrival,
    time: header.time,
    text: @pool.text_at(record.place, header.text_size),
  })
}

fn LogBuffer.loss_of(self, machine: MachineId) -> Entry {
  lost = @senders[machine].chain.lost
  :loss(Loss { machine, lost: amount_of(lost), arrival: lost.last_arrival, time: lost.last_time })
}

fn amount_of(tally: Tally) -> Amount { Amount { messages: tally.messages, bytes: tally.bytes } }
