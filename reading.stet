// What staff can read from a log.
part of fairlog

// A number of messages, and the total size of their texts.
pub data Amount { messages: Size = 0, bytes: Size = 0 }

// `share` and `held` are in chunks. All that the machine has sent is kept, lost or refused.
pub data MachineStatus {
  department: DepartmentId,
  share: Size,
  held: Size,
  kept: Amount,
  lost: Amount,
  refused: Amount,
}

// `number` counts this machine's accepted messages from 1, and `arrival` counts the whole log's.
pub data Message { machine: MachineId, number: Size, arrival: Size, time: Moment, text: List<u8> }

// Stands for all that a machine has lost, which is its messages from number 1 to `lost.messages`.
// `arrival` and `time` are those of the last of them.
pub data Loss { machine: MachineId, lost: Amount, arrival: Size, time: Moment }

pub type Entry = message(Message) | loss(Loss)

pub fn Log.machine_named(self, name: Str) -> MachineId? { try @names.get(name) }

pub fn Log.name_of(self, machine: MachineId) -> Str { @names.key_at(Int(machine)) }

pub fn Log.machine_status(self, machine: MachineId) -> MachineStatus {
  account = @shares.machines[machine]
  sender = @senders[machine]
  sent = sender.chain.sent
  lost = sender.chain.oldest.passed
  MachineStatus {
    department: account.department,
    share: account.share,
    held: account.held,
    kept: Amount { messages: sent.messages - lost.messages, bytes: sent.bytes - lost.bytes },
    lost: amount_of(lost),
    refused: sender.refused,
  }
}

// Returns all that's left of a machine's messages, oldest first, after a Loss if it has lost any.
pub fn Log.history(self, machine: MachineId) -> Entries {
  oldest = @senders[machine].chain.oldest
  Entries {
    log: self,
    reader: Reader { machine, cursor: oldest, owes_loss: oldest.passed.messages > 0 },
  }
}

// Copies out one entry at a time. It borrows the log, so no message can be overwritten meanwhile.
pub type Entries { log: read Log, reader: Reader }

pub Entries is Iterator {
  fn next(edit self) -> Entry? { @reader.next(@log) }
}

// A place in one machine's history. If it owes a Loss, the cursor is at the oldest message.
type Reader { machine: MachineId, cursor: Cursor, owes_loss: Bool }

fn Reader.next(edit self, log: Log) -> Entry? {
  if @owes_loss {
    @owes_loss = false
    lost = @cursor.passed
    return :loss(Loss {
      machine: @machine,
      lost: amount_of(lost),
      arrival: lost.last_arrival,
      time: lost.last_time,
    })
  }

  if log.senders[@machine].chain.is_at_end(@cursor) { return none }
  text = log.pool.read_next(edit @cursor)
  :message(Message {
    machine: @machine,
    number: @cursor.passed.messages,
    arrival: @cursor.passed.last_arrival,
    time: @cursor.passed.last_time,
    text,
  })
}

fn amount_of(tally: Tally) -> Amount { Amount { messages: tally.messages, bytes: tally.bytes } }
