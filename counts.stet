// How messages are counted, in the machines' statuses and the departments' removed totals.
part of fairlog

// A number of messages, and the total size of their texts.
pub data Amount { messages: Size = 0, bytes: Size = 0 }

fn amount_of(tally: Tally) -> Amount { Amount { messages: tally.messages, bytes: tally.bytes } }

fn Amount.plus(self, more: Amount) -> Amount {
  Amount { messages: total(@messages, more.messages), bytes: total(@bytes, more.bytes) }
}

spec fn Amount.counts(self, messages: [Accepted]) -> Bool {
  @messages == messages.size and @bytes == bytes_in(messages)
}

// The same for refused messages. Their texts are never copied, so they can add up to more than a
// Size in no time.
pub data Refusals { messages: Size = 0, bytes: i128 = 0 }
  where 0 <= bytes <= i128(messages) * (1 << 56)

fn Refusals.with_another(self, text_size: Size) -> Refusals {
  Refusals { messages: one_more(@messages), bytes: @bytes + text_size }
}

spec fn Refusals.counts(self, messages: [Refused]) -> Bool {
  @messages == messages.size and @bytes == messages.sum(message => message.size)
}

// The machines that were removed from a department, and the sums of their last statuses.
pub data RemovedTotals {
  machines: Size = 0,
  kept: Amount = Amount {},
  lost: Amount = Amount {},
  refused: Refusals = Refusals {},
}

spec fn RemovedTotals.adds(self, was: RemovedTotals, last: MachineStatus) -> Bool {
  @machines == was.machines + 1
    and @kept.messages == was.kept.messages + last.kept.messages
    and @kept.bytes == was.kept.bytes + last.kept.bytes
    and @lost.messages == was.lost.messages + last.lost.messages
    and @lost.bytes == was.lost.bytes + last.lost.bytes
    and @refused.messages == was.refused.messages + last.refused.messages
    and @refused.bytes == was.refused.bytes + last.refused.bytes
}

fn RemovedTotals.with_another(self, last: MachineStatus) -> RemovedTotals {
  RemovedTotals {
    machines: total(@machines, 1),
    kept: @kept.plus(last.kept),
    lost: @lost.plus(last.lost),
    refused: Refusals {
      messages: total(@refused.messages, last.refused.messages),
      bytes: @refused.bytes + last.refused.bytes,
    },
  }
}

// Like a machine's own counts, these only grow as fast as the log can work.
fn total(count: Size, more: Size) -> Size {
  Size.of(count + more) else panic("a removed total has passed 2^56")
}

// `share` and `held` are in chunks. All that the machine has sent is kept, lost or refused.
pub data MachineStatus {
  department: DepartmentId,
  share: Size,
  held: Size,
  kept: Amount,
  lost: Amount,
  refused: Refusals,
}

// The first three are in chunks. `promised` is the total of its machines' shares.
pub data DepartmentStatus {
  share: Size,
  promised: Size,
  held: Size,
  removed: RemovedTotals = RemovedTotals {},
}

spec fn LogBuffer.is_status(self, machine: MachineId, status: MachineStatus) -> Bool {
  sender = @sender_of(machine) else return false
  account = @shares.machines.get(Int(machine.slot)) else return false
  accepted = @accepted(machine)
  lost_count = @lost_count(machine)
  lost_count <= accepted.size
    and status.lost.counts(accepted[..lost_count])
    and status.kept.counts(accepted[lost_count..])
    and status.refused == sender.refused
    and status.held == sender.chain.chunk_count
    and status.share == account.share
    and status.department == account.department
}

pub fn LogBuffer.machine_status(self, machine: MachineId) -> MachineStatus fails MachineRemoved {
  claim if @has(machine) { succeeds and @is_status(machine, result) } else { fails }

  @check_machine(machine)
  proof chains.what_is_held(@pool, @senders[machine.slot].chain)
  account = @shares.machines[machine.slot]
  sender = @senders[machine.slot]
  sent = sender.chain.sent
  lost = sender.chain.lost
  MachineStatus {
    department: account.department,
    share: account.share,
    held: account.held,
    kept: Amount { messages: sent.messages - lost.messages, bytes: sent.bytes - lost.bytes },
    lost: amount_of(lost),
    refused: sender.refused,
  }
}

pub fn LogBuffer.department_status(self, department: DepartmentId) -> DepartmentStatus {
  claim result.share == @shares.departments[department].share
  claim result.promised == shares.promised_in(@shares.machines, Int(department))
  claim result.held == held_in(@shares.machines, Int(department))
  claim result.removed == @removed[department]

  @check_department(department)
  Department { share, promised, held, .. } = @shares.departments[department]
  DepartmentStatus { share, promised, held, removed: @removed[department] }
}

// The claims state NOTES.md's rule 4, that everything is counted exactly once, in these terms.

// Messages that were accepted, whether they're kept or lost, and those that were refused.
spec data Counts {
  accepted: Int = 0,
  accepted_bytes: Int = 0,
  refused: Int = 0,
  refused_bytes: Int = 0,
}

spec fn Counts.of(text_size: Int, is_accepted: Bool) -> Counts {
  if is_accepted {
    Counts { accepted: 1, accepted_bytes: text_size }
  } else {
    Counts { refused: 1, refused_bytes: text_size }
  }
}

spec fn Counts.plus(self, more: Counts) -> Counts {
  Counts {
    accepted: @accepted + more.accepted,
    accepted_bytes: @accepted_bytes + more.accepted_bytes,
    refused: @refused + more.refused,
    refused_bytes: @refused_bytes + more.refused_bytes,
  }
}

// This is what `is_status` says that its status adds up to. It's nothing in a vacant slot.
spec fn Sender.counted(self) -> Counts {
  Counts {
    accepted: @chain.accepted.size,
    accepted_bytes: bytes_in(@chain.accepted),
    refused: @refused.messages,
    refused_bytes: @refused.bytes,
  }
}

spec fn counted_in(senders: [Sender]) -> Counts {
  Counts {
    accepted: senders.sum(sender => sender.counted().accepted),
    accepted_bytes: senders.sum(sender => sender.counted().accepted_bytes),
    refused: senders.sum(sender => sender.counted().refused),
    refused_bytes: senders.sum(sender => sender.counted().refused_bytes),
  }
}

// All the machines' statuses and the departments' removed totals, added together.
spec fn LogBuffer.counted(self) -> Counts {
  counted_in(@senders.items).plus(Counts {
    accepted: @removed.items.sum(totals => totals.kept.messages + totals.lost.messages),
    accepted_bytes: @removed.items.sum(totals => totals.kept.bytes + totals.lost.bytes),
    refused: @removed.items.sum(totals => totals.refused.messages),
    refused_bytes: @removed.items.sum(totals => totals.refused.bytes),
  })
}
