// How a machine leaves its department, by being removed or moved.
part of fairlog

// The machines that were removed from a department, and the sums of their last statuses.
pub data RemovedTotals {
  machines: Size = 0,
  kept: Amount = Amount {},
  lost: Amount = Amount {},
  refused: Refusals = Refusals {},
}

fn RemovedTotals.with_another(self, last: MachineStatus) -> RemovedTotals {
  claim result.machines == @machines + 1
  claim result.kept.messages == @kept.messages + last.kept.messages
    and result.kept.bytes == @kept.bytes + last.kept.bytes
  claim result.lost.messages == @lost.messages + last.lost.messages
    and result.lost.bytes == @lost.bytes + last.lost.bytes
  claim result.refused.messages == @refused.messages + last.refused.messages
    and result.refused.bytes == @refused.bytes + last.refused.bytes

  RemovedTotals {
    machines: total(@machines, 1),
    kept: @kept.plus(last.kept),
    lost: @lost.plus(last.lost),
    refused: Refusals {
      messages: total(@refused.messages, last.refused.messages),
      bytes: @refused.bytes + last.refused.bytes,
    },
  }
}

fn Amount.plus(self, more: Amount) -> Amount {
  Amount { messages: total(@messages, more.messages), bytes: total(@bytes, more.bytes) }
}

// Like a machine's own counts, these only grow as fast as the log can work.
fn total(count: Size, more: Size) -> Size {
  Size.of(count + more) else panic("a removed total has passed 2^56")
}

// Discards a machine's history, and frees its chunks, its share and its name. Returns its last
// status, which is also added to its department's removed totals.
pub fn LogBuffer.remove_machine(edit self, machine: MachineId) -> ignorable MachineStatus
    fails MachineRemoved {
  last = @machine_status(machine)
  @removed[last.department] = @removed[last.department].with_another(last)
  @pool.drop_all(edit @senders[machine.slot].chain)
  @senders[machine.slot] = Sender { chain: Chain.new(Int(machine.slot)) }
  @shares.remove_machine(machine.slot)
  @roster.remove(machine)
  last
}

// Gives a machine a share of another department, and its old share back to the one that it leaves.
// This drops nothing, even if its chunks put the new department over its share. A move to its own
// department only changes its share.
pub fn LogBuffer.move_machine(edit self, machine: MachineId, department: DepartmentId, share: Size)
    fails MachineRemoved | ShareTooLarge {
  @check_department(department)
  @check_machine(machine)
  @shares.move_machine(machine, department, share)
}
