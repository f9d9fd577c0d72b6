// How a machine leaves its department, by being removed or moved.
part of fairlog

// The machines that were removed from a department, and the sums of their last statuses.
pub data RemovedTotals {
  machines: Size = 0,
  kept: Amount = Amount {},
  lost: Amount = Amount {},
  refused: Refusals = Refusals {},
}

spec fn RemovedTotals.adds(self, was: RemovedTotals, last: MachineStatus) -> Bool {
  @machines == was.machines + 1
    and @kept.messages == was.kept.messages + last.kept.messages
    and @kept.bytes == was.kept.bytes + last.kept.bytes
    and @lost.messages == was.lost.messages + last.lost.messages
    and @lost.bytes == was.lost.bytes + last.lost.bytes
    and @refused.messages == was.refused.messages + last.refused.messages
    and @refused.bytes == was.refused.bytes + last.refused.bytes
}

fn RemovedTotals.with_another(self, last: MachineStatus) -> RemovedTotals {
  RemovedTotals {
    machines: total(@machines, 1),
    kept: @kept.plus(last.kept),
    lost: @lost.plus(last.lost),
    refused: Refusals {
      messages: total(@refused.messages, last.refused.messages),
      bytes: @refused.bytes + last.refused.bytes,
    },
  }
}

fn Amount.plus(self, more: Amount) -> Amount {
  Amount { messages: total(@messages, more.messages), bytes: total(@bytes, more.bytes) }
}

// Like a machine's own counts, these only grow as fast as the log can work.
fn total(count: Size, more: Size) -> Size {
  Size.of(count + more) else panic("a removed total has passed 2^56")
}

// Messages that were accepted, whether they're kept or lost, and those that were refused.
spec data Counts {
  accepted: Int = 0,
  accepted_bytes: Int = 0,
  refused: Int = 0,
  refused_bytes: Int = 0,
}

spec fn Counts.of(text_size: Int, is_accepted: Bool) -> Counts {
  if is_accepted {
    Counts { accepted: 1, accepted_bytes: text_size }
  } else {
    Counts { refused: 1, refused_bytes: text_size }
  }
}

spec fn Counts.plus(self, more: Counts) -> Counts {
  Counts {
    accepted: @accepted + more.accepted,
    accepted_bytes: @accepted_bytes + more.accepted_bytes,
    refused: @refused + more.refused,
    refused_bytes: @refused_bytes + more.refused_bytes,
  }
}

// This is what `is_status` says that its status adds up to. It's nothing in a vacant slot.
spec fn Sender.counted(self) -> Counts {
  Counts {
    accepted: @chain.accepted.size,
    accepted_bytes: bytes_in(@chain.accepted),
    refused: @refused.messages,
    refused_bytes: @refused.bytes,
  }
}

spec fn counted_in(senders: [Sender]) -> Counts {
  Counts {
    accepted: senders.sum(sender => sender.counted().accepted),
    accepted_bytes: senders.sum(sender => sender.counted().accepted_bytes),
    refused: senders.sum(sender => sender.counted().refused),
    refused_bytes: senders.sum(sender => sender.counted().refused_bytes),
  }
}

// All the machines' statuses and the departments' removed totals, added together.
spec fn LogBuffer.counted(self) -> Counts {
  counted_in(@senders.items).plus(Counts {
    accepted: @removed.items.sum(totals => totals.kept.messages + totals.lost.messages),
    accepted_bytes: @removed.items.sum(totals => totals.kept.bytes + totals.lost.bytes),
    refused: @removed.items.sum(totals => totals.refused.messages),
    refused_bytes: @removed.items.sum(totals => totals.refused.bytes),
  })
}

// Discards a machine's history, and frees its chunks, its share and its name. Returns its last
// status, which is also added to its department's removed totals.
pub fn LogBuffer.remove_machine(edit self, machine: MachineId) -> ignorable MachineStatus
    fails MachineRemoved {
  spec slot = Int(machine.slot)

  claim succeeds == (old self).has(machine)
  claim if fails { identical(self, old self) }
  claim if succeeds {
    (old self).is_status(machine, result) and @has_removed(machine)
  }

  // Its counts go to its department's totals, and to no other's.
  claim if succeeds {
    every i, was in old @removed.items {
      if i == Int(result.department) {
        @removed.items[i].adds(was, result)
      } else {
        @removed.items[i] == was
      }
    }
  }

  // Its chunks are free, and its share is its department's to promise again.
  claim if succeeds {
    @pool.free_count == old @pool.free_count + result.held
      and @shares.has_removed(old @shares, slot)
  }

  // Nobody else loses a name or any history, and the arrival numbers go on as they were.
  claim every m: MachineId {
    m == machine
      or (@name(m) == (old self).name(m) and identical(@sender_of(m), (old self).sender_of(m)))
  }

  claim @last_arrival == old @last_arrival and @senders.items.size == old @senders.items.size

  last = @machine_status(machine)
  @removed[last.department] = @removed[last.department].with_another(last)
  @pool.drop_all(edit @senders[machine.slot].chain)
  @senders[machine.slot] = Sender { chain: Chain.new(Int(machine.slot)) }
  proof all_are_still_held(old @pool, old @senders.items, @pool, @senders.items, slot)
  proof blank_sender_keeps_marks(old @senders.items, @senders.items, slot)

  // The senders' counts go down by just what the removed totals have gained.
  proof one_sender_changes_counts(old @senders.items, @senders.items, slot)
  @shares.remove_machine(machine.slot)
  @roster.remove(machine)
  proof leaving_keeps_order(
    @journal.all,
    old @roster,
    old @senders.items,
    @roster,
    @senders.items,
    machine,
  )
  last
}

// Gives a machine a share of another department, and its old share back to the one that it leaves.
// This drops nothing, even if its chunks put the new department over its share. A move to its own
// department only changes its share.
pub fn LogBuffer.move_machine(edit self, machine: MachineId, department: DepartmentId, share: Size)
    fails MachineRemoved | ShareTooLarge {
  spec is_here = (old self).has(machine)

  claim (fails MachineRemoved(_)) == not is_here
  claim if is_here {
    succeeds == (share <= (old @shares).available_to(Int(machine.slot), department))
  }

  // No history, count or name changes.
  claim identical(self, if succeeds { LogBuffer { ..old self, shares: @shares } } else { old self })
  claim if succeeds { @shares.has_moved(old @shares, machine, department, share) }

  @check_department(department)
  @check_machine(machine)
  @shares.move_machine(machine, department, share)
}
