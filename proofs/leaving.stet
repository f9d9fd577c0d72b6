// Why machines can come and go without being taken for one another.
part of fairlog

// The departments list just the machines that the roster has.
spec fn slots_agree(roster: Roster, shares: Shares) -> Bool {
  roster.slot_count() == shares.machines.size
    and (every slot, machine in shares.machines { machine.is_vacant == roster.is_vacant(slot) })
    and every department in shares.departments {
      every id in department.machines { roster.has(id) }
    }
}

// Whoever takes a vacant slot inherits nothing.
spec fn vacant_are_blank(roster: Roster, senders: [Sender]) -> Bool {
  every slot, sender in senders {
    if roster.is_vacant(slot) {
      sender.chain.accepted == [] and sender.refused == Refusals {} and sender.gap.all == []
    }
  }
}

// No record can be the new machine's, since its number is new.
proof fn joining_keeps_order(
  records: [Record],
  before: Roster,
  were: [Sender],
  roster: Roster,
  senders: [Sender],
  machine: MachineId,
) {
  require lists_arrivals(records, before, were), were.is_prefix_of(senders)
  require every i in were.size..senders.size { senders[i].chain.accepted == [] }
  require machine.number == before.added, roster.added > before.added
  require every m: MachineId { roster.has(m) == (before.has(m) or m == machine) }
  claim lists_arrivals(records, roster, senders)
}

proof fn leaving_keeps_order(
  records: [Record],
  before: Roster,
  were: [Sender],
  roster: Roster,
  senders: [Sender],
  machine: MachineId,
) {
  spec slot = Int(machine.slot)

  require lists_arrivals(records, before, were), before.has(machine), roster.added == before.added
  require slot < were.size, senders.size == were.size, senders[slot].chain.accepted == []
  require every i, was in were { i == slot or identical(senders[i], was) }
  require every m: MachineId { roster.has(m) == (before.has(m) and m != machine) }

  claim lists_arrivals(records, roster, senders)
}
