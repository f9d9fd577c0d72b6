// How the parts of a log fit together, and why they still do after a message is added.
part of fairlog

// Each machine is charged for the chunks in its chain, and the rest are free.
spec fn counts_agree(pool: Pool, shares: Shares, senders: [Sender]) -> Bool {
  senders.size == shares.machines.size
    and (every i, sender in senders { sender.chain.chunk_count == shares.machines[i].held })
    and shares.total_held() + pool.free_count == shares.capacity
}

spec fn holds_all(pool: Pool, senders: [Sender]) -> Bool {
  every i, sender in senders { sender.chain.id == i and pool.holds(sender.chain) }
}

spec fn Sender.has_same_refusals(self, was: Sender) -> Bool {
  @refused == was.refused and identical(@gap, was.gap)
}

spec fn have_only_lost(before: [Sender], senders: [Sender]) -> Bool {
  senders.size == before.size and every i, was in before {
    senders[i].chain.has_only_lost(was.chain) and senders[i].has_same_refusals(was)
  }
}

// Only this sender has a new message, and nothing that was lost has come back.
spec fn has_accepted(
  before: [Sender],
  senders: [Sender],
  sender_slot: Int,
  message: Accepted,
) -> Bool {
  senders.size == before.size and every i, was in before {
    chain = senders[i].chain
    senders[i].has_same_refusals(was)
      and if i == sender_slot {
        chain.accepted == was.chain.accepted + [message]
          and was.chain.lost.messages <= chain.lost.messages
      } else {
        chain.has_only_lost(was.chain)
      }
  }
}

proof fn all_are_still_held(
  before: Pool,
  were: [Sender],
  pool: Pool,
  senders: [Sender],
  changed: Int,
) {
  require holds_all(before, were), senders.size == were.size, 0 <= changed < were.size
  require every i, was in were { i == changed or identical(senders[i].chain, was.chain) }
  require senders[changed].chain.id == changed, pool.holds(senders[changed].chain)
  require chains.leaves_others(before, pool, changed)
  claim holds_all(pool, senders)

  prove every i, was in were { i == changed or pool.holds(was.chain) } by {
    chains.still_holds(before, pool, changed, was.chain)
  }
}

// The records list every accepted message once, in the order of arrival. Any others are those of
// machines that have been removed.
spec fn lists_arrivals(records: [Record], roster: Roster, senders: [Sender]) -> Bool {
  opaque

  (every i, record in records {
    record.machine.number < roster.added
      and (not roster.has(record.machine) or is_recorded(senders, record, i + 1))
  }) and every slot, sender in senders { is_listed(records, roster, slot, sender.chain.accepted) }
}

spec fn is_recorded(senders: [Sender], record: Record, arrival: Int) -> Bool {
  chain = senders.get(Int(record.machine.slot))?.chain else return false
  chain.accepted.get(record.number - 1)?.arrival == arrival
    and chain.places().get(record.number - 1) == record.place
}

spec fn is_listed(records: [Record], roster: Roster, slot: Int, messages: [Accepted]) -> Bool {
  (every n, message in messages {
    records.get(message.arrival - 1) is some(record)
      and roster.has(record.machine)
      and Int(record.machine.slot) == slot
      and record.number == n + 1
  })
    and every later in 0..messages.size {
      every n in 0..later { messages[n].arrival < messages[later].arrival }
    }
}

proof fn recording_keeps_order(
  records: [Record],
  roster: Roster,
  were: [Sender],
  senders: [Sender],
  record: Record,
  message: Accepted,
) {
  spec slot = Int(record.machine.slot)

  require lists_arrivals(records, roster, were), roster.has(record.machine), slot < were.size
  require has_accepted(were, senders, slot, message), message.arrival == records.size + 1
  require senders[slot].chain.places() == were[slot].chain.places() + [record.place]
  require record.number == senders[slot].chain.accepted.size
  require record.number == senders[slot].chain.places().size

  claim lists_arrivals(records + [record], roster, senders)
}

// `add` is allowed a panic on a full count or an unknown id. These two say when it can't happen.
pub proof fn counts_reach_the_limit(count: Size, more: Size) {
  claim if count < 1 << 56 { one_more(count) returns _ }
  claim if count + more <= 1 << 56 { more_bytes(count, more) returns _ }
}

pub proof fn known_ids_pass(log: LogBuffer, machine: MachineId, department: DepartmentId) {
  claim if log.has(machine) or log.has_removed(machine) { log.is_removed(machine) returns _ }
  claim if Int(department) < log.shares.departments.size {
    log.check_department(department) returns _
  }
}
