// How the parts of a log fit together, and why they still do after a message is added.
part of fairlog

// Each machine is charged for the chunks in its chain, and the rest are free.
spec fn counts_agree(pool: Pool, shares: Shares, senders: [Sender]) -> Bool {
  senders.size == shares.machines.size
    and (every i, sender in senders { sender.chain.chunk_count == shares.machines[i].held })
    and shares.total_held() + pool.free_count == shares.capacity
}

spec fn holds_all(pool: Pool, senders: [Sender]) -> Bool {
  every i, sender in senders { sender.chain.id == i and pool.holds(sender.chain) }
}

spec fn have_only_lost(before: [Sender], senders: [Sender]) -> Bool {
  senders.size == before.size and every i, was in before {
    senders[i].chain.has_only_lost(was.chain) and senders[i].refused == was.refused
  }
}

// Only this sender has a new message, and nothing that was lost has come back.
spec fn has_accepted(before: [Sender], senders: [Sender], sender: Int, message: Accepted) -> Bool {
  senders.size == before.size and every i, was in before {
    chain = senders[i].chain
    senders[i].refused == was.refused
      and if i == sender {
        chain.accepted == was.chain.accepted + [message]
          and was.chain.lost.messages <= chain.lost.messages
      } else {
        chain.has_only_lost(was.chain)
      }
  }
}

proof fn all_are_still_held(
  before: Pool,
  were: [Sender],
  pool: Pool,
  senders: [Sender],
  changed: Int,
) {
  require holds_all(before, were), senders.size == were.size, 0 <= changed < were.size
  require every i, was in were { i == changed or identical(senders[i].chain, was.chain) }
  require senders[changed].chain.id == changed, pool.holds(senders[changed].chain)
  require chains.leaves_others(before, pool, changed)
  claim holds_all(pool, senders)

  prove every i, was in were { i == changed or pool.holds(was.chain) } by {
    chains.still_holds(before, pool, changed, was.chain)
  }
}

// The records list every accepted message once, in the order of arrival.
spec fn lists_arrivals(records: [Record], senders: [Sender]) -> Bool {
  opaque

  (every i, record in records { is_recorded(senders, record, i + 1) })
    and every machine, sender in senders { is_listed(records, machine, sender.chain.accepted) }
}

spec fn is_recorded(senders: [Sender], record: Record, arrival: Int) -> Bool {
  chain = senders.get(Int(record.machine))?.chain else return false
  chain.accepted.get(record.number - 1)?.arrival == arrival
    and chain.places().get(record.number - 1) == record.place
}

spec fn is_listed(records: [Record], machine: Int, messages: [Accepted]) -> Bool {
  (every n, message in messages {
    records.get(message.arrival - 1) is some(record)
      and Int(record.machine) == machine
      and record.number == n + 1
  })
    and every later in 0..messages.size {
      every n in 0..later { messages[n].arrival < messages[later].arrival }
    }
}

proof fn same_messages_keep_order(records: [Record], were: [Sender], senders: [Sender]) {
  require lists_arrivals(records, were), were.size <= senders.size
  require every i, was in were { identical(senders[i].chain, was.chain) }
  require every i in were.size..senders.size { senders[i].chain.accepted == [] }
  claim lists_arrivals(records, senders)

  unfold lists_arrivals(records, were)
  unfold lists_arrivals(records, senders)
}

proof fn recording_keeps_order(
  records: [Record],
  were: [Sender],
  senders: [Sender],
  record: Record,
  message: Accepted,
) {
  spec machine = Int(record.machine)

  require lists_arrivals(records, were), machine < were.size
  require has_accepted(were, senders, machine, message), message.arrival == records.size + 1
  require senders[machine].chain.places() == were[machine].chain.places() + [record.place]
  require record.number == senders[machine].chain.accepted.size
  require record.number == senders[machine].chain.places().size

  claim lists_arrivals(records + [record], senders)

  unfold lists_arrivals(records, were)
  prove every i, earlier in records { is_recorded(senders, earlier, i + 1) } by {
    prove is_recorded(were, earlier, i + 1)
  }

  prove is_recorded(senders, record, message.arrival)
  prove every i, sender in senders { is_listed(records + [record], i, sender.chain.accepted) } by {
    prove is_listed(records, i, were[i].chain.accepted)
  }

  unfold lists_arrivals(records + [record], senders)
}

// `coming` is the size of a message that the sender has yet to append.
spec fn keep_their_shares(
  pool: Pool,
  shares: Shares,
  were: [Sender],
  senders: [Sender],
  sender: Int,
  coming: Int,
) -> Bool {
  senders.size == were.size and shares.machines.size == were.size and every i, was in were {
    chain = senders[i].chain
    if chain.lost.messages > was.chain.lost.messages {
      stored_size(chain.accepted, chain.lost.messages - 1) + (if i == sender { coming } else { 0 })
        > (shares.machines[i].share - 1) * pool.chunk_size
    }
  }
}

proof fn same_holdings_add_up(a: [Machine], b: [Machine], department: Int) {
  require a.size == b.size
  require every i, machine in a {
    machine.department == b[i].department
      and (Int(machine.department) != department or machine.held == b[i].held)
  }

  claim held_in(a, department) == held_in(b, department)
  decreases a.size

  if a.size > 0 { same_holdings_add_up(a[1..], b[1..], department) }
}

// The first of these are as they were when the message came, and the next as they were before this
// payment. Whoever hasn't paid yet is the same in both.
proof fn paying_keeps_the_order(
  first: Shares,
  first_senders: [Sender],
  first_needed: Int,
  before: Shares,
  were: [Sender],
  needed: Int,
  senders: [Sender],
  sender: Int,
  payer: Int,
) {
  require before.has_same_shares(first),
    0 <= sender < first.machines.size,
    0 <= payer < first.machines.size
  require spares_the_least_over(first, first_senders, were, sender, first_needed)
  require before.is_furthest_over(payer, sender, needed)
  require every i, machine in first.machines {
    loses(first_senders, were, i) or before.machines[i].held == machine.held
  }

  require loses(first_senders, were, sender) or needed == first_needed
  require every i in 0..first.machines.size {
    loses(first_senders, senders, i) == (i == payer or loses(first_senders, were, i))
  }

  claim spares_the_least_over(first, first_senders, senders, sender, first_needed)

  paying = Int(first.machines[payer].department)
  prove every other, neighbor in first.machines {
    Int(neighbor.department) != paying
      or loses(first_senders, senders, other)
      or first.pays_before(payer, other, sender, first_needed)
  } by {
    prove Int(neighbor.department) != paying or before.pays_before(payer, other, sender, needed)
  }

  prove every other in 0..first.departments.size {
    (any i, member in first.machines {
      Int(member.department) == other and loses(first_senders, senders, i)
    }) or first.department_pays_before(paying, other, sender, first_needed)
  } by {
    same_holdings_add_up(first.machines, before.machines, other)
    if every i, member in first.machines {
      Int(member.department) != paying or not loses(first_senders, were, i)
    } {
      same_holdings_add_up(first.machines, before.machines, paying)
      prove before.department_pays_before(paying, other, sender, needed)
    }
  }
}
