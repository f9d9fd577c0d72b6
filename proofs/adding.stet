// How the parts of a log fit together, and why they still do after a message is added.
part of fairlog

// Each machine is charged for the chunks in its chain, and the rest are free.
spec fn counts_agree(pool: Pool, shares: Shares, senders: [Sender]) -> Bool {
  senders.size == shares.machines.size
    and (every i, sender in senders { sender.chain.chunk_count == shares.machines[i].held })
    and shares.total_held() + pool.free_count == shares.capacity
}

spec fn holds_all(pool: Pool, senders: [Sender]) -> Bool {
  every i, sender in senders { sender.chain.id == i and pool.holds(sender.chain) }
}

spec fn have_only_lost(before: [Sender], senders: [Sender]) -> Bool {
  senders.size == before.size and every i, was in before {
    senders[i].chain.has_only_lost(was.chain) and senders[i].refused == was.refused
  }
}

// Only this sender has a new message, and nothing that was lost has come back.
spec fn has_accepted(before: [Sender], senders: [Sender], sender: Int, message: Accepted) -> Bool {
  senders.size == before.size and every i, was in before {
    chain = senders[i].chain
    senders[i].refused == was.refused
      and if i == sender {
        chain.accepted == was.chain.accepted + [message]
          and was.chain.lost.messages <= chain.lost.messages
      } else {
        chain.has_only_lost(was.chain)
      }
  }
}

proof fn all_are_still_held(
  before: Pool,
  were: [Sender],
  pool: Pool,
  senders: [Sender],
  changed: Int,
) {
  require holds_all(before, were), senders.size == were.size, 0 <= changed < were.size
  require every i, was in were { i == changed or identical(senders[i].chain, was.chain) }
  require senders[changed].chain.id == changed, pool.holds(senders[changed].chain)
  require chains.leaves_others(before, pool, changed)
  claim holds_all(pool, senders)

  prove every i, was in were { i == changed or pool.holds(was.chain) } by {
    chains.still_holds(before, pool, changed, was.chain)
  }
}
