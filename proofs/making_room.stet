// Why each chunk that's dropped to make room is taken fairly.
part of fairlog

// This is `counts_agree`, except for what the sender is charged.
spec fn counts_agree_but_for(
  sender_slot: Int,
  pool: Pool,
  shares: Shares,
  senders: [Sender],
) -> Bool {
  0 <= sender_slot < senders.size
    and senders.size == shares.machines.size
    and (every i, other in senders {
      i == sender_slot or other.chain.chunk_count == shares.machines[i].held
    })
    and shares.total_held()
        - shares.machines[sender_slot].held
        + senders[sender_slot].chain.chunk_count
        + pool.free_count
      == shares.capacity
}

// The log's parts as they were when a message came, which takes `size` bytes with its header.
spec data Start { pool: Pool, shares: Shares, senders: List<Sender>, sender_slot: Int, size: Int }

spec fn Start.of(
  pool: Pool,
  shares: Shares,
  senders: [Sender],
  sender_slot: Slot,
  text_size: Int,
) -> Start {
  Start { pool, shares, senders, sender_slot: Int(sender_slot), size: message_overhead + text_size }
}

spec fn Start.chunks(self) -> Int { @size.ceil_div(@pool.chunk_size) }

// The chunks that the sender needs for the message, with its chain as it is in this list.
spec fn Start.needed(self, senders: [Sender]) -> Int {
  room = senders.get(@sender_slot)?.chain.room else 0
  max(@size - room, 0).ceil_div(@pool.chunk_size)
}

spec fn Start.is_sound(self) -> Bool {
  counts_agree(@pool, @shares, @senders)
    and holds_all(@pool, @senders)
    and @shares.has(@sender_slot)
    and 0 <= @size - message_overhead <= chains.max_text_size
    and @shares.fits_fairly(@sender_slot, @chunks())
}

// All that `add` claims of the losses. The sender has yet to append `coming` bytes.
spec fn Start.was_fair(self, senders: [Sender], coming: Int) -> Bool {
  opaque

  senders.size == @senders.size
    and @shares.machines.size == @senders.size
    and spares_the_least_over(@shares, @senders, senders, @sender_slot, @needed(@senders))
    and every i, was in @senders {
      chain = senders[i].chain
      if loses(@senders, senders, i) {
        size = stored_size(chain.accepted, chain.lost.messages - 1)
          + if i == @sender_slot { coming } else { 0 }
        not is_protected(@shares, i, @sender_slot)
          and @needed(@senders) > @pool.free_count
          and size > (@shares.machines[i].share - 1) * @pool.chunk_size
      } else {
        chain.lost == was.chain.lost
          and ((i == @sender_slot and coming == 0) or identical(chain, was.chain))
      }
    }
}

// Since the start, chunks have only been dropped, and fairly.
spec fn Start.has_led_to(self, pool: Pool, senders: [Sender]) -> Bool {
  pool.chunk_size == @pool.chunk_size
    and pool.free_count >= @pool.free_count
    and holds_all(pool, senders)
    and have_only_lost(@senders, senders)
    and (every i, was in @senders { senders[i].chain.chunk_count <= was.chain.chunk_count })
    and @was_fair(senders, @size)
}

// The chunks that the sender will hold with its message, if it gives up no more.
spec fn Start.goal(self, senders: [Sender]) -> Int {
  (senders.get(@sender_slot)?.chain.chunk_count else 0) + @needed(senders)
}

// The sender holds this many chunks, and its neighbors hold what they're charged for.
spec fn Start.holding(self, shares: Shares, held: Int) -> Holding {
  own = shares.machines.get(@sender_slot)
    else return Holding { slot: @sender_slot, held, department_held: held }
  Holding {
    slot: @sender_slot,
    held,
    department_held: held_in(shares.machines, Int(own.department)) - own.held + held,
  }
}

spec fn Start.was_modest(self, senders: [Sender], sender_slot: Holding) -> Bool {
  opaque

  spares_the_more_modest(@shares, @senders, senders, sender_slot)
}

proof fn nobody_has_paid(start: Start) {
  require start.is_sound()
  claim start.was_fair(start.senders, start.size)
  claim start.was_modest(start.senders, start.holding(start.shares, start.goal(start.senders)))
}

proof fn holding_less_is_modest(
  start: Start,
  were: [Sender],
  was: Holding,
  senders: [Sender],
  holding: Holding,
) {
  require start.was_modest(were, was), holding.slot == was.slot
  require holding.held <= was.held, holding.department_held <= was.department_held
  require every i in 0..start.shares.machines.size {
    loses(start.senders, senders, i) == loses(start.senders, were, i)
  }

  claim start.was_modest(senders, holding)
}

// A payment never raises the sender's goal. It may need one more chunk, but only by giving one up.
proof fn paying_is_modest(
  start: Start,
  shares: Shares,
  before: Pool,
  were: [Sender],
  senders: [Sender],
  payer_slot: Int,
) {
  require start.is_sound(), start.has_led_to(before, were)
  require counts_agree(before, shares, were), shares.has_same_shares(start.shares)
  require start.was_modest(were, start.holding(shares, start.goal(were)))
  require 0 <= payer_slot < were.size,
    shares.is_furthest_over(payer_slot, start.sender_slot, start.needed(were))
  require senders.size == were.size
  require every i, other in were { i == payer_slot or identical(senders[i].chain, other.chain) }
  require senders[payer_slot].chain.chunk_count < were[payer_slot].chain.chunk_count

  claim start.was_modest(senders, start.holding(shares, start.goal(senders)))

  chains.room_is_in_tail(before, were[start.sender_slot].chain)
  prove start.goal(senders) <= start.goal(were)
  holding_less_adds_up(
    shares.machines,
    start.shares.machines,
    Int(shares.machines[payer_slot].department),
  )
}

proof fn paying_is_fair(
  start: Start,
  shares: Shares,
  before: Pool,
  were: [Sender],
  senders: [Sender],
  payer_slot: Int,
  needed: Int,
) {
  spec size = before.chunk_size
  spec was = were[payer_slot].chain
  spec chain = senders[payer_slot].chain
  spec department = Int(shares.machines[payer_slot].department)

  require start.is_sound(), start.has_led_to(before, were)
  require counts_agree(before, shares, were), shares.has_same_shares(start.shares)
  require needed == start.needed(were), needed > before.free_count
  require 0 <= payer_slot < were.size,
    shares.is_furthest_over(payer_slot, start.sender_slot, needed)
  require shares.machine_over(payer_slot, start.sender_slot, needed) > 0
  require shares.department_over(department, start.sender_slot, needed) > 0
  require senders.size == were.size
  require every i, other in were { i == payer_slot or identical(senders[i].chain, other.chain) }
  require chain.lost.messages > was.lost.messages
  require stored_size(chain.accepted, chain.lost.messages - 1) + was.room
    > (was.chunk_count - 1) * size

  claim start.was_fair(senders, start.size)

  sender_slot = start.sender_slot
  first_needed = start.needed(start.senders)
  paying_keeps_the_order(
    start.shares, start.senders, first_needed, shares, were, needed, senders, sender_slot,
    payer_slot,
  )
  holding_less_adds_up(shares.machines, start.shares.machines, department)
  chains.room_is_in_tail(before, was)
  prove start.size - were[sender_slot].chain.room > (needed - 1) * size
  prove stored_size(chain.accepted, chain.lost.messages - 1)
      + (if payer_slot == sender_slot { start.size } else { 0 })
    > (shares.machines[payer_slot].share - 1) * size
}

proof fn appending_is_fair(start: Start, were: [Sender], senders: [Sender], message: Accepted) {
  spec was = were[start.sender_slot].chain
  spec chain = senders[start.sender_slot].chain

  require start.was_fair(were, start.size), start.size == message_overhead + message.text.size
  require 0 <= start.sender_slot < were.size, senders.size == were.size
  require every i, other in were {
    i == start.sender_slot or identical(senders[i].chain, other.chain)
  }

  require chain.accepted == was.accepted + [message], chain.lost == was.lost
  require was.lost.messages <= was.accepted.size

  claim start.was_fair(senders, 0)

  prove every i in 0..were.size {
    loses(start.senders, senders, i) == loses(start.senders, were, i)
  }

  prove chain.lost.messages == 0
    or stored_size(chain.accepted, chain.lost.messages - 1)
      == stored_size(was.accepted, was.lost.messages - 1) + start.size
}

proof fn holding_less_adds_up(a: [Machine], b: [Machine], department: Int) {
  require a.size == b.size
  require every i, machine in a {
    machine.department == b[i].department and machine.held <= b[i].held
  }

  claim held_in(a, department) <= held_in(b, department)
  decreases a.size

  if a.size > 0 { holding_less_adds_up(a[1..], b[1..], department) }
}

proof fn same_holdings_add_up(a: [Machine], b: [Machine], department: Int) {
  require a.size == b.size
  require every i, machine in a {
    machine.department == b[i].department
      and (Int(machine.department) != department or machine.held == b[i].held)
  }

  claim held_in(a, department) == held_in(b, department)
  decreases a.size

  if a.size > 0 { same_holdings_add_up(a[1..], b[1..], department) }
}

// The first of these are as they were when the message came, and the next as they were before this
// payment. Whoever hasn't paid yet is the same in both.
proof fn paying_keeps_the_order(
  first: Shares,
  first_senders: [Sender],
  first_needed: Int,
  before: Shares,
  were: [Sender],
  needed: Int,
  senders: [Sender],
  sender_slot: Int,
  payer_slot: Int,
) {
  require before.has_same_shares(first),
    0 <= sender_slot < first.machines.size,
    0 <= payer_slot < first.machines.size
  require spares_the_least_over(first, first_senders, were, sender_slot, first_needed)
  require before.is_furthest_over(payer_slot, sender_slot, needed)
  require every i, machine in first.machines {
    loses(first_senders, were, i) or before.machines[i].held == machine.held
  }

  require loses(first_senders, were, sender_slot) or needed == first_needed
  require every i in 0..first.machines.size {
    loses(first_senders, senders, i) == (i == payer_slot or loses(first_senders, were, i))
  }

  claim spares_the_least_over(first, first_senders, senders, sender_slot, first_needed)

  paying = Int(first.machines[payer_slot].department)
  prove every other, neighbor in first.machines {
    Int(neighbor.department) != paying
      or loses(first_senders, senders, other)
      or first.pays_before(payer_slot, other, sender_slot, first_needed)
  }

  prove every other in 0..first.departments.size {
    (any i, member in first.machines {
      Int(member.department) == other and loses(first_senders, senders, i)
    }) or first.department_pays_before(paying, other, sender_slot, first_needed)
  } by {
    same_holdings_add_up(first.machines, before.machines, other)
    if every i, member in first.machines {
      Int(member.department) != paying or not loses(first_senders, were, i)
    } {
      same_holdings_add_up(first.machines, before.machines, paying)
    }
  }
}
