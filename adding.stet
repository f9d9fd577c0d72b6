// How a message is stored, and which ones are refused.
part of fairlog

// The bytes that each message takes up, on top of its text.
pub const message_overhead = chains.header_size

// `guaranteed_size` is the largest text that the sender's share always has room for. It's none if
// the share is too small for any message.
pub data NoRoom { size: Size, guaranteed_size: Size? }

NoRoom is Shown {
  fn text(self) -> Text {
    "this sender can't be given room for a message of {@size} bytes"
  }
}

// Stores a message as its machine's newest, and drops old ones if the pool is full. The time is
// only kept for readers and for `expire`. One that's too late holds up the expiry of this message
// and its machine's later ones, so take it from a clock that you trust.
//
// A message that's larger than its sender's share is stored if the space can be borrowed fairly.
// Otherwise it's counted as refused, which drops nothing, and readers are shown where that was.
pub fn LogBuffer.add(edit self, machine: MachineId, time: Moment, text: [u8])
    fails MachineRemoved | NoRoom {
  claim never allocates

  // It can only panic if a count passes 2^56, or the id is unknown. The one recursion is at most 33
  // calls deep.
  claim never panics except [one_more, more_bytes, check_id, "deep recursion"]
  claim terminates

  // A removed machine's message changes nothing, and isn't counted.
  spec is_here = (old self).has(machine)
  claim (fails MachineRemoved(_)) == not is_here
  claim is_here or identical(self, old self)

  // Any other is counted exactly once, and so are its bytes.
  claim if is_here {
    @counted() == (old self).counted().plus(Counts.of(text.size, succeeds))
  }

  // A message that fits in its sender's share is never refused.
  spec share_bytes = old @shares.machines[machine.slot].share * old @pool.chunk_size
  claim if is_here and 20 + text.size <= share_bytes and text.size < 1 << 32 { succeeds }

  // A longer one is refused only if it can't be stored in the free chunks, nor borrow fairly.
  spec chunks = (20 + text.size).ceil_div(old @pool.chunk_size)
  spec free_count = old @shares.capacity - (old @shares).total_held()
  claim if is_here and chunks <= free_count and text.size < 1 << 32 { succeeds }
  claim if is_here and fails {
    text.size >= 1 << 32 or not (old @shares).fits_fairly(Int(machine.slot), chunks)
  }

  // No share changes.
  claim @shares.has_same_shares(old @shares) and @pool.chunk_size == old @pool.chunk_size

  // A refusal is counted and remembered, and changes nothing else.
  spec next_number = (old self).accepted(machine).size + 1
  claim if is_here and fails {
    @senders[machine.slot].refused.messages == old @senders[machine.slot].refused.messages + 1
      and @senders[machine.slot].refused.bytes
        == old @senders[machine.slot].refused.bytes + text.size
      and @senders[machine.slot].gap.all
        == old @senders[machine.slot].gap.all + [Refused { next_number, time, size: text.size }]
      and identical(self, LogBuffer { ..old self, senders: @senders })
      and identical(@senders[machine.slot].chain, old @senders[machine.slot].chain)
      and every i, sender in old @senders.items {
        i == Int(machine.slot) or identical(@senders.items[i], sender)
      }
  }

  // An accepted message joins its sender's history, as it was given, and no other history grows.
  claim if succeeds {
    @last_arrival == old @last_arrival + 1
      and @lost_count(machine) < @accepted(machine).size
      and has_accepted(old @senders.items, @senders.items, Int(machine.slot), Accepted {
        arrival: @last_arrival,
        time,
        text,
        follows_refusal: (old self).refused_before(machine, next_number).size > 0,
      })
  }

  // Nobody else loses a message unless its share allows that.
  claim every i, sender in old @senders.items {
    if is_protected(old @shares, i, Int(machine.slot)) {
      identical(@senders.items[i].chain, sender.chain)
    }
  }

  // Nobody at all does if the message fits in what's left of its sender's last chunk, together with
  // the free chunks.
  spec needed =
    max(20 + text.size - old @senders[machine.slot].chain.room, 0).ceil_div(old @pool.chunk_size)
  claim if needed <= free_count {
    every i, sender in old @senders.items { @senders.items[i].chain.lost == sender.chain.lost }
  }

  // Those who lose something were at least as far over as those who lose nothing.
  claim spares_the_least_over(
    old @shares,
    old @senders.items,
    @senders.items,
    Int(machine.slot),
    needed,
  )

  // A sender only takes from those who had borrowed more than it ends up with.
  spec home = Int(old @shares.machines[machine.slot].department)
  claim spares_the_more_modest(old @shares, old @senders.items, @senders.items, Holding {
    slot: Int(machine.slot),
    held: @shares.machines[machine.slot].held,
    department_held: held_in(@shares.machines, home),
  })

  // Nobody loses a message that would fit, with all the newer ones, in its share less one chunk.
  claim every i, sender in @senders.items {
    lost = sender.chain.lost.messages
    if lost > old @senders.items[i].chain.lost.messages {
      stored_size(sender.chain.accepted, lost - 1)
        > (old @shares.machines[i].share - 1) * @pool.chunk_size
    }
  }

  @check_machine(machine)

  // A quiet machine's records have left the cache, so they're all fetched at once.
  @senders.items.prefetch(Int(machine.slot))
  @shares.machines.prefetch(Int(machine.slot))

  arrival = one_more(@last_arrival)
  proof chains.what_is_held(@pool, @senders[machine.slot].chain)

  // The gap is still open just if something was refused since the newest message.
  proof gap_is_exact(@senders.items, Int(machine.slot))
  message = Incoming(arrival, time, text, follows_refusal: @senders[machine.slot].is_in_gap())
  in_tail = @pool.append_in_tail(edit @senders[machine.slot].chain, message)
  proof if in_tail is not none {
    all_are_still_held(old @pool, old @senders.items, @pool, @senders.items, Int(machine.slot))
  }

  place = in_tail else {
    @pool.prefetch_tail(@senders[machine.slot].chain)
    if not @accepts(machine.slot, text.size) { fail @refuse(machine.slot, time, text.size) }
    append_with_new_chunks(edit @pool, edit @shares, edit @senders, machine.slot, message)
  }

  number = @senders[machine.slot].chain.sent.messages
  record = Record { machine, number, place }
  proof recording_keeps_order(
    old @journal.all,
    @roster,
    old @senders.items,
    @senders.items,
    record,
    message.accepted(),
  )
  proof accepting_keeps_marks(
    old @senders.items,
    @senders.items,
    Int(machine.slot),
    message.accepted(),
  )
  proof one_sender_changes_counts(old @senders.items, @senders.items, Int(machine.slot))
  @journal.add(arrival, record)
  @last_arrival = arrival
}

fn LogBuffer.accepts(self, slot: Slot, text_size: Size) -> Bool {
  proved require @shares.has(Int(slot))

  text_size <= chains.max_text_size
    and @shares.can_hold(slot, @pool.chunks_needed(Chain.new(), text_size), @pool.free_count)
}

// Returns the size of the largest text that `add` accepts from this machine however full the pool
// is, or none if its share is too small for any message.
pub fn LogBuffer.guaranteed_size(self, machine: MachineId) -> Size? fails MachineRemoved {
  claim succeeds == @has(machine)
  claim if succeeds {
    every size: Size {
      (result is some(largest) and size <= largest)
        == (20 + size <= @shares.machines[machine.slot].share * @pool.chunk_size and size < 1 << 32)
    }
  }

  @check_machine(machine)
  @largest_text(machine.slot)
}

fn LogBuffer.largest_text(self, slot: Slot) -> Size? {
  proved require Int(slot) < @shares.machines.size

  spec account = @shares.machines[slot]
  prove account.share <= @shares.departments[account.department].share <= @shares.capacity
  share_bytes = @shares.machines[slot].share * @pool.chunk_size
  Size.of(min(share_bytes - message_overhead, chains.max_text_size))
}
