// How messages are discarded for their age.
part of fairlog

// What a call to `expire` discarded, as a number of messages and the total size of their texts.
// `overdue` counts the messages from before the cutoff that it had to keep.
pub data Expiry { messages: Size = 0, bytes: Size = 0, overdue: Size = 0 }

// The machines' lost counts, added together.
spec fn lost_messages(senders: [Sender]) -> Int {
  senders.sum(sender => sender.chain.lost.messages)
}

spec fn lost_bytes(senders: [Sender]) -> Int { senders.sum(sender => sender.chain.lost.bytes) }

// The messages that are left, and whose time is before the cutoff. A vacant slot has none.
spec fn overdue_in(senders: [Sender], cutoff: Moment) -> Int {
  senders.sum(sender => sender.chain.left_before(cutoff))
}

spec fn are_in_time_order(messages: [Accepted]) -> Bool {
  every later, message in messages {
    every n in 0..later { messages[n].time <= message.time }
  }
}

// Discards the messages whose time is before the cutoff, and returns how much that was. They count
// as lost, and each chunk that they leave empty is free.
//
// A history stays an unbroken run, so each machine's is cut at its first message that isn't before
// the cutoff. If its times are out of order, an old message that arrived after that one stays too,
// and is counted as `overdue`. So check that count before you say that the old records are gone.
pub fn LogBuffer.expire(edit self, cutoff: Moment) -> ignorable Expiry {
  claim never panics
  claim terminates
  claim every i, was in old @senders.items {
    @senders.items[i].chain.has_expired(was.chain, cutoff)
  }

  // No message that's at or after the cutoff is discarded.
  claim every m: MachineId {
    every n, message in (old self).accepted(m) {
      if n >= (old self).lost_count(m) and message.time >= cutoff { n >= @lost_count(m) }
    }
  }

  // A machine whose times are in order keeps nothing from before it.
  claim every m: MachineId {
    if are_in_time_order(@accepted(m)) {
      every n, message in @accepted(m) { n < @lost_count(m) or message.time >= cutoff }
    }
  }

  // It reports just what the lost counts grew by.
  claim result.messages == lost_messages(@senders.items) - lost_messages(old @senders.items)
  claim result.bytes == lost_bytes(@senders.items) - lost_bytes(old @senders.items)

  // It counts all that it leaves from before the cutoff, so a count of 0 means that there's none.
  claim result.overdue == overdue_in(@senders.items, cutoff)
  claim if result.overdue == 0 {
    every m: MachineId {
      every n, message in @accepted(m) { n < @lost_count(m) or message.time >= cutoff }
    }
  }

  // A machine holds only the chunks that its remaining messages touch.
  claim every sender in @senders.items { sender.chain.has_no_idle_chunk(@pool.chunk_size) }

  // Refusals, marks, numbers, shares and removed totals all stay as they are.
  claim have_only_lost(old @senders.items, @senders.items) and @shares.has_same_shares(old @shares)
  claim identical(self, LogBuffer { ..old self, pool: @pool, shares: @shares, senders: @senders })

  var expiry = Expiry {}
  for slot in 0..@senders.items.size {
    invariant @has_only_lost(old self)
    invariant every i in 0..slot {
      @senders.items[i].chain.has_expired(old @senders.items[i].chain, cutoff)
    }

    invariant every i in slot..@senders.items.size {
      identical(@senders.items[i], old @senders.items[i])
    }

    invariant expiry.messages == lost_messages(@senders.items) - lost_messages(old @senders.items)
    invariant expiry.bytes == lost_bytes(@senders.items) - lost_bytes(old @senders.items)
    invariant expiry.overdue == overdue_in(@senders.items[..slot], cutoff)
    invariant expiry.total() <= held_before(old @shares, slot) * @pool.chunk_size

    spec were = @senders.items
    more = @expire_machine(Slot(slot), cutoff)
    proof one_sender_changes_losses(were, @senders.items, slot)
    prove identical(@senders.items[..slot], were[..slot])
    proof totals_fit(old @shares, @pool.chunk_size, slot, expiry, more)
    expiry.messages += more.messages
    expiry.bytes += more.bytes
    expiry.overdue += more.overdue
  }

  prove every sender in @senders.items { sender.chain.has_no_idle_chunk(@pool.chunk_size) } by {
    chains.no_chunk_is_idle(@pool, sender.chain)
  }

  expiry
}

fn LogBuffer.expire_machine(edit self, slot: Slot, cutoff: Moment) -> Expiry {
  spec was = old @senders[slot].chain

  proved require Int(slot) < @senders.items.size
  claim @has_only_lost(old self) and @senders[slot].chain.has_expired(was, cutoff)
  claim every i, other in old @senders.items {
    i == Int(slot) or identical(@senders.items[i], other)
  }

  claim result.messages == @senders[slot].chain.lost.messages - was.lost.messages
  claim result.bytes == @senders[slot].chain.lost.bytes - was.lost.bytes
  claim result.overdue == @senders[slot].chain.left_before(cutoff)
  claim result.total() <= was.chunk_count * @pool.chunk_size

  earlier = @senders[slot].chain.lost
  @pool.drop_before(edit @senders[slot].chain, cutoff)
  chain = @senders[slot].chain
  proof all_are_still_held(old @pool, old @senders.items, @pool, @senders.items, Int(slot))
  proof losses_were_held(old @pool, was, @pool, chain)
  proof losing_keeps_records(@journal.all, @roster, old @senders.items, @senders.items)

  // A vacant slot has no chunks, so it's never charged.
  if chain.chunk_count != @shares.machines[slot].held { @shares.set_held(slot, chain.chunk_count) }
  Expiry {
    messages: chain.lost.messages - earlier.messages,
    bytes: chain.lost.bytes - earlier.bytes,
    overdue: @pool.count_overdue(chain, cutoff),
  }
}
