// How messages are discarded for their age.
part of fairlog

// Discards the messages whose time is before the cutoff, and returns how much that was. They count
// as lost, and each chunk that they leave empty is free.
//
// A history stays an unbroken run, so each machine's is cut at its first message that isn't before
// the cutoff. If its times are out of order, an old message that arrived after that one stays too.
pub fn LogBuffer.expire(edit self, cutoff: Moment) -> ignorable Amount {
  var discarded = Amount {}
  for slot in 0..@senders.items.size {
    more = @expire_machine(Slot(slot), cutoff)
    discarded.messages += more.messages
    discarded.bytes += more.bytes
  }

  discarded
}

fn LogBuffer.expire_machine(edit self, slot: Slot, cutoff: Moment) -> Amount {
  edit chain = @senders[slot].chain
  earlier = chain.lost
  @pool.drop_before(edit chain, cutoff)

  // A vacant slot has no chunks, so it's never charged.
  if chain.chunk_count != @shares.machines[slot].held { @shares.set_held(slot, chain.chunk_count) }
  Amount {
    messages: chain.lost.messages - earlier.messages,
    bytes: chain.lost.bytes - earlier.bytes,
  }
}
