// Why expiring leaves a log whole, and why its totals are exact and can't overflow.
part of fairlog

// The pool's bytes are all in one list, so their number is a Size.
spec fn fits_in_memory(chunk_count: Int, chunk_size: Int) -> Bool {
  opaque

  chunk_count * chunk_size <= 1 << 56
}

spec fn LogBuffer.has_only_lost(self, was: LogBuffer) -> Bool {
  identical(self, LogBuffer { ..was, pool: @pool, shares: @shares, senders: @senders })
    and @pool.chunk_size == was.pool.chunk_size
    and @shares.has_same_shares(was.shares)
    and have_only_lost(was.senders.items, @senders.items)
    and counted_in(@senders.items) == counted_in(was.senders.items)
}

// Each of these takes up at least a byte of the pool.
spec fn Expiry.total(self) -> Int { @messages + @bytes + @overdue }

// The chunks that are held by the machines in earlier slots.
spec fn held_before(shares: Shares, slot: Int) -> Int {
  require 0 <= slot <= shares.machines.size

  shares.machines[..slot].sum(machine => machine.held)
}

proof fn losing_keeps_records(
  records: [Record],
  roster: Roster,
  were: [Sender],
  senders: [Sender],
) {
  require have_only_lost(were, senders), marks_all(were), lists_arrivals(records, roster, were)
  claim marks_all(senders) and lists_arrivals(records, roster, senders)
  claim counted_in(senders) == counted_in(were)

  same_counts_add_up(were, senders)
}

// What a chain has just lost was in its chunks, along with the messages that it still has.
proof fn losses_were_held(before: Pool, was: Chain, pool: Pool, chain: Chain) {
  spec messages = chain.accepted.size - was.lost.messages
  spec bytes = chain.lost.bytes - was.lost.bytes

  require before.holds(was), pool.holds(chain), chain.has_only_lost(was)

  claim 0 <= bytes and messages + bytes <= was.chunk_count * before.chunk_size

  chains.no_chunk_is_idle(before, was)
  prove bytes == bytes_in(was.accepted[was.lost.messages..chain.lost.messages])
}

proof fn one_sender_changes_losses(were: [Sender], senders: [Sender], slot: Int) {
  require senders.size == were.size, 0 <= slot < were.size
  require every i, was in were { i == slot or identical(senders[i], was) }
  claim lost_messages(senders) - lost_messages(were)
    == senders[slot].chain.lost.messages - were[slot].chain.lost.messages
  claim lost_bytes(senders) - lost_bytes(were)
    == senders[slot].chain.lost.bytes - were[slot].chain.lost.bytes
}

proof fn totals_fit(
  shares: Shares,
  chunk_size: ChunkSize,
  slot: Int,
  expiry: Expiry,
  more: Expiry,
) {
  spec sum = expiry.total() + more.total()

  require fits_in_memory(shares.capacity, chunk_size), 0 <= slot < shares.machines.size
  require expiry.total() <= held_before(shares, slot) * chunk_size
  require more.total() <= shares.machines[slot].held * chunk_size

  claim sum <= held_before(shares, slot + 1) * chunk_size and sum <= 1 << 56
}
