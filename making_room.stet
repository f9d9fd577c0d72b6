// How a message gets the chunks that it needs, from the free ones or from whoever has to pay.
part of fairlog

// This takes the log's parts, since the log is only whole again once `add` has recorded the
// arrival.
inline fn append_with_new_chunks(
  edit pool: Pool,
  edit shares: Shares,
  edit senders: SideTable<Slot, Sender>,
  sender_slot: Slot,
  message: Incoming,
) -> Place {
  spec start = Start.of(old pool, old shares, old senders.items, sender_slot, message.text.size)

  proved require start.is_sound()
  claim counts_agree(pool, shares, senders.items) and holds_all(pool, senders.items)
  claim shares.has_same_shares(old shares) and pool.chunk_size == old pool.chunk_size
  claim has_accepted(old senders.items, senders.items, Int(sender_slot), message.accepted())
  claim senders[sender_slot].chain.lost.messages < senders[sender_slot].chain.accepted.size
  claim senders[sender_slot].chain.places() == (old senders[sender_slot].chain).places() + [result]
  claim start.was_fair(senders.items, 0)
  claim start.was_modest(
    senders.items,
    start.holding(shares, senders[sender_slot].chain.chunk_count),
  )

  make_room(edit pool, edit shares, edit senders, sender_slot, message.text.size)
  spec (before, were) = (pool, senders.items)
  place = pool.append(edit senders[sender_slot].chain, message)
  proof all_are_still_held(before, were, pool, senders.items, Int(sender_slot))
  proof appending_is_fair(start, were, senders.items, message.accepted())
  held = senders[sender_slot].chain.chunk_count
  if held != shares.machines[sender_slot].held { shares.set_held(sender_slot, held) }
  place
}

// Drops old chunks until there are enough free ones for the sender's next message. The sender may
// still be charged for those that it gave up last.
fn make_room(
  edit pool: Pool,
  edit shares: Shares,
  edit senders: SideTable<Slot, Sender>,
  sender_slot: Slot,
  text_size: Size,
) {
  spec start = Start.of(old pool, old shares, old senders.items, sender_slot, text_size)

  proved require start.is_sound()
  claim start.has_led_to(pool, senders.items) and shares.has_same_shares(old shares)
  claim counts_agree_but_for(Int(sender_slot), pool, shares, senders.items)
  claim pool.chunks_needed(senders[sender_slot].chain, text_size) <= pool.free_count
  claim start.was_modest(senders.items, start.holding(shares, start.goal(senders.items)))

  // Each pass frees a chunk, so one of them returns.
  proof nobody_has_paid(start)
  for _pass in 0..shares.capacity + 1 {
    invariant pool.free_count >= _pass and counts_agree(pool, shares, senders.items)
    invariant start.has_led_to(pool, senders.items) and shares.has_same_shares(old shares)
    invariant shares.fits_fairly(Int(sender_slot), start.chunks())
    invariant start.was_modest(senders.items, start.holding(shares, start.goal(senders.items)))

    // This goes up if the sender pays with its last chunk, and so loses the room at the end of it.
    needed = pool.chunks_needed(senders[sender_slot].chain, text_size)
    if needed <= pool.free_count { return }

    proof chains.room_is_in_tail(pool, senders[sender_slot].chain)
    payer_slot = shares.payer(sender_slot, needed)
    prove senders[payer_slot].chain.chunk_count > 0
    spec (before, were) = (pool, senders.items)
    pool.drop_oldest(edit senders[payer_slot].chain)
    proof all_are_still_held(before, were, pool, senders.items, Int(payer_slot))
    proof paying_is_fair(start, shares, before, were, senders.items, Int(payer_slot), needed)
    proof paying_is_modest(start, shares, before, were, senders.items, Int(payer_slot))

    // A sender that only reuses its own chunk stays where it is in the rankings.
    chain = senders[payer_slot].chain
    if payer_slot == sender_slot and pool.chunks_needed(chain, text_size) <= pool.free_count {
      return
    }

    spec (charged, goal) = (shares, start.goal(senders.items))
    shares.set_held(payer_slot, chain.chunk_count)
    proof holding_less_is_modest(
      start,
      senders.items,
      start.holding(charged, goal),
      senders.items,
      start.holding(shares, goal),
    )
  }
}
