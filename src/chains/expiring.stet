// How a chain drops messages for their age, and counts the old ones that it has to keep.
part of chains

// The chain has lost the messages that it had, as far as the first that isn't before the cutoff.
pub spec fn Chain.has_expired(self, was: Chain, cutoff: Moment) -> Bool {
  @has_only_lost(was)
    and @lost.messages <= @accepted.size
    and (every n in was.lost.messages..@lost.messages { @accepted[n].time < cutoff })
    and @has_nothing_due(cutoff)
}

// The oldest message that's left, if there's one, isn't before the cutoff.
pub spec fn Chain.has_nothing_due(self, cutoff: Moment) -> Bool {
  if @accepted.get(@lost.messages) is some(oldest) { oldest.time >= cutoff }
}

// How many of the messages that are left have a time before the cutoff.
pub spec fn Chain.left_before(self, cutoff: Moment) -> Int {
  @accepted[min(@lost.messages, @accepted.size)..].count(message => message.time < cutoff)
}

// Drops the chain's oldest messages, as far as the first whose time isn't before the cutoff, and
// frees each chunk that no other message uses. A link has only the last time in its chunk, and the
// others may be later, so this has to read each header.
pub fn Pool.drop_before(edit self, edit chain: Chain, cutoff: Moment) {
  proved require @holds(chain)
  claim @holds(chain) and leaves_others(old self, self, chain.id)
  claim chain.has_expired(old chain, cutoff) and chain.chunk_count <= old chain.chunk_count
  claim @free_count + chain.chunk_count == old @free_count + old chain.chunk_count

  for _dropped in chain.lost.messages..chain.sent.messages {
    // Each pass drops one message, which is old.
    invariant chain.lost.messages == _dropped
      and _dropped <= chain.accepted.size
      and every n in old chain.lost.messages.._dropped { chain.accepted[n].time < cutoff }

    proof what_is_held(self, chain)
    proof message_reads_back(self, chain, chain.lost.messages)
    @prefetch_next_chunk(chain.oldest)
    header = @header_at(chain.oldest)
    if header.time >= cutoff { return }

    // The last message that starts in a chunk takes the chunk with it.
    end = header_size + header.text_size + chain.oldest.offset
    if end >= @chunk_size or chain.lost.messages + 1 == chain.sent.messages {
      @drop_oldest(edit chain)
    } else {
      @drop_within_chunk(edit chain, header)
    }
  }
}

// Drops the oldest message, which has this header, when the next one starts in the same chunk.
inline fn Pool.drop_within_chunk(self, edit chain: Chain, header: Header) {
  proved require @holds(chain) and chain.chunk_count > 0 and not chain.is_oldest_alone(@chunk_size)
  proved require chain.accepted.get(chain.lost.messages)?.header() == header
  claim @holds(chain)
  claim chain.has_only_lost(old chain) and chain.chunk_count == old chain.chunk_count
  claim chain.lost.messages == old chain.lost.messages + 1

  proof what_starts_in_the_oldest(chain, @chunk_size)

  chain.oldest.offset += u32(header_size + header.text_size)
  chain.lost = Tally {
    messages: chain.lost.messages + 1,
    bytes: chain.lost.bytes + header.text_size,
    last_arrival: header.arrival,
    last_time: header.time,
  }
}

// Counts the messages from before the cutoff that `drop_before` has had to leave. It stops at a
// message that isn't before the cutoff, if the times never go back after that one.
pub inline fn Pool.count_overdue(self, chain: Chain, cutoff: Moment) -> Size {
  proved require @holds(chain) and chain.has_nothing_due(cutoff)
  claim result == chain.left_before(cutoff)

  if chain.ordered_from <= chain.lost.messages { return 0 }

  proof what_is_held(self, chain)
  var cursor = chain.start(), count = 0
  while cursor.passed < chain.sent.messages {
    invariant @has_cursor(chain, cursor)
    invariant count
      == chain.accepted[chain.lost.messages..cursor.passed].count(message => message.time < cutoff)
    decreases chain.sent.messages - cursor.passed

    proof message_reads_back(self, chain, cursor.passed)
    header = @header_at(cursor.place)
    if header.time >= cutoff and cursor.passed >= chain.ordered_from { break }
    if header.time < cutoff { count += 1 }
    @prefetch_next_chunk(cursor.place)
    cursor = @skip(cursor, header.text_size)
  }

  count
}
