// How a chain gives up whole chunks, with the messages that start in them.
part of chains

// Drops the messages that start in the chain's oldest chunk, and frees each chunk that no other
// message uses. That's always at least one.
pub fn Pool.drop_oldest(edit self, edit chain: Chain) {
  require chain.chunk_count > 0
  proved require @holds(chain)
  claim @holds(chain) and leaves_others(old self, self, chain.id)
  claim chain.has_only_lost(old chain) and chain.chunk_count < old chain.chunk_count
  claim @free_count + chain.chunk_count == old @free_count + old chain.chunk_count

  // It drops no message that starts in a later chunk.
  claim chain.lost.messages > old chain.lost.messages
    and stored_size(chain.accepted, chain.lost.messages - 1) + old chain.room
      > (old chain.chunk_count - 1) * @chunk_size
  claim if (old chain).is_oldest_alone(@chunk_size) {
    chain.lost.messages == old chain.lost.messages + 1
  }

  spec oldest = chain.first()
  proof link_matches_piece(self, chain, oldest)
  proof what_the_oldest_has(chain, @chunk_size)
  proof what_starts_in_the_oldest(chain, @chunk_size)
  var chunk = chain.oldest.chunk
  link = @links[chunk]
  if chunk == chain.tail or link.last_number == chain.sent.messages {
    proof size_from_oldest(chain, chain.accepted.size - 1, @chunk_size)
    @drop_all(edit chain)
    return
  }

  stored = @chunk_size + link.overhang - chain.oldest.offset
  lost = Tally {
    messages: link.last_number,
    bytes: chain.lost.bytes + stored - (link.last_number - chain.lost.messages) * header_size,
    last_arrival: link.last_arrival,
    last_time: link.last_time,
  }

  var offset = link.overhang
  loop {
    // The next message starts in a chunk that's still held, so the chain never runs out.
    invariant has_released(old self, old chain, self, chain) and chain.chunk_count > 0
    invariant chain.pieces[chain.first()].start + @chunk_size + offset
      == chain.layout.bounds[lost.messages]
    decreases offset

    chunk = @release(edit chain, chunk)
    if offset < @chunk_size { break }
    offset -= @chunk_size
  }

  chain.lost = lost
  chain.oldest = Place { chunk, offset: u32(offset) }
  @links.prefetch(chunk)  // Whoever pays once is likely to pay again soon.
  proof dropping_keeps_layout(old chain, chain, @chunk_size)
}

// Drops every message, and frees all of the chain's chunks.
pub fn Pool.drop_all(edit self, edit chain: Chain) {
  proved require @holds(chain)
  claim @holds(chain) and leaves_others(old self, self, chain.id)
  claim chain.has_only_lost(old chain) and chain.chunk_count == 0
  claim @free_count == old @free_count + old chain.chunk_count

  var chunk = chain.oldest.chunk
  while chain.chunk_count > 0 {
    invariant has_released(old self, old chain, self, chain)
    decreases chain.chunk_count

    chunk = @release(edit chain, chunk)
  }

  chain.lost = chain.sent
  chain.room = 0
}
