// How a read finds where to start in a chain, and the shortcuts that make that quick.
part of chains

// Leads to the chunk that's `length` further back in the chain. If the chain no longer goes back
// that far, the chunk may be anyone's.
data Shortcut { chunk: u32, length: u32 } where length > 0

// Returns a cursor that's past the chain's old messages. `is_old` is given a message's number and
// arrival, and has to be false for every message after the first that isn't old.
pub fn Pool.seek(self, chain: Chain, is_old: fn(Size, Size) -> Bool) -> Cursor {
  proved require @holds(chain)
  claim @has_cursor(chain, result)
  claim result.passed == chain.lost.messages
    or is_old(result.passed, chain.accepted[result.passed - 1].arrival)
  claim result.passed == chain.accepted.size
    or not is_old(result.passed + 1, chain.accepted[result.passed].arrival)

  if is_old(chain.sent.messages, chain.sent.last_arrival) {
    return Cursor { place: chain.oldest, passed: chain.sent.messages }
  }

  var cursor = chain.start()
  if chain.is_at_end(cursor) { return cursor }

  cursor = @past_old_chunks(chain, is_old) else cursor
  while cursor.passed < chain.sent.messages {
    // Only old messages have been passed.
    invariant cursor.passed == chain.lost.messages
      or is_old(cursor.passed, chain.accepted[cursor.passed - 1].arrival)
    invariant @has_cursor(chain, cursor)
    decreases chain.sent.messages - cursor.passed

    proof message_reads_back(self, chain, cursor.passed)
    header = @header_at(cursor.place)
    if not is_old(cursor.passed + 1, header.arrival) { break }
    cursor = @skip(cursor, header.text_size)
  }

  cursor
}

// Returns a cursor that's past the last chunk before the tail that ends in an old message, if
// there's one. It searches back from the tail, and takes each shortcut that stops short of that.
fn Pool.past_old_chunks(self, chain: Chain, is_old: fn(Size, Size) -> Bool) -> Cursor? {
  proved require @holds(chain) and chain.chunk_count > 0
  claim if result is some(cursor) {
    @has_cursor(chain, cursor)
      and cursor.passed > 0
      and is_old(cursor.passed, chain.accepted[cursor.passed - 1].arrival)
  }

  // A read of the whole history needn't search it.
  oldest = @links[chain.oldest.chunk]
  if not is_old(oldest.last_number, oldest.last_arrival) { return none }

  var chunk = chain.tail, earlier_chunks = chain.chunk_count - 1
  while earlier_chunks > 0 {
    spec i = chain.first() + earlier_chunks

    invariant 0 <= earlier_chunks < chain.chunk_count and chunk == chain.pieces[i].chunk
    decreases earlier_chunks

    proof link_matches_piece(self, chain, i)
    proof link_matches_piece(self, chain, i - 1)
    proof what_a_link_skips(self, chain, i - 1)
    Link { previous, shortcut, .. } = @links[chunk]
    near = @links[previous]
    if is_old(near.last_number, near.last_arrival) {
      place = @advance(Place { chunk, offset: 0 }, near.overhang)
      return Cursor { place, passed: near.last_number }
    }

    far = @links[shortcut.chunk]
    if shortcut.length <= earlier_chunks and not is_old(far.last_number, far.last_arrival) {
      chunk = shortcut.chunk
      earlier_chunks -= shortcut.length
    } else {
      chunk = previous
      earlier_chunks -= 1
    }
  }

  none
}

// Returns the shortcut for the chunk that comes after the tail. It spans the tail's shortcut and
// the one that follows that, if they're equally long. So the lengths go 1, 1, 3, 1, 1, 3, 7, as in
// Myers's random-access stack, and any chunk is a logarithmic number of steps from the tail.
inline fn Pool.next_shortcut(self, chain: Chain) -> Shortcut {
  proved require @stores(chain)
  claim result.chunk < @links.size and chain.has_shortcut(chain.pieces.size, result)

  first = @links[chain.tail].shortcut
  second = @links[first.chunk].shortcut

  // A branch would be hard to predict, and adding would be up to a tenth slower.
  spans_both = Int((first.length < chain.chunk_count) & (first.length == second.length))
  Shortcut {
    chunk: [chain.tail, second.chunk][spans_both],
    length: u32([1, 1 + 2 * Int(first.length)][spans_both]),
  }
}
