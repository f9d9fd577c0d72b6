// Hints that start to fetch memory into the processor's cache. None of them changes an answer.
part of chains

const cache_line = 64

pub fn Pool.prefetch_link(self, place: Place) { @links.prefetch(place.chunk) }

// Starts to fetch what's read first when the chain grows.
pub inline fn Pool.prefetch_tail(self, chain: Chain) { @links.prefetch(chain.tail) }

// Starts to fetch what a seek reads first.
pub inline fn Pool.prefetch_ends(self, chain: Chain) {
  proved require @holds(chain)

  tail = @links[chain.tail]
  for chunk in [chain.oldest.chunk, tail.previous, tail.shortcut.chunk] { @links.prefetch(chunk) }
}

// Starts to fetch a message and the header after it, or the first few lines of a long one.
pub inline fn Pool.prefetch_message(self, place: Place, text_size: u32) {
  proved require @has_place(place)

  here = Int(place.chunk) * @chunk_size
  beyond = (Int(@links[place.chunk].next) - 1) * @chunk_size
  last = Int(place.offset) + 2 * header_size + text_size - 1
  for line in 0..5 {
    offset = min(Int(place.offset) + line * cache_line, last)
    @bytes.prefetch(offset + (if offset < @chunk_size { here } else { beyond }))
  }
}

// Starts to fetch what's a chunk further along than this place, for a reader that keeps going.
pub inline fn Pool.prefetch_next_chunk(self, place: Place) {
  proved require @has_place(place)

  ahead = Place { ..place, chunk: @links[place.chunk].next }
  @prefetch_link(ahead)
  for line in -1..=1 { @bytes.prefetch(@position_of(ahead) + line * cache_line) }
}
