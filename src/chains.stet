// The pool of chunks, and the chains that senders build from it. Nothing here decides who gets a
// chunk.
//
// A chain is a stream of messages with no padding, so a header or a text may cross into the next
// chunk. This file has the types, and each job on them has a part of its own.
part chains/headers, chains/free_chunks
part chains/appending, chains/dropping, chains/expiring
part chains/reading, chains/seeking, chains/prefetching
part proofs/streams, proofs/messages, proofs/places

// These limits keep links and offsets within 32 bits, and any sender's demand within a Score.
pub type ChunkCount = Int where 1 <= it < 1 << 30
pub type ChunkSize = Int where 1 <= it < 1 << 30

// Sums up a chain's messages, from its very first to some later one.
pub data Tally {
  messages: Size = 0,
  bytes: Size = 0,
  last_arrival: Size = 0,
  last_time: Moment = Moment.epoch(),
}

// At 10 ns a message, it would take over 20 years to fill a count.
pub inline fn one_more(messages: Size) -> Size {
  Size.of(messages + 1) else panic("a count of messages has passed 2^56")
}

// This is only for bytes that are stored, which take time to copy.
pub inline fn more_bytes(bytes: Size, more: Size) -> Size {
  Size.of(bytes + more) else panic("a count of bytes has passed 2^56")
}

// A message, as it was given to `append`.
pub spec data Accepted { arrival: Size, time: Moment, text: List<u8>, follows_refusal: Bool }

// Where a byte is in the pool.
pub type Place { chunk: u32, offset: u32 }

// A chunk's neighbors in its chain.
type Link {
  previous: u32,
  next: u32,
  shortcut: Shortcut = Shortcut { chunk: 0, length: 1 },

  // Once the chunk is full, these describe the message that its last byte belongs to, so dropping
  // or skipping the chunk never reads its bytes. `overhang` is how much of that is in later chunks.
  last_number: Size = 0,
  last_arrival: Size = 0,
  last_time: Moment = Moment.epoch(),
  overhang: Size = 0,
}

pub type Chain {
  tail: u32 = 0,

  // The bytes that are unused at the end of the tail. It's 0 if the chain has no chunks.
  pub readonly room: u32 = 0,
  pub readonly sent: Tally = Tally {},

  // After this many messages, the times never go back.
  ordered_from: Size = 0,
  pub readonly chunk_count: Size = 0,

  // Where the oldest message that's left starts.
  oldest: Place = Place.first(),
  pub readonly lost: Tally = Tally {},

  // For proofs, it has a number that no other chain has, and remembers all that it was ever given.
  pub readonly id: ProofOnly<Size>,
  pub readonly accepted: ProofOnly<List<Accepted>> = proof_only([]),
  stream: ProofOnly<List<u8>> = proof_only([]),
  pieces: ProofOnly<List<Piece>> = proof_only([]),
  layout: ProofOnly<Layout> = proof_only(Layout { bounds: [0], spots: [] }),
}

pub type Pool {
  bytes: List<u8>,
  links: List<Link>,
  first_free: u32,
  spares: [u32; spare_count],
  next_spare: u8,
  pub readonly free_count: Size,
  pub readonly chunk_size: ChunkSize,

  // For proofs, it knows what each chunk is used for, and lists the free ones, ending with the
  // first.
  uses: ProofOnly<List<Use>>,
  free: ProofOnly<List<Int>>,
}
  claim @bytes.size == @links.size * @chunk_size and @uses.size == @links.size
  claim @first_free < @links.size and @links.size < 1 << 31
  claim every link in @links {
    link.next < @links.size and link.previous < @links.size and link.shortcut.chunk < @links.size
  }

  claim @free.size == @free_count and (@free_count == 0 or @free[@free_count - 1] == @first_free)
  claim every i, chunk in @free {
    0 <= chunk < @links.size
      and @uses[chunk] == Use.free(i)
      and (i == 0 or @links[chunk].next == @free[i - 1])
  }

  claim @chunk_size > max_spare_size or every i in 0..spare_count {
    @spares[i] < @links.size and @uses[@spares[i]] == Use.spare(i)
  }

// The pool has the chain's messages from the first that isn't lost, each of them whole and
// unchanged, in chunks that nothing else uses. The chain's tallies are exact.
pub spec fn Pool.holds(self, chain: Chain) -> Bool {
  opaque

  @stores(chain)
    and chain.is_laid_out(@chunk_size)
    and (chain.chunk_count == 0
      or (chain.room < @chunk_size and chain.lost.messages < chain.accepted.size))
}

pub spec fn Pool.has_place(self, place: Place) -> Bool {
  place.chunk < @links.size and place.offset < @chunk_size
}

// The tally is that of exactly these messages.
pub spec fn Tally.sums_up(self, messages: [Accepted]) -> Bool {
  @messages == messages.size
    and @bytes == bytes_in(messages)
    and if messages.last() is some(last) {
      @last_arrival == last.arrival and @last_time == last.time
    }
}

pub spec fn bytes_in(messages: [Accepted]) -> Int { messages.sum(message => message.text.size) }

// The bytes that the messages from this position on take up, with their headers.
pub spec fn stored_size(messages: [Accepted], from: Int) -> Int {
  if not 0 <= from <= messages.size { return 0 }
  (messages.size - from) * header_size + bytes_in(messages[from..])
}

// The messages that are left run from within the chain's first chunk to within its last.
pub spec fn Chain.has_no_idle_chunk(self, size: Int) -> Bool {
  if @lost.messages == @accepted.size { return @chunk_count == 0 }
  @oldest.offset < size
    and @room < size
    and @oldest.offset + stored_size(@accepted, @lost.messages) + @room == @chunk_count * size
}

pub fn Place.first() -> Place { Place { chunk: 0, offset: 0 } }

pub fn Chain.new(id: Size = 0) -> Chain { Chain { id: proof_only(id) } }

pub fn Pool.new(chunk_count: ChunkCount, chunk_size: ChunkSize) -> Pool {
  reserved = if chunk_size <= max_spare_size { spare_count } else { 0 }
  total = reserved + chunk_count

  // The first chunks start out as the spare ones, if the pool has any.
  var spares = [u32(0); spare_count]
  for i in 0..spare_count { spares[i] = u32(i) }

  Pool {
    // A list of zeros wouldn't be given huge pages, and adding would be a fifth slower.
    bytes: List.filled(total * chunk_size, u8(0xff)),
    links: List.filled_by(total, i => Link { previous: 0, next: u32(min(i + 1, total - 1)) }),
    first_free: u32(reserved),
    spares,
    next_spare: 0,
    free_count: chunk_count,
    chunk_size,
    uses: proof_only(
      range_list(0, total).map(i => {
        if i < reserved { Use.spare(i) } else { Use.free(total - 1 - i) }
      })
    ),
    free: proof_only(range_list(0, chunk_count).map(i => total - 1 - i)),
  }
}

fn Pool.position_of(self, place: Place) -> Int { Int(place.chunk) * @chunk_size + place.offset }
