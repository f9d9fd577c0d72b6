// Why a chain's stream is its messages, why its tallies are exact, and why each full chunk's link
// describes the last message that starts before its end. Nothing here depends on the pool.
part of chains

// Message n, counting from 0, is the part of the stream from `bounds[n]` up to `bounds[n + 1]`.
spec data Layout { bounds: List<Int>, spots: List<Spot> }

// Where a message starts.
spec data Spot { piece: Int, place: Place }

spec fn Layout.with_message(self, start: Int, text_size: Int, piece: Int, place: Place) -> Layout {
  Layout {
    bounds: @bounds + [start + header_size + text_size],
    spots: @spots + [Spot { piece, place }],
  }
}

spec fn bytes_of(header: Header) -> [u8] {
  opaque

  claim result.size == header_size

  u32.wrap(header.text_size).le_bytes()
    + u64(2 * header.arrival + if header.follows_refusal { 1 } else { 0 }).le_bytes()
    + u64.wrap(header.time.micros()).le_bytes()
}

pub spec fn Accepted.header(self) -> Header {
  Header {
    text_size: min(@text.size, max_text_size),
    arrival: @arrival,
    time: @time,
    follows_refusal: @follows_refusal,
  }
}

// The stream has the whole of this message from `start` up to `end`.
spec fn has_message(stream: [u8], start: Int, end: Int, message: Accepted) -> Bool {
  opaque

  message.text.size <= max_text_size
    and 0 <= start <= end <= stream.size
    and stream[start..end] == bytes_of(message.header()) + message.text
}

spec fn Chain.is_laid_out(self, size: Int) -> Bool {
  @is_spaced(size)
    and is_cut_up(@stream, @layout.bounds, @accepted)
    and @layout.spots.size == @accepted.size
    and @lost.messages <= @accepted.size
    and @sent.sums_up(@accepted)
    and are_ordered_from(@accepted, @ordered_from)
    and @lost.sums_up(@accepted[..@lost.messages])
    and (every i in @first()..@pieces.size { @describes_piece(i, size) })
    and (every n in @lost.messages..@accepted.size { @has_spot(n, size) })
    and if @chunk_count == 0 {
      @room == 0 and @lost.messages == @accepted.size
    } else {
      oldest = @pieces[@first()]
      @oldest.chunk == oldest.chunk
        and @oldest.offset < size
        and oldest.start + @oldest.offset == @layout.bounds[@lost.messages]
    }
}

spec fn are_ordered_from(messages: [Accepted], from: Size) -> Bool {
  opaque

  every later, message in messages {
    every n in from..later { messages[n].time <= message.time }
  }
}

spec fn is_cut_up(stream: [u8], bounds: [Int], messages: [Accepted]) -> Bool {
  bounds.size == messages.size + 1
    and bounds[messages.size] == stream.size
    and is_rising(bounds)
    and has_messages(stream, bounds, messages)
}

spec fn is_rising(bounds: [Int]) -> Bool {
  every later in 0..bounds.size {
    every n in 0..later { bounds[later] - bounds[n] >= later - n }
  }
}

spec fn has_messages(stream: [u8], bounds: [Int], messages: [Accepted]) -> Bool {
  opaque

  bounds.size == messages.size + 1
    and bounds[0] == 0
    and every n, message in messages { has_message(stream, bounds[n], bounds[n + 1], message) }
}

// Exactly `count` messages start before this position.
spec fn start_before(bounds: [Int], count: Int, position: Int) -> Bool {
  0 <= count < bounds.size
    and position <= bounds[count]
    and (count == 0 or bounds[count - 1] < position)
}

// A piece that's full describes the last message that starts before its end.
spec fn Chain.describes_piece(self, i: Int, size: Int) -> Bool {
  piece = @pieces.get(i) else return false
  end = piece.start + size
  count = piece.last_number
  if end > @stream.size { return true }
  0 < count <= @accepted.size
    and start_before(@layout.bounds, count, end)
    and @layout.bounds[count] == end + piece.overhang
    and piece.last_arrival == @accepted[count - 1].arrival
    and piece.last_time == @accepted[count - 1].time
}

spec fn Chain.has_spot(self, n: Int, size: Int) -> Bool {
  spot = @layout.spots.get(n) else return false
  piece = @pieces.get(spot.piece) else return false
  spot.piece >= @first()
    and spot.place.chunk == piece.chunk
    and spot.place.offset < size
    and @layout.bounds.get(n) == piece.start + spot.place.offset
}

spec fn Chain.with_tail_described(self, sent: Tally, overhang: Int) -> List<Piece> {
  tail = @pieces.last() else return []
  @pieces.with_item_at(@pieces.size - 1, Piece {
    ..tail,
    last_number: sent.messages,
    last_arrival: sent.last_arrival,
    last_time: sent.last_time,
    overhang,
  })
}

// Where each message was put, whether or not it's still there.
pub spec fn Chain.places(self) -> List<Place> { @layout.spots.map(spot => spot.place) }

pub spec fn has_appended(
  before: Pool,
  was: Chain,
  pool: Pool,
  chain: Chain,
  message: Accepted,
  place: Place,
) -> Bool {
  pool.holds(chain)
    and leaves_others(before, pool, was.id)
    and chain.id == was.id
    and chain.lost == was.lost
    and chain.accepted == was.accepted + [message]
    and chain.places() == was.places() + [place]
}

// The oldest message is the last to start in its chunk.
spec fn Chain.is_oldest_alone(self, size: Int) -> Bool {
  oldest = @accepted.get(@lost.messages) else return false
  @lost.messages + 1 == @accepted.size or @oldest.offset + header_size + oldest.text.size >= size
}

pub spec fn Chain.has_only_lost(self, was: Chain) -> Bool {
  @id == was.id
    and @accepted == was.accepted
    and @layout == was.layout
    and @lost.messages >= was.lost.messages
}

proof fn bound_is_a_sum(stream: [u8], bounds: [Int], messages: [Accepted], n: Int) {
  require has_messages(stream, bounds, messages), 0 <= n <= messages.size
  claim n < bounds.size and bounds[n] == n * header_size + bytes_in(messages[..n])
  decreases n

  if n > 0 { bound_is_a_sum(stream, bounds, messages, n - 1) }
}

proof fn appending_keeps_cuts(stream: [u8], bounds: [Int], messages: [Accepted], new: Accepted) {
  spec longer = stream + (bytes_of(new.header()) + new.text)

  require is_cut_up(stream, bounds, messages), new.text.size <= max_text_size

  claim is_cut_up(longer, bounds + [longer.size], messages + [new])

  prove every n, message in messages { has_message(longer, bounds[n], bounds[n + 1], message) }
}

proof fn appending_keeps_layout(was: Chain, chain: Chain, new: Accepted, size: ChunkSize) {
  spec overhang = header_size + new.text.size - was.room
  spec place = Place { chunk: was.tail, offset: u32(size - was.room) }

  require was.is_laid_out(size), was.room > 0, chain.is_spaced(size)
  require new.text.size <= max_text_size, chain.accepted == was.accepted + [new]
  require chain.stream == was.stream + (bytes_of(new.header()) + new.text)
  require chain.layout
    == was.layout.with_message(was.stream.size, new.text.size, was.pieces.size - 1, place)
  require chain.sent.messages == was.sent.messages + 1
  require chain.sent.bytes == was.sent.bytes + new.text.size
  require chain.sent.last_arrival == new.arrival, chain.sent.last_time == new.time
  require chain.ordered_from
    == if new.time < was.sent.last_time { was.sent.messages } else { was.ordered_from }
  require chain.lost == was.lost, chain.oldest == was.oldest, chain.first() == was.first()
  require if overhang < 0 {
    chain.pieces == was.pieces
  } else {
    chain.has_only_new_pieces(was.with_tail_described(chain.sent, overhang))
  }

  claim chain.is_laid_out(size)

  last = was.pieces.size - 1
  appending_keeps_cuts(was.stream, was.layout.bounds, was.accepted, new)
  prove was.describes_piece(last, size)
  prove every i in 0..last { chain.pieces[i] == was.pieces[i] }
  prove chain.pieces[last].start == was.pieces[last].start
  prove chain.describes_piece(last, size)
  prove every i in chain.first()..last { chain.describes_piece(i, size) } by {
    prove was.describes_piece(i, size) and was.pieces[i].start + size <= was.stream.size
  }

  prove every i in last + 1..chain.pieces.size { chain.describes_piece(i, size) } by {
    prove chain.pieces[last].start + size <= chain.pieces[i].start
  }

  prove every n in chain.lost.messages..chain.accepted.size { chain.has_spot(n, size) } by {
    prove n == was.accepted.size or was.has_spot(n, size)
  }
}

// Unless it's the tail, the oldest piece's link is enough to work out the new losses.
proof fn what_the_oldest_has(chain: Chain, size: Int) {
  spec oldest = chain.pieces[chain.first()]
  spec count = oldest.last_number
  spec stored = size + oldest.overhang - chain.oldest.offset

  require chain.is_laid_out(size), chain.chunk_count > 0

  claim if chain.chunk_count > 1 {
    chain.lost.messages < count <= chain.accepted.size
      and chain.layout.bounds[count - 1] < oldest.start + size
      and chain.layout.bounds[count] == oldest.start + size + oldest.overhang
      and (count == chain.accepted.size or chain.layout.bounds[count] < chain.stream.size)
      and chain.lost.bytes + stored - (count - chain.lost.messages) * header_size
        == bytes_in(chain.accepted[..count])
      and bytes_in(chain.accepted[..count]) <= chain.sent.bytes
      and oldest.last_arrival == chain.accepted[count - 1].arrival
      and oldest.last_time == chain.accepted[count - 1].time
  }

  bound_is_a_sum(chain.stream, chain.layout.bounds, chain.accepted, chain.lost.messages)
}

proof fn pieces_are_even(chain: Chain, i: Int, size: Int) {
  require chain.is_spaced(size), chain.first() <= i < chain.pieces.size
  claim chain.pieces[i].start == chain.pieces[chain.first()].start + (i - chain.first()) * size
  decreases i

  if i > chain.first() { pieces_are_even(chain, i - 1, size) }
}

// A message that starts in the oldest piece reaches, with those after it, through all the others.
proof fn size_from_oldest(chain: Chain, n: Int, size: Int) {
  require chain.is_laid_out(size), chain.chunk_count > 0, 0 <= n < chain.accepted.size
  require chain.layout.bounds[n] < chain.pieces[chain.first()].start + size
  claim stored_size(chain.accepted, n) + chain.room > (chain.chunk_count - 1) * size

  pieces_are_even(chain, chain.pieces.size - 1, size)
  bound_is_a_sum(chain.stream, chain.layout.bounds, chain.accepted, n)
  bound_is_a_sum(chain.stream, chain.layout.bounds, chain.accepted, chain.accepted.size)
}

proof fn dropping_keeps_layout(was: Chain, chain: Chain, size: Int) {
  spec dropped = was.pieces[was.first()]
  spec oldest = chain.pieces[chain.first()]
  spec count = chain.lost.messages

  require was.is_laid_out(size), 0 < chain.chunk_count < was.chunk_count
  require identical(chain, Chain {
    ..was,
    chunk_count: chain.chunk_count,
    oldest: chain.oldest,
    lost: chain.lost,
  })

  require count == dropped.last_number, count < was.accepted.size
  require chain.lost.sums_up(chain.accepted[..count])
  require chain.oldest.chunk == oldest.chunk, chain.oldest.offset < size
  require oldest.start + chain.oldest.offset == chain.layout.bounds[count]

  claim chain.is_laid_out(size)
}

// If no other message starts in the oldest piece, its link describes the oldest message.
proof fn what_starts_in_the_oldest(chain: Chain, size: Int) {
  spec oldest = chain.pieces[chain.first()]
  spec n = chain.lost.messages

  require chain.is_laid_out(size), chain.chunk_count > 0, n < chain.accepted.size

  claim chain.layout.bounds[n + 1]
    == chain.layout.bounds[n] + header_size + chain.accepted[n].text.size
  claim chain.lost.bytes + chain.accepted[n].text.size == bytes_in(chain.accepted[..n + 1])
  claim bytes_in(chain.accepted[..n + 1]) <= chain.sent.bytes
  claim if chain.is_oldest_alone(size) {
    if chain.chunk_count == 1 { n + 1 == chain.accepted.size } else { oldest.last_number == n + 1 }
  }

  bound_is_a_sum(chain.stream, chain.layout.bounds, chain.accepted, n)
}

pub proof fn no_chunk_is_idle(pool: Pool, chain: Chain) {
  require pool.holds(chain)
  claim chain.has_no_idle_chunk(pool.chunk_size)

  if chain.chunk_count > 0 {
    pieces_are_even(chain, chain.pieces.size - 1, pool.chunk_size)
    bound_is_a_sum(chain.stream, chain.layout.bounds, chain.accepted, chain.lost.messages)
    bound_is_a_sum(chain.stream, chain.layout.bounds, chain.accepted, chain.accepted.size)
  }
}

pub proof fn holds_new_chain(pool: Pool, id: Size) { claim pool.holds(Chain.new(id)) }

pub proof fn room_is_in_tail(pool: Pool, chain: Chain) {
  require pool.holds(chain)
  claim chain.room < pool.chunk_size and (chain.chunk_count > 0 or chain.room == 0)
}
