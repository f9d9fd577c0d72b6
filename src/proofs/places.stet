// Why following the links from a message's place finds that message, and then the next.
part of chains

spec fn Pool.place_from(self, chunk: u32, offset: Int) -> Place {
  require chunk < @links.size, offset >= 0
  claim @has_place(result)
  decreases offset

  if offset < @chunk_size { return Place { chunk, offset: u32(offset) } }
  @place_from(@links[chunk].next, offset - @chunk_size)
}

pub spec fn Pool.place_after(self, place: Place, distance: Int) -> Place {
  require @has_place(place), distance >= 0

  @place_from(place.chunk, place.offset + distance)
}

spec fn Pool.byte_at(self, place: Place) -> u8 {
  page(@bytes, @chunk_size, place.chunk).get(place.offset) else 0
}

spec fn Pool.bytes_at(self, place: Place, size: Int) -> [u8] {
  opaque

  require @has_place(place), size >= 0
  claim result.size == size

  range_list(0, size).map(k => @byte_at(@place_after(place, max(k, 0))))
}

spec fn header_in(bytes: [u8]) -> Header? {
  if bytes.size != header_size { return none }
  Header {
    text_size: bytes.load_le32(0),
    arrival: try Size.of(try Int.of(bytes.load_le64(4) / 2)),
    time: try Moment.checked_from_micros(Int.wrap(bytes.load_le64(12))),
    follows_refusal: bytes.load_le64(4) % 2 == 1,
  }
}

pub spec fn Pool.stored_header(self, place: Place) -> Header? {
  require @has_place(place)

  header_in(@bytes_at(place, header_size))
}

pub spec fn Pool.stored_text(self, place: Place, size: Int) -> [u8] {
  require @has_place(place), size >= 0

  @bytes_at(@place_after(place, header_size), size)
}

proof fn header_reads_back(header: Header) {
  require header.text_size <= max_text_size
  claim header_in(bytes_of(header)) == header

  word = 2 * header.arrival + if header.follows_refusal { 1 } else { 0 }
  prove bytes_of(header).load_le64(4) == word
}

proof fn offsets_add_up(pool: Pool, chunk: u32, first: Int, second: Int) {
  require chunk < pool.links.size, first >= 0, second >= 0
  claim pool.place_after(pool.place_from(chunk, first), second)
    == pool.place_from(chunk, first + second)
  decreases first

  if first >= pool.chunk_size {
    offsets_add_up(pool, pool.links[chunk].next, first - pool.chunk_size, second)
  }
}

proof fn steps_add_up(pool: Pool, place: Place, first: Int, second: Int) {
  require pool.has_place(place), first >= 0, second >= 0
  claim pool.place_after(pool.place_after(place, first), second)
    == pool.place_after(place, first + second)

  offsets_add_up(pool, place.chunk, place.offset + first, second)
}

proof fn bytes_join(pool: Pool, place: Place, first: Int, second: Int) {
  spec middle = pool.place_after(place, first)

  require pool.has_place(place), first >= 0, second >= 0

  claim pool.bytes_at(place, first + second)
    == pool.bytes_at(place, first) + pool.bytes_at(middle, second)

  prove every k in 0..second {
    pool.bytes_at(middle, second)[k] == pool.bytes_at(place, first + second)[first + k]
  } by {
    steps_add_up(pool, place, first, k)
  }
}

proof fn bytes_in_one_chunk(pool: Pool, place: Place, size: Int) {
  spec at = place.chunk * pool.chunk_size + place.offset

  require pool.has_place(place), 0 <= size <= pool.chunk_size - place.offset

  claim at + size <= pool.bytes.size and pool.bytes_at(place, size) == pool.bytes[at..at + size]
}

proof fn text_in_two_chunks(pool: Pool, place: Place, size: Int) {
  spec at = place.chunk * pool.chunk_size + place.offset + header_size
  spec cut = pool.chunk_size - place.offset - header_size
  spec rest = pool.links[place.chunk].next * pool.chunk_size

  require pool.has_place(place), size >= 0

  claim if size <= cut {
    at + size <= pool.bytes.size and pool.stored_text(place, size) == pool.bytes[at..at + size]
  }

  claim if 0 <= cut < size <= cut + pool.chunk_size {
    at + cut <= pool.bytes.size
      and rest + size - cut <= pool.bytes.size
      and pool.stored_text(place, size)
        == pool.bytes[at..at + cut] + pool.bytes[rest..rest + size - cut]
  }
}

// The place is that of this position in the chain's stream.
spec fn Pool.is_at(self, chain: Chain, place: Place, position: Int) -> Bool {
  i = @uses.get(place.chunk)?.index else return false
  chain.first() <= i
    and chain.pieces.get(i) is some(piece)
    and piece.chunk == place.chunk
    and piece.start + place.offset == position
}

proof fn links_follow_stream(pool: Pool, chain: Chain, i: Int, offset: Int) {
  spec piece = chain.pieces[i]

  require pool.stores(chain), chain.first() <= i < chain.pieces.size
  require offset >= 0, piece.start + offset < chain.stream.size

  claim piece.chunk < pool.links.size
    and pool.is_at(chain, pool.place_from(piece.chunk, offset), piece.start + offset)
    and pool.byte_at(pool.place_from(piece.chunk, offset)) == chain.stream[piece.start + offset]

  decreases offset

  if offset >= pool.chunk_size {
    links_follow_stream(pool, chain, i + 1, offset - pool.chunk_size)
  }
}

proof fn bytes_follow_stream(pool: Pool, chain: Chain, i: Int, place: Place, size: Int) {
  spec start = chain.pieces[i].start + place.offset

  require pool.stores(chain), chain.first() <= i < chain.pieces.size, pool.has_place(place)
  require place.chunk == chain.pieces[i].chunk, size >= 0, start + size <= chain.stream.size

  claim pool.bytes_at(place, size) == chain.stream[start..start + size]

  prove every k in 0..size { pool.bytes_at(place, size)[k] == chain.stream[start + k] } by {
    links_follow_stream(pool, chain, i, place.offset + k)
  }
}

proof fn links_lead_to_message(pool: Pool, chain: Chain, i: Int, offset: Int, n: Int) {
  spec piece = chain.pieces[i]

  require pool.stores(chain), chain.is_laid_out(pool.chunk_size)
  require chain.first() <= i < chain.pieces.size, chain.lost.messages <= n < chain.accepted.size
  require offset >= 0, piece.start + offset == chain.layout.bounds[n]

  claim piece.chunk < pool.links.size and pool.place_from(piece.chunk, offset) == chain.places()[n]

  links_follow_stream(pool, chain, i, offset)
}

// What `holds` tells other modules about a chain's counts.
pub proof fn what_is_held(pool: Pool, chain: Chain) {
  require pool.holds(chain)
  claim chain.sent.sums_up(chain.accepted) and chain.lost.messages <= chain.accepted.size
  claim chain.lost.sums_up(chain.accepted[..chain.lost.messages])
  claim chain.places().size == chain.accepted.size and pool.has_cursor(chain, chain.start())
}

// A message that isn't lost is read just as it was given, and the next one is right after it.
pub proof fn message_reads_back(pool: Pool, chain: Chain, n: Int) {
  spec message = chain.accepted[n]
  spec place = chain.places()[n]

  require pool.holds(chain), chain.lost.messages <= n < chain.accepted.size

  claim chain.places().size == chain.accepted.size
    and pool.has_place(place)
    and message.text.size <= max_text_size
    and pool.stored_header(place) == message.header()
    and pool.stored_text(place, message.text.size) == message.text
    and (n + 1 == chain.accepted.size
      or pool.place_after(place, header_size + message.text.size) == chain.places()[n + 1])

  bounds = chain.layout.bounds
  i = chain.layout.spots[n].piece
  size = header_size + message.text.size
  prove chain.has_spot(n, pool.chunk_size) and pool.is_linked(chain, i)
  unfold has_messages(chain.stream, bounds, chain.accepted)
  bytes_follow_stream(pool, chain, i, place, size)
  bytes_join(pool, place, header_size, message.text.size)
  prove pool.bytes_at(place, header_size) == bytes_of(message.header())
  header_reads_back(message.header())
  if n + 1 < chain.accepted.size {
    links_lead_to_message(pool, chain, i, place.offset + size, n + 1)
  }
}

proof fn what_a_link_skips(pool: Pool, chain: Chain, i: Int) {
  spec piece = chain.pieces[i]
  spec next = chain.pieces[i + 1].chunk
  spec count = piece.last_number

  require pool.stores(chain), chain.is_laid_out(pool.chunk_size)
  require chain.first() <= i < chain.pieces.size - 1

  claim chain.lost.messages < count <= chain.accepted.size
    and piece.last_arrival == chain.accepted[count - 1].arrival
    and next < pool.links.size
    and piece.overhang >= 0
    and (count == chain.accepted.size
      or pool.place_from(next, piece.overhang) == chain.places()[count])

  if count < chain.accepted.size {
    links_lead_to_message(pool, chain, i + 1, piece.overhang, count)
  }
}
