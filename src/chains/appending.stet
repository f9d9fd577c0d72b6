// How a message is added to the end of a chain.
part of chains

// A message on its way into a chain, which only borrows its text.
pub data Incoming { arrival: Size, time: Moment, text: [u8], follows_refusal: Bool }

pub fn Incoming.new(arrival: Size, time: Moment, text: [u8], follows_refusal: Bool) -> Incoming {
  Incoming { arrival, time, text, follows_refusal }
}

fn Incoming.header(self) -> Header {
  Header {
    text_size: @text.size,
    arrival: @arrival,
    time: @time,
    follows_refusal: @follows_refusal,
  }
}

// What a chain remembers of it, for proofs.
pub spec fn Incoming.accepted(self) -> Accepted {
  Accepted { arrival: @arrival, time: @time, text: @text, follows_refusal: @follows_refusal }
}

// What it adds to its chain's stream.
spec fn Incoming.bytes(self) -> [u8] { bytes_of(@accepted().header()) + @text }

// Returns how many more chunks the chain needs for a message of this size.
pub fn Pool.chunks_needed(self, chain: Chain, text_size: Size) -> Size {
  proved require text_size <= max_text_size
  claim never panics

  missing = header_size + text_size - chain.room
  if missing <= 0 { 0 } else if missing <= @chunk_size { 1 } else { missing.ceil_div(@chunk_size) }
}

// Appends any message, takes the free chunks that it needs, and returns where it starts.
pub inline fn Pool.append(edit self, edit chain: Chain, message: Incoming) -> ignorable Place {
  spec needed = max(header_size + message.text.size - old chain.room, 0).ceil_div(old @chunk_size)

  proved require @holds(chain) and message.text.size <= max_text_size

  // This one is plain so that it runs in src/chains.tests, which calls this directly. Otherwise a
  // text that's too long would run out of chunks partway through. `add` is proved to meet it.
  require header_size + message.text.size <= chain.room + @free_count * @chunk_size

  claim has_appended(old self, old chain, self, chain, message.accepted(), result)
  claim chain.chunk_count == old chain.chunk_count + needed
  claim @free_count == old @free_count - needed

  if chain.room == 0 { @grow(edit chain) }
  @append_in_tail(edit chain, message) else @append_to_tail_and_beyond(edit chain, message)
}

// Appends a message if it leaves room in the chain's last chunk, as most do, and returns where it
// starts.
pub inline fn Pool.append_in_tail(edit self, edit chain: Chain, message: Incoming) -> Place? {
  // `append` also calls this when it has just added an empty tail.
  proved require @holds(chain) or (@stores(chain) and chain.is_laid_out(@chunk_size))
  claim (result is not none) == (header_size + message.text.size < old chain.room)
  claim if result is some(place) {
    has_appended(old self, old chain, self, chain, message.accepted(), place)
      and chain.chunk_count == old chain.chunk_count
      and @free_count == old @free_count
  } else {
    identical(self, old self) and identical(chain, old chain)
  }

  if header_size + message.text.size >= chain.room { return none }

  place = @end_of(chain)
  chain.count(message, place)
  @write_in_tail_with_header(edit chain, message.header(), message.text)
  proof appending_keeps_layout(old chain, chain, message.accepted(), @chunk_size)
  place
}

// Appends a message that reaches the end of the tail, and so is the last to start there.
inline fn Pool.append_to_tail_and_beyond(edit self, edit chain: Chain, message: Incoming) -> Place {
  spec size = header_size + message.text.size

  proved require @stores(chain)
    and chain.is_laid_out(@chunk_size)
    and message.text.size <= max_text_size
  proved require 0 < chain.room <= size <= chain.room + @free_count * @chunk_size
  claim has_appended(old self, old chain, self, chain, message.accepted(), result)
  claim has_taken(old self, old chain, self, chain, size)

  place = @end_of(chain)
  overhang = header_size + message.text.size - chain.room
  chain.count(message, place)
  @describe_tail(edit chain, overhang)

  if chain.room < header_size or overhang == 0 or overhang > @chunk_size {
    @write_in_pieces(edit chain, message)
  } else {
    @write_in_two(edit chain, message)
  }

  proof appending_keeps_layout(old chain, chain, message.accepted(), @chunk_size)
  place
}

// Counts a message that's about to be written at this place.
inline fn Chain.count(edit self, message: Incoming, place: Place) {
  if message.time < @sent.last_time { @ordered_from = @sent.messages }
  @sent.count(message)
  @accepted = proof_only(@accepted + [message.accepted()])
  @layout =
    proof_only(@layout.with_message(@stream.size, message.text.size, @pieces.size - 1, place))
}

fn Tally.count(edit self, message: Incoming) {
  @messages = one_more(@messages)
  @bytes = more_bytes(@bytes, message.text.size)
  @last_arrival = message.arrival
  @last_time = message.time
}

// Has the tail's link describe the newest message, which is about to fill it.
inline fn Pool.describe_tail(edit self, edit chain: Chain, overhang: Size) {
  proved require @stores(chain) and chain.chunk_count > 0
  claim @stores(chain) and leaves_others(old self, self, chain.id)
  claim @free_count == old @free_count
  claim identical(chain, Chain {
    ..old chain,
    pieces: (old chain).with_tail_described(chain.sent, overhang),
  })

  edit link = @links[chain.tail]
  link.last_number = chain.sent.messages
  link.last_arrival = chain.sent.last_arrival
  link.last_time = chain.sent.last_time
  link.overhang = overhang
  chain.pieces = proof_only(chain.with_tail_described(chain.sent, overhang))
}

// Usually only a message's text is cut, and only once.
inline fn Pool.write_in_two(edit self, edit chain: Chain, message: Incoming) {
  spec size = header_size + message.text.size

  proved require @can_write(chain, size) and message.text.size <= max_text_size
  proved require header_size <= chain.room < size <= chain.room + @chunk_size
  claim has_written(old self, old chain, self, chain, message.bytes())

  cut = Int(chain.room) - header_size
  @write_in_tail_with_header(edit chain, message.header(), message.text[..cut])
  @grow(edit chain)
  @write_in_tail(edit chain, message.text[cut..])
}

// Writes a message however it's cut, even within its header.
inline fn Pool.write_in_pieces(edit self, edit chain: Chain, message: Incoming) {
  proved require @can_write(chain, header_size + message.text.size)
    and message.text.size <= max_text_size
  claim has_written(old self, old chain, self, chain, message.bytes())

  var bytes = [u8(0); header_size]
  store_header(edit bytes, message.header())
  @write_across_chunks(edit chain, bytes)
  @write_across_chunks(edit chain, message.text)
}

// Writes any number of bytes, and takes a free chunk whenever the tail is full.
fn Pool.write_across_chunks(edit self, edit chain: Chain, bytes: [u8]) {
  proved require @can_write(chain, bytes.size)
  claim has_written(old self, old chain, self, chain, bytes)

  var done = 0
  while done < bytes.size {
    invariant 0 <= done <= bytes.size
      and has_written(old self, old chain, self, chain, bytes[..done])
    decreases bytes.size - done

    if chain.room == 0 { @grow(edit chain) }
    size = min(bytes.size - done, Int(chain.room))
    @write_in_tail(edit chain, bytes[done..done + size])
    done += size
  }
}

// Writes bytes that fit in the tail.
inline fn Pool.write_in_tail(edit self, edit chain: Chain, bytes: [u8]) {
  proved require @stores(chain) and chain.chunk_count > 0 and bytes.size <= chain.room
  claim has_written_in_tail(old self, old chain, self, chain, bytes)

  at = @position_of(@end_of(chain))
  @bytes[at..at + bytes.size].copy_from(bytes)
  chain.room -= u32(bytes.size)
  chain.stream = proof_only(chain.stream + bytes)
  proof writing_keeps_bytes(old self, old chain, self, chain, bytes)
}

// Writes a header, and as much of its text as belongs in the same chunk.
inline fn Pool.write_in_tail_with_header(edit self, edit chain: Chain, header: Header, text: [u8]) {
  proved require @stores(chain) and chain.chunk_count > 0
  proved require header_size + text.size <= chain.room and header.text_size <= max_text_size
  claim has_written_in_tail(old self, old chain, self, chain, bytes_of(header) + text)

  at = @position_of(@end_of(chain))
  edit stored = @bytes[at..at + header_size + text.size]
  store_header(edit stored[..header_size], header)
  stored[header_size..].copy_from(text)
  chain.room -= u32(header_size + text.size)
  chain.stream = proof_only(chain.stream + (bytes_of(header) + text))
  proof writing_keeps_bytes(old self, old chain, self, chain, bytes_of(header) + text)
}

fn Pool.end_of(self, chain: Chain) -> Place {
  proved require chain.room <= @chunk_size

  Place { chunk: chain.tail, offset: u32(@chunk_size - chain.room) }
}
