// How a message is added to the end of a chain.
part of chains

// Returns how many more chunks the chain needs for a message of this size.
pub fn Pool.chunks_needed(self, chain: Chain, text_size: Size) -> Size {
  proved require text_size <= max_text_size
  claim never panics

  missing = header_size + text_size - chain.room
  if missing <= 0 { 0 } else if missing <= @chunk_size { 1 } else { missing.ceil_div(@chunk_size) }
}

// Appends any message, takes the free chunks that it needs, and returns where it starts.
pub inline fn Pool.append(
  edit self,
  edit chain: Chain,
  arrival: Size,
  time: Moment,
  text: [u8],
  follows_refusal: Bool,
) -> ignorable Place {
  spec message = Accepted { arrival, time, text, follows_refusal }
  spec needed = max(header_size + text.size - old chain.room, 0).ceil_div(old @chunk_size)

  proved require @holds(chain) and text.size <= max_text_size
  require header_size + text.size <= chain.room + @free_count * @chunk_size
  claim has_appended(old self, old chain, self, chain, message, result)
  claim chain.chunk_count == old chain.chunk_count + needed
  claim @free_count == old @free_count - needed

  if chain.room == 0 { @grow(edit chain) }

  in_tail = @append_in_tail(edit chain, arrival, time, text, follows_refusal)
  in_tail else @append_to_tail_and_beyond(edit chain, arrival, time, text, follows_refusal)
}

// Appends a message if it leaves room in the chain's last chunk, as most do, and returns where it
// starts.
pub inline fn Pool.append_in_tail(
  edit self,
  edit chain: Chain,
  arrival: Size,
  time: Moment,
  text: [u8],
  follows_refusal: Bool,
) -> Place? {
  spec message = Accepted { arrival, time, text, follows_refusal }

  // `append` also calls this when it has just added an empty tail.
  proved require @holds(chain) or (@stores(chain) and chain.is_laid_out(@chunk_size))
  claim (result is not none) == (header_size + text.size < old chain.room)
  claim if result is some(place) {
    has_appended(old self, old chain, self, chain, message, place)
      and chain.chunk_count == old chain.chunk_count
      and @free_count == old @free_count
  } else {
    identical(self, old self) and identical(chain, old chain)
  }

  if header_size + text.size >= chain.room { return none }

  place = @end_of(chain)
  header = Header { text_size: text.size, arrival, time, follows_refusal }
  chain.count(header, text, place)
  @store(edit chain, header, text)
  proof appending_keeps_layout(old chain, chain, message, @chunk_size)
  place
}

// Appends a message that reaches the end of the tail, and so is the last to start there.
inline fn Pool.append_to_tail_and_beyond(
  edit self,
  edit chain: Chain,
  arrival: Size,
  time: Moment,
  text: [u8],
  follows_refusal: Bool,
) -> Place {
  spec message = Accepted { arrival, time, text, follows_refusal }

  proved require @stores(chain) and chain.is_laid_out(@chunk_size) and text.size <= max_text_size
  proved require 0 < chain.room <= header_size + text.size <= chain.room + @free_count * @chunk_size
  claim has_appended(old self, old chain, self, chain, message, result)
  claim has_taken(old self, old chain, self, chain, header_size + text.size)

  place = @end_of(chain)
  header = Header { text_size: text.size, arrival, time, follows_refusal }
  overhang = header_size + text.size - chain.room
  chain.count(header, text, place)
  @sum_up_tail(edit chain, overhang)

  if chain.room < header_size or overhang == 0 or overhang > @chunk_size {
    @write_in_pieces(edit chain, header, text)
  } else {
    @write_in_two(edit chain, header, text)
  }

  proof appending_keeps_layout(old chain, chain, message, @chunk_size)
  place
}

// Counts a message that's about to be written at this place.
inline fn Chain.count(edit self, header: Header, text: [u8], place: Place) {
  Header { arrival, time, follows_refusal, .. } = header
  if time < @sent.last_time { @ordered_from = @sent.messages }
  @sent.count(arrival, time, text.size)
  @accepted = proof_only(@accepted + [Accepted { arrival, time, text, follows_refusal }])
  @layout = proof_only(@layout.with_message(@stream.size, text.size, @pieces.size - 1, place))
}

fn Tally.count(edit self, arrival: Size, time: Moment, text_size: Size) {
  @messages = one_more(@messages)
  @bytes = more_bytes(@bytes, text_size)
  @last_arrival = arrival
  @last_time = time
}

// Has the tail's link describe the newest message, which is about to fill it.
inline fn Pool.sum_up_tail(edit self, edit chain: Chain, overhang: Size) {
  proved require @stores(chain) and chain.chunk_count > 0
  claim @stores(chain) and leaves_others(old self, self, chain.id)
  claim @free_count == old @free_count
  claim identical(chain, Chain {
    ..old chain,
    pieces: (old chain).with_tail_summed_up(chain.sent, overhang),
  })

  edit link = @links[chain.tail]
  link.last_number = chain.sent.messages
  link.last_arrival = chain.sent.last_arrival
  link.last_time = chain.sent.last_time
  link.overhang = overhang
  chain.pieces = proof_only(chain.with_tail_summed_up(chain.sent, overhang))
}

// Usually only a message's text is cut, and only once.
inline fn Pool.write_in_two(edit self, edit chain: Chain, header: Header, text: [u8]) {
  proved require @can_write(chain, header_size + text.size) and header.text_size <= max_text_size
  proved require header_size <= chain.room < header_size + text.size <= chain.room + @chunk_size
  claim has_written(old self, old chain, self, chain, bytes_of(header) + text)

  cut = Int(chain.room) - header_size
  @store(edit chain, header, text[..cut])
  @grow(edit chain)
  @put(edit chain, text[cut..])
}

inline fn Pool.write_in_pieces(edit self, edit chain: Chain, header: Header, text: [u8]) {
  proved require @can_write(chain, header_size + text.size) and header.text_size <= max_text_size
  claim has_written(old self, old chain, self, chain, bytes_of(header) + text)

  var bytes = [u8(0); header_size]
  store_header(edit bytes, header)
  @write(edit chain, bytes)
  @write(edit chain, text)
}

fn Pool.write(edit self, edit chain: Chain, bytes: [u8]) {
  proved require @can_write(chain, bytes.size)
  claim has_written(old self, old chain, self, chain, bytes)

  var done = 0
  while done < bytes.size {
    invariant 0 <= done <= bytes.size
      and has_written(old self, old chain, self, chain, bytes[..done])
    decreases bytes.size - done

    if chain.room == 0 { @grow(edit chain) }
    size = min(bytes.size - done, Int(chain.room))
    @put(edit chain, bytes[done..done + size])
    done += size
  }
}

// Writes bytes that fit in the tail.
inline fn Pool.put(edit self, edit chain: Chain, bytes: [u8]) {
  proved require @stores(chain) and chain.chunk_count > 0 and bytes.size <= chain.room
  claim has_put(old self, old chain, self, chain, bytes)

  at = @position_of(@end_of(chain))
  @bytes[at..at + bytes.size].copy_from(bytes)
  chain.room -= u32(bytes.size)
  chain.stream = proof_only(chain.stream + bytes)
  proof putting_keeps_bytes(old self, old chain, self, chain, bytes)
}

// Writes a header, and as much of its text as belongs in the same chunk.
inline fn Pool.store(edit self, edit chain: Chain, header: Header, text: [u8]) {
  proved require @stores(chain) and chain.chunk_count > 0
  proved require header_size + text.size <= chain.room and header.text_size <= max_text_size
  claim has_put(old self, old chain, self, chain, bytes_of(header) + text)

  at = @position_of(@end_of(chain))
  edit stored = @bytes[at..at + header_size + text.size]
  store_header(edit stored[..header_size], header)
  stored[header_size..].copy_from(text)
  chain.room -= u32(header_size + text.size)
  chain.stream = proof_only(chain.stream + (bytes_of(header) + text))
  proof putting_keeps_bytes(old self, old chain, self, chain, bytes_of(header) + text)
}

fn Pool.end_of(self, chain: Chain) -> Place {
  proved require chain.room <= @chunk_size

  Place { chunk: chain.tail, offset: u32(@chunk_size - chain.room) }
}
