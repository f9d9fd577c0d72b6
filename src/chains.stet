// The pool of chunks, and the chains that senders build from it. Nothing here decides who gets a
// chunk.
//
// A chain is a stream of messages with no padding, so a header or a text may cross into the next
// chunk. Each message is stored as:
//
//   4 bytes   the size of its text
//   8 bytes   twice its arrival number, plus 1 if it follows a refusal
//   8 bytes   its time, in microseconds
//   the rest  its text
part proofs/streams, proofs/messages, proofs/places

pub const header_size = 20
pub const max_text_size = (1 << 32) - 1

const cache_line = 64

// A chunk that's handed over has long left the cache. So it waits its turn among a few spare ones,
// which no share counts, while its first bytes are fetched.
const spare_count = 8
const fetched_bytes = 512

// Larger chunks seldom change hands, and spare ones would only cost memory.
const max_spare_size = 4096

// These limits keep links and offsets within 32 bits, and any sender's demand within a Score.
pub type ChunkCount = Int where 1 <= it < 1 << 30
pub type ChunkSize = Int where 1 <= it < 1 << 30

// Sums up a chain's messages, from its very first to some later one.
pub data Tally {
  messages: Size = 0,
  bytes: Size = 0,
  last_arrival: Size = 0,
  last_time: Moment = Moment.epoch(),
}

// At 10 ns a message, it would take over 20 years to fill a count.
pub inline fn one_more(messages: Size) -> Size {
  Size.of(messages + 1) else panic("a count of messages has passed 2^56")
}

// This is only for bytes that are stored, which take time to copy.
pub inline fn more_bytes(bytes: Size, more: Size) -> Size {
  Size.of(bytes + more) else panic("a count of bytes has passed 2^56")
}

fn Tally.count(edit self, arrival: Size, time: Moment, text_size: Size) {
  @messages = one_more(@messages)
  @bytes = more_bytes(@bytes, text_size)
  @last_arrival = arrival
  @last_time = time
}

pub data Header { text_size: Size, arrival: Size, time: Moment, follows_refusal: Bool }

// A message, as it was given to `append`.
pub spec data Accepted { arrival: Size, time: Moment, text: List<u8>, follows_refusal: Bool }

// Where a byte is in the pool.
pub type Place { chunk: u32, offset: u32 }

// A chunk's neighbors in its chain.
type Link {
  previous: u32,
  next: u32,
  shortcut: Shortcut = Shortcut { chunk: 0, length: 1 },

  // Once the chunk is full, these describe the message that its last byte belongs to, so dropping
  // or skipping the chunk never reads its bytes. `overhang` is how much of that is in later chunks.
  last_number: Size = 0,
  last_arrival: Size = 0,
  last_time: Moment = Moment.epoch(),
  overhang: Size = 0,
}

// Leads to the chunk that's `length` further back in the chain. If the chain no longer goes back
// that far, the chunk may be anyone's.
data Shortcut { chunk: u32, length: u32 } where length > 0

// A place between two messages of a chain, and the number of messages before it. After the newest,
// only `passed` means anything.
pub data Cursor { place: Place, passed: Size }

pub type Chain {
  tail: u32 = 0,

  // The bytes that are unused at the end of the tail. It's 0 if the chain has no chunks.
  pub readonly room: u32 = 0,
  pub readonly sent: Tally = Tally {},

  // After this many messages, the times never go back.
  ordered_from: Size = 0,
  pub readonly chunk_count: Size = 0,

  // Where the oldest message that's left starts.
  oldest: Place = Place.first(),
  pub readonly lost: Tally = Tally {},

  // For proofs, it has a number that no other chain has, and remembers all that it was ever given.
  pub readonly id: ProofOnly<Size>,
  pub readonly accepted: ProofOnly<List<Accepted>> = proof_only([]),
  stream: ProofOnly<List<u8>> = proof_only([]),
  pieces: ProofOnly<List<Piece>> = proof_only([]),
  layout: ProofOnly<Layout> = proof_only(Layout { bounds: [0], spots: [] }),
}

pub type Pool {
  bytes: List<u8>,
  links: List<Link>,
  first_free: u32,
  spares: [u32; spare_count],
  next_spare: u8,
  pub readonly free_count: Size,
  pub readonly chunk_size: ChunkSize,

  // For proofs, it knows what each chunk is used for, and lists the free ones, ending with the
  // first.
  uses: ProofOnly<List<Use>>,
  free: ProofOnly<List<Int>>,
}
  claim @bytes.size == @links.size * @chunk_size and @uses.size == @links.size
  claim @first_free < @links.size and @links.size < 1 << 31
  claim every link in @links {
    link.next < @links.size and link.previous < @links.size and link.shortcut.chunk < @links.size
  }

  claim @free.size == @free_count and (@free_count == 0 or @free[@free_count - 1] == @first_free)
  claim every i, chunk in @free {
    0 <= chunk < @links.size
      and @uses[chunk] == Use.free(i)
      and (i == 0 or @links[chunk].next == @free[i - 1])
  }

  claim @chunk_size > max_spare_size or every i in 0..spare_count {
    @spares[i] < @links.size and @uses[@spares[i]] == Use.spare(i)
  }

// The pool has the chain's messages from the first that isn't lost, each of them whole and
// unchanged, in chunks that nothing else uses. The chain's tallies are exact.
pub spec fn Pool.holds(self, chain: Chain) -> Bool {
  opaque

  @stores(chain)
    and chain.is_laid_out(@chunk_size)
    and (chain.chunk_count == 0
      or (chain.room < @chunk_size and chain.lost.messages < chain.accepted.size))
}

pub spec fn Pool.has_place(self, place: Place) -> Bool {
  place.chunk < @links.size and place.offset < @chunk_size
}

// The cursor is at a message that's left, or after the newest.
pub spec fn Pool.has_cursor(self, chain: Chain, cursor: Cursor) -> Bool {
  chain.lost.messages <= cursor.passed <= chain.accepted.size
    and @has_place(cursor.place)
    and (cursor.passed == chain.accepted.size or chain.places().get(cursor.passed) == cursor.place)
}

// The tally is that of exactly these messages.
pub spec fn Tally.sums_up(self, messages: [Accepted]) -> Bool {
  @messages == messages.size
    and @bytes == bytes_in(messages)
    and if messages.last() is some(last) {
      @last_arrival == last.arrival and @last_time == last.time
    }
}

pub spec fn bytes_in(messages: [Accepted]) -> Int { messages.sum(message => message.text.size) }

// The bytes that the messages from this position on take up, with their headers.
pub spec fn stored_size(messages: [Accepted], from: Int) -> Int {
  if not 0 <= from <= messages.size { return 0 }
  (messages.size - from) * header_size + bytes_in(messages[from..])
}

// The chain has lost the messages that it had, as far as the first that isn't before the cutoff.
pub spec fn Chain.has_expired(self, was: Chain, cutoff: Moment) -> Bool {
  @has_only_lost(was)
    and @lost.messages <= @accepted.size
    and (every n in was.lost.messages..@lost.messages { @accepted[n].time < cutoff })
    and @has_nothing_due(cutoff)
}

// The oldest message that's left, if there's one, isn't before the cutoff.
pub spec fn Chain.has_nothing_due(self, cutoff: Moment) -> Bool {
  if @accepted.get(@lost.messages) is some(oldest) { oldest.time >= cutoff }
}

// How many of the messages that are left have a time before the cutoff.
pub spec fn Chain.left_before(self, cutoff: Moment) -> Int {
  @accepted[min(@lost.messages, @accepted.size)..].count(message => message.time < cutoff)
}

// The messages that are left run from within the chain's first chunk to within its last.
pub spec fn Chain.has_no_idle_chunk(self, size: Int) -> Bool {
  if @lost.messages == @accepted.size { return @chunk_count == 0 }
  @oldest.offset < size
    and @room < size
    and @oldest.offset + stored_size(@accepted, @lost.messages) + @room == @chunk_count * size
}

pub fn Place.first() -> Place { Place { chunk: 0, offset: 0 } }

pub fn Chain.new(id: Size = 0) -> Chain { Chain { id: proof_only(id) } }

pub fn Chain.start(self) -> Cursor { Cursor { place: @oldest, passed: @lost.messages } }

pub fn Chain.is_at_end(self, cursor: Cursor) -> Bool { cursor.passed == @sent.messages }

pub fn Pool.new(chunk_count: ChunkCount, chunk_size: ChunkSize) -> Pool {
  reserved = if chunk_size <= max_spare_size { spare_count } else { 0 }
  total = reserved + chunk_count
  Pool {
    // A list of zeros wouldn't be given huge pages, and adding would be a fifth slower.
    bytes: List.filled(total * chunk_size, u8(0xff)),
    links: List.filled_by(total, i => Link { previous: 0, next: u32(min(i + 1, total - 1)) }),
    first_free: u32(reserved),
    spares: [0, 1, 2, 3, 4, 5, 6, 7],
    next_spare: 0,
    free_count: chunk_count,
    chunk_size,
    uses: proof_only(
      range_list(0, total).map(i => {
        if i < reserved { Use.spare(i) } else { Use.free(total - 1 - i) }
      })
    ),
    free: proof_only(range_list(0, chunk_count).map(i => total - 1 - i)),
  }
}

// Returns how many more chunks the chain needs for a message of this size.
pub fn Pool.chunks_needed(self, chain: Chain, text_size: Size) -> Size {
  proved require text_size <= max_text_size
  claim never panics

  missing = header_size + text_size - chain.room
  if missing <= 0 { 0 } else if missing <= @chunk_size { 1 } else { missing.ceil_div(@chunk_size) }
}

// Appends a message if it leaves room in the chain's last chunk, as most do, and returns where it
// starts.
pub inline fn Pool.append_in_tail(
  edit self,
  edit chain: Chain,
  arrival: Size,
  time: Moment,
  text: [u8],
  follows_refusal: Bool,
) -> Place? {
  spec message = Accepted { arrival, time, text, follows_refusal }

  // `append` also calls this when it has just added an empty tail.
  proved require @holds(chain) or (@stores(chain) and chain.is_laid_out(@chunk_size))
  claim (result is not none) == (header_size + text.size < old chain.room)
  claim if result is some(place) {
    has_appended(old self, old chain, self, chain, message, place)
      and chain.chunk_count == old chain.chunk_count
      and @free_count == old @free_count
  } else {
    identical(self, old self) and identical(chain, old chain)
  }

  if header_size + text.size >= chain.room { return none }

  place = @end_of(chain)
  header = Header { text_size: text.size, arrival, time, follows_refusal }
  chain.count(header, text, place)
  @store(edit chain, header, text)
  proof appending_keeps_layout(old chain, chain, message, @chunk_size)
  place
}

// Appends any message, takes the free chunks that it needs, and returns where it starts.
pub inline fn Pool.append(
  edit self,
  edit chain: Chain,
  arrival: Size,
  time: Moment,
  text: [u8],
  follows_refusal: Bool,
) -> ignorable Place {
  spec message = Accepted { arrival, time, text, follows_refusal }
  spec needed = max(header_size + text.size - old chain.room, 0).ceil_div(old @chunk_size)

  proved require @holds(chain) and text.size <= max_text_size
  require header_size + text.size <= chain.room + @free_count * @chunk_size
  claim has_appended(old self, old chain, self, chain, message, result)
  claim chain.chunk_count == old chain.chunk_count + needed
  claim @free_count == old @free_count - needed

  if chain.room == 0 { @grow(edit chain) }

  in_tail = @append_in_tail(edit chain, arrival, time, text, follows_refusal)
  in_tail else @append_to_tail_and_beyond(edit chain, arrival, time, text, follows_refusal)
}

// Appends a message that reaches the end of the tail, and so is the last to start there.
inline fn Pool.append_to_tail_and_beyond(
  edit self,
  edit chain: Chain,
  arrival: Size,
  time: Moment,
  text: [u8],
  follows_refusal: Bool,
) -> Place {
  spec message = Accepted { arrival, time, text, follows_refusal }

  proved require @stores(chain) and chain.is_laid_out(@chunk_size) and text.size <= max_text_size
  proved require 0 < chain.room <= header_size + text.size <= chain.room + @free_count * @chunk_size
  claim has_appended(old self, old chain, self, chain, message, result)
  claim has_taken(old self, old chain, self, chain, header_size + text.size)

  place = @end_of(chain)
  header = Header { text_size: text.size, arrival, time, follows_refusal }
  overhang = header_size + text.size - chain.room
  chain.count(header, text, place)
  @sum_up_tail(edit chain, overhang)

  if chain.room < header_size or overhang == 0 or overhang > @chunk_size {
    @write_in_pieces(edit chain, header, text)
  } else {
    @write_in_two(edit chain, header, text)
  }

  proof appending_keeps_layout(old chain, chain, message, @chunk_size)
  place
}

// Counts a message that's about to be written at this place.
inline fn Chain.count(edit self, header: Header, text: [u8], place: Place) {
  Header { arrival, time, follows_refusal, .. } = header
  if time < @sent.last_time { @ordered_from = @sent.messages }
  @sent.count(arrival, time, text.size)
  @accepted = proof_only(@accepted + [Accepted { arrival, time, text, follows_refusal }])
  @layout = proof_only(@layout.with_message(@stream.size, text.size, @pieces.size - 1, place))
}

// Has the tail's link describe the newest message, which is about to fill it.
inline fn Pool.sum_up_tail(edit self, edit chain: Chain, overhang: Size) {
  proved require @stores(chain) and chain.chunk_count > 0
  claim @stores(chain) and leaves_others(old self, self, chain.id)
  claim @free_count == old @free_count
  claim identical(chain, Chain {
    ..old chain,
    pieces: (old chain).with_tail_summed_up(chain.sent, overhang),
  })

  edit link = @links[chain.tail]
  link.last_number = chain.sent.messages
  link.last_arrival = chain.sent.last_arrival
  link.last_time = chain.sent.last_time
  link.overhang = overhang
  chain.pieces = proof_only(chain.with_tail_summed_up(chain.sent, overhang))
}

// Usually only a message's text is cut, and only once.
inline fn Pool.write_in_two(edit self, edit chain: Chain, header: Header, text: [u8]) {
  proved require @can_write(chain, header_size + text.size) and header.text_size <= max_text_size
  proved require header_size <= chain.room < header_size + text.size <= chain.room + @chunk_size
  claim has_written(old self, old chain, self, chain, bytes_of(header) + text)

  cut = Int(chain.room) - header_size
  @store(edit chain, header, text[..cut])
  @grow(edit chain)
  @put(edit chain, text[cut..])
}

inline fn Pool.write_in_pieces(edit self, edit chain: Chain, header: Header, text: [u8]) {
  proved require @can_write(chain, header_size + text.size) and header.text_size <= max_text_size
  claim has_written(old self, old chain, self, chain, bytes_of(header) + text)

  var bytes = [u8(0); header_size]
  store_header(edit bytes, header)
  @write(edit chain, bytes)
  @write(edit chain, text)
}

// Drops the messages that start in the chain's oldest chunk, and frees each chunk that no other
// message uses. That's always at least one.
pub fn Pool.drop_oldest(edit self, edit chain: Chain) {
  require chain.chunk_count > 0
  proved require @holds(chain)
  claim @holds(chain) and leaves_others(old self, self, chain.id)
  claim chain.has_only_lost(old chain) and chain.chunk_count < old chain.chunk_count
  claim @free_count + chain.chunk_count == old @free_count + old chain.chunk_count

  // It drops no message that starts in a later chunk.
  claim chain.lost.messages > old chain.lost.messages
    and stored_size(chain.accepted, chain.lost.messages - 1) + old chain.room
      > (old chain.chunk_count - 1) * @chunk_size
  claim if (old chain).is_oldest_alone(@chunk_size) {
    chain.lost.messages == old chain.lost.messages + 1
  }

  spec oldest = chain.first()
  proof link_matches_piece(self, chain, oldest)
  proof what_the_oldest_has(chain, @chunk_size)
  proof what_starts_in_the_oldest(chain, @chunk_size)
  var chunk = chain.oldest.chunk
  link = @links[chunk]
  if chunk == chain.tail or link.last_number == chain.sent.messages {
    proof size_from_oldest(chain, chain.accepted.size - 1, @chunk_size)
    @drop_all(edit chain)
    return
  }

  stored = @chunk_size + link.overhang - chain.oldest.offset
  lost = Tally {
    messages: link.last_number,
    bytes: chain.lost.bytes + stored - (link.last_number - chain.lost.messages) * header_size,
    last_arrival: link.last_arrival,
    last_time: link.last_time,
  }

  var offset = link.overhang
  loop {
    // The next message starts in a chunk that's still held, so the chain never runs out.
    invariant has_released(old self, old chain, self, chain) and chain.chunk_count > 0
    invariant chain.pieces[chain.first()].start + @chunk_size + offset
      == chain.layout.bounds[lost.messages]
    decreases offset

    chunk = @release(edit chain, chunk)
    if offset < @chunk_size { break }
    offset -= @chunk_size
  }

  chain.lost = lost
  chain.oldest = Place { chunk, offset: u32(offset) }
  @links.prefetch(chunk)  // Whoever pays once is likely to pay again soon.
  proof dropping_keeps_layout(old chain, chain, @chunk_size)
}

// Drops the chain's oldest messages, as far as the first whose time isn't before the cutoff, and
// frees each chunk that no other message uses. A link has only the last time in its chunk, and the
// others may be later, so this has to read each header.
pub fn Pool.drop_before(edit self, edit chain: Chain, cutoff: Moment) {
  proved require @holds(chain)
  claim @holds(chain) and leaves_others(old self, self, chain.id)
  claim chain.has_expired(old chain, cutoff) and chain.chunk_count <= old chain.chunk_count
  claim @free_count + chain.chunk_count == old @free_count + old chain.chunk_count

  for _dropped in chain.lost.messages..chain.sent.messages {
    // Each pass drops one message, which is old.
    invariant chain.lost.messages == _dropped
      and _dropped <= chain.accepted.size
      and every n in old chain.lost.messages.._dropped { chain.accepted[n].time < cutoff }

    proof what_is_held(self, chain)
    proof message_reads_back(self, chain, chain.lost.messages)
    @prefetch_next_chunk(chain.oldest)
    header = @header_at(chain.oldest)
    if header.time >= cutoff { return }

    // The last message that starts in a chunk takes the chunk with it.
    end = header_size + header.text_size + chain.oldest.offset
    if end >= @chunk_size or chain.lost.messages + 1 == chain.sent.messages {
      @drop_oldest(edit chain)
    } else {
      @drop_within_chunk(edit chain, header)
    }
  }
}

// Drops the oldest message, which has this header, when the next one starts in the same chunk.
inline fn Pool.drop_within_chunk(self, edit chain: Chain, header: Header) {
  proved require @holds(chain) and chain.chunk_count > 0 and not chain.is_oldest_alone(@chunk_size)
  proved require chain.accepted.get(chain.lost.messages)?.header() == header
  claim @holds(chain)
  claim chain.has_only_lost(old chain) and chain.chunk_count == old chain.chunk_count
  claim chain.lost.messages == old chain.lost.messages + 1

  proof what_starts_in_the_oldest(chain, @chunk_size)

  chain.oldest.offset += u32(header_size + header.text_size)
  chain.lost = Tally {
    messages: chain.lost.messages + 1,
    bytes: chain.lost.bytes + header.text_size,
    last_arrival: header.arrival,
    last_time: header.time,
  }
}

// Counts the messages from before the cutoff that `drop_before` has had to leave. It stops at a
// message that isn't before the cutoff, if the times never go back after that one.
pub inline fn Pool.count_overdue(self, chain: Chain, cutoff: Moment) -> Size {
  proved require @holds(chain) and chain.has_nothing_due(cutoff)
  claim result == chain.left_before(cutoff)

  if chain.ordered_from <= chain.lost.messages { return 0 }

  proof what_is_held(self, chain)
  var cursor = chain.start(), count = 0
  while cursor.passed < chain.sent.messages {
    invariant @has_cursor(chain, cursor)
    invariant count
      == chain.accepted[chain.lost.messages..cursor.passed].count(message => message.time < cutoff)
    decreases chain.sent.messages - cursor.passed

    proof message_reads_back(self, chain, cursor.passed)
    header = @header_at(cursor.place)
    if header.time >= cutoff and cursor.passed >= chain.ordered_from { break }
    if header.time < cutoff { count += 1 }
    @prefetch_next_chunk(cursor.place)
    cursor = @skip(cursor, header.text_size)
  }

  count
}

// Drops every message, and frees all of the chain's chunks.
pub fn Pool.drop_all(edit self, edit chain: Chain) {
  proved require @holds(chain)
  claim @holds(chain) and leaves_others(old self, self, chain.id)
  claim chain.has_only_lost(old chain) and chain.chunk_count == 0
  claim @free_count == old @free_count + old chain.chunk_count

  var chunk = chain.oldest.chunk
  while chain.chunk_count > 0 {
    invariant has_released(old self, old chain, self, chain)
    decreases chain.chunk_count

    chunk = @release(edit chain, chunk)
  }

  chain.lost = chain.sent
  chain.room = 0
}

// Frees the chain's first chunk, and returns the one after it.
inline fn Pool.release(edit self, edit chain: Chain, chunk: u32) -> u32 {
  proved require @stores(chain) and chain.chunk_count > 0
  proved require chunk == chain.pieces[chain.first()].chunk
  claim has_released(old self, old chain, self, chain)
  claim chain.chunk_count == old chain.chunk_count - 1
  claim chain.chunk_count == 0 or result == chain.pieces[chain.first()].chunk
  claim never panics

  proof counts_are_small(self, chain)
  next = replace(edit @links[chunk].next, @first_free)
  @uses = proof_only(@uses.with_item_at(chunk, Use.free(@free_count)))
  @free = proof_only(@free + [Int(chunk)])
  @first_free = chunk
  @free_count += 1
  chain.chunk_count -= 1
  next
}

pub inline fn Pool.header_at(self, place: Place) -> Header {
  proved require @has_place(place) and @stored_header(place) is not none
  claim @stored_header(place) == result

  if Int(place.offset) + header_size <= @chunk_size {
    proof bytes_in_one_chunk(self, place, header_size)
    at = @position_of(place)
    return load_header(@bytes[at..at + header_size])
  }

  var header = [u8(0); header_size]
  @read(place, edit header)
  load_header(header)
}

// Returns the text of the message that starts at this place.
pub inline fn Pool.text_at(self, place: Place, size: Size) -> List<u8> {
  proved require @has_place(place)
  claim result == @stored_text(place, size)

  proof text_in_two_chunks(self, place, size)
  at = @position_of(place) + header_size
  cut = @chunk_size - place.offset - header_size
  if size <= cut { return copy @bytes[at..at + size] }
  if cut < 0 or size - cut > @chunk_size { return @text_in_pieces(place, size) }

  // Usually it's cut only once.
  rest = Int(@links[place.chunk].next) * @chunk_size
  var text = List<u8>()
  text.reserve_exact(size)
  text.extend(@bytes[at..at + cut])
  text.extend(@bytes[rest..rest + size - cut])
  text
}

fn Pool.text_in_pieces(self, place: Place, size: Size) -> List<u8> {
  proved require @has_place(place)
  claim result == @stored_text(place, size)

  var text = List.filled(size, u8(0))
  @read(@advance(place, header_size), edit text)
  text
}

pub fn Pool.prefetch_link(self, place: Place) { @links.prefetch(place.chunk) }

// Starts to fetch what's read first when the chain grows.
pub inline fn Pool.prefetch_tail(self, chain: Chain) { @links.prefetch(chain.tail) }

// Starts to fetch what a seek reads first.
pub inline fn Pool.prefetch_ends(self, chain: Chain) {
  proved require @holds(chain)

  tail = @links[chain.tail]
  for chunk in [chain.oldest.chunk, tail.previous, tail.shortcut.chunk] { @links.prefetch(chunk) }
}

// Starts to fetch a message and the header after it, or the first few lines of a long one.
pub inline fn Pool.prefetch_message(self, place: Place, text_size: u32) {
  proved require @has_place(place)

  here = Int(place.chunk) * @chunk_size
  beyond = (Int(@links[place.chunk].next) - 1) * @chunk_size
  last = Int(place.offset) + 2 * header_size + text_size - 1
  for line in 0..5 {
    offset = min(Int(place.offset) + line * cache_line, last)
    @bytes.prefetch(offset + (if offset < @chunk_size { here } else { beyond }))
  }
}

// Starts to fetch what's a chunk further along than this place, for a reader that keeps going.
pub inline fn Pool.prefetch_next_chunk(self, place: Place) {
  proved require @has_place(place)

  ahead = Place { ..place, chunk: @links[place.chunk].next }
  @prefetch_link(ahead)
  for line in -1..=1 { @bytes.prefetch(@position_of(ahead) + line * cache_line) }
}

// Moves a cursor past its next message, whose text has this size.
pub fn Pool.skip(self, cursor: Cursor, text_size: Size) -> Cursor {
  proved require @has_place(cursor.place) and text_size <= max_text_size
  proved require Size.of(cursor.passed + 1) is not none
  claim result.passed == cursor.passed + 1
  claim result.place == @place_after(cursor.place, header_size + text_size)

  Cursor { place: @advance(cursor.place, header_size + text_size), passed: cursor.passed + 1 }
}

// Returns a cursor that's past the chain's old messages. `is_old` is given a message's number and
// arrival, and has to be false for every message after the first that isn't old.
pub fn Pool.seek(self, chain: Chain, is_old: fn(Size, Size) -> Bool) -> Cursor {
  proved require @holds(chain)
  claim @has_cursor(chain, result)
  claim result.passed == chain.lost.messages
    or is_old(result.passed, chain.accepted[result.passed - 1].arrival)
  claim result.passed == chain.accepted.size
    or not is_old(result.passed + 1, chain.accepted[result.passed].arrival)

  if is_old(chain.sent.messages, chain.sent.last_arrival) {
    return Cursor { place: chain.oldest, passed: chain.sent.messages }
  }

  var cursor = chain.start()
  if chain.is_at_end(cursor) { return cursor }

  cursor = @past_old_chunks(chain, is_old) else cursor
  while cursor.passed < chain.sent.messages {
    // Only old messages have been passed.
    invariant cursor.passed == chain.lost.messages
      or is_old(cursor.passed, chain.accepted[cursor.passed - 1].arrival)
    invariant @has_cursor(chain, cursor)
    decreases chain.sent.messages - cursor.passed

    proof message_reads_back(self, chain, cursor.passed)
    header = @header_at(cursor.place)
    if not is_old(cursor.passed + 1, header.arrival) { break }
    cursor = @skip(cursor, header.text_size)
  }

  cursor
}

// Returns a cursor that's past the last chunk before the tail that ends in an old message, if
// there's one. It searches back from the tail, and takes each shortcut that stops short of that.
fn Pool.past_old_chunks(self, chain: Chain, is_old: fn(Size, Size) -> Bool) -> Cursor? {
  proved require @holds(chain) and chain.chunk_count > 0
  claim if result is some(cursor) {
    @has_cursor(chain, cursor)
      and cursor.passed > 0
      and is_old(cursor.passed, chain.accepted[cursor.passed - 1].arrival)
  }

  // A read of the whole history needn't search it.
  oldest = @links[chain.oldest.chunk]
  if not is_old(oldest.last_number, oldest.last_arrival) { return none }

  var chunk = chain.tail, earlier_chunks = chain.chunk_count - 1
  while earlier_chunks > 0 {
    spec i = chain.first() + earlier_chunks

    invariant 0 <= earlier_chunks < chain.chunk_count and chunk == chain.pieces[i].chunk
    decreases earlier_chunks

    proof link_matches_piece(self, chain, i)
    proof link_matches_piece(self, chain, i - 1)
    proof what_a_link_skips(self, chain, i - 1)
    Link { previous, shortcut, .. } = @links[chunk]
    near = @links[previous]
    if is_old(near.last_number, near.last_arrival) {
      place = @advance(Place { chunk, offset: 0 }, near.overhang)
      return Cursor { place, passed: near.last_number }
    }

    far = @links[shortcut.chunk]
    if shortcut.length <= earlier_chunks and not is_old(far.last_number, far.last_arrival) {
      chunk = shortcut.chunk
      earlier_chunks -= shortcut.length
    } else {
      chunk = previous
      earlier_chunks -= 1
    }
  }

  none
}

inline fn load_header(header: [u8]) -> Header {
  require header.size == header_size
  proved require header_in(header) is not none
  claim header_in(header) == result

  time = Moment.checked_from_micros(Int.wrap(header.load_le64(12))) else never
  word = header.load_le64(4)
  Header {
    text_size: header.load_le32(0),
    arrival: Size(word / 2),
    time,
    follows_refusal: word % 2 == 1,
  }
}

inline fn store_header(edit bytes: [u8], header: Header) {
  require bytes.size == header_size
  proved require header.text_size <= max_text_size
  claim bytes == bytes_of(header)

  // An arrival number has bits to spare, so the mark takes no space from anyone's history.
  mark = if header.follows_refusal { 1 } else { 0 }
  bytes.store_le32(0, u32(header.text_size))
  bytes.store_le64(4, u64(2 * header.arrival + mark))
  bytes.store_le64(12, u64.wrap(header.time.micros()))
}

fn Pool.read(self, start: Place, edit out: [u8]) {
  proved require @has_place(start)
  claim out == @bytes_at(start, out.size)

  var done = min(out.size, @chunk_size - start.offset), chunk = start.chunk
  proof bytes_in_one_chunk(self, start, done)
  first = @position_of(start)
  out[..done].copy_from(@bytes[first..first + done])
  while done < out.size {
    invariant 0 <= done <= out.size
      and chunk < @links.size
      and out[..done] == @bytes_at(start, done)
    invariant done == out.size
      or @place_after(start, done) == Place { chunk: @links[chunk].next, offset: 0 }
    decreases out.size - done

    chunk = @links[chunk].next
    size = min(out.size - done, @chunk_size)
    proof bytes_join(self, start, done, size)
    proof steps_add_up(self, start, done, size)
    at = Int(chunk) * @chunk_size
    out[done..done + size].copy_from(@bytes[at..at + size])
    done += size
  }
}

fn Pool.advance(self, place: Place, distance: Size) -> Place {
  proved require @has_place(place)
  claim result == @place_after(place, distance)

  var chunk = place.chunk, offset = distance + place.offset
  while offset >= @chunk_size {
    decreases offset

    offset -= @chunk_size
    chunk = @links[chunk].next
  }

  Place { chunk, offset: u32(offset) }
}

fn Pool.position_of(self, place: Place) -> Int { Int(place.chunk) * @chunk_size + place.offset }

fn Pool.write(edit self, edit chain: Chain, bytes: [u8]) {
  proved require @can_write(chain, bytes.size)
  claim has_written(old self, old chain, self, chain, bytes)

  var done = 0
  while done < bytes.size {
    invariant 0 <= done <= bytes.size
      and has_written(old self, old chain, self, chain, bytes[..done])
    decreases bytes.size - done

    if chain.room == 0 { @grow(edit chain) }
    size = min(bytes.size - done, Int(chain.room))
    @put(edit chain, bytes[done..done + size])
    done += size
  }
}

// Writes bytes that fit in the tail.
inline fn Pool.put(edit self, edit chain: Chain, bytes: [u8]) {
  proved require @stores(chain) and chain.chunk_count > 0 and bytes.size <= chain.room
  claim has_put(old self, old chain, self, chain, bytes)

  at = @position_of(@end_of(chain))
  @bytes[at..at + bytes.size].copy_from(bytes)
  chain.room -= u32(bytes.size)
  chain.stream = proof_only(chain.stream + bytes)
  proof putting_keeps_bytes(old self, old chain, self, chain, bytes)
}

// Writes a header, and as much of its text as belongs in the same chunk.
inline fn Pool.store(edit self, edit chain: Chain, header: Header, text: [u8]) {
  proved require @stores(chain) and chain.chunk_count > 0
  proved require header_size + text.size <= chain.room and header.text_size <= max_text_size
  claim has_put(old self, old chain, self, chain, bytes_of(header) + text)

  at = @position_of(@end_of(chain))
  edit stored = @bytes[at..at + header_size + text.size]
  store_header(edit stored[..header_size], header)
  stored[header_size..].copy_from(text)
  chain.room -= u32(header_size + text.size)
  chain.stream = proof_only(chain.stream + (bytes_of(header) + text))
  proof putting_keeps_bytes(old self, old chain, self, chain, bytes_of(header) + text)
}

fn Pool.end_of(self, chain: Chain) -> Place {
  proved require chain.room <= @chunk_size

  Place { chunk: chain.tail, offset: u32(@chunk_size - chain.room) }
}

// Moves a free chunk to the end of the chain.
inline fn Pool.grow(edit self, edit chain: Chain) {
  proved require @stores(chain) and chain.room == 0 and @free_count > 0
  claim @stores(chain) and leaves_others(old self, self, chain.id)
  claim @free_count == old @free_count - 1 and chain.has_grown(old chain, @chunk_size)
  claim never panics

  proof counts_are_small(self, chain)
  chunk = @take_free_chunk()
  prove chain.chunk_count == 0 or @is_linked(chain, chain.pieces.size - 1)

  // If the newest message doesn't fill this chunk, the one that does will take its place here.
  @links[chunk] = Link {
    previous: chain.tail,
    next: chunk,
    shortcut: @next_shortcut(chain),
    last_number: chain.sent.messages,
    last_arrival: chain.sent.last_arrival,
    last_time: chain.sent.last_time,
    overhang: max(@links[chain.tail].overhang - @chunk_size, 0),
  }

  if chain.chunk_count == 0 {
    chain.oldest = Place { chunk, offset: 0 }
  } else {
    @links[chain.tail].next = chunk
  }

  chain.tail = chunk
  chain.room = u32(@chunk_size)
  chain.chunk_count += 1
  @uses = proof_only(@uses.with_item_at(chunk, Use { owner: chain.id, index: chain.pieces.size }))
  chain.pieces = proof_only(chain.pieces + [chain.new_piece(chunk, @links[chunk].overhang)])
}

// Returns the shortcut for the chunk that comes after the tail. It spans the tail's shortcut and
// the one that follows that, if they're equally long. So the lengths go 1, 1, 3, 1, 1, 3, 7, as in
// Myers's random-access stack, and any chunk is a logarithmic number of steps from the tail.
inline fn Pool.next_shortcut(self, chain: Chain) -> Shortcut {
  proved require @stores(chain)
  claim result.chunk < @links.size and chain.has_shortcut(chain.pieces.size, result)

  first = @links[chain.tail].shortcut
  second = @links[first.chunk].shortcut

  // A branch would be hard to predict, and adding would be up to a tenth slower.
  spans_both = Int((first.length < chain.chunk_count) & (first.length == second.length))
  Shortcut {
    chunk: [chain.tail, second.chunk][spans_both],
    length: u32([1, 1 + 2 * Int(first.length)][spans_both]),
  }
}

inline fn Pool.take_free_chunk(edit self) -> u32 {
  require @free_count > 0
  claim result < @links.size and @uses[result] == Use.taken() and (old @uses)[result].owner < 0
  claim identical(self, Pool {
    ..old self,
    first_free: @first_free,
    spares: @spares,
    next_spare: @next_spare,
    free_count: old @free_count - 1,
    uses: @uses,
    free: @free,
  })

  claim every chunk, use in old @uses { use.owner < 0 or @uses[chunk] == use }

  chunk = @first_free
  @first_free = @links[chunk].next
  @free_count -= 1
  @free = proof_only(@free[..@free_count])
  @uses = proof_only(@uses.with_item_at(chunk, Use.taken()))
  if @chunk_size > max_spare_size { return chunk }

  at = Int(chunk) * @chunk_size
  for offset in 0..fetched_bytes by cache_line {
    if offset < @chunk_size { @bytes.prefetch(at + offset) }
  }

  turn = @next_spare % spare_count
  @next_spare = turn + 1
  @uses =
    proof_only(@uses.with_item_at(chunk, Use.spare(turn)).with_item_at(@spares[turn], Use.taken()))
  replace(edit @spares[turn], chunk)
}
