// The pool of chunks, and the chains that senders build from it. Nothing here decides who gets a
// chunk.
//
// A chain is a stream of messages with no padding, so a header or a text may cross into the next
// chunk. Each message is stored as:
//
//   4 bytes   the size of its text
//   8 bytes   its arrival number
//   8 bytes   its time, in microseconds
//   the rest  its text

pub const header_size = 20
pub const max_text_size = (1 << 32) - 1

// These limits keep links and offsets within 32 bits, and any sender's demand within a Score.
pub type ChunkCount = Int where 1 <= it < 1 << 30
pub type ChunkSize = Int where 1 <= it < 1 << 30

// Sums up a chain's messages, from its very first to some later one.
pub data Tally {
  messages: Size = 0,
  bytes: Size = 0,
  last_arrival: Size = 0,
  last_time: Moment = Moment.epoch(),
}

fn Tally.count(edit self, arrival: Size, time: Moment, text_size: Size) {
  @messages += 1
  @bytes += text_size
  @last_arrival = arrival
  @last_time = time
}

// `through` is the chain's tally up to the last message that starts in this chunk, so dropping or
// skipping a chunk never reads its bytes. It isn't kept up to date while the chunk is the tail.
type Chunk { next: u32, through: Tally }

// A place between two messages of a chain. After the newest, only `passed` means anything.
pub type Cursor { chunk: u32, offset: u32, pub readonly passed: Tally }

pub type Chain {
  tail: u32 = 0,

  // The bytes that are unused at the end of the tail. It's 0 if the chain has no chunks.
  room: u32 = 0,
  pub readonly sent: Tally = Tally {},
  pub readonly chunk_count: Size = 0,

  // This is just before the oldest message that's left, so all that it has passed is lost.
  pub readonly oldest: Cursor = Cursor { chunk: 0, offset: 0, passed: Tally {} },
}

pub type Pool {
  bytes: List<u8>,
  chunks: List<Chunk>,
  first_free: u32,
  pub readonly free_count: Size,
  pub readonly chunk_size: ChunkSize,
}

pub fn Chain.new() -> Chain { Chain {} }

pub fn Chain.is_at_end(self, cursor: Cursor) -> Bool { cursor.passed.messages == @sent.messages }

pub fn Pool.new(chunk_count: ChunkCount, chunk_size: ChunkSize) -> Pool {
  Pool {
    bytes: List.filled(chunk_count * chunk_size, u8(0)),
    chunks: List.filled_by(chunk_count, i => Chunk { next: u32(i + 1), through: Tally {} }),
    first_free: 0,
    free_count: chunk_count,
    chunk_size,
  }
}

// Returns how many more chunks the chain needs for a message of this size.
pub fn Pool.chunks_needed(self, chain: Chain, text_size: Size) -> Size {
  missing = header_size + text_size - chain.room
  if missing <= 0 { 0 } else if missing <= @chunk_size { 1 } else { missing.ceil_div(@chunk_size) }
}

// Appends a message if it leaves room in the chain's last chunk, as most do, and says whether it
// did.
pub inline fn Pool.append_in_tail(
  edit self,
  edit chain: Chain,
  arrival: Size,
  time: Moment,
  text: [u8],
) -> Bool {
  stored_size = header_size + text.size
  if stored_size >= chain.room { return false }

  chain.sent.count(arrival, time, text.size)
  at = @write_position(chain)
  store_header(edit @bytes[at..at + header_size], text.size, arrival, time)
  @bytes[at + header_size..at + stored_size].copy_from(text)
  chain.room -= u32(stored_size)
  true
}

// Appends any message, and takes the free chunks that it needs.
pub fn Pool.append(edit self, edit chain: Chain, arrival: Size, time: Moment, text: [u8]) {
  require text.size <= max_text_size, @chunks_needed(chain, text.size) <= @free_count

  if chain.room == 0 { @grow(edit chain) }
  if @append_in_tail(edit chain, arrival, time, text) { return }

  // This message reaches the end of the tail, so it's the last to start there.
  chain.sent.count(arrival, time, text.size)
  @chunks[chain.tail].through = chain.sent
  var header = [u8(0); header_size]
  store_header(edit header, text.size, arrival, time)
  @write(edit chain, header)
  @write(edit chain, text)
}

// Drops the messages that start in the chain's oldest chunk, and frees each chunk that no other
// message uses. That's always at least one.
pub fn Pool.drop_oldest(edit self, edit chain: Chain) {
  require chain.chunk_count > 0

  var chunk = chain.oldest.chunk
  chain.oldest = @skip_chunk(chain, chain.oldest)
  is_emptied = chain.is_at_end(chain.oldest)
  if is_emptied { chain.room = 0 }

  // Whoever pays once is likely to pay again soon, and its oldest chunk has long left the cache.
  @chunks.prefetch(chain.oldest.chunk)
  @bytes.prefetch(Int(chain.oldest.chunk) * @chunk_size)

  while chain.chunk_count > 0 and (is_emptied or chunk != chain.oldest.chunk) {
    decreases chain.chunk_count

    next = replace(edit @chunks[chunk].next, @first_free)
    @first_free = chunk
    @free_count += 1
    chain.chunk_count -= 1
    chunk = next
  }
}

// Returns the text of the next message, and moves past it. Its number, arrival and time are then
// the last in `cursor.passed`. The cursor can't be at the end.
pub fn Pool.read_next(self, edit cursor: Cursor) -> List<u8> {
  var text = List.filled(@read_header(edit cursor), u8(0))
  @read(edit cursor, edit text)
  text
}

// Returns the arrival number of the next message. The cursor can't be at the end.
pub fn Pool.next_arrival(self, cursor: Cursor) -> Size {
  var ahead = copy cursor
  _ = @read_header(edit ahead)
  ahead.passed.last_arrival
}

// Returns a cursor that's past the chain's old messages. `is_old` is given the tally up to a
// message, and has to be false for every message after the first that isn't old.
pub fn Pool.seek(self, chain: Chain, is_old: fn(Tally) -> Bool) -> Cursor {
  // A reader that's following the log finds that most chains have nothing new.
  if is_old(chain.sent) { return Cursor { ..chain.oldest, passed: chain.sent } }

  var cursor = chain.oldest
  while not chain.is_at_end(cursor) {
    skipped = @skip_chunk(chain, cursor)
    if not is_old(skipped.passed) { break }
    cursor = skipped
  }

  while not chain.is_at_end(cursor) {
    var skipped = cursor
    text_size = @read_header(edit skipped)
    if not is_old(skipped.passed) { break }
    @advance(edit skipped, text_size)
    cursor = skipped
  }

  cursor
}

// Returns a cursor that's past every message that starts in this cursor's chunk.
fn Pool.skip_chunk(self, chain: Chain, cursor: Cursor) -> Cursor {
  if cursor.chunk == chain.tail { return Cursor { ..cursor, passed: chain.sent } }

  through = @chunks[cursor.chunk].through
  headers = (through.messages - cursor.passed.messages) * header_size
  var skipped = Cursor { ..cursor, passed: through }
  @advance(edit skipped, headers + through.bytes - cursor.passed.bytes)
  skipped
}

// Counts the next message as passed, moves to its text, and returns the size of that.
fn Pool.read_header(self, edit cursor: Cursor) -> Size {
  var header = [u8(0); header_size]
  @read(edit cursor, edit header)
  text_size = header.load_le32(0)
  time =
    Moment.checked_from_micros(Int.wrap(header.load_le64(12))) else panic("a header has a time")
  cursor.passed.count(Size(header.load_le64(4)), time, text_size)
  text_size
}

fn store_header(edit header: [u8], text_size: Size, arrival: Size, time: Moment) {
  require header.size == header_size

  header.store_le32(0, u32(text_size))
  header.store_le64(4, u64(arrival))
  header.store_le64(12, u64.wrap(time.micros()))
}

fn Pool.read(self, edit cursor: Cursor, edit out: [u8]) {
  var done = 0
  while done < out.size {
    size = min(out.size - done, @chunk_size - cursor.offset)
    at = Int(cursor.chunk) * @chunk_size + cursor.offset
    out[done..done + size].copy_from(@bytes[at..at + size])
    @advance(edit cursor, size)
    done += size
  }
}

fn Pool.advance(self, edit cursor: Cursor, distance: Size) {
  var offset = distance + cursor.offset
  while offset >= @chunk_size {
    decreases offset

    offset -= @chunk_size
    cursor.chunk = @chunks[cursor.chunk].next
  }

  cursor.offset = u32(offset)
}

fn Pool.write(edit self, edit chain: Chain, bytes: [u8]) {
  var done = 0
  while done < bytes.size {
    if chain.room == 0 { @grow(edit chain) }
    size = min(bytes.size - done, Int(chain.room))
    at = @write_position(chain)
    @bytes[at..at + size].copy_from(bytes[done..done + size])
    chain.room -= u32(size)
    done += size
  }
}

fn Pool.write_position(self, chain: Chain) -> Int {
  (Int(chain.tail) + 1) * @chunk_size - chain.room
}

// Moves a free chunk to the end of the chain.
fn Pool.grow(edit self, edit chain: Chain) {
  require @free_count > 0

  chunk = @first_free
  @first_free = @chunks[chunk].next
  @free_count -= 1
  if chain.chunk_count == 0 {
    chain.oldest = Cursor { ..chain.oldest, chunk, offset: 0 }
  } else {
    @chunks[chain.tail].next = chunk
  }

  chain.tail = chunk
  chain.room = u32(@chunk_size)
  chain.chunk_count += 1
}
