// Takes turns among many machines' histories, in the order of arrival.
//
// Each turn reads a different part of the pool, which has long left the cache. So the readers whose
// turns are next stand in a short line, while their messages are fetched.
import ./chains { Chain, Cursor, Place, Pool }
import ./shares { MachineId }
import ./tournament { Tournament }

const line_size = 16

// The arrival of a reader that has no entries left.
const finished = Int.max_value()

// A place in one machine's history. If it owes a Loss, the cursor is at the oldest message.
pub data Reader {
  machine: MachineId,
  cursor: Cursor,

  // The number of the machine's newest message.
  newest: Size,
  owes_loss: Bool = false,

  // These describe its next entry.
  arrival: Int = finished,
  text_size: u32 = 0,
}

// The number of the message that its next entry is, or is the loss of.
pub spec fn Reader.number(self) -> Int {
  @cursor.passed + if @owes_loss { 0 } else { 1 }
}

// All that the reader knows is true of this chain.
pub spec fn Reader.follows(self, pool: Pool, chain: Chain) -> Bool {
  pool.has_cursor(chain, @cursor)
    and @newest == chain.accepted.size
    and (not @owes_loss or 0 < @cursor.passed == chain.lost.messages)
    and match chain.accepted.get(@number() - 1) {
      some(next) => @arrival == next.arrival and (@owes_loss or @text_size == next.text.size)
      none => @arrival == finished
    }
}

// Makes the message at the cursor the reader's next entry.
pub inline fn Reader.look_ahead(edit self, pool: Pool, chain: ProofOnly<Chain>) {
  proved require pool.holds(chain) and pool.has_cursor(chain, @cursor)
  proved require @newest == chain.accepted.size and not @owes_loss
  claim @follows(pool, chain) and @machine == old @machine and @number() == (old self).number()

  if @cursor.passed == @newest {
    @arrival = finished
    return
  }

  proof chains.message_reads_back(pool, chain, @cursor.passed)
  header = pool.header_at(@cursor.place)
  @arrival = header.arrival
  @text_size = u32(header.text_size)
}

// Moves past the next entry.
pub inline fn Reader.step(edit self, pool: Pool, chain: ProofOnly<Chain>) {
  proved require pool.holds(chain) and @follows(pool, chain) and not @is_finished()
  claim @follows(pool, chain) and @machine == old @machine and @number() == (old self).number() + 1

  if @owes_loss {
    @owes_loss = false
  } else {
    proof chains.message_reads_back(pool, chain, @cursor.passed)
    @cursor = pool.skip(@cursor, @text_size)
  }

  @look_ahead(pool, chain)
}

pub fn Reader.is_finished(self) -> Bool { @arrival == finished }

fn Reader.nobody() -> Reader {
  Reader {
    machine: shares.unused_id(),
    cursor: Cursor { place: Place.first(), passed: 0 },
    newest: 0,
  }
}

// For proofs, `readers` lists them all in an order that doesn't change.
pub type Merge { line: Line, waiting: Waiting, pub readonly readers: ProofOnly<List<Reader>> }
  claim is_permutation(@line.in_order() + @waiting.readers, @readers)
  claim is_in_order(@line.in_order()) and all_come_before(@line.in_order(), @waiting.readers)

spec fn is_in_order(readers: [Reader]) -> Bool {
  every later in 0..readers.size {
    every i in 0..later { readers[i].arrival <= readers[later].arrival }
  }
}

spec fn all_come_before(first: [Reader], rest: [Reader]) -> Bool {
  every reader in first {
    every later in rest { reader.arrival <= later.arrival }
  }
}

// Returns none if there are no readers. Otherwise it adds some that are finished, to fill the line.
pub fn Merge.of(take readers: List<Reader>) -> Merge? {
  claim (result is none) == readers.is_empty()
  claim if result is some(merge) {
    readers.is_prefix_of(merge.readers) and every i in readers.size..merge.readers.size {
      merge.readers[i].is_finished() and merge.readers[i].cursor.place == Place.first()
    }
  }

  if readers.is_empty() { return none }

  spec all = readers + List.filled(line_size, Reader.nobody())
  order = Tournament.of(readers.map(reader => reader.arrival))
  var waiting = Waiting { readers, order }, line = List.filled(line_size, Reader.nobody())
  prove is_permutation(line + waiting.readers, all)
  for i in 0..line_size {
    invariant line.size == line_size and is_permutation(line + waiting.readers, all)
    invariant every later in i..line_size { line[later] == Reader.nobody() }
    invariant is_in_order(line) and all_come_before(line[..i], waiting.readers)

    if waiting.next_arrival() == finished { break }
    line[i] = waiting.exchange(Reader.nobody())
  }

  Merge { line: Line { readers: line, head: 0 }, waiting, readers: proof_only(all) }
}

// The reader whose turn it is. If that one's finished, so are all the others.
pub fn Merge.first(self) -> read Reader {
  claim @readers.has(result) and every reader in @readers { result.arrival <= reader.arrival }

  @line.at(0)
}

// The position of the first reader in `readers`.
pub spec fn Merge.turn(self) -> Int {
  claim 0 <= result < @readers.size and @readers[result] == @first()

  @readers.find(@first()) else 0
}

// Ends the first reader's turn, and puts this one in its place.
pub inline fn Merge.replace_first(edit self, reader: Reader, pool: Pool) {
  proved require pool.has_place(reader.cursor.place)
  proved require every other in @readers { pool.has_place(other.cursor.place) }
  claim @readers == (old @readers).with_item_at((old self).turn(), reader)

  spec readers = @readers.with_item_at(@turn(), reader)
  spec (line, waiting) = (@line.in_order(), @waiting.readers)
  prove line[0] == @first() and is_permutation(line[1..] + [reader] + waiting, readers)
  if reader.arrival <= @waiting.next_arrival() {
    pool.prefetch_next_chunk(reader.cursor.place)
    @line.cut_in(reader)
  } else {
    joining = @waiting.exchange(reader)
    @line.rotate(joining)

    // A message's link has to come first, since it says where the rest of the message is.
    pool.prefetch_link(joining.cursor.place)
    halfway = @line.at(line_size / 2)
    prove halfway == line[line_size / 2 + 1] and (old @readers).has(halfway)
    pool.prefetch_message(halfway.cursor.place, halfway.text_size)
  }

  @readers = proof_only(readers)
}

// A ring that starts at `head`.
type Line { readers: List<Reader>, head: u8 }
  claim @readers.size == line_size

spec fn Line.in_order(self) -> [Reader] {
  opaque

  claim result.size == line_size
  claim every position in 0..line_size {
    result[position] == @readers[(position + @head) % line_size]
  }

  @readers[@head % line_size..] + @readers[..@head % line_size]
}

type Position = Int where 0 <= it < line_size

fn Line.at(self, position: Position) -> read Reader {
  claim result == @in_order()[position]

  @readers[(position + @head) & (line_size - 1)]
}

inline fn Line.set(edit self, position: Position, reader: Reader) {
  claim @in_order() == (old self).in_order().with_item_at(position, reader)

  @readers[(position + @head) & (line_size - 1)] = reader
}

// Drops the first reader, and adds one at the back, which is where the front was.
inline fn Line.rotate(edit self, reader: Reader) {
  claim @in_order() == (old self).in_order()[1..] + [reader]

  @set(0, reader)
  @head +%= 1
}

// Drops the first reader, and adds one where it belongs.
inline fn Line.cut_in(edit self, reader: Reader) {
  spec rest = (old self).in_order()[1..]

  proved require is_in_order(@in_order())
  claim is_in_order(@in_order()) and is_permutation(@in_order(), rest + [reader])

  var position = 0
  while position < line_size - 1 {
    invariant 0 <= position < line_size
    invariant every i in 0..position {
      @in_order()[i] == rest[i] and rest[i].arrival < reader.arrival
    }

    invariant every i in position + 1..line_size { @in_order()[i] == rest[i - 1] }

    behind = @at(position + 1)
    if reader.arrival <= behind.arrival { break }
    @set(position, behind)
    position += 1
  }

  @set(position, reader)
  prove @in_order() == rest[..position] + [reader] + rest[position..]
}

// The readers that aren't in the line yet.
type Waiting { readers: List<Reader>, order: Tournament }
  claim @order.keys == @readers.map(reader => reader.arrival)

fn Waiting.next_arrival(self) -> Int { @order.lowest().key }

// Leaves a reader to wait, in the slot of the one that's next, and returns that one.
inline fn Waiting.exchange(edit self, reader: Reader) -> Reader {
  claim is_permutation(@readers + [result], old @readers + [reader])
  claim (old @readers).has(result) and result.arrival == (old self).next_arrival()
  claim every other in @readers { other == reader or (old @readers).has(other) }

  next = replace(edit @readers[@order.lowest().slot], reader)
  @order.replace_lowest(reader.arrival)
  @readers.prefetch(@order.lowest().slot)
  next
}
