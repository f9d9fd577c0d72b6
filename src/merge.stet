// Takes turns among many machines' histories, in the order of arrival.
//
// Each turn reads a different part of the pool, which has long left the cache. So the readers whose
// turns are next stand in a short line, while their messages are fetched.
import ./chains { Cursor, Place, Pool }
import ./shares { MachineId }
import ./tournament { Tournament }

const line_size = 16

// The arrival of a reader that has no entries left.
const finished = Int.max_value()

// A place in one machine's history. If it owes a Loss, the cursor is at the oldest message.
pub data Reader {
  machine: MachineId,
  cursor: Cursor,

  // The number of the machine's newest message.
  newest: Size,
  owes_loss: Bool = false,

  // These describe its next entry.
  arrival: Int = finished,
  text_size: u32 = 0,
}

// Makes the message at the cursor the reader's next entry.
pub inline fn Reader.look_ahead(edit self, pool: Pool) {
  if @cursor.passed == @newest {
    @arrival = finished
    return
  }

  header = pool.header_at(@cursor.place)
  @arrival = header.arrival
  @text_size = u32(header.text_size)
}

pub fn Reader.is_finished(self) -> Bool { @arrival == finished }

fn Reader.nobody() -> Reader {
  Reader { machine: MachineId(0), cursor: Cursor { place: Place.first(), passed: 0 }, newest: 0 }
}

// `line` is a ring that's in order from `head`, and all in it come before all in `waiting`.
pub type Merge { line: List<Reader>, head: u8, waiting: List<Reader>, order: Tournament }

// Returns none if there are no readers.
pub fn Merge.of(take readers: List<Reader>) -> Merge? {
  if readers.is_empty() { return none }

  order = Tournament.of(readers.map(reader => reader.arrival))
  line = List.filled(line_size, Reader.nobody())
  var merge = Merge { line, head: 0, waiting: readers, order }
  for i in 0..min(line_size, merge.waiting.size) { merge.line[i] = merge.exchange(Reader.nobody()) }
  merge
}

// The reader whose turn it is. If that one's finished, so are all the others.
pub fn Merge.first(self) -> read Reader { @in_line(0) }

// Ends the first reader's turn.
pub inline fn Merge.advance(edit self, pool: Pool) {
  var reader = copy @first()
  if reader.owes_loss {
    reader.owes_loss = false
  } else {
    reader.cursor = pool.skip(reader.cursor, reader.text_size)
  }

  reader.look_ahead(pool)
  if reader.arrival <= @order.lowest().key {
    pool.prefetch_next_chunk(reader.cursor.place)
    @cut_in(reader)
    return
  }

  // The back of the line is where its front was.
  joining = @exchange(reader)
  @in_line(0) = joining
  @head +%= 1

  // A message's link has to come first, since it says where the rest of the message is.
  pool.prefetch_link(joining.cursor.place)
  halfway = @in_line(line_size / 2)
  pool.prefetch_message(halfway.cursor.place, halfway.text_size)
}

fn Merge.in_line(self, position: Size) -> edit Reader {
  @line[(position + @head) & (line_size - 1)]
}

// Replaces the first reader with one that comes before all who are waiting.
inline fn Merge.cut_in(edit self, reader: Reader) {
  var position = 0
  while position < line_size - 1 {
    behind = @in_line(position + 1)
    if reader.arrival <= behind.arrival { break }
    @in_line(position) = behind
    position += 1
  }

  @in_line(position) = reader
}

// Leaves a reader to wait, in the slot of the one that's next, and returns that one.
inline fn Merge.exchange(edit self, reader: Reader) -> Reader {
  next = replace(edit @waiting[@order.lowest().slot], reader)
  @order.replace_lowest(reader.arrival)
  @waiting.prefetch(@order.lowest().slot)
  next
}
