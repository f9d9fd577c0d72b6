// How messages are read from a chain, one after another.
part of chains

// A place between two messages of a chain, and the number of messages before it. After the newest,
// only `passed` means anything.
pub data Cursor { place: Place, passed: Size }

// The cursor is at a message that's left, or after the newest.
pub spec fn Pool.has_cursor(self, chain: Chain, cursor: Cursor) -> Bool {
  chain.lost.messages <= cursor.passed <= chain.accepted.size
    and @has_place(cursor.place)
    and (cursor.passed == chain.accepted.size or chain.places().get(cursor.passed) == cursor.place)
}

pub fn Chain.start(self) -> Cursor { Cursor { place: @oldest, passed: @lost.messages } }

pub fn Chain.is_at_end(self, cursor: Cursor) -> Bool { cursor.passed == @sent.messages }

// Moves a cursor past its next message, whose text has this size.
pub fn Pool.skip(self, cursor: Cursor, text_size: Size) -> Cursor {
  proved require @has_place(cursor.place) and text_size <= max_text_size
  proved require Size.of(cursor.passed + 1) is not none
  claim result.passed == cursor.passed + 1
  claim result.place == @place_after(cursor.place, header_size + text_size)

  Cursor { place: @advance(cursor.place, header_size + text_size), passed: cursor.passed + 1 }
}

pub inline fn Pool.header_at(self, place: Place) -> Header {
  proved require @has_place(place) and @stored_header(place) is not none
  claim @stored_header(place) == result

  if Int(place.offset) + header_size <= @chunk_size {
    proof bytes_in_one_chunk(self, place, header_size)
    at = @position_of(place)
    return load_header(@bytes[at..at + header_size])
  }

  var header = [u8(0); header_size]
  @read(place, edit header)
  load_header(header)
}

// Returns the text of the message that starts at this place.
pub inline fn Pool.text_at(self, place: Place, size: Size) -> List<u8> {
  proved require @has_place(place)
  claim result == @stored_text(place, size)

  proof text_in_two_chunks(self, place, size)
  at = @position_of(place) + header_size
  cut = @chunk_size - place.offset - header_size
  if size <= cut { return copy @bytes[at..at + size] }
  if cut < 0 or size - cut > @chunk_size { return @text_in_pieces(place, size) }

  // Usually it's cut only once.
  rest = Int(@links[place.chunk].next) * @chunk_size
  var text = List<u8>()
  text.reserve_exact(size)
  text.extend(@bytes[at..at + cut])
  text.extend(@bytes[rest..rest + size - cut])
  text
}

fn Pool.text_in_pieces(self, place: Place, size: Size) -> List<u8> {
  proved require @has_place(place)
  claim result == @stored_text(place, size)

  var text = List.filled(size, u8(0))
  @read(@advance(place, header_size), edit text)
  text
}

fn Pool.read(self, start: Place, edit out: [u8]) {
  proved require @has_place(start)
  claim out == @bytes_at(start, out.size)

  var done = min(out.size, @chunk_size - start.offset), chunk = start.chunk
  proof bytes_in_one_chunk(self, start, done)
  first = @position_of(start)
  out[..done].copy_from(@bytes[first..first + done])
  while done < out.size {
    invariant 0 <= done <= out.size
      and chunk < @links.size
      and out[..done] == @bytes_at(start, done)
    invariant done == out.size
      or @place_after(start, done) == Place { chunk: @links[chunk].next, offset: 0 }
    decreases out.size - done

    chunk = @links[chunk].next
    size = min(out.size - done, @chunk_size)
    proof bytes_join(self, start, done, size)
    proof steps_add_up(self, start, done, size)
    at = Int(chunk) * @chunk_size
    out[done..done + size].copy_from(@bytes[at..at + size])
    done += size
  }
}

fn Pool.advance(self, place: Place, distance: Size) -> Place {
  proved require @has_place(place)
  claim result == @place_after(place, distance)

  var chunk = place.chunk, offset = distance + place.offset
  while offset >= @chunk_size {
    decreases offset

    offset -= @chunk_size
    chunk = @links[chunk].next
  }

  Place { chunk, offset: u32(offset) }
}
