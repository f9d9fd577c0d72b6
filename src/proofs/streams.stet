// Why a chain's chunks hold its stream of bytes, and why no other chain disturbs them. Nothing here
// knows where one message ends and the next begins.
part of chains

// A chunk is piece number `index` of the chain whose id is `owner`, unless that's negative.
spec data Use { owner: Int, index: Int }

spec fn Use.free(index: Int) -> Use { Use { owner: -1, index } }
spec fn Use.spare(index: Int) -> Use { Use { owner: -2, index } }
spec fn Use.taken() -> Use { Use { owner: -3, index: 0 } }

// A chunk that a chain was given, for the part of its stream from `start` on. The other fields are
// a copy of its link's.
spec data Piece {
  chunk: u32,
  start: Int,
  last_number: Size,
  last_arrival: Size,
  last_time: Moment,
  overhang: Int,
}

// The pieces before this one have been given back.
spec fn Chain.first(self) -> Int { @pieces.size - @chunk_count }

spec fn Chain.new_piece(self, chunk: u32, overhang: Int) -> Piece {
  Piece {
    chunk,
    start: @stream.size,
    last_number: @sent.messages,
    last_arrival: @sent.last_arrival,
    last_time: @sent.last_time,
    overhang,
  }
}

spec fn Pool.stores(self, chain: Chain) -> Bool {
  chain.is_spaced(@chunk_size)
    and chain.tail < @links.size
    and @has_place(chain.oldest)
    and (every i in chain.first()..chain.pieces.size { @is_linked(chain, i) })
    and every i in chain.first()..chain.pieces.size {
      piece = chain.pieces[i]
      is_copy(page(@bytes, @chunk_size, piece.chunk), chain.stream, piece.start)
    }
}

// Each piece starts where the one before it ends, and the stream ends in the tail.
spec fn Chain.is_spaced(self, size: Int) -> Bool {
  last = @pieces.size - 1
  @first() >= 0
    and @room <= size
    and (@chunk_count == 0
      or (@tail == @pieces[last].chunk and @pieces[last].start + size == @stream.size + @room))
    and (every i in @first()..@pieces.size { 0 <= @pieces[i].start <= @stream.size })
    and (every i in @first()..last { @pieces[i + 1].start == @pieces[i].start + size })
    and every later in @first()..@pieces.size {
      every i in @first()..later { @pieces[i].start + size <= @pieces[later].start }
    }
}

spec fn Pool.is_linked(self, chain: Chain, i: Int) -> Bool {
  piece = chain.pieces.get(i) else return false
  link = @links.get(piece.chunk) else return false
  @uses.get(piece.chunk) == Use { owner: chain.id, index: i }
    and (i == chain.pieces.size - 1 or link.next == chain.pieces[i + 1].chunk)
    and (i <= max(chain.first(), 0) or link.previous == chain.pieces[i - 1].chunk)
    and chain.has_shortcut(i, link.shortcut)
    and link.last_number == piece.last_number
    and link.last_arrival == piece.last_arrival
    and link.last_time == piece.last_time
    and link.overhang == piece.overhang
}

// From this piece, the shortcut leads where it says, unless that one has been given back.
spec fn Chain.has_shortcut(self, i: Int, shortcut: Shortcut) -> Bool {
  target = i - shortcut.length
  target < @first() or @pieces.get(target)?.chunk == shortcut.chunk
}

// A chunk's bytes.
spec fn page(bytes: [u8], size: Int, chunk: Int) -> [u8] {
  opaque

  start = chunk * size
  if 0 <= start <= start + size <= bytes.size { bytes[start..start + size] } else { [] }
}

// These bytes are the stream's from `start` on, for as far as the stream goes.
spec fn is_copy(bytes: [u8], stream: [u8], start: Int) -> Bool {
  opaque

  start >= 0
    and every k in 0..min(bytes.size, stream.size - start) { bytes[k] == stream[start + k] }
}

// The chunks of every other chain are as they were.
pub spec fn leaves_others(before: Pool, pool: Pool, id: Int) -> Bool {
  pool.chunk_size == before.chunk_size
    and pool.links.size == before.links.size
    and every chunk, use in before.uses {
      if use.owner >= 0 and use.owner != id {
        pool.uses[chunk] == use
          and pool.links[chunk] == before.links[chunk]
          and page(pool.bytes, pool.chunk_size, chunk) == page(before.bytes, pool.chunk_size, chunk)
      }
    }
}

pub proof fn still_holds(before: Pool, pool: Pool, id: Int, other: Chain) {
  require leaves_others(before, pool, id), before.holds(other), other.id != id
  claim pool.holds(other)
}

spec fn Pool.can_write(self, chain: Chain, size: Int) -> Bool {
  @stores(chain) and chain.chunk_count > 0 and size <= chain.room + @free_count * @chunk_size
}

// The chain has taken just the free chunks that it needed for this many more bytes.
spec fn has_taken(before: Pool, was: Chain, pool: Pool, chain: Chain, size: Int) -> Bool {
  taken = chain.chunk_count - was.chunk_count
  taken >= 0
    and pool.free_count == before.free_count - taken
    and chain.room + size == was.room + taken * before.chunk_size
    and (taken == 0 or chain.room < before.chunk_size)
}

spec fn has_written(before: Pool, was: Chain, pool: Pool, chain: Chain, bytes: [u8]) -> Bool {
  pool.stores(chain)
    and leaves_others(before, pool, was.id)
    and has_taken(before, was, pool, chain, bytes.size)
    and chain.stream == was.stream + bytes
    and chain.has_only_new_pieces(was.pieces)
    and chain.first() == was.first()
    and identical(chain, Chain {
      ..was,
      tail: chain.tail,
      room: chain.room,
      chunk_count: chain.chunk_count,
      stream: chain.stream,
      pieces: chain.pieces,
    })
}

// It has these pieces, and then only some for the rest of the newest message.
spec fn Chain.has_only_new_pieces(self, pieces: [Piece]) -> Bool {
  last = pieces.last() else return false
  pieces.size <= @pieces.size
    and (every i in 0..pieces.size { @pieces[i] == pieces[i] })
    and every i in pieces.size..@pieces.size {
      @pieces[i].last_number == @sent.messages
        and @pieces[i].last_arrival == @sent.last_arrival
        and @pieces[i].last_time == @sent.last_time
        and @pieces[i].overhang == max(last.start + last.overhang - @pieces[i].start, 0)
    }
}

spec fn has_written_in_tail(
  before: Pool,
  was: Chain,
  pool: Pool,
  chain: Chain,
  bytes: [u8],
) -> Bool {
  pool.stores(chain)
    and leaves_others(before, pool, was.id)
    and pool.free_count == before.free_count
    and chain.room == was.room - bytes.size
    and chain.stream == was.stream + bytes
    and identical(chain, Chain { ..was, room: chain.room, stream: chain.stream })
}

spec fn Chain.has_grown(self, was: Chain, size: Int) -> Bool {
  tail = @pieces.last() else return false
  @pieces == was.pieces + [was.new_piece(@tail, tail.overhang)]
    and (was.chunk_count == 0
      or (was.pieces.last() is some(last) and tail.overhang == max(last.overhang - size, 0)))
    and @chunk_count == was.chunk_count + 1
    and @room == size
    and identical(self, Chain {
      ..was,
      tail: @tail,
      room: @room,
      chunk_count: @chunk_count,
      oldest: if was.chunk_count == 0 { Place { chunk: @tail, offset: 0 } } else { was.oldest },
      pieces: @pieces,
    })
}

spec fn has_released(before: Pool, was: Chain, pool: Pool, chain: Chain) -> Bool {
  pool.stores(chain)
    and leaves_others(before, pool, was.id)
    and chain.chunk_count <= was.chunk_count
    and pool.free_count + chain.chunk_count == before.free_count + was.chunk_count
    and identical(chain, Chain { ..was, chunk_count: chain.chunk_count })
}

spec fn is_overwritten(bytes: [u8], was: [u8], at: Int, part: [u8]) -> Bool {
  0 <= at and at + part.size <= was.size and bytes == was[..at] + part + was[at + part.size..]
}

proof fn writing_keeps_bytes(before: Pool, was: Chain, pool: Pool, chain: Chain, part: [u8]) {
  spec size = before.chunk_size

  require before.stores(was), was.chunk_count > 0
  require identical(pool, Pool { ..before, bytes: pool.bytes })
  require is_overwritten(pool.bytes, before.bytes, was.tail * size + size - was.room, part)
  require chain.room == was.room - part.size, chain.stream == was.stream + part
  require identical(chain, Chain { ..was, room: chain.room, stream: chain.stream })

  claim pool.stores(chain) and leaves_others(before, pool, was.id)

  prove every other in 0..pool.links.size {
    other == was.tail or page(pool.bytes, size, other) == page(before.bytes, size, other)
  }
}

proof fn link_matches_piece(pool: Pool, chain: Chain, i: Int) {
  spec piece = chain.pieces[i]

  require pool.stores(chain), chain.first() <= i < chain.pieces.size

  claim pool.is_linked(chain, i) and (piece.chunk == chain.tail) == (i == chain.pieces.size - 1)
}

proof fn counts_are_small(pool: Pool, chain: Chain) {
  require pool.stores(chain)
  claim pool.free_count <= pool.links.size and chain.chunk_count <= pool.links.size

  indexes = range_list(chain.first(), chain.pieces.size)
  pigeonhole_in_range(pool.free, chunk => chunk, 0, pool.links.size)
  pigeonhole_in_range(indexes, i => Int(chain.pieces.get(i)?.chunk else 0), 0, pool.links.size)
}
