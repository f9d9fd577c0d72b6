fn Pool.texts(self, chain: Chain) -> List<List<u8>> {
  var cursor = chain.oldest, texts = List<List<u8>>()
  while not chain.is_at_end(cursor) { texts.push(@read_next(edit cursor)) }
  texts
}

// Returns the chunks on a list that starts at `first`.
fn Pool.linked_from(self, first: u32, count: Size) -> List<u32> {
  var found = List<u32>(), chunk = first
  for _ in 0..count {
    found.push(chunk)
    chunk = @chunks[chunk].next
  }

  found
}

test "dropping a chunk drops the messages that start in it, and no others" {
  var pool = Pool.new(4, 50), chain = Chain.new()

  // With their headers, these start at bytes 0, 25, 110 and 135.
  texts = ["first", "long ".repeat(13), "third", "final"]
  for i, text in texts { pool.append(edit chain, i + 1, Moment.from_seconds(i), text) }
  expect chain.chunk_count == 4 and pool.free_count == 0

  pool.drop_oldest(edit chain)
  expect pool.texts(chain).map(text => text.utf8_lossy()) == ["third", "final"]
  expect chain.oldest.passed
    == Tally { messages: 2, bytes: 70, last_arrival: 2, last_time: Moment.from_seconds(1) }
  expect chain.chunk_count == 2 and pool.free_count == 2

  // The last chunk has only the end of a message, so it goes too.
  pool.drop_oldest(edit chain)
  expect chain.oldest.passed == chain.sent
  expect chain.chunk_count == 0 and pool.free_count == 4
}

test "a message reads back the same wherever the chunks end" {
  var pool = Pool.new(200, each(1..=45)), chain = Chain.new()
  size = each(0..=45)
  for arrival in 1..=3 {
    text = List.filled_by(size, i => u8(arrival * 50 + i))
    pool.append(edit chain, arrival, Moment.from_seconds(-arrival), text)
  }

  var cursor = copy chain.oldest
  for arrival in 1..=3 {
    expect pool.read_next(edit cursor) == List.filled_by(size, i => u8(arrival * 50 + i))
    expect cursor.passed.last_arrival == arrival
    expect cursor.passed.last_time == Moment.from_seconds(-arrival)
  }

  expect cursor.passed == chain.sent
}

type Sender = Int where 0 <= it < 3
type SmallChunk = Int where 1 <= it <= 64
type Step = append(Sender, List<u8>) | drop(Sender)

test "chains never share or leak a chunk" (chunk_size: SmallChunk, steps: List<Step>) {
  chunk_count = 200 / chunk_size
  var pool = Pool.new(chunk_count, chunk_size), chains = List.filled(3, Chain.new())
  var sent = List.filled(3, List<List<u8>>())
  for i, step in steps {
    match step {
      :append(sender, text) => {
        needed = pool.chunks_needed(chains[sender], text.size)
        if needed > pool.free_count { continue }
        free_count = pool.free_count
        pool.append(edit chains[sender], i + 1, Moment.epoch(), text)
        sent[sender].push(text)
        expect pool.free_count == free_count - needed
      }
      :drop(sender) => if chains[sender].chunk_count > 0 { pool.drop_oldest(edit chains[sender]) }
    }

    var chunks = pool.linked_from(pool.first_free, pool.free_count)
    for sender, chain in chains {
      chunks.extend(pool.linked_from(chain.oldest.chunk, chain.chunk_count))
      expect pool.texts(chain) == sent[sender][chain.oldest.passed.messages..]
    }

    expect chunks.sorted() == List.filled_by(chunk_count, chunk => u32(chunk))
  }
}
