import random

fn Pool.texts(self, chain: Chain) -> List<List<u8>> {
  var cursor = chain.start(), texts = List<List<u8>>()
  while not chain.is_at_end(cursor) {
    size = @header_at(cursor.place).text_size
    texts.push(@text_at(cursor.place, size))
    cursor = @skip(cursor, size)
  }

  texts
}

// Returns the chunks on a list that starts at `first`.
fn Pool.linked_from(self, first: u32, count: Size) -> List<u32> {
  var found = List<u32>(), chunk = first
  for _ in 0..count {
    found.push(chunk)
    chunk = @links[chunk].next
  }

  found
}

test "dropping a chunk drops the messages that start in it, and no others" {
  var pool = Pool.new(4, 50), chain = Chain.new()

  // With their headers, these start at bytes 0, 25, 110 and 135.
  texts = ["first", "long ".repeat(13), "third", "final"]
  for i, text in texts {
    pool.append(edit chain, Incoming(i + 1, Moment.from_seconds(i), text, true))
  }

  expect chain.chunk_count == 4 and pool.free_count == 0

  pool.drop_oldest(edit chain)
  expect pool.texts(chain).map(text => text.utf8_lossy()) == ["third", "final"]
  expect chain.lost
    == Tally { messages: 2, bytes: 70, last_arrival: 2, last_time: Moment.from_seconds(1) }
  expect chain.chunk_count == 2 and pool.free_count == 2

  // The last chunk has only the end of a message, so it goes too.
  pool.drop_oldest(edit chain)
  expect chain.lost == chain.sent
  expect chain.chunk_count == 0 and pool.free_count == 4
}

test "dropping by time goes message by message, and frees the chunks that it leaves" {
  var pool = Pool.new(4, 50), chain = Chain.new()

  // With their headers, these start at bytes 0, 25, 110 and 135.
  texts = ["first", "long ".repeat(13), "third", "final"]
  for i, text in texts {
    pool.append(edit chain, Incoming(i + 1, Moment.from_seconds(i), text, true))
  }

  count = each(0..=4)
  pool.drop_before(edit chain, Moment.from_seconds(count))
  expect pool.texts(chain).map(text => text.utf8_lossy()) == texts[count..]
  expect chain.chunk_count == [4, 4, 2, 2, 0][count] and pool.free_count == 4 - chain.chunk_count
  expect chain.lost == Tally {
    messages: count,
    bytes: texts[..count].sum(text => text.size),
    last_arrival: count,
    last_time: Moment.from_seconds(max(count - 1, 0)),
  }
}

test "a chunk that has lost some of its messages counts only the rest when it's dropped" {
  var pool = Pool.new(3, 70), chain = Chain.new()

  // The first four start in the first chunk, which may or may not be full when two of them go.
  sent_before = each(3, 4, 5)
  for arrival in 1..=5 {
    pool.append(edit chain, Incoming(arrival, Moment.from_seconds(arrival), "x", false))
    if arrival == sent_before { pool.drop_before(edit chain, Moment.from_seconds(3)) }
  }

  wanted = each(2..=5)
  expect pool.seek(chain, (number, _) => number <= wanted).passed == wanted
  pool.drop_oldest(edit chain)
  expect chain.lost
    == Tally { messages: 4, bytes: 4, last_arrival: 4, last_time: Moment.from_seconds(4) }
  expect pool.texts(chain).size == 1 and chain.chunk_count == 1
}

test "a message reads back the same wherever the chunks end" {
  var pool = Pool.new(200, each(1..=45)), chain = Chain.new()
  size = each(0..=45)
  for arrival in 1..=3 {
    text = List.filled_by(size, i => u8(arrival * 50 + i))
    pool.append(edit chain, Incoming(arrival, Moment.from_seconds(-arrival), text, arrival == 2))
  }

  var cursor = chain.start()
  for arrival in 1..=3 {
    expect pool.text_at(cursor.place, size) == List.filled_by(size, i => u8(arrival * 50 + i))
    expect pool.header_at(cursor.place) == Header {
      text_size: size,
      arrival,
      time: Moment.from_seconds(-arrival),
      follows_refusal: arrival == 2,
    }

    cursor = pool.skip(cursor, size)
  }

  expect chain.is_at_end(cursor)
  expect chain.sent
    == Tally { messages: 3, bytes: 3 * size, last_arrival: 3, last_time: Moment.from_seconds(-3) }
}

test "any text that fits in the pool reads back, whatever came before it" (seed: u32) {
  var rng = random.new(seed)
  chunk_size = [1, 20, 21, 50, 70, 250, 1000, max_spare_size + 1][rng.below(8)]
  var pool = Pool.new(30, chunk_size), chain = Chain.new(), sent = List<List<u8>>()
  for arrival in 1..=20 {
    largest = if rng.chance(0.3) { 30 * chunk_size - header_size } else { chunk_size }
    text = rng.bytes(rng.below(largest + 1))
    while pool.chunks_needed(chain, text.size) > pool.free_count { pool.drop_oldest(edit chain) }
    pool.append(edit chain, Incoming(arrival, Moment.epoch(), text, false))
    sent.push(text)
    expect pool.texts(chain) == sent[chain.lost.messages..]
  }
}

type TextSize = Int where 0 <= it <= max_text_size

test "a header keeps every bit of its fields" (text_size: TextSize, arrival: Size, time: Moment) {
  var bytes = [u8(0); header_size]
  follows_refusal = each(false, true)
  largest = Header {
    text_size: max_text_size,
    arrival: each((1 << 56) - 1, 1 << 56),
    time: Moment.epoch() - 1us,
    follows_refusal,
  }

  header = each(Header { text_size, arrival, time, follows_refusal }, largest)
  store_header(edit bytes, header)
  expect load_header(bytes) == header
}

test "a seek stops at the first new message, wherever the chunks end" {
  var pool = Pool.new(400, each(1, 20, 21, 40, 63, 100, 1000)), chain = Chain.new()
  for number, size in [0, 0, 1, 20, 130, 0, 3, 43, 0] {
    pool.append(
      edit chain,
      Incoming(10 * (number + 1), Moment.epoch(), "x".repeat(size), size == 0),
    )
  }

  if each(false, true) { pool.drop_oldest(edit chain) }
  old_count = each(0..=9)
  cursor = pool.seek(chain, (number, _) => number <= old_count)
  expect pool.seek(chain, (_, arrival) => arrival <= 10 * old_count + 5) == cursor
  expect cursor.passed == max(old_count, chain.lost.messages)
  expect chain.is_at_end(cursor) or pool.header_at(cursor.place).arrival == 10 * (cursor.passed + 1)
}

test "a seek looks at one chunk of old messages, however long the history is" {
  // Ten of these messages fill a chunk, so there are 500 chunks.
  var pool = Pool.new(500, 250), chain = Chain.new()
  for arrival in 1..=5000 {
    pool.append(edit chain, Incoming(arrival, Moment.epoch(), "jam..", false))
  }

  wanted = each(1, 9, 10, 55, 1000)
  var looks = 0
  cursor = pool.seek(chain, (number, _) => {
    looks += 1
    number <= 5000 - wanted
  })

  // It may look at both ends, at the wanted chunks and the one before, and inside one chunk.
  expect cursor.passed == 5000 - wanted
  expect looks <= 2 + (wanted.ceil_div(10) + 1) + 10
}

// Every read starts with a seek in each chain that it covers, unless it replays the journal.
test "a seek is quick wherever it ends, however the chain has grown and shrunk" (seed: u32) {
  var rng = random.new(seed)
  chunk_size = [7, 20, 64, 150][rng.below(4)]
  var pool = Pool.new(rng.between(500, 4000), chunk_size), chain = Chain.new()
  for _ in 0..8 {
    for _ in 0..rng.below(3000) {
      text = List.filled(rng.below(if rng.chance(0.01) { 100 * chunk_size } else { 40 }), u8('x'))
      while pool.chunks_needed(chain, text.size) > pool.free_count { pool.drop_oldest(edit chain) }
      number = chain.sent.messages + 1
      pool.append(edit chain, Incoming(10 * number, Moment.from_seconds(number), text, false))
    }

    if rng.chance(0.5) {
      first_kept = rng.between(chain.lost.messages, chain.sent.messages + 100)
      pool.drop_before(edit chain, Moment.from_seconds(first_kept))
    }

    for _ in 0..100 {
      old_count = rng.between(chain.lost.messages, chain.sent.messages)
      is_by_number = rng.chance(0.5)
      var looks = 0
      cursor = pool.seek(chain, (number, arrival) => {
        looks += 1
        if is_by_number { number <= old_count } else { arrival <= 10 * old_count + 5 }
      })

      expect cursor.passed == old_count
      expect chain.is_at_end(cursor) or pool.header_at(cursor.place).arrival == 10 * (old_count + 1)

      // It may look at both ends and inside one chunk. Twice the chunks cost only a few more looks.
      doublings = Int(u32(chain.chunk_count).bit_width())
      expect looks <= 2 + chunk_size.ceil_div(header_size) + 6 * doublings
    }
  }
}

type Owner = Int where 0 <= it < 3
type SmallChunk = Int where 1 <= it <= 64
type Step = append(Owner, List<u8>) | drop(Owner) | expire(Owner, u8)

test "chains never share or leak a chunk" (chunk_size: SmallChunk, steps: List<Step>) {
  chunk_count = 200 / chunk_size
  var pool = Pool.new(chunk_count, chunk_size), chains = List.filled(3, Chain.new())
  var sent = List.filled(3, List<List<u8>>())
  for i, step in steps {
    match step {
      :append(owner, text) => {
        needed = pool.chunks_needed(chains[owner], text.size)
        if needed > pool.free_count { continue }
        free_count = pool.free_count
        pool.append(edit chains[owner], Incoming(i + 1, Moment.from_seconds(i), text, false))
        sent[owner].push(text)
        expect pool.free_count == free_count - needed
      }
      :drop(owner) => if chains[owner].chunk_count > 0 { pool.drop_oldest(edit chains[owner]) }
      :expire(owner, age) => pool.drop_before(edit chains[owner], Moment.from_seconds(i - age % 8))
    }

    var chunks = pool.linked_from(pool.first_free, pool.free_count)
    chunks.extend(pool.spares)
    for owner, chain in chains {
      chunks.extend(pool.linked_from(chain.oldest.chunk, chain.chunk_count))
      expect pool.texts(chain) == sent[owner][chain.lost.messages..]
    }

    expect chunks.sorted() == List.filled_by(chunk_count + spare_count, chunk => u32(chunk))
  }
}

test "large chunks go round without any spare ones" {
  chunk_size = max_spare_size + 1
  var pool = Pool.new(3, chunk_size), chain = Chain.new(), sent = List<List<u8>>()
  expect pool.bytes.size == 3 * chunk_size
  for arrival in 1..=20 {
    text = List.filled(3000, u8(arrival))
    while pool.chunks_needed(chain, text.size) > pool.free_count { pool.drop_oldest(edit chain) }
    pool.append(edit chain, Incoming(arrival, Moment.epoch(), text, false))
    sent.push(text)
    expect pool.texts(chain) == sent[chain.lost.messages..]
  }
}
