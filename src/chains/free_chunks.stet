// How a free chunk joins the end of a chain, and how a chain gives its first chunk back.
part of chains

// A chunk that's handed over has long left the cache. So it waits its turn among a few spare ones,
// which no share counts, while its first bytes are fetched.
const spare_count = 8
const fetched_bytes = 512

// Larger chunks seldom change hands, and spare ones would only cost memory.
const max_spare_size = 4096

// Moves a free chunk to the end of the chain.
inline fn Pool.grow(edit self, edit chain: Chain) {
  proved require @stores(chain) and chain.room == 0 and @free_count > 0
  claim @stores(chain) and leaves_others(old self, self, chain.id)
  claim @free_count == old @free_count - 1 and chain.has_grown(old chain, @chunk_size)
  claim never panics

  proof counts_are_small(self, chain)
  chunk = @take_free_chunk()
  prove chain.chunk_count == 0 or @is_linked(chain, chain.pieces.size - 1)

  // If the newest message doesn't fill this chunk, the one that does will take its place here.
  @links[chunk] = Link {
    previous: chain.tail,
    next: chunk,
    shortcut: @next_shortcut(chain),
    last_number: chain.sent.messages,
    last_arrival: chain.sent.last_arrival,
    last_time: chain.sent.last_time,
    overhang: max(@links[chain.tail].overhang - @chunk_size, 0),
  }

  if chain.chunk_count == 0 {
    chain.oldest = Place { chunk, offset: 0 }
  } else {
    @links[chain.tail].next = chunk
  }

  chain.tail = chunk
  chain.room = u32(@chunk_size)
  chain.chunk_count += 1
  @uses = proof_only(@uses.with_item_at(chunk, Use { owner: chain.id, index: chain.pieces.size }))
  chain.pieces = proof_only(chain.pieces + [chain.new_piece(chunk, @links[chunk].overhang)])
}

inline fn Pool.take_free_chunk(edit self) -> u32 {
  require @free_count > 0
  claim result < @links.size and @uses[result] == Use.taken() and (old @uses)[result].owner < 0
  claim identical(self, Pool {
    ..old self,
    first_free: @first_free,
    spares: @spares,
    next_spare: @next_spare,
    free_count: old @free_count - 1,
    uses: @uses,
    free: @free,
  })

  claim every chunk, use in old @uses { use.owner < 0 or @uses[chunk] == use }

  chunk = @first_free
  @first_free = @links[chunk].next
  @free_count -= 1
  @free = proof_only(@free[..@free_count])
  @uses = proof_only(@uses.with_item_at(chunk, Use.taken()))
  if @chunk_size > max_spare_size { return chunk }

  at = Int(chunk) * @chunk_size
  for offset in 0..fetched_bytes by cache_line {
    if offset < @chunk_size { @bytes.prefetch(at + offset) }
  }

  turn = @next_spare % spare_count
  @next_spare = turn + 1
  @uses =
    proof_only(@uses.with_item_at(chunk, Use.spare(turn)).with_item_at(@spares[turn], Use.taken()))
  replace(edit @spares[turn], chunk)
}

// Frees the chain's first chunk, and returns the one after it.
inline fn Pool.release(edit self, edit chain: Chain, chunk: u32) -> u32 {
  proved require @stores(chain) and chain.chunk_count > 0
  proved require chunk == chain.pieces[chain.first()].chunk
  claim has_released(old self, old chain, self, chain)
  claim chain.chunk_count == old chain.chunk_count - 1
  claim chain.chunk_count == 0 or result == chain.pieces[chain.first()].chunk
  claim never panics

  proof counts_are_small(self, chain)
  next = replace(edit @links[chunk].next, @first_free)
  @uses = proof_only(@uses.with_item_at(chunk, Use.free(@free_count)))
  @free = proof_only(@free + [Int(chunk)])
  @first_free = chunk
  @free_count += 1
  chain.chunk_count -= 1
  next
}
