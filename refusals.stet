// How a refusal is remembered, so that readers can be shown where it was.
part of fairlog

// A message that `add` refused. `next_number` is the number that it would have had.
spec data Refused { next_number: Int, time: Moment, size: Int }

// A machine's latest run of refused messages. Accepting a message ends it without writing to it.
type Gap {
  // The number of the accepted message that comes after it. It's 0 if nothing was ever refused.
  next_number: Int = 0,
  refused: Refusals = Refusals {},
  last_time: Moment = Moment.epoch(),

  // For proofs, it remembers all that the machine has ever had refused.
  all: ProofOnly<List<Refused>> = proof_only([]),
}

// What was refused after the accepted message before this one, or from the start if it's the first.
spec fn Gap.before(self, number: Int) -> [Refused] {
  @all.filter(refused => refused.next_number == number)
}

// Whether the last thing that this machine sent was refused.
fn Sender.is_in_gap(self) -> Bool { @gap.next_number == @chain.sent.messages + 1 }

// A refusal comes before anything is dropped, so nobody loses history to a message that isn't
// stored.
fn LogBuffer.refuse(edit self, slot: Slot, time: Moment, text_size: Size) -> NoRoom {
  proved require @shares.has(Int(slot))

  // A longer text takes no longer to refuse, so its size mustn't bring a panic any closer.
  claim never panics except [one_more]

  proof chains.what_is_held(@pool, @senders[slot].chain)
  @senders[slot].count_refusal(time, text_size)
  proof refusing_keeps_marks(old @senders.items, @senders.items, Int(slot), time, text_size)
  NoRoom { size: text_size, guaranteed_size: @largest_text(slot) }
}

fn Sender.count_refusal(edit self, time: Moment, text_size: Size) {
  next_number = @chain.sent.messages + 1
  earlier = if @is_in_gap() { @gap.refused } else { Refusals {} }
  @refused = @refused.with_another(text_size)
  @gap = Gap {
    next_number,
    refused: earlier.with_another(text_size),
    last_time: time,
    all: proof_only(@gap.all + [Refused { next_number, time, size: text_size }]),
  }
}
