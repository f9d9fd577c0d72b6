// Why the marks and the closing entries match what was refused.
part of fairlog

spec fn marks_all(senders: [Sender]) -> Bool {
  opaque

  every sender in senders { sender.gap.marks(sender.chain.accepted) }
}

// The gap is the latest run of refusals, and just the messages that come after a run are marked.
spec fn Gap.marks(self, accepted: [Accepted]) -> Bool {
  opaque

  run = @before(@next_number)
  @next_number <= accepted.size + 1
    and (every refused in @all { refused.next_number <= @next_number })
    and @refused.counts(run)
    and (if run.last() is some(last) { @last_time == last.time } else { @next_number == 0 })
    and every i, message in accepted { message.follows_refusal == (@before(i + 1).size > 0) }
}

proof fn mark_is_exact(senders: [Sender], slot: Int, number: Int) {
  spec sender = senders[slot]

  require marks_all(senders), 0 <= slot < senders.size, 1 <= number <= sender.chain.accepted.size

  claim sender.chain.accepted[number - 1].follows_refusal == (sender.gap.before(number).size > 0)
}

proof fn gap_is_exact(senders: [Sender], slot: Int) {
  spec gap = senders[slot].gap
  spec next_number = senders[slot].chain.accepted.size + 1
  spec since = gap.before(next_number)

  require marks_all(senders), 0 <= slot < senders.size

  claim (gap.next_number == next_number) == (since.size > 0)
  claim if since.last() is some(last) { gap.refused.counts(since) and gap.last_time == last.time }
}

proof fn new_sender_keeps_marks(were: [Sender], senders: [Sender]) {
  require marks_all(were), senders.size == were.size + 1, were.is_prefix_of(senders)
  require identical(senders[were.size].gap, Gap {}), senders[were.size].chain.accepted == []
  claim marks_all(senders)
}

proof fn blank_sender_keeps_marks(were: [Sender], senders: [Sender], slot: Int) {
  require marks_all(were), 0 <= slot < were.size, senders.size == were.size
  require every i, was in were { i == slot or identical(senders[i], was) }
  require identical(senders[slot].gap, Gap {}), senders[slot].chain.accepted == []
  claim marks_all(senders)
}

proof fn accepting_keeps_marks(were: [Sender], senders: [Sender], slot: Int, message: Accepted) {
  spec was = were[slot]

  require marks_all(were), 0 <= slot < were.size, has_accepted(were, senders, slot, message)
  require message.follows_refusal == (was.gap.before(was.chain.accepted.size + 1).size > 0)

  claim marks_all(senders)
}

proof fn refusing_keeps_marks(
  were: [Sender],
  senders: [Sender],
  slot: Int,
  time: Moment,
  size: Int,
) {
  spec was = were[slot].gap
  spec gap = senders[slot].gap
  spec accepted = were[slot].chain.accepted
  spec next_number = accepted.size + 1
  spec is_longer = was.next_number == next_number

  require marks_all(were), 0 <= slot < were.size, senders.size == were.size
  require every i, other in were { i == slot or identical(senders[i], other) }
  require senders[slot].chain.accepted == accepted
  require gap.all == was.all + [Refused { next_number, time, size }]
  require gap.next_number == next_number, gap.last_time == time
  require gap.refused.messages == 1 + if is_longer { was.refused.messages } else { 0 }
  require gap.refused.bytes == size + if is_longer { was.refused.bytes } else { 0 }

  claim marks_all(senders)

  gap_is_exact(were, slot)
  prove was.marks(accepted)
  prove gap.before(next_number) == was.before(next_number) + [Refused { next_number, time, size }]
}
