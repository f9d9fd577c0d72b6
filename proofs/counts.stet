// Why a change to one sender changes the log's counts by just as much.
part of fairlog

proof fn same_counts_add_up(were: [Sender], senders: [Sender]) {
  require senders.size == were.size, every i, was in were { senders[i].counted() == was.counted() }
  claim counted_in(senders) == counted_in(were)
  decreases were.size

  if were.size > 0 { same_counts_add_up(were[1..], senders[1..]) }
}

// A sender's counts can be taken out of the sum, whatever else has happened to the others.
proof fn one_sender_changes_counts(were: [Sender], senders: [Sender], slot: Int) {
  require senders.size == were.size, 0 <= slot < were.size
  require every i, was in were { i == slot or senders[i].counted() == was.counted() }
  claim counted_in(senders).plus(were[slot].counted())
    == counted_in(were).plus(senders[slot].counted())
  decreases were.size

  if slot > 0 { one_sender_changes_counts(were[1..], senders[1..], slot - 1) }
}
