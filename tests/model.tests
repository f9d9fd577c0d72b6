// A slow, plain version of the log, which calls none of its code. It keeps every message that it
// accepts, notes each that it refuses, and works out the rest by searching and adding up.
//
// It imports only the records that the log answers with, so that the two can be compared.
import fairlog { Amount, Closing, Entry, Expiry, Loss, MachineId, Message, Refusals, RemovedTotals }
import ./entries { amount_of, arrival_of, number_of }

const overhead = 20

// `start` is where the message begins, in bytes from the start of its machine's first chunk.
pub data Sent { arrival: Int, time: Moment, text: List<u8>, start: Int }

// `after` is the number of messages that its machine had had accepted by then.
pub data Refused { after: Int, time: Moment, size: Int }

// The first `lost` of its messages are lost. `id` only labels its entries.
pub data PlainMachine {
  id: MachineId,
  department: Int,
  share: Int,
  sent: List<Sent> = [],
  lost: Int = 0,
  refused: List<Refused> = [],
}

// Returns what was refused after this many accepted messages, and before any more.
fn PlainMachine.refused_after(self, count: Int) -> List<Refused> {
  @refused.filter(refused => refused.after == count)
}

pub data PlainLog {
  chunk_count: Int,
  chunk_size: Int,
  department_shares: List<Int> = [],

  // These are in the order that they joined their departments.
  machines: List<PlainMachine> = [],

  // These are as they were just before they went.
  removed: List<PlainMachine> = [],
}

pub fn PlainLog.remove(edit self, m: Int) { @removed.push(@machines.remove(m)) }

pub fn PlainLog.move(edit self, m: Int, department: Int, share: Int) {
  @machines[m].share = share
  if @machines[m].department != department {
    @machines.push(PlainMachine { ..@machines.remove(m), department })
  }
}

// What's left has to be an unbroken run, so a message goes only if it's before the cutoff, and so
// are all the earlier ones that were left.
pub fn PlainLog.expire(edit self, cutoff: Moment) -> Expiry {
  var texts = List<List<u8>>()
  for edit machine in @machines {
    left = machine.sent[machine.lost..]
    count = left.find_where(sent => sent.time >= cutoff) else left.size
    texts.append(left[..count].map(sent => sent.text))
    machine.lost += count
  }

  Amount { messages, bytes } = amount_of(texts)
  Expiry { messages, bytes, overdue: @overdue(cutoff) }
}

// Counts the messages that are still kept, with a time before the cutoff.
fn PlainLog.overdue(self, cutoff: Moment) -> Int {
  @machines.sum(machine => machine.sent[machine.lost..].count(sent => sent.time < cutoff))
}

// Returns false if the message is refused.
pub fn PlainLog.add(edit self, sender: Int, time: Moment, text: [u8]) -> Bool {
  if not @can_hold(sender, (overhead + text.size).ceil_div(@chunk_size)) {
    @machines[sender].refused.push(Refused {
      after: @machines[sender].sent.size,
      time,
      size: text.size,
    })

    return false
  }

  loop {
    start = @machines[sender].end()
    var held = @held()
    held[sender] = @chunks_up_to(@machines[sender], start + overhead + text.size)
    if held.sum() <= @chunk_count {
      arrival = (@machines + @removed).sum(machine => machine.sent.size) + 1
      @machines[sender].sent.push(Sent { arrival, time, text, start })
      return true
    }

    @drop_oldest_chunk(@furthest_over(held, sender))
  }
}

// Supposes that the sender has only this message, and that nobody is further over than it is.
fn PlainLog.can_hold(self, sender: Int, chunks: Int) -> Bool {
  home = @machines[sender].department
  var held = @held()
  held[sender] = chunks
  machine_level = max(chunks - @machines[sender].share, 0)
  for m, machine in @machines {
    if machine.department == home { held[m] = min(held[m], machine.share + machine_level) }
  }

  department_level = max(@department_over(held, home), 0)
  var total = 0
  for d, share in @department_shares {
    total += share + min(@department_over(held, d), department_level)
  }

  total <= @chunk_count
}

// Returns the number of chunks that each machine holds.
pub fn PlainLog.held(self) -> List<Int> {
  @machines.map(machine => @chunks_up_to(machine, machine.end()))
}

fn PlainLog.chunks_up_to(self, machine: PlainMachine, end: Int) -> Int {
  start = machine.sent.get(machine.lost)?.start else 0
  end.ceil_div(@chunk_size) - start / @chunk_size
}

// A machine that has lost everything starts again, at the start of a chunk.
fn PlainMachine.end(self) -> Int {
  newest = @sent[@lost..].last() else return 0
  newest.start + overhead + newest.text.size
}

fn PlainLog.drop_oldest_chunk(edit self, payer: Int) {
  edit machine = @machines[payer]
  chunk = machine.sent[machine.lost].start / @chunk_size
  machine.lost += machine.sent[machine.lost..].count(sent => sent.start / @chunk_size == chunk)
}

// A tie goes against the sender, and then against whoever joined first.
fn PlainLog.furthest_over(self, held: [Int], sender: Int) -> Int {
  home = @machines[sender].department
  department = indexes(@department_shares.size)
      .max_by(d => (@department_over(held, d), d == home, -d))
    else panic("there's a department")
  indexes(@machines.size)
      .filter(m => @machines[m].department == department)
      .max_by(m => (held[m] - @machines[m].share, m == sender, -m))
    else panic("it has a machine")
}

fn PlainLog.department_over(self, held: [Int], department: Int) -> Int {
  var total = 0
  for m, machine in @machines {
    if machine.department == department { total += held[m] }
  }

  total - @department_shares[department]
}

fn indexes(count: Size) -> List<Int> { List.filled_by(count, i => i) }

pub fn PlainMachine.history(self) -> List<Entry> { @loss_and_messages() + @closing() }

pub fn PlainMachine.recent(self, count: Int) -> List<Entry> {
  if count == 0 { return [] }
  @loss_and_messages().filter(entry => number_of(entry) > @sent.size - count) + @closing()
}

pub fn PlainLog.timeline(self, after: Int = 0) -> List<Entry> {
  merged = @machines.flat_map(machine => machine.loss_and_messages()).sorted_by(arrival_of)
  merged.filter(entry => arrival_of(entry) > after)
}

fn PlainMachine.loss_and_messages(self) -> List<Entry> {
  var entries = List<Entry>()
  if @sent[..@lost].last() is some(last) {
    lost = Amount { messages: @lost, bytes: @sent[..@lost].sum(sent => sent.text.size) }
    entries.push(:loss(Loss { machine: @id, lost, arrival: last.arrival, time: last.time }))
  }

  for i in @lost..@sent.size {
    sent = @sent[i]
    entries.push(:message(Message {
      machine: @id,
      number: i + 1,
      arrival: sent.arrival,
      time: sent.time,
      text: sent.text,
      follows_refusal: not @refused_after(i).is_empty(),
    }))
  }

  entries
}

// Returns the closing entry, if there is one.
fn PlainMachine.closing(self) -> List<Entry> {
  since = @refused_after(@sent.size)
  last = since.last() else return []
  refused = Refusals { messages: since.size, bytes: since.sum(message => message.size) }
  [:closing(Closing { machine: @id, refused, time: last.time })]
}

pub fn PlainLog.machines_in(self, department: Int) -> List<MachineId> {
  @machines.filter(machine => machine.department == department).map(machine => machine.id)
}

pub fn PlainLog.removed_from(self, department: Int) -> RemovedTotals {
  gone = @removed.filter(machine => machine.department == department)
  refused = gone.flat_map(machine => machine.refused.map(one => one.size))
  RemovedTotals {
    machines: gone.size,
    kept: amount_of(gone.flat_map(machine => machine.sent[machine.lost..].map(sent => sent.text))),
    lost: amount_of(gone.flat_map(machine => machine.sent[..machine.lost].map(sent => sent.text))),
    refused: Refusals { messages: refused.size, bytes: refused.sum() },
  }
}
