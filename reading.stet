// What staff can read from a log.
part of fairlog

// `number` counts this machine's accepted messages from 1, and `arrival` counts the whole log's.
pub data Message {
  machine: MachineId,
  number: Size,
  arrival: Size,
  time: Moment,
  text: List<u8>,

  // Its machine had a message refused since its previous accepted one, or else since it was added.
  follows_refusal: Bool,
}

// Stands for all that a machine has lost, which is its messages from number 1 to `lost.messages`.
// `arrival` and `time` are those of the last of them.
pub data Loss { machine: MachineId, lost: Amount, arrival: Size, time: Moment }

// Stands for all that a machine has had refused since its newest accepted message. `time` is the
// one that was passed with the last of them.
pub data Closing { machine: MachineId, refused: Refusals, time: Moment }

// Only `history` and `recent` give a Closing, and only as their last entry.
pub type Entry = message(Message) | loss(Loss) | closing(Closing)

// A machine's history has an entry for each message that's left, and one for the last that's lost.
spec fn LogBuffer.has_entry(self, machine: MachineId, number: Int) -> Bool {
  max(@lost_count(machine), 1) <= number <= @accepted(machine).size
}

spec fn LogBuffer.arrival_of(self, machine: MachineId, number: Int) -> Int {
  @accepted(machine).get(number - 1)?.arrival else 0
}

spec fn Entry.machine(self) -> MachineId {
  match self {
    :message(message) => message.machine
    :loss(loss) => loss.machine
    :closing(closing) => closing.machine
  }
}

// No message has the number 0.
spec fn Entry.number(self) -> Int {
  match self {
    :message(message) => message.number
    :loss(loss) => loss.lost.messages
    :closing(_) => 0
  }
}

// A message is one that's left, just as it was given. A loss counts all that its machine has lost.
spec fn LogBuffer.is_exact(self, entry: Entry) -> Bool {
  opaque

  accepted = @accepted(entry.machine())
  given = accepted.get(entry.number() - 1) else return false
  match entry {
    :message(message) => message.number > @lost_count(entry.machine())
      and message.arrival == given.arrival
      and message.time == given.time
      and message.text == given.text
      and message.follows_refusal == (@refused_before(entry.machine(), message.number).size > 0)
    :loss(loss) => loss.lost.messages == @lost_count(entry.machine())
      and loss.lost.bytes == bytes_in(accepted[..loss.lost.messages])
      and loss.arrival == given.arrival
      and loss.time == given.time
    :closing(_) => false
  }
}

// There's a Closing just if something was refused after the newest message, and it counts all that.
spec fn LogBuffer.ends_with(self, machine: MachineId, closing: Closing?) -> Bool {
  since = @refused_before(machine, @accepted(machine).size + 1)
  last = since.last() else return closing is none
  closing is some(end)
    and end.machine == machine
    and end.refused.counts(since)
    and end.time == last.time
}

pub fn LogBuffer.machine_named(self, name: Str) -> MachineId? {
  claim every m: MachineId { (result == m) == (@name(m) == name) }

  @roster.find(name)
}

pub fn LogBuffer.name_of(self, machine: MachineId) -> Str fails MachineRemoved {
  claim if @has(machine) { succeeds and @name(machine) == result } else { fails }

  @check_machine(machine)
  @roster.name_of(machine)
}

// Returns all that's left of a machine's messages, oldest first, after a Loss if it has lost any.
// It ends with a Closing if the last thing that the machine sent was refused.
//
// Like every read, it shows nothing of a removed machine.
pub fn LogBuffer.history(self, machine: MachineId) -> Entries {
  claim identical(result.log, self) and @ends_with(machine, result.closing)
  claim every m: MachineId {
    every n: Size { result.owes(m, n) == (m == machine and @has_entry(m, n)) }
  }

  if @is_removed(machine) { return @entries([]) }
  @entries([machine], closing: @closing_of(machine))
}

// Returns a machine's newest `count` messages, oldest first. If any of those are lost, it begins
// with a Loss. It ends with the same Closing as the history, unless `count` is 0.
pub fn LogBuffer.recent(self, machine: MachineId, count: Size) -> Entries {
  claim identical(result.log, self)
  claim if count > 0 { @ends_with(machine, result.closing) } else { result.closing is none }
  claim every m: MachineId {
    every n: Size {
      result.owes(m, n) == (m == machine and @has_entry(m, n) and n > @accepted(m).size - count)
    }
  }

  if @is_removed(machine) { return @entries([]) }
  proof chains.what_is_held(@pool, @senders[machine.slot].chain)
  closing = if count > 0 { @closing_of(machine) } else { none }
  @entries([machine], skipped: @senders[machine.slot].chain.sent.messages - count, closing: closing)
}

// Merges every machine's history in the order of arrival, with each Loss in the place of the last
// message that it stands for. To follow the log, pass the `last_arrival` of the previous read as
// `after`. A Loss is then shown only if a message that came after that is lost.
//
// A refusal has no arrival number, so it shows here only once its machine's next message arrives.
pub fn LogBuffer.timeline(self, after: Size = 0) -> Entries {
  claim identical(result.log, self) and result.closing is none
  claim every m: MachineId {
    every n: Size {
      result.owes(m, n) == (@has_entry(m, n) and @arrival_of(m, n) > after)
    }
  }

  if @last_arrival - after <= @journal.reach() {
    return Entries { log: self, replayed: after, merge: none, closing: none }
  }

  @entries(@roster.ids(), after: after)
}

// Returns the part of the timeline that belongs to these machines.
pub fn LogBuffer.timeline_of(self, machines: [MachineId], after: Size = 0) -> Entries {
  from self
  claim identical(result.log, self) and result.closing is none
  claim every m: MachineId {
    every n: Size {
      result.owes(m, n) == (machines.has(m) and @has_entry(m, n) and @arrival_of(m, n) > after)
    }
  }

  wanted = machines.filter(machine => not @is_removed(machine))
  @entries(Set.of(wanted).keys(), after: after)
}

// They're in the order that they joined the department.
pub fn LogBuffer.machines_in(self, department: DepartmentId) -> [MachineId] {
  claim result == @shares.departments[department].machines
  claim every m: MachineId {
    result.has(m) == (@has(m) and @shares.machines[m.slot].department == department)
  }

  @check_department(department)
  @shares.departments[department].machines
}

// Copies out one entry at a time. It borrows the log, so no message can be overwritten meanwhile.
//
// The entries come either from replaying the end of the journal, or from merging readers.
pub type Entries {
  log: read LogBuffer,

  // The arrival that the replay has reached. In a merge, it starts at the end.
  replayed: Size,
  merge: Merge?,

  // This comes after all the others, and is none once it has been returned.
  closing: Closing?,
}
  claim @log.last_arrival - @replayed <= @log.journal.reach()
  claim if @merge is some(merge) {
    @replayed == @log.last_arrival and @log.has_readers(merge.readers)
  }

// Whether `next` has yet to return the entry for this message.
spec fn Entries.owes(self, machine: MachineId, number: Int) -> Bool {
  @log.has_entry(machine, number) and match @merge {
    some(merge) => any_owes(merge.readers, machine, number)
    none => @log.arrival_of(machine, number) > @replayed
  }
}

// The entry is the earliest of those that were owed, and the others are still owed. Once nothing is
// owed, it's the Closing if there's one, and after that it's none.
spec fn is_next(was: Entries, entries: Entries, next: Entry?) -> Bool {
  log = was.log
  identical(entries.log, log) and match next {
    some(:closing(closing)) => was.closing == closing and owe_nothing_more(was, entries)
    some(entry) => log.is_exact(entry)
      and entries.closing == was.closing
      and was.owes(entry.machine(), entry.number())
      and every m: MachineId {
        every n: Size {
          is_other = m != entry.machine() or n != entry.number()
          entries.owes(m, n) == (was.owes(m, n) and is_other)
            and (not entries.owes(m, n)
              or log.arrival_of(m, n) > log.arrival_of(entry.machine(), entry.number()))
        }
      }
    none => was.closing is none and owe_nothing_more(was, entries)
  }
}

spec fn owe_nothing_more(was: Entries, entries: Entries) -> Bool {
  entries.closing is none and every m: MachineId {
    every n: Size { not was.owes(m, n) and not entries.owes(m, n) }
  }
}

// Merges these machines' entries, apart from their first `skipped` and those that aren't `after`.
// Any `closing` comes last.
fn LogBuffer.entries(
  self,
  machines: [MachineId],
  skipped: Int = 0,
  after: Size = 0,
  closing: Closing? = none,
) -> Entries {
  from self
  claim terminates
  proved require machines.all_distinct(machine => machine)
  proved require every machine in machines { @has(machine) }
  claim identical(result.log, self) and result.closing == closing
  claim every m: MachineId {
    every n: Size {
      result.owes(m, n) == (machines.has(m) and @is_wanted(m, n, skipped, after))
    }
  }

  var readers = List<Reader>()
  for i, machine in machines {
    invariant @has_readers(readers)
      and every reader in readers { machines[..i].has(reader.machine) }
    invariant every m: MachineId {
      every n: Size {
        (@has_entry(m, n) and any_owes(readers, m, n))
          == (machines[..i].has(m) and @is_wanted(m, n, skipped, after))
      }
    }

    // Among thousands of machines, most of a seek's time goes on waiting for memory.
    if machines.get(i + 4) is some(later) {
      chain = @senders[later.slot].chain
      if chain.sent.last_arrival > after { @pool.prefetch_ends(chain) }
    }

    reader = @reader_for(machine, skipped, after)
    if not reader.is_finished() { readers.push(reader) }
  }

  spec wanted = readers
  merge = Merge.of(readers)

  // The readers that only fill the merge's line add nothing to what's owed.
  proof if merge is some(made) { finished_readers_owe_nothing(self, wanted, made.readers) }

  // With no merge, the replay starts at the end, and so owes nothing either.
  prove every m: MachineId {
    every n: Size { @arrival_of(m, n) <= @last_arrival }
  } by {
    arrival_is_listed(self, m, n)
  }

  Entries { log: self, replayed: @last_arrival, merge, closing }
}

inline fn LogBuffer.reader_for(self, machine: MachineId, skipped: Int, after: Size) -> Reader {
  proved require @has(machine)
  claim result.machine == machine and result.follows(@pool, @senders[machine.slot].chain)
  claim every n: Size {
    @is_wanted(machine, n, skipped, after) == (@has_entry(machine, n) and n >= result.number())
  }

  chain = @senders[machine.slot].chain
  lost = chain.lost

  // The old messages all come before the new ones, as a seek needs.
  proof arrivals_rise(self, machine)
  cursor = @pool.seek(chain, (number, arrival) => number <= skipped or arrival <= after)
  var reader = Reader { machine, cursor, newest: chain.sent.messages }
  if lost.messages > max(skipped, 0) and lost.last_arrival > after {
    reader.owes_loss = true
    reader.arrival = lost.last_arrival
  } else {
    reader.look_ahead(@pool, proof_only(chain))
  }

  reader
}

pub Entries is Iterator {
  inline fn next(edit self) -> Entry? {
    claim is_next(old self, self, result)
    claim never panics
    claim terminates

    while @replayed < @log.last_arrival {
      // Passing a message that's lost or removed only moves the replay on.
      invariant identical(self, Entries { ..old self, replayed: @replayed })
        and @replayed >= old @replayed
      invariant every m: MachineId {
        every n: Size { @owes(m, n) == (old self).owes(m, n) }
      }

      @replayed += 1
      proof record_is_the_message(@log, @replayed)
      record = @log.journal.record(@replayed)
      if not @log.roster.has(record.machine) { continue }
      lost = @log.senders[record.machine.slot].chain.lost.messages
      if record.number > lost { return @log.message_at(record) }
      if record.number == lost { return @log.loss_of(record.machine) }
    }

    @next_merged()
  }
}

fn Entries.next_merged(edit self) -> Entry? {
  proved require @replayed >= @log.last_arrival
  claim is_next(old self, self, result)

  edit merge = @merge else return @close()
  var reader = copy merge.first()
  if reader.is_finished() { return @close() }
  entry = if reader.owes_loss {
    @log.loss_of(reader.machine)
  } else {
    number = reader.cursor.passed + 1
    @log.message_at(Record { machine: reader.machine, number, place: reader.cursor.place })
  }

  reader.step(@log.pool, proof_only(@log.senders[reader.machine.slot].chain))
  proof stepping_pays_the_earliest(@log, merge.readers, merge.turn(), reader)
  merge.replace_first(reader, @log.pool)
  entry
}

fn Entries.close(edit self) -> Entry? { :closing(try @closing.take()) }

inline fn LogBuffer.message_at(self, record: Record) -> Entry {
  spec chain = @senders[record.machine.slot].chain

  proved require @has(record.machine) and record.number > chain.lost.messages
  proved require chain.places().get(record.number - 1) == record.place
  claim result is :message(_)
    and @is_exact(result)
    and result.machine() == record.machine
    and result.number() == record.number

  proof chains.message_reads_back(@pool, chain, record.number - 1)
  proof mark_is_exact(@senders.items, Int(record.machine.slot), record.number)
  header = @pool.header_at(record.place)
  :message(Message {
    machine: record.machine,
    number: record.number,
    arrival: header.arrival,
    time: header.time,
    text: @pool.text_at(record.place, header.text_size),
    follows_refusal: header.follows_refusal,
  })
}

fn LogBuffer.loss_of(self, machine: MachineId) -> Entry {
  proved require @lost_count(machine) > 0
  claim result is :loss(_) and @is_exact(result) and result.machine() == machine
  claim result.number() == @lost_count(machine)

  proof chains.what_is_held(@pool, @senders[machine.slot].chain)
  lost = @senders[machine.slot].chain.lost
  :loss(Loss { machine, lost: amount_of(lost), arrival: lost.last_arrival, time: lost.last_time })
}

fn LogBuffer.closing_of(self, machine: MachineId) -> Closing? {
  proved require @has(machine)
  claim @ends_with(machine, result)

  proof chains.what_is_held(@pool, @senders[machine.slot].chain)

  // A gap that's still open holds just what was refused since the newest message.
  proof gap_is_exact(@senders.items, Int(machine.slot))
  sender = @senders[machine.slot]
  if not sender.is_in_gap() { return none }
  Closing { machine, refused: sender.gap.refused, time: sender.gap.last_time }
}
