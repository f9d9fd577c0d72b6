// An in-memory log store in which many machines share one pool of fixed chunks.
//
// Each department is guaranteed a share of the pool, and each machine a share of its department's.
// Idle shares are lent out, and are taken back from whoever is furthest over. Shares are counted in
// chunks.

pub module

// A log that stops loses everyone's history, so each index and sum in the package has to be proved.
must only panic explicitly

part counts, expiring, leaving, reading, refusals
part proofs/adding, proofs/counts, proofs/expiring, proofs/leaving, proofs/reading, proofs/refusals

import ./src/chains {
  Accepted, Chain, Cursor, Header, Incoming, Place, Pool, Tally, bytes_in, more_bytes, one_more,
  stored_size,
}
import ./src/journal { Journal, Record }
import ./src/merge { Merge, Reader }
import ./src/roster { Roster }
import ./src/shares { Department, Machine, Shares, held_in }

pub type ChunkCount = chains.ChunkCount
pub type ChunkSize = chains.ChunkSize
pub type ShareTooLarge = shares.ShareTooLarge
pub type ShareTooSmall = shares.ShareTooSmall

// Nothing ties an id to one log, so use it only with the log that it came from.
pub type DepartmentId = shares.DepartmentId
pub type MachineId = shares.MachineId
pub type Slot = shares.Slot

// The bytes that each message takes up, on top of its text.
pub const message_overhead = chains.header_size

pub data NameTaken { name: Text }

NameTaken is Shown {
  fn text(self) -> Text { "there's already a machine named {@name}" }
}

// The id is that of a machine that has been removed.
pub data MachineRemoved { machine: MachineId }

MachineRemoved is Shown {
  fn text(self) -> Text { "this machine has been removed" }
}

// `guaranteed_size` is the largest text that the sender's share always has room for. It's none if
// the share is too small for any message.
pub data NoRoom { size: Size, guaranteed_size: Size? }

NoRoom is Shown {
  fn text(self) -> Text {
    "this sender can't be given room for a message of {@size} bytes"
  }
}

type Sender { chain: Chain, refused: Refusals = Refusals {}, gap: Gap = Gap {} }

pub type LogBuffer {
  pool: Pool,
  shares: Shares,
  journal: Journal,
  roster: Roster = Roster.new(),
  senders: SideTable<Slot, Sender> = SideTable.new(),
  removed: SideTable<DepartmentId, RemovedTotals> = SideTable.new(),

  // The arrival number of the newest message. They count up from 1, across all the machines.
  pub readonly last_arrival: Size = 0,
}
  claim counts_agree(@pool, @shares, @senders.items)
  claim fits_in_memory(@shares.capacity, @pool.chunk_size)

  // What remains of each machine's history is an unbroken run of its newest messages, each of them
  // whole and unchanged, and its losses are exactly the messages before those.
  claim holds_all(@pool, @senders.items)

  // A message is marked just if something was refused before it, and each gap's counts are exact.
  claim marks_all(@senders.items)

  // Each arrival number so far belongs to exactly one message, whose machine may be gone.
  claim @journal.all.size == @last_arrival and lists_arrivals(@journal.all, @roster, @senders.items)
  claim slots_agree(@roster, @shares) and vacant_are_blank(@roster, @senders.items)
  claim @removed.items.size == @shares.departments.size

  // A removed machine's id never names a machine again.
  claim every pub method {
    every m: MachineId { not (old self).has_removed(m) or @has_removed(m) }
  }

  // Only `add` changes how much is counted, in the statuses and the removed totals together.
  claim every pub method except [add] { @counted() == (old self).counted() }

  // Only a removal changes the removed totals.
  claim every pub method except [remove_machine] {
    (old @removed.items).is_prefix_of(@removed.items)
  }

  // Only these three change who is in a department, or their order.
  claim every pub method except [add_machine, move_machine, remove_machine] {
    every i, was in old @shares.departments { @shares.departments.get(i)?.machines == was.machines }
  }

  // A machine keeps its name.
  claim every pub method except [remove_machine] {
    every m: MachineId { not (old self).has(m) or @name(m) == (old self).name(m) }
  }

  // Only these three change a history, or what a machine has had refused.
  claim every pub method except [add, expire, remove_machine] {
    (old @senders.items).is_prefix_of(@senders.items)
  }

// The claims in every part are in terms of these words. A removed machine has no name, and has sent
// nothing.

spec fn LogBuffer.has(self, machine: MachineId) -> Bool { @roster.has(machine) }

spec fn LogBuffer.has_removed(self, machine: MachineId) -> Bool {
  @roster.may_have_given(machine) and not @has(machine)
}

spec fn LogBuffer.name(self, machine: MachineId) -> Text? { @roster.name(machine) }

spec fn LogBuffer.sender_of(self, machine: MachineId) -> Sender? {
  if @has(machine) { @senders.items.get(Int(machine.slot)) } else { none }
}

// Every message that `add` has accepted from a machine, including those that are lost.
spec fn LogBuffer.accepted(self, machine: MachineId) -> [Accepted] {
  if @sender_of(machine) is some(sender) { sender.chain.accepted } else { [] }
}

// What a machine had refused just before its message with this number, which may be yet to come.
spec fn LogBuffer.refused_before(self, machine: MachineId, number: Int) -> [Refused] {
  if @sender_of(machine) is some(sender) { sender.gap.before(number) } else { [] }
}

spec fn LogBuffer.lost_count(self, machine: MachineId) -> Int {
  @sender_of(machine)?.chain.lost.messages else 0
}

// Allocates the whole pool.
pub fn LogBuffer.new(chunk_count: ChunkCount, chunk_size: ChunkSize = 512) -> LogBuffer {
  claim result.shares.capacity == chunk_count and result.pool.chunk_size == chunk_size
  claim result.shares.departments.is_empty() and result.last_arrival == 0
  claim result.counted() == Counts {}

  LogBuffer {
    pool: Pool.new(chunk_count, chunk_size),
    shares: Shares.new(chunk_count),
    journal: Journal.new(chunk_count),
  }
}

pub fn LogBuffer.add_department(edit self, share: Size) -> DepartmentId fails ShareTooLarge {
  claim fails == (share > (old @shares).unpromised())
  claim if fails { identical(self, old self) }
  claim if succeeds {
    Int(result) == old @shares.departments.size
      and @shares.department_shares() == (old @shares).department_shares() + [share]
      and @shares.machines == old @shares.machines
      and @removed[result] == RemovedTotals {}
  }

  department = @shares.add_department(share)
  @removed.push(RemovedTotals {})
  department
}

// A machine can be added at any time. If its share is lent out, it's taken back as it's needed.
pub fn LogBuffer.add_machine(
  edit self,
  department: DepartmentId,
  name: Str,
  share: Size,
) -> MachineId fails NameTaken | ShareTooLarge {
  claim fails
    == ((old self).machine_named(name) is not none
      or share > (old @shares).unpromised_in(department))
  claim if fails { identical(self, old self) }
  claim if succeeds {
    result.number == old @roster.added
      and (every m: MachineId { @has(m) == ((old self).has(m) or m == result) })
      and not (old self).has(result)
      and @shares.machines[result.slot].department == department
      and @shares.machines[result.slot].share == share
      and @name(result) == name
      and @accepted(result) == []
      and @senders[result.slot].refused == Refusals {}
      and @senders[result.slot].gap.all == []
      and (every i, other in old @shares.machines {
        other.is_vacant or @shares.machines[i] == other
      })
      and @shares.department_shares() == (old @shares).department_shares()
  }

  // It's the last to have joined its department.
  claim if succeeds {
    every i, was in old @shares.departments {
      @shares.departments[i].machines
        == if i == Int(department) { was.machines + [result] } else { was.machines }
    }
  }

  // A slot is added only if all of them are in use.
  claim @senders.items.size == old @senders.items.size
    or (@senders.items.size == old @senders.items.size + 1
      and every account in old @shares.machines { not account.is_vacant })

  @check_department(department)
  if @roster.find(name) is not none { fail NameTaken { name } }
  machine = @roster.next_id()
  @shares.add_machine(machine, department, share)
  @roster.add(machine, name)

  // A slot that was vacant already has a blank Sender.
  if Int(machine.slot) == @senders.items.size {
    proof chains.holds_new_chain(@pool, Int(machine.slot))
    @senders.push(Sender { chain: Chain.new(Int(machine.slot)) })
    proof new_sender_keeps_marks(old @senders.items, @senders.items)
  }

  proof joining_keeps_order(
    @journal.all,
    old @roster,
    old @senders.items,
    @roster,
    @senders.items,
    machine,
  )
  machine
}

// Lowering a share drops nothing. What's held beyond the new one is on loan from then on.
pub fn LogBuffer.set_department_share(edit self, department: DepartmentId, share: Size)
    fails ShareTooLarge | ShareTooSmall {
  spec growth = share - old @shares.departments[department].share

  claim fails
    == (growth > (old @shares).unpromised() or -growth > (old @shares).unpromised_in(department))
  claim identical(self, if succeeds { LogBuffer { ..old self, shares: @shares } } else { old self })
  claim if succeeds {
    @shares.department_shares()
        == (old @shares).department_shares().with_item_at(Int(department), share)
      and @shares.machines == old @shares.machines
  }

  @check_department(department)
  @shares.set_department_share(department, share)
}

// Like `set_department_share`, this drops nothing. A machine with a share of 0 only borrows.
pub fn LogBuffer.set_machine_share(edit self, machine: MachineId, share: Size)
    fails MachineRemoved | ShareTooLarge {
  spec was = old @shares.machines[machine.slot]

  claim (fails MachineRemoved(_)) == not (old self).has(machine)
  claim fails
    == (not (old self).has(machine)
      or share - was.share > (old @shares).unpromised_in(was.department))
  claim identical(self, if succeeds { LogBuffer { ..old self, shares: @shares } } else { old self })
  claim if succeeds {
    @shares.machines
        == (old @shares.machines).with_item_at(Int(machine.slot), Machine { ..was, share })
      and @shares.department_shares() == (old @shares).department_shares()
  }

  @check_machine(machine)
  @shares.set_machine_share(machine.slot, share)
}

// Stores a message as its machine's newest, and drops old ones if the pool is full. The time is
// only kept for readers and for `expire`. One that's too late holds up the expiry of this message
// and its machine's later ones, so take it from a clock that you trust.
//
// A message that's larger than its sender's share is stored if the space can be borrowed fairly.
// Otherwise it's counted as refused, which drops nothing, and readers are shown where that was.
pub fn LogBuffer.add(edit self, machine: MachineId, time: Moment, text: [u8])
    fails MachineRemoved | NoRoom {
  claim never allocates

  // It can only panic if a count passes 2^56, or the id is unknown. The one recursion is at most 33
  // calls deep.
  claim never panics except [one_more, more_bytes, check_id, "deep recursion"]
  claim terminates

  // A removed machine's message changes nothing, and isn't counted.
  spec is_here = (old self).has(machine)
  claim (fails MachineRemoved(_)) == not is_here
  claim is_here or identical(self, old self)

  // Any other is counted exactly once, and so are its bytes.
  claim if is_here {
    @counted() == (old self).counted().plus(Counts.of(text.size, succeeds))
  }

  // A message that fits in its sender's share is never refused.
  spec share_bytes = old @shares.machines[machine.slot].share * old @pool.chunk_size
  claim if is_here and 20 + text.size <= share_bytes and text.size < 1 << 32 { succeeds }

  // A longer one is refused only if it can't be stored in the free chunks, nor borrow fairly.
  spec chunks = (20 + text.size).ceil_div(old @pool.chunk_size)
  spec free_count = old @shares.capacity - (old @shares).total_held()
  claim if is_here and chunks <= free_count and text.size < 1 << 32 { succeeds }
  claim if is_here and fails {
    text.size >= 1 << 32 or not (old @shares).fits_fairly(Int(machine.slot), chunks)
  }

  // No share changes.
  claim @shares.has_same_shares(old @shares) and @pool.chunk_size == old @pool.chunk_size

  // A refusal is counted and remembered, and changes nothing else.
  spec next_number = (old self).accepted(machine).size + 1
  claim if is_here and fails {
    @senders[machine.slot].refused.messages == old @senders[machine.slot].refused.messages + 1
      and @senders[machine.slot].refused.bytes
        == old @senders[machine.slot].refused.bytes + text.size
      and @senders[machine.slot].gap.all
        == old @senders[machine.slot].gap.all + [Refused { next_number, time, size: text.size }]
      and identical(self, LogBuffer { ..old self, senders: @senders })
      and identical(@senders[machine.slot].chain, old @senders[machine.slot].chain)
      and every i, sender in old @senders.items {
        i == Int(machine.slot) or identical(@senders.items[i], sender)
      }
  }

  // An accepted message joins its sender's history, as it was given, and no other history grows.
  claim if succeeds {
    @last_arrival == old @last_arrival + 1
      and @lost_count(machine) < @accepted(machine).size
      and has_accepted(old @senders.items, @senders.items, Int(machine.slot), Accepted {
        arrival: @last_arrival,
        time,
        text,
        follows_refusal: (old self).refused_before(machine, next_number).size > 0,
      })
  }

  // Nobody else loses a message unless its share allows that.
  claim every i, sender in old @senders.items {
    if is_protected(old @shares, i, Int(machine.slot)) {
      identical(@senders.items[i].chain, sender.chain)
    }
  }

  // Nobody at all does if the message fits in what's left of its sender's last chunk, together with
  // the free chunks.
  spec needed =
    max(20 + text.size - old @senders[machine.slot].chain.room, 0).ceil_div(old @pool.chunk_size)
  claim if needed <= free_count {
    every i, sender in old @senders.items { @senders.items[i].chain.lost == sender.chain.lost }
  }

  // Those who lose something were at least as far over as those who lose nothing.
  claim spares_the_least_over(
    old @shares,
    old @senders.items,
    @senders.items,
    Int(machine.slot),
    needed,
  )

  // A sender only takes from those who had borrowed more than it ends up with.
  spec home = Int(old @shares.machines[machine.slot].department)
  claim spares_the_more_modest(old @shares, old @senders.items, @senders.items, Holding {
    machine: Int(machine.slot),
    held: @shares.machines[machine.slot].held,
    department_held: held_in(@shares.machines, home),
  })

  // Nobody loses a message that would fit, with all the newer ones, in its share less one chunk.
  claim every i, sender in @senders.items {
    lost = sender.chain.lost.messages
    if lost > old @senders.items[i].chain.lost.messages {
      stored_size(sender.chain.accepted, lost - 1)
        > (old @shares.machines[i].share - 1) * @pool.chunk_size
    }
  }

  @check_machine(machine)

  // A quiet machine's records have left the cache, so they're all fetched at once.
  @senders.items.prefetch(Int(machine.slot))
  @shares.machines.prefetch(Int(machine.slot))

  arrival = one_more(@last_arrival)
  proof chains.what_is_held(@pool, @senders[machine.slot].chain)

  // The gap is still open just if something was refused since the newest message.
  proof gap_is_exact(@senders.items, Int(machine.slot))
  message = Incoming(arrival, time, text, follows_refusal: @senders[machine.slot].is_in_gap())
  in_tail = @pool.append_in_tail(edit @senders[machine.slot].chain, message)
  proof if in_tail is not none {
    all_are_still_held(old @pool, old @senders.items, @pool, @senders.items, Int(machine.slot))
  }

  place = in_tail else {
    @pool.prefetch_tail(@senders[machine.slot].chain)
    if not @accepts(machine.slot, text.size) { fail @refuse(machine.slot, time, text.size) }
    append_with_new_chunks(edit @pool, edit @shares, edit @senders, machine.slot, message)
  }

  number = @senders[machine.slot].chain.sent.messages
  record = Record { machine, number, place }
  proof recording_keeps_order(
    old @journal.all,
    @roster,
    old @senders.items,
    @senders.items,
    record,
    message.accepted(),
  )
  proof accepting_keeps_marks(
    old @senders.items,
    @senders.items,
    Int(machine.slot),
    message.accepted(),
  )
  proof one_sender_changes_counts(old @senders.items, @senders.items, Int(machine.slot))
  @journal.add(arrival, record)
  @last_arrival = arrival
}

// A machine is safe from a sender if it's within its share, or if it's in another department that's
// within its own.
spec fn is_protected(shares: Shares, machine: Int, sender: Int) -> Bool {
  account = shares.machines.get(machine) else return false
  home = shares.machines.get(sender)?.department else return false
  department = Int(account.department)
  machine != sender
    and (account.held <= account.share
      or (account.department != home
        and held_in(shares.machines, department) <= shares.departments[department].share))
}

spec fn loses(were: [Sender], senders: [Sender], machine: Int) -> Bool {
  were.get(machine) is some(was)
    and senders.get(machine) is some(sender)
    and sender.chain.lost.messages > was.chain.lost.messages
}

// A machine that lost something was ahead, in the order of paying, of each machine in its
// department that lost nothing. Its department was ahead of each other one in which nobody lost
// anything.
spec fn spares_the_least_over(
  shares: Shares,
  were: [Sender],
  senders: [Sender],
  sender: Int,
  needed: Int,
) -> Bool {
  0 <= sender < shares.machines.size and every payer, account in shares.machines {
    if loses(were, senders, payer) {
      (every other, neighbor in shares.machines {
        neighbor.department != account.department
          or loses(were, senders, other)
          or shares.pays_before(payer, other, sender, needed)
      })
        and every other in 0..shares.departments.size {
          (any i, member in shares.machines {
            Int(member.department) == other and loses(were, senders, i)
          }) or shares.department_pays_before(Int(account.department), other, sender, needed)
        }
    }
  }
}

// The chunks that a sender and its department hold once its message is stored.
spec data Holding { machine: Int, held: Int, department_held: Int }

// A neighbor that lost something was further over than the sender is now. If a machine elsewhere
// did, its department was further over than the sender's is now.
spec fn spares_the_more_modest(
  shares: Shares,
  were: [Sender],
  senders: [Sender],
  sender: Holding,
) -> Bool {
  own = shares.machines.get(sender.machine) else return false
  every payer, account in shares.machines {
    if payer != sender.machine and loses(were, senders, payer) {
      if account.department == own.department {
        account.held - account.share > sender.held - own.share
      } else {
        held_in(shares.machines, Int(account.department))
            - shares.departments[account.department].share
          > sender.department_held - shares.departments[own.department].share
      }
    }
  }
}

// Returns the size of the largest text that `add` accepts from this machine however full the pool
// is, or none if its share is too small for any message.
pub fn LogBuffer.guaranteed_size(self, machine: MachineId) -> Size? fails MachineRemoved {
  claim succeeds == @has(machine)
  claim if succeeds {
    every size: Size {
      (result is some(largest) and size <= largest)
        == (20 + size <= @shares.machines[machine.slot].share * @pool.chunk_size and size < 1 << 32)
    }
  }

  @check_machine(machine)
  @largest_text(machine.slot)
}

fn LogBuffer.largest_text(self, slot: Slot) -> Size? {
  proved require Int(slot) < @shares.machines.size

  spec account = @shares.machines[slot]
  prove account.share <= @shares.departments[account.department].share <= @shares.capacity
  share_bytes = @shares.machines[slot].share * @pool.chunk_size
  Size.of(min(share_bytes - message_overhead, chains.max_text_size))
}

inline fn LogBuffer.check_machine(self, machine: MachineId) fails MachineRemoved {
  if @is_removed(machine) { fail MachineRemoved { machine } }
}

inline fn LogBuffer.is_removed(self, machine: MachineId) -> Bool {
  if @roster.has(machine) { return false }
  check_id(@roster.may_have_given(machine))
  true
}

inline fn LogBuffer.check_department(self, id: DepartmentId) {
  check_id(Int(id) < @shares.departments.size)
}

// This isn't a `require` line, since a caller would have no way to prove one.
inline fn check_id(is_known: Bool) {
  if not is_known { panic("this id is from another log") }
}

fn LogBuffer.accepts(self, machine: Slot, text_size: Size) -> Bool {
  proved require @shares.has(Int(machine))

  text_size <= chains.max_text_size
    and @shares.can_hold(machine, @pool.chunks_needed(Chain.new(), text_size), @pool.free_count)
}

// This takes the log's parts, since the log is only whole again once `add` has recorded the
// arrival.
inline fn append_with_new_chunks(
  edit pool: Pool,
  edit shares: Shares,
  edit senders: SideTable<Slot, Sender>,
  sender: Slot,
  message: Incoming,
) -> Place {
  spec start = Start.of(old pool, old shares, old senders.items, sender, message.text.size)

  proved require start.is_sound()
  claim counts_agree(pool, shares, senders.items) and holds_all(pool, senders.items)
  claim shares.has_same_shares(old shares) and pool.chunk_size == old pool.chunk_size
  claim has_accepted(old senders.items, senders.items, Int(sender), message.accepted())
  claim senders[sender].chain.lost.messages < senders[sender].chain.accepted.size
  claim senders[sender].chain.places() == (old senders[sender].chain).places() + [result]
  claim start.was_fair(senders.items, 0)
  claim start.was_modest(senders.items, start.holding(shares, senders[sender].chain.chunk_count))

  make_room(edit pool, edit shares, edit senders, sender, message.text.size)
  spec (before, were) = (pool, senders.items)
  place = pool.append(edit senders[sender].chain, message)
  proof all_are_still_held(before, were, pool, senders.items, Int(sender))
  proof appending_is_fair(start, were, senders.items, message.accepted())
  held = senders[sender].chain.chunk_count
  if held != shares.machines[sender].held { shares.set_held(sender, held) }
  place
}

// Drops old chunks until there are enough free ones for the sender's next message. The sender may
// still be charged for those that it gave up last.
fn make_room(
  edit pool: Pool,
  edit shares: Shares,
  edit senders: SideTable<Slot, Sender>,
  sender: Slot,
  text_size: Size,
) {
  spec start = Start.of(old pool, old shares, old senders.items, sender, text_size)

  proved require start.is_sound()
  claim start.has_led_to(pool, senders.items) and shares.has_same_shares(old shares)
  claim counts_agree_but_for(Int(sender), pool, shares, senders.items)
  claim pool.chunks_needed(senders[sender].chain, text_size) <= pool.free_count
  claim start.was_modest(senders.items, start.holding(shares, start.goal(senders.items)))

  // Each pass frees a chunk, so one of them returns.
  proof nobody_has_paid(start)
  for _pass in 0..shares.capacity + 1 {
    invariant pool.free_count >= _pass and counts_agree(pool, shares, senders.items)
    invariant start.has_led_to(pool, senders.items) and shares.has_same_shares(old shares)
    invariant shares.fits_fairly(Int(sender), start.chunks())
    invariant start.was_modest(senders.items, start.holding(shares, start.goal(senders.items)))

    // This goes up if the sender pays with its last chunk, and so loses the room at the end of it.
    needed = pool.chunks_needed(senders[sender].chain, text_size)
    if needed <= pool.free_count { return }

    proof chains.room_is_in_tail(pool, senders[sender].chain)
    payer = shares.payer(sender, needed)
    prove senders[payer].chain.chunk_count > 0
    spec (before, were) = (pool, senders.items)
    pool.drop_oldest(edit senders[payer].chain)
    proof all_are_still_held(before, were, pool, senders.items, Int(payer))
    proof paying_is_fair(start, shares, before, were, senders.items, Int(payer), needed)
    proof paying_is_modest(start, shares, before, were, senders.items, Int(payer))

    // A sender that only reuses its own chunk stays where it is in the rankings.
    chain = senders[payer].chain
    if payer == sender and pool.chunks_needed(chain, text_size) <= pool.free_count { return }
    spec (charged, goal) = (shares, start.goal(senders.items))
    shares.set_held(payer, chain.chunk_count)
    proof holding_less_is_modest(
      start,
      senders.items,
      start.holding(charged, goal),
      senders.items,
      start.holding(shares, goal),
    )
  }
}
