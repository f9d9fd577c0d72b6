// An in-memory log store in which many machines share one pool of fixed chunks.
//
// Each department is guaranteed a share of the pool, and each machine a share of its department's.
// Idle shares are lent out, and are taken back from whoever is furthest over. Shares are counted in
// chunks.

pub module

// A log that stops loses everyone's history, so each index and sum in the package has to be proved.
must only panic explicitly

part setup, adding, making_room, fairness, refusals, reading, counts, leaving, expiring
part proofs/adding, proofs/making_room, proofs/refusals, proofs/reading, proofs/counts
part proofs/leaving, proofs/expiring

import ./src/chains {
  Accepted, Chain, Cursor, Header, Incoming, Place, Pool, Tally, bytes_in, more_bytes, one_more,
  stored_size,
}
import ./src/journal { Journal, Record }
import ./src/merge { Merge, Reader }
import ./src/roster { Roster }
import ./src/shares { Department, Machine, Shares, held_in }

pub type ChunkCount = chains.ChunkCount
pub type ChunkSize = chains.ChunkSize
pub type ShareTooLarge = shares.ShareTooLarge
pub type ShareTooSmall = shares.ShareTooSmall

// Nothing ties an id to one log, so use it only with the log that it came from.
pub type DepartmentId = shares.DepartmentId
pub type MachineId = shares.MachineId
pub type Slot = shares.Slot

// The id is that of a machine that has been removed.
pub data MachineRemoved { machine: MachineId }

MachineRemoved is Shown {
  fn text(self) -> Text { "this machine has been removed" }
}

// What a machine has sent, whether it was accepted or refused.
type Sender { chain: Chain, refused: Refusals = Refusals {}, gap: Gap = Gap {} }

pub type LogBuffer {
  pool: Pool,
  shares: Shares,
  journal: Journal,
  roster: Roster = Roster.new(),
  senders: SideTable<Slot, Sender> = SideTable.new(),
  removed: SideTable<DepartmentId, RemovedTotals> = SideTable.new(),

  // The arrival number of the newest message. They count up from 1, across all the machines.
  pub readonly last_arrival: Size = 0,
}
  claim counts_agree(@pool, @shares, @senders.items)
  claim fits_in_memory(@shares.capacity, @pool.chunk_size)

  // What remains of each machine's history is an unbroken run of its newest messages, each of them
  // whole and unchanged, and its losses are exactly the messages before those.
  claim holds_all(@pool, @senders.items)

  // A message is marked just if something was refused before it, and each gap's counts are exact.
  claim marks_all(@senders.items)

  // Each arrival number so far belongs to exactly one message, whose machine may be gone.
  claim @journal.all.size == @last_arrival and lists_arrivals(@journal.all, @roster, @senders.items)
  claim slots_agree(@roster, @shares) and vacant_are_blank(@roster, @senders.items)
  claim @removed.items.size == @shares.departments.size

  // A removed machine's id never names a machine again.
  claim every pub method {
    every m: MachineId { not (old self).has_removed(m) or @has_removed(m) }
  }

  // Only `add` changes how much is counted, in the statuses and the removed totals together.
  claim every pub method except [add] { @counted() == (old self).counted() }

  // Only a removal changes the removed totals.
  claim every pub method except [remove_machine] {
    (old @removed.items).is_prefix_of(@removed.items)
  }

  // Only these three change who is in a department, or their order.
  claim every pub method except [add_machine, move_machine, remove_machine] {
    every i, was in old @shares.departments { @shares.departments.get(i)?.machines == was.machines }
  }

  // A machine keeps its name.
  claim every pub method except [remove_machine] {
    every m: MachineId { not (old self).has(m) or @name(m) == (old self).name(m) }
  }

  // Only these three change a history, or what a machine has had refused.
  claim every pub method except [add, expire, remove_machine] {
    (old @senders.items).is_prefix_of(@senders.items)
  }

// The claims in every part are in terms of these words. A removed machine has no name, and has sent
// nothing.

spec fn LogBuffer.has(self, machine: MachineId) -> Bool { @roster.has(machine) }

spec fn LogBuffer.has_removed(self, machine: MachineId) -> Bool {
  @roster.may_have_given(machine) and not @has(machine)
}

spec fn LogBuffer.name(self, machine: MachineId) -> Text? { @roster.name(machine) }

spec fn LogBuffer.sender_of(self, machine: MachineId) -> Sender? {
  if @has(machine) { @senders.items.get(Int(machine.slot)) } else { none }
}

// Every message that `add` has accepted from a machine, including those that are lost.
spec fn LogBuffer.accepted(self, machine: MachineId) -> [Accepted] {
  if @sender_of(machine) is some(sender) { sender.chain.accepted } else { [] }
}

// What a machine had refused just before its message with this number, which may be yet to come.
spec fn LogBuffer.refused_before(self, machine: MachineId, number: Int) -> [Refused] {
  if @sender_of(machine) is some(sender) { sender.gap.before(number) } else { [] }
}

spec fn LogBuffer.lost_count(self, machine: MachineId) -> Int {
  @sender_of(machine)?.chain.lost.messages else 0
}

// Allocates the whole pool.
pub fn LogBuffer.new(chunk_count: ChunkCount, chunk_size: ChunkSize = 512) -> LogBuffer {
  claim result.shares.capacity == chunk_count and result.pool.chunk_size == chunk_size
  claim result.shares.departments.is_empty() and result.last_arrival == 0
  claim result.counted() == Counts {}

  LogBuffer {
    pool: Pool.new(chunk_count, chunk_size),
    shares: Shares.new(chunk_count),
    journal: Journal.new(chunk_count),
  }
}

inline fn LogBuffer.check_machine(self, machine: MachineId) fails MachineRemoved {
  if @is_removed(machine) { fail MachineRemoved { machine } }
}

inline fn LogBuffer.is_removed(self, machine: MachineId) -> Bool {
  if @roster.has(machine) { return false }
  check_id(@roster.may_have_given(machine))
  true
}

inline fn LogBuffer.check_department(self, id: DepartmentId) {
  check_id(Int(id) < @shares.departments.size)
}

// This isn't a `require` line, since a caller would have no way to prove one.
inline fn check_id(is_known: Bool) {
  if not is_known { panic("this id is from another log") }
}
