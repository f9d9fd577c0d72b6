// What each department and machine is guaranteed, what it holds, and who has to give up a chunk
// when the pool is full. All amounts are in chunks.
part proofs/shares

import ./chains { ChunkCount }
import ./ranking { Member, Ranking, total_over }

pub type DepartmentId = index of Shares.departments

// Where a machine's records are, here and in the log's other tables. Once the machine is removed,
// a later one takes its slot.
pub type Slot = index of Shares.machines

// `number` counts a log's machines from 0, in the order that they were added, and is never reused.
pub data MachineId { number: Size, slot: Slot }

MachineId is Ordered

// This only fills records that are never read.
pub fn unused_id() -> MachineId { MachineId { number: 0, slot: Slot(0) } }

// A share can only come from the part of the pool, or of a department, that isn't promised yet.
pub data ShareTooLarge { asked: Size, available: Int }

ShareTooLarge is Shown {
  fn text(self) -> Text {
    "a share of {@asked} chunks is more than the {@available} available"
  }
}

// A department's share can't be less than the total of its machines' shares.
pub data ShareTooSmall { asked: Size, promised: Size }

ShareTooSmall is Shown {
  fn text(self) -> Text {
    "a share of {@asked} chunks is less than the {@promised} promised to the department's machines"
  }
}

// `member` is its position in its department's list. A vacant slot is in no list, and has no share
// and no chunks.
pub data Machine {
  department: DepartmentId,
  member: Member,
  share: Size,
  held: Size = 0,
  is_vacant: Bool = false,
}

pub data Department {
  share: Size,
  held: Size = 0,

  // The total of its machines' shares.
  promised: Size = 0,

  // In the order that they joined.
  machines: List<MachineId> = [],

  // Ranks `machines` by how far each is over its share.
  ranking: Ranking = Ranking.new(),
}

pub type Shares {
  pub readonly capacity: ChunkCount,

  // The total of the departments' shares.
  pub readonly promised: Size = 0,
  pub readonly departments: List<Department> = [],
  pub readonly machines: List<Machine> = [],

  // Ranks `departments` by how far each is over its share.
  ranking: Ranking = Ranking.new(),
}
  // The shares never promise more than there is.
  claim @promised == @departments.sum(department => department.share) and @promised <= @capacity
  claim every i, department in @departments {
    department.promised <= department.share and department.promised == promised_in(@machines, i)
  }

  claim every machine in @machines { Int(machine.department) < @departments.size }

  // Each position in `machines` is a Slot.
  claim @machines.size <= 1 << 32

  // A department holds what its machines do, and together they never hold more than the pool.
  claim every i, department in @departments { department.held == held_in(@machines, i) }
  claim @machines.sum(machine => machine.held) <= @capacity
  claim @machines.sum(machine => machine.held) == @departments.sum(department => department.held)

  // The rankings are up to date.
  claim ranks_departments(@ranking, @departments)
  claim ranks_machines(@departments, @machines)
  claim @ranking.scores.sum() == @departments.sum(department => department.held) - @promised
  claim every department in @departments {
    department.ranking.scores.sum() == department.held - department.promised
  }

pub spec fn promised_in(machines: [Machine], department: Int) -> Int {
  machines.sum(machine => if Int(machine.department) == department { machine.share } else { 0 })
}

pub spec fn held_in(machines: [Machine], department: Int) -> Int {
  machines.sum(machine => if Int(machine.department) == department { machine.held } else { 0 })
}

pub spec fn Shares.has(self, slot: Int) -> Bool { @machines.get(slot)?.is_vacant == false }

pub spec fn Shares.department_shares(self) -> [Size] {
  @departments.map(department => department.share)
}

pub spec fn Shares.unpromised(self) -> Int {
  @capacity - @departments.sum(department => department.share)
}

pub spec fn Shares.unpromised_in(self, id: DepartmentId) -> Int {
  (@departments.get(Int(id))?.share else 0) - promised_in(@machines, Int(id))
}

// A machine's own share is there to be promised again, if it stays in its department.
pub spec fn Shares.available_to(self, slot: Int, department: DepartmentId) -> Int {
  machine = @machines.get(slot) else return 0
  @unpromised_in(department) + if machine.department == department { machine.share } else { 0 }
}

// Each department has the share that it had, and so does each machine but this one. They also hold
// what they did, and nobody else has changed departments.
pub spec fn Shares.leaves_others(self, was: Shares, slot: Int) -> Bool {
  @capacity == was.capacity
    and @departments.size == was.departments.size
    and (every i, department in @departments { department.share == was.departments[i].share })
    and @machines.size == was.machines.size
    and every i, machine in @machines {
      i == slot or machine == Machine { ..was.machines[i], member: machine.member }
    }
}

// The slot is now vacant, and the others in its department are listed in the same order.
pub spec fn Shares.has_removed(self, was: Shares, slot: Int) -> Bool {
  gone = was.machines.get(slot) else return false
  @leaves_others(was, slot) and @machines[slot].is_vacant and every i, before in was.departments {
    if i == Int(gone.department) {
      gone.member < before.machines.size
        and @departments[i].machines == before.machines.without(gone.member)
    } else {
      @departments[i].machines == before.machines
    }
  }
}

// The machine has its chunks and this share in this department. If that's a new one, it's listed
// last there. All the others are listed in the same order.
pub spec fn Shares.has_moved(
  self,
  was: Shares,
  id: MachineId,
  department: DepartmentId,
  share: Size,
) -> Bool {
  machine = was.machines.get(Int(id.slot)) else return false
  @leaves_others(was, Int(id.slot))
    and @machines[id.slot]
      == Machine { department, member: @machines[id.slot].member, share, held: machine.held }
    and every i, before in was.departments {
      if machine.department != department and i == Int(department) {
        @departments[i].machines == before.machines + [id]
      } else if machine.department != department and i == Int(machine.department) {
        machine.member < before.machines.size
          and @departments[i].machines == before.machines.without(machine.member)
      } else {
        @departments[i].machines == before.machines
      }
    }
}

// Only what's held may differ.
pub spec fn Shares.has_same_shares(self, was: Shares) -> Bool {
  @capacity == was.capacity
    and @departments.size == was.departments.size
    and (every i, department in @departments {
      department.share == was.departments[i].share
        and department.machines == was.departments[i].machines
    })
    and @machines.size == was.machines.size
    and every i, machine in @machines {
      machine == Machine { ..was.machines[i], held: machine.held }
    }
}

pub spec fn Shares.total_held(self) -> Int { @machines.sum(machine => machine.held) }

// How far a machine would be over its share, if the sender had the chunks that it needs.
pub spec fn Shares.machine_over(self, slot: Int, sender_slot: Int, needed: Int) -> Int {
  require 0 <= slot < @machines.size

  @machines[slot].held - @machines[slot].share + if slot == sender_slot { needed } else { 0 }
}

pub spec fn Shares.department_over(self, department: Int, sender_slot: Int, needed: Int) -> Int {
  require 0 <= department < @departments.size, 0 <= sender_slot < @machines.size

  asked = if department == Int(@machines[sender_slot].department) { needed } else { 0 }
  held_in(@machines, department) - @departments[department].share + asked
}

// Of two machines in a department, the one that's further over pays first. A tie goes against the
// sender, and then against whoever joined the department first.
pub spec fn Shares.pays_before(
  self,
  slot: Int,
  other_slot: Int,
  sender_slot: Int,
  needed: Int,
) -> Bool {
  require 0 <= slot < @machines.size, 0 <= other_slot < @machines.size

  lead = @machine_over(slot, sender_slot, needed) - @machine_over(other_slot, sender_slot, needed)
  is_senior = @machines[slot].member <= @machines[other_slot].member
  lead > 0 or (lead == 0 and (slot == sender_slot or (other_slot != sender_slot and is_senior)))
}

// The same goes for two departments, in the order that they were added.
pub spec fn Shares.department_pays_before(
  self,
  department: Int,
  other: Int,
  sender_slot: Int,
  needed: Int,
) -> Bool {
  require 0 <= department < @departments.size, 0 <= other < @departments.size
  require 0 <= sender_slot < @machines.size

  home = Int(@machines[sender_slot].department)
  lead =
    @department_over(department, sender_slot, needed) - @department_over(other, sender_slot, needed)
  lead > 0 or (lead == 0 and (department == home or (other != home and department <= other)))
}

pub spec fn Shares.is_furthest_over(self, payer_slot: Int, sender_slot: Int, needed: Int) -> Bool {
  require 0 <= payer_slot < @machines.size, 0 <= sender_slot < @machines.size

  paying = @machines[payer_slot].department
  (every other in 0..@departments.size {
    @department_pays_before(Int(paying), other, sender_slot, needed)
  })
    and every other, machine in @machines {
      machine.department != paying or @pays_before(payer_slot, other, sender_slot, needed)
    }
}

// Whether the pool has room for the sender to hold just this many chunks, once whoever is further
// over than that has been cut back to its level. That's its neighbors, and then other departments.
pub spec fn Shares.fits_fairly(self, sender_slot: Int, chunks: Int) -> Bool {
  opaque

  require 0 <= sender_slot < @machines.size

  if not @has(sender_slot) { return false }
  home_over = @home_over_after_cuts(sender_slot, chunks)
  overs = @ranking.scores.with_item_at(Int(@machines[sender_slot].department), home_over)
  chunks <= @capacity and @promised + total_cut_to(overs, max(home_over, 0)) <= @capacity
}

spec fn Shares.home_over_after_cuts(self, sender_slot: Int, chunks: Int) -> Int {
  require @has(sender_slot)

  machine = @machines[sender_slot]
  home = @departments[machine.department]
  overs = home.ranking.scores.with_item_at(machine.member, chunks - machine.share)
  home.promised + total_cut_to(overs, max(chunks - machine.share, 0)) - home.share
}

spec fn total_cut_to(overs: [Int], level: Int) -> Int { overs.sum(over => min(over, level)) }

pub fn Shares.new(capacity: ChunkCount) -> Shares { Shares { capacity } }

pub fn Shares.add_department(edit self, share: Size) -> DepartmentId fails ShareTooLarge {
  claim fails == (old @departments.sum(department => department.share) + share > @capacity)
  claim if succeeds { @departments[result].share == share } else { identical(self, old self) }

  id = DepartmentId(@departments.size)
  check_available(share, @capacity - @promised)
  @promised += share
  @departments.push(Department { share })
  _ = @ranking.add(-share)
  id
}

pub fn Shares.add_machine(edit self, id: MachineId, department: DepartmentId, share: Size)
    fails ShareTooLarge {
  proved require Int(id.slot) == @machines.size or @machines.get(Int(id.slot))?.is_vacant == true
  proved require Int(department) < @departments.size
  claim fails
    == (promised_in(old @machines, Int(department)) + share > old @departments[department].share)
  claim if succeeds { @machines[id.slot].share == share } else { identical(self, old self) }

  proof department_has_room(self, department, id)
  edit owner = @departments[department]
  check_available(share, owner.share - owner.promised)
  owner.promised += share
  owner.machines.push(id)
  machine = Machine { department, member: owner.ranking.add(-share), share }
  if Int(id.slot) < @machines.size { @machines[id.slot] = machine } else { @machines.push(machine) }
}

// Leaves the slot vacant, and gives its share back to its department.
pub fn Shares.remove_machine(edit self, slot: Slot) {
  proved require @has(Int(slot))
  claim @has_removed(old self, Int(slot))
  claim @total_held() == (old self).total_held() - old @machines[slot].held

  @set_held(slot, 0)
  spec before = self
  Machine { department, member, share, .. } = @machines[slot]
  @machines[slot] = Machine { department, member, share: 0, is_vacant: true }
  edit owner = @departments[department]
  owner.promised -= share
  owner.ranking.remove(member)

  // A new list doesn't keep the space of a department that was once large.
  owner.machines = owner.machines[..member] + owner.machines[member + 1..]
  spec vacated = @machines
  for later in member..owner.machines.size {
    invariant have_moved_up(vacated, @machines, department, member, later)

    prove owner.machines[later] == before.departments[department].machines[later + 1]
    @machines[owner.machines[later].slot].member = later
  }

  prove every i in 0..@departments.size {
    promised_in(@machines, i) == promised_in(vacated, i)
      and held_in(@machines, i) == held_in(vacated, i)
  } by {
    members_change_no_sum(vacated, @machines, i)
  }

  // This is for the sum over all the machines, so any department will do.
  proof members_change_no_sum(vacated, @machines, 0)
  proof leaving_keeps_ranks(before.departments, before.machines, @departments, @machines, Int(slot))
}

// The machine takes its chunks with it, and is the last to have joined its new department.
pub fn Shares.move_machine(edit self, id: MachineId, department: DepartmentId, share: Size)
    fails ShareTooLarge {
  proved require @has(Int(id.slot)) and Int(department) < @departments.size
  claim succeeds == (share <= (old self).available_to(Int(id.slot), department))
  claim if succeeds {
    @has_moved(old self, id, department, share)
  } else {
    identical(self, old self)
  }

  claim @total_held() == (old self).total_held()

  if @machines[id.slot].department == department { return @set_machine_share(id.slot, share) }

  // This is checked before it leaves, so that a failure changes nothing.
  check_available(share, @departments[department].share - @departments[department].promised)
  held = @machines[id.slot].held
  @remove_machine(id.slot)
  @add_machine(id, department, share)
  @set_held(id.slot, held)
}

pub fn Shares.set_department_share(edit self, id: DepartmentId, share: Size)
    fails ShareTooLarge | ShareTooSmall {
  spec others = old @departments.sum(department => department.share) - old @departments[id].share

  proved require Int(id) < @departments.size
  claim succeeds == (promised_in(@machines, Int(id)) <= share and others + share <= @capacity)
  claim if succeeds { @departments[id].share == share } else { identical(self, old self) }

  edit department = @departments[id]
  check_available(share, @capacity - @promised + department.share)
  if share < department.promised {
    fail ShareTooSmall { asked: share, promised: department.promised }
  }

  @promised += share - department.share
  department.share = share
  @ranking.set(Int(id), department.over())
}

pub fn Shares.set_machine_share(edit self, slot: Slot, share: Size) fails ShareTooLarge {
  spec home = old @machines[slot].department
  spec others = promised_in(old @machines, Int(home)) - old @machines[slot].share

  proved require @has(Int(slot))
  claim succeeds == (others + share <= @departments[home].share)
  claim if succeeds { @machines[slot].share == share } else { identical(self, old self) }

  edit machine = @machines[slot]
  edit department = @departments[machine.department]
  check_available(share, department.share - department.promised + machine.share)
  department.promised += share - machine.share
  machine.share = share
  department.ranking.set(machine.member, machine.over())
}

fn check_available(asked: Size, available: Int) fails ShareTooLarge {
  if asked > available { fail ShareTooLarge { asked, available } }
}

// Records how many chunks a machine holds now.
pub fn Shares.set_held(edit self, slot: Slot, held: Size) {
  proved require @has(Int(slot))
  proved require @total_held() - @machines[slot].held + held <= @capacity
  claim @machines
    == (old @machines).with_item_at(Int(slot), Machine { ..old @machines[slot], held })
  claim @has_same_shares(old self)

  // Giving up chunks never leaves less room for anyone.
  claim every sender_slot in 0..@machines.size {
    every chunks: Size {
      if held <= old @machines[slot].held and (old self).fits_fairly(sender_slot, chunks) {
        @fits_fairly(sender_slot, chunks)
      }
    }
  }

  spec before = self
  edit machine = @machines[slot]
  edit department = @departments[machine.department]
  department.held += held - machine.held
  machine.held = held
  department.ranking.set(machine.member, machine.over())
  @ranking.set(Int(machine.department), department.over())
  prove every sender_slot in 0..@machines.size {
    every chunks: Size {
      if held <= before.machines[slot].held and before.fits_fairly(sender_slot, chunks) {
        @fits_fairly(sender_slot, chunks)
      }
    }
  } by {
    still_fits(before, self, sender_slot, chunks)
  }
}

// Returns the machine that has to give up its oldest chunk, when a sender needs more chunks than
// are free. That's the one furthest over its share, in the department furthest over its own. The
// sender is judged as if it had those chunks already, and it loses a tie.
//
// Counted that way, the departments hold more than the pool, so the chosen one is over its share.
// Its machines then hold more than they were promised, so the chosen machine is over its share too.
pub fn Shares.payer(self, sender_slot: Slot, needed: Size) -> Slot {
  proved require @has(Int(sender_slot)) and @total_held() + needed > @capacity
  claim @has(Int(result)) and @is_furthest_over(Int(result), Int(sender_slot), needed)

  // Whoever pays has borrowed, and so has its department.
  claim @machine_over(Int(result), Int(sender_slot), needed) > 0
  claim @department_over(Int(@machines[result].department), Int(sender_slot), needed) > 0

  // It also has a chunk to give, unless the sender is asking for too much.
  claim @machines[result].held > 0 or not @fits_fairly(Int(sender_slot), needed)

  proof too_much_if_furthest_over(self, Int(sender_slot), needed)
  proof some_department_is_over(self, Int(sender_slot), needed)
  proof some_machine_is_over(self, Int(@machines[sender_slot].department), Int(sender_slot), needed)
  machine = @machines[sender_slot]
  home = @departments[machine.department]
  furthest = @ranking.leader()
  if furthest.score > home.over() + needed {
    // This department is over its share, so it has a machine to choose.
    proof some_machine_is_over(self, furthest.member, Int(sender_slot), needed)
    department = @departments[furthest.member]
    return department.machines[department.ranking.leader().member].slot
  }

  neighbor = home.ranking.leader()
  if neighbor.score > machine.over() + needed {
    home.machines[neighbor.member].slot
  } else {
    sender_slot
  }
}

// Whether a sender can have this many chunks for one message, once it has given up all else.
pub fn Shares.can_hold(self, sender_slot: Slot, chunks: Size, free_count: Size) -> Bool {
  proved require @has(Int(sender_slot)) and @total_held() + free_count == @capacity
  claim result == @fits_fairly(Int(sender_slot), chunks)
  claim if chunks <= @machines[sender_slot].share
      or chunks <= @machines[sender_slot].held + free_count {
    result
  }

  proof what_cuts_free(self, Int(sender_slot), chunks)
  machine = @machines[sender_slot]
  if chunks <= machine.share or chunks <= machine.held + free_count { return true }
  if chunks > @capacity { return false }

  home = @departments[machine.department]
  shortfall = chunks - machine.held - free_count
  from_neighbors = home.ranking.total_above(chunks - machine.share, shortfall)
  home_over = home.over() + chunks - machine.held - from_neighbors
  if from_neighbors == shortfall or home_over <= 0 { return true }

  // The department is growing, so its own place in the ranking is below this level.
  rest = shortfall - from_neighbors
  @ranking.total_above(home_over, rest) == rest
}

// These are negative while part of the share is idle.
fn Machine.over(self) -> Int { @held - @share }
fn Department.over(self) -> Int { @held - @share }
