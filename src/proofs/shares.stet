// Why whoever is furthest over has something to give up.
part of shares

spec fn ranks_departments(ranking: Ranking, departments: [Department]) -> Bool {
  ranking.scores.size == departments.size and every i, department in departments {
    ranking.scores[i] == department.held - department.share
  }
}

// A department lists just its own machines, with their scores.
spec fn ranks_machines(departments: [Department], machines: [Machine]) -> Bool {
  (every i, department in departments { lists_members(department, i, machines) })
    and every slot, machine in machines {
      if machine.is_vacant {
        machine.share == 0 and machine.held == 0
      } else {
        departments.get(Int(machine.department)) is some(home)
          and machine.member < home.machines.size
          and Int(home.machines[machine.member].slot) == slot
      }
    }
}

spec fn lists_members(department: Department, index: Int, machines: [Machine]) -> Bool {
  department.ranking.scores.size == department.machines.size
    and every member, id in department.machines {
      machines.get(Int(id.slot)) is some(machine)
        and not machine.is_vacant
        and Int(machine.department) == index
        and machine.member == member
        and department.ranking.scores[member] == machine.held - machine.share
    }
}

// Each member has a slot of its own, so a department's ranking can't run out before the slots do.
proof fn department_has_room(shares: Shares, department: DepartmentId, id: MachineId) {
  spec members = shares.departments[department].machines

  require Int(department) < shares.departments.size, not shares.has(Int(id.slot))

  claim members.size < 1 << 32

  pigeonhole_in_range(members + [id], member => Int(member.slot), 0, 1 << 32)
}

// This department's members after `gap`, up to `last`, are each one place earlier than they were.
spec fn have_moved_up(
  were: [Machine],
  machines: [Machine],
  department: DepartmentId,
  gap: Int,
  last: Int,
) -> Bool {
  machines.size == were.size and every i, was in were {
    is_later = not was.is_vacant and was.department == department and gap < was.member <= last
    machines[i] == Machine { ..was, member: machines[i].member }
      and machines[i].member == was.member - if is_later { 1 } else { 0 }
  }
}

proof fn members_change_no_sum(a: [Machine], b: [Machine], department: Int) {
  require a.size == b.size,
    every i, machine in a { b[i] == Machine { ..machine, member: b[i].member } }
  claim promised_in(a, department) == promised_in(b, department)
  claim held_in(a, department) == held_in(b, department)
  claim a.sum(machine => machine.held) == b.sum(machine => machine.held)
  decreases a.size

  if a.size > 0 { members_change_no_sum(a[1..], b[1..], department) }
}

proof fn leaving_keeps_ranks(
  before: [Department],
  were: [Machine],
  departments: [Department],
  machines: [Machine],
  slot: Int,
) {
  spec gone = were[slot]
  spec home = Int(gone.department)
  spec vacated = were.with_item_at(slot, Machine { ..gone, share: 0, held: 0, is_vacant: true })

  require ranks_machines(before, were), 0 <= slot < were.size, not gone.is_vacant
  require departments.size == before.size
  require every i, was in before { i == home or identical(departments[i], was) }
  require departments[home].machines == before[home].machines.without(gone.member)
  require departments[home].ranking.scores == before[home].ranking.scores.without(gone.member)
  require have_moved_up(
    vacated,
    machines,
    gone.department,
    gone.member,
    departments[home].machines.size,
  )

  claim ranks_machines(departments, machines)
}

proof fn some_department_is_over(shares: Shares, sender_slot: Int, needed: Int) {
  spec departments = shares.departments

  require 0 <= sender_slot < shares.machines.size, needed >= 0
  require shares.total_held() + needed > shares.capacity

  claim any i in 0..departments.size { shares.department_over(i, sender_slot, needed) > 0 }

  home = Int(shares.machines[sender_slot].department)
  if every i in 0..departments.size { shares.department_over(i, sender_slot, needed) <= 0 } {
    sum_le(departments.without(home), department => department.held, department => department.share)
  }
}

proof fn some_machine_is_over(shares: Shares, department: Int, sender_slot: Int, needed: Int) {
  spec machines = shares.machines

  require 0 <= sender_slot < machines.size, 0 <= department < shares.departments.size, needed >= 0

  claim if shares.department_over(department, sender_slot, needed) > 0 {
    any i, machine in machines {
      Int(machine.department) == department and shares.machine_over(i, sender_slot, needed) > 0
    }
  }
}

proof fn cut_leaves_the_rest(overs: [Int], level: Int) {
  claim total_cut_to(overs, level) == overs.sum() - total_over(overs, level)
  claim total_over(overs, level) >= 0
}

proof fn cut_is_lower(lower: [Int], low: Int, higher: [Int], high: Int) {
  require lower.size == higher.size, low <= high
  require every i in 0..lower.size { lower[i] <= higher[i] }
  claim total_cut_to(lower, low) <= total_cut_to(higher, high)
  decreases lower.size

  if lower.size > 0 { cut_is_lower(lower[1..], low, higher[1..], high) }
}

// Restates `fits_fairly` by the totals that the rankings can find.
proof fn what_cuts_free(shares: Shares, sender_slot: Int, chunks: Int) {
  spec machine = shares.machines[sender_slot]
  spec home = shares.departments[machine.department]
  spec from_neighbors = total_over(home.ranking.scores, chunks - machine.share)
  spec growth = chunks - machine.held - from_neighbors
  spec home_over = home.held - home.share + growth
  spec from_others = total_over(shares.ranking.scores, home_over)
  spec shortfall = shares.total_held() + growth - shares.capacity

  require shares.has(sender_slot), chunks >= 0

  claim if chunks <= machine.share
      or shares.total_held() + chunks - machine.held <= shares.capacity {
    shares.fits_fairly(sender_slot, chunks)
  } else {
    shares.fits_fairly(sender_slot, chunks)
      == (chunks <= shares.capacity
        and (shortfall <= 0 or home_over <= 0 or shortfall <= from_others))
  }

  level = max(chunks - machine.share, 0)
  neighbors = home.ranking.scores.with_item_at(machine.member, chunks - machine.share)
  after = shares.home_over_after_cuts(sender_slot, chunks)
  overs = shares.ranking.scores.with_item_at(Int(machine.department), after)
  prove machine.share <= home.share <= shares.capacity and machine.held <= shares.total_held()
  cut_leaves_the_rest(neighbors, level)
  cut_leaves_the_rest(overs, max(after, 0))
  prove if chunks <= machine.share { total_cut_to(neighbors, 0) <= 0 and after <= 0 }
  prove if after <= 0 { total_cut_to(overs, 0) <= 0 }
}

proof fn still_fits(before: Shares, after: Shares, sender_slot: Int, chunks: Int) {
  require before.has(sender_slot), before.machines.size == after.machines.size

  spec machine = before.machines[sender_slot]
  spec was = before.departments[machine.department]
  spec home = after.departments[machine.department]

  require before.capacity == after.capacity, before.promised == after.promised
  require after.machines[sender_slot]
    == Machine { ..machine, held: after.machines[sender_slot].held }
  require was.share == home.share, was.promised == home.promised
  require is_no_higher(home.ranking.scores, was.ranking.scores)
  require is_no_higher(after.ranking.scores, before.ranking.scores)
  require before.fits_fairly(sender_slot, chunks)

  claim after.fits_fairly(sender_slot, chunks)

  low = after.home_over_after_cuts(sender_slot, chunks)
  high = before.home_over_after_cuts(sender_slot, chunks)
  cut_is_lower(
    after.ranking.scores.with_item_at(Int(machine.department), low),
    max(low, 0),
    before.ranking.scores.with_item_at(Int(machine.department), high),
    max(high, 0),
  )
}

spec fn is_no_higher(lower: [Int], higher: [Int]) -> Bool {
  lower.size == higher.size and every i in 0..lower.size { lower[i] <= higher[i] }
}

// If a sender with nothing is the furthest over, cutting the others back frees nothing.
proof fn too_much_if_furthest_over(shares: Shares, sender_slot: Int, chunks: Int) {
  spec machine = shares.machines[sender_slot]
  spec home = shares.departments[machine.department]
  spec home_over = home.held - home.share + chunks

  require shares.has(sender_slot), chunks >= 0
  require shares.total_held() + chunks > shares.capacity

  claim if machine.held == 0
      and chunks > machine.share
      and home_over > 0
      and (every over in home.ranking.scores { over <= chunks - machine.share })
      and (every over in shares.ranking.scores { over <= home_over }) {
    not shares.fits_fairly(sender_slot, chunks)
  }
}
