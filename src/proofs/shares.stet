// Why whoever is furthest over has something to give up.
part of shares

spec fn ranks_departments(ranking: Ranking, departments: [Department]) -> Bool {
  ranking.scores.size == departments.size and every i, department in departments {
    ranking.scores[i] == department.held - department.share
  }
}

// A department lists just its own machines, in the order that they were added, with their scores.
spec fn ranks_machines(departments: [Department], machines: [Machine]) -> Bool {
  (every i, department in departments { lists_members(department, i, machines) })
    and every id, machine in machines {
      departments.get(Int(machine.department)) is some(home)
        and machine.member < home.machines.size
        and Int(home.machines[machine.member]) == id
    }
}

spec fn lists_members(department: Department, index: Int, machines: [Machine]) -> Bool {
  department.ranking.scores.size == department.machines.size
    and (every member, id in department.machines {
      Int(id) < machines.size
        and Int(machines[Int(id)].department) == index
        and machines[Int(id)].member == member
        and department.ranking.scores[member] == machines[Int(id)].held - machines[Int(id)].share
    })
    and every later in 0..department.machines.size {
      every earlier in 0..later { department.machines[earlier] < department.machines[later] }
    }
}

proof fn some_department_is_over(shares: Shares, sender: Int, needed: Int) {
  spec departments = shares.departments

  require 0 <= sender < shares.machines.size, needed >= 0
  require shares.total_held() + needed > shares.capacity

  claim any i in 0..departments.size { shares.department_over(i, sender, needed) > 0 }

  home = Int(shares.machines[sender].department)
  if every i in 0..departments.size { shares.department_over(i, sender, needed) <= 0 } {
    prove every i in 0..departments.size { departments[i].held <= departments[i].share } by {
      prove shares.department_over(i, sender, needed) <= 0
    }

    prove shares.department_over(home, sender, needed) <= 0
    sum_without(departments, home, department => department.held)
    sum_without(departments, home, department => department.share)
    sum_le(departments.without(home), department => department.held, department => department.share)
  }
}

proof fn some_machine_is_over(shares: Shares, department: Int, sender: Int, needed: Int) {
  spec machines = shares.machines

  require 0 <= sender < machines.size, 0 <= department < shares.departments.size, needed >= 0

  claim if shares.department_over(department, sender, needed) > 0 {
    any i, machine in machines {
      Int(machine.department) == department and shares.machine_over(i, sender, needed) > 0
    }
  }

  if every i, machine in machines {
    Int(machine.department) != department or shares.machine_over(i, sender, needed) <= 0
  } {
    others = machines.without(sender)
    prove every machine in others {
      Int(machine.department) != department or machine.held <= machine.share
    }

    prove held_in(others, department) <= promised_in(others, department)
    prove Int(machines[sender].department) != department
      or shares.machine_over(sender, sender, needed) <= 0
  }
}
