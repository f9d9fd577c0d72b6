// How departments and machines are added, and how their shares are changed.
part of fairlog

pub data NameTaken { name: Text }

NameTaken is Shown {
  fn text(self) -> Text { "there's already a machine named {@name}" }
}

pub fn LogBuffer.add_department(edit self, share: Size) -> DepartmentId fails ShareTooLarge {
  claim fails == (share > (old @shares).unpromised())
  claim if fails { identical(self, old self) }
  claim if succeeds {
    Int(result) == old @shares.departments.size
      and @shares.department_shares() == (old @shares).department_shares() + [share]
      and @shares.machines == old @shares.machines
      and @removed[result] == RemovedTotals {}
  }

  department = @shares.add_department(share)
  @removed.push(RemovedTotals {})
  department
}

// A machine can be added at any time. If its share is lent out, it's taken back as it's needed.
pub fn LogBuffer.add_machine(
  edit self,
  department: DepartmentId,
  name: Str,
  share: Size,
) -> MachineId fails NameTaken | ShareTooLarge {
  claim fails
    == ((old self).machine_named(name) is not none
      or share > (old @shares).unpromised_in(department))
  claim if fails { identical(self, old self) }
  claim if succeeds {
    result.number == old @roster.added
      and (every m: MachineId { @has(m) == ((old self).has(m) or m == result) })
      and not (old self).has(result)
      and @shares.machines[result.slot].department == department
      and @shares.machines[result.slot].share == share
      and @name(result) == name
      and @accepted(result) == []
      and @senders[result.slot].refused == Refusals {}
      and @senders[result.slot].gap.all == []
      and (every i, other in old @shares.machines {
        other.is_vacant or @shares.machines[i] == other
      })
      and @shares.department_shares() == (old @shares).department_shares()
  }

  // It's the last to have joined its department.
  claim if succeeds {
    every i, was in old @shares.departments {
      @shares.departments[i].machines
        == if i == Int(department) { was.machines + [result] } else { was.machines }
    }
  }

  // A slot is added only if all of them are in use.
  claim @senders.items.size == old @senders.items.size
    or (@senders.items.size == old @senders.items.size + 1
      and every account in old @shares.machines { not account.is_vacant })

  @check_department(department)
  if @roster.find(name) is not none { fail NameTaken { name } }
  machine = @roster.next_id()
  @shares.add_machine(machine, department, share)
  @roster.add(machine, name)

  // A slot that was vacant already has a blank Sender.
  if Int(machine.slot) == @senders.items.size {
    proof chains.holds_new_chain(@pool, Int(machine.slot))
    @senders.push(Sender { chain: Chain.new(Int(machine.slot)) })
    proof new_sender_keeps_marks(old @senders.items, @senders.items)
  }

  proof joining_keeps_order(
    @journal.all,
    old @roster,
    old @senders.items,
    @roster,
    @senders.items,
    machine,
  )
  machine
}

// Lowering a share drops nothing. What's held beyond the new one is on loan from then on.
pub fn LogBuffer.set_department_share(edit self, department: DepartmentId, share: Size)
    fails ShareTooLarge | ShareTooSmall {
  spec growth = share - old @shares.departments[department].share

  claim fails
    == (growth > (old @shares).unpromised() or -growth > (old @shares).unpromised_in(department))
  claim identical(self, if succeeds { LogBuffer { ..old self, shares: @shares } } else { old self })
  claim if succeeds {
    @shares.department_shares()
        == (old @shares).department_shares().with_item_at(Int(department), share)
      and @shares.machines == old @shares.machines
  }

  @check_department(department)
  @shares.set_department_share(department, share)
}

// Like `set_department_share`, this drops nothing. A machine with a share of 0 only borrows.
pub fn LogBuffer.set_machine_share(edit self, machine: MachineId, share: Size)
    fails MachineRemoved | ShareTooLarge {
  spec was = old @shares.machines[machine.slot]

  claim (fails MachineRemoved(_)) == not (old self).has(machine)
  claim fails
    == (not (old self).has(machine)
      or share - was.share > (old @shares).unpromised_in(was.department))
  claim identical(self, if succeeds { LogBuffer { ..old self, shares: @shares } } else { old self })
  claim if succeeds {
    @shares.machines
        == (old @shares.machines).with_item_at(Int(machine.slot), Machine { ..was, share })
      and @shares.department_shares() == (old @shares).department_shares()
  }

  @check_machine(machine)
  @shares.set_machine_share(machine.slot, share)
}
