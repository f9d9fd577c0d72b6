// How a machine leaves its department, by being removed or moved.
part of fairlog

// Discards a machine's history, and frees its chunks, its share and its name. Returns its last
// status, which is also added to its department's removed totals.
pub fn LogBuffer.remove_machine(edit self, machine: MachineId) -> ignorable MachineStatus
    fails MachineRemoved {
  spec slot = Int(machine.slot)

  claim succeeds == (old self).has(machine)
  claim if fails { identical(self, old self) }
  claim if succeeds {
    (old self).is_status(machine, result) and @has_removed(machine)
  }

  // Its counts go to its department's totals, and to no other's.
  claim if succeeds {
    every i, was in old @removed.items {
      if i == Int(result.department) {
        @removed.items[i].adds(was, result)
      } else {
        @removed.items[i] == was
      }
    }
  }

  // Its chunks are free, and its share is its department's to promise again.
  claim if succeeds {
    @pool.free_count == old @pool.free_count + result.held
      and @shares.has_removed(old @shares, slot)
  }

  // Nobody else loses a name or any history, and the arrival numbers go on as they were.
  claim every m: MachineId {
    m == machine
      or (@name(m) == (old self).name(m) and identical(@sender_of(m), (old self).sender_of(m)))
  }

  claim @last_arrival == old @last_arrival and @senders.items.size == old @senders.items.size

  last = @machine_status(machine)
  @removed[last.department] = @removed[last.department].with_another(last)
  @pool.drop_all(edit @senders[machine.slot].chain)
  @senders[machine.slot] = Sender { chain: Chain.new(Int(machine.slot)) }
  proof all_are_still_held(old @pool, old @senders.items, @pool, @senders.items, slot)
  proof blank_sender_keeps_marks(old @senders.items, @senders.items, slot)

  // The senders' counts go down by just what the removed totals have gained.
  proof one_sender_changes_counts(old @senders.items, @senders.items, slot)
  @shares.remove_machine(machine.slot)
  @roster.remove(machine)
  proof leaving_keeps_order(
    @journal.all,
    old @roster,
    old @senders.items,
    @roster,
    @senders.items,
    machine,
  )
  last
}

// Gives a machine a share of another department, and its old share back to the one that it leaves.
// This drops nothing, even if its chunks put the new department over its share. A move to its own
// department only changes its share.
pub fn LogBuffer.move_machine(edit self, machine: MachineId, department: DepartmentId, share: Size)
    fails MachineRemoved | ShareTooLarge {
  spec is_here = (old self).has(machine)

  claim (fails MachineRemoved(_)) == not is_here
  claim if is_here {
    succeeds == (share <= (old @shares).available_to(Int(machine.slot), department))
  }

  // No history, count or name changes.
  claim identical(self, if succeeds { LogBuffer { ..old self, shares: @shares } } else { old self })
  claim if succeeds { @shares.has_moved(old @shares, machine, department, share) }

  @check_department(department)
  @check_machine(machine)
  @shares.move_machine(machine, department, share)
}
