// The definitions by which `add` claims to be fair. Only the claims and their proofs use them.
part of fairlog

// A machine is safe from a sender if it's within its share, or if it's in another department that's
// within its own.
spec fn is_protected(shares: Shares, slot: Int, sender_slot: Int) -> Bool {
  account = shares.machines.get(slot) else return false
  home = shares.machines.get(sender_slot)?.department else return false
  department = Int(account.department)
  slot != sender_slot
    and (account.held <= account.share
      or (account.department != home
        and held_in(shares.machines, department) <= shares.departments[department].share))
}

spec fn loses(were: [Sender], senders: [Sender], slot: Int) -> Bool {
  were.get(slot) is some(was)
    and senders.get(slot) is some(sender)
    and sender.chain.lost.messages > was.chain.lost.messages
}

// A machine that lost something was ahead, in the order of paying, of each machine in its
// department that lost nothing. Its department was ahead of each other one in which nobody lost
// anything.
spec fn spares_the_least_over(
  shares: Shares,
  were: [Sender],
  senders: [Sender],
  sender_slot: Int,
  needed: Int,
) -> Bool {
  0 <= sender_slot < shares.machines.size and every payer_slot, account in shares.machines {
    if loses(were, senders, payer_slot) {
      (every other, neighbor in shares.machines {
        neighbor.department != account.department
          or loses(were, senders, other)
          or shares.pays_before(payer_slot, other, sender_slot, needed)
      })
        and every other in 0..shares.departments.size {
          (any i, member in shares.machines {
            Int(member.department) == other and loses(were, senders, i)
          }) or shares.department_pays_before(Int(account.department), other, sender_slot, needed)
        }
    }
  }
}

// The chunks that a sender and its department hold once its message is stored.
spec data Holding { slot: Int, held: Int, department_held: Int }

// A neighbor that lost something was further over than the sender is now. If a machine elsewhere
// did, its department was further over than the sender's is now.
spec fn spares_the_more_modest(
  shares: Shares,
  were: [Sender],
  senders: [Sender],
  holding: Holding,
) -> Bool {
  own = shares.machines.get(holding.slot) else return false
  every payer_slot, account in shares.machines {
    if payer_slot != holding.slot and loses(were, senders, payer_slot) {
      if account.department == own.department {
        account.held - account.share > holding.held - own.share
      } else {
        held_in(shares.machines, Int(account.department))
            - shares.departments[account.department].share
          > holding.department_held - shares.departments[own.department].share
      }
    }
  }
}
