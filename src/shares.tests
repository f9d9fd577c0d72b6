fn id_of(number: Size) -> MachineId { MachineId { number, slot: Slot(number) } }

test "shares can't promise more than there is" {
  var shares = Shares.new(10)
  physics = shares.add_department(7)
  expect shares.add_department(4) fails ShareTooLarge { asked: 4, available: 3 }
  expect shares.add_department(3) succeeds

  shares.add_machine(id_of(0), physics, 5)
  expect shares.add_machine(id_of(1), physics, 3) fails ShareTooLarge { asked: 3, available: 2 }
  expect shares.add_machine(id_of(1), physics, 2) succeeds
}

// Fills a pool of 20 chunks. It has two departments with shares of 10, and each has two machines
// with shares of 3. Returns the number of the machine that pays when machine 0 needs more.
fn payer_for_first(held: [Size; 4], needed: Size) -> Int {
  var shares = Shares.new(20)
  departments = [shares.add_department(10), shares.add_department(10)]
  for i, count in held {
    shares.add_machine(id_of(i), departments[i / 2], 3)
    shares.set_held(Slot(i), count)
  }

  Int(shares.payer(Slot(0), needed))
}

test payer_for_first {
  // The sender is the noisy one.
  [14, 2, 2, 2], 1 => 0

  // Its neighbor is.
  [2, 14, 2, 2], 1 => 1

  // A machine in the other department is.
  [2, 2, 2, 14], 1 => 3

  // Machine 3 is the furthest over, but it has only borrowed from its own department.
  [4, 6, 0, 10], 1 => 1

  // The sender loses a tie between machines, and one between departments.
  [5, 6, 4, 5], 1  => 0
  [9, 0, 5, 6], 2  => 0
  [9, 0, 5, 6], 1  => 3

  // All that it asks for counts against it.
  [3, 7, 5, 5], 3  => 1
  [3, 7, 5, 5], 4  => 0
}
