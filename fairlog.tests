test "each failure says what was wrong" {
  expect "{NameTaken { name: "desk" }}" == "there's already a machine named desk"
  expect "{NoRoom { size: 900, guaranteed_size: 492 }}"
    == "this sender can't be given room for a message of 900 bytes"
  expect "{ShareTooLarge { asked: 4, available: 3 }}"
    == "a share of 4 chunks is more than the 3 available"
  expect "{ShareTooSmall { asked: 4, promised: 5 }}"
    == "a share of 4 chunks is less than the 5 promised to the department's machines"
}

test "the guaranteed size stops at the largest text that a header can describe" {
  // No message is added, so this doesn't need the memory that such a share would.
  var log = LogBuffer { ..LogBuffer.new(1, 1024), shares: Shares.new(1 << 23) }
  machine = log.add_machine(log.add_department(1 << 23), "archive", 1 << 23)
  expect log.guaranteed_size(machine) == (1 << 32) - 1
  expect log.accepts(machine, (1 << 32) - 1) and not log.accepts(machine, 1 << 32)
}
