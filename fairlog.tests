import ./tests/entries { arrival_of }

test "each failure says what was wrong" {
  expect "{NameTaken { name: "desk" }}" == "there's already a machine named desk"
  expect "{MachineRemoved { machine: shares.unused_id() }}" == "this machine has been removed"
  expect "{NoRoom { size: 900, guaranteed_size: 492 }}"
    == "this sender can't be given room for a message of 900 bytes"
  expect "{ShareTooLarge { asked: 4, available: 3 }}"
    == "a share of 4 chunks is more than the 3 available"
  expect "{ShareTooSmall { asked: 4, promised: 5 }}"
    == "a share of 4 chunks is less than the 5 promised to the department's machines"
}

test "the guaranteed size stops at the largest text that a header can describe" {
  // No message is added, so this doesn't need the memory that such a share would.
  var log = LogBuffer { ..LogBuffer.new(1, 1024), shares: Shares.new(1 << 23) }
  machine = log.add_machine(log.add_department(1 << 23), "archive", 1 << 23)
  expect log.guaranteed_size(machine) == (1 << 32) - 1
  expect log.accepts(machine.slot, (1 << 32) - 1) and not log.accepts(machine.slot, 1 << 32)
}

test "arrival numbers go on past 32 bits" {
  start = each(1 << 31, 1 << 32, 1 << 55) - 3
  var log = LogBuffer { ..LogBuffer.new(4, 50), last_arrival: start }
  machine = log.add_machine(log.add_department(4), "printer", 4)
  for _ in 0..10 { log.add(machine, Moment.epoch(), "jam..") }

  // The first two are lost. The last read is near enough to the end to use the journal.
  arrivals = List.filled_by(9, i => start + 2 + i)
  expect log.history(machine).map(arrival_of) == arrivals
  expect log.timeline(after: start + 4).map(arrival_of) == arrivals[3..]
  expect log.timeline(after: start + 7).map(arrival_of) == arrivals[6..]
}

test "a follower within 4,096 messages doesn't ask each machine" {
  var log = LogBuffer.new(5000, 50)
  machine = log.add_machine(log.add_department(1), "printer", 1)
  for _ in 0..5000 { log.add(machine, Moment.epoch(), "jam") }
  expect log.timeline(after: 5000 - 4096).merge is none
  expect log.timeline(after: 5000 - 4097).merge is not none
}
