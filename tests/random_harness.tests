// The harness for long random runs, in which machines compete for a pool. Its users are
// random_against_model.tests and random_against_rules.tests.
import fairlog { DepartmentId, Expiry, LogBuffer, MachineId }
import random { Rng }
import ./model { PlainLog, PlainMachine }

pub const steps_in_a_run = 150

// A log and its plain version, which always have the same departments, machines and shares. The
// ids in the first two lists are in the plain version's order.
pub data Pair {
  log: LogBuffer,
  plain: PlainLog,
  departments: List<DepartmentId> = [],
  machines: List<MachineId> = [],
  removed: List<MachineId> = [],
}

// `sender` is a position in the pair's `machines`.
pub data Send { sender: Int, time: Moment, text: List<u8> }

pub fn Pair.new(chunk_count: Int, chunk_size: Int) -> Pair {
  Pair { log: LogBuffer.new(chunk_count, chunk_size), plain: PlainLog { chunk_count, chunk_size } }
}

pub fn Pair.random(edit rng: Rng, max_chunks: Int = 40) -> Pair {
  var pair = Pair.new(rng.between(1, max_chunks), [1, 7, 20, 21, 48, 64, 150][rng.below(7)])
  for _ in 0..rng.between(1, 4) {
    pair.add_department(random_share(edit rng, pair.unpromised()))
  }

  for _ in 0..rng.between(1, 5) { pair.add_machine(edit rng) }
  pair
}

// Makes up a message. The first machines are the noisiest, and the times are in no order.
pub fn Pair.draw_send(self, edit rng: Rng) -> Send {
  largest = if rng.chance(0.15) { @plain.chunk_count * @plain.chunk_size } else { 12 }
  Send {
    sender: rng.below(rng.below(@machines.size) + 1),
    time: Moment.from_seconds(rng.between(-9, 9)),
    text: rng.bytes(rng.below(largest + 1)),
  }
}

// Returns false if the message is refused. The plain version isn't told of it.
pub fn Pair.send_to_log(edit self, send: Send) -> ignorable Bool {
  @log.add(@machines[send.sender], send.time, send.text) catch _ { return false }
  true
}

// The two have to agree on whether the message is accepted, and on what each machine then holds.
pub fn Pair.send_to_both(edit self, send: Send) {
  expect @send_to_log(send) == @plain.add(send.sender, send.time, send.text)
  @expect_same_chunks_held()
}

// The two have to agree on what they report, and on what each machine then holds.
pub fn Pair.expire_both(edit self, cutoff: Moment) -> ignorable Expiry {
  expiry = @log.expire(cutoff)
  expect expiry == @plain.expire(cutoff)
  @expect_same_chunks_held()
  expiry
}

fn Pair.expect_same_chunks_held(self) {
  expect @machines.map(machine => @log.machine_status(machine).held) == @plain.held()
}

// Now and then changes a share, adds, removes or moves a machine, or expires some messages.
pub fn Pair.change_at_random(edit self, edit rng: Rng) {
  if rng.chance(0.03) { @add_machine(edit rng) }
  if rng.chance(0.03) { @change_department_share(edit rng) }
  if rng.chance(0.03) { @change_machine_share(edit rng) }
  if rng.chance(0.03) {
    // Their reports aren't compared, since the plain version may not have been sent the messages.
    cutoff = Moment.from_seconds(rng.between(-9, 9))
    @log.expire(cutoff)
    _ = @plain.expire(cutoff)
  }

  @turn_over(edit rng)
}

// Now and then a machine comes, goes or moves.
pub fn Pair.turn_over(edit self, edit rng: Rng) {
  if rng.chance(0.03) { @add_machine(edit rng) }
  if rng.chance(0.03) { @remove_machine(edit rng) }
  if rng.chance(0.03) { @move_machine(edit rng) }
}

pub fn Pair.add_department(edit self, share: Int) {
  @departments.push(@log.add_department(share))
  @plain.department_shares.push(share)
}

pub fn Pair.add_machine(edit self, edit rng: Rng) {
  department = rng.below(@departments.size)
  share = random_share(edit rng, @unpromised_in(department))
  name = "m{@machines.size + @removed.size}"
  id = @log.add_machine(@departments[department], name, share)
  @machines.push(id)
  @plain.machines.push(PlainMachine { id, department, share })
}

// The last machine stays, so that there's always a sender.
pub fn Pair.remove_machine(edit self, edit rng: Rng) {
  if @machines.size == 1 { return }
  m = rng.below(@machines.size)
  @log.remove_machine(@machines[m])
  @removed.push(@machines.remove(m))
  @plain.remove(m)
}

pub fn Pair.move_machine(edit self, edit rng: Rng) {
  m = rng.below(@machines.size)
  d = rng.below(@departments.size)
  is_staying = @plain.machines[m].department == d
  own_share = if is_staying { @plain.machines[m].share } else { 0 }
  share = random_share(edit rng, @unpromised_in(d) + own_share)
  @log.move_machine(@machines[m], @departments[d], share)
  if not is_staying { @machines.push(@machines.remove(m)) }
  @plain.move(m, d, share)
}

pub fn Pair.change_department_share(edit self, edit rng: Rng) {
  d = rng.below(@departments.size)
  spare = @unpromised_in(d)
  available = @unpromised() + spare
  @plain.department_shares[d] += random_share(edit rng, available) - spare
  @log.set_department_share(@departments[d], @plain.department_shares[d])
}

pub fn Pair.change_machine_share(edit self, edit rng: Rng) {
  m = rng.below(@machines.size)
  available = @unpromised_in(@plain.machines[m].department) + @plain.machines[m].share
  @plain.machines[m].share = random_share(edit rng, available)
  @log.set_machine_share(@machines[m], @plain.machines[m].share)
}

pub fn Pair.unpromised(self) -> Int { @plain.chunk_count - @plain.department_shares.sum() }

fn Pair.unpromised_in(self, department: Int) -> Int {
  members = @plain.machines.filter(machine => machine.department == department)
  @plain.department_shares[department] - members.sum(machine => machine.share)
}

// Often takes all that's available, since a pool that's fully promised is the hardest case.
fn random_share(edit rng: Rng, available: Int) -> Int {
  if rng.chance(0.25) { available } else { rng.below(available / 2 + 1) }
}
