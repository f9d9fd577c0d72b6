// Long random runs, in which machines compete for a pool.
import fairlog {
  Amount, Closing, DepartmentId, Entries, Entry, Expiry, LogBuffer, Loss, MachineId, MachineRemoved,
  MachineStatus, Message, Refusals, RemovedTotals,
}
import random { Rng }
import ./entries { amount_of, arrival_of, number_of }
import ./model { PlainLog, PlainMachine }

const steps_in_a_run = 150

// A log and its plain version, which are given the same calls.
type Pair {
  log: LogBuffer,
  plain: PlainLog,
  departments: List<DepartmentId> = [],
  machines: List<MachineId> = [],
  removed: List<MachineId> = [],
}

data Send { sender: Int, time: Moment, text: List<u8> }

fn Pair.new(chunk_count: Int, chunk_size: Int) -> Pair {
  Pair { log: LogBuffer.new(chunk_count, chunk_size), plain: PlainLog { chunk_count, chunk_size } }
}

fn Pair.random(edit rng: Rng, max_chunks: Int = 40) -> Pair {
  var pair = Pair.new(rng.between(1, max_chunks), [1, 7, 20, 21, 48, 64, 150][rng.below(7)])
  for _ in 0..rng.between(1, 4) {
    pair.add_department(random_share(edit rng, pair.unpromised()))
  }

  for _ in 0..rng.between(1, 5) { pair.add_machine(edit rng) }
  pair
}

fn Pair.unpromised(self) -> Int { @plain.chunk_count - @plain.department_shares.sum() }

fn Pair.add_department(edit self, share: Int) {
  @departments.push(@log.add_department(share))
  @plain.department_shares.push(share)
}

// Often takes all that's available, since a pool that's fully promised is the hardest case.
fn random_share(edit rng: Rng, available: Int) -> Int {
  if rng.chance(0.25) { available } else { rng.below(available / 2 + 1) }
}

fn Pair.unpromised_in(self, department: Int) -> Int {
  members = @plain.machines.filter(machine => machine.department == department)
  @plain.department_shares[department] - members.sum(machine => machine.share)
}

fn Pair.add_machine(edit self, edit rng: Rng) {
  department = rng.below(@departments.size)
  share = random_share(edit rng, @unpromised_in(department))
  name = "m{@machines.size + @removed.size}"
  id = @log.add_machine(@departments[department], name, share)
  @machines.push(id)
  @plain.machines.push(PlainMachine { id, department, share })
}

// The last machine stays, so that there's always a sender.
fn Pair.remove_machine(edit self, edit rng: Rng) {
  if @machines.size == 1 { return }
  m = rng.below(@machines.size)
  @log.remove_machine(@machines[m])
  @removed.push(@machines.remove(m))
  @plain.remove(m)
}

fn Pair.move_machine(edit self, edit rng: Rng) {
  m = rng.below(@machines.size)
  d = rng.below(@departments.size)
  is_staying = @plain.machines[m].department == d
  own_share = if is_staying { @plain.machines[m].share } else { 0 }
  share = random_share(edit rng, @unpromised_in(d) + own_share)
  @log.move_machine(@machines[m], @departments[d], share)
  if not is_staying { @machines.push(@machines.remove(m)) }
  @plain.move(m, d, share)
}

// Now and then a machine comes, goes or moves.
fn Pair.turn_over(edit self, edit rng: Rng) {
  if rng.chance(0.03) { @add_machine(edit rng) }
  if rng.chance(0.03) { @remove_machine(edit rng) }
  if rng.chance(0.03) { @move_machine(edit rng) }
}

fn Pair.change_department_share(edit self, edit rng: Rng) {
  d = rng.below(@departments.size)
  spare = @unpromised_in(d)
  available = @unpromised() + spare
  @plain.department_shares[d] += random_share(edit rng, available) - spare
  @log.set_department_share(@departments[d], @plain.department_shares[d])
}

fn Pair.change_machine_share(edit self, edit rng: Rng) {
  m = rng.below(@machines.size)
  available = @unpromised_in(@plain.machines[m].department) + @plain.machines[m].share
  @plain.machines[m].share = random_share(edit rng, available)
  @log.set_machine_share(@machines[m], @plain.machines[m].share)
}

// Returns what the log reports, and what the plain version does.
fn Pair.expire(edit self, cutoff: Moment) -> ignorable (Expiry, Expiry) {
  (@log.expire(cutoff), @plain.expire(cutoff))
}

// Now and then changes the setup or expires some messages, and then makes up a message. The first
// machines are the noisiest, and the times are in no order.
fn Pair.next_send(edit self, edit rng: Rng) -> Send {
  if rng.chance(0.03) { @add_machine(edit rng) }
  if rng.chance(0.03) { @change_department_share(edit rng) }
  if rng.chance(0.03) { @change_machine_share(edit rng) }
  if rng.chance(0.03) { @expire(Moment.from_seconds(rng.between(-9, 9))) }
  @turn_over(edit rng)
  largest = if rng.chance(0.15) { @plain.chunk_count * @plain.chunk_size } else { 12 }
  Send {
    sender: rng.below(rng.below(@machines.size) + 1),
    time: Moment.from_seconds(rng.between(-9, 9)),
    text: rng.bytes(rng.below(largest + 1)),
  }
}

// Returns false if the message is refused.
fn Pair.send_to_log(edit self, send: Send) -> Bool {
  @log.add(@machines[send.sender], send.time, send.text) catch _ { return false }
  true
}

test "the log agrees with its plain version" (seed: u32) {
  var rng = random.new(seed)
  var pair = Pair.random(edit rng)
  for _ in 0..steps_in_a_run {
    send = pair.next_send(edit rng)
    expect pair.send_to_log(send) == pair.plain.add(send.sender, send.time, send.text)
    expect pair.machines.map(machine => pair.log.machine_status(machine).held) == pair.plain.held()
    for m, machine in pair.machines {
      expect pair.log.history(machine).list() == pair.plain.machines[m].history()
    }

    d = rng.below(pair.departments.size)
    expect pair.log.machines_in(pair.departments[d]) == pair.plain.machines_in(d)
    expect pair.log.department_status(pair.departments[d]).removed == pair.plain.removed_from(d)
  }
}

test "timelines and recent messages are cut from the plain histories" (seed: u32) {
  var rng = random.new(seed)
  var pair = Pair.random(edit rng)
  for _ in 0..steps_in_a_run {
    send = pair.next_send(edit rng)
    _ = pair.send_to_log(send)
    _ = pair.plain.add(send.sender, send.time, send.text)

    after = max(pair.log.last_arrival + 1 - rng.below(30), 0)
    expect pair.log.timeline().list() == pair.plain.timeline()
    expect pair.log.timeline(after).list() == pair.plain.timeline(after)

    m = rng.below(pair.machines.size)
    count = rng.below(12)
    expect pair.log.recent(pair.machines[m], count).list() == pair.plain.machines[m].recent(count)
  }
}

// The times mostly rise, so a cutoff can fall anywhere in a history, and often within a chunk.
test "a log that's expired often agrees with its plain version" (seed: u32) {
  var rng = random.new(seed)
  var pair = Pair.random(edit rng)
  for step in 0..steps_in_a_run {
    skew = if rng.chance(0.05) { rng.between(-20, 20) } else { 0 }
    send = Send { ..pair.next_send(edit rng), time: Moment.from_seconds(step / 2 + skew) }
    expect pair.send_to_log(send) == pair.plain.add(send.sender, send.time, send.text)
    if rng.chance(0.2) {
      (expiry, plain) = pair.expire(Moment.from_seconds(step / 2 + 1 - rng.below(20)))
      expect expiry == plain
    }

    expect pair.machines.map(machine => pair.log.machine_status(machine).held) == pair.plain.held()
    after = max(pair.log.last_arrival - rng.below(30), 0)
    expect pair.log.timeline().list() == pair.plain.timeline()
    expect pair.log.timeline(after).list() == pair.plain.timeline(after)
  }
}

// A merge keeps only a few readers in line, so it takes a crowd to make some of them wait.
test "a crowd's timelines are cut from the plain histories" (seed: u32) {
  var rng = random.new(seed)
  var pair = Pair.random(edit rng, max_chunks: 200)
  for _ in 0..rng.between(10, 60) { pair.add_machine(edit rng) }
  for _ in 0..steps_in_a_run {
    pair.turn_over(edit rng)
    sender = if rng.chance(0.3) { 0 } else { rng.below(pair.machines.size) }
    send = Send { sender, time: Moment.epoch(), text: rng.bytes(rng.below(40)) }
    expect pair.send_to_log(send) == pair.plain.add(send.sender, send.time, send.text)
  }

  for after in [0, rng.below(steps_in_a_run), rng.below(steps_in_a_run)] {
    wanted = pair.plain.timeline(after)
    expect pair.log.timeline(after).list() == wanted
    expect pair.log.timeline_of(pair.removed + pair.machines.reversed(), after).list() == wanted
  }
}

// Departments keep joining while the pool is full, so their ranking grows as it's used.
fn check_a_large_log(chunk_count: Int, chunk_size: Int, department_count: Int, seed: u32) {
  var rng = random.new(seed), pair = Pair.new(chunk_count, chunk_size)
  block = rng.bytes(251).repeat(chunk_count * chunk_size / 2000 + 2)
  var expired = 0
  for step in 0..steps_in_a_run {
    if pair.departments.size < min(1 + step * department_count / 100, department_count) {
      pair.add_department(min(rng.below(2 * chunk_count / department_count), pair.unpromised()))
      for _ in 0..2 { pair.add_machine(edit rng) }
    }

    if rng.chance(0.05) { pair.change_department_share(edit rng) }
    if rng.chance(0.05) { pair.change_machine_share(edit rng) }
    pair.turn_over(edit rng)
    if rng.chance(0.02) {
      (expiry, plain) = pair.expire(Moment.epoch() + 1us * rng.between(-1 << 50, 0))
      expect expiry == plain
      expired += expiry.messages
    }

    // The longest take an eighth of the pool, so it's full for most of the run.
    largest = if rng.chance(0.3) { chunk_count * chunk_size / 8 } else { 2 * chunk_size }
    send = Send {
      sender: rng.below(pair.machines.size),
      time: Moment.epoch() + 1us * rng.between(-1 << 50, 1 << 50),
      text: block[rng.below(251)..].first_items(rng.below(largest + 1)),
    }

    expect pair.send_to_log(send) == pair.plain.add(send.sender, send.time, send.text)
    expect pair.machines.map(machine => pair.log.machine_status(machine).held) == pair.plain.held()
  }

  // Something was lost for lack of room.
  expect (pair.plain.machines + pair.plain.removed).sum(machine => machine.lost) > expired
  merged = pair.plain.timeline()
  expect pair.log.timeline().list() == merged
  expect pair.log.timeline_of(pair.machines).list() == merged
}

test "a log with 70 departments agrees with its plain version" (seed: u32) {
  check_a_large_log(chunk_count: 600, chunk_size: 512, department_count: 70, seed)
}

test "a log with 70,000 chunks agrees with its plain version" (seed: u32) {
  check_a_large_log(chunk_count: 70_000, chunk_size: 8, department_count: 6, seed)
}

// Chunks of over 4 KiB change hands without any spare ones.
test "a log with large chunks agrees with its plain version" (seed: u32) {
  chunk_size = [4096, 4097, 70_000][seed % 3]
  check_a_large_log(chunk_count: 40, chunk_size, department_count: 9, seed)
}

// The next two tests don't use the plain version's rules, since those could share a mistake with
// the log's. They only say what must never happen to a sender.

test "nobody within a share loses history to anyone else" (seed: u32) {
  var rng = random.new(seed)
  var pair = Pair.random(edit rng)
  for _ in 0..steps_in_a_run {
    send = pair.next_send(edit rng)
    before = pair.machines.map(machine => pair.log.machine_status(machine))
    is_accepted = pair.send_to_log(send)

    chunks = (20 + send.text.size).ceil_div(pair.plain.chunk_size)
    had_room = before.sum(status => status.held) + chunks <= pair.plain.chunk_count
    expect is_accepted or (chunks > before[send.sender].share and not had_room)
    for m, was in before {
      if pair.log.machine_status(pair.machines[m]).lost == was.lost { continue }
      expect is_accepted and not had_room
      expect was.held + (if m == send.sender { chunks } else { 0 }) > was.share

      department_held =
        before.filter(other => other.department == was.department).sum(other => other.held)
      expect was.department == before[send.sender].department
        or department_held > pair.plain.department_shares[pair.plain.machines[m].department]
    }
  }
}

test "the newest messages remain, and the counts account for the rest" (seed: u32) {
  var rng = random.new(seed)
  var pair = Pair.random(edit rng)
  var accepted = Map<MachineId, List<List<u8>>>(), refused = Map<MachineId, List<List<u8>>>()
  for _ in 0..steps_in_a_run {
    send = pair.next_send(edit rng)
    lost_before = pair.machines.map(machine => pair.log.machine_status(machine).lost.messages)
    edit outcome = if pair.send_to_log(send) { accepted } else { refused }
    outcome.get_or_insert(pair.machines[send.sender], []).push(send.text)

    for m, machine in pair.machines {
      status = pair.log.machine_status(machine)
      texts = accepted.get_or_insert(machine, [])
      lost = texts[..status.lost.messages]
      kept = pair.log.history(machine).filter_map(entry => {
        if entry is :message(message) { message.text } else { none }
      })

      expect kept == texts[lost.size..]
      expect status.kept == amount_of(kept) and status.lost == amount_of(lost)
      turned_away = amount_of(refused.get_or_insert(machine, []))
      expect status.refused == Refusals { messages: turned_away.messages, bytes: turned_away.bytes }

      // Nothing is lost that would fit in the share, less one chunk, with all that came after it.
      if lost.size > lost_before[m] {
        needed = texts[lost.size - 1..].sum(text => 20 + text.size)
        expect needed > (status.share - 1) * pair.plain.chunk_size
      }
    }
  }
}

// The remaining tests don't use the plain version either. They go by what `add` told its caller.

test "a reader can tell just where messages were refused" (seed: u32) {
  var rng = random.new(seed)
  var pair = Pair.random(edit rng)

  // What each machine has had refused since its newest message, and before each arrival.
  var since = Map<MachineId, List<Send>>(), had_refusals = List<Bool>()
  for _ in 0..steps_in_a_run {
    send = pair.next_send(edit rng)
    edit own = since.get_or_insert(pair.machines[send.sender], [])
    if pair.send_to_log(send) {
      had_refusals.push(not own.is_empty())
      own.clear()
    } else {
      own.push(send)
    }

    for entry in pair.log.timeline(after: rng.below(had_refusals.size + 1)) {
      expect entry is not :closing(_)
      if entry is :message(message) {
        expect message.follows_refusal == had_refusals[message.arrival - 1]
      }
    }

    for machine in pair.machines {
      refused = since.get_or_insert(machine, [])
      history = pair.log.history(machine).list()
      expect history.count(entry => entry is :closing(_)) == min(refused.size, 1)
      last = refused.last() else continue
      expect history.last() == Entry.closing(Closing {
        machine,
        refused: Refusals { messages: refused.size, bytes: refused.sum(one => one.text.size) },
        time: last.time,
      })
    }
  }
}

fn without_marks(take entries: Entries) -> List<Entry> {
  (take entries).map(entry => {
    if entry is :message(message) {
      Entry.message(Message { ..message, follows_refusal: false })
    } else {
      entry
    }
  })
}

test "a log keeps the same messages as one that was never sent the refused ones" (seed: u32) {
  var rng = random.new(seed), twin_rng = random.new(seed)
  var pair = Pair.random(edit rng), twin = Pair.random(edit twin_rng)
  for _ in 0..steps_in_a_run {
    send = pair.next_send(edit rng)
    expect twin.next_send(edit twin_rng) == send
    if pair.send_to_log(send) { expect twin.send_to_log(send) }
    expect without_marks(pair.log.timeline()) == twin.log.timeline().list()
  }
}

test "removing or moving a machine costs no machine that stays any history" (seed: u32) {
  var rng = random.new(seed)
  var pair = Pair.random(edit rng)
  for _ in 0..steps_in_a_run {
    _ = pair.send_to_log(pair.next_send(edit rng))
    if not rng.chance(0.1) { continue }

    pair.add_machine(edit rng)
    before = Map.of(pair.machines, machine => (machine, pair.log.history(machine).list()))
    if rng.chance(0.5) { pair.remove_machine(edit rng) } else { pair.move_machine(edit rng) }
    for machine in pair.machines { expect pair.log.history(machine).list() == before[machine] }
  }
}

// Returns the messages and bytes that the log counts as accepted, and those it counts as refused.
fn Pair.counted(self) -> (Amount, Refusals) {
  var counts = @departments.map(department => @log.department_status(department).removed)
  for machine in @machines {
    MachineStatus { kept, lost, refused, .. } = @log.machine_status(machine)
    counts.push(RemovedTotals { kept, lost, refused })
  }

  accepted = Amount {
    messages: counts.sum(count => count.kept.messages + count.lost.messages),
    bytes: counts.sum(count => count.kept.bytes + count.lost.bytes),
  }

  refused = Refusals {
    messages: counts.sum(count => count.refused.messages),
    bytes: counts.sum(count => count.refused.bytes),
  }

  (accepted, refused)
}

test "each message is counted once, and read only as its sender's, as machines come and go" (
  seed: u32,
) {
  var rng = random.new(seed)
  var pair = Pair.random(edit rng)
  var senders = List<MachineId>(), accepted = List<List<u8>>(), refused = List<List<u8>>()
  for _ in 0..steps_in_a_run {
    for _ in 0..5 { pair.turn_over(edit rng) }
    send = pair.next_send(edit rng)
    if pair.send_to_log(send) {
      senders.push(pair.machines[send.sender])
      accepted.push(send.text)
    } else {
      refused.push(send.text)
    }

    for gone in pair.removed {
      expect pair.log.add(gone, send.time, send.text) fails MachineRemoved { .. }
    }

    Amount { messages, bytes } = amount_of(refused)
    expect pair.counted() == (amount_of(accepted), Refusals { messages, bytes })
    for entry in pair.log.timeline(after: rng.below(senders.size + 1)) {
      sender = senders[arrival_of(entry) - 1]
      expect not pair.removed.has(sender)
      if entry is :loss(loss) { expect loss.machine == sender }
      if entry is :message(message) {
        expect message.machine == sender and message.text == accepted[message.arrival - 1]
      }
    }
  }
}

// `open` starts a read after an arrival number.
fn read_in_pages(edit rng: Rng, open: fn(Size) -> Entries) -> List<Entry> {
  var entries = List<Entry>(), after = 0
  loop {
    page = copy open(after).list().first_items(rng.between(1, 12))
    after = arrival_of(page.last() else return entries)
    entries.append(page)
  }
}

test "pages that are read one after another give what one unbroken read does" (seed: u32) {
  var rng = random.new(seed)
  var pair = Pair.random(edit rng, max_chunks: 200)
  for _ in 0..steps_in_a_run {
    _ = pair.send_to_log(pair.next_send(edit rng))
    if not rng.chance(0.1) { continue }

    log = pair.log
    chosen = pair.removed + rng.sample(pair.machines, rng.between(1, pair.machines.size))
    expect read_in_pages(edit rng, after => log.timeline(after)) == log.timeline().list()
    expect read_in_pages(edit rng, after => log.timeline_of(chosen, after))
      == log.timeline_of(chosen).list()
  }
}

fn messages_in(log: LogBuffer) -> List<Message> {
  log.timeline().filter_map(entry => if entry is :message(message) { message } else { none })
}

fn Pair.lost(self) -> Amount {
  losses = @machines.map(machine => @log.machine_status(machine).lost)
  Amount { messages: losses.sum(lost => lost.messages), bytes: losses.sum(lost => lost.bytes) }
}

test "expiring takes only old messages, all of them if times are in order, and says how much" (
  seed: u32,
) {
  var rng = random.new(seed)
  var pair = Pair.random(edit rng)
  is_in_order = rng.chance(0.5)
  for step in 0..steps_in_a_run {
    var send = pair.next_send(edit rng)
    now = Moment.from_seconds(if is_in_order { step / 3 } else { 9 })
    if is_in_order { send.time = now }
    _ = pair.send_to_log(send)
    if not rng.chance(0.1) { continue }

    cutoff = now + 1s - 1s * rng.below(15)
    before = messages_in(pair.log)
    lost = pair.lost()
    expiry = pair.log.expire(cutoff)
    discarded = Amount { messages: expiry.messages, bytes: expiry.bytes }

    left = messages_in(pair.log)
    gone = before.filter(message => not left.has(message))
    expect left.size + gone.size == before.size and gone.all(message => message.time < cutoff)
    expect not is_in_order or left.all(message => message.time >= cutoff)
    expect expiry.overdue == left.count(message => message.time < cutoff)
    expect discarded == amount_of(gone.map(message => message.text))
    expect pair.lost()
      == Amount { messages: lost.messages + gone.size, bytes: lost.bytes + discarded.bytes }
  }
}
