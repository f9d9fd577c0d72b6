// Random runs that are checked against the rules themselves, and what `add` told its caller.
//
// The plain version could share a mistake with the log, so no test here sends it a message or goes
// by its answers. It's only a record of the sizes and shares that were set.
import fairlog {
  Amount, Closing, Entries, Entry, LogBuffer, MachineId, MachineRemoved, MachineStatus, Message,
  Refusals, RemovedTotals,
}
import random { Rng }
import ./entries { amount_of, arrival_of }
import ./random_harness { Pair, Send, steps_in_a_run }

test "nobody within a share loses history to anyone else" (seed: u32) {
  var rng = random.new(seed)
  var pair = Pair.random(edit rng)
  for _ in 0..steps_in_a_run {
    pair.change_at_random(edit rng)
    send = pair.draw_send(edit rng)
    before = pair.machines.map(machine => pair.log.machine_status(machine))
    is_accepted = pair.send_to_log(send)

    chunks = (20 + send.text.size).ceil_div(pair.plain.chunk_size)
    had_room = before.sum(status => status.held) + chunks <= pair.plain.chunk_count
    expect is_accepted or (chunks > before[send.sender].share and not had_room)
    for m, was in before {
      if pair.log.machine_status(pair.machines[m]).lost == was.lost { continue }
      expect is_accepted and not had_room
      expect was.held + (if m == send.sender { chunks } else { 0 }) > was.share

      department_held =
        before.filter(other => other.department == was.department).sum(other => other.held)
      expect was.department == before[send.sender].department
        or department_held > pair.plain.department_shares[pair.plain.machines[m].department]
    }
  }
}

test "the newest messages remain, and the counts account for the rest" (seed: u32) {
  var rng = random.new(seed)
  var pair = Pair.random(edit rng)
  var accepted = Map<MachineId, List<List<u8>>>(), refused = Map<MachineId, List<List<u8>>>()
  for _ in 0..steps_in_a_run {
    pair.change_at_random(edit rng)
    send = pair.draw_send(edit rng)
    lost_before = pair.machines.map(machine => pair.log.machine_status(machine).lost.messages)
    edit outcome = if pair.send_to_log(send) { accepted } else { refused }
    outcome.get_or_insert(pair.machines[send.sender], []).push(send.text)

    for m, machine in pair.machines {
      status = pair.log.machine_status(machine)
      texts = accepted.get_or_insert(machine, [])
      lost = texts[..status.lost.messages]
      kept = pair.log.history(machine).filter_map(entry => {
        if entry is :message(message) { message.text } else { none }
      })

      expect kept == texts[lost.size..]
      expect status.kept == amount_of(kept) and status.lost == amount_of(lost)
      turned_away = amount_of(refused.get_or_insert(machine, []))
      expect status.refused == Refusals { messages: turned_away.messages, bytes: turned_away.bytes }

      // Nothing is lost that would fit in the share, less one chunk, with all that came after it.
      if lost.size > lost_before[m] {
        needed = texts[lost.size - 1..].sum(text => 20 + text.size)
        expect needed > (status.share - 1) * pair.plain.chunk_size
      }
    }
  }
}

test "a reader can tell just where messages were refused" (seed: u32) {
  var rng = random.new(seed)
  var pair = Pair.random(edit rng)

  // What each machine has had refused since its newest message, and before each arrival.
  var since = Map<MachineId, List<Send>>(), had_refusals = List<Bool>()
  for _ in 0..steps_in_a_run {
    pair.change_at_random(edit rng)
    send = pair.draw_send(edit rng)
    edit own = since.get_or_insert(pair.machines[send.sender], [])
    if pair.send_to_log(send) {
      had_refusals.push(not own.is_empty())
      own.clear()
    } else {
      own.push(send)
    }

    for entry in pair.log.timeline(after: rng.below(had_refusals.size + 1)) {
      expect entry is not :closing(_)
      if entry is :message(message) {
        expect message.follows_refusal == had_refusals[message.arrival - 1]
      }
    }

    for machine in pair.machines {
      refused = since.get_or_insert(machine, [])
      history = pair.log.history(machine).list()
      expect history.count(entry => entry is :closing(_)) == min(refused.size, 1)
      last = refused.last() else continue
      expect history.last() == Entry.closing(Closing {
        machine,
        refused: Refusals { messages: refused.size, bytes: refused.sum(one => one.text.size) },
        time: last.time,
      })
    }
  }
}

test "a log keeps the same messages as one that was never sent the refused ones" (seed: u32) {
  var rng = random.new(seed), twin_rng = random.new(seed)
  var pair = Pair.random(edit rng), twin = Pair.random(edit twin_rng)
  for _ in 0..steps_in_a_run {
    pair.change_at_random(edit rng)
    send = pair.draw_send(edit rng)
    twin.change_at_random(edit twin_rng)
    expect twin.draw_send(edit twin_rng) == send
    if pair.send_to_log(send) { expect twin.send_to_log(send) }
    expect without_marks(pair.log.timeline()) == twin.log.timeline().list()
  }
}

test "removing or moving a machine costs no machine that stays any history" (seed: u32) {
  var rng = random.new(seed)
  var pair = Pair.random(edit rng)
  for _ in 0..steps_in_a_run {
    pair.change_at_random(edit rng)
    pair.send_to_log(pair.draw_send(edit rng))
    if not rng.chance(0.1) { continue }

    pair.add_machine(edit rng)
    before = Map.of(pair.machines, machine => (machine, pair.log.history(machine).list()))
    if rng.chance(0.5) { pair.remove_machine(edit rng) } else { pair.move_machine(edit rng) }
    for machine in pair.machines { expect pair.log.history(machine).list() == before[machine] }
  }
}

test "each message is counted once, and read only as its sender's, as machines come and go" (
  seed: u32,
) {
  var rng = random.new(seed)
  var pair = Pair.random(edit rng)
  var senders = List<MachineId>(), accepted = List<List<u8>>(), refused = List<List<u8>>()
  for _ in 0..steps_in_a_run {
    for _ in 0..5 { pair.turn_over(edit rng) }
    pair.change_at_random(edit rng)
    send = pair.draw_send(edit rng)
    if pair.send_to_log(send) {
      senders.push(pair.machines[send.sender])
      accepted.push(send.text)
    } else {
      refused.push(send.text)
    }

    for gone in pair.removed {
      expect pair.log.add(gone, send.time, send.text) fails MachineRemoved { .. }
    }

    Amount { messages, bytes } = amount_of(refused)
    expect counted_in(pair) == (amount_of(accepted), Refusals { messages, bytes })
    for entry in pair.log.timeline(after: rng.below(senders.size + 1)) {
      sender = senders[arrival_of(entry) - 1]
      expect not pair.removed.has(sender)
      if entry is :loss(loss) { expect loss.machine == sender }
      if entry is :message(message) {
        expect message.machine == sender and message.text == accepted[message.arrival - 1]
      }
    }
  }
}

test "pages that are read one after another give what one unbroken read does" (seed: u32) {
  var rng = random.new(seed)
  var pair = Pair.random(edit rng, max_chunks: 200)
  for _ in 0..steps_in_a_run {
    pair.change_at_random(edit rng)
    pair.send_to_log(pair.draw_send(edit rng))
    if not rng.chance(0.1) { continue }

    log = pair.log
    chosen = pair.removed + rng.sample(pair.machines, rng.between(1, pair.machines.size))
    expect read_in_pages(edit rng, after => log.timeline(after)) == log.timeline().list()
    expect read_in_pages(edit rng, after => log.timeline_of(chosen, after))
      == log.timeline_of(chosen).list()
  }
}

test "expiring takes only old messages, all of them if times are in order, and says how much" (
  seed: u32,
) {
  var rng = random.new(seed)
  var pair = Pair.random(edit rng)
  is_in_order = rng.chance(0.5)
  for step in 0..steps_in_a_run {
    pair.change_at_random(edit rng)
    var send = pair.draw_send(edit rng)
    now = Moment.from_seconds(if is_in_order { step / 3 } else { 9 })
    if is_in_order { send.time = now }
    pair.send_to_log(send)
    if not rng.chance(0.1) { continue }

    cutoff = now + 1s - 1s * rng.below(15)
    before = messages_in(pair.log)
    lost = lost_in(pair)
    expiry = pair.log.expire(cutoff)
    discarded = Amount { messages: expiry.messages, bytes: expiry.bytes }

    left = messages_in(pair.log)
    gone = before.filter(message => not left.has(message))
    expect left.size + gone.size == before.size and gone.all(message => message.time < cutoff)
    expect not is_in_order or left.all(message => message.time >= cutoff)
    expect expiry.overdue == left.count(message => message.time < cutoff)
    expect discarded == amount_of(gone.map(message => message.text))
    expect lost_in(pair)
      == Amount { messages: lost.messages + gone.size, bytes: lost.bytes + discarded.bytes }
  }
}

fn without_marks(take entries: Entries) -> List<Entry> {
  (take entries).map(entry => {
    if entry is :message(message) {
      Entry.message(Message { ..message, follows_refusal: false })
    } else {
      entry
    }
  })
}

// Returns the messages and bytes that the log counts as accepted, and those it counts as refused.
fn counted_in(pair: Pair) -> (Amount, Refusals) {
  var counts = pair.departments.map(department => pair.log.department_status(department).removed)
  for machine in pair.machines {
    MachineStatus { kept, lost, refused, .. } = pair.log.machine_status(machine)
    counts.push(RemovedTotals { kept, lost, refused })
  }

  accepted = Amount {
    messages: counts.sum(count => count.kept.messages + count.lost.messages),
    bytes: counts.sum(count => count.kept.bytes + count.lost.bytes),
  }

  refused = Refusals {
    messages: counts.sum(count => count.refused.messages),
    bytes: counts.sum(count => count.refused.bytes),
  }

  (accepted, refused)
}

// `open` starts a read after an arrival number.
fn read_in_pages(edit rng: Rng, open: fn(Size) -> Entries) -> List<Entry> {
  var entries = List<Entry>(), after = 0
  loop {
    page = copy open(after).list().first_items(rng.between(1, 12))
    after = arrival_of(page.last() else return entries)
    entries.append(page)
  }
}

fn messages_in(log: LogBuffer) -> List<Message> {
  log.timeline().filter_map(entry => if entry is :message(message) { message } else { none })
}

fn lost_in(pair: Pair) -> Amount {
  losses = pair.machines.map(machine => pair.log.machine_status(machine).lost)
  Amount { messages: losses.sum(lost => lost.messages), bytes: losses.sum(lost => lost.bytes) }
}
