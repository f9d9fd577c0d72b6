// Random runs in which the log has to give the same answers as its plain version.
import random
import ./random_harness { Pair, Send, steps_in_a_run }

test "the log agrees with its plain version" (seed: u32) {
  var rng = random.new(seed)
  var pair = Pair.random(edit rng)
  for _ in 0..steps_in_a_run {
    pair.change_at_random(edit rng)
    pair.send_to_both(pair.draw_send(edit rng))
    for m, machine in pair.machines {
      expect pair.log.history(machine).list() == pair.plain.machines[m].history()
    }

    d = rng.below(pair.departments.size)
    expect pair.log.machines_in(pair.departments[d]) == pair.plain.machines_in(d)
    expect pair.log.department_status(pair.departments[d]).removed == pair.plain.removed_from(d)
  }
}

test "timelines and recent messages are cut from the plain histories" (seed: u32) {
  var rng = random.new(seed)
  var pair = Pair.random(edit rng)
  for _ in 0..steps_in_a_run {
    pair.change_at_random(edit rng)
    pair.send_to_both(pair.draw_send(edit rng))

    after = max(pair.log.last_arrival + 1 - rng.below(30), 0)
    expect pair.log.timeline().list() == pair.plain.timeline()
    expect pair.log.timeline(after).list() == pair.plain.timeline(after)

    m = rng.below(pair.machines.size)
    count = rng.below(12)
    expect pair.log.recent(pair.machines[m], count).list() == pair.plain.machines[m].recent(count)
  }
}

// The times mostly rise, so a cutoff can fall anywhere in a history, and often within a chunk.
test "a log that's expired often agrees with its plain version" (seed: u32) {
  var rng = random.new(seed)
  var pair = Pair.random(edit rng)
  for step in 0..steps_in_a_run {
    skew = if rng.chance(0.05) { rng.between(-20, 20) } else { 0 }
    pair.change_at_random(edit rng)
    send = Send { ..pair.draw_send(edit rng), time: Moment.from_seconds(step / 2 + skew) }
    pair.send_to_both(send)
    if rng.chance(0.2) {
      pair.expire_both(Moment.from_seconds(step / 2 + 1 - rng.below(20)))
    }

    after = max(pair.log.last_arrival - rng.below(30), 0)
    expect pair.log.timeline().list() == pair.plain.timeline()
    expect pair.log.timeline(after).list() == pair.plain.timeline(after)
  }
}

// A merge keeps only a few readers in line, so it takes a crowd to make some of them wait.
test "a crowd's timelines are cut from the plain histories" (seed: u32) {
  var rng = random.new(seed)
  var pair = Pair.random(edit rng, max_chunks: 200)
  for _ in 0..rng.between(10, 60) { pair.add_machine(edit rng) }
  for _ in 0..steps_in_a_run {
    pair.turn_over(edit rng)
    sender = if rng.chance(0.3) { 0 } else { rng.below(pair.machines.size) }
    send = Send { sender, time: Moment.epoch(), text: rng.bytes(rng.below(40)) }
    pair.send_to_both(send)
  }

  for after in [0, rng.below(steps_in_a_run), rng.below(steps_in_a_run)] {
    wanted = pair.plain.timeline(after)
    expect pair.log.timeline(after).list() == wanted
    expect pair.log.timeline_of(pair.removed + pair.machines.reversed(), after).list() == wanted
  }
}

test "a log with 70 departments agrees with its plain version" (seed: u32) {
  check_a_large_log(chunk_count: 600, chunk_size: 512, department_count: 70, seed)
}

test "a log with 70,000 chunks agrees with its plain version" (seed: u32) {
  check_a_large_log(chunk_count: 70_000, chunk_size: 8, department_count: 6, seed)
}

// Chunks of over 4 KiB change hands without any spare ones.
test "a log with large chunks agrees with its plain version" (seed: u32) {
  chunk_size = [4096, 4097, 70_000][seed % 3]
  check_a_large_log(chunk_count: 40, chunk_size, department_count: 9, seed)
}

// Departments keep joining while the pool is full, so their ranking grows as it's used.
fn check_a_large_log(chunk_count: Int, chunk_size: Int, department_count: Int, seed: u32) {
  var rng = random.new(seed), pair = Pair.new(chunk_count, chunk_size)
  block = rng.bytes(251).repeat(chunk_count * chunk_size / 2000 + 2)
  var expired = 0
  for step in 0..steps_in_a_run {
    if pair.departments.size < min(1 + step * department_count / 100, department_count) {
      pair.add_department(min(rng.below(2 * chunk_count / department_count), pair.unpromised()))
      for _ in 0..2 { pair.add_machine(edit rng) }
    }

    if rng.chance(0.05) { pair.change_department_share(edit rng) }
    if rng.chance(0.05) { pair.change_machine_share(edit rng) }
    pair.turn_over(edit rng)
    if rng.chance(0.02) {
      expired += pair.expire_both(Moment.epoch() + 1us * rng.between(-1 << 50, 0)).messages
    }

    // The longest take an eighth of the pool, so it's full for most of the run.
    largest = if rng.chance(0.3) { chunk_count * chunk_size / 8 } else { 2 * chunk_size }
    send = Send {
      sender: rng.below(pair.machines.size),
      time: Moment.epoch() + 1us * rng.between(-1 << 50, 1 << 50),
      text: block[rng.below(251)..].first_items(rng.below(largest + 1)),
    }

    pair.send_to_both(send)
  }

  // Something was lost for lack of room.
  expect (pair.plain.machines + pair.plain.removed).sum(machine => machine.lost) > expired
  merged = pair.plain.timeline()
  expect pair.log.timeline().list() == merged
  expect pair.log.timeline_of(pair.machines).list() == merged
}
