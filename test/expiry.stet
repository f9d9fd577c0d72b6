// Expires a university's messages, and then those of a log of 256 MiB that's as full as it can be.
import fairlog { Amount, Expiry, LogBuffer, MachineId }
import ./checking { check }

const department_count = 50
const machines_in_department = 200

fn university(chunk_count: Int, department_share: Size) -> (LogBuffer, List<MachineId>) {
  var log = LogBuffer.new(chunk_count, chunk_size: 512), machines = List<MachineId>()
  for _ in 0..department_count {
    department = log.add_department(department_share)
    share = department_share / machines_in_department
    for _ in 0..machines_in_department {
      machines.push(log.add_machine(department, "machine {machines.size}", share))
    }
  }

  (log, machines)
}

// Every machine sends the text once a second, from time 1 on.
fn send_rounds(edit log: LogBuffer, machines: [MachineId], rounds: Size, text: [u8]) {
  for time in 1..=rounds {
    for machine in machines { log.add(machine, Moment.from_seconds(time), text) }
  }
}

fn expire_half() {
  var (log, machines) = university(chunk_count: 65_536, department_share: 1000)
  send_rounds(edit log, machines, rounds: 20, [u8('x'); 100])
  check(machines.all(machine => log.machine_status(machine).held == 5), "each holds 5 chunks")

  expiry = log.expire(Moment.from_seconds(11))
  check(expiry == Expiry { messages: 100_000, bytes: 10_000_000 }, "half are discarded")
  half = Amount { messages: 10, bytes: 1000 }
  for machine in machines {
    status = log.machine_status(machine)
    check(status.kept == half and status.lost == half, "each keeps 10 messages, and loses 10")
    check(status.held == 3, "each then holds 3 chunks")
  }
}

// Empty texts make for the most messages, which is over 13 million.
fn expire_a_full_log() {
  var (log, machines) = university(chunk_count: 1 << 19, department_share: 10_000)
  send_rounds(edit log, machines, rounds: 1400, [])
  check(machines.all(machine => log.machine_status(machine).lost.messages > 0), "the pool is full")
  kept = machines.sum(machine => log.machine_status(machine).kept.messages)

  start = Clock.monotonic()
  expiry = log.expire(Moment.from_seconds(1401))
  elapsed = Clock.monotonic() - start
  check(expiry == Expiry { messages: kept, bytes: 0 }, "all that was kept is discarded")
  check(machines.all(machine => log.machine_status(machine).held == 0), "every chunk is free")
  Console.print("{kept} messages expired in {elapsed.ms()} ms")
}

// Each machine's first message holds up all the others, so every header has to be read.
fn count_a_full_log() {
  var (log, machines) = university(chunk_count: 1 << 19, department_share: 10_000)
  for machine in machines { log.add(machine, Moment.from_seconds(1_000_000), []) }
  send_rounds(edit log, machines, rounds: 1330, [])

  start = Clock.monotonic()
  expiry = log.expire(Moment.from_seconds(1331))
  elapsed = Clock.monotonic() - start
  check(expiry == Expiry { overdue: 13_300_000 }, "all but each machine's first are overdue")
  check(elapsed < 1s, "counting them takes under a second")
  Console.print("{expiry.overdue} overdue messages were counted in {elapsed.ms()} ms")
}

fn main() {
  expire_half()
  expire_a_full_log()
  count_a_full_log()
}
