// Reads logs of 256 MiB a page at a time, and stops as soon as that has taken too long.
import fairlog { Entries, LogBuffer, MachineId }
import ./checking { check }
import /tests/entries { arrival_of }

const chunk_count = 524_288
const page_size = 100

// The machines take turns to send texts of 100 bytes, one a second from time 1 on.
fn busy_log(machine_count: Size, message_count: Size) -> (LogBuffer, List<MachineId>) {
  var log = LogBuffer.new(chunk_count, chunk_size: 512)
  department = log.add_department(chunk_count)
  share = chunk_count / machine_count
  machines = List.filled_by(machine_count, m => log.add_machine(department, "machine {m}", share))
  for sent in 0..message_count {
    log.add(machines[sent % machine_count], Moment.from_seconds(sent + 1), [u8('x'); 100])
  }

  (log, machines)
}

// `open` starts a read after an arrival number.
fn check_pages(title: Str, limit: Duration, open: fn(Size) -> Entries) {
  var unbroken = open(0), after = 0, taken = page_size
  start = Clock.monotonic()
  while taken == page_size {
    taken = 0
    for entry in open(after) {
      check(unbroken.next() == entry, "pages give what one unbroken read does")
      after = arrival_of(entry)
      taken += 1
      if taken == page_size { break }
    }

    check(Clock.monotonic() - start < limit, "the pages of {title} take under {limit}")
  }

  check(unbroken.next() is none, "the pages leave nothing out")
  Console.print("the pages of {title} took {(Clock.monotonic() - start).ms()} ms")
}

// The machine's newest `count` messages have to start at this number.
fn check_starts(log: LogBuffer, machine: MachineId, count: Size, number: Size) {
  start = Clock.monotonic()
  for _ in 0..10_000 {
    first = log.recent(machine, count).first()
    check(first is some(:message(message)) and message.number == number, "it starts at {number}")
    check(Clock.monotonic() - start < 1s, "10,000 starts at message {number} take under 1s")
  }

  Console.print("10,000 starts at message {number} took {(Clock.monotonic() - start).ms()} ms")
}

fn check_arrivals(log: LogBuffer, count: Size) {
  check(log.timeline().map(arrival_of) == List.filled_by(count, i => i + 1), "nothing is missing")
}

fn page_through_many_machines() {
  (log, machines) = busy_log(machine_count: 100, message_count: 2_000_000)
  check_arrivals(log, 2_000_000)
  check_pages("100 machines", 10s, after => log.timeline(after))
  check_pages("100 chosen machines", 10s, after => log.timeline_of(machines, after))
}

fn page_through_one_machine() {
  (log, machines) = busy_log(machine_count: 1, message_count: 2_000_000)
  check_arrivals(log, 2_000_000)
  check_pages("one machine", 2s, after => log.timeline(after))
  check_starts(log, machines[0], count: 1_999_990, number: 11)
  check_starts(log, machines[0], count: 1_000_000, number: 1_000_001)
  check_starts(log, machines[0], count: 10, number: 1_999_991)
}

fn page_through_losses() {
  var (log, machines) = busy_log(machine_count: 100, message_count: 6_000_000)
  check(machines.all(machine => log.machine_status(machine).lost.messages > 0), "the pool is full")
  check(log.expire(Moment.from_seconds(4_000_001)).overdue == 0, "nothing is overdue")
  for machine in machines {
    status = log.machine_status(machine)
    check(status.kept.messages == 20_000 and status.lost.messages == 40_000, "each keeps a third")
  }

  log.remove_machine(machines[0])
  are_losses = log.timeline().map(entry => entry is :loss(_))
  check(are_losses == List.filled_by(99 + 1_980_000, i => i < 99), "99 losses come first")
  check_pages("99 machines with losses", 10s, after => log.timeline(after))
}

// A read that starts just after a long message mustn't go through that message's chunks.
fn start_after_a_long_message() {
  var (log, machines) = busy_log(machine_count: 1, message_count: 10)
  log.add(machines[0], Moment.epoch(), List.filled(100 << 20, u8('x')))
  log.add(machines[0], Moment.epoch(), "restarted")
  check_starts(log, machines[0], count: 1, number: 12)
}

fn main() {
  page_through_many_machines()
  page_through_one_machine()
  page_through_losses()
  start_after_a_long_message()
}
