// A million laptops visit a university of 10,000 machines, one after another. They have to be
// counted, and otherwise leave nothing behind.
import fairlog { Amount, LogBuffer, MachineId, MachineRemoved, RemovedTotals }
import tasks
import ./checking { check }

const visit_count = 1_000_000

// The log takes about 40 MiB before the first visit.
const memory_limit = 41 << 20

fn is_turned_away(edit log: LogBuffer, machine: MachineId) -> Bool {
  log.add(machine, Moment.epoch(), "late") catch MachineRemoved(_) { return true }
  false
}

fn host_visitors() {
  var log = LogBuffer.new(chunk_count: 65_536, chunk_size: 512)
  departments = List.filled_by(50, _ => log.add_department(share: 1000))
  for d, department in departments {
    for m in 0..200 { _ = log.add_machine(department, "machine {d}.{m}", share: 4) }
  }

  text = [u8('x'); 100]
  var first: MachineId? = none
  for _ in 0..visit_count {
    laptop = log.add_machine(departments[0], "laptop", share: 4)
    log.add(laptop, Moment.epoch(), text)
    if first is some(gone) {
      check(is_turned_away(edit log, gone), "an old id isn't a later one's")
    }

    log.remove_machine(laptop)
    earliest = first else laptop
    check(is_turned_away(edit log, earliest), "the first laptop's id fails")
    first = earliest
  }

  kept = Amount { messages: visit_count, bytes: 100 * visit_count }
  removed = log.department_status(departments[0]).removed
  check(removed == RemovedTotals { machines: visit_count, kept }, "each laptop is counted")
  check(log.last_arrival == visit_count, "each message had an arrival number")
  for behind in [1, 4096, 5000, visit_count] {
    check(log.timeline(after: visit_count - behind).count() == 0, "no reader sees a laptop")
  }
}

fn main() {
  tasks.isolated(limits: tasks.Limits { memory: memory_limit }, () => host_visitors())
  Console.print("{visit_count} laptops came and went")
}
