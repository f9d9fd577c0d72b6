// Times adding to a full pool of 256 MiB, and reading it back, with more and more senders.
import fairlog { LogBuffer, MachineId }
import random

const chunk_count = 1 << 19
const department_count = 50
const timed_messages = 10_000_000

// Who sends each message is drawn beforehand, so that it isn't timed.
data Send { machine: MachineId, size: u8 }

// Half of each department's share is promised to its machines, and the rest is there to borrow.
fn campus(machine_count: Size) -> (LogBuffer, List<MachineId>) {
  var log = LogBuffer.new(chunk_count), machines = List<MachineId>()
  for _ in 0..department_count {
    department = log.add_department(chunk_count / department_count)
    for _ in 0..machine_count / department_count {
      name = "machine {machines.size}"
      machines.push(log.add_machine(department, name, chunk_count / machine_count / 2))
    }
  }

  (log, machines)
}

// `noise` is the chance that a message is from the first machine.
fn traffic(machines: [MachineId], noise: F64) -> List<Send> {
  var rng = random.new(1), sends = List<Send>()
  for _ in 0..timed_messages {
    machine = machines[if rng.chance(noise) { 0 } else { rng.below(machines.size) }]
    sends.push(Send { machine, size: u8(rng.between(40, 160)) })
  }

  sends
}

fn send_all(edit log: LogBuffer, sends: [Send]) {
  text = [u8('x'); 255]
  time = Clock.now()
  for send in sends { log.add(send.machine, time, text[..send.size]) }
}

fn nanoseconds_each(start: MonotonicTime, count: Int) -> Text {
  "{(Clock.monotonic() - start).micros() * 1000 / count} ns"
}

fn main() {
  for machine_count in [100, 5000, 50_000] {
    for (title, noise) in [("even traffic", 0.0), ("one flood", 0.9)] {
      var (log, machines) = campus(machine_count)
      sends = traffic(machines, noise)
      send_all(edit log, sends)  // This fills the pool.

      adding_start = Clock.monotonic()
      send_all(edit log, sends)
      adding = nanoseconds_each(adding_start, sends.size)

      reading_start = Clock.monotonic()
      entry_count = log.timeline().count()
      reading = nanoseconds_each(reading_start, entry_count)
      Console.print("{machine_count} machines, {title}: {adding} to add, {reading} to read")
    }
  }
}
