// Times pages of the timeline of 2 million messages, at several points along it. The senders are
// drawn at random, so that each one's chunks are scattered.
import fairlog { LogBuffer }
import random

const chunk_count = 1 << 19
const message_count = 2_000_000

// Returns the time that a page takes, when these are read one after another.
fn time_pages(log: LogBuffer, after: Size, page_size: Size, page_count: Size) -> Duration {
  start = Clock.monotonic()
  for page in 0..page_count {
    var taken = 0
    for _ in log.timeline(after + page * page_size) {
      taken += 1
      if taken == page_size { break }
    }
  }

  (Clock.monotonic() - start) / page_count
}

fn main() {
  for machine_count in [1, 100, 10_000] {
    var log = LogBuffer.new(chunk_count), rng = random.new(1)
    department = log.add_department(chunk_count)
    machines = List.filled_by(machine_count, m => log.add_machine(department, "machine {m}", 0))
    for _ in 0..message_count {
      log.add(machines[rng.below(machine_count)], Moment.epoch(), [u8('x'); 100])
    }

    for percent in [0, 1, 50, 80, 90, 95, 99] {
      time = time_pages(log, message_count / 100 * percent, page_size: 100, page_count: 100)
      Console.print(
        "{machine_count} machines: {time.micros()} us for 100 entries, {percent}% along"
      )
    }

    for page_size in [10_000, 100_000] {
      time = time_pages(log, after: 0, page_size, page_count: message_count / page_size)
      Console.print("{machine_count} machines: {time.micros()} us for {page_size} entries")
    }
  }
}
