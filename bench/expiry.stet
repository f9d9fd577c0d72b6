// Times expiring all of a full pool of 256 MiB, and before that, counting what's overdue when each
// machine's clock has gone back. The senders are drawn at random, to scatter their chunks.
import fairlog { LogBuffer }
import random

const pool_bytes = 256 << 20

fn time_expiry(chunk_size: Int, machine_count: Size, text_size: Size) {
  var log = LogBuffer.new(pool_bytes / chunk_size, chunk_size), rng = random.new(1)
  department = log.add_department(pool_bytes / chunk_size)
  machines = List.filled_by(machine_count, m => log.add_machine(department, "machine {m}", 0))
  text = List.filled(text_size, u8('x'))
  for _ in 0..2 * pool_bytes / (fairlog.message_overhead + text_size) {
    log.add(machines[rng.below(machine_count)], Moment.epoch(), text)
  }

  for machine in machines { log.add(machine, Moment.epoch() - 1s, text) }

  counting_start = Clock.monotonic()
  overdue = log.expire(Moment.epoch()).overdue
  counting = "{overdue} overdue in {(Clock.monotonic() - counting_start).ms()} ms"

  start = Clock.monotonic()
  discarded = log.expire(Moment.epoch() + 1s)
  elapsed = Clock.monotonic() - start
  setup = "chunks of {chunk_size}, {machine_count} machines, texts of {text_size}"
  Console.print("{setup}: {discarded.messages} messages in {elapsed.ms()} ms, {counting}")
}

fn main() {
  for chunk_size in [64, 512, 4096] {
    for machine_count in [100, 50_000] {
      for text_size in [0, 100] { time_expiry(chunk_size, machine_count, text_size) }
    }
  }
}
