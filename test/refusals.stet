// A caller keeps trying a dump that's larger than the pool, until more bytes have been refused than
// a Size can count. That takes about a second, since a refusal never looks at the text.
import fairlog { Closing, Entry, LogBuffer }
import ./checking { check }

const dump_size = 1 << 30
const tries = (1 << 26) + 10

fn main() {
  var log = LogBuffer.new(chunk_count: 2048)
  library = log.add_department(share: 512)
  printer = log.add_machine(library, "printer", share: 16)
  desk = log.add_machine(library, "desk", share: 16)
  log.add(desk, Moment.epoch(), "ann logged in")

  dump = List.filled(dump_size, u8(0))
  for _ in 0..tries {
    log.add(printer, Moment.epoch(), dump) catch _ {}
  }

  refused = log.machine_status(printer).refused
  check(refused.messages == tries, "each try is refused")
  check(refused.bytes == i128(tries) * dump_size, "each refused byte is counted")
  closing = Closing { machine: printer, refused, time: Moment.epoch() }
  check(log.history(printer).list() == [Entry.closing(closing)], "the closing entry has them all")
  check(log.machine_status(desk).kept.messages == 1, "the desk keeps its history")
  Console.print("{refused.bytes} bytes were refused")
}
