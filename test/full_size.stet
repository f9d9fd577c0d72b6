// A whole university: 10,000 machines in 100 departments share 64 MiB, while one printer sends
// several times that much, and someone follows the timeline.
import fairlog { LogBuffer, MachineId }
import random
import ./checking { check }

const chunk_count = 1 << 17
const department_count = 100
const machines_in_department = 100
const machine_share = 12

// Each machine but the printer sends this many messages, which fit in its share.
const quiet_messages = 40

// A message's text depends on its sender and its number, so a reader can tell if it's damaged.
fn text_of(machine: MachineId, number: Int) -> Text {
  "{machine.number}:{number} ".repeat(1 + number % 13)
}

// Reads what has arrived since `seen`, of which nothing is old enough to be lost.
fn follow(log: LogBuffer, edit seen: Int) {
  for entry in log.timeline(after: seen) {
    :message(message) = entry else panic("this should hold: no new message is lost")
    seen += 1
    check(message.arrival == seen, "a follower gets each message in turn")
    check(message.text == text_of(message.machine, message.number).bytes, "each new text is whole")
  }

  check(seen == log.last_arrival, "a follower catches up")
}

fn main() {
  var log = LogBuffer.new(chunk_count), machines = List<MachineId>()
  for _ in 0..department_count {
    department = log.add_department(chunk_count / department_count)
    for _ in 0..machines_in_department {
      machines.push(log.add_machine(department, "machine {machines.size}", machine_share))
    }
  }

  printer = machines[0]
  var quiet = copy machines[1..], rng = random.new(1), printed = 0, seen = 0
  for number in 1..=quiet_messages {
    rng.shuffle(edit quiet)
    for machine in quiet {
      log.add(machine, Moment.epoch(), text_of(machine, number))
      for _ in 0..10 {
        printed += 1
        log.add(printer, Moment.epoch(), text_of(printer, printed))
      }

      // The follower is sometimes within the journal's reach, and sometimes beyond it.
      if rng.chance(0.002) { follow(log, edit seen) }
    }
  }

  var last_numbers = List.filled(machines.size, 0), last_arrival = 0
  for entry in log.timeline() {
    match entry {
      :loss(loss) => {
        check(loss.machine == printer, "only the printer loses messages")
        last_numbers[0] = loss.lost.messages
      }
      :message(message) => {
        edit last_number = last_numbers[message.machine.number]
        check(message.arrival > last_arrival, "the timeline is in order")
        check(message.number == last_number + 1, "each run is unbroken")
        check(message.text == text_of(message.machine, message.number).bytes, "each text is whole")
        last_number = message.number
        last_arrival = message.arrival
      }
      :closing(_) => panic("this should hold: a timeline has no closing entries")
    }
  }

  check(last_numbers[0] == printed, "the printer has its newest message")
  check(last_numbers[1..].all(number => number == quiet_messages), "the rest have all of theirs")

  status = log.machine_status(printer)
  check(status.held > chunk_count / 3, "the printer has borrowed the idle space")
  Console.print("the printer kept {status.kept.messages} of {printed} messages")
}
