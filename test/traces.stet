// 2,000 machines have 4 KiB each, and one message in 500 is a trace of 2 to 8 KB. The full pool
// refuses most of the traces, and a reader has to be shown each hole that they leave.
import fairlog { LogBuffer, MachineId }
import random
import ./checking { check }

const machine_count = 2000
const machine_share = 8
const message_count = 2_000_000

fn main() {
  var log = LogBuffer.new(machine_count * machine_share), machines = List<MachineId>()
  department = log.add_department(machine_count * machine_share)
  for m in 0..machine_count {
    machines.push(log.add_machine(department, "machine {m}", machine_share))
  }

  // A message's time counts all that its machine has sent, so a hole is a jump in the times.
  var sent = List.filled(machine_count, 0), rng = random.new(1)
  text = List.filled(8000, u8('x'))
  for _ in 0..message_count {
    m = rng.below(machine_count)
    size = if rng.below(500) == 0 { rng.between(2000, 8000) } else { rng.between(40, 160) }
    sent[m] += 1
    log.add(machines[m], Moment.from_seconds(sent[m]), text[..size]) catch _ {}
  }

  // Few histories end with a trace by chance, so some machines crash at the end.
  for m in 0..machine_count by 100 {
    sent[m] += 1
    log.add(machines[m], Moment.from_seconds(sent[m]), text) catch _ {}
  }

  var marks = 0, closings = 0
  for m, machine in machines {
    var seen = 0
    for entry in log.history(machine) {
      seen = match entry {
        :loss(loss) => loss.time.seconds()
        :message(message) => {
          is_after_hole = message.time.seconds() > seen + 1
          check(message.follows_refusal == is_after_hole, "just the holes are marked")
          if is_after_hole { marks += 1 }
          message.time.seconds()
        }
        :closing(closing) => {
          check(closing.refused.messages == sent[m] - seen, "a closing entry counts the rest")
          closings += 1
          closing.time.seconds()
        }
      }
    }

    check(seen == sent[m], "a history reaches the last thing that was sent")
  }

  check(marks > 0 and closings > 0, "the run has both kinds of hole")
  Console.print("{marks} messages follow a refusal, and {closings} histories end with one")
}
