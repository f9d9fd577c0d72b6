// A morning on a small campus, where the library's printer starts to report a jam without end.
// Later it's handed to another department, and then replaced. At last the old messages expire.
import fairlog { DepartmentId, DepartmentStatus, Entry, LogBuffer, MachineId, MachineRemoved }

fn print_entry(log: LogBuffer, entry: Entry) {
  (machine, time, line) = match entry {
    :message(message) => {
      mark = if message.follows_refusal { "[after a refusal] " } else { "" }
      (message.machine, message.time, "{mark}{message.text.utf8_lossy()}")
    }
    :loss(loss) => (loss.machine, loss.time, "[{loss.lost.messages} messages lost up to here]")
    :closing(closing) => (
      closing.machine,
      closing.time,
      "[ends with {closing.refused.messages} refused, of {closing.refused.bytes} bytes]",
    )
  }

  Console.print("{time}  {log.name_of(machine).pad_end(8)} {line}")
}

fn print_status(log: LogBuffer, machine: MachineId) {
  status = log.machine_status(machine)
  space = "holds {status.held} chunks with a share of {status.share}"
  counts = "kept {status.kept.messages}, lost {status.lost.messages}"
  Console.print("{log.name_of(machine).pad_end(8)} {space}: {counts}")
}

fn print_department(log: LogBuffer, name: Str, department: DepartmentId) {
  DepartmentStatus { held, removed, .. } = log.department_status(department)
  machines = log.machines_in(department).map(machine => log.name_of(machine)).join(" and ")
  counts = "kept {removed.kept.messages}, lost {removed.lost.messages}"
  Console.print("{name.pad_end(8)} holds {held} chunks for {machines}")
  if removed.machines > 0 {
    Console.print("{name.pad_end(8)} removed {removed.machines}: {counts}")
  }
}

fn main() {
  // The pool is tiny, so that all of it fits on the screen.
  var log = LogBuffer.new(chunk_count: 8, chunk_size: 64)
  library = log.add_department(share: 4)
  physics = log.add_department(share: 4)
  printer = log.add_machine(library, "printer", share: 1)
  desk = log.add_machine(library, "desk", share: 2)
  cluster = log.add_machine(physics, "cluster", share: 4)

  start = Moment.from_seconds(1_799_312_400)
  log.add(desk, start, "ann logged in")
  log.add(cluster, start + 1s, "job 17 started")
  for n in 1..=10_000 { log.add(printer, start + 1s + 10ms * n, "paper jam {n}") }

  Console.print("The printer has borrowed all the idle space:")
  for machine in [printer, desk, cluster] { print_status(log, machine) }

  log.add(cluster, start + 2m, "job 17 ran out of memory on node 4, and will be tried again")

  // This trace is larger than the pool, so it's refused. The desk goes on, and the cluster doesn't.
  trace = "at step 1\n".repeat(60)
  log.add(desk, start + 2m + 30s, trace) catch _ {}
  log.add(desk, start + 3m, "ann logged out")
  log.add(cluster, start + 4m, trace) catch _ {}

  Console.print("\nThe others take back what they need:")
  for machine in [printer, desk, cluster] { print_status(log, machine) }

  Console.print("\nThe timeline:")
  for entry in log.timeline() { print_entry(log, entry) }

  Console.print("\nOnly its own history shows how the cluster ended:")
  for entry in log.history(cluster) { print_entry(log, entry) }

  log.set_machine_share(cluster, 2)
  log.move_machine(printer, physics, share: 2)
  Console.print("\nThe printer moves to Physics, and takes its chunks with it:")
  print_department(log, "Library", library)
  print_department(log, "Physics", physics)

  log.remove_machine(printer)
  replacement = log.add_machine(physics, "printer", share: 2)
  log.add(replacement, start + 5m, "ready")
  Console.print("\nIt's removed, and a new printer takes its name:")
  print_department(log, "Physics", physics)
  for entry in log.timeline() { print_entry(log, entry) }

  log.add(printer, start + 6m, "paper jam 10001") catch MachineRemoved(e) {
    Console.print("\nA late message from the old one fails: {e}")
  }

  expiry = log.expire(cutoff: start + 3m)
  Console.print("\nExpiring discards {expiry.messages} messages, of {expiry.bytes} bytes:")
  Console.print("{expiry.overdue} overdue messages are left")
  for machine in [desk, cluster] { print_status(log, machine) }
  for entry in log.timeline() { print_entry(log, entry) }
}
