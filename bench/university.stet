// A university's logs, with a printer that floods them and staff who read them all the while. It
// prints a digest of what was read, and logs where the time went.
import fairlog { DepartmentId, Entries, LogBuffer, MachineId }
import random { Rng }

const chunk_count = 1 << 19
const department_count = 50
const machine_count = 10_000
const server_count = 300
const largest_text = 8 * 1024

const message_count = 30_000_000
const flood_start = 500_000
const flood_end = flood_start + 10_000_000
const batch_size = 2000

type Campus {
  log: LogBuffer,
  departments: List<DepartmentId>,
  machines: List<MachineId>,
  servers: List<MachineId>,
  printer: MachineId,
}

// The text is the part of a block of random bytes that begins at `start`.
data Send { machine: MachineId, start: u16, size: u16 }

// One kind of read, with the time that it has taken and a digest of all that it has returned.
type Reads { time: Duration = 0s, entries: Size = 0, digest: u64 = 0 }

fn Campus.new(edit rng: Rng) -> Campus {
  var log = LogBuffer.new(chunk_count)
  var departments = List<DepartmentId>(), machines = List<MachineId>()
  for _ in 0..department_count {
    department = log.add_department(chunk_count / department_count)
    departments.push(department)
    for _ in 0..machine_count / department_count {
      name = "machine {machines.size}"
      machines.push(log.add_machine(department, name, chunk_count / machine_count / 2))
    }
  }

  chosen = rng.sample(machines, 1 + server_count)
  Campus { log, departments, machines, servers: chosen[1..], printer: chosen[0] }
}

fn printer_percent(sent: Size) -> Int {
  if sent < flood_start { 0 } else if sent < flood_end { 97 } else { 50 }
}

fn Campus.draw_send(self, edit rng: Rng, sent: Size) -> Send {
  senders = if rng.below(100) < 85 { @servers[..] } else { @machines[..] }
  ordinary = senders[rng.below(senders.size)]
  size = if rng.below(1000) == 0 { rng.between(1024, largest_text) } else { rng.between(60, 220) }
  Send {
    machine: if rng.below(100) < printer_percent(sent) { @printer } else { ordinary },
    start: u16(rng.below(1024)),
    size: u16(size),
  }
}

fn Reads.read(edit self, open: fn() -> Entries) {
  start = Clock.monotonic()
  var digest = @digest, count = 0
  for entry in open() {
    seen = match entry {
      :message(message) => {
        text = message.text
        ends = text.load_le64(0) +% text.load_le64(text.size - 8)
        ends +% u64(text.size + message.number + message.arrival + message.time.micros())
      }
      :loss(loss) => u64(loss.lost.messages + loss.lost.bytes + loss.arrival + loss.time.micros())
      :closing(closing) => u64(closing.refused.messages + closing.time.micros())
    }

    digest = digest *% 31 +% seen
    count += 1
  }

  @digest = digest
  @entries += count
  @time += Clock.monotonic() - start
}

fn main() {
  var rng = random.new(1)
  var campus = Campus.new(edit rng)
  texts = rng.bytes(1024 + largest_text)
  var following = Reads {}, recent = Reads {}, departments = Reads {}, everything = Reads {}
  var adding = 0s, sends = List<Send>(), time = Moment.from_seconds(1_799_312_400)

  while campus.log.last_arrival < message_count {
    // Each batch is drawn beforehand, so that the drawing isn't timed.
    seen = campus.log.last_arrival
    sends.clear()
    for _ in 0..batch_size { sends.push(campus.draw_send(edit rng, seen)) }

    start = Clock.monotonic()
    for send in sends {
      time += 100us
      campus.log.add(send.machine, time, texts[send.start..Int(send.start) + send.size])
    }

    adding += Clock.monotonic() - start
    log = campus.log
    following.read(() => log.timeline(after: seen))
    if log.last_arrival % 10_000 == 0 {
      other = campus.machines[rng.below(machine_count)]
      machine = if rng.chance(0.5) { campus.printer } else { other }
      recent.read(() => log.recent(machine, 50))
    }

    if log.last_arrival % 1_000_000 == 0 {
      department = campus.departments[rng.below(department_count)]
      departments.read(() => log.timeline_of(log.machines_in(department)))
    }

    if log.last_arrival % (message_count / 3) == 0 { everything.read(() => log.timeline()) }
  }

  for reads in [following, recent, departments, everything] {
    Console.print("{reads.entries} entries with digest {reads.digest}")
  }

  Log.line("adding: {adding.ms()} ms")
  Log.line("following: {following.time.ms()} ms")
  Log.line("recent messages: {recent.time.ms()} ms")
  Log.line("departments' timelines: {departments.time.ms()} ms")
  Log.line("whole timelines: {everything.time.ms()} ms")
}
