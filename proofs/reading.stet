// Why a read returns each entry that was asked for, once and in the order of arrival.
part of fairlog

spec fn LogBuffer.is_wanted(
  self,
  machine: MachineId,
  number: Int,
  skipped: Int,
  after: Int,
) -> Bool {
  @has_entry(machine, number) and number > skipped and @arrival_of(machine, number) > after
}

spec fn reader_owes(reader: Reader, machine: MachineId, number: Int) -> Bool {
  not reader.is_finished() and reader.machine == machine and reader.number() <= number
}

spec fn any_owes(readers: [Reader], machine: MachineId, number: Int) -> Bool {
  any reader in readers { reader_owes(reader, machine, number) }
}

spec fn LogBuffer.has_reader(self, reader: Reader) -> Bool {
  @pool.has_place(reader.cursor.place)
    and (reader.is_finished()
      or (@sender_of(reader.machine) is some(sender) and reader.follows(@pool, sender.chain)))
}

// Each reader that isn't finished follows a machine of its own.
spec fn LogBuffer.has_readers(self, readers: [Reader]) -> Bool {
  (every reader in readers { @has_reader(reader) }) and every later, reader in readers {
    every i in 0..later {
      reader.is_finished() or readers[i].is_finished() or readers[i].machine != reader.machine
    }
  }
}

proof fn arrival_is_listed(log: LogBuffer, machine: MachineId, number: Int) {
  spec arrival = log.arrival_of(machine, number)

  claim arrival <= log.last_arrival
  claim if 1 <= number <= log.accepted(machine).size {
    arrival > 0
      and log.journal.all[arrival - 1].machine == machine
      and log.journal.all[arrival - 1].number == number
  }
}

proof fn arrivals_rise(log: LogBuffer, machine: MachineId) {
  spec messages = log.senders[machine.slot].chain.accepted

  require log.has(machine)

  claim every later, message in messages {
    message.arrival > 0 and every n in 0..later { messages[n].arrival < message.arrival }
  }
}

// A record is that of the only message with its arrival number.
proof fn record_is_the_message(log: LogBuffer, arrival: Int) {
  spec record = log.journal.all[arrival - 1]

  require 1 <= arrival <= log.last_arrival

  claim not log.has(record.machine) or is_recorded(log.senders.items, record, arrival)
  claim every m: MachineId {
    every n: Size {
      (log.arrival_of(m, n) == arrival)
        == (log.has(m) and m == record.machine and n == record.number)
    }
  }
}

proof fn finished_readers_owe_nothing(log: LogBuffer, readers: [Reader], all: [Reader]) {
  require log.has_readers(readers), readers.is_prefix_of(all)
  require every i in readers.size..all.size {
    all[i].is_finished() and all[i].cursor.place == Place.first()
  }

  claim log.has_readers(all)
  claim every m: MachineId {
    every n: Size { any_owes(all, m, n) == any_owes(readers, m, n) }
  }
}

proof fn stepping_pays_the_earliest(log: LogBuffer, readers: [Reader], turn: Int, stepped: Reader) {
  spec first = readers[turn]
  spec machine = first.machine
  spec after = readers.with_item_at(turn, stepped)

  require log.has_readers(readers), 0 <= turn < readers.size, not first.is_finished()
  require every reader in readers { first.arrival <= reader.arrival }
  require stepped.machine == first.machine, stepped.number() == first.number() + 1
  require log.has(machine) and stepped.follows(log.pool, log.senders[machine.slot].chain)

  claim log.has_readers(after)
  claim log.has_entry(machine, first.number()) and any_owes(readers, machine, first.number())
  claim every m: MachineId {
    every n: Size {
      if log.has_entry(m, n) {
        any_owes(after, m, n) == (any_owes(readers, m, n) and (m != machine or n != first.number()))
          and (not any_owes(after, m, n)
            or log.arrival_of(m, n) > log.arrival_of(machine, first.number()))
      }
    }
  }
}
