// Remembers where the latest messages were stored, in the order of arrival. A reader that follows
// the log can then go straight to what's new, without asking every machine.
import ./chains { ChunkCount, Place }
import ./shares { MachineId }

// Every add writes to the journal, so it has to stay in the processor's cache. A reader that's
// further behind than this asks each machine, and has enough to read that the asking is worth it.
const max_records = 4096

// The message may have been lost since, and then its place holds something else.
pub data Record { machine: MachineId, number: Size, place: Place }

// A ring, whose size is a power of two.
pub type Journal { records: List<Record> }
  claim @records.size > 0

// A small pool gets a small journal, with no more records than it has chunks.
pub fn Journal.new(chunk_count: ChunkCount) -> Journal {
  size = min(1 << (u32(chunk_count).bit_width() - 1), max_records)
  unused = Record { machine: MachineId(0), number: 0, place: Place.first() }
  Journal { records: List.filled(size, unused) }
}

// The number of latest messages that it remembers.
pub fn Journal.reach(self) -> Size { @records.size }

pub fn Journal.record(self, arrival: Size) -> edit Record {
  @records[arrival & (@records.size - 1)]
}
