// Remembers where the latest messages were stored, in the order of arrival. A reader that follows
// the log can then go straight to what's new, without asking every machine.
import ./chains { ChunkCount, Place }
import ./shares { MachineId }

// Every add writes to the journal, so it has to stay in the processor's cache. A reader that's
// further behind than this asks each machine, and has enough to read that the asking is worth it.
const max_records = 4096

// The message may have been lost since, or its machine removed, and then its place holds something
// else.
pub data Record { machine: MachineId, number: Size, place: Place }

// A ring, whose size is a power of two. For proofs, `all` has every record that it was given.
pub type Journal {
  records: List<Record>,
  pub readonly all: ProofOnly<List<Record>> = proof_only([]),
}
  claim 0 < @records.size <= max_records and @records.size & (@records.size - 1) == 0
  claim every i in max(@all.size - @records.size, 0)..@all.size {
    @records[(i + 1) & (@records.size - 1)] == @all[i]
  }

// A small pool gets a small journal, with no more records than it has chunks.
pub fn Journal.new(chunk_count: ChunkCount) -> Journal {
  claim result.all == []

  size = min(1 << (u32(chunk_count).bit_width() - 1), max_records)
  unused = Record { machine: shares.unused_id(), number: 0, place: Place.first() }
  Journal { records: List.filled(size, unused) }
}

// The number of latest messages that it remembers.
pub fn Journal.reach(self) -> Size { @records.size }

pub inline fn Journal.add(edit self, arrival: Size, record: Record) {
  proved require arrival == @all.size + 1
  claim @all == old @all + [record]

  prove every earlier in max(arrival - @records.size + 1, 1)..arrival {
    @slot(earlier) != @slot(arrival)
  }

  @records[@slot(arrival)] = record
  @all = proof_only(@all + [record])
}

pub fn Journal.record(self, arrival: Size) -> read Record {
  proved require max(@all.size - @reach(), 0) < arrival <= @all.size
  claim result == @all[arrival - 1]

  @records[@slot(arrival)]
}

fn Journal.slot(self, arrival: Size) -> Int { arrival & (@records.size - 1) }
