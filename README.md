# fairlog
This package keeps the recent log messages of thousands of machines in a fixed amount of memory. In an ordinary ring buffer, one printer that floods the log erases everyone's history. Here it soon overwrites only its own.

The memory is a pool of **chunks,** which are blocks of equal size. A **share** is a number of chunks that's guaranteed: each department has a share of the pool, and each machine has a share of its department's. Anyone may borrow the chunks that are idle. When the pool is full, whoever is furthest over their share gives up their oldest messages. That's a **loss,** and readers are told of it.

## A first example
Add the package with `stet add PATH_TO_THIS_FOLDER campus/fairlog`. This program sets up the shares, lets a printer flood the log, and reads what's left.

```stet
import campus/fairlog { LogBuffer }

fn main() {
  // The pool is tiny, so that all of it fits on the screen.
  var log = LogBuffer.new(chunk_count: 4, chunk_size: 64)
  library = log.add_department(share: 4)
  desk = log.add_machine(library, "desk", share: 2)
  printer = log.add_machine(library, "printer", share: 2)

  log.add(desk, Clock.now(), "ann logged in")
  for n in 1..=10_000 { log.add(printer, Clock.now(), "paper jam {n}") }
  log.add(desk, Clock.now(), "ann logged out")

  for entry in log.timeline() {
    if entry is :message(message) {
      Console.print("{log.name_of(message.machine)}: {message.text.utf8_lossy()}")
    } else if entry is :loss(loss) {
      Console.print("{log.name_of(loss.machine)} lost {loss.lost.messages} messages")
    }
  }
}
```

It prints:

```text
desk: ann logged in
printer lost 9998 messages
printer: paper jam 9999
printer: paper jam 10000
desk: ann logged out
```

The desk has kept both of its messages, and the printer has only its newest. For a longer tour, run `stet run demo/main.stet` in this folder.

## The calls
The rest of this page uses four more terms.
- A **refusal** is when `add` turns a message away because the log can't give it room. Unlike a lost message, a refused one was never stored.
- An **arrival number** is a message's place among all that the log has accepted, counting from 1. A message also has a `number`, which counts only its own machine's.
- A machine's **history** is what's left of its messages, which is always an unbroken run of the newest. If it has lost any, one `:loss` entry stands for them all, in the place of the last.
- The **timeline** is all the histories, merged in the order of arrival.

| Call | What it does |
|-|-|
| `LogBuffer.new(chunk_count, chunk_size)` | It makes an empty log. Chunks are 512 bytes by default. Their number and their size each have to be under 2^30. |
| `add_department(share)`, `add_machine(department, name, share)` | Each returns a new id. It fails if that much isn't left to promise, or the name is taken. |
| `set_department_share(department, share)`, `set_machine_share(machine, share)` | Each changes a share while the log is in use. |
| `add(machine, time, text)` | It stores any bytes as a message, or refuses them. |
| `guaranteed_size(machine)` | It gives the size of the largest text that the machine's share always has room for, or none if the share is too small for any. |
| `history(machine)`, `recent(machine, count)` | They read all of a machine's history, or its newest few messages, oldest first. |
| `timeline(after)`, `timeline_of(machines, after)` | They read the timeline of all the machines, or of some, after an arrival number. |
| `machine_status(machine)`, `department_status(department)` | They give the share and the chunks held. A machine's status also has the messages and bytes that are kept, lost and refused. The refused bytes are an `i128`. |
| `machine_named(name)`, `name_of(machine)`, `machines_in(department)` | They look machines up. A department lists them in the order that they joined it, by being added or moved there. |
| `move_machine(machine, department, share)`, `remove_machine(machine)` | They take a machine out of its department. |
| `expire(cutoff)` | It discards old messages. |

A LogBuffer is a plain value with no lock, so tasks that share one have to keep it in a shared type.

**Use an id only with the log that it came from.** Another log may not notice the mistake. There the id may name one of that log's own machines or departments, so `remove_machine` could remove the wrong one, or it may pass for a removed machine's. A log panics if it can tell that it never gave an id out.

## Choosing shares
A message takes its text plus 20 bytes, and may cross from one chunk into the next. To make room, history is dropped a chunk at a time, along with every message that starts in that chunk. So until they expire, a machine can count on keeping its newest messages up to **one chunk less than its share,** and a share should be at least 2.

Nothing beyond that is sure to be kept:
- **A share counts the chunks that a machine's messages touch, and not their bytes.** Messages that add up to less than the share can be a chunk over it, and another sender can then cost the machine all of them.
- **A text of `guaranteed_size` is always accepted, but it's too long to be sure of being kept.** In a full pool it can erase its sender's whole history, and then be erased by that sender's next line.
- **A flood can erase what another department has borrowed before it erases its own history.** A department takes back its idle share for any of its machines. So a printer with a share of 2, in an idle department with 900, can end up with all 900, while a server elsewhere is cut back to its own department's share.
- **A borrower can lose a message that didn't have to go.** One machine may give up a chunk, and the next then lose a long message that would have made enough room alone.

## Refusals
`add` fails with `NoRoom` if the text is over `guaranteed_size` and the space can't be borrowed, or if it's 4 GiB or more. Catch that if the text comes from outside. The log records each refusal, so the sender can carry on.

```stet
import campus/fairlog { LogBuffer, NoRoom }

fn main() {
  var log = LogBuffer.new(chunk_count: 4)
  desk = log.add_machine(log.add_department(share: 4), "desk", share: 4)

  trace = "at step 1\n".repeat(1000)  // This is larger than the whole pool.
  log.add(desk, Clock.now(), trace) catch NoRoom(_) {}
  log.add(desk, Clock.now(), "restarted")
  log.add(desk, Clock.now(), trace) catch NoRoom(_) {}

  for entry in log.history(desk) {
    if entry is :message(message) and message.follows_refusal {
      Console.print("after a refusal: {message.text.utf8_lossy()}")
    } else if entry is :closing(closing) {
      Console.print("then {closing.refused.messages} refused, of {closing.refused.bytes} bytes")
    }
  }
}
```

```text
after a refusal: restarted
then 1 refused, of 10000 bytes
```

Readers are shown refusals in two ways, which take no space in the pool:
- A message is **marked** by `follows_refusal` if its machine had any refused since its previous accepted one, or since it was added. Every read shows the mark for as long as the message is kept.
- If the last thing that a machine sent was refused, `history` and `recent` end with a **closing entry.** It has the messages and bytes that were refused since the machine's newest accepted message, and the time that was passed with the last of them. It doesn't use up any of `recent`'s count, though a count of 0 gives nothing.

A refusal has no number and no arrival number, so **the two timelines have no closing entries.** They show a refusal only once that machine's next message is accepted, which may never happen.

## Following the log
To read only what's new, save `log.last_arrival` as you read the timeline, and pass it as `after` the next time.

**A saved arrival number is good only for the log that it came from.** After a restart, the new log counts from 1 again, and can't tell an old number from its own. If it has 600 messages, an `after` of 1,000 reads nothing, and one of 500 skips the first 500, with no warning. So start again from 0 whenever the log is new.

## Reading in pages
A read borrows the log, so senders wait until it ends. To let them carry on, take a page of entries from `timeline(after)` or `timeline_of(machines, after)`, stop, and pass the last entry's `arrival` as the next `after`. A loss has one too. While the log doesn't change, the pages give just what one unbroken read does. If a message that you haven't reached is lost meanwhile, a later page has its machine's loss.

**Each page asks every machine that it covers where to start,** however few entries you take. These are the times of one page of 2 million messages (bench/paging.stet):

| Machines | 100 entries | 10,000 entries | 100,000 entries |
|-:|-:|-:|-:|
| 1 | 2 µs | 0.2 ms | 2 ms |
| 100 | 25 µs | 0.6 ms | 6 ms |
| 10,000 | 0.2 to 4 ms | 3 ms | 11 ms |

So an export should take at least as many entries a page as there are machines. With 10,000 machines, pages of 10,000 read all 2 million in under a second, and hold the senders up little longer than pages of 100, which take about half a minute in all.

## Moving and removing machines
`move_machine` moves a machine with its id, name, history and counts, and drops nothing. It fails if the share isn't left to promise in the new department. A move to its own department only changes its share.

`remove_machine` discards a machine's history, frees its chunks, share and name, and returns its last status. The `removed` totals in its department's status have how many machines were removed from it, and the sums of their last counts.

**No read shows anything of a removed machine, not even a loss.** So a follower misses its unread messages with no warning, and a timeline's arrival numbers can have gaps. Those numbers are never used again.

**A removed machine's id never names another machine,** even one that takes its name. With that id, `add`, `set_machine_share`, `move_machine`, `remove_machine`, `name_of`, `machine_status` and `guaranteed_size` fail with `MachineRemoved`, and change nothing. Catch that wherever a message may come late. An id's `number` counts the log's machines from 0, in the order that they were added.

## Expiring
`expire(cutoff)` discards each machine's oldest messages, as far as its first whose time is at or after the cutoff. It goes by the times that were passed to `add`, and it never fails. It returns an `Expiry`, with how many `messages` went, and the `bytes` of their texts.

**Expiring can leave old messages, so check `overdue` after each call.** That field counts the messages that are still kept, with a time before that call's cutoff. Lost and refused messages aren't overdue, and nor are a removed machine's.

```stet
import campus/fairlog { LogBuffer }

fn main() {
  var log = LogBuffer.new(chunk_count: 2048)
  desk = log.add_machine(log.add_department(share: 512), "desk", share: 16)

  now = Clock.now()
  log.add(desk, now - 24h * 50, "ann logged in")
  log.add(desk, now + 24h * 3650, "the clock jumped ahead")
  log.add(desk, now - 24h * 40, "ann logged out")

  // Do this each night to keep 30 days.
  cutoff = now - 24h * 30
  expiry = log.expire(cutoff)
  Console.print("{expiry.messages} expired, and {expiry.overdue} overdue")

  if expiry.overdue > 0 {
    for entry in log.timeline() {
      if entry is :message(message) and message.time < cutoff {
        Console.print("message {message.number} of {log.name_of(message.machine)} is overdue")
      }
    }
  }
}
```

```text
1 expired, and 1 overdue
message 3 of desk is overdue
```

A history has to stay unbroken, so an old message can't go before one that arrived earlier. That's why one message that's dated years ahead keeps all of its machine's later ones from expiring. Pass `add` the time from your own clock, and not the sender's. That makes this rarer, but **the log server's own clock can cause it too,** by jumping ahead and then being set right. Every machine that sent something in between is then held up.

The first message in a machine's `history` is what holds up its overdue ones. There are two ways to be rid of them:
- **Replace the machine.** Copy its `history`, remove it, and add it again with the same name, department and share. Then `add` the messages that you want to keep, leaving out any whose time is wrong. It gets a new id, and its old counts go to its department's removed totals. The copies get new numbers and arrival numbers, so followers see them again, and they lose their marks of a refusal.
- **Or wait.** Once the messages that hold them up are overwritten, or are before a cutoff themselves, the next call discards them. For a quiet machine, that can take years.

Don't just pass a cutoff that's beyond the wrong time, since that discards every machine's recent messages too.

An expired message counts as lost, and readers see it in its machine's `:loss` entry. It goes even if a newer one shares its chunk, and a chunk that no remaining message touches is free at once. Refusals, marks and closing entries stay. The log doesn't remember the cutoff, so nothing expires between calls.

**Expiring doesn't wipe the pool's memory.** No read can show an expired text, but its bytes are there until they're overwritten, so a core dump or swap could.

## Speed
Adding never allocates. Most messages are just copied into their machine's last chunk, and handing a chunk over takes time that's logarithmic in the number of senders. These are the best of several runs of bench/main.stet on a shared virtual machine, with a full pool of 256 MiB and texts of about 100 bytes.

| Machines | Add, with even traffic | Add, when one machine sends 90% | Read one entry of the timeline |
|-:|-:|-:|-:|
| 100 | 25 ns | 25 ns | 60 ns |
| 5,000 | 55 ns | 35 ns | 55 ns |
| 50,000 | 100 ns | 50 ns | 85 ns |

Following the whole `timeline` is quickest if you read again within 4,096 messages (or fewer, in a pool of under 4,096 chunks). It then takes about 30 ns an entry, however many machines there are. A reader that's further behind also has to ask each machine what's new.

**`timeline_of` asks every listed machine on each read,** however little is new. With 10,000 listed, reading one new message takes 0.1 to 0.2 ms, against well under a microsecond for `timeline`. To follow that many closely, follow `timeline`, and skip the other machines' entries.

To find where to start in a machine's history, a read takes steps that are logarithmic in the chunks that the machine holds, and then passes over at most one chunk of its older messages. That's under a microsecond a machine with chunks of 512 bytes, or a few if none of that is in the processor's cache. It can be 9 ms with chunks of 64 MiB.

Removing a machine takes time in proportion to the chunks that it frees and the size of its department, and a move to the size of the department that it leaves. A visit that adds a machine to a department of 200, sends a message and removes it takes about 1 µs. Freeing 256 MiB takes 3 ms. Leaving a department of 50,000 takes up to 0.7 ms, so **emptying one that large takes 3 to 8 s,** against under 0.1 s for one of 5,000. No call is slower for the machines that have come and gone.

Expiring visits each machine, and reads the header of each message that it discards. If the times go back among those that a machine keeps, it may read all of their headers too, on each call, to count what's overdue. Expiring or counting all of a full pool of 256 MiB takes under 0.2 s with chunks of 512 bytes, even if it holds 13 million messages (bench/expiry.stet). Smaller chunks take longer: up to 1.1 s with chunks of 64 bytes, about 1.5 s with chunks of 32, and 2 to 4 s with chunks of 16.

bench/university.stet sends 30 million messages from 10,000 machines, through a printer's flood, while staff read 35 million entries. It takes about 3.1 s and 290 MiB, of which the pool is 256 MiB.

## Memory
`LogBuffer.new` writes to the whole pool, so all of it is in memory from the start, which takes about 50 ms for 256 MiB. Each chunk costs another 48 bytes outside the pool. A log also has a journal of up to 128 KiB, which tells followers where the latest messages are, and 8 spare chunks if they're of 4 KiB or less.

A new machine reuses a removed one's records, so memory depends on the most machines that there have been at once. A million visits add under 0.2 MiB.

## What's proved, and what isn't
These are proved for every size of pool and every sequence of calls, on the tuned code itself. Most of the claims are on `LogBuffer`, `add`, `expire` and `Entries.next`, and `stet prove --list-claims` lists them.

In these rules, a message's size includes its 20 extra bytes, a machine is within its share if its messages touch no more chunks than that, and to pay is to give up messages to make room.

### Shares and adding
- The departments' shares never add up to more than the pool, nor the machines' shares to more than their department's. A share is refused only if it would break that, or its machine's name is taken, or its machine was removed. Setting one changes no other, and drops no messages.
- A machine within its share never loses a message to another machine, and a department within its share never loses one to another department.
- Whoever is furthest over pays. A machine that loses something to an `add` was at least as far over as each machine in its department that loses nothing, and its department was at least as far over as each one that loses nothing. The sender counts as already holding the chunks that it asks for. Ties go as NOTES.md says.
- A sender only takes from a neighbor that was further over than the sender ends up. It only takes from another department that was further over than its own ends up.
- Nothing is lost to a message that fits in the rest of its sender's last chunk and the free ones. No `add` costs a machine a message that would fit, with all its newer ones, in one chunk less than its share.
- Unless its machine was removed, a message of under 4 GiB is accepted if it fits in its sender's share or in the free chunks, or if it can borrow as NOTES.md says. A refused message is counted and shown to readers, and changes nothing else, so it costs nobody any history.

### Reading
- What remains for a machine is an unbroken run of its newest messages, each with the text, time and arrival number that it was stored with.
- The counts of kept, lost and refused messages and bytes are exact, in a status and in a loss.
- `history`, `recent`, `timeline` and `timeline_of` give each message and loss that was asked for, once, in the order of arrival. They give nothing else, apart from a closing entry.
- In every read, a message says that it follows a refusal just if its machine had one since its previous accepted message, or since it was added.
- `history`, and `recent` with a count above 0, end with one closing entry just if the last thing that the machine sent was refused. Its counts and time are exact. No other read has one.
- A machine keeps the name that it was added with until it's removed, and that name finds it and no other.

### Removing and moving
- A removed machine's id never names a machine again. Each of the seven calls that need the machine fails with `MachineRemoved` just if it was removed, and then changes nothing.
- No read shows anything of a removed machine, and no message is read as another machine's. A new machine starts with nothing sent or refused.
- A removal returns the machine's exact status, adds that to its department's removed totals alone, and frees its chunks, its share and its name. No other machine's history, counts or share changes, and nor does the last arrival number.
- A move fails just if its machine was removed or the share isn't available, and then changes nothing. Otherwise it changes only the machine's department and share, and its chunks count there.
- A department lists its machines in the order that they joined it, and ties go in that order.
- Every message that was accepted or refused is counted exactly once, in a machine's status or a department's removed totals, and so is every byte.
- The log makes room for another machine's records only if no removed machine has left any to reuse.

### Discarding old messages
- `expire` never discards a message whose time is at or after the cutoff.
- It discards each machine's messages in the order of arrival, and stops only at one that's at or after the cutoff. So a machine whose times never go back keeps nothing from before the cutoff. One whose times are out of order may keep older messages.
- The messages and bytes that it reports are exactly what the machines' lost counts grew by.
- The overdue count is exactly the number of messages that it leaves from before the cutoff. When that's 0, no machine has one.
- Afterward a machine holds only the chunks that its remaining messages touch, and the rest are free.
- It changes no refusal, mark, closing entry, share, name, message number, arrival number or removed total. It never fails or panics.

### Panics
- No index or sum in the package can fail, and each loop in it ends. `add` never allocates.
- The package panics on purpose in five cases, which are checked at run time: an id that this log never gave out, over 2^56 messages, over 2^56 bytes accepted from one machine, over 2^56 machines ever added, and a removed total of over 2^56 messages or accepted bytes. Neither a removed machine's id nor the size of a refused message ever causes one.
- `stet add` reports those 5 panics, and 6 guards. Two of the guards are on counts of chunks, which `add`'s claims rule out, and `expire`'s claims rule out one more. Two stop at 2^32 departments, or machines at once, and one checks the stack for a recursion that's at most 33 calls deep.

The proofs don't cover running out of memory or stack, or a number that's outside its parameter's type, which is a panic at the call. Nor can they tell another log's id, or one that a caller made up, from one that this log could have given out.

### Only tested
These are tested, and not proved:
- `add` stops dropping once there's room. The proofs say who can lose, and what each is sure to keep, but not how much each loses.
- A log keeps just the same messages as one that was never sent the refused ones. The proofs give a marked message the same 20 bytes and the same guarantees as any other.
- A failure's fields and message say what was wrong.
- A million machines that come and go leave no memory behind (test/visitors.stet).
- A read finds its start in a logarithmic number of steps, wherever that is, and a follower within 4,096 messages uses the journal.
- The examples above print what's shown (test/readme.sh).

The times and memory above are only measured. The tests and the measurements all run as native code, and no JavaScript or Wasm build has been run.

The tests also check the proved rules in another way. They compare long random runs, in which machines come, go and move and messages expire, with a slow, plain version (tests/model.tests), with up to 70 departments, 70,000 chunks or chunks of 70,000 bytes. They check small runs directly against the rules, follow a flood of a log of 10,000 machines (test/full_size.stet), find each hole that refused traces leave among 2,000 machines (test/traces.stet), have over 2^56 bytes refused (test/refusals.stet), read 2 million messages in pages (test/paging.stet), and expire a full log of 256 MiB, or count it as overdue (test/expiry.stet).
