# Reviews

## 2027-01-07, after expiring was added
**No bug was found.**

### What was tried
All of it went through a separate program that added the package with `stet add`.
- 6,000 random logs and 3.7 million calls, compared with a model in Python. Pools had 1 to 5,000 chunks of 1 to 4,097 bytes. The calls mixed adding, refusals, share changes, moves, removals, reused names, expiring and all four reads, with tied, backward and extreme times. Every entry, status and failure's text agreed.
- A text of 4 GiB, which is refused, and one a byte shorter, which is stored, read back and expired.
- Expiring a full 256 MiB with up to 500,000 machines, with one machine's chunks scattered over the pool, and in 30 nightly steps. With the default chunks, no call took over 0.31 s.
- README.md's example and the demo, and the gaps below.

### For the owner to decide
Each of these was seen, and follows a rule in README.md or NOTES.md, but could hurt a user. The worst is first.

1. **One wrong date stops a machine's expiry, with no warning.** A desk sent one message dated ten years ahead, and then one a day for a year, with a nightly cutoff of 30 days. Every call reported 0, and all 366 messages were kept, though 334 were past the cutoff. Using the log server's own clock doesn't help if that clock jumps ahead once. A caller can only clear it by also discarding that machine's recent messages. This is NOTES.md's open question.
2. **Expired texts are still in memory.** After 100 logins had expired, all 100 could be read from the process's memory, so a core dump or swap could show them. Does being rid of a record mean wiping it?
3. **A machine whose messages fit in its share can lose them all to another.** With 8 chunks of 64 bytes, a desk with a share of 2 sends 40 bytes and then 80, and the first expires. The second takes 100 of the share's 128 bytes, but touches 3 chunks. A neighbor with a share of 6 then sends 364 bytes, and the desk has nothing left. SPEC.md's promise holds only if a share counts the chunks touched.
4. **Someone who follows the timeline can miss things with no mark.** A removed machine's unread messages vanish, with no loss entry. A refusal doesn't show until that machine's next accepted message, which may never come.
5. **Another log's id can name the wrong machine.** Given the first machine of one log, `remove_machine` on a second log removed that log's first machine and its history.
6. **A borrower can lose a message that didn't have to go.** With 8 chunks of 64 bytes, a machine with a share of 4 sends 236 bytes, and a neighbor with a share of 1 sends four texts of 44. The first then sends 108 bytes. The neighbor loses a message, and then the sender loses its long one, which would have been enough alone. That leaves 3 chunks free.
7. **Small chunks miss the ticket's one second for expiring 256 MiB.** It took 2.2 s with chunks of 16 bytes, 1.3 s with 32, and 0.8 to 1.1 s with 64, where README.md has up to 0.8 s.
8. **Emptying a very large department is slow.** Removing its machines one by one took 0.06 s for 5,000, and 8 s for 50,000.

## 2027-01-07, a second review, of how callers use the log
**One bug was found. It's in speed, and no answer was wrong.**

### Bug: reading the timeline a page at a time takes minutes
**Input.** Make a log of 524,288 chunks of 512 bytes (256 MiB), with one department that has all of it, and 100 machines with a share of 5,242 each. The machines take turns to send 2,000,000 texts of 100 bytes, and none is lost. Then read the timeline 100 entries at a time: start with `after` at 0, take 100 entries of `timeline(after: after)`, `break`, and pass the last one's `arrival` as the next `after`.

A staff screen or an export would do this. A reader can't be kept across an `add`, so it's how to read a long timeline in pieces while messages arrive.

**The right answer.** The 20,000 pages should take a few seconds in all. README.md says that finding where to start takes "about a microsecond with chunks of 512 bytes", and that a reader who is far behind does that for each machine. That's about 0.1 ms a page, or 2 s.

**What it did.** The entries were right, but they took **376 s**, where one unbroken read took 0.14 s. A page costs more the more messages come after it, though they aren't read. In a log that tasks share, every sender waits that long for each page.

| Machines | `timeline(after: 20_000)`, before any entry is read | All the pages of 100 |
|-:|-:|-:|
| 1 | 5 ms | not run to the end |
| 100 | 34 to 45 ms | 376 s |
| 10,000 | 6 to 12 ms | 191 s |

With 10,000 machines, a page is within README.md's microsecond for each, but the total is still minutes. `recent` is slow to start too: with one machine, `recent(machine, 1_999_990)` took 5 ms before its first entry.

### What else was tried
All of it went through a separate program that added the package with `stet add`, and was built with `stet build`.
- Three senders, expiry and a follower at once, on four cores, through a `locked port`. Each of the 900,000 messages was read once and in order, or was covered by a loss.
- Changing the log while a reader or a name is still borrowed from it. The compiler refuses that, and doesn't quietly copy the pool.
- Replacing machines at random 2 million times among 5,000, each with a new name. Nothing got slower.
- 200,000 machines with a share of 0 and equal traffic, in 1, 500 and 200,000 departments. An add took about 110 ns in each.
- The demo builds for JavaScript and Wasm, but neither build was run.

### For the owner to decide
Each of these was seen, and follows a rule in README.md or NOTES.md, but could hurt a user. They're in addition to the eight above.

9. **A flooding printer can erase another department's borrowed history before its own.** Of 1,000 chunks, an idle department has a share of 900, and its printer 2. A server elsewhere has a share of 100 and holds 400. The printer floods, and ends up with 900 chunks, while the server loses 1,200 of its 1,600 messages. The server keeps its share, but SPEC.md says that a noisy sender "overwrites its own history before anyone else's".
10. **A text of `guaranteed_size` can erase its sender's history, and then be erased by the next line.** In a full pool, a desk with a share of 4 chunks of 512 bytes had 14 messages. A trace of 2,028 bytes cost it all 14, and "restarted" then cost it the trace. That left 9 bytes of text, in 1 of its 4 chunks.
11. **A follower that outlives the log misses messages with no mark.** After a restart, arrival numbers begin again. With 600 messages in the new log, a saved `after` of 500 gave only the last 100, and one of 1,000 gave nothing.
12. **Following with `timeline_of` asks every listed machine on each read.** Reading one new message took 0.29 ms with 10,000 machines listed, against 0.2 µs for `timeline`. README.md's "however many machines there are" holds only for `timeline`.
