# Reviews

## 2027-01-07, after expiring was added
**No bug was found.**

### What was tried
All of it went through a separate program that added the package with `stet add`.
- 6,000 random logs and 3.7 million calls, compared with a model in Python. Pools had 1 to 5,000 chunks of 1 to 4,097 bytes. The calls mixed adding, refusals, share changes, moves, removals, reused names, expiring and all four reads, with tied, backward and extreme times. Every entry, status and failure's text agreed.
- A text of 4 GiB, which is refused, and one a byte shorter, which is stored, read back and expired.
- Expiring a full 256 MiB with up to 500,000 machines, with one machine's chunks scattered over the pool, and in 30 nightly steps. With the default chunks, no call took over 0.31 s.
- README.md's example and the demo, and the gaps below.

### For the owner to decide
Each of these was seen, and follows a rule in README.md or NOTES.md, but could hurt a user. The worst is first.

1. **One wrong date stops a machine's expiry, with no warning.** A desk sent one message dated ten years ahead, and then one a day for a year, with a nightly cutoff of 30 days. Every call reported 0, and all 366 messages were kept, though 334 were past the cutoff. Using the log server's own clock doesn't help if that clock jumps ahead once. A caller can only clear it by also discarding that machine's recent messages. This is NOTES.md's open question.
2. **Expired texts are still in memory.** After 100 logins had expired, all 100 could be read from the process's memory, so a core dump or swap could show them. Does being rid of a record mean wiping it?
3. **A machine whose messages fit in its share can lose them all to another.** With 8 chunks of 64 bytes, a desk with a share of 2 sends 40 bytes and then 80, and the first expires. The second takes 100 of the share's 128 bytes, but touches 3 chunks. A neighbor with a share of 6 then sends 364 bytes, and the desk has nothing left. SPEC.md's promise holds only if a share counts the chunks touched.
4. **Someone who follows the timeline can miss things with no mark.** A removed machine's unread messages vanish, with no loss entry. A refusal doesn't show until that machine's next accepted message, which may never come.
5. **Another log's id can name the wrong machine.** Given the first machine of one log, `remove_machine` on a second log removed that log's first machine and its history.
6. **A borrower can lose a message that didn't have to go.** With 8 chunks of 64 bytes, a machine with a share of 4 sends 236 bytes, and a neighbor with a share of 1 sends four texts of 44. The first then sends 108 bytes. The neighbor loses a message, and then the sender loses its long one, which would have been enough alone. That leaves 3 chunks free.
7. **Small chunks miss the ticket's one second for expiring 256 MiB.** It took 2.2 s with chunks of 16 bytes, 1.3 s with 32, and 0.8 to 1.1 s with 64, where README.md has up to 0.8 s.
8. **Emptying a very large department is slow.** Removing its machines one by one took 0.06 s for 5,000, and 8 s for 50,000.
