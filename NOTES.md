# Notes

## Open questions
None.

## Rules that must always hold
1. A machine that's within its share never loses a message to another machine, and a department that's within its share never loses one to another department.
2. When the pool is full, whoever is furthest over gives up space. A noisy machine overwrites its own history before that of any neighbor that has borrowed no more than it has. Its department does the same among departments.
3. What remains of a machine's history is an unbroken run of its newest messages, each of them whole and unchanged.
4. Every message that was accepted or refused is counted exactly once, in a machine's status or a department's removed totals, and so is every byte. A reader is shown each loss of a machine that's still there.
5. A message that fits in its sender's share is always accepted. A refused message, and its mark, cost nobody any history, however many there are.
6. The shares never promise more than the pool has, and nothing is overwritten while there are enough free chunks.
7. Two messages that are read in a row from one machine had nothing refused between them, unless the second says so. It never says so falsely.
8. A machine's history ends with a closing entry just when the last thing that it sent was refused, and that entry's counts are exact.
9. A removed machine's id never names another machine, and no message is ever read as another machine's.
10. Removing a machine costs no other machine any history, and moving one costs nobody any.
11. Expiring never discards a message whose time is at or after the cutoff.
12. What a call to expire reports is exact. What it says it discarded is what the machines' lost counts grew by, and the overdue count is how many messages it leaves from before its cutoff.
13. While the log doesn't change, pages that are read one after another give just what one unbroken read gives.

## Other rules
- "Furthest over" is a number of chunks, and not a ratio. The department is chosen first, and then a machine within it. That machine pays even if the sender is over its own share, and the sender is judged as if it already held the chunks that it's asking for.
- The sender pays on a tie. Of two other departments, the one that was added first pays, and of two other machines, the one that joined their department first. A machine that leaves and comes back is the last to have joined, but a move to its own department keeps its place.
- A message that's larger than its sender's share can borrow if it would fit once the sender had given up all else, and everyone further over had been cut back to the sender's level.
- A share may be 0, and such a machine only borrows. Departments can't be removed.
- A Loss has its machine's totals from the start, even in a read that passes `after`. It says nothing of refusals.
- A message's time matters only to expiring. It never affects the order, or what's dropped to make room.
- Shares don't protect a message from expiring. A Loss and a closing entry keep their times, however old those are.
- All of a removed machine's counts go to the department that it was in last, even those from before a move.
- A call with a removed machine's id fails for that reason, even if its share or its text is also too large.
