# Notes

## Open questions
- **May a sender that's over its share take from one that's further over?** The spec says both that a noisy sender overwrites its own history first, and that space is taken back from whoever is furthest over. Here the one that's furthest over always pays, and the sender pays on a tie. Otherwise the first machine to flood the pool would keep all the idle space for good.
- **Is "furthest over" an amount or a ratio?** Here it's a number of chunks. The department is chosen first, and then a machine within it.
- **What of a message that's larger than its sender's share?** It's stored if the space can be borrowed fairly. If not, it's refused and counted apart from the losses. It never joins the machine's run, since the run could then stay unbroken only by dropping all of it.

## Rules that must always hold
1. A machine that's within its share never loses a message to another machine, and a department that's within its share never loses one to another department.
2. When the pool is full, whoever is furthest over gives up space. A noisy machine overwrites its own history before that of anyone who has borrowed no more than it has.
3. What remains of a machine's history is an unbroken run of its newest messages, each of them whole and unchanged.
4. Every message that was accepted is either still there or counted as lost, and so is every byte. A reader is shown each loss.
5. A message that fits in its sender's share is always accepted, and a refused message costs nobody any history.
6. The shares never promise more than the pool has, and nothing is overwritten while there are enough free chunks.

## Other rules
- A sender is judged as if it already held the chunks that it's asking for. If two others are equally far over, the one that was added first pays.
- A department may take back its idle share for any of its machines, even a noisy one.
- A message that's larger than its sender's share is accepted if it would fit once the sender had given up all else, and everyone further over had been cut back to the sender's level.
- A refused message gets no number and no mark in the timeline. It shows only in its machine's status.
- A Loss has its machine's totals from the start, even in a read that passes `after`.
- A message's time is only stored. It never affects the order, or what's dropped.
- A share may be 0, and such a machine only borrows. Machines and departments can't be removed.
- A log panics if it's given an id that it doesn't have, or if a count of messages, or of the bytes accepted from one machine, would pass 2^56. Refused bytes have no such limit.
- A text has to be under 4 GiB. The number of chunks and their size each have to be under 2^30.
