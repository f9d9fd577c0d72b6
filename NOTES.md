# Notes

## Open questions
- **May a sender that's over its share take from one that's further over?** The spec says both that a noisy sender overwrites its own history first, and that space is taken back from whoever is furthest over. Here the one that's furthest over always pays, and the sender pays on a tie. Otherwise the first machine to flood the pool would keep all the idle space for good.
- **Is "furthest over" an amount or a ratio?** Here it's a number of chunks. The department is chosen first, and then a machine within it.
- **What of a message that's larger than its sender's share?** It's stored if the space can be borrowed fairly. If not, it's refused and counted apart from the losses. It never joins the machine's run, since the run could then stay unbroken only by dropping all of it.
- **Should a reader be shown a refused message?** Here it gets no number and no mark, and shows only in its machine's status. So staff can read two messages in a row, and not know that one was sent between them. A mark would need space in a pool that had none to give.
- **Is a machine "within its share" by its chunks or by its bytes?** Here it's by the chunks that its messages touch. So messages that total less than the share can still be a chunk over it, and be lost to another sender. If the newest starts in the oldest chunk, all of them are lost. Counting bytes would mean setting aside one more chunk for each machine.
- **May a flood take from a quiet machine in another department?** Here a department takes back its idle share for any of its machines. So a printer that's 89 chunks over can cut back a desk that's 2 over, if the desk's department is the one that has borrowed. Otherwise a department couldn't count on its share.
- **Should a log notice an id or an arrival number from another log,** such as the one before a restart? Here such an id names whichever machine or department has its number, and an `after` that's past the newest message reads nothing. To notice, each log would need a tag, from its caller or from `Random`.

## Rules that must always hold
1. A machine that's within its share never loses a message to another machine, and a department that's within its share never loses one to another department.
2. When the pool is full, whoever is furthest over gives up space. A noisy machine overwrites its own history before that of any neighbor that has borrowed no more than it has. Its department does the same among departments.
3. What remains of a machine's history is an unbroken run of its newest messages, each of them whole and unchanged.
4. Every message that was accepted is either still there or counted as lost, and so is every byte. A reader is shown each loss.
5. A message that fits in its sender's share is always accepted, and a refused message costs nobody any history.
6. The shares never promise more than the pool has, and nothing is overwritten while there are enough free chunks.

## Other rules
- A sender is judged as if it already held the chunks that it's asking for. If two others are equally far over, the one that was added first pays.
- A message that's larger than its sender's share is accepted if it would fit once the sender had given up all else, and everyone further over had been cut back to the sender's level.
- A Loss has its machine's totals from the start, even in a read that passes `after`.
- A message's time is only stored. It never affects the order, or what's dropped.
- A share may be 0, and such a machine only borrows. Machines and departments can't be removed.
- A log panics if it's given an id that it doesn't have, or if a count of messages, or of the bytes accepted from one machine, would pass 2^56. Refused bytes have no such limit.
- A text has to be under 4 GiB. The number of chunks and their size each have to be under 2^30.
