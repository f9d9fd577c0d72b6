# Notes

## Open questions
None.

## Rules that must always hold
1. A machine that's within its share never loses a message to another machine, and a department that's within its share never loses one to another department.
2. When the pool is full, whoever is furthest over gives up space. A noisy machine overwrites its own history before that of any neighbor that has borrowed no more than it has. Its department does the same among departments.
3. What remains of a machine's history is an unbroken run of its newest messages, each of them whole and unchanged.
4. Every message that was accepted is either still there or counted as lost, and so is every byte. A reader is shown each loss.
5. A message that fits in its sender's share is always accepted. A refused message, and its mark, cost nobody any history, however many there are.
6. The shares never promise more than the pool has, and nothing is overwritten while there are enough free chunks.
7. Two messages that are read in a row from one machine had nothing refused between them, unless the second says so. It never says so falsely.
8. A machine's history ends with a closing entry just when the last thing that it sent was refused, and that entry's counts are exact.

## Other rules
- "Furthest over" is a number of chunks, and not a ratio. The department is chosen first, and then a machine within it.
- Whoever is furthest over pays, even to a sender that's over its own share. A sender is judged as if it already held the chunks that it's asking for, and it pays on a tie. If two others are equally far over, the one that was added first pays.
- A share counts the chunks that a machine's messages touch, and not their bytes. So messages that total less than the share can be a chunk over it, and be lost to another sender.
- A department takes back its idle share for any of its machines, even one that floods.
- A message that's larger than its sender's share is accepted if it would fit once the sender had given up all else, and everyone further over had been cut back to the sender's level. Otherwise it's refused, and counted apart from the losses.
- A message follows a refusal if its own machine had one since its previous accepted message, or since it was added. Every read says the same of it for as long as it's kept, even once the message before it is lost. A Loss says nothing of refusals.
- A closing entry has the messages and bytes that were refused since the machine's newest accepted message, and the time that was passed with the last of them. It doesn't use up any of `recent`'s count, but a count of 0 gives nothing.
- A refusal gets no number and no arrival number, so a timeline has no closing entries.
- A Loss has its machine's totals from the start, even in a read that passes `after`.
- A message's time is only stored. It never affects the order, or what's dropped.
- A share may be 0, and such a machine only borrows. Machines and departments can't be removed.
- A log doesn't notice another log's ids or arrival numbers. Such an id names whichever machine or department has its number, and an `after` that's past the newest message reads nothing.
- A log panics if it's given an id that it doesn't have, or if a count of messages, or of the bytes accepted from one machine, would pass 2^56. Refused bytes have no such limit.
- A text has to be under 4 GiB. The number of chunks and their size each have to be under 2^30.
