# Notes

## Open questions
None.

## Rules that must always hold
1. A machine that's within its share never loses a message to another machine, and a department that's within its share never loses one to another department.
2. When the pool is full, whoever is furthest over gives up space. A noisy machine overwrites its own history before that of any neighbor that has borrowed no more than it has. Its department does the same among departments.
3. What remains of a machine's history is an unbroken run of its newest messages, each of them whole and unchanged.
4. Every message that was accepted or refused is counted exactly once, in a machine's status or a department's removed totals, and so is every byte. A reader is shown each loss of a machine that's still there.
5. A message that fits in its sender's share is always accepted. A refused message, and its mark, cost nobody any history, however many there are.
6. The shares never promise more than the pool has, and nothing is overwritten while there are enough free chunks.
7. Two messages that are read in a row from one machine had nothing refused between them, unless the second says so. It never says so falsely.
8. A machine's history ends with a closing entry just when the last thing that it sent was refused, and that entry's counts are exact.
9. A removed machine's id never names another machine, and no message is ever read as another machine's.
10. Removing a machine costs no other machine any history, and moving one costs nobody any.
11. Expiring never discards a message whose time is at or after the cutoff.
12. What a call to expire says that it discarded is exactly what the machines' lost counts grew by.
13. While the log doesn't change, pages that are read one after another give just what one unbroken read gives.
14. A call to expire reports exactly how many messages are overdue: still kept when it returns, with a time before its cutoff. So when that's 0, it has left none.

## Other rules
- "Furthest over" is a number of chunks, and not a ratio. The department is chosen first, and then a machine within it.
- Whoever is furthest over pays, even to a sender that's over its own share. A sender is judged as if it already held the chunks that it's asking for, and it pays on a tie. If two other machines are equally far over, the one that joined their department first pays, whether it was added or moved there. Of two other departments, it's the one that was added first.
- A share counts the chunks that a machine's messages touch, and not their bytes. So messages that total less than the share can be a chunk over it, and be lost to another sender.
- A department takes back its idle share for any of its machines, even one that floods.
- A message that's larger than its sender's share is accepted if it would fit once the sender had given up all else, and everyone further over had been cut back to the sender's level. Otherwise it's refused, and counted apart from the losses.
- A message follows a refusal if its own machine had one since its previous accepted message, or since it was added. Every read says the same of it for as long as it's kept, even once the message before it is lost. A Loss says nothing of refusals.
- A closing entry has the messages and bytes that were refused since the machine's newest accepted message, and the time that was passed with the last of them. It doesn't use up any of `recent`'s count, but a count of 0 gives nothing.
- A refusal gets no number and no arrival number, so a timeline has no closing entries.
- A Loss has its machine's totals from the start, even in a read that passes `after`.
- A message's time matters only to expiring. It never affects the order, or what's dropped to make room.
- Expiring discards each machine's messages from its oldest arrival on, and stops at the first whose time is at or after the cutoff. Any old ones after that stay, and are overdue. Shares don't protect a message from expiring.
- No read can show an expired text, but its bytes stay in the pool's memory until they're overwritten. A Loss and a closing entry keep their times, however old those are.
- A share may be 0, and such a machine only borrows. Departments can't be removed.
- No read shows anything of a removed machine, not even a loss, so a timeline's arrival numbers can have gaps. None of them is used again.
- All of a removed machine's counts go to the department that it was in last, even those from before a move.
- A call with a removed machine's id fails for that reason, even if its share or its text is also too large.
- A machine that's moved to its own department keeps its place in the order of joining. One that leaves and comes back is the last to have joined.
- The time to start a read doesn't grow in proportion to the messages before or after its starting point, beyond those in one chunk. A page may ask each machine once.
- Memory and the time of each call depend on how many machines there have been at once, and not on how many have come and gone.
- A log may not notice another log's ids or arrival numbers. Such an id may name one of its own machines or departments, or pass for a removed machine's, and an `after` that's past the newest message reads nothing.
- A log panics if it's given an id that it can tell it never gave out, or if a count would pass 2^56: of machines, of messages, or of the bytes accepted from one machine or from one department's removed machines. Refused bytes have no such limit.
- A text has to be under 4 GiB. The number of chunks and their size each have to be under 2^30.
