# Notes

## Open questions about the spec
None.

## Rules that must always hold
1. A write meant for one card never reaches its replacement, whenever that's mounted and by whichever thread. Once a mount has restarted the card, nothing that an earlier mount or its `Card` does affects the card, the link, its clock or the delay, or takes anything from the card. No `Card` mixes the facts of two cards.
2. A block only moves at the fastest clock at which the latest tuning found a window, and at the middle of the widest passing run at that very clock, including runs that wrap around. After a tuning that fails, none moves until another succeeds.
3. A block number reaches the same logical block under every generation's addressing.
4. A block that I'm told was written has been stored on the card that I meant, and is there unless I've written over it. An interrupted write goes on from the card's own count, in that run or a later one, and skips nothing. A change of clock never loses a block, or stores one twice or in the wrong place.
5. A block that I'm handed came from the card that I meant, and didn't fail its checksum. A read sees every write made before it finishes, however many runs it takes.
6. Data only moves at a voltage and a bus width that both the card and the slot offer, and the clock never exceeds the fastest of either.
7. A broken or missing card gets me an error, and never a hang or a crash.
8. One spoiled operation in a sweep, at any delay of the window but its first and last, changes neither the window that I'm told nor the delay.
9. A sweep with no gap tries each delay once, and makes no other bus operation. One with gaps makes at most twice the operations of its first tries.
10. On a quiet bus, a write's `:stuck_at` never names a block that I could write by itself, nor a read's one that I could read. Every block before it in the list is done, and stored once.

## Other rules
- Of two passing runs that are equally wide, the one that starts at the lower delay wins. A run of even width has two middles, and the earlier one is used. If every delay passes, the run starts at 0.
- A delay passes if it reads the tuning pattern 8 times in a row.
- A gap is a delay that fails its first try in a sweep while the one on each side passes. The last delay and the first are neighbors, so with two delays, one is on both sides of the other. Once every delay has been tried, each gap gets one more try, in order, and is like any other passing delay if it passes that. That's part of the same sweep. A gap that fails its second try too splits the window. Two or more failing delays in a row get no second try.
- The top clock is the lower of the card's full clock and the slot's fastest. Every tuning starts there, and makes up to 3 sweeps at each of it, its half, its quarter and its eighth, rounded down to whole kilohertz. Only then does it ask whether the card has gone, or fail with `:no_window`.
- A tuning that succeeds counts as one, however many clocks it tried. One that fails doesn't change the link, the window or the count that I'm told, though it leaves the slot at the slowest clock.
- Below the top clock, at most 8,192 blocks move after a tuning, reads and writes together, across runs. When another is due, the driver ends the transfer, takes a write's count and tunes again. Every try at a block counts, even one that's rejected or met by silence. The tuning pattern doesn't.
- Any checksum error brings a new tuning, even one that noise caused. At the top clock, nothing else does.
- A card ignores a command if it's silent 16 times in a row. If it was mounted, it then counts as swapped, or as missing if the slot is empty. So does one behind a longer burst of noise, though its `Card` works again once that has passed.
- After 16 transfers in a row that move nothing, a run fails with `:stuck_at`, and the requests after that block aren't started. After 16 garbled replies to one command, it fails with `:no_answer`.
- After a transfer that moves nothing, a write sends one block at a time until one is stored. If the card had taken and lost more than that one, each transfer then sends half of those that are left, rounded up. After those, and in any later run, transfers have no such limit. Reads never do.
- A card has 1 second to start up and 2 seconds to store a write, and then it's `:too_slow`. The driver has no clock and only counts its pauses, so retries and tunings come on top.
- In a wait for a busy card, each garbled reply brings a tuning, so the worst bus brings about 2,000. On that bus, a slot with 64 delays gives up on a typical card that stays busy at its full clock within 10 seconds on four lanes. A first-generation card takes under 16 on one lane, and 33 if every delay passes as well.
- At slower clocks, that still takes under 2.1 seconds on a clean bus. On the worst one, a typical first-generation card, which is the slowest, was measured at under 17, 30 and 56 seconds at a half, a quarter and an eighth of its clock. In a slot whose fastest is 4 MHz, it's 34 seconds at the top clock and 320 at the slowest, or 25 minutes on one lane with every delay passing. That bus only spoils the replies to polls, and noise that spoils sweeps can add more.
- A mount starts over, up to 3 tries in all, after noise or a swap. It returns whichever card is in the slot by then. Noise that spoils all 12 sweeps of its tuning looks like a card with no window, and fails it at once.
- A mount that the slot refuses, because another has restarted the card, fails and doesn't start over. But one that was already about to start over, after noise or a swap, does, and is then the later of the two.
- A card that's put back or loses power needs a new mount, whose `Card` refuses the old requests.
- `mount` uses `Random`. If its bytes repeat, mounts in one slot are still told apart, even if they overlap. But a `Card` is only sure to fail in another slot if they don't repeat. Otherwise, in slots that have had as many mounts, an equal serial number can be enough for it to write to the other card, even of another generation and so at another block. Twins there also run each other's requests.
- A card that says it has no blocks, or more than its addressing reaches, isn't mounted. One that counts more blocks than it was sent fails the run. Both are `:bad_answer`.
- A request for no blocks is allowed, and is done from the start. One that reaches outside the card, or isn't whole blocks, is refused when it's made.
- Requests aren't reordered. Only neighbors in the list are joined.
- If any request in a run is meant for another mount, none of them is started.
- If a run fails before it has a write's count, the next run asks for the count before it moves any block, whichever requests it has. The `Card` keeps that count, a few dozen bytes, for as long as it lasts. Only after a count that can't be right are the uncounted blocks all sent again.
- A failed write that's run again goes on from the card's count, whatever was written in between. So its counted blocks keep any newer data, and the rest get its own.
- When a run reaches an unfinished read, the read starts again from its first block if its `Card` has sent any write since its blocks arrived, even one that failed or went to other blocks. Until then it keeps its blocks, and nothing else lowers a `blocks_done`. A read that's done keeps its data.
