# Notes

## Open questions about the spec
None.

## Rules that must always hold
1. A write meant for one card never reaches its replacement, whenever that's mounted and by whichever thread. Once a mount has restarted the card, nothing that an earlier mount or its `Card` does affects the card, the link, its clock or the delay, or takes anything from the card. No `Card` mixes the facts of two cards.
2. A block only moves at the fastest clock at which the latest tuning found a window, and at the middle of the widest passing run at that very clock, including runs that wrap around. After a tuning that fails, none moves until another succeeds.
3. A block number reaches the same logical block under every generation's addressing.
4. A block that I'm told was written has been stored on the card that I meant, and is there unless I've written over it. An interrupted write goes on from the card's own count, in that run or a later one, and skips nothing. A change of clock never loses a block, or stores one twice or in the wrong place.
5. A block that I'm handed came from the card that I meant, and didn't fail its checksum. A read sees every write made before it finishes, however many runs it takes.
6. Data only moves at a voltage and a bus width that both the card and the slot offer, and the clock never exceeds the fastest of either.
7. A broken or missing card gets me an error, and never a hang or a crash.
8. One spoiled operation in a sweep, at any delay of the window but its first and last, changes neither the window that I'm told nor the delay.
9. A sweep with no gap tries each delay once, and makes no other bus operation. One with gaps makes at most twice the operations of its first tries.
10. On a quiet bus, a write's `:stuck_at` never names a block that I could write by itself, nor a read's one that I could read. Every block before it in the list is done, and stored once.

## Other rules
### Mounting
- A mount starts over, up to 3 tries in all, after noise or a swap. It returns whichever card is in the slot by then. Noise that spoils all 12 sweeps of its tuning looks like a card with no window, and fails it at once.
- Of mounts that overlap, only the one that restarted the card last gives a `Card` that works. One that the slot refuses doesn't start over. But one that was already about to, after noise or a swap, does, and is then the later of the two. The requests of a run that's cut off keep just what their own card had counted or sent.
- If `Random` repeats, mounts in one slot are still told apart, even if they overlap. Twins in two slots that have had as many mounts then run each other's requests.
- A card that says it has no blocks, or more than its addressing reaches, fails the mount with `:bad_answer`.
- A card that's put back or loses power needs a new mount.

### Tuning
- A delay passes if it reads the tuning pattern 8 times in a row.
- Of two passing runs that are equally wide, the one that starts at the lower delay wins. A run of even width has two middles, and the earlier one is used. If every delay passes, the run starts at 0.
- The last delay and the first are neighbors, so either can be a gap, and with two delays, one is on both sides of the other. Once every delay has been tried, each gap gets one more try, in order, as part of the same sweep. If it passes, it's like any other passing delay, and if not, it splits the window. Two or more failing delays in a row get no second try.
- The top clock is the lower of the card's full clock and the slot's fastest. Every tuning starts there, and makes up to 3 sweeps at each of the four clocks, rounded down to whole kilohertz. Only then does it ask whether the card has gone, or fail with `:no_window`.
- A tuning that succeeds counts as one, however many clocks it tried. One that fails doesn't change the link, the window or the count that I'm told, though it leaves the slot at the slowest clock.
- Any checksum error brings a new tuning, even one that noise caused. At the top clock, nothing else does.
- Below the top clock, the 8,192 blocks between tunings are reads and writes together, across runs. When another is due, the driver ends the transfer, takes a write's count and tunes again. Every try at a block counts, even one that's rejected or met by silence. The tuning pattern doesn't.

### Requests
- A request for no blocks is allowed, and is done from the start.
- If any request in a run is meant for another mount, none of them is started.
- A count that a failed run left owed is asked for by the next run, whichever requests that has. The `Card` keeps it, in a few dozen bytes, for as long as it lasts.
- A card that counts more blocks than it was sent fails the run with `:bad_answer`. Only then are the uncounted blocks all sent again.
- After a transfer that moves nothing, a write sends one block at a time until one is stored. If the card had taken and lost more than that one, each transfer then sends half of those that are left, rounded up. After those, and in any later run, transfers have no such limit. Reads never do.

### Giving up
- After 16 transfers in a row that move nothing, a run fails with `:stuck_at`, and the requests after that block aren't started. After 16 garbled replies to one command, it fails with `:no_answer`.
- A card ignores a command if it's silent 16 times in a row. If it was mounted, it then counts as swapped, or as missing if the slot is empty.
- A card has 1 second to start up and 2 seconds to store a write, and then it's `:too_slow`. The driver has no clock and only counts its pauses, so retries and tunings come on top. The times below are for a write of one block, just after a mount. Whatever else a run does adds to them, such as sending more blocks, or waiting for another transfer.
- On a clean bus, the driver gives up on a busy card in under 2.1 seconds, at any clock and with any number of delays.
- The worst bus spoils all the replies to polls that it can, and no sweeps, and so brings about 2,000 tunings. On that bus, in a slot with 64 delays and at 25 °C, giving up on a typical first-generation card, which is the slowest, takes under these times:

  | Clock | Four lanes | One lane | One lane, and every delay passes |
  |-|-|-|-|
  | Its full clock | 10 s | 16 s | 33 s |
  | A half, a quarter and an eighth | 17, 30 and 56 s | | |
  | A slot's fastest of 4 MHz | 34 s | | |
  | An eighth of that | 320 s | | 25 minutes |

  More delays make the wait on that bus longer. For example, at the full clock on four lanes, it's about 14.4 seconds with 128 delays, and about 23.6 with 256.

  Another temperature can add up to 4% to the table's times. The card has the simulator's default eye, except in the last column, and an eye of no width at any clock that's too fast for it. A wider eye makes the wait longer too.
