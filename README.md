# cardhost
A driver for three generations of invented memory cards, as a Stet package, with a simulated slot and cards to run it on. It finds a card's generation from the commands that it ignores, agrees on voltage, bus width and addressing, and samples in the middle of the card's timing window. It joins adjacent requests into long transfers, tunes again after a checksum error, slows the clock while a card needs that, resumes an interrupted write from the card's own count, and stops when the card is swapped.

## Using it
Add it to your project with `stet add PATH/TO/THIS/FOLDER local/cardhost`, and put `may use Random` below its entry in package.stet.

```stet
import local/cardhost
import local/cardhost/protocol { Slot }
import local/cardhost/simulator { Model, SimulatedSlot }

fn main() {
  var slot = SimulatedSlot.holding(Model.typical(:second, serial: 7))
  with Slot = edit slot {
    var card = cardhost.mount()
    block = List.filled(cardhost.block_size, u8(42))

    // The two writes are adjacent, so they go as one transfer.
    var requests = [card.write_request(10, block), card.write_request(11, block)]
    card.run(edit requests)

    Console.print("{card.read(11, 1)[0]}")  // 42
  }
}
```

| Call | What it does |
|-|-|
| `mount()` | Restarts whichever card is in the slot, and returns a `Card` for it, which can't be copied. |
| `card.read(first_block, count)`, `card.write(first_block, data)` | Moves whole blocks of 512 bytes. A write returns once the card has stored them. A read takes the memory for all of its blocks at once, so read a large card in pieces. |
| `card.read_request(…)`, `card.write_request(…)` | Makes a `Request`, which only this `Card` will run. |
| `card.run(edit requests)` | Carries out requests in order. Afterward each has `blocks_done`, `is_done()` and `data()`. |
| `card.identity`, `card.link`, `card.window()`, `card.tunings()` | Says what was found and agreed. The link's clock and the window are those of the latest tuning to succeed. |

Each call fails with a `Problem`:
- `:card_changed` doesn't prove that the card left, since a burst of noise can look like a swap. It's always safe to run the same requests again first. If it was noise, and that has passed, they go on from where they were. If it was a swap, they fail again and the replacement is left alone.
- After `:no_card`, or a `:card_changed` that persists, mount again, which gives up any write's progress. The new `Card` refuses the old one's requests with `:wrong_card`, even if it's the same card, so to write their data you have to make new ones.
- After `:no_window`, `:no_answer`, `:too_slow` or `:stuck_at(block)`, you can run the same requests again, now or after others. A write's blocks beyond `blocks_done` may or may not have been stored, and the next run asks the card, and only sends those that it didn't count. That's so even if you've written over the counted ones since, so to have all of its data win, make a new request.
- A read that's run again goes on from where it was, unless its `Card` has sent a write since, even one that failed or went to other blocks. Then it starts again from its first block when the run reaches it, so its `blocks_done` can go down. A read that's done keeps its data.

Joined writes are only counted when their transfer ends. If the card loses power or is removed before then, the count is lost, and any of them may have overwritten its blocks, even with a `blocks_done` of 0. A brown-out just before the last block of 100 adjacent writes of 10 blocks leaves 996 stored, and every `blocks_done` at 0. Shorter lists leave less in doubt.

demo/main.stet is a camera that warms up and has its card swapped. To see it, run `stet build demo/main.stet -o tmp/demo && tmp/demo`.

## The cards and the slot
| Generation | Ignores | An address counts | Largest card | Full clock |
|-|-|-|-|-|
| first | both probes | bytes | 4 GiB | 25 MHz |
| second | the third generation's probe | blocks | 2 TiB | 100 MHz |
| third | neither | blocks, within a page of 2^32 | 512 TiB | 200 MHz |

protocol.stet describes the commands, and the port `Slot`, which you provide to drive other hardware. Its operations can't wait for a task's timer, so `pause` has to spin or call foreign code. In simulator.stet, `slot.schedule(after, event)` brings noise, warmth, a brown-out or a swap at any bus operation, for your own tests too.

Each mount draws 16 bytes from `Random` for its `Session`, which the slot remembers, so a `Card` fails with `:card_changed` in any other slot. That promise needs random bytes that don't repeat. If they do, and both slots have had as many mounts, an equal serial number can be enough for a `Card` that's used in the wrong slot to write to the card there. If that's of another generation, the write can land on another block too.

## Bad blocks
A run fails with `:stuck_at(block)` after 16 transfers in a row that move nothing. A card may lose its buffer when it rejects a block, so after the first of those, a write sends one block alone. If that's stored, the other blocks that were lost follow, half at a time, and then transfers are long again. So on a quiet bus, the block that's named fails even by itself, and every block before it in the list is done, however many the card buffers. Steady noise can still get a good block named. A simulated card's `Model` has the size of its buffer, as `buffer_blocks`.

## Noise in a sweep
A tuning sweeps the slot's delays to find the window. A gap is one delay that fails while the one on each side of it passes, counting the last delay and the first as neighbors. At the end of the sweep, each gap gets a second try. If that passes, the window runs through it and its width includes it, so a blip of noise inside the window changes nothing. A gap that fails again splits the window, as two failing delays in a row do, so the driver never settles on a delay that hasn't passed. A sweep with no gap costs nothing extra on the bus, and one with gaps at most twice as much.

## Clocks
A slot can state its fastest clock, of at least 4 MHz, as `fastest_kilohertz` in its `Abilities`. The top clock is the lower of that and the card's full clock. Every tuning starts there, and goes down by half after each 3 sweeps that find no window, as far as an eighth. It calls `set_link` for each clock that it tries, during a run too. Below the top clock, the driver tunes again once 8,192 blocks have moved and another is due, so a card that has recovered speeds up.

To simulate such a card, give its `Model` some `slow_eyes`, or an `Eye` a `shut_above`. This one needs half its clock above 60 °C:

```stet
Model {
  ..Model.typical(:second, serial: 7),
  eye: Eye { shut_above: 60 },
  slow_eyes: [SlowEye { kilohertz: 50_000, eye: Eye { center: 64 } }],
}
```

## Sharing a slot
Any thread may call `mount` at any time, even during another's `run` or `mount`, and no caller has to hold the slot. Once a mount has restarted the card, even if it goes on to fail, the slot refuses whatever an earlier mount or its `Card` tries on the card, the link or the delay. A call that's cut off like that fails with `:card_changed`, or `:no_card` if the slot is empty, and its requests keep just what their own card had counted or sent. Of mounts that overlap, only the one that restarted the card last gives a `Card` that works. That can be the one that began first, if noise or a swap made it start over.

That rests on the provider, which has these duties:
1. **Each operation but `pause` happens whole,** with its test of the session. Between threads, a lock on each is enough. Make the provider a `locked type`, as tests/threads.tests does. One that calls foreign code can take the lock, and keep the session, in that code.
2. **`set_link`, `set_delay`, `command`, `receive` and `send` fail with `Overtaken`** exactly if the session that they're given isn't the slot's, in number and tag.
3. **`power_cycle` fails with `Overtaken`** exactly if its session's number isn't the slot's plus one, wrapping around. Otherwise that becomes the slot's session, which nothing else changes.
4. **An operation that fails does nothing else.** Nothing goes over the bus, and nothing changes.

A provider that only wraps another passes on the session and the failure.

## Limits
- Noise on two operations in a row can make an echo win a sweep.
- 48 lost replies in a row can fail the mount of a good card.
- Noise in sweeps can take the wait for a busy card past 10 seconds, even at the full clock.
- A mount that finds no common voltage leaves the card at 3.3 V.
- A counterfeit's size is believed, so a write to one can overwrite another block.

## What's proved
The proofs are about the calls that the driver makes to a `Slot`, whatever it answers. They assume that the slot and the card do what protocol.stet says, which includes your provider's duties above. Of the simulator, only the parts named here are proved, and the rest is tested.

- **Swaps.** `run` only speaks to the card if all of its requests were made for that `Card`, and the slot was still in that `Card`'s session as the run began. It never wakes or powers a card, and nothing but `mount` and `run` reaches the slot. So a replacement that hasn't been mounted is safe, provided that it arrives asleep and ignores everything until it's woken. A sleeping simulated card is proved to ignore other commands and writes. That it arrives asleep is only tested.
- **Other mounts.** A mount starts a new session before it speaks to any card, with the slot's last number plus one, and 16 new bytes from `Random`. Only those bytes tell apart mounts in different slots, and it isn't proved that they never repeat. All that a mount or its `Card` does to the card, the link or the delay carries that session. If the slot refuses an operation, the call fails with `:card_changed` or `:no_card`, and a mount doesn't start over. The refusing is the provider's job. The simulated slot is proved to do duties 2 to 4, and needs a lock around it for the first.
- **Writes.** A block only counts as done if its bytes were sent at its place in a transfer, joined or not, and the card's count for that same transfer covered it. Within a transfer, no block follows one that wasn't acknowledged, and a count is only taken once the card has said that it's no longer busy. `write` and `run` only succeed if every block is done. That a counted block is really stored is the card's word.
- **Reads.** Every block that `read` or `data()` hands over arrived at its place in a transfer, with a checksum that matched. That uses std's CRC-32C, and says nothing of damage that leaves the checksum matching. A `Card` sends no block between any two that a read holds, however many runs the read takes.
- **Resuming.** An interrupted write goes on from exactly the card's count, unless that's more blocks than were sent. This is proved within a run. If a run fails before it has the count, it's proved that no transfer begins until the card has been asked for it, but only tested that the write then goes on from that answer. A run never changes what a request asks for. It only takes back the progress of an unfinished read, and only if a write has begun since that read's blocks arrived.
- **Bad blocks.** When a run gives up on transfers that move nothing, the block that it names is the first in the list that isn't done. The last of them was for that block, and sent no other.
- **Tuning.** A sweep tries each of the slot's delays, and a try passes exactly if it reads the pattern and its checksum 8 times. A tuning leaves the delay at the middle of the widest run in its last sweep, counting runs that wrap around. It only fails after 12 sweeps in which no delay passed, or if the slot refuses it. Blocks only move at the clock and the delay that the latest tuning chose. After a tuning that fails, none moves until another succeeds, even in a later run. The same goes after a checksum error on a block, on its acknowledgment or on the reply that begins a transfer.
- **Gaps.** A sweep with no gap is just its first tries. Otherwise a round of second tries follows, which tries each gap once and nothing else, in no more bus operations than the first tries took. That there's just one such round is only tested. A delay passes exactly if its last try did. If noise spoils just one try, at a delay of the window that's neither its first nor its last, that delay is a gap.
- **Clocks.** A tuning makes up to 3 sweeps at each of the four clocks, from the top one down. It stops at the first sweep with a passing delay, and stays at that clock. No clock that the driver sets is above the slot's fastest, or the full clock of the generation that the mount found. A replacement that hasn't been mounted may still get the earlier card's clocks. Below the top clock, at most 8,192 blocks are sent or received before another tuning succeeds, across runs. What's proved of writes, reads and resuming holds across a change of clock.
- **Addressing.** Under every addressing, block n's address stands for byte 512 n, no two blocks share one, and the simulated card reads it back as block n. A transfer begins at the address of its first block that isn't done, under the addressing of the generation that was found. A request is accepted exactly if it's whole blocks that are on the card.
- **The link.** Before any block moves, `mount` sets a voltage and a width that the slot has, and that the card has offered and confirmed. They're the ones in `card.link`, and `run` never changes them. This doesn't cover waking and identifying a card, which is always done at 3.3 V on one lane.
- **Broken cards.** Whatever a card answers, no index, sum or conversion in the driver can fail, short of overflowing a count of tunings, transfers or blocks at 2^56. A read that doesn't fit in memory still stops the program. The driver has no call of `panic`, though no proof would refuse one. `mount` and `run` end, provided that the slot's operations and `Random` do, but the proof doesn't say how soon. The simulator does panic, on purpose, if it's driven against the protocol.

## What's only tested
- That a mount or a run on a working card succeeds. A driver that gave up every time would meet most of the claims above.
- Telling the generations apart, and reading a card's serial number and size, all from the same card.
- That a mount takes the lowest voltage and the widest bus that both sides offer. The functions that choose them are proved, but not that `mount` uses their answers.
- That `card.window()` reports the window that the latest tuning chose.
- That requests are carried out in order, so that a read sees the writes before it, and that adjacent ones are joined.
- That a run waits for all 16 transfers before it names a block, that on a quiet bus this is a bad one, and how soon transfers are long again.
- That a read isn't started again until the run reaches it, and that one that's done keeps its data.
- Tuning again after a garbled reply to any other command, how soon a card that stays busy is given up on, and the other limits and pauses in NOTES.md.
- That a blip of any kind spoils only its own try, so that the window and the delay are those of a quiet sweep, and the exact counts of a mount's and a write's bus operations.
- That a tuning comes no sooner than it's due, so that at the top clock only a checksum error brings one, and that `tunings()` counts each success once.
- That a call which is cut off gives the right one of `:card_changed` and `:no_card`, and that the later mount and its `Card` work as if they'd been alone.
- That the driver and the simulated card, together, store each block exactly once, at any clock, and leave a replacement blank.

The tests put noise, warmth or a swap at each operation of a mount and of a run, fail a write at each operation and then again at each of the next run's, and compare generated requests with a plain array of blocks. Others mount generated cards in generated slots, mix swaps with failed mounts and stale `Card`s, bring a second mount at each point of generated runs and mounts, and race three threads with only a lock on each operation. One watches the bus under generated warmth and noise, and works out for itself the clock and the delay at which each block should move. One runs unfinished reads and writes again in any order, and one draws bad blocks for cards that buffer 1 to 256. Others put a blip at each operation inside a window, and try every mix of good delays, bad ones and blips in sweeps of up to 7. The scripts in test/ run 200,000 requests at once, at the top clock and the slowest, redo a lost write and a stale read of 200,000 blocks each, mount through 500,000 gaps, and see that a copy of a `Card` doesn't compile. Nothing has run on real hardware, or on a provider that calls foreign code.

## Speed
bench/main.stet writes 1 GiB in 4 KiB requests and reads it back. These are MB/s on the simulated bus:

| Generation | Writes, one at a time | Writes, 256 joined | Reads, one at a time | Reads, 256 joined |
|-|-:|-:|-:|-:|
| first | 4.7 | 12.1 | 9.0 | 12.2 |
| second | 6.9 | 47.7 | 21.8 | 48.6 |
| third | 7.8 | 174.9 | 33.0 | 187.5 |

Each such round trip took a little over 1 s of one core, most of it in the simulator. The driver doesn't copy a request's blocks, and moves them straight between its buffer and the slot.
