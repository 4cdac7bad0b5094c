# cardhost
A camera or a data logger has to accept whatever memory card its owner puts in. This Stet package is a driver for three generations of invented cards. It finds out what the card is, and reads and writes its blocks of 512 bytes. It carries on through noise and warmth, and stops if the card is swapped. It comes with a simulator, and hasn't run on real hardware.

## Mounting, writing and reading
Add it to your project with `stet add PATH/TO/THIS/FOLDER local/cardhost`, and put `may use Random`, indented, below its entry in package.stet. Then this program prints 42:

```stet
import local/cardhost
import local/cardhost/protocol { Slot }
import local/cardhost/simulator { Model, SimulatedSlot }

fn main() {
  var slot = SimulatedSlot.holding(Model.typical(:second, serial: 7))
  with Slot = edit slot {
    var card = cardhost.mount()
    card.write(10, List.filled(cardhost.block_size, u8(42)))
    block = card.read(10, 1)
    Console.print("{block[0]}")
  }
}
```

| Call | What it does |
|-|-|
| `mount()` | It restarts whichever card is in the slot, and returns a `Card`, which can't be copied. |
| `card.write(first_block, data)` | It writes whole blocks, and returns once the card has stored them. |
| `card.read(first_block, count)` | It returns those blocks. |
| `card.read_request(…)`, `card.write_request(…)` | Each makes a `Request`, which only this `Card` will run. |
| `card.run(edit requests)` | It carries out requests in order, and joins neighbors with adjacent blocks into one transfer, which is much faster. Afterward each has `blocks_done`, `is_done()` and `data()`. |
| `card.identity`, `card.link`, `card.window()`, `card.tunings()` | These say what the card is, and how the driver talks to it. |

demo/main.stet is a camera that warms up and has its card swapped. To see it, run `stet build demo/main.stet -o tmp/demo && tmp/demo`.

## How it works
The driver tells a card's generation from the commands that it ignores. The two then agree on a *link*, which is a voltage, a bus width and a clock.

| Generation | Ignores | An address counts | Largest card | Full clock |
|-|-|-|-|-|
| first | both probes | bytes | 4 GiB | 25 MHz |
| second | the third generation's probe | blocks | 2 TiB | 100 MHz |
| third | neither | blocks, within a page of 2^32 | 512 TiB | 200 MHz |

A card's signal is only steady during a part of each tick of the clock, which is called its *eye*. The slot samples the signal once in each tick, after a *delay* that the driver chooses. To *tune*, the driver makes a *sweep*, in which it reads a known pattern at each of the slot's delays. The widest run of delays that pass is the *window*, and the driver uses the delay in its middle. One failing delay between two that pass is a *gap*, and gets a second try in case it was only noise. A reflection can also open a second, false eye, which is called an *echo*.

The eye moves as a card warms, so the driver tunes again after a checksum error. If it finds no window at the fastest clock that the card and the slot share, it tries a half, a quarter and an eighth of that. It speeds up again once the card has recovered.

## When a call fails
A call fails with a `Problem`.

| Problem | What to do |
|-|-|
| `:card_changed` | Run the same requests again first, since a burst of noise can look like a swap. If it was noise, and that has passed, they go on from where they were. If it was a swap, they fail again and leave the replacement alone, so mount again. |
| `:no_card` | Mount again once there's a card. |
| `:wrong_card` | Make new requests. A `Card` refuses those of an earlier mount, even of the same card, so mounting again gives up a write's progress. |
| `:no_window`, `:no_answer`, `:too_slow` | Run the same requests again, now or after others. If it was a mount that failed, try that again. |
| `:stuck_at(block)` | That block is probably bad, though steady noise can get a good one named. Every block before it in the list is done. Leave it out, or run the same requests again. |
| `:bad_answer` | The card said something that can't be right, and may be faulty. You can try the call again. |
| `:no_common_voltage`, `:no_common_width` | Use another card, since this one can't work in this slot. |
| `:out_of_range`, `:partial_block` | Ask for whole blocks that are all on the card. |

**After a write fails,** its blocks beyond `blocks_done` may or may not have been stored. The next run asks the card how many it stored, and only sends the rest. That's so even if you've written over the stored ones since, so to have all of its data win, make a new request.

Joined writes are only counted when their transfer ends. If the card loses power or is removed before then, any of them may have overwritten its blocks, even with a `blocks_done` of 0. Shorter lists leave less in doubt.

**After a read fails,** it goes on from where it was, unless its `Card` has sent a write since, even one that failed or went to other blocks. Then it starts again when the run reaches it, so its `blocks_done` can go down. A read that's done keeps its data.

## Providing a slot
To drive other hardware, provide the port `Slot`. protocol.stet describes it, and the cards' commands. Its operations can't wait for a task's timer, so `pause` has to spin or call foreign code. A slot can state its fastest clock, of at least 4 MHz, as `fastest_kilohertz` in its `Abilities`.

Any thread may call `mount` at any time, without holding the slot. Each mount starts a `Session`, and the slot then refuses the earlier ones, even if that mount goes on to fail. A call that's cut off like that fails with `:card_changed`, or `:no_card` if the slot is empty. That rests on the provider, which has these duties:
1. **Each operation but `pause` happens whole,** with its test of the session. Between threads, a lock on each is enough. Make the provider a `locked type`, as tests/threads.tests does. One that calls foreign code can take the lock, and keep the session, in that code.
2. **`set_link`, `set_delay`, `command`, `receive` and `send` fail with `Overtaken`** exactly if the session that they're given isn't the slot's, in number and tag.
3. **`power_cycle` fails with `Overtaken`** exactly if its session's number isn't the slot's plus one, wrapping around. Otherwise that becomes the slot's session, which nothing else changes.
4. **An operation that fails does nothing else.** Nothing goes over the bus, and nothing changes.

A provider that only wraps another passes on the session and the failure.

## The simulator
You can use simulator.stet in your own tests. `slot.schedule(after, event)` brings noise, warmth, a brown-out or a swap at any bus operation. A card's `Model` gives its size, its timing, how many blocks it buffers, and its eyes. This card needs half its clock above 60 °C:

```stet
Model {
  ..Model.typical(:second, serial: 7),
  eye: Eye { shut_above: 60 },
  slow_eyes: [SlowEye { kilohertz: 50_000, eye: Eye { center: 64 } }],
}
```

## Limits
- Noise on two operations in a row can make an echo win a sweep.
- 48 lost replies in a row can fail the mount of a good card.
- On a noisy bus, the wait for a busy card can go past 10 seconds, even at the full clock. A slot with more than 64 delays can cause that, and so can noise in sweeps. NOTES.md gives the waits, and what else they depend on.
- A mount that finds no common voltage leaves the card at 3.3 V.
- A counterfeit's size is believed, so a write to one can overwrite another block.
- A read takes the memory for all of its blocks at once, and stops the program if they don't fit. So read a large card in pieces.
- A `Card` is only sure to fail in another slot if `Random` doesn't repeat the 16 bytes that each mount draws. If it does, and both slots have had as many mounts, an equal serial number can be enough for the `Card` to write to the card there. On another generation, that can be at another block too.

## What's proved
The proofs are about the calls that the driver makes to a `Slot`, whatever it answers. They assume that the slot and the card do what protocol.stet says, which includes a provider's duties.

- **Swaps.** A run only speaks to the card if its requests were made by that `Card`, and the slot was still in that `Card`'s session as the run began. It never wakes or powers a card. So a replacement that hasn't been mounted is safe, provided that it arrives asleep. A sleeping simulated card ignores writes, and every command but the one that wakes it.
- **Other mounts.** A mount starts a new session before it speaks to a card. All that it or its `Card` does to the card, the link or the delay carries that session. If the slot refuses an operation, the call fails with `:card_changed` or `:no_card`. The simulated slot does duties 2 to 4, and needs a lock around it for the first.
- **Writes.** A block only counts as done if it was sent at its place in a transfer, and the card's count for that transfer covered it. A write or a run only succeeds if every block is done. That a counted block is really stored is the card's word.
- **Reads.** Every block that you're handed arrived at its place in a transfer, with a checksum that matched. Damage that leaves the checksum matching isn't caught. A `Card` sends no block between any two that a read holds.
- **Resuming.** Within a run, an interrupted write goes on from exactly the card's count, unless that's more than was sent. If a run fails before it has the count, no transfer begins until the card has been asked for it. A run never changes what a request asks for, and only takes back progress from an unfinished read, after a write.
- **Bad blocks.** `:stuck_at` names the first block in the list that isn't done. The last transfer was for that block, and sent no other.
- **Tuning.** A sweep tries every delay, and a tuning chooses the middle of the widest run in its last sweep, counting runs that wrap around. It only fails after 12 sweeps in which no delay passed, or if the slot refuses it. Blocks only move at the clock and the delay that the latest tuning chose. After a failed tuning, or a checksum error on a block, none moves until a tuning succeeds.
- **Gaps.** If noise spoils just one try inside the window, and not at its first or last delay, that delay is a gap. A round of second tries covers each gap once, and costs no more than the first tries did. A delay passes exactly if its last try did.
- **Clocks.** A tuning stays at the first of the four clocks at which a delay passes. No clock is too fast for the slot, or for the generation that the mount found, though a replacement that hasn't been mounted may get the earlier card's clocks. At a slowed clock, at most 8,192 blocks move before the next tuning.
- **Addressing.** Under every addressing, block n's address stands for byte 512 n, and the simulated card reads it as block n. A transfer begins at the address of its first block that isn't done. A request is accepted exactly if it's whole blocks that are on the card.
- **The link.** Blocks only move at the voltage and the width in `card.link`, which the slot has and the card has confirmed. Waking and identifying a card is always done at 3.3 V on one lane.
- **Broken cards.** Whatever a card answers, no index, sum or conversion in the driver can fail, short of a counter reaching 2^56. A mount or a run always ends if the slot's operations and `Random` do, though the proof doesn't say how soon.

## What's only tested
- A mount or a run on a working card succeeds. A driver that gave up every time would meet most of the claims above.
- A mount finds the generation, the serial number and the size of one and the same card. It takes the lowest voltage and the widest bus that both sides offer.
- Requests are carried out in order, so a read sees the writes before it, and adjacent ones are joined.
- A write that's run again goes on from the count that the card then gives. A read isn't started again until the run reaches it, and one that's done keeps its data.
- On a quiet bus, `:stuck_at` names a block that's really bad.
- A sweep has just one round of second tries, and one blip of noise inside the window changes nothing.
- A garbled reply brings a tuning, no tuning comes before it's due, and `card.window()` and `card.tunings()` report those that succeeded.
- A call that's cut off gives the right one of `:card_changed` and `:no_card`, and the later mount works as if it had been alone.
- The driver makes the numbers of tries, and waits for the times, that NOTES.md gives.
- The driver and the simulated card together store each block exactly once, at any clock. A simulated replacement arrives asleep, and is left blank.
- The rest of the simulator does what protocol.stet says. It panics on purpose if it's driven against the protocol.

## Speed
bench/main.stet writes 1 GiB in 4 KiB requests and reads it back. These are MB/s on the simulated bus:

| Generation | Writes, one at a time | Writes, 256 joined | Reads, one at a time | Reads, 256 joined |
|-|-:|-:|-:|-:|
| first | 4.7 | 12.1 | 9.0 | 12.2 |
| second | 6.9 | 47.7 | 21.8 | 48.6 |
| third | 7.8 | 174.9 | 33.0 | 187.5 |

Each such round trip took a little over 1 s of one core, most of it in the simulator. The driver doesn't copy a request's blocks, and moves them straight between its buffer and the slot.
