# cardhost
A driver for three generations of invented memory cards, as a Stet package, with a simulated slot and cards to run it on. It finds a card's generation from the commands that it ignores, agrees on voltage, bus width and addressing, and samples in the middle of the card's timing window. It joins adjacent requests into long transfers, tunes again after a checksum error, resumes an interrupted write from the card's own count, and stops when the card is swapped.

## Using it
Add it to your project with `stet add PATH/TO/THIS/FOLDER local/cardhost`, and put `may use Random` below its entry in package.stet.

```stet
import local/cardhost
import local/cardhost/protocol { Slot }
import local/cardhost/simulator { Model, SimulatedSlot }

fn main() {
  var slot = SimulatedSlot.holding(Model.typical(:second, serial: 7))
  with Slot = edit slot {
    var card = cardhost.mount()
    block = List.filled(cardhost.block_size, u8(42))

    // The two writes are adjacent, so they go as one transfer.
    var requests = [card.write_request(10, block), card.write_request(11, block)]
    card.run(edit requests)

    Console.print("{card.read(11, 1)[0]}")  // 42
  }
}
```

| Call | What it does |
|-|-|
| `mount()` | Restarts whichever card is in the slot, and returns a `Card` for it, which can't be copied. |
| `card.read(first_block, count)`, `card.write(first_block, data)` | Moves whole blocks of 512 bytes. A write returns once the card has stored them. |
| `card.read_request(…)`, `card.write_request(…)` | Makes a `Request`, which only this `Card` will run. |
| `card.run(edit requests)` | Carries out requests in order. Afterward each has `blocks_done`, `is_done()` and `data()`. |
| `card.identity`, `card.link`, `card.window()`, `card.tunings()` | Says what was found and agreed. |

Each call fails with a `Problem`:
- After `:no_card` or `:card_changed`, mount again. The new `Card` refuses the old one's requests with `:wrong_card`, even if it's the same card, so to write their data you have to make new ones.
- After `:no_window`, `:no_answer`, `:too_slow` or `:stuck_at(block)`, you can run the same requests again, now or after others. A write's blocks beyond `blocks_done` may or may not have been stored, and the next run asks the card, so that none is stored twice.

demo/main.stet is a camera that warms up and has its card swapped. To see it, run `stet build demo/main.stet -o tmp/demo && tmp/demo`.

## The cards and the slot
| Generation | Ignores | An address counts | Largest card | Clock |
|-|-|-|-|-|
| first | both probes | bytes | 4 GiB | 25 MHz |
| second | the third generation's probe | blocks | 2 TiB | 100 MHz |
| third | neither | blocks, within a page of 2^32 | 512 TiB | 200 MHz |

protocol.stet describes the commands, and the port `Slot`, which you provide to drive other hardware. Use a slot from one thread at a time. Each mount draws 16 bytes from `Random` for its `Session`, which the slot remembers, so a `Card` fails with `:card_changed` in any other slot. In simulator.stet, `slot.schedule(after, event)` brings noise, warmth, a brown-out or a swap at any bus operation, for your own tests too.

## What's proved
- **Swaps.** Blocks are only sent by `run`, and only if every request was made by that `Card` and the slot's session is still the one that it was mounted in. `run` never wakes or powers a card. The rest depends on the card, which has to ignore everything until it's woken. That's proved of a sleeping simulated card's commands and writes, and the whole is tested with a swap at every operation of a run.
- **Tuning.** A tuning that succeeds leaves the delay at the middle of the widest run in its last sweep, counting runs that wrap around, and that delay passed. The sweep's measuring of each delay is only tested.
- **Addressing.** Under every addressing, block n's address stands for byte 512 n, no two blocks share one, and the simulated card reads it back as block n. A transfer begins at the address of its first block that isn't done. That each block of a joined transfer carries the right data is only tested.
- **Resuming.** A write transfer only reports progress by a count that the card has just given, and only if the card is known to have begun it. If `run` succeeds, every request is marked done. Sharing the count among the requests is only tested.
- **The link.** The voltage chosen is the lowest, and the bus the widest, that both sides offer, and the link that's then set is one that both offer.
- **Broken cards.** Whatever a card answers, the driver's own code doesn't panic, short of overflowing its 2^56 count of tunings, and `mount` and `run` end, provided that the slot's own operations do. The simulator does panic, on purpose, if it's driven against the protocol.

## What's only tested
Telling the generations apart, refusing blocks with bad checksums, tuning again after warmth, and joining requests. The tests put noise, warmth or a swap at each operation of a mount and of a run, and compare generated requests with a plain array of blocks. Nothing has run on real hardware.

## Speed
bench/main.stet writes 1 GiB in 4 KiB requests and reads it back. These are MB/s on the simulated bus:

| Generation | Writes, one at a time | Writes, 256 joined | Reads, one at a time | Reads, 256 joined |
|-|-:|-:|-:|-:|
| first | 4.7 | 12.1 | 9.0 | 12.2 |
| second | 6.9 | 47.7 | 21.8 | 48.6 |
| third | 7.8 | 174.9 | 33.0 | 187.5 |

Each such round trip took about 1.5 s of one core, most of it in the simulator. The driver doesn't copy a request's blocks, and moves them straight between its buffer and the slot.
