// Writes 200,000 joined requests to a card that needs its slowest clock, and reads them back as
// one, so that both are cut again and again for a tuning.
import cardhost { block_size }
import ../protocol { Slot }
import ../simulator { Eye, Model, SimulatedSlot, SlowEye }

const block_count = 200_000

// A transfer is cut just where the next page begins.
const first_block = (1 << 32) - 8192

fn main() {
  var slot = SimulatedSlot.holding(Model {
    ..Model.typical(:third, 7),
    eye: Eye { width: 0 },
    slow_eyes: [SlowEye { kilohertz: 25_000, eye: Eye {} }],
  })

  var data = List.filled(block_count * block_size, u8(0xa5))
  for at in 0..block_count { data.store_le64(at * block_size, u64(at)) }

  with Slot = edit slot {
    var card = cardhost.mount()
    var requests = List.filled_by(block_count, at => {
      card.write_request(first_block + at, copy data[at * block_size..(at + 1) * block_size])
    })

    card.run(edit requests)
    if card.read(first_block, block_count) != data { panic("the blocks didn't read back") }

    // The mount made one, and 400,000 blocks need 48 more.
    if card.tunings() != 49 { panic("the card was tuned {card.tunings()} times") }
  }

  stored = slot.card else panic("the card has gone")
  if stored.stores != block_count { panic("the card made {stored.stores} stores") }
}
