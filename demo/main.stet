// A camera saves bursts of photos while it warms up, and then its owner swaps the card.
import cardhost { Card, Problem, Request }
import ../protocol { Slot }
import ../simulator { Model, SimulatedCard, SimulatedSlot }

const photos_per_burst = 8
const blocks_per_photo = 64

fn main() {
  var slot = SimulatedSlot.holding(Model.typical(:third, 1001))
  var card = with Slot = edit slot { cardhost.mount() }
  describe(card)

  Console.print("The camera warms to 81 °C during a burst.")
  slot.schedule(200, :warm_to(81))
  var burst = burst_for(card)
  with Slot = edit slot { save(edit card, edit burst) }
  draw_window(card)

  Console.print("The card is swapped during the next burst.")
  slot.schedule(200, :insert(SimulatedCard(Model.typical(:first, 2002))))
  burst = burst_for(card)
  with Slot = edit slot { save(edit card, edit burst) }

  card = with Slot = edit slot { cardhost.mount() }
  describe(card)
  Console.print("The rest of that burst is tried again.")
  with Slot = edit slot { save(edit card, edit burst) }
  Console.print("  blocks written to the new card: {slot.card?.stores else 0}")
}

// The photos follow each other on the card, so they go as one transfer.
fn burst_for(card: Card) -> List<Request> {
  List.filled_by(photos_per_burst, photo => {
    pixels = List.filled(blocks_per_photo * cardhost.block_size, u8(photo))
    card.write_request(photo * blocks_per_photo, pixels)
  })
}

fn save(edit card: Card, edit burst: [Request]) {
  card.run(edit burst) catch problem { Console.print("  stopped: {problem}") }
  Console.print(
    "  {burst.count(photo => photo.is_done())} of {burst.size} photos are known to be saved"
  )
}

fn describe(card: Card) {
  generation = card.identity.generation
  gibibytes = (card.identity.block_count * cardhost.block_size) >> 30
  Console.print("Card {card.identity.serial}: {generation.name} generation, {gibibytes} GiB")
  Console.print(
    "  {card.link.voltage.millivolts} mV, {card.link.width.lanes} lanes, addressed in {generation.addressing.name}"
  )
  draw_window(card)
}

// Draws the simulated slot's 64 delays, with # for the window and | for its middle.
fn draw_window(card: Card) {
  window = card.window()
  var marks = List.filled(64, u8('.'))
  for step in 0..window.width { marks[(window.start + step) % 64] = '#' }
  marks[window.middle] = '|'
  Console.print("  {marks.utf8_lossy()} delay {window.middle}")
}
