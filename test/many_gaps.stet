// Mounts a card in a slot with a million delays, with a blip at every other one, which is as many
// gaps as a sweep can have.
import cardhost { Window }
import ../protocol { Abilities, Slot }
import ../simulator { Eye, Model, SimulatedCard, SimulatedSlot }

const delay_count = 1_000_000
const gap_count = delay_count / 2

// Returns how many operations it took to find that every delay passes.
fn mount_in(edit slot: SimulatedSlot) -> Int {
  card = with Slot = edit slot { cardhost.mount() }
  whole = Window { start: 0, width: delay_count, middle: 499_999 }
  if card.window() != whole or card.tunings() != 1 { panic("the window is {card.window()}") }
  slot.operations
}

fn main() {
  var slot = SimulatedSlot(Abilities { voltages: [:v3_3], widths: [:four], delay_count })
  eye = Eye { width: 255, echo_width: 255 }
  slot.apply(:insert(SimulatedCard(Model { ..Model.typical(:second, 7), eye })))
  var quiet = copy slot
  usual = mount_in(edit quiet)

  // A delay that passes takes 16 operations, one with a blip takes 1, and the mount ends with 1.
  before_sweep = usual - 16 * delay_count - 1
  for gap in 0..gap_count { slot.schedule(before_sweep + 17 * gap, :noise(:lost_out)) }
  operations = mount_in(edit slot)
  if operations != usual + gap_count { panic("the mount took {operations} operations") }
}
