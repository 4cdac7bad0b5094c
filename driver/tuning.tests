import ../simulator { Eye, Model, SimulatedSlot }
import ./handshake

// The slot has 64 delays, so delay n samples at phase 4 n.
fn configured(eye: Eye) -> SimulatedSlot {
  var slot = SimulatedSlot.holding(Model { ..Model.typical(:second, 7), eye })
  with Slot = edit slot { _ = handshake.shake_hands(Slot.abilities()) }
  slot
}

fn tune_in(edit slot: SimulatedSlot) -> Window {
  with Slot = edit slot { tune(64) }
}

test "the delay lands on the eye's center, wherever that is, and not on its edges or its echo" {
  delay = each(0..64)
  var slot = configured(Eye { center: u8(4 * delay), width: 84, echo_width: each(u8(0), 60) })
  expect tune_in(edit slot) == Window { start: (delay + 54) % 64, width: 21, middle: delay }
  expect slot.delay == delay
}

test "a window of one delay is found, even if noise hides it from the first sweep" {
  var slot = configured(Eye { center: 0, width: 1 })
  slot.schedule(0, :noise(:damaged_back))
  expect tune_in(edit slot) == Window { start: 0, width: 1, middle: 0 }
}

test "a closed eye is told apart from a card that has gone" {
  var slot = configured(Eye { width: 0 })
  expect tune_in(edit slot) fails :no_window
  slot.apply(:brown_out)
  expect tune_in(edit slot) fails :card_changed
  slot.apply(:remove)
  expect tune_in(edit slot) fails :no_card
}
