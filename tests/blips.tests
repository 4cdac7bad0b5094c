// A blip of noise in a sweep doesn't split the window.
import ../cardhost { Window }
import ../protocol { Slot }
import ../simulator { Eye, Noise, SimulatedSlot }
import ./helpers { blocks, card_in, heat_shy, mount_in, slot_with_eye, stored_on }
import ./hooked { Hook, Hooked }
import ./operations { before_nth_block }

// Spoils one operation, counting from 0 all those that are made at its delay and clock.
type Blip { delay: Int, operation: Int = 0, noise: Noise = :lost_out, kilohertz: Int = 100_000 }

// Brings each blip in its turn.
type Blipper { blips: List<Blip> }

Blipper is Hook {
  fn before_call(edit self, edit slot: SimulatedSlot, is_on_bus: Bool) {
    if not is_on_bus { return }
    for edit blip in @blips {
      if blip.delay != slot.delay or blip.kilohertz != slot.link.kilohertz { continue }
      if blip.operation == 0 { slot.apply(:noise(blip.noise)) }
      blip.operation -= 1
    }
  }
}

fn Blipper.has_brought_all(self) -> Bool { @blips.all(blip => blip.operation < 0) }

const usual_window: Window = Window { start: 21, width: 23, middle: 32 }

// At a delay that passes, a sweep makes 8 commands and reads 8 patterns.
const operations_per_delay = 16

// Mounts a card, which has to take just one tuning.
fn window_with(eye: Eye, take blips: List<Blip>) -> Window {
  var hooked = Hooked { slot: slot_with_eye(eye) }, blipper = Blipper { blips }
  card = with Hook = edit blipper, Slot = edit hooked { cardhost.mount() }
  expect blipper.has_brought_all()
  expect card.tunings() == 1 and hooked.slot.delay == card.window().middle
  card.window()
}

fn any_blip_at(delay: Int) -> Blip {
  Blip { delay, operation: each(0..operations_per_delay), noise: each(Noise.all) }
}

test "a blip inside the window changes nothing" {
  expect window_with(Eye {}, [any_blip_at(each(22..=42))]) == usual_window
}

test "a blip in the middle of the window doesn't let the echo win" {
  expect window_with(Eye { echo_width: 60 }, [any_blip_at(32)]) == usual_window
}

test "the last delay and the first are neighbors" {
  expect window_with(Eye { center: 0 }, [any_blip_at(each(63, 0))])
    == Window { start: 53, width: 23, middle: 0 }
}

test "a sweep can have several gaps" {
  (first, second) = each((27, 36), (30, 32))
  blip = any_blip_at(first)
  expect window_with(Eye {}, [blip, Blip { ..blip, delay: second }]) == usual_window
}

test "a blip at the window's edge trims it, and two in a row split it" {
  expect window_with(Eye {}, [Blip { delay: 21 }]) == Window { start: 22, width: 22, middle: 32 }
  expect window_with(Eye {}, [Blip { delay: 43 }]) == Window { start: 21, width: 22, middle: 31 }
  expect window_with(Eye {}, [Blip { delay: 30 }, Blip { delay: 31 }])
    == Window { start: 32, width: 12, middle: 37 }
}

test "a window of every delay still starts at 0" {
  expect window_with(Eye { width: 255, echo_width: 255 }, [any_blip_at(each(0, 10, 63))])
    == Window { start: 0, width: 64, middle: 31 }
}

test "a blip changes nothing in a run's tuning at a slower clock" {
  var slot = SimulatedSlot.holding(heat_shy())
  var card = mount_in(edit slot)
  slot.schedule(before_nth_block(900), :warm_to(70))
  blip = Blip { ..any_blip_at(38), kilohertz: 50_000 }
  var hooked = Hooked { slot }, blipper = Blipper { blips: [blip] }
  with Hook = edit blipper, Slot = edit hooked { card.write(0, blocks(1000)) }
  expect blipper.has_brought_all()
  expect stored_on(card_in(hooked.slot), 0, 1000) == blocks(1000)
  expect card_in(hooked.slot).stores == 1000
  expect card.window() == Window { start: 27, width: 24, middle: 38 } and card.tunings() == 2
}

test "a gap whose second try is spoiled too splits the window" {
  expect window_with(Eye {}, [Blip { delay: 32 }, Blip { delay: 32, operation: 1 }])
    == Window { start: 21, width: 11, middle: 26 }
}

// Delays 0 to 5 and 59 to 63 are the echo, and 6 and 58 are marginal. If they were taken to pass,
// the window would be the whole circle.
test "a bad delay between an eye and its echo still parts them" {
  expect window_with(Eye { width: 204, echo_width: 44 }, [])
    == Window { start: 7, width: 51, middle: 32 }
}

test "noise on two operations in a row can let the echo win, until the next mount" {
  var slot = slot_with_eye(Eye { echo_width: 60 })
  for at in [360, 361] { slot.schedule(at, :noise(:lost_back)) }
  expect mount_in(edit slot).window() == Window { start: 57, width: 15, middle: 0 }
  expect mount_in(edit slot).window() == usual_window
}
