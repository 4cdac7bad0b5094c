// A driver for removable memory cards. Provide the port `protocol.Slot`, call `mount`, and use the
// Card that it returns until that fails with `:no_card` or `:card_changed`.

pub module

import ./driver/channel { Channel }
import ./driver/handshake
import ./driver/problem
import ./driver/window
import ./protocol { Link, Slot }

pub const block_size = protocol.block_size

pub type Identity = handshake.Identity
pub type Problem = problem.Problem
pub type Window = window.Window

const mount_tries = 3

// One card, for as long as it stays in the slot and has power.
pub type Card { pub readonly identity: Identity, pub readonly link: Link, channel: Channel }

// Restarts whichever card is in the slot, identifies it, agrees on a link and tunes it.
pub fn mount() -> Card fails Problem uses Slot {
  for _ in 1..mount_tries {
    return mount_once() catch e {
      if may_be_passing(e) { continue }
      fail e
    }
  }

  mount_once()
}

// Whether noise, or a card that was still being pushed in, could have caused it.
fn may_be_passing(problem: Problem) -> Bool { problem is :no_answer | :bad_answer | :card_changed }

fn mount_once() -> Card {
  slot = Slot.abilities()
  (identity, link) = handshake.shake_hands(slot)
  var channel = Channel.open(slot.delay_count)

  // A sweep finds a window even if the card left partway through it.
  if channel.ask(:serial) != identity.serial { fail Problem.bad_answer }
  Card { identity, link, channel }
}

// The window that the latest tuning found. The sampling delay is its middle.
pub fn Card.window(self) -> Window { @channel.window }

// How many times the card has been tuned, counting the time when it was mounted.
pub fn Card.tunings(self) -> Size { @channel.tunings }
