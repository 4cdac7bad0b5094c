// What it means when a card doesn't answer.
import ../protocol { Command, Slot }
import ./problem { Problem }

// Noise can swallow a command, so one silence doesn't mean that the card ignores it. Noise
// also comes in bursts, so the tries are spread out.
pub const tries_per_command = 16
pub const retry_gap = 100us

pub fn is_ignored(command: Command) -> Bool {
  for _ in 0..tries_per_command {
    if Slot.command(command, 0) is not :silent { return false }
    Slot.pause(retry_gap)
  }

  true
}

// Says why a card that was awake now ignores everything.
pub fn why_silent() -> Problem {
  if Slot.has_card() { :card_changed } else { :no_card }
}
