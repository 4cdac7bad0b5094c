// What it means when a card doesn't answer.
import ../protocol { Command, Overtaken, Session, Slot }
import ./problem { Problem }

// Noise can swallow a command, so one silence doesn't mean that the card ignores it. Noise
// also comes in bursts, so the tries are spread out.
pub const tries_per_command = 16
pub const retry_gap = 100us

pub fn is_ignored(session: Session, command: Command) -> Bool {
  claim if is_refused() { fails Overtaken {} } else { succeeds }

  for _ in 0..tries_per_command {
    if Slot.command(session, command, 0) is not :silent { return false }
    Slot.pause(retry_gap)
  }

  true
}

// Whether the slot has refused an operation, because another mount has restarted the card since.
// `mount` and `run` claim to fail if it has, so each loop below them claims to pass that on.
pub spec fn is_refused() -> Bool {
  Slot.power_cycle failed _
    or Slot.set_link failed _
    or Slot.set_delay failed _
    or Slot.command failed _
    or Slot.receive failed _
    or Slot.send failed _
}

// Says why a card that was awake now ignores everything, or is out of this session's reach.
pub fn why_silent() -> Problem {
  if Slot.has_card() { :card_changed } else { :no_card }
}
