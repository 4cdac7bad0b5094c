// Sweeps the sampling delay, and sets it to the middle of the widest window.
import crc
import ../protocol { DelayCount, Overtaken, Session, Slot, tuning_pattern }
import ./problem { Problem }
import ./silence { is_refused }
import ./window { Window }

// A marginal delay works some of the time, so it has to work this many times in a row to pass.
const trials_per_delay = 8

// A burst of noise can hide a narrow window from one sweep.
const max_sweeps = 3

// The card has to be configured, and not in a transfer.
pub fn tune(session: Session, delay_count: DelayCount) -> Window {
  claim if is_refused() { fails Overtaken {} }

  // The delay is left at the middle of the widest run in the latest sweep.
  claim if succeeds {
    last sweep(_, count) returned passes
      and count == delay_count
      and window.widest(passes) == result
  }

  claim if succeeds {
    last Slot.set_delay(_, delay) returned _ and delay == result.middle
  }

  // Unless the slot refuses it, it only gives up after three sweeps in which no delay passed.
  claim if fails and not is_refused() {
    sweep.calls.size == 3 and every sweep(_, _) returned passes { not passes.has(true) }
  }

  for _ in 0..max_sweeps {
    found = window.widest(sweep(session, delay_count)) else continue
    Slot.set_delay(session, found.middle)
    return found
  }

  if silence.is_ignored(session, :serial) { fail silence.why_silent() }
  fail Problem.no_window
}

// Returns whether each delay passed.
fn sweep(session: Session, delay_count: DelayCount) -> List<Bool> {
  claim if is_refused() { fails Overtaken {} } else { succeeds }
  claim if succeeds {
    result.size == delay_count and is_reliable.calls.size == delay_count
  }

  claim before is_reliable(_, delay) { delay == is_reliable.calls.size }
  claim if succeeds {
    every is_reliable(_, delay) returned passed { result.get(delay) == passed }
  }

  var passes = List<Bool>()
  for delay in 0..delay_count { passes.push(is_reliable(session, delay)) }
  passes
}

fn is_reliable(session: Session, delay: Size) -> Bool {
  claim if is_refused() { fails Overtaken {} } else { succeeds }

  // It passes exactly if the pattern and its checksum arrived 8 times, all at this delay.
  claim before Slot.receive(_, _) {
    last Slot.set_delay(_, latest) returned _ and latest == delay
  }

  claim if succeeds {
    result
      == (Slot.receive.calls.size == 8
        and every Slot.receive(_, block) returned checksum {
          block == tuning_pattern and checksum == crc.crc32c(0, block)
        })
  }

  Slot.set_delay(session, delay)
  var block = [u8(0); 64]
  for _ in 0..trials_per_delay {
    if Slot.command(session, :pattern, 0) is not :answered(_) { return false }
    checksum = Slot.receive(session, edit block) else return false
    if checksum != crc.crc32c(0, block) or block[..] != tuning_pattern[..] { return false }
  }

  true
}
