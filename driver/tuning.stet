// Sweeps the sampling delay, and sets it to the middle of the widest window.
import crc
import ../protocol { DelayCount, Slot, tuning_pattern }
import ./problem { Problem }
import ./silence
import ./window { Window }

// A marginal delay works some of the time, so it has to work this many times in a row to pass.
const trials_per_delay = 8

// A burst of noise can hide a narrow window from one sweep.
const max_sweeps = 3

// The card has to be configured, and not in a transfer.
pub fn tune(delay_count: DelayCount) -> Window {
  // The delay is left at the middle of the widest run in the latest sweep.
  claim if succeeds {
    last sweep(count) returned passes and count == delay_count and window.widest(passes) == result
  }

  claim if succeeds {
    last Slot.set_delay(delay) returned _ and delay == result.middle
  }

  // It only gives up after three sweeps in which no delay passed.
  claim if fails {
    sweep.calls.size == 3 and every sweep(_) returned passes { not passes.has(true) }
  }

  for _ in 0..max_sweeps {
    found = window.widest(sweep(delay_count)) else continue
    Slot.set_delay(found.middle)
    return found
  }

  if silence.is_ignored(:serial) { fail silence.why_silent() }
  fail Problem.no_window
}

// Returns whether each delay passed.
fn sweep(delay_count: DelayCount) -> List<Bool> {
  claim result.size == delay_count and is_reliable.calls.size == delay_count
  claim before is_reliable(delay) { delay == is_reliable.calls.size }
  claim every is_reliable(delay) returned passed { result.get(delay) == passed }

  var passes = List<Bool>()
  for delay in 0..delay_count { passes.push(is_reliable(delay)) }
  passes
}

fn is_reliable(delay: Size) -> Bool {
  // It passes exactly if the pattern and its checksum arrived 8 times, all at this delay.
  claim before Slot.receive(_) { last Slot.set_delay(latest) returned _ and latest == delay }
  claim result
    == (Slot.receive.calls.size == 8
      and every Slot.receive(block) returned checksum {
        block == tuning_pattern and checksum == crc.crc32c(0, block)
      })

  Slot.set_delay(delay)
  var block = [u8(0); 64]
  for _ in 0..trials_per_delay {
    if Slot.command(:pattern, 0) is not :answered(_) { return false }
    checksum = Slot.receive(edit block) else return false
    if checksum != crc.crc32c(0, block) or block[..] != tuning_pattern[..] { return false }
  }

  true
}
