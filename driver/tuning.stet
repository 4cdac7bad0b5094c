// Sweeps the sampling delay at slower and slower clocks until it finds a window, and sets it to the
// middle of the widest.
import crc
import ../protocol { DelayCount, Link, Overtaken, Session, Slot, tuning_pattern }
import ./problem { Problem }
import ./silence { is_refused }
import ./window { Window, is_gap }

// A marginal delay works some of the time, so it has to work this many times in a row to pass.
const trials_per_delay = 8

// A burst of noise can hide a narrow window from one sweep.
const sweeps_per_clock = 3

// The top clock, and its half, quarter and eighth.
const clock_count = 4

// What a tuning chose: a link, and the window that it found at that link's clock.
pub data Setting { link: Link, window: Window }

// Whether it's the top link, or that at a slower clock. It's never as slow as the waking link,
// where every delay would pass.
pub spec fn is_within(link: Link, top_link: Link) -> Bool {
  link.voltage == top_link.voltage
    and link.width == top_link.width
    and 500 <= link.kilohertz <= top_link.kilohertz
}

// The clock for a tuning's sweep, given how many it has made before that one.
spec fn clock_after(sweeps: Int, top: Int) -> Int {
  if sweeps < 3 {
    top
  } else if sweeps < 6 {
    top / 2
  } else if sweeps < 9 {
    top / 4
  } else {
    top / 8
  }
}

spec fn has_found_nothing() -> Bool {
  every sweep(_, _) returned passes { not passes.has(true) }
}

spec fn bus_operations() -> Int { Slot.command.calls.size + Slot.receive.calls.size }

// A try that passes reads the pattern 8 times, and each reading is a command and a block.
spec fn cost_of_pass() -> Int { 8 * 2 }

// The bus operations that it takes for these delays to pass.
spec fn cost_of_passes(passes: [Bool]) -> Int { cost_of_pass() * passes.count(passed => passed) }

// The card has to be configured, and not in a transfer.
pub fn tune(session: Session, top_link: Link, delay_count: DelayCount) -> Setting {
  proved require top_link.kilohertz >= 4000

  claim if is_refused() { fails Overtaken {} }

  // Stating these here saves the proofs of `mount` and `Card.run` from following every sweep.
  claim before Slot.set_link(given, _) { given == session }
  claim before Slot.set_delay(given, _) { given == session }
  claim before Slot.receive(given, _) { given == session }
  claim before Slot.command(given, command, _) {
    given == session and command is :pattern | :serial
  }

  // It makes three sweeps at each clock, from the top one down, and none after one with a window.
  claim before Slot.set_link(_, link) { is_within(link, top_link) }
  claim before sweep(_, _) {
    has_found_nothing()
      and sweep.calls.size < 12
      and last Slot.set_link(_, link) returned _
      and link.kilohertz == clock_after(sweep.calls.size, top_link.kilohertz)
  }

  // The link is left as it was for the latest sweep.
  claim if succeeds {
    last Slot.set_link(_, link) returned _
      and link == result.link
      and link.kilohertz == clock_after(sweep.calls.size - 1, top_link.kilohertz)
  }

  claim if succeeds { is_within(result.link, top_link) }

  // The delay is left at the middle of the widest run in the latest sweep.
  claim if succeeds {
    last sweep(_, count) returned passes
      and count == delay_count
      and window.widest(passes) == result.window
  }

  claim if succeeds {
    last Slot.set_delay(_, delay) returned _ and delay == result.window.middle
  }

  // Unless the slot refuses it, it only gives up after twelve sweeps in which no delay passed.
  claim if fails and not is_refused() { sweep.calls.size == 12 and has_found_nothing() }

  for halvings in 0..clock_count {
    link = Link { ..top_link, kilohertz: top_link.kilohertz >> halvings }
    Slot.set_link(session, link)
    for _ in 0..sweeps_per_clock {
      found = window.widest(sweep(session, delay_count)) else continue
      Slot.set_delay(session, found.middle)
      return Setting { link, window: found }
    }
  }

  if silence.is_ignored(session, :serial) { fail silence.why_silent() }
  fail Problem.no_window
}

// Returns whether each delay passed. A gap may only be a blip of noise, so it gets a second try.
// It isn't just taken to have passed, since it may be a bad delay, and in the window's middle.
fn sweep(session: Session, delay_count: DelayCount) -> List<Bool> {
  claim if is_refused() { fails Overtaken {} } else { succeeds }
  claim never uses Slot.set_link

  // Its answer is that of the second tries, which start from the first ones.
  claim if succeeds {
    last try_each_delay(_, count) returned first_tries
      and count == delay_count
      and last retry_gaps(_, given) returned passes
      and given == first_tries
      and result == passes
  }

  // However gaps are treated, no delay passes without having read the pattern.
  claim if succeeds {
    result.size == delay_count and every delay in 0..delay_count {
      if result[delay] { is_reliable(_, delay) returned true }
    }
  }

  // With no gap, the first tries are all that it does.
  claim never uses Slot except [is_reliable]
  claim if succeeds {
    last try_each_delay returned first_tries
      and if every delay in 0..delay_count { not is_gap(first_tries, delay) } {
        result == first_tries and is_reliable.calls.size == delay_count
      }
  }

  // With the limit that `retry_gaps` claims, the second tries cost no more than the first ones.
  claim before retry_gaps(_, first_tries) { bus_operations() >= cost_of_passes(first_tries) }

  retry_gaps(session, try_each_delay(session, delay_count))
}

fn retry_gaps(session: Session, first_tries: [Bool]) -> List<Bool> {
  claim if is_refused() { fails Overtaken {} } else { succeeds }

  // Each gap is tried once, and its answer stands. The other delays are left as they were.
  claim before is_reliable(_, delay) {
    is_gap(first_tries, delay) and is_reliable(_, delay) never called
  }

  claim if succeeds {
    result.size == first_tries.size and every delay in 0..first_tries.size {
      if is_gap(first_tries, delay) {
        is_reliable(_, delay) returned _
      } else {
        result[delay] == first_tries[delay]
      }
    }
  }

  claim if succeeds {
    every is_reliable(_, delay) returned passed { result.get(delay) == passed }
  }

  claim if not any delay in 0..first_tries.size { is_gap(first_tries, delay) } {
    is_reliable.calls.size == 0
  }

  claim if succeeds { bus_operations() <= cost_of_passes(first_tries) }

  var passes = List<Bool>()
  for delay, passed in first_tries {
    // The passing delay before each gap pays for it. For a gap at 0, that's the last one.
    spec owed = if delay > 0 and is_gap(first_tries, 0) { cost_of_pass() } else { 0 }
    spec unspent = if first_tries.get(delay - 1) == true { cost_of_pass() } else { 0 }

    invariant bus_operations() + unspent <= cost_of_passes(first_tries[..delay]) + owed

    is_retried = window.needs_second_try(first_tries, delay)
    passes.push(if is_retried { is_reliable(session, delay) } else { passed })
  }

  passes
}

fn try_each_delay(session: Session, delay_count: DelayCount) -> List<Bool> {
  claim if is_refused() { fails Overtaken {} } else { succeeds }
  claim if succeeds {
    result.size == delay_count and is_reliable.calls.size == delay_count
  }

  claim before is_reliable(_, delay) { delay == is_reliable.calls.size }
  claim if succeeds {
    every is_reliable(_, delay) returned passed { result.get(delay) == passed }
  }

  claim if succeeds {
    every delay in 0..delay_count {
      if result[delay] { is_reliable(_, delay) returned true }
    }
  }

  claim if succeeds { bus_operations() >= cost_of_passes(result) }

  var passes = List<Bool>()
  for delay in 0..delay_count { passes.push(is_reliable(session, delay)) }
  passes
}

fn is_reliable(session: Session, delay: Size) -> Bool {
  claim if is_refused() { fails Overtaken {} } else { succeeds }

  // It passes exactly if the pattern and its checksum arrived 8 times, all at this delay.
  claim before Slot.receive(_, _) {
    last Slot.set_delay(_, latest) returned _ and latest == delay
  }

  claim if succeeds {
    result
      == (Slot.receive.calls.size == 8
        and every Slot.receive(_, block) returned checksum {
          block == tuning_pattern and checksum == crc.crc32c(0, block)
        })
  }

  claim if succeeds {
    if result { bus_operations() == cost_of_pass() } else { bus_operations() <= cost_of_pass() }
  }

  Slot.set_delay(session, delay)
  var block = [u8(0); 64]
  for _ in 0..trials_per_delay {
    if Slot.command(session, :pattern, 0) is not :answered(_) { return false }
    checksum = Slot.receive(session, edit block) else return false
    if checksum != crc.crc32c(0, block) or block[..] != tuning_pattern[..] { return false }
  }

  true
}
