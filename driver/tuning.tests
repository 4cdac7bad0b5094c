import ../simulator { Eye, Model, SimulatedSlot }
import ./handshake

const top_link: Link = Link { voltage: :v1_8, width: :four, kilohertz: 100_000 }

// The slot has 64 delays, so delay n samples at phase 4 n.
fn configured(eye: Eye) -> SimulatedSlot {
  var slot = SimulatedSlot.holding(Model { ..Model.typical(:second, 7), eye })
  with Slot = edit slot {
    _ = handshake.shake_hands(Slot.abilities(), Session { number: 1 })
  }

  slot
}

fn tune_in(edit slot: SimulatedSlot) -> Window {
  with Slot = edit slot { tune(Slot.session(), top_link, 64).window }
}

test "the delay lands on the eye's center, wherever that is, and not on its edges or its echo" {
  delay = each(0..64)
  var slot = configured(Eye { center: u8(4 * delay), width: 84, echo_width: each(u8(0), 60) })
  expect tune_in(edit slot) == Window { start: (delay + 54) % 64, width: 21, middle: delay }
  expect slot.delay == delay
}

test "a window of one delay is found, even if noise hides it from the first sweep" {
  var slot = configured(Eye { center: 0, width: 1 })
  slot.schedule(0, :noise(:damaged_back))
  expect tune_in(edit slot) == Window { start: 0, width: 1, middle: 0 }
}

test "a tuning makes three sweeps at each of four clocks, and no more" {
  spoiled = each(0..=12)
  var slot = configured(Eye { center: 0 })

  // With only one delay to try, a sweep that fails takes one operation.
  for sweep in 0..spoiled { slot.schedule(sweep, :noise(:lost_out)) }
  with Slot = edit slot {
    if spoiled < 12 {
      kilohertz = [100_000, 50_000, 25_000, 12_500][spoiled / 3]
      expect tune(Slot.session(), top_link, 1).link == Link { ..top_link, kilohertz }
    } else {
      expect tune(Slot.session(), top_link, 1) fails :no_window
    }
  }
}

type PatternFlaw = lost | wrong_checksum | wrong_last_byte

// Passes everything on, but spoils one reading of the pattern at delay 21.
type PatternSpoiler { flaw: PatternFlaw, spoiled_trial: Int, delay: Size = 0, trials: Int = 0 }

PatternSpoiler is Slot {
  forward abilities, has_card, power_cycle, session, set_link, pause, command, send

  fn set_delay(edit self, session: Session, delay: Size) {
    (@delay, @trials) = (delay, 0)
    Slot.set_delay(session, delay)
  }

  fn receive(edit self, session: Session, edit block: [u8]) -> u32? {
    checksum = try Slot.receive(session, edit block)
    @trials += 1
    if @delay != 21 or @trials != @spoiled_trial { return checksum }
    match @flaw {
      :lost => none
      :wrong_checksum => checksum ^ 1

      // The checksum fits, so only comparing the block with the pattern shows this.
      :wrong_last_byte => {
        block[63] ^= 1
        crc.crc32c(0, block)
      }
    }
  }
}

test "a delay passes only if it reads the pattern and its checksum 8 times in a row" {
  var slot = configured(Eye {})
  var spoiler = PatternSpoiler { flaw: each(PatternFlaw.all), spoiled_trial: each(1..=9) }
  found = with Slot = edit slot, Slot = edit spoiler { tune(Slot.session(), top_link, 64).window }
  expect (found.start, found.width) == if spoiler.spoiled_trial <= 8 { (22, 22) } else { (21, 23) }
}

test "a closed eye is told apart from a card that has gone" {
  var slot = configured(Eye { width: 0 })
  expect tune_in(edit slot) fails :no_window
  slot.apply(:brown_out)
  expect tune_in(edit slot) fails :card_changed
  slot.apply(:remove)
  expect tune_in(edit slot) fails :no_card
}

// What a delay is like in a sweep. A blip spoils only its first try.
type Mark = good | blip | bad

// Passes everything on, but loses the last pattern of each try that's to fail, which is the most
// that a failure can cost.
type Painter { marks: List<Mark>, tried: List<Int> = [], trials: Int = 0 }

Painter is Slot {
  forward abilities, has_card, power_cycle, session, set_link, pause, command, send

  fn set_delay(edit self, session: Session, delay: Size) {
    @tried.push(delay)
    @trials = 0
    Slot.set_delay(session, delay)
  }

  fn receive(edit self, session: Session, edit block: [u8]) -> u32? {
    checksum = Slot.receive(session, edit block)
    @trials += 1
    mark = @marks[@tried[@tried.size - 1]]
    is_first_try = @tried.size <= @marks.size
    if @trials == 8 and (mark == :bad or (mark == :blip and is_first_try)) { return none }
    checksum
  }
}

test "every sweep of up to 7 delays tries just its gaps again, at no more than twice the cost" {
  count = each(1..=7)
  var slot = configured(Eye { width: 255, echo_width: 255 })
  with Slot = edit slot { Slot.set_link(Slot.session(), top_link) }
  delays = List.filled_by(count, delay => delay)
  for code in 0..3.pow(count) {
    marks = delays.map(delay => Mark.all[code / 3.pow(delay) % 3])
    gaps = delays.filter(delay => {
      [-1, 0, 1].map(step => marks[(delay + step).floor_mod(count)] == :good) == [true, false, true]
    })

    var painter = Painter { marks }
    before = slot.operations
    passes = with Slot = edit slot, Slot = edit painter { sweep(Slot.session(), count) }
    expect passes
      == delays.map(delay => marks[delay] == :good or (marks[delay] == :blip and gaps.has(delay)))
    expect painter.tried == delays + gaps
    expect slot.operations - before == 16 * (count + gaps.size) <= 2 * 16 * count
  }
}

test "a bad delay in the middle of the eye is never the one that's chosen" {
  var slot = configured(Eye {})
  var painter = Painter { marks: List.filled_by(64, at => if at == 32 { Mark.bad } else { :good }) }
  found = with Slot = edit slot, Slot = edit painter { tune(Slot.session(), top_link, 64).window }
  expect found == Window { start: 21, width: 11, middle: 26 } and slot.delay == 26
}
