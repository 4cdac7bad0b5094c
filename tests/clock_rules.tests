// Watches the bus for any breach of the rules on clocks, while warmth and noise come and go.
import crc
import random
import ../cardhost
import ../protocol { Abilities, Generation, Link, Session, Slot, block_size }
import ../simulator { Eye, Model, Noise, SimulatedSlot, SlowEye }
import ./helpers { blocks, card_in, custom_slot, stored_on }
import ./operations { schedule_burst }

const delay_count = 8

// Passes everything on, and works out for itself what each tuning should choose.
type Referee {
  top: Int,
  kilohertz: Int = 0,
  delay: Int = 0,
  patterns: List<Int> = [],  // How many arrived intact at each delay of the sweep so far.
  gaps: List<Int>? = none,   // Those that are owed a second try, once each delay has had its first.
  empty_sweeps: Int = 0,
  is_tuned: Bool = false,
  chosen: (Int, Int) = (0, 0),  // A clock and a delay.
  tunings: Int = 0,
  blocks: Int = 0,
}

fn middle_of(passes: [Bool]) -> Int {
  for width in reverse 1..=delay_count {
    for start in 0..delay_count {
      run = List.filled_by(width, step => (start + step) % delay_count)
      if run.all(delay => passes[delay]) { return run[(width - 1) / 2] }
    }
  }

  panic("no delay passed")
}

fn gaps_in(passes: [Bool]) -> List<Int> {
  List.filled_by(delay_count, delay => delay).filter(delay => {
    [-1, 0, 1].map(step => passes[(delay + step).floor_mod(delay_count)]) == [true, false, true]
  })
}

fn Referee.note_delay(edit self) {
  if @patterns.size == delay_count {
    passes = @patterns.map(count => count == 8)
    gaps = @gaps else gaps_in(passes)
    if gaps.first() is some(gap) {
      expect @delay == gap and @kilohertz == @sweep_clock()
      @patterns[gap] = 0
      @gaps = copy gaps[1..]
      return
    }

    @patterns.clear()
    @gaps = none
    if passes.has(true) {
      @chosen = (@sweep_clock(), middle_of(passes))
      (@is_tuned, @empty_sweeps, @blocks) = (true, 0, 0)
      @tunings += 1
      return
    }

    @empty_sweeps = (@empty_sweeps + 1) % 12
  }

  expect @delay == @patterns.size and @kilohertz == @sweep_clock()
  @patterns.push(0)
  @is_tuned = false
}

fn Referee.sweep_clock(self) -> Int { @top / [1, 2, 4, 8][@empty_sweeps / 3] }

fn Referee.note_block(edit self) {
  @blocks += 1
  expect @is_tuned and (@kilohertz, @delay) == @chosen
  expect @kilohertz == @top or @blocks <= 8192
}

Referee is Slot {
  forward abilities, has_card, power_cycle, session, pause, command

  fn set_link(edit self, session: Session, link: Link) {
    expect link.kilohertz <= @top
    @kilohertz = link.kilohertz
    Slot.set_link(session, link)
  }

  fn set_delay(edit self, session: Session, delay: Size) {
    @delay = delay
    @note_delay()
    Slot.set_delay(session, delay)
  }

  fn receive(edit self, session: Session, edit block: [u8]) -> u32? {
    checksum = Slot.receive(session, edit block)
    if block.size == block_size {
      @note_block()
    } else if checksum == crc.crc32c(0, block) {
      @patterns[@delay] += 1
    }

    checksum
  }

  fn send(edit self, session: Session, block: [u8], checksum: u32) -> Slot.send {
    @note_block()
    Slot.send(session, block, checksum)
  }
}

// This card loses a clock at each of 40, 60, 80 and 100 °C, and its window is elsewhere at each.
fn fading(generation: Generation, top: Int, edit rng: random.Rng) -> Model {
  eyes =
    List.filled_by(4, step => Eye { center: u8(rng.below(256)), shut_above: i16(40 + 20 * step) })
  slow_eyes = [1, 2, 3].map(step => SlowEye { kilohertz: top >> step, eye: eyes[step] })
  Model { ..Model.typical(generation, 7), eye: eyes[0], slow_eyes }
}

// Some of the bursts are long enough to spoil a whole tuning.
fn schedule_weather(edit slot: SimulatedSlot, edit rng: random.Rng) {
  slot.apply(:warm_to(i16(rng.between(20, 110))))
  for _ in 0..rng.below(4) {
    (start, noise) = (rng.below(1 << rng.below(15)), Noise.all[rng.below(4)])
    slot.schedule(start + rng.below(100), :warm_to(i16(rng.between(20, 110))))
    schedule_burst(edit slot, noise, after: start, length: rng.below(1 << rng.below(8)))
  }
}

test "in any weather, blocks move at the tuned clock and delay, and each is stored once" (
  seed: u32,
) {
  set_time_limit(120s)
  var rng = random.new(seed)
  (generation, fastest_kilohertz) = (Generation.all[rng.below(3)], rng.between(4000, 250_000))
  var referee = Referee { top: min(generation.kilohertz, fastest_kilohertz) }
  abilities = Abilities { voltages: [:v3_3], widths: [:four], delay_count, fastest_kilohertz }
  var slot = custom_slot(abilities, fading(generation, referee.top, edit rng))
  var card = with Slot = edit slot, Slot = edit referee { cardhost.mount() }

  count = rng.below(10_000)
  (data, split) = (blocks(count), rng.below(count + 1))
  var requests = [
    card.write_request(0, copy data[..split * 512]),
    card.write_request(split, copy data[split * 512..]),
    card.read_request(0, count),
  ]

  while not requests.all(request => request.is_done()) {
    schedule_weather(edit slot, edit rng)
    with Slot = edit slot, Slot = edit referee { card.run(edit requests) } catch e {
      expect e is :card_changed | :no_answer | :no_window | :stuck_at(_)
    }

    expect (card.link.kilohertz, Int(card.window().middle)) == referee.chosen
    expect card.tunings() == referee.tunings
  }

  expect stored_on(card_in(slot), 0, count) == data and card_in(slot).stores == count
  expect requests[2].data() == data[..]
}
