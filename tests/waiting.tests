// However bad the bus is, a slow card gets all of its time, and a stuck one not much more.
import ../cardhost
import ../protocol { Command, Generation, Slot }
import ../simulator { Eye, Model, SimulatedSlot }
import ./helpers {
  blocks, limited_slot, marginal, mount_in, read_in, slot_with_delays, small_slot, write_in,
}
import ./recorder { Recorder }
import ./tamper { Replies, Tamper, silences }

type ReplyFlaw = lost | garbled

// Spoils the replies to a command in a pattern that repeats. After the flaws, one gets through.
fn flicker(command: Command, flaws: [ReplyFlaw]) -> Tamper {
  var replies = Replies()
  for flaw in flaws {
    replies.push(match flaw {
      :lost => :silent
      :garbled => :garbled
    })
  }

  replies.push(none)
  Tamper.repeating(command, replies)
}

test "the driver pauses for 1 second in all before a card is too slow to start up" {
  var slot = SimulatedSlot.holding(Model { ..Model.typical(:third, 7), start_up_time: 1h })
  var recorder = Recorder(slot)
  with Slot = edit slot, Slot = edit recorder { expect cardhost.mount() fails :too_slow }
  expect recorder.paused == 1s
}

test "it pauses for 2 seconds before a card is too slow to store a write" {
  var slot = SimulatedSlot.holding(Model { ..Model.typical(:third, 7), storing_time: 1h })
  var card = mount_in(edit slot), recorder = Recorder(slot)
  with Slot = edit slot, Slot = edit recorder { expect card.write(0, blocks(1)) fails :too_slow }
  expect recorder.paused == 2s
}

test "a card has two seconds to store a write" {
  storing_time = each(2s, 3s)
  var slot = SimulatedSlot.holding(Model { ..Model.typical(:first, 7), storing_time })
  var card = mount_in(edit slot)
  if storing_time == 2s {
    expect write_in(edit slot, edit card, 0, blocks(1)) succeeds
  } else {
    expect write_in(edit slot, edit card, 0, blocks(1)) fails :too_slow
    expect read_in(edit slot, edit card, 0, 1) == blocks(1)
  }
}

test "a simulated card can take forever to start up, or to store a write" {
  endless = Duration.from_seconds(Int.max_value())
  typical = Model.typical(:second, 7)
  var slot = SimulatedSlot.holding(Model { ..typical, start_up_time: endless })
  expect mount_in(edit slot) fails :too_slow

  slot = SimulatedSlot.holding(Model { ..typical, storing_time: endless })
  var card = mount_in(edit slot)
  expect write_in(edit slot, edit card, 0, blocks(1)) fails :too_slow
}

test "a card that stays busy is given up on in seconds, even if 15 of its 16 replies are lost" {
  var slot = SimulatedSlot.holding(Model { ..Model.typical(:first, 7), storing_time: 1h })
  var card = mount_in(edit slot)
  var tamper = flicker(:stop, List.filled(15, ReplyFlaw.lost))
  with Slot = edit slot, Slot = edit tamper { expect card.write(0, blocks(1)) fails :too_slow }
  expect slot.elapsed() < 3s
}

// The most that a mounted card can get away with is 15 garbled replies, each among 15 lost ones.
type Silences = Int where 0 <= it <= 15
type Stretches = List<Silences> where 1 <= it.size <= 16

const clean_bus: Stretches = [0]
const worst_bus: Stretches = List.filled(16, 15)

fn flaws_of(stretches: [Silences]) -> List<ReplyFlaw> {
  stretches.map(count => List.filled(count, ReplyFlaw.lost)).join([ReplyFlaw.garbled])
}

test "on any bus, a card has 2 seconds to store a write, and is given up on within 6" (
  generation: Generation,
  stretches: Stretches,
  is_stuck: Bool,
) {
  storing_time = if is_stuck { 1h } else { 2s }
  var slot = small_slot(Model { ..Model.typical(generation, 7), storing_time }, delay_count: 4)
  var card = mount_in(edit slot)
  var tamper = flicker(:stop, flaws_of(stretches))
  with Slot = edit slot, Slot = edit tamper {
    if is_stuck {
      expect card.write(0, blocks(1)) fails :too_slow
    } else {
      expect card.write(0, blocks(1)) succeeds
    }
  }

  expect slot.elapsed() < 6s
}

type FewFlaws = List<ReplyFlaw> where it.size <= 15

test "on any bus, a card has 1 second to start up, and is given up on within 2" (
  generation: Generation,
  spoiled: FewFlaws,
  is_stuck: Bool,
) {
  start_up_time = if is_stuck { 1h } else { 1s }
  var slot = small_slot(Model { ..Model.typical(generation, 7), start_up_time }, delay_count: 4)
  var tamper = flicker(:start_up, spoiled)
  with Slot = edit slot, Slot = edit tamper {
    if is_stuck {
      expect cardhost.mount() fails :too_slow
    } else {
      expect cardhost.mount() succeeds
    }
  }

  expect slot.elapsed() < 2s
}

test "on the worst bus, a slot with 64 delays gives up on a write within 10 seconds" {
  var slot = SimulatedSlot.holding(Model { ..Model.typical(:first, 7), storing_time: 1h })
  var card = mount_in(edit slot)
  var tamper = flicker(:stop, flaws_of(worst_bus))
  with Slot = edit slot, Slot = edit tamper { expect card.write(0, blocks(1)) fails :too_slow }
  expect slot.elapsed() < 10s
}

test "if every 16th tuning pattern is lost as well, that takes over 10 seconds" {
  var slot = SimulatedSlot.holding(Model { ..Model.typical(:first, 7), storing_time: 1h })
  var card = mount_in(edit slot)
  var polls = flicker(:stop, flaws_of(worst_bus))
  untouched: Replies = List.filled(15, none)
  var patterns = Tamper.repeating(:pattern, untouched + silences(1))
  with Slot = edit slot, Slot = edit polls, Slot = edit patterns {
    expect card.write(0, blocks(1)) fails :too_slow
  }

  expect 10s < slot.elapsed() < 12s
}

fn stuck(model: Model) -> Model { Model { ..model, storing_time: 1h } }

// Times a write of one block to a stuck card, after a quiet mount.
fn time_to_give_up(take slot: SimulatedSlot, stretches: [Silences]) -> Duration {
  var card = mount_in(edit slot)
  var tamper = flicker(:stop, flaws_of(stretches))
  started = slot.elapsed()
  with Slot = edit slot, Slot = edit tamper { expect card.write(0, blocks(1)) fails :too_slow }
  slot.elapsed() - started
}

test "more delays make giving up take longer on the worst bus, but not on a clean one" {
  (delay_count, shortest, longest) =
    each((8, 5.9s, 6s), (64, 9.8s, 9.9s), (128, 14.4s, 14.5s), (256, 23.6s, 23.7s))

  slot = slot_with_delays(delay_count, stuck(Model.typical(:first, 7)))
  expect shortest < time_to_give_up(slot, worst_bus) < longest
  expect 2s < time_to_give_up(slot, clean_bus) < 2.1s
}

const notes: Str = embed "../NOTES.md"

// How much another temperature can add to the times in its table.
const percent_for_temperature = 4

// With 64 delays, two degrees move the eye by one delay. So each temperature is like 25 °C, where
// 23 delays pass, or like 26 °C, where 24 do.
test "giving up takes as long as the table in NOTES.md says, at any temperature" {
  set_time_limit(120s)
  typical = Model.typical(:first, 7)
  wide_open = Eye { width: 255, echo_width: 255 }
  (fastest_kilohertz, model, limit) = each(
    (25_000, typical, 10s),
    (25_000, Model { ..typical, widths: [:one] }, 16s),
    (25_000, Model { ..typical, eye: wide_open, widths: [:one] }, 33s),
    (25_000, marginal(:first, 12_500), 17s),
    (25_000, marginal(:first, 6250), 30s),
    (25_000, marginal(:first, 3125), 56s),
    (4000, marginal(:first, 4000), 34s),
    (4000, marginal(:first, 500), 320s),
    (4000, Model { ..marginal(:first, 500, wide_open), widths: [:one] }, 25m),
  )

  var slot = limited_slot(fastest_kilohertz, stuck(model))
  expect time_to_give_up(slot, clean_bus) < 2100ms
  expect time_to_give_up(slot, worst_bus) < limit

  slot.apply(:warm_to(26))
  expect time_to_give_up(slot, clean_bus) < 2100ms
  expect time_to_give_up(slot, worst_bus) < limit + limit * percent_for_temperature / 100
}

// People set watchdogs by the table, so a condition that's dropped from it does harm.
test "NOTES.md gives the conditions under which its waits are tested" {
  usual = with Slot = SimulatedSlot() { Slot.abilities() }
  condition = each(
    "a slot with {usual.delay_count} delays",
    "a write of one block",
    "at 25 °C",
    "up to {percent_for_temperature}%",
    "the simulator's default eye",
  )

  expect notes.contains(condition)
}

test "a write returns within a 16th of its storing time, plus 200 µs, of being stored" {
  storing_time = each(0s, 500us, 3ms, 41ms, 250ms, 1999ms)
  var slot = SimulatedSlot.holding(Model { ..Model.typical(:third, 7), storing_time })
  var card = mount_in(edit slot)
  started = slot.elapsed()
  write_in(edit slot, edit card, 0, blocks(1))
  expect slot.elapsed() - started < storing_time + storing_time / 16 + 200us
}
