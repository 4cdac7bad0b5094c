// A mount gives the card that ends up in the slot, or says what is wrong with it.
import ../cardhost { Identity, Problem, Window }
import ../protocol { Abilities, Command, Generation, Link, Slot }
import ../simulation/eye
import ../simulator { Eye, Model, Noise, SimulatedSlot }
import ./helpers { blocks, card_in, custom_slot, insertion, mount_in, slot_with, write_in }
import ./operations { schedule_burst }
import ./recorder { Recorder }
import ./tamper { Replies, Tamper, silences }

fn operations_to_mount(generation: Generation) -> Int {
  var slot = slot_with(generation)
  _ = mount_in(edit slot)
  slot.operations
}

test "a mounted card is identified and tuned" {
  var slot = slot_with(:second)
  card = mount_in(edit slot)
  expect card.identity == Identity { generation: :second, serial: 7, block_count: 1 << 26 }
  expect card.window() == Window { start: 21, width: 23, middle: 32 } and slot.delay == 32
  expect card.tunings() == 1
}

test "an empty slot can't be mounted" {
  var slot = SimulatedSlot()
  expect mount_in(edit slot) fails :no_card
}

test "noise at any point of a mount changes neither the identity nor the link" {
  generation = each(Generation.all)
  noise = each(Noise.all)
  var quiet = slot_with(generation)
  expected = mount_in(edit quiet)
  for at in 0..quiet.operations {
    var slot = slot_with(generation)
    slot.schedule(at, :noise(noise))
    card = mount_in(edit slot)
    expect card.identity == expected.identity and card.link == expected.link
    expect 21 <= slot.delay <= 43
  }
}

test "a swap at any point of a mount gives the new card, with nothing of the old one's" {
  (before, after) = (each(Generation.all), each(Generation.all))
  var alone = SimulatedSlot()
  alone.apply(insertion(after, 8))
  expected = mount_in(edit alone)
  for at in 0..operations_to_mount(before) {
    var slot = slot_with(before)
    slot.schedule(at, insertion(after, 8))
    card = mount_in(edit slot)
    expect card.identity == expected.identity and card.link == expected.link
    expect card.window() == expected.window()
  }
}

test "a card that's taken out at any point of a mount is reported missing" {
  for at in 0..operations_to_mount(:third) {
    var slot = slot_with(:third)
    slot.schedule(at, :remove)
    expect mount_in(edit slot) fails :no_card
  }
}

test "a card that never answers is given up on" {
  var slot = slot_with(:first)
  schedule_burst(edit slot, :lost_out, after: 0, length: 100)
  expect mount_in(edit slot) fails :no_answer
  expect slot.operations == 3 * 16
}

test "48 lost replies in a row can fail the mount of a good card, and the next mount works" {
  var slot = slot_with(:second)
  schedule_burst(edit slot, :lost_back, after: 0, length: 48)
  expect mount_in(edit slot) fails :no_answer
  expect mount_in(edit slot) succeeds
}

test "a card that answers nonsense isn't mounted" {
  var slot = slot_with(:third)
  command = each(Command.start_up, Command.size_high, Command.configure)
  with Slot = edit slot, Slot = Tamper.always(command, :answered(0xffff_ffff)) {
    expect cardhost.mount() fails :bad_answer
  }
}

test "a mount pauses after each silence too" {
  model = Model { ..Model.typical(:third, 7), start_up_time: 0s }
  var slot = SimulatedSlot.holding(model)
  var tamper = Tamper.at_first(each(Command.wake, :probe_third), silences(15))
  var recorder = Recorder(slot)
  card = with Slot = edit slot, Slot = edit tamper, Slot = edit recorder { cardhost.mount() }
  expect card.identity.generation == :third and recorder.paused == 1500us
}

test "a mount has 3 tries to get a serial number that's still the same after the tuning" {
  wrong_tries = each(0..=3)
  one_try: Replies = [none, :answered(8)]
  var slot = slot_with(:second)
  var tamper = Tamper.at_first(:serial, List.filled(wrong_tries, one_try).flatten())

  with Slot = edit slot, Slot = edit tamper {
    if wrong_tries < 3 {
      expect cardhost.mount().identity.serial == 7
    } else {
      expect cardhost.mount() fails :bad_answer
    }

    expect Slot.session().number == min(wrong_tries + 1, 3)
  }
}

test "a mount doesn't start over for a card that can't work" {
  typical = Model.typical(:second, 7)
  (model, problem) = each(
    (Model { ..typical, start_up_time: 2s }, Problem.too_slow),
    (Model { ..typical, eye: Eye { width: 0 } }, Problem.no_window),
    (Model { ..typical, voltages: [] }, Problem.no_common_voltage),
  )

  var slot = SimulatedSlot.holding(model)
  with Slot = edit slot {
    expect cardhost.mount() fails problem
    expect Slot.session().number == 1
  }
}

test "a mount that finds no common voltage leaves the slot as it was for waking the card" {
  abilities = Abilities { voltages: [:v1_8], widths: [:four], delay_count: 64 }
  var slot = custom_slot(abilities, Model.typical(:first, 7))
  expect mount_in(edit slot) fails :no_common_voltage
  expect slot.link == Link { voltage: :v3_3, width: :one, kilohertz: 400 }
}

type SmallSlot = Abilities where it.delay_count <= 100

// What should stop this card from being mounted in this slot and written to, if anything.
fn obstacle(model: Model, slot: Abilities) -> Problem? {
  if model.start_up_time > 1s { return :too_slow }
  if not 1 <= model.block_count <= model.generation.addressing.reach { return :bad_answer }
  if not model.voltages.any(voltage => slot.voltages.has(voltage)) { return :no_common_voltage }
  if not model.widths.any(width => slot.widths.has(width)) { return :no_common_width }

  phases = List.filled_by(slot.delay_count, delay => delay * 256 / slot.delay_count)
  top = min(model.generation.kilohertz, slot.fastest_kilohertz else Int.max_value())
  eyes =
    [top, top / 2, top / 4, top / 8].map(clock => eye.shown_at(clock, model.eye, model.slow_eyes))
  if eyes.all(shown => phases.all(phase => eye.signal_at(shown, phase, 25) != :steady)) {
    return :no_window
  }

  if model.storing_time > 2s { :too_slow } else { none }
}

fn write_last_block(edit slot: SimulatedSlot) {
  var card = mount_in(edit slot)
  write_in(edit slot, edit card, card.identity.block_count - 1, blocks(1))
}

test "any card works in any slot, or fails with what's wrong with it" (
  model: Model,
  abilities: SmallSlot,
) {
  // The bus's own time gives a card a little longer than the limits.
  if 1s < model.start_up_time < 1100ms or 2s < model.storing_time < 2100ms { return }

  var slot = custom_slot(abilities, model)
  if obstacle(model, abilities) is some(problem) {
    expect write_last_block(edit slot) fails problem
  } else {
    write_last_block(edit slot)
    expect card_in(slot).block(model.block_count - 1) == blocks(1)
  }
}
