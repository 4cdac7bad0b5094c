// Tries each limit in NOTES.md on both sides.
import ../cardhost { Problem }
import ../protocol { Command, Slot }
import ../simulator { Eye, Model, SimulatedSlot }
import ./helpers { blocks, card_in, mount_in, slot_with, write_in }
import ./operations { before_nth_block }
import ./recorder { Recorder }
import ./tamper { Replies, Tamper, silences }

test "a mounted card counts as swapped after 16 silences in a row, with a pause after each" {
  (replies, is_swap) = each(
    (silences(15), false),
    (silences(16), true),
    (silences(15) + [some(Slot.command.garbled)] + silences(15), false),
  )

  var slot = slot_with(:second), tamper = Tamper.at_first(:serial, replies)
  var card = mount_in(edit slot), recorder = Recorder(slot)
  with Slot = edit slot, Slot = edit tamper, Slot = edit recorder {
    if is_swap {
      expect card.read(0, 1) fails :card_changed
    } else {
      expect card.read(0, 1) succeeds
    }
  }

  expect recorder.paused == 100us * replies.count(reply => reply == :silent)
}

test "a mount pauses after each silence too" {
  model = Model { ..Model.typical(:third, 7), start_up_time: 0s }
  var slot = SimulatedSlot.holding(model)
  var tamper = Tamper.at_first(each(Command.wake, :probe_third), silences(15))
  var recorder = Recorder(slot)
  card = with Slot = edit slot, Slot = edit tamper, Slot = edit recorder { cardhost.mount() }
  expect card.identity.generation == :third and recorder.paused == 1500us
}

test "a mount has 3 tries to get a serial number that's still the same after the tuning" {
  wrong_tries = each(0..=3)
  one_try: Replies = [none, :answered(8)]
  var slot = slot_with(:second)
  var tamper = Tamper.at_first(:serial, List.filled(wrong_tries, one_try).flatten())

  with Slot = edit slot, Slot = edit tamper {
    if wrong_tries < 3 {
      expect cardhost.mount().identity.serial == 7
    } else {
      expect cardhost.mount() fails :bad_answer
    }

    expect Slot.session().number == min(wrong_tries + 1, 3)
  }
}

test "a mount doesn't start over for a card that can't work" {
  typical = Model.typical(:second, 7)
  (model, problem) = each(
    (Model { ..typical, start_up_time: 2s }, Problem.too_slow),
    (Model { ..typical, eye: Eye { width: 0 } }, Problem.no_window),
    (Model { ..typical, voltages: [] }, Problem.no_common_voltage),
  )

  var slot = SimulatedSlot.holding(model)
  with Slot = edit slot {
    expect cardhost.mount() fails problem
    expect Slot.session().number == 1
  }
}

test "the driver pauses for 1 second in all before a card is too slow to start up" {
  var slot = SimulatedSlot.holding(Model { ..Model.typical(:third, 7), start_up_time: 1h })
  var recorder = Recorder(slot)
  with Slot = edit slot, Slot = edit recorder { expect cardhost.mount() fails :too_slow }
  expect recorder.paused == 1s
}

test "it pauses for 2 seconds before a card is too slow to store a write" {
  var slot = SimulatedSlot.holding(Model { ..Model.typical(:third, 7), storing_time: 1h })
  var card = mount_in(edit slot), recorder = Recorder(slot)
  with Slot = edit slot, Slot = edit recorder { expect card.write(0, blocks(1)) fails :too_slow }
  expect recorder.paused == 2s
}

test "a transfer that moves a block starts the count of 16 setbacks again" {
  // Each of the first 15 counts is 0, the next is 1, and so on.
  one_block = List.filled(15, some(Slot.command.answered(0))) + [some(Slot.command.answered(1))]
  var slot = slot_with(:second)
  var card = mount_in(edit slot)
  var tamper = Tamper.at_first(:count, one_block + one_block)
  with Slot = edit slot, Slot = edit tamper { expect card.write(0, blocks(2)) succeeds }
  expect tamper.has_run_out()
}

test "a card can't count a block that it rejected" {
  var slot = slot_with(:second)
  var card = mount_in(edit slot)
  var tamper = Tamper.at_first(:count, [:answered(1)])
  slot.schedule(before_nth_block(1), :noise(:damaged_out))
  with Slot = edit slot, Slot = edit tamper { expect card.write(0, blocks(1)) fails :bad_answer }
  expect card_in(slot).stores == 0
}

test "a simulated card can take forever to start up, or to store a write" {
  endless = Duration.from_seconds(Int.max_value())
  typical = Model.typical(:second, 7)
  var slot = SimulatedSlot.holding(Model { ..typical, start_up_time: endless })
  expect mount_in(edit slot) fails :too_slow

  slot = SimulatedSlot.holding(Model { ..typical, storing_time: endless })
  var card = mount_in(edit slot)
  expect write_in(edit slot, edit card, 0, blocks(1)) fails :too_slow
}
