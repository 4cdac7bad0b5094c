import ../cardhost { Identity, Window }
import ../protocol { Command, Generation, Slot }
import ../simulator { Noise, SimulatedSlot }
import ./helpers { Tamper, insertion, mount_in, slot_with }

fn operations_to_mount(generation: Generation) -> Int {
  var slot = slot_with(generation)
  _ = mount_in(edit slot)
  slot.operations
}

test "a mounted card is identified and tuned" {
  var slot = slot_with(:second)
  card = mount_in(edit slot)
  expect card.identity == Identity { generation: :second, serial: 7, block_count: 1 << 26 }
  expect card.window() == Window { start: 21, width: 23, middle: 32 } and slot.delay == 32
  expect card.tunings() == 1
}

test "an empty slot can't be mounted" {
  var slot = SimulatedSlot()
  expect mount_in(edit slot) fails :no_card
}

test "noise at any point of a mount changes neither the identity nor the link" {
  generation = each(Generation.all)
  noise = each(Noise.all)
  var quiet = slot_with(generation)
  expected = mount_in(edit quiet)
  for at in 0..quiet.operations {
    var slot = slot_with(generation)
    slot.schedule(at, :noise(noise))
    card = mount_in(edit slot)
    expect card.identity == expected.identity and card.link == expected.link
    expect 21 <= slot.delay <= 43
  }
}

test "a swap at any point of a mount gives the new card, with nothing of the old one's" {
  (before, after) = (each(Generation.all), each(Generation.all))
  var alone = SimulatedSlot()
  alone.apply(insertion(after, 8))
  expected = mount_in(edit alone)
  for at in 0..operations_to_mount(before) {
    var slot = slot_with(before)
    slot.schedule(at, insertion(after, 8))
    card = mount_in(edit slot)
    expect card.identity == expected.identity and card.link == expected.link
    expect card.window() == expected.window()
  }
}

test "a card that's taken out at any point of a mount is reported missing" {
  for at in 0..operations_to_mount(:third) {
    var slot = slot_with(:third)
    slot.schedule(at, :remove)
    expect mount_in(edit slot) fails :no_card
  }
}

test "a card that never answers is given up on" {
  var slot = slot_with(:first)
  for at in 0..100 { slot.schedule(at, :noise(:lost_out)) }
  expect mount_in(edit slot) fails :no_answer
  expect slot.operations == 3 * 16
}

test "a card that answers nonsense isn't mounted" {
  var slot = slot_with(:third)
  command_to_change = each(Command.start_up, Command.size_high, Command.configure)
  with Slot = edit slot, Slot = (Tamper { command_to_change, reply: :answered(0xffff_ffff) }) {
    expect cardhost.mount() fails :bad_answer
  }
}
