// A write goes on from the card's own count, even if its run failed before it had asked for that.
import ../cardhost { Card, Request }
import ../protocol { Generation, Slot }
import ../simulator { Eye, Model, SimulatedSlot }
import ./helpers {
  blocks, card_in, insertion, mount_in, overheat, read_in, run_in, slot_with, slot_with_eye,
  small_slot, stored_on, three_writes, write_in, writes_then_read,
}
import ./operations { before_nth_block }
import ./tamper { Tamper }

// Only one of a small slot's delays can read this card, so a tuning has few operations to fail at.
fn narrow_eyed(generation: Generation = :second) -> Model {
  Model { ..Model.typical(generation, 7), eye: Eye { width: 1, shut_above: 60 } }
}

test "a run that failed goes on from where it was, once the card can be read again" {
  // This eye is so narrow that at 26 °C it falls between two delays.
  var slot = slot_with_eye(Eye { width: 1 })
  var card = mount_in(edit slot)
  data = blocks(10)
  var requests = writes_then_read(card)
  slot.schedule(each(0..24), :warm_to(26))
  expect run_in(edit slot, edit card, edit requests) fails :no_window
  slot.apply(:warm_to(27))
  run_in(edit slot, edit card, edit requests)
  expect requests[3].data() == data[..] and slot.delay == 33
}

test "a write that failed after 903 of its 1,000 blocks only sends the other 97" {
  var slot = slot_with_eye(Eye { width: 1 })
  var card = mount_in(edit slot)
  var requests = [card.write_request(0, blocks(1000))]
  slot.schedule(before_nth_block(901), :warm_to(26))
  expect run_in(edit slot, edit card, edit requests) fails :no_window
  expect card_in(slot).stores == 903

  slot.apply(:warm_to(27))
  run_in(edit slot, edit card, edit requests)
  expect stored_on(card_in(slot), 0, 1000) == blocks(1000) and card_in(slot).stores == 1000
}

// Returns how many operations it would take to run the requests, if nothing went wrong.
fn operations_to_run(slot: SimulatedSlot, card: Card, requests: [Request]) -> Int {
  var calm = copy slot, same_card = copy card, same_requests = copy requests
  run_in(edit calm, edit same_card, edit same_requests)
  expect card_in(calm).stores == 10
  calm.operations - slot.operations
}

test "wherever a run fails, and the next one too, each block is stored exactly once" {
  var mounted = small_slot(narrow_eyed(each(Generation.all)))
  first_card = mount_in(edit mounted)
  for after in 0..operations_to_run(mounted, first_card, three_writes(first_card)) {
    var failed = copy mounted, failed_card = copy first_card, left = three_writes(first_card)
    overheat(edit failed, edit failed_card, edit left, after)
    for later in 0..operations_to_run(failed, failed_card, left) {
      var slot = copy failed, card = copy failed_card, requests = copy left
      overheat(edit slot, edit card, edit requests, later)
      run_in(edit slot, edit card, edit requests)
      expect stored_on(card_in(slot), 20, 10) == blocks(10) and card_in(slot).stores == 10
    }
  }
}

test "a write goes on from its own count, whatever was run in between" {
  var slot = small_slot(narrow_eyed())
  var card = mount_in(edit slot)
  var first = three_writes(card), second = [card.write_request(22, blocks(8, 1))]
  overheat(edit slot, edit card, edit first, before_nth_block(6))
  expect card_in(slot).stores == 6

  // Each of these leaves another count on the card.
  write_in(edit slot, edit card, 100, blocks(9))
  overheat(edit slot, edit card, edit second, before_nth_block(2))
  expect read_in(edit slot, edit card, 100, 9) == blocks(9)
  write_in(edit slot, edit card, 200, blocks(1))

  run_in(edit slot, edit card, edit first)
  expect stored_on(card_in(slot), 24, 6) == copy blocks(10)[4 * 512..]
  run_in(edit slot, edit card, edit second)
  expect stored_on(card_in(slot), 22, 8) == blocks(8, 1)
  expect card_in(slot).stores == 10 + 9 + 8 + 1
}

test "a write's counted blocks aren't sent again, even if they've been overwritten since" {
  var slot = small_slot(narrow_eyed())
  var card = mount_in(edit slot)
  var failed = [card.write_request(20, blocks(10))]
  overheat(edit slot, edit card, edit failed, before_nth_block(6))
  expect card_in(slot).stores == 6 and failed[0].blocks_done == 0

  write_in(edit slot, edit card, 20, blocks(10, 1))
  run_in(edit slot, edit card, edit failed)
  expect failed[0].is_done()
  expect stored_on(card_in(slot), 20, 6) == copy blocks(10, 1)[..6 * 512]
  expect stored_on(card_in(slot), 26, 4) == copy blocks(10)[6 * 512..]
}

test "requests that shared a transfer can be run again apart, and in any order" {
  var slot = small_slot(narrow_eyed())
  var card = mount_in(edit slot)
  var requests = three_writes(card)
  overheat(edit slot, edit card, edit requests, each(0..20))
  for at in each([2, 1, 0], [1, 0, 2]) { run_in(edit slot, edit card, edit requests[at..at + 1]) }
  expect stored_on(card_in(slot), 20, 10) == blocks(10) and card_in(slot).stores == 10
}

test "a new request for the same blocks gets nothing from a failed write's count" {
  var slot = small_slot(narrow_eyed())
  var card = mount_in(edit slot)
  var abandoned = three_writes(card)
  overheat(edit slot, edit card, edit abandoned, before_nth_block(8))
  write_in(edit slot, edit card, 20, blocks(10, 1))
  expect stored_on(card_in(slot), 20, 10) == blocks(10, 1)
}

test "blocks that the card acknowledged and then lost are sent again by the next run" {
  var slot = small_slot(narrow_eyed())
  var card = mount_in(edit slot)
  var requests = three_writes(card)

  // The seventh block is rejected, which costs the card the two in its buffer.
  slot.schedule(before_nth_block(7), :noise(:damaged_out))
  overheat(edit slot, edit card, edit requests, before_nth_block(7) + 1)
  expect card_in(slot).stores == 4

  run_in(edit slot, edit card, edit requests)
  expect stored_on(card_in(slot), 20, 10) == blocks(10) and card_in(slot).stores == 10
}

test "a write that the card was slow to store isn't sent again" {
  var slot = SimulatedSlot.holding(Model { ..Model.typical(:first, 7), storing_time: 3s })
  var card = mount_in(edit slot)
  var requests = three_writes(card)
  expect run_in(edit slot, edit card, edit requests) fails :too_slow
  run_in(edit slot, edit card, edit requests)
  expect requests.all(request => request.is_done()) and card_in(slot).stores == 10
}

test "nothing counts as written unless the card gives a count that can be right" {
  var slot = slot_with(:second)
  var card = mount_in(edit slot)
  var requests = [card.write_request(5, blocks(2))]
  with Slot = edit slot {
    with Slot = Tamper.always(:count, :answered(3)) {
      expect card.run(edit requests) fails :bad_answer
    }

    with Slot = Tamper.always(:count, :answered(0)) {
      expect card.run(edit requests) fails :stuck_at(5)
    }

    with Slot = Tamper.always(:count, :garbled) { expect card.run(edit requests) fails :no_answer }
  }

  expect requests[0].blocks_done == 0
}

test "a card can't count a block that it rejected" {
  var slot = slot_with(:second)
  var card = mount_in(edit slot)
  var tamper = Tamper.at_first(:count, [:answered(1)])
  slot.schedule(before_nth_block(1), :noise(:damaged_out))
  with Slot = edit slot, Slot = edit tamper { expect card.write(0, blocks(1)) fails :bad_answer }
  expect card_in(slot).stores == 0
}

test "a late count that can't be right marks nothing as done, and the next run starts over" {
  var slot = small_slot(narrow_eyed())
  var card = mount_in(edit slot)
  var requests = three_writes(card)
  overheat(edit slot, edit card, edit requests, before_nth_block(6))
  with Slot = edit slot, Slot = Tamper.always(:count, :answered(7)) {
    expect card.run(edit requests) fails :bad_answer
  }

  expect requests.all(request => request.blocks_done == 0)
  run_in(edit slot, edit card, edit requests)
  expect stored_on(card_in(slot), 20, 10) == blocks(10) and card_in(slot).stores == 6 + 10
}

test "a replacement isn't asked for the count that the last card owed" {
  var slot = small_slot(narrow_eyed())
  var card = mount_in(edit slot)
  var requests = three_writes(card)
  overheat(edit slot, edit card, edit requests, before_nth_block(6))
  slot.apply(insertion(:second, 7))
  expect run_in(edit slot, edit card, edit requests) fails :card_changed
  expect requests.all(request => request.blocks_done == 0)
}
