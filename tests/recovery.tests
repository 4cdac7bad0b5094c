import ../cardhost { Card, Request }
import ../protocol { Command, Generation, Slot }
import ../simulator { Eye, Model, Noise, SimulatedSlot }
import ./helpers {
  blocks, card_in, mount_in, read_in, run_in, slot_with, slot_with_eye, slot_with_worn, stored_on,
  write_in,
}
import ./operations { schedule_burst, spoiled_tuning_operations }
import ./recorder { Recorder }
import ./tamper { Tamper }

// Three adjacent writes of 10 blocks in all, and then a read of them.
fn writes_then_read(card: Card, data: [u8]) -> List<Request> {
  [
    card.write_request(20, copy data[..3 * 512]),
    card.write_request(23, copy data[3 * 512..4 * 512]),
    card.write_request(24, copy data[4 * 512..]),
    card.read_request(20, 10),
  ]
}

test "whichever operation noise spoils, each block is stored exactly once and read back" {
  var mounted = slot_with(each(Generation.all))
  noise = each(Noise.all)
  var first_card = mount_in(edit mounted)

  // This leaves a count on the card, which a careless driver would take for the next write's.
  write_in(edit mounted, edit first_card, 0, blocks(2))
  data = blocks(10)
  for at in 0..40 {
    var slot = copy mounted, card = copy first_card, requests = writes_then_read(card, data)
    slot.schedule(at, :noise(noise))
    run_in(edit slot, edit card, edit requests)
    expect stored_on(card_in(slot), 20, 10) == data and requests[3].data() == data[..]
    expect card_in(slot).stores == 2 + 10
  }
}

test "a burst of noise isn't taken for a swap, or for a worn block" {
  var mounted = slot_with(:third)
  first_card = mount_in(edit mounted)
  (noise, length) = (each(Noise.all), each(4, 15))
  data = blocks(10)
  for start in 0..36 {
    var slot = copy mounted, card = copy first_card, requests = writes_then_read(card, data)
    schedule_burst(edit slot, noise, start, length)
    run_in(edit slot, edit card, edit requests)
    expect requests[3].data() == data[..] and card_in(slot).stores == 10
  }
}

test "warmth at any point brings one new tuning, to the middle of the window that has moved" {
  var mounted = slot_with(each(Generation.all))
  first_card = mount_in(edit mounted)
  data = blocks(10)
  for at in 0..30 {
    var slot = copy mounted, card = copy first_card, requests = writes_then_read(card, data)
    slot.schedule(at, :warm_to(81))
    run_in(edit slot, edit card, edit requests)
    expect requests[3].data() == data[..] and card_in(slot).stores == 10

    // 56 degrees move the eye by 28 delays, so that it wraps around.
    expect card.tunings() == 2 and slot.delay == 60
    expect card.window().start == 49 and card.window().width == 23
  }
}

test "a delay that has become marginal is tuned again, and one that's still steady is left alone" {
  (celsius, delay, tunings) = each((i16(45), 32, 1), (i16(51), 45, 2))
  var slot = slot_with(:second)
  var card = mount_in(edit slot)
  slot.apply(:warm_to(celsius))
  expect read_in(edit slot, edit card, 0, 8) == List.filled(8 * 512, u8(0))
  expect slot.delay == delay and card.tunings() == tunings
}

test "each kind of checksum error brings a new tuning, and a silence doesn't" {
  var slot = slot_with(:second)
  var card = mount_in(edit slot)
  var requests = [card.write_request(0, blocks(1)), card.read_request(0, 1)]

  // The operations are stop and serial; write, a block, 6 stops and count; read, a block and stop.
  (at, noise, tunings) = each(
    (1, Noise.damaged_back, 2),
    (2, :damaged_back, 2),  // The reply to :write is garbled.
    (2, :lost_back, 1),
    (3, :damaged_out, 2),   // The block is rejected.
    (3, :damaged_back, 2),  // Its acknowledgment is garbled.
    (3, :lost_out, 1),
    (10, :damaged_back, 2),
    (11, :damaged_back, 2),  // The reply to :read is garbled.
    (11, :lost_back, 1),
    (12, :damaged_back, 2),  // The block that's read is damaged.
    (12, :lost_back, 1),
  )

  slot.schedule(at, :noise(noise))
  run_in(edit slot, edit card, edit requests)
  expect card.tunings() == tunings and requests[1].data() == blocks(1)[..]
}

test "the delay that a failed tuning left isn't used, even if it has come to work" {
  var slot = slot_with(:second)
  var card = mount_in(edit slot)

  // This garbles one reply, and then all twelve sweeps.
  schedule_burst(edit slot, :damaged_back, after: 0, length: 1 + spoiled_tuning_operations)
  expect write_in(edit slot, edit card, 0, blocks(1)) fails :no_window
  expect slot.delay == 63

  // The window now runs from delay 49 around to 7, so no checksum error would give this away.
  slot.apply(:warm_to(81))
  write_in(edit slot, edit card, 0, blocks(1))
  expect slot.delay == 60 and card.tunings() == 2
}

test "a run gives up after 16 transfers in a row that move nothing" {
  var slot = slot_with_worn(26)
  var card = mount_in(edit slot)
  (command, request) = each(
    (Command.write, card.write_request(24, blocks(4))),
    (Command.read, card.read_request(24, 4)),
  )

  var requests = [request, card.write_request(0, blocks(1))], recorder = Recorder(slot)
  with Slot = edit slot, Slot = edit recorder { expect card.run(edit requests) fails :stuck_at(26) }
  expect recorder.starts() == [(command, 24)] + List.filled(16, (command, 26))
}

test "a run gives up after 16 garbled replies to one command" {
  var slot = slot_with(:second)
  var card = mount_in(edit slot)
  with Slot = edit slot, Slot = Tamper.always(:stop, :garbled) {
    expect card.read(0, 1) fails :no_answer
  }

  // Each reply brought a tuning, and the last one's comes with the next run.
  expect card.tunings() == 1 + 15
  _ = read_in(edit slot, edit card, 0, 1)
  expect card.tunings() == 1 + 16
}

test "a long write gets through any number of interruptions, as long as it's moving" {
  var slot = slot_with(:third)
  var card = mount_in(edit slot)
  for at in 1..=2000 { slot.schedule(at * 23, :noise(:lost_back)) }
  write_in(edit slot, edit card, 0, blocks(500))
  expect stored_on(card_in(slot), 0, 500) == blocks(500) and card_in(slot).stores == 500
}

test "a worn block is named, and all that comes before it is done" {
  var slot = slot_with_worn(26)
  var card = mount_in(edit slot)
  data = blocks(10)
  var requests = writes_then_read(card, data)
  expect run_in(edit slot, edit card, edit requests) fails :stuck_at(26)
  expect requests.map(request => request.blocks_done) == [3, 1, 2, 0]
  expect run_in(edit slot, edit card, edit requests[3..]) fails :stuck_at(26)
  expect requests[3].data() == data[..6 * 512]
  expect requests.remove(3).into_data() == copy data[..6 * 512]
}

test "a run that failed goes on from where it was, once the card can be read again" {
  // This eye is so narrow that at 26 °C it falls between two delays.
  var slot = slot_with_eye(Eye { width: 1 })
  var card = mount_in(edit slot)
  data = blocks(10)
  var requests = writes_then_read(card, data)
  slot.schedule(each(0..24), :warm_to(26))
  expect run_in(edit slot, edit card, edit requests) fails :no_window
  slot.apply(:warm_to(27))
  run_in(edit slot, edit card, edit requests)
  expect requests[3].data() == data[..] and slot.delay == 33
}

test "a card has two seconds to store a write" {
  storing_time = each(2s, 3s)
  var slot = SimulatedSlot.holding(Model { ..Model.typical(:first, 7), storing_time })
  var card = mount_in(edit slot)
  if storing_time == 2s {
    expect write_in(edit slot, edit card, 0, blocks(1)) succeeds
  } else {
    expect write_in(edit slot, edit card, 0, blocks(1)) fails :too_slow
    expect read_in(edit slot, edit card, 0, 1) == blocks(1)
  }
}

test "nothing counts as written unless the card gives a count that can be right" {
  var slot = slot_with(:second)
  var card = mount_in(edit slot)
  var requests = [card.write_request(5, blocks(2))]
  with Slot = edit slot {
    with Slot = Tamper.always(:count, :answered(3)) {
      expect card.run(edit requests) fails :bad_answer
    }

    with Slot = Tamper.always(:count, :answered(0)) {
      expect card.run(edit requests) fails :stuck_at(5)
    }

    with Slot = Tamper.always(:count, :garbled) { expect card.run(edit requests) fails :no_answer }
  }

  expect requests[0].blocks_done == 0
}
