// A run gets through noise and warmth, by trying again and tuning again.
import ../protocol { Generation, Slot }
import ../simulator { Noise }
import ./helpers {
  blocks, card_in, mount_in, read_in, run_in, slot_with, stored_on, write_in, writes_then_read,
}
import ./operations { schedule_burst, spoiled_tuning_operations }
import ./tamper { Tamper }

test "whichever operation noise spoils, each block is stored exactly once and read back" {
  var mounted = slot_with(each(Generation.all))
  noise = each(Noise.all)
  var first_card = mount_in(edit mounted)

  // This leaves a count on the card, which a careless driver would take for the next write's.
  write_in(edit mounted, edit first_card, 0, blocks(2))
  data = blocks(10)
  for at in 0..40 {
    var slot = copy mounted, card = copy first_card, requests = writes_then_read(card)
    slot.schedule(at, :noise(noise))
    run_in(edit slot, edit card, edit requests)
    expect stored_on(card_in(slot), 20, 10) == data and requests[3].data() == data[..]
    expect card_in(slot).stores == 2 + 10
  }
}

test "a burst of noise isn't taken for a swap, or for a worn block" {
  var mounted = slot_with(:third)
  first_card = mount_in(edit mounted)
  (noise, length) = (each(Noise.all), each(4, 15))
  data = blocks(10)
  for start in 0..36 {
    var slot = copy mounted, card = copy first_card, requests = writes_then_read(card)
    schedule_burst(edit slot, noise, start, length)
    run_in(edit slot, edit card, edit requests)
    expect requests[3].data() == data[..] and card_in(slot).stores == 10
  }
}

test "warmth at any point brings one new tuning, to the middle of the window that has moved" {
  var mounted = slot_with(each(Generation.all))
  first_card = mount_in(edit mounted)
  data = blocks(10)
  for at in 0..30 {
    var slot = copy mounted, card = copy first_card, requests = writes_then_read(card)
    slot.schedule(at, :warm_to(81))
    run_in(edit slot, edit card, edit requests)
    expect requests[3].data() == data[..] and card_in(slot).stores == 10

    // 56 degrees move the eye by 28 delays, so that it wraps around.
    expect card.tunings() == 2 and slot.delay == 60
    expect card.window().start == 49 and card.window().width == 23
  }
}

test "a delay that has become marginal is tuned again, and one that's still steady is left alone" {
  (celsius, delay, tunings) = each((i16(45), 32, 1), (i16(51), 45, 2))
  var slot = slot_with(:second)
  var card = mount_in(edit slot)
  slot.apply(:warm_to(celsius))
  expect read_in(edit slot, edit card, 0, 8) == List.filled(8 * 512, u8(0))
  expect slot.delay == delay and card.tunings() == tunings
}

test "each kind of checksum error brings a new tuning, and a silence doesn't" {
  var slot = slot_with(:second)
  var card = mount_in(edit slot)
  var requests = [card.write_request(0, blocks(1)), card.read_request(0, 1)]

  // The operations are stop and serial; write, a block, 6 stops and count; read, a block and stop.
  (at, noise, tunings) = each(
    (1, Noise.damaged_back, 2),
    (2, :damaged_back, 2),  // The reply to :write is garbled.
    (2, :lost_back, 1),
    (3, :damaged_out, 2),   // The block is rejected.
    (3, :damaged_back, 2),  // Its acknowledgment is garbled.
    (3, :lost_out, 1),
    (10, :damaged_back, 2),
    (11, :damaged_back, 2),  // The reply to :read is garbled.
    (11, :lost_back, 1),
    (12, :damaged_back, 2),  // The block that's read is damaged.
    (12, :lost_back, 1),
  )

  slot.schedule(at, :noise(noise))
  run_in(edit slot, edit card, edit requests)
  expect card.tunings() == tunings and requests[1].data() == blocks(1)[..]
}

test "the delay that a failed tuning left isn't used, even if it has come to work" {
  var slot = slot_with(:second)
  var card = mount_in(edit slot)

  // This garbles one reply, and then all twelve sweeps.
  schedule_burst(edit slot, :damaged_back, after: 0, length: 1 + spoiled_tuning_operations)
  expect write_in(edit slot, edit card, 0, blocks(1)) fails :no_window
  expect slot.delay == 63

  // The window now runs from delay 49 around to 7, so no checksum error would give this away.
  slot.apply(:warm_to(81))
  write_in(edit slot, edit card, 0, blocks(1))
  expect slot.delay == 60 and card.tunings() == 2
}

test "a run gives up after 16 garbled replies to one command" {
  var slot = slot_with(:second)
  var card = mount_in(edit slot)
  with Slot = edit slot, Slot = Tamper.always(:stop, :garbled) {
    expect card.read(0, 1) fails :no_answer
  }

  // Each reply brought a tuning, and the last one's comes with the next run.
  expect card.tunings() == 1 + 15
  _ = read_in(edit slot, edit card, 0, 1)
  expect card.tunings() == 1 + 16
}

test "a long write gets through any number of interruptions, as long as it's moving" {
  var slot = slot_with(:third)
  var card = mount_in(edit slot)
  for at in 1..=2000 { slot.schedule(at * 23, :noise(:lost_back)) }
  write_in(edit slot, edit card, 0, blocks(500))
  expect stored_on(card_in(slot), 0, 500) == blocks(500) and card_in(slot).stores == 500
}
