// Below the top clock, the driver tunes again before it moves an 8,193rd block.
import ../cardhost { Card }
import ../simulator { Model, Noise, SimulatedSlot }
import ./helpers {
  blocks, card_in, heat_shy, limited_slot, mount_in, read_in, run_in, stored_on, write_in,
}
import ./operations {
  before_nth_block, schedule_burst, spoiled_tuning_operations, write_ending_operations,
}
import ./recorder { record_run }

fn mounted_hot() -> (SimulatedSlot, Card) {
  var slot = SimulatedSlot.holding(heat_shy())
  slot.apply(:warm_to(70))
  card = mount_in(edit slot)
  expect card.link.kilohertz == 50_000 and slot.delay == 38
  (slot, card)
}

test "a card that has cooled speeds up after 8,192 blocks, in the middle of a request" {
  var (slot, card) = mounted_hot()
  slot.apply(:warm_to(60))
  var requests = [card.write_request(0, blocks(10_000))]
  recorded = record_run(edit slot, edit card, edit requests)
  expect recorded.clocks_and_blocks() == [(50_000, 8192), (100_000, 1808)]
  expect card.link.kilohertz == 100_000 and slot.delay == 49 and card.tunings() == 2
  expect stored_on(card_in(slot), 0, 10_000) == blocks(10_000) and card_in(slot).stores == 10_000
}

test "reads and writes count together, across runs, and the tuning waits until a block is due" {
  var (slot, card) = mounted_hot()
  write_in(edit slot, edit card, 0, blocks(8000))
  _ = read_in(edit slot, edit card, 0, 192)
  _ = read_in(edit slot, edit card, 0, 0)
  expect card.tunings() == 1

  expect read_in(edit slot, edit card, 0, 1) == blocks(1)
  expect card.tunings() == 2 and card.link.kilohertz == 50_000
}

test "at the top clock a transfer has no limit, even if that's below the card's full clock" {
  var slot = limited_slot(48_000, Model.typical(:second, 7))
  var card = mount_in(edit slot)
  var requests = [card.write_request(0, blocks(20_000))]
  expect record_run(edit slot, edit card, edit requests).clocks_and_blocks() == [(48_000, 20_000)]
  expect card.tunings() == 1
}

test "joined requests are cut after 8,192 blocks, inside one or between two" {
  var (slot, card) = mounted_hot()
  (data, first) = (blocks(8200), each(8191, 8192, 8193))
  var requests = [
    card.write_request(0, copy data[..first * 512]),
    card.write_request(first, copy data[first * 512..]),
    card.read_request(0, first - 8),
    card.read_request(first - 8, 8208 - first),
  ]

  recorded = record_run(edit slot, edit card, edit requests)
  expect recorded.transfers.map(transfer => transfer.blocks) == [8192, 8, 8184, 16]
  expect concat([requests[2].data(), requests[3].data()]) == data and card_in(slot).stores == 8200
}

test "a request that starts just where another was cut doesn't get ahead of it" {
  var (slot, card) = mounted_hot()
  var requests = [card.write_request(0, blocks(8193)), card.write_request(8192, blocks(1, 1))]
  run_in(edit slot, edit card, edit requests)
  expect stored_on(card_in(slot), 8192, 1) == blocks(1, 1)
}

test "a block that's repeated counts twice, and a checksum error's tuning starts the count again" {
  (is_write, noise, lengths) = each(
    (true, Noise.lost_out, [100, 8092, 209]),
    (false, Noise.lost_back, [100, 8092, 209]),
    (true, Noise.damaged_out, [100, 8192, 112]),  // The card also loses the three in its buffer.
    (false, Noise.damaged_back, [100, 8192, 109]),
  )

  var (slot, card) = mounted_hot()
  var requests = [
    if is_write { card.write_request(0, blocks(8400)) } else { card.read_request(0, 8400) },
  ]
  slot.schedule(before_nth_block(100), :noise(noise))
  recorded = record_run(edit slot, edit card, edit requests)
  expect recorded.transfers.map(transfer => transfer.blocks) == lengths.list()
}

test "a write has its count before that tuning, and goes on from there if the tuning fails" {
  var (slot, card) = mounted_hot()
  var requests = [card.write_request(0, blocks(8200))]

  before_tuning = before_nth_block(8193) + write_ending_operations
  schedule_burst(edit slot, :damaged_back, before_tuning, spoiled_tuning_operations)
  expect run_in(edit slot, edit card, edit requests) fails :no_window
  expect requests[0].blocks_done == 8192 and card.tunings() == 1

  expect record_run(edit slot, edit card, edit requests).clocks_and_blocks() == [(50_000, 8)]
  expect stored_on(card_in(slot), 0, 8200) == blocks(8200) and card_in(slot).stores == 8200
  expect card.tunings() == 2
}
