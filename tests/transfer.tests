// On a quiet bus, requests reach the right blocks, in order, and adjacent ones are joined.
import ../cardhost { Request }
import ../protocol { Generation }
import ../simulator { Model, SimulatedSlot }
import ./helpers { blocks, card_in, mount_in, read_in, run_in, slot_with, stored_on, write_in }
import ./recorder { record_run }

test "a block number reaches the same block on every generation, up to the largest card" {
  generation = each(Generation.all)
  reach = generation.addressing.reach
  var slot = SimulatedSlot.holding(Model { ..Model.typical(generation, 7), block_count: reach })
  var card = mount_in(edit slot)

  // Each of these writes crosses a power of two, and the last is back on the first page.
  starts =
    List.filled_by(38, bit => (4 << bit) - 2).filter(start => start + 3 < reach) + [reach - 3, 10]
  for start in starts { write_in(edit slot, edit card, start, blocks(3, start)) }
  for start in starts {
    expect stored_on(card_in(slot), start, 3) == blocks(3, start)
    expect read_in(edit slot, edit card, start, 3) == blocks(3, start)
  }

  expect card_in(slot).stores == 3 * starts.size
}

test "a request has to be whole blocks that are on the card" {
  var slot = slot_with(:first)
  card = mount_in(edit slot)
  end = card.identity.block_count
  expect card.read_request(end - 1, 1) succeeds
  expect card.read_request(end, 0).is_done()
  expect card.read_request(end - 1, 2) fails :out_of_range
  expect card.write_request(end - 1, blocks(2)) fails :out_of_range
  expect card.write_request(0, List.filled(each(1, 511, 513), u8(0))) fails :partial_block

  outside = each(-1, end + 1, Int.min_value(), Int.max_value())
  expect card.read_request(outside, 0) fails :out_of_range
  expect card.read_request(1, outside) fails :out_of_range
}

test "neighbors that are adjacent and go the same way share a transfer" {
  var slot = slot_with(:second)
  var card = mount_in(edit slot)
  data = blocks(6)
  var requests: List<Request> = [
    card.write_request(10, copy data[..1024]),
    card.write_request(12, copy data[1024..1536]),
    card.read_request(99, 0),
    card.write_request(13, copy data[1536..]),
    card.read_request(16, 1),
    card.write_request(17, blocks(1)),
    card.write_request(19, blocks(1)),
    card.write_request(18, blocks(1)),
    card.read_request(10, 5),
    card.read_request(15, 1),
  ]

  recorded = record_run(edit slot, edit card, edit requests)
  expect recorded.starts()
    == [(:write, 10), (:read, 16), (:write, 17), (:write, 19), (:write, 18), (:read, 10)]
  expect requests.all(request => request.is_done())
  expect concat([requests[8].data(), requests[9].data()]) == data
}

test "a read sees the writes before it, and not those after it" {
  var slot = slot_with(:third)
  var card = mount_in(edit slot)
  var requests = [
    card.write_request(4, blocks(1, 1)),
    card.read_request(4, 1),
    card.write_request(4, blocks(1, 2)),
  ]
  expect requests[1].data().is_empty()
  run_in(edit slot, edit card, edit requests)
  expect requests[1].data() == blocks(1, 1)[..]
  expect stored_on(card_in(slot), 4, 1) == blocks(1, 2)
}
