// A read that's run again sees whatever has been written since it failed.
import ../cardhost { Card, Request }
import ../simulator { Eye, SimulatedSlot }
import ./helpers { blocks, blocks_of, mount_in, overheat, run_in, slot_with_eye, write_in }
import ./operations { before_nth_block, lose_17_operations }
import ./recorder { record_run }

// Eight blocks hold 1s, and a read of them has failed after four.
fn half_read(first_block: Int = 0) -> (SimulatedSlot, Card, Request) {
  var slot = slot_with_eye(Eye { shut_above: 60 })
  var card = mount_in(edit slot)
  write_in(edit slot, edit card, first_block, blocks_of([1; 8]))
  var requests = [card.read_request(first_block, 8)]
  overheat(edit slot, edit card, edit requests, before_nth_block(5))
  expect requests[0].blocks_done == 4
  (slot, card, requests[0])
}

test "a failed read starts again after a write over its blocks, in the same run or an earlier one" {
  (first_block, written, expected) = each(
    (0, blocks_of([2; 8]), blocks_of([2; 8])),
    (2, blocks_of([2]), blocks_of([1, 1, 2, 1, 1, 1, 1, 1])),
  )

  var (slot, card, failed) = half_read()
  var requests = [card.write_request(first_block, written), failed]
  cut = each(0, 1)
  if cut > 0 { run_in(edit slot, edit card, edit requests[..cut]) }
  run_in(edit slot, edit card, edit requests[cut..])
  expect requests[1].is_done() and requests[1].data() == expected[..]
}

test "it starts again even if another read ends just where it had got to, and so does its copy" {
  var (slot, card, failed) = half_read()
  var copies = [failed]
  var requests = [card.write_request(0, blocks_of([2; 8])), card.read_request(0, 4), failed]
  run_in(edit slot, edit card, edit requests)
  expect requests[1].data() == blocks_of([2; 4])[..] and requests[2].data() == blocks_of([2; 8])[..]

  run_in(edit slot, edit card, edit copies)
  expect copies[0].data() == blocks_of([2; 8])[..]
}

test "a read that starts again shares a transfer with its neighbors" {
  var (slot, card, failed) = half_read(first_block: 2)
  write_in(edit slot, edit card, 2, blocks_of([2; 8]))
  var requests = [card.read_request(0, 2), failed, card.read_request(10, 2)]
  recorded = record_run(edit slot, edit card, edit requests)
  expect recorded.starts() == [(:read, 0)] and requests[1].data() == blocks_of([2; 8])[..]
}

test "a write that failed restarts a read too" {
  var (slot, card, failed) = half_read()
  var requests = [card.write_request(0, blocks_of([2; 8])), failed]
  run_in(edit slot, edit card, edit requests[..0])  // This makes the tuning that's due.
  lose_17_operations(edit slot, before_nth_block(5))
  expect run_in(edit slot, edit card, edit requests[..1]) fails :card_changed

  run_in(edit slot, edit card, edit requests[1..])
  expect requests[1].data() == blocks_of([2, 2, 2, 2, 1, 1, 1, 1])[..]
}

test "a read that starts again and fails sooner has only its new blocks, and goes on from those" {
  var (slot, card, failed) = half_read()
  var requests = [failed]
  write_in(edit slot, edit card, 0, blocks_of([2; 8]))
  overheat(edit slot, edit card, edit requests, before_nth_block(3))
  expect requests[0].blocks_done == 2 and requests[0].data() == blocks_of([2, 2])[..]

  recorded = record_run(edit slot, edit card, edit requests)
  expect recorded.starts() == [(:read, 2)] and requests[0].data() == blocks_of([2; 8])[..]
}

test "a read keeps its blocks if the run fails before it gets there" {
  var (slot, card, failed) = half_read()
  var requests = [card.write_request(0, blocks_of([2; 4])), failed]
  run_in(edit slot, edit card, edit requests[..0])  // This makes the tuning that's due.

  // All of the write has been sent, but it hasn't been counted.
  overheat(edit slot, edit card, edit requests, before_nth_block(5))
  expect requests.map(request => request.blocks_done) == [0, 4]
}

test "with nothing written a read goes on from where it was, and once it's done it keeps its data" {
  var (slot, card, failed) = half_read()
  var requests = [card.write_request(0, blocks_of([2; 8])), failed]
  recorded = record_run(edit slot, edit card, edit requests[1..])
  expect recorded.starts() == [(:read, 4)] and requests[1].data() == blocks_of([1; 8])[..]

  run_in(edit slot, edit card, edit requests)
  expect requests[1].is_done() and requests[1].data() == blocks_of([1; 8])[..]
}

test "a write to other blocks restarts a read, and a write of no blocks doesn't" {
  (count, first_block) = each((1, 0), (0, 4))
  var (slot, card, failed) = half_read()
  var requests = [failed]
  write_in(edit slot, edit card, 100, blocks(count))
  recorded = record_run(edit slot, edit card, edit requests)
  expect recorded.starts() == [(:read, first_block)] and requests[0].data() == blocks_of([1; 8])[..]
}
