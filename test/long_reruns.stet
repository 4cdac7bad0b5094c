// Goes back over 200,000 blocks: a write's that the card lost, and a read's that were written over.
import cardhost { block_size }
import ../protocol { Slot }
import ../simulator { Model, SimulatedSlot }

const count = 200_000

// A run begins with stop, serial, and then write or read.
const before_last_block = 3 + count - 1

fn main() {
  lose_a_whole_write()
  restart_a_read()
}

fn lose_a_whole_write() {
  var slot = SimulatedSlot.holding(Model { ..Model.typical(:second, 7), buffer_blocks: count })
  var card = with Slot = edit slot { cardhost.mount() }
  var requests = List.filled_by(count, at => card.write_request(at, block_for(at)))
  slot.schedule(before_last_block, :noise(:damaged_out))
  with Slot = edit slot { card.run(edit requests) }

  // Each block is sent twice. The rest is two tunings and about 20 transfers.
  if slot.operations > 2 * count + 2000 { panic("it took {slot.operations} operations") }
  stored = slot.card else panic("the card has gone")
  if stored.stores != count { panic("the card made {stored.stores} stores") }
  for at in 0..count {
    if stored.block(at) != block_for(at) { panic("block {at} is wrong") }
  }
}

fn restart_a_read() {
  var slot = SimulatedSlot.holding(Model.typical(:second, 7))
  var card = with Slot = edit slot { cardhost.mount() }
  var requests = [card.write_request(0, block_for(0)), card.read_request(0, count)]
  for at in 0..17 { slot.schedule(before_last_block + at, :noise(:lost_back)) }
  with Slot = edit slot {
    card.run(edit requests[1..]) catch :card_changed {}
    if requests[1].blocks_done != count - 1 { panic("the read didn't fail at its last block") }
    card.run(edit requests)
  }

  if not requests[1].data().starts_with(block_for(0)) { panic("the read missed the write") }
}

fn block_for(at: Int) -> List<u8> {
  var block = List.filled(block_size, u8(0xa5))
  block.store_le64(0, u64(at))
  block
}
