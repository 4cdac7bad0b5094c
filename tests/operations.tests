// Names the places on the bus at which tests bring trouble, and checks how many operations each
// call takes. The counts are for a typical second-generation card in the default slot.
import ../simulator { Eye, Noise, SimulatedSlot }
import ./helpers { blocks, card_in, mount_in, run_in, slot_with, slot_with_eye, write_in }

pub const mount_operations = 453
pub const eight_block_write_operations = 18

// After a write's last block come 6 stops and the count.
pub const write_ending_operations = 6 + 1

// A tuning gives up after 12 sweeps of 64 delays, and noise fails each at its first operation.
pub const spoiled_tuning_operations = 12 * 64

// How many operations a run makes before its nth block, counting from 1. It begins with stop,
// serial, and then write or read.
pub fn before_nth_block(nth: Int) -> Size { 3 + nth - 1 }

pub fn schedule_burst(edit slot: SimulatedSlot, noise: Noise, after: Size, length: Size) {
  for at in after..after + length { slot.schedule(at, :noise(noise)) }
}

// Loses a block on its way out, and then all 16 tries at the next command.
pub fn lose_17_operations(edit slot: SimulatedSlot, after: Size) {
  schedule_burst(edit slot, :lost_out, after, length: 17)
}

test "a quiet mount takes 453 operations, or 678 with an echo, and a write of 8 blocks takes 18" {
  (echo_width, operations) = each((u8(0), mount_operations), (u8(60), 678))
  var slot = slot_with_eye(Eye { echo_width })
  var card = mount_in(edit slot)
  expect slot.operations == operations
  write_in(edit slot, edit card, 0, blocks(8))
  expect slot.operations == operations + eight_block_write_operations
}

test "a run with nothing to do only checks the card, in 2 operations" {
  var slot = slot_with(:second)
  var card = mount_in(edit slot)
  var requests = [card.write_request(0, blocks(8))]
  mounted_at = slot.operations
  run_in(edit slot, edit card, edit requests[..0])
  expect slot.operations == mounted_at + 2

  run_in(edit slot, edit card, edit requests)
  written_at = slot.operations
  run_in(edit slot, edit card, edit requests)
  expect slot.operations == written_at + 2 and card_in(slot).stores == 8

  slot.apply(:remove)
  expect run_in(edit slot, edit card, edit requests) fails :no_card
  expect requests[0].blocks_done == 8
}
