// Runs 200,000 writes at once, joined or not, with a failure halfway. A step that looked at every
// request for each transfer would make this take many minutes.
import cardhost { block_size }
import ../protocol { Slot }
import ../simulator { Model, SimulatedSlot }

const request_count = 200_000

// The writes cross from one page into the next.
const first_block = (1 << 32) - 1000

// This garbles one reply, and then each of the 64 delays in all 12 sweeps of the tuning.
const burst_length = 1 + 12 * 64

fn main() {
  for stride in [1, 2] { write_and_check(stride) }
}

fn write_and_check(stride: Int) {
  var slot = SimulatedSlot.holding(Model.typical(:third, 7))
  var card = with Slot = edit slot { cardhost.mount() }
  var requests = List.filled_by(
    request_count,
    at => card.write_request(first_block + at * stride, block_for(at)),
  )

  for at in 0..burst_length { slot.schedule(request_count / 2 + at, :noise(:damaged_back)) }
  var failures = 0
  while not requests.all(request => request.is_done()) {
    with Slot = edit slot { card.run(edit requests) } catch :no_window { failures += 1 }
  }

  stored = slot.card else panic("the card has gone")
  if failures != 1 { panic("the run failed {failures} times") }
  if stored.stores != request_count { panic("the card made {stored.stores} stores") }
  for at in 0..request_count {
    if stored.block(first_block + at * stride) != block_for(at) { panic("block {at} is wrong") }
  }
}

fn block_for(at: Int) -> List<u8> {
  var block = List.filled(block_size, u8(0xa5))
  block.store_le64(0, u64(at))
  block
}
