// Writes 1 GiB to each generation in 4 KiB requests, reads it back and compares it. It prints the
// speed on the simulated bus, with and without joining, and this processor's time for the driver
// and the simulator together.
import cardhost { Card, Request, block_size }
import ../protocol { Generation, Slot }
import ../simulator { Model, SimulatedSlot }

const total_blocks = 1 << 21
const blocks_per_request = 8
const requests_per_run = 256

data Mismatch { block: Int }

fn main() {
  for generation in Generation.all {
    Console.print("{generation.name} generation")
    measure(generation, "one request a run", 1)
    measure(generation, "{requests_per_run} requests a run", requests_per_run)
  }
}

fn measure(generation: Generation, title: Str, run_size: Size) {
  var slot = SimulatedSlot.holding(Model.typical(generation, 1))
  var card = with Slot = edit slot { cardhost.mount() }

  (mounted_at, started) = (slot.elapsed(), Clock.monotonic())
  with Slot = edit slot { fill(edit card, run_size) }
  written_at = slot.elapsed()
  with Slot = edit slot { verify(edit card, run_size) }

  writing = megabytes_a_second(written_at - mounted_at)
  reading = megabytes_a_second(slot.elapsed() - written_at)
  Console.print(
    "  {title}: writes {writing} MB/s, reads {reading} MB/s; took {(Clock.monotonic() - started).ms()} ms"
  )
}

fn megabytes_a_second(time: Duration) -> Text {
  (F64(total_blocks * block_size) / F64(time.micros())).to_fixed(1)
}

fn fill(edit card: Card, run_size: Size) {
  for start in 0..total_blocks by run_size * blocks_per_request {
    var requests = List.filled_by(run_size, at => {
      first_block = start + at * blocks_per_request
      card.write_request(first_block, data_for(first_block))
    })

    card.run(edit requests)
  }
}

fn verify(edit card: Card, run_size: Size) {
  for start in 0..total_blocks by run_size * blocks_per_request {
    var requests = List.filled_by(
      run_size,
      at => card.read_request(start + at * blocks_per_request, blocks_per_request),
    )
    card.run(edit requests)
    for request in requests {
      if request.data() != data_for(request.first_block)[..] {
        fail Mismatch { block: request.first_block }
      }
    }
  }
}

// Each block begins with its own number.
fn data_for(first_block: Size) -> List<u8> {
  var data = List.filled(blocks_per_request * block_size, u8(0xa5))
  for at in 0..blocks_per_request { data.store_le64(at * block_size, u64(first_block + at)) }
  data
}
