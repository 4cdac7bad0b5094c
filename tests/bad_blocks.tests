// A run stops at a worn or bad block and blames only that one, even if the card loses its buffer.
import random
import ../cardhost { Card, Request }
import ../protocol { Command, Generation, Session, Slot }
import ../simulation/card { block_at }
import ../simulator { Model, SimulatedSlot }
import ./helpers {
  blocks, card_in, heat_shy, mount_in, run_in, slot_with, slot_with_worn, stored_on,
  writes_then_read,
}
import ./operations { before_nth_block }
import ./recorder { Recorder, record_run }
import ./tamper { Tamper }

// Passes everything on, but spoils the checksums of some blocks as they're sent.
data BlockSpoiler {
  generation: Generation,
  bad_blocks: List<Int>,
  spoilings_left: Int = Int.max_value(),
  hides_rejections: Bool = false,  // Then only the count shows that blocks were lost.
  page: u32 = 0,
  next_block: Int = 0,
}

BlockSpoiler is Slot {
  forward abilities, has_card, power_cycle, session, set_link, set_delay, pause, receive

  fn command(edit self, session: Session, command: Command, argument: u32) -> Slot.command {
    if command == :set_page { @page = argument }
    if command == :write { @next_block = block_at(@generation, @page, argument) }
    Slot.command(session, command, argument)
  }

  fn send(edit self, session: Session, block: [u8], checksum: u32) -> Slot.send {
    is_spoiled = @spoilings_left > 0 and @bad_blocks.has(@next_block)
    @next_block += 1
    if is_spoiled { @spoilings_left -= 1 }
    reply = Slot.send(session, block, if is_spoiled { ~checksum } else { checksum })
    if @hides_rejections { :acknowledged } else { reply }
  }
}

// A mounted card, behind a BlockSpoiler and a Recorder.
type Rig { slot: SimulatedSlot, card: Card, spoiler: BlockSpoiler, recorder: Recorder }

fn Rig.new(take bad_blocks: List<Int>, model: Model = Model.typical(:second, 7)) -> Rig {
  var slot = SimulatedSlot.holding(model)
  mounted = mount_in(edit slot)
  spoiler = BlockSpoiler { generation: model.generation, bad_blocks }
  Rig { slot, card: mounted, spoiler, recorder: Recorder(slot) }
}

fn Rig.run(edit self, edit requests: [Request]) {
  with Slot = edit @slot, Slot = edit @spoiler, Slot = edit @recorder { @card.run(edit requests) }
}

// The address of each write transfer, and how many blocks it sent.
fn Rig.writes(self) -> List<(Int, Int)> {
  @recorder.transfers.map(transfer => (transfer.address, transfer.blocks))
}

// Whether the card holds this data from block 0 on, and has made no other store.
fn Rig.has_stored_once(self, data: [u8]) -> Bool {
  count = data.size / 512
  stored_on(card_in(@slot), 0, count)[..] == data and card_in(@slot).stores == count
}

test "a write isn't blamed for a bad block in the one that it's joined to" {
  var rig = Rig([7])
  var requests = [
    rig.card.write_request(0, blocks(7)),
    rig.card.write_request(7, blocks(1, 1)),
    rig.card.write_request(8, blocks(1, 2)),
  ]

  for _ in 0..2 {
    expect rig.run(edit requests) fails :stuck_at(7)
    expect requests.map(request => request.blocks_done) == [7, 0, 0]
    expect rig.has_stored_once(blocks(7))
  }
}

test "a write's first bad block is named, after 16 transfers that begin there" {
  bad = each(0..12)
  var rig = Rig(if each(false, true) { [bad, bad + 1] } else { [bad] })
  var requests = [rig.card.write_request(0, blocks(12))]
  expect rig.run(edit requests) fails :stuck_at(bad)
  expect requests[0].blocks_done == bad and rig.has_stored_once(blocks(12)[..bad * 512])
  expect rig.writes().count(write => write.0 == bad) == 16
}

test "once a block has stopped being spoiled, transfers are long again" {
  var rig = Rig([7])
  rig.spoiler.spoilings_left = 3
  var requests = [rig.card.write_request(0, blocks(10_000))]
  rig.run(edit requests)
  expect rig.writes().size <= 20 and rig.has_stored_once(blocks(10_000))
}

test "after a setback, one block goes alone, and the rest that were lost go half at a time" {
  var rig = Rig([16], Model { ..Model.typical(:second, 7), buffer_blocks: 64 })
  rig.spoiler.spoilings_left = 1

  // The last of these goes back over the same blocks, and needn't be cut.
  size = each(1, 10, 100)
  var requests = List.filled_by(100 / size, at => rig.card.write_request(at * size, blocks(size)))
  requests.push(rig.card.write_request(0, blocks(100)))
  rig.run(edit requests)
  expect rig.writes() == [(0, 17), (0, 1), (1, 8), (9, 4), (13, 2), (15, 1), (16, 84), (0, 100)]
}

test "a bad block is soon found in a card that buffers a whole long write" {
  var rig = Rig([7777], Model { ..Model.typical(:second, 7), buffer_blocks: 1 << 20 })
  rig.spoiler.hides_rejections = each(false, true)
  data = blocks(10_000)
  var requests = [rig.card.write_request(0, data)]
  expect rig.run(edit requests) fails :stuck_at(7777)
  expect rig.has_stored_once(data[..7777 * 512])
  expect rig.writes().size <= 50 and rig.writes().sum(write => write.1) <= 30_000
}

test "a read has no buffer to lose, so a setback doesn't cut it short" {
  var slot = slot_with(:second)
  var mounted = mount_in(edit slot)
  slot.schedule(before_nth_block(1), :noise(:lost_back))
  var requests = [mounted.read_request(0, 100)]
  expect record_run(edit slot, edit mounted, edit requests).starts() == [(:read, 0), (:read, 0)]
}

test "no transfer is cut short while each gets a block done, even after a run that was stuck" {
  var rig = Rig([7])
  var stuck = [rig.card.write_request(0, blocks(8))]
  expect rig.run(edit stuck) fails :stuck_at(_)

  rig.spoiler.spoilings_left = 1
  rig.recorder = Recorder(rig.slot)
  var requests = [rig.card.write_request(0, blocks(100))]
  rig.run(edit requests)
  expect rig.writes() == [(0, 8), (4, 96)]
}

test "on any card, a run stops at the list's first bad block, with all before it stored once" (
  generation: Generation,
  hides_rejections: Bool,
  seed: u32,
) {
  var rng = random.new(seed)
  bad_blocks = List.filled_by(rng.between(1, 3), _ => rng.below(100))
  buffer_blocks = 1 + rng.below(1 << rng.below(9))
  var rig = Rig(bad_blocks, Model { ..Model.typical(generation, 7), buffer_blocks })
  rig.spoiler.hides_rejections = hides_rejections

  // Most of these are adjacent, and the rest may overlap.
  var requests = List<Request>(), next_block = 0
  for at in 0..8 {
    if rng.chance(0.2) { next_block = rng.below(50) }
    count = rng.below(25)
    requests.push(rig.card.write_request(next_block, blocks(count, at)))
    next_block += count
  }

  // This is what writing one block at a time would do.
  var array = List.filled(250 * 512, u8(0)), done = List.filled(8, 0), stuck: Int? = none
  for at, request in requests {
    for data in request.data().chunks(512) {
      block = request.first_block + done[at]
      if stuck is none and bad_blocks.has(block) { stuck = block }
      if stuck is not none { break }
      array[block * 512..block * 512 + 512].copy_from(data)
      done[at] += 1
    }
  }

  if stuck is some(block) {
    expect rig.run(edit requests) fails :stuck_at(block)
  } else {
    rig.run(edit requests)
  }

  expect requests.map(request => Int(request.blocks_done)) == done
  expect stored_on(card_in(rig.slot), 0, 250) == array and card_in(rig.slot).stores == done.sum()
}

test "a worn block is named, and all that comes before it is done" {
  var slot = slot_with_worn(26)
  var card = mount_in(edit slot)
  data = blocks(10)
  var requests = writes_then_read(card)
  expect run_in(edit slot, edit card, edit requests) fails :stuck_at(26)
  expect requests.map(request => request.blocks_done) == [3, 1, 2, 0]
  expect run_in(edit slot, edit card, edit requests[3..]) fails :stuck_at(26)
  expect requests[3].data() == data[..6 * 512]
  expect requests.remove(3).into_data() == copy data[..6 * 512]
}

test "a worn block just past the start of a page is named by its whole number" {
  var slot = slot_with_worn(4_294_967_297, Model.typical(:third, 7))
  var card = mount_in(edit slot)
  var requests = [card.write_request(4_294_967_294, blocks(6)), card.read_request(4_294_967_294, 6)]
  expect run_in(edit slot, edit card, edit requests[..1]) fails :stuck_at(4_294_967_297)
  expect requests[0].blocks_done == 3 and card_in(slot).stores == 3

  expect run_in(edit slot, edit card, edit requests[1..]) fails :stuck_at(4_294_967_297)
  expect requests[1].blocks_done == 3 and requests[1].data() == blocks(6)[..3 * 512]
}

test "a worn block doesn't slow the clock, and a run that fails still tells me if warmth did" {
  (model, celsius, kilohertz) =
    each((Model.typical(:second, 7), i16(25), 100_000), (heat_shy(), i16(70), 50_000))
  var slot = slot_with_worn(5, model)
  var card = mount_in(edit slot)
  var requests = [card.write_request(0, blocks(8))]
  slot.apply(:warm_to(celsius))
  expect run_in(edit slot, edit card, edit requests) fails :stuck_at(5)
  expect requests[0].blocks_done == 5 and card.link.kilohertz == kilohertz
}

test "a run gives up after 16 transfers in a row that move nothing" {
  var slot = slot_with_worn(26)
  var card = mount_in(edit slot)
  (command, request) = each(
    (Command.write, card.write_request(24, blocks(4))),
    (Command.read, card.read_request(24, 4)),
  )

  var requests = [request, card.write_request(0, blocks(1))], recorder = Recorder(slot)
  with Slot = edit slot, Slot = edit recorder { expect card.run(edit requests) fails :stuck_at(26) }
  expect recorder.starts() == [(command, 24)] + List.filled(16, (command, 26))
}

test "a transfer that moves a block starts the count of 16 setbacks again" {
  // Each of the first 15 counts is 0, the next is 1, and so on.
  one_block = List.filled(15, some(Slot.command.answered(0))) + [some(Slot.command.answered(1))]
  var slot = slot_with(:second)
  var card = mount_in(edit slot)
  var tamper = Tamper.at_first(:count, one_block + one_block)
  with Slot = edit slot, Slot = edit tamper { expect card.write(0, blocks(2)) succeeds }
  expect tamper.has_run_out()
}
