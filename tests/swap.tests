// A write meant for one card never reaches another.
import clock { FakeRandom }
import random
import ../cardhost { Card, Request }
import ../protocol { Generation, Slot }
import ../simulator { Model, Noise, SimulatedSlot }
import ./helpers {
  StuckRandom, blocks, blocks_of, card_in, insertion, mount_in, read_in, run_in, slot_with,
  small_slot, stored_on, write_in,
}
import ./operations { before_nth_block, lose_17_operations }
import ./recorder { Recorder, record_run }
import ./tamper { Tamper, silences }

fn two_writes_and_a_read(card: Card) -> List<Request> {
  [
    card.write_request(0, blocks(6, 1)),
    card.write_request(9, blocks(2, 2)),
    card.read_request(0, 3),
  ]
}

test "a swap at any point of a run is noticed, and even a twin of the card is left blank" {
  generation = each(Generation.all)
  replacement = each(insertion(generation, 7), insertion(:third, 8))

  // With noise early on, the swap also comes at each point of a recovery and its tuning.
  noise = each(none, some(Noise.damaged_out), some(Noise.lost_back))
  var mounted = small_slot(Model.typical(generation, 7), width: :one)
  first_card = mount_in(edit mounted)
  if noise is some(kind) { mounted.schedule(8, :noise(kind)) }

  var unswapped = copy mounted, same_card = copy first_card
  var all_requests = two_writes_and_a_read(same_card)
  run_in(edit unswapped, edit same_card, edit all_requests)

  for at in 0..unswapped.operations - mounted.operations {
    var slot = copy mounted, card = copy first_card, requests = two_writes_and_a_read(card)
    slot.schedule(at, replacement)
    expect run_in(edit slot, edit card, edit requests) fails :card_changed
    expect run_in(edit slot, edit card, edit requests) fails :card_changed
    expect card_in(slot).stores == 0

    // Whatever was reported as done really was, on the card that left.
    for request in requests {
      done = request.data()[..request.blocks_done * 512]
      expect stored_on(slot.removed[0], request.first_block, request.blocks_done)[..] == done
    }
  }
}

test "an empty slot is told apart from a card that lost power" {
  var slot = slot_with(:second)
  var card = mount_in(edit slot)
  slot.schedule(before_nth_block(3), :brown_out)
  expect write_in(edit slot, edit card, 0, blocks(8)) fails :card_changed

  card = mount_in(edit slot)
  slot.schedule(before_nth_block(3), :remove)
  expect read_in(edit slot, edit card, 0, 8) fails :no_card
}

test "a mounted card counts as swapped after 16 silences in a row, with a pause after each" {
  (replies, is_swap) = each(
    (silences(15), false),
    (silences(16), true),
    (silences(15) + [some(Slot.command.garbled)] + silences(15), false),
  )

  var slot = slot_with(:second), tamper = Tamper.at_first(:serial, replies)
  var card = mount_in(edit slot), recorder = Recorder(slot)
  with Slot = edit slot, Slot = edit tamper, Slot = edit recorder {
    if is_swap {
      expect card.read(0, 1) fails :card_changed
    } else {
      expect card.read(0, 1) succeeds
    }
  }

  expect recorder.paused == 100us * replies.count(reply => reply == :silent)
}

test "a burst of noise looks like a swap, but the same write then goes on from where it was" {
  var slot = slot_with(:second)
  var card = mount_in(edit slot)
  var requests = [card.write_request(0, blocks(8))]
  lose_17_operations(edit slot, before_nth_block(5))
  expect run_in(edit slot, edit card, edit requests) fails :card_changed

  recorded = record_run(edit slot, edit card, edit requests)
  expect recorded.starts() == [(:write, 4)]
  expect stored_on(card_in(slot), 0, 8) == blocks(8) and card_in(slot).stores == 8
}

test "if it really was a swap, running the same write again does no harm" {
  var slot = slot_with(:second)
  var card = mount_in(edit slot)
  var requests = [card.write_request(0, blocks(8))]
  slot.schedule(before_nth_block(5), insertion(:second, 7))
  for _ in 0..2 {
    expect run_in(edit slot, edit card, edit requests) fails :card_changed
  }

  expect card_in(slot).stores == 0
}

test "after a brown-out, no joined write counts as done, though the card has stored nearly all" {
  var slot = slot_with(:second)
  var card = mount_in(edit slot)
  var requests = List.filled_by(100, at => card.write_request(10 * at, blocks(10, at)))
  slot.schedule(before_nth_block(1000), :brown_out)
  expect run_in(edit slot, edit card, edit requests) fails :card_changed
  expect card_in(slot).stores == 996 and requests.all(request => request.blocks_done == 0)
}

test "once a twin is mounted, neither the old Card nor its requests reach it" {
  var slot = small_slot(Model.typical(:first, 7), width: :one)
  var old_card = mount_in(edit slot)
  var old_requests = two_writes_and_a_read(old_card)
  slot.apply(insertion(:first, 7))
  var twin = mount_in(edit slot)
  expect twin.identity == old_card.identity

  expect run_in(edit slot, edit old_card, edit old_requests) fails :card_changed
  expect run_in(edit slot, edit twin, edit old_requests) fails :wrong_card

  // One stale request keeps the whole run from starting.
  var mixed = [twin.write_request(0, blocks(1)), old_requests[1]]
  expect run_in(edit slot, edit twin, edit mixed) fails :wrong_card
  expect card_in(slot).stores == 0

  write_in(edit slot, edit twin, 0, blocks(1))
  expect card_in(slot).stores == 1
}

test "a card that's put back needs a new mount, whose Card refuses the old request" {
  var slot = slot_with(:second)
  var card = mount_in(edit slot)
  write_in(edit slot, edit card, 0, blocks_of([1; 8]))
  var requests = [card.read_request(0, 8)]
  slot.apply(:remove)
  slot.apply(:insert(slot.removed[0]))
  expect run_in(edit slot, edit card, edit requests) fails :card_changed

  card = mount_in(edit slot)
  mounted_at = slot.operations
  expect run_in(edit slot, edit card, edit requests) fails :wrong_card
  expect slot.operations == mounted_at
  expect read_in(edit slot, edit card, 0, 8) == blocks_of([1; 8])
}

test "a Card doesn't write to the card in a camera's other slot" {
  var left = slot_with(:second), right = SimulatedSlot()
  right.apply(insertion(:second, 8))
  var left_card = mount_in(edit left)
  _ = mount_in(edit right)
  expect write_in(edit right, edit left_card, 0, blocks(1)) fails :card_changed
  expect card_in(right).stores == 0
}

test "twins in two slots, each mounted once, get neither each other's requests nor Cards" {
  var left = slot_with(:second), right = slot_with(:second)
  var left_card = mount_in(edit left), right_card = mount_in(edit right)
  expect left_card.identity == right_card.identity

  var requests = [left_card.write_request(0, blocks(1))]
  expect run_in(edit right, edit right_card, edit requests) fails :wrong_card
  expect run_in(edit right, edit left_card, edit requests) fails :card_changed
  expect card_in(right).stores == 0

  run_in(edit left, edit left_card, edit requests)
  expect card_in(left).stores == 1
}

test "mounts in one slot are told apart even if the random numbers repeat" {
  var slot = slot_with(:second)
  var old_card = with Random = FakeRandom.new() { mount_in(edit slot) }
  slot.apply(insertion(:second, 7))
  var twin = with Random = FakeRandom.new() { mount_in(edit slot) }
  expect twin.mount().session.tag == old_card.mount().session.tag

  var requests = [old_card.write_request(0, blocks(1))]
  expect run_in(edit slot, edit twin, edit requests) fails :wrong_card
  expect run_in(edit slot, edit old_card, edit requests) fails :card_changed
  expect card_in(slot).stores == 0
}

test "if the random numbers repeat, only its serial number protects the card in another slot" {
  serial = each(u32(7), u32(8))
  var left = slot_with(:second), right = SimulatedSlot()
  right.apply(insertion(:first, serial))
  var left_card = with Random = (StuckRandom {}) { mount_in(edit left) }
  _ = with Random = (StuckRandom {}) { mount_in(edit right) }
  if serial == 7 {
    write_in(edit right, edit left_card, 512, blocks(1))
    expect stored_on(card_in(right), 1, 1) == blocks(1)
  } else {
    expect write_in(edit right, edit left_card, 512, blocks(1)) fails :card_changed
    expect card_in(right).stores == 0
  }
}

test "a card that gives another serial number isn't written to" {
  var slot = slot_with(:second)
  var card = mount_in(edit slot)
  with Slot = edit slot, Slot = Tamper.always(:serial, :answered(8)) {
    expect card.write(0, blocks(1)) fails :card_changed
  }

  expect card_in(slot).stores == 0
}

// A card's number is how many had left the slot before it.
data Mounted { card: Card, card_number: Size }
data Errand { request: Request, card_number: Size }

fn schedule_trouble(edit rng: random.Rng, edit slot: SimulatedSlot) {
  start = rng.below(300)
  match rng.below(6) {
    0 => slot.schedule(start, insertion(Generation.all[rng.below(3)], 7))
    1 => slot.schedule(start, if rng.chance(0.5) { :brown_out } else { :remove })
    2 => slot.schedule(start, :warm_to(i16(rng.between(-40, 125))))
    else => {
      noise = Noise.all[rng.below(4)]
      for at in start..start + rng.below(50) { slot.schedule(at, :noise(noise)) }
    }
  }
}

test "through swaps, mounts that fail and Cards that are stale, a write only reaches its card" (
  seed: u32,
) {
  var rng = random.new(seed)
  var slot = small_slot(Model.typical(:third, 7), width: :one)
  var errands = List<Errand>()
  var mounts: List<Mounted> = [Mounted { card: mount_in(edit slot), card_number: 0 }]
  for step in 0..60 {
    if rng.chance(0.3) { schedule_trouble(edit rng, edit slot) }
    if rng.chance(0.2) {
      if slot.card is none { slot.apply(insertion(:third, 7)) }
      card = mount_in(edit slot) catch _ { continue }
      mounts.push(Mounted { card, card_number: slot.removed.size })
    }

    // No two writes overlap. Mostly, the latest Card makes one, and runs the last few.
    edit mounted = mounts[if rng.chance(0.8) { mounts.size - 1 } else { rng.below(mounts.size) }]
    new_request = mounted.card.write_request(6 * step, blocks(6, step))
    errands.push(Errand { request: new_request, card_number: mounted.card_number })
    from = max(0, errands.size - 1 - rng.below(3))
    var requests = errands[from..].map(errand => errand.request)
    run_in(edit slot, edit mounted.card, edit requests) catch _ {}
    for at, request in requests { errands[from + at].request = request }
  }

  cards = if slot.card is some(last) { slot.removed + [last] } else { slot.removed }
  for number, card in cards {
    for errand in errands {
      request = errand.request
      stored = stored_on(card, request.first_block, 6)
      if number == errand.card_number {
        expect stored.starts_with(request.data()[..request.blocks_done * 512])
      } else {
        expect stored == List.filled(6 * 512, u8(0))
      }
    }
  }
}
