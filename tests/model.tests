// Compares the driver with a plain array of blocks, on generated requests and troubles.
import random
import ../cardhost { Card, Request }
import ../protocol { Generation, Slot }
import ../simulator { Event, Model, Noise, SimulatedSlot }
import ./helpers { blocks, card_in, mount_in, run_in, slot_with, small_slot, stored_on }
import ./operations { schedule_burst }
import ./plans { Plan, blocks_used, random_plans, requests_for }

type Plans = List<Plan> where it.size <= 8

type Trouble = noise(Noise) | warm_to(i8)
type Delay = Int where 0 <= it < 50
type Troubles = List<(Delay, Trouble)> where it.size <= 2
type Rounds = List<(Plans, Troubles)> where it.size <= 4

// Applies the writes to the array, and expects each read to have found what it held by then. Only
// the blocks that are reported as done count.
fn replay(edit array: [u8], requests: [Request]) {
  for request in requests {
    from = request.first_block * 512
    size = request.blocks_done * 512
    match request.direction {
      :write => array[from..from + size].copy_from(request.data()[..size])
      :read => expect request.data() == array[from..from + size]
    }
  }
}

test "a card with a few troubles acts as a plain array" (generation: Generation, rounds: Rounds) {
  var slot = slot_with(generation), array = List.filled(blocks_used * 512, u8(0)), written = 0
  var card = mount_in(edit slot)
  for round, (plans, troubles) in rounds {
    for (delay, trouble) in troubles {
      slot.schedule(delay, match trouble {
        :noise(noise) => :noise(noise)
        :warm_to(celsius) => :warm_to(celsius)
      })
    }

    var requests = requests_for(card, plans, round)
    run_in(edit slot, edit card, edit requests)
    expect requests.all(request => request.is_done())
    replay(edit array, requests)
    written += plans.filter(plan => plan.is_write).sum(plan => Int(plan.count))
    expect stored_on(card_in(slot), 0, blocks_used) == array and card_in(slot).stores == written
  }
}

fn random_model(edit rng: random.Rng) -> Model { Model.typical(Generation.all[rng.below(3)], 7) }

// Spoils about one operation in `rarity`, for the next 1,000.
fn schedule_storm(edit slot: SimulatedSlot, edit rng: random.Rng, rarity: Int) {
  for at in 0..1000 {
    if rng.below(rarity) != 0 { continue }
    event: Event = match rng.below(5) {
      4 => :warm_to(i16(rng.between(-40, 125)))
      kind => :noise(Noise.all[kind])
    }

    slot.schedule(at, event)
  }
}

test "a storm can fail a run, but running it again and again gives a plain array's results" (
  seed: u32,
) {
  var rng = random.new(seed)
  var slot = small_slot(random_model(edit rng))
  var card = mount_in(edit slot)
  plans = random_plans(edit rng, 12, write_chance: 0.5)

  var requests = requests_for(card, plans, 0)
  rarity = rng.between(1, 30)
  schedule_storm(edit slot, edit rng, rarity)

  storm_end = slot.operations + 1000
  loop {
    is_calm = slot.operations >= storm_end
    run_in(edit slot, edit card, edit requests) catch e {
      expect not is_calm and e is :card_changed | :no_answer | :no_window | :stuck_at(_)
      continue
    }

    break
  }

  var array = List.filled(blocks_used * 512, u8(0))
  expect requests.all(request => request.is_done())
  replay(edit array, requests)
  expect stored_on(card_in(slot), 0, blocks_used) == array
  expect card_in(slot).stores == plans.filter(plan => plan.is_write).sum(plan => Int(plan.count))
}

// Unlike scattered noise, a burst this long nearly always fails a run that it meets.
fn run_into_burst(
  edit slot: SimulatedSlot,
  edit card: Card,
  edit requests: [Request],
  edit rng: random.Rng,
) {
  start = rng.below(60)
  noise = Noise.all[rng.below(4)]
  schedule_burst(edit slot, noise, after: start, length: 40)
  run_in(edit slot, edit card, edit requests) catch e {
    expect e is :card_changed | :no_answer | :no_window | :stuck_at(_)
  }

  // This takes the bus past the end of the burst, without the driver.
  with Slot = edit slot {
    for _ in 0..100 { _ = Slot.command(Slot.session(), :probe_second, 0) }
  }
}

test "in a storm, with runs taken in any order, what's done is on the card and was stored once" (
  seed: u32,
) {
  var rng = random.new(seed)
  var slot = small_slot(random_model(edit rng))
  var card = mount_in(edit slot)

  // No two of these overlap, and most are adjacent.
  var requests = List<Request>(), next_block = 0
  for at in 0..12 {
    count = rng.below(7)
    requests.push(card.write_request(next_block, blocks(count, at)))
    next_block += count + rng.below(4) / 3
  }

  while not requests.all(request => request.is_done()) {
    from = rng.below(12)
    run_into_burst(edit slot, edit card, edit requests[from..], edit rng)
    for request in requests {
      done = request.data()[..request.blocks_done * 512]
      expect stored_on(card_in(slot), request.first_block, request.blocks_done)[..] == done
    }
  }

  expect card_in(slot).stores == requests.sum(request => Int(request.block_count()))
}

test "however many runs a read takes, it holds what the card held when it finished" (seed: u32) {
  var rng = random.new(seed)
  var slot = small_slot(random_model(edit rng))
  var card = mount_in(edit slot), unfinished = List<Request>()
  for round in 0..30 {
    plans = random_plans(edit rng, 2, write_chance: 0.3)

    unfinished.append(requests_for(card, plans, round))
    rng.shuffle(edit unfinished)
    var requests = unfinished.split_off(rng.below(unfinished.size))

    // With its writes first, a run leaves the card as it was when each of its reads finished.
    requests.sort_by(request => request.direction == :read)
    run_into_burst(edit slot, edit card, edit requests, edit rng)
    for request in requests {
      if not request.is_done() {
        unfinished.push(request)
      } else if request.direction == :read {
        held = stored_on(card_in(slot), request.first_block, request.block_count())
        expect request.data() == held[..]
      }
    }
  }
}
