// A card runs at the fastest of four clocks at which it has a window.
import ../cardhost { Window }
import ../protocol { Generation, Link, Slot }
import ../simulator { Eye, Model, SimulatedSlot }
import ./helpers {
  blocks, card_in, heat_shy, limited_slot, marginal, mount_in, read_in, run_in, stored_on, write_in,
}
import ./operations { before_nth_block, mount_operations }
import ./recorder { Recorder, record_mount, record_run }

fn three_sweeps_at(clocks: [Int]) -> List<Int> { clocks.flat_map(clock => List.filled(3, clock)) }

test "a card is mounted at the lower of its full clock and the slot's fastest" {
  (generation, kilohertz) = each((Generation.first, 25_000), (:second, 48_000))
  var slot = limited_slot(48_000, Model.typical(generation, 7))
  card = mount_in(edit slot)
  expect card.link.kilohertz == kilohertz and slot.link == card.link and slot.delay == 32
}

test "a marginal card is mounted at the first clock that has a window, and works there" {
  var slot = SimulatedSlot.holding(marginal(:third, 50_000, Eye { center: 0 }))
  var (card, sweeps) = record_mount(edit slot)
  expect card.link == Link { voltage: :v1_2, width: :eight, kilohertz: 50_000 }
  expect sweeps == three_sweeps_at([200_000, 100_000]) + [50_000]
  expect card.window() == Window { start: 53, width: 23, middle: 0 } and card.tunings() == 1

  write_in(edit slot, edit card, (1 << 32) - 4, blocks(8))
  expect read_in(edit slot, edit card, (1 << 32) - 4, 8) == blocks(8)
}

test "the slowest clock is an eighth of the top one, rounded down" {
  var slot = limited_slot(each(48_000, 48_007), marginal(:second, 10_000))
  expect mount_in(edit slot).link.kilohertz == 6000
}

test "a mount fails with no window after three sweeps at each of the four clocks" {
  var slot = limited_slot(48_000, marginal(:second, 5000))
  var recorder = Recorder(slot)
  with Slot = edit slot, Slot = edit recorder { expect cardhost.mount() fails :no_window }
  expect recorder.sweeps == three_sweeps_at([48_000, 24_000, 12_000, 6000])
}

test "a write goes on at half the clock when warmth shuts the card's eye" {
  var slot = SimulatedSlot.holding(heat_shy())
  var card = mount_in(edit slot)
  expect card.link.kilohertz == 100_000 and slot.delay == 32

  var requests = [card.write_request(0, blocks(1000))]
  slot.schedule(before_nth_block(900), :warm_to(70))
  expect record_run(edit slot, edit card, edit requests).clocks_and_blocks()
    == [(100_000, 900), (50_000, 100)]
  expect stored_on(card_in(slot), 0, 1000) == blocks(1000) and card_in(slot).stores == 1000
  expect card.link == Link { voltage: :v1_8, width: :four, kilohertz: 50_000 }
  expect card.window() == Window { start: 27, width: 24, middle: 38 } and card.tunings() == 2
}

test "after a tuning that fails I'm told the last good one, and no block moves until the next" {
  var slot = SimulatedSlot.holding(Model { ..heat_shy(), slow_eyes: [] })
  var card = mount_in(edit slot)
  var requests = [card.write_request(0, blocks(1000))]
  slot.schedule(before_nth_block(900), :warm_to(70))
  expect run_in(edit slot, edit card, edit requests) fails :no_window
  expect (card.link.kilohertz, card.window().middle, card.tunings()) == (100_000, 32, 1)

  var recorder = Recorder(slot)
  with Slot = edit slot, Slot = edit recorder { expect card.run(edit requests) fails :no_window }
  expect recorder.transfers.is_empty()

  slot.apply(:warm_to(25))
  expect record_run(edit slot, edit card, edit requests).clocks_and_blocks() == [(100_000, 100)]
  expect card.link.kilohertz == 100_000 and slot.delay == 32
  expect stored_on(card_in(slot), 0, 1000) == blocks(1000) and card_in(slot).stores == 1000
}

test "a mount that has to tune again at its last command tells me the second tuning's clock" {
  var slot = SimulatedSlot.holding(heat_shy())
  slot.schedule(mount_operations - 1, :warm_to(70))
  card = mount_in(edit slot)
  expect (card.link.kilohertz, card.window().middle, card.tunings()) == (50_000, 38, 2)
}
