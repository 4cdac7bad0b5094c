// The slots, cards, data and calls that the tests in this folder share.
import random
import ../cardhost { Card, Request }
import ../protocol { Abilities, ClockLimit, DelayCount, Generation, Slot, Width }
import ../simulator { Event, Eye, Model, SimulatedCard, SimulatedSlot, SlowEye }

pub fn slot_with(generation: Generation) -> SimulatedSlot {
  SimulatedSlot.holding(Model.typical(generation, 7))
}

pub fn slot_with_eye(eye: Eye) -> SimulatedSlot {
  SimulatedSlot.holding(Model { ..Model.typical(:second, 7), eye })
}

pub fn slot_with_worn(block: Int, take model: Model = Model.typical(:second, 7)) -> SimulatedSlot {
  var worn = SimulatedCard(model), slot = SimulatedSlot()
  worn.wear_out(block)
  slot.apply(:insert(worn))
  slot
}

// The simulator's default slot, but for its fastest clock.
pub fn limited_slot(fastest_kilohertz: ClockLimit, take model: Model) -> SimulatedSlot {
  usual = with Slot = SimulatedSlot() { Slot.abilities() }
  custom_slot(Abilities { ..usual, fastest_kilohertz }, model)
}

// The simulator's default slot, but for its number of delays.
pub fn slot_with_delays(delay_count: DelayCount, take model: Model) -> SimulatedSlot {
  usual = with Slot = SimulatedSlot() { Slot.abilities() }
  custom_slot(Abilities { ..usual, delay_count }, model)
}

// A slot with few delays, which is quick to tune. It has one voltage and one width, so any two
// cards hear each other's commands. If that's one lane, so does a card that's still asleep.
pub fn small_slot(
  take model: Model,
  width: Width = :four,
  delay_count: DelayCount = 8,
) -> SimulatedSlot {
  custom_slot(Abilities { voltages: [:v3_3], widths: [width], delay_count }, model)
}

pub fn custom_slot(take abilities: Abilities, take model: Model) -> SimulatedSlot {
  var slot = SimulatedSlot(abilities)
  slot.apply(:insert(SimulatedCard(model)))
  slot
}

// A card that only has a window at this clock and below.
pub fn marginal(generation: Generation, kilohertz: Int, eye: Eye = Eye {}) -> Model {
  Model {
    ..Model.typical(generation, 7),
    eye: Eye { width: 0 },
    slow_eyes: [SlowEye { kilohertz, eye }],
  }
}

// A card that needs half its clock above 60 °C.
pub fn heat_shy() -> Model {
  Model {
    ..Model.typical(:second, 7),
    eye: Eye { shut_above: 60 },
    slow_eyes: [SlowEye { kilohertz: 50_000, eye: Eye { center: 64 } }],
  }
}

pub fn insertion(generation: Generation, serial: u32) -> Event {
  :insert(SimulatedCard(Model.typical(generation, serial)))
}

pub fn mount_in(edit slot: SimulatedSlot) -> Card {
  with Slot = edit slot { cardhost.mount() }
}

pub fn run_in(edit slot: SimulatedSlot, edit card: Card, edit requests: [Request]) {
  with Slot = edit slot { card.run(edit requests) }
}

pub fn write_in(edit slot: SimulatedSlot, edit card: Card, first_block: Int, data: [u8]) {
  with Slot = edit slot { card.write(first_block, copy data) }
}

pub fn read_in(
  edit slot: SimulatedSlot,
  edit card: Card,
  first_block: Int,
  count: Int,
) -> List<u8> {
  with Slot = edit slot { card.read(first_block, count) }
}

// Fails a run by warming the slot after some operations, and then cools it again. The card's eye
// has to shut above 60 °C.
pub fn overheat(edit slot: SimulatedSlot, edit card: Card, edit requests: [Request], after: Size) {
  slot.schedule(after, :warm_to(70))
  expect run_in(edit slot, edit card, edit requests) fails :no_window
  slot.apply(:warm_to(25))
}

// Returns blocks that differ from each other, and from those of another seed.
pub fn blocks(count: Size, seed: Int = 0) -> List<u8> {
  var rng = random.new(seed)
  rng.bytes(count * 512)
}

// Returns a block that's full of each byte.
pub fn blocks_of(bytes: [u8]) -> List<u8> { bytes.flat_map(byte => List.filled(512, byte)) }

// Three adjacent writes, which put `blocks(10)` at blocks 20 to 29.
pub fn three_writes(card: Card) -> List<Request> {
  [(0, 3), (3, 4), (4, 10)].map(((from, to)) => {
    card.write_request(20 + from, copy blocks(10)[from * 512..to * 512])
  })
}

pub fn writes_then_read(card: Card) -> List<Request> {
  three_writes(card) + [card.read_request(20, 10)]
}

pub fn card_in(slot: SimulatedSlot) -> read SimulatedCard {
  slot.card else panic("the slot is empty")
}

// Returns what a card holds, without going through the driver.
pub fn stored_on(card: SimulatedCard, first_block: Int, count: Size) -> List<u8> {
  List.filled_by(count, at => card.block(first_block + at)).flatten()
}

// A device whose random bytes are the same at every draw.
pub data StuckRandom {}

pub StuckRandom is Random {
  fn below(self, _n: Int) -> Int { 0 }
  fn bytes(self, n: Int) -> List<u8> { List.filled(n, u8(0)) }
}
