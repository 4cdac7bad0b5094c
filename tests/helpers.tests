import random
import ../cardhost { Card, Request }
import ../protocol { Abilities, ClockLimit, Generation, Slot }
import ../simulator { Event, Eye, Model, SimulatedCard, SimulatedSlot, SlowEye }

// A run begins with stop, serial, and then write or read.
pub const before_fifth_block = 3 + 4
pub const before_900th_block = 3 + 899

pub fn slot_with(generation: Generation) -> SimulatedSlot {
  SimulatedSlot.holding(Model.typical(generation, 7))
}

// The simulator's default slot, but for its fastest clock.
pub fn limited_slot(fastest_kilohertz: ClockLimit, take model: Model) -> SimulatedSlot {
  usual = with Slot = SimulatedSlot() { Slot.abilities() }
  var slot = SimulatedSlot(Abilities { ..usual, fastest_kilohertz })
  slot.apply(:insert(SimulatedCard(model)))
  slot
}

// A card that only has a window at this clock and below.
pub fn marginal(generation: Generation, kilohertz: Int, eye: Eye = Eye {}) -> Model {
  Model {
    ..Model.typical(generation, 7),
    eye: Eye { width: 0 },
    slow_eyes: [SlowEye { kilohertz, eye }],
  }
}

// A card that needs half its clock above 60 °C.
pub fn heat_shy() -> Model {
  Model {
    ..Model.typical(:second, 7),
    eye: Eye { shut_above: 60 },
    slow_eyes: [SlowEye { kilohertz: 50_000, eye: Eye { center: 64 } }],
  }
}

pub fn insertion(generation: Generation, serial: u32) -> Event {
  :insert(SimulatedCard(Model.typical(generation, serial)))
}

// Loses a block on its way out, and then all 16 tries at the next command.
pub fn lose_17_operations(edit slot: SimulatedSlot, after: Size) {
  for at in 0..17 { slot.schedule(after + at, :noise(:lost_out)) }
}

pub fn mount_in(edit slot: SimulatedSlot) -> Card {
  with Slot = edit slot { cardhost.mount() }
}

pub fn run_in(edit slot: SimulatedSlot, edit card: Card, edit requests: [Request]) {
  with Slot = edit slot { card.run(edit requests) }
}

pub fn write_in(edit slot: SimulatedSlot, edit card: Card, first_block: Int, data: [u8]) {
  with Slot = edit slot { card.write(first_block, copy data) }
}

pub fn read_in(
  edit slot: SimulatedSlot,
  edit card: Card,
  first_block: Int,
  count: Int,
) -> List<u8> {
  with Slot = edit slot { card.read(first_block, count) }
}

// Returns blocks that differ from each other, and from those of another seed.
pub fn blocks(count: Size, seed: Int = 0) -> List<u8> {
  var rng = random.new(seed)
  rng.bytes(count * 512)
}

// Returns a block that's full of each byte.
pub fn blocks_of(bytes: [u8]) -> List<u8> { bytes.flat_map(byte => List.filled(512, byte)) }

pub fn card_in(slot: SimulatedSlot) -> read SimulatedCard {
  slot.card else panic("the slot is empty")
}

// Returns what a card holds, without going through the driver.
pub fn stored_on(card: SimulatedCard, first_block: Int, count: Size) -> List<u8> {
  List.filled_by(count, at => card.block(first_block + at)).flatten()
}

// A device whose random bytes are the same at every draw.
pub data StuckRandom {}

pub StuckRandom is Random {
  fn below(self, _n: Int) -> Int { 0 }
  fn bytes(self, n: Int) -> List<u8> { List.filled(n, u8(0)) }
}
