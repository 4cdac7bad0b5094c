import ../cardhost { Card }
import ../protocol { Generation, Slot }
import ../simulator { Event, Model, SimulatedCard, SimulatedSlot }

pub fn slot_with(generation: Generation) -> SimulatedSlot {
  SimulatedSlot.holding(Model.typical(generation, 7))
}

pub fn insertion(generation: Generation, serial: u32) -> Event {
  :insert(SimulatedCard(Model.typical(generation, serial)))
}

pub fn mount_in(edit slot: SimulatedSlot) -> Card {
  with Slot = edit slot { cardhost.mount() }
}
