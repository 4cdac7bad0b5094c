// Chooses the voltage, the bus width and the top clock that a card and a slot will use.
import ../protocol { Abilities, Generation, Voltage, Width }

// Returns the lowest voltage that the slot has and the card offers, since it draws the least power.
pub fn choose_voltage(slot: Abilities, offer: u32) -> Voltage? {
  claim (result is none) == slot.voltages.all(voltage => (offer & voltage.bit) == 0)
  claim if result is some(chosen) { slot.voltages.has(chosen) and (offer & chosen.bit) != 0 }
  claim if result is some(chosen) {
    every other in slot.voltages {
      (offer & other.bit) == 0 or chosen.millivolts <= other.millivolts
    }
  }

  slot.voltages.filter(voltage => (offer & voltage.bit) != 0).min_by(voltage => voltage.millivolts)
}

// Returns the widest bus that the slot has and the card offers.
pub fn choose_width(slot: Abilities, offer: u32) -> Width? {
  claim (result is none) == slot.widths.all(width => (offer & width.bit) == 0)
  claim if result is some(chosen) { slot.widths.has(chosen) and (offer & chosen.bit) != 0 }
  claim if result is some(chosen) {
    every other in slot.widths { (offer & other.bit) == 0 or chosen.lanes >= other.lanes }
  }

  slot.widths.filter(width => (offer & width.bit) != 0).max_by(width => width.lanes)
}

pub spec fn is_safe_clock(slot: Abilities, generation: Generation, kilohertz: Int) -> Bool {
  kilohertz <= generation.kilohertz
    and if slot.fastest_kilohertz is some(fastest) { kilohertz <= fastest }
}

// Returns the fastest clock that both the slot and the card have, in kilohertz.
pub fn top_clock(slot: Abilities, generation: Generation) -> Int {
  claim result == generation.kilohertz or slot.fastest_kilohertz == result
  claim is_safe_clock(slot, generation, result)

  fastest = slot.fastest_kilohertz else return generation.kilohertz
  min(fastest, generation.kilohertz)
}
