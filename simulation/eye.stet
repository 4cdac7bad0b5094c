// Says how well a card's signal can be read at each point of the clock period. A point, or phase,
// is in 256ths of the period.

const room_temperature = 25
const drift_per_degree = 2

// How far beyond each edge of the eye the signal can be read some of the time.
const fringe = 8

// The part of the period in which the signal is steady, at 25 °C. It moves later as the card warms.
// A reflection can open a second, false eye half a period away.
pub data Eye {
  center: u8 = 128,
  width: u8 = 96,
  echo_width: u8 = 0,
  shut_above: i16? = none,  // In °C. When it's warmer than this, nothing can be read.
}

// An eye that a card shows at this clock and below.
pub data SlowEye { kilohertz: Int, eye: Eye }

// Of the slow eyes that apply, the one for the lowest clock wins, and then the first.
pub fn shown_at(kilohertz: Int, usual: Eye, slow_eyes: [SlowEye]) -> Eye {
  var best: SlowEye? = none
  for slow in slow_eyes {
    if slow.kilohertz < kilohertz { continue }
    if best is some(earlier) and earlier.kilohertz <= slow.kilohertz { continue }
    best = slow
  }

  best?.eye else usual
}

pub type Signal = steady | marginal | unreadable

pub fn signal_at(eye: Eye, phase: Int, celsius: i16) -> Signal {
  if eye.shut_above is some(warmest) and celsius > warmest { return :unreadable }
  center = Int(eye.center) + (Int(celsius) - room_temperature) * drift_per_degree
  distance = ((phase - center + 128).floor_mod(256) - 128).abs()
  if 2 * distance < eye.width or 2 * (128 - distance) < eye.echo_width { return :steady }
  if 2 * (distance - fringe) < eye.width { :marginal } else { :unreadable }
}
