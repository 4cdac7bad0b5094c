// The driver and the simulator share these, so no other test would notice a change that broke every
// real card.
import codec

test "the tuning pattern is the one that cards send" {
  expect codec.hex(tuning_pattern)
    == "55aa01ff55aa02ff55aa04ff55aa08ff55aa10ff55aa20ff55aa40ff55aa80ff".repeat(2)
}

test "each word on the wire has the number that cards know it by" {
  expect Voltage.all.map(voltage => (voltage.millivolts, Int(voltage.bit)))
    == [(3300, 0x001), (1800, 0x002), (1200, 0x004)]
  expect Width.all.map(width => (width.lanes, Int(width.bit)))
    == [(1, 0x100), (4, 0x200), (8, 0x400)]
  expect [Addressing.bytes, :blocks, :pages].map(kind => Int(kind)) == [0, 1, 2]
  expect [StartUp.starting, :ready, :wrong_addressing].map(state => Int(state)) == [0, 1, 2]
}

expect waking_link == Link { voltage: :v3_3, width: :one, kilohertz: 400 }

test "a slot's fastest clock is at least 4 MHz" {
  expect ClockLimit.of(3999) is none and ClockLimit.of(4000) == 4000
}
