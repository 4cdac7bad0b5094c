const slot = Abilities { voltages: [:v3_3, :v1_8], widths: [:four, :one], delay_count: 32 }

test "the lowest voltage that both sides have is chosen" {
  expect choose_voltage(slot, 0x007) == :v1_8
  expect choose_voltage(slot, 0x005) == :v3_3
  expect choose_voltage(slot, 0x704) is none
}

test "the widest bus that both sides have is chosen" {
  expect choose_width(slot, 0x700) == :four
  expect choose_width(slot, 0x500) == :one
  expect choose_width(slot, 0x407) is none
}

test "the top clock is the lower of the slot's fastest and the card's" {
  expect top_clock(slot, :third) == 200_000
  expect top_clock(Abilities { ..slot, fastest_kilohertz: 48_000 }, :second) == 48_000
  expect top_clock(Abilities { ..slot, fastest_kilohertz: 48_000 }, :first) == 25_000
}
