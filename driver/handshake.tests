import ../simulator { Model, SimulatedCard, SimulatedSlot }

fn shake(edit slot: SimulatedSlot) -> (Identity, Link) {
  with Slot = edit slot {
    shake_hands(Slot.abilities(), Session { number: Slot.session().number + 1 })
  }
}

fn shake_with(model: Model) -> (Identity, Link) {
  var slot = SimulatedSlot.holding(model)
  shake(edit slot)
}

test "each generation is told by the probes that it ignores, and gets its best link" {
  (generation, block_count, link) = each(
    (Generation.first, 1 << 21, Link { voltage: :v3_3, width: :four, kilohertz: 25_000 }),
    (Generation.second, 1 << 26, Link { voltage: :v1_8, width: :four, kilohertz: 100_000 }),
    (Generation.third, 1 << 33, Link { voltage: :v1_2, width: :eight, kilohertz: 200_000 }),
  )

  var slot = SimulatedSlot.holding(Model.typical(generation, 7))
  expect shake(edit slot) == (Identity { generation, serial: 7, block_count }, link)
  expect slot.link == link
}

test "an old slot takes a new card, unless they have nothing in common" {
  var slot = SimulatedSlot(Abilities { voltages: [:v3_3], widths: [:one], delay_count: 8 })
  expect shake(edit slot) fails :no_card

  newest = Model.typical(:third, 7)
  slot.apply(:insert(SimulatedCard(newest)))
  expect shake(edit slot).1 == Link { voltage: :v3_3, width: :one, kilohertz: 200_000 }

  slot.apply(:insert(SimulatedCard(Model { ..newest, voltages: [:v1_2] })))
  expect shake(edit slot) fails :no_common_voltage

  slot.apply(:insert(SimulatedCard(Model { ..newest, widths: [:eight] })))
  expect shake(edit slot) fails :no_common_width
}

test "15 lost probes don't make a card look older, and a 16th is found out" {
  lost = each(1..=16)
  first_probe = each(1, 2)
  var slot = SimulatedSlot.holding(Model.typical(:third, 7))
  for at in 0..lost { slot.schedule(first_probe + at, :noise(:lost_out)) }
  if lost < 16 {
    expect shake(edit slot).0.generation == :third
  } else {
    expect shake(edit slot) fails :bad_answer
  }
}

test "a card can be as large as its addressing reaches, and no larger" {
  typical = Model.typical(each(Generation.all), 7)
  reach = typical.generation.addressing.reach
  expect shake_with(Model { ..typical, block_count: reach }).0.block_count == reach
  expect shake_with(Model { ..typical, block_count: reach + 1 }) fails :bad_answer
  expect shake_with(Model { ..typical, block_count: 0 }) fails :bad_answer
}

test "a card has a second to start up" {
  typical = Model.typical(:first, 7)
  expect shake_with(Model { ..typical, start_up_time: 1s }) succeeds
  expect shake_with(Model { ..typical, start_up_time: 2s }) fails :too_slow
}
