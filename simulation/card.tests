const late = 1s

fn configured(generation: Generation) -> SimulatedCard {
  var card = SimulatedCard(Model.typical(generation, 7))
  _ = card.hear(:wake, 0, 0s)
  _ = card.hear(:start_up, u32(Int(generation.addressing)), late)
  _ = card.hear(:configure, 0x101, late)
  card
}

fn SimulatedCard.take_filled(edit self, byte: u8) -> Bool? {
  block = List.filled(512, byte)
  @take_block(block, crc.crc32c(0, block))
}

test "a sleeping card ignores everything but wake" {
  var card = configured(each(Generation.all))
  card.lose_power()
  for command in Command.all {
    if command != :wake { expect card.hear(command, 0, late) is none }
  }

  expect card.take_filled(1) is none and card.stores == 0
  expect card.hear(:wake, 0, late) == 0
}

fn probes_answered(generation: Generation) -> (Bool, Bool) {
  var card = SimulatedCard(Model.typical(generation, 7))
  _ = card.hear(:wake, 0, 0s)
  (card.hear(:probe_second, 0, 0s) is not none, card.hear(:probe_third, 0, 0s) is not none)
}

test probes_answered {
  :first  => (false, false)
  :second => (true, false)
  :third  => (true, true)
}

test "each generation reads an address in its own way" {
  (generation, block) = each((Generation.first, 2), (:second, 1024), (:third, (1 << 32) + 1024))
  var card = configured(generation)
  _ = card.hear(:set_page, 1, late)
  _ = card.hear(:write, 1024, late)
  expect card.take_filled(9) == true
  expect card.hear(:stop, 0, late) == 1 and card.hear(:stop, 0, late * 2) == 0
  expect card.block(block) == List.filled(512, u8(9))
}

test "a bad checksum loses the buffer, and the count shows it" {
  var card = configured(:second)
  _ = card.hear(:write, 0, late)
  for _ in 0..6 { expect card.take_filled(9) == true }
  expect card.take_block(List.filled(512, u8(9)), 0) == false
  expect card.take_filled(9) is none
  _ = card.hear(:stop, 0, late)
  expect card.hear(:count, 0, late * 2) == 4
  expect card.block(3)[0] == 9 and card.block(4)[0] == 0
}

test "a card stores nothing until its buffer is full" {
  size = each(1, 4, 100)
  var card = configured(:second)
  card.model.buffer_blocks = size
  _ = card.hear(:write, 0, late)
  for _ in 1..size { expect card.take_filled(9) == true and card.stores == 0 }
  expect card.take_filled(9) == true and card.stores == size
}
