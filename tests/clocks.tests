// A card runs at the fastest of four clocks at which it has a window.
import ../protocol { Generation }
import ../simulator { Model }
import ./helpers { limited_slot, mount_in }

test "a card is mounted at the lower of its full clock and the slot's fastest" {
  (generation, kilohertz) = each((Generation.first, 25_000), (:second, 48_000))
  var slot = limited_slot(48_000, Model.typical(generation, 7))
  card = mount_in(edit slot)
  expect card.link.kilohertz == kilohertz and slot.link == card.link and slot.delay == 32
}
