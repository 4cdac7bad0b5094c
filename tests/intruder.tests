// Stands in for a second thread, which mounts between two of the first one's calls of the slot.
import ../cardhost { Card, Problem }
import ../simulator { Event, SimulatedSlot }
import ./helpers { mount_in, write_in }
import ./hooked { Hook }

// How many calls of any kind come first, or how many bus operations.
pub type Cue = after_calls(Int) | after_operations(Int) | no_cue

// At the cue, it applies the swap, mounts, and makes the write. It can't come before a `readonly`
// call, but those are first in a run, or in a try of a mount, where it would be an earlier mount.
pub data Intruder {
  cue: Cue,
  swap: Event? = none,
  mounts: Bool = true,
  write: (Int, List<u8>)? = none,
  calls: Int = 0,
  operations: Size = 0,

  // What came of its mount, and the slot as it left it. They're all none until the cue.
  card: Card? = none,
  problem: Problem? = none,
  slot_as_left: SimulatedSlot? = none,
  operations_before_cue: Size? = none,
}

pub Intruder is Hook {
  fn before_call(edit self, edit slot: SimulatedSlot, is_on_bus: Bool) {
    if @cue == :after_calls(@calls) or (is_on_bus and @cue == :after_operations(@operations)) {
      @intrude(edit slot) catch e { @problem = e }
      @slot_as_left = slot
      @operations_before_cue = @operations
    }

    @calls += 1
    if is_on_bus { @operations += 1 }
  }
}

fn Intruder.intrude(edit self, edit slot: SimulatedSlot) {
  if @swap is some(event) { slot.apply(event) }
  if not @mounts { return }
  var card = mount_in(edit slot)
  if @write is some((first_block, data)) { write_in(edit slot, edit card, first_block, data) }
  @card = card
}

// Whether it has had its cue, and the card, the bus, the link and the delay are as it left them.
pub fn Intruder.finds_undisturbed(self, slot: SimulatedSlot) -> Bool {
  left = @slot_as_left else return false
  slot.card == left.card
    and slot.operations == left.operations
    and slot.link == left.link
    and slot.delay == left.delay
}
