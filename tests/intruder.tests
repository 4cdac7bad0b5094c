// Stands in for a second thread, which mounts between two of the first one's calls of the slot.
import ../cardhost { Card, Problem }
import ../protocol { Abilities, Command, Link, Session, Slot }
import ../simulator { Event, SimulatedSlot }
import ./helpers { mount_in, write_in }

// How many calls of any kind come first, or how many bus operations.
pub type Cue = after_calls(Int) | after_operations(Int) | no_cue

// Passes everything on to its slot. At the cue, it applies the swap, mounts, and makes the write.
pub data Intruder {
  slot: SimulatedSlot,
  cue: Cue,
  swap: Event? = none,
  mounts: Bool = true,
  write: (Int, List<u8>)? = none,
  calls: Int = 0,
  operations: Size = 0,

  // What came of its mount, and the slot as it left it. They're all none until the cue.
  card: Card? = none,
  problem: Problem? = none,
  slot_as_left: SimulatedSlot? = none,
  operations_before_cue: Size? = none,
}

fn Intruder.before_call(edit self, is_on_bus: Bool) {
  if @cue == :after_calls(@calls) or (is_on_bus and @cue == :after_operations(@operations)) {
    @intrude() catch e { @problem = e }
    @slot_as_left = @slot
    @operations_before_cue = @operations
  }

  @calls += 1
  if is_on_bus { @operations += 1 }
}

fn Intruder.intrude(edit self) {
  if @swap is some(event) { @slot.apply(event) }
  if not @mounts { return }
  var card = mount_in(edit @slot)
  if @write is some((first_block, data)) { write_in(edit @slot, edit card, first_block, data) }
  @card = card
}

// Whether it has had its cue, and the card, the bus, the link and the delay are as it left them.
pub fn Intruder.is_undisturbed(self) -> Bool {
  left = @slot_as_left else return false
  @slot.card == left.card
    and @slot.operations == left.operations
    and @slot.link == left.link
    and @slot.delay == left.delay
}

// The two `readonly` operations can't let it in. They come first in a run, or in a try of a
// mount, where it would be just an earlier mount.
pub Intruder is Slot {
  fn abilities(self) -> Abilities {
    with Slot = copy @slot { Slot.abilities() }
  }

  fn session(self) -> Session {
    with Slot = copy @slot { Slot.session() }
  }

  fn has_card(edit self) -> Bool {
    @before_call(is_on_bus: false)
    with Slot = edit @slot { Slot.has_card() }
  }

  fn pause(edit self, time: Duration) {
    @before_call(is_on_bus: false)
    with Slot = edit @slot { Slot.pause(time) }
  }

  fn power_cycle(edit self, session: Session) {
    @before_call(is_on_bus: false)
    with Slot = edit @slot { Slot.power_cycle(session) }
  }

  fn set_link(edit self, session: Session, link: Link) {
    @before_call(is_on_bus: false)
    with Slot = edit @slot { Slot.set_link(session, link) }
  }

  fn set_delay(edit self, session: Session, delay: Size) {
    @before_call(is_on_bus: false)
    with Slot = edit @slot { Slot.set_delay(session, delay) }
  }

  fn command(edit self, session: Session, command: Command, argument: u32) -> Slot.command {
    @before_call(is_on_bus: true)
    with Slot = edit @slot { Slot.command(session, command, argument) }
  }

  fn receive(edit self, session: Session, edit block: [u8]) -> u32? {
    @before_call(is_on_bus: true)
    with Slot = edit @slot { Slot.receive(session, edit block) }
  }

  fn send(edit self, session: Session, block: [u8], checksum: u32) -> Slot.send {
    @before_call(is_on_bus: true)
    with Slot = edit @slot { Slot.send(session, block, checksum) }
  }
}
