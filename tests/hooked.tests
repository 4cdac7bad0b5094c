// Lets a test reach into the simulated slot between two of the driver's calls.
import ../protocol { Abilities, Command, Link, Session, Slot }
import ../simulator { SimulatedSlot }

pub port Hook {
  before_call(edit slot: SimulatedSlot, is_on_bus: Bool)
}

// Passes everything on. It holds the slot in order to lend it to the hook, so it can't use
// `forward`.
pub data Hooked { slot: SimulatedSlot }

// The two `readonly` operations can't call the hook.
pub Hooked is Slot {
  fn abilities(self) -> Abilities {
    with Slot = copy @slot { Slot.abilities() }
  }

  fn session(self) -> Session {
    with Slot = copy @slot { Slot.session() }
  }

  fn has_card(edit self) -> Bool {
    Hook.before_call(edit @slot, is_on_bus: false)
    with Slot = edit @slot { Slot.has_card() }
  }

  fn pause(edit self, time: Duration) {
    Hook.before_call(edit @slot, is_on_bus: false)
    with Slot = edit @slot { Slot.pause(time) }
  }

  fn power_cycle(edit self, session: Session) {
    Hook.before_call(edit @slot, is_on_bus: false)
    with Slot = edit @slot { Slot.power_cycle(session) }
  }

  fn set_link(edit self, session: Session, link: Link) {
    Hook.before_call(edit @slot, is_on_bus: false)
    with Slot = edit @slot { Slot.set_link(session, link) }
  }

  fn set_delay(edit self, session: Session, delay: Size) {
    Hook.before_call(edit @slot, is_on_bus: false)
    with Slot = edit @slot { Slot.set_delay(session, delay) }
  }

  fn command(edit self, session: Session, command: Command, argument: u32) -> Slot.command {
    Hook.before_call(edit @slot, is_on_bus: true)
    with Slot = edit @slot { Slot.command(session, command, argument) }
  }

  fn receive(edit self, session: Session, edit block: [u8]) -> u32? {
    Hook.before_call(edit @slot, is_on_bus: true)
    with Slot = edit @slot { Slot.receive(session, edit block) }
  }

  fn send(edit self, session: Session, block: [u8], checksum: u32) -> Slot.send {
    Hook.before_call(edit @slot, is_on_bus: true)
    with Slot = edit @slot { Slot.send(session, block, checksum) }
  }
}
