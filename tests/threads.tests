// Threads share a slot that has a lock on each of its operations.
import cores
import ../cardhost { Mount }
import ../protocol { Abilities, Command, Link, Overtaken, Session, Slot }
import ../simulator { Event, Eye, Model, SimulatedCard, SimulatedSlot }
import ./helpers { StuckRandom, blocks, card_in, stored_on }

port Owner {
  look() -> SimulatedSlot
}

locked type SharedSlot { slot: SimulatedSlot }

SharedSlot is Owner {
  fn look(self) -> SimulatedSlot { @slot }
}

SharedSlot is Slot {
  fn abilities(self) -> Abilities {
    with Slot = copy @slot { Slot.abilities() }
  }

  fn session(self) -> Session {
    with Slot = copy @slot { Slot.session() }
  }

  fn has_card(edit self) -> Bool {
    with Slot = edit @slot { Slot.has_card() }
  }

  fn power_cycle(edit self, session: Session) fails Overtaken {
    with Slot = edit @slot { Slot.power_cycle(session) }
  }

  fn set_link(edit self, session: Session, link: Link) fails Overtaken {
    with Slot = edit @slot { Slot.set_link(session, link) }
  }

  fn set_delay(edit self, session: Session, delay: Size) fails Overtaken {
    with Slot = edit @slot { Slot.set_delay(session, delay) }
  }

  fn pause(edit self, time: Duration) {
    with Slot = edit @slot { Slot.pause(time) }
  }

  fn command(edit self, session: Session, command: Command, argument: u32) -> Slot.command
      fails Overtaken {
    with Slot = edit @slot { Slot.command(session, command, argument) }
  }

  fn receive(edit self, session: Session, edit block: [u8]) -> u32? fails Overtaken {
    with Slot = edit @slot { Slot.receive(session, edit block) }
  }

  fn send(edit self, session: Session, block: [u8], checksum: u32) -> Slot.send fails Overtaken {
    with Slot = edit @slot { Slot.send(session, block, checksum) }
  }
}

// This card takes few operations to mount, which leaves few orders of the threads to search.
fn quick_card(serial: u32) -> Event {
  typical = Model.typical(:third, serial)
  :insert(SimulatedCard(Model {
    ..typical,
    start_up_time: 0s,
    storing_time: 0s,
    eye: Eye { center: 0 },
  }))
}

// Mounts, and writes 8 blocks that are this thread's own. Returns the serial number of the card
// that they were meant for, and whether they were written.
fn mount_and_write(thread: Int) -> (u32, Bool) {
  var card = atomic Slot { cardhost.mount() }
  atomic Slot {
    card.write(8 * thread, blocks(8, thread)) catch :card_changed {
      return (card.identity.serial, false)
    }
  }

  (card.identity.serial, true)
}

test "threads that hold the slot for each call only write to the cards that they mounted" {
  var slot = SimulatedSlot(Abilities { voltages: [:v3_3], widths: [:one], delay_count: 1 })
  slot.apply(quick_card(0))
  slot.schedule(each(10, 32, 60), quick_card(1))
  with Slot, Owner = SharedSlot { slot } {
    outcomes = simulate(only: [], () => cores.map([0, 1, 2], thread => mount_and_write(thread)))
    after = Owner.look()
    for thread, (serial, is_written) in outcomes {
      for card in after.removed + [card_in(after)] {
        stored = stored_on(card, 8 * thread, 8)
        if card.model.serial != serial {
          expect stored == List.filled(8 * 512, u8(0))
        } else if is_written {
          expect stored == blocks(8, thread)
        }
      }
    }

    // Nothing gets in the way of the last mount's write, unless it's the swap.
    expect outcomes.any(((_, is_written)) => is_written)
      or outcomes.all(((serial, _)) => serial == 0)
  }
}

// The same, without holding the slot. Returns none if another mount overtook this one.
fn race_to_write(thread: Int) -> (Mount, Bool)? {
  var card = cardhost.mount() catch :card_changed { return none }
  card.write(8 * thread, blocks(8, thread)) catch :card_changed { return (card.mount(), false) }
  (card.mount(), true)
}

fn race_three_threads() {
  var slot = SimulatedSlot(Abilities { voltages: [:v3_3], widths: [:one], delay_count: 1 })
  slot.apply(quick_card(0))
  slot.schedule(each(10, 32, 60), quick_card(1))
  with Slot, Owner = SharedSlot { slot } {
    outcomes = simulate(only: [], () => cores.map([0, 1, 2], thread => race_to_write(thread)))
    after = Owner.look()
    for thread, outcome in outcomes {
      for card in after.removed + [card_in(after)] {
        stored = stored_on(card, 8 * thread, 8)
        if outcome is some((mounted, is_written)) and mounted.identity.serial == card.model.serial {
          expect not is_written or stored == blocks(8, thread)
        } else {
          expect stored == List.filled(8 * 512, u8(0))
        }
      }
    }

    // Nothing gets in the way of the mount that restarted the card last, or of its write, unless
    // it's the swap.
    latest = Slot.session()
    [(last_mount, is_written)] = outcomes.filter_map(it => it).filter(it => it.0.session == latest)
      else panic("there isn't exactly one Card with the slot's session")
    expect is_written or last_mount.identity.serial == 0
  }
}

test "in any order, threads that don't hold the slot only write to the cards that they mounted" {
  race_three_threads()
}

test "threads that race are told apart even if every draw of random bytes is alike" {
  with Random = StuckRandom {} { race_three_threads() }
}
