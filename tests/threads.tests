// Threads share a slot that has a lock on each of its operations.
import cores
import ../cardhost { Card, Mount }
import ../protocol { Abilities, Command, Link, Overtaken, Session, Slot }
import ../simulator { Eye, Model, SimulatedCard, SimulatedSlot }
import ./helpers { StuckRandom, blocks, card_in, small_slot, stored_on }

port Owner {
  look() -> SimulatedSlot
}

locked type SharedSlot { slot: SimulatedSlot }

SharedSlot is Owner {
  fn look(self) -> SimulatedSlot { @slot }
}

SharedSlot is Slot {
  fn abilities(self) -> Abilities {
    with Slot = copy @slot { Slot.abilities() }
  }

  fn session(self) -> Session {
    with Slot = copy @slot { Slot.session() }
  }

  fn has_card(edit self) -> Bool {
    with Slot = edit @slot { Slot.has_card() }
  }

  fn power_cycle(edit self, session: Session) fails Overtaken {
    with Slot = edit @slot { Slot.power_cycle(session) }
  }

  fn set_link(edit self, session: Session, link: Link) fails Overtaken {
    with Slot = edit @slot { Slot.set_link(session, link) }
  }

  fn set_delay(edit self, session: Session, delay: Size) fails Overtaken {
    with Slot = edit @slot { Slot.set_delay(session, delay) }
  }

  fn pause(edit self, time: Duration) {
    with Slot = edit @slot { Slot.pause(time) }
  }

  fn command(edit self, session: Session, command: Command, argument: u32) -> Slot.command
      fails Overtaken {
    with Slot = edit @slot { Slot.command(session, command, argument) }
  }

  fn receive(edit self, session: Session, edit block: [u8]) -> u32? fails Overtaken {
    with Slot = edit @slot { Slot.receive(session, edit block) }
  }

  fn send(edit self, session: Session, block: [u8], checksum: u32) -> Slot.send fails Overtaken {
    with Slot = edit @slot { Slot.send(session, block, checksum) }
  }
}

// This card takes few operations to mount, which leaves few orders of the threads to search.
fn quick_card(serial: u32) -> Model {
  typical = Model.typical(:third, serial)
  Model { ..typical, start_up_time: 0s, storing_time: 0s, eye: Eye { center: 0 } }
}

data Outcome { mounted: Mount, is_written: Bool }

// Writes 8 blocks that are this thread's own.
fn write_own_blocks(edit card: Card, thread: Int) -> Outcome {
  var is_written = true
  card.write(8 * thread, blocks(8, thread)) catch :card_changed { is_written = false }
  Outcome { mounted: card.mount(), is_written }
}

// Returns none if another mount overtook this one, which it can't while this one holds the slot.
fn mount_and_write(thread: Int, holds_slot: Bool) -> Outcome? {
  if holds_slot {
    var card = atomic Slot { cardhost.mount() }
    atomic Slot { write_own_blocks(edit card, thread) }
  } else {
    var card = cardhost.mount() catch :card_changed { return none }
    write_own_blocks(edit card, thread)
  }
}

// Races three threads while card 0 is swapped for card 1, and expects each to write only to the
// card that it mounted. Returns the outcomes of those that got a Card, and the slot's last session.
fn race(holds_slot: Bool) -> (List<Outcome>, Session) {
  var slot = small_slot(quick_card(0), width: :one, delay_count: 1)
  slot.schedule(each(10, 32, 60), :insert(SimulatedCard(quick_card(1))))
  with Slot, Owner = SharedSlot { slot } {
    outcomes = simulate(only: [], () => {
      cores.map([0, 1, 2], thread => mount_and_write(thread, holds_slot))
    })

    after = Owner.look()
    for thread, outcome in outcomes {
      for card in after.removed + [card_in(after)] {
        stored = stored_on(card, 8 * thread, 8)
        if outcome is some(own) and own.mounted.identity.serial == card.model.serial {
          expect not own.is_written or stored == blocks(8, thread)
        } else {
          expect stored == List.filled(8 * 512, u8(0))
        }
      }
    }

    (outcomes.filter_map(it => it), Slot.session())
  }
}

test "threads that hold the slot for each call only write to the cards that they mounted" {
  (outcomes, _) = race(holds_slot: true)

  // Nothing gets in the way of the last mount's write, unless it's the swap.
  expect outcomes.any(it => it.is_written) or outcomes.all(it => it.mounted.identity.serial == 0)
}

// Nothing gets in the way of the mount that restarted the card last, or of its write, unless it's
// the swap.
fn expect_last_mount_to_win() {
  (outcomes, latest) = race(holds_slot: false)
  [winner] = outcomes.filter(it => it.mounted.session == latest)
    else panic("there isn't exactly one Card with the slot's session")
  expect winner.is_written or winner.mounted.identity.serial == 0
}

test "in any order, threads that don't hold the slot only write to the cards that they mounted" {
  expect_last_mount_to_win()
}

test "threads that race are told apart even if every draw of random bytes is alike" {
  with Random = StuckRandom {} { expect_last_mount_to_win() }
}
