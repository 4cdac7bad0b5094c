// Notes the clocks at which the driver sweeps and moves blocks.
import ../cardhost { Card, Request }
import ../protocol { Command, Link, Session, Slot, block_size }
import ../simulator { SimulatedSlot }

// Passes everything on. It has to be told the clock that the slot has to begin with.
pub data Recorder {
  kilohertz: Int,
  sweeps: List<Int> = [],            // The clock of each.
  transfers: List<(Int, Int)> = [],  // The clock of each, and how many blocks it moved.
  delay: Size = 0,
}

fn Recorder.note_block(edit self) {
  edit transfer = @transfers[@transfers.size - 1]
  expect transfer.0 == @kilohertz
  transfer.1 += 1
}

pub Recorder is Slot {
  forward abilities, has_card, power_cycle, session, pause

  fn set_link(edit self, session: Session, link: Link) {
    @kilohertz = link.kilohertz
    Slot.set_link(session, link)
  }

  fn set_delay(edit self, session: Session, delay: Size) {
    if (@delay, delay) == (0, 1) { @sweeps.push(@kilohertz) }
    @delay = delay
    Slot.set_delay(session, delay)
  }

  fn command(edit self, session: Session, command: Command, argument: u32) -> Slot.command {
    if command is :read | :write { @transfers.push((@kilohertz, 0)) }
    Slot.command(session, command, argument)
  }

  fn receive(edit self, session: Session, edit block: [u8]) -> u32? {
    if block.size == block_size { @note_block() }
    Slot.receive(session, edit block)
  }

  fn send(edit self, session: Session, block: [u8], checksum: u32) -> Slot.send {
    @note_block()
    Slot.send(session, block, checksum)
  }
}

// Mounts, and returns the Card with the clock of each sweep.
pub fn record_mount(edit slot: SimulatedSlot) -> (Card, List<Int>) {
  var recorder = Recorder { kilohertz: slot.link.kilohertz }
  card = with Slot = edit slot, Slot = edit recorder { cardhost.mount() }
  (card, recorder.sweeps)
}

pub fn record_run(edit slot: SimulatedSlot, edit card: Card, edit requests: [Request]) -> Recorder {
  var recorder = Recorder { kilohertz: slot.link.kilohertz }
  with Slot = edit slot, Slot = edit recorder { card.run(edit requests) }
  recorder
}
