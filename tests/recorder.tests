// Notes the driver's sweeps, transfers and pauses.
import ../cardhost { Card, Request }
import ../protocol { Command, Link, Session, Slot, block_size }
import ../simulator { SimulatedSlot }

pub data Transfer { command: Command, address: Int, kilohertz: Int, blocks: Int = 0 }

// Passes everything on.
pub data Recorder {
  kilohertz: Int,
  delay: Size = 0,
  sweeps: List<Int> = [],  // The clock of each.
  transfers: List<Transfer> = [],
  paused: Duration = 0s,
}

pub fn Recorder.new(slot: SimulatedSlot) -> Recorder { Recorder { kilohertz: slot.link.kilohertz } }

// The command and the address that began each transfer.
pub fn Recorder.starts(self) -> List<(Command, Int)> {
  @transfers.map(transfer => (transfer.command, transfer.address))
}

// The clock of each transfer, and how many blocks it tried to move.
pub fn Recorder.clocks_and_blocks(self) -> List<(Int, Int)> {
  @transfers.map(transfer => (transfer.kilohertz, transfer.blocks))
}

fn Recorder.note_block(edit self) {
  edit transfer = @transfers[@transfers.size - 1]
  expect transfer.kilohertz == @kilohertz
  transfer.blocks += 1
}

pub Recorder is Slot {
  forward abilities, has_card, power_cycle, session

  fn pause(edit self, time: Duration) {
    @paused += time
    Slot.pause(time)
  }

  fn set_link(edit self, session: Session, link: Link) {
    @kilohertz = link.kilohertz
    Slot.set_link(session, link)
  }

  fn set_delay(edit self, session: Session, delay: Size) {
    if (@delay, delay) == (0, 1) { @sweeps.push(@kilohertz) }
    @delay = delay
    Slot.set_delay(session, delay)
  }

  fn command(edit self, session: Session, command: Command, argument: u32) -> Slot.command {
    if command is :read | :write {
      @transfers.push(Transfer { command, address: argument, kilohertz: @kilohertz })
    }

    Slot.command(session, command, argument)
  }

  fn receive(edit self, session: Session, edit block: [u8]) -> u32? {
    if block.size == block_size { @note_block() }
    Slot.receive(session, edit block)
  }

  fn send(edit self, session: Session, block: [u8], checksum: u32) -> Slot.send {
    @note_block()
    Slot.send(session, block, checksum)
  }
}

// Mounts, and returns the Card with the clock of each sweep.
pub fn record_mount(edit slot: SimulatedSlot) -> (Card, List<Int>) {
  var recorder = Recorder(slot)
  card = with Slot = edit slot, Slot = edit recorder { cardhost.mount() }
  (card, recorder.sweeps)
}

pub fn record_run(edit slot: SimulatedSlot, edit card: Card, edit requests: [Request]) -> Recorder {
  var recorder = Recorder(slot)
  with Slot = edit slot, Slot = edit recorder { card.run(edit requests) }
  recorder
}
