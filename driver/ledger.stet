// Moves blocks over the bus, and keeps track of which block the card is at and of what it has
// counted. It lasts from one run to the next, since a run can fail before it has the card's count.
import crc
import ../protocol { Command, Slot }
import ./addressing { Addressing, address_of, block_size }
import ./channel { Channel }
import ./problem { Problem }

pub table Direction | command: Command {
  read              | :read
  write             | :write
}

// The card's word that it stored the blocks of a write transfer, up to but not including `end`.
pub type Count { pub readonly transfer: Size, pub readonly end: Int }

pub unique type Ledger {
  // The number of the latest write transfer that the card is known to have begun.
  pub readonly transfer: Size = 0,

  // Which way blocks are going, or none once a transfer has been interrupted or ended.
  pub readonly flow: Direction? = none,
  pub readonly first_block: Size = 0,
  pub readonly blocks_moved: Size = 0,  // For a write, the most that the card can have taken.

  // Until this is false again, another write would make the card forget the count.
  pub readonly is_count_owed: Bool = false,

  // The counts that came after their runs had failed. Their requests may be run again at any time.
  late_counts: Map<Int, Count> = Map(),
}

pub fn Ledger.new() -> Ledger { Ledger {} }

// Whether the open transfer goes this way, and this block is its next.
pub fn Ledger.is_at(self, direction: Direction, block: Int) -> Bool {
  @flow == direction and block >= @first_block and block - @first_block == @blocks_moved
}

// Opens a transfer if the card has certainly begun it. If not, it still may have, but it has been
// sent nothing, and its count may be that of an earlier transfer. So no count is owed.
pub fn Ledger.begin(
  edit self,
  edit channel: Channel,
  direction: Direction,
  addressing: Addressing,
  block: Size,
) {
  require block < addressing.reach

  // The card has accepted the page, if there is one, and the last command has the offset.
  spec address = address_of(addressing, block)
  claim if succeeds and @flow is not none {
    @is_at(direction, block)
      and last Slot.command(command, offset) returned :answered(_)
      and command == direction.command
      and offset == address.offset
  }

  claim if succeeds and address.page is some(page) {
    Slot.command(:set_page, page) returned :answered(_)
  }

  @flow = none
  start = address_of(addressing, block)
  if start.page is some(page) { _ = channel.ask(:set_page, page) }
  match Slot.command(direction.command, start.offset) {
    :answered(_) => {
      (@flow, @first_block, @blocks_moved) = (direction, block, 0)
      if direction == :write {
        @transfer += 1
        @is_count_owed = true
      }
    }
    :garbled => channel.note_checksum_error()
    :silent => {}
  }
}

// Returns whether the next block arrived intact. If not, the transfer is interrupted.
pub fn Ledger.receive(edit self, edit channel: Channel, edit block: [u8]) -> Bool {
  checksum = Slot.receive(edit block)
  if checksum == crc.crc32c(0, block) {
    @blocks_moved += 1
    return true
  }

  if checksum is not none { channel.note_checksum_error() }
  @flow = none
  false
}

// Unless the card acknowledges the block, the transfer is interrupted.
pub fn Ledger.send(edit self, edit channel: Channel, block: [u8]) {
  require block.size == block_size

  reply = Slot.send(block, crc.crc32c(0, block))
  if reply is not :rejected { @blocks_moved += 1 }
  if reply is :rejected | :garbled { channel.note_checksum_error() }
  if reply is not :acknowledged { @flow = none }
}

// Ends the transfer, and returns the card's count if one was owed.
pub fn Ledger.finish(edit self, edit channel: Channel) -> Count? {
  // There's only a count if the card began a write, and it's what the card has just answered.
  claim if succeeds and result is some(count) {
    old @is_count_owed
      and last Slot.command(command, _) returned :answered(stored)
      and command == :count
      and count.end == @first_block + stored
  }

  @flow = none
  channel.settle()
  if not @is_count_owed { return none }
  stored = channel.ask(:count)
  @is_count_owed = false
  if stored > @blocks_moved { fail Problem.bad_answer }
  Count { transfer: @transfer, end: @first_block + stored }
}

// Gets the count that a failed run left owed, if any, and keeps it for that run's requests.
pub fn Ledger.catch_up(edit self, edit channel: Channel) {
  if @is_count_owed and @finish(edit channel) is some(count) {
    @late_counts[count.transfer] = count
  }
}

pub fn Ledger.late_count(self, transfer: Size) -> Count? { @late_counts.get(transfer) }
