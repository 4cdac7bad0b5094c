// Moves blocks over the bus, and keeps track of which block the card is at and of what it has
// counted. It lasts from one run to the next, since a run can fail before it has the card's count.
import crc
import ../protocol { Command, Overtaken, Slot }
import ./addressing { Addressing, address_of, block_size }
import ./channel { Channel }
import ./problem { Problem }
import ./silence { is_refused }

pub table Direction | command: Command {
  read              | :read
  write             | :write
}

// The most blocks that a write transfer may send.
pub type WriteLimit = Size where it >= 1

// The card's word that it stored so many blocks of a write transfer, up to but not including `end`.
pub type Count { pub readonly write_number: Size, pub readonly stored: Size, pub readonly end: Int }

// Stands for one block that was sent, or that arrived intact. Only a Ledger can make one.
pub spec type Receipt {
  pub readonly direction: Direction,
  pub readonly latest_write: Int,  // The ledger's, as the block moved.
  pub readonly block: Int,
  pub readonly data: List<u8>,
}

// Whether the card has said that it stored that block.
pub spec fn Count.covers(self, receipt: Receipt) -> Bool {
  receipt.latest_write == @write_number and receipt.block < @end
}

pub unique type Ledger {
  // The number of the latest write transfer that the card is known to have begun. They count from
  // 1, and reads have no numbers.
  pub readonly latest_write: Size = 0,

  // Which way blocks are going, or none once a transfer has been interrupted or ended.
  pub readonly flow: Direction? = none,
  pub readonly first_block: Size = 0,
  pub readonly blocks_moved: Size = 0,  // For a write, the most that the card can have taken.
  pub readonly write_limit: WriteLimit? = none,

  // Until this is false again, another write would make the card forget the count.
  pub readonly is_count_owed: Bool = false,

  // The counts that came after their runs had failed. Their requests may be run again at any time.
  late_counts: Map<Int, Count> = Map(),
}
  claim if @flow == :write { @is_count_owed }
  claim if @flow == :write and @write_limit is some(limit) { @blocks_moved < limit }
  claim every number, count in @late_counts {
    count.write_number == number
      and number <= @latest_write
      and not (number == @latest_write and @is_count_owed)
  }

  // Only `begin` opens a transfer, and only a block on the bus moves it on.
  claim every method except [begin] {
    @latest_write == old @latest_write
      and @first_block == old @first_block
      and @write_limit == old @write_limit
      and (@flow is none or @flow == old @flow)
  }
  claim every method except [begin, receive, send] { @blocks_moved == old @blocks_moved }

  // A count stays owed until the card has been asked for it, and a late one is never forgotten.
  claim every method except [finish, ask_for_late_count] {
    if old @is_count_owed { @is_count_owed }
  }
  claim every method {
    every number, count in old @late_counts { @late_counts.get(number) == count }
  }

pub fn Ledger.new() -> Ledger { Ledger {} }

// Whether the open transfer goes this way, and this block is its next.
pub fn Ledger.is_at(self, direction: Direction, block: Int) -> Bool {
  @flow == direction and block >= @first_block and block - @first_block == @blocks_moved
}

// Whether a limit of one block has been kept, in the calls so far.
pub spec fn Ledger.keeps_block_alone(self) -> Bool {
  @write_limit != 1 or Slot.send.calls.size <= if @flow == :write { 0 } else { 1 }
}

// Opens a transfer if the card has certainly begun it. If not, it still may have, but it has been
// sent nothing, and its count may be that of an earlier transfer. So no count is owed.
pub fn Ledger.begin(
  edit self,
  edit channel: Channel,
  direction: Direction,
  addressing: Addressing,
  block: Size,
  write_limit: WriteLimit?,
) {
  require block < addressing.reach
  proved require not @is_count_owed and channel.may_move_block()

  claim if is_refused() { fails Overtaken {} }

  // The card has accepted the page, if there is one, and the last command has the offset.
  spec address = address_of(addressing, block)
  claim if @flow is not none {
    @flow == direction
      and @first_block == block
      and @blocks_moved == 0
      and last Slot.command(_, command, offset) returned :answered(_)
      and command == (if direction == :read { Command.read } else { Command.write })
      and offset == address.offset
  }

  claim if succeeds and address.page is some(page) {
    Slot.command(_, :set_page, page) returned :answered(_)
  }

  claim before Slot.command(_, command, page) { command != :set_page or address.page == page }

  // Each write has a number of its own, so that no other's count is taken for it.
  claim @is_count_owed == (@flow == :write)
  claim @latest_write == old @latest_write + if @flow == :write { 1 } else { 0 }
  claim if fails { @flow is none }
  claim @write_limit == write_limit

  claim channel.keeps_track_of_setting(old channel)
  claim if succeeds {
    channel.needs_tuning == (last Slot.command returned :garbled) and not channel.is_spent()
  }

  (@flow, @write_limit) = (none, write_limit)
  start = address_of(addressing, block)
  if start.page is some(page) { _ = channel.ask(:set_page, page) }
  match Slot.command(channel.session, direction.command, start.offset) {
    :answered(_) => {
      (@flow, @first_block, @blocks_moved) = (direction, block, 0)
      if direction == :write {
        @latest_write += 1
        @is_count_owed = true
      }
    }
    :garbled => channel.note_checksum_error()
    :silent => {}
  }
}

// Returns a receipt if the next block arrived intact. If not, the transfer is interrupted. So it is
// once the channel is spent.
pub fn Ledger.receive(edit self, edit channel: Channel, edit block: [u8]) -> ProofOnly<Receipt>? {
  proved require @flow == :read and channel.may_move_block()

  claim Slot.receive.calls.size == 1 and fails == (Slot.receive failed _)
  claim fails or channel.blocks_since_tuning == old channel.blocks_since_tuning + 1
  claim every Slot.receive(_, arrived) returned checksum {
    succeeds
      and block == arrived
      and (result is not none) == (checksum == crc.crc32c(0, arrived))
      and channel.needs_tuning == (checksum is not none and result is none)
  }

  claim if fails {
    identical(self, old self) and identical(channel, old channel)
  } else if result is some(receipt) {
    receipt.direction == :read
      and receipt.latest_write == @latest_write
      and receipt.block == @first_block + old @blocks_moved
      and receipt.data == block
      and @blocks_moved == old @blocks_moved + 1
      and (@flow == :read) == not channel.is_spent()
  } else {
    @flow is none
  }

  checksum = Slot.receive(channel.session, edit block)
  channel.note_block()
  if checksum != crc.crc32c(0, block) {
    if checksum is not none { channel.note_checksum_error() }
    @flow = none
    return none
  }

  @blocks_moved += 1
  if channel.is_spent() { @flow = none }
  some(
    proof_only(
      Receipt {
        direction: :read,
        latest_write: @latest_write,
        block: @first_block + @blocks_moved - 1,
        data: block,
      }
    )
  )
}

// Unless the card acknowledges the block, the transfer is interrupted. Otherwise the blocks after
// one that was lost would each be stored a place too early. It also ends at its limit, or if the
// channel is spent.
pub fn Ledger.send(edit self, edit channel: Channel, block: [u8]) -> ProofOnly<Receipt> {
  require block.size == block_size
  proved require @flow == :write and channel.may_move_block()

  claim Slot.send.calls.size == 1 and fails == (Slot.send failed _)
  claim fails or channel.blocks_since_tuning == old channel.blocks_since_tuning + 1
  claim every Slot.send(_, sent, checksum) returned reply {
    sent == block
      and checksum == crc.crc32c(0, block)
      and (@flow == :write)
        == (reply == :acknowledged and not channel.is_spent() and @blocks_moved != @write_limit)
      and channel.needs_tuning == (reply is :rejected | :garbled)
      and @blocks_moved == old @blocks_moved + if reply == :rejected { 0 } else { 1 }
  }

  claim if fails {
    identical(self, old self) and identical(channel, old channel)
  } else {
    result.direction == :write
      and result.latest_write == @latest_write
      and result.block == @first_block + old @blocks_moved
      and result.data == block
  }

  spec number = @first_block + @blocks_moved
  reply = Slot.send(channel.session, block, crc.crc32c(0, block))
  channel.note_block()
  if reply is not :rejected { @blocks_moved += 1 }
  if reply is :rejected | :garbled { channel.note_checksum_error() }
  if reply is not :acknowledged or channel.is_spent() or @blocks_moved == @write_limit {
    @flow = none
  }

  proof_only(Receipt { direction: :write, latest_write: @latest_write, block: number, data: block })
}

// Ends the transfer, and returns the card's count if one was owed.
pub fn Ledger.finish(edit self, edit channel: Channel) -> Count? {
  claim if is_refused() { fails Overtaken {} }
  claim @flow is none
  claim channel.keeps_track_of_setting(old channel) and (fails or not channel.needs_tuning)
  claim if succeeds {
    (result is not none) == old @is_count_owed and not @is_count_owed
  }

  claim if fails and old @is_count_owed { @is_count_owed or fails :bad_answer }
  claim never fails :wrong_card
  claim never fails :stuck_at(_)

  // The count is what the card has just answered, after it said that it had finished storing.
  claim if succeeds and result is some(count) {
    last Slot.command(_, command, _) returned :answered(stored)
      and command == :count
      and stored <= @blocks_moved
      and count.write_number == @latest_write
      and count.end == @first_block + stored
  }

  claim before Slot.command(_, command, _) {
    command != :count or Slot.command(_, :stop, _) returned :answered(0)
  }

  claim before Slot.command(session, command, _) {
    session == old channel.session and command != :wake
  }

  @flow = none
  channel.settle()
  if not @is_count_owed { return none }
  stored = channel.ask(:count)
  @is_count_owed = false
  if stored > @blocks_moved { fail Problem.bad_answer }
  Count { write_number: @latest_write, stored, end: @first_block + stored }
}

// Gets the count that a failed run left owed, if any, and keeps it for that run's requests.
pub fn Ledger.ask_for_late_count(edit self, edit channel: Channel) {
  claim channel.keeps_track_of_setting(old channel)
  claim if succeeds {
    not @is_count_owed and (old channel.needs_tuning or not channel.needs_tuning)
  }

  claim if succeeds and old @is_count_owed {
    last Ledger.finish returned some(count) and @late_count(@latest_write) == count
  }

  claim if fails { @is_count_owed or fails :bad_answer }

  if @is_count_owed and @finish(edit channel) is some(count) {
    @late_counts[count.write_number] = count
  }
}

pub fn Ledger.late_count(self, write_number: Size) -> Count? { @late_counts.get(write_number) }
