// Carries out requests in order, joining adjacent ones into long transfers.
import crc
import ../protocol { Command, Slot }
import ./addressing { Addressing, address_of, block_size }
import ./channel { Channel }
import ./problem { Problem }
import ./request { Request }

// The driver gives up after this many transfers in a row that move nothing.
const max_setbacks = 16

// An interrupted transfer is followed by another, from the first block that isn't done.
pub fn run(edit channel: Channel, addressing: Addressing, edit requests: [Request]) {
  var setbacks = 0
  for at in 0..requests.size {
    while not requests[at].is_done() {
      moved = match requests[at].direction {
        :read => read(edit channel, addressing, edit requests[at..])
        :write => write(edit channel, addressing, edit requests[at..])
      }

      setbacks = if moved == 0 { setbacks + 1 } else { 0 }
      if setbacks == max_setbacks { fail Problem.stuck_at(requests[at].next_block()) }
    }
  }
}

// Makes one transfer, from the first request on, and returns how many blocks it read.
fn read(edit channel: Channel, addressing: Addressing, edit requests: [Request]) -> Size {
  has_begun = begin(edit channel, :read, addressing, requests[0].next_block())
  received = if has_begun { receive_blocks(edit channel, edit requests) } else { 0 }
  request.advance(edit requests, received)
  channel.settle()
  received
}

// Makes one transfer, from the first request on, and returns how many blocks the card stored.
fn write(edit channel: Channel, addressing: Addressing, edit requests: [Request]) -> Size {
  // Only the card's count marks blocks as written, and only if the card began this transfer.
  claim before request.advance(_, count) {
    last begin returned true
      and last Slot.command(command, _) returned :answered(stored)
      and command == :count
      and count == stored
  }

  if not begin(edit channel, :write, addressing, requests[0].next_block()) {
    // The card's count may still be that of an earlier transfer, so it mustn't be asked for.
    channel.settle()
    return 0
  }

  sent = send_blocks(edit channel, requests)
  channel.settle()
  stored = channel.ask(:count)
  if stored > sent { fail Problem.bad_answer }
  request.advance(edit requests, stored)
  stored
}

// Returns whether the card has certainly begun a transfer at this block. If not, it still may have.
fn begin(edit channel: Channel, command: Command, addressing: Addressing, block: Int) -> Bool {
  // The card has accepted the block's page, if there is one, just before it's given the rest.
  claim if succeeds and result {
    last Slot.command(sent, offset) returned :answered(_)
      and sent == command
      and offset == address_of(addressing, block).offset
  }

  claim if succeeds and address_of(addressing, block).page is some(page) {
    Slot.command(:set_page, page) returned :answered(_)
  }

  address = address_of(addressing, block)
  if address.page is some(page) { _ = channel.ask(:set_page, page) }
  reply = Slot.command(command, address.offset)
  if reply is :garbled { channel.note_checksum_error() }
  reply is :answered(_)
}

// Returns how many blocks arrived intact, before the first that didn't.
fn receive_blocks(edit channel: Channel, edit requests: [Request]) -> Size {
  first = requests[0].next_block()
  var received = 0
  for edit each_request in requests {
    if each_request.is_done() { continue }
    if not each_request.continues(:read, first + received) { break }
    edit bytes = each_request.bytes_left()
    for at in 0..bytes.size by block_size {
      checksum = Slot.receive(edit bytes[at..at + block_size]) else return received
      if checksum != crc.crc32c(0, bytes[at..at + block_size]) {
        channel.note_checksum_error()
        return received
      }

      received += 1
    }
  }

  received
}

// Returns the most blocks that the card can have taken.
fn send_blocks(edit channel: Channel, requests: [Request]) -> Size {
  first = requests[0].next_block()
  var sent = 0
  for each_request in requests {
    if each_request.is_done() { continue }
    if not each_request.continues(:write, first + sent) { break }
    for block in each_request.bytes_left().chunks(block_size) {
      reply = Slot.send(block, crc.crc32c(0, block))
      if reply is :rejected | :garbled { channel.note_checksum_error() }
      match reply {
        :acknowledged => sent += 1
        :rejected => return sent
        :garbled | :silent => return sent + 1
      }
    }
  }

  sent
}
