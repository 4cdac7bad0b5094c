// Carries out requests in order, joining adjacent ones into long transfers.
import crc
import ../protocol { Command, Slot }
import ./addressing { Address, block_size }
import ./channel { Channel }
import ./problem { Problem }
import ./request { Request, advance }

// The driver gives up after this many transfers in a row that move nothing.
const max_setbacks = 16

// An interrupted transfer is followed by another, from the first block that isn't done.
pub fn run(edit channel: Channel, edit requests: [Request]) {
  for at in 0..requests.size {
    var setbacks = 0
    while not requests[at].is_done() {
      decreases (requests[at].blocks_left(), max_setbacks - setbacks)

      left_before = requests[at].blocks_left()
      match requests[at].direction {
        :read => read(edit channel, edit requests[at..])
        :write => write(edit channel, edit requests[at..])
      }

      setbacks = if requests[at].blocks_left() < left_before { 0 } else { setbacks + 1 }
      if setbacks >= max_setbacks { fail Problem.stuck_at(requests[at].next_block()) }
    }
  }
}

// Makes one transfer, for the first request and as many after it as are adjacent.
fn read(edit channel: Channel, edit requests: [Request]) {
  require requests.size > 0 and not requests[0].is_done()

  claim before begin(_, _, address) { address == (old requests)[0].next_address() }
  claim requests[0].blocks_left() <= (old requests)[0].blocks_left()

  if begin(edit channel, :read, requests[0].next_address()) {
    received = receive_blocks(edit channel, edit requests)
    advance(edit requests, received)
  }

  channel.settle()
}

// The same, for writes.
fn write(edit channel: Channel, edit requests: [Request]) {
  require requests.size > 0 and not requests[0].is_done()

  claim before begin(_, _, address) { address == (old requests)[0].next_address() }
  claim requests[0].blocks_left() <= (old requests)[0].blocks_left()

  // Only the card's count marks blocks as written, and only if the card began this transfer.
  claim before advance(_, count) {
    last begin returned true
      and last Slot.command(command, _) returned :answered(stored)
      and command == :count
      and count == stored
  }

  if not begin(edit channel, :write, requests[0].next_address()) {
    // The card's count may still be that of an earlier transfer, so it mustn't be asked for.
    channel.settle()
    return
  }

  sent = send_blocks(edit channel, requests)
  channel.settle()
  stored = channel.ask(:count)
  if stored > sent { fail Problem.bad_answer }
  advance(edit requests, stored)
}

// Returns whether the card has certainly begun a transfer at this address. If not, it still may
// have.
fn begin(edit channel: Channel, command: Command, address: Address) -> Bool {
  // The card has accepted the page, if there is one, and the last command has the offset.
  claim if succeeds and result {
    last Slot.command(sent, offset) returned :answered(_)
      and sent == command
      and offset == address.offset
  }

  claim if succeeds and address.page is some(page) {
    Slot.command(:set_page, page) returned :answered(_)
  }

  if address.page is some(page) { _ = channel.ask(:set_page, page) }
  reply = Slot.command(command, address.offset)
  if reply is :garbled { channel.note_checksum_error() }
  reply is :answered(_)
}

// Returns how many blocks arrived intact, before the first that didn't.
fn receive_blocks(edit channel: Channel, edit requests: [Request]) -> Int {
  require requests.size > 0

  claim requests[0].blocks_left() == (old requests)[0].blocks_left()

  first = requests[0].next_block()
  var received = 0
  for edit request in requests {
    if request.is_done() { continue }
    if not request.continues(:read, first + received) { break }
    edit bytes = request.bytes_left()
    for at in 0..bytes.size by block_size {
      checksum = Slot.receive(edit bytes[at..at + block_size]) else return received
      if checksum != crc.crc32c(0, bytes[at..at + block_size]) {
        channel.note_checksum_error()
        return received
      }

      received += 1
    }
  }

  received
}

// Returns the most blocks that the card can have taken.
fn send_blocks(edit channel: Channel, requests: [Request]) -> Int {
  require requests.size > 0

  first = requests[0].next_block()
  var sent = 0
  for request in requests {
    if request.is_done() { continue }
    if not request.continues(:write, first + sent) { break }
    bytes = request.bytes_left()
    for at in 0..bytes.size by block_size {
      block = bytes[at..at + block_size]
      reply = Slot.send(block, crc.crc32c(0, block))
      if reply is :rejected | :garbled { channel.note_checksum_error() }
      match reply {
        :acknowledged => sent += 1
        :rejected => return sent
        :garbled | :silent => return sent + 1
      }
    }
  }

  sent
}
