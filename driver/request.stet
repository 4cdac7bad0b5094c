// A read or a write of consecutive blocks, and how far it has got.
import ../protocol { Session }
import ./addressing { Address, address_of, block_size, byte_at }
import ./handshake { Identity }

pub type Direction = read | write

// One mount of one card. An identity alone wouldn't do, since counterfeit cards share theirs.
pub data Mount { session: Session, identity: Identity }

pub type Request {
  pub readonly meant_for: Mount,
  pub readonly direction: Direction,
  pub readonly first_block: Size,
  bytes: List<u8>,

  // How many of its blocks, from the first on, are known to have been read or stored.
  pub readonly blocks_done: Size = 0,
}
  where bytes.size % block_size == 0 and blocks_done * block_size <= bytes.size,
    first_block + bytes.size / block_size <= meant_for.identity.block_count

pub fn new(
  meant_for: Mount,
  direction: Direction,
  first_block: Size,
  take bytes: List<u8>,
) -> Request {
  require bytes.size % block_size == 0
  require first_block + bytes.size / block_size <= meant_for.identity.block_count

  Request { meant_for, direction, first_block, bytes }
}

pub fn Request.block_count(self) -> Size { @bytes.size / block_size }

pub fn Request.is_done(self) -> Bool { @blocks_done == @block_count() }

// All of a write's data, or as much of a read's as has arrived intact.
pub fn Request.data(self) -> [u8] {
  if @direction == :read { @bytes[..@blocks_done * block_size] } else { @bytes[..] }
}

// The same, without a copy.
pub fn Request.into_data(take self) -> List<u8> {
  size = @data().size
  var bytes = take @bytes
  bytes.truncate(size)
  bytes
}

internal fn Request.blocks_left(self) -> Size { @block_count() - @blocks_done }

internal fn Request.next_block(self) -> Int { @first_block + @blocks_done }

// The address of the next block, as the card that it's meant for expects it.
internal fn Request.next_address(self) -> Address {
  require not @is_done()

  claim byte_at(@meant_for.identity.generation.addressing, result)
    == (@first_block + @blocks_done) * 512

  address_of(@meant_for.identity.generation.addressing, @next_block())
}

// Whether what's left of it can join a transfer that has reached `block`.
internal fn Request.continues(self, direction: Direction, block: Int) -> Bool {
  @direction == direction and @next_block() == block
}

internal fn Request.bytes_left(self) -> edit [u8] { @bytes[@blocks_done * block_size..] }

// Marks the next `count` blocks of these requests as done.
internal fn advance(edit requests: [Request], count: Int) {
  require count >= 0

  claim every at in 0..requests.size {
    requests[at].blocks_left() <= (old requests)[at].blocks_left()
  }

  var left = count
  for edit request in requests {
    if left == 0 { break }
    share = min(left, request.blocks_left())
    request.blocks_done += share
    left -= share
  }
}
