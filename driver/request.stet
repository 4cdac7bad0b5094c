// A read or a write of consecutive blocks, and how far it has got.
import ./addressing { block_size }
import ./handshake { Identity }

pub type Direction = read | write

// One mount of one card. An identity alone wouldn't do, since counterfeit cards share theirs.
pub data Mount { session: Int, identity: Identity }

pub type Request {
  pub readonly meant_for: Mount,
  pub readonly direction: Direction,
  pub readonly first_block: Size,
  bytes: List<u8>,

  // How many of its blocks, from the first on, are known to have been read or stored.
  pub readonly blocks_done: Size = 0,
} where bytes.size % block_size == 0 and blocks_done * block_size <= bytes.size

pub fn new(
  meant_for: Mount,
  direction: Direction,
  first_block: Size,
  take bytes: List<u8>,
) -> Request {
  require bytes.size % block_size == 0

  Request { meant_for, direction, first_block, bytes }
}

pub fn Request.block_count(self) -> Size { @bytes.size / block_size }

pub fn Request.is_done(self) -> Bool { @blocks_done == @block_count() }

// All of a write's data, or as much of a read's as has arrived intact.
pub fn Request.data(self) -> [u8] {
  if @direction == :read { @bytes[..@blocks_done * block_size] } else { @bytes[..] }
}

// The same, without a copy.
pub fn Request.into_data(take self) -> List<u8> {
  size = @data().size
  var bytes = take @bytes
  bytes.truncate(size)
  bytes
}

internal fn Request.next_block(self) -> Int { @first_block + @blocks_done }

// Whether what's left of it can join a transfer that has reached `block`.
internal fn Request.continues(self, direction: Direction, block: Int) -> Bool {
  @direction == direction and @next_block() == block
}

internal fn Request.bytes_left(self) -> edit [u8] { @bytes[@blocks_done * block_size..] }

// Marks the next `count` blocks of these requests as done.
internal fn advance(edit requests: [Request], count: Size) {
  var left = count
  for edit request in requests {
    if left == 0 { break }
    share = min(left, request.block_count() - request.blocks_done)
    request.blocks_done += share
    left -= share
  }
}
