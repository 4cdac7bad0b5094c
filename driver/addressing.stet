// Turns a block number into the address that a card expects.

pub const block_size = 512

// A command's argument has 32 bits, which is what limits the first two. The third puts 8 more
// bits, the page, in a command of their own. `reach` is the most blocks that a card can have.
pub table Addressing | reach: Int {
  bytes              | 1 << 23
  blocks             | 1 << 32
  pages              | 1 << 40
}

pub data Address { page: u8? = none, offset: u32 }

// The byte of the card that an address stands for, or none if the card wouldn't understand it.
pub spec fn byte_at(addressing: Addressing, address: Address) -> Int? {
  match (addressing, address.page) {
    (:bytes, none) => Int(address.offset)
    (:blocks, none) => Int(address.offset) * 512
    (:pages, some(page)) => (Int(page) * 0x1_0000_0000 + Int(address.offset)) * 512
    else => none
  }
}

pub fn address_of(addressing: Addressing, block: Int) -> Address {
  require 0 <= block < addressing.reach

  // Block n starts at byte 512 n of the card, however it's addressed.
  claim byte_at(addressing, result) == block * 512
  claim never panics

  match addressing {
    :bytes => Address { offset: u32(block * block_size) }
    :blocks => Address { offset: u32(block) }
    :pages => Address { page: u8(block >> 32), offset: u32.wrap(block) }
  }
}

// A write to one block can't land on another.
pub proof fn blocks_never_share_an_address(addressing: Addressing, a: Int, b: Int) {
  require 0 <= a < b < addressing.reach

  claim address_of(addressing, a) != address_of(addressing, b)
}
