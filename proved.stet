// Laws that join the driver to the simulator. This file is only here for its proofs. It imports
// every pub module, so that cardhost.stet's rule on who sends blocks is checked against them all.
import ./cardhost
import ./driver/addressing { address_of }
import ./protocol { Generation }
import ./simulation/card
import ./simulator

// The driver and the simulated card work out addresses separately, and agree on every block.
pub proof fn a_card_finds_the_block_that_was_meant(generation: Generation, block: Int) {
  require 0 <= block < generation.addressing.reach

  spec address = address_of(generation.addressing, block)
  claim card.block_at(generation, address.page else 0, address.offset) == block
}
