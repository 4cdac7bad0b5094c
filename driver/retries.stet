// Decides how a run goes on after a setback, which is a transfer that gets no block done: how much
// the next write may send, and when to give up.
import ./ledger { WriteLimit }

const max_setbacks = 16

// Each run has its own. It outlives a request, since a lost transfer may have joined many.
pub type Retries {
  pub readonly setbacks: Size = 0,  // How many there have been in a row.

  // How many of the next blocks the card has already taken and lost, in a write that stored none.
  blocks_lost: Size = 0,
}

pub fn Retries.new() -> Retries { Retries {} }

// A bad block can cost the card the good ones in its buffer. So after a setback, a block is sent
// alone, and only it can be to blame. Then the rest of those that were lost go half at a time,
// since even one that was acknowledged may be the bad one, and one at a time is slow for a large
// buffer.
pub fn Retries.write_limit(self) -> WriteLimit? {
  if @setbacks > 0 { return 1 }
  if @blocks_lost > 0 { @blocks_lost.ceil_div(2) } else { none }
}

// How many more setbacks it would take for the run to give up.
pub fn Retries.tries_left(self) -> Int { max_setbacks - @setbacks }

pub fn Retries.note_transfer(edit self, made_progress: Bool) {
  proved require @tries_left() > 0

  @setbacks = if made_progress { 0 } else { @setbacks + 1 }
}

// Notes how many blocks of a write transfer the card may have taken, and how many it stored.
pub fn Retries.note_count(edit self, taken: Size, stored: Size) {
  @blocks_lost = if stored == 0 { taken } else { @blocks_lost - min(stored, @blocks_lost) }
}
