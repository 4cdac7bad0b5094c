// A read or a write of consecutive blocks, and how far it has got.
import ../protocol { Overtaken, Session, Slot }
import ./addressing { block_size }
import ./channel { Channel }
import ./handshake { Identity }
import ./ledger { Count, Direction, Ledger, Receipt }
import ./silence { is_refused }

// One mount of one card. An identity alone wouldn't do, since counterfeit cards share theirs.
pub data Mount { session: Session, identity: Identity }

pub type Request {
  pub readonly meant_for: Mount,
  pub readonly direction: Direction,
  pub readonly first_block: Size,
  bytes: List<u8>,

  // How many of its blocks, from the first on, are known to have been read or stored.
  pub readonly blocks_done: Size = 0,

  // For a write, how many blocks after those await the card's count, and the number of the write
  // transfer that sent them.
  blocks_uncounted: Size = 0,
  internal readonly sent_in_write: Size = 0,

  // For a read, the number of the latest write transfer before its blocks arrived.
  read_after_write: Size = 0,

  // The evidence for the claims below, which a build leaves out.
  receipts: ProofOnly<List<Receipt>> = proof_only([]),
  counts: ProofOnly<List<Count>> = proof_only([]),
}
  where bytes.size % block_size == 0
      and (blocks_done + blocks_uncounted) * block_size <= bytes.size,
    first_block + bytes.size / block_size <= meant_for.identity.block_count,
    direction == :write or blocks_uncounted == 0
  // Each block that's done or was sent went over the bus with these bytes, as that block of the
  // card.
  claim @receipts.size == @blocks_done + @blocks_uncounted
  claim every at, receipt in @receipts {
    receipt.direction == @direction
      and receipt.block == @first_block + at
      and receipt.data == @bytes[at * 512..at * 512 + 512]
  }

  // A write's block is only done if the card counted it, in the transfer that carried it.
  claim if @direction == :write {
    every at in 0..@blocks_done {
      any count in @counts { count.covers(@receipts[at]) }
    }
  }
  claim every at in @blocks_done..@receipts.size { @receipts[at].latest_write == @sent_in_write }

  // No write began between any two of a read's blocks, so they're what the card held at one time.
  claim if @direction == :read {
    every receipt in @receipts { receipt.latest_write == @read_after_write }
  }

pub fn new(
  meant_for: Mount,
  direction: Direction,
  first_block: Size,
  take bytes: List<u8>,
) -> Request {
  require bytes.size % block_size == 0
  require first_block + bytes.size / block_size <= meant_for.identity.block_count

  Request { meant_for, direction, first_block, bytes }
}

pub fn Request.block_count(self) -> Size { @bytes.size / block_size }

pub fn Request.is_done(self) -> Bool {
  claim result == (@blocks_done * 512 == @bytes.size)

  @blocks_done == @block_count()
}

spec fn Request.asks_the_same_as(self, earlier: Request) -> Bool {
  @meant_for == earlier.meant_for
    and @direction == earlier.direction
    and @first_block == earlier.first_block
    and @bytes.size == earlier.bytes.size
    and (@direction == :read or @bytes == earlier.bytes)
}

// Whether it still asks for the same thing, and has lost none of its progress.
internal spec fn Request.continues(self, earlier: Request) -> Bool {
  @asks_the_same_as(earlier)
    and @blocks_done >= earlier.blocks_done
    and (@direction == :write
      or earlier.blocks_done == 0
      or @read_after_write == earlier.read_after_write)
}

// Whether each request continues, except that a read which was or became stale may have restarted.
pub spec fn all_continue(
  requests: [Request],
  earlier: [Request],
  ledger: Ledger,
  earlier_ledger: Ledger,
) -> Bool {
  requests.size == earlier.size
    and ledger.latest_write >= earlier_ledger.latest_write
    and every at in 0..requests.size {
      if earlier[at].is_stale(earlier_ledger) or earlier[at].is_stale(ledger) {
        requests[at].asks_the_same_as(earlier[at])
      } else {
        requests[at].continues(earlier[at])
      }
    }
}

// All of a write's data, or as much of a read's as has arrived intact.
pub fn Request.data(self) -> [u8] {
  claim if @direction == :write {
    result == @bytes
  } else {
    result.size == @receipts.size * 512
      and every at, receipt in @receipts { result[at * 512..at * 512 + 512] == receipt.data }
  }

  if @direction == :read { @bytes[..@blocks_done * block_size] } else { @bytes[..] }
}

// The same, without a copy.
pub fn Request.into_data(take self) -> List<u8> {
  claim result == (old self).data()

  size = @data().size
  var bytes = take @bytes
  bytes.truncate(size)
  bytes
}

internal fn Request.blocks_left(self) -> Size { @block_count() - @blocks_done }

internal fn Request.next_block(self) -> Int { @first_block + @blocks_done }

internal fn Request.awaits_count(self) -> Bool { @blocks_uncounted > 0 }

// Whether it's an unfinished read whose blocks may have been written over. Any write counts, so
// that the ledger needn't remember where each one went.
internal fn Request.is_stale(self, ledger: Ledger) -> Bool {
  // `all_continue` lets a stale request lose its progress, so nothing else may count as one.
  claim if result {
    @direction == :read
      and 0 < @receipts.size * 512 < @bytes.size
      and @receipts[0].latest_write != ledger.latest_write
  }

  @direction == :read
    and @blocks_done > 0
    and not @is_done()
    and @read_after_write != ledger.latest_write
}

internal fn Request.restart_if_stale(edit self, ledger: Ledger) {
  claim if (old self).is_stale(ledger) {
    @blocks_done == 0 and @asks_the_same_as(old self)
  } else {
    identical(self, old self)
  }

  if @is_stale(ledger) {
    @blocks_done = 0
    @receipts = proof_only([])
  }
}

// Receives the blocks that are left, until the transfer is interrupted. This isn't a method, since
// the rule on who may move blocks takes a Request's methods to be open to the package's users.
internal fn receive_rest(edit ledger: Ledger, edit channel: Channel, edit request: Request) {
  require request.direction == :read
  proved require ledger.is_at(:read, request.next_block()) and channel.may_move_block()
  proved require not request.is_done() and not request.is_stale(ledger)

  claim if is_refused() { fails Overtaken {} } else { succeeds }
  claim request.continues(old request)
  claim channel.setting == old channel.setting and (ledger.flow is none or channel.may_move_block())

  request.read_after_write = ledger.latest_write
  while not request.is_done() and ledger.flow is not none {
    invariant ledger.flow is none
      or (ledger.is_at(:read, request.next_block()) and channel.may_move_block())

    at = request.blocks_done * block_size
    receipt = ledger.receive(edit channel, edit request.bytes[at..at + block_size]) else return
    request.receipts = proof_only(request.receipts + [receipt])
    request.blocks_done += 1
  }
}

// Sends them, in the same way. They aren't done until the card has counted them.
internal fn send_rest(edit ledger: Ledger, edit channel: Channel, edit request: Request) {
  require request.direction == :write
  proved require ledger.is_at(:write, request.next_block())
    and not request.awaits_count()
    and channel.may_move_block()

  claim if is_refused() { fails Overtaken {} } else { succeeds }
  claim request.continues(old request)
  claim channel.setting == old channel.setting and (ledger.flow is none or channel.may_move_block())

  // Every block that it sends awaits this transfer's count. One that the slot refused wasn't sent.
  claim request.sent_in_write == ledger.latest_write
    and request.blocks_uncounted == Slot.send.calls.size - if fails { 1 } else { 0 }
  claim if succeeds { ledger.keeps_block_alone() }

  request.sent_in_write = ledger.latest_write
  while request.blocks_uncounted < request.blocks_left() and ledger.flow is not none {
    invariant ledger.flow is none
      or (ledger.is_at(:write, request.next_block() + request.blocks_uncounted)
        and channel.may_move_block())

    at = (request.blocks_done + request.blocks_uncounted) * block_size
    receipt = ledger.send(edit channel, request.bytes[at..at + block_size])
    request.receipts = proof_only(request.receipts + [receipt])
    request.blocks_uncounted += 1
  }
}

// Where a write goes on from: its own transfer's count, as far as that's among the blocks it sent.
internal spec fn Request.resumes_at(self, count: Count?) -> Int {
  next = @first_block + @blocks_done
  if count is some(known) and known.write_number == @sent_in_write {
    max(next, min(known.end, next + @blocks_uncounted))
  } else {
    next
  }
}

// Marks as done the blocks that were sent and that the count covers. The rest have to be sent
// again.
internal fn Request.credit(edit self, count: Count?) {
  claim @next_block() == (old self).resumes_at(count)
  claim not @awaits_count() and @continues(old self)

  if count is some(known) and known.write_number == @sent_in_write and known.end > @next_block() {
    stored = min(known.end - @next_block(), @blocks_uncounted)
    @blocks_uncounted -= stored
    @blocks_done += stored
    @counts = proof_only(@counts + [known])
  }

  @receipts = proof_only(@receipts[..@blocks_done])
  @blocks_uncounted = 0
}

// The same, for a count that came after the run that sent them had failed.
internal fn Request.credit_late_count(edit self, ledger: Ledger) {
  proved require not ledger.is_count_owed

  claim @next_block() == (old self).resumes_at(ledger.late_count(old @sent_in_write))
  claim not @awaits_count() and @continues(old self)

  if @awaits_count() { @credit(ledger.late_count(@sent_in_write)) }
}
