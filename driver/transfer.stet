// Carries out requests in order, joining adjacent ones into long transfers.
import ../protocol { Overtaken, Slot }
import ./channel { Channel, is_slot_tuned }
import ./ledger { Count, Ledger, WriteLimit }
import ./problem { Problem }
import ./request { Request, all_continue, receive_rest, send_rest }
import ./silence { is_refused }

// The driver gives up after this many transfers in a row that move nothing.
const max_setbacks = 16

spec fn are_counted(requests: [Request]) -> Bool {
  every request in requests { not request.awaits_count() }
}

// Whether a transfer may begin.
spec fn is_ready(ledger: Ledger, channel: Channel, requests: [Request]) -> Bool {
  not ledger.is_count_owed and not channel.needs_tuning and are_counted(requests)
}

// Whether all the blocks that await a count were sent in the write that the card is still counting.
spec fn await_latest_count(requests: [Request], ledger: Ledger) -> Bool {
  every request in requests {
    if request.awaits_count() {
      request.sent_in_write == ledger.latest_write and ledger.is_count_owed
    }
  }
}

// An interrupted transfer is followed by another, from the first block that isn't done.
pub fn run(edit ledger: Ledger, edit channel: Channel, edit requests: [Request]) {
  proved require not channel.needs_tuning

  claim if is_refused() { fails Overtaken {} }
  claim never uses Slot except [
    Channel.tune_if_spent,
    Ledger.ask_for_late_count,
    Ledger.begin,
    Ledger.receive,
    Ledger.send,
    Ledger.finish,
  ]

  // Card.run's rules on the session and the setting are repeated here and below, which keeps their
  // proofs short.
  claim channel.keeps_track_of_setting(old channel)
  claim before Slot.send(session, _, _) { session == old channel.session }
  claim before Slot.send(_, _, _) { is_slot_tuned(old channel) }
  claim before Ledger.receive(_, _, _) { is_slot_tuned(old channel) }
  claim never fails :wrong_card
  claim if succeeds {
    every request in requests { request.is_done() }
  }

  // The block that's blamed is the first in the list that isn't done. The last transfer was for
  // that block, and if it was a write, sent no other.
  claim if fails :stuck_at(block) {
    last transfer_once(_, _, rest, write_limit) returned _
      and write_limit == 1
      and 0 < rest.size <= requests.size
      and identical(rest[0], requests[requests.size - rest.size])
      and not rest[0].is_done()
      and rest[0].next_block() == block
      and every earlier in 0..requests.size - rest.size { requests[earlier].is_done() }
  }

  claim all_continue(requests, old requests, ledger, old ledger)

  ledger.ask_for_late_count(edit channel)
  credit_late_counts(ledger, edit requests)

  // How many of the next blocks the card has already taken and lost, in a write that stored none.
  var blocks_lost: Size = 0
  for at in 0..requests.size {
    invariant is_ready(ledger, channel, requests)
    invariant all_continue(requests, old requests, ledger, old ledger)
    invariant every earlier in 0..at { requests[earlier].is_done() }
    invariant channel.keeps_track_of_setting(old channel) and not is_refused()

    requests[at].restart_if_stale(ledger)
    var blocks_left = requests[at].blocks_left(), setbacks = 0
    while not requests[at].is_done() {
      decreases (blocks_left, max_setbacks - setbacks)
      invariant blocks_left > 0 or requests[at].is_done()
      invariant is_ready(ledger, channel, requests)
      invariant all_continue(requests, old requests, ledger, old ledger)
      invariant every earlier in 0..at { requests[earlier].is_done() }
      invariant channel.keeps_track_of_setting(old channel) and not is_refused()

      limit = write_limit_after(setbacks, blocks_lost)
      if transfer_once(edit ledger, edit channel, edit requests[at..], limit) is some(count) {
        if count.stored == 0 { blocks_lost = ledger.blocks_moved }
        blocks_lost -= min(count.stored, blocks_lost)
      }

      if requests[at].blocks_left() < blocks_left {
        (blocks_left, setbacks) = (requests[at].blocks_left(), 0)
      } else {
        setbacks += 1
      }

      if setbacks >= max_setbacks { fail Problem.stuck_at(requests[at].next_block()) }
    }
  }
}

// A bad block can cost the card the good ones in its buffer. So after a setback, a block is sent
// alone, and only it can be to blame. Then the rest of those that were lost go half at a time,
// since even one that was acknowledged may be the bad one, and one at a time is slow for a large
// buffer.
fn write_limit_after(setbacks: Int, blocks_lost: Size) -> WriteLimit? {
  if setbacks > 0 { return 1 }
  if blocks_lost > 0 { blocks_lost.ceil_div(2) } else { none }
}

// Gives each request the count that it was still waiting for when an earlier run failed.
fn credit_late_counts(ledger: Ledger, edit requests: [Request]) {
  proved require not ledger.is_count_owed

  claim all_continue(requests, old requests, ledger, ledger) and are_counted(requests)
  claim every at, earlier in old requests {
    requests[at].next_block() == earlier.resumes_at(ledger.late_count(earlier.sent_in_write))
  }

  for at in 0..requests.size {
    invariant all_continue(requests, old requests, ledger, ledger)

    requests[at].credit_late_count(ledger)
  }
}

// Makes one transfer, for the first request and as many after it as are adjacent. Returns the
// card's count, if it began a write.
fn transfer_once(
  edit ledger: Ledger,
  edit channel: Channel,
  edit requests: [Request],
  write_limit: WriteLimit?,
) -> Count? {
  require requests.size > 0 and not requests[0].is_done()
  proved require is_ready(ledger, channel, requests)

  claim if is_refused() { fails Overtaken {} }
  claim if succeeds { is_ready(ledger, channel, requests) }

  claim channel.keeps_track_of_setting(old channel)
  claim before Slot.send(session, _, _) { session == old channel.session }
  claim before Slot.send(_, _, _) { is_slot_tuned(old channel) }
  claim before Ledger.receive(_, _, _) { is_slot_tuned(old channel) }
  claim never fails :wrong_card
  claim never fails :stuck_at(_)
  claim if succeeds and write_limit == 1 { Slot.send.calls.size <= 1 }

  // It begins at the first block that isn't done, addressed as that request's card expects.
  spec first = (old requests)[0]
  claim before Ledger.begin(_, _, direction, addressing, block, _) {
    direction == first.direction
      and addressing == first.meant_for.identity.generation.addressing
      and block == first.first_block + first.blocks_done
  }

  // What was sent gets this transfer's count, now or in a later run, unless that can't be right.
  claim if succeeds {
    last move_blocks(_, _, moved) returned _
      and last Ledger.finish returned count
      and moved.size == requests.size
      and every at in 0..moved.size { requests[at].next_block() == moved[at].resumes_at(count) }
  }

  claim before Request.credit(request, count) {
    not request.awaits_count()
      or (count is some(known) and known.write_number == request.sent_in_write)
  }

  claim if fails { await_latest_count(requests, ledger) or fails :bad_answer }
  claim all_continue(requests, old requests, ledger, old ledger)

  channel.tune_if_spent()
  prove not is_refused()
  addressing = requests[0].meant_for.identity.generation.addressing
  ledger.begin(
    edit channel,
    requests[0].direction,
    addressing,
    requests[0].next_block(),
    write_limit,
  )
  prove not is_refused()
  joined = move_blocks(edit ledger, edit channel, edit requests)
  prove not is_refused()
  count = ledger.finish(edit channel)
  prove not is_refused()
  spec moved = requests
  for at in 0..joined {
    invariant every other in 0..at {
      requests[other].next_block() == moved[other].resumes_at(count)
    }

    invariant every other in at..requests.size { identical(requests[other], moved[other]) }
    invariant all_continue(requests, old requests, ledger, old ledger)
    invariant every other in 0..requests.size {
      at <= other < joined or not requests[other].awaits_count()
    }

    invariant every request in requests {
      not request.awaits_count()
        or (count is some(known) and known.write_number == request.sent_in_write)
    }

    requests[at].credit(count)
  }

  count
}

// Returns how many of the requests the transfer reached.
fn move_blocks(edit ledger: Ledger, edit channel: Channel, edit requests: [Request]) -> Size {
  proved require are_counted(requests) and (ledger.flow is none or channel.may_move_block())

  claim if is_refused() { fails Overtaken {} } else { succeeds }
  claim channel.setting == old channel.setting
    and (channel.needs_tuning or not old channel.needs_tuning)
  claim await_latest_count(requests, ledger)
  claim if succeeds { ledger.keeps_block_alone() }
  claim if succeeds { result <= requests.size and are_counted(requests[result..]) }
  claim all_continue(requests, old requests, ledger, old ledger)

  for at in 0..requests.size {
    invariant are_counted(requests[at..])
    invariant all_continue(requests, old requests, ledger, old ledger)
    invariant await_latest_count(requests, ledger)
    invariant ledger.flow is none or channel.may_move_block()
    invariant ledger.keeps_block_alone()

    if ledger.flow is none { return at }
    edit request = requests[at]
    if request.is_done() { continue }

    // The run hasn't reached a read until the writes before it have been counted.
    if ledger.flow == :read { request.restart_if_stale(ledger) }
    if not ledger.is_at(request.direction, request.next_block()) { return at }
    match request.direction {
      :read => receive_rest(edit ledger, edit channel, edit request)
      :write => send_rest(edit ledger, edit channel, edit request)
    }
  }

  requests.size
}
