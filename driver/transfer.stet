// Carries out requests in order, joining adjacent ones into long transfers.
import ../protocol { Overtaken, Slot }
import ./channel { Channel, is_slot_tuned }
import ./ledger { Count, Ledger, WriteLimit }
import ./problem { Problem }
import ./request { Request, all_continue, receive_rest, send_rest }
import ./retries { Retries }
import ./silence { is_refused }

spec fn are_counted(requests: [Request]) -> Bool {
  every request in requests { not request.awaits_count() }
}

// Whether a transfer may begin.
spec fn is_ready(ledger: Ledger, channel: Channel, requests: [Request]) -> Bool {
  not ledger.is_count_owed and not channel.needs_tuning and are_counted(requests)
}

// Whether all the blocks that await a count were sent in the write that the card is still counting.
spec fn await_latest_count(requests: [Request], ledger: Ledger) -> Bool {
  every request in requests {
    if request.awaits_count() {
      request.sent_in_write == ledger.latest_write and ledger.is_count_owed
    }
  }
}

// Settles any write that an earlier run left uncounted, and then finishes each request in turn.
pub fn run(edit ledger: Ledger, edit channel: Channel, edit requests: [Request]) {
  proved require not channel.needs_tuning

  claim if is_refused() { fails Overtaken {} }
  claim never uses Slot except [
    Channel.tune_if_spent,
    Ledger.ask_for_late_count,
    Ledger.begin,
    Ledger.receive,
    Ledger.send,
    Ledger.finish,
  ]

  // Card.run's rules on the session and the setting are repeated here and below, which keeps their
  // proofs short.
  claim channel.keeps_track_of_setting(old channel)
  claim before Slot.send(session, _, _) { session == old channel.session }
  claim before Slot.receive(session, _) { session == old channel.session }
  claim before Slot.command(session, command, _) {
    session == old channel.session and command != :wake
  }

  claim before Slot.send(_, _, _) { is_slot_tuned(old channel) }
  claim before Ledger.receive(_, _, _) { is_slot_tuned(old channel) }
  claim never fails :wrong_card
  claim if succeeds {
    every request in requests { request.is_done() }
  }

  // The block that's blamed is the first in the list that isn't done. The last transfer was for
  // that block, and if it was a write, sent no other.
  claim if fails :stuck_at(block) {
    last transfer_once(_, _, rest, write_limit) returned _
      and write_limit == 1
      and 0 < rest.size <= requests.size
      and identical(rest[0], requests[requests.size - rest.size])
      and not rest[0].is_done()
      and rest[0].next_block() == block
      and every earlier in 0..requests.size - rest.size { requests[earlier].is_done() }
  }

  claim all_continue(requests, old requests, ledger, old ledger)

  ledger.ask_for_late_count(edit channel)
  credit_late_counts(ledger, edit requests)

  var retries = Retries()
  for at in 0..requests.size {
    invariant is_ready(ledger, channel, requests) and retries.setbacks == 0
    invariant all_continue(requests, old requests, ledger, old ledger)
    invariant every earlier in 0..at { requests[earlier].is_done() }
    invariant channel.keeps_track_of_setting(old channel) and not is_refused()

    finish_first(edit ledger, edit channel, edit requests[at..], edit retries)
  }
}

// Gives each request the count that it was still waiting for when an earlier run failed.
fn credit_late_counts(ledger: Ledger, edit requests: [Request]) {
  proved require not ledger.is_count_owed

  claim all_continue(requests, old requests, ledger, ledger) and are_counted(requests)
  claim every at, earlier in old requests {
    requests[at].next_block() == earlier.resumes_at(ledger.late_count(earlier.sent_in_write))
  }

  for at in 0..requests.size { requests[at].credit_late_count(ledger) }
}

// Makes transfers until the first request is done, each from its first block that isn't. They may
// also carry the requests after it.
fn finish_first(
  edit ledger: Ledger,
  edit channel: Channel,
  edit requests: [Request],
  edit retries: Retries,
) {
  proved require requests.size > 0 and is_ready(ledger, channel, requests) and retries.setbacks == 0

  claim if is_refused() { fails Overtaken {} }
  claim if succeeds {
    requests[0].is_done() and is_ready(ledger, channel, requests) and retries.setbacks == 0
  }

  claim channel.keeps_track_of_setting(old channel)
  claim before Slot.send(session, _, _) { session == old channel.session }
  claim before Slot.receive(session, _) { session == old channel.session }
  claim before Slot.command(session, command, _) {
    session == old channel.session and command != :wake
  }

  claim before Slot.send(_, _, _) { is_slot_tuned(old channel) }
  claim before Ledger.receive(_, _, _) { is_slot_tuned(old channel) }
  claim never fails :wrong_card
  claim if fails :stuck_at(block) {
    last transfer_once(_, _, rest, write_limit) returned _
      and write_limit == 1
      and rest.size == requests.size
      and identical(rest[0], requests[0])
      and not rest[0].is_done()
      and rest[0].next_block() == block
  }

  claim all_continue(requests, old requests, ledger, old ledger)

  // This can't be left to `move_blocks`, since it decides where the transfer begins.
  requests[0].restart_if_stale(ledger)
  while not requests[0].is_done() {
    decreases (requests[0].blocks_left(), retries.tries_left())
    invariant is_ready(ledger, channel, requests) and not requests[0].is_stale(ledger)
    invariant retries.tries_left() > 0 and (retries.setbacks == 0 or not requests[0].is_done())
    invariant all_continue(requests, old requests, ledger, old ledger)
    invariant channel.keeps_track_of_setting(old channel) and not is_refused()

    start = requests[0].next_block()
    count = transfer_once(edit ledger, edit channel, edit requests, retries.write_limit())
    if count is some(known) {
      retries.note_count(taken: ledger.blocks_moved, stored: known.stored)
    }

    retries.note_transfer(made_progress: requests[0].next_block() > start)
    if retries.tries_left() == 0 { fail Problem.stuck_at(start) }
  }
}

// Makes one transfer, for the first request and as many after it as are adjacent. Returns the
// card's count, if it began a write.
fn transfer_once(
  edit ledger: Ledger,
  edit channel: Channel,
  edit requests: [Request],
  write_limit: WriteLimit?,
) -> Count? {
  require requests.size > 0 and not requests[0].is_done()
  proved require is_ready(ledger, channel, requests) and not requests[0].is_stale(ledger)

  claim if is_refused() { fails Overtaken {} }
  claim if succeeds { is_ready(ledger, channel, requests) }

  claim channel.keeps_track_of_setting(old channel)
  claim before Slot.send(session, _, _) { session == old channel.session }
  claim before Slot.receive(session, _) { session == old channel.session }
  claim before Slot.command(session, command, _) {
    session == old channel.session and command != :wake
  }

  claim before Slot.send(_, _, _) { is_slot_tuned(old channel) }
  claim before Ledger.receive(_, _, _) { is_slot_tuned(old channel) }
  claim never fails :wrong_card
  claim never fails :stuck_at(_)
  claim if succeeds and write_limit == 1 { Slot.send.calls.size <= 1 }

  // It begins at the first block that isn't done, addressed as that request's card expects.
  spec first = (old requests)[0]
  claim before Ledger.begin(_, _, direction, addressing, block, _) {
    direction == first.direction
      and addressing == first.meant_for.identity.generation.addressing
      and block == first.first_block + first.blocks_done
  }

  // What was sent gets this transfer's count, now or in a later run, unless that can't be right.
  claim if succeeds {
    last move_blocks(_, _, moved) returned _
      and last Ledger.finish returned count
      and moved.size == requests.size
      and every at in 0..moved.size { requests[at].next_block() == moved[at].resumes_at(count) }
  }

  claim before Request.credit(request, count) {
    not request.awaits_count()
      or (count is some(known) and known.write_number == request.sent_in_write)
  }

  claim if fails { await_latest_count(requests, ledger) or fails :bad_answer }

  // The first request doesn't start again, so `finish_first` can't go around in circles.
  claim if succeeds {
    requests[0].continues(first) and not requests[0].is_stale(ledger)
  }

  claim all_continue(requests, old requests, ledger, old ledger)

  channel.tune_if_spent()
  addressing = requests[0].meant_for.identity.generation.addressing
  ledger.begin(
    edit channel,
    requests[0].direction,
    addressing,
    requests[0].next_block(),
    write_limit,
  )
  joined = move_blocks(edit ledger, edit channel, edit requests)
  count = ledger.finish(edit channel)
  spec moved = requests
  for at in 0..joined {
    invariant every other in 0..at {
      requests[other].next_block() == moved[other].resumes_at(count)
    }

    invariant every other in at..requests.size { identical(requests[other], moved[other]) }
    invariant all_continue(requests, old requests, ledger, old ledger)
    invariant every other in 0..requests.size {
      at <= other < joined or not requests[other].awaits_count()
    }

    invariant every request in requests {
      not request.awaits_count()
        or (count is some(known) and known.write_number == request.sent_in_write)
    }

    requests[at].credit(count)
  }

  count
}

// Returns how many of the requests the transfer reached.
fn move_blocks(edit ledger: Ledger, edit channel: Channel, edit requests: [Request]) -> Size {
  proved require are_counted(requests) and (ledger.flow is none or channel.may_move_block())
  proved require requests.size > 0 and not requests[0].is_stale(ledger)

  claim if is_refused() { fails Overtaken {} } else { succeeds }
  claim channel.setting == old channel.setting
    and (channel.needs_tuning or not old channel.needs_tuning)
  claim await_latest_count(requests, ledger)
  claim if succeeds { ledger.keeps_block_alone() }
  claim if succeeds { result <= requests.size and are_counted(requests[result..]) }
  claim if succeeds { not requests[0].is_stale(ledger) }
  claim all_continue(requests, old requests, ledger, old ledger)

  for at in 0..requests.size {
    invariant are_counted(requests[at..])
    invariant ledger.flow is none or channel.may_move_block()

    if ledger.flow is none { return at }
    edit request = requests[at]
    if request.is_done() { continue }

    // A read that joins this transfer gets here before `finish_first` has seen it. During a write
    // it's left alone, since the run hasn't reached it until that write has been counted.
    if ledger.flow == :read { request.restart_if_stale(ledger) }
    if not ledger.is_at(request.direction, request.next_block()) { return at }
    match request.direction {
      :read => receive_rest(edit ledger, edit channel, edit request)
      :write => send_rest(edit ledger, edit channel, edit request)
    }
  }

  requests.size
}
