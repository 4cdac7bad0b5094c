// Carries out requests in order, joining adjacent ones into long transfers.
import ../protocol { Slot }
import ./channel { Channel, is_delay_tuned }
import ./ledger { Ledger }
import ./problem { Problem }
import ./request { Request, all_continue, receive_rest, send_rest }

// The driver gives up after this many transfers in a row that move nothing.
const max_setbacks = 16

spec fn are_counted(requests: [Request]) -> Bool {
  every request in requests { not request.awaits_count() }
}

// An interrupted transfer is followed by another, from the first block that isn't done.
pub fn run(edit ledger: Ledger, edit channel: Channel, edit requests: [Request]) {
  proved require not channel.needs_tuning

  claim never uses Slot except [
    Ledger.catch_up,
    Ledger.begin,
    Ledger.receive,
    Ledger.send,
    Ledger.finish,
  ]
  claim channel.keeps_track_of_delay(old channel)
  claim before Slot.send(_, _) { is_delay_tuned(old channel) }
  claim before Ledger.receive(_, _, _) { is_delay_tuned(old channel) }
  claim never fails :wrong_card
  claim if succeeds {
    every request in requests { request.is_done() }
  }

  claim all_continue(requests, old requests)

  ledger.catch_up(edit channel)
  for at in 0..requests.size {
    invariant all_continue(requests, old requests)
    invariant every earlier in 0..at { not requests[earlier].awaits_count() }

    requests[at].catch_up(ledger)
  }

  for at in 0..requests.size {
    invariant not ledger.is_count_owed
      and are_counted(requests)
      and all_continue(requests, old requests)
    invariant every earlier in 0..at { requests[earlier].is_done() }
    invariant not channel.needs_tuning and channel.keeps_track_of_delay(old channel)

    var setbacks = 0
    while not requests[at].is_done() {
      decreases (requests[at].blocks_left(), max_setbacks - setbacks)
      invariant not ledger.is_count_owed
        and are_counted(requests)
        and all_continue(requests, old requests)
      invariant every earlier in 0..at { requests[earlier].is_done() }
      invariant not channel.needs_tuning and channel.keeps_track_of_delay(old channel)

      left_before = requests[at].blocks_left()
      transfer_once(edit ledger, edit channel, edit requests[at..])
      setbacks = if requests[at].blocks_left() < left_before { 0 } else { setbacks + 1 }
      if setbacks >= max_setbacks { fail Problem.stuck_at(requests[at].next_block()) }
    }
  }
}

// Makes one transfer, for the first request and as many after it as are adjacent.
fn transfer_once(edit ledger: Ledger, edit channel: Channel, edit requests: [Request]) {
  require requests.size > 0 and not requests[0].is_done()
  proved require not ledger.is_count_owed and not channel.needs_tuning and are_counted(requests)

  claim if succeeds {
    not ledger.is_count_owed and not channel.needs_tuning and are_counted(requests)
  }

  claim channel.keeps_track_of_delay(old channel)
  claim before Slot.send(_, _) { is_delay_tuned(old channel) }
  claim before Ledger.receive(_, _, _) { is_delay_tuned(old channel) }
  claim never fails :wrong_card

  // It begins at the first block that isn't done, addressed as that request's card expects.
  spec first = (old requests)[0]
  claim before Ledger.begin(_, _, direction, addressing, block) {
    direction == first.direction
      and addressing == first.meant_for.identity.generation.addressing
      and block == first.first_block + first.blocks_done
  }

  claim all_continue(requests, old requests)

  addressing = requests[0].meant_for.identity.generation.addressing
  ledger.begin(edit channel, requests[0].direction, addressing, requests[0].next_block())
  joined = move_blocks(edit ledger, edit channel, edit requests)
  count = ledger.finish(edit channel)
  for at in 0..joined {
    invariant all_continue(requests, old requests)
    invariant every other in 0..requests.size {
      at <= other < joined or not requests[other].awaits_count()
    }

    requests[at].credit(count)
  }
}

// Returns how many of the requests the transfer reached.
fn move_blocks(edit ledger: Ledger, edit channel: Channel, edit requests: [Request]) -> Size {
  proved require are_counted(requests) and (ledger.flow is none or not channel.needs_tuning)

  claim channel.window == old channel.window
    and (channel.needs_tuning or not old channel.needs_tuning)
  claim result <= requests.size and are_counted(requests[result..])
  claim all_continue(requests, old requests)

  for at in 0..requests.size {
    invariant are_counted(requests[at..]) and all_continue(requests, old requests)
    invariant ledger.flow is none or not channel.needs_tuning

    if ledger.flow is none { return at }
    edit request = requests[at]
    if request.is_done() { continue }
    if not ledger.is_at(request.direction, request.next_block()) { return at }
    match request.direction {
      :read => receive_rest(edit ledger, edit channel, edit request)
      :write => send_rest(edit ledger, edit channel, edit request)
    }
  }

  requests.size
}
