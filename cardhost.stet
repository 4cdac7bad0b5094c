// A driver for removable memory cards. Provide the port `protocol.Slot`, call `mount`, and use the
// Card that it returns until that fails with `:no_card`, or keeps failing with `:card_changed`.

pub module

// No answer from a card, however wrong, can crash the driver.
must only panic explicitly

import ./driver/agreement
import ./driver/channel { Channel, is_slot_tuned }
import ./driver/handshake { is_offered }
import ./driver/ledger { Ledger }
import ./driver/problem
import ./driver/request
import ./driver/silence { is_refused }
import ./driver/transfer
import ./driver/tuning
import ./driver/window
import ./protocol { Link, Overtaken, Session, Slot, Tag }

pub const block_size = protocol.block_size

pub type Direction = ledger.Direction
pub type Identity = handshake.Identity
pub type Mount = request.Mount
pub type Problem = problem.Problem
pub type Request = request.Request
pub type Window = window.Window

// Only `mount` and `Card.run` reach the slot, so their claims cover all that the driver does to it.
claim never uses Slot except [mount, Card.run]
claim never uses Slot.send except [Card.run]

// A Card keeps its ledger for life, so no two of its writes have the same number.
claim never uses Ledger.new except [mount]

// It keeps its channel too, so every later tuning has the same clocks and delays as the first.
claim never uses Channel.open except [mount]

const mount_tries = 3

// One card, for as long as it stays in the slot and has power. It can't be copied, since a copy
// wouldn't know that the other had changed the delay, or had begun another write.
pub unique type Card {
  pub readonly identity: Identity,
  pub readonly link: Link,  // Its clock is the one that the latest tuning to succeed chose.
  channel: Channel,
  ledger: Ledger,
}
  claim @link == @channel.setting.link
  claim every method {
    @channel.session == old @channel.session and @identity == old @identity
  }
  claim every method {
    @link.voltage == old @link.voltage and @link.width == old @link.width
  }
  claim every method { @channel.top_link == old @channel.top_link }
  claim every method { @channel.keeps_track_of_setting(old @channel) }

// Whether this link was the last to be set, and no power cycle has undone that.
spec fn is_linked_at(link: Link) -> Bool {
  last Slot.set_link(_, latest) returned _
    and latest == link
    and after Slot.power_cycle(_) returned _ { Slot.set_link called }
}

// Whether the slot already has this link's voltage and width.
spec fn only_changes_clock(link: Link) -> Bool {
  last Slot.set_link(_, latest) returned _
    and is_linked_at(latest)
    and link.voltage == latest.voltage
    and link.width == latest.width
}

spec fn is_agreed(link: Link) -> Bool {
  last Slot.abilities returned slot and (is_offered(slot, link) or only_changes_clock(link))
}

spec fn is_slow_enough(link: Link) -> Bool {
  last Slot.abilities returned slot
    and last handshake.identify returned identity
    and agreement.is_safe_clock(slot, identity.generation, link.kilohertz)
}

// Whether the latest power cycle succeeded, and had this session.
spec fn is_restarted_under(session: Session) -> Bool {
  last Slot.power_cycle(latest) returned _ and latest == session
}

// Restarts whichever card is in the slot, identifies it, agrees on a link and tunes it. That
// cuts off any earlier mount and its Card, even in the middle of a call on another thread.
pub fn mount() -> Card fails Problem uses Slot, Random {
  // A card is only restarted under a new session, and the Card has the one that the slot now has.
  claim before Slot.power_cycle(session) {
    last Slot.session returned previous
      and session.number == previous.number +% 1
      and last Random.bytes(size) returned drawn
      and size == 16
      and session.tag[..] == drawn[..]
  }

  claim if succeeds {
    last Slot.power_cycle(session) returned _ and session == result.channel.session
  }

  // All that it does is under the session that it started, so the slot can tell it from another
  // mount. No card is woken under an earlier Card's, even by a mount that goes on to fail.
  claim before Slot.command(session, _, _) { is_restarted_under(session) }
  claim before Slot.receive(session, _) { is_restarted_under(session) }
  claim before Slot.set_link(session, _) { is_restarted_under(session) }
  claim before Slot.set_delay(session, _) { is_restarted_under(session) }

  // Once the slot has refused it, it leaves the card to the other mount, and fails.
  claim before Slot.power_cycle(_) { not is_refused() }
  claim if is_refused() { fails :card_changed or fails :no_card }

  claim if succeeds { channel.is_tuned_to(result.channel.setting) }

  // Every tuning sweeps all of the slot's delays.
  claim if succeeds {
    last Slot.abilities returned slot and result.channel.delay_count == slot.delay_count
  }

  // A link is one that both sides offer, and after that only its clock changes. The Card's is the
  // one that was set last.
  claim before Slot.set_link(_, link) { is_agreed(link) }
  claim if succeeds { is_linked_at(result.link) }
  claim before Slot.receive(_, _) {
    last Slot.set_link(_, link) returned _ and is_linked_at(link)
  }

  // No clock is too fast for the slot or the card, and the top one is the fastest that isn't.
  claim before Slot.set_link(_, link) { is_slow_enough(link) }
  claim if succeeds {
    last Slot.abilities returned slot
      and result.channel.top_link.kilohertz == agreement.top_clock(slot, result.identity.generation)
  }

  // Two slots can hold twins and have had as many mounts, so only chance can tell them apart.
  var tag: Tag = [0; 16]
  tag.copy_from(Random.bytes(16))

  // To start over would cut off the other mount, whose Card may already be in use.
  mount_with_retries(tag) catch Overtaken(_) { fail silence.why_silent() }
}

fn mount_with_retries(tag: Tag) -> Card {
  // `mount`'s rules on the link are repeated here and below, which keeps their proofs short.
  claim before Slot.set_link(session, _) { is_restarted_under(session) }
  claim before Slot.set_link(_, link) { is_agreed(link) }
  claim before Slot.set_link(_, link) { is_slow_enough(link) }
  claim terminates

  for _ in 1..mount_tries {
    return mount_once(tag) catch Problem(e) {
      if may_be_passing(e) { continue }
      fail e
    }
  }

  mount_once(tag)
}

// Whether noise, or a card that was still being pushed in, could have caused it.
fn may_be_passing(problem: Problem) -> Bool { problem is :no_answer | :bad_answer | :card_changed }

fn mount_once(tag: Tag) -> Card {
  claim if is_refused() { fails Overtaken {} }
  claim before Slot.set_link(session, _) { is_restarted_under(session) }
  claim before Slot.set_link(_, link) { is_agreed(link) }
  claim before Slot.set_link(_, link) { is_slow_enough(link) }
  claim if succeeds {
    is_restarted_under(result.channel.session) and is_linked_at(result.link)
  }

  slot = Slot.abilities()
  session = Session { number: Slot.session().number +% 1, tag }
  (identity, top_link) = handshake.shake_hands(slot, session)
  var channel = Channel.open(session, top_link, slot.delay_count)

  // A sweep finds a window even if the card left partway through it.
  if channel.ask(:serial) != identity.serial { fail Problem.bad_answer }
  Card { identity, link: channel.setting.link, channel, ledger: Ledger.new() }
}

// What its requests have as `meant_for`. Mounting the same card again gives another.
pub fn Card.mount(self) -> Mount { Mount { session: @channel.session, identity: @identity } }

// The window that the latest tuning to succeed found. Blocks move at the delay in its middle.
pub fn Card.window(self) -> Window { @channel.setting.window }

// How many times the card has been tuned, counting the time when it was mounted.
pub fn Card.tunings(self) -> Size { @channel.tunings }

// Returns `count` blocks, from `first_block` on.
pub fn Card.read(edit self, first_block: Int, count: Int) -> List<u8> fails Problem uses Slot {
  claim if succeeds {
    last Card.run(_, requests) returned _
      and requests.size == 1
      and requests[0].direction == :read
      and requests[0].first_block == first_block
      and result == requests[0].data()
      and result.size == count * 512
  }

  var requests: List<Request> = [@read_request(first_block, count)]
  @run(edit requests)
  requests.remove(0).into_data()
}

// Returns once the card has stored all of the data.
pub fn Card.write(edit self, first_block: Int, take data: List<u8>) fails Problem uses Slot {
  claim if succeeds {
    last Card.run(_, requests) returned _
      and requests.size == 1
      and requests[0].direction == :write
      and requests[0].first_block == first_block
      and requests[0].data() == old data
      and requests[0].is_done()
  }

  var requests = [@write_request(first_block, data)]
  @run(edit requests)
}

pub fn Card.read_request(self, first_block: Int, count: Int) -> Request fails Problem uses nothing {
  claim succeeds == (0 <= first_block <= first_block + count <= @identity.block_count)
  claim if succeeds {
    result.meant_for.session == @channel.session
      and result.direction == :read
      and result.first_block == first_block
      and result.block_count() == count
  }

  if not @has_blocks(first_block, count) { fail Problem.out_of_range }
  request.new(@mount(), :read, first_block, List.filled(count * block_size, u8(0)))
}

pub fn Card.write_request(self, first_block: Int, take data: List<u8>) -> Request fails Problem
    uses nothing {
  spec size = old data.size
  claim succeeds == (size % 512 == 0 and 0 <= first_block <= @identity.block_count - size / 512)
  claim if succeeds {
    result.meant_for.session == @channel.session
      and result.direction == :write
      and result.first_block == first_block
      and result.data() == old data
  }

  if data.size % block_size != 0 { fail Problem.partial_block }
  if not @has_blocks(first_block, data.size / block_size) { fail Problem.out_of_range }
  request.new(@mount(), :write, first_block, data)
}

fn Card.has_blocks(self, first_block: Int, count: Int) -> Bool {
  first_block >= 0 and 0 <= count <= @identity.block_count - first_block
}

spec fn is_in_session(session: Session) -> Bool {
  last Slot.session returned latest and latest == session
}

// Carries out the requests in order. Where one starts at the block after the last one's end, and
// goes the same way, they share a transfer. After a failure, each request's `blocks_done` says how
// far it's known to have got, and running the same requests again goes on from the card's count.
// An unfinished read starts again from its first block if this Card has written anything since.
pub fn Card.run(edit self, edit requests: [Request]) fails Problem uses Slot {
  // The card is only spoken to if every request is this Card's, and the slot is still in its
  // session.
  spec are_mine = every request in old requests {
    request.meant_for.session == old @channel.session
      and request.meant_for.identity == old @identity
  }

  claim before Slot.send(_, _, _) { are_mine and is_in_session(old @channel.session) }
  claim before Slot.receive(_, _) { are_mine and is_in_session(old @channel.session) }
  claim before Slot.command(_, _, _) { are_mine and is_in_session(old @channel.session) }
  claim (fails :wrong_card) == not are_mine

  // All that it does is under this Card's session, so the slot can refuse it after a later mount.
  claim before Slot.send(session, _, _) { session == old @channel.session }
  claim before Slot.receive(session, _) { session == old @channel.session }
  claim before Slot.command(session, _, _) { session == old @channel.session }
  claim before Slot.set_link(session, _) { session == old @channel.session }
  claim before Slot.set_delay(session, _) { session == old @channel.session }
  claim if is_refused() { fails :card_changed or fails :no_card }

  // A card that arrives after those checks is asleep, and stays so until it's mounted.
  claim before Slot.command(_, command, _) { command != :wake }
  claim never uses Slot.power_cycle

  // The voltage and the width stay as `mount` left them, and only a tuning changes the clock.
  claim before Slot.set_link(_, link) {
    link.voltage == old @link.voltage and link.width == old @link.width
  }

  claim before Slot.set_link(_, link) { link.kilohertz <= old @channel.top_link.kilohertz }
  claim never uses Slot.set_link except [tuning.tune]

  // Blocks only move by way of the ledger.
  claim never uses Slot.send except [Ledger.send]
  claim never uses Slot.receive except [Ledger.receive, tuning.tune]
  claim never uses Slot.command except [Ledger.begin, Channel.ask, Channel.settle, tuning.tune]

  // Blocks only move at the clock and the delay that the latest tuning chose. A tuning that failed
  // in this run or an earlier one has to be followed by one that succeeds.
  claim before Slot.send(_, _, _) { is_slot_tuned(old @channel) }
  claim before Ledger.receive(_, _, _) { is_slot_tuned(old @channel) }

  claim request.all_continue(requests, old requests, @ledger, old @ledger)
  claim if succeeds { requests.all(request => request.is_done()) }
  claim terminates

  if requests.any(request => request.meant_for != @mount()) { fail Problem.wrong_card }

  // A card that has been put in since the mount is asleep, unless a later mount has woken it.
  if Slot.session() != @channel.session { fail silence.why_silent() }

  // Such a mount can also come at any time from here on, and then the slot refuses the rest.
  carry_out(@identity, edit @ledger, edit @channel, edit requests) catch e {
    @link = @channel.setting.link  // A tuning may have succeeded before the run failed.
    match e {
      Overtaken(_) => fail silence.why_silent()
      Problem(reason) => fail reason
    }
  }

  @link = @channel.setting.link
}

fn carry_out(
  identity: Identity,
  edit ledger: Ledger,
  edit channel: Channel,
  edit requests: [Request],
) {
  claim if is_refused() { fails Overtaken {} }
  claim never fails :wrong_card

  channel.settle()  // A run that failed may have left a transfer open.

  // Nothing should have woken another card in this session, but asking costs little.
  if channel.ask(:serial) != identity.serial { fail Problem.card_changed }
  transfer.run(edit ledger, edit channel, edit requests)
}
