// Gets commands through to a configured card, despite noise and drift.
import ../protocol { Command, DelayCount, Link, Overtaken, Session, Slot }
import ./polling
import ./problem { Problem }
import ./silence { is_refused }
import ./tuning { Setting, is_within }

const max_garbled_replies = 16
const storing_pauses: List<Duration> = polling.pauses(shortest: 100us, limit: 2s)

// Below the top clock, this many blocks can move before the driver tries to speed up again.
const max_slow_blocks = 8192

pub unique type Channel {
  pub readonly session: Session,
  pub readonly top_link: Link,
  pub readonly delay_count: DelayCount,
  pub readonly setting: Setting,  // That of the latest tuning to succeed.
  pub readonly tunings: Size,
  pub readonly needs_tuning: Bool = false,
  pub readonly blocks_since_tuning: Size = 0,
}
  claim @top_link.kilohertz >= 4000 and is_within(@setting.link, @top_link)
  claim @setting.link == @top_link or @blocks_since_tuning <= 8192

  // Only a tuning that succeeds changes the setting, or starts the count of blocks again.
  claim every method except [note_block] { @changes_only_by_tuning(old self) }
  claim every method {
    @delay_count == old @delay_count and @keeps_track_of_setting(old self)
  }
  claim every method { @session == old @session and @top_link == old @top_link }
  claim every method {
    before Slot.command(session, command, _) {
      session == old @session and command is not (:wake | :read | :write)
    }
  }
  claim every method {
    before Slot.receive(session, _) { session == old @session }
  }

spec fn Channel.changes_only_by_tuning(self, earlier: Channel) -> Bool {
  if tuning.tune returned _ {
    @blocks_since_tuning == 0
  } else {
    @blocks_since_tuning == earlier.blocks_since_tuning and @setting == earlier.setting
  }
}

// Whether the latest tuning chose this setting, and the latest link and delay that were set are its
// link and its window's middle.
pub spec fn is_tuned_to(setting: Setting) -> Bool {
  last tuning.tune returned found
    and found == setting
    and last Slot.set_link(_, link) returned _
    and link == setting.link
    and last Slot.set_delay(_, delay) returned _
    and delay == setting.window.middle
}

// Unless it says that it needs tuning, it has just been tuned, or it didn't need to be and the
// link and the delay have been left alone.
pub spec fn Channel.keeps_track_of_setting(self, earlier: Channel) -> Bool {
  @needs_tuning
    or is_tuned_to(@setting)
    or (Slot.set_delay never called
      and Slot.set_link never called
      and tuning.tune never called
      and not earlier.needs_tuning
      and @setting == earlier.setting)
}

// Whether blocks may move now, given the channel as it was before the calls so far.
pub spec fn is_slot_tuned(earlier: Channel) -> Bool {
  if tuning.tune called or Slot.set_link called or Slot.set_delay called {
    last tuning.tune returned found and is_tuned_to(found)
  } else {
    not earlier.needs_tuning
  }
}

pub fn Channel.open(session: Session, top_link: Link, delay_count: DelayCount) -> Channel {
  proved require top_link.kilohertz >= 4000

  claim if succeeds { is_tuned_to(result.setting) and not result.needs_tuning }
  claim before tuning.tune(_, link, count) { link == top_link and count == delay_count }

  setting = tuning.tune(session, top_link, delay_count)
  Channel { session, top_link, delay_count, setting, tunings: 1 }
}

// Repeats a command until it's answered, so it mustn't be one that wakes a card or starts a
// transfer.
pub fn Channel.ask(edit self, command: Command, argument: u32 = 0) -> u32 {
  proved require command is not (:wake | :read | :write)

  claim if is_refused() { fails Overtaken {} }
  claim if succeeds and not old @needs_tuning { not @needs_tuning }
  claim never fails :wrong_card
  claim never fails :stuck_at(_)

  var silences = 0, garbled = 0
  while silences < silence.tries_per_command {
    invariant @delay_count == old @delay_count and @keeps_track_of_setting(old self)
    invariant @changes_only_by_tuning(old self)
    invariant old @needs_tuning or not @needs_tuning

    match Slot.command(@session, command, argument) {
      :answered(answer) => return answer
      :silent => {
        silences += 1
        Slot.pause(silence.retry_gap)
      }
      :garbled => {
        garbled += 1
        if garbled >= max_garbled_replies {
          @note_checksum_error()
          fail Problem.no_answer
        }

        silences = 0
        @tune()
      }
    }
  }

  fail silence.why_silent()
}

// A card can't be tuned in the middle of a transfer, so that waits for `settle`.
pub fn Channel.note_checksum_error(edit self) { @needs_tuning = true }

// Counts one try at sending or receiving a block, whatever came of it.
pub fn Channel.note_block(edit self) {
  proved require not @is_spent()

  @blocks_since_tuning += 1
}

// Whether it has moved all the blocks that it may at a slow clock.
pub fn Channel.is_spent(self) -> Bool {
  claim result == (@setting.link != @top_link and @blocks_since_tuning == 8192)

  @setting.link.kilohertz < @top_link.kilohertz and @blocks_since_tuning >= max_slow_blocks
}

pub spec fn Channel.may_move_block(self) -> Bool { not @needs_tuning and not @is_spent() }

// Call this only when a block is due, and the card isn't in a transfer.
pub fn Channel.tune_if_spent(edit self) {
  claim if is_refused() { fails Overtaken {} }
  claim (tuning.tune called) == (old self).is_spent()
  claim if succeeds and not old @needs_tuning { @may_move_block() }

  if @is_spent() { @tune() }
}

// Ends any transfer, waits until the card has stored what it was sent, and tunes again if there has
// been a checksum error.
pub fn Channel.settle(edit self) {
  claim if is_refused() { fails Overtaken {} }
  claim if succeeds { not @needs_tuning }

  for pause in storing_pauses {
    invariant @delay_count == old @delay_count and @keeps_track_of_setting(old self)
    invariant @changes_only_by_tuning(old self)

    if @ask(:stop) == 0 {
      if @needs_tuning { @tune() }
      return
    }

    Slot.pause(pause)
  }

  fail Problem.too_slow
}

fn Channel.tune(edit self) {
  claim before tuning.tune(_, link, count) { link == old @top_link and count == old @delay_count }

  @needs_tuning = true  // A tuning that fails leaves the clock and the delay anywhere.
  @setting = tuning.tune(@session, @top_link, @delay_count)
  @needs_tuning = false
  @blocks_since_tuning = 0
  @tunings += 1
}
