// Gets commands through to a configured card, despite noise and drift.
import ../protocol { Command, DelayCount, Slot }
import ./problem { Problem }
import ./silence
import ./tuning
import ./window { Window }

const max_garbled_replies = 16
const busy_polls = 20_000
const busy_poll_gap = 100us

pub unique type Channel {
  delay_count: DelayCount,
  pub readonly window: Window,
  pub readonly tunings: Size,
  needs_tuning: Bool = false,
}

pub fn Channel.open(delay_count: DelayCount) -> Channel {
  Channel { delay_count, window: tuning.tune(delay_count), tunings: 1 }
}

// Repeats a command until it's answered, so it mustn't be one that starts a transfer.
pub fn Channel.ask(edit self, command: Command, argument: u32 = 0) -> u32 {
  var silences = 0, garbled = 0
  while silences < silence.tries_per_command {
    match Slot.command(command, argument) {
      :answered(answer) => return answer
      :silent => {
        silences += 1
        Slot.pause(silence.retry_gap)
      }
      :garbled => {
        garbled += 1
        if garbled >= max_garbled_replies { fail Problem.no_answer }
        silences = 0
        @tune()
      }
    }
  }

  fail silence.why_silent()
}

// A card can't be tuned in the middle of a transfer, so that waits for `settle`.
pub fn Channel.note_checksum_error(edit self) { @needs_tuning = true }

// Ends any transfer, waits until the card has stored what it was sent, and tunes again if there has
// been a checksum error.
pub fn Channel.settle(edit self) {
  for _ in 0..busy_polls {
    if @ask(:stop) == 0 {
      if @needs_tuning { @tune() }
      return
    }

    Slot.pause(busy_poll_gap)
  }

  fail Problem.too_slow
}

fn Channel.tune(edit self) {
  @needs_tuning = true  // A tuning that fails leaves the delay anywhere.
  @window = tuning.tune(@delay_count)
  @needs_tuning = false
  @tunings += 1
}
