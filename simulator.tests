import sim
import tasks
import ./protocol { tuning_pattern }

// A slot has this one until its first power cycle.
const first_session: Session = Session {}

// Returns a slot whose card is configured and at full speed.
fn running(eye: Eye, take slow_eyes: List<SlowEye> = []) -> SimulatedSlot {
  var slot = SimulatedSlot(Abilities { voltages: [:v3_3], widths: [:one], delay_count: 16 })
  slot.apply(:insert(SimulatedCard(Model { ..Model.typical(:first, 7), eye, slow_eyes })))
  with Slot = edit slot {
    _ = Slot.command(first_session, :wake, 0)
    Slot.pause(1s)
    _ = Slot.command(first_session, :start_up, 0)
    _ = Slot.command(first_session, :configure, 0x101)
    Slot.set_link(first_session, Link { ..waking_link, kilohertz: 25_000 })
    Slot.set_delay(first_session, 8)
  }

  slot
}

// Draws each delay as # if three replies in a row were readable, ~ if some were, and . if none was.
fn picture(eye: Eye, celsius: i16, slow_eyes: [SlowEye] = [], kilohertz: Int = 25_000) -> Text {
  var slot = running(eye, copy slow_eyes), marks = ""
  slot.apply(:warm_to(celsius))
  with Slot = edit slot {
    Slot.set_link(first_session, Link { ..waking_link, kilohertz })
    for delay in 0..16 {
      Slot.set_delay(first_session, delay)
      readable = List
        .filled_by(3, _ => Slot.command(first_session, :serial, 0))
        .count(it => it is :answered(7))
      marks.add(match readable {
        0 => "."
        3 => "#"
        else => "~"
      })
    }
  }

  marks
}

test "the eye has marginal edges, and moves around the period as the card warms" {
  expect picture(Eye {}, 25) == ".....~#####~...."
  expect picture(Eye {}, 33) == "......~#####~..."
  expect picture(Eye {}, 81) == "##~.........~###"
  expect picture(Eye { echo_width: 40 }, 25) == "##...~#####~...#"
}

test "above its temperature an eye is shut, with its edges and its echo" {
  eye = Eye { echo_width: 40, shut_above: 25 }
  expect picture(eye, 25) == "##...~#####~...#"
  expect picture(eye, 26) == "................"
}

test "of the slow eyes that apply, a card shows the one for the lowest clock, and then the first" {
  slow_eyes = [
    SlowEye { kilohertz: 20_000, eye: Eye { center: 64 } },
    SlowEye { kilohertz: 10_000, eye: Eye { center: 192, shut_above: 33 } },
    SlowEye { kilohertz: 10_000, eye: Eye { center: 0 } },
    SlowEye { kilohertz: 15_000, eye: Eye { center: 96 } },
  ]

  expect picture(Eye {}, 25, slow_eyes, 20_001) == ".....~#####~...."
  expect picture(Eye {}, 25, slow_eyes, 20_000) == ".~#####~........"
  expect picture(Eye {}, 25, slow_eyes, 10_001) == "...~#####~......"
  expect picture(Eye {}, 25, slow_eyes, 10_000) == ".........~#####~"

  // It drifts like any other, and no other eye stands in for it once it's shut.
  expect picture(Eye {}, 33, slow_eyes, 10_000) == "~.........~#####"
  expect picture(Eye {}, 34, slow_eyes, 10_000) == "................"
}

test "a card with no slow eye is the same at every clock, and the waking link always works" {
  expect picture(Eye {}, 25, kilohertz: each(500, 3125, 12_500)) == ".....~#####~...."

  shut = Eye { shut_above: 0 }
  expect picture(shut, 25, [SlowEye { kilohertz: 400, eye: shut }], 400) == "################"
}

test "noise spoils just the operation that it's scheduled for" {
  (noise, spoiled) =
    each((Noise.lost_out, Slot.command.silent), (:lost_back, :silent), (:damaged_back, :garbled))
  var slot = running(Eye {})
  slot.schedule(1, :noise(noise))
  replies = with Slot = edit slot {
    List.filled_by(3, _ => Slot.command(first_session, :serial, 0))
  }

  expect replies == [:answered(7), spoiled, :answered(7)]
}

test "a block that's sampled badly arrives damaged" {
  var slot = running(Eye {}), block = [u8(0); 64]
  delay = each(0, 8)
  with Slot = edit slot {
    Slot.set_delay(first_session, delay)
    _ = Slot.command(first_session, :pattern, 0)
    expect Slot.receive(first_session, edit block) is not none
  }

  expect (block[..] == tuning_pattern[..]) == (delay == 8)
}

test "a card that's put in is asleep, even if it was awake when it was taken out" {
  var slot = running(Eye {})
  slot.apply(:remove)
  slot.apply(:insert(slot.removed[0]))
  expect (with Slot = edit slot { Slot.command(first_session, :serial, 0) }) == :silent
}

test "a pause of any length is counted" (time: Duration) {
  var slot = SimulatedSlot()
  with Slot = edit slot { Slot.pause(time) }
  expect slot.elapsed() == time
}

fn set_link_in_48_megahertz_slot(link: Link) {
  var slot = SimulatedSlot(Abilities {
    voltages: [:v3_3],
    widths: [:one],
    delay_count: 16,
    fastest_kilohertz: 48_000,
  })

  with Slot = edit slot { Slot.set_link(first_session, link) }
}

test "a slot panics at a clock above its fastest, as it does at a voltage that it lacks" {
  set_link_in_48_megahertz_slot(Link { ..waking_link, kilohertz: 48_000 })
  link = each(Link { ..waking_link, kilohertz: 48_001 }, Link { ..waking_link, voltage: :v1_8 })
  sim.allow_panics(1)
  expect tasks.isolated(() => set_link_in_48_megahertz_slot(link)) fails tasks.StopReport { .. }
}
