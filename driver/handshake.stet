// Wakes whatever card is in the slot, finds out what it is, and agrees on how to talk to it.
import ../protocol { Abilities, Command, Generation, Link, Overtaken, Session, Slot, StartUp }
import ./agreement
import ./polling
import ./problem { Problem }
import ./silence { is_ignored, is_refused, retry_gap, tries_per_command }

const start_up_pauses: List<Duration> = polling.pauses(shortest: 1ms, limit: 1s)

pub data Identity { generation: Generation, serial: u32, block_count: Size }
  where 1 <= block_count <= generation.addressing.reach

// Leaves the card and the slot on the link that it returns. After a failure the card may be in any
// state, so the only way on is to start again.
pub fn shake_hands(slot: Abilities, session: Session) -> (Identity, Link) {
  claim before Slot.set_link(_, link) { is_offered(slot, link) }

  Slot.power_cycle(session)
  if not Slot.has_card() { fail Problem.no_card }

  // Nothing after this wakes a card in this session, so all the answers below come from one card.
  _ = ask(session, :wake)
  generation = find_generation(session)
  start_up(session, generation)
  identity = identify(session, generation)
  (identity, agree_on_link(slot, session, generation))
}

fn find_generation(session: Session) -> Generation {
  if is_ignored(session, :probe_second) { return :first }
  if is_ignored(session, :probe_third) { :second } else { :third }
}

// The card has to accept the addressing. So if noise hid every probe, and the generation is wrong,
// that ends here and not in a write to the wrong block.
fn start_up(session: Session, generation: Generation) {
  claim if is_refused() { fails Overtaken {} }

  for pause in start_up_pauses {
    answer = ask(session, :start_up, u32(Int(generation.addressing)))
    match StartUp.all.get(answer) else fail Problem.bad_answer {
      :starting => Slot.pause(pause)
      :ready => return
      :wrong_addressing => fail Problem.bad_answer
    }
  }

  fail Problem.too_slow
}

fn identify(session: Session, generation: Generation) -> Identity {
  serial = ask(session, :serial)
  block_count = (u64(ask(session, :size_high)) << 32) | u64(ask(session, :size_low))

  // If a card claims more than its addressing reaches, its last blocks would overwrite its first.
  if not 1 <= block_count <= generation.addressing.reach { fail Problem.bad_answer }
  Identity { generation, serial, block_count: Int(block_count) }
}

// Whether the slot has this voltage and width, and the card has just agreed to them, having offered
// both.
pub spec fn is_offered(slot: Abilities, link: Link) -> Bool {
  slot.voltages.has(link.voltage)
    and slot.widths.has(link.width)
    and any Slot.command(_, command, _) returned :answered(offer) {
      command == :offer and (offer & link.voltage.bit) != 0 and (offer & link.width.bit) != 0
    }
    and last Slot.command(_, latest, choice) returned :answered(echo)
    and latest == :configure
    and choice == (link.voltage.bit | link.width.bit)
    and echo == choice
}

fn agree_on_link(slot: Abilities, session: Session, generation: Generation) -> Link {
  claim before Slot.set_link(_, link) { is_offered(slot, link) }

  offer = ask(session, :offer)
  voltage = agreement.choose_voltage(slot, offer) else fail Problem.no_common_voltage
  width = agreement.choose_width(slot, offer) else fail Problem.no_common_width

  // This is sent only once: if just the reply was lost, the card has left this voltage.
  choice = voltage.bit | width.bit
  :answered(echo) = Slot.command(session, :configure, choice) else fail Problem.no_answer
  if echo != choice { fail Problem.bad_answer }

  link = Link { voltage, width, kilohertz: agreement.top_clock(slot, generation) }
  Slot.set_link(session, link)
  link
}

fn ask(session: Session, command: Command, argument: u32 = 0) -> u32 {
  claim if is_refused() { fails Overtaken {} }

  for _ in 0..tries_per_command {
    if Slot.command(session, command, argument) is :answered(answer) { return answer }
    Slot.pause(retry_gap)
  }

  fail Problem.no_answer
}
