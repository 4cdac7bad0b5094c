// A simulated slot and its cards, for running the driver without hardware. Things can be made to go
// wrong at any bus operation, which is a command or a block. Nothing is random, and time is only
// counted, so a run is quick and repeats exactly.

pub module

import ./protocol {
  Abilities, Command, Link, Overtaken, Session, Slot, Voltage, Width, waking_link,
}
import ./simulation/card
import ./simulation/eye

pub type Eye = eye.Eye
pub type Model = card.Model
pub type SimulatedCard = card.SimulatedCard
pub type SlowEye = eye.SlowEye

const clocks_per_command = 112
const clocks_around_block = 24

// How long a card takes to find the first block of a read transfer.
const seek_nanoseconds = 100_000

// Noise spoils one bus operation, on its way out to the card or on its way back.
pub type Noise = lost_out | damaged_out | lost_back | damaged_back

pub type Event =
  | noise(Noise)
  | warm_to(i16)  // In °C.
  | brown_out     // The card loses power for a moment.
  | remove
  | insert(SimulatedCard)  // Removes any card that's there first.

pub type SimulatedSlot {
  features: Abilities,
  pub readonly card: SimulatedCard? = none,
  pub readonly removed: List<SimulatedCard> = [],  // Oldest first.
  pub readonly link: Link = waking_link,
  pub readonly delay: Size = 0,
  pub readonly operations: Size = 0,
  latest_session: Session = Session {},
  celsius: i16 = 25,
  bus_nanoseconds: Int = 0,
  paused: Duration = 0s,
  marginal_samples: Size = 0,
  noise: Noise? = none,
  events: Map<Int, List<Event>> = Map(),  // By the operation that they come before.
}
  claim every method except [power_cycle] { @latest_session == old @latest_session }

// Returns an empty slot at 25 °C. By default it has every voltage, width and clock, and 64 delays.
pub fn SimulatedSlot.new(
  take abilities: Abilities = Abilities {
    voltages: Voltage.all.list(),
    widths: Width.all.list(),
    delay_count: 64,
  },
) -> SimulatedSlot {
  SimulatedSlot { features: abilities }
}

// Returns such a slot with a blank card in it.
pub fn SimulatedSlot.holding(take model: Model) -> SimulatedSlot {
  var slot = SimulatedSlot()
  slot.apply(:insert(SimulatedCard(model)))
  slot
}

// How long the operations and pauses so far would have taken.
pub fn SimulatedSlot.elapsed(self) -> Duration { @paused + 1us * (@bus_nanoseconds / 1000) }

// Makes something happen now. Noise spoils the next operation.
pub fn SimulatedSlot.apply(edit self, take event: Event) {
  match take event {
    :noise(noise) => @noise = noise
    :warm_to(celsius) => @celsius = celsius
    :brown_out => if edit @card is some(inserted) { inserted.lose_power() }
    :remove => @remove_card()
    :insert(replacement) => {
      @remove_card()
      @card = replacement
      if edit @card is some(inserted) { inserted.lose_power() }
    }
  }
}

// Makes something happen once `after` more bus operations have been made, as the next one starts.
pub fn SimulatedSlot.schedule(edit self, after: Size, take event: Event) {
  @events.get_or_insert(@operations + after, []).push(event)
}

fn SimulatedSlot.remove_card(edit self) {
  if @card.take() is some(taken) { @removed.push(taken) }
}

// An operation that's refused never gets to the bus, so it takes no time and uses up no event.
fn SimulatedSlot.check_session(self, session: Session) {
  if session != @latest_session { fail Overtaken {} }
}

// Applies the events that are due, counts the operation's time, and returns its noise.
fn SimulatedSlot.begin_operation(edit self, clocks: Int) -> Noise? {
  if @events.swap_remove(@operations) is some(due) {
    for event in due { @apply(event) }
  }

  @operations += 1
  @bus_nanoseconds += clocks * 1_000_000 / @link.kilohertz
  @noise.take()
}

fn SimulatedSlot.block_clocks(self, block: [u8]) -> Int {
  block.size * 8 / @link.width.lanes + clocks_around_block
}

// Whether what the card has just sent is read correctly. A marginal delay fails every third time.
fn SimulatedSlot.samples_well(edit self, noise: Noise?) -> Bool {
  if noise == :damaged_back { return false }
  if @link == waking_link { return true }
  inserted = @card else return false
  phase = @delay * 256 / @features.delay_count
  shown = eye.shown_at(@link.kilohertz, inserted.model.eye, inserted.model.slow_eyes)
  match eye.signal_at(shown, phase, @celsius) {
    :steady => true
    :unreadable => false
    :marginal => {
      @marginal_samples += 1
      @marginal_samples % 3 != 0
    }
  }
}

pub SimulatedSlot is Slot {
  fn abilities(self) -> Abilities { @features }
  fn has_card(self) -> Bool { @card is not none }
  fn session(self) -> Session { @latest_session }
  fn pause(edit self, time: Duration) { @paused += time }

  fn power_cycle(edit self, session: Session) {
    // Its numbers only count up, so no two mounts get the same one, whatever their tags are.
    claim if succeeds { @latest_session.number == old @latest_session.number +% 1 }
    claim fails == (session.number != old @latest_session.number +% 1)
    claim if fails { identical(self, old self) } else { @latest_session == session }

    if session.number != @latest_session.number +% 1 { fail Overtaken {} }
    @apply(:brown_out)
    @link = waking_link
    @latest_session = session
  }

  fn set_link(edit self, session: Session, link: Link) {
    claim fails == (session != old @latest_session)
    claim if fails { identical(self, old self) }

    @check_session(session)
    if not @features.voltages.has(link.voltage) or not @features.widths.has(link.width) {
      panic("the slot doesn't have that voltage or width")
    }

    if @features.fastest_kilohertz is some(fastest) and link.kilohertz > fastest {
      panic("the slot doesn't have that clock")
    }

    if link.kilohertz <= 0 { panic("the clock has to run") }
    @link = link
  }

  fn set_delay(edit self, session: Session, delay: Size) {
    claim fails == (session != old @latest_session)
    claim if fails { identical(self, old self) }

    @check_session(session)
    if delay >= @features.delay_count { panic("the slot doesn't have that delay") }
    @delay = delay
  }

  fn command(edit self, session: Session, command: Command, argument: u32) -> Slot.command {
    claim fails == (session != old @latest_session)
    claim if fails { identical(self, old self) }

    @check_session(session)
    noise = @begin_operation(clocks_per_command)
    if noise is some(:lost_out | :damaged_out) { return :silent }
    now = @elapsed()
    edit inserted = @card else return :silent
    if not inserted.is_linked_at(@link) { return :silent }
    reply = inserted.hear(command, argument, now) else return :silent
    if command == :read { @bus_nanoseconds += seek_nanoseconds }
    if noise == :lost_back { return :silent }
    if @samples_well(noise) { :answered(reply) } else { :garbled }
  }

  fn receive(edit self, session: Session, edit block: [u8]) -> u32? {
    claim fails == (session != old @latest_session)
    claim if fails { identical(self, old self) and block == old block }

    @check_session(session)
    noise = @begin_operation(@block_clocks(block))
    edit inserted = try @card
    if not inserted.is_linked_at(@link) { return none }
    checksum = try inserted.give_block(edit block)
    if noise == :lost_back { return none }
    if not @samples_well(noise) { block[@operations % block.size] ^= 0x10 }
    checksum
  }

  fn send(edit self, session: Session, block: [u8], checksum: u32) -> Slot.send {
    claim fails == (session != old @latest_session)
    claim if fails { identical(self, old self) }

    @check_session(session)
    noise = @begin_operation(@block_clocks(block))
    if noise == :lost_out { return :silent }
    edit inserted = @card else return :silent
    if not inserted.is_linked_at(@link) { return :silent }
    checksum_heard = if noise == :damaged_out { checksum ^ 0x10 } else { checksum }
    is_taken = inserted.take_block(block, checksum_heard) else return :silent
    if noise == :lost_back { return :silent }
    if not @samples_well(noise) { return :garbled }
    if is_taken { :acknowledged } else { :rejected }
  }
}
