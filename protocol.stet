// What passes between the driver, a slot and a card. To run the driver on other hardware, provide
// the port Slot.

pub module

import ./driver/addressing

pub const block_size = addressing.block_size

pub type Addressing = addressing.Addressing

// A card answers the probe of its own generation and of the earlier ones, and ignores the rest.
pub table Generation | addressing: Addressing | kilohertz: Int {
  first              | :bytes                 | 25_000
  second             | :blocks                | 100_000
  third              | :pages                 | 200_000
}

// `bit` stands for the voltage or the width in the words of `:offer` and `:configure`.
pub table Voltage | millivolts: Int | bit: u32 {
  v3_3            | 3300            | 0x001
  v1_8            | 1800            | 0x002
  v1_2            | 1200            | 0x004
}

pub table Width | lanes: Int | bit: u32 {
  one           | 1          | 0x100
  four          | 4          | 0x200
  eight         | 8          | 0x400
}

pub data Link { voltage: Voltage, width: Width, kilohertz: Int }

// Every card can be identified over this link. It's so slow that any sampling delay works.
pub const waking_link: Link = Link { voltage: :v3_3, width: :one, kilohertz: 400 }

// A card that has just been inserted or powered is asleep, and ignores everything but `:wake`.
// That's what protects a replacement until it's mounted: no check of the driver's could, since the
// swap can come just after it. Only `:configure`, `:read` and `:write` aren't safe to repeat.
pub type Command =
  | wake
  // Once the card is awake:
  | probe_second
  | probe_third
  | start_up  // Takes the position of an Addressing, and answers with that of a StartUp.
  // Once it has started up:
  | serial
  | size_high  // The two halves of the number of blocks.
  | size_low
  | offer      // Answers with the bits of the voltages and widths at which it can move data.
  | configure  // Takes the bit of one of each, echoes them, and then hears no other voltage.
  // Once it's configured:
  | pattern    // The next `Slot.receive` gets `tuning_pattern`.
  | set_page   // Only the third generation has it.
  | read       // Takes an address. Until `:stop`, blocks follow and other commands are ignored.
  | write      // The same, but the card takes no more blocks once it has rejected one.
  | stop       // Ends any transfer. Answers 1 while the card is still storing blocks, and then 0.
  | count      // Answers with how many blocks of the latest `:write` it has stored.

pub type StartUp = starting | ready | wrong_addressing

// Alternating, walking and solid bits, which a marginal delay gets wrong first.
pub const tuning_pattern: List<u8> = List.filled_by(64, at => {
  match at % 4 {
    0 => u8(0x55)
    1 => u8(0xaa)
    2 => u8(1 << (at / 4 % 8))
    else => u8(0xff)
  }
})

pub type DelayCount = Size where it >= 1

// In kilohertz. Even an eighth of it is faster than `waking_link`.
pub type ClockLimit = Int where it >= 4000

// What a slot can do. Its sampling delays are spread evenly over one period of whichever clock is
// set.
pub data Abilities {
  voltages: List<Voltage>,
  widths: List<Width>,
  delay_count: DelayCount,
  fastest_kilohertz: ClockLimit? = none,
}

pub type Tag = [u8; 16]

// Names one mount. The number sets it apart from the same slot's other mounts, and the tag, which
// is random, from those of other slots. A slot starts with the default.
pub data Session { number: u64 = 0, tag: Tag = [0; 16] }

// A slot's refusal of an operation, because another mount has restarted the card since.
pub data Overtaken {}

// The controller of one card slot. Each operation returns when it's done, or when the card has had
// its time to answer. A block's checksum is its CRC-32C.
//
// A mount can come between any two operations of a run or of another mount, so no check of the
// driver's could keep them apart. That's up to the provider:
// - Each operation but `pause` happens whole, as it would with a lock on each.
// - `set_link`, `set_delay`, `command`, `receive` and `send` fail with Overtaken exactly if their
//   session isn't the slot's, in number and tag. That test is part of the operation.
// - `power_cycle` fails with Overtaken exactly if its session's number isn't the slot's plus one,
//   wrapping around. That's part of the operation too, so two mounts can't take the same number.
//   Nothing but a `power_cycle` that succeeds changes the slot's session.
// - An operation that fails does nothing else. Nothing goes over the bus, and nothing changes.
pub port Slot {
  abilities() readonly -> Abilities
  has_card() -> Bool

  // Turns the card off and on, goes back to `waking_link`, and remembers the session.
  power_cycle(session: Session) fails Overtaken

  // The slot's session, which is that of the latest `power_cycle` to succeed.
  session() readonly -> Session

  // Each tuning calls this for each clock that it tries, with the same voltage and width.
  set_link(session: Session, link: Link) fails Overtaken

  set_delay(session: Session, delay: Size) fails Overtaken
  pause(time: Duration)

  // A reply that's `:garbled` failed its checksum, but shows that the card heard the command. After
  // `:silent`, the card may or may not have heard it.
  command(session: Session, command: Command, argument: u32) -> answered(u32) | garbled | silent
    fails Overtaken

  // Fills `block`, which has `block_size` bytes or the tuning pattern's 64, and returns the
  // checksum that came with it, or none if nothing came.
  receive(session: Session, edit block: [u8]) -> u32? fails Overtaken

  // A block that's `:acknowledged` is only in the card's buffer, and can still be lost. One whose
  // acknowledgment is `:garbled` may still be stored. Only `:count` says what was.
  send(session: Session, block: [u8], checksum: u32) -> acknowledged | rejected | garbled | silent
    fails Overtaken
    require block.size == block_size
}
