// A card of any generation, as seen from its pins. It panics if the driver breaks the protocol. It
// works out addresses by itself, so that a slip in the driver's addressing shows up in tests.
import crc
import ../protocol {
  Command, Generation, Link, StartUp, Voltage, Width, block_size, tuning_pattern,
}
import ./eye { Eye, SlowEye }

// What a card is like when it leaves the factory.
pub data Model {
  generation: Generation,
  serial: u32,
  block_count: Size,
  voltages: List<Voltage>,
  widths: List<Width>,
  eye: Eye = Eye {},
  slow_eyes: List<SlowEye> = [],
  start_up_time: Duration = 20ms,
  storing_time: Duration = 500us,  // How long it's busy after a write transfer.

  // It acknowledges a block at once, but stores none until it has this many or the transfer ends.
  buffer_blocks: Size = 4,
}

// An ordinary card of its generation: 1 GiB, 32 GiB or 4 TiB.
pub fn Model.typical(generation: Generation, serial: u32) -> Model {
  match generation {
    :first => Model {
      generation,
      serial,
      block_count: 1 << 21,
      voltages: [:v3_3],
      widths: [:one, :four],
    }
    :second => Model {
      generation,
      serial,
      block_count: 1 << 26,
      voltages: [:v3_3, :v1_8],
      widths: [:one, :four],
    }
    :third => Model {
      generation,
      serial,
      block_count: 1 << 33,
      voltages: Voltage.all.list(),
      widths: Width.all.list(),
    }
  }
}

type Block = [u8; block_size]

type Phase =
  | asleep
  | awake(Duration)  // It will be ready at this time.
  | started
  | idle
  | sending_pattern
  | reading(Int)
  | writing(Int)  // The block where the transfer began.
  | refusing

// A time is how long the slot has been running.
pub type SimulatedCard {
  pub readonly model: Model,
  blocks: Map<Int, Block> = Map(),
  worn: Set<Int> = Set(),
  phase: Phase = :asleep,
  voltage: Voltage = :v3_3,
  width: Width = :one,
  page: u32 = 0,
  buffer: List<Block> = [],
  stored_in_transfer: Size = 0,
  busy_until: Duration = 0s,
  pub readonly stores: Size = 0,  // How many times it has stored a block.
}

// Returns a card whose blocks are all zeros.
pub fn SimulatedCard.new(take model: Model) -> SimulatedCard { SimulatedCard { model } }

// Returns what a block holds, without going through the bus.
pub fn SimulatedCard.block(self, number: Int) -> List<u8> {
  require 0 <= number < @model.block_count

  if @blocks.get(number) is some(block) { block.list() } else { List.filled(block_size, u8(0)) }
}

// From now on, the card rejects writes to this block, and reads it with a bad checksum.
pub fn SimulatedCard.wear_out(edit self, number: Int) { @worn.add(number) }

pub fn SimulatedCard.lose_power(edit self) {
  @phase = :asleep
  @voltage = :v3_3
  @width = :one
  @page = 0
  @buffer.clear()
  @stored_in_transfer = 0
  @busy_until = 0s
}

pub fn SimulatedCard.is_linked_at(self, link: Link) -> Bool {
  link.voltage == @voltage
    and link.width == @width
    and link.kilohertz <= @model.generation.kilohertz
}

// Returns the reply, or none if the card ignores the command.
pub fn SimulatedCard.hear(edit self, command: Command, argument: u32, now: Duration) -> u32? {
  claim if old @phase is :asleep and command != :wake {
    result is none and identical(self, old self)
  }

  match @phase {
    :asleep => {
      if command != :wake { return none }
      @phase = :awake(now + @model.start_up_time)
      0
    }
    :awake(ready_at) => @hear_while_starting(command, argument, now >= ready_at)
    :started => @hear_once_started(command, argument)
    :idle | :sending_pattern => @hear_once_configured(command, argument, now)
    :reading(_) | :writing(_) | :refusing => if command == :stop { @stop(now) } else { none }
  }
}

fn SimulatedCard.hear_while_starting(
  edit self,
  command: Command,
  argument: u32,
  is_ready: Bool,
) -> u32? {
  match command {
    :wake => 0
    :probe_second if @model.generation != :first => 0
    :probe_third if @model.generation == :third => 0
    :start_up => {
      if argument != Int(@model.generation.addressing) { return u32(Int(StartUp.wrong_addressing)) }
      if not is_ready { return u32(Int(StartUp.starting)) }
      @phase = :started
      u32(Int(StartUp.ready))
    }
    else => none
  }
}

fn SimulatedCard.hear_once_started(edit self, command: Command, argument: u32) -> u32? {
  match command {
    :start_up => u32(Int(StartUp.ready))
    :serial => @model.serial
    :size_high => u32(@model.block_count >> 32)
    :size_low => u32.wrap(@model.block_count)
    :offer => {
      var bits: u32 = 0
      for voltage in @model.voltages { bits |= voltage.bit }
      for width in @model.widths { bits |= width.bit }
      bits
    }
    :configure => {
      @voltage = @model.voltages.first_where(voltage => (argument & 0xff) == voltage.bit)
        else panic("the card didn't offer that voltage")
      @width = @model.widths.first_where(width => (argument & 0xff00) == width.bit)
        else panic("the card didn't offer that width")
      @phase = :idle
      argument
    }
    else => none
  }
}

fn SimulatedCard.hear_once_configured(
  edit self,
  command: Command,
  argument: u32,
  now: Duration,
) -> u32? {
  if now < @busy_until and command is :read | :write | :count { panic("the card is still busy") }
  @phase = :idle
  match command {
    :serial => return @model.serial
    :stop => return @stop(now)
    :count => return u32(@stored_in_transfer)
    :pattern => @phase = :sending_pattern
    :set_page if @model.generation == :third => @page = argument
    :read => @phase = :reading(block_at(@model.generation, @page, argument))
    :write => {
      @phase = :writing(block_at(@model.generation, @page, argument))
      @stored_in_transfer = 0
    }
    else => return none
  }

  0
}

pub fn block_at(generation: Generation, page: u32, address: u32) -> Int {
  match generation {
    :first => if address % 512 == 0 {
      Int(address) / 512
    } else {
      panic("not the start of a block")
    }
    :second => Int(address)
    :third => Int(page) * 4_294_967_296 + Int(address)
  }
}

fn SimulatedCard.stop(edit self, now: Duration) -> u32 {
  if @phase is :writing(first) { @store_buffer(first) }
  if @phase is :writing(_) | :refusing { @busy_until = now + @model.storing_time }
  @phase = :idle
  if now < @busy_until { 1 } else { 0 }
}

fn SimulatedCard.store_buffer(edit self, first: Int) {
  for block in @buffer {
    @blocks[first + @stored_in_transfer] = block
    @stored_in_transfer += 1
    @stores += 1
  }

  @buffer.clear()
}

// Sends the next block and returns its checksum, or returns none if it has nothing to send.
pub fn SimulatedCard.give_block(edit self, edit block: [u8]) -> u32? {
  match @phase {
    :sending_pattern => {
      block.copy_from(tuning_pattern)
      @phase = :idle
    }
    :reading(number) => {
      if number >= @model.block_count { panic("a read past the end of the card") }
      if @blocks.get(number) is some(stored) { block.copy_from(stored) } else { block.fill(0) }
      @phase = :reading(number + 1)
      if @worn.has(number) { return ~crc.crc32c(0, block) }
    }
    else => return none
  }

  crc.crc32c(0, block)
}

// Returns whether the card acknowledges the block, or none if it isn't taking any. A bad checksum
// also costs it the blocks in its buffer, which it has already acknowledged.
pub fn SimulatedCard.take_block(edit self, block: [u8], checksum: u32) -> Bool? {
  require block.size == block_size

  claim if old @phase is :asleep { result is none and identical(self, old self) }

  :writing(first) = @phase else return none
  number = first + @stored_in_transfer + @buffer.size
  if number >= @model.block_count { panic("a write past the end of the card") }

  is_worn = @worn.has(number)
  if is_worn { @store_buffer(first) }
  if is_worn or checksum != crc.crc32c(0, block) {
    @buffer.clear()
    @phase = :refusing
    return false
  }

  var buffered: Block = [0; block_size]
  buffered.copy_from(block)
  @buffer.push(buffered)
  if @buffer.size >= @model.buffer_blocks { @store_buffer(first) }
  true
}
