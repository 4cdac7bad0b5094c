// A mount can come between any two operations of a run, or of another mount.
import ../cardhost { Card, Identity, Problem, Request }
import ../protocol { Generation, Slot }
import ../simulator { Event, Eye, Model, Noise, SimulatedCard, SimulatedSlot }
import ./helpers {
  StuckRandom, blocks, card_in, heat_shy, insertion, mount_in, read_in, run_in, slot_with,
  slot_with_eye, small_slot, stored_on, write_in,
}
import ./hooked { Hook, Hooked }
import ./intruder { Cue, Intruder }
import ./operations { before_nth_block, eight_block_write_operations, schedule_burst }
import ./plans { Plan, blocks_used, requests_for }

fn mount_with(edit hooked: Hooked, edit intruder: Intruder) -> Card {
  with Hook = edit intruder, Slot = edit hooked { cardhost.mount() }
}

fn run_with(
  edit hooked: Hooked,
  edit intruder: Intruder,
  edit card: Card,
  edit requests: [Request],
) {
  with Hook = edit intruder, Slot = edit hooked { card.run(edit requests) }
}

fn write_with(edit hooked: Hooked, edit intruder: Intruder, edit card: Card) {
  with Hook = edit intruder, Slot = edit hooked { card.write(10, blocks(8)) }
}

fn during_the_write() -> Cue { :after_operations(each(0..eight_block_write_operations)) }

// How many places an intruder has to come in, found by mounting in a copy of the slot.
fn calls_to_mount(slot: SimulatedSlot) -> Int {
  var hooked = Hooked { slot }, idle = Intruder { cue: :no_cue }
  _ = mount_with(edit hooked, edit idle)
  idle.calls
}

// The same for a run, which leaves the Card as it would be with no intruder.
fn calls_to_run(slot: SimulatedSlot, edit card: Card, take requests: List<Request>) -> Int {
  var hooked = Hooked { slot }, idle = Intruder { cue: :no_cue }
  run_with(edit hooked, edit idle, edit card, edit requests)
  idle.calls
}

fn card_of(edit intruder: Intruder) -> Card {
  intruder.card.take() else panic("the intruder has no Card")
}

test "a write succeeds if no mount comes before its last operation" {
  var slot = slot_with(:second)
  var card = mount_in(edit slot), hooked = Hooked { slot }
  var intruder = Intruder { cue: :after_operations(eight_block_write_operations) }
  write_with(edit hooked, edit intruder, edit card)
  expect intruder.operations == eight_block_write_operations
}

test "a replacement that's mounted during a write is left blank and tuned, even if it's a twin" {
  serial = each(u32(8), 7)
  var slot = slot_with(:second)
  var card = mount_in(edit slot), hooked = Hooked { slot }
  var intruder = Intruder { cue: during_the_write(), swap: insertion(:second, serial) }

  expect write_with(edit hooked, edit intruder, edit card) fails :card_changed
  expect card_in(hooked.slot).stores == 0

  var newcomer = card_of(edit intruder)
  expect newcomer.identity.serial == serial and hooked.slot.delay == 32
  write_in(edit hooked.slot, edit newcomer, 0, blocks(1))
  expect read_in(edit hooked.slot, edit newcomer, 0, 1) == blocks(1) and newcomer.tunings() == 1
}

test "a card that's mounted again during a write stores no more of it" {
  var slot = slot_with(:second)
  var card = mount_in(edit slot), hooked = Hooked { slot }
  var intruder = Intruder { cue: during_the_write() }
  expect write_with(edit hooked, edit intruder, edit card) fails :card_changed
  expect intruder.finds_undisturbed(hooked.slot)
}

test "a read that's cut off by a mount has just the blocks that its own card sent" {
  var slot = slot_with(:second)
  var card = mount_in(edit slot)
  write_in(edit slot, edit card, 10, blocks(8))

  var hooked = Hooked { slot }
  var intruder = Intruder {
    cue: :after_operations(before_nth_block(4)),
    swap: insertion(:second, 8),
  }

  var requests = [card.read_request(10, 8)]
  expect run_with(edit hooked, edit intruder, edit card, edit requests) fails :card_changed
  expect requests[0].blocks_done == 3 and requests[0].data() == blocks(8)[..3 * 512]
}

test "a write doesn't take the count of the replacement's own write to the same blocks" {
  var slot = slot_with(:second)
  var card = mount_in(edit slot)
  var requests = [card.write_request(10, blocks(8, 1)), card.write_request(100, blocks(8, 2))]

  // After the first write, the second has its command and 8 blocks.
  var hooked = Hooked { slot }
  var intruder = Intruder {
    cue: :after_operations(eight_block_write_operations + each(0..=8)),
    swap: insertion(:second, 8),
    write: (100, blocks(8, 3)),
  }

  expect run_with(edit hooked, edit intruder, edit card, edit requests) fails :card_changed
  expect requests.map(request => request.blocks_done) == [8, 0]
  replacement = card_in(hooked.slot)
  expect replacement.stores == 8 and stored_on(replacement, 100, 8) == blocks(8, 3)
}

test "a tuning that's cut off by a mount leaves the replacement's delay alone" {
  // The second eye has a gap on each side, so the mount can also come during a second try.
  eye = each(Eye {}, Eye { width: 204, echo_width: 44 })
  var slot = slot_with_eye(eye)
  first_card = mount_in(edit slot)
  swap = SimulatedCard(Model { ..Model.typical(:third, 8), eye: Eye { center: 0 } })

  // This garbles the reply to the first command, so the tuning is the next thing.
  slot.schedule(0, :noise(:damaged_back))
  var same_card = copy first_card
  calls = calls_to_run(slot, edit same_card, [first_card.write_request(10, blocks(8))])
  expect same_card.tunings() == 2

  for at in 0..calls {
    var card = copy first_card, hooked = Hooked { slot }
    var intruder = Intruder { cue: :after_calls(at), swap: :insert(swap) }
    expect write_with(edit hooked, edit intruder, edit card) fails :card_changed
    expect hooked.slot.delay == 0

    var newcomer = card_of(edit intruder)
    expect read_in(edit hooked.slot, edit newcomer, 10, 1) == List.filled(512, u8(0))
    expect newcomer.tunings() == 1
  }
}

// Returns a slot, its Card and a write, before whose 900th block warmth shuts the card's usual eye.
fn about_to_slow_down() -> (SimulatedSlot, Card, Request) {
  var slot = SimulatedSlot.holding(heat_shy())
  card = mount_in(edit slot)
  slot.schedule(before_nth_block(900), :warm_to(70))
  request = card.write_request(0, blocks(1000))
  (slot, card, request)
}

test "a tuning that's cut off as it slows the clock leaves the replacement's clock alone" {
  set_time_limit(120s)
  (slot, first_card, request) = about_to_slow_down()
  var same_card = copy first_card
  calls = calls_to_run(slot, edit same_card, [request])
  expect same_card.link.kilohertz == 50_000

  for at in before_nth_block(901)..calls {
    var card = copy first_card, requests = [request], hooked = Hooked { slot }
    var intruder = Intruder { cue: :after_calls(at), swap: insertion(:third, 8) }
    expect run_with(edit hooked, edit intruder, edit card, edit requests) fails :card_changed
    expect card_in(hooked.slot).stores == 0
    expect hooked.slot.link.kilohertz == 200_000 and hooked.slot.delay == 54

    var newcomer = card_of(edit intruder)
    expect read_in(edit hooked.slot, edit newcomer, 0, 1) == List.filled(512, u8(0))
    expect newcomer.tunings() == 1
  }
}

test "a replacement that's put in during that tuning, and isn't mounted, is left blank" {
  set_time_limit(120s)
  (slot, first_card, request) = about_to_slow_down()
  var same_card = copy first_card
  calls = calls_to_run(slot, edit same_card, [request])

  for at in before_nth_block(901)..calls {
    var card = copy first_card, requests = [request], hooked = Hooked { slot }
    var intruder = Intruder { cue: :after_calls(at), swap: insertion(:third, 8), mounts: false }

    expect run_with(edit hooked, edit intruder, edit card, edit requests) fails :card_changed
    expect card_in(hooked.slot).stores == 0
  }
}

test "a write that's cut off by a mount of the empty slot finds no card" {
  var slot = slot_with(:second)
  var card = mount_in(edit slot), hooked = Hooked { slot }
  var intruder = Intruder { cue: during_the_write(), swap: :remove }
  expect write_with(edit hooked, edit intruder, edit card) fails :no_card
  expect intruder.problem == :no_card
}

// Mounts a card, and has its replacement mounted in full before each of that mount's calls in turn.
fn overtake_a_mount_everywhere() {
  // 16 lost commands make it start over, so it's also overtaken between two of its tries.
  var slot = slot_with(:second)
  schedule_burst(edit slot, :lost_out, after: 0, length: each(0, 16))

  for at in 0..calls_to_mount(slot) {
    var hooked = Hooked { slot }
    var intruder = Intruder { cue: :after_calls(at), swap: insertion(:third, 9) }

    var cards = List<Card>(), writers = List<Identity>()
    cards.push(mount_with(edit hooked, edit intruder)) catch :card_changed {}
    cards.push(card_of(edit intruder))
    for edit card in cards {
      write_in(edit hooked.slot, edit card, 0, blocks(1)) catch :card_changed { continue }
      writers.push(card.identity)
    }

    expect writers == [Identity { generation: :third, serial: 9, block_count: 1 << 33 }]
  }
}

test "of two mounts that overlap, only one gives a Card that works, and it's the replacement's" {
  overtake_a_mount_everywhere()
}

test "two mounts that overlap are told apart even if every draw of random bytes is alike" {
  with Random = StuckRandom {} { overtake_a_mount_everywhere() }
}

type Plans = List<Plan> where it.size <= 3

type Operation = Int where 0 <= it < 30
type Noises = List<(Operation, Noise)> where it.size <= 2

// What the other thread finds in the slot. It can't mount a card whose eye is closed.
type Finding = same_card | no_card | twin | other(Generation, Eye)

fn swap_for(finding: Finding, generation: Generation) -> Event? {
  match finding {
    :same_card => none
    :no_card => :remove
    :twin => insertion(generation, 7)
    :other(kind, eye) => :insert(SimulatedCard(Model { ..Model.typical(kind, 8), eye }))
  }
}

fn progress_of(requests: [Request]) -> List<(Int, List<u8>)> {
  requests.map(request => (Int(request.blocks_done), copy request.data()))
}

test "wherever a mount cuts off any run, the run ends as if its card had been pulled out there" (
  generation: Generation,
  plans: Plans,
  noises: Noises,
  finding: Finding,
) {
  var mounted = small_slot(Model.typical(generation, 7), width: :one, delay_count: 4)
  var first_card = mount_in(edit mounted)
  write_in(edit mounted, edit first_card, 0, blocks(blocks_used))
  for (at, noise) in noises { mounted.schedule(at, :noise(noise)) }
  planned = requests_for(first_card, plans, seed: 1)

  var same_card = copy first_card
  for at in 0..calls_to_run(mounted, edit same_card, planned) {
    var card = copy first_card, requests = copy planned, hooked = Hooked { slot: mounted }
    var intruder = Intruder {
      cue: :after_calls(at),
      swap: swap_for(finding, generation),
      write: (0, blocks(3, 9)),
    }

    problem = if finding == :no_card { Problem.no_card } else { Problem.card_changed }
    expect run_with(edit hooked, edit intruder, edit card, edit requests) fails problem
    expect run_with(edit hooked, edit intruder, edit card, edit requests) fails problem
    expect intruder.finds_undisturbed(hooked.slot)

    var pulled = copy mounted, pulled_card = copy first_card, expected = copy planned
    pulled.schedule(intruder.operations_before_cue else panic("no cue"), :remove)
    expect run_in(edit pulled, edit pulled_card, edit expected) fails :no_card
    expect progress_of(requests) == progress_of(expected)
  }
}

test "wherever a mount cuts off another, that one fails and leaves the slot alone" (
  generation: Generation,
  finding: Finding,
) {
  slot = small_slot(Model.typical(generation, 7), width: :one, delay_count: 4)
  for at in 0..calls_to_mount(slot) {
    var hooked = Hooked { slot }
    var intruder = Intruder { cue: :after_calls(at), swap: swap_for(finding, generation) }

    problem = if finding == :no_card { Problem.no_card } else { Problem.card_changed }
    expect mount_with(edit hooked, edit intruder) fails problem
    expect intruder.finds_undisturbed(hooked.slot)
  }
}
