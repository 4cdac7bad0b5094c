// Changes the card's replies to one command.
import ../protocol { Command, Session, Slot }

// What to give in place of each reply in turn. For a none, the card's own reply stands.
pub type Replies = List<Slot.command?>

// Passes everything on, so the card still hears the command.
pub type Tamper { target: Command, replies: Replies, repeats: Bool }

pub fn Tamper.always(target: Command, reply: Slot.command) -> Tamper {
  Tamper.repeating(target, [reply])
}

// Starts the replies again when they run out.
pub fn Tamper.repeating(target: Command, take replies: Replies) -> Tamper {
  Tamper { target, replies, repeats: true }
}

// Leaves the command alone when they run out.
pub fn Tamper.at_first(target: Command, take replies: Replies) -> Tamper {
  Tamper { target, replies, repeats: false }
}

pub fn Tamper.has_run_out(self) -> Bool { @replies.is_empty() }

pub fn silences(count: Size) -> Replies { List.filled(count, some(Slot.command.silent)) }

pub Tamper is Slot {
  forward abilities, has_card, power_cycle, session, set_link, set_delay, pause, receive, send

  fn command(edit self, session: Session, command: Command, argument: u32) -> Slot.command {
    reply = Slot.command(session, command, argument)
    if command != @target or @has_run_out() { return reply }
    changed = @replies.remove(0)
    if @repeats { @replies.push(changed) }
    changed else reply
  }
}
