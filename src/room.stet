// The state that all connections share. A change runs on a draft, so one that's refused or panics
// leaves the room as it was.
import shared_state { SharedState, Table, Tx, Visitor }
import tasks
import ./roster { PlayerId, Roster }

const max_unsent_messages = 1_000  // A player who falls further behind is disconnected.
const mail_arrived = tasks.Notify.new()

pub shared port Shared = SharedState<Room>

// What a connection has yet to be sent. If `is_last` is set, it ends after that.
pub data Outbox { messages: List<Frozen<Text>> = [], is_last: Bool = false }

pub type Room { roster: Roster = Roster(), outboxes: Table<PlayerId, Outbox> = Table() }

fn Room.visit_tables(edit self, edit visitor: Visitor) { @outboxes.visit(edit visitor) }

pub fn new() -> SharedState<Room> { shared_state.new(Room {}, Room.visit_tables) }

// ## Mail

pub fn mail_signal(player: PlayerId) -> tasks.Notify { mail_arrived.derive(player) }

fn Room.post(edit self, edit tx: Tx, player: PlayerId, message: Frozen<Text>) {
  edit outbox = @outboxes.at_to_edit(player)
  if outbox.is_last { return }
  outbox.is_last = outbox.messages.size >= max_unsent_messages
  outbox.messages.push(if outbox.is_last { Frozen.of("You fell too far behind.") } else { message })
  tx.wake_all(mail_signal(player))
}

fn Room.tell(edit self, edit tx: Tx, player: PlayerId, take message: Text) {
  @post(edit tx, player, Frozen.of(message))
}

fn Room.announce(edit self, edit tx: Tx, take message: Text) {
  shared_message = Frozen.of(message)
  for player in @outboxes.keys() { @post(edit tx, player, shared_message) }
}

pub fn Room.has_mail(self, player: PlayerId) -> Bool {
  not @outboxes.at(player).messages.is_empty()
}

pub fn Room.take_mail(edit self, player: PlayerId) -> Outbox {
  replace(edit @outboxes.at_to_edit(player), Outbox {})
}

// ## Coming and going

pub fn Room.join(edit self, edit tx: Tx, name: Str) -> PlayerId {
  player = @roster.add(name)
  @announce(edit tx, "{name} joined.")
  @outboxes.put(player, Outbox {})
  @tell(edit tx, player, "Welcome, {name}.")
  player
}

pub fn Room.leave(edit self, edit tx: Tx, player: PlayerId) {
  @outboxes.remove(player)
  @announce(edit tx, "{@roster.name(player)} left.")
}
