// The state that all connections share. A change runs on a draft, so one that's refused or panics
// leaves the room as it was.
import codec
import shared_state { SharedState, Table, Tx, Visitor }
import tasks
import ./commands
import ./hearing { Hearing }
import ./protocol { Command, Greeting }
import ./quiz { Quiz }
import ./recap
import ./refusal { Refusal }
import ./roster { PlayerId }
import ./wording

const max_unsent_messages = 1_000  // A player who falls further behind is disconnected.
const session_changed = tasks.Notify.new()
pub const deadline_moved = tasks.Notify.new()

pub shared port Shared = SharedState<Room>

// What a connection has yet to be sent. If `is_last` is set, it ends after that.
pub data Outbox { messages: List<Frozen<Text>> = [], is_last: Bool = false }

// One connection of one player.
pub data Session { player: PlayerId, serial: Int }

pub type Room {
  game: Quiz,
  keys: Table<Text, PlayerId> = Table(),
  sessions: Table<PlayerId, Session> = Table(),  // the one that speaks for each connected player
  outboxes: Table<Session, Outbox> = Table(),
  pub readonly sessions_opened: Int = 0,
  pub hearing: Hearing,
}

fn Room.visit_tables(edit self, edit visitor: Visitor) {
  @keys.visit(edit visitor)
  @sessions.visit(edit visitor)
  @outboxes.visit(edit visitor)
}

pub fn new(take game: Quiz) -> SharedState<Room> {
  shared_state.new(Room { game, hearing: Hearing(Clock.monotonic()) }, Room.visit_tables)
}

// ## Mail

// Wakes both of a connection's tasks.
pub fn signal(session: Session) -> tasks.Notify { session_changed.derive(session.serial) }

fn Room.post(edit self, edit tx: Tx, session: Session, message: Frozen<Text>) {
  edit outbox = @outboxes.at_to_edit(session)
  if outbox.is_last { return }
  outbox.is_last = outbox.messages.size >= max_unsent_messages
  outbox.messages.push(if outbox.is_last { Frozen.of("You fell too far behind.") } else { message })
  tx.wake_all(signal(session))
}

fn Room.tell(edit self, edit tx: Tx, session: Session, take message: Text) {
  @post(edit tx, session, Frozen.of(message))
}

pub fn Room.refuse(edit self, edit tx: Tx, session: Session, reason: Refusal) {
  @tell(edit tx, session, reason.apology())
}

fn Room.dismiss(edit self, edit tx: Tx, session: Session, take message: Text) {
  @tell(edit tx, session, message)
  @close_outbox(edit tx, session)
}

pub fn Room.close_outbox(edit self, edit tx: Tx, session: Session) {
  @outboxes.at_to_edit(session).is_last = true
  tx.wake_all(signal(session))
}

pub fn Room.is_closing(self, session: Session) -> Bool { @outboxes.at(session).is_last }

fn Room.announce(edit self, edit tx: Tx, take message: Text) {
  shared_message = Frozen.of(message)
  for session in @outboxes.keys() { @post(edit tx, session, shared_message) }
}

pub fn Room.unsent_count(self, session: Session) -> Size { @outboxes.at(session).messages.size }

pub fn Room.take_mail(edit self, edit tx: Tx, session: Session) -> Outbox {
  tx.wake_all(signal(session))
  is_last = @is_closing(session)
  replace(edit @outboxes.at_to_edit(session), Outbox { is_last })
}

// ## Coming and going

pub fn Room.admit(edit self, edit tx: Tx, greeting: Greeting) -> Session {
  match greeting {
    :join(name) => @join(edit tx, name)
    :rejoin(key) => @rejoin(edit tx, key)
  }
}

fn Room.join(edit self, edit tx: Tx, name: Str) -> Session {
  player = @game.join(name)
  key = codec.hex(Random.bytes(16))
  @keys.put(key, player)
  @announce(edit tx, "{name} joined.")
  @open_session(edit tx, player, wording.welcome(@game, name, key))
}

// The server may not know yet that the player's last connection is dead, so this one replaces it.
fn Room.rejoin(edit self, edit tx: Tx, key: Str) -> Session {
  player = @keys.get(key) else fail Refusal.wrong_key
  name = copy @game.roster.name(player)
  match @sessions.get(player) {
    some(replaced) => @dismiss(edit tx, replaced, "You've rejoined from somewhere else.")
    none => @announce(edit tx, "{name} is back.")
  }

  @open_session(edit tx, player, "Welcome back, {name}.")
}

fn Room.open_session(edit self, edit tx: Tx, player: PlayerId, take welcome: Text) -> Session {
  // A catch-up list is that player's own, and is put in no outbox but their new connection's.
  claim before recap.of(_, reader) { reader == player }
  claim before Room.tell(_, _, recipient, _) {
    recipient == Session { player, serial: old @sessions_opened + 1 }
  }

  claim never uses Room.post except [Room.tell, Room.move_on]

  @sessions_opened += 1
  session = Session { player, serial: @sessions_opened }
  @sessions.put(player, session)
  @outboxes.put(session, Outbox {})
  @game.roster.set_presence(player, :here)
  @tell(edit tx, session, welcome)
  if wording.catch_up(@game.roster, recap.of(@game, player)) is some(list) {
    @tell(edit tx, session, list)
  }

  @tell(edit tx, session, wording.look(@game, Clock.monotonic()))
  @move_on(edit tx)
  session
}

pub fn Room.is_current(self, session: Session) -> Bool { @sessions.get(session.player) == session }

pub fn Room.current_sessions(self) -> List<Session> {
  @sessions.keys().map(player => @sessions.at(player))
}

pub fn Room.session_with_key(self, key: Str) -> Session? { @sessions.get(try @keys.get(key)) }

// No more lines will come from this session, though its last mail may still go out.
pub fn Room.hang_up(edit self, edit tx: Tx, session: Session) {
  @close_outbox(edit tx, session)
  @hearing.mark_heard(edit tx, session)
  if not @is_current(session) { return }
  @unseat(edit tx, session.player, :dropped)
  @move_on(edit tx)
}

// Called once for each session, when its connection ends.
pub fn Room.leave(edit self, edit tx: Tx, session: Session) {
  @hang_up(edit tx, session)
  @outboxes.remove(session)
}

fn Room.unseat(edit self, edit tx: Tx, player: PlayerId, presence: roster.Presence) {
  @sessions.remove(player)
  @game.roster.set_presence(player, presence)
  @announce(edit tx, "{@game.roster.name(player)} left.")
}

// ## Playing

pub fn Room.run(edit self, edit tx: Tx, session: Session, command: Command) {
  // A connection speaks for its own player, and only until it quits or is replaced.
  claim before commands.carry_out(_, sender, given, _) {
    sender == session.player and given == command and (old @sessions).get(sender) == session
  }

  if not @is_current(session) { return }
  match commands.carry_out(edit @game, session.player, command, Clock.monotonic()) {
    :to_sender(message) => @tell(edit tx, session, message)
    :to_everyone(message) => @announce(edit tx, message)
    :farewell => {
      @dismiss(edit tx, session, "Goodbye.")
      @unseat(edit tx, session.player, :away)
    }
  }

  @move_on(edit tx)
}

pub fn Room.is_urgent(self, session: Session, command: Command) -> Bool {
  @is_current(session) and commands.is_urgent(@game, session.player, command)
}

pub fn Room.deadline(self) -> MonotonicTime? { @game.deadline }

// Takes the quiz as far as it can go now, and announces each step.
pub fn Room.move_on(edit self, edit tx: Tx) {
  (now, was_due) = (Clock.monotonic(), @game.deadline)
  while @game.advance(now, @hearing.heard_until) is some(event) {
    @announce(edit tx, "\n{wording.event(@game, event, now)}")
  }

  if @game.deadline != was_due { tx.wake_all(deadline_moved) }
}
