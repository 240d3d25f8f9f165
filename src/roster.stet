// Who is playing, which of them the quiz expects, and how many it takes to go on.
import unicode
import ./limits
import ./refusal { Refusal }

// A player's place in the order of joining. Nobody is ever removed, so it stays valid.
pub type PlayerId = Size

pub type Presence =
  | here
  | dropped  // Their connection broke during this phase, so the room still waits for them.
  | missing  // It broke in an earlier phase, and they're expected back.
  | away     // They quit, or the quiz went on without them, so they aren't expected.

pub data Player {
  name: Text,
  presence: Presence = :here,
  is_ready: Bool = false,
  is_counted_in: Bool = false,  // They've been connected during a countdown, even one that stopped.
}

pub type Roster { pub readonly players: List<Player> = [] }

pub fn Roster.new() -> Roster { Roster {} }

// Everyone sees a name, so it mustn't be invisible, or able to pass for part of a sentence.
fn is_name_character(character: Char) -> Bool {
  if unicode.is_default_ignorable(character) { return false }
  is_accent = unicode.category(character).label.starts_with("M")
  unicode.is_letter(character) or is_accent or character is '0'..='9' | '-' | '_'
}

fn is_valid_name(name: Str) -> Bool {
  1 <= name.char_count() <= limits.max_name_length
    and name.char_list().all(is_name_character)
    and unicode.display_width(name) > 0
}

pub fn Roster.add(edit self, name: Str) -> PlayerId {
  if not is_valid_name(name) { fail Refusal.bad_name }
  key = unicode.name_key(name)
  if @players.any(player => unicode.name_key(player.name) == key) { fail Refusal.name_taken }
  if @players.size >= limits.max_players { fail Refusal.room_full }
  @players.push(Player { name })
  @players.size - 1
}

pub fn Roster.name(self, player: PlayerId) -> Str { @players[player].name }

pub fn Roster.everyone(self) -> List<PlayerId> {
  claim every player: PlayerId { result.count_of(player) == Int(player < @players.size) }

  List.filled_by(@players.size, player => PlayerId(player))
}

// ## Who the room waits for

pub fn Roster.set_presence(edit self, player: PlayerId, presence: Presence) {
  @players[player].presence = presence
}

pub fn Roster.in_room(self) -> List<PlayerId> {
  claim every player: PlayerId {
    result.count_of(player)
      == Int(player < @players.size and @players[player].presence is :here | :dropped)
  }

  @everyone().filter(player => @players[player].presence is :here | :dropped)
}

pub fn Roster.connected_count(self) -> Size { @players.count(player => player.presence is :here) }

pub fn Roster.mark_ready(edit self, player: PlayerId) {
  if @players[player].is_ready { fail Refusal.already_ready }
  @players[player].is_ready = true
}

pub fn Roster.ready_count(self) -> Size {
  @players.count(player => player.presence is :here and player.is_ready)
}

pub fn Roster.are_most_ready(self) -> Bool { 2 * @ready_count() > @connected_count() }

pub fn Roster.are_all_ready(self) -> Bool {
  @are_most_ready() and @in_room().all(player => @players[player].is_ready)
}

pub fn Roster.begin_phase(edit self) {
  claim @players.size == old @players.size
  claim every id, player in @players {
    was = (old @players)[id]
    not player.is_ready
      and player.name == was.name
      and player.is_counted_in == was.is_counted_in
      and player.presence == if was.presence is :dropped { :missing } else { was.presence }
  }

  claim @connected_count() == (old self).connected_count()
  claim @is_short() == (old self).is_short()

  for edit player in @players {
    player.is_ready = false
    if player.presence is :dropped { player.presence = :missing }
  }
}

// ## Who is expected
// From the start of the quiz, a player is *expected* unless they're `away`. One whose connection
// drops before the start is expected only if they've been counted in. So the start gives up on the
// others, and after that presence says it all.

// Those who are expected, and aren't connected.
pub fn Roster.cut_off(self) -> List<PlayerId> {
  @everyone().filter(player => @players[player].presence is :dropped | :missing)
}

fn Roster.cut_off_count(self) -> Size {
  @players.count(player => player.presence is :dropped | :missing)
}

pub fn Roster.count_in_connected(edit self) {
  claim @players.size == old @players.size
  claim every id, player in @players {
    was = (old @players)[id]
    player == Player { ..was, is_counted_in: was.is_counted_in or was.presence is :here }
  }

  claim @connected_count() == (old self).connected_count()
  claim @ready_count() == (old self).ready_count()

  for edit player in @players {
    if player.presence is :here { player.is_counted_in = true }
  }
}

// Stops expecting those who are cut off, unless they've been counted in.
pub fn Roster.give_up_on_uncounted(edit self) {
  claim @players.size == old @players.size
  claim every id, player in @players {
    was = (old @players)[id]
    is_kept = was.presence is :here or was.is_counted_in
    player == if is_kept { was } else { Player { ..was, presence: :away } }
  }

  claim @connected_count() == (old self).connected_count()

  for edit player in @players {
    if player.presence is not :here and not player.is_counted_in { player.presence = :away }
  }
}

// Stops expecting everyone who is cut off.
pub fn Roster.give_up_on_cut_off(edit self) {
  claim @players.size == old @players.size
  claim every id, player in @players {
    was = (old @players)[id]
    player == if was.presence is :here { was } else { Player { ..was, presence: :away } }
  }

  claim @connected_count() == (old self).connected_count()

  for edit player in @players {
    if player.presence is not :here { player.presence = :away }
  }
}

// ## How many it takes

const players_to_score = 3  // an author, and a pair to tell apart

// How many have to be connected for each stage of the quiz to begin.
pub table Stage    | fewest: Size {
  start            | players_to_score
  question_or_vote | 2  // its author, and someone else
  last_call        | 1
}

pub fn Roster.has_enough_for(self, stage: Stage) -> Bool { @connected_count() >= stage.fewest }

// A stage also waits while the room is *short*, which it is unless more than half of the expected
// players are connected.
pub fn Roster.is_short(self) -> Bool {
  if @needs_everyone() { @cut_off_count() > 0 } else { @connected_count() <= @cut_off_count() }
}

// When just three are expected, most of them won't do, since two have no pair to tell apart.
fn Roster.needs_everyone(self) -> Bool { @connected_count() + @cut_off_count() == players_to_score }

// What it takes to go on, for telling the players. `fewest` is needed besides most of the room.
pub data Quorum { fewest: Size, shortfall: Shortfall? }

// Who a short room is waiting for. `fewest_without_them` is set if it takes a smaller number to go
// on without them, and even that many aren't connected.
pub data Shortfall { missing: List<PlayerId>, fewest_without_them: Size? }

pub fn Roster.quorum_for(self, stage: Stage) -> Quorum {
  fewest = if @needs_everyone() { players_to_score } else { stage.fewest }
  if not @is_short() { return Quorum { fewest, shortfall: none } }

  fewest_without_them = if stage.fewest < fewest and not @has_enough_for(stage) {
    stage.fewest
  } else {
    none
  }

  Quorum { fewest, shortfall: Shortfall { missing: @cut_off(), fewest_without_them } }
}
