// Who is playing.
import unicode
import ./limits
import ./refusal { Refusal }

// A player's place in the order of joining. Nobody is ever removed, so it stays valid.
pub type PlayerId = Size

pub type Presence = here | away

pub data Player { name: Text, presence: Presence = :here }

pub type Roster { pub readonly players: List<Player> = [] }

pub fn Roster.new() -> Roster { Roster {} }

// Everyone sees a name, so it mustn't be invisible, or able to pass for part of a sentence.
fn is_name_character(character: Char) -> Bool {
  if unicode.is_default_ignorable(character) { return false }
  is_accent = unicode.category(character).label.starts_with("M")
  unicode.is_letter(character) or is_accent or character is '0'..='9' | '-' | '_'
}

fn is_valid_name(name: Str) -> Bool {
  1 <= name.char_count() <= limits.max_name_length
    and name.char_list().all(is_name_character)
    and unicode.display_width(name) > 0
}

pub fn Roster.add(edit self, name: Str) -> PlayerId {
  if not is_valid_name(name) { fail Refusal.bad_name }
  key = unicode.name_key(name)
  if @players.any(player => unicode.name_key(player.name) == key) { fail Refusal.name_taken }
  if @players.size >= limits.max_players { fail Refusal.room_full }
  @players.push(Player { name })
  @players.size - 1
}

pub fn Roster.name(self, player: PlayerId) -> Str { @players[player].name }

pub fn Roster.connect(edit self, player: PlayerId) { @players[player].presence = :here }

pub fn Roster.disconnect(edit self, player: PlayerId) { @players[player].presence = :away }
