// What players are told as the quiz goes along.
import unicode
import ./roster { Roster }

pub const help = """
  Commands:
    who     who's here
    help    this list
    quit    leave, keeping your place
  """

pub fn welcome(name: Str, key: Str) -> Text {
  """
    Welcome, {name}. If you lose your connection, come back with this secret line:
      rejoin {key}
    """
}

pub fn who(roster: Roster) -> Text {
  var rows = List<List<Text>>()
  for player in roster.players {
    rows.push([player.name, if player.presence is :here { "here" } else { "away" }])
  }

  unicode.format_table(rows, []).trim_end()
}
