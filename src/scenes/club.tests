// The helpers that scenes share. A scene runs the real main on a simulated network and clock. Each
// connection has a name, which is its player's unless they've come back on another.
import tasks
import server/scenarios { close, write_bytes }
import ../disguise { Lots }
import ../main

// ## The server

pub fn settings_with(options: Str) -> List<Text> {
  "--listen 127.0.0.1:8090 {options}".words().map(word => Text(word))
}

pub fn with_server(options: Str = "", scene: fn()) {
  scenarios.run(main.main, settings: settings_with(options), scene)
}

// For a scene that needs to choose the keys by `salt`, or the draw for order by `seed`.
pub fn main_with_lots(salt: u8, seed: Int = 0) -> u8 {
  with Random = Lots { salt, seed } { main.main() }
}

// ## One connection

// Sends a line on the named connection, and returns all that has arrived since it was last read.
pub fn say(connection: Str, line: Str) -> Text {
  write_bytes(connection, "{line}\n", 1s).bytes().utf8_lossy()
}

pub fn hear(connection: Str) -> Text { write_bytes(connection, "", 100ms).bytes().utf8_lossy() }

// Skips what the player hasn't read, and waits for what they're sent next.
pub fn next_news(name: Str) -> Text {
  _ = hear(name)
  write_bytes(name, "", 1h).bytes().utf8_lossy()
}

// Returns the line with which the player can come back.
pub fn join(name: Str) -> ignorable Text {
  reply = say(name, "join {name}")
  expect reply.contains("Welcome, {name}.")
  line = reply.lines().first_where(line => line.starts_with("  rejoin ")) else panic("no key")
  expect line.trim_prefix("  rejoin ").size == 32  // 128 bits, too many to guess
  line.trim()
}

// ## Several players

pub const three: List<Text> = ["ann", "bo", "cy"]
pub const four: List<Text> = three + [Text("di")]
pub const five: List<Text> = four + [Text("ed")]

// Leaves nothing unread for any of them, and returns what the first has heard.
pub fn hear_all(names: [Text]) -> ignorable Text { tasks.map(names, name => hear(name))[0] }

// Has each of them send the line in turn. Returns what ann hears, and leaves nothing unread for
// those who spoke.
pub fn each_says(names: [Text], line: Str) -> ignorable Text {
  var heard = ""
  for name in names {
    reply = say(name, line)
    if name == "ann" { heard += reply }
  }

  heard += hear("ann")
  _ = tasks.map(names, name => hear(name))
  heard
}

// Has each connection send its line at the same time, and returns their replies.
pub fn say_together(lines: [(Str, Str)]) -> ignorable List<Text> {
  tasks.map(lines, ((name, line)) => say(name, line))
}

// In a quiz of four, has bo, cy and di each send a line at the same time. Returns what ann hears.
pub fn others_say(lines: [Str]) -> ignorable Text {
  _ = tasks.map_index(lines.size, at => say(four[at + 1], lines[at]))
  hear_all(four)
}

pub fn hang_up(names: [Text]) {
  for name in names { close(name) }
}

// Returns what ann hears.
pub fn get_ready(players: [Text] = five) -> ignorable Text { each_says(players, "ready") }

// Those in `wrong` answer `b`, and the rest `a`, which is refused for the question's author.
// Returns what ann hears.
pub fn all_answer(wrong: [Str], players: [Text] = five) -> ignorable Text {
  heard = each_says(players.filter(name => wrong.has(name)), "b")
  heard + each_says(players.filter(name => not wrong.has(name)), "a")
}

// ## Starting a quiz

// `line` is what follows `ask`.
pub data Brought { author: Text, line: Text }

// When all the questions are ann's, no draw changes their order.
pub fn from_ann(lines: [Str]) -> List<Brought> {
  lines.map(line => Brought { author: "ann", line })
}

// A question for each time that an author is named. Every right choice is `a`.
pub fn riddles(authors: [Str]) -> List<Brought> {
  List.filled_by(authors.size, at => Brought {
    author: authors[at],
    line: "Riddle {at + 1}? | *yes | no",
  })
}

pub const one_question: List<Brought> = from_ann(["one? | *y | n"])
pub const one_riddle: List<Brought> = riddles(["ann"])
pub const three_riddles: List<Brought> = riddles(["ann"; 3])

pub const capital_and_moon: List<Brought> = from_ann([
  "Capital of Australia? | Sydney | *Canberra | Perth",
  "Largest moon? | *Ganymede | Titan",
])

// The players join and bring the questions. Returns each player's line for rejoining.
pub fn gather(questions: [Brought], players: [Text] = five) -> ignorable Map<Text, Text> {
  var rejoins = Map<Text, Text>()
  for name in players { rejoins[name] = join(name) }
  for brought in questions { _ = say(brought.author, "ask {brought.line}") }
  rejoins
}

// `heard` is what ann hears as the players get ready.
pub data Start { rejoins: Map<Text, Text>, heard: Text }

// Gathers the players, and opens the first question.
pub fn start_quiz(questions: [Brought], players: [Text] = five) -> ignorable Start {
  rejoins = gather(questions, players)
  heard = get_ready(players)
  expect questions.any(brought => heard.contains("Q1, set by {brought.author}"))
  Start { rejoins, heard }
}

// Five start a quiz of ann's questions, and the first divides them. Returns each player's line for
// rejoining.
pub fn play_first_question(questions: [Brought]) -> ignorable Map<Text, Text> {
  rejoins = start_quiz(questions).rejoins
  expect all_answer(wrong: ["bo", "cy"]).contains("ann earns 4 points")
  rejoins
}

pub const not_in_hand = "Sorry, you have no unasked question with that number. See: mine\n"
