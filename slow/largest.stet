// Plays the largest quiz that the limits allow against the built server: 100 players, each with ten
// questions that fill a line. Everyone looks alike for 900 questions, which is the slowest case for
// scoring, and one player is away for those, and then gets the longest catch-up list. Then one
// player slips on each question, which makes the deepest tree. Half of the room is cut off before
// the last call.
//
// It then plays one of the same size in a single lap, where the room is split on every question,
// and points are shared in hundreds of different ways. No reply there may take a second.
//
// A third is like that, but with a time limit of two seconds, and 30 players who ask for the scores
// keep the server busy past the last question's deadline.
//
// It takes about three minutes. Give it the server's path in PROGRAM, and a free port in PORT.
import exec
import net
import random
import settings
import tasks
import server/listener { Connection }

const player_count = 100
const question_count = 1_000
const unanimous_count = 900
const struck_number = 902
const right_words: Text = "1".repeat(1_966)  // With these, a question's line has 2,000 bytes.

type Client { socket: net.Conn, lines: Connection, key: Text = "" }

fn Client.new(port: net.Port) -> Client {
  socket = net.connect("127.0.0.1", port)
  lines = listener.wrap_outgoing(socket.id(), 60s)
  Client { socket, lines }
}

fn Client.say(edit self, line: Str) {
  @lines.send("{line}\n")
  @lines.flush()
}

fn Client.next_line(edit self) -> Text { @lines.read_line(1 << 16).utf8_lossy() }

// Reads up to the next line that begins with `start`, and returns the rest of it.
fn Client.skip_to(edit self, start: Str) -> ignorable Text {
  loop {
    line = @next_line()
    if line.starts_with("Sorry") { panic("a command was refused") }
    if line.strip_prefix(start) is some(rest) { return rest }
  }
}

// The setting scores as they should be, kept by crossing pairs off.
type Scorecard { points: List<Int> = List.filled(player_count, 0), paid: Set<(Int, Int)> = Set() }

fn Scorecard.record(edit self, author: Int, loser: Int) {
  if loser == author { return }
  for other in 0..player_count {
    if other == author or other == loser { continue }
    if @paid.add((min(loser, other), max(loser, other))) { @points[author] += 1 }
  }
}

fn join_all(port: net.Port) -> List<Client> {
  var clients = List<Client>()
  for player in 0..player_count {
    var client = Client(port)
    client.say("join p{player}")
    client.key = client.skip_to("  rejoin ")
    for _ in 0..question_count / player_count {
      client.say("ask Which? | *{right_words} | 2 | 3 | 4 | 5 | 6")
      client.skip_to("Got it.")
    }

    clients.push(client)
  }

  clients
}

fn all_ready(edit clients: [Client]) {
  for edit client in clients { client.say("ready") }
}

// Returns the question's author.
fn open_question(edit clients: [Client], number: Int) -> Int {
  all_ready(edit clients)
  heading = clients[0].skip_to("Q{number}, set by p")
  heading.cut(':').0.to_int() else panic("the question has no author")
}

// Returns the question's author.
fn play_question(edit clients: [Client], number: Int, losers: Set<Int>) -> Int {
  author = open_question(edit clients, number)
  for player in 0..clients.size {
    if player != author {
      clients[player].say(if losers.has(player) { "b" } else { "a" })
    }
  }

  for edit client in clients { client.skip_to("Answer to Q{number},") }
  author
}

fn strike(edit clients: [Client], author: Int) {
  clients[0].say("dispute {struck_number} ".pad_end(2_000, '!'))
  all_ready(edit clients)
  clients[0].skip_to("Vote on")
  for player in 0..player_count {
    if player != author { clients[player].say("strike") }
  }

  clients[0].skip_to("Q{struck_number} is struck")
}

// `authors` has the author of each question so far, and the player has answered none of them.
fn catch_up(port: net.Port, key: Str, authors: [Int]) -> Client {
  var client = Client(port)
  client.key = key
  in_time("catching up", () => {
    client.say("rejoin {key}")
    client.skip_to("Earlier ones not listed: {authors.size - 10}.")
    for at in authors.size - 10..authors.size {
      line = "  Q{at + 1}, set by p{authors[at]}: Which? Answer: a) {right_words}"
      if client.next_line() != line { panic("the catch-up list is wrong") }
    }
  })

  client
}

fn cut_off_half(edit clients: List<Client>, port: net.Port) {
  keys = clients.split_off(player_count / 2).map(client => copy client.key)
  missing = clients[0].skip_to("Missing: ")
  if missing.count(", ") + 1 != keys.size { panic("the wrong players are missing") }
  for key in keys {
    var client = Client(port)
    client.say("rejoin {key}")
    client.skip_to("The quiz is paused")
    clients.push(client)
  }
}

fn check_ending(edit client: Client, expected: Scorecard) {
  client.skip_to("The quiz is over.")
  client.skip_to("Tree of shared knowledge:")
  client.skip_to("Setting:")
  for player in List.filled_by(player_count, at => at).sorted_by(at => -expected.points[at]) {
    line = client.next_line()
    [_, name, points] = line.words().list() else panic("that isn't a row of the standings")
    if name != "p{player}" or points != "{expected.points[player]}" { panic("a score is wrong") }
  }
}

fn play(port: net.Port) {
  var clients = join_all(port), expected = Scorecard {}, authors = List<Int>()
  var absent = clients.remove(player_count - 1)
  absent.say("quit")
  absent.skip_to("Goodbye.")
  for number in 1..=question_count {
    loser = Size.of(number - unanimous_count - 1)
    losers = if loser is some(player) { Set.of([Int(player)]) } else { Set<Int>() }
    author = play_question(edit clients, number, losers)
    authors.push(author)
    if loser is some(player) and number != struck_number { expected.record(author, player) }
    if number == unanimous_count {
      clients.push(catch_up(port, absent.key, authors))
      clients[0].say("alike\nwho\ntree\nscores\nshow 1\nmine\nlook\nhelp")
      clients[0].skip_to("  p99 looks like p0, p1,")
      clients[0].skip_to("Commands:")
    }
  }

  strike(edit clients, authors[struck_number - 1])
  cut_off_half(edit clients, port)
  for edit client in clients[..player_count / 2 + 1] { client.say("ready") }
  clients[0].skip_to("Nothing is left to ask.")
  all_ready(edit clients)
  for edit client in clients { check_ending(edit client, expected) }
}

// ## In one lap

data Played { author: Int, losers: Set<Int> }

// Each author's score before it's rounded, as near as floats can tell.
fn shared_points(lap: [Played]) -> List<F64> {
  var points = List.filled(player_count, 0.0)
  for other in 0..player_count {
    for one in 0..other {
      splitters = lap.filter_map(asked => {
        is_split = asked.losers.has(one) != asked.losers.has(other)
        if is_split and asked.author != one and asked.author != other { asked.author } else { none }
      })

      for author in splitters { points[author] += 1.0 / F64(splitters.size) }
    }
  }

  points
}

fn check_shares(edit client: Client, expected: [F64]) {
  client.skip_to("Setting:")
  for _ in 0..player_count {
    [_, name, figure] = client.next_line().words().list() else panic("that isn't a row")
    player = name.trim_prefix("p").to_int() else panic("that isn't a player")
    points = figure.to_float() else panic("that isn't a score")
    if (points - expected[player]).abs() > 0.005_000_001 { panic("a score is wrong") }
  }
}

fn in_time(what: Str, exchange: fn() fails listener.EndReason) {
  started = Clock.monotonic()
  exchange()
  taken = Clock.monotonic() - started
  if taken >= 1s { panic("a reply took a second") }
  if not what.is_empty() { Console.print("{what}: {taken.ms()} ms") }
}

fn draw_losers(edit rng: random.Rng) -> Set<Int> {
  everyone = List.filled_by(player_count, at => Int(at))
  Set.of(everyone.filter(player => rng.below(player_count) < player))
}

fn play_one_lap(port: net.Port) {
  var clients = join_all(port), lap = List<Played>(), rng = random.new(1)
  for number in 1..=question_count {
    losers = draw_losers(edit rng)
    in_time(if number == question_count { "the last question" } else { "" }, () => {
      lap.push(Played { author: play_question(edit clients, number, losers), losers })
    })
  }

  clients[0].skip_to("Lap 1 is over.")
  check_shares(edit clients[0], shared_points(lap))
  for (command, start) in [
    ("scores", "Setting:"),
    ("show 1", "Answer to"),
    ("tree", "Tree of"),
    ("alike", "Every pair"),
  ] {
    in_time(command, () => {
      clients[0].say(command)
      clients[0].skip_to(start)
    })
  }

  struck = lap.remove(struck_number - 1)
  in_time("a strike", () => strike(edit clients, struck.author))
  all_ready(edit clients)
  clients[0].skip_to("Nothing is left to ask.")
  in_time("the ending", () => {
    all_ready(edit clients)
    clients[0].skip_to("The quiz is over.")
  })

  check_shares(edit clients[0], shared_points(lap))
}

// ## Busy at a deadline

fn play_busy(port: net.Port) {
  var clients = join_all(port), rng = random.new(2)
  for number in 1..question_count {
    _ = play_question(edit clients, number, draw_losers(edit rng))
  }

  author = open_question(edit clients, question_count)
  others = List.filled_by(player_count, at => at).filter(player => player != author)
  clients[others[0]].say("b")
  _ = tasks.sleep(500ms)
  for player in others[1..31] { clients[player].say("scores") }
  _ = tasks.sleep(300ms)
  for player in others[31..] { clients[player].say("a") }

  for player in others[31..] { clients[player].skip_to("You answered a.") }
  choosers = others[31..].map(player => "p{player}").join(", ")
  clients[author].skip_to("Answer to Q{question_count},")
  if clients[author].skip_to("  * a) {right_words}  <- ") != choosers { panic("an answer is lost") }
}

table Kind | options: Str {
  no_laps  | ""
  one_lap  | "--lap 10"
  busy     | "--lap 10 --seconds 2"
}

fn main() {
  program = Env.get("PROGRAM") else panic("PROGRAM isn't set")
  port = settings.port("PORT") else panic("PORT isn't set")
  for kind in Kind.all {
    var words: List<Text> = ["--listen", "127.0.0.1:{port}", "--questions", "10"]
    for word in kind.options.words() { words.push(word) }
    command = exec.any_program(program, words)
    :started(server) = exec.start(command, exec.Start { output: :pipe, error: :inherit })
      else panic("the server didn't start")
    if Exec.stream(server, :output)?.next() is none { panic("the server didn't start") }

    match kind {
      :no_laps => play(port)
      :one_lap => play_one_lap(port)
      :busy => play_busy(port)
    }

    if exec.stop(server, :term, 10s) is not :exited(0) { panic("the server didn't stop cleanly") }
  }
}
