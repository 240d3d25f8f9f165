// The list of missed questions that a player is sent on joining or rejoining.
import server/scenarios { close, wait }
import ./club {
  Brought, each_says, five, four, from_ann, get_ready, hear, next_news, riddles, say, say_together,
  start_quiz, with_server,
}

with scenarios

const general_knowledge: List<Brought> = from_ann([
  "Capital of Australia? | Sydney | *Canberra | Perth",
  "Symbol for tin? | *Sn | Ti",
  "Who wrote Middlemarch? | Austen | *Eliot",
])

const to_catch_up = "To catch you up:\n"
const q1_line = "  Q1, set by ann: Capital of Australia? Answer: b) Canberra"
const q2_line = "  Q2, set by ann: Symbol for tin? Answer: a) Sn"
const q3_line = "  Q3, set by ann: Who wrote Middlemarch? Answer: b) Eliot"

fn play_next(players: [Text]) {
  get_ready(players)
  expect each_says(players, "b").contains("Answer to Q")
}

// Returns what a new connection is sent after the welcome.
fn arrive(connection: Str, greeting: Str) -> Text {
  reply = say(connection, greeting)
  last_words = [
    "Welcome back, ",
    "share its point equally.",
    "Type help for the commands.",
  ].first_where(words => reply.contains(words)) else panic("no welcome")
  reply.cut_text(last_words).1?.cut('\n').1 else panic("nothing after the welcome")
}

// Returns ed's line for rejoining.
fn ed_drops_and_misses_q2() -> Text {
  rejoins = start_quiz(general_knowledge).rejoins
  _ = say("ed", "a")
  each_says(four, "b")
  close("ed")
  get_ready(four)
  wait(10s)  // The room waits for ed until the interval is over.
  expect each_says(four, "b").contains("Answer to Q2")
  rejoins["ed"]
}

test "a player who comes back is caught up from their last answer, and nobody else is" {
  with_server(() => {
    expect say("phone", ed_drops_and_misses_q2()).ends_with("""
      Welcome back, ed.
      To catch you up:
        Q1, set by ann: Capital of Australia? Answer: b) Canberra (you said a)
        Q2, set by ann: Symbol for tin? Answer: a) Sn
      We go on in 10s, or when all type: ready

      """)
    for name in four { expect hear(name) == "ed is back.\n" }
  })
}

// Returns each player's line for rejoining.
fn ed_quits_after_q2() -> Map<Text, Text> {
  rejoins = start_quiz(general_knowledge).rejoins
  each_says(five, "b")
  get_ready()
  expect each_says(five, "a").contains("Answer to Q2")
  _ = say("ed", "quit")
  rejoins
}

test "a player who quit is caught up, and so is an author whose old connection is still open" {
  with_server(() => {
    rejoins = ed_quits_after_q2()
    play_next(four)
    expect arrive("phone", rejoins["ed"])
      .starts_with("{to_catch_up}{q2_line} (you said a)\n{q3_line}\nWe go on in")
    expect arrive("tablet", rejoins["ann"])
      .starts_with("{to_catch_up}{q1_line}\n{q2_line}\n{q3_line}\nWe go on in")
    expect hear("ann") == "ed is back.\nYou've rejoined from somewhere else.\n"
  })
}

test "a catch-up list leaves out a struck question, and doesn't start at an answer to it" {
  with_server(() => {
    rejoins = ed_quits_after_q2()
    _ = say("bo", "dispute 2 why")
    get_ready(four)
    expect each_says(four, "strike").contains("Q2 is struck")
    play_next(four)
    expect arrive("phone", rejoins["ed"])
      .starts_with("{to_catch_up}{q1_line} (you said b)\n{q3_line}\nWe go on in")
    expect arrive("tablet", rejoins["ann"])
      .starts_with("{to_catch_up}{q1_line}\n{q3_line}\nWe go on in")
  })
}

test "nobody is caught up before the start" {
  with_server(() => {
    for name in five {
      expect arrive(name, "join {name}").starts_with("We start once")
    }
  })
}

test "a latecomer is caught up from the first question" {
  with_server(() => {
    start_quiz(general_knowledge)
    each_says(five, "a")
    expect arrive("fay", "join fay").starts_with("{to_catch_up}{q1_line}\nWe go on in")
    for name in five { expect hear(name) == "fay joined.\n" }
  })
}

test "a player is caught up during a vote, and once the quiz is over" {
  with_server(() => {
    rejoins = start_quiz(general_knowledge).rejoins
    each_says(five, "a")
    _ = say("ed", "quit")
    close("ed")
    play_next(four)
    _ = say("bo", "dispute 2 why")
    get_ready(four)
    expect arrive("ed", rejoins["ed"])
      .starts_with("{to_catch_up}{q1_line} (you said a)\n{q2_line}\nVote on Q2.")
    expect say("ed", "keep") == "You voted to keep.\n"
    expect each_says(four, "keep").contains("Q2 stands (0 to strike, 4 to keep, 0 silent)")

    play_next(five)
    get_ready()
    results = get_ready().cut_text("The quiz is over.").1 else panic("it isn't over")
    expect arrive("phone", rejoins["ed"])
      == "{to_catch_up}{q3_line} (you said b)\nThe quiz is over.{results}"
  })
}

test "a catch-up list has only the latest ten, and an open question doesn't count as one" {
  with_server("--questions 6", () => {
    var heard = start_quiz(riddles(["ann"; 6] + ["bo"; 6])).heard
    var players = copy five, lines = List<Text>()
    for number in 1..=12 {
      heading = heard.lines().first_where(line => line.starts_with("Q{number}, set by "))
      lines.push("  {heading else panic("it wasn't asked")} Answer: a) yes\n")
      if number == 11 {
        expect arrive("ida", "join ida").starts_with("{to_catch_up}{lines[..10].join("")}Q11, set")
        players.push("ida")
      }

      expect each_says(players, "a").contains("Answer to Q{number},")
      if number >= 10 {
        (name, earlier) = [
          ("fay", ""),
          ("gus", "Earlier ones not listed: 1. Type show N for any.\n"),
          ("hal", "Earlier ones not listed: 2. Type show N for any.\n"),
        ][number - 10]
        expect arrive(name, "join {name}")
          .starts_with("{to_catch_up}{earlier}{lines[number - 10..].join("")}We go on in")
        players.push(name)
      }

      heard = get_ready(players)
    }
  })
}

test "during a lap, the catch-up list is followed by which lap it is" {
  with_server("--lap 3", () => {
    expect arrive("phone", ed_drops_and_misses_q2()).starts_with("""
      To catch you up:
      {q1_line} (you said a)
      {q2_line}
      It's lap 1, with 1 question not closed.
      We go on in
      """)
    play_next(four + [Text("phone")])
    expect arrive("fay", "join fay")
      .starts_with("{to_catch_up}{q1_line}\n{q2_line}\n{q3_line}\nWe go on in")
  })
}

test "a latecomer is told which lap it is, even if there's no catch-up list" {
  with_server("--lap 3", () => {
    start_quiz(general_knowledge)
    expect arrive("fay", "join fay")
      .starts_with("It's lap 1, with 3 questions not closed.\nQ1, set by ann")
  })
}

test "catching up gives nothing away about an open or held question" {
  with_server(() => {
    rejoins = start_quiz(general_knowledge).rejoins
    expect arrive("fay", "join fay").starts_with("Q1, set by ann: Capital of Australia?\n")
    _ = say("fay", "quit")
    each_says(five, "a")
    get_ready()
    list = "{to_catch_up}{q1_line} (you said a)\n"
    expect arrive("phone", rejoins["ed"]).starts_with("{list}Q2, set by ann: Symbol for tin?\n")

    expect next_news("ann").contains("nobody answered Q2")
    expect arrive("tablet", rejoins["ed"]).starts_with("{list}The quiz is paused")
    expect arrive("gus", "join gus").starts_with("{to_catch_up}{q1_line}\nThe quiz is paused")
  })
}

test "a player who has answered the open question has nothing to catch up on until it closes" {
  with_server(() => {
    rejoins = start_quiz(general_knowledge).rejoins
    each_says(five, "a")
    get_ready()
    _ = say("ed", "b")
    expect arrive("phone", rejoins["ed"]).starts_with("Q2, set by ann: Symbol for tin?\n")
    each_says(four, "a")
    expect arrive("tablet", rejoins["ed"])
      .starts_with("{to_catch_up}{q2_line} (you said b)\nWe go on in")
  })
}

test "players who come back as a question closes each learn its answer once" {
  with_server(() => {
    rejoins = start_quiz(general_knowledge).rejoins
    _ = (say("bo", "a"), say("cy", "b"), say("di", "c"))
    lines = [("bo-2", rejoins["bo"][..]), ("ed", "a"), ("di-2", rejoins["di"][..])]
    replies = simulate(only: [], () => say_together(lines))
    for (at, said) in [(0, "a"), (2, "c")] {
      heard = replies[at] + hear(lines[at].0)
      expect heard.count("{q1_line} (you said {said})\n") + heard.count("Answer to Q1") == 1
      expect heard.count(q1_line) + heard.count("Answer to Q1") == 1
    }
  })
}
