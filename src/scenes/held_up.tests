// Lines that arrive in time count, even if the server is held up as their deadline passes.
import tasks
import server/scenarios { close, wait, write_bytes }
import ./club {
  all_answer, five, get_ready, hear, one_riddle, play_first_question, say, start_quiz, with_server,
}

with scenarios

// Suspends the server for three seconds, while each connection sends its text. Returns all that
// each is sent until two seconds after that.
fn say_while_suspended(texts: [(Str, Str)]) -> List<Text> {
  scenarios.main_host().pause(3s)
  _ = tasks.map(texts, ((name, text)) => write_bytes(name, "{text}\n", 0s))
  wait(5s)
  tasks.map(texts, ((name, _)) => hear(name))
}

test "answers that arrive while the server is suspended count" {
  with_server("--seconds 2", () => {
    start_quiz(one_riddle)
    replies = say_while_suspended([("bo", "a"), ("cy", "a"), ("di", "b"), ("ed", "b")])
    for at, reply in replies {
      expect reply.starts_with("You answered {["a", "b"][at / 2]}.\n")
    }

    expect hear("ann").contains("ann earns 4 points")
  })
}

test "a server that isn't held up closes a question at its deadline" {
  with_server("--seconds 2", () => {
    start_quiz(one_riddle)
    _ = say("bo", "a")
    expect say("cy", "look").ends_with("within 2s.\n")
    expect write_bytes("cy", "", 2s).bytes().starts_with("\nAnswer to Q1")
    wait(1s)
    expect say("cy", "a") == "Sorry, no question is open.\n"
  })
}

test "ballots that arrive while the server is suspended count" {
  with_server("--seconds 2", () => {
    play_first_question(one_riddle)
    _ = say("bo", "dispute 1 why")
    expect get_ready().contains("Vote on Q1")
    _ = say_while_suspended(five[1..].map(name => (name[..], "strike")))
    expect hear("ann").contains("Q1 is struck (4 to strike, 0 to keep, 0 silent)")
  })
}

test "a last-call dispute that arrives while the server is suspended counts" {
  with_server("--seconds 2", () => {
    play_first_question(one_riddle)
    expect get_ready().contains("Last call")
    _ = say_while_suspended([("bo", "scores"), ("cy", "who"), ("ed", "dispute 1 wrong")])
    heard = hear("ann")
    expect heard.contains("Vote on Q1. ed says: wrong") and not heard.contains("The quiz is over")
  })
}

test "a last-call dispute counts if it's still unread when the last player gets ready" {
  with_server("--seconds 60", () => {
    play_first_question(one_riddle)
    expect get_ready().contains("Last call")
    get_ready(["ann", "cy", "di", "ed"])
    _ = say_while_suspended([("ed", "{"who\n".repeat(40)}dispute 1 wrong"), ("bo", "ready")])
    expect hear("ann").contains("Vote on Q1. ed says: wrong")
  })
}

test "an answer counts though its sender got no reply, and rejoined" {
  with_server("--seconds 2", () => {
    rejoins = start_quiz(one_riddle).rejoins
    _ = say_while_suspended([("bo", "{"who\n".repeat(each(0, 40))}a"), ("phone", rejoins["bo"])])
    expect hear("ann").contains("  * a) yes  <- bo\n")
  })
}

test "lines that were held up are answered in order" {
  with_server("--seconds 2", () => {
    start_quiz(one_riddle)
    [reply] = say_while_suspended([("bo", "{"mine\n".repeat(1_100)}f\na")]) else panic("no reply")
    expect reply.starts_with(
      "You have no unasked questions.\n".repeat(1_100)
        + "Sorry, that isn't one of the choices.\nYou answered a.\n\nAnswer to Q1"
    )
  })
}

test "a player who keeps sending lines can't keep a question open" {
  chatter = each("who", "f", "a", "", "dispute 1 why")
  with_server("--seconds 2", () => {
    start_quiz(one_riddle)
    opened_at = Clock.monotonic()
    _ = say("bo", "a")
    while Clock.monotonic() < opened_at + 2s {
      _ = write_bytes("cy", "{chatter}\n".repeat(20), 0s)
      wait(5ms)
    }

    expect write_bytes("ann", "", 0s).bytes().contains("Answer to Q1")
  })
}

type Business = question | vote | last_call

// What a player may do besides acting. None of it should cost them their say, or hold the room up.
type Habit =
  | plain
  | asks_for_reports
  | never_reads
  | sends_long_line
  | stops_mid_line
  | reconnects_first
  | reconnects_after
  | hangs_up

type Tenths = Int where 0 <= it < 100

// `sent_at` counts from the start of a time limit of ten seconds.
data Conduct { acts: Bool, habit: Habit, sent_at: Tenths }
data HoldUp { starts_at: Tenths, length: Tenths }

// Leaves half a second for the steps between the start of a time limit and its first drawn moment.
fn scaled(moment: Tenths) -> Duration { 95ms * moment }

fn Conduct.follow(self, name: Str, rejoin: Str, line: Str) {
  wait(scaled(@sent_at))
  act = if @acts { "{line}\n" } else { "" }
  text = match @habit {
    :plain => act
    :asks_for_reports | :reconnects_after | :hangs_up => "{"scores\n\nwho\n".repeat(20)}{act}"
    :never_reads => "{"help\n".repeat(300)}{act}"
    :sends_long_line => "{"x".repeat(5_000)}\n{act}"
    :stops_mid_line => "{act}{"x".repeat(5_000)}"
    :reconnects_first => "{rejoin}\n{act}"
  }

  _ = write_bytes(if @habit is :reconnects_first { "{name}-2" } else { name }, text, 0s)
  if @habit is :reconnects_after { _ = write_bytes("{name}-2", "{rejoin}\n", 0s) }
  if @habit is :hangs_up { close(name) }
}

test "whatever holds the server up, all that's sent in time counts, and it closes soon after" (
  business: Business,
  first: Conduct,
  others: [Conduct; 3],
  hold_up: HoldUp,
) {
  set_time_limit(120s)

  // bo always acts, so that nothing is held. Nobody else disputes, or his could be lost unnoticed.
  conducts = [Conduct { ..first, acts: true }]
    + others[..].map(other => Conduct { ..other, acts: other.acts and business is not :last_call })
  var actors = List<Text>()
  for at, conduct in conducts {
    if conduct.acts { actors.push(five[at + 1]) }
  }

  (line, outcome) = match business {
    :question => ("a", "  * a) yes  <- {actors.join(", ")}\n")
    :vote => ("strike", "({actors.size} to strike, 0 to keep, {4 - actors.size} silent)")
    :last_call => ("dispute 1 wrong", "bo disputes Q1.")
  }

  with_server("--seconds 10", () => {
    rejoins = start_quiz(one_riddle).rejoins
    if business is not :question {
      all_answer(wrong: ["bo", "cy"])
      if business is :vote { _ = say("bo", "dispute 1 why") }
      get_ready()
    }

    opened_at = Clock.monotonic()
    _ = tasks.all(
      () => tasks.map_index(
        4,
        at => conducts[at].follow(five[at + 1], rejoins[five[at + 1]], line),
      ),
      () => {
        wait(scaled(hold_up.starts_at))
        scenarios.main_host().pause(scaled(hold_up.length) * 2)
      },
    )

    resumed_after = scaled(hold_up.starts_at) + scaled(hold_up.length) * 2
    wait(opened_at + max(resumed_after, 10s) + 1.5s - Clock.monotonic())
    expect hear("ann").contains(outcome)
  })
}
