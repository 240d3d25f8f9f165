// These tests run the real main on a simulated network and clock.
import sim
import tasks
import server/scenarios { checkpoint, close, send_sigterm, wait, write_bytes }
import ./disguise { disguised, prying_steps }
import ./evenings { Clients, Evening, LapSize, Seat, Step }
import ./scenes/club {
  all_answer, Brought, capital_and_moon, each_says, five, four, from_ann, gather, get_ready,
  hang_up, hear, hear_all, join, main_with_lots, next_news, not_in_hand, one_riddle, others_say,
  play_first_question, riddles, say, say_together, settings_with, start_quiz, three, three_riddles,
  with_server,
}
import ./scorer { Scorer }

with scenarios

// ## Coming and going

test "players see each other come and go" {
  with_server(() => {
    expect hear("ann").starts_with("The Setter's Prize. Type: join NAME")
    join("ann")
    expect say("bo", "\njoin ANN").contains("Sorry, that name is taken.")
    join("bo")
    close("bo")
    expect hear("ann") == "bo joined.\nbo left.\n"
  })
}

test "of several who ask for one name at once, one gets it" {
  with_server(() => {
    replies = simulate(only: [], () => tasks.map_index(3, i => say("client-{i}", "join ann")))
    expect replies.count(reply => reply.contains("Welcome")) == 1
    expect replies.count(reply => reply.contains("taken")) == 2
  })
}

test "only a player's key gets their place back" {
  with_server(() => {
    rejoin = join("ann")
    join("bo")
    expect say("ann", "quit").ends_with("Goodbye.\n")
    expect say("bo", "who").contains("ann  away")

    expect say("thief", "join ann").contains("that name is taken")
    guess = write_bytes("thief", "rejoin {"0".repeat(32)}\n", 1s)
    expect guess.bytes() == "Sorry, nobody has that key.\n" and guess.is_closed()

    expect say("phone", rejoin).contains("Welcome back, ann.")
    expect hear("bo") == "ann is back.\n"
  })
}

test "a player who rejoins from several places at once is left with one connection" {
  with_server(() => {
    rejoin = join("ann")
    join("bo")
    replies = simulate(only: [], () => tasks.map_index(3, i => say("phone-{i}", rejoin)))
    expect hear("ann").ends_with("You've rejoined from somewhere else.\n")
    heard = tasks.map_index(3, i => replies[i] + hear("phone-{i}"))
    expect heard.count(text => text.contains("somewhere else")) == 2
    expect say("bo", "who").starts_with("Players:\n  ann  here")
  })
}

test "a stranger's lines don't run" {
  with_server(() => {
    reply = write_bytes("stranger", "EHLO there\njoin ann\n", 1s)
    expect reply.bytes().contains("you have to join first") and reply.is_closed()
    join("ann")
  })
}

test "a bad line doesn't cost a player their seat" {
  with_server(() => {
    join("ann")
    expect say("ann", "hlep") == "Sorry, I didn't follow that. Type help for the commands.\n"
    expect say("ann", "x".repeat(each(2_001, 3_000_000)))
      == "Sorry, a line can have at most 2000 bytes.\n"
    join("bo")
    expect hear("ann") == "bo joined.\n"
  })
}

test "lines that are sent just before a hang-up still run" {
  with_server(() => {
    rejoin = join("ann")
    scenarios.main_host().pause(1s)
    _ = write_bytes("ann", "{"who\n".repeat(40)}ask One? | *x | y\n", 0s)
    close("ann")
    wait(2s)
    expect say("phone", "{rejoin}\nmine").ends_with("  1. One? | *x | y\n")
  })
}

test "a player may be silent for hours, but not in the middle of a line" {
  with_server(() => {
    join("ann")
    join("bo")
    _ = write_bytes("bo", "x".repeat(each(1, 3_000)), 1s)
    wait(2h)
    expect hear("ann") == "bo joined.\nbo left.\n"
  })
}

test "a stranger may be silent for five minutes, and no longer" {
  with_server(() => {
    _ = hear("stranger")
    expect not write_bytes("stranger", "", 295s).is_closed()
    expect write_bytes("stranger", "", 10s).is_closed()
  })
}

test "a player who falls too far behind is told so, disconnected, and can come back" {
  with_server(() => {
    (slow, busy) = (join("slow"), join("busy"))
    _ = write_bytes("slow", "help\n".repeat(500), 0s)  // The replies fill the connection.
    for visit in 0..510 {
      _ = write_bytes("visit-{visit}", "{busy}\nquit\n", 10ms)
      close("visit-{visit}")
    }

    backlog = write_bytes("slow", "", 5s)
    expect backlog.bytes().ends_with("You fell too far behind.\n") and backlog.is_closed()
    expect say("phone", slow).contains("Welcome back, slow.")
  })
}

test "a shutdown doesn't wait for an idle player" {
  with_server(() => {
    join("ann")
    since = checkpoint()
    send_sigterm()
    expect since.exit_codes() == [0]
    expect checkpoint().at - since.at < 1000
    expect hear("ann") == "The server is stopping. Goodbye.\n"
  })
}

// ## Playing

// Goes on from the last result, and returns the ending as ann hears it.
fn finish_quiz() -> Text {
  expect get_ready(four).contains("Last call")
  get_ready(four)
}

test "only its author sees an unasked question" {
  with_server(() => {
    join("ann")
    join("bo")
    expect say("bo", "ask One? | *x | y") == "Got it. You can bring 2 more.\n"
    expect say("bo", "ask Two? | x | *y") == "Got it. You can bring 1 more.\n"
    expect say("ann", "mine") == "bo joined.\nYou have no unasked questions.\n"
    expect say("bo", "drop 1") == "Dropped. Your unasked questions:\n  1. Two? | x | *y\n"
  })
}

test "--questions sets how many each may bring" {
  allowance = each(1, 10)
  with_server("--questions {allowance}", () => {
    join("ann")
    replies = say("ann", "ask Why? | *x | y\n".repeat(11))
    expect replies.count("Got it.") == allowance and replies.count("Sorry") == 11 - allowance
  })
}

test "choices reach the room with the invisible characters that shape them, and no others" {
  pairs = [
    ("\u{200d}\u{647}", "\u{647}"),
    ("\u{182c}\u{1820}\u{1837}\u{180e}\u{1820}", "\u{182c}\u{1820}\u{1837}\u{1820}"),
    ("1\u{fe0f}\u{20e3}", "2\u{fe0f}\u{20e3}"),
  ]
  with_server(() => {
    gather([], four)
    hear_all(four)
    for choices in ["*\u{200d}Canberra | Canberra", "*1\u{fe0f} | 1", "*1\u{180e} | 1"] {
      expect say("ann", "ask Which? | {choices}") == "Sorry, two of those choices are the same.\n"
    }

    for (right, wrong) in pairs {
      expect say("ann", "ask Which? | *{right} | {wrong}").starts_with("Got it.")
    }

    for (right, wrong) in pairs {
      expect get_ready(four).contains("Which?\n    a) {right}\n    b) {wrong}\n")
      expect others_say(["a", "a", "a"]).contains("  * a) {right}  <- bo, cy, di\n")
    }
  })
}

test "an author can't answer, and nobody can answer twice" {
  with_server(() => {
    rejoins = start_quiz(capital_and_moon, four).rejoins
    expect say("ann", "b") == "Sorry, it's your own question, so you sit this one out.\n"
    expect say("bo", "d") == "Sorry, that isn't one of the choices.\n"
    expect say("bo", "a") == "You answered a.\n"
    expect hear("cy") == ""
    expect say("phone", rejoins["bo"])
      .contains("Q1, set by ann: Capital of Australia?\n    a) Sydney")
    expect say("phone", "b") == "Sorry, you've answered, and your first answer stands.\n"
  })
}

test "answers that arrive together all count, and close the question once" {
  with_server(() => {
    start_quiz(capital_and_moon, four)
    heard = simulate(only: [], () => others_say(["b", "a", "b"]))
    expect heard.count("Answer to Q1") == 1
    expect heard.contains("    a) Sydney  <- cy\n  * b) Canberra  <- bo, di\n    c) Perth\n")
  })
}

test "a player who's ready for the next question doesn't disturb those who are still reading" {
  with_server(() => {
    start_quiz(capital_and_moon, four)
    others_say(["b", "a", "b"])
    expect say("bo", "ready") == "You're ready (1 of 4).\n"
    expect hear("ann") == ""
  })
}

test "the clock moves the quiz on, and a late answer doesn't land on the next question" {
  with_server(() => {
    start_quiz(capital_and_moon, four)
    _ = say("di", "a")
    wait(58s)
    expect hear("bo") == ""
    wait(2s)
    expect hear("bo").contains("Answer to Q1")
    expect say("bo", "b") == "Sorry, no question is open.\n"
    wait(10s)
    expect hear("bo").starts_with("\nQ2, set by ann")
    _ = say("di", "a")
    wait(130s)
    expect hear("bo").contains("The quiz is over.")
  })
}

// Only di answers, so both questions close by the clock.
fn run_out_both_questions() {
  _ = say("di", "a")
  wait(70s)
  _ = say("di", "a")
  wait(61s)
}

test "a late answer doesn't land on a question that's brought just after the last one closed" {
  with_server(() => {
    start_quiz(capital_and_moon, four)
    run_out_both_questions()
    expect hear("bo").contains("Answer to Q2")
    _ = say("cy", "ask Symbol for tin? | *Sn | Ti")
    expect say("bo", "b").ends_with("Sorry, no question is open.\n")
  })
}

test "a network failure pauses the quiz until the room is back" {
  with_server(() => {
    rejoins = start_quiz(capital_and_moon, four).rejoins
    others_say(["b", "a"])
    hang_up(four)
    wait(5m)
    for name in four {
      expect say(name, rejoins[name]).contains("The quiz is paused")
    }

    expect say("di", "scores").contains("Setting:\n  1.  ann  1\n")
    expect not others_say(["ready", "ready"]).contains("Q2")
    expect say("di", "ready").contains("Q2, set by ann")
  })
}

// ## Results

test "a quiz ends with the tree, both standings and the prize" {
  with_server(() => {
    start_quiz(capital_and_moon, four)
    first = others_say(["b", "a", "b"])
    expect first.contains("ann earns 2 points for telling apart bo/cy, cy/di.\n4 pairs still look")
    get_ready(four)
    expect others_say(["a", "b", "b"]).contains("ann earns 1 point for telling apart bo/di.")
    expect say("bo", "show Q1").contains("ann earns 2 points")
    expect say("bo", "alike").contains("bo looks like ann\n")

    ending = finish_quiz()
    expect ending.contains("Answering:\n  1.  bo   2  of 2\n  2.  di   1  of 2\n")
    expect ending.contains("Setting:\n  1.  ann  3\n")
    expect ending.contains(say("bo", "tree")) and ending.contains(say("bo", "scores"))
    expect ending.ends_with("The Setter's Prize goes to ann!\n")
  })
}

test "no command gives anything away while a question is open" {
  with_server(() => {
    start_quiz(capital_and_moon, four)
    commands = "scores\nalike\ntree\nshow 1\nshow 2\nmine"
    before = say("di", commands)
    expect others_say(["b", "a"]) == ""
    expect say("di", commands) == before
    expect not before.contains("Canberra") and not before.contains("moon")
    expect say("di", "look").contains("    a) Sydney\n    b) Canberra\n    c) Perth\n")
    expect say("di", "who").contains("  bo   here  0 to ask\n  cy   here  0 to ask\n")
  })
}

// ## Disputes

test "a strike passes a question's pairs to the next that told them apart" {
  with_server(() => {
    start_quiz(capital_and_moon, four)
    others_say(["b", "a", "b"])
    get_ready(four)
    others_say(["a", "b", "b"])
    _ = say("cy", "dispute 1 too easy")
    expect get_ready(four).contains("Vote on Q1. cy says: too easy\n")
    expect say("ann", "keep").contains("it's your own question")
    verdict = others_say(["strike", "strike", "keep"])
    expect verdict.contains("Q1 is struck (2 to strike, 1 to keep, 0 silent)")
    expect verdict.contains("Answering:\n  1.  bo   1  of 1\n  2.  ann  0  of 0\n")
    expect verdict.contains("Setting:\n  1.  ann  2\n")
    expect say("bo", "show 2").contains("ann earns 2 points for telling apart bo/cy, bo/di.")
    expect say("bo", "show 1").starts_with("Sorry")
    ending = finish_quiz()
    expect ending.contains("Q2: Largest moon?") and not ending.contains("Q1")
  })
}

test "players who dispute and vote at the same time get one vote and one verdict" {
  with_server(() => {
    start_quiz(capital_and_moon, four)
    others_say(["b", "a", "b"])
    scores = say("ann", "scores")
    simulate(only: [], () => {
      expect others_say(["dispute 1 no"; 3]).count("disputes Q1") == 1
      replies = say_together(four.map(name => (name[..], "ready")))
      expect (replies[0] + hear_all(four)).count("Vote on Q1") == 1
      heard = others_say(["keep", "strike", "keep"])
      expect heard.count("Q1 stands (1 to strike, 2 to keep, 0 silent)") == 1
    })

    expect say("ann", "scores") == scores
    expect get_ready(four).contains("Q2, set by ann")
  })
}

test "a late ballot doesn't land on a dispute that's raised just after the last vote closed" {
  with_server(() => {
    start_quiz(capital_and_moon, four)
    run_out_both_questions()
    wait(14s)
    expect say("bo", "dispute 1 too easy").contains("Vote on Q1")
    _ = say("di", "keep")
    wait(61s)
    expect hear("bo").contains("Q1 stands")
    _ = say("cy", "dispute 2 too hard")
    expect say("bo", "strike").ends_with("Sorry, no vote is open.\n")
  })
}

// ## A room that's cut off

test "a vote waits until more than half of the room is back" {
  with_server(() => {
    rejoins = play_first_question(three_riddles)
    _ = say("bo", "dispute 1 why")
    hang_up(["cy", "di", "ed"])
    expect next_news("ann") == """

      The quiz is paused, because too few players were connected.
      We go on once most of the players are here (at least 2), and most of those have typed: ready
      Missing: cy, di, ed. The rest can go on without them in 300s.

      """
    expect get_ready(["ann", "bo"]) == "ann is ready (1 of 2).\nbo is ready (2 of 2).\n"
    expect say("bo", "strike") == "Sorry, no vote is open.\n"

    expect say("di", rejoins["di"]).contains("Vote on Q1.")
    _ = say("bo", "strike")
    expect say("di", "keep").contains("Q1 stands (1 to strike, 1 to keep, 0 silent).")
  })
}

test "after five time limits, the rest go on without the missing players" {
  with_server(() => {
    play_first_question(three_riddles)
    _ = say("bo", "dispute 1 why")
    hang_up(["cy", "di", "ed"])
    expect next_news("ann").contains("The quiz is paused")
    paused_at = Clock.monotonic()
    get_ready(["ann", "bo"])
    wait(paused_at + 299s - Clock.monotonic())
    expect say("bo", "look").ends_with("The rest can go on without them in 1s.\n")
    wait(paused_at + 300s - Clock.monotonic())
    expect hear("bo").starts_with("\nVote on Q1.")

    expect say("bo", "keep").contains("Q1 stands (0 to strike, 1 to keep, 0 silent).")
    wait(10s)
    expect hear("bo").starts_with("\nQ2, set by ann")
  })
}

test "a long pause still waits for ready, and those who were given up on keep their places" {
  with_server(() => {
    rejoins = play_first_question(three_riddles)
    _ = say("di", "ask One? | *x | y\nask Two? | x | *y")
    hang_up(["cy", "di", "ed"])
    expect next_news("ann").contains("The quiz is paused")
    scores = say("ann", "scores")
    expect next_news("ann") == ""
    expect say("ann", "look").ends_with("cy, di, ed. The rest can go on without them now.\n")
    expect get_ready(["ann", "bo"]).contains("Q2, set by di: One?")

    expect say("di", rejoins["di"]).contains("Welcome back, di.")
    expect say("di", "mine") == "Your unasked questions:\n  2. Two? | x | *y\n"
    expect say("di", "scores") == scores
  })
}

test "the quiz doesn't wait for players who quit" {
  with_server(() => {
    play_first_question(three_riddles)
    for name in ["cy", "di", "ed"] { _ = say(name, "quit") }
    expect next_news("ann").starts_with("\nQ2, set by ann")
  })
}

test "the quiz doesn't wait for two of five" {
  with_server(() => {
    play_first_question(three_riddles)
    hang_up(["di", "ed"])
    expect next_news("ann").starts_with("\nQ2, set by ann")
  })
}

test "exactly half of the room is too few" {
  with_server(() => {
    rejoins = play_first_question(three_riddles)
    _ = say("ed", "quit")
    hang_up(["cy", "di"])
    pause = next_news("ann")
    expect pause.starts_with("\nThe quiz is paused") and pause.contains("Missing: cy, di.")

    welcome = say("cy", rejoins["cy"])
    expect welcome.contains("The quiz is paused") and not welcome.contains("Missing")
  })
}

test "a quiz that everyone has quit waits for one of them to finish it" {
  with_server(() => {
    rejoins = play_first_question(one_riddle)
    for name in five { _ = say(name, "quit") }
    wait(2m)
    welcome = say("phone", rejoins["bo"])
    expect welcome.contains("The quiz is paused") and not welcome.contains("Missing")
    expect say("phone", "ready").contains("Last call")
  })
}

test "players who come back and get ready at the same time resume the quiz once" {
  with_server(() => {
    rejoins = play_first_question(three_riddles)
    hang_up(five[1..])
    expect next_news("ann").contains("The quiz is paused")
    simulate(only: [], () => {
      _ = tasks.map(five[1..], name => say(name, "{rejoins[name]}\nready"))
    })

    expect hear("ann").count("Q2, set by ann") == 1
  })
}

test "a last call that most of the room missed is given again in full" {
  with_server(() => {
    rejoins = play_first_question(one_riddle)
    expect next_news("bo").contains("Last call")
    hang_up(["ann", "cy", "di", "ed"])
    expect next_news("bo") == """

      The quiz is paused, because too few players were connected.
      We go on once most of the players are here (at least 1), and most of those have typed: ready
      Missing: ann, cy, di, ed. The rest can go on without them in 300s.

      """
    for name in ["cy", "di"] { _ = say(name, rejoins[name]) }
    _ = say("bo", "ready")
    expect say("cy", "ready").contains("Last call for: dispute N REASON\nWe finish in 60s")
    wait(59s)
    expect hear("cy") == ""
    wait(1s)
    expect hear("cy").ends_with("The Setter's Prize goes to ann!\n")
  })
}

// Three play the first of ann's three questions. Returns cy's line for rejoining.
fn play_first_of_three() -> ignorable Text {
  rejoins = start_quiz(three_riddles, three).rejoins
  expect each_says(["bo", "cy"], "a").contains("Answer to Q1")
  rejoins["cy"]
}

test "two wait for a third, without whom their questions couldn't score" {
  with_server(() => {
    rejoin = play_first_of_three()
    close("cy")
    expect next_news("ann") == """

      The quiz is paused, because too few players were connected.
      We go on once most of the players are here (at least 3), and most of those have typed: ready
      Missing: cy. The rest can go on without them in 300s.

      """
    expect get_ready(["ann", "bo"]) == "ann is ready (1 of 2).\nbo is ready (2 of 2).\n"
    expect say("cy", rejoin).contains("\nQ2, set by ann")
    _ = say("bo", "a")
    expect say("cy", "b").contains("ann earns 1 point")
  })
}

test "two go on without the third after five time limits, and don't pause again" {
  with_server(() => {
    play_first_of_three()
    close("cy")
    expect next_news("ann").starts_with("\nThe quiz is paused")
    paused_at = Clock.monotonic()
    get_ready(["ann", "bo"])
    wait(paused_at + 299s - Clock.monotonic())
    expect hear("bo") == ""
    wait(paused_at + 300s - Clock.monotonic())
    expect hear("bo").starts_with("\nQ2, set by ann")
    expect say("bo", "a").contains("Answer to Q2")
    expect next_news("bo").starts_with("\nQ3, set by ann")
  })
}

test "two don't wait for a third who quit" {
  with_server(() => {
    play_first_of_three()
    _ = say("cy", "quit")
    expect next_news("ann").starts_with("\nQ2, set by ann")
  })
}

test "one of three is told that going on without the others takes two" {
  with_server(() => {
    play_first_of_three()
    hang_up(["bo", "cy"])
    expect next_news("ann").ends_with("""
      We go on once most of the players are here (at least 3), and most of those have typed: ready
      Missing: bo, cy. The rest can go on without them in 300s, if at least 2 are here.

      """)
  })
}

// ## A room that's cut off before the start

const eight: List<Text> = five + [Text("fay"), "gus", "hal"]
const missing_five = "\nMissing: di, ed, fay, gus, hal. The rest can go on without them in 300s.\n"

// All but hal get ready. Returns each player's line for rejoining.
fn count_down_with_eight() -> ignorable Map<Text, Text> {
  rejoins = gather(one_riddle, eight)
  expect get_ready(eight[..7]).contains("Most of the room is ready.")
  rejoins
}

test "players who drop during the countdown are waited for" {
  with_server(() => {
    rejoins = count_down_with_eight()
    hang_up(eight[3..])
    pause = next_news("ann")
    expect pause.starts_with("\nThe quiz is paused") and pause.ends_with(missing_five)
    expect not get_ready(three).contains("Q1")
    expect not say("di", rejoins["di"]).contains("Q1")
    expect say("ed", rejoins["ed"]).contains("\nQ1, set by ann")
  })
}

test "the rest can start without them after five time limits" {
  with_server(() => {
    count_down_with_eight()
    hang_up(eight[3..])
    expect next_news("ann").starts_with("\nThe quiz is paused")
    paused_at = Clock.monotonic()
    get_ready(three)
    wait(paused_at + 299s - Clock.monotonic())
    expect hear("bo") == ""
    wait(paused_at + 300s - Clock.monotonic())
    expect hear("bo").starts_with("\nQ1, set by ann")
  })
}

test "players who drop before any countdown aren't expected" {
  with_server(() => {
    gather(one_riddle, eight)
    hang_up(eight[3..])
    expect get_ready(three).contains("Most of the room is ready.")
    expect next_news("ann").starts_with("\nQ1, set by ann")
  })
}

test "nor are players who quit during one" {
  with_server(() => {
    count_down_with_eight()
    heard = each_says(eight[3..], "quit")
    expect heard.contains("\nQ1, set by ann") and not heard.contains("paused")
  })
}

test "players are expected even if their countdown stopped" {
  with_server(() => {
    rejoins = count_down_with_eight()
    hang_up(eight[3..] + [Text("cy")])
    expect hear("ann").contains("The countdown has stopped.")
    expect say("cy", rejoins["cy"]).contains("\nMost of the room is ready.")
    pause = next_news("ann")
    expect pause.starts_with("\nThe quiz is paused") and pause.ends_with(missing_five)
  })
}

// ## A room that's silent

test "a question that nobody answers is held, and put again as often as need be" {
  with_server(() => {
    start_quiz(three_riddles)
    pause = """
      The quiz is paused, because nobody answered Q1. It will be asked again.
      We go on once most of the players are here (at least 2), and most of those have typed: ready

      """
    for _ in 0..2 {
      wait(58s)
      expect hear("bo") == ""
      wait(2s)
      expect hear("bo") == "\n{pause}"
      expect say("bo", "a") == "Sorry, no question is open.\n"
      for line in ["show 1", "dispute 1 why"] { expect say("bo", line).starts_with("Sorry, give") }
      expect say("bo", "scores").count("0  of 0") == 5
      expect say("ann", "mine")
        .ends_with("questions:\n  2. Riddle 2? | *yes | no\n  3. Riddle 3? | *yes | no\n")
      for line in ["drop 1", "drop 4"] { expect say("ann", line) == not_in_hand }
      wait(1h)
      expect say("bo", "look") == pause
      expect get_ready(three).ends_with("""

        Q1, set by ann: Riddle 1?
            a) yes
            b) no
        Everyone but ann: type a letter within 60s.

        """)
    }

    expect all_answer(wrong: ["bo", "cy"]).contains("ann earns 4 points")
  })
}

test "one answer is enough to close a question" {
  with_server(() => {
    start_quiz(three_riddles)
    _ = say("bo", "a")
    wait(60s)
    expect hear("bo").starts_with("\nAnswer to Q1")
    wait(10s)
    expect hear("bo").starts_with("\nQ2, set by ann")
  })
}

test "a vote in which nobody votes is held, and put again" {
  with_server(() => {
    play_first_question(three_riddles)
    _ = say("bo", "dispute 1 why")
    expect next_news("bo").starts_with("\nVote on Q1.")
    scores = say("bo", "scores")
    expect next_news("bo") == """

      The quiz is paused, because nobody voted on Q1. That vote will open again.
      We go on once most of the players are here (at least 2), and most of those have typed: ready

      """
    expect say("bo", "strike") == "Sorry, no vote is open.\n"
    expect say("bo", "scores") == scores

    motion = get_ready(three)
    expect motion.contains("Vote on Q1. bo says: why\n") and motion.ends_with("within 60s.\n")
    each_says(["bo", "cy", "di"], "strike")
    verdict = each_says(["ed"], "keep")
    expect verdict.contains("Q1 is struck (3 to strike, 1 to keep, 0 silent)")
    expect verdict.count("0  of 0") == 5 and verdict.contains("Setting:\n  1.  ann  0\n")
  })
}

test "a held question comes before a dispute that's raised in the pause" {
  with_server(() => {
    play_first_question(three_riddles)
    expect next_news("bo").starts_with("\nQ2, set by ann")
    expect next_news("bo").starts_with("\nThe quiz is paused, because nobody answered Q2.")
    _ = say("bo", "dispute 1 why")
    expect get_ready(three).contains("Q2, set by ann: Riddle 2?")
    expect all_answer(wrong: ["bo", "cy"]).contains("Answer to Q2")
    expect next_news("bo").starts_with("\nVote on Q1.")
    expect each_says(five[1..], "keep").contains("Q1 stands")
    expect next_news("bo").starts_with("\nQ3, set by ann: Riddle 3?")
  })
}

test "a question is held at once if all who could answer it quit" {
  with_server(() => {
    rejoins = start_quiz(one_riddle).rejoins
    for name in five[1..] { _ = say(name, "quit") }
    expect hear("ann").contains("The quiz is paused, because nobody answered Q1.")
    expect say("ann", "ready") == "ann is ready (1 of 1).\n"
    expect say("phone", "{rejoins["bo"]}\nready").contains("Q1, set by ann")
  })
}

// Three of the five drop an hour into a pause, and the other two get ready. Returns each player's
// line for rejoining, and when the three dropped.
fn go_short_in_an_old_pause() -> (Map<Text, Text>, MonotonicTime) {
  rejoins = start_quiz(one_riddle).rejoins
  expect next_news("ann").contains("The quiz is paused, because nobody answered Q1.")
  wait(1h)
  hang_up(["cy", "di", "ed"])
  dropped_at = Clock.monotonic()
  expect not get_ready(["ann", "bo"]).contains("Q1, set by")
  expect say("ann", "look").ends_with("cy, di, ed. The rest can go on without them in 300s.\n")
  (rejoins, dropped_at)
}

test "players who drop during an old pause get five time limits too" {
  with_server(() => {
    (_, dropped_at) = go_short_in_an_old_pause()
    wait(dropped_at + 299s - Clock.monotonic())
    expect hear("bo") == ""
    wait(dropped_at + 300s - Clock.monotonic())
    expect hear("bo").starts_with("\nQ1, set by ann")
  })
}

test "the quiz doesn't sit out the five time limits once most of the room is back" {
  with_server(() => {
    (rejoins, _) = go_short_in_an_old_pause()
    wait(100s)
    expect say("cy", rejoins["cy"]).contains("\nQ1, set by ann")
  })
}

// ## A server that's held up

// Suspends the server for three seconds, while each connection sends its text. Returns all that
// each is sent until two seconds after that.
fn say_while_suspended(texts: [(Str, Str)]) -> List<Text> {
  scenarios.main_host().pause(3s)
  _ = tasks.map(texts, ((name, text)) => write_bytes(name, "{text}\n", 0s))
  wait(5s)
  tasks.map(texts, ((name, _)) => hear(name))
}

test "answers that arrive while the server is suspended count" {
  with_server("--seconds 2", () => {
    start_quiz(one_riddle)
    replies = say_while_suspended([("bo", "a"), ("cy", "a"), ("di", "b"), ("ed", "b")])
    for at, reply in replies {
      expect reply.starts_with("You answered {["a", "b"][at / 2]}.\n")
    }

    expect hear("ann").contains("ann earns 4 points")
  })
}

test "a server that isn't held up closes a question at its deadline" {
  with_server("--seconds 2", () => {
    start_quiz(one_riddle)
    _ = say("bo", "a")
    expect say("cy", "look").ends_with("within 2s.\n")
    expect write_bytes("cy", "", 2s).bytes().starts_with("\nAnswer to Q1")
    wait(1s)
    expect say("cy", "a") == "Sorry, no question is open.\n"
  })
}

test "ballots that arrive while the server is suspended count" {
  with_server("--seconds 2", () => {
    play_first_question(one_riddle)
    _ = say("bo", "dispute 1 why")
    expect get_ready().contains("Vote on Q1")
    _ = say_while_suspended(five[1..].map(name => (name[..], "strike")))
    expect hear("ann").contains("Q1 is struck (4 to strike, 0 to keep, 0 silent)")
  })
}

test "a last-call dispute that arrives while the server is suspended counts" {
  with_server("--seconds 2", () => {
    play_first_question(one_riddle)
    expect get_ready().contains("Last call")
    _ = say_while_suspended([("bo", "scores"), ("cy", "who"), ("ed", "dispute 1 wrong")])
    heard = hear("ann")
    expect heard.contains("Vote on Q1. ed says: wrong") and not heard.contains("The quiz is over")
  })
}

test "so does one that's still unread when the last player gets ready" {
  with_server("--seconds 60", () => {
    play_first_question(one_riddle)
    expect get_ready().contains("Last call")
    get_ready(["ann", "cy", "di", "ed"])
    _ = say_while_suspended([("ed", "{"who\n".repeat(40)}dispute 1 wrong"), ("bo", "ready")])
    expect hear("ann").contains("Vote on Q1. ed says: wrong")
  })
}

test "an answer counts though its sender got no reply, and rejoined" {
  with_server("--seconds 2", () => {
    rejoins = start_quiz(one_riddle).rejoins
    _ = say_while_suspended([("bo", "{"who\n".repeat(each(0, 40))}a"), ("phone", rejoins["bo"])])
    expect hear("ann").contains("  * a) yes  <- bo\n")
  })
}

test "lines that were held up are answered in order" {
  with_server("--seconds 2", () => {
    start_quiz(one_riddle)
    [reply] = say_while_suspended([("bo", "{"mine\n".repeat(1_100)}f\na")]) else panic("no reply")
    expect reply.starts_with(
      "You have no unasked questions.\n".repeat(1_100)
        + "Sorry, that isn't one of the choices.\nYou answered a.\n\nAnswer to Q1"
    )
  })
}

test "a player who keeps sending lines can't keep a question open" {
  chatter = each("who", "f", "a", "", "dispute 1 why")
  with_server("--seconds 2", () => {
    start_quiz(one_riddle)
    opened_at = Clock.monotonic()
    _ = say("bo", "a")
    while Clock.monotonic() < opened_at + 2s {
      _ = write_bytes("cy", "{chatter}\n".repeat(20), 0s)
      wait(5ms)
    }

    expect write_bytes("ann", "", 0s).bytes().contains("Answer to Q1")
  })
}

type Business = question | vote | last_call

// What a player may do besides acting. None of it should cost them their say, or hold the room up.
type Habit =
  | plain
  | asks_for_reports
  | never_reads
  | sends_long_line
  | stops_mid_line
  | reconnects_first
  | reconnects_after
  | hangs_up

type Tenths = Int where 0 <= it < 100

// `sent_at` counts from the start of a time limit of ten seconds.
data Conduct { acts: Bool, habit: Habit, sent_at: Tenths }
data HoldUp { starts_at: Tenths, length: Tenths }

// Leaves half a second for the steps between the start of a time limit and its first drawn moment.
fn scaled(moment: Tenths) -> Duration { 95ms * moment }

fn Conduct.follow(self, name: Str, rejoin: Str, line: Str) {
  wait(scaled(@sent_at))
  act = if @acts { "{line}\n" } else { "" }
  text = match @habit {
    :plain => act
    :asks_for_reports | :reconnects_after | :hangs_up => "{"scores\n\nwho\n".repeat(20)}{act}"
    :never_reads => "{"help\n".repeat(300)}{act}"
    :sends_long_line => "{"x".repeat(5_000)}\n{act}"
    :stops_mid_line => "{act}{"x".repeat(5_000)}"
    :reconnects_first => "{rejoin}\n{act}"
  }

  _ = write_bytes(if @habit is :reconnects_first { "{name}-2" } else { name }, text, 0s)
  if @habit is :reconnects_after { _ = write_bytes("{name}-2", "{rejoin}\n", 0s) }
  if @habit is :hangs_up { close(name) }
}

test "whatever holds the server up, all that's sent in time counts, and it closes soon after" (
  business: Business,
  first: Conduct,
  others: [Conduct; 3],
  hold_up: HoldUp,
) {
  set_time_limit(120s)

  // bo always acts, so that nothing is held. Nobody else disputes, or his could be lost unnoticed.
  conducts = [Conduct { ..first, acts: true }]
    + others[..].map(other => Conduct { ..other, acts: other.acts and business is not :last_call })
  var actors = List<Text>()
  for at, conduct in conducts {
    if conduct.acts { actors.push(five[at + 1]) }
  }

  (line, outcome) = match business {
    :question => ("a", "  * a) yes  <- {actors.join(", ")}\n")
    :vote => ("strike", "({actors.size} to strike, 0 to keep, {4 - actors.size} silent)")
    :last_call => ("dispute 1 wrong", "bo disputes Q1.")
  }

  with_server("--seconds 10", () => {
    rejoins = start_quiz(one_riddle).rejoins
    if business is not :question {
      all_answer(wrong: ["bo", "cy"])
      if business is :vote { _ = say("bo", "dispute 1 why") }
      get_ready()
    }

    opened_at = Clock.monotonic()
    _ = tasks.all(
      () => tasks.map_index(
        4,
        at => conducts[at].follow(five[at + 1], rejoins[five[at + 1]], line),
      ),
      () => {
        wait(scaled(hold_up.starts_at))
        scenarios.main_host().pause(scaled(hold_up.length) * 2)
      },
    )

    resumed_after = scaled(hold_up.starts_at) + scaled(hold_up.length) * 2
    wait(opened_at + max(resumed_after, 10s) + 1.5s - Clock.monotonic())
    expect hear("ann").contains(outcome)
  })
}

// ## Laps

test "--lap takes only 1 to 10" {
  size = each("0", "11", "x", "-1")
  scenarios.run(main, autostart: false, () => {
    ended = scenarios.run_command("--listen 127.0.0.1:8090 --lap {size}")
    expect ended.exit_code == 2 and ended.stderr.contains("--lap")
  })
}

test "a lap can be larger than the allowance, and names its authors in order of joining" {
  with_server("--questions 3 --lap 10", () => {
    heard = start_quiz(riddles(["bo", "ann", "ann", "ann"])).heard
    expect heard.contains("\nLap 1: 4 questions, from ann, bo.\n\nQ1, set by ")
  })
}

test "a dealt question can't be dropped, and one that's written later waits for the next lap" {
  with_server("--lap 2", () => {
    expect start_quiz(riddles(["ann"; 3])).heard.contains("\nLap 1: 2 questions, from ann.\n")
    expect say("bo", "look").starts_with("It's lap 1, with 2 questions not closed.\nQ1, set by ann")
    dealt = "Your unasked questions:\n  2. Riddle 2? | *yes | no (in this lap)\n"
    expect say("ann", "mine") == "{dealt}  3. Riddle 3? | *yes | no\n"
    expect say("ann", "drop 2").starts_with("Sorry, that question has been dealt into this lap")
    expect say("ann", "drop 3") == "Dropped. {dealt}"
    _ = say("bo", "ask Late? | *yes | no")
    expect say("bo", "mine") == "Your unasked questions:\n  1. Late? | *yes | no\n"

    all_answer(wrong: ["cy"])
    expect say("bo", "look").starts_with("It's lap 1, with 1 question not closed.\nWe go on in")
    second = get_ready()
    expect second.contains("Q2, set by ann: Riddle 2?") and not second.contains("Lap")
    all_answer(wrong: ["di"])
    expect say("bo", "look").starts_with("We go on in")
    expect get_ready().contains("\nLap 2: 1 question, from bo.\n\nQ3, set by bo: Late?")
  })
}

test "a vote and a pause come before the deal, which includes an author who has left" {
  with_server("--lap 1", () => {
    start_quiz(riddles(["ann", "ann"]))
    all_answer(wrong: ["cy"])
    _ = say("bo", "dispute 1 why")
    expect not get_ready().contains("Lap 2")
    expect next_news("ann").starts_with("\nThe quiz is paused")
    expect say("ann", "look").starts_with("The quiz is paused")
    _ = say("ed", "ask Parting shot? | *yes | no\nquit")
    expect not get_ready(three).contains("Lap 2")
    each_says(["bo", "cy", "di"], "keep")
    expect get_ready(four).contains("\nLap 2: 2 questions, from ann, ed.\n\nQ2, set by ed")
  })
}

const with_a_typo: List<Brought> = from_ann(["one? | *y | n", "typo? | *y | n", "three? | *y | n"])
const unasked = "Your unasked questions:\n"

test "a question keeps its number when an earlier one is asked" {
  with_server(() => {
    expect start_quiz(with_a_typo).heard.contains("Q1, set by ann: one?")
    expect say("ann", "mine") == "{unasked}  2. typo? | *y | n\n  3. three? | *y | n\n"
    expect say("ann", "drop 1") == not_in_hand
    expect say("ann", "drop 2") == "Dropped. {unasked}  2. three? | *y | n\n"
    _ = say("ann", "ask four? | *y | n")
    expect say("ann", "mine") == "{unasked}  2. three? | *y | n\n  3. four? | *y | n\n"
  })
}

test "so does a dealt one" {
  with_server("--lap 2", () => {
    expect start_quiz(with_a_typo).heard.contains("Q1, set by ann: one?")
    dealt = "{unasked}  2. typo? | *y | n (in this lap)\n"
    expect say("ann", "mine") == "{dealt}  3. three? | *y | n\n"
    expect say("ann", "drop 1") == not_in_hand
    expect say("ann", "drop 2").starts_with("Sorry, that question has been dealt into this lap")
    expect say("ann", "drop 3") == "Dropped. {dealt}"
  })
}

test "the welcome explains the sharing, but only if there are laps" {
  (options, has_laps) = each(("--lap 2", true), ("", false))
  with_server(options, () => {
    expect say("ann", "join ann").contains("share its point equally") == has_laps
  })
}

// bo can't answer his own question, so only cy is wrong on that. Returns the second result.
fn play_two_with_bo_and_cy_wrong() -> ignorable Text {
  expect not all_answer(wrong: ["bo", "cy"]).contains("is over")
  get_ready()
  all_answer(wrong: ["bo", "cy"])
}

fn with_draw(seed: Int, options: Str, scenario: fn()) {
  scenarios.run(() => main_with_lots(0, seed), settings: settings_with(options), scenario)
}

// A seed for each outcome of the draw, and whether ann comes before bo.
const draws: List<(Int, Bool)> = [(2, true), (0, false)]

test "in a lap, it doesn't matter whose question is drawn first" {
  (seed, is_anns_first) = each(draws)
  with_draw(seed, "--lap 1", () => {
    opening = start_quiz(riddles(["ann", "bo"])).heard
    expect opening.contains("\nLap 1: 2 questions, from ann, bo.\n")
    expect opening.contains("Q1, set by ann") == is_anns_first
    result = play_two_with_bo_and_cy_wrong()
    standings = say("ann", "scores")
    expect result.contains(" alike.\nLap 1 is over.\n{standings}We go on in")
    expect standings.ends_with("""
      Setting:
        1.  ann  3.00
        2.  bo   2.00
        3.  cy   0.00
        3.  di   0.00
        3.  ed   0.00

      """)
    expect get_ready().contains("Last call")
    expect get_ready().ends_with("{standings}\nThe Setter's Prize goes to ann!\n")
  })
}

test "without laps, it does" {
  (seed, is_anns_first) = each(draws)
  with_draw(seed, "", () => {
    heard = start_quiz(riddles(["ann", "bo"])).heard + play_two_with_bo_and_cy_wrong()
    expect heard.contains("Q1, set by ann") == is_anns_first and not heard.contains("Lap")
    expect say("ann", "scores").contains(
      if is_anns_first { "1.  ann  4\n  2.  bo   1\n" } else { "1.  bo   3\n  2.  ann  2\n" }
    )
  })
}

test "a strike hands shares to the rest of the lap, and frees the other pairs for the next" {
  (seed, is_anns_first) = each(draws)
  with_draw(seed, "--lap 1", () => {
    start_quiz(riddles(["ann", "bo", "ann"]))
    play_two_with_bo_and_cy_wrong()
    expect get_ready().contains("\nLap 2: 1 question, from ann.\n")
    third = all_answer(wrong: ["cy", "ed"])
    expect third.contains("ann earns 2.00 points for telling apart bo/cy, di/ed.\n")
    expect third.contains("Setting:\n  1.  ann  5.00\n")

    _ = say("bo", "dispute {if is_anns_first { 1 } else { 2 }} why")
    get_ready()
    expect each_says(five[1..], "strike").contains("Setting:\n  1.  ann  3.00\n  1.  bo   3.00\n")
    expect say("bo", "show 3")
      .ends_with("ann earns 3.00 points for telling apart bo/cy, bo/ed, di/ed.\n")
    expect get_ready().contains("Last call")
    expect get_ready().ends_with("The Setter's Prize is shared by ann, bo!\n")
  })
}

test "shares fall as the lap goes on, and an author's sum is rounded once" {
  with_server("--questions 8 --lap 8", () => {
    start_quiz(riddles(["ann"; 8]))
    for at, figure in ["1.00", "0.50", "0.33", "0.25", "0.20", "0.17", "0.14", "0.13"] {
      each_says(["bo"], "b")
      each_says(["cy"], "a")
      so_far = if at < 7 { " so far" } else { "" }
      payout = "ann earns {figure} points{so_far} for telling apart bo/cy.\n"
      expect next_news("ann").contains(payout)
      expect say("ann", "show 1").ends_with(payout)
      scores = say("ann", "scores")
      expect scores.contains("Setting:\n  1.  ann  1.00\n")
      expect scores.ends_with("\nThis lap's shares may still fall.\n") == (at < 7)
      get_ready()
    }
  })
}

test "a latecomer answers in this lap, and sets in the next" {
  with_server("--lap 2", () => {
    start_quiz(riddles(["ann", "ann"]))
    expect all_answer(wrong: ["bo", "cy"]).contains("ann earns 4.00 points so far for")
    join("fay")
    _ = say("fay", "ask Late? | *yes | no")
    six = five + [Text("fay")]
    expect get_ready(six).contains("Q2, set by ann")
    second = all_answer(wrong: ["bo"], players: six)
    expect second.contains("ann earns 3.00 points for") and second.contains("1.  ann  6.00\n")
    expect say("ann", "show 1").contains("ann earns 3.00 points for")

    expect get_ready(six).contains("\nLap 2: 1 question, from fay.\n")
    expect all_answer(wrong: ["ann", "bo", "di"])
      .contains("fay earns 3.00 points for telling apart ann/cy, ann/ed, di/ed.\n")
  })
}

test "a held question stays in its lap" {
  with_server("--lap 2", () => {
    start_quiz(riddles(["ann", "ann"]))
    all_answer(wrong: ["bo", "cy"])
    get_ready()
    expect next_news("ann").starts_with("\nThe quiz is paused, because nobody answered Q2.")
    expect say("ann", "show 1").contains("ann earns 4.00 points so far for")
    expect say("ann", "look").starts_with("It's lap 1, with 1 question not closed.\nThe quiz is")
    _ = say("bo", "ask Late? | *yes | no")
    again = get_ready(three)
    expect again.contains("Q2, set by ann") and not again.contains("Lap")

    second = all_answer(wrong: ["bo", "cy"])
    expect second.contains("ann earns 2.00 points for") and second.contains("\nLap 1 is over.\n")
    expect second.contains("Setting:\n  1.  ann  4.00\n")
    expect get_ready().contains("\nLap 2: 1 question, from bo.\n")
  })
}

test "a question that's brought or dropped as a lap is dealt is either in it or out of it" {
  with_server("--lap 1", () => {
    start_quiz(riddles(["ann", "ann"]))
    all_answer(wrong: ["cy"])
    _ = say("bo", "ask Dropped? | *yes | no")
    get_ready(four)
    lines = [("bo", "drop 1"), ("cy", "ask Brought? | *yes | no"), ("ed", "ready")]
    replies = simulate(only: [], () => say_together(lines))

    deal =
      hear("ann").lines().first_where(line => line.starts_with("Lap 2: ")) else panic("no deal")
    expect deal.contains("bo") == not replies[0].contains("Dropped. ")
    expect deal.contains("cy") == not say("cy", "mine").contains("Brought? | *yes | no\n")
  })
}

// ## Catching up

const general_knowledge: List<Brought> = from_ann([
  "Capital of Australia? | Sydney | *Canberra | Perth",
  "Symbol for tin? | *Sn | Ti",
  "Who wrote Middlemarch? | Austen | *Eliot",
])

const to_catch_up = "To catch you up:\n"
const q1_line = "  Q1, set by ann: Capital of Australia? Answer: b) Canberra"
const q2_line = "  Q2, set by ann: Symbol for tin? Answer: a) Sn"
const q3_line = "  Q3, set by ann: Who wrote Middlemarch? Answer: b) Eliot"

fn play_next(players: [Text]) {
  get_ready(players)
  expect each_says(players, "b").contains("Answer to Q")
}

// Returns what a new connection is sent after the welcome.
fn arrive(connection: Str, greeting: Str) -> Text {
  reply = say(connection, greeting)
  last_words = [
    "Welcome back, ",
    "share its point equally.",
    "Type help for the commands.",
  ].first_where(words => reply.contains(words)) else panic("no welcome")
  reply.cut_text(last_words).1?.cut('\n').1 else panic("nothing after the welcome")
}

// Returns ed's line for rejoining.
fn ed_drops_and_misses_q2() -> Text {
  rejoins = start_quiz(general_knowledge).rejoins
  _ = say("ed", "a")
  each_says(four, "b")
  close("ed")
  get_ready(four)
  wait(10s)  // The room waits for ed until the interval is over.
  expect each_says(four, "b").contains("Answer to Q2")
  rejoins["ed"]
}

test "a player who comes back is caught up from their last answer, and nobody else is" {
  with_server(() => {
    expect say("phone", ed_drops_and_misses_q2()).ends_with("""
      Welcome back, ed.
      To catch you up:
        Q1, set by ann: Capital of Australia? Answer: b) Canberra (you said a)
        Q2, set by ann: Symbol for tin? Answer: a) Sn
      We go on in 10s, or when all type: ready

      """)
    for name in four { expect hear(name) == "ed is back.\n" }
  })
}

// Returns each player's line for rejoining.
fn ed_quits_after_q2() -> Map<Text, Text> {
  rejoins = start_quiz(general_knowledge).rejoins
  each_says(five, "b")
  get_ready()
  expect each_says(five, "a").contains("Answer to Q2")
  _ = say("ed", "quit")
  rejoins
}

test "so is one who quit, and an author whose old connection is still open" {
  with_server(() => {
    rejoins = ed_quits_after_q2()
    play_next(four)
    expect arrive("phone", rejoins["ed"])
      .starts_with("{to_catch_up}{q2_line} (you said a)\n{q3_line}\nWe go on in")
    expect arrive("tablet", rejoins["ann"])
      .starts_with("{to_catch_up}{q1_line}\n{q2_line}\n{q3_line}\nWe go on in")
    expect hear("ann") == "ed is back.\nYou've rejoined from somewhere else.\n"
  })
}

test "a struck question isn't listed, and an answer to it doesn't start the list" {
  with_server(() => {
    rejoins = ed_quits_after_q2()
    _ = say("bo", "dispute 2 why")
    get_ready(four)
    expect each_says(four, "strike").contains("Q2 is struck")
    play_next(four)
    expect arrive("phone", rejoins["ed"])
      .starts_with("{to_catch_up}{q1_line} (you said b)\n{q3_line}\nWe go on in")
    expect arrive("tablet", rejoins["ann"])
      .starts_with("{to_catch_up}{q1_line}\n{q3_line}\nWe go on in")
  })
}

test "nobody is caught up before the start" {
  with_server(() => {
    for name in five {
      expect arrive(name, "join {name}").starts_with("We start once")
    }
  })
}

test "a latecomer is caught up from the first question" {
  with_server(() => {
    start_quiz(general_knowledge)
    each_says(five, "a")
    expect arrive("fay", "join fay").starts_with("{to_catch_up}{q1_line}\nWe go on in")
    for name in five { expect hear(name) == "fay joined.\n" }
  })
}

test "a player is caught up during a vote, and once the quiz is over" {
  with_server(() => {
    rejoins = start_quiz(general_knowledge).rejoins
    each_says(five, "a")
    _ = say("ed", "quit")
    close("ed")
    play_next(four)
    _ = say("bo", "dispute 2 why")
    get_ready(four)
    expect arrive("ed", rejoins["ed"])
      .starts_with("{to_catch_up}{q1_line} (you said a)\n{q2_line}\nVote on Q2.")
    expect say("ed", "keep") == "You voted to keep.\n"
    expect each_says(four, "keep").contains("Q2 stands (0 to strike, 4 to keep, 0 silent)")

    play_next(five)
    get_ready()
    results = get_ready().cut_text("The quiz is over.").1 else panic("it isn't over")
    expect arrive("phone", rejoins["ed"])
      == "{to_catch_up}{q3_line} (you said b)\nThe quiz is over.{results}"
  })
}

test "only the latest ten are listed, and an open question doesn't count as one" {
  with_server("--questions 6", () => {
    var heard = start_quiz(riddles(["ann"; 6] + ["bo"; 6])).heard
    var players = copy five, lines = List<Text>()
    for number in 1..=12 {
      heading = heard.lines().first_where(line => line.starts_with("Q{number}, set by "))
      lines.push("  {heading else panic("it wasn't asked")} Answer: a) yes\n")
      if number == 11 {
        expect arrive("ida", "join ida").starts_with("{to_catch_up}{lines[..10].join("")}Q11, set")
        players.push("ida")
      }

      expect each_says(players, "a").contains("Answer to Q{number},")
      if number >= 10 {
        (name, earlier) = [
          ("fay", ""),
          ("gus", "Earlier ones not listed: 1. Type show N for any.\n"),
          ("hal", "Earlier ones not listed: 2. Type show N for any.\n"),
        ][number - 10]
        expect arrive(name, "join {name}")
          .starts_with("{to_catch_up}{earlier}{lines[number - 10..].join("")}We go on in")
        players.push(name)
      }

      heard = get_ready(players)
    }
  })
}

test "during a lap, the list is followed by which lap it is" {
  with_server("--lap 3", () => {
    expect arrive("phone", ed_drops_and_misses_q2()).starts_with("""
      To catch you up:
      {q1_line} (you said a)
      {q2_line}
      It's lap 1, with 1 question not closed.
      We go on in
      """)
    play_next(four + [Text("phone")])
    expect arrive("fay", "join fay")
      .starts_with("{to_catch_up}{q1_line}\n{q2_line}\n{q3_line}\nWe go on in")
  })
}

test "the lap is named even if there's no list" {
  with_server("--lap 3", () => {
    start_quiz(general_knowledge)
    expect arrive("fay", "join fay")
      .starts_with("It's lap 1, with 3 questions not closed.\nQ1, set by ann")
  })
}

test "catching up gives nothing away about an open or held question" {
  with_server(() => {
    rejoins = start_quiz(general_knowledge).rejoins
    expect arrive("fay", "join fay").starts_with("Q1, set by ann: Capital of Australia?\n")
    _ = say("fay", "quit")
    each_says(five, "a")
    get_ready()
    list = "{to_catch_up}{q1_line} (you said a)\n"
    expect arrive("phone", rejoins["ed"]).starts_with("{list}Q2, set by ann: Symbol for tin?\n")

    expect next_news("ann").contains("nobody answered Q2")
    expect arrive("tablet", rejoins["ed"]).starts_with("{list}The quiz is paused")
    expect arrive("gus", "join gus").starts_with("{to_catch_up}{q1_line}\nThe quiz is paused")
  })
}

test "a player who has answered the open question has nothing to catch up on until it closes" {
  with_server(() => {
    rejoins = start_quiz(general_knowledge).rejoins
    each_says(five, "a")
    get_ready()
    _ = say("ed", "b")
    expect arrive("phone", rejoins["ed"]).starts_with("Q2, set by ann: Symbol for tin?\n")
    each_says(four, "a")
    expect arrive("tablet", rejoins["ed"])
      .starts_with("{to_catch_up}{q2_line} (you said b)\nWe go on in")
  })
}

test "players who come back as a question closes each learn its answer once" {
  with_server(() => {
    rejoins = start_quiz(general_knowledge).rejoins
    _ = (say("bo", "a"), say("cy", "b"), say("di", "c"))
    lines = [("bo-2", rejoins["bo"][..]), ("ed", "a"), ("di-2", rejoins["di"][..])]
    replies = simulate(only: [], () => say_together(lines))
    for (at, said) in [(0, "a"), (2, "c")] {
      heard = replies[at] + hear(lines[at].0)
      expect heard.count("{q1_line} (you said {said})\n") + heard.count("Answer to Q1") == 1
      expect heard.count(q1_line) + heard.count("Answer to Q1") == 1
    }
  })
}

// ## Generated evenings

fn check_with_scorer(evening: Evening, lap_size: LapSize?) {
  scenarios.run(main, settings: evenings.settings(lap_size), () => {
    var clients = Clients(), watcher = Scorer(lap_size)
    for step in evening.steps() + evenings.closing_steps() {
      if not clients.can_take(step) or (watcher.is_over and step.action is :wait) { continue }
      reply = clients.take_step(step)
      watcher.see_step(step, reply)
      heard = List.filled_by(5, seat => clients.listen(seat))
      watcher.hear(if step.seat == 0 { reply + heard[0] } else { heard[0] })
      expect not heard.any(text => scorer.is_catching_up(text))  // It's only ever in the reply.
    }

    expect watcher.is_over
  })
}

test "every result, verdict, standing, tree and prize follows from what was typed" (
  evening: Evening,
) {
  set_time_limit(120s)
  check_with_scorer(evening, none)
}

test "with laps, so does every deal and share" (evening: Evening, lap_size: LapSize) {
  set_time_limit(120s)
  check_with_scorer(evening, lap_size)
}

// What ann and the viewer were sent after each step. The viewer's own key is blanked out.
data Transcript { news: List<Text> = [], seen: List<Text> = [] }

// Even two runs of the very same steps drift a few milliseconds apart, which can change how the
// time left is rounded. secrecy.stet proves that no secret moves a deadline.
fn without_seconds(heard: Str) -> Text {
  heard.split(' ')
    .map(word => {
      (number, after) = word.cut('s')
      if number.to_u64() is not none and after is some(rest) { "Ns{rest}" } else { copy word }
    })
    .join(" ")
}

expect without_seconds("2 pairs within 3598s.\nin 9s, or") == "2 pairs within Ns.\nin Ns, or"

fn transcript_of(steps: [Step], viewer: Seat, salt: u8, lap_size: LapSize?) -> Transcript {
  var transcript = Transcript {}
  scenarios.run(() => main_with_lots(salt), settings: evenings.settings(lap_size), () => {
    var clients = Clients()
    for step in steps {
      var heard = List.filled(5, Text())
      if clients.can_take(step) { heard[step.seat] = clients.take_step(step) }
      for seat in 0..5 { heard[seat] += clients.listen(seat) }
      transcript.news.push(heard[0])
      own_key = clients.keys.get(viewer) else "KEY"
      transcript.seen.push(without_seconds(heard[viewer].replace(own_key, "KEY")))
    }
  })

  transcript
}

test "all that a player is sent is the same whatever the others' secrets" (
  evening: Evening,
  viewer: Seat,
  lap_size: LapSize?,
) {
  set_time_limit(120s)
  whole = evening.steps()
  steps = whole[..1 + Sim.below(whole.size)] + prying_steps(viewer)
  first = transcript_of(steps, viewer, 0x00, lap_size)
  second = transcript_of(disguised(steps, first.news, viewer), viewer, 0xff, lap_size)
  for at, seen in first.seen { expect seen == second.seen[at] }
}
