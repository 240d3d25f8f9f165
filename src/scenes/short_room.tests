// Pausing for players who are cut off.
import tasks
import server/scenarios { close, wait }
import ./club {
  capital_and_moon, each_says, five, four, gather, get_ready, hang_up, hear, next_news,
  one_question, one_riddle, others_say, play_first_question, say, start_quiz, three, three_riddles,
  with_server,
}

with scenarios

test "a network failure pauses the quiz until the room is back" {
  with_server(() => {
    rejoins = start_quiz(capital_and_moon, four).rejoins
    others_say(["b", "a"])
    hang_up(four)
    wait(5m)
    for name in four {
      expect say(name, rejoins[name]).contains("The quiz is paused")
    }

    expect say("di", "scores").contains("Setting:\n  1.  ann  1\n")
    expect not others_say(["ready", "ready"]).contains("Q2")
    expect say("di", "ready").contains("Q2, set by ann")
  })
}

test "a vote waits until more than half of the room is back" {
  with_server(() => {
    rejoins = play_first_question(three_riddles)
    _ = say("bo", "dispute 1 why")
    hang_up(["cy", "di", "ed"])
    expect next_news("ann") == """

      The quiz is paused, because too few players were connected.
      We go on once most of the players are here (at least 2), and most of those have typed: ready
      Missing: cy, di, ed. The rest can go on without them in 300s.

      """
    expect get_ready(["ann", "bo"]) == "ann is ready (1 of 2).\nbo is ready (2 of 2).\n"
    expect say("bo", "strike") == "Sorry, no vote is open.\n"

    expect say("di", rejoins["di"]).contains("Vote on Q1.")
    _ = say("bo", "strike")
    expect say("di", "keep").contains("Q1 stands (1 to strike, 1 to keep, 0 silent).")
  })
}

test "after five time limits, the rest go on without the missing players" {
  with_server(() => {
    play_first_question(three_riddles)
    _ = say("bo", "dispute 1 why")
    hang_up(["cy", "di", "ed"])
    expect next_news("ann").contains("The quiz is paused")
    paused_at = Clock.monotonic()
    get_ready(["ann", "bo"])
    wait(paused_at + 299s - Clock.monotonic())
    expect say("bo", "look").ends_with("The rest can go on without them in 1s.\n")
    wait(paused_at + 300s - Clock.monotonic())
    expect hear("bo").starts_with("\nVote on Q1.")

    expect say("bo", "keep").contains("Q1 stands (0 to strike, 1 to keep, 0 silent).")
    wait(10s)
    expect hear("bo").starts_with("\nQ2, set by ann")
  })
}

test "a long pause still waits for ready, and those who were given up on keep their places" {
  with_server(() => {
    rejoins = play_first_question(three_riddles)
    _ = say("di", "ask One? | *x | y\nask Two? | x | *y")
    hang_up(["cy", "di", "ed"])
    expect next_news("ann").contains("The quiz is paused")
    scores = say("ann", "scores")
    expect next_news("ann") == ""
    expect say("ann", "look").ends_with("cy, di, ed. The rest can go on without them now.\n")
    expect get_ready(["ann", "bo"]).contains("Q2, set by di: One?")

    expect say("di", rejoins["di"]).contains("Welcome back, di.")
    expect say("di", "mine") == "Your unasked questions:\n  2. Two? | x | *y\n"
    expect say("di", "scores") == scores
  })
}

test "the quiz doesn't wait for players who quit" {
  with_server(() => {
    play_first_question(three_riddles)
    for name in ["cy", "di", "ed"] { _ = say(name, "quit") }
    expect next_news("ann").starts_with("\nQ2, set by ann")
  })
}

test "the quiz doesn't pause when just two of five are cut off" {
  with_server(() => {
    play_first_question(three_riddles)
    hang_up(["di", "ed"])
    expect next_news("ann").starts_with("\nQ2, set by ann")
  })
}

test "exactly half of the room is too few" {
  with_server(() => {
    rejoins = play_first_question(three_riddles)
    _ = say("ed", "quit")
    hang_up(["cy", "di"])
    pause = next_news("ann")
    expect pause.starts_with("\nThe quiz is paused") and pause.contains("Missing: cy, di.")

    welcome = say("cy", rejoins["cy"])
    expect welcome.contains("The quiz is paused") and not welcome.contains("Missing")
  })
}

test "a quiz that everyone has quit waits for one of them to finish it" {
  with_server(() => {
    rejoins = play_first_question(one_riddle)
    for name in five { _ = say(name, "quit") }
    wait(2m)
    welcome = say("phone", rejoins["bo"])
    expect welcome.contains("The quiz is paused") and not welcome.contains("Missing")
    expect say("phone", "ready").contains("Last call")
  })
}

test "players who come back and get ready at the same time resume the quiz once" {
  with_server(() => {
    rejoins = play_first_question(three_riddles)
    hang_up(five[1..])
    expect next_news("ann").contains("The quiz is paused")
    simulate(only: [], () => {
      _ = tasks.map(five[1..], name => say(name, "{rejoins[name]}\nready"))
    })

    expect hear("ann").count("Q2, set by ann") == 1
  })
}

test "a last call that most of the room missed is given again in full" {
  with_server(() => {
    rejoins = play_first_question(one_riddle)
    expect next_news("bo").contains("Last call")
    hang_up(["ann", "cy", "di", "ed"])
    expect next_news("bo") == """

      The quiz is paused, because too few players were connected.
      We go on once most of the players are here (at least 1), and most of those have typed: ready
      Missing: ann, cy, di, ed. The rest can go on without them in 300s.

      """
    for name in ["cy", "di"] { _ = say(name, rejoins[name]) }
    _ = say("bo", "ready")
    expect say("cy", "ready").contains("Last call for: dispute N REASON\nWe finish in 60s")
    wait(59s)
    expect hear("cy") == ""
    wait(1s)
    expect hear("cy").ends_with("The Setter's Prize goes to ann!\n")
  })
}

// Three play the first of ann's three questions. Returns cy's line for rejoining.
fn play_first_of_three() -> ignorable Text {
  rejoins = start_quiz(three_riddles, three).rejoins
  expect each_says(["bo", "cy"], "a").contains("Answer to Q1")
  rejoins["cy"]
}

test "two wait for a third, without whom their questions couldn't score" {
  with_server(() => {
    rejoin = play_first_of_three()
    close("cy")
    expect next_news("ann") == """

      The quiz is paused, because too few players were connected.
      We go on once most of the players are here (at least 3), and most of those have typed: ready
      Missing: cy. The rest can go on without them in 300s.

      """
    expect get_ready(["ann", "bo"]) == "ann is ready (1 of 2).\nbo is ready (2 of 2).\n"
    expect say("cy", rejoin).contains("\nQ2, set by ann")
    _ = say("bo", "a")
    expect say("cy", "b").contains("ann earns 1 point")
  })
}

test "two go on without the third after five time limits, and don't pause again" {
  with_server(() => {
    play_first_of_three()
    close("cy")
    expect next_news("ann").starts_with("\nThe quiz is paused")
    paused_at = Clock.monotonic()
    get_ready(["ann", "bo"])
    wait(paused_at + 299s - Clock.monotonic())
    expect hear("bo") == ""
    wait(paused_at + 300s - Clock.monotonic())
    expect hear("bo").starts_with("\nQ2, set by ann")
    expect say("bo", "a").contains("Answer to Q2")
    expect next_news("bo").starts_with("\nQ3, set by ann")
  })
}

test "two don't wait for a third who quit" {
  with_server(() => {
    play_first_of_three()
    _ = say("cy", "quit")
    expect next_news("ann").starts_with("\nQ2, set by ann")
  })
}

test "one of three is told that going on without the others takes two" {
  with_server(() => {
    play_first_of_three()
    hang_up(["bo", "cy"])
    expect next_news("ann").ends_with("""
      We go on once most of the players are here (at least 3), and most of those have typed: ready
      Missing: bo, cy. The rest can go on without them in 300s, if at least 2 are here.

      """)
  })
}

// ## Before the start

const eight: List<Text> = five + [Text("fay"), "gus", "hal"]
const missing_five = "\nMissing: di, ed, fay, gus, hal. The rest can go on without them in 300s.\n"

// All but hal get ready. Returns each player's line for rejoining.
fn count_down_with_eight() -> ignorable Map<Text, Text> {
  rejoins = gather(one_question, eight)
  expect get_ready(eight[..7]).contains("Most of the room is ready.")
  rejoins
}

test "players who drop during the countdown are waited for" {
  with_server(() => {
    rejoins = count_down_with_eight()
    hang_up(eight[3..])
    pause = next_news("ann")
    expect pause.starts_with("\nThe quiz is paused") and pause.ends_with(missing_five)
    expect not get_ready(three).contains("Q1")
    expect not say("di", rejoins["di"]).contains("Q1")
    expect say("ed", rejoins["ed"]).contains("\nQ1, set by ann")
  })
}

test "after five time limits, the rest start without those who dropped during the countdown" {
  with_server(() => {
    count_down_with_eight()
    hang_up(eight[3..])
    expect next_news("ann").starts_with("\nThe quiz is paused")
    paused_at = Clock.monotonic()
    get_ready(three)
    wait(paused_at + 299s - Clock.monotonic())
    expect hear("bo") == ""
    wait(paused_at + 300s - Clock.monotonic())
    expect hear("bo").starts_with("\nQ1, set by ann")
  })
}

test "players who drop before any countdown aren't expected" {
  with_server(() => {
    gather(one_question, eight)
    hang_up(eight[3..])
    expect get_ready(three).contains("Most of the room is ready.")
    expect next_news("ann").starts_with("\nQ1, set by ann")
  })
}

test "players who quit during a countdown aren't expected" {
  with_server(() => {
    count_down_with_eight()
    heard = each_says(eight[3..], "quit")
    expect heard.contains("\nQ1, set by ann") and not heard.contains("paused")
  })
}

test "players are expected even if their countdown stopped" {
  with_server(() => {
    rejoins = count_down_with_eight()
    hang_up(eight[3..] + [Text("cy")])
    expect hear("ann").contains("The countdown has stopped.")
    expect say("cy", rejoins["cy"]).contains("\nMost of the room is ready.")
    pause = next_news("ann")
    expect pause.starts_with("\nThe quiz is paused") and pause.ends_with(missing_five)
  })
}
