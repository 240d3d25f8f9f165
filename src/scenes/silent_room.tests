// Holding a question that nobody answers, or a vote in which nobody votes.
import server/scenarios { wait }
import ./club {
  all_answer, each_says, five, get_ready, hang_up, hear, next_news, not_in_hand, one_riddle,
  play_first_question, say, start_quiz, three, three_riddles, with_server,
}

with scenarios

test "a question that nobody answers is held, and put again as often as need be" {
  with_server(() => {
    start_quiz(three_riddles)
    pause = """
      The quiz is paused, because nobody answered Q1. It will be asked again.
      We go on once most of the players are here (at least 2), and most of those have typed: ready

      """
    for _ in 0..2 {
      wait(58s)
      expect hear("bo") == ""
      wait(2s)
      expect hear("bo") == "\n{pause}"
      expect say("bo", "a") == "Sorry, no question is open.\n"
      for line in ["show 1", "dispute 1 why"] { expect say("bo", line).starts_with("Sorry, give") }
      expect say("bo", "scores").count("0  of 0") == 5
      expect say("ann", "mine")
        .ends_with("questions:\n  2. Riddle 2? | *yes | no\n  3. Riddle 3? | *yes | no\n")
      for line in ["drop 1", "drop 4"] { expect say("ann", line) == not_in_hand }
      wait(1h)
      expect say("bo", "look") == pause
      expect get_ready(three).ends_with("""

        Q1, set by ann: Riddle 1?
            a) yes
            b) no
        Everyone but ann: type a letter within 60s.

        """)
    }

    expect all_answer(wrong: ["bo", "cy"]).contains("ann earns 4 points")
  })
}

test "one answer is enough to close a question" {
  with_server(() => {
    start_quiz(three_riddles)
    _ = say("bo", "a")
    wait(60s)
    expect hear("bo").starts_with("\nAnswer to Q1")
    wait(10s)
    expect hear("bo").starts_with("\nQ2, set by ann")
  })
}

test "a vote in which nobody votes is held, and put again" {
  with_server(() => {
    play_first_question(three_riddles)
    _ = say("bo", "dispute 1 why")
    expect next_news("bo").starts_with("\nVote on Q1.")
    scores = say("bo", "scores")
    expect next_news("bo") == """

      The quiz is paused, because nobody voted on Q1. That vote will open again.
      We go on once most of the players are here (at least 2), and most of those have typed: ready

      """
    expect say("bo", "strike") == "Sorry, no vote is open.\n"
    expect say("bo", "scores") == scores

    motion = get_ready(three)
    expect motion.contains("Vote on Q1. bo says: why\n") and motion.ends_with("within 60s.\n")
    each_says(["bo", "cy", "di"], "strike")
    verdict = each_says(["ed"], "keep")
    expect verdict.contains("Q1 is struck (3 to strike, 1 to keep, 0 silent)")
    expect verdict.count("0  of 0") == 5 and verdict.contains("Setting:\n  1.  ann  0\n")
  })
}

test "a held question comes before a dispute that's raised in the pause" {
  with_server(() => {
    play_first_question(three_riddles)
    expect next_news("bo").starts_with("\nQ2, set by ann")
    expect next_news("bo").starts_with("\nThe quiz is paused, because nobody answered Q2.")
    _ = say("bo", "dispute 1 why")
    expect get_ready(three).contains("Q2, set by ann: Riddle 2?")
    expect all_answer(wrong: ["bo", "cy"]).contains("Answer to Q2")
    expect next_news("bo").starts_with("\nVote on Q1.")
    expect each_says(five[1..], "keep").contains("Q1 stands")
    expect next_news("bo").starts_with("\nQ3, set by ann: Riddle 3?")
  })
}

test "a question is held at once if all who could answer it quit" {
  with_server(() => {
    rejoins = start_quiz(one_riddle).rejoins
    for name in five[1..] { _ = say(name, "quit") }
    expect hear("ann").contains("The quiz is paused, because nobody answered Q1.")
    expect say("ann", "ready") == "ann is ready (1 of 1).\n"
    expect say("phone", "{rejoins["bo"]}\nready").contains("Q1, set by ann")
  })
}

// Three of the five drop an hour into a pause, and the other two get ready. Returns each player's
// line for rejoining, and when the three dropped.
fn go_short_in_an_old_pause() -> (Map<Text, Text>, MonotonicTime) {
  rejoins = start_quiz(one_riddle).rejoins
  expect next_news("ann").contains("The quiz is paused, because nobody answered Q1.")
  wait(1h)
  hang_up(["cy", "di", "ed"])
  dropped_at = Clock.monotonic()
  expect not get_ready(["ann", "bo"]).contains("Q1, set by")
  expect say("ann", "look").ends_with("cy, di, ed. The rest can go on without them in 300s.\n")
  (rejoins, dropped_at)
}

test "players who drop during an old pause get five time limits too" {
  with_server(() => {
    (_, dropped_at) = go_short_in_an_old_pause()
    wait(dropped_at + 299s - Clock.monotonic())
    expect hear("bo") == ""
    wait(dropped_at + 300s - Clock.monotonic())
    expect hear("bo").starts_with("\nQ1, set by ann")
  })
}

test "the quiz doesn't sit out the five time limits once most of the room is back" {
  with_server(() => {
    (rejoins, _) = go_short_in_an_old_pause()
    wait(100s)
    expect say("cy", rejoins["cy"]).contains("\nQ1, set by ann")
  })
}
