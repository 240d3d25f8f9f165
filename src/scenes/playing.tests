// A quiz, from getting ready to the prize.
import server/scenarios { close, wait }
import ./club {
  all_answer, capital_and_moon, each_says, five, four, gather, get_ready, hear, hear_all,
  one_question, others_say, say, say_together, start_quiz, with_server,
}

with scenarios

// ## Getting ready

test "a player can be ready only once, and not while a question is open" {
  with_server(() => {
    gather(one_question)
    get_ready(["bo"])
    expect say("bo", "ready") == "Sorry, you've already said that you're ready.\n"
    expect get_ready(["ann", "cy", "di", "ed"]).contains("\nQ1, set by ann")
    hear_all(five)
    expect say("bo", "ready") == "Sorry, there's nothing to be ready for just now.\n"
  })
}

test "a countdown stops when the last question is dropped, and begins again in full" {
  with_server(() => {
    gather(one_question)
    countdown = "\nMost of the room is ready. We start in 60s, or when all type: ready\n"
    expect get_ready(["ann", "bo", "cy"]).ends_with(countdown)
    wait(40s)
    expect each_says(["ann"], "drop 1").contains("\nThe countdown has stopped.")
    for name in five[1..] { expect hear(name).contains("\nThe countdown has stopped.") }

    wait(40s)
    begun_at = Clock.monotonic()
    expect say("ann", "ask two? | *y | n").ends_with(countdown)
    for name in five[1..] { expect hear(name) == countdown }
    wait(begun_at + 59s - Clock.monotonic())
    expect hear("bo") == ""
    wait(begun_at + 60s - Clock.monotonic())
    expect hear("bo").starts_with("\nQ1, set by ann: two?\n")
  })
}

// ## Answering

// Goes on from the last result, and returns the ending as ann hears it.
fn finish_quiz() -> Text {
  expect get_ready(four).contains("Last call")
  get_ready(four)
}

test "an author can't answer, and nobody can answer twice" {
  with_server(() => {
    rejoins = start_quiz(capital_and_moon, four).rejoins
    expect say("ann", "b") == "Sorry, it's your own question, so you sit this one out.\n"
    expect say("bo", "d") == "Sorry, that isn't one of the choices.\n"
    expect say("bo", "a") == "You answered a.\n"
    expect hear("cy") == ""
    expect say("phone", rejoins["bo"])
      .contains("Q1, set by ann: Capital of Australia?\n    a) Sydney")
    expect say("phone", "b") == "Sorry, you've answered, and your first answer stands.\n"
  })
}

test "who shows who is here, what they have left to ask, and who is being waited for" {
  with_server(() => {
    start_quiz(one_question)
    _ = say("cy", "ask two? | *y | n")
    _ = say("bo", "a")
    _ = say("ed", "quit")
    close("di")
    _ = hear("bo")
    expect say("bo", "who") == """
      Players:
        ann  here  0 to ask
        bo   here  0 to ask
        cy   here  1 to ask  (waiting for them)
        di   away  0 to ask  (waiting for them)
        ed   away  0 to ask

      """
  })
}

test "answers that arrive together all count, and close the question once" {
  with_server(() => {
    start_quiz(capital_and_moon, four)
    heard = simulate(only: [], () => others_say(["b", "a", "b"]))
    expect heard.count("Answer to Q1") == 1
    expect heard.contains("    a) Sydney  <- cy\n  * b) Canberra  <- bo, di\n    c) Perth\n")
  })
}

test "a player who's ready for the next question doesn't disturb those who are still reading" {
  with_server(() => {
    start_quiz(capital_and_moon, four)
    others_say(["b", "a", "b"])
    expect say("bo", "ready") == "You're ready (1 of 4).\n"
    expect hear("ann") == ""
  })
}

test "the clock moves the quiz on, and a late answer doesn't land on the next question" {
  with_server(() => {
    start_quiz(capital_and_moon, four)
    _ = say("di", "a")
    wait(58s)
    expect hear("bo") == ""
    wait(2s)
    expect hear("bo").contains("Answer to Q1")
    expect say("bo", "b") == "Sorry, no question is open.\n"
    wait(10s)
    expect hear("bo").starts_with("\nQ2, set by ann")
    _ = say("di", "a")
    wait(130s)
    expect hear("bo").contains("The quiz is over.")
  })
}

// Only di answers, so both questions close by the clock.
fn run_out_both_questions() {
  _ = say("di", "a")
  wait(70s)
  _ = say("di", "a")
  wait(61s)
}

test "a late answer doesn't land on a question that's brought just after the last one closed" {
  with_server(() => {
    start_quiz(capital_and_moon, four)
    run_out_both_questions()
    expect hear("bo").contains("Answer to Q2")
    _ = say("cy", "ask Symbol for tin? | *Sn | Ti")
    expect say("bo", "b").ends_with("Sorry, no question is open.\n")
  })
}

// ## Results

test "a quiz ends with the tree, both standings and the prize" {
  with_server(() => {
    start_quiz(capital_and_moon, four)
    first = others_say(["b", "a", "b"])
    expect first.contains("ann earns 2 points for telling apart bo/cy, cy/di.\n4 pairs still look")
    get_ready(four)
    expect others_say(["a", "b", "b"]).contains("ann earns 1 point for telling apart bo/di.")
    expect say("bo", "show Q1").contains("ann earns 2 points")
    expect say("bo", "alike").contains("bo looks like ann\n")

    ending = finish_quiz()
    expect ending.contains("Answering:\n  1.  bo   2  of 2\n  2.  di   1  of 2\n")
    expect ending.contains("Setting:\n  1.  ann  3\n")
    expect ending.contains(say("bo", "tree")) and ending.contains(say("bo", "scores"))
    expect ending.ends_with("The Setter's Prize goes to ann!\n")
  })
}

test "once the quiz is over, its results can be read and nothing can be added" {
  with_server(() => {
    start_quiz(one_question)
    all_answer(wrong: ["di", "ed"])
    get_ready()
    expect get_ready().ends_with("The Setter's Prize goes to ann!\n")
    for line in ["ready", "ask two? | *y | n", "dispute 1 why"] {
      expect say("bo", line) == "Sorry, the quiz is over.\n"
    }

    _ = hear("fay")
    expect say("fay", "join fay") == "Sorry, the quiz is over.\n"
    expect say("bo", "a") == "Sorry, no question is open.\n"
    expect say("bo", "show 1")
      .ends_with("ann earns 4 points for telling apart bo/di, cy/di, bo/ed, cy/ed.\n")
  })
}

test "no command gives anything away while a question is open" {
  with_server(() => {
    start_quiz(capital_and_moon, four)
    commands = "scores\nalike\ntree\nshow 1\nshow 2\nmine"
    before = say("di", commands)
    expect others_say(["b", "a"]) == ""
    expect say("di", commands) == before
    expect not before.contains("Canberra") and not before.contains("moon")
    expect say("di", "look").contains("    a) Sydney\n    b) Canberra\n    c) Perth\n")
    expect say("di", "who").contains("  bo   here  0 to ask\n  cy   here  0 to ask\n")
  })
}

// ## Disputes

test "a strike passes a question's pairs to the next that told them apart" {
  with_server(() => {
    start_quiz(capital_and_moon, four)
    others_say(["b", "a", "b"])
    get_ready(four)
    others_say(["a", "b", "b"])
    _ = say("cy", "dispute 1 too easy")
    expect get_ready(four).contains("Vote on Q1. cy says: too easy\n")
    expect say("ann", "keep").contains("it's your own question")
    verdict = others_say(["strike", "strike", "keep"])
    expect verdict.contains("Q1 is struck (2 to strike, 1 to keep, 0 silent)")
    expect verdict.contains("Answering:\n  1.  bo   1  of 1\n  2.  ann  0  of 0\n")
    expect verdict.contains("Setting:\n  1.  ann  2\n")
    expect say("bo", "show 2").contains("ann earns 2 points for telling apart bo/cy, bo/di.")
    expect say("bo", "show 1").starts_with("Sorry")
    ending = finish_quiz()
    expect ending.contains("Q2: Largest moon?") and not ending.contains("Q1")
  })
}

test "players who dispute and vote at the same time get one vote and one verdict" {
  with_server(() => {
    start_quiz(capital_and_moon, four)
    others_say(["b", "a", "b"])
    scores = say("ann", "scores")
    simulate(only: [], () => {
      expect others_say(["dispute 1 no"; 3]).count("disputes Q1") == 1
      replies = say_together(four.map(name => (name[..], "ready")))
      expect (replies[0] + hear_all(four)).count("Vote on Q1") == 1
      heard = others_say(["keep", "strike", "keep"])
      expect heard.count("Q1 stands (1 to strike, 2 to keep, 0 silent)") == 1
    })

    expect say("ann", "scores") == scores
    expect get_ready(four).contains("Q2, set by ann")
  })
}

test "a late ballot doesn't land on a dispute that's raised just after the last vote closed" {
  with_server(() => {
    start_quiz(capital_and_moon, four)
    run_out_both_questions()
    wait(14s)
    expect say("bo", "dispute 1 too easy").contains("Vote on Q1")
    _ = say("di", "keep")
    wait(61s)
    expect hear("bo").contains("Q1 stands")
    _ = say("cy", "dispute 2 too hard")
    expect say("bo", "strike").ends_with("Sorry, no vote is open.\n")
  })
}
