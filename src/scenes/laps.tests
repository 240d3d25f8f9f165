// Dealing laps, and sharing points within one.
import server/scenarios
import ./club {
  all_answer, Brought, each_says, five, four, get_ready, hear, join, main_with_lots, next_news,
  riddles, say, say_together, settings_with, start_quiz, three, with_server,
}

with scenarios

test "a lap can be larger than the allowance, and names its authors in order of joining" {
  with_server("--questions 3 --lap 10", () => {
    heard = start_quiz(riddles(["bo", "ann", "ann", "ann"])).heard
    expect heard.contains("\nLap 1: 4 questions, from ann, bo.\n\nQ1, set by ")
  })
}

test "a dealt question can't be dropped, and one that's written later waits for the next lap" {
  with_server("--lap 2", () => {
    expect start_quiz(riddles(["ann"; 3])).heard.contains("\nLap 1: 2 questions, from ann.\n")
    expect say("bo", "look").starts_with("It's lap 1, with 2 questions not closed.\nQ1, set by ann")
    dealt = "Your unasked questions:\n  2. Riddle 2? | *yes | no (in this lap)\n"
    expect say("ann", "mine") == "{dealt}  3. Riddle 3? | *yes | no\n"
    expect say("ann", "drop 2").starts_with("Sorry, that question has been dealt into this lap")
    expect say("ann", "drop 3") == "Dropped. {dealt}"
    _ = say("bo", "ask Late? | *yes | no")
    expect say("bo", "mine") == "Your unasked questions:\n  1. Late? | *yes | no\n"

    all_answer(wrong: ["cy"])
    expect say("bo", "look").starts_with("It's lap 1, with 1 question not closed.\nWe go on in")
    second = get_ready()
    expect second.contains("Q2, set by ann: Riddle 2?") and not second.contains("Lap")
    all_answer(wrong: ["di"])
    expect say("bo", "look").starts_with("We go on in")
    expect get_ready().contains("\nLap 2: 1 question, from bo.\n\nQ3, set by bo: Late?")
  })
}

test "a vote and a pause come before the deal, which includes an author who has left" {
  with_server("--lap 1", () => {
    start_quiz(riddles(["ann", "ann"]))
    all_answer(wrong: ["cy"])
    _ = say("bo", "dispute 1 why")
    expect not get_ready().contains("Lap 2")
    expect next_news("ann").starts_with("\nThe quiz is paused")
    expect say("ann", "look").starts_with("The quiz is paused")
    _ = say("ed", "ask Parting shot? | *yes | no\nquit")
    expect not get_ready(three).contains("Lap 2")
    each_says(["bo", "cy", "di"], "keep")
    expect get_ready(four).contains("\nLap 2: 2 questions, from ann, ed.\n\nQ2, set by ed")
  })
}

test "the welcome explains the sharing, but only if there are laps" {
  (options, has_laps) = each(("--lap 2", true), ("", false))
  with_server(options, () => {
    expect say("ann", "join ann").contains("share its point equally") == has_laps
  })
}

// bo can't answer his own question, so only cy is wrong on that. Returns the second result.
fn play_two_with_bo_and_cy_wrong() -> ignorable Text {
  expect not all_answer(wrong: ["bo", "cy"]).contains("is over")
  get_ready()
  all_answer(wrong: ["bo", "cy"])
}

fn with_draw(seed: Int, options: Str, scenario: fn()) {
  scenarios.run(() => main_with_lots(0, seed), settings: settings_with(options), scenario)
}

// A seed for each outcome of the draw, and whether ann comes before bo.
const draws: List<(Int, Bool)> = [(2, true), (0, false)]

test "in a lap, it doesn't matter whose question is drawn first" {
  (seed, is_anns_first) = each(draws)
  with_draw(seed, "--lap 1", () => {
    opening = start_quiz(riddles(["ann", "bo"])).heard
    expect opening.contains("\nLap 1: 2 questions, from ann, bo.\n")
    expect opening.contains("Q1, set by ann") == is_anns_first
    result = play_two_with_bo_and_cy_wrong()
    standings = say("ann", "scores")
    expect result.contains(" alike.\nLap 1 is over.\n{standings}We go on in")
    expect standings.ends_with("""
      Setting:
        1.  ann  3.00
        2.  bo   2.00
        3.  cy   0.00
        3.  di   0.00
        3.  ed   0.00

      """)
    expect get_ready().contains("Last call")
    expect get_ready().ends_with("{standings}\nThe Setter's Prize goes to ann!\n")
  })
}

test "without laps, the question that's drawn first takes the pairs that both tell apart" {
  (seed, is_anns_first) = each(draws)
  with_draw(seed, "", () => {
    heard = start_quiz(riddles(["ann", "bo"])).heard + play_two_with_bo_and_cy_wrong()
    expect heard.contains("Q1, set by ann") == is_anns_first and not heard.contains("Lap")
    expect say("ann", "scores").contains(
      if is_anns_first { "1.  ann  4\n  2.  bo   1\n" } else { "1.  bo   3\n  2.  ann  2\n" }
    )
  })
}

test "a strike hands shares to the rest of the lap, and frees the other pairs for the next" {
  (seed, is_anns_first) = each(draws)
  with_draw(seed, "--lap 1", () => {
    start_quiz(riddles(["ann", "bo", "ann"]))
    play_two_with_bo_and_cy_wrong()
    expect get_ready().contains("\nLap 2: 1 question, from ann.\n")
    third = all_answer(wrong: ["cy", "ed"])
    expect third.contains("ann earns 2.00 points for telling apart bo/cy, di/ed.\n")
    expect third.contains("Setting:\n  1.  ann  5.00\n")

    _ = say("bo", "dispute {if is_anns_first { 1 } else { 2 }} why")
    get_ready()
    expect each_says(five[1..], "strike").contains("Setting:\n  1.  ann  3.00\n  1.  bo   3.00\n")
    expect say("bo", "show 3")
      .ends_with("ann earns 3.00 points for telling apart bo/cy, bo/ed, di/ed.\n")
    expect get_ready().contains("Last call")
    expect get_ready().ends_with("The Setter's Prize is shared by ann, bo!\n")
  })
}

test "shares fall as the lap goes on, and an author's sum is rounded once" {
  with_server("--questions 8 --lap 8", () => {
    start_quiz(riddles(["ann"; 8]))
    for at, figure in ["1.00", "0.50", "0.33", "0.25", "0.20", "0.17", "0.14", "0.13"] {
      each_says(["bo"], "b")
      each_says(["cy"], "a")
      so_far = if at < 7 { " so far" } else { "" }
      payout = "ann earns {figure} points{so_far} for telling apart bo/cy.\n"
      expect next_news("ann").contains(payout)
      expect say("ann", "show 1").ends_with(payout)
      scores = say("ann", "scores")
      expect scores.contains("Setting:\n  1.  ann  1.00\n")
      expect scores.ends_with("\nThis lap's shares may still fall.\n") == (at < 7)
      get_ready()
    }
  })
}

test "a latecomer answers in this lap, and sets in the next" {
  with_server("--lap 2", () => {
    start_quiz(riddles(["ann", "ann"]))
    expect all_answer(wrong: ["bo", "cy"]).contains("ann earns 4.00 points so far for")
    join("fay")
    _ = say("fay", "ask Late? | *yes | no")
    six = five + [Text("fay")]
    expect get_ready(six).contains("Q2, set by ann")
    second = all_answer(wrong: ["bo"], players: six)
    expect second.contains("ann earns 3.00 points for") and second.contains("1.  ann  6.00\n")
    expect say("ann", "show 1").contains("ann earns 3.00 points for")

    expect get_ready(six).contains("\nLap 2: 1 question, from fay.\n")
    expect all_answer(wrong: ["ann", "bo", "di"])
      .contains("fay earns 3.00 points for telling apart ann/cy, ann/ed, di/ed.\n")
  })
}

test "a held question stays in its lap" {
  with_server("--lap 2", () => {
    start_quiz(riddles(["ann", "ann"]))
    all_answer(wrong: ["bo", "cy"])
    get_ready()
    expect next_news("ann").starts_with("\nThe quiz is paused, because nobody answered Q2.")
    expect say("ann", "show 1").contains("ann earns 4.00 points so far for")
    expect say("ann", "look").starts_with("It's lap 1, with 1 question not closed.\nThe quiz is")
    _ = say("bo", "ask Late? | *yes | no")
    again = get_ready(three)
    expect again.contains("Q2, set by ann") and not again.contains("Lap")

    second = all_answer(wrong: ["bo", "cy"])
    expect second.contains("ann earns 2.00 points for") and second.contains("\nLap 1 is over.\n")
    expect second.contains("Setting:\n  1.  ann  4.00\n")
    expect get_ready().contains("\nLap 2: 1 question, from bo.\n")
  })
}

test "a question that's brought or dropped as a lap is dealt is either in it or out of it" {
  with_server("--lap 1", () => {
    start_quiz(riddles(["ann", "ann"]))
    all_answer(wrong: ["cy"])
    _ = say("bo", "ask Dropped? | *yes | no")
    get_ready(four)
    lines = [("bo", "drop 1"), ("cy", "ask Brought? | *yes | no"), ("ed", "ready")]
    replies = simulate(only: [], () => say_together(lines))

    deal =
      hear("ann").lines().first_where(line => line.starts_with("Lap 2: ")) else panic("no deal")
    expect deal.contains("bo") == not replies[0].contains("Dropped. ")
    expect deal.contains("cy") == not say("cy", "mine").contains("Brought? | *yes | no\n")
  })
}
