// Bringing, listing and dropping questions.
import server/scenarios
import ./club {
  Brought, four, from_ann, gather, get_ready, hear_all, join, not_in_hand, one_question, others_say,
  say, start_quiz, three, with_server,
}

with scenarios

test "only its author sees an unasked question" {
  with_server(() => {
    join("ann")
    join("bo")
    expect say("bo", "ask One? | *x | y") == "Got it. You can bring 2 more.\n"
    expect say("bo", "ask Two? | x | *y") == "Got it. You can bring 1 more.\n"
    expect say("ann", "mine") == "bo joined.\nYou have no unasked questions.\n"
    expect say("bo", "drop 1") == "Dropped. Your unasked questions:\n  1. Two? | x | *y\n"
  })
}

test "a question with several faults is refused for just one" {
  (line, apology) = each(
    ("ask | *a", "a question needs 2 to 6 choices, each after a |."),
    ("ask | a | a", "two of those choices are the same."),
    ("ask | a | b", "neither the question nor a choice can be blank."),
    ("ask Why? | a* | b", "put a * before the right choice, and before no other."),
    ("ask Why? | a | a | **b", "two of those choices are the same."),
    (
      "ask Why? | **b | a | a",
      "a second * before the right choice would be shown, and give it away.",
    ),
  )
  with_server(() => {
    gather(one_question)
    expect say("ann", line) == "Sorry, {apology}\n"
  })
}

test "choices reach the room with the invisible characters that shape them, and no others" {
  pairs = [
    ("\u{200d}\u{647}", "\u{647}"),
    ("\u{182c}\u{1820}\u{1837}\u{180e}\u{1820}", "\u{182c}\u{1820}\u{1837}\u{1820}"),
    ("1\u{fe0f}\u{20e3}", "2\u{fe0f}\u{20e3}"),
  ]
  with_server(() => {
    gather([], four)
    hear_all(four)
    for choices in ["*\u{200d}Canberra | Canberra", "*1\u{fe0f} | 1", "*1\u{180e} | 1"] {
      expect say("ann", "ask Which? | {choices}") == "Sorry, two of those choices are the same.\n"
    }

    for (right, wrong) in pairs {
      expect say("ann", "ask Which? | *{right} | {wrong}").starts_with("Got it.")
    }

    for (right, wrong) in pairs {
      expect get_ready(four).contains("Which?\n    a) {right}\n    b) {wrong}\n")
      expect others_say(["a", "a", "a"]).contains("  * a) {right}  <- bo, cy, di\n")
    }
  })
}

// ## Question numbers

const with_a_typo: List<Brought> = from_ann(["one? | *y | n", "typo? | *y | n", "three? | *y | n"])
const unasked = "Your unasked questions:\n"

test "a question keeps its number when an earlier one is asked" {
  with_server(() => {
    expect start_quiz(with_a_typo).heard.contains("Q1, set by ann: one?")
    expect say("ann", "mine") == "{unasked}  2. typo? | *y | n\n  3. three? | *y | n\n"
    expect say("ann", "drop 1") == not_in_hand
    expect say("ann", "drop 2") == "Dropped. {unasked}  2. three? | *y | n\n"
    _ = say("ann", "ask four? | *y | n")
    expect say("ann", "mine") == "{unasked}  2. three? | *y | n\n  3. four? | *y | n\n"
  })
}

test "a dealt question keeps its number when an earlier one is asked" {
  with_server("--lap 2", () => {
    expect start_quiz(with_a_typo).heard.contains("Q1, set by ann: one?")
    dealt = "{unasked}  2. typo? | *y | n (in this lap)\n"
    expect say("ann", "mine") == "{dealt}  3. three? | *y | n\n"
    expect say("ann", "drop 1") == not_in_hand
    expect say("ann", "drop 2").starts_with("Sorry, that question has been dealt into this lap")
    expect say("ann", "drop 3") == "Dropped. {dealt}"
  })
}
