expect parse("Capital of Australia? |Sydney| * Canberra | Perth") == Question {
  text: "Capital of Australia?",
  choices: ["Sydney", "Canberra", "Perth"],
  right_choice: 1,
}

// Case can be the point of a question.
expect parse("Cobalt? | CO | *Co").choices == ["CO", "Co"]
expect parse("Six? | 2*2 | *2*3").choices == ["2*2", "2*3"]
expect parse("Last? | 1 | 2 | 3 | 4 | 5 | *6").right_choice == 5

test "a question has two to six choices" {
  expect parse(each("", "Why?", "Why? | *a", "Why? | *1|2|3|4|5|6|7")) fails :bad_choice_count
}

test "no part of a question is blank" {
  expect parse(each(" | *a | b", "Why? | * | b", "Why? | *a | b |")) fails :blank_part
}

test "exactly one choice is right" {
  expect parse(each("Why? | a | b", "Why? | *a | *b")) fails :not_one_star
}

test "a second star, which only the right choice could keep, is refused" {
  expect parse(each("Why? | **a** | b", "Why? | a | * *b", "Why? | a | **")) fails :second_star
}

test "a right choice with a star on each side is refused" {
  expect parse("Capital of Australia? | Sydney | *Canberra* | Perth") fails :closing_star
}

test "a star after a choice says nothing about whether it's right" {
  expect parse(each("Search? | *A* | BFS", "Search? | A* | *BFS")) fails :closing_star
  expect parse(each("Type? | *int* | char* | int", "Type? | int* | char* | *int")).choices
    == ["int*", "char*", "int"]
}

table Marking | characters: Str {
  nothing     | ""
  star        | "*"
  space       | " "
  unseen      | "\u{200b}"
}

fn typed(markings: [Marking]) -> Text { markings.map(marking => marking.characters).join("") }

test "however its author marks the right choice, the room is shown no mark" (
  before: [Marking; 2],
  after: [Marking; 3],
  right_choice: Choice,
) {
  cities: List<Text> = ["Sydney", "Canberra", "Perth", "Hobart", "Darwin", "Adelaide"]
  var marked = copy cities
  marked[right_choice] = "*{typed(before)}{cities[right_choice]}{typed(after)}"
  written = parse("Which? | {marked.join(" | ")}") catch _ {
    expect before.has(:star) or after.has(:star)
    return
  }

  expect written == Question { text: "Which?", choices: cities, right_choice }
}

test "no choice is given twice" {
  expect parse(each("Why? | *a | a", "Why? | *é | e\u{301}")) fails :repeated_choice
}

test "the star of a keycap isn't taken for the mark, and can't begin a choice" {
  keycap = "*\u{fe0f}\u{20e3}"
  expect parse(each("Which? | {keycap} | b", "Which? | {keycap} | *b")) fails :keycap_star
  expect parse("Which? | *{keycap} | b") fails :second_star
}

test "a choice is found by its letter" (choice: Choice) {
  expect choice_of(letter(choice)) == choice
}

test "only the letters a to f are choices" {
  expect choice_of(each("", "g", "ab", "1", "é")) is none
}

test "look-alike letters from different scripts make different choices" {
  expect parse("Which is Latin? | *A | \u{410} | \u{391}").choices == ["A", "\u{410}", "\u{391}"]
}
