expect parse("Capital of Australia? |Sydney| * Canberra | Perth") == Question {
  text: "Capital of Australia?",
  choices: ["Sydney", "Canberra", "Perth"],
  right_choice: 1,
}

// Case can be the point of a question.
expect parse("Cobalt? | CO | *Co").choices == ["CO", "Co"]
expect parse("Six? | 2*2 | *2*3").choices == ["2*2", "2*3"]
expect parse("Last? | 1 | 2 | 3 | 4 | 5 | *6").right_choice == 5

test "a question has two to six choices" {
  expect parse(each("", "Why?", "Why? | *a", "Why? | *1|2|3|4|5|6|7")) fails :bad_choice_count
}

test "no part of a question is blank" {
  expect parse(each(" | *a | b", "Why? | * | b", "Why? | *a | b |")) fails :blank_part
}

test "exactly one choice is right" {
  expect parse(each("Why? | a | b", "Why? | *a | *b")) fails :not_one_star
}

test "a second star, which only the right choice could keep, is refused" {
  expect parse(each("Why? | **a** | b", "Why? | a | * *b", "Why? | a | **")) fails :second_star
}

test "a right choice with a star on each side is refused" {
  expect parse("Capital of Australia? | Sydney | *Canberra* | Perth") fails :closing_star
}

test "a star after a choice says nothing about whether it's right" {
  expect parse(each("Search? | *A* | BFS", "Search? | A* | *BFS")) fails :closing_star
  expect parse(each("Type? | *int* | char* | int", "Type? | int* | char* | *int")).choices
    == ["int*", "char*", "int"]
}

table Marking | characters: Str {
  nothing     | ""
  star        | "*"
  space       | " "
  unseen      | "\u{200b}"
}

fn typed(markings: [Marking]) -> Text { markings.map(marking => marking.characters).join("") }

test "however its author marks the right choice, the room is shown no mark" (
  before: [Marking; 2],
  after: [Marking; 3],
  right_choice: Choice,
) {
  cities: List<Text> = ["Sydney", "Canberra", "Perth", "Hobart", "Darwin", "Adelaide"]
  var marked = copy cities
  marked[right_choice] = "*{typed(before)}{cities[right_choice]}{typed(after)}"
  written = parse("Which? | {marked.join(" | ")}") catch _ {
    expect before.has(:star) or after.has(:star)
    return
  }

  expect written == Question { text: "Which?", choices: cities, right_choice }
}

test "no choice is given twice" {
  expect parse(each("Why? | *a | a", "Why? | *é | e\u{301}")) fails :repeated_choice
}

test "a character that can't be seen gets nothing past the checks" {
  expect parse(each("Why? | *a | a\u{200b}", "Why? | *a b | a\u{a0}b")) fails :repeated_choice
  expect parse("Why? | *a | \u{200b}") fails :blank_part
  expect parse("Why? | *\u{200b}*a | b") fails :second_star
}

fn characters_with(property: Str) -> List<Char> {
  bounds = unicode.property_ranges(property) else panic("Unicode has no such property")
  var characters = List<Char>()
  for range in bounds.chunks(2) {
    for code in range[0]..=range[1] {
      characters.push(Char.of(u32(code)) else panic("that isn't a character"))
    }
  }

  characters
}

fn outcome_of(line: Str) -> Text { "{parse(line) catch refusal { return refusal.name }}" }

test "lines that look the same are read the same" {
  line = each("Why? | *a b | c", "Why? | *é b | é b", "Why? | * *a | b", " | *a | b", "Why?|*a|")
  expected = outcome_of(line)
  for space in characters_with("White_Space") {
    expect outcome_of(line.replace(" ", "{space}")) == expected
  }

  for unseen in characters_with("Default_Ignorable_Code_Point") {
    padded = line.char_list().map(character => "{character}{unseen}").join("")
    expect outcome_of("{unseen}{padded}") == expected
  }
}

test "choices that differ only by a character that reshapes them are kept as written" {
  scotland = "🏴\u{e0067}\u{e0062}\u{e0073}\u{e0063}\u{e0074}\u{e007f}"
  wales = "🏴\u{e0067}\u{e0062}\u{e0077}\u{e006c}\u{e0073}\u{e007f}"
  (one, other) = each((scotland, wales), ("👩\u{200d}🚀", "👩🚀"), ("क्\u{200c}ष", "क्ष"))
  expect parse("Which? | *{one} | {other}").choices == [one, other]
}

test "a choice is found by its letter" (choice: Choice) {
  expect choice_of(letter(choice)) == choice
}

test "no other word is a choice" { expect choice_of(each("", "g", "ab", "1", "é")) is none }

test "look-alike letters from different scripts make different choices" {
  expect parse("Which is Latin? | *A | \u{410} | \u{391}").choices == ["A", "\u{410}", "\u{391}"]
}
