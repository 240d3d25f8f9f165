expect parse("Capital of Australia? |Sydney| * Canberra | Perth") == Question {
  text: "Capital of Australia?",
  choices: ["Sydney", "Canberra", "Perth"],
  right_choice: 1,
}

// Case can be the point of a question.
expect parse("Cobalt? | CO | *Co").choices == ["CO", "Co"]
expect parse("Six? | 2*2 | *2*3").choices == ["2*2", "2*3"]
expect parse("Last? | 1 | 2 | 3 | 4 | 5 | *6").right_choice == 5

test "a question has two to six choices" {
  expect parse(each("", "Why?", "Why? | *a", "Why? | *1|2|3|4|5|6|7")) fails :bad_choice_count
}

test "no part of a question is blank" {
  expect parse(each(" | *a | b", "Why? | * | b", "Why? | *a | b |")) fails :blank_part
}

test "exactly one choice is right" {
  expect parse(each("Why? | a | b", "Why? | *a | *b")) fails :not_one_star
}

test "a second star, which only the right choice could keep, is refused" {
  expect parse(each("Why? | **a** | b", "Why? | a | * *b", "Why? | a | **")) fails :second_star
}

test "a right choice with a star on each side is refused" {
  expect parse("Capital of Australia? | Sydney | *Canberra* | Perth") fails :closing_star
}

test "a star after a choice says nothing about whether it's right" {
  expect parse(each("Search? | *A* | BFS", "Search? | A* | *BFS")) fails :closing_star
  expect parse(each("Type? | *int* | char* | int", "Type? | int* | char* | *int")).choices
    == ["int*", "char*", "int"]
}

table Marking | characters: Str {
  nothing     | ""
  star        | "*"
  space       | " "
  unseen      | "\u{200b}"
}

fn typed(markings: [Marking]) -> Text { markings.map(marking => marking.characters).join("") }

test "however its author marks the right choice, the room is shown no mark" (
  before: [Marking; 2],
  after: [Marking; 3],
  right_choice: Choice,
) {
  cities: List<Text> = ["Sydney", "Canberra", "Perth", "Hobart", "Darwin", "Adelaide"]
  var marked = copy cities
  marked[right_choice] = "*{typed(before)}{cities[right_choice]}{typed(after)}"
  written = parse("Which? | {marked.join(" | ")}") catch _ {
    expect before.has(:star) or after.has(:star)
    return
  }

  expect written == Question { text: "Which?", choices: cities, right_choice }
}

test "no choice is given twice" {
  expect parse(each("Why? | *a | a", "Why? | *é | e\u{301}")) fails :repeated_choice
}

test "a character that can't be seen gets nothing past the checks" {
  expect parse(each("Why? | *a | a\u{200b}", "Why? | *a b | a\u{a0}b")) fails :repeated_choice
  expect parse("Why? | *a | \u{200b}") fails :blank_part
  expect parse("Why? | *\u{200b}*a | b") fails :second_star
}

fn characters_with(property: Str) -> List<Char> {
  bounds = unicode.property_ranges(property) else panic("Unicode has no such property")
  var characters = List<Char>()
  for range in bounds.chunks(2) {
    for code in range[0]..=range[1] {
      characters.push(Char.of(u32(code)) else panic("that isn't a character"))
    }
  }

  characters
}

fn outcome_of(line: Str) -> Text { "{parse(line) catch refusal { return refusal.name }}" }

test "lines that look the same are read the same" {
  line = each("Why? | *a b | c", "Why? | *é b | é b", "Why? | * *a | b", " | *a | b", "Why?|*a|")
  expected = outcome_of(line)
  for space in characters_with("White_Space") {
    expect outcome_of(line.replace(" ", "{space}")) == expected
  }

  for unseen in characters_with("Default_Ignorable_Code_Point") {
    padded = line.char_list().map(character => "{character}{unseen}").join("")
    expect outcome_of("{unseen}{padded}") == expected
  }
}

test "choices that differ only by a character that reshapes them are kept as written" {
  scotland = "🏴\u{e0067}\u{e0062}\u{e0073}\u{e0063}\u{e0074}\u{e007f}"
  wales = "🏴\u{e0067}\u{e0062}\u{e0077}\u{e006c}\u{e0073}\u{e007f}"
  (one, other) = each((scotland, wales), ("👩\u{200d}🚀", "👩🚀"), ("क्\u{200c}ष", "क्ष"))
  expect parse("Which? | *{one} | {other}").choices == [one, other]
}

fn letters_of(script: unicode.Script) -> List<Char> {
  characters_with("Alphabetic")
    .filter(character => unicode.script(character) == script and unicode.is_letter(character))
}

// Puts the words in the question, and at the start, middle and end of a right and a wrong choice.
fn expect_shown_as(words: Str, shown: Str) {
  written = parse("{words}? | *{words} | x {words} y | z{words}")
  expect written.text == "{shown}?" and written.right_choice == 0
  expect written.choices == ["{shown}", "x {shown} y", "z{shown}"]
  expect parse("Which? |{words}| * x {words} y").choices == ["{shown}", "x {shown} y"]
}

test "before an Arabic letter, a joiner is kept, and no other invisible character is" {
  for arabic in letters_of(:arabic) { expect_shown_as("\u{200d}{arabic}", "\u{200d}{arabic}") }
  for unseen in characters_with("Default_Ignorable_Code_Point") {
    if unseen != '\u{200d}' { expect_shown_as("{unseen}\u{647}", "\u{647}") }
  }

  expect_shown_as("\u{200d}\u{200d}\u{647}", "\u{200d}\u{647}")
  for other in ["a", "1", "\u{5d0}", "\u{661}", "\u{1820}"] {
    expect_shown_as("\u{200d}{other}", other)
  }
}

test "a vowel separator is kept between Mongolian letters, and nowhere else" {
  for mongolian in letters_of(:mongolian) {
    // A letter may carry a variation selector.
    for before in ["{mongolian}", "{mongolian}\u{180b}"] {
      word = "{before}\u{180e}{mongolian}"
      expect_shown_as(word, word)
    }
  }

  for other in ["", "a", "\u{647}", "\u{1811}"] {
    expect_shown_as("\u{1820}\u{180e}{other}", "\u{1820}{other}")
    expect_shown_as("{other}\u{180e}\u{1820}", "{other}\u{1820}")
  }
}

test "every keycap keeps its emoji selector, and nothing else in ASCII does" {
  for code in 0x21..0x7f {
    key = Char(u8(code))
    if key == '|' { continue }
    selector = if "0123456789#*".has(u8(code)) { "\u{fe0f}" } else { "" }
    expect_shown_as("k{key}\u{fe0f}\u{20e3}", "k{key}{selector}\u{20e3}")
    expect_shown_as("k{key}\u{fe0f}k", "k{key}k")
    if key != '*' {
      expect_shown_as("{key}\u{fe0f}\u{20e3}", "{key}{selector}\u{20e3}")
    }
  }
}

test "the star of a keycap isn't taken for the mark, and can't begin a choice" {
  keycap = "*\u{fe0f}\u{20e3}"
  expect parse(each("Which? | {keycap} | b", "Which? | {keycap} | *b")) fails :keycap_star
  expect parse("Which? | *{keycap} | b") fails :second_star
}

test "a choice is found by its letter" (choice: Choice) {
  expect choice_of(letter(choice)) == choice
}

test "only the letters a to f are choices" {
  expect choice_of(each("", "g", "ab", "1", "é")) is none
}

test "look-alike letters from different scripts make different choices" {
  expect parse("Which is Latin? | *A | \u{410} | \u{391}").choices == ["A", "\u{410}", "\u{391}"]
}
