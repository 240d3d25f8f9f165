// These go through `parse`, since what matters is the question that the room is shown.
import ./question { parse }

test "a character that can't be seen gets nothing past the checks" {
  expect parse(each("Why? | *a | a\u{200b}", "Why? | *a b | a\u{a0}b")) fails :repeated_choice
  expect parse("Why? | *a | \u{200b}") fails :blank_part
  expect parse("Why? | *\u{200b}*a | b") fails :second_star
}

fn characters_with(property: Str) -> List<Char> {
  bounds = unicode.property_ranges(property) else panic("Unicode has no such property")
  var characters = List<Char>()
  for range in bounds.chunks(2) {
    for code in range[0]..=range[1] {
      characters.push(Char.of(u32(code)) else panic("that isn't a character"))
    }
  }

  characters
}

fn outcome_of(line: Str) -> Text { "{parse(line) catch refusal { return refusal.name }}" }

test "lines that look the same are read the same" {
  line = each("Why? | *a b | c", "Why? | *é b | é b", "Why? | * *a | b", " | *a | b", "Why?|*a|")
  expected = outcome_of(line)
  for space in characters_with("White_Space") {
    expect outcome_of(line.replace(" ", "{space}")) == expected
  }

  for unseen in characters_with("Default_Ignorable_Code_Point") {
    padded = line.char_list().map(character => "{character}{unseen}").join("")
    expect outcome_of("{unseen}{padded}") == expected
  }
}

test "choices that differ only by a character that reshapes them are kept as written" {
  scotland = "🏴\u{e0067}\u{e0062}\u{e0073}\u{e0063}\u{e0074}\u{e007f}"
  wales = "🏴\u{e0067}\u{e0062}\u{e0077}\u{e006c}\u{e0073}\u{e007f}"
  (one, other) = each((scotland, wales), ("👩\u{200d}🚀", "👩🚀"), ("क्\u{200c}ष", "क्ष"))
  expect parse("Which? | *{one} | {other}").choices == [one, other]
}

fn letters_of(script: unicode.Script) -> List<Char> {
  characters_with("Alphabetic")
    .filter(character => unicode.script(character) == script and unicode.is_letter(character))
}

// Puts the words in the question, and at the start, middle and end of a right and a wrong choice.
fn expect_shown_as(words: Str, shown: Str) {
  written = parse("{words}? | *{words} | x {words} y | z{words}")
  expect written.text == "{shown}?" and written.right_choice == 0
  expect written.choices == ["{shown}", "x {shown} y", "z{shown}"]
  expect parse("Which? |{words}| * x {words} y").choices == ["{shown}", "x {shown} y"]
}

test "before an Arabic letter, a joiner is kept, and no other invisible character is" {
  for arabic in letters_of(:arabic) { expect_shown_as("\u{200d}{arabic}", "\u{200d}{arabic}") }
  for unseen in characters_with("Default_Ignorable_Code_Point") {
    if unseen != '\u{200d}' { expect_shown_as("{unseen}\u{647}", "\u{647}") }
  }

  expect_shown_as("\u{200d}\u{200d}\u{647}", "\u{200d}\u{647}")
  for other in ["a", "1", "\u{5d0}", "\u{661}", "\u{1820}"] {
    expect_shown_as("\u{200d}{other}", other)
  }
}

test "a vowel separator is kept between Mongolian letters, and nowhere else" {
  for mongolian in letters_of(:mongolian) {
    // A letter may carry a variation selector.
    for before in ["{mongolian}", "{mongolian}\u{180b}"] {
      word = "{before}\u{180e}{mongolian}"
      expect_shown_as(word, word)
    }
  }

  for other in ["", "a", "\u{647}", "\u{1811}"] {
    expect_shown_as("\u{1820}\u{180e}{other}", "\u{1820}{other}")
    expect_shown_as("{other}\u{180e}\u{1820}", "{other}\u{1820}")
  }
}

test "every keycap keeps its emoji selector, and nothing else in ASCII does" {
  for code in 0x21..0x7f {
    key = Char(u8(code))
    if key == '|' { continue }
    selector = if "0123456789#*".has(u8(code)) { "\u{fe0f}" } else { "" }
    expect_shown_as("k{key}\u{fe0f}\u{20e3}", "k{key}{selector}\u{20e3}")
    expect_shown_as("k{key}\u{fe0f}k", "k{key}k")
    if key != '*' {
      expect_shown_as("{key}\u{fe0f}\u{20e3}", "{key}{selector}\u{20e3}")
    }
  }
}
