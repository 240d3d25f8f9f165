// Invisible characters in a question. One that changes nothing on the screen is dropped, or two
// choices could look the same. One that may shape a visible character is kept.
import unicode

// Makes every space a plain one, and drops the invisible characters that have nothing to shape.
pub fn as_shown(line: Str) -> Text {
  typed = line.char_list()
  bases = bases_of(line, typed)
  var shown = ""
  for at, character in typed {
    if unicode.is_default_ignorable(character) and not may_shape(typed, bases, at) { continue }
    shown.push_char(if character.is_space() { ' ' } else { character })
  }

  shown
}

// For each character of the line, its *base*: the first character of the grapheme that it's in.
fn bases_of(line: Str, typed: [Char]) -> List<Char> {
  var bases = List<Char>()
  for grapheme in unicode.graphemes(line) {
    bases.grow_by(grapheme.char_count(), typed[bases.size])
  }

  bases
}

// Whether the invisible character at this position may change how the line looks.
fn may_shape(typed: [Char], bases: [Char], at: Size) -> Bool {
  // The character just before may be only a mark on a letter, such as a Mongolian variation
  // selector. It's the letter that matters, so this takes its base.
  before = bases.get(at - 1) else ' '
  (unseen, next) = (typed[at], typed.get(at + 1) else ' ')

  has_several_shapes(bases[at]) or match unseen {
    '\u{200d}' => is_letter_of(next, :arabic)  // a joiner, which gives the letter its joined form
    '\u{180e}' => is_letter_of(before, :mongolian) and is_letter_of(next, :mongolian)
    else => is_keycap(before, unseen, next)
  }
}

// Emoji, flags and scripts such as Persian choose a shape by the invisible characters that follow.
fn has_several_shapes(base: Char) -> Bool {
  base.utf8_size() > 1
    and not base.is_space()
    and not unicode.is_default_ignorable(base)
    and unicode.script(base) is not :latin | :greek | :cyrillic
}

fn is_letter_of(character: Char, script: unicode.Script) -> Bool {
  unicode.is_letter(character) and unicode.script(character) == script
}

// A keycap is an emoji of three characters, of which the first is ASCII and the second invisible.
fn is_keycap(key: Char, selector: Char, frame: Char) -> Bool {
  key is '0'..='9' | '#' | '*' and selector == '\u{fe0f}' and frame == '\u{20e3}'
}

pub fn starts_with_keycap(text: Str) -> Bool {
  var rest = text.chars
  (some(key), some(selector), some(frame)) =
    (rest.next(), rest.next(), rest.next()) else return false
  is_keycap(key, selector, frame)
}
