// Reads the lines that players type.
import unicode
import ./refusal { Refusal }

// A line's first word in lower case, and what follows it.
pub data Line { word: Text, rest: Text }

pub fn split_line(bytes: [u8]) -> Line {
  text = (bytes.utf8() else fail Refusal.not_plain_text).replace("\t", " ")

  // What one player types reaches the others' terminals, which a control character could rewrite.
  if text.char_list().any(character => character.is_unsafe_to_print()) {
    fail Refusal.not_plain_text
  }

  (word, rest) = unicode.trim(text).cut(' ')
  Line { word: word.lower_ascii(), rest: unicode.trim(rest else "") }
}
