// A multiple-choice question, and the one line that it's written in.
import unicode
import ./invisible
import ./limits
import ./refusal { Refusal }

const letters = "abcdef"

// A choice's position, which players know by its letter.
pub type Choice = Int where 0 <= it < limits.max_choices

pub data Question { text: Text, choices: List<Text>, right_choice: Choice }
  where 2 <= choices.size <= limits.max_choices and right_choice < choices.size

pub fn letter(choice: Choice) -> Str { letters[choice..choice + 1] }

pub fn choice_of(word: Str) -> Choice? {
  if word.size != 1 { return none }
  Choice.of(try letters.find(word[0]))
}

// Reads a line such as "Capital of Australia? | Sydney | *Canberra | Perth". A line with several
// faults is refused for the first that's found, so players can see the order of these checks.
pub fn parse(line: Str) -> Question {
  // Only the right choice could be shown with a star in front, so none is.
  claim if succeeds {
    every choice in result.choices { not choice.starts_with("*") }
  }

  shown = invisible.as_shown(line)
  parts = shown.split('|').map(part => unicode.trim(part))
  if not 2 <= parts.size - 1 <= limits.max_choices { fail Refusal.bad_choice_count }

  var choices = List<Text>()
  for part in parts[1..] {
    choice = without_star(part)
    if choice.is_empty() { fail Refusal.blank_part }

    // With two choices that look the same, an author could divide the room by luck.
    if choices.any(other => unicode.nfc(other) == unicode.nfc(choice)) {
      fail Refusal.repeated_choice
    }

    choices.push(choice)
  }

  if parts[0].is_empty() { fail Refusal.blank_part }
  right_choice = starred_choice(parts[1..], choices)
  Question { text: parts[0], choices, right_choice }
}

// ## Stars
// A star marks the right choice, and must leave no trace in what the room is shown.

// The words of one choice, as the room is shown them.
fn without_star(part: Str) -> Str {
  words = part.strip_prefix("*") else return part

  // Taking a keycap's star for the mark would change the choice.
  if invisible.starts_with_keycap(part) { fail Refusal.keycap_star }
  choice = unicode.trim(words)
  if choice.starts_with("*") { fail Refusal.second_star }
  choice
}

// `typed` has the choices with their stars, and `shown` has them without.
fn starred_choice(typed: [Str], shown: [Text]) -> Choice {
  starred = List.filled_by(typed.size, at => Choice(at)).filter(at => typed[at].starts_with("*"))
  [right_choice] = starred else fail Refusal.not_one_star

  // This goes for a wrong choice too, or the room would know that such a choice is wrong.
  if shown.count(choice => choice.ends_with("*")) == 1 { fail Refusal.closing_star }
  right_choice
}
