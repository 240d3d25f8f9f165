// Reads the lines that players type.
import unicode
import ./limits
import ./question { Choice, Question }
import ./refusal { Refusal }
import ./vote { Ballot }

// A line's first word in lower case, and what follows it.
data Line { word: Text, rest: Text }

fn split_line(bytes: [u8]) -> Line {
  text = (bytes.utf8() else fail Refusal.not_plain_text).replace("\t", " ")

  // What one player types reaches the others' terminals, which a control character could rewrite.
  if text.char_list().any(character => character.is_unsafe_to_print()) {
    fail Refusal.not_plain_text
  }

  (word, rest) = unicode.trim(text).cut(' ')
  Line { word: word.lower_ascii(), rest: unicode.trim(rest else "") }
}

// What a caller can say before they have a seat.
pub type Greeting = join(name: Text) | rejoin(key: Text)

pub fn parse_greeting(bytes: [u8]) -> Greeting {
  line = split_line(bytes)
  match line.word {
    "join" => :join(line.rest)
    "rejoin" => :rejoin(line.rest)
    else => fail Refusal.unknown_command
  }
}

pub type Command =
  | ask(Question)
  | mine
  | drop(number: Int)
  | ready
  | answer(Choice)
  | dispute(number: Int, reason: Text)
  | cast(Ballot)
  | look
  | who
  | show(number: Int)
  | scores
  | alike
  | tree
  | help
  | quit

// Reads all that a player sent before a line feed. Returns none if the line is blank.
pub fn parse_line(bytes: [u8]) -> Command? {
  line = bytes.strip_suffix("\r") else bytes
  if line.size > limits.max_line_size { fail Refusal.line_too_long }
  if line.trim().is_empty() { return none }
  parse_command(line)
}

fn parse_command(bytes: [u8]) -> Command {
  line = split_line(bytes)
  match (line.word[..], line.rest[..]) {
    ("ask", written) => :ask(question.parse(written))
    ("mine", "") => :mine
    ("drop", number) => :drop(number.to_int() else fail Refusal.not_in_hand)
    ("ready", "") => :ready
    ("dispute", rest) => parse_dispute(rest)
    ("strike", "") => :cast(:strike)
    ("keep", "") => :cast(:keep)
    ("look", "") => :look
    ("who", "") => :who
    ("show", number) => :show(question_number(number))
    ("scores", "") => :scores
    ("alike", "") => :alike
    ("tree", "") => :tree
    ("help", _) => :help
    ("quit", "") => :quit
    (word, "") => :answer(question.choice_of(word) else fail Refusal.unknown_command)
    else => fail Refusal.unknown_command
  }
}

fn parse_dispute(text: Str) -> Command {
  (number, reason) = text.cut(' ')
  :dispute(question_number(number), unicode.trim(reason else fail Refusal.no_reason))
}

// Reads "3" or "Q3".
fn question_number(word: Str) -> Int {
  word.lower_ascii().trim_prefix("q").to_int() else fail Refusal.not_standing
}
