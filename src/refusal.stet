// Why a line was refused, and what its sender is told.
import ./limits

pub table Refusal  | message: Text {
  line_too_long    | "a line can have at most {limits.max_line_size} bytes."
  not_plain_text   | "that line isn't plain text. Did you press an arrow key?"
  bad_name         | "a name is one word of up to {limits.max_name_length} letters, digits, - or _."
  name_taken       | "that name is taken. If it's yours, type: rejoin KEY"
  room_full        | "the quiz already has {limits.max_players} players."
  bad_choice_count | "a question needs 2 to {limits.max_choices} choices, each after a |."
  blank_part       | "neither the question nor a choice can be blank."
  not_one_star     | "put a * before the right choice, and before no other."
  second_star      | "a second * before the right choice would be shown, and give it away."
  keycap_star      | "a choice can't begin with the * keycap. Put a word before it."
  closing_star     | "a * after just one choice would be shown, and seem to mark the right one."
  repeated_choice  | "two of those choices are the same."
  own_question     | "it's your own question, so you sit this one out."
  already_answered | "you've answered, and your first answer stands."
  no_such_choice   | "that isn't one of the choices."
  wrong_key        | "nobody has that key."
  unknown_command  | "I didn't follow that. Type help for the commands."
  allowance_used   | "you've brought all the questions that you may. To swap one, see: mine"
  not_in_hand      | "you have no unasked question with that number. See: mine"
  already_dealt    | "that question has been dealt into this lap, so it can't be dropped."
  no_open_question | "no question is open."
  not_waiting      | "there's nothing to be ready for just now."
  already_ready    | "you've already said that you're ready."
  quiz_over        | "the quiz is over."
  not_standing     | "give the number of a question that has closed and hasn't been struck."
  already_voted    | "you've voted, and your first vote stands."
  no_open_vote     | "no vote is open."
  no_reason        | "say why, as in: dispute 3 Perth is right too"
  already_disputed | "that question has been disputed already, and gets only one vote."
}

pub fn Refusal.apology(self) -> Text { "Sorry, {@message}" }
