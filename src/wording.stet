// What players are told as the quiz goes along.
import ./question { letter, Question }
import ./quiz { Event, Pause, Quiz }
import ./recap { Entry, Recap }
import ./reports { indented_table, Laps, names }
import ./roster { PlayerId, Roster, Stage }
import ./round { Round }
import ./vote { Dispute, Tally }

const sample_question = "ask Capital of Australia? | Sydney | *Canberra | Perth"

pub const help: Text = """
  Commands:
    {sample_question}
                      bring a question, with a * on the right choice
    mine              list your unasked questions
    drop N            take one of them back
    ready             tell the room that you're ready to go on
    a, b, c ...       answer the open question
    dispute N REASON  call a vote on striking question N
    strike, keep      cast your vote
    look              what's happening now
    who               who's here, and who we're waiting for
    show N            question N's answer, and what it earns
    scores            the standings for answering and for setting
    alike             who still looks alike
    tree              the tree of shared knowledge
    quit              leave, keeping your place
  """

pub fn welcome(game: Quiz, name: Str, key: Str) -> Text {
  allowance = game.deck.allowance.with_noun("question", "questions")
  """
    Welcome, {name}. If you lose your connection, come back with this secret line:
      rejoin {key}
    Bring up to {allowance}, with a * on the right choice:
      {sample_question}
    You earn a point for each pair of players that you're the first to tell apart,
    one right and the other wrong. Type help for the commands.{sharing(game)}
    """
}

fn sharing(game: Quiz) -> Text {
  lap_size = game.deck.lap_size else return ""
  """

    We play in laps, of up to {lap_size.with_noun("question", "questions")} from each author.
    A lap's questions count as asked at the same moment, so all of them that tell
    a new pair apart share its point equally.
    """
}

// Returns none if there's nothing to list.
pub fn catch_up(roster: Roster, missed: Recap) -> Text? {
  if missed.entries.is_empty() { return none }
  var lines: List<Text> = ["To catch you up:"]
  if missed.left_out > 0 {
    lines.push("Earlier ones not listed: {missed.left_out}. Type show N for any.")
  }

  for entry in missed.entries { lines.push(catch_up_line(roster, entry)) }
  lines.join("\n")
}

fn catch_up_line(roster: Roster, entry: Entry) -> Text {
  said = if entry.own_answer is some(choice) { " (you said {letter(choice)})" } else { "" }
  "  Q{entry.number}, set by {roster.name(entry.author)}: {entry.text} "
    + "Answer: {letter(entry.right_choice)}) {entry.right_words}{said}"
}

pub fn who(game: Quiz) -> Text {
  unasked_counts = game.roster.everyone().map(player => game.deck.unasked(player).size)
  player_table(game.roster, unasked_counts, game.awaited())
}

fn player_table(roster: Roster, unasked_counts: [Int], awaited: [PlayerId]) -> Text {
  var rows = List<List<Text>>()
  for id, player in roster.players {
    rows.push([
      player.name,
      if player.presence is :here { "here" } else { "away" },
      "{unasked_counts[id]} to ask",
      if awaited.has(id) { "(waiting for them)" } else { "" },
    ])
  }

  "Players:\n{indented_table(rows)}"
}

pub fn hand(game: Quiz, author: PlayerId) -> Text {
  first_number = game.deck.first_number(author)
  question_list(game.deck.unasked(author), first_number, game.deck.dealt_count(author))
}

fn question_list(unasked: [Frozen<Question>], first_number: Int, dealt_count: Size) -> Text {
  var lines = List<Text>()
  for at, written in unasked {
    var choices = copy written.choices
    choices[written.right_choice].insert(0, "*")
    mark = if at < dealt_count { " (in this lap)" } else { "" }
    lines.push("  {first_number + at}. {written.text} | {choices.join(" | ")}{mark}")
  }

  if lines.is_empty() { return "You have no unasked questions." }
  "Your unasked questions:\n{lines.join("\n")}"
}

pub fn event(game: Quiz, happened: Event, now: MonotonicTime) -> Text {
  match happened {
    :countdown_began | :question_opened | :vote_opened | :paused | :last_call_began | :finished =>
      situation(game, now)
    :countdown_stopped => "The countdown has stopped. {situation(game, now)}"
    :lap_dealt => "{deal(game)}\n\n{situation(game, now)}"
    :vote_closed(number, tally) => "{verdict(game, number, tally)}\n{situation(game, now)}"
    :question_closed => "{latest_result(game)}{end_of_lap(game)}\n{situation(game, now)}"
  }
}

fn deal(game: Quiz) -> Text {
  authors = game.roster.everyone().filter(player => game.has_turn_in_lap(player))
  size = game.left_in_lap().with_noun("question", "questions")
  "Lap {game.deck.lap}: {size}, from {names(game.roster, authors)}."
}

pub fn look(game: Quiz, now: MonotonicTime) -> Text {
  if game.left_in_lap() == 0 { return situation(game, now) }
  left = game.left_in_lap().with_noun("question", "questions")
  "It's lap {game.deck.lap}, with {left} not closed.\n{situation(game, now)}"
}

fn situation(game: Quiz, now: MonotonicTime) -> Text {
  match game.phase {
    :lobby => "We start once {Stage.start.fewest} or more are here, there's a question, and most "
      + "have typed: ready"
    :countdown =>
      "Most of the room is ready. We start in {time_left(game, now)}, or when all type: ready"
    :asking(open) => {
      call = call_to_act(game, open.author, "a letter", now)
      "{heading(game.roster, open)}\n{lettered(open.question.choices)}\n{call}"
    }
    :voting(open) => {
      call = call_to_act(game, open.dispute.disputed.author, "strike or keep", now)
      "{motion(game, open.dispute)}\n{call}"
    }
    :interval => "We go on in {time_left(game, now)}, or when all type: ready"
    :paused(why) => "The quiz is paused, because {reason_for(why)}\n{how_to_resume(game, now)}"
    :last_call => "Nothing is left to ask. Last call for: dispute N REASON\n"
      + "We finish in {time_left(game, now)}, or when all type: ready"
    :finished =>
      "The quiz is over.\n\n{reports.final_results(game.roster, game.history, laps(game))}"
  }
}

fn reason_for(pause: Pause) -> Text {
  match pause {
    :too_few => "too few players were connected."
    :no_answers(held) => "nobody answered Q{held.number}. It will be asked again."
    :no_ballots(held) => "nobody voted on Q{held.disputed.number}. That vote will open again."
  }
}

fn how_to_resume(game: Quiz, now: MonotonicTime) -> Text {
  quorum = game.roster.quorum_for(game.next_stage())
  terms = "We go on once most of the players are here (at least {quorum.fewest}), and most of "
    + "those have typed: ready"
  shortfall = quorum.shortfall else return terms

  missing = names(game.roster, shortfall.missing)
  when = if game.is_past_deadline(now) { "now" } else { "in {time_left(game, now)}" }
  proviso = shortfall.fewest_without_them.map(fewest => ", if at least {fewest} are here") else ""
  "{terms}\nMissing: {missing}. The rest can go on without them {when}{proviso}."
}

fn lettered(choices: [Text]) -> Text {
  var lines = List<Text>()
  for choice, text in choices { lines.push("    {letter(choice)}) {text}") }
  lines.join("\n")
}

fn call_to_act(game: Quiz, author: PlayerId, what: Str, now: MonotonicTime) -> Text {
  "Everyone but {game.roster.name(author)}: type {what} within {time_left(game, now)}."
}

fn time_left(game: Quiz, now: MonotonicTime) -> Text {
  deadline = game.deadline else panic("this phase has a deadline")

  // The deadline may have passed a moment before the timekeeper wakes.
  "{max((deadline - now).ms().ceil_div(1_000), 0)}s"
}

fn heading(roster: Roster, played: Round) -> Text {
  "Q{played.number}, set by {roster.name(played.author)}: {played.question.text}"
}

fn latest_result(game: Quiz) -> Text {
  "{result_at(game, game.history.rounds.size - 1)}\n{reports.pairs_left(game.roster, game.history)}"
}

fn end_of_lap(game: Quiz) -> Text {
  if laps(game) is :between { "\nLap {game.deck.lap} is over.\n{standings(game)}" } else { "" }
}

fn laps(game: Quiz) -> Laps {
  if game.deck.lap_size is none { return :off }
  if game.left_in_lap() == 0 { :between } else { :during(game.deck.lap) }
}

pub fn standings(game: Quiz) -> Text { reports.standings(game.roster, game.history, laps(game)) }

// `at` is a position in the history.
pub fn result_at(game: Quiz, at: Size) -> Text {
  closed = game.history.rounds[at].value
  "{answers(game.roster, closed)}\n{reports.payout(game.roster, game.history, at, laps(game))}"
}

fn answers(roster: Roster, closed: Round) -> Text {
  var lines: List<Text> = ["Answer to {heading(roster, closed)}"]
  for choice, text in closed.question.choices {
    star = if choice == closed.question.right_choice { "*" } else { " " }
    choosers = roster.everyone().filter(player => closed.answer_of(player) == choice)
    chosen_by = if choosers.is_empty() { "" } else { "  <- {names(roster, choosers)}" }
    lines.push("  {star} {letter(choice)}) {text}{chosen_by}")
  }

  lines.join("\n")
}

fn motion(game: Quiz, dispute: Dispute) -> Text {
  challenger = game.roster.name(dispute.raised_by)
  """
    Vote on Q{dispute.disputed.number}. {challenger} says: {dispute.reason.value}
    {answers(game.roster, dispute.disputed.value)}
    """
}

fn verdict(game: Quiz, number: Int, tally: Tally) -> Text {
  count = "{tally.strike} to strike, {tally.keep} to keep, {tally.silent} silent"
  if not tally.is_carried() { return "Q{number} stands ({count})." }
  """
    Q{number} is struck ({count}), as if it had never been asked.
    {standings(game)}
    """
}
