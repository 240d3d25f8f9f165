// The standings, who looks alike, and the tree, as text. These take the history and not the quiz,
// so they can't give away anything about a question that's still open.
import unicode
import ./history { History }
import ./ranking { Placing }
import ./roster { PlayerId, Roster }
import ./round { Pair, Round }
import ./shares { Hundredths }
import ./tree { Tree }

const max_pairs_named = 8

// Whether the quiz has laps, and which one isn't over yet.
pub type Laps = off | between | during(lap: Int)

// Without laps nothing is shared, so every score is a whole number.
fn figure(points: Hundredths, laps: Laps) -> Text {
  if laps is :off { "{points / 100}" } else { "{points / 100}.{(points % 100).zero_pad(2)}" }
}

pub fn names(roster: Roster, players: [PlayerId]) -> Text {
  players.map(player => copy roster.name(player)).join(", ")
}

pub fn indented_table(rows: [List<Text>], alignments: [unicode.Align] = []) -> Text {
  unicode.format_table(rows, alignments).lines().map(line => "  {line.trim_end()}").join("\n")
}

// What the round at this position in the history earns.
pub fn payout(roster: Roster, past: History, at: Size, laps: Laps) -> Text {
  author = roster.name(past.rounds[at].author)
  history.Payout { pairs, points } = past.payout(at, roster.players.size)
  if pairs.is_empty() {
    return "{author} earns nothing: no pair was told apart for the first time."
  }

  var named = pairs.first_items(max_pairs_named)
    .map(pair => "{roster.name(pair.first)}/{roster.name(pair.second)}")
  if pairs.size > named.size { named.push("and {pairs.size - named.size} more") }
  unit = if laps is :off and points == 100 { "point" } else { "points" }
  so_far = if laps == :during(past.rounds[at].lap) { " so far" } else { "" }
  "{author} earns {figure(points, laps)} {unit}{so_far} for telling apart {named.join(", ")}."
}

// ## Standings

pub fn standings(roster: Roster, past: History, laps: Laps) -> Text {
  player_count = roster.players.size
  answering = placing_table(roster, ranking.for_answering(past, player_count), row => [
    "{row.score}",
    "of {past.chances(row.player)}",
  ])
  setting =
    placing_table(roster, ranking.for_setting(past, player_count), row => [figure(row.score, laps)])
  warning = if laps is :during(_) { "\nThis lap's shares may still fall." } else { "" }
  "Answering:\n{answering}\nSetting:\n{setting}{warning}"
}

fn placing_table(
  roster: Roster,
  placings: [Placing],
  score_cells: fn(Placing) -> List<Text>,
) -> Text {
  var rows = List<List<Text>>()
  for row in placings {
    label: List<Text> = ["{row.place}.", roster.name(row.player)]
    rows.push(label + score_cells(row))
  }

  indented_table(rows, [:right, :left, :right])
}

fn prize(roster: Roster, past: History) -> Text {
  winners = ranking.prize_winners(past, roster.players.size)
  match winners.size {
    0 => "Nobody divided the room, so the Setter's Prize goes unclaimed."
    1 => "The Setter's Prize goes to {names(roster, winners)}!"
    else => "The Setter's Prize is shared by {names(roster, winners)}!"
  }
}

pub fn final_results(roster: Roster, past: History, laps: Laps) -> Text {
  "{knowledge_tree(roster, past)}\n\n{standings(roster, past, laps)}\n\n{prize(roster, past)}"
}

// ## Who looks alike

pub fn pairs_left(roster: Roster, past: History) -> Text {
  count = past.alike_pairs(roster.players.size).size
  if count == 0 { return "Every pair has been told apart." }
  "{count.with_noun("pair still looks", "pairs still look")} alike."
}

// There's a line for each player and not for each group, because an author can look like two
// players who differ from each other.
pub fn look_alikes(roster: Roster, past: History) -> Text {
  var lines: List<Text> = [pairs_left(roster, past)]
  for first in roster.everyone() {
    alike = roster.everyone()
      .filter(second => second != first and past.look_alike(Pair { first, second }))
    if not alike.is_empty() {
      lines.push("  {roster.name(first)} looks like {names(roster, alike)}")
    }
  }

  lines.join("\n")
}

// ## The tree

pub fn knowledge_tree(roster: Roster, past: History) -> Text {
  grown = tree.of(past, roster.players.size)
  if grown is :leaf(_) {
    return "No question has divided the room, so the tree has no branches."
  }

  var lines: List<Text> = ["Tree of shared knowledge:"]
  draw(edit lines, roster, grown, "  ")
  lines.push("  A (name) sat that question out, and follows the player most like them.")
  lines.join("\n")
}

fn draw(edit lines: List<Text>, roster: Roster, branch: Tree, margin: Str) {
  :fork(divider, right, wrong) = branch else return
  lines.push("{margin}Q{divider.number}: {divider.question.text}")
  lines.push("{margin}|-- right: {branch_names(roster, divider.value, right)}")
  draw(edit lines, roster, right, "{margin}|   ")
  lines.push("{margin}`-- wrong: {branch_names(roster, divider.value, wrong)}")
  draw(edit lines, roster, wrong, "{margin}    ")
}

fn branch_names(roster: Roster, divider: Round, branch: Tree) -> Text {
  var labels = List<Text>()
  for member in branch.members().sorted() {
    name = roster.name(member)
    labels.push(if divider.has_answered(member) { name } else { "({name})" })
  }

  labels.join(", ")
}
