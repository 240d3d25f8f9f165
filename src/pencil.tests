// The reports as someone with a pencil would write them, from SPEC.md and NOTES.md. This shares no
// code with the server, so that one slip can't change both.

// `picks` has the choice of each player who answered.
pub data Asked {
  number: Int,
  author: Int,
  text: Text,
  right_choice: Int,
  picks: Map<Int, Int> = Map(),
}

// Players are numbered in the order that they joined. A struck question is rubbed out.
pub data Sheet { names: List<Text> = [], questions: List<Asked> = [] }

// Returns none if they didn't answer.
fn Asked.knew(self, player: Int) -> Bool? { @picks.get(player).map(pick => pick == @right_choice) }

fn Asked.splits(self, one: Int, other: Int) -> Bool {
  @knew(one) is some(first) and @knew(other) is some(second) and first != second
}

fn Sheet.players(self) -> List<Int> { List.filled_by(@names.size, player => Int(player)) }

fn Sheet.named(self, players: [Int]) -> Text { players.map(player => @names[player]).join(", ") }

fn Sheet.are_alike(self, one: Int, other: Int) -> Bool {
  not @questions.any(asked => asked.splits(one, other))
}

// The pairs that the question at this position crosses off, each written as "ann/bo".
fn Sheet.crossed_off_by(self, at: Int) -> List<Text> {
  var pairs = List<Text>()
  for other in @players() {
    for one in 0..other {
      if @questions.find_where(asked => asked.splits(one, other)) == at {
        pairs.push("{@names[one]}/{@names[other]}")
      }
    }
  }

  pairs
}

// ## Scores

pub fn Sheet.payout(self, at: Int) -> Text {
  author = @names[@questions[at].author]
  match @crossed_off_by(at) {
    [] => "{author} earns nothing: no pair was told apart for the first time."
    [pair] => "{author} earns 1 point for telling apart {pair}."
    pairs => "{author} earns {pairs.size} points for telling apart {pairs.join(", ")}."
  }
}

fn Sheet.setting_points(self) -> List<Int> {
  var points = List.filled(@names.size, 0)
  for at, asked in @questions { points[asked.author] += @crossed_off_by(at).size }
  points
}

fn Sheet.ranked(self, scores: [Int], note: fn(Int) -> Text) -> Text {
  var lines = List<Text>()
  for score in reverse 0..(scores.max() else 0) + 1 {
    place = lines.size + 1
    for player, name in @names {
      if scores[player] == score { lines.push("{place}. {name} {score}{note(player)}") }
    }
  }

  lines.join("\n")
}

// The columns aren't lined up, so compare this with what's printed by way of `unpadded`.
pub fn Sheet.standings(self) -> Text {
  known = @players().map(player => Int(@questions.count(asked => asked.knew(player) == true)))
  answering = @ranked(known, player => " of {@questions.count(asked => asked.author != player)}")
  "Answering:\n{answering}\nSetting:\n{@ranked(@setting_points(), _ => "")}"
}

pub fn unpadded(text: Str) -> Text {
  text.lines().map(line => line.words().list().join(" ")).join("\n")
}

pub fn Sheet.prize(self) -> Text {
  points = @setting_points()
  if points.sum() == 0 {
    return "Nobody divided the room, so the Setter's Prize goes unclaimed."
  }

  best = @players().filter(player => points.all(other => other <= points[player]))
  "The Setter's Prize {if best.size == 1 { "goes to" } else { "is shared by" }} {@named(best)}!"
}

// ## Who looks alike

pub fn Sheet.pairs_left(self) -> Text {
  match @names.size * (@names.size - 1) / 2 - @setting_points().sum() {
    0 => "Every pair has been told apart."
    1 => "1 pair still looks alike."
    count => "{count} pairs still look alike."
  }
}

pub fn Sheet.look_alikes(self) -> Text {
  var text = @pairs_left()
  for player, name in @names {
    alike = @players().filter(other => other != player and @are_alike(player, other))
    if not alike.is_empty() { text += "\n  {name} looks like {@named(alike)}" }
  }

  text
}

// ## The tree

pub fn Sheet.tree(self) -> Text {
  answerers = @players().filter(player => @questions.any(asked => asked.picks.has(player)))
  branches = @branches(answerers, "  ")
  if branches == "" {
    return "No question has divided the room, so the tree has no branches."
  }

  "Tree of shared knowledge:\n{branches}"
    + "  A (name) sat that question out, and follows the player most like them."
}

fn Sheet.branches(self, group: [Int], margin: Str) -> Text {
  fork = @questions.first_where(
    asked => group.any(one => group.any(other => asked.splits(one, other)))
  ) else return ""
  var text = "{margin}Q{fork.number}: {fork.text}\n"
  for (knew, label, indent) in [(true, "|-- right", "|   "), (false, "`-- wrong", "    ")] {
    side = group.filter(player => fork.knew(@followed_by(player, fork, group)) == knew)
    names =
      side.map(player => if fork.picks.has(player) { @names[player] } else { "({@names[player]})" })

    // allow(may-not-terminate): each side is smaller than the group.
    text += "{margin}{label}: {names.join(", ")}\n{@branches(side, margin + indent)}"
  }

  text
}

fn Sheet.followed_by(self, player: Int, fork: Asked, group: [Int]) -> Int {
  if fork.picks.has(player) { return player }
  group
    .filter(other => fork.picks.has(other))
    .sorted_by(other => {
      both_answered = @questions.count(asked => asked.picks.has(player) and asked.picks.has(other))
      differed = @questions.count(asked => asked.splits(player, other))
      (differed > 0, 2 * differed - both_answered, other)
    })[0]
}
