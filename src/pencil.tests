// The reports as someone with a pencil would write them, from SPEC.md and NOTES.md. This shares no
// code with the server, so that one slip can't change both.

// `picks` has the choice of each player who answered.
pub data Asked {
  number: Int,
  author: Int,
  text: Text,
  right_choice: Int,
  picks: Map<Int, Int> = Map(),
  lap: Int? = none,  // once it's been dealt
}

// Players are numbered in the order that they joined. A struck question is rubbed out.
pub data Sheet {
  names: List<Text> = [],
  questions: List<Asked> = [],
  has_laps: Bool = false,
  open_lap: Int? = none,
}

// Returns none if they didn't answer.
fn Asked.knew(self, player: Int) -> Bool? { @picks.get(player).map(pick => pick == @right_choice) }

fn Asked.splits(self, one: Int, other: Int) -> Bool {
  @knew(one) is some(first) and @knew(other) is some(second) and first != second
}

fn Sheet.players(self) -> List<Int> { List.filled_by(@names.size, player => Int(player)) }

fn Sheet.named(self, players: [Int]) -> Text { players.map(player => @names[player]).join(", ") }

fn Sheet.are_alike(self, one: Int, other: Int) -> Bool {
  not @questions.any(asked => asked.splits(one, other))
}

// The positions of the questions that get some of this pair's point.
fn Sheet.paid_for(self, one: Int, other: Int) -> List<Int> {
  splitters =
    List.filled_by(@questions.size, at => Int(at)).filter(at => @questions[at].splits(one, other))
  if not @has_laps { return copy splitters.first_items(1) }
  first_lap = splitters.filter_map(at => @questions[at].lap).min()
  splitters.filter(at => @questions[at].lap == first_lap)
}

// `pair` is written as "ann/bo", and `ways` is how many questions share its point.
data Share { pair: Text, ways: Int }

fn Sheet.shares_of(self, at: Int) -> List<Share> {
  var shares = List<Share>()
  for other in @players() {
    for one in 0..other {
      paid = @paid_for(one, other)
      if paid.has(at) {
        shares.push(Share { pair: "{@names[one]}/{@names[other]}", ways: paid.size })
      }
    }
  }

  shares
}

// ## Scores

// In hundredths, by way of the lowest common denominator.
fn total(shares: [Share]) -> Int {
  var whole = 1
  for share in shares { whole *= share.ways / whole.gcd(share.ways) }
  exact = 100 * shares.sum(share => whole / share.ways)
  exact / whole + Int(2 * (exact % whole) >= whole)
}

fn Sheet.written(self, hundredths: Int) -> Text {
  digits = hundredths.zero_pad(3)
  (units, decimals) = (digits[..digits.size - 2], digits[digits.size - 2..])
  if @has_laps { "{units}.{decimals}" } else { units }
}

pub fn Sheet.payout(self, at: Int) -> Text {
  asked = @questions[at]
  (author, shares) = (@names[asked.author], @shares_of(at))
  if shares.is_empty() {
    return "{author} earns nothing: no pair was told apart for the first time."
  }

  figure = @written(total(shares))
  var points = if figure == "1" { "1 point" } else { "{figure} points" }
  if @has_laps and asked.lap == @open_lap { points += " so far" }
  "{author} earns {points} for telling apart {shares.map(share => share.pair).join(", ")}."
}

fn Sheet.setting_points(self) -> List<Int> {
  var shares = List.filled(@names.size, List<Share>())
  for at, asked in @questions { shares[asked.author] += @shares_of(at) }
  shares.map(earned => total(earned))
}

fn Sheet.ranked(self, scores: [Int], cell: fn(Int) -> Text) -> Text {
  var lines = List<Text>()
  for score in reverse Set.of(scores).keys().sorted() {
    place = lines.size + 1
    for player, name in @names {
      if scores[player] == score { lines.push("{place}. {name} {cell(player)}") }
    }
  }

  lines.join("\n")
}

// The columns aren't lined up, so compare this with what's printed by way of `unpadded`.
pub fn Sheet.standings(self) -> Text {
  known = @players().map(player => Int(@questions.count(asked => asked.knew(player) == true)))
  answering = @ranked(
    known,
    player => "{known[player]} of {@questions.count(asked => asked.author != player)}",
  )
  points = @setting_points()
  text = "Answering:\n{answering}\nSetting:\n{@ranked(points, player => @written(points[player]))}"
  if @open_lap is none { text } else { "{text}\nThis lap's shares may still fall." }
}

pub fn unpadded(text: Str) -> Text {
  text.lines().map(line => line.words().list().join(" ")).join("\n")
}

pub fn Sheet.prize(self) -> Text {
  points = @setting_points()
  if points.sum() == 0 {
    return "Nobody divided the room, so the Setter's Prize goes unclaimed."
  }

  best = @players().filter(player => points.all(other => other <= points[player]))
  "The Setter's Prize {if best.size == 1 { "goes to" } else { "is shared by" }} {@named(best)}!"
}

// ## Who looks alike

pub fn Sheet.pairs_left(self) -> Text {
  match @players().sum(other => @players()[..other].count(one => @are_alike(one, other))) {
    0 => "Every pair has been told apart."
    1 => "1 pair still looks alike."
    count => "{count} pairs still look alike."
  }
}

pub fn Sheet.look_alikes(self) -> Text {
  var text = @pairs_left()
  for player, name in @names {
    alike = @players().filter(other => other != player and @are_alike(player, other))
    if not alike.is_empty() { text += "\n  {name} looks like {@named(alike)}" }
  }

  text
}

// ## The tree

pub fn Sheet.tree(self) -> Text {
  answerers = @players().filter(player => @questions.any(asked => asked.picks.has(player)))
  branches = @branches(answerers, "  ")
  if branches == "" {
    return "No question has divided the room, so the tree has no branches."
  }

  "Tree of shared knowledge:\n{branches}"
    + "  A (name) sat that question out, and follows the player most like them."
}

fn Sheet.branches(self, group: [Int], margin: Str) -> Text {
  fork = @questions.first_where(
    asked => group.any(one => group.any(other => asked.splits(one, other)))
  ) else return ""
  var text = "{margin}Q{fork.number}: {fork.text}\n"
  for (knew, label, indent) in [(true, "|-- right", "|   "), (false, "`-- wrong", "    ")] {
    side = group.filter(player => fork.knew(@followed_by(player, fork, group)) == knew)
    names =
      side.map(player => if fork.picks.has(player) { @names[player] } else { "({@names[player]})" })

    // allow(may-not-terminate): each side is smaller than the group.
    text += "{margin}{label}: {names.join(", ")}\n{@branches(side, margin + indent)}"
  }

  text
}

fn Sheet.followed_by(self, player: Int, fork: Asked, group: [Int]) -> Int {
  if fork.picks.has(player) { return player }
  group
    .filter(other => fork.picks.has(other))
    .sorted_by(other => {
      both_answered = @questions.count(asked => asked.picks.has(player) and asked.picks.has(other))
      differed = @questions.count(asked => asked.splits(player, other))
      (differed > 0, 2 * differed - both_answered, other)
    })[0]
}
