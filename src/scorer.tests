// A scorer who sees every line that's typed, and checks what the server prints. All that they take
// from the server is when a question, a vote or the last call is due or over, and who won the draw.
import ./evenings { choices, LapSize, Query, Seat, seat_names, Step }
import ./pencil { Asked, Sheet, unpadded }

// `in_room` keeps a player whose connection drops, and not one who quits.
data Poll { disputed: Asked, in_room: Set<Int>, wants_strike: Map<Int, Bool> = Map() }

data Pause { short_since: MonotonicTime? = none, ready: Set<Int> = Set() }

pub type Scorer {
  sheet: Sheet,
  lap_size: LapSize?,
  laps_dealt: Int = 0,
  connected: Set<Int> = Set(),
  expected: Set<Int> = Set(),
  pause: Pause? = none,
  brought: List<List<Text>> = List.filled(5, List<Text>()),  // for each author, less those dropped
  unasked: List<Asked> = [],
  past_authors: List<Int> = [],
  open: Asked? = none,
  held: Asked? = none,
  disputed: List<Int> = [],
  polls_closed: Int = 0,
  poll: Poll? = none,
  pub readonly is_over: Bool = false,
}

pub fn Scorer.new(lap_size: LapSize?) -> Scorer {
  Scorer { sheet: Sheet { has_laps: lap_size is not none }, lap_size }
}

fn Scorer.position_of(self, number: Int) -> Size? {
  @sheet.questions.find_where(asked => asked.number == number)
}

// ## What players type

pub fn Scorer.see_step(edit self, step: Step, reply: Str) {
  player = @player_in(step.seat)
  is_accepted = not reply.starts_with("Sorry")
  match step.action {
    :arrive => if @is_over and player == @sheet.names.size {
      expect reply.ends_with("Sorry, the quiz is over.\n")
    } else {
      @sheet.names.push_unique(seat_names[step.seat])
      @connected.add(player)
      @expected.add(player)
      if edit @poll is some(poll) { poll.in_room.add(player) }
      var due = @catch_up(player)
      if @lap_line() is some(line) { due.push(line) }
      expect reply.lines().filter(line => is_catching_up(line)).join("\n") == due.join("\n")
    }
    :hang_up => @connected.swap_remove(player)
    :quit => {
      @connected.swap_remove(player)
      @expected.swap_remove(player)
      if edit @poll is some(poll) { poll.in_room.swap_remove(player) }
    }
    :ask(topic, right_choice) => expect is_accepted == @ask(player, topic, right_choice)
    :drop(number) => expect is_accepted == @drop(player, number)
    :answer(letter) => expect is_accepted == @answer(player, Int(letter))
    :dispute(number) => expect is_accepted == @dispute(number)
    :vote(is_strike) => expect is_accepted == @vote(player, is_strike)
    :show(number) => match @position_of(number) {
      some(at) => expect reply == "{@result_at(at)}\n"
      none => expect not is_accepted
    }
    :query(query) => @check_report(player, query, reply)
    :ready => if edit @pause is some(pause) { pause.ready.add(player) }
    :wait => {}
  }

  @time_shortage()
}

// For someone who hasn't joined, this is the number that they'd get.
fn Scorer.player_in(self, seat: Seat) -> Int {
  @sheet.names.find(seat_names[seat]) else @sheet.names.size
}

fn Scorer.ask(edit self, author: Int, topic: Int, right_choice: Int) -> Bool {
  if @is_over or @brought[author].size == 3 { return false }
  @brought[author].push("Topic {topic}?")
  @unasked.push(Asked { number: 0, author, text: "Topic {topic}?", right_choice })
  true
}

fn Scorer.take_unasked(edit self, author: Int) -> Asked? {
  @unasked.remove(try @unasked.find_where(asked => asked.author == author))
}

fn Scorer.drop(edit self, author: Int, number: Int) -> Bool {
  listed = @brought[author].get(number - 1) else return false
  at = @unasked.find_where(asked => asked.text == listed and asked.lap is none) else return false
  _ = (@unasked.remove(at), @brought[author].remove(number - 1))
  true
}

// An asked question keeps its place in its author's list, and just isn't shown.
fn Scorer.hand(self, author: Int) -> List<Text> {
  var lines = List<Text>()
  for at, text in @brought[author] {
    asked = @unasked.first_where(each => each.text == text) else continue
    var starred = copy choices
    starred[asked.right_choice].insert(0, "*")
    mark = if asked.lap is none { "" } else { " (in this lap)" }
    lines.push("  {at + 1}. {text} | {starred.join(" | ")}{mark}")
  }

  lines
}

fn Scorer.dealt(self) -> List<Asked> { @unasked.filter(asked => asked.lap is not none) }

fn Scorer.answer(edit self, player: Int, pick: Int) -> Bool {
  edit open = @open else return false
  if player == open.author or open.picks.has(player) or pick >= choices.size { return false }
  open.picks[player] = pick
  true
}

fn Scorer.dispute(edit self, number: Int) -> Bool {
  if @is_over or @position_of(number) is none or @disputed.has(number) { return false }
  @disputed.push(number)
  true
}

fn Scorer.vote(edit self, player: Int, is_strike: Bool) -> Bool {
  edit poll = @poll else return false
  if player == poll.disputed.author or poll.wants_strike.has(player) { return false }
  poll.wants_strike[player] = is_strike
  true
}

fn Scorer.check_report(self, player: Int, query: Query, reply: Str) {
  match query {
    :scores => expect unpadded(reply) == @sheet.standings()
    :alike => expect reply == "{@sheet.look_alikes()}\n"
    :tree => expect reply == "{@sheet.tree()}\n"
    :look => match @lap_line() {
      some(line) => expect reply.starts_with("{line}\n")
      none => expect not reply.contains("It's lap")
    }
    :mine => expect reply.lines()[1..].join("\n") == @hand(player).join("\n")
    :who | :help => {}
  }
}

fn Scorer.lap_line(self) -> Text? {
  lap = try @sheet.open_lap
  left = @dealt().size + Int(@open is not none) + Int(@held is not none)
  "It's lap {lap}, with {left} question{if left == 1 { "" } else { "s" }} not closed."
}

pub fn is_catching_up(text: Str) -> Bool {
  ["To catch you up", "Earlier ones", "? Answer: ", "It's lap"].any(words => text.contains(words))
}

// The scorer keeps a list as the quiz goes along, and starts it again at each of their answers.
fn Scorer.catch_up(self, player: Int) -> List<Text> {
  var lines = List<Text>()
  for asked in @sheet.questions {
    var line = "  Q{asked.number}, set by {@sheet.names[asked.author]}: {asked.text}"
    line += " Answer: {Char("abc"[asked.right_choice])}) {choices[asked.right_choice]}"
    if asked.picks.get(player) is some(pick) {
      lines.clear()
      line += " (you said {Char("abc"[pick])})"
    }

    lines.push(line)
  }

  if @open is some(open) and open.picks.has(player) { lines.clear() }
  if lines.size > 10 {
    earlier = lines.size - 10
    lines.remove_range(0, earlier)
    lines.insert(0, "Earlier ones not listed: {earlier}. Type show N for any.")
  }

  if not lines.is_empty() { lines.insert(0, "To catch you up:") }
  lines
}

fn Scorer.result_at(self, at: Int) -> Text {
  asked = @sheet.questions[at]
  var text = "Answer to Q{asked.number}, set by {@sheet.names[asked.author]}: {asked.text}\n"
  for choice, word in choices {
    var choosers = List<Text>()
    for player, name in @sheet.names {
      if asked.picks.get(player) == choice { choosers.push(name) }
    }

    text += if choice == asked.right_choice { "  * " } else { "    " }
    text += "{Char("abc"[choice])}) {word}"
    text += if choosers.is_empty() { "\n" } else { "  <- {choosers.join(", ")}\n" }
  }

  text + @sheet.payout(at)
}

// ## What the server announces

pub fn Scorer.hear(edit self, heard: Str) {
  lines = heard.lines()
  for at, line in lines {
    // An announcement follows a blank line, unlike the same words in a reply to `look`.
    is_news = at > 0 and lines[at - 1].is_empty()
    if line.starts_with("The quiz is paused") {
      if is_news { @begin_pause() }
      @check_missing(lines.get(at + 2) else "")
    } else if line.starts_with("Nothing is left to ask") and is_news {
      @go_on()
    } else if line.starts_with("Lap ") and is_news {
      @deal(line)
    } else if @open is some(open) {
      if line.starts_with("Answer to Q{open.number},") { @close_question(open, heard) }
    } else if @poll is some(poll) {
      if line.contains(" to strike, ") { @close_poll(poll, heard) }
    } else if @held is some(held) and line.starts_with("Q{held.number}, set by ") {
      expect line.ends_with(" by {@sheet.names[held.author]}: {held.text}")
      @go_on()
      @open = @held.take()
    } else if line.strip_prefix("Q{@past_authors.size + 1}, set by ") is some(rest) {
      @open_question(rest)
    } else if line.starts_with("Vote on ") {
      @open_poll(line)
    } else if line == "The quiz is over." {
      @finish(heard)
    }
  }

  if @pause is some(pause) { expect not @can_resume(pause) }
}

fn Scorer.is_short(self) -> Bool {
  2 * @connected.size <= @expected.size or (@connected.size == 2 and @expected.size > 2)
}

fn Scorer.are_enough_connected(self) -> Bool {
  is_all_done = @held is none and @unasked.is_empty() and @polls_closed == @disputed.size
  @connected.size >= 2 or (@connected.size == 1 and is_all_done)
}

fn Scorer.time_shortage(edit self) {
  is_short = @is_short()
  edit pause = @pause else return
  if not is_short { pause.short_since = none }
  if is_short and pause.short_since is none { pause.short_since = Clock.monotonic() }
}

// The scorer hears of a pause or a drop a moment after it happens.
fn Scorer.can_resume(self, pause: Pause) -> Bool {
  has_lasted = pause.short_since is some(since) and Clock.monotonic() - since >= 5h - 1s
  (not @is_short() or has_lasted)
    and @are_enough_connected()
    and 2 * pause.ready.intersection(@connected).size > @connected.size
}

fn Scorer.check_missing(self, line: Str) {
  missing =
    @expected.difference(@connected).keys().sorted().map(player => copy @sheet.names[player])
  expect line.starts_with("Missing: {missing.join(", ")}.") == @is_short()
}

// Called as a question, a vote or the last call opens.
fn Scorer.go_on(edit self) {
  if @pause.take() is some(pause) {
    expect @can_resume(pause)
    if @is_short() { @expected = @connected }
  }

  expect not @is_short() and @are_enough_connected()
}

fn Scorer.begin_pause(edit self) {
  expect @pause is none
  expect @open is not none or @poll is not none or @is_short() or not @are_enough_connected()
  @pause = Pause {}
  @time_shortage()
  if @open.take() is some(open) {
    expect open.picks.is_empty()
    @held = open
  }

  if @poll.take() is some(poll) { expect poll.wants_strike.is_empty() }
}

fn Scorer.deal(edit self, line: Str) {
  lap_size = @lap_size else panic("this quiz has no laps")
  expect @sheet.open_lap is none and @open is none and @poll is none
  expect @held is none and @polls_closed == @disputed.size
  @laps_dealt += 1
  @sheet.open_lap = @laps_dealt
  var authors = List<Text>()
  for player, name in @sheet.names {
    var count = 0
    for edit asked in @unasked {
      if asked.author != player or count == lap_size { continue }
      asked.lap = @laps_dealt
      count += 1
    }

    if count > 0 { authors.push(name) }
  }

  size = if @dealt().size == 1 { "1 question" } else { "{@dealt().size} questions" }
  expect line == "Lap {@laps_dealt}: {size}, from {authors.join(", ")}."
}

fn Scorer.open_question(edit self, heading: Str) {
  @go_on()
  expect @held is none and @polls_closed == @disputed.size
  name = heading.cut(':').0
  author = @sheet.names.find(name) else panic("the author never joined")
  for waiting in if @sheet.has_laps { @dealt() } else { copy @unasked } {
    expect @past_authors.count(each => each == author)
      <= @past_authors.count(each => each == waiting.author)
  }

  written = @take_unasked(author) else panic("the author had no question left")
  expect heading == "{name}: {written.text}"
  expect (written.lap is not none) == @sheet.has_laps
  @past_authors.push(author)
  @open = Asked { ..written, number: @past_authors.size }
}

fn Scorer.close_question(edit self, closed: Asked, heard: Str) {
  expect not closed.picks.is_empty()
  @open = none
  @sheet.questions.push(closed)
  is_lap_over = @sheet.has_laps and @dealt().is_empty()
  if is_lap_over { @sheet.open_lap = none }
  expect heard.contains("\n{@result_at(@sheet.questions.size - 1)}\n{@sheet.pairs_left()}\n")

  ending = if is_lap_over { "Lap {@laps_dealt} is over.\n{@sheet.standings()}\n" } else { "" }
  expect unpadded(heard).contains("\n{@sheet.pairs_left()}\n{ending}We go on in")
}

fn Scorer.open_poll(edit self, line: Str) {
  @go_on()
  number = @disputed.get(@polls_closed) else panic("nobody asked for this vote")
  expect @held is none and line.starts_with("Vote on Q{number}.")
  at = @position_of(number) else panic("the question was struck with no vote")
  @poll = Poll { disputed: @sheet.questions[at], in_room: @connected }
}

fn Scorer.close_poll(edit self, closed: Poll, heard: Str) {
  expect not closed.wants_strike.is_empty()
  @poll = none
  @polls_closed += 1
  Asked { number, author, .. } = closed.disputed
  strike = closed.wants_strike.count((_, is_strike) => is_strike)
  keep = closed.wants_strike.size - strike
  silent = closed.in_room.count(player => player != author and not closed.wants_strike.has(player))
  count = "({strike} to strike, {keep} to keep, {silent} silent)"
  if 2 * strike <= strike + keep + silent {
    expect heard.contains("\nQ{number} stands {count}.\n")
    return
  }

  @sheet.questions.retain(asked => asked.number != number)
  verdict = "Q{number} is struck {count}, as if it had never been asked."
  expect unpadded(heard).contains("\n{verdict}\n{@sheet.standings()}\n")
}

fn Scorer.finish(edit self, heard: Str) {
  if not @is_over { expect @pause is none and not @is_short() }
  @is_over = true
  expect @held is none and @unasked.is_empty() and @polls_closed == @disputed.size
  expect heard.contains("The quiz is over.\n\n{@sheet.tree()}\n\n")
  expect unpadded(heard).ends_with("\n\n{@sheet.standings()}\n\n{@sheet.prize()}")
}
