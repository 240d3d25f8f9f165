// Generated quizzes, and the clients that play them on the real server. Steps that are drawn one by
// one seldom get as far as a strike, so these come a turn at a time.
import server/scenarios { close, write_bytes }

// ann, bo and cy join at the start, and di and ed join late or never.
pub const seat_names: List<Text> = ["ann", "bo", "cy", "di", "ed"]
pub type Seat = Int where 0 <= it < 5

// Each question has three choices, so the answer d is refused.
pub const choices: List<Text> = ["red", "green", "blue"]
pub type RightChoice = Int where 0 <= it < 3
pub type Letter = a | b | c | d

// Each player may bring three questions.
pub type LapSize = Int where 1 <= it <= 3
pub type QuestionNumber = Int where 1 <= it <= 3

pub type Query = look | who | mine | scores | alike | tree | help

pub type Action =
  | arrive  // Joins or rejoins, which replaces any connection that they have.
  | hang_up
  | quit
  | ask(topic: Int, RightChoice)
  | drop(QuestionNumber)
  | ready
  | answer(Letter)
  | dispute(number: Int)
  | vote(is_strike: Bool)
  | show(number: Int)
  | query(Query)
  | wait  // until the next announcement

pub data Step { seat: Seat, action: Action }

// ## Generating steps

type Aside =
  | arrive
  | hang_up
  | quit
  | drop(QuestionNumber)
  | ask(RightChoice)
  | answer(Letter)
  | dispute(TurnsAgo)
  | show(TurnsAgo)
  | query(Query)

type OneInEight = Int where 0 <= it < 8
type TurnsAgo = Int where 0 <= it < 4

// A turn is a question or a vote. Each player types a line for both, and one of them is refused.
data Part { pick: OneInEight, ballot: OneInEight }

// One in eight stays silent, and most vote to strike. A voter then tries to vote the other way.
fn Part.actions(self) -> List<Action> {
  var actions = List<Action>()
  if @pick != 5 { actions.push(:answer(Letter.all[@pick % 3])) }
  is_strike = @ballot % 4 != 3
  if @ballot != 5 { actions += [:vote(is_strike), :vote(not is_strike)] }
  actions
}

data Turn {
  parts: [Part; 5],
  asides: [(Seat, Aside); 5],
  arrival: Seat,
  dispute: (Seat, TurnsAgo)?,
}

// The network fails before one of the turns. Nobody types, and some of the connections close.
data Outage { before_turn: OneInEight, stays_open: [Bool; 5], is_long: Bool }

pub data Evening { first_questions: [RightChoice; 6], turns: [Turn; 8], outages: [Outage?; 2] }

pub fn Evening.steps(self) -> List<Step> {
  var steps = List<Step>()
  for seat in 0..3 { steps.push(Step { seat, action: :arrive }) }
  for at, right_choice in @first_questions {
    steps.push(Step { seat: at % 3, action: :ask(steps.size, right_choice) })
  }

  steps += all_ready()
  for at, turn in @turns {
    for drawn in @outages {
      if drawn is some(outage) and outage.before_turn == at { steps += outage.steps() }
    }

    turn.add_to(edit steps, at + 1)
  }

  steps
}

fn all_ready() -> List<Step> { List.filled_by(5, seat => Step { seat, action: :ready }) }

fn waits(count: Size) -> List<Step> { List.filled(count, Step { seat: 0, action: :wait }) }

// The rest get ready, and a long outage gives them time to go on alone. Then the others come back.
fn Outage.steps(self) -> List<Step> {
  lost = List.filled_by(5, seat => Seat(seat)).filter(seat => not @stays_open[seat])
  lost.map(seat => Step { seat, action: :hang_up })
    + waits(1)
    + all_ready()
    + waits(if @is_long { 3 } else { 0 })
    + lost.flat_map(seat => [Step { seat, action: :arrive }, Step { seat, action: :ready }])
}

fn Turn.add_to(self, edit steps: List<Step>, turn_number: Int) {
  for seat, part in @parts {
    (other, aside) = @asides[seat]
    steps.push(Step { seat: other, action: aside.action(steps.size, turn_number) })
    if seat == 2 { steps.push(Step { seat: @arrival, action: :arrive }) }
    for action in part.actions() { steps.push(Step { seat, action }) }
  }

  if @dispute is some((seat, turns_ago)) {
    steps.push(Step { seat, action: :dispute(turn_number - turns_ago) })
  }

  for query in [Query.scores, :alike, :tree, :look, :mine] {
    steps.push(Step { seat: 0, action: :query(query) })
  }

  // A later question or a strike can change what an earlier one earns.
  for number in 1..turn_number { steps.push(Step { seat: 0, action: :show(number) }) }
  steps.push(Step { seat: 0, action: :wait })
  steps += all_ready()
}

fn Aside.action(self, topic: Int, turn_number: Int) -> Action {
  match self {
    :arrive => :arrive
    :hang_up => :hang_up
    :quit => :quit
    :drop(number) => :drop(number)
    :ask(right_choice) => :ask(topic, right_choice)
    :answer(letter) => :answer(letter)
    :dispute(turns_ago) => :dispute(turn_number - turns_ago)
    :show(turns_ago) => :show(turn_number - turns_ago)
    :query(query) => :query(query)
  }
}

// Brings everyone in, and lets the clock run out on whatever is left. Two players act each time, so
// that nothing is held even if one is its author.
pub fn closing_steps() -> List<Step> {
  var steps = List.filled_by(5, seat => Step { seat, action: :arrive }) + all_ready()
  for _ in 0..25 {
    for seat in 0..2 {
      steps += [Step { seat, action: :answer(:a) }, Step { seat, action: :vote(false) }]
    }

    steps += waits(2)
  }

  steps
}

// ## Playing them

// A question gets an hour, and a turn's steps take less than an interval. So time only runs out in
// a step that waits, and never races with a line.
pub fn settings(lap_size: LapSize?) -> List<Text> {
  var words: List<Text> = ["--listen", "127.0.0.1:8090", "--seconds", "3600"]
  if lap_size is some(size) { words += [Text("--lap"), "{size}"] }
  words
}

pub type Clients {
  connections: Map<Seat, Text> = Map(),
  pub readonly keys: Map<Seat, Text> = Map(),
  opened_count: Int = 0,
}

pub fn Clients.new() -> Clients { Clients {} }

// ann never leaves, so that someone hears every announcement.
pub fn Clients.can_take(self, step: Step) -> Bool {
  if step.seat == 0 and step.action is :hang_up | :quit { return false }
  step.action is :arrive or @connections.has(step.seat)
}

fn exchange(connection: Str, text: Str, patience: Duration = 1ms) -> Text {
  write_bytes(connection, text, patience).bytes().utf8_lossy()
}

// Returns all that's sent to the step's own seat.
pub fn Clients.take_step(edit self, step: Step) -> Text {
  if step.action is :arrive { return @arrive(step.seat) }
  connection = copy @connections[step.seat]
  if step.action is :wait { return exchange(connection, "", 2h) }
  heard = exchange(connection, "{line_for(step.action)}\n", 100ms)
  if step.action is :hang_up | :quit {
    close(connection)
    @connections.swap_remove(step.seat)
  }

  heard
}

// Returns what the seat has been sent since it last read.
pub fn Clients.listen(self, seat: Seat) -> Text {
  exchange(@connections.get(seat) else return "", "")
}

fn Clients.arrive(edit self, seat: Seat) -> Text {
  @opened_count += 1
  connection = "client-{@opened_count}"
  greeting = if @keys.get(seat) is some(key) { "rejoin {key}" } else { "join {seat_names[seat]}" }
  heard = exchange(connection, "{greeting}\n", 100ms)
  if heard.cut_text("\n  rejoin ").1 is some(rest) { @keys[seat] = rest.cut('\n').0 }

  dismissal = @listen(seat)
  if @connections.has(seat) { expect dismissal == "You've rejoined from somewhere else.\n" }

  // A newcomer who's too late to join gets no key.
  if @keys.has(seat) { @connections[seat] = connection }
  dismissal + heard
}

fn line_for(action: Action) -> Text {
  match action {
    :arrive | :hang_up | :wait => ""
    :ask(topic, right_choice) => {
      var starred = copy choices
      starred[right_choice].insert(0, "*")
      "ask Topic {topic}? | {starred.join(" | ")}"
    }
    :quit => "quit"
    :drop(number) => "drop {number}"
    :ready => "ready"
    :answer(letter) => letter.name
    :dispute(number) => "dispute {number} unfair"
    :vote(is_strike) => if is_strike { "strike" } else { "keep" }
    :show(number) => "show {number}"
    :query(query) => query.name
  }
}
