// The course of a quiz. There's no quizmaster, so a phase ends when everyone has acted, or when its
// time runs out. Nothing here waits or reads a clock.
//
// This file has the state of a quiz, and what players do to it. Its parts have the rest:
// - quiz_advance.stet moves it from one phase to the next.
// - quiz_rules.stet states what each such move is proved to do.
// - quiz_terms.stet defines the words that claims use.
part quiz_advance, quiz_rules, quiz_terms

import ./deck { Allowance, Deck, LapSize }
import ./history { History }
import ./question { Choice, Question }
import ./refusal { Refusal }
import ./roster { Player, PlayerId, Roster, Stage }
import ./round { Round }
import ./vote { Ballot, Dispute, Tally, Vote }

pub data Settings { allowance: Allowance, time_limit: Duration, lap_size: LapSize? = none }

// Why the quiz is paused. A question or a vote that's held here is put again when it resumes.
pub type Pause = too_few | no_answers(Round) | no_ballots(Dispute)

pub type Phase =
  | lobby      // Players join and write their questions.
  | countdown  // Most are ready, and the rest have one time limit to finish.
  | asking(Round)
  | voting(Vote)
  | interval       // Players read the last result.
  | paused(Pause)  // It has a deadline while the room is short, after which it can end even so.
  | last_call      // Nothing is left to ask, but there's still time for a dispute.
  | finished

// What has just happened, for the room to announce.
pub type Event =
  | countdown_began
  | countdown_stopped
  | lap_dealt  // and its first question opened
  | question_opened
  | question_closed
  | vote_opened
  | vote_closed(number: Int, tally: Tally)
  | paused
  | last_call_began
  | finished

pub type Quiz {
  pub roster: Roster = Roster(),
  pub readonly time_limit: Duration,
  pub readonly deck: Deck,
  pub readonly history: History = History(),
  pub readonly asked_count: Int = 0,
  pub readonly phase: Phase = :lobby,
  pub readonly deadline: MonotonicTime? = none,
  waiting_disputes: List<Dispute> = [],
  ever_disputed: Set<Int> = Set(),
}
  // No two questions share a number, so a strike can't take a second question with it.
  claim every later in 0..@history.rounds.size {
    every earlier in 0..later {
      @history.rounds[earlier].number < @history.rounds[later].number
    }
  }
  claim every played in @history.rounds { played.number <= @asked_count }
  claim if @phase is :asking(open) | :paused(:no_answers(open)) {
    is_newest(open, @history, @asked_count) and is_in_latest_lap(open, @history, @deck)
  }

  // An open or held question is in the latest lap. Without laps, no two questions share one.
  claim every played in @history.rounds { played.lap <= @deck.lap }
  claim if @deck.lap_size is none { @history.has_no_shared_lap() }

  // **No question is wasted.** Each one that stands, and so can be shown, was answered by somebody.
  claim every played in @history.rounds { not is_blank(played.value) }
  claim if @phase is :paused(:no_answers(held)) { is_blank(held) }

  // **Only moving on changes the scores.** That goes for any method that's added later, too.
  claim every pub method except [advance] { identical(@history, old @history) }
  claim every pub method except [advance] { is_same_business(old @phase, @phase) }
  claim every pub method except [advance, answer, cast] { identical(@phase, old @phase) }
  claim every pub method except [advance, write, withdraw] { identical(@deck, old @deck) }

  // Nothing that a player does moves the deadline.
  claim every pub method except [advance] { @deadline == old @deadline }
  claim every pub method {
    @time_limit == old @time_limit and @deck.lap_size == old @deck.lap_size
  }

  // The final scores are final.
  claim every pub method {
    if old @phase is :finished { @phase is :finished and identical(@history, old @history) }
  }

pub fn Quiz.new(settings: Settings, seed: Int) -> Quiz {
  Quiz { time_limit: settings.time_limit, deck: Deck(settings.allowance, seed, settings.lap_size) }
}

// Finds a question in the history by the number that players know it by.
pub fn Quiz.position_of(self, number: Int) -> Size {
  @history.rounds.find_where(played => played.number == number) else fail Refusal.not_standing
}

// How many of this lap's questions haven't closed. It's 0 between laps, and in a quiz without them.
pub fn Quiz.left_in_lap(self) -> Int {
  if @deck.lap_size is none { return 0 }
  @deck.dealt_size() + Int(@phase is :asking(_) | :paused(:no_answers(_)))
}

pub fn Quiz.has_turn_in_lap(self, player: PlayerId) -> Bool {
  @deck.dealt_count(player) > 0 or (@phase is :asking(open) and open.author == player)
}

// ## What players do

fn Quiz.check_not_finished(self) {
  if @phase is :finished { fail Refusal.quiz_over }
}

pub fn Quiz.join(edit self, name: Str) -> ignorable PlayerId {
  @check_not_finished()
  @roster.add(name)
}

// Returns how many more the author may write.
pub fn Quiz.write(edit self, author: PlayerId, take written: Question) -> ignorable Int {
  @check_not_finished()
  @deck.add(author, written)
}

pub fn Quiz.withdraw(edit self, author: PlayerId, number: Int) { @deck.withdraw(author, number) }

pub fn Quiz.mark_ready(edit self, player: PlayerId) {
  match @phase {
    :lobby | :countdown | :interval | :paused(_) | :last_call => @roster.mark_ready(player)
    :asking(_) | :voting(_) => fail Refusal.not_waiting
    :finished => fail Refusal.quiz_over
  }
}

pub fn Quiz.answer(edit self, player: PlayerId, choice: Choice) {
  if edit @phase is :asking(open) {
    open.answer(player, choice)
  } else {
    fail Refusal.no_open_question
  }
}

// The vote comes before the next question, and never interrupts one.
pub fn Quiz.dispute(edit self, raised_by: PlayerId, number: Int, take reason: Text) {
  @check_not_finished()
  disputed = @history.rounds[@position_of(number)]
  if not @ever_disputed.add(number) { fail Refusal.already_disputed }
  @waiting_disputes.push(Dispute { disputed, raised_by, reason: Frozen.of(reason) })
}

pub fn Quiz.can_dispute(self, number: Int) -> Bool {
  @history.rounds.any(played => played.number == number) and not @ever_disputed.has(number)
}

pub fn Quiz.cast(edit self, player: PlayerId, ballot: Ballot) {
  if edit @phase is :voting(open) { open.cast(player, ballot) } else { fail Refusal.no_open_vote }
}
