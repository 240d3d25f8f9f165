// Moves a quiz from one phase to the next.
part of quiz

const time_limits_to_come_back = 5

// This gap also keeps an answer that's typed just too late from landing on the next question.
const interval_length = 10s

// Moves to the next phase if this one is over. Call it until it returns none, after anything that a
// player does and at the deadline. Time limits start from `now`, but run out by `heard_until`, the
// time up to which every connection has been heard (hearing.stet).
pub fn Quiz.advance(edit self, now: MonotonicTime, heard_until: MonotonicTime) -> Event? {
  // Questions and scores. quiz_rules.stet defines each of these rules, under the same headings.
  claim only_results_change_history(old self, self, result)
  claim no_question_is_lost(old self, self, result)
  claim only_a_draw_changes_the_deck(old self, self)
  claim votes_come_first(old self, self)
  claim lap_begins_when_due(old self, self, result)
  claim lap_includes_every_author(old self, self)
  claim nothing_changes_unannounced(old self, self, result)

  // Silence
  claim business_opens_blank(self, result)
  claim silence_decides_nothing(old self, self, result)
  claim silent_business_is_held(old self, self, result)

  // Time
  claim time_limit_is_given_in_full(old self, self, result, now)
  claim nobody_is_cut_short(old self, result, heard_until)
  claim interval_follows_each_result(old self, self, result, now)
  claim interval_ends_when_due(old self, result, heard_until)

  // Who is expected
  claim same_players_are_connected(old self, self)
  claim phase_begins_afresh(old self, self, result)
  claim countdown_counts_players_in(old self, self)
  claim gives_up_only_at_start_or_resumption(old self, self, result)

  // How many it takes
  claim business_needs_two(old self, self, result)
  claim no_question_is_thrown_away(old self, self, result, heard_until)
  claim nobody_is_left_behind(old self, self, result, heard_until)

  // Pauses
  claim pause_begins_when_due(old self, self, result)
  claim pause_begins_with_nobody_ready(self, result)
  claim missing_get_five_time_limits(old self, self, now)
  claim pause_ends_when_due(old self, result, heard_until)
  claim play_follows_a_pause(old self, self, result)

  // The last call, and the end
  claim last_call_ends_when_due(old self, result, now, heard_until)
  claim only_ready_shortens_last_call(old self, self, result, now)
  claim quiz_ends_when_due(old self, self, now, heard_until)
  claim end_clears_the_deadline(self, result)

  if @is_next_due(heard_until) { return @take_up_business(now) }

  is_time_up = @is_past_deadline(heard_until)
  match @phase {
    :lobby => if @can_start() {
      @phase = :countdown
      @deadline = now + @time_limit
      @roster.count_in_connected()
      return :countdown_began
    }
    :countdown => {
      @roster.count_in_connected()
      if not @can_start() {
        @phase = :lobby
        @deadline = none
        return :countdown_stopped
      }
    }
    :asking(open) => if is_time_up or @awaited().is_empty() { return @close_question(open, now) }
    :voting(open) => if is_time_up or @awaited().is_empty() { return @close_vote(open, now) }
    :last_call => {
      // A dispute may still be unread when all are ready, so that only brings the deadline forward.
      if @roster.are_all_ready() and not @is_past_deadline(now) { @deadline = now }
      if @is_past_deadline(heard_until) { return @close_last_call(now) }
    }
    :paused(_) => @deadline = @pause_deadline(now)
    :interval | :finished => {}
  }

  none
}

// ## What's due

// Whether it's time for the next question or vote, or else the last call.
fn Quiz.is_next_due(self, moment: MonotonicTime) -> Bool {
  match @phase {
    :lobby | :countdown => @can_start() and @is_wait_over(moment)
    :interval => @is_wait_over(moment)
    :paused(_) => @can_resume(moment)
    :last_call => @has_business()
    :asking(_) | :voting(_) | :finished => false
  }
}

fn Quiz.is_wait_over(self, moment: MonotonicTime) -> Bool {
  @is_past_deadline(moment) or @roster.are_all_ready()
}

pub fn Quiz.is_past_deadline(self, moment: MonotonicTime) -> Bool {
  @deadline is some(deadline) and moment >= deadline
}

// The players that the room is waiting for.
pub fn Quiz.awaited(self) -> List<PlayerId> { @roster.in_room().filter(player => @awaits(player)) }

pub fn Quiz.awaits(self, player: PlayerId) -> Bool {
  match @phase {
    :lobby | :countdown | :interval | :paused(_) | :last_call =>
      not @roster.players[player].is_ready
    :asking(open) => player != open.author and not open.has_answered(player)
    :voting(open) => open.awaits(player)
    :finished => false
  }
}

fn Quiz.can_start(self) -> Bool {
  @roster.has_enough_for(:start) and @has_business() and @roster.are_most_ready()
}

// What the quiz goes on to, once it has started.
pub fn Quiz.next_stage(self) -> Stage {
  if @has_business() { :question_or_vote } else { :last_call }
}

fn Quiz.can_go_on(self) -> Bool { @roster.has_enough_for(@next_stage()) }

fn Quiz.can_resume(self, moment: MonotonicTime) -> Bool {
  @can_go_on()
    and @roster.are_most_ready()
    and (not @roster.is_short() or @is_past_deadline(moment))
}

pub fn Quiz.has_business(self) -> Bool {
  is_holding = @phase is :paused(:no_answers(_) | :no_ballots(_))
  is_holding or @deck.size() > 0 or not @waiting_disputes.is_empty()
}

// ## Beginning a phase

fn Quiz.begin(edit self, take phase: Phase, deadline: MonotonicTime?) {
  proved require if phase is :asking(open) | :paused(:no_answers(open)) {
    is_newest(open, @history, @asked_count) and is_in_latest_lap(open, @history, @deck)
  }

  proved require if phase is :paused(:no_answers(held)) { is_blank(held) }

  @phase = phase
  @deadline = deadline
  @roster.begin_phase()
}

// It's inline so that each caller proves what `begin` requires of a held question.
inline fn Quiz.pause(edit self, take why: Pause, now: MonotonicTime) -> Event {
  @begin(:paused(why), @pause_deadline(now))
  :paused
}

// When the rest can go on without the missing. The wait starts again each time the room goes short.
fn Quiz.pause_deadline(self, now: MonotonicTime) -> MonotonicTime? {
  if not @roster.is_short() { return none }
  if @phase is :paused(_) and @deadline is some(running) { return running }
  now + @time_limit * time_limits_to_come_back
}

// Opens whatever is due, or pauses if too few are there for it.
fn Quiz.take_up_business(edit self, now: MonotonicTime) -> Event {
  proved require @phase is not :asking(_)
  proved require if @phase is :paused(_) { @can_go_on() }

  // What becomes of the roster.
  claim @roster.players.size == old @roster.players.size
  claim every id, player in @roster.players {
    was = (old @roster).players[id].presence
    is_given_up = match old @phase {
      :lobby | :countdown => not (old @roster).players[id].is_counted_in
      :paused(_) => is_room_short(old @roster)
      else => false
    }

    not player.is_ready
      and player.presence == match was {
        :here | :away => was
        :dropped | :missing => if is_given_up { :away } else { :missing }
      }
  }

  // Whether it pauses.
  claim (@phase is :paused(_))
    == (not (old @phase is :paused(_) and is_room_short(old @roster))
      and (is_room_short(@roster)
        or head_count(old @roster) < if has_more_to_put(old self) { 2 } else { 1 }))
  claim if old @phase is :interval | :last_call {
    is_room_short(@roster) == is_room_short(old @roster)
  }

  claim @phase is :paused(:too_few) | :asking(_) | :voting(_) | :last_call

  @give_up_on_absent_players()
  if @roster.is_short() or not @can_go_on() { return @pause(:too_few, now) }

  deadline = now + @time_limit
  @reopen_held_business(deadline) else @open_new_business(deadline)
}

// The quiz starts without those whom it never counted in. A pause that ends while the room is still
// short has waited long enough, so the quiz resumes without those who are cut off.
fn Quiz.give_up_on_absent_players(edit self) {
  if @phase is :lobby | :countdown { @roster.give_up_on_uncounted() }
  if @phase is :paused(_) and @roster.is_short() { @roster.give_up_on_cut_off() }
}

// Returns none if no question or vote is held.
fn Quiz.reopen_held_business(edit self, deadline: MonotonicTime) -> Event? {
  match @phase {
    :paused(:no_answers(held)) => {
      @begin(:asking(held), deadline)
      :question_opened
    }
    :paused(:no_ballots(held)) => {
      @begin(:voting(Vote(held)), deadline)
      :vote_opened
    }
    else => none
  }
}

// A vote comes before the next question, and the last call when there's neither.
fn Quiz.open_new_business(edit self, deadline: MonotonicTime) -> Event {
  proved require @phase is not :asking(_) | :paused(:no_answers(_))

  if not @waiting_disputes.is_empty() {
    open = Vote(@waiting_disputes.remove(0))
    @begin(:voting(open), deadline)
    return :vote_opened
  }

  is_deal_due = @deck.lap_size is not none and @deck.dealt_size() == 0
  if @deck.draw() is some((author, drawn)) {
    @asked_count += 1
    @begin(:asking(Round(@asked_count, @deck.lap, author, drawn)), deadline)
    return if is_deal_due { :lap_dealt } else { :question_opened }
  }

  @begin(:last_call, deadline)
  :last_call_began
}

// ## Closing a phase

fn Quiz.close_question(edit self, closed: Round, now: MonotonicTime) -> Event {
  proved require is_newest(closed, @history, @asked_count)
  proved require is_in_latest_lap(closed, @history, @deck)

  if not closed.has_answers() { return @pause(:no_answers(closed), now) }
  @begin(:interval, now + interval_length)
  @history.record(Frozen.of(closed))
  :question_closed
}

fn Quiz.close_vote(edit self, closed: Vote, now: MonotonicTime) -> Event {
  if not closed.has_ballots() { return @pause(:no_ballots(closed.dispute), now) }
  number = closed.dispute.disputed.number
  tally = closed.tally(@roster.in_room())
  @begin(:interval, now + interval_length)
  if tally.is_carried() { @history.strike(number) }
  :vote_closed(number, tally)
}

fn Quiz.close_last_call(edit self, now: MonotonicTime) -> Event {
  if @roster.is_short() { return @pause(:too_few, now) }
  @begin(:finished, none)
  :finished
}
