// Moves a quiz from one phase to the next.
part of quiz

const time_limits_to_come_back = 5

// This gap also keeps an answer that's typed just too late from landing on the next question.
const interval_length = 10s

// Moves to the next phase if this one is over. Call it until it returns none, after anything that a
// player does and at the deadline. Time limits start from `now`, but run out by `heard_until`, the
// time up to which the players' lines are known to have been read.
pub fn Quiz.advance(edit self, now: MonotonicTime, heard_until: MonotonicTime) -> Event? {
  // **What changes the scores.** A question joins the history as it closes, with the answers that
  // it had, and leaves only when most of the voters on that very question want it struck.
  claim match (old @phase, result) {
    (:asking(open), some(_)) if not is_blank(open) =>
      @history.rounds == old @history.rounds + [Frozen.of(open)]
    (:voting(open), some(_)) if most_want_it_struck(open, (old @roster).in_room()) =>
      @history.rounds
        == (old @history.rounds).filter(played => played.number != open.dispute.disputed.number)
    else => @history == old @history
  }

  // **No question is lost.** One leaves its author's hand only to be asked, whole and in their
  // name.
  claim every player: PlayerId {
    (old @deck).unasked(player)
      == if result is not none
          and old @phase is not :paused(:no_answers(_))
          and @phase is :asking(open)
          and open.author == player {
            [Frozen.of(open.question)] + @deck.unasked(player)
          } else {
            @deck.unasked(player)
          }
  }

  // **Dealing.** A lap begins just when a new question opens with no dealt one left, and so never
  // ahead of a vote. It takes the first few questions of every author, and each leaves it only to
  // be asked.
  spec was_dealt_out = (old @deck).dealt_size() == 0
  claim if new_author(old self, self) is not none { (old @waiting_disputes).is_empty() }
  claim @deck.lap == old @deck.lap + Int(new_author(old self, self) is not none and was_dealt_out)
  claim (result == :lap_dealt) == (@deck.lap > old @deck.lap and @deck.lap_size is not none)
  claim if @deck.lap_size is some(lap_size) {
    every player: PlayerId {
      @deck.dealt_count(player) + Int(new_author(old self, self) == player)
        == if @deck.lap > old @deck.lap {
          min(lap_size, (old @deck).unasked(player).size)
        } else {
          (old @deck).dealt_count(player)
        }
    }
  }

  // The deck changes only by a draw for a new question.
  claim if new_author(old self, self) is some(author) {
    (old @deck).after_draw() returns _
      and (old @deck).after_draw().0 == author
      and identical((old @deck).after_draw().1, @deck)
      and @asked_count == old @asked_count + 1
  } else {
    identical(@deck, old @deck) and @asked_count == old @asked_count
  }

  // Moving on never answers or votes for anyone: each question and each vote opens blank.
  claim if result is not none { has_nobody_acted(self) }

  // If nothing is announced, nothing has changed but who is counted in, and the deadline of a pause
  // or a last call.
  claim if result is none {
    identical(self, Quiz { ..old self, deadline: @deadline, roster: @roster })
      and (@phase is :paused(_) | :last_call or @deadline == old @deadline)
  }

  // **Silence decides nothing.** Until somebody has answered or voted, no result or verdict is
  // given, and no score changes.
  claim if has_nobody_acted(old self) {
    result is not some(:question_closed | :vote_closed(_, _)) and @history == old @history
  }

  // The question or the vote is held instead, and it's the next to be put, at no cost to anyone.
  claim if result is not none {
    match old @phase {
      :asking(_) | :voting(_) if has_nobody_acted(old self) => is_held_in(self, old self)
      :paused(:no_answers(_) | :no_ballots(_)) => is_held_in(old self, self)
      else => @phase is not :paused(:no_answers(_) | :no_ballots(_))
    }
  }

  // **Nobody is cut short.** A question or a vote is closed or held just when its time is up, or
  // all who are in the room have acted, but for its author.
  claim if old @phase is :asking(_) | :voting(_) {
    (result is not none) == (has_run_out(old self, heard_until) or have_all_acted(old self))
  }

  // **A late line lands on nothing.** After each result, nothing opens for ten seconds, or until
  // all who are in the room are ready.
  claim if not has_nobody_acted(old self) and result is not none {
    @phase is :interval
      and @deadline == now + 10s
      and every player in @roster.players { not player.is_ready }
  }

  claim if old @phase is :interval {
    (result is not none) == (has_run_out(old self, heard_until) or is_room_ready(old @roster))
  }

  // **The time limit** is given in full to each question and vote, and to the last call.
  claim if result is not none and @phase is :countdown | :asking(_) | :voting(_) | :last_call {
    @deadline == now + old @time_limit
  }

  // Nothing is put to fewer than two, and nobody who's connected stops being waited for.
  claim if result is not none and @phase is :asking(_) | :voting(_) { head_count(old @roster) >= 2 }

  claim @roster.players.size == old @roster.players.size
  claim every id, player in @roster.players {
    (player.presence is :here) == ((old @roster).players[id].presence is :here)
  }

  // From the start on, each phase begins with nobody ready, and no wait for those who had dropped.
  claim if result is none | some(:countdown_began | :countdown_stopped) {
    every id, player in @roster.players {
      player == Player { ..(old @roster).players[id], is_counted_in: player.is_counted_in }
    }
  } else {
    every player in @roster.players { not player.is_ready and player.presence is not :dropped }
  }

  // **Nobody is left behind.** Nothing opens and the quiz doesn't end while the room is short,
  // unless the missing have had five time limits to come back.
  spec was_short = is_room_short(old @roster)
  claim if result is not none and @phase is :asking(_) | :voting(_) | :last_call | :finished {
    match old @phase {
      :lobby | :countdown => not is_room_short(@roster)
      :paused(_) => not was_short or has_run_out(old self, heard_until)
      else => not was_short
    }
  }

  // **No question is thrown away.** It takes an author and a pair to score. So nothing is put to
  // fewer than three while anyone is expected back, or before those five time limits are up.
  claim if result is not none
      and @phase is :asking(_) | :voting(_)
      and head_count(old @roster) < 3 {
    every player in (old @roster).players { player.presence is :here | :away }
      or (old @phase is :paused(_) and has_run_out(old self, heard_until))
  }

  // Those five start when the room is found short during the pause, and any break cancels them.
  claim if @phase is :paused(_) {
    if not is_room_short(@roster) {
      @deadline is none
    } else if old @phase is :paused(_) and old @deadline is some(running) {
      @deadline == running
    } else {
      @deadline == now + (old @time_limit) * 5
    }
  }

  claim if result is not none and @phase is :paused(_) {
    every player in @roster.players { not player.is_ready }
  }

  // Until the start, a player is counted in just when they're connected during a countdown.
  claim if @phase is :lobby | :countdown {
    every id, player in (old @roster).players {
      @roster.players[id].is_counted_in
        == (player.is_counted_in
          or (player.presence is :here and (old @phase is :countdown or @phase is :countdown)))
    }
  }

  // The room stops expecting a player just when it starts without having counted them in, or
  // resumes while it's short.
  claim every id, player in (old @roster).players {
    (@roster.players[id].presence is :away) == match (player.presence, old @phase) {
      (:here, _) => false
      (:away, _) => true
      (_, :lobby | :countdown) => @phase is not :lobby | :countdown and not player.is_counted_in
      (_, :paused(_)) => result is not none and was_short
      else => false
    }
  }

  // **A pause** begins just when nobody has acted, or too few are connected for what's due. It ends
  // as soon as enough are connected, and most of those are ready.
  claim if result is not none {
    (@phase is :paused(_)) == match old @phase {
      :lobby | :countdown => @phase is not :lobby | :countdown and is_room_short(@roster)
      :asking(_) | :voting(_) => has_nobody_acted(old self)
      :interval | :last_call =>
        was_short or (has_more_to_put(old self) and head_count(old @roster) < 2)
      else => false
    }
  }

  claim if old @phase is :paused(_) {
    (result is not none)
      == ((not was_short or has_run_out(old self, heard_until))
        and head_count(old @roster) >= (if has_more_to_put(old self) { 2 } else { 1 })
        and 2 * (old @roster).players.count(player => player.presence is :here and player.is_ready)
          > head_count(old @roster))
  }

  claim if old @phase is :paused(_) and result is not none {
    @phase is :asking(_) | :voting(_) | :last_call
  }

  // A last call lasts until there's something more to put, or all lines have been read up to its
  // deadline. That moves only if all are ready, and then to now.
  spec is_cut_short = is_room_ready(old @roster) and not has_run_out(old self, now)
  spec is_call_over = if is_cut_short {
    heard_until >= now
  } else {
    has_run_out(old self, heard_until)
  }

  claim if old @phase is :last_call {
    (result is not none) == (is_call_over or has_more_to_put(old self))
      and (result is not none or @deadline == if is_cut_short { now } else { old @deadline })
  }

  // **The end** comes just when a last call is over, with nothing left to ask or vote on, and a
  // room that isn't short.
  claim if result is not none and @phase is :finished { @deadline is none }
  claim (@phase is :finished) == match old @phase {
    :finished => true
    :last_call => not has_more_to_put(old self) and not was_short and is_call_over
    else => false
  }

  if @is_next_due(heard_until) { return @take_up_business(now) }

  is_time_up = @is_past_deadline(heard_until)
  match @phase {
    :lobby => if @can_start() {
      @phase = :countdown
      @deadline = now + @time_limit
      @roster.count_in_connected()
      return :countdown_began
    }
    :countdown => {
      @roster.count_in_connected()
      if not @can_start() {
        @phase = :lobby
        @deadline = none
        return :countdown_stopped
      }
    }
    :asking(open) => if is_time_up or @awaited().is_empty() { return @close_question(open, now) }
    :voting(open) => if is_time_up or @awaited().is_empty() { return @close_vote(open, now) }
    :last_call => {
      // A dispute may still be unread when all are ready, so that only brings the deadline forward.
      if @roster.are_all_ready() and not @is_past_deadline(now) { @deadline = now }
      if @is_past_deadline(heard_until) { return @close_last_call(now) }
    }
    :paused(_) => @deadline = @pause_deadline(now)
    :interval | :finished => {}
  }

  none
}

// ## What's due

// Whether it's time for the next question or vote, or else the last call.
fn Quiz.is_next_due(self, moment: MonotonicTime) -> Bool {
  match @phase {
    :lobby | :countdown => @can_start() and @is_wait_over(moment)
    :interval => @is_wait_over(moment)
    :paused(_) => @can_resume(moment)
    :last_call => @has_business()
    :asking(_) | :voting(_) | :finished => false
  }
}

fn Quiz.is_wait_over(self, moment: MonotonicTime) -> Bool {
  @is_past_deadline(moment) or @roster.are_all_ready()
}

pub fn Quiz.is_past_deadline(self, moment: MonotonicTime) -> Bool {
  @deadline is some(deadline) and moment >= deadline
}

// The players that the room is waiting for.
pub fn Quiz.awaited(self) -> List<PlayerId> { @roster.in_room().filter(player => @awaits(player)) }

pub fn Quiz.awaits(self, player: PlayerId) -> Bool {
  match @phase {
    :lobby | :countdown | :interval | :paused(_) | :last_call =>
      not @roster.players[player].is_ready
    :asking(open) => player != open.author and not open.has_answered(player)
    :voting(open) => open.awaits(player)
    :finished => false
  }
}

fn Quiz.can_start(self) -> Bool {
  @roster.has_enough_for(:start) and @has_business() and @roster.are_most_ready()
}

// What the quiz goes on to, once it has started.
pub fn Quiz.next_stage(self) -> Stage {
  if @has_business() { :question_or_vote } else { :last_call }
}

fn Quiz.can_go_on(self) -> Bool { @roster.has_enough_for(@next_stage()) }

fn Quiz.can_resume(self, moment: MonotonicTime) -> Bool {
  @can_go_on()
    and @roster.are_most_ready()
    and (not @roster.is_short() or @is_past_deadline(moment))
}

pub fn Quiz.has_business(self) -> Bool {
  is_holding = @phase is :paused(:no_answers(_) | :no_ballots(_))
  is_holding or @deck.size() > 0 or not @waiting_disputes.is_empty()
}

// ## Beginning a phase

fn Quiz.begin(edit self, take phase: Phase, deadline: MonotonicTime?) {
  proved require if phase is :asking(open) | :paused(:no_answers(open)) {
    is_newest(open, @history, @asked_count) and is_in_latest_lap(open, @history, @deck)
  }

  proved require if phase is :paused(:no_answers(held)) { is_blank(held) }

  @phase = phase
  @deadline = deadline
  @roster.begin_phase()
}

// It's inline so that each caller proves what `begin` requires of a held question.
inline fn Quiz.pause(edit self, take why: Pause, now: MonotonicTime) -> Event {
  @begin(:paused(why), @pause_deadline(now))
  :paused
}

// When the rest can go on without the missing. The wait starts again each time the room goes short.
fn Quiz.pause_deadline(self, now: MonotonicTime) -> MonotonicTime? {
  if not @roster.is_short() { return none }
  if @phase is :paused(_) and @deadline is some(running) { return running }
  now + @time_limit * time_limits_to_come_back
}

// Opens whatever is due, or pauses if too few are there for it.
fn Quiz.take_up_business(edit self, now: MonotonicTime) -> Event {
  proved require @phase is not :asking(_)
  proved require if @phase is :paused(_) { @can_go_on() }

  // What becomes of the roster.
  claim @roster.players.size == old @roster.players.size
  claim every id, player in @roster.players {
    was = (old @roster).players[id].presence
    is_given_up = match old @phase {
      :lobby | :countdown => not (old @roster).players[id].is_counted_in
      :paused(_) => is_room_short(old @roster)
      else => false
    }

    not player.is_ready
      and player.presence == match was {
        :here | :away => was
        :dropped | :missing => if is_given_up { :away } else { :missing }
      }
  }

  // Whether it pauses.
  claim (@phase is :paused(_))
    == (not (old @phase is :paused(_) and is_room_short(old @roster))
      and (is_room_short(@roster)
        or head_count(old @roster) < if has_more_to_put(old self) { 2 } else { 1 }))
  claim if old @phase is :interval | :last_call {
    is_room_short(@roster) == is_room_short(old @roster)
  }

  claim @phase is :paused(:too_few) | :asking(_) | :voting(_) | :last_call

  @give_up_on_absent_players()
  if @roster.is_short() or not @can_go_on() { return @pause(:too_few, now) }

  deadline = now + @time_limit
  @reopen_held_business(deadline) else @open_new_business(deadline)
}

// The quiz starts without those whom it never counted in. A pause that ends while the room is still
// short has waited long enough, so the quiz resumes without those who are cut off.
fn Quiz.give_up_on_absent_players(edit self) {
  if @phase is :lobby | :countdown { @roster.give_up_on_uncounted() }
  if @phase is :paused(_) and @roster.is_short() { @roster.give_up_on_cut_off() }
}

// Returns none if no question or vote is held.
fn Quiz.reopen_held_business(edit self, deadline: MonotonicTime) -> Event? {
  match @phase {
    :paused(:no_answers(held)) => {
      @begin(:asking(held), deadline)
      :question_opened
    }
    :paused(:no_ballots(held)) => {
      @begin(:voting(Vote(held)), deadline)
      :vote_opened
    }
    else => none
  }
}

// A vote comes before the next question, and the last call when there's neither.
fn Quiz.open_new_business(edit self, deadline: MonotonicTime) -> Event {
  proved require @phase is not :asking(_) | :paused(:no_answers(_))

  if not @waiting_disputes.is_empty() {
    open = Vote(@waiting_disputes.remove(0))
    @begin(:voting(open), deadline)
    return :vote_opened
  }

  is_deal_due = @deck.lap_size is not none and @deck.dealt_size() == 0
  if @deck.draw() is some((author, drawn)) {
    @asked_count += 1
    @begin(:asking(Round(@asked_count, @deck.lap, author, drawn)), deadline)
    return if is_deal_due { :lap_dealt } else { :question_opened }
  }

  @begin(:last_call, deadline)
  :last_call_began
}

// ## Closing a phase

fn Quiz.close_question(edit self, closed: Round, now: MonotonicTime) -> Event {
  proved require is_newest(closed, @history, @asked_count)
  proved require is_in_latest_lap(closed, @history, @deck)

  if not closed.has_answers() { return @pause(:no_answers(closed), now) }
  @begin(:interval, now + interval_length)
  @history.record(Frozen.of(closed))
  :question_closed
}

fn Quiz.close_vote(edit self, closed: Vote, now: MonotonicTime) -> Event {
  if not closed.has_ballots() { return @pause(:no_ballots(closed.dispute), now) }
  number = closed.dispute.disputed.number
  tally = closed.tally(@roster.in_room())
  @begin(:interval, now + interval_length)
  if tally.is_carried() { @history.strike(number) }
  :vote_closed(number, tally)
}

fn Quiz.close_last_call(edit self, now: MonotonicTime) -> Event {
  if @roster.is_short() { return @pause(:too_few, now) }
  @begin(:finished, none)
  :finished
}
