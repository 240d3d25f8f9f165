// The words that claims about a quiz use. None of this runs. Where a word says what some code also
// works out, keep the two apart, or one slip would change both.
part of quiz

// ## Questions and votes

// It's the same phase, about the same question or dispute, whatever has been answered or cast.
pub spec fn is_same_business(before: Phase, after: Phase) -> Bool {
  match (before, after) {
    (:asking(was), :asking(open)) => open.number == was.number
      and open.lap == was.lap
      and open.author == was.author
      and open.question == was.question
    (:voting(was), :voting(open)) => open.dispute == was.dispute
    else => identical(before, after)
  }
}

pub spec fn Quiz.open_answer_of(self, player: PlayerId) -> Choice? {
  if @phase is :asking(open) { open.answer_of(player) } else { none }
}

pub spec fn Quiz.open_ballot_of(self, player: PlayerId) -> Ballot? {
  if @phase is :voting(open) { open.ballot_of(player) } else { none }
}

spec fn is_blank(asked: Round) -> Bool {
  every player: PlayerId { asked.answer_of(player) is none }
}

spec fn is_newest(open: Round, past: History, asked_count: Int) -> Bool {
  open.number <= asked_count and every played in past.rounds { played.number < open.number }
}

spec fn is_in_latest_lap(open: Round, past: History, pile: Deck) -> Bool {
  open.lap == pile.lap
    and (pile.lap_size is not none or every played in past.rounds { played.lap < open.lap })
}

spec fn most_want_it_struck(held: Vote, in_room: [PlayerId]) -> Bool {
  voters = held.voters(in_room)
  2 * voters.count(voter => held.ballot_of(voter) == :strike) > voters.size
}

spec fn have_all_acted(game: Quiz) -> Bool {
  every player in game.roster.in_room() {
    match game.phase {
      :asking(open) => player == open.author or open.answer_of(player) is not none
      :voting(open) => player == open.dispute.disputed.author or open.ballot_of(player) is not none
      else => false
    }
  }
}

spec fn has_nobody_acted(game: Quiz) -> Bool {
  every player: PlayerId {
    game.open_answer_of(player) is none and game.open_ballot_of(player) is none
  }
}

spec fn has_more_to_put(game: Quiz) -> Bool {
  game.deck.size() > 0
    or not game.waiting_disputes.is_empty()
    or (game.phase is :paused(why) and why is not :too_few)
}

// One quiz holds just what the other has open, and they have the same turns and disputes to come.
spec fn is_held_in(paused: Quiz, going: Quiz) -> Bool {
  identical(paused.deck, going.deck)
    and identical(paused.waiting_disputes, going.waiting_disputes)
    and paused.asked_count == going.asked_count
    and match (paused.phase, going.phase) {
      (:paused(:no_answers(held)), :asking(open)) => identical(held, open)
      (:paused(:no_ballots(held)), :voting(open)) => identical(held, open.dispute)
      else => false
    }
}

// Whose question has just been put for the first time, if anyone's has.
spec fn new_author(before: Quiz, after: Quiz) -> PlayerId? {
  if before.phase is :asking(_) | :paused(:no_answers(_)) { return none }
  if after.phase is :asking(open) { open.author } else { none }
}

// A question or a vote has just opened, whether it's new or was held.
spec fn opens_business(after: Quiz, event: Event?) -> Bool {
  event is not none and after.phase is :asking(_) | :voting(_)
}

// ## The room and the clock

spec fn is_nobody_ready(room: Roster) -> Bool {
  every player in room.players { not player.is_ready }
}

spec fn is_room_ready(room: Roster) -> Bool {
  any player in room.players { player.presence is :here }
    and every player in room.players { player.is_ready or player.presence is :missing | :away }
}

spec fn has_run_out(game: Quiz, heard_until: MonotonicTime) -> Bool {
  game.deadline is some(deadline) and heard_until >= deadline
}

spec fn is_ready_early(game: Quiz, now: MonotonicTime) -> Bool {
  is_room_ready(game.roster) and not has_run_out(game, now)
}

// Every connection has been heard up to the deadline, or up to now if all are ready before that.
spec fn is_last_call_over(game: Quiz, now: MonotonicTime, heard_until: MonotonicTime) -> Bool {
  if is_ready_early(game, now) { heard_until >= now } else { has_run_out(game, heard_until) }
}

spec fn head_count(room: Roster) -> Int { room.players.count(player => player.presence is :here) }

// At least as many are cut off as are connected, or anyone is and just two are connected.
spec fn is_room_short(room: Roster) -> Bool {
  cut_off_count = room.players.count(player => player.presence is not :here | :away)
  cut_off_count >= head_count(room) or (cut_off_count >= 1 and head_count(room) == 2)
}

// ## Secrets

// The two differ at most in their secrets: what the unasked questions say, the right choice of an
// open or held question, and which answer or ballot each player has given. That a player has given
// one is public. So is all that's listed here, and secrecy.stet proves that players learn no more.
pub spec fn Quiz.looks_like(self, other: Quiz) -> Bool {
  identical(@roster, other.roster)
    and identical(@history, other.history)
    and identical(@waiting_disputes, other.waiting_disputes)
    and identical(@ever_disputed, other.ever_disputed)
    and @time_limit == other.time_limit
    and @asked_count == other.asked_count
    and @deadline == other.deadline
    and @deck.looks_like(other.deck)
    and phases_look_alike(@phase, other.phase)
}

spec fn phases_look_alike(one: Phase, other: Phase) -> Bool {
  match (one, other) {
    (:asking(open), :asking(twin))
      | (:paused(:no_answers(open)), :paused(:no_answers(twin))) => open.number == twin.number
        and open.lap == twin.lap
        and open.author == twin.author
        and open.question.text == twin.question.text
        and open.question.choices == twin.question.choices
        and every player: PlayerId {
          (open.answer_of(player) is none) == (twin.answer_of(player) is none)
        }
    (:voting(open), :voting(twin)) => open.dispute == twin.dispute and every player: PlayerId {
      (open.ballot_of(player) is none) == (twin.ballot_of(player) is none)
    }
    else => identical(one, other)
  }
}
