// The rules that `Quiz.advance` is proved to keep. None of this runs. Each rule is about one call:
// the quiz `before` and `after`, the `event` that it returned, and the times that it was given.
part of quiz

// ## Questions and scores

// A question joins the history as it closes, with the answers that it had, and leaves only when
// most of the voters on that very question want it struck.
spec fn only_results_change_history(before: Quiz, after: Quiz, event: Event?) -> Bool {
  match (before.phase, event) {
    (:asking(open), some(_)) if not is_blank(open) =>
      after.history.rounds == before.history.rounds + [Frozen.of(open)]
    (:voting(open), some(_)) if most_want_it_struck(open, before.roster.in_room()) =>
      after.history.rounds
        == before.history.rounds.filter(played => played.number != open.dispute.disputed.number)
    else => after.history == before.history
  }
}

// A question leaves its author's hand only to be asked, whole and in their name.
spec fn no_question_is_lost(before: Quiz, after: Quiz, event: Event?) -> Bool {
  every player: PlayerId {
    before.deck.unasked(player)
      == if event is not none
          and before.phase is not :paused(:no_answers(_))
          and after.phase is :asking(open)
          and open.author == player {
            [Frozen.of(open.question)] + after.deck.unasked(player)
          } else {
            after.deck.unasked(player)
          }
  }
}

// The deck changes only by a draw for a new question.
spec fn only_a_draw_changes_the_deck(before: Quiz, after: Quiz) -> Bool {
  if new_author(before, after) is some(author) {
    before.deck.after_draw() returns _
      and before.deck.after_draw().0 == author
      and identical(before.deck.after_draw().1, after.deck)
      and after.asked_count == before.asked_count + 1
  } else {
    identical(after.deck, before.deck) and after.asked_count == before.asked_count
  }
}

// No new question opens while a dispute is waiting, and so no lap is dealt either.
spec fn votes_come_first(before: Quiz, after: Quiz) -> Bool {
  new_author(before, after) is none or before.waiting_disputes.is_empty()
}

// A lap begins just when a new question opens with no dealt one left. In a quiz with laps, that's
// announced.
spec fn lap_begins_when_due(before: Quiz, after: Quiz, event: Event?) -> Bool {
  is_due = new_author(before, after) is not none and before.deck.dealt_size() == 0
  after.deck.lap == before.deck.lap + Int(is_due)
    and (event == :lap_dealt)
      == (after.deck.lap > before.deck.lap and after.deck.lap_size is not none)
}

// A lap takes the first few questions of every author, and each leaves it only to be asked.
spec fn lap_includes_every_author(before: Quiz, after: Quiz) -> Bool {
  lap_size = after.deck.lap_size else return true
  every player: PlayerId {
    after.deck.dealt_count(player) + Int(new_author(before, after) == player)
      == if after.deck.lap > before.deck.lap {
        min(lap_size, before.deck.unasked(player).size)
      } else {
        before.deck.dealt_count(player)
      }
  }
}

// If nothing is announced, nothing has changed but the deadline of a pause or a last call, and what
// `phase_begins_afresh` allows in the roster.
spec fn nothing_changes_unannounced(before: Quiz, after: Quiz, event: Event?) -> Bool {
  if event is not none { return true }
  identical(after, Quiz { ..before, deadline: after.deadline, roster: after.roster })
    and (after.phase is :paused(_) | :last_call or after.deadline == before.deadline)
}

// ## Silence

// Moving on never answers or votes for anyone: each question and each vote opens blank.
spec fn business_opens_blank(after: Quiz, event: Event?) -> Bool {
  event is none or has_nobody_acted(after)
}

// Until somebody has answered or voted, no result or verdict is given, and no score changes.
spec fn silence_decides_nothing(before: Quiz, after: Quiz, event: Event?) -> Bool {
  if not has_nobody_acted(before) { return true }
  event is not some(:question_closed | :vote_closed(_, _)) and after.history == before.history
}

// The question or the vote is held instead, and it's the next to be put, at no cost to anyone.
spec fn silent_business_is_held(before: Quiz, after: Quiz, event: Event?) -> Bool {
  event is none or match before.phase {
    :asking(_) | :voting(_) if has_nobody_acted(before) => is_held_in(after, before)
    :paused(:no_answers(_) | :no_ballots(_)) => is_held_in(before, after)
    else => after.phase is not :paused(:no_answers(_) | :no_ballots(_))
  }
}

// ## Time

// The countdown, each question and vote, and the last call get the whole time limit.
spec fn time_limit_is_given_in_full(
  before: Quiz,
  after: Quiz,
  event: Event?,
  now: MonotonicTime,
) -> Bool {
  event is none
    or after.phase is not :countdown | :asking(_) | :voting(_) | :last_call
    or after.deadline == now + before.time_limit
}

// A question or a vote is closed or held just when its time is up, or all who are in the room have
// acted, but for its author.
spec fn nobody_is_cut_short(before: Quiz, event: Event?, heard_until: MonotonicTime) -> Bool {
  if before.phase is not :asking(_) | :voting(_) { return true }
  (event is not none) == (has_run_out(before, heard_until) or have_all_acted(before))
}

// So that a late line lands on nothing, each result is followed by an interval of ten seconds.
spec fn interval_follows_each_result(
  before: Quiz,
  after: Quiz,
  event: Event?,
  now: MonotonicTime,
) -> Bool {
  if event is none or has_nobody_acted(before) { return true }
  after.phase is :interval and after.deadline == now + 10s and is_nobody_ready(after.roster)
}

// An interval ends just when its time is up, or all who are in the room are ready.
spec fn interval_ends_when_due(before: Quiz, event: Event?, heard_until: MonotonicTime) -> Bool {
  if before.phase is not :interval { return true }
  (event is not none) == (has_run_out(before, heard_until) or is_room_ready(before.roster))
}

// ## Who is expected

// Moving on adds and removes no player, and changes nothing about who is connected.
spec fn same_players_are_connected(before: Quiz, after: Quiz) -> Bool {
  after.roster.players.size == before.roster.players.size
    and every id, player in after.roster.players {
      (player.presence is :here) == (before.roster.players[id].presence is :here)
    }
}

// From the start on, each phase begins with nobody ready, and no wait for those who had dropped. At
// any other time, the roster changes only by counting players in.
spec fn phase_begins_afresh(before: Quiz, after: Quiz, event: Event?) -> Bool {
  if event is none | some(:countdown_began | :countdown_stopped) {
    after.roster.players.size == before.roster.players.size
      and every id, player in after.roster.players {
        player == Player { ..before.roster.players[id], is_counted_in: player.is_counted_in }
      }
  } else {
    every player in after.roster.players { not player.is_ready and player.presence is not :dropped }
  }
}

// Until the start, a player is counted in just when they're connected during a countdown.
spec fn countdown_counts_players_in(before: Quiz, after: Quiz) -> Bool {
  if after.phase is not :lobby | :countdown { return true }
  is_counting = before.phase is :countdown or after.phase is :countdown
  after.roster.players.size == before.roster.players.size
    and every id, player in before.roster.players {
      after.roster.players[id].is_counted_in
        == (player.is_counted_in or (player.presence is :here and is_counting))
    }
}

// The room stops expecting a player just when it starts without having counted them in, or resumes
// while it's short.
spec fn gives_up_only_at_start_or_resumption(before: Quiz, after: Quiz, event: Event?) -> Bool {
  after.roster.players.size == before.roster.players.size
    and every id, player in before.roster.players {
      (after.roster.players[id].presence is :away) == match (player.presence, before.phase) {
        (:here, _) => false
        (:away, _) => true
        (_, :lobby | :countdown) =>
          after.phase is not :lobby | :countdown and not player.is_counted_in
        (_, :paused(_)) => event is not none and is_room_short(before.roster)
        else => false
      }
    }
}

// ## How many it takes

// Nothing is put to fewer than two.
spec fn business_needs_two(before: Quiz, after: Quiz, event: Event?) -> Bool {
  not opens_business(after, event) or head_count(before.roster) >= 2
}

// It takes an author and a pair to score. So nothing is put to fewer than three while anyone is
// expected back, unless a pause has given them five time limits.
spec fn no_question_is_thrown_away(
  before: Quiz,
  after: Quiz,
  event: Event?,
  heard_until: MonotonicTime,
) -> Bool {
  if not opens_business(after, event) or head_count(before.roster) >= 3 { return true }
  every player in before.roster.players { player.presence is :here | :away }
    or (before.phase is :paused(_) and has_run_out(before, heard_until))
}

// Nothing opens and the quiz doesn't end while the room is short, unless the missing have had five
// time limits to come back.
spec fn nobody_is_left_behind(
  before: Quiz,
  after: Quiz,
  event: Event?,
  heard_until: MonotonicTime,
) -> Bool {
  event is none
    or after.phase is not :asking(_) | :voting(_) | :last_call | :finished
    or match before.phase {
      :lobby | :countdown => not is_room_short(after.roster)
      :paused(_) => not is_room_short(before.roster) or has_run_out(before, heard_until)
      else => not is_room_short(before.roster)
    }
}

// ## Pauses

// A pause begins just when nobody has acted, or too few are connected for what's due.
spec fn pause_begins_when_due(before: Quiz, after: Quiz, event: Event?) -> Bool {
  if event is none { return true }
  (after.phase is :paused(_)) == match before.phase {
    :lobby | :countdown => after.phase is not :lobby | :countdown and is_room_short(after.roster)
    :asking(_) | :voting(_) => has_nobody_acted(before)
    :interval | :last_call =>
      is_room_short(before.roster) or (has_more_to_put(before) and head_count(before.roster) < 2)
    else => false
  }
}

// A `ready` from before a pause doesn't count toward ending it.
spec fn pause_begins_with_nobody_ready(after: Quiz, event: Event?) -> Bool {
  event is none or after.phase is not :paused(_) or is_nobody_ready(after.roster)
}

// The missing get five time limits from when the room is found short during a pause, and any break
// cancels those.
spec fn missing_get_five_time_limits(before: Quiz, after: Quiz, now: MonotonicTime) -> Bool {
  if after.phase is not :paused(_) { return true }
  if not is_room_short(after.roster) {
    after.deadline is none
  } else if before.phase is :paused(_) and before.deadline is some(running) {
    after.deadline == running
  } else {
    after.deadline == now + before.time_limit * 5
  }
}

// A pause ends as soon as enough are connected, and most of those are ready.
spec fn pause_ends_when_due(before: Quiz, event: Event?, heard_until: MonotonicTime) -> Bool {
  if before.phase is not :paused(_) { return true }
  room = before.roster
  (event is not none)
    == ((not is_room_short(room) or has_run_out(before, heard_until))
      and head_count(room) >= (if has_more_to_put(before) { 2 } else { 1 })
      and 2 * room.players.count(player => player.presence is :here and player.is_ready)
        > head_count(room))
}

// A pause leads to a question, a vote or a last call, and never straight to the end.
spec fn play_follows_a_pause(before: Quiz, after: Quiz, event: Event?) -> Bool {
  if event is none or before.phase is not :paused(_) { return true }
  after.phase is :asking(_) | :voting(_) | :last_call
}

// ## The last call, and the end

// A last call lasts until there's something more to put, or it's over.
spec fn last_call_ends_when_due(
  before: Quiz,
  event: Event?,
  now: MonotonicTime,
  heard_until: MonotonicTime,
) -> Bool {
  if before.phase is not :last_call { return true }
  (event is not none) == (is_last_call_over(before, now, heard_until) or has_more_to_put(before))
}

// Its deadline moves only if all are ready, and then to now.
spec fn only_ready_shortens_last_call(
  before: Quiz,
  after: Quiz,
  event: Event?,
  now: MonotonicTime,
) -> Bool {
  if event is not none or before.phase is not :last_call { return true }
  after.deadline == if is_ready_early(before, now) { now } else { before.deadline }
}

// The end comes just when a last call is over, with nothing left to ask or vote on, and a room that
// isn't short.
spec fn quiz_ends_when_due(
  before: Quiz,
  after: Quiz,
  now: MonotonicTime,
  heard_until: MonotonicTime,
) -> Bool {
  (after.phase is :finished) == match before.phase {
    :finished => true
    :last_call => is_last_call_over(before, now, heard_until)
      and not has_more_to_put(before)
      and not is_room_short(before.roster)
    else => false
  }
}

// Once the quiz has ended, there's no deadline left to wait for.
spec fn end_clears_the_deadline(after: Quiz, event: Event?) -> Bool {
  event is none or after.phase is not :finished or after.deadline is none
}
