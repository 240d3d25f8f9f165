// A vote on whether to strike a disputed question.
import ./refusal { Refusal }
import ./roster { PlayerId }
import ./round { Round }

pub data Dispute { disputed: Frozen<Round>, raised_by: PlayerId, reason: Frozen<Text> }

pub type Ballot = strike | keep

pub type Vote { pub readonly dispute: Dispute, ballots: Map<PlayerId, Ballot> = Map() }
  // An author has no vote on their own question.
  claim not @ballots.has(@dispute.disputed.author)

pub data Tally { strike: Size, keep: Size, silent: Size }

pub fn Vote.new(take dispute: Dispute) -> Vote { Vote { dispute } }

pub spec fn Vote.ballot_of(self, player: PlayerId) -> Ballot? { @ballots.get(player) }

pub fn Vote.awaits(self, player: PlayerId) -> Bool {
  player != @dispute.disputed.author and not @ballots.has(player)
}

pub fn Vote.has_ballots(self) -> Bool {
  claim result == any player: PlayerId { @ballot_of(player) is not none }

  not @ballots.is_empty()
}

pub fn Vote.cast(edit self, player: PlayerId, ballot: Ballot) {
  // **One vote each.** Anyone but the author can vote once, which changes nobody else's vote.
  claim succeeds == (player != @dispute.disputed.author and not (old @ballots).has(player))
  claim every other: PlayerId {
    if succeeds and other == player {
      @ballots.get(other) == ballot
    } else {
      @ballots.get(other) == (old @ballots).get(other)
    }
  }

  if player == @dispute.disputed.author { fail Refusal.own_question }
  if @ballots.has(player) { fail Refusal.already_voted }
  @ballots[player] = ballot
}

// Those who voted, even if they've since left the room, and those in it who stayed silent.
pub spec fn Vote.voters(self, in_room: [PlayerId]) -> [PlayerId] {
  claim every player: PlayerId {
    result.count_of(player)
      == if player == @dispute.disputed.author {
        0
      } else if @ballot_of(player) is none {
        in_room.count_of(player)
      } else {
        1
      }
  }

  author = @dispute.disputed.author
  @ballots.keys() + in_room.filter(player => player != author and @ballot_of(player) is none)
}

pub fn Vote.tally(self, in_room: [PlayerId]) -> Tally {
  // **The count.** Each voter is counted once, under the ballot that they cast.
  claim result.strike == @voters(in_room).count(voter => @ballot_of(voter) == :strike)
  claim result.keep == @voters(in_room).count(voter => @ballot_of(voter) == :keep)
  claim result.strike + result.keep + result.silent == @voters(in_room).size

  Tally {
    strike: @ballots.count((_, ballot) => ballot is :strike),
    keep: @ballots.count((_, ballot) => ballot is :keep),
    silent: in_room.count(player => @awaits(player)),
  }
}

pub fn Tally.is_carried(self) -> Bool {
  // **Majority.** It takes more than half of all who could vote.
  claim result == (2 * @strike > @strike + @keep + @silent)

  // One player can't strike a question if anyone else voted, or was in the room and silent.
  claim if result and @strike <= 1 { @strike == 1 and @keep == 0 and @silent == 0 }

  @strike > @keep + @silent
}
