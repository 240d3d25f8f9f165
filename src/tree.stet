// The tree of shared knowledge. Each group forks at the earliest question that divides it, until
// those who are left together look alike.
import ./history { History }
import ./roster { PlayerId }
import ./round { Pair, Round }

pub type Tree = leaf(List<PlayerId>) | fork(divider: Frozen<Round>, right: Tree, wrong: Tree)

// A player who answered nothing has shown no knowledge to share, and is left out.
pub fn of(history: History, player_count: Size) -> Tree {
  // **The tree.** Whoever answered a standing question is in it once, and nobody else is.
  claim every player: PlayerId {
    appearances(result, player) == Int(
      player < player_count
        and any played in history.rounds { played.value.answer_of(player) is not none }
    )
  }

  // Nobody shares a leaf with one they were told apart from, or is shown on the other side of a
  // question from their answer.
  claim leaves_look_alike(result, history)
  claim forks_are_true(result, history)

  players = List.filled_by(player_count, player => PlayerId(player))
  grow(history, players.filter(player => history.has_heard_from(player)))
}

spec fn appearances(tree: Tree, player: PlayerId) -> Int {
  match tree {
    :leaf(group) => group.count(member => member == player)
    :fork(_, right, wrong) => appearances(right, player) + appearances(wrong, player)
  }
}

spec fn leaves_look_alike(tree: Tree, history: History) -> Bool {
  match tree {
    :leaf(group) => every first in group {
      every second in group {
        every played in history.rounds { not played.value.tells_apart(Pair { first, second }) }
      }
    }
    :fork(_, right, wrong) =>
      leaves_look_alike(right, history) and leaves_look_alike(wrong, history)
  }
}

// Each fork is at a standing question. One side has someone who got it right and nobody who got it
// wrong, and the other side has the opposite.
spec fn forks_are_true(tree: Tree, history: History) -> Bool {
  :fork(divider, right, wrong) = tree else return true
  history.rounds.has(divider)
    and any player: PlayerId {
      appearances(right, player) > 0 and divider.value.is_right(player)
    }
    and any player: PlayerId {
      appearances(wrong, player) > 0 and divider.value.is_wrong(player)
    }
    and every player: PlayerId {
      (appearances(right, player) == 0 or not divider.value.is_wrong(player))
        and (appearances(wrong, player) == 0 or not divider.value.is_right(player))
    }
    and forks_are_true(right, history)
    and forks_are_true(wrong, history)
}

fn grow(history: History, group: [PlayerId]) -> Tree {
  claim every player: PlayerId {
    appearances(result, player) == group.count(member => member == player)
  }

  claim leaves_look_alike(result, history)
  claim forks_are_true(result, history)

  divider =
    history.rounds.first_where(played => divides(played.value, group)) else return :leaf(copy group)

  var right = List<PlayerId>(), wrong = List<PlayerId>()
  for at, member in group {
    invariant every player: PlayerId {
      right.count(each => each == player) + wrong.count(each => each == player)
        == group[..at].count(each => each == player)
    }

    invariant every each in right { not divider.value.is_wrong(each) }
    invariant every each in wrong { not divider.value.is_right(each) }

    guide = guide_for(history, divider.value, group, member)
    if divider.value.is_right(guide) { right.push(member) } else { wrong.push(member) }
  }

  prove any each in group {
    divider.value.is_right(each) and right.count(member => member == each) > 0
  }

  prove any each in group {
    divider.value.is_wrong(each) and wrong.count(member => member == each) > 0
  }

  // allow(may-not-terminate): the divider sends a member each way, so both groups are smaller.
  :fork(divider, grow(history, right), grow(history, wrong))
}

fn divides(played: Round, group: [PlayerId]) -> Bool {
  group.any(member => played.is_right(member)) and group.any(member => played.is_wrong(member))
}

// Whose answer decides a member's branch. One who gave none, such as the author, follows whoever
// is most like them.
fn guide_for(history: History, divider: Round, group: [PlayerId], member: PlayerId) -> PlayerId {
  if divider.has_answered(member) { return member }
  answerers = group.filter(other => divider.has_answered(other))
  answerers.max_by(other => likeness(history, Pair { first: member, second: other }))
    else panic("a question that divides a group has answers from it")
}

// Looking alike counts first, and then how much more often the two agreed than differed.
fn likeness(history: History, pair: Pair) -> (Bool, Int) {
  var agreed = 0, differed = 0
  for played in history.rounds {
    if not played.value.has_answered(pair.first) or not played.value.has_answered(pair.second) {
      continue
    }

    if played.value.tells_apart(pair) { differed += 1 } else { agreed += 1 }
  }

  (differed == 0, agreed - differed)
}

pub fn Tree.members(self) -> List<PlayerId> {
  claim every player: PlayerId {
    result.count(member => member == player) == appearances(self, player)
  }

  match self {
    :leaf(group) => group
    :fork(_, right, wrong) => right.members() + wrong.members()
  }
}
