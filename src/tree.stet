// The tree of shared knowledge. Each group forks at the earliest question that divides it, until
// those who are left together look alike.
import ./history { History }
import ./roster { PlayerId }
import ./round { Pair, Round }

pub type Tree = leaf(List<PlayerId>) | fork(divider: Frozen<Round>, right: Tree, wrong: Tree)

// A player who answered nothing has shown no knowledge to share, and is left out.
pub fn of(history: History, player_count: Size) -> Tree {
  players = List.filled_by(player_count, player => PlayerId(player))
  grow(history, players.filter(player => history.has_heard_from(player)))
}

spec fn appearances(tree: Tree, player: PlayerId) -> Int {
  match tree {
    :leaf(group) => group.count(member => member == player)
    :fork(_, right, wrong) => appearances(right, player) + appearances(wrong, player)
  }
}

spec fn leaves_look_alike(tree: Tree, history: History) -> Bool {
  match tree {
    :leaf(group) => every first in group {
      every second in group {
        every played in history.rounds { not played.value.tells_apart(Pair { first, second }) }
      }
    }
    :fork(_, right, wrong) =>
      leaves_look_alike(right, history) and leaves_look_alike(wrong, history)
  }
}

fn grow(history: History, group: [PlayerId]) -> Tree {
  // **The tree.** Nobody is lost or repeated, or shares a leaf with one they were told apart from.
  claim every player: PlayerId {
    appearances(result, player) == group.count(member => member == player)
  }

  claim leaves_look_alike(result, history)

  divider =
    history.rounds.first_where(played => divides(played.value, group)) else return :leaf(copy group)

  var right = List<PlayerId>(), wrong = List<PlayerId>()
  for member in group {
    guide = guide_for(history, divider.value, group, member)
    if divider.value.is_right(guide) { right.push(member) } else { wrong.push(member) }
  }

  // allow(may-not-terminate): the divider sends a member each way, so both groups are smaller.
  :fork(divider, grow(history, right), grow(history, wrong))
}

fn divides(played: Round, group: [PlayerId]) -> Bool {
  group.any(member => played.is_right(member)) and group.any(member => played.is_wrong(member))
}

// Whose answer decides a member's branch. One who gave none, such as the author, follows whoever
// is most like them.
fn guide_for(history: History, divider: Round, group: [PlayerId], member: PlayerId) -> PlayerId {
  if divider.has_answered(member) { return member }
  answerers = group.filter(other => divider.has_answered(other))
  answerers.max_by(other => likeness(history, Pair { first: member, second: other }))
    else panic("a question that divides a group has answers from it")
}

// Looking alike counts first, and then how much more often the two agreed than differed.
fn likeness(history: History, pair: Pair) -> (Bool, Int) {
  var agreed = 0, differed = 0
  for played in history.rounds {
    if not played.value.has_answered(pair.first) or not played.value.has_answered(pair.second) {
      continue
    }

    if played.value.tells_apart(pair) { differed += 1 } else { agreed += 1 }
  }

  (differed == 0, agreed - differed)
}

pub fn Tree.members(self) -> List<PlayerId> {
  match self {
    :leaf(group) => group
    :fork(_, right, wrong) => right.members() + wrong.members()
  }
}
