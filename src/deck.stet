// The questions that haven't been asked yet, and the order in which they come up.
import random
import ./limits
import ./question { Question }
import ./refusal { Refusal }
import ./roster { PlayerId }

pub type Allowance = Int where 1 <= it <= limits.max_questions_each
pub type LapSize = Int where 1 <= it <= limits.max_lap_size

// The first `dealt_count` of the unasked questions are in this lap. `asked_count` is how many have
// been drawn, which decides both whose turn it is and how the rest are numbered.
data Hand { unasked: List<Frozen<Question>> = [], dealt_count: Size = 0, asked_count: Size = 0 }

// All that the room may know about a hand.
data Outline { author: PlayerId, unasked_count: Size, dealt_count: Size, asked_count: Size }

pub type Deck {
  pub readonly allowance: Allowance,
  pub readonly lap_size: LapSize?,  // With none, nothing is dealt, and each draw is its own lap.
  pub readonly lap: Int = 0,        // that of the latest draw
  rng: random.Rng,
  hands: Map<PlayerId, Hand> = Map(),
}
  claim every _, hand in @hands { hand.dealt_count <= hand.unasked.size }
  claim every _, hand in @hands { hand.dealt_count == 0 or @lap_size is not none }

pub fn Deck.new(allowance: Allowance, seed: Int, lap_size: LapSize? = none) -> Deck {
  Deck { allowance, lap_size, rng: random.new(seed) }
}

pub fn Deck.unasked(self, author: PlayerId) -> List<Frozen<Question>> {
  hand = @hands.get(author) else return []
  hand.unasked
}

pub fn Deck.dealt_count(self, author: PlayerId) -> Size {
  hand = @hands.get(author) else return 0
  hand.dealt_count
}

pub spec fn Deck.dealt(self, author: PlayerId) -> [Frozen<Question>] {
  @unasked(author)[..@dealt_count(author)]
}

pub fn Deck.asked_count(self, author: PlayerId) -> Size { @hands.get(author)?.asked_count else 0 }

// An author's questions are numbered from 1, including those that have been asked. This is the
// number that `mine` and `drop` give their first unasked one.
pub fn Deck.first_number(self, author: PlayerId) -> Int { @asked_count(author) + 1 }

// Where the question with this number is among the author's unasked ones, if it's there at all.
pub spec fn Deck.place_of(self, author: PlayerId, number: Int) -> Int {
  number - @asked_count(author) - 1
}

// The question that `mine` lists with this number.
pub spec fn Deck.numbered(self, author: PlayerId, number: Int) -> Frozen<Question>? {
  at = @place_of(author, number)
  if 0 <= at < @unasked(author).size { @unasked(author)[at] } else { none }
}

// The two differ at most in what their questions say.
pub spec fn Deck.looks_like(self, other: Deck) -> Bool {
  @allowance == other.allowance
    and @lap_size == other.lap_size
    and @lap == other.lap
    and identical(@rng, other.rng)
    and @hands.keys() == other.hands.keys()
    and every author: PlayerId {
      match (@hands.get(author), other.hands.get(author)) {
        (some(hand), some(twin)) => hand.unasked.size == twin.unasked.size
          and hand.dealt_count == twin.dealt_count
          and hand.asked_count == twin.asked_count
        (none, none) => true
        else => false
      }
    }
}

fn Deck.outlines(self) -> List<Outline> {
  @hands.map((author, hand) => Outline {
    author,
    unasked_count: hand.unasked.size,
    dealt_count: hand.dealt_count,
    asked_count: hand.asked_count,
  })
}

pub fn Deck.size(self) -> Int {
  claim result >= 0
  claim (result == 0) == every author: PlayerId { @unasked(author).is_empty() }

  @outlines().sum(hand => hand.unasked_count)
}

// How many dealt questions are left to draw.
pub fn Deck.dealt_size(self) -> Int {
  claim result >= 0
  claim (result == 0) == every author: PlayerId { @dealt_count(author) == 0 }

  @outlines().sum(hand => hand.dealt_count)
}

pub proof fn outlines_are_public(pile: Deck, twin: Deck) {
  require pile.looks_like(twin)
  claim pile.outlines() == twin.outlines()
}

// Returns how many more the author may add.
pub fn Deck.add(edit self, author: PlayerId, take written: Question) -> ignorable Int {
  edit hand = @hands.get_or_insert(author, Hand {})
  room_left = @allowance - hand.asked_count - hand.unasked.size
  if room_left <= 0 { fail Refusal.allowance_used }
  hand.unasked.push(Frozen.of(written))
  room_left - 1
}

pub fn Deck.withdraw(edit self, author: PlayerId, number: Int) {
  first = @first_number(author)
  edit hand = @hands.get(author) else fail Refusal.not_in_hand
  if not first <= number < first + hand.unasked.size { fail Refusal.not_in_hand }

  at = number - first
  if at < hand.dealt_count { fail Refusal.already_dealt }
  _ = hand.unasked.remove(at)
}

// Early questions have the most pairs to win. So the next author is drawn by lot from those who
// have had the fewest turns.
fn next_author(outlines: [Outline], edit rng: random.Rng) -> PlayerId? {
  // If no dealt question is left, the coming deal will include everyone who has an unasked one.
  is_mid_lap = outlines.any(hand => hand.dealt_count > 0)
  waiting =
    outlines.filter(hand => if is_mid_lap { hand.dealt_count > 0 } else { hand.unasked_count > 0 })
  fewest = try waiting.map(hand => hand.asked_count).min()
  drawn = rng.choice(waiting.filter(hand => hand.asked_count == fewest))
    else panic("someone has had the fewest turns")
  drawn.author
}

fn Deck.begin_lap(edit self) {
  claim @hands.keys() == (old @hands).keys()
  claim every author: PlayerId {
    @hands.get(author) == match ((old @hands).get(author), @lap_size) {
      (some(hand), some(size)) => Hand { ..hand, dealt_count: min(size, hand.unasked.size) }
      (hand, _) => hand
    }
  }

  @lap += 1
  lap_size = @lap_size else return
  for _, edit hand in @hands { hand.dealt_count = min(lap_size, hand.unasked.size) }
}

// An author's questions come in the order that they wrote them.
pub fn Deck.draw(edit self) -> (PlayerId, Question)? {
  claim (result is none) == ((old self).size() == 0)
  claim @hands.keys() == (old @hands).keys()
  claim @lap == old @lap + Int(result is not none and (old self).dealt_size() == 0)
  claim every player: PlayerId {
    @asked_count(player)
      == (old self).asked_count(player) + Int(result is some((drawn, _)) and drawn == player)
  }

  // The drawn question is the first of its author's, and no other leaves a hand.
  claim every player: PlayerId {
    (old self).unasked(player)
      == if result is some((author, drawn)) and author == player {
        [Frozen.of(drawn)] + @unasked(player)
      } else {
        @unasked(player)
      }
  }

  // **Numbers don't move.** A draw takes one question away, and the rest keep their numbers.
  claim every player: PlayerId, number: Int {
    is_drawn = result is some((drawn, _)) and drawn == player and number == @asked_count(player)
    @numbered(player, number) == if is_drawn { none } else { (old self).numbered(player, number) }
  }

  author = try next_author(@outlines(), edit @rng)
  if @dealt_size() == 0 { @begin_lap() }
  edit hand = @hands.get(author) else panic("a waiting author has a hand")
  hand.asked_count += 1
  if @lap_size is not none { hand.dealt_count -= 1 }
  (author, hand.unasked.remove(0).value)
}

// For claims, which can't call `draw`. Returns who would be drawn, and the deck that would be left.
pub fn Deck.after_draw(self) -> (PlayerId?, Deck) {
  var pile = copy self
  author = pile.draw().map(((drawn, _)) => drawn)
  (author, pile)
}

pub proof fn draws_are_public(pile: Deck, twin: Deck) {
  require pile.looks_like(twin)
  claim if pile.after_draw() returns one and twin.after_draw() returns other {
    one.0 == other.0 and one.1.looks_like(other.1)
  }

  outlines_are_public(pile, twin)
  prove pile.dealt_size() == twin.dealt_size()
  if pile.after_draw() returns one and twin.after_draw() returns other {
    prove one.0 == other.0
    prove every author: PlayerId { one.1.asked_count(author) == other.1.asked_count(author) }
    prove one.1.lap == other.1.lap
    prove one.1.hands.keys() == other.1.hands.keys()
    prove every author: PlayerId { one.1.hands.has(author) == other.1.hands.has(author) }
    prove every author: PlayerId { one.1.dealt_count(author) == other.1.dealt_count(author) }
    prove every author: PlayerId { one.1.unasked(author).size == other.1.unasked(author).size }
  }
}
