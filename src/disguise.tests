// Makes a second evening that one player shouldn't be able to tell from the first.
import ./evenings { Action, Letter, Seat, Step }

// Changes every secret of the other players that's still a secret when the steps end. `news` has
// what ann heard after each step.
pub fn disguised(steps: [Step], news: [Text], viewer: Seat) -> List<Step> {
  lines = news.join("").lines()
  last_close = news.find_last_where(closes_something) else 0
  var changed = copy steps
  for at, step in steps {
    if step.seat == viewer { continue }

    // Changing only some of them makes players who agreed differ, and the other way around.
    shift = (at + at / 3) % 3
    changed[at].action = match step.action {
      :ask(topic, right_choice) => {
        words = ": Topic {topic}?"
        if lines.any(line => line.starts_with("Answer to ") and line.ends_with(words)) { continue }
        is_open = lines.any(line => line.starts_with("Q") and line.ends_with(words))
        :ask(if is_open { topic } else { 9_999 - topic }, (right_choice + 1 + at % 2) % 3)
      }
      :answer(letter) if at > last_close and letter is not :d =>
        :answer(Letter.all[(Int(letter) + shift) % 3])
      :vote(is_strike) if at > last_close and shift > 0 => :vote(not is_strike)
      else => continue
    }
  }

  changed
}

// An announcement follows a blank line, unlike the same words in a motion or a reply to `show`.
fn closes_something(heard: Text) -> Bool {
  "\n{heard}".contains("\n\nAnswer to ") or heard.contains(" to strike, ")
}

// The viewer comes back on a new connection, and asks about everything.
pub fn prying_steps(viewer: Seat) -> List<Step> {
  var actions: List<Action> = [:arrive, :answer(:d), :ready]
  for query in evenings.Query.all { actions.push(:query(query)) }
  for number in 1..=9 { actions += [:show(number), :dispute(number)] }
  actions.map(action => Step { seat: viewer, action })
}

// Gives each `seed` its own draw for order, and each `salt` its own keys.
pub shared type Lots { pub salt: u8, pub seed: Int, pub keys_made: u8 = 0 }

pub Lots is Random {
  fn below(edit self, n: Int) -> Int { @seed % n }

  fn bytes(edit self, n: Int) -> List<u8> {
    @keys_made += 1
    List.filled(n, @keys_made ^ @salt)
  }
}
