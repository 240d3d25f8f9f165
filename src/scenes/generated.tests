// Generated evenings, which are checked against a scorer, and against a disguised copy.
import sim
import server/scenarios
import ./club { main_with_lots }
import ../disguise { disguised, prying_steps }
import ../evenings { Clients, Evening, LapSize, Seat, Step }
import ../main
import ../scorer { Scorer }

with scenarios

fn check_with_scorer(evening: Evening, lap_size: LapSize?) {
  scenarios.run(main.main, settings: evenings.settings(lap_size), () => {
    var clients = Clients(), watcher = Scorer(lap_size)
    for step in evening.steps() + evenings.closing_steps() {
      if not clients.can_take(step) or (watcher.is_over and step.action is :wait) { continue }
      reply = clients.take_step(step)
      watcher.see_step(step, reply)
      heard = List.filled_by(5, seat => clients.listen(seat))
      watcher.hear(if step.seat == 0 { reply + heard[0] } else { heard[0] })
      expect not heard.any(text => scorer.is_catching_up(text))  // It's only ever in the reply.
    }

    expect watcher.is_over
  })
}

test "every result, verdict, standing, tree and prize follows from what was typed" (
  evening: Evening,
) {
  set_time_limit(120s)
  check_with_scorer(evening, none)
}

test "with laps, every deal, share and result follows from what was typed" (
  evening: Evening,
  lap_size: LapSize,
) {
  set_time_limit(120s)
  check_with_scorer(evening, lap_size)
}

// What ann and the viewer were sent after each step. The viewer's own key is blanked out.
data Transcript { news: List<Text> = [], seen: List<Text> = [] }

// Even two runs of the very same steps drift a few milliseconds apart, which can change how the
// time left is rounded. secrecy.stet proves that no secret moves a deadline.
fn without_seconds(heard: Str) -> Text {
  heard.split(' ')
    .map(word => {
      (number, after) = word.cut('s')
      if number.to_u64() is not none and after is some(rest) { "Ns{rest}" } else { copy word }
    })
    .join(" ")
}

expect without_seconds("2 pairs within 3598s.\nin 9s, or") == "2 pairs within Ns.\nin Ns, or"

fn transcript_of(steps: [Step], viewer: Seat, salt: u8, lap_size: LapSize?) -> Transcript {
  var transcript = Transcript {}
  scenarios.run(() => main_with_lots(salt), settings: evenings.settings(lap_size), () => {
    var clients = Clients()
    for step in steps {
      var heard = List.filled(5, Text())
      if clients.can_take(step) { heard[step.seat] = clients.take_step(step) }
      for seat in 0..5 { heard[seat] += clients.listen(seat) }
      transcript.news.push(heard[0])
      own_key = clients.keys.get(viewer) else "KEY"
      transcript.seen.push(without_seconds(heard[viewer].replace(own_key, "KEY")))
    }
  })

  transcript
}

test "all that a player is sent is the same whatever the others' secrets" (
  evening: Evening,
  viewer: Seat,
  lap_size: LapSize?,
) {
  set_time_limit(120s)
  whole = evening.steps()
  steps = whole[..1 + Sim.below(whole.size)] + prying_steps(viewer)
  first = transcript_of(steps, viewer, 0x00, lap_size)
  second = transcript_of(disguised(steps, first.news, viewer), viewer, 0xff, lap_size)
  for at, seen in first.seen { expect seen == second.seen[at] }
}
