// The short quiz in README.md, played as it's written there.
import server/scenarios
import ./club { hear, say, with_server }

with scenarios

const readme: Str = embed "../../README.md"

// The lines from the server's greeting to the blank one before the next heading.
fn sample_quiz() -> List<Text> {
  lines = readme.lines()
  start = lines.find_where(line => line.starts_with("    The Setter's Prize. Type:"))
    else panic("README.md has no sample quiz")
  length = lines[start..].find_where(line => line.starts_with("#")) else panic("it has no end")
  lines[start..start + length - 1].map(line => copy line.trim_prefix("    "))
}

fn without_key(line: Str) -> Text {
  if line.starts_with("  rejoin ") { "  rejoin KEY" } else { line }
}

test "the quiz in README.md runs as shown" {
  shown = sample_quiz()
  expect shown.last() == "The Setter's Prize goes to ann!"
  with_server(() => {
    var screen = hear("ann")
    for line in shown {
      (name, some(typed)) = line.cut_text("> ") else continue
      reply = say(name, typed)
      screen += "{line}\n{if name == "ann" { reply } else { hear("ann") }}"
    }

    expect screen.lines().map(without_key) == shown.map(line => without_key(line))
  })
}
