// Joining, leaving and rejoining, and connections that misbehave.
import tasks
import server/scenarios { checkpoint, close, send_sigterm, wait, write_bytes }
import ./club { gather, hear, join, one_question, say, with_server }

with scenarios

test "players see each other come and go" {
  with_server(() => {
    expect hear("ann").starts_with("The Setter's Prize. Type: join NAME")
    join("ann")
    expect say("bo", "\njoin ANN").contains("Sorry, that name is taken.")
    join("bo")
    close("bo")
    expect hear("ann") == "bo joined.\nbo left.\n"
  })
}

test "of several who ask for one name at once, one gets it" {
  with_server(() => {
    replies = simulate(only: [], () => tasks.map_index(3, i => say("client-{i}", "join ann")))
    expect replies.count(reply => reply.contains("Welcome")) == 1
    expect replies.count(reply => reply.contains("taken")) == 2
  })
}

test "only a player's key gets their place back" {
  with_server(() => {
    rejoin = join("ann")
    join("bo")
    expect say("ann", "quit").ends_with("Goodbye.\n")
    expect say("bo", "who").contains("ann  away")

    expect say("thief", "join ann").contains("that name is taken")
    guess = write_bytes("thief", "rejoin {"0".repeat(32)}\n", 1s)
    expect guess.bytes() == "Sorry, nobody has that key.\n" and guess.is_closed()

    expect say("phone", rejoin).contains("Welcome back, ann.")
    expect hear("bo") == "ann is back.\n"
  })
}

test "a player who rejoins from several places at once is left with one connection" {
  with_server(() => {
    rejoin = join("ann")
    join("bo")
    replies = simulate(only: [], () => tasks.map_index(3, i => say("phone-{i}", rejoin)))
    expect hear("ann").ends_with("You've rejoined from somewhere else.\n")
    heard = tasks.map_index(3, i => replies[i] + hear("phone-{i}"))
    expect heard.count(text => text.contains("somewhere else")) == 2
    expect say("bo", "who").starts_with("Players:\n  ann  here")
  })
}

test "a full quiz refuses a newcomer, whose connection can still be used to rejoin" {
  with_server(() => {
    rejoins = gather([], List.filled_by(100, number => "p{number}"))
    _ = say("p0", "quit")
    _ = hear("late")
    expect say("late", "join late") == "Sorry, the quiz already has 100 players.\n"
    expect say("late", rejoins["p0"]).starts_with("Welcome back, p0.\n")
  })
}

test "a stranger's lines don't run" {
  with_server(() => {
    reply = write_bytes("stranger", "EHLO there\njoin ann\n", 1s)
    expect reply.bytes().contains("you have to join first") and reply.is_closed()
    join("ann")
  })
}

test "a bad line doesn't cost a player their seat" {
  with_server(() => {
    join("ann")
    expect say("ann", "hlep") == "Sorry, I didn't follow that. Type help for the commands.\n"
    expect say("ann", "x".repeat(each(2_001, 3_000_000)))
      == "Sorry, a line can have at most 2000 bytes.\n"
    join("bo")
    expect hear("ann") == "bo joined.\n"
  })
}

test "lines that are sent just before a hang-up still run" {
  with_server(() => {
    rejoin = join("ann")
    scenarios.main_host().pause(1s)
    _ = write_bytes("ann", "{"who\n".repeat(40)}ask One? | *x | y\n", 0s)
    close("ann")
    wait(2s)
    expect say("phone", "{rejoin}\nmine").ends_with("  1. One? | *x | y\n")
  })
}

test "a line doesn't run if it follows quit, or if a hang-up cuts it short" {
  with_server(() => {
    rejoin = gather(one_question)["bo"]
    _ = hear("bo")
    expect say("bo", "ask two? | *y | n\nquit\nask three? | *y | n")
      == "Got it. You can bring 2 more.\nGoodbye.\n"

    expect say("phone", rejoin).contains("Welcome back, bo.")
    _ = write_bytes("phone", "ask four? | *y | n", 1s)
    close("phone")
    expect say("tablet", rejoin).contains("Welcome back, bo.")
    expect say("tablet", "mine") == "Your unasked questions:\n  1. two? | *y | n\n"
  })
}

test "a player may be silent for hours, but not in the middle of a line" {
  with_server(() => {
    join("ann")
    join("bo")
    _ = write_bytes("bo", "x".repeat(each(1, 3_000)), 1s)
    wait(2h)
    expect hear("ann") == "bo joined.\nbo left.\n"
  })
}

test "a stranger may be silent for five minutes, and no longer" {
  with_server(() => {
    _ = hear("stranger")
    expect not write_bytes("stranger", "", 295s).is_closed()
    expect write_bytes("stranger", "", 10s).is_closed()
  })
}

test "a player who falls too far behind is told so, disconnected, and can come back" {
  with_server(() => {
    (slow, busy) = (join("slow"), join("busy"))
    _ = write_bytes("slow", "help\n".repeat(500), 0s)  // The replies fill the connection.
    for visit in 0..510 {
      _ = write_bytes("visit-{visit}", "{busy}\nquit\n", 10ms)
      close("visit-{visit}")
    }

    backlog = write_bytes("slow", "", 5s)
    expect backlog.bytes().ends_with("You fell too far behind.\n") and backlog.is_closed()
    expect say("phone", slow).contains("Welcome back, slow.")
  })
}

test "a shutdown doesn't wait for an idle player" {
  with_server(() => {
    join("ann")
    since = checkpoint()
    send_sigterm()
    expect since.exit_codes() == [0]
    expect checkpoint().at - since.at < 1000
    expect hear("ann") == "The server is stopping. Goodbye.\n"
  })
}
