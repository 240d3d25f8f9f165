// setters-prize --listen HOST:PORT [--questions N] [--seconds N] [--lap N]
//
// Runs one quiz, which players reach with a line-by-line client such as nc.
import cli
import net
import tasks
import server/listener
import ./commands
import ./deck
import ./quiz { Quiz }
import ./recap
import ./room { Shared }
import ./secrecy
import ./talk
import ./timekeeper

// There's no other way to act for a player, so the claims of these two functions cover them all.
claim never uses Quiz.answer except [commands.carry_out]
claim never uses Quiz.cast except [commands.carry_out]
claim never uses Quiz.write except [commands.carry_out]
claim never uses Quiz.withdraw except [commands.carry_out]
claim never uses Quiz.dispute except [commands.carry_out]
claim never uses Quiz.mark_ready except [commands.carry_out]
claim never uses commands.carry_out except [room.Room.run]

// Only a player who has just joined or rejoined is caught up.
claim never uses recap.of except [room.Room.open_session]

type Seconds = Int where 1 <= it <= 86_400

data Options is cli.Cli {
  listen: net.Address,            // where players connect
  questions: deck.Allowance = 3,  // how many each player may bring
  seconds: Seconds = 60,          // how long the room waits for a slow player
  lap: deck.LapSize? = none,      // play in laps, of up to this many questions from each author
}

// The exit code is 2 for a bad option, and 1 for any other failure.
fn main() {
  Options { listen: address, questions, seconds, lap } = cli.read<Options>("setters-prize")
  settings = quiz.Settings {
    allowance: questions,
    time_limit: Duration.from_seconds(seconds),
    lap_size: lap,
  }

  with Shared = room.new(Quiz(settings, Random.below(Int.max_value()))) {
    has_listened = listener.serve(
      address.host,
      address.port,
      talk.options,
      port => Console.line("listening on {address.line_with_port(port)}"),
      connection => talk.handle_connection(edit connection),
      talk.send_goodbye,
      background: timekeeper.run,
    )
    if not has_listened { tasks.quit(1) }
  }
}
