// The options. The other tests that run the real main are in scenes/, a file for each subject.
import server/scenarios
import ./scenes/club { join, say, with_server }

with scenarios

test "--questions sets how many each may bring" {
  allowance = each(1, 10)
  with_server("--questions {allowance}", () => {
    join("ann")
    replies = say("ann", "ask Why? | *x | y\n".repeat(11))
    expect replies.count("Got it.") == allowance and replies.count("Sorry") == 11 - allowance
  })
}

test "--lap takes only 1 to 10" {
  size = each("0", "11", "x", "-1")
  scenarios.run(main, autostart: false, () => {
    ended = scenarios.run_command("--listen 127.0.0.1:8090 --lap {size}")
    expect ended.exit_code == 2 and ended.stderr.contains("--lap")
  })
}
