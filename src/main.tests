// The options. The other tests that run the real main are in scenes/, a file for each subject.
import server/scenarios
import ./scenes/club { join, say, with_server }

with scenarios

test "--questions sets how many each may bring" {
  allowance = each(1, 10)
  with_server("--questions {allowance}", () => {
    join("ann")
    replies = say("ann", "ask Why? | *x | y\n".repeat(11))
    expect replies.count("Got it.") == allowance and replies.count("Sorry") == 11 - allowance
  })
}

// Returns what the server prints as it refuses the arguments.
fn complaint_about(arguments: Str) -> Text {
  var complaint = ""
  scenarios.run(main, autostart: false, () => {
    ended = scenarios.run_command(arguments)
    expect ended.exit_code == 2
    complaint = ended.stderr
  })

  complaint
}

test "--lap takes only 1 to 10" {
  size = each("0", "11", "x", "-1")
  expect complaint_about("--listen 127.0.0.1:8090 --lap {size}").contains("--lap")
}

test "--questions takes only 1 to 10" {
  complaint = complaint_about("--listen 127.0.0.1:8090 --questions {each(0, 11)}")
  expect complaint.lines().has("error: --questions must be 1 to 10")
}

test "--seconds takes only 1 to 86400" {
  complaint = complaint_about("--listen 127.0.0.1:8090 --seconds {each(0, 86_401)}")
  expect complaint.lines().has("error: --seconds must be 1 to 86400")
}

test "--listen is needed" {
  expect complaint_about("").lines().has("error: --listen is needed")
}

test "the server exits with 1 if its port is in use" {
  with_server(() => {
    expect scenarios.run_command("--listen 127.0.0.1:8090").exit_code == 1
  })
}
