#!/bin/bash
# Suspends the built server past the deadlines of questions, a last call and a vote.
# The test runner sets PROGRAM and PORT.
set -e
trap 'kill -KILL "$pid" 2> /dev/null || true' EXIT

# Each player is a file descriptor.
ann=3 bo=4 cy=5 di=6 ed=7

say() { printf '%s\r\n' "${@:2}" >&"$1"; }
all_ready() { for player in $ann $bo $cy $di $ed; do say $player ready; done; }

# Reads player $1's connection up to a line that begins with $2.
hear() {
  while read -r -t 10 line <&"$1"; do
    if [[ $line == "$2"* ]]; then return; fi
  done
  echo "never heard: $2"
  exit 1
}

suspend_server() { kill -STOP "$pid"; }
resume_late() { sleep 3; kill -CONT "$pid"; }

"$PROGRAM" --listen "127.0.0.1:$PORT" --seconds 2 &
pid=$!
server="/dev/tcp/127.0.0.1/$PORT"
for _ in $(seq 100); do
  (exec 3<> "$server") 2> /dev/null && break
  sleep 0.1
done
exec 3<> "$server" 4<> "$server" 5<> "$server" 6<> "$server" 7<> "$server"

for name in ann bo cy di ed; do
  say "${!name}" "join $name"
  hear "${!name}" "Welcome, $name."
done
say $ann 'ask one? | *y | n'
hear $ann 'Got it.'
all_ready

hear $ann 'Q1, set by ann'
suspend_server
say $bo a
say $cy a
say $di b
say $ed b
resume_late
for player in $bo $cy $di $ed; do hear $player 'You answered'; done
hear $ann 'ann earns 4 points'
all_ready

hear $ann 'Nothing is left to ask.'
suspend_server
say $bo scores
say $cy who
say $ed 'dispute 1 wrong'
resume_late

hear $ann 'Vote on Q1.'
suspend_server
for player in $bo $cy $di $ed; do say $player strike; done
resume_late
hear $ann 'Q1 is struck (4 to strike, 0 to keep, 0 silent)'
say $ann 'ask two? | *y | n'
hear $ann 'Got it.'
all_ready

# The rest of a full room has yet to be accepted when the server resumes.
hear $ann 'Q2, set by ann'
suspend_server
latecomers=()
for number in $(seq 95); do
  exec {player}<> "$server"
  say $player "join p$number" a
  latecomers+=($player)
done
resume_late
for player in "${latecomers[@]}"; do hear $player 'You answered'; done

kill "$pid"
wait "$pid"
