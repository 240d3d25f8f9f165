#!/bin/bash
# Plays a short quiz against the built server, over real sockets and on the real clock.
# The test runner sets PROGRAM and PORT.
set -e
trap 'kill "$pid" 2> /dev/null || true' EXIT

# Each player is a file descriptor.
ann=3 bo=4 cy=5

say() { printf '%s\r\n' "$2" >&"$1"; }
all_ready() { for player in $ann $bo $cy; do say $player ready; done; }

# Reads player $1's connection up to a line that begins with $2.
hear() {
  while read -r -t 30 line <&"$1"; do
    if [[ $line == "$2"* ]]; then return; fi
  done
  echo "never heard: $2"
  exit 1
}

"$PROGRAM" --listen "127.0.0.1:$PORT" --questions 1 --seconds 10 &
pid=$!
server="/dev/tcp/127.0.0.1/$PORT"
for _ in $(seq 100); do
  (exec 3<> "$server") 2> /dev/null && break
  sleep 0.1
done
exec 3<> "$server" 4<> "$server" 5<> "$server"

for name in ann bo cy; do
  say "${!name}" "join $name"
  hear "${!name}" "Welcome, $name."
done
say $ann 'ask Capital of Australia? | Sydney | *Canberra | Perth'
hear $ann 'Got it. You can bring 0 more.'
all_ready

hear $bo 'Q1, set by ann: Capital of Australia?'
say $bo b
say $cy a
hear $bo 'ann earns 1 point for telling apart bo/cy.'

# A latecomer looks in.
di=6
exec 6<> "$server"
say $di 'join di'
hear $di 'Q1, set by ann: Capital of Australia? Answer: b) Canberra'
say $di quit
hear $di 'Goodbye.'

say $cy 'dispute 1 it ought to be Sydney'
all_ready
hear $bo 'Vote on Q1.'
say $bo keep
say $cy strike
hear $bo 'Q1 stands (1 to strike, 1 to keep, 0 silent).'
all_ready

# Nobody types now, so the last call has to end by the clock.
hear $bo '|-- right: bo'
hear $bo "The Setter's Prize goes to ann!"

kill "$pid"
wait "$pid"
