#!/bin/bash
# Suspends the built server past the deadlines of questions, a last call and a vote.
source "$(dirname "$0")/client.sh" || exit 1

suspend_server() { kill -STOP "$pid"; }
resume_late() { sleep 3; kill -CONT "$pid"; }

start_server --seconds 2
gather ann bo cy di ed
say $ann 'ask one? | *y | n'
hear $ann 'Got it.'
all_ready

hear $ann 'Q1, set by ann'
suspend_server
say $bo a
say $cy a
say $di b
say $ed b
resume_late
for player in $bo $cy $di $ed; do hear $player 'You answered'; done
hear $ann 'ann earns 4 points'
all_ready

hear $ann 'Nothing is left to ask.'
suspend_server
say $bo scores
say $cy who
say $ed 'dispute 1 wrong'
resume_late

hear $ann 'Vote on Q1.'
suspend_server
for player in $bo $cy $di $ed; do say $player strike; done
resume_late
hear $ann 'Q1 is struck (4 to strike, 0 to keep, 0 silent)'
say $ann 'ask two? | *y | n'
hear $ann 'Got it.'
all_ready

# The rest of a full room has yet to be accepted when the server resumes.
hear $ann 'Q2, set by ann'
suspend_server
latecomers=()
for number in $(seq 95); do
  connect player
  say $player "join p$number" a
  latecomers+=($player)
done
resume_late
for player in "${latecomers[@]}"; do hear $player 'You answered'; done

stop_server
