#!/bin/bash
# Plays a short quiz against the built server, over real sockets and on the real clock.
source "$(dirname "$0")/client.sh" || exit 1
patience=30

start_server --questions 1 --seconds 10
gather ann bo cy
say $ann 'ask Capital of Australia? | Sydney | *Canberra | Perth'
hear $ann 'Got it. You can bring 0 more.'
all_ready

hear $bo 'Q1, set by ann: Capital of Australia?'
say $bo b
say $cy a
hear $bo 'ann earns 1 point for telling apart bo/cy.'

# A latecomer looks in.
connect di
say $di 'join di'
hear $di 'Q1, set by ann: Capital of Australia? Answer: b) Canberra'
say $di quit
hear $di 'Goodbye.'

say $cy 'dispute 1 it ought to be Sydney'
all_ready
hear $bo 'Vote on Q1.'
say $bo keep
say $cy strike
hear $bo 'Q1 stands (1 to strike, 1 to keep, 0 silent).'
all_ready

# Nobody types now, so the last call has to end by the clock.
hear $bo '|-- right: bo'
hear $bo "The Setter's Prize goes to ann!"

stop_server
