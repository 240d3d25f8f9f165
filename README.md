# The Setter's Prize

A quiz server for a club with no quizmaster. Everyone brings a few multiple-choice questions and answers everyone else's. A question earns its author a point for each pair of players that it's the first to tell apart, one right and the other wrong. The quiz ends with standings for answering, standings for setting, and a tree of shared knowledge.

## Running it

    stet build
    tmp/main --listen 127.0.0.1:7000

Players connect with any line-by-line client, such as nc or telnet. For other machines to reach it, listen on `0.0.0.0:7000`. `--questions N` sets how many questions each may bring (3 by default, at most 10), and `--seconds N` how long the room waits for a slow player (60).

A server holds one quiz of up to 100 players, in memory, and a restart begins a new one. Anyone who can reach it can join, under as many names as they like, and nothing is encrypted, so run it among friends.

## Playing

1. Type `join ann`. You're given a `rejoin` line, to use if you lose your connection.
2. Bring each question on one line, with a `*` on the right choice: `ask Capital of Australia? | Sydney | *Canberra | Perth`
3. Type `ready`. With three or more players, the quiz starts when all are ready, or 60 seconds after most are.
4. Answer each question with its letter. The result is shown for 10 seconds, or until all type `ready`.
5. To challenge a question, type `dispute 1 it ought to be Sydney`. All but its author then vote `strike` or `keep`.

`scores`, `alike` and `tree` show how things stand, and `help` lists the other commands. A result looks like this:

    Answer to Q1, set by ann: Capital of Australia?
        a) Sydney  <- cy
      * b) Canberra  <- bo
        c) Perth
    ann earns 1 point for telling apart bo/cy.
    2 pairs still look alike.

In the tree, each group forks at the earliest question that divides it:

    Q2: Symbol for tin?
    |-- right: bo
    `-- wrong: ann, cy, di, (ed)
        Q3: Who wrote Middlemarch?
        |-- right: ann, (ed)
        `-- wrong: (cy), di
    A (name) sat that question out, and follows the player most like them.

NOTES.md has the finer rules.

## What's proved

- A question never holds an answer from its author, and tells apart no pair that includes them. It takes one answer from each other player, which no later answer changes. (round.stet)
- An author's score is exactly the number of pairs that their questions were the first to tell apart. Each pair pays once: all the points add up to the number of pairs that no longer look alike. (history.stet)
- Striking a question leaves the very history that there would have been without it. Scores aren't stored, and are worked out from that history. (history.stet)
- As the quiz moves on, a question enters the history when it closes, and leaves only when a vote on it is carried. (quiz.stet)
- A vote takes one ballot from each player and none from the author, and is carried exactly when more than half of its tally is for striking. Making the tally, including who counts as silent, is only tested. (vote.stet)
- Growing the tree loses and repeats nobody, and no leaf holds two players who were told apart. Who goes into it, and down which branch, is only tested. (tree.stet)

## What's only tested

Everything else: the standings for answering, that an open question's answers stay secret, that each command acts for the player who sent it, that what's printed matches the scores, the draw, the clock, rejoining, and players who act at the same time. Both kinds of score are compared with a pencil-and-paper model on generated quizzes. test/evening.sh plays a quiz on the built server, and slow/largest.stet plays one of 100 players and 1,000 questions.
