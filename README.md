# The Setter's Prize

A quiz server for a club with no quizmaster. Everyone brings a few multiple-choice questions and answers everyone else's. A question earns its author a point for each pair of players that it's the first to tell apart, one right and the other wrong. The quiz ends with standings for answering, standings for setting, and a tree of shared knowledge.

## Running it

    stet build
    tmp/main --listen 127.0.0.1:7000

Players connect with any line-by-line client, such as nc or telnet. For other machines to reach it, listen on `0.0.0.0:7000`. `--questions N` sets how many questions each may bring (3 by default, at most 10), and `--seconds N` how long the room waits for a slow player (60). `--lap N` plays in laps, as described below.

A server holds one quiz of up to 100 players, in memory, and a restart begins a new one. Anyone who can reach it can join, under as many names as they like, and nothing is encrypted, so run it among friends.

## Playing

1. Type `join ann`. You're given a `rejoin` line, to use if you lose your connection.
2. Bring each question on one line, with a `*` on the right choice: `ask Capital of Australia? | Sydney | *Canberra | Perth`
3. Type `ready`. With three or more players, the quiz starts when all are ready, or 60 seconds after most are.
4. Answer each question with its letter. The result is shown for 10 seconds, or until all type `ready`.
5. To challenge a question, type `dispute 1 it ought to be Sydney`. All but its author then vote `strike` or `keep`.

`scores`, `alike` and `tree` show how things stand, and `help` lists the other commands. A result looks like this:

    Answer to Q1, set by ann: Capital of Australia?
        a) Sydney  <- cy
      * b) Canberra  <- bo
        c) Perth
    ann earns 1 point for telling apart bo/cy.
    2 pairs still look alike.

In the tree, each group forks at the earliest question that divides it:

    Q2: Symbol for tin?
    |-- right: bo
    `-- wrong: ann, cy, di, (ed)
        Q3: Who wrote Middlemarch?
        |-- right: ann, (ed)
        `-- wrong: (cy), di
    A (name) sat that question out, and follows the player most like them.

Letters from different scripts are different even if they look alike, so Latin `A` and Cyrillic `А` make two names, or two choices. NOTES.md has the finer rules.

## Catching up

A player who rejoins, or joins late, is sent the questions that they may have missed, before what's happening now:

    To catch you up:
      Q1, set by ann: Capital of Australia? Answer: b) Canberra (you said a)
      Q2, set by ann: Symbol for tin? Answer: a) Sn

The list starts at the last question that they answered, or else at the first. Of more than ten, it has the latest ten and counts the rest, which `show N` gives. Struck questions are left out. So is an open or held one, whose answer is still a secret. During a lap, they're also told which lap it is.

## Laps

Whoever is drawn first finds every pair unclaimed, so the draw can decide the prize. Use `--lap N`, from 1 to 10, if you'd rather it didn't. A lap has the next N questions of every author, and they count as asked at the same moment. A pair pays in the first lap that tells it apart, and its point is shared equally among that lap's questions that do.

    Lap 1: 2 questions, from ann, bo.
    ...
    ann earns 4.00 points so far for telling apart bo/di, cy/di, bo/ed, cy/ed.
    ...
    bo earns 2.00 points for telling apart ann/cy, cy/di, cy/ed.

ann's question has now fallen to 3.00, since bo's shares two of its pairs. Each sum is exact until it's rounded to the nearest hundredth, so an author's score may differ a little from the sum of their questions' figures. A dealt question can't be dropped, and one that's written after the deal waits for a later lap.

The first lap takes most of the points. So a lap as large as the allowance, as in `--questions 3 --lap 3`, lets every question count. A latecomer's questions miss that lap, and find little left.

With 100 players and 1,000 questions in one lap, `scores` took about 0.1 seconds, and the ending 0.3. The server works out one reply at a time, so at that size, ten players who ask for `scores` together keep the last of them waiting a second.

## When the network fails

The quiz pauses if half or more of its players are cut off when a question, a vote or the last call is due, or when the last call ends. Players who typed `quit`, or left before the start, aren't counted. It also pauses if nobody answers a question, or nobody votes. That question or vote is held, with no result, and is put again first. `look` says why the quiz is paused, and names the missing players while half or more are cut off.

It resumes once more than half are connected, and most of those have typed `ready`. Once half or more have been cut off for five time limits of the pause, without a break, those who are there can go on without the rest, who keep their places and can still rejoin. A question or a vote always needs two players.

The server can't tell a dead connection from a quiet player. So one answer or ballot is enough to close a question or a vote, and a silent last call still ends the quiz, unless half or more are known to be cut off. A dead connection also counts as a player who isn't ready, until they rejoin or it times out.

## What's proved

- **Authors sit out.** A question never holds an answer from its author, and tells apart no pair that includes them. (round.stet)
- **Scores.** A player's score for answering is the number of standing questions where they chose the starred answer. Without laps, an author's score is exactly the number of pairs that their questions were the first to tell apart. Each pair pays once: before any rounding, all the points add up to the number of pairs that no longer look alike. (history.stet, quiz.stet)
- **Shares.** A pair's point is split equally among the standing questions that tell it apart in the first lap that does, and those shares add up to exactly one point. What a question or an author earns is the exact sum of their shares, rounded once to the nearest hundredth, with halves going up. The same questions and answers in the same laps give everyone the same scores, in whatever order they were asked. (history.stet, shares.stet)
- **Dealing.** A lap is dealt exactly when a new question opens with no dealt one left, and never while a vote is waiting. It takes the first N unasked questions of every author, or all if they have fewer. No command adds a question to it or takes one out, and only dealt questions are asked. A question, even if it's held, enters the history in the lap that it was dealt in. That the draw favors those with the fewest turns, and what players are told of a lap, including `so far` and when it's over, are only tested. (quiz.stet, commands.stet)
- **Standings.** Each lists every player once with that score, highest first, and equal scores share a place. The prize goes to each author who has scored and whom nobody has beaten. (ranking.stet)
- **Striking** a question leaves the very history that there would have been without it, with every other question in the same lap. Scores aren't stored, and are worked out from that history. (history.stet)
- **Commands.** A command leaves the history, and the others' answers, ballots and unasked questions, as they were. The sender's own questions gain just the one that they bring, or lose just the one that they drop. While a question or a vote is open, anyone but its author has their first valid answer or ballot taken, and never a second. No other code can answer or vote for a player. (commands.stet, main.stet)
- **Connections.** A command acts for its connection's player, and only while the room has that connection down as theirs. Keeping that record, as players join, rejoin and quit, is only tested. (room.stet)
- **Time.** Each question, vote and last call is given the whole time limit, which no command changes. When the room checks, a question or a vote is closed or held exactly if its time is up or everyone in the room has acted. Nothing opens for 10 seconds after a result unless all are ready, and no question or vote opens with fewer than two players connected. The quiz ends only when a last call runs out or all are ready, with nothing left to ask or vote on, and more than half of the expected players connected. (quiz.stet)
- **Pauses.** Once the quiz has started, nothing opens while half or more of the expected players are cut off, unless it's paused and five time limits have run out. Those start when the room is found that short during the pause, and are canceled whenever it's found not to be. When the room checks, the quiz pauses and resumes exactly as described above. It gives up on a player who's cut off only as it starts, or as it resumes with half or more missing. Noticing who has dropped, quit or come back, checking each time that one does, and the words of a pause, are only tested. (quiz.stet)
- **Silence.** A question or a vote is held exactly if it would close with no answer or ballot. No result or verdict is announced, and no score changes. The very same one is the next to open, and costs no second turn. Every question that stands was answered by somebody. (quiz.stet)
- **Moving on** takes a question from its author only to ask it, unchanged and in their name. It enters the history as it closes, and leaves exactly when more than half of its voters, each counted once, vote to strike it. Once the quiz is over, the history never changes. That the room checks in time, who is in it, and which dispute comes up are only tested. (quiz.stet, vote.stet)
- **Catching up.** A list covers exactly the standing questions from the player's last answer on, and so none if they've answered the open one. It holds the latest ten in order, each with its right choice and the player's own answer, and counts the rest. It never holds an open or held question, and its text is the same whatever the others answered. It's made only for a player who joins or rejoins, and addressed only to their new connection. Reading the author's star, the list's wording, and delivering it are only tested. (recap.stet, secrecy.stet, room.stet)
- **The tree** has each player who answered a standing question once, and nobody else. No leaf holds two players who were told apart, and nobody is on the other side of a fork from their answer. That it forks at the earliest question, and whom a player who sat out follows, are only tested. (tree.stet)
- **Secrets.** No reply to a command, refusal of one, catch-up list or announcement of the quiz's next step depends on the right choice of an open or held question, on the others' answers or ballots while those are open, or on the others' unasked questions. Opening a question lets out only its words, holding it nothing, closing it only its answers, and closing a vote only its count. Who has answered or voted, and how many questions each has left or has in the lap, are public. A vote's count can still give ballots away, as it does when they all agree. The proof stops at the text, and whether it's for the sender or for everyone. Delivering it, joining and leaving, keeping keys secret, and that the author's star leaves no mark on the right choice's words are only tested. Nothing checks how long a reply takes. (secrecy.stet)

The proofs are about calls that return. A panic isn't ruled out: indexes and sums that the compiler can't prove are checked at run time, and a change that panics is dropped.

## What's only tested

Everything else, including reading lines, printing the scores and the tree, the draw, the allowance, waking at a deadline, and players who act at the same time.

- Generated evenings are played on the real server, on a simulated network, with and without laps, with up to five players, strikes, late joiners, network failures, and dropped and replaced connections. Every deal, result, verdict, pause, standing, tree and prize that one of the players hears is compared with what a scorer works out by pencil from the lines that were typed. So is every player's catch-up list, and nobody else may be sent it. (evenings.tests, scorer.tests, pencil.tests)
- Such evenings are also played twice, with the other players' keys and secrets changed. All that one player is sent has to be the same, but for their own key and the seconds left. (disguise.tests)
- test/evening.sh plays a quiz on the built server, and slow/largest.stet plays two of 100 players and 1,000 questions. One of those is a single lap, where each reply has to come within a second.
