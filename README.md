# The Setter's Prize

A quiz server for a club with no quizmaster. Everyone brings a few multiple-choice questions and answers everyone else's. A question earns its author a point for each pair of players that it's the first to tell apart, one right and the other wrong. The quiz ends with standings for answering, standings for setting, and a tree of shared knowledge.

## Running it

    stet build
    tmp/main --listen 127.0.0.1:7000

Players connect with any line-by-line client, such as nc or telnet. For other machines to reach it, listen on `0.0.0.0:7000`. `--questions N` sets how many questions each may bring (3 by default, at most 10), and `--seconds N` how long the room waits for a slow player (60). `--lap N` plays in laps, as described below.

A server holds one quiz of up to 100 players, in memory, and a restart begins a new one. Anyone who can reach it can join, under as many names as they like, and nothing is encrypted, so run it among friends.

## Playing

1. Type `join ann`. You're given a `rejoin` line, to use if you lose your connection.
2. Bring each question on one line, with a `*` on the right choice: `ask Capital of Australia? | Sydney | *Canberra | Perth`
3. Type `ready`. With three or more players, the quiz starts when all are ready, or 60 seconds after most are.
4. Answer each question with its letter. The result is shown for 10 seconds, or until all type `ready`.
5. To challenge a question, type `dispute 1 it ought to be Sydney`. All but its author then vote `strike` or `keep`.

`mine` lists your unasked questions, and `drop 2` takes one back. A question keeps its number when an earlier one is asked, and dropping one moves the later ones up.

`scores`, `alike` and `tree` show how things stand, and `help` lists the other commands. A result looks like this:

    Answer to Q1, set by ann: Capital of Australia?
        a) Sydney  <- cy
      * b) Canberra  <- bo
        c) Perth
    ann earns 1 point for telling apart bo/cy.
    2 pairs still look alike.

In the tree, each group forks at the earliest question that divides it:

    Q2: Symbol for tin?
    |-- right: bo
    `-- wrong: ann, cy, di, (ed)
        Q3: Who wrote Middlemarch?
        |-- right: ann, (ed)
        `-- wrong: (cy), di
    A (name) sat that question out, and follows the player most like them.

Letters from different scripts are different even if they look alike, so Latin `A` and Cyrillic `А` make two names, or two choices. Turkish case isn't known, so `Işık` and `IŞIK` are two names. A `|` always begins a choice, even in a question's words, and a line with a direction mark, such as U+200E or U+200F, is refused.

Invisible characters are dropped from a question and its choices, apart from these:

- any that attach to the end of an emoji, a symbol outside ASCII, or a letter of a script other than Latin, Greek and Cyrillic, such as a joiner or a variation selector
- U+200D just before an Arabic letter
- U+180E between Mongolian letters
- the U+FE0F of a keycap, such as 1️⃣

So two choices may still look the same, and the remedy is a dispute. NOTES.md has the finer rules.

## Catching up

A player who rejoins, or joins late, is sent the questions that they may have missed, before what's happening now:

    To catch you up:
      Q1, set by ann: Capital of Australia? Answer: b) Canberra (you said a)
      Q2, set by ann: Symbol for tin? Answer: a) Sn

The list starts at the last question that they answered, or else at the first. Of more than ten, it has the latest ten and counts the rest, which `show N` gives. Struck questions are left out. So is an open or held one, whose answer is still a secret. During a lap, they're also told which lap it is.

## Laps

Whoever is drawn first finds every pair unclaimed, so the draw can decide the prize. Use `--lap N`, from 1 to 10, if you'd rather it didn't. A lap has the next N questions of every author, and they count as asked at the same moment. A pair pays in the first lap that tells it apart, and its point is shared equally among that lap's questions that do.

    Lap 1: 2 questions, from ann, bo.
    ...
    ann earns 4.00 points so far for telling apart bo/di, cy/di, bo/ed, cy/ed.
    ...
    bo earns 2.00 points for telling apart ann/cy, cy/di, cy/ed.

ann's question has now fallen to 3.00, since bo's shares two of its pairs. Each sum is exact until it's rounded to the nearest hundredth, so an author's score may differ a little from the sum of their questions' figures. A dealt question can't be dropped, and one that's written after the deal waits for a later lap.

The first lap takes most of the points. So a lap as large as the allowance, as in `--questions 3 --lap 3`, lets every question count. A latecomer's questions miss that lap, and find little left.

With 100 players and 1,000 questions in one lap, `scores` took about 0.1 seconds, and the ending 0.3. The server works out one reply at a time, so at that size, ten players who ask for `scores` together keep the last of them waiting a second.

## When the network fails

The room is *short* if half or more of its players are cut off, or if just two are connected and another is cut off. Everyone who has been connected during a countdown, even one that stopped, or since the first question was due, is counted, unless they typed `quit`.

The quiz pauses if the room is short when a question (even the first), a vote or the last call is due, or when the last call ends. It also pauses if nobody answers a question, or nobody votes. That question or vote is held, with no result, and is put again first. `look` says why the quiz is paused, and names the missing players while the room is short.

It resumes once the room isn't short, and most of those who are connected have typed `ready`. Once it has been short for five time limits of the pause, without a break, those who are there can go on without the rest, who keep their places and can still rejoin. A question or a vote always needs two players.

The server can't tell a dead connection from a quiet player. So one answer or ballot is enough to close a question or a vote, and a silent last call still ends the quiz, unless the room is known to be short. A dead connection also counts as a player who isn't ready, until they rejoin or it times out.

## When the server is held up

An answer, a ballot or a last-call dispute that reaches the server before its deadline counts, even if the server is busy or suspended as the deadline passes. It reads what has arrived before it closes anything, and takes a line if it can't tell whether that came in time. So it may close up to two seconds after it has caught up. Usually that takes about a hundredth of a second.

Each player's lines are still run in order. The server looks a megabyte ahead in those, so an answer isn't found behind more of its sender's own unanswered lines than that.

## What's proved

The proofs cover the rules of the game. For every rule below, these parts are only tested:

- **Reading what's typed,** including which choice the author starred, and that the star leaves no mark on its words.
- **Wording and delivering** what players are told.
- **Keeping track of players:** whose key is whose, and who is connected, has quit or has typed `ready`. A player here is a name, so nothing stops one person from being two.
- **Checking in time.** The rules for time and pauses say what happens when the server checks the quiz. That it checks at each deadline, and whenever a player acts, comes or goes, isn't proved. Nor is it that every line which had arrived by a deadline is read before that check.

A question *stands* once it has closed, unless it's struck. The *history* is the standing questions, with their answers.

### Scores

- **Authors sit out.** A question never holds an answer from its author, and tells apart no pair that includes them. (round.stet)
- **Answering.** A player scores one for each standing question where they chose the right answer. (history.stet)
- **Setting.** Without laps, an author scores one for each pair that their questions were the first to tell apart. With or without laps, each pair that's been told apart pays exactly one point in all, before rounding. (history.stet, quiz.stet)
- **Shares.** A pair pays in the first lap that tells it apart, and its point is split equally among that lap's standing questions that do. A question or an author earns the exact sum of their shares, rounded once to the nearest hundredth, with halves going up. The order of questions within a lap changes no score. (history.stet, shares.stet)
- **Standings.** Each lists every player once, highest score first, and equal scores share a place. The prize goes to each author who has scored and whom nobody has beaten. (ranking.stet)
- **Striking** a question leaves the history as if it had never been asked, with every other question in the same lap. Scores aren't stored, and are worked out from the history. (history.stet)
- **The tree** has each player who answered a standing question once, and nobody else. Two players who were told apart never share a leaf, and nobody is on the other side of a fork from their answer. That it forks at the earliest question, and whom a player who sat out follows, are only tested. (tree.stet)

### Questions and votes

- **Nobody acts for you.** A command acts for the player whose connection it came on, and not once that connection has quit or been replaced. No command changes the history, or anyone else's answer, ballot or unasked questions. (commands.stet, room.stet, main.stet)
- **One answer, one ballot.** While a question or a vote is open, anyone but the question's author has their first valid answer or ballot taken, and never a second. Nothing else answers or votes for them. (commands.stet, quiz.stet)
- **No question is lost.** It stays its author's until they drop it or it's asked, unchanged and in their name. It enters the history as it closes. Once the quiz is over, the history never changes. (commands.stet, quiz.stet)
- **Numbers don't move.** Asking a question changes the number of no other. A `drop N` that's accepted removes just the sender's unasked question with that number. That `mine` shows those numbers is only tested. (deck.stet, commands.stet, quiz.stet)
- **Votes.** A question is struck exactly when more than half of its voters, each counted once, vote to strike it. That a dispute leads to a vote, on the question that it named, and only once, is only tested. (quiz.stet, vote.stet)
- **Dealing.** A lap is dealt exactly when a new question opens with no dealt one left, and never while a vote is waiting. It takes the first N unasked questions of every author, or all if they have fewer. Only dealt questions are asked, no command adds or removes one, and each is scored in its own lap, even if it's held. That the draw favors those with the fewest turns is only tested. (quiz.stet, commands.stet)

### Time and pauses

- **Time.** A question or a vote stays open until its whole time limit is up, or everyone in the room has acted. No command changes that limit. After a result, nothing opens for 10 seconds unless all are ready. No question or vote opens with fewer than two players connected. (quiz.stet)
- **What a deadline waits for.** The commands that it waits for are exactly the answers, ballots and last-call disputes that would be taken. Finding them among the unread lines is only tested. (commands.stet)
- **Silence.** A question or a vote is held exactly if it would close with no answer or ballot. There's no result, and no score changes. It's the next to open, and costs its author no second turn. One answer or ballot is enough to close it, however many players are cut off. (quiz.stet)
- **Pauses.** The quiz pauses and resumes as "When the network fails" says. Nothing opens while the room is short, not even the first question, unless that has lasted five time limits of a pause, without a break. Until then, nothing is put to just two players while anyone is cut off. That doesn't count those who quit, who were cut off before the start without having been connected during a countdown, or whom the rest have already gone on without, until they rejoin. (quiz.stet)
- **The end.** The quiz ends only when the last call has had its whole time limit, or all have been ready during it. Nothing can be left to ask or vote on, and the room can't be short. (quiz.stet)

### What players learn

- **Secrets.** Nothing that a player is told in reply to a command, in a catch-up list, or as the quiz moves on depends on these: the right choice of an open or held question, the others' answers to an open question, their ballots, or what their unasked questions say. Opening a question lets out only its words, closing it only its answers, and closing a vote only its count. (secrecy.stet)
- **What isn't secret.** Anyone can see who has answered or voted, and how many questions each player has left. A vote's count can give ballots away, as it does when they all agree. That keys stay secret, and that news of joining and leaving gives nothing away, are only tested. Nothing checks how long a reply takes.
- **Catching up.** A list covers the standing questions from the player's last answer on, and so none if they've answered the open one. It holds the latest ten in order, each with its right choice and the player's own answer, and counts the rest. It never holds an open or held question, and is the same whatever the others answered. It's addressed only to the connection on which that player joined or rejoined. (recap.stet, secrecy.stet, room.stet)

The proofs don't rule out a panic. Indexes and sums that the compiler can't prove are checked as the server runs, and a step that panics is undone.

## What's only tested

Everything else, including the options, when the quiz starts, the allowance, and players who act at the same time.

- Generated evenings are played on the real server, on a simulated network, with and without laps, with up to five players, strikes, late joiners, network failures, and dropped and replaced connections. Every deal, result, verdict, pause, standing, tree and prize that one of the players hears is compared with what a scorer works out by pencil from the lines that were typed. So is every player's catch-up list, which nobody else may be sent, and every reply to `mine`. (evenings.tests, scorer.tests, pencil.tests)
- Such evenings are also played twice, with the other players' keys and secrets changed. All that one player is sent has to be the same, but for their own key and the seconds left. (disguise.tests)
- The server is suspended at drawn moments of a question, a vote or a last call, while players act, ask for reports, stop reading, reconnect or hang up. All that they sent in time has to count. (main.tests)
- Drawn comings and goings before the start are compared with a separate record of who is expected. (quiz.tests)
- test/evening.sh plays a quiz on the built server, and test/held_up.sh suspends that past its deadlines. slow/largest.stet plays three quizzes of 100 players and 1,000 questions. In a single lap, each reply has to come within a second, and answers have to count while 30 players keep the server busy.
