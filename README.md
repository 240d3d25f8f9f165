# The Setter's Prize

This is a quiz server for a club that has no quizmaster. Everyone brings a few multiple-choice questions, and answers everyone else's. A question earns its author a point for each pair of players that it's the first to tell apart, with one of them right and the other wrong. So a question that everyone knows earns nothing, and nor does one that nobody knows. The quiz ends with standings for answering, standings for setting, and a tree of shared knowledge. The best setter wins the prize.

## A short quiz

The host builds the server and starts it. It prints `listening on 127.0.0.1:7000`, and runs until it's stopped with Ctrl-C.

    stet build
    tmp/main --listen 127.0.0.1:7000

Each player connects with a line-by-line client, such as telnet or nc. A quiz needs three players, so to try it alone, run this in three more terminals:

    nc 127.0.0.1 7000

Below is a whole quiz as ann sees it. A line such as `bo> ready` means that bo types `ready` in his own terminal. Your `rejoin` line will have a different key. If you take longer than the server says, it goes on without you.

    The Setter's Prize. Type: join NAME (or, to come back: rejoin KEY)
    ann> join ann
    Welcome, ann. If you lose your connection, come back with this secret line:
      rejoin ffadea1b958ee049f0014eef1538612f
    Bring up to 3 questions, with a * on the right choice:
      ask Capital of Australia? | Sydney | *Canberra | Perth
    You earn a point for each pair of players that you're the first to tell apart,
    one right and the other wrong. Type help for the commands.
    We start once 3 or more are here, there's a question, and most have typed: ready
    bo> join bo
    bo joined.
    cy> join cy
    cy joined.
    ann> ask Capital of Australia? | Sydney | *Canberra | Perth
    Got it. You can bring 2 more.
    ann> ready
    ann is ready (1 of 3).
    bo> ready
    bo is ready (2 of 3).

    Most of the room is ready. We start in 60s, or when all type: ready
    cy> ready
    cy is ready (3 of 3).

    Q1, set by ann: Capital of Australia?
        a) Sydney
        b) Canberra
        c) Perth
    Everyone but ann: type a letter within 60s.
    bo> b
    cy> a

    Answer to Q1, set by ann: Capital of Australia?
        a) Sydney  <- cy
      * b) Canberra  <- bo
        c) Perth
    ann earns 1 point for telling apart bo/cy.
    2 pairs still look alike.
    We go on in 10s, or when all type: ready
    bo> ask Symbol for tin? | *Sn | Ti
    ann> ready
    You're ready (1 of 3).
    bo> ready
    cy> ready

    Q2, set by bo: Symbol for tin?
        a) Sn
        b) Ti
    Everyone but bo: type a letter within 60s.
    ann> a
    You answered a.
    cy> a

    Answer to Q2, set by bo: Symbol for tin?
      * a) Sn  <- ann, cy
        b) Ti
    bo earns nothing: no pair was told apart for the first time.
    2 pairs still look alike.
    We go on in 10s, or when all type: ready
    ann> ready
    You're ready (1 of 3).
    bo> ready
    cy> ready

    Nothing is left to ask. Last call for: dispute N REASON
    We finish in 60s, or when all type: ready
    ann> ready
    ann is ready (1 of 3).
    bo> ready
    bo is ready (2 of 3).
    cy> ready
    cy is ready (3 of 3).

    The quiz is over.

    Tree of shared knowledge:
      Q1: Capital of Australia?
      |-- right: bo
      `-- wrong: (ann), cy
      A (name) sat that question out, and follows the player most like them.

    Answering:
      1.  ann  1  of 1
      1.  bo   1  of 1
      1.  cy   1  of 2
    Setting:
      1.  ann  1
      2.  bo   0
      2.  cy   0

    The Setter's Prize goes to ann!

## Hosting

For other machines to reach the server, listen on `0.0.0.0:7000`. There are three more options:

- `--questions N` sets how many questions each player may bring, from 1 to 10. The default is 3.
- `--seconds N` sets the *time limit*, which is how long the room waits for a slow player, from 1 to 86,400. The default is 60.
- `--lap N` plays the quiz in laps, which are described below.

The server exits with code 2 if an option is wrong or `--listen` is missing, and with code 1 if it can't listen.

A server holds one quiz of up to 100 players, in memory, and a restart begins a new one. Anyone who can reach it can join, under as many names as they like, and nothing is encrypted, so run it among friends.

## Playing

1. Type `join` and a name, which is one word of up to 20 letters, digits, `-` or `_`. Keep the `rejoin` line that you're given, and type it on a new connection if you lose this one.
2. Bring each question with `ask`, on one line of up to 2,000 bytes. Give it two to six different choices, and put a `*` before the right one. You can join and bring questions until the quiz is over.
3. Type `ready`. Once there are three players and a question, and most are ready, a countdown of one time limit begins. The quiz starts when that runs out, or when all are ready.
4. Answer each question with its letter, unless it's your own. It closes when everyone has answered, or at the time limit. The result is shown for 10 seconds, or until all type `ready`.
5. Anyone, even its author, can challenge a question that has closed, as in `dispute 1 it ought to be Sydney`. It gets one vote, before the next question, in which all but its author type `strike` or `keep`. A struck question counts as never having been asked.
6. When nothing is left to ask, there's a last call for disputes, which lasts one time limit or until all type `ready`. After that, the scores are final.

`mine` lists your unasked questions, and `drop 2` takes one back. A question keeps its number when an earlier one is asked, and dropping one moves the later ones up.

`scores`, `alike` and `tree` show how things stand, and `help` lists the other commands. In the tree, each group of players forks at the earliest question that divides it. A player who sat that question out is shown in brackets, and follows the player most like them.

## Laps

Whoever is drawn first finds every pair unclaimed, so the draw can decide the prize. Use `--lap N`, from 1 to 10, if you'd rather it didn't. The server then deals a *lap* of the next N questions of every author, and they count as asked at the same moment. A pair pays in the first lap that tells it apart, and its point is shared equally among that lap's questions that do. A dealt question can't be dropped, and one that's written after the deal waits for a later lap.

So what a question earns can fall until its lap is over. If it tells four pairs apart, it earns 4.00 points so far. If another question of that lap then tells two of the same pairs apart, the first falls to 3.00. Each sum is exact until it's rounded to the nearest hundredth, so an author's score may differ a little from the sum of their questions' figures.

The first lap takes most of the points. So a lap as large as the allowance, as in `--questions 3 --lap 3`, lets every question count. A latecomer's questions miss that lap, and find little left.

With 100 players and 1,000 questions in one lap, `scores` takes about 0.1 seconds, and the ending 0.3. The server works out one reply at a time, so at that size, ten players who ask for `scores` together keep the last of them waiting a second.

## Catching up

A player who rejoins, or joins late, is sent a list of the questions that they may have missed, and then what's happening now. Each line has a question, its right choice, and their own answer if they gave one.

The list starts at the last question that they answered, or else at the first. If that makes more than ten, it has the latest ten and counts the rest, which `show N` gives. Struck questions are left out. So is an open or held one, whose answer is still a secret. During a lap, the player is also told which lap it is.

## When the network fails

The quiz *expects* everyone who has been connected during a countdown, even one that stopped, or since the first question was due. It stops expecting a player who types `quit`, until they rejoin. The room is *short* if half or more of the expected players are cut off, or if just two are connected and another is cut off.

The quiz pauses if the room is short when a question (even the first), a vote or the last call is due, or when the last call ends. It pauses if fewer than two are connected when a question or a vote is due. It also pauses if nobody answers a question, or nobody votes. That question or vote is then *held*, with no result, and is put again first. `look` says why the quiz is paused, and names the missing players while the room is short.

The quiz resumes once the room isn't short, and most of those who are connected have typed `ready` during the pause. Once the room has been short for five time limits of the pause, without a break, those who are there can go on without the rest, who keep their places and can still rejoin. A question or a vote always needs two players, and the last call needs one.

The server can't tell a dead connection from a quiet player. So one answer or ballot is enough to close a question or a vote, and a silent last call still ends the quiz, unless the room is known to be short. A dead connection also counts as a player who isn't ready, until they rejoin or it times out.

## When the server is held up

An answer, a ballot or a last-call dispute that reaches the server before its deadline counts, even if the server is busy or suspended as the deadline passes. It reads what has arrived before it closes anything, and takes a line if it can't tell whether that came in time. So it may close up to two seconds after it has caught up. Usually that takes about a hundredth of a second.

Each player's lines are still run in order. The server looks a megabyte ahead in those, so an answer isn't found behind more of its sender's own unanswered lines than that.

## Other scripts and invisible characters

Letters from different scripts are different even if they look alike, so Latin `A` and Cyrillic `А` make two names, or two choices. Turkish case isn't known, so `Işık` and `IŞIK` are two names. A `|` always begins a choice, even in a question's words. A line is refused if it has a control character, or a direction mark such as U+200E or U+200F.

Invisible characters are dropped from a question and its choices, with four exceptions:

- One is kept if it attaches to the end of an emoji, a symbol outside ASCII, or a letter of a script other than Latin, Greek and Cyrillic. Joiners and variation selectors do that.
- U+200D is kept just before an Arabic letter.
- U+180E is kept between Mongolian letters.
- The U+FE0F of a keycap, such as 1️⃣, is kept.

So two choices may still look the same, and the remedy is a dispute. NOTES.md has the finer rules, on this and on the rest of the quiz.

## What's proved

The proofs cover the rules of the game, and `stet prove` checks them. Each rule below names the files in src/ that state it. Four jobs that all of them rely on are only tested:

- **Reading.** The server has to read what's typed correctly, find the choice that the author starred, and leave no mark on its words.
- **Telling.** It has to word and deliver what players are told.
- **Keeping track of players.** It has to know whose key is whose, and who is connected, has quit or has typed `ready`. A player here is a name, so nothing stops one person from being two.
- **Checking in time.** The rules for time and pauses say what happens when the server checks the quiz. That it checks at each deadline, and whenever a player acts, comes or goes, isn't proved. Nor is it that every line which had arrived by a deadline is read before that check.

A question *stands* once it has closed, unless it's struck. The *history* is the standing questions, with their answers.

### Scores

- **Authors sit out.** A question never holds an answer from its author, and tells apart no pair that includes them. (round.stet)
- **Answering.** A player scores one for each standing question where they chose the right answer. (history.stet)
- **Setting.** Without laps, an author scores one for each pair that their questions were the first to tell apart. With or without laps, each pair that's been told apart pays exactly one point in all, before rounding. (history.stet, quiz.stet)
- **Shares.** A pair pays in the first lap that tells it apart, and its point is split equally among that lap's standing questions that do. A question or an author earns the exact sum of their shares, rounded once to the nearest hundredth, with halves going up. The order of questions within a lap changes no score. (history.stet, history_theorems.stet, shares.stet)
- **Standings.** Each lists every player once, highest score first, and equal scores share a place. The prize goes to each author who has scored and whom nobody has beaten. (ranking.stet)
- **Striking** a question leaves the history as if it had never been asked, with every other question in the same lap. Scores aren't stored, and are worked out from the history. (history_theorems.stet)
- **The tree** has each player who answered a standing question once, and nobody else. Two players who were told apart never share a leaf, and nobody is on the other side of a fork from their answer. That it forks at the earliest question, and whom a player who sat out follows, are only tested. (tree.stet)

### Questions and votes

- **Nobody acts for you.** A command acts for the player whose connection it came on, and not once that connection has quit or been replaced. No command changes the history, or anyone else's answer, ballot or unasked questions. (commands.stet, room.stet, main.stet)
- **One answer, one ballot.** While a question or a vote is open, anyone but the question's author has their first valid answer or ballot taken, and never a second. Nothing else answers or votes for them. (commands.stet, quiz_rules.stet)
- **No question is lost.** It stays its author's until they drop it or it's asked, unchanged and in their name. It enters the history as it closes. Once the quiz is over, the history never changes. (commands.stet, quiz_rules.stet, quiz.stet)
- **Numbers don't move.** Asking a question changes the number of no other. A `drop N` that's accepted removes just the sender's unasked question with that number. That `mine` shows those numbers is only tested. (deck.stet, commands.stet, quiz_rules.stet)
- **Votes.** A question is struck exactly when more than half of its voters, each counted once, vote to strike it. That a dispute leads to a vote, on the question that it named, and only once, is only tested. (quiz_rules.stet, vote.stet)
- **Dealing.** A lap is dealt exactly when a new question opens with no dealt one left, and never while a vote is waiting. It takes the first N unasked questions of every author, or all if they have fewer. Only dealt questions are asked, no command adds or removes one, and each is scored in its own lap, even if it's held. That the draw favors those with the fewest turns is only tested. (quiz_rules.stet, quiz.stet, commands.stet)

### Time and pauses

- **Time.** A question or a vote stays open until its whole time limit is up, or everyone in the room has acted. No command changes that limit. After a result, nothing opens for 10 seconds unless all are ready. No question or vote opens with fewer than two players connected. (quiz_rules.stet, quiz.stet)
- **What a deadline waits for.** The commands that it waits for are exactly the answers, ballots and last-call disputes that would be taken. Finding them among the unread lines is only tested. (commands.stet)
- **Silence.** A question or a vote is held exactly if it would close with no answer or ballot. There's no result, and no score changes. It's the next to open, and costs its author no second turn. One answer or ballot is enough to close it, however many players are cut off. (quiz_rules.stet)
- **Pauses.** The quiz pauses and resumes as "When the network fails" says. Nothing opens while the room is short, not even the first question, unless that has lasted five time limits of a pause, without a break. Until then, nothing is put to just two players while anyone is cut off. That doesn't count those who quit, who were cut off before the start without having been connected during a countdown, or whom the rest have already gone on without, until they rejoin. (quiz_rules.stet)
- **The end.** The quiz ends only when the last call has had its whole time limit, or all have been ready during it. Nothing can be left to ask or vote on, and the room can't be short. (quiz_rules.stet)

### What players learn

- **Secrets.** Nothing that a player is told in reply to a command, in a catch-up list, or as the quiz moves on depends on these: the right choice of an open or held question, the others' answers to an open question, their ballots, or what their unasked questions say. Opening a question lets out only its words, closing it only its answers, and closing a vote only its count. (secrecy.stet)
- **What isn't secret.** Anyone can see who has answered or voted, and how many questions each player has left. A vote's count can give ballots away, as it does when they all agree. That keys stay secret, and that news of joining and leaving gives nothing away, are only tested. Nothing checks how long a reply takes.
- **Catching up.** A list covers the standing questions from the player's last answer on, and so none if they've answered the open one. It holds the latest ten in order, each with its right choice and the player's own answer, and counts the rest. It never holds an open or held question, and is the same whatever the others answered. It's addressed only to the connection on which that player joined or rejoined. (recap.stet, secrecy.stet, room.stet)

The proofs don't rule out a panic. Indexes and sums that the compiler can't prove are checked as the server runs, and a step that panics is undone.

## What's only tested

Everything else is only tested, including the options, when the quiz starts, the allowance, and players who act at the same time. `stet test --scripts` runs all the tests but slow/largest.stet. Those in src/scenes/ play against the real server, on a simulated network and clock.

- The short quiz above is played from this page, and ann has to be sent just what it shows, but for her key. (scenes/readme.tests)
- Generated evenings are played with and without laps, with up to five players, strikes, late joiners, network failures, and dropped and replaced connections. Every deal, result, verdict, pause, standing, tree and prize that one of the players hears is compared with what a scorer works out by pencil from the lines that were typed. So is every player's catch-up list, which nobody else may be sent, and every reply to `mine`. (scenes/generated.tests, scorer.tests, pencil.tests)
- Such evenings are also played twice, with the other players' keys and secrets changed. All that one player is sent has to be the same, but for their own key and the seconds left. (scenes/generated.tests, disguise.tests)
- The server is suspended at drawn moments of a question, a vote or a last call, while players act, ask for reports, stop reading, reconnect or hang up. All that they sent in time has to count. (scenes/held_up.tests)
- Drawn comings and goings before the start are compared with a separate record of who is expected. (quiz.tests)
- test/evening.sh plays a quiz on the built server, and test/held_up.sh suspends that past its deadlines. slow/largest.stet plays three quizzes of 100 players and 1,000 questions. In a single lap, each reply has to come within a second, and answers have to count while 30 players keep the server busy.
