# Reviews

## 2027-01-08, at c1602a7
I found no wrong score, lost question, leaked secret or panic. The two bugs below are small, and both are about text.

### What I tried
All of it was on the built server.
- 300 random quizzes (9,227 questions) of 4 to 16 players, with and without laps, and with strikes, latecomers, `quit` and `rejoin`. Scores, places for setting, turns, trees, prizes and catch-up lists all matched a model that I wrote for this review.
- Half of the room dropping in the countdown, a question and a vote. A silent room, a held question, one player left, the same question twice, and 20 rejoins at once with one key.
- Odd names, stars, bars and invisible characters. Lines at and over the limit, half a line left for five minutes, bad options, a stranger speaking HTTP, and a shutdown.
- Two quizzes of 100 players and 1,000 long questions in one lap, one with random answers and one built for a deep tree. Asked alone, no report took over 0.1 seconds, and the ending took 0.3.

### Bugs, worst first
`<200D>` stands for the character U+200D, and so on.

1. **Some invisible characters are dropped though they reshape a letter or an emoji.** NOTES.md says that those are kept, so each of these questions should be taken as written.
   - `ask Which is the final form? | *<200D><0647> | <0647><200D>` has the final and initial forms of the Arabic letter heh. It's answered `Got it.`, but the right choice has become a bare `<0647>`, the isolated form, so the starred answer is now wrong. With a bare `<0647>` as the other choice, it's refused: `two of those choices are the same.`
   - `ask Which means black? | *<182C><1820><1837><180E><1820> | <182C><1820><1837><1820>` has two Mongolian words that are drawn differently. It's refused in the same way.
   - `ask Which comes first? | *1<FE0F><20E3> | 2<FE0F><20E3>` has the keycap emoji 1️⃣ and 2️⃣. The room is sent both without the `<FE0F>` that makes them emoji.
2. **A Turkish name can be taken twice, in different cases.** After `join Işık`, `join IŞIK` should be refused, since NOTES.md says that a name "is unique whatever its case". Both are welcomed, and so are `İpek` and `ipek`.

### For the owner to decide
README.md or NOTES.md allows each of these, or leaves it unclear. I saw each happen, and each could hurt a player.

1. **Should a network failure just before the start pause the quiz?** Seven of eight typed `ready`, and five dropped during the countdown. The other three played to the final scores with no pause, and a player who rejoined was told `The quiz is over.`
2. **Should a question or a vote be held if most of the room is known to have dropped while it was open?** Of five players, one answered and three dropped. The answer was shown, and the author's question earned nothing. In a vote, the three counted as silent, so the question stood by `1 to strike, 0 to keep, 3 silent`, and couldn't be disputed again. Connections that die without closing look like silent players, and with three of those and one answer the quiz ran to its end.
3. **Should a `|` in a question's words be caught?** `ask What is |x| when x is -3? | *3 | -3` is accepted as the question `What is`, with four choices. The reply doesn't repeat the question, so its author isn't warned. In the same way, an author who forgets the star in `| *p | &p` gets the right choice `p`.
4. **Should an author be able to play under a second name?** ann joined again as ann2 while her question was open, and answered it wrongly. It earned 3 points where it would have earned none. Someone who has lost their key has no other way back in.
5. **Should text with a direction mark be refused?** A question with U+200E or U+200F, as pasted or Hebrew text often has, gets `that line isn't plain text. Did you press an arrow key?` Its author can't see what to remove. NOTES.md says both that invisible characters are dropped, and that a line has no control characters.
6. **Should two choices be able to look the same?** `*東京<200D> | 東京` and `*€<200D> | €` are accepted, so an author can divide the room by luck. The only remedy is a dispute.
7. **Should those who are left be able to end a quiz?** It stays paused while one player is left with a question to ask, or while most of those connected never type `ready`. `scores` and `tree` are the only results until then.
8. **Is the wait at the largest size acceptable?** With 100 players and 1,000 questions in one lap, all typing `look` after the end kept the last of them waiting 15 seconds.

## 2027-01-08, second review, at 735f8b0
The code hasn't changed since the review above, so its bugs and questions still stand, and aren't repeated. I found one more bug, which needs the server to be held up at a deadline.

### What I tried
All of it was on the built server.
- Deadlines on the real clock, with the server stopped or busy as they pass. A whole room cut off, a whole room that quits, two players left, and a dispute while a question is held.
- 60 quizzes of random commands, drops and rejoins with `--seconds 1`, of which 35 paused. I checked these only for a crash or a panic, and saw none.
- A line sent a byte at a time while news arrives, a line cut short by a hang-up, questions that look like HTTP, a player who floods and never reads, and one who is silent for six minutes.
- Every assigned non-ASCII character of Unicode 14 in a question, and names in several scripts.
- A second server on the same port, an old key after a restart, and who is drawn first over 400 restarts.
- Two quizzes of 100 players and 1,000 questions, with and without laps, in which half sat out each fork of a deep tree. Asked alone, no report took over 0.2 seconds.

### Bugs
1. **Answers that arrive in time are refused if the server is held up past the deadline.** Each of these answers reached the server's machine with over a second left, so each should count. They got `Sorry, no question is open.`, and the question was scored without them and can't be asked again. The result shows those players as silent, with no warning to the room.
   - With `--seconds 2`, ann, bo, cy, di and ed join. ann types `ask q? | *x | y`, and all type `ready`. As Q1 opens, stop the server with `kill -STOP`, much as Ctrl-Z would. bo and cy type `a`, and di and ed `b`. Three seconds later, `kill -CONT` it. ann should earn 4 points. In three runs of three, only bo's answer was taken, and `ann earns nothing`.
   - Players can cause it too, in a very large quiz. With `--questions 10 --seconds 2`, 100 players and a tree about 55 forks deep, `tree` takes 0.11 seconds. On Q1000, one player answered, 30 typed `tree` half a second in, and the other 68 answered at 0.8 seconds. All 68 were refused. When only five typed `tree`, every answer was taken.

### For the owner to decide
README.md or NOTES.md allows each of these, or leaves it unclear. I saw each happen, and each could hurt a player.

1. **Should a question be asked when it can't score?** It takes an author and a pair to earn a point, but two players are enough to go on. ann, bo and cy brought three each, and cy's connection dropped after Q1. The quiz never paused. The five that ann and bo had left each had one answerer, so they were used up for nothing. Only cy's could still score, and cy won the prize while away.
2. **Should the five time limits run while nobody at all is connected?** All five players were cut off for longer than that, as when the club's Wi-Fi is down for over five minutes. The first one back was told `The rest can go on without them now.` As soon as two had typed `ready`, the held question was put to one player and used up. The other three had no time to reconnect once the network was back.
3. **Should an author be able to use up their own question's only dispute?** ann starred Sydney as the capital of Australia, and typed `dispute 1 too easy` straight after the result. ed's `dispute 1 it is Canberra` was refused, and the vote opened with only `ann says: too easy`. There's no other command by which ed could give the room his reason.
4. **Should `drop N` go by the numbers that `mine` last showed?** ann's `mine` listed `1. one?`, `2. typo?` and `3. three?`. Her first was then drawn, and her `drop 2` deleted `three?` and left `typo?` to be asked next. The reply lists what's left, but not the words of what was dropped.
5. **Should a `join` that isn't plain text be told so?** `join José` from a Latin-1 terminal, or a name corrected with a backspace that the client passes on, gets `Sorry, you have to join first.` and is disconnected. Nothing says what was wrong with the line.
6. **Should a name take other scripts' digits and joiners?** `राम१` is refused with `a name is one word of up to 20 letters, digits, - or _`, though `१` is a digit. So are the Persian `علی<200C>رضا` and the Sinhala `ශ්<200D>රී`, whose usual spellings need those invisible characters.
