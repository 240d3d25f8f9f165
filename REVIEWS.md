# Reviews

## 2027-01-08, at c1602a7
I found no wrong score, lost question, leaked secret or panic. The two bugs below are small, and both are about text.

### What I tried
All of it was on the built server.
- 300 random quizzes (9,227 questions) of 4 to 16 players, with and without laps, and with strikes, latecomers, `quit` and `rejoin`. Scores, places for setting, turns, trees, prizes and catch-up lists all matched a model that I wrote for this review.
- Half of the room dropping in the countdown, a question and a vote. A silent room, a held question, one player left, the same question twice, and 20 rejoins at once with one key.
- Odd names, stars, bars and invisible characters. Lines at and over the limit, half a line left for five minutes, bad options, a stranger speaking HTTP, and a shutdown.
- Two quizzes of 100 players and 1,000 long questions in one lap, one with random answers and one built for a deep tree. Asked alone, no report took over 0.1 seconds, and the ending took 0.3.

### Bugs, worst first
`<200D>` stands for the character U+200D, and so on.

1. **Some invisible characters are dropped though they reshape a letter or an emoji.** NOTES.md says that those are kept, so each of these questions should be taken as written.
   - `ask Which is the final form? | *<200D><0647> | <0647><200D>` has the final and initial forms of the Arabic letter heh. It's answered `Got it.`, but the right choice has become a bare `<0647>`, the isolated form, so the starred answer is now wrong. With a bare `<0647>` as the other choice, it's refused: `two of those choices are the same.`
   - `ask Which means black? | *<182C><1820><1837><180E><1820> | <182C><1820><1837><1820>` has two Mongolian words that are drawn differently. It's refused in the same way.
   - `ask Which comes first? | *1<FE0F><20E3> | 2<FE0F><20E3>` has the keycap emoji 1️⃣ and 2️⃣. The room is sent both without the `<FE0F>` that makes them emoji.
2. **A Turkish name can be taken twice, in different cases.** After `join Işık`, `join IŞIK` should be refused, since NOTES.md says that a name "is unique whatever its case". Both are welcomed, and so are `İpek` and `ipek`.

### For the owner to decide
README.md or NOTES.md allows each of these, or leaves it unclear. I saw each happen, and each could hurt a player.

1. **Should a network failure just before the start pause the quiz?** Seven of eight typed `ready`, and five dropped during the countdown. The other three played to the final scores with no pause, and a player who rejoined was told `The quiz is over.`
2. **Should a question or a vote be held if most of the room is known to have dropped while it was open?** Of five players, one answered and three dropped. The answer was shown, and the author's question earned nothing. In a vote, the three counted as silent, so the question stood by `1 to strike, 0 to keep, 3 silent`, and couldn't be disputed again. Connections that die without closing look like silent players, and with three of those and one answer the quiz ran to its end.
3. **Should a `|` in a question's words be caught?** `ask What is |x| when x is -3? | *3 | -3` is accepted as the question `What is`, with four choices. The reply doesn't repeat the question, so its author isn't warned. In the same way, an author who forgets the star in `| *p | &p` gets the right choice `p`.
4. **Should an author be able to play under a second name?** ann joined again as ann2 while her question was open, and answered it wrongly. It earned 3 points where it would have earned none. Someone who has lost their key has no other way back in.
5. **Should text with a direction mark be refused?** A question with U+200E or U+200F, as pasted or Hebrew text often has, gets `that line isn't plain text. Did you press an arrow key?` Its author can't see what to remove. NOTES.md says both that invisible characters are dropped, and that a line has no control characters.
6. **Should two choices be able to look the same?** `*東京<200D> | 東京` and `*€<200D> | €` are accepted, so an author can divide the room by luck. The only remedy is a dispute.
7. **Should those who are left be able to end a quiz?** It stays paused while one player is left with a question to ask, or while most of those connected never type `ready`. `scores` and `tree` are the only results until then.
8. **Is the wait at the largest size acceptable?** With 100 players and 1,000 questions in one lap, all typing `look` after the end kept the last of them waiting 15 seconds.
