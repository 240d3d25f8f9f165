# Notes

## Rules that must always hold
1. I never answer my own question, and I count in no pair for it.
2. My question earns me a point for each pair that it's the first to tell apart, one right and the other wrong, and for nothing else. With laps, it shares that point equally with the other standing questions of its lap that tell the pair apart, whatever their order. Either way, each pair pays out at most once, and its exact shares never add up to more than one point.
3. Striking a question leaves every score exactly as if it had never been asked. With laps, that's as if its lap had been played without it.
4. A question is struck only if most of its voters want that.
5. I answer a question once and vote on it once, and nobody else's command changes my answer, my ballot or my unasked questions.
6. Nobody else is shown my key, my unasked questions or my catch-up list, and all that they learn of my ballot is the vote's count. Nobody learns a question's right answer, or mine, while it's open, and no catch-up list gives another player's answer.
7. If I've answered a standing question, the tree shows me once, and otherwise not at all. It never puts me in a leaf with someone I've been told apart from.
8. From the countdown on, no question or vote opens while the room is short, unless that has lasted five time limits without a break, while the quiz was paused.
9. My question isn't used up or its answer shown, and my dispute isn't decided, until somebody has answered or voted.
10. Each right choice in a catch-up list is the one that its author starred.
11. An answer, a ballot or a last-call dispute that reaches the server in time is never refused as late.
12. Another question being asked never changes which of mine `drop N` names.

## Other rules
These are the ones that neither SPEC.md nor README.md gives.

### Names and connections
- A name is unique whatever its case.
- `rejoin` replaces the player's earlier connection, after taking any answer, ballot or last-call dispute that had arrived on it. A lost key can't be recovered.
- A connection is closed if it sends anything but `join` or `rejoin` before it has joined, gives a wrong key, takes five minutes over a line or is silent that long before joining, or falls 1,000 messages behind.
- A catch-up list is the same however the player left, and whether or not their old connection is still open. It includes their own questions, and one that's being voted on. With nothing to list, it has no heading.

### Questions
- No choice can begin with `*`, or be the only one to end with it. So `**Canberra`, `*Canberra*` and a lone `A*` are refused, and so is a choice that begins with the `*` keycap.
- In a question, every kind of space is read as a plain one.
- The next author is drawn by lot from those who have had the fewest turns in the whole quiz. An author's own questions come in the order that they wrote them, and are asked even if the author has left.
- A question that has been asked can't be dropped, and uses up one of its author's allowance, even if it's then held or struck.

### Who the room waits for
- A player whose connection drops while a question or a vote is open counts as in the room until it closes. One who dropped before it opened, or who types `quit`, doesn't until they rejoin.
- Outside a pause, a player whose connection drops while the room is waiting for `ready` is waited for in the same way, until that wait's time is up.
- A question's or a vote's result is followed by its 10 seconds even if it's the last, and a late answer or ballot is refused during them.
- A deadline waits for no unread lines but those that lead up to an answer, a ballot or a last-call dispute that can be taken. The server also reads those before it ends a last call because all are ready.

### Votes
- A vote's voters are those who voted, and those in the room who stayed silent. So silence counts against striking, and a tie keeps the question.

### Pauses
- An empty room is short. Being short doesn't interrupt an open question or vote, or change how its voters are counted.
- A last call that ends in a pause is later given again in full.
- While a question or a vote is held, answers and ballots are refused, and a held question can't be shown or disputed. It's put again with the same number and a full time limit, as often as need be.
- The announcement of a pause, and `look`, say why it's paused and how many it takes to resume, which is three if just three are expected. While the room is short, they also say who's missing, and when the rest can go on without them. Nothing is announced as that clock starts or stops.
- If a pause ends with the room short, the missing players aren't expected until they rejoin. They keep their scores and questions.

### Results
- Silence is neither right nor wrong, and two different wrong answers tell nobody apart. Two players look alike until a standing question tells them apart.
- A result names at most eight pairs, and counts the rest.
- In the tree, the player most like another is one in their group who still looks like them, then the one with the most agreements less differences, then the first to have joined.

### With `--lap N`
- The welcome explains the sharing, and `mine` marks a dealt question.
- A lap is dealt only after any pause has ended. The deal is announced before the lap's first question, with its size and its authors in order of joining.
- A lap is over when its last question closes, and that result is followed by the standings.
- From the deal until then, `look` says which lap it is, and how many of its questions haven't closed. The lap's results say `points so far`, and the standings warn that its shares may still fall, even after a strike.
- Points are shown with two decimals, so a tiny share can show as `0.00`. Places and the prize go by those rounded scores.
- No question is dealt in place of a struck one.
