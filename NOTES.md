# Notes

## Rules that must always hold
1. I never answer my own question, and I count in no pair for it.
2. My question earns me a point for each pair that it's the first to tell apart, one right and the other wrong, and for nothing else. With laps, it shares that point equally with the other standing questions of its lap that tell the pair apart.
3. Each pair of players pays out at most once, and its exact shares never add up to more than one point.
4. Striking a question leaves every score exactly as if it had never been asked. With laps, that's as if its lap had been played without it.
5. A question is struck only if most of its voters want that, and nobody votes twice.
6. I answer a question once, and nobody learns the right answer, or mine, while it's open.
7. If I've answered a standing question, the tree shows me once, and otherwise not at all. It never puts me in a leaf with someone I've been told apart from.
8. Nobody else is shown my key or my unasked questions, and all that they learn of my ballot is the vote's count.
9. Nobody else's command changes my answer, my ballot or my unasked questions.
10. From the countdown on, no question or vote opens while the room is short, unless that has lasted five time limits without a break, while the quiz was paused.
11. My question isn't used up or its answer shown, and my dispute isn't decided, until somebody has answered or voted.
12. Given the same answers and strikes, the order of questions within a lap never changes anyone's score.
13. My catch-up list goes only to me, and gives no other player's answer.
14. Each right choice in a catch-up list is the one that its author starred.
15. An answer, a ballot or a last-call dispute that reaches the server in time is never refused as late.
16. Another question being asked never changes which of mine `drop N` names.

## Other rules
- Everyone who can reach the server is trusted, and a restart begins a new quiz.
- A pair is worth one point. Silence is neither right nor wrong. Answering is ranked by the number of right answers.
- Two players look alike until a standing question has one right and the other wrong. Two different wrong answers don't tell them apart.
- The next author is drawn by lot from those who have had the fewest turns. An author's own questions come in the order that they wrote them, and are asked even if the author has left.
- In `mine` and `drop`, a question keeps its number when an earlier one is asked, whether that one is then held, closed or struck. An asked question's number is refused. Dropping one moves the later ones up.
- Players can join and write questions until the quiz is over. A struck question still uses up one of its author's allowance.
- A question has two to six choices, all different, and none of its parts can contain `|`. A line has at most 2,000 bytes, and no control characters.
- No choice can begin with `*`, or be the only one to end with it. So `**Canberra`, `*Canberra*` and a lone `A*` are refused, and so is a choice that begins with the `*` keycap.
- In a question, every kind of space is read as a plain one. Invisible characters are dropped, unless they could reshape an emoji, a symbol, or a letter of a script other than Latin, Greek and Cyrillic. README.md lists what's kept.
- A name is one word of up to 20 letters, digits, `-` or `_`, and is unique whatever its case, Turkish apart.
- A question or a vote closes when everyone in the room has acted, or at the time limit. A player whose connection drops while it's open counts as in the room until then. One who dropped before it opened, or who types `quit`, doesn't until they rejoin.
- When a time limit runs out, the server first runs each player's unread lines, in order, as far as an answer, a ballot or a last-call dispute that it can take. It takes that line even if it can't tell that it came in time. Other unread lines don't hold the quiz up. It does the same before ending a last call because all are ready.
- A player whose connection drops while the room is waiting for `ready` is waited for in the same way, until that wait's time limit. A pause has its own rules, below.
- Anyone, even its author, can dispute a closed question. It gets one vote, held before the next question.
- Striking takes more than half of the voters: those who voted, and those in the room who stayed silent. A tie keeps the question.
- Every result and verdict, even the last, is followed by 10 seconds in which a late answer or ballot is refused. That ends sooner only if all are ready.
- When nothing is left to ask, there's a last call for disputes, of one time limit. After that the scores are final, unless the room is short.
- A player is *expected* if they were connected during a countdown, even one that stopped, or when the first question was due, or have been since. One who types `quit` isn't until they rejoin. The room is *short* unless more than half of the expected players are connected, so an empty room is short. It's also short when just two are connected and another expected player is cut off.
- The quiz pauses if the room is short when a question (even the first), a vote or the last call is due, or when a last call ends, by the clock or by `ready`. That last call is later given again in full. It also pauses if fewer than two are connected when a question or a vote is due.
- Being short doesn't interrupt an open question or vote, or change how its voters are counted.
- A question or a vote that would close with no answer or ballot is held instead, and the quiz pauses. Answers and ballots are then refused, and a held question can't be shown, disputed or dropped.
- On resuming, what's held is put again before anything else, with the same number and a full time limit, as often as need be. It costs its author no second turn.
- A pause ends as soon as the room isn't short, at least two are connected, and most of those have typed `ready` during it. One is enough if only the last call is left.
- Once the room has been short for five time limits without a break, all within one pause, being short doesn't keep that pause from ending. Nothing is announced as that clock starts or stops. If the pause ends with the room short, the missing players aren't expected until they rejoin. They keep their places, scores and questions.
- The announcement of a pause, and `look`, say why it's paused and how to resume, which takes at least three if just three are expected. While the room is short they name who's missing, and say when the rest can go on without them.
- A result names at most eight pairs and counts the rest, with or without laps.
- Equal scores share a place, and share the prize.
- Where the tree forks at a question, its author follows the player most like them, and is shown in brackets. So does anyone else who didn't answer it.
- The player most like another is one in their group who still looks like them, then the one with the most agreements less differences, then the first to have joined.
- `rejoin` replaces the player's earlier connection, after taking any answer, ballot or last-call dispute that had arrived on it. A lost key can't be recovered.
- A connection is closed if it sends anything else before it has joined, gives a wrong key, takes five minutes over a line or is silent that long before joining, or falls 1,000 messages behind.

### Catching up
- On `join` and `rejoin`, a player is sent a list between the welcome and what's happening now. It makes no difference how they left, or whether their old connection is still open.
- The list runs in order from the last question that they answered, or else the first, through the latest that has closed. It includes their own questions, and one that's being voted on.
- A struck question isn't listed or counted, and neither is their answer to it. An open or held question isn't listed or counted either, and a player who has answered the open one gets no list.
- Each line has the question's number, author and words, the right choice's letter and words, and the player's own letter if they answered.
- Of more than ten, the latest ten are listed, under a line that counts the rest. With nothing to list, there's no heading.

### With `--lap N`, from 1 to 10
- A lap is dealt when a new question is about to open and no dealt one is left, so after any waiting vote or pause. It has the first N unasked questions of every author, connected or not, or all if they have fewer.
- The deal is announced before the lap's first question, with its size and its authors in order of joining.
- The next author is drawn from those with a dealt question left. Their turns are counted over the whole quiz.
- A dealt question can't be dropped, and `mine` marks it. One that's written after the deal waits for a later lap, even a late joiner's.
- A held question stays in its lap. A lap is over when its last question closes, and that result is followed by the standings.
- From the deal until then, `look` says which lap it is, and how many of its questions haven't closed. A player who joins or rejoins is sent that line too, after any catch-up list. The lap's results say `points so far`, and the standings warn that its shares may still fall, even after a strike.
- A question earns the exact sum of its shares, and an author the exact sum over their questions. Each sum is rounded once, to the nearest hundredth with halves going up, and shown with two decimals. So an author's score needn't be the sum of their questions' figures, and a tiny share can show as `0.00`.
- Places and the prize go by the rounded scores.
- A strike hands a question's shares to the others in its lap, or else frees those pairs for later laps. No question changes lap, and none is dealt in its place.
- The welcome explains the sharing.
