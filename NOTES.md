# Notes

## Open questions
- **What is a pair worth?** SPEC.md says "points for each pair". Here it's one point.
- **Is silence a wrong answer?** Here it's neither right nor wrong, so that nobody earns points from a player whose connection dropped.

## Rules that must always hold
1. I never answer my own question, and I count in no pair for it.
2. My question earns me a point for each pair that it's the first to tell apart, one right and the other wrong, and for nothing else.
3. Each pair of players pays out at most once.
4. Striking a question leaves every score exactly as if it had never been asked.
5. A question is struck only if most of its voters want that, and nobody votes twice.
6. I answer a question once, and nobody learns the right answer, or mine, while it's open.
7. The tree shows each of us once, and never puts me in a leaf with someone I've been told apart from.
