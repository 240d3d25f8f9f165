# The Setter's Prize

A quiz server for a club with no quizmaster. SPEC.md describes the game.
