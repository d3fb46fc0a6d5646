# Notes

## Open questions about the spec
- **What does "may revive" leave open?** Here, when a ruling is overturned, each ruling that it had overturned stands again, unless another standing ruling contradicts it. One that is blocked in that way stays overturned, and doesn't come back when the blocker falls, because the blocker never displaced it.
- **Does a ruling about geese bind a case about pies?** Here it does. The spec says "any case at least as strong", so only the facts count.
- **What does a client score?** Here, a point for each ruling in their favor that still stands at the end.
- **Should a game outlast the server?** The spec doesn't ask for that, so nothing is saved.

## Rules that must always hold
1. No two standing rulings ever demand opposite results for the same case.
2. A ruling that contradicts a standing precedent is refused, and the precedent is named. Any other ruling is allowed.
3. An overturned ruling stays in the record under its original number.
4. A ruling falls only when a judge pays to overturn it, and nobody spends reputation that they don't have.
5. When a ruling falls, those that it had displaced stand again, unless a standing ruling contradicts them.
6. Nobody else rules on my turn, and nobody is told my clients before the game ends.
7. My score is the number of standing rulings that my clients won.
