# Notes

## Open questions about the spec
- **What does "may revive" leave open?** Here, when a ruling is overturned, each ruling that it had overturned stands again, unless another standing ruling contradicts it. That includes one that was revived and overturned again in between. One that is blocked stays overturned, and only comes back when the blocker falls if the blocker had once overturned it too.
- **Does a ruling about geese bind a case about pies?** Here it does. The spec says "any case at least as strong", so only the facts count.
- **What does a client score?** Here, a point for each ruling in their favor that still stands at the end.
- **Should strangers be able to close a deserted game?** Here they can, by deserting 1,000 games of their own, which takes seconds. The alternative is to refuse new games while that many are kept, which strangers could bring about too, or a quota for each address.
- **Should a court be private?** Here anyone who knows its name can take a free seat between games, and can type `start`, which replaces the last game's record. The alternative is a password for each court.
- **After a game, is someone who takes a departed judge's name that judge?** Here they're shown that judge's clients as their own until the next game, if the capitals match. The scores have already revealed them. The alternative is to show none, even to the same player coming back.
- **Should a game outlast the server?** The spec doesn't ask for that, so nothing is saved.

## Rules that must always hold
1. No two standing rulings ever demand opposite results for the same case.
2. A ruling that contradicts a standing precedent is refused, and the precedent is named. Any other ruling is allowed.
3. An overturned ruling stays in the record under its original number.
4. A ruling falls only when a judge pays to overturn it, and nobody spends reputation that they don't have.
5. When a ruling falls, those that it had displaced stand again, unless a standing ruling contradicts them.
6. Nobody else rules on my turn, and nobody is told my clients before the game ends.
7. My score is the number of standing rulings that my clients won.
8. Nobody else is told my key, and nobody takes my seat in a game without it.
9. My clients are drawn afresh for each game, apart from the order of turns and the cases.
10. Nobody can have me cut off by talking, or by coming and going.

## Other rules that a player would notice
- There are twice as many villagers as judges, so each is the client of exactly one. Each sues three times and is sued three times, and both parties to a case may be one judge's clients.
- The order of turns is shuffled for each game. Every case is heard, so the last two turns have fewer to choose from.
- Each side of a case has one to three facts.
- `overturn` with nothing in the way is a plain ruling, and is free. It can't be used apart from a case.
- A ruling that follows precedent is a precedent too, so a well-followed rule costs more to overturn.
- For a ruling that doesn't stand, `record` names every ruling that has ever overturned it.
- Judges who are level on points and reputation share the win. A judge who has left is still scored.
- The clerk hears case A and follows precedent. In an open case the side with more facts wins, and a tie goes to the defendant. The absent judge earns no reputation.
- Nobody can join during a game. A finished game's record can be read until the next one starts.
- Names are 1 to 16 letters or digits. Capitals don't matter in commands, or in telling names apart.
- Hanging up between games gives up your seat. In a game it's kept, and after the game until someone joins or starts another.
- Resuming closes the connection that had the seat. A wrong key closes your own.
- A game whose judges are all cut off is kept for an hour. If there are over 1,000 of those, the one that has waited longest is closed.
- A mistyped command is refused, and the connection stays open, since people type these by hand. A remark with control characters is refused.
- A connection is closed after a line of over 512 bytes, an hour of silence, a minute of not reading what's waiting for it, or falling 64 KB behind. After a burst of 50 lines, it's slowed to 10 a second.
- The server admits as many connections as fit in its memory at 256 KB each, and tells the rest that it's full.
- A judge who is 32 KB behind misses remarks, comings and goings until they catch up, and is told so. They still get verdicts, dockets, scores and answers.
