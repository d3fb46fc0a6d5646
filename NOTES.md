# Notes

## Rules that must always hold
1. No two standing rulings ever demand opposite results for the same case.
2. A ruling that contradicts a standing precedent is refused, and the precedent is named. Any other ruling is allowed.
3. An overturned ruling stays in the record under its original number.
4. A ruling falls only when a judge pays to overturn it, and nobody spends reputation that they don't have. A magistrate obeys precedent and pays exactly as I do.
5. When a ruling falls, those that it had displaced stand again, unless a standing ruling contradicts them.
6. Nobody else rules on my turn, except the clerk once I've had two minutes or have left. A magistrate takes only its own turns, and a game never waits for one.
7. My score is the number of standing rulings that my clients won.
8. Nobody else is told my clients before the game ends. Until then, a magistrate's show only through the rulings that it chooses.
9. Nobody else is told my key, and nobody takes my seat in a game without it.
10. My clients are drawn afresh for each game, apart from the order of turns and the cases.
11. A magistrate never cheats. Its choice depends only on its temper, its own clients and what every judge can see, and never on others' clients or on cases that haven't reached the docket.
12. Pondering changes nothing in the game, gives me no more time to think, and tells me nothing of a case that hasn't reached the docket. Nobody else hears that I pondered.
13. If I ponder a ruling and then make it with `overturn`, on the same turn, its verdict is the one that I was shown.
14. Capitals make no difference to what a command does, except that names and remarks are shown as typed.
15. However others talk, come and go, or appoint and dismiss magistrates, I'm sent no more of it than my allowance. It never has me cut off, or costs me a verdict, a docket, the scores or an answer. README.md says where this stops, for a client that stays paused.
16. Nobody who has been admitted is cut off because deserted games have used up the memory.

## Other rules that a player would notice

### Cases and rulings
- There are twice as many villagers as judges. Each sues three times and is sued three times, and both parties to a case may be one judge's clients.
- Every case is heard, so the last two turns have fewer to choose from.
- Each side of a case has one to three facts. Only the facts count, so a ruling about geese binds a case about pies.
- A ruling that follows precedent is a precedent too, so a well-followed rule costs more to overturn.
- `overturn` with nothing in the way is a plain ruling, and is free. It can't be used apart from a case.
- If a standing ruling blocks a revival, the blocked ruling only comes back when the blocker falls if the blocker had once overturned it too.
- For a ruling that doesn't stand, `record` names every ruling that has ever overturned it.
- On a game's last turn, `ponder` shows one line in place of the scores: "? That would end the game. The clients and scores stay secret until then."
- A judge who has left is still scored.
- A finished game's record can be read until the next one starts.

### Seats
- Names are 1 to 16 letters or digits, and a court's is shown in small letters.
- Hanging up between games gives up your seat. A seat that was kept in a game is still kept after it, until someone joins, appoints a magistrate or starts another.
- After a game, someone who takes a departed judge's name is shown that judge's clients as their own until the next game.
- Resuming closes the connection that had the seat. A wrong key closes your own.
- A game whose people are all cut off is kept for an hour. If there are over 1,000 of those, the one that has waited longest is closed.
- A court closes when its last person gives up their seat.

### Magistrates
- An appointment has the refusals of a join, in the same order: a game in progress, a full bench, a name in use. A magistrate has no key.
- Between games, `dismiss` with any word but a magistrate's name gets "No magistrate has that name."
- Someone who joins a full bench is refused if their name is in use, even by the magistrate that would make room. Otherwise those already there hear it step down, as after `dismiss`, and then everyone hears of the join.
- Magistrates stay for the next game, even if a newcomer's join is what ends the last kept seat.
- When magistrates rule, people get the verdicts in order, and then one docket or the scores. At the start, "All rise!" and their clients come first.
- Whoever is told that a game takes more judges is also told of `appoint`.

### Connections
- A mistyped command is refused, and the connection stays open, since people type these by hand. A remark with control characters is refused.
- A connection is closed after a line of over 512 bytes, or an hour of silence.
- Being slowed has a break whenever a line has no more input behind it, or the connection has saved up a whole burst again. So waiting for your answers is a break, and a client that does so is never closed for too many lines.
- The server admits as many connections as fit in its memory at 256 KB each, and tells the rest that it's full. They may have half of it, and less if they and the games would take over 70%. With 16 MB, that's 32 connections, or about 9 beside 1,000 deserted games. Someone who comes back to resume needs room too.
- A judge who is 32 KB behind misses others' remarks, comings and goings until they catch up, and is told that they're behind. Those cost none of their allowance. Their own remarks are answers, and still reach them.
- A message costs the allowance its bytes and its newlines. The notice of noise is free, and a new connection has a new allowance, even if it resumes a seat.
- When a judge leaves on their turn, "Judge Bob has left." counts against the allowance, and the clerk's verdict doesn't.
