# Notes

## Open questions about the spec
- Is it a break in being slowed when a client waits for its answers before it sends more? For now it is. So 900 remarks from one connection are all made if they come in batches, and a ruling after them is too. Sent all at once, they close the connection after 650, and the ruling is dropped.

## Rules that must always hold
1. No two standing rulings ever demand opposite results for the same case.
2. A ruling that contradicts a standing precedent is refused, and the precedent is named. Any other ruling is allowed.
3. An overturned ruling stays in the record under its original number.
4. A ruling falls only when a judge pays to overturn it, and nobody spends reputation that they don't have.
5. When a ruling falls, those that it had displaced stand again, unless a standing ruling contradicts them.
6. Nobody else rules on my turn, and nobody is told my clients before the game ends.
7. My score is the number of standing rulings that my clients won.
8. Nobody else is told my key, and nobody takes my seat in a game without it.
9. My clients are drawn afresh for each game, apart from the order of turns and the cases.
10. Nobody can have me cut off by talking, or by coming and going. Appointing and dismissing magistrates count as that. README.md says where this stops, for a client that stays paused.
11. A magistrate obeys precedent and pays exactly as I do. It takes only its own turns, and a game never waits for one.
12. A magistrate never cheats. Its choice depends only on its temper, its own clients and what every judge can see, and never on others' clients or on cases that haven't reached the docket.
13. Until the game ends, a magistrate's clients show only through the rulings that it chooses.
14. Pondering changes nothing in the game, and gives me no more time to think.
15. If I ponder a ruling and then make it with `overturn`, on the same turn, its verdict is the one that I was shown.
16. Pondering tells me nothing of a case that hasn't reached the docket, and nobody else hears that I pondered.
17. Capitals make no difference to what a command does, except that names and remarks are shown as typed.
18. Nobody who has been admitted is cut off because deserted games have used up the memory.
19. However others talk, come and go, I'm sent no more of it than my allowance, and it never costs me a verdict, a docket, the scores or an answer.

## Other rules that a player would notice
- There are twice as many villagers as judges, so each is the client of exactly one. Each sues three times and is sued three times, and both parties to a case may be one judge's clients.
- The order of turns is shuffled for each game. Every case is heard, so the last two turns have fewer to choose from.
- Each side of a case has one to three facts.
- Only the facts count, so a ruling about geese binds a case about pies.
- When a ruling falls, each that it had ever overturned may stand again, even one that was revived and overturned again in between. One that a standing ruling blocks stays overturned, and only comes back when the blocker falls if the blocker had once overturned it too.
- `overturn` with nothing in the way is a plain ruling, and is free. It can't be used apart from a case.
- A ruling that follows precedent is a precedent too, so a well-followed rule costs more to overturn.
- For a ruling that doesn't stand, `record` names every ruling that has ever overturned it.
- On a game's last turn, `ponder` shows one line in place of the scores: "? That would end the game. The clients and scores stay secret until then."
- Judges who are level on points and reputation share the win. A judge who has left is still scored.
- The clerk hears case A and follows precedent. In an open case the side with more facts wins, and a tie goes to the defendant. The absent judge earns no reputation.
- Nobody can join during a game. A finished game's record can be read until the next one starts.
- Courts aren't private. Between games, anyone who knows a court's name can take a seat and type `start`.
- After a game, someone who takes a departed judge's name is shown that judge's clients as their own until the next game.
- Nothing is saved, so no game outlasts the server.
- Names are 1 to 16 letters or digits. Capitals don't tell them apart, and a court's is shown in small letters.
- Hanging up between games gives up your seat. In a game it's kept, and after the game until someone joins, appoints a magistrate or starts another.
- Resuming closes the connection that had the seat. A wrong key closes your own.
- A game whose people are all cut off is kept for an hour. If there are over 1,000 of those, the one that has waited longest is closed, even if strangers deserted the rest.
- A mistyped command is refused, and the connection stays open, since people type these by hand. A remark with control characters is refused.
- A connection is closed after a line of over 512 bytes, an hour of silence, a minute of not reading what's waiting for it, or falling 64 KB behind.
- Being slowed has a break whenever a line has no more input behind it, or the connection has saved up a whole burst again. So a client that waits for its answers is never closed for too many lines.
- The server admits as many connections as fit in its memory at 256 KB each, and tells the rest that it's full. They may have half of it, and less if they and the games would take over 70%. With 16 MB, that's 32 connections, or about 9 beside 1,000 deserted games. Someone who comes back to resume needs room too.
- A judge who is 32 KB behind misses others' remarks, comings and goings until they catch up, and is told that they're behind. Those cost none of their allowance. They still get verdicts, dockets, scores and answers, which include their own remarks.
- A message costs the allowance its bytes and its newlines. The notice of noise is free, and a new connection has a new allowance, even if it resumes a seat.
- When a judge leaves on their turn, "Judge Bob has left." counts against the allowance, and the clerk's verdict doesn't.

### Magistrates
- An appointment has the refusals of a join, in the same order: a game in progress, a full bench, a name in use. A magistrate has no key.
- `dismiss` is refused in a game. Otherwise any word but a magistrate's name gets "No magistrate has that name."
- Someone who joins a full bench takes the place of the magistrate appointed last, unless their name is in use, even by that magistrate. Those already there hear it step down, as after `dismiss`, and then everyone hears of the join.
- Magistrates stay for the next game, even if a newcomer's join is what ends the last kept seat. A court closes when its last person gives up their seat.
- A magistrate rules as soon as its turn comes. People get the verdicts in order, and then one docket or the scores. At the start, "All rise!" and their clients come first.
- Whoever is told that a game takes more judges is also told of `appoint`.
