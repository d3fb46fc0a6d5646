# Reviews

## 2027-01-06, at af568ec
One small bug. Nothing wrong was found in rulings, scores, secrets or what `ponder` shows.

### Bugs
1. **`for` is refused if it has a capital.**
   - Input: `join garden Ann`, `appoint Owl`, `appoint Mole`, `start`, and then `PONDER A FOR PLAINTIFF` or `ponder A For plaintiff`.
   - Right answer: the same as for `PONDER a for plaintiff`, which is the ticket's case 2, and works. NOTES.md says "Capitals don't matter in commands".
   - It did: "Refused: Type it as \`ponder LETTER WINNER\`." `RULE A FOR PLAINTIFF` and `OVERTURN A FOR PLAINTIFF` are refused likewise.

### For the owner to decide
1. **Should someone who has hung up keep a seat, and a place on the server?** Between games, Bob sent 50,000 blank lines and hung up. Three minutes later he was still on the bench, and not marked away. With 300 lines he left after 25 seconds, so 50,000 would take about 83 minutes. In 3 seconds, one stranger sent 5,000 blank lines on each of 9,934 connections, and closed them all. For the three minutes that I watched, every newcomer was told "The courthouse is full", with two people connected, so nobody could have resumed a game. This follows from slowing lines to 10 a second, and a stranger could also fill the server by staying connected.
2. **Does rule 10, that nobody can have me cut off by talking, cover a client that's paused?** Ann stopped reading, as a suspended `nc` would. Bob resumed his own seat 200 times, with 45 long remarks each time, which took under 2 seconds. She was cut off a minute later, and could resume. Without the flood she stayed connected, as she did when she read 500 bytes a second. NOTES.md gives both rule 10 and the minute's limit.
3. **Is it right that `ponder` shows no scores on the last turn?** This is the open question in NOTES.md. The program does as that says, which departs from the ticket and gives no clients away.

These gaps can hurt a player too, but the owner has already settled them as built. Each is as NOTES.md says.
- Deserting 1,000 games closes someone else's deserted game. With magistrates, that took one stranger 0.2 seconds.
- After a game, a stranger can join under a departed judge's name, see that judge's clients as their own, and replace the record with `start`.
- A restart loses every game.

### What I tried, on the built server
- Odd input: capitals, tabs, CRLF, emoji, control characters, bad UTF-8, lines of 512 and 513 bytes, half-closed connections, magistrates named `clerk` and `timid`, and the help text sent back as commands.
- `ponder` before, during and after a game, out of turn, on the last turn, and 119 seconds into a turn, followed by two calls for the clerk at once.
- 54,000 random steps in 60 courts at once, mixing rulings with joining, appointing, leaving, hanging up and resuming. 280 games finished, and nothing panicked. Each pondering matched the `overturn` after it, in 2,147 verdicts and 27,895 refusals. The referee in test/run.py passed too.
- A stranger's join in mid-game, a wrong key, and the same key twice.
- 300 five-judge games at once, with the longest names and 54,000 ponderings of 512 bytes each. They took under 3 seconds of server CPU, and 55 MB.

### What's called proved
In a scratch copy, I had the court refuse every ruling made over ten minutes into a turn, and appoint every magistrate as bold. All 198 claims were still proved. So nothing claims that a court adds no refusal of its own to a ruling, or passes an appointment on as it was typed. The committed program has neither slip.
