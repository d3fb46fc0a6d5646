# Reviews

## 2027-01-06, at af568ec
One small bug. Nothing wrong was found in rulings, scores, secrets or what `ponder` shows.

### Bugs
1. **`for` is refused if it has a capital.**
   - Input: `join garden Ann`, `appoint Owl`, `appoint Mole`, `start`, and then `PONDER A FOR PLAINTIFF` or `ponder A For plaintiff`.
   - Right answer: the same as for `PONDER a for plaintiff`, which is the ticket's case 2, and works. NOTES.md says "Capitals don't matter in commands".
   - It did: "Refused: Type it as \`ponder LETTER WINNER\`." `RULE A FOR PLAINTIFF` and `OVERTURN A FOR PLAINTIFF` are refused likewise.

### For the owner to decide
1. **Should someone who has hung up keep a seat, and a place on the server?** Between games, Bob sent 50,000 blank lines and hung up. Three minutes later he was still on the bench, and not marked away. With 300 lines he left after 25 seconds, so 50,000 would take about 83 minutes. In 3 seconds, one stranger sent 5,000 blank lines on each of 9,934 connections, and closed them all. For the three minutes that I watched, every newcomer was told "The courthouse is full", with two people connected, so nobody could have resumed a game. This follows from slowing lines to 10 a second, and a stranger could also fill the server by staying connected.
2. **Does rule 10, that nobody can have me cut off by talking, cover a client that's paused?** Ann stopped reading, as a suspended `nc` would. Bob resumed his own seat 200 times, with 45 long remarks each time, which took under 2 seconds. She was cut off a minute later, and could resume. Without the flood she stayed connected, as she did when she read 500 bytes a second. NOTES.md gives both rule 10 and the minute's limit.
3. **Is it right that `ponder` shows no scores on the last turn?** This is the open question in NOTES.md. The program does as that says, which departs from the ticket and gives no clients away.

These gaps can hurt a player too, but the owner has already settled them as built. Each is as NOTES.md says.
- Deserting 1,000 games closes someone else's deserted game. With magistrates, that took one stranger 0.2 seconds.
- After a game, a stranger can join under a departed judge's name, see that judge's clients as their own, and replace the record with `start`.
- A restart loses every game.

### What I tried, on the built server
- Odd input: capitals, tabs, CRLF, emoji, control characters, bad UTF-8, lines of 512 and 513 bytes, half-closed connections, magistrates named `clerk` and `timid`, and the help text sent back as commands.
- `ponder` before, during and after a game, out of turn, on the last turn, and 119 seconds into a turn, followed by two calls for the clerk at once.
- 54,000 random steps in 60 courts at once, mixing rulings with joining, appointing, leaving, hanging up and resuming. 280 games finished, and nothing panicked. Each pondering matched the `overturn` after it, in 2,147 verdicts and 27,895 refusals. The referee in test/run.py passed too.
- A stranger's join in mid-game, a wrong key, and the same key twice.
- 300 five-judge games at once, with the longest names and 54,000 ponderings of 512 bytes each. They took under 3 seconds of server CPU, and 55 MB.

### What's called proved
In a scratch copy, I had the court refuse every ruling made over ten minutes into a turn, and appoint every magistrate as bold. All 198 claims were still proved. So nothing claims that a court adds no refusal of its own to a ruling, or passes an appointment on as it was typed. The committed program has neither slip.

## 2027-01-06, second review, at b9e2afe
One more small bug, seen only on the smallest server. The code is as it was for the first review, so a capital in `for` is still refused.

### Bugs
1. **A small server with many deserted games admits more connections than fit, and runs out of memory.**
   - Input: run with `STET_MEMORY=16M`, as test/crowd.py does. In each of 1,000 courts, join, appoint four magistrates, `start`, rule five times and hang up. Then seat 31 connections like crowd.py's, five to a court. Each sends 60 remarks of 508 bytes and 100 `rules`, and reads nothing.
   - Right answer: those that don't fit are told that it's full, and the rest stay connected. NOTES.md says "The server admits as many connections as fit in its memory at 256 KB each, and tells the rest that it's full." Without the deserted games, all 31 stayed.
   - It did: admitted all 31, and within 10 seconds had reset 7, 11 and 10 of them in three runs, logging "task stopped: Memory". The server and a game in another court went on, and no seat was left stuck. A full crowd didn't do this at 24M, 32M or 64M.

### For the owner to decide
1. **Should a rival be able to cost a slow reader their turn by talking?** Ann read steadily at 2,000 bytes a second. On the turn before hers, Bob resumed his own seat 20 times, with 45 long remarks each time, and ruled, all in 0.1 seconds. Two minutes later his `clerk` took her turn. She only saw "Your turn" after 200 seconds, behind 400 KB of remarks. Without the flood she saw it at once. She lost the turn at 3,000 bytes a second too, and saw it in time at 5,600. NOTES.md says that a judge misses remarks when 32 KB behind, but that leaves out what the network holds, at her end too. This was a slow client on loopback, so a slow link may differ.

This gap can hurt a player too, but the owner has already settled it as built.
- A ruling can stay overturned when all that overturned it have fallen and nothing standing contradicts it. Of 5,000 games by players who favored overturning, 481 ended with such a ruling. In 107, counting those would have changed who won.

### What I tried, on the built server
Nothing else was wrong.
- 5,000 games against a model of my own, with magistrates, judges who leave, and names such as `Agnes`, `for` and `plaintiff`. It checked the wording of 120,072 verdicts, 7,356 of them the clerk's, with 12,604 revivals. It also checked every final record, score and winner, including 259 shared wins.
- 27,000 deals. A judge's seat, their clients and case C's plaintiff came up evenly and independently.
- A refused `start`, `appoint` and `join` after a game, which each left a kept seat alone. A `leave` that was still waiting on the old connection when its seat was resumed.
- Typing a byte at a time while news arrives. First lines that are HTTP or resemble it, telnet's opening bytes and a byte order mark. Remarks with line separators, direction marks and joiners. `quit`, and a line that's too long, with much more input behind them.
- SIGTERM and SIGINT in mid-game, with an idle judge, a half-typed line and a judge who was being slowed.
- Deserting 12,000 games, with memory level at 12 MB. Running out of file descriptors, where the rest are told that it's full.

I didn't wait out the one-hour limits, and didn't check README.md against the claims again.
