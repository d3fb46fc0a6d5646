# The Court of Reversals

A TCP server for a game of three to five players. Judges rule on silly cases for secret clients, bound by earlier decisions until someone pays to overturn them.

    stet build
    tmp/main --listen 127.0.0.1:7777

To let other machines in, listen on `0.0.0.0:7777`. Nothing is encrypted or saved, and anyone who knows a court's name can join it between games.

Each player connects with a line-by-line client, such as `nc 127.0.0.1 7777`, and joins the same court under a name of their own, as in `join garden Ann`. When everyone is there, one of them types `start`.

## How to play
Two villagers are secretly your clients. At the end, you score a point for each ruling that one of them won, whoever made it, **if it still stands**. Unspent reputation breaks a tie.

Each judge has six turns, and on each decides one of the three cases on the docket. The cases are dealt at random, and look like this:

    A. Edith v. Dunstan, over a pork pie that snores
         for Edith:   dead of night + ruined marrow
         for Dunstan: ancient custom
         BOUND for Edith by #1

A standing ruling binds any case that's at least as strong for the same side: one with all of the winner's facts, and no fact against that the ruling didn't already outweigh. So `rule A Dunstan` gets:

    Refused: That contradicts #1.
      Standing: #1 Agnes v. Clover: dead of night outweighs ancient custom
    Overturning costs 1 reputation, and you have 2. To pay, type `overturn` in place of `rule`.

You start with 2 reputation, and earn 1 each time you follow precedent. Overturning costs 1 for each ruling in the way. When a ruling falls, those that it had overturned stand again, unless a standing ruling contradicts them.

| Command | What it does |
|-|-|
| `join COURT NAME` | Takes a seat in a court, which opens if it's new |
| `start` | Begins a game, or another one |
| `rule A Edith` | Decides case A for Edith. `plaintiff` and `defendant` work too |
| `overturn A Dunstan` | The same, and pays to overturn the precedents in the way |
| `docket`, `record`, `bench`, `clients` | Show the waiting cases, every ruling, the reputations and wins, or your clients |
| `say WORDS` | Talks to the other judges |
| `clerk` | Has the clerk rule for a judge who has taken two minutes |
| `leave` | Gives up your seat for good. The clerk takes your turns |
| `resume COURT KEY` | Returns you to a game after you're cut off. You get the key when you join |
| `rules`, `help`, `quit` | Explain the game, list the commands, or hang up |

## What's proved
- No two standing rulings demand opposite results for any case, even one that's never dealt.
- On a judge's turn, a ruling is refused exactly when it contradicts a standing precedent that they didn't ask to overturn, or can't pay for. The refusal holds just those precedents' numbers, and leaves the game as it was. A ruling from any other seat is refused.
- No ruling is removed or renumbered during a game, or has its case or its winner changed.
- Overturning fells exactly the rulings in the way. It revives exactly those that they had displaced and that nothing standing contradicts.
- A ruling only falls when the sitting judge asks and pays. It costs them 1 each, it costs nobody else, and no reputation goes below 0.
- The clerk can always rule, overturns nothing and changes no reputation.
- Until the game ends, the briefing, docket, record, standings and client reminder that are written for a judge don't depend on the other judges' clients, and no verdict looks at anyone's.
- A judge's final score is the number of standing rulings that their clients won.

## What's only tested
The proofs stop at the game's own values. These are tested: reading commands, the wording of replies, matching a connection to its seat, sending each text to the right judge, the order of turns, the deal, the choice of a winner from the scores, the clerk's timer, resuming and the server's limits.

The tests in src/main.tests run the server on a simulated network, including players who act at once. test/run.py plays 60 games at once on the built server, and checks the citations, refusals, reversals, records and scores against a referee of its own.

## The code
| In src/ | Has |
|-|-|
| facts, record | When one case is as strong as another, and the law of precedent |
| cases, game, clients | The deal, turns and reputation, and the secret clients and scores |
| session, wording, guide | What a judge is shown |
| court, courthouse, mail | Seats in one court, all the courts, and each connection's outbox |
| protocol, talk, main | Parsing commands, one connection, and starting the server |
