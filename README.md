# The Court of Reversals

A TCP server for a game of one to five players. Judges rule on silly cases for secret clients, bound by earlier decisions until someone pays to overturn them.

    stet build
    tmp/main --listen 127.0.0.1:7777

To let other machines in, listen on `0.0.0.0:7777`. Nothing is encrypted or saved, and anyone who knows a court's name can join it between games. Strangers who can reach the server can also close a deserted game, one whose people are all cut off, by deserting 1,000 games of their own.

Each player connects with a line-by-line client, such as `nc 127.0.0.1 7777`, and joins the same court under a name of their own, as in `join garden Ann`. When everyone is there, one of them types `start`.

A game takes three to five judges. To play alone or with one friend, fill the bench with magistrates, which are judges that the server plays:

    join garden Ann
    appoint Owl
    appoint Mole timid
    start

## How to play
Two villagers are secretly your clients. At the end, you score a point for each ruling that one of them won, whoever made it, **if it still stands**. Unspent reputation breaks a tie.

Each judge has six turns, and on each decides one of the three cases on the docket. The cases are dealt at random, and look like this:

    A. Edith v. Dunstan, over a pork pie that snores
         for Edith:   dead of night + ruined marrow
         for Dunstan: ancient custom
         BOUND for Edith by #1

A standing ruling binds any case that's at least as strong for the same side: one with all of the winner's facts, and no fact against that the ruling didn't already outweigh. So `rule A Dunstan` gets:

    Refused: That contradicts #1.
      Standing: #1 Agnes v. Clover: dead of night outweighs ancient custom
    Overturning costs 1 reputation, and you have 2. To pay, type `overturn` in place of `rule`.

You start with 2 reputation, and earn 1 each time you follow precedent. Overturning costs 1 for each ruling in the way. When a ruling falls, those that it had overturned stand again, unless a standing ruling contradicts them.

To look first, type `ponder A Dunstan` on your turn, as often as you like. You alone are shown the verdict, the standings and the rest of the docket as that ruling would leave them, with `? ` before each line. The cases keep their present letters, and the next one to arrive isn't shown. Nor are the final scores, on a game's last turn. Pondering is free, but your two minutes to think keep running.

A magistrate has secret clients and reputation as you do, and rules as soon as its turn comes. It picks the ruling that leaves it the greatest lead, after all that would fall or be revived:

    its clients' standing wins × (number of judges in the game − 1) − all other villagers' standing wins

Ties go to the most reputation, then the earliest letter, then the plaintiff. A bold one weighs every overturning that it can afford, and a timid one never overturns.

| Command | What it does |
|-|-|
| `join COURT NAME` | Takes a seat in a court, which opens if it's new |
| `appoint NAME`, `appoint NAME bold`, `appoint NAME timid` | Between games, adds a magistrate, which is bold unless you say. On a full bench, the latest makes room for a person who joins |
| `dismiss NAME` | Between games, has a magistrate step down |
| `start` | Begins a game, or another one |
| `rule A Edith` | Decides case A for Edith. `plaintiff` and `defendant` work too |
| `overturn A Dunstan` | The same, and pays to overturn the precedents in the way |
| `ponder A Dunstan` | Shows you what `overturn A Dunstan` would do, without doing it |
| `docket`, `record`, `bench`, `clients` | Show the waiting cases, every ruling, the reputations and wins, or your clients |
| `say WORDS` | Talks to the other judges |
| `clerk` | Has the clerk rule for a judge who has taken two minutes |
| `leave` | Gives up your seat for good. The clerk takes your turns |
| `resume COURT KEY` | Returns you to a game after you're cut off. You get the key when you join |
| `rules`, `help`, `quit` | Explain the game, list the commands, or hang up |

## Floods
Each connection has an allowance for other people's remarks, comings and goings, which include appointing and dismissing magistrates. It starts at 16 KB, and refills at 50 bytes a second, up to 16 KB. A message that doesn't fit is dropped whole, and costs nothing. You're then told, at most once a minute, "The court is too noisy, so you have missed some remarks, comings or goings." Verdicts, dockets, scores and whatever your own commands cause never count against it, and it never drops them.

The server can't know how much you've read, so there are things that the allowance can't promise:
- **That you see your turn in time, however slowly you read.** 16 KB of talk can still be ahead of it. That's 8 seconds at 2,000 bytes a second, and all of your two minutes at about 140.
- **That you can pause for ever.** Talk still arrives at 3 KB a minute. Once the network will hold no more, a minute of not reading closes your connection, as does falling 64 KB behind. In a game, you can then `resume`.
- **That you hear everyone.** One noisy judge uses up your allowance for all the others too, however fast you read. `bench` always says who is there.

After a burst of 50 lines, your connection is slowed to 10 a second. Once it has been slowed for a minute without a break, which takes over 650 lines at once, you're told "That's too many lines at once. Good day." It's then closed as if you had hung up, and its remaining lines are dropped. A shorter backlog is obeyed in full, even if you've finished sending.

## What's proved
Each proof is about a command that runs to its end. One that panics is dropped, and changes nothing.

Several rules below say exactly when a command is refused. That's proved of the rule itself. It's only tested that each command reaches its rule as you typed it, and isn't refused for something else on the way.

**Precedent**
- No two standing rulings demand opposite results for any case, even one that's never dealt.
- On their turn, a judge may rule for either party to any case on the docket. That's refused exactly when it contradicts standing precedents, and they didn't ask to overturn them or can't pay. The refusal cites each of those precedents by number, and the game is left as it was.
- A ruling that's accepted is entered for the case and the party that the judge asked for, and only that case leaves the docket.
- No ruling is removed or renumbered during a game, or has its case or its winner changed.
- Overturning fells exactly the rulings in the way. It revives exactly those that they had ever displaced and that nothing standing contradicts.
- A ruling only falls when the sitting judge asks and pays. It costs them 1 each, it costs nobody else, and no reputation goes below 0.
- A judge's verdict is written from a true list of the rulings that were followed, overturned and revived. Its text cites each that was overturned or revived.

**Turns and scores**
- Turns go round the bench in one order, which has each judge once.
- Nobody else takes a judge's turn, except for the clerk: when called after two minutes, or when the judge has left. Nothing but a new turn restarts those minutes, and a game never waits for a judge who has left.
- The clerk can always rule, overturns nothing and changes no reputation. It hears case A, and follows precedent, or else finds for the side with more facts, or else for the defendant.
- A judge's final score is the number of standing rulings that their clients won. The winners are exactly those with the most points, and among them the most reputation. There's always at least one.

**Magistrates**
- A magistrate chooses only a ruling that a person in its place could make, and a timid one never overturns. Its choice is entered by the same rules of precedent and payment as a person's.
- No other ruling that it could make leaves a greater lead, or wins the tie-break, by its own count. That it counts on the game as each ruling would leave it is only tested.
- It takes its own turns and no others, and a game never waits for one.
- Its choice depends only on its temper, its own clients and what every judge can see: the bench, the record and the docket.
- An appointment is refused exactly during a game, on a full bench or for a name in use. `dismiss` works only between games, and removes just the magistrate that's named. A join removes one only from a full bench, and then the one appointed last.

**Pondering**
- It changes nothing in the court, not even the time left to think, and its answer goes to that judge alone.
- If the judge then makes that ruling with `overturn`, on the same turn, its verdict and the standings straight after it are those that were pondered. The docket in the answer is only tested, and so is that adding `? ` loses no line but the blank ones.
- In a game, pondering is refused exactly when `overturn` would be, in the same words.
- The answer depends only on what every judge can see: the bench, the record, the docket and the number of turns. Clients and later cases make no difference, even on the last turn.

**Secrets**
- Nothing that a court tells you depends on anyone else's key. Until the game ends, it doesn't depend on anyone else's clients either, except that a magistrate's clients guide its rulings. That covers joining, leaving, being cut off, resuming, every command in a court and any number of games.
- A court's refusals depend on no secret, apart from whether the key that was given is right.
- During a game nobody joins or is appointed, no client changes hands, and a seat is only taken over with its key. The right key always works for as long as the seat is kept.
- Each key is 16 random bytes. Each game draws two random seeds, one for the order of turns and the cases, and one for the clients, and neither affects the other's part.

## Where the proofs stop
They end with the messages that a court writes, each addressed to a connection. Beyond that, it's proved that each message is queued once and in order, in that connection's outbox if there's room, and in no other.

Chatter, which is remarks, comings and goings, is the exception when it's someone else's. It's proved to be queued exactly when there's room and it fits your allowance, to be charged for then, and never to cut you off by filling your outbox. No other message is charged for, or dropped by the allowance.

Nothing is proved about how long a reply takes, or how hard the shuffles are to guess.

The proof of secrecy goes through a court's methods one by one. The compiler stops a new one from reading clients, but not from reading keys. With magistrates it has two parts, which are proved separately: courts whose magistrates choose alike send the same messages, and a magistrate's choice ignores everyone else's clients.

That a connection is in its court once, that a judge who rules has a seat in the game, and that a magistrate has a ruling to choose, are checked at run time.

## What's only tested
- Reading commands in any capitals, and the rest of the wording: the docket's citations, the record, the standings, the clerk's verdicts and the announcement of the scores. That a text cites no other rulings than the right ones is only tested too.
- Matching a connection to its court, announcing each verdict, handing a court's messages on for delivery, and writing an outbox to its own socket.
- That remarks, comings and goings, including magistrates', are marked as chatter, and with who caused them. That an allowance starts full and lasts as long as its connection, and when you're told of the noise.
- The deal: that each villager is one judge's client and has the same number of cases, and that orders of turns and pairs of clients come up about equally often.
- That magistrates keep no court open.
- How long a seat or a deserted court is kept after a game or a hang-up, and the server's limits, including those on lines and memory.

The tests in src/scenes/ run the server on a simulated network, including players who act at once. One follows the clients and keys through leaving, resuming and a second game. test/run.py plays 60 games at once on the built server, and checks the citations, refusals, reversals, records, scores and every ruling that could be pondered against a referee of its own, and that the games were dealt differently. In 60 more, with up to four magistrates, the referee checks each of their choices. test/crowd.py fills a small server with connections that never read, and checks that it doesn't run out of memory. test/deserted.py does so with deserted games as well, made before or after the people arrive, and checks that everyone who's admitted stays. slow/floods.py, which is run by hand, floods the built server over real sockets and waits out its limits.

## The code
| In src/ | Has |
|-|-|
| facts, record | When one case is as strong as another, and the law of precedent |
| cases, game, clients | The deal, turns and reputation, and the secret clients and scores |
| magistrate | How a magistrate chooses its ruling |
| session, wording, guide | What a judge is shown |
| court | One court, and the rules that all of its methods keep |
| seats, play, letters | The parts of court: who sits in it, the turns, and what it writes to its judges |
| courthouse, mail | All the courts, and each connection's outbox |
| secrecy, replay | The proofs that a court keeps clients and keys secret, and that a magistrate's clients show only through its choices |
| protocol, talk, pacer, main | Parsing commands, one connection, slowing its lines, and starting the server |
