# The Court of Reversals

This is the server for a text game, which one to five people play over a network. The players are judges, who take turns deciding silly cases about hedges, geese and noisy pies. Each is secretly on the side of two villagers, and is bound by earlier decisions until someone pays to overturn them.

## Starting the server
Build it and run it from the top of this project:

    stet build
    tmp/main --listen 127.0.0.1:7777

It prints `listening on 127.0.0.1:7777`, and runs until you press Ctrl-C. To let other machines in, listen on `0.0.0.0:7777`.

Nothing is encrypted or saved, so no game outlasts the server. Courts aren't private: between games, anyone who knows a court's name can join it and start a game. Strangers who can reach the server can also close a game whose people have all been cut off, by deserting 1,000 games of their own.

## A first game
In another terminal, connect with any client that sends a line at a time:

    nc 127.0.0.1 7777

A game takes three to five judges, so to play alone you add two *magistrates*, which are judges that the server plays. Type these four lines. The first takes a seat as Ann in a court named `garden`.

    join garden Ann
    appoint Owl
    appoint Mole timid
    start

The server answers each line, and after `start` it shows something like the following. **The deal is random,** so your order of judges, your clients and your cases will differ. There may be no ruling before your first turn, or two.

    All rise! The judges sit in this order: Owl, Ann, Mole.
    Your secret clients are Agnes and Barnaby.

    Judge Owl finds for Dunstan, and makes new law.
      Entered:    #1 Dunstan v. Fergus: fair warning outweighs provocation

    === Turn 2 of 18: Judge Ann, reputation 2 ===
    A. Agnes v. Clover, over a pie that whistles sea shanties as it cools
         for Agnes:   dead of night + fair warning
         for Clover:  provocation
         BOUND for Agnes by #1
    B. Barnaby v. Edith, over a goose that overruled the cricket umpire
         for Barnaby: dead of night + fair warning
         for Edith:   ancient custom
         open: no precedent binds it
    C. Clover v. Dunstan, over a goose seen wearing the Sunday laundry
         for Clover:  fair warning + ruined marrow
         for Dunstan: ancient custom + provocation + apology cake
         open: no precedent binds it
    Your turn. Your secret clients are Agnes and Barnaby.
    Pick a case and a winner, as in `rule A Agnes`.

That list of waiting cases is the *docket*. In each case, the first villager is the plaintiff and the second is the defendant. Now type these two lines, which work on your first turn of any deal:

    ponder A plaintiff
    overturn A plaintiff

The first shows what finding for the plaintiff in case A would do, and ends with "Nothing has been entered. It's still your turn." The second does it, and pays to overturn any rulings that are in the way. Here there are none, so it's free. Your winner, facts and number will differ, and you may make new law or pay for a reversal:

    Judge Ann finds for Agnes, following #1.
      Entered:    #2 Agnes v. Clover: dead of night + fair warning outweighs provocation

The magistrates then rule, and you get a new docket. From here on, choose for yourself. Type `rule`, a case's letter and the winner's name. If a precedent is against you, pay to `overturn` it if you can, or rule for the other party. When everyone has had six turns, the server reveals the clients and the scores. Type `start` to play again, or `quit` to hang up.

To play with friends, have each connect and join the same court under a name of their own, as in `join garden Bob`. When everyone is there, one of you types `start`.

## The rules
**Scoring.** Two villagers are secretly your clients. At the end, you score a point for each ruling that one of them won, whoever made it, **if it still stands**. Unspent reputation breaks a tie, and judges who are still level share the win.

**Turns.** The order of turns is shuffled for each game, and nobody can join once it has begun. On each of your six turns, you decide one of the three cases on the docket. You have two minutes to think, and after that anyone may call the *clerk* to rule for you. The clerk hears case A and follows precedent. If there's none, it finds for the side with more facts, or else for the defendant. If you're cut off during a game, your seat is kept, and you can come back with the key that you were given when you joined.

**Precedent.** A standing ruling binds any case that's at least as strong for the same side: one with all of the winner's facts, and no fact against that the ruling didn't already outweigh. In the deal above, #1 binds case A for Agnes, so a ruling for Clover would have got this answer:

    Refused: That contradicts #1.
      Standing: #1 Dunstan v. Fergus: fair warning outweighs provocation
    Overturning costs 1 reputation, and you have 2. To pay, type `overturn` in place of `rule`.

**Reputation.** You start with 2, and earn 1 each time you follow precedent. Overturning costs 1 for each ruling in the way. When a ruling falls, those that it had overturned stand again, unless a standing ruling contradicts them.

**Pondering.** On your turn, you can `ponder` a ruling as often as you like. You alone are shown the verdict, the standings and the rest of the docket as that ruling would leave them, with `? ` before each line. The cases keep their present letters, and the next one to arrive isn't shown. Nor are the final scores, on a game's last turn. Pondering is free, but your two minutes keep running.

**Magistrates.** A magistrate has secret clients and reputation as you do, and rules as soon as its turn comes. It picks the ruling that leaves it the greatest lead, after all that would fall or be revived. Its lead is:

    its clients' standing wins × (number of judges in the game − 1) − all other villagers' standing wins

Ties go to the most reputation, then the earliest letter, then the plaintiff. A bold one weighs every overturning that it can afford, and a timid one never overturns.

## Commands
In this table, `Edith` and `Dunstan` stand for the parties to case A.

| Command | What it does |
|-|-|
| `join COURT NAME` | Takes a seat in a court, which opens if it's new |
| `appoint NAME`, `appoint NAME bold`, `appoint NAME timid` | Between games, adds a magistrate, which is bold unless you say. On a full bench, the latest makes room for a person who joins |
| `dismiss NAME` | Between games, has a magistrate step down |
| `start` | Begins a game, or another one |
| `rule A Edith` | Decides case A for Edith. `plaintiff` and `defendant` work too |
| `overturn A Dunstan` | The same, and pays to overturn the precedents in the way |
| `ponder A Dunstan` | Shows you what `overturn A Dunstan` would do, without doing it |
| `docket`, `record`, `bench`, `clients` | Show the waiting cases, every ruling, the reputations and wins, or your clients |
| `say WORDS` | Talks to the other judges |
| `clerk` | Has the clerk rule for a judge who has taken two minutes |
| `leave` | Gives up your seat for good. The clerk takes your turns |
| `resume COURT KEY` | Returns you to a game after you're cut off. You get the key when you join |
| `rules`, `help`, `quit` | Explain the game, list the commands, or hang up |

## Limits on floods
So that nobody can bury your turn in talk, each connection has an *allowance* for other people's remarks, comings and goings, which include appointing and dismissing magistrates. It starts at 16 KB, and refills at 50 bytes a second, up to 16 KB. A message that doesn't fit is dropped whole, and costs nothing. You're then told, at most once a minute, "The court is too noisy, so you have missed some remarks, comings or goings." Verdicts, dockets, scores and whatever your own commands cause never count against it, and it never drops them.

The server can't know how much you've read, so there are things that the allowance can't promise:
- **It can't promise that you see your turn in time, however slowly you read.** 16 KB of talk can still be ahead of it. That's 8 seconds at 2,000 bytes a second, and all of your two minutes at about 140.
- **It can't promise that you can pause for ever.** Talk still arrives at 3 KB a minute. Once the network will hold no more, a minute of not reading closes your connection, as does falling 64 KB behind. In a game, you can then `resume`.
- **It can't promise that you hear everyone.** One noisy judge uses up your allowance for all the others too, however fast you read. `bench` always says who is there.

What you send is limited too. After a burst of 50 lines, your connection is slowed to 10 a second. Once it has been slowed for a minute without a break, which takes over 650 lines at once, you're told "That's too many lines at once. Good day." It's then closed as if you had hung up, and its remaining lines are dropped. A shorter backlog is obeyed in full, even if you've finished sending.

## What's proved, and what's only tested
The program is written in Stet, whose compiler can prove that a rule holds for every input. A rule that's only tested has been tried on many examples. In short, the proofs cover precedent, turns, scores, secrets and which messages the allowance drops. Reading what you type, most of the wording, the fairness of the deal and the handling of connections are only tested.

Three things apply to all that follows:
- Each proof is about a command that runs to its end. If a bug stops one partway, it's dropped and changes nothing.
- Where a rule says exactly when a command is refused, that's proved of the rule itself. It's only tested that your line is read rightly in any capitals, reaches your own court and that rule, and isn't refused for something else on the way.
- Nothing is proved about how long a reply takes.

### Precedent
These rules are proved:
- No two standing rulings demand opposite results for any case, even one that's never dealt.
- On their turn, a judge may rule for either party to any case on the docket. That's refused exactly when it contradicts standing precedents, and they didn't ask to overturn them or can't pay. The refusal cites each of those precedents by number, and the game is left as it was.
- A ruling that's accepted is entered for the case and the party that the judge asked for, and only that case leaves the docket.
- No ruling is removed or renumbered during a game, or has its case or its winner changed.
- Overturning fells exactly the rulings in the way. It revives exactly those that they had ever displaced and that nothing standing contradicts.
- A ruling only falls when the judge whose turn it is asks and pays. It costs them 1 each, it costs nobody else, and no reputation goes below 0.
- A judge's verdict is written from a true list of the rulings that were followed, overturned and revived. Its text cites each that was overturned or revived.

It's only tested that a text cites no other rulings than the right ones, and that each verdict is announced. So is the rest of the wording, which includes the docket's citations, the record, the standings and the clerk's verdicts.

### Turns and scores
These rules are proved:
- Turns go round the judges in one order, which has each of them once.
- Nobody else takes a judge's turn, except for the clerk, when it's called after two minutes or the judge has left. Nothing but a new turn restarts those minutes, and a game never waits for a judge who has left.
- The clerk can always rule, and chooses as the rules above say. It overturns nothing, and changes no reputation.
- A judge's final score is the number of standing rulings that their clients won. The winners are exactly those with the most points, and among them the most reputation. There's always at least one.

The announcement of the scores is only tested. That a judge who rules has a seat in the game is checked at each ruling, and isn't proved.

### Magistrates
These rules are proved:
- A magistrate chooses only a ruling that a person in its place could make, and a timid one never overturns. Its choice is entered by the same rules of precedent and payment as a person's.
- By its own count, no other ruling that it could make leaves a greater lead, or wins the tie-break.
- It takes its own turns and no others, and a game never waits for one.
- Its choice depends only on its temper, its own clients and what every judge can see: the bench, the record and the docket.
- An appointment is refused exactly during a game, on a full bench or for a name in use. `dismiss` works only between games, and removes just the magistrate that's named. A join removes one only from a full bench, and then the one appointed last.

It's only tested that a magistrate counts on the game as each ruling would leave it, and that magistrates keep no court open. That it has some ruling to choose is checked on each of its turns, and isn't proved.

### Pondering
These rules are proved:
- Pondering changes nothing in the court, not even the time left to think, and its answer is addressed to that judge alone.
- If the judge then makes that ruling with `overturn`, on the same turn, its verdict and the standings straight after it are those that were pondered.
- In a game, pondering is refused exactly when `overturn` would be, in the same words.
- The answer depends only on what every judge can see: the bench, the record, the docket and the number of turns. Clients and later cases make no difference, even on the last turn.

The docket in the answer is only tested, and so is that adding `? ` loses no line but the blank ones.

### Secrets and the deal
These rules are proved:
- Nothing that a court writes to you depends on anyone else's key. Until the game ends, it doesn't depend on anyone else's clients either, except that a magistrate's clients guide its rulings. That covers joining, leaving, being cut off, resuming, every command in a court and any number of games.
- A court's refusals depend on no secret, apart from whether the key that was given is right.
- During a game nobody joins or is appointed, no client changes hands, and a seat is only taken over with its key. The right key always works for as long as the seat is kept.
- Each key is 16 random bytes. Each game draws two random seeds, one for the order of turns and the cases, and one for the clients, and neither affects the other's part.

With magistrates, secrecy is proved in two separate halves. One is that, during a game, a magistrate's clients make no difference to what's written as long as it chooses the same rulings. The other is that its choice ignores everyone else's clients.

It's only tested that each villager is one judge's client and has the same number of cases, and that orders of turns and pairs of clients come up about equally often. Nothing is proved about how hard the shuffles are to guess.

### Messages and connections
A court addresses each message to one connection, and each connection has a queue of messages that are waiting to be sent. These rules are proved:
- Each message goes once, and in order, into the queue that it's addressed to if there's room, and into no other.
- Someone else's remark, coming or going is the exception. It's queued exactly when there's room and it fits your allowance, and is charged for only then. It never cuts you off by filling your queue.
- No other message is charged for, or dropped by the allowance.

These things are only tested:
- A court's messages are handed on to be queued, and each queue is written to its own connection.
- Remarks, comings and goings, including magistrates', are marked as such, and with who caused them.
- An allowance starts full and lasts as long as its connection, and you're told of the noise when you should be.
- Seats and deserted courts are kept for as long as they should be, and the server keeps its limits, including those on lines and memory.

That a connection has only one seat in its court is checked whenever it joins or resumes.

## Working on the code
To run the proofs, and then the tests:

    stet prove --thorough
    stet test --thorough --scripts

NOTES.md has the rules that must always hold, and the finer rules that aren't given here.

| In src/ | Has |
|-|-|
| facts, record | When one case is as strong as another, and the law of precedent |
| cases, game, clients | The deal, turns and reputation, and the secret clients and scores |
| magistrate | How a magistrate chooses its ruling |
| session, wording, guide | What a judge is shown |
| court | One court, and the rules that all of its methods keep |
| seats, play, letters | The parts of court: who sits in it, the turns, and what it writes to its judges |
| courthouse, mail | All the courts, and each connection's queue, which the code calls its outbox |
| secrecy, replay | The proofs that a court keeps clients and keys secret, and that a magistrate's clients show only through its choices |
| protocol, talk, pacer, main | Parsing commands, one connection, slowing its lines, and starting the server |

The proof of secrecy goes through a court's methods one by one, so a new method needs a proof of its own. The compiler stops one that has none from reading clients, but not from reading keys.

A module's own tests are beside it, in a .tests file. These try the whole server:
- The tests in src/scenes/ run it on a simulated network, including players who act at once. One follows the clients and keys through leaving, resuming and a second game.
- test/run.py plays 60 games at once on the built server. A referee of its own checks the citations, refusals, reversals, records, scores and every ruling that could be pondered, and the script checks that the games were dealt differently. In 60 more games, with up to four magistrates, the referee checks each of their choices.
- test/crowd.py fills a small server with connections that never read, and checks that it doesn't run out of memory.
- test/deserted.py does so with deserted games as well, made before or after the people arrive, and checks that everyone who's admitted stays.
- slow/floods.py, which is run by hand, floods the built server over real sockets and waits out its limits.
