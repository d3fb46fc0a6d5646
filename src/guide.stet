// What a newcomer is told.

pub const greeting = """
  Welcome to the Court of Reversals.
  Type `join COURT NAME` to take a seat, as in `join garden Ann`, or `rules` or `help`.
  """

pub const commands = """
  join COURT NAME      take a seat in a court, which opens if it's new
  appoint NAME         between games, add a magistrate, a judge that the server plays
  appoint NAME timid   the same, but it never overturns; otherwise it's bold
  dismiss NAME         between games, have a magistrate step down
  start                begin a game, with 3 to 5 judges
  rule A Agnes         on your turn, decide case A for Agnes
  overturn A Agnes     the same, and pay to overturn the precedents in the way
  ponder A Agnes       on your turn, see what `overturn A Agnes` would do, for free
  docket               show the waiting cases, and the rulings that bind them
  record               show every ruling, standing or overturned
  bench                show the judges' reputations and the villagers' wins
  clients              show your secret clients
  say WORDS            talk to the other judges
  clerk                have the clerk rule for a judge who has taken two minutes
  leave                give up your seat for good; the clerk takes your turns
  resume COURT KEY     return to your seat in a game after being cut off
  rules, help          explain the game, or show this list
  quit                 hang up; in a game, your seat is kept
  """

pub const rules = """
  You are a judge, and two villagers are secretly your clients. At the end, you score a point
  for each ruling that a client of yours won, whoever made it, if it still stands. Unspent
  reputation breaks a tie. Each judge has six turns, and on each decides one case of the three
  on the docket.

  Every case has some of these facts.
    For the plaintiff:  dead of night    it happened while decent folk were asleep
                        fair warning     the defendant had been sent a stiff note
                        ruined marrow    a prize vegetable came to harm
    For the defendant:  ancient custom   it has always been done this way
                        provocation      the plaintiff started it
                        apology cake     one was baked, and it was moist

  A standing ruling binds any case that's at least as strong for the same side: one with all
  of the winner's facts, and no fact against that the ruling didn't already outweigh. It makes
  no difference who the parties are, or whether it's a hedge, a goose or a pie.

  You start with 2 reputation, and earn 1 each time you follow precedent. To rule against
  precedent, you must overturn every ruling in the way, at 1 reputation each. When a ruling
  falls, those that it had overturned stand again, unless a standing ruling contradicts them.

  A magistrate is a judge that the server plays, with secret clients of its own. It picks the
  ruling that leaves it the greatest lead: its clients' standing wins times the number of other
  judges, less all other villagers' standing wins. Ties go to the most reputation, then the
  earliest letter, then the plaintiff. A bold one may pay to overturn, and a timid one never does.
  """
