import ./cases { suit }

// ## The deal

const names: List<Text> = ["Ann", "Bo", "Cy"]

// Expects this many different values, each within a quarter of its fair share. With the counts
// that are used here, that's at least five standard deviations.
fn expect_even_spread(values: [Text], kinds: Size) {
  var tally = Map<Text, Int>()
  for value in values { tally.increment(value) }
  expect tally.size == kinds
  share = values.size / kinds
  for _, count in tally { expect (count - share).abs() <= share / 4 }
}

test "every order of turns is about as likely as any other" {
  expect_even_spread(
    List.filled_by(2400, seed => {
      Session.deal(names, u64(seed), 0).game.judges.map(judge => judge.name[..]).join(" ")
    }),
    6,
  )
}

test "in the same public game, a judge is about as likely to have any pair of clients" {
  sessions = List.filled_by(6000, seed => Session.deal(names, 0, u64(seed)))
  for name in names {
    expect_even_spread(sessions.map(session => session.own_clients(name)), 15)
  }
}

// ## Ruling

fn finding_for(winner: Party, slot: Size) -> Finding {
  Finding { slot, winner, may_overturn: false }
}

test "a ruling names a case on the docket and one of its parties" {
  var session = Session.deal(names, 1, 1)
  judge = copy session.game.sitting_judge().name
  case = copy session.game.docket()[1]
  expect session.rule(judge, finding_for(:side(:plaintiff), 3)) fails Refused {
    reason: "No case on the docket has that letter.",
  }

  expect session.rule(judge, finding_for(:villager(:jasper), 1)) fails Refused {
    reason: "Jasper isn't a party to that case.",
  }

  winner = case.party(each(Side.all))
  expect session.rule(judge, finding_for(:villager(winner), 1)).starts_with(
    "\nJudge {judge} finds for {winner.title}, and makes new law.\n"
      + "  Entered:    #1 {case.plaintiff.title} v. {case.defendant.title}: "
  )
}

test "a judge who rules out of turn is told whose turn it is" {
  var session = Session.deal(names, 1, 1)
  order = session.game.judges.map(judge => copy judge.name)
  _ = session.rule(order[0], finding_for(:side(:plaintiff), 0))
  refusal = session.rule(order[each(0, 2)], finding_for(:side(:plaintiff), 0)) catch e { e.reason }
  expect refusal == "It's Judge {order[1]}'s turn."
}

// ## Magistrates

// Who gave each of these verdicts.
fn authors(verdicts: [Text]) -> List<Text> {
  verdicts.map(verdict => "{verdict.cut_text(" finds for ").0.trim()}")
}

test "the clerk and a magistrate each take their own turn, and stop at a person's" {
  var session = Session.deal(names, 1, 1)
  order = session.game.judges.map(judge => copy judge.name)
  magistrates = [Magistrate { name: order[1], temper: :bold }]
  expect authors(session.play_on([order[2]], magistrates))
    == ["The clerk, sitting in for Judge {order[0]},", "Judge {order[1]}"]
  expect session.game.sitting_judge().name == order[2]
  expect session.play_on([order[2]], magistrates).is_empty()
}

test "a magistrate's turn is just as if a person with its clients had typed its choice" (
  public_seed: u64,
  secret_seed: u64,
  tempers: [magistrate.Temper; 3],
) {
  var played = Session.deal(names, public_seed, secret_seed)
  var typed = copy played, verdicts = List<Text>()
  order = played.game.judges.map(judge => copy judge.name)
  for turn in 0..18 {
    seat = turn % 3
    Decision { slot, winner, may_overturn } =
      magistrate.choose(typed.game, tempers[seat], typed.clients.of(seat))
    verdicts.push(typed.rule(order[seat], Finding { slot, winner: :side(winner), may_overturn }))
  }

  magistrates = List.filled_by(3, seat => Magistrate { name: order[seat], temper: tempers[seat] })
  expect played.play_on([], magistrates) == verdicts
  expect played.game.is_over() and played.game.judges == typed.game.judges
}

// ## Pondering

fn overturning(slot: Size, winner: Party) -> Finding {
  Finding { slot, winner, may_overturn: true }
}

// A game of 18 cases that begins with these, in which case A has gone to each winner in turn.
fn session_after(take first: List<Case>, winners: [Side]) -> Session {
  first.grow_to(18, suit(:barnaby, :agnes, [:warned, :provoked], :toll_goose))
  var session = Session { ..Session.deal(names, 1, 1), game: Game(["Bob", "Cy", "Ann"], first) }
  for winner in winners {
    _ = session.rule(session.game.sitting_judge().name, overturning(0, :side(winner)))
  }

  session
}

// It's Ann's turn, and #2 has overturned #1.
fn at_turn_three() -> Session {
  session_after(
    [
      suit(:agnes, :clover, [:night, :custom]),
      suit(:edith, :dunstan, [:night, :warned, :custom]),
      suit(:dunstan, :fergus, [:damage, :apology]),
      suit(:clover, :edith, [:warned, :custom]),
      suit(:fergus, :barnaby, [:night, :damage, :apology], :leaning_hedge),
    ],
    [:plaintiff, :defendant],
  )
}

test "pondering shows the verdict, the standings and the other cases under their present letters" {
  expect at_turn_three().ponder("Ann", overturning(1, :villager(:clover))) == """
    ? Judge Ann finds for Clover, and pays 1 reputation for a REVERSAL.
    ?   Entered:    #3 Clover v. Edith: fair warning outweighs ancient custom
    ?   Overturned: #2 Edith v. Dunstan: ancient custom outweighs dead of night + fair warning
    ?   Revived:    #1 Agnes v. Clover: dead of night outweighs ancient custom
    ? Reputation: Bob 2, Cy 1, Ann 1.
    ? Standing wins: Agnes 1, Barnaby 0, Clover 1, Dunstan 0, Edith 0, Fergus 0.
    ? === Turn 4 of 18: Judge Bob, reputation 2 ===
    ? A. Dunstan v. Fergus, over a pork pie that snores
    ?      for Dunstan: ruined marrow
    ?      for Fergus:  apology cake
    ?      open: no precedent binds it
    ? C. Fergus v. Barnaby, over a hedge that leans in to listen
    ?      for Fergus:  dead of night + ruined marrow
    ?      for Barnaby: apology cake
    ?      open: no precedent binds it
    Nothing has been entered. It's still your turn.
    """
}

test "pondering new law shows the cases that it would bind" {
  expect at_turn_three().ponder("Ann", overturning(0, :side(:plaintiff))) == """
    ? Judge Ann finds for Dunstan, and makes new law.
    ?   Entered:    #3 Dunstan v. Fergus: ruined marrow outweighs apology cake
    ? Reputation: Bob 2, Cy 1, Ann 2.
    ? Standing wins: Agnes 0, Barnaby 0, Clover 0, Dunstan 2, Edith 0, Fergus 0.
    ? === Turn 4 of 18: Judge Bob, reputation 2 ===
    ? B. Clover v. Edith, over a pork pie that snores
    ?      for Clover:  fair warning
    ?      for Edith:   ancient custom
    ?      BOUND for Edith by #2
    ? C. Fergus v. Barnaby, over a hedge that leans in to listen
    ?      for Fergus:  dead of night + ruined marrow
    ?      for Barnaby: apology cake
    ?      BOUND for Fergus by #3
    Nothing has been entered. It's still your turn.
    """
}

test "pondering a ruling that follows precedent shows the reputation that it would earn" {
  answer = at_turn_three().ponder("Ann", overturning(1, :side(:defendant)))
  expect answer.starts_with("? Judge Ann finds for Edith, following #2.\n")
  expect answer.lines()[2..4] == [
    "? Reputation: Bob 2, Cy 1, Ann 3.",
    "? Standing wins: Agnes 0, Barnaby 0, Clover 0, Dunstan 1, Edith 1, Fergus 0.",
  ]
  expect answer.contains("\n? A. Dunstan v. ") and answer.contains("\n? C. Fergus v. ")
  expect answer.count("open: no precedent binds it") == 2
}

test "after pondering, the pages are as they were, and overturning gives the verdict that was shown" {
  var session = at_turn_three()
  pages = Page.all.map(page => session.page("Ann", page))
  shown = session.ponder("Ann", overturning(1, :villager(:clover)))
  _ = session.ponder("Ann", overturning(0, :side(:plaintiff)))
  _ = session.ponder("Ann", overturning(1, :side(:defendant)))
  expect Page.all.map(page => session.page("Ann", page)) == pages

  refusal = session.rule("Ann", finding_for(:villager(:clover), 1)) catch e { e.reason }
  expect refusal.starts_with("That contradicts #2.")
  expect session.rule("Ann", overturning(1, :villager(:clover)))
    == shown.lines()[..4].map(line => "\n{line[2..]}").join("")
}

test "pondering takes the judge's own turn, a case on the docket and one of its parties" {
  session = at_turn_three()
  expect session.ponder("Bob", overturning(0, :villager(:dunstan))) fails Refused {
    reason: "It's Judge Ann's turn.",
  }

  expect session.ponder("Ann", overturning(3, :side(:plaintiff))) fails Refused {
    reason: "No case on the docket has that letter.",
  }

  expect session.ponder("Ann", overturning(0, :villager(:agnes))) fails Refused {
    reason: "Agnes isn't a party to that case.",
  }
}

test "pondering an overturning that the judge can't afford is refused as making it is" {
  feud = suit(:agnes, :clover, [:night, :custom])
  spat = suit(:edith, :dunstan, [:damage, :apology])
  novelty = suit(:fergus, :barnaby, [:warned, :provoked])
  var session = session_after(
    [feud, novelty, feud, feud, spat, suit(:clover, :edith, [:night, :provoked]), spat, feud, spat],
    [
      :plaintiff,
      :plaintiff,
      :defendant,
      :defendant,
      :defendant,
      :plaintiff,
      :defendant,
      :defendant,
    ],
  )

  finding = overturning(0, :side(:plaintiff))
  refusal = session.ponder("Ann", finding) catch e { e.reason }
  expect refusal == """
    That contradicts #5 and #7.
      Standing: #5 Edith v. Dunstan: apology cake outweighs ruined marrow
      Standing: #7 Edith v. Dunstan: apology cake outweighs ruined marrow
    Overturning costs 2 reputation, and you have 1.
    """
  expect (session.rule("Ann", finding) catch e { e.reason }) == refusal
}

test "pondering the last ruling of a game gives away no clients or scores" {
  session = session_after([], List.filled(17, Side.plaintiff))
  expect session.ponder("Ann", overturning(0, :side(:plaintiff))).lines()[1..] == [
    "?   Entered:    #18 Barnaby v. Agnes: fair warning outweighs provocation",
    "? Reputation: Bob 7, Cy 8, Ann 8.",
    "? Standing wins: Agnes 0, Barnaby 18, Clover 0, Dunstan 0, Edith 0, Fergus 0.",
    "? That would end the game. The clients and scores stay secret until then.",
    "Nothing has been entered. It's still your turn.",
  ]
}
