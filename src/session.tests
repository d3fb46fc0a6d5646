// ## The deal

const names: List<Text> = ["Ann", "Bo", "Cy"]

// Expects this many different values, each within a quarter of its fair share. With the counts
// that are used here, that's at least five standard deviations.
fn expect_even_spread(values: [Text], kinds: Size) {
  var tally = Map<Text, Int>()
  for value in values { tally.increment(value) }
  expect tally.size == kinds
  share = values.size / kinds
  for _, count in tally { expect (count - share).abs() <= share / 4 }
}

test "every order of turns is about as likely as any other" {
  expect_even_spread(
    List.filled_by(2400, seed => {
      Session.deal(names, u64(seed), 0).game.judges.map(judge => judge.name[..]).join(" ")
    }),
    6,
  )
}

test "in the same public game, a judge is about as likely to have any pair of clients" {
  sessions = List.filled_by(6000, seed => Session.deal(names, 0, u64(seed)))
  for name in names {
    expect_even_spread(sessions.map(session => session.own_clients(name)), 15)
  }
}

// ## Ruling

fn finding_for(winner: Party, slot: Size) -> Finding {
  Finding { slot, winner, may_overturn: false }
}

test "a ruling names a case on the docket and one of its parties" {
  var session = Session.deal(names, 1, 1)
  judge = copy session.game.sitting_judge().name
  case = copy session.game.docket()[1]
  expect session.rule(judge, finding_for(:side(:plaintiff), 3)) fails Refused {
    reason: "No case on the docket has that letter.",
  }

  expect session.rule(judge, finding_for(:villager(:jasper), 1)) fails Refused {
    reason: "Jasper isn't a party to that case.",
  }

  winner = case.party(each(Side.all))
  expect session.rule(judge, finding_for(:villager(winner), 1)).starts_with(
    "\nJudge {judge} finds for {winner.title}, and makes new law.\n"
      + "  Entered:    #1 {case.plaintiff.title} v. {case.defendant.title}: "
  )
}

test "a judge who rules out of turn is told whose turn it is" {
  var session = Session.deal(names, 1, 1)
  order = session.game.judges.map(judge => copy judge.name)
  _ = session.rule(order[0], finding_for(:side(:plaintiff), 0))
  refusal = session.rule(order[each(0, 2)], finding_for(:side(:plaintiff), 0)) catch e { e.reason }
  expect refusal == "It's Judge {order[1]}'s turn."
}

// ## Magistrates

// Who gave each of these verdicts.
fn authors(verdicts: [Text]) -> List<Text> {
  verdicts.map(verdict => "{verdict.cut_text(" finds for ").0.trim()}")
}

test "the clerk and a magistrate each take their own turn, and stop at a person's" {
  var session = Session.deal(names, 1, 1)
  order = session.game.judges.map(judge => copy judge.name)
  magistrates = [Magistrate { name: order[1], temper: :bold }]
  expect authors(session.play_on([order[2]], magistrates))
    == ["The clerk, sitting in for Judge {order[0]},", "Judge {order[1]}"]
  expect session.game.sitting_judge().name == order[2]
  expect session.play_on([order[2]], magistrates).is_empty()
}

test "a magistrate's turn is just as if a person with its clients had typed its choice" (
  public_seed: u64,
  secret_seed: u64,
  tempers: [magistrate.Temper; 3],
) {
  var played = Session.deal(names, public_seed, secret_seed)
  var typed = copy played, verdicts = List<Text>()
  order = played.game.judges.map(judge => copy judge.name)
  for turn in 0..18 {
    seat = turn % 3
    Decision { slot, winner, may_overturn } =
      magistrate.choose(typed.game, tempers[seat], typed.clients.of(seat))
    verdicts.push(typed.rule(order[seat], Finding { slot, winner: :side(winner), may_overturn }))
  }

  magistrates = List.filled_by(3, seat => Magistrate { name: order[seat], temper: tempers[seat] })
  expect played.play_on([], magistrates) == verdicts
  expect played.game.is_over() and played.game.judges == typed.game.judges
}
