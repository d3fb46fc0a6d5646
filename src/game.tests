import ./facts { Fact }

fn case_with(facts: [Fact]) -> Case {
  Case { charge: :toll_goose, plaintiff: :agnes, defendant: :barnaby, facts: Set.of(facts) }
}

// Every case in this game has the same facts, so each ruling binds the next.
fn feud(case_count: Size) -> Game {
  Game(["Ann", "Bo", "Cy"], List.filled(case_count, case_with([:night, :custom])))
}

fn Game.reputations(self) -> List<Int> { @judges.map(judge => judge.reputation) }

const for_plaintiff = Decision { slot: 0, winner: :plaintiff }
const for_defendant = Decision { slot: 0, winner: :defendant }
const reversal_for_defendant = Decision { ..for_defendant, may_overturn: true }

test "judges take turns until the cases run out" {
  var game = feud(4)
  for seat in [0, 1, 2, 0] {
    expect game.decide((seat + 1) % 3, for_plaintiff) fails :out_of_turn
    _ = game.decide(seat, for_plaintiff)
  }

  expect game.is_over()
  expect game.decide(1, for_plaintiff) fails :no_such_case
}

test "a judge picks one of three cases, and the next moves up" {
  cases = Fact.all.map(fact => case_with([fact]))
  var game = Game(["Ann", "Bo", "Cy"], cases)
  expect game.decide(0, Decision { slot: 3, winner: :plaintiff }) fails :no_such_case
  _ = game.decide(0, Decision { slot: 1, winner: :plaintiff })
  expect game.hearing(1).case == cases[1]
  expect game.docket() == [cases[0], cases[2], cases[3]]
}

test "following precedent earns 1, and overturning costs 1 for each precedent" {
  var game = feud(3)
  _ = game.decide(0, for_plaintiff)
  expect game.decide(1, for_plaintiff).followed == [1]
  expect game.decide(2, for_defendant) fails :bound_by([1, 2])
  expect game.decide(2, reversal_for_defendant).reversal.overturned == [1, 2]
  expect game.reputations() == [2, 3, 0]
}

test "a judge can't overturn on credit" {
  var game = feud(4)
  for seat in 0..3 { _ = game.decide(seat, for_plaintiff) }
  expect game.decide(0, reversal_for_defendant) fails :cannot_afford([1, 2, 3])
  expect game.reputations() == [2, 3, 3]
}

test "with nothing in the way, overturning is a plain ruling" {
  var game = feud(1)
  expect game.decide(0, reversal_for_defendant) == Outcome { followed: [], reversal: Reversal {} }
  expect game.reputations() == [2, 2, 2]
}

test "the clerk counts facts, and a tie goes to the defendant, but precedent comes first" {
  var game = Game(
    ["Ann", "Bo", "Cy"],
    [
      case_with([:night, :custom, :apology]),
      case_with([:night, :custom]),
      case_with([:warned, :custom]),
      case_with([:warned, :damage, :provoked]),
    ],
  )
  _ = game.decide(0, for_plaintiff)
  for _ in 0..3 { _ = game.decide_by_clerk() }
  expect game.record.rulings.map(ruling => ruling.winner)
    == [:plaintiff, :plaintiff, :defendant, :plaintiff]
  expect game.reputations() == [2, 2, 2]
}
