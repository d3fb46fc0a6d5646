import ./cases { suit }
import ./game { Decision }

// Ruling #1 has been made for Agnes, and it binds the first and last of the cases that are left.
fn after_one_ruling() -> Game {
  var game = Game(
    ["Ann", "Bo", "Cy"],
    [
      suit(:agnes, :clover, [:night, :custom]),
      suit(:edith, :dunstan, [:custom, :damage, :night]),
      suit(:clover, :edith, [:warned, :apology]),
      suit(:barnaby, :fergus, [:night, :damage, :custom]),
    ],
  )
  _ = game.decide(0, Decision { slot: 0, winner: :plaintiff })
  game
}

test "the docket cites the decisions that bind each case" {
  expect docket(after_one_ruling()) == """

    === Turn 2 of 4: Judge Bo, reputation 2 ===
    A. Edith v. Dunstan, over a pork pie that snores
         for Edith:   dead of night + ruined marrow
         for Dunstan: ancient custom
         BOUND for Edith by #1
    B. Clover v. Edith, over a pork pie that snores
         for Clover:  fair warning
         for Edith:   apology cake
         open: no precedent binds it
    C. Barnaby v. Fergus, over a pork pie that snores
         for Barnaby: dead of night + ruined marrow
         for Fergus:  ancient custom
         BOUND for Barnaby by #1
    """
}

test "a refusal names the precedent and its price" {
  expect precedents_against(after_one_ruling(), [1]) == """
    That contradicts #1.
      Standing: #1 Agnes v. Clover: dead of night outweighs ancient custom
    Overturning costs 1 reputation, and you have 2. To pay, type `overturn` in place of `rule`.
    """
}

test "a refusal only offers overturning to a judge who can pay" {
  var game = Game(["Ann", "Bo", "Cy"], List.filled(4, suit(:agnes, :clover, [:night, :custom])))
  for seat in 0..2 {
    _ = game.decide(seat, Decision { slot: 0, winner: :plaintiff })
  }

  expect precedents_against(game, [1, 2])
    .ends_with("costs 2 reputation, and you have 2. To pay, type `overturn` in place of `rule`.")

  _ = game.decide(2, Decision { slot: 0, winner: :plaintiff })
  expect precedents_against(game, [1, 2, 3]).ends_with("costs 3 reputation, and you have 2.")
}

test "a verdict names every precedent that it follows" {
  var game = after_one_ruling()
  _ = game.decide(1, Decision { slot: 0, winner: :plaintiff })
  outcome = game.decide(2, Decision { slot: 1, winner: :plaintiff })
  expect verdict(game, "Judge Cy", outcome) == """

    Judge Cy finds for Barnaby, following #1 and #2.
      Entered:    #3 Barnaby v. Fergus: dead of night + ruined marrow outweighs ancient custom
    """
}

test "the record says whose turn it was, and the standings only count rulings that stand" {
  var game = after_one_ruling()
  _ = game.decide(1, Decision { slot: 0, winner: :defendant, may_overturn: true })
  expect full_record(game) == """
    #1 Agnes v. Clover: dead of night outweighs ancient custom
         won by Agnes on Judge Ann's turn; OVERTURNED by #2
    #2 Edith v. Dunstan: ancient custom outweighs dead of night + ruined marrow
         won by Dunstan on Judge Bo's turn; stands
    """
  expect standings(game) == """
    Reputation: Ann 2, Bo 1, Cy 2.
    Standing wins: Agnes 0, Barnaby 0, Clover 0, Dunstan 1, Edith 0, Fergus 0.
    """
}

test "the record names every ruling whose fall could revive one" {
  var game = Game(["Ann", "Bo", "Cy"], List.filled(4, suit(:agnes, :clover, [:night, :custom])))
  for turn in 0..4 {
    _ = game.decide(turn % 3, Decision { slot: 0, winner: Side.all[turn % 2], may_overturn: true })
  }

  expect full_record(game).lines().filter_map(line => line.cut_text("; ").1)
    == ["OVERTURNED by #2 and #4", "stands", "OVERTURNED by #4", "stands"]
}

test "a reversal says what fell and what came back" {
  var game = after_one_ruling()
  _ = game.decide(1, Decision { slot: 0, winner: :defendant, may_overturn: true })
  outcome = game.decide(2, Decision { slot: 1, winner: :plaintiff, may_overturn: true })
  expect verdict(game, "Judge Cy", outcome) == """

    Judge Cy finds for Barnaby, and pays 1 reputation for a REVERSAL.
      Entered:    #3 Barnaby v. Fergus: dead of night + ruined marrow outweighs ancient custom
      Overturned: #2 Edith v. Dunstan: ancient custom outweighs dead of night + ruined marrow
      Revived:    #1 Agnes v. Clover: dead of night outweighs ancient custom
    """
}

test "judges who are level share the win" {
  scores = [
    Score { seat: 0, clients: [:clover, :edith], points: 0, reputation: 3 },
    Score { seat: 1, clients: [:barnaby, :fergus], points: 0, reputation: 2 },
    Score { seat: 2, clients: [:dunstan, :ivy], points: 0, reputation: 3 },
  ]
  expect final_scores(after_one_ruling(), scores)
    .ends_with("\nJudge Ann and Judge Cy share the win.")
}

test "the final scores put the winner first" {
  scores = [
    Score { seat: 0, clients: [:clover, :edith], points: 0, reputation: 2 },
    Score { seat: 1, clients: [:agnes, :fergus], points: 1, reputation: 2 },
    Score { seat: 2, clients: [:barnaby, :dunstan], points: 0, reputation: 3 },
  ]
  expect final_scores(after_one_ruling(), scores) == """

    === The court rises, and the clients are revealed ===
    Judge Bo: 1 point from Agnes (1) and Fergus (0), reputation 2
    Judge Cy: 0 points from Barnaby (0) and Dunstan (0), reputation 3
    Judge Ann: 0 points from Clover (0) and Edith (0), reputation 2
    Judge Bo wins.
    """
}
