import ./cases { suit }

const owls_clients: List<Villager> = [:agnes, :barnaby]

// Takes Owl's turn. Returns the letter and the winner, and the lead and reputation that are left.
fn owl_rules(take game: Game, temper: Temper) -> (Text, Int, Int) {
  seat = game.turn()
  decision = choose(game, temper, owls_clients)
  winner = game.docket()[decision.slot].party(decision.winner)
  _ = game.decide(seat, decision)
  ruling = "{["A", "B", "C"][decision.slot]} {winner.title}"
  (ruling, lead(game, owls_clients), game.judges[seat].reputation)
}

test "a tie goes to the earliest letter, and then to the plaintiff" {
  game = Game(
    ["Owl", "Ann", "Bo"],
    [
      suit(:clover, :dunstan, [:night, :custom]),
      suit(:barnaby, :agnes, [:night, :custom]),
      suit(:agnes, :edith, [:night, :custom]),
    ],
  )
  expect owl_rules(game, each(Temper.all)) == ("B Barnaby", 2, 2)
}

// #2, for Dunstan, has overturned #1, for Agnes. Finding for Clover in B would undo that.
fn after_a_reversal(plaintiff_in_a: Villager) -> Game {
  var game = Game(
    ["Ann", "Bo", "Owl"],
    [
      suit(:agnes, :clover, [:night, :custom]),
      suit(:edith, :dunstan, [:night, :warned, :custom]),
      suit(plaintiff_in_a, :fergus, [:damage, :apology]),
      suit(:clover, :edith, [:warned, :custom]),
      suit(:fergus, :edith, [:damage, :provoked]),
    ],
  )
  _ = game.decide(0, Decision { slot: 0, winner: :plaintiff })
  _ = game.decide(1, Decision { slot: 0, winner: :defendant, may_overturn: true })
  game
}

test "a bold magistrate counts what would fall and what would be revived" {
  expect owl_rules(after_a_reversal(:dunstan), :bold) == ("B Clover", 1, 1)
}

test "a timid magistrate never overturns, and breaks a tie by reputation" {
  expect owl_rules(after_a_reversal(:dunstan), :timid) == ("B Edith", -2, 3)
}

test "a bold magistrate doesn't pay for a lead that it can have for nothing" {
  expect owl_rules(after_a_reversal(:barnaby), :bold) == ("A Barnaby", 1, 2)
}

test "a bold magistrate spends all that it has, and no more" {
  (rivals, expected) = each((2, ("A Agnes", 2, 0)), (3, ("A Clover", -4, 3)))
  var game = Game(
    List.filled_by(rivals, seat => "judge{seat}") + ["Owl"],
    List.filled(rivals + 1, suit(:clover, :agnes, [:night, :custom])),
  )
  for seat in 0..rivals {
    _ = game.decide(seat, Decision { slot: 0, winner: :plaintiff })
  }

  expect owl_rules(game, :bold) == expected
}

test "a client's case counts for nothing until it reaches the docket" {
  others = List.filled(3, suit(:clover, :edith, [:night, :custom]))
  game = Game(["Owl", "Ann", "Bo"], others + [suit(:clover, :agnes, [:night, :custom])])
  expect owl_rules(game, each(Temper.all)) == ("A Clover", -1, 2)
}
