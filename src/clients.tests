import ./cases { suit }
import ./game { Decision }

test "every villager in a game is the client of exactly one judge" (seed: Int) {
  var rng = random.new(seed)
  judge_count = each(3, 4, 5)
  clients = deal(edit rng, judge_count)
  expect clients.by_seat.map(pair => pair.size) == List.filled(judge_count, 2)
  for villager in cast_for(judge_count) {
    expect clients.by_seat.count(pair => pair.has(villager)) == 1
  }
}

test "a revived ruling scores again, and an overturned one doesn't" {
  clients = Clients { by_seat: [[:agnes, :barnaby], [:clover, :dunstan], [:edith, :fergus]] }
  var game = Game(
    ["Ann", "Bo", "Cy"],
    [
      suit(:agnes, :clover, [:night, :custom]),
      suit(:edith, :dunstan, [:night, :custom]),
      suit(:barnaby, :fergus, [:night, :custom]),
    ],
  )
  _ = game.decide(0, Decision { slot: 0, winner: :plaintiff })
  _ = game.decide(1, Decision { slot: 0, winner: :defendant, may_overturn: true })
  expect points(game, [:agnes]) == 0 and points(game, [:dunstan]) == 1
  expect clients.final_scores(game) is none

  _ = game.decide(2, Decision { slot: 0, winner: :plaintiff, may_overturn: true })
  expect clients.final_scores(game)?.map(score => score.points) == [2, 0, 0]
}

fn winning_seats(results: [(Int, Int)]) -> List<Seat> {
  scores = List.filled_by(results.size, seat => Score {
    seat,
    clients: [],
    points: results[seat].0,
    reputation: results[seat].1,
  })

  winners(scores).map(score => score.seat)
}

test "reputation only breaks a tie, and judges who are still level share the win" {
  expect winning_seats([(3, 9), (4, 0), (1, 2)]) == [1]
  expect winning_seats([(4, 1), (4, 0), (4, 2)]) == [2]
  expect winning_seats([(4, 1), (2, 5), (4, 1)]) == [0, 2]
}
