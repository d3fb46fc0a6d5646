// Each judge's secret clients, and the final scores.
import random { Rng }
import ./cases { Villager }
import ./game { Game, Seat }

const clients_each = 2

// The villagers who appear in a game. Every one of them is somebody's client.
pub fn cast_for(judge_count: Size) -> List<Villager> {
  copy Villager.all[..clients_each * judge_count]
}

pub type Clients { by_seat: List<List<Villager>> }

pub fn deal(edit rng: Rng, judge_count: Size) -> Clients {
  var cast = cast_for(judge_count)
  rng.shuffle(edit cast)
  Clients { by_seat: cast.chunks(clients_each).map(pair => pair.sorted_by(client => Int(client))) }
}

// Until the game is over, only the judge in this seat may be told.
pub fn Clients.of(self, seat: Seat) -> [Villager] { @by_seat[seat] }

// For claims: this seat has the same clients in both.
pub spec fn Clients.agrees_at(self, seat: Int, other: Clients) -> Bool {
  @by_seat.get(seat) == other.by_seat.get(seat)
}

// For claims: the villager who won this ruling, if it stands.
pub spec fn standing_winner(game: Game, at: Int) -> Villager? {
  ruling = try game.record.rulings.get(at)
  hearing = try game.hearings.get(at)
  if not ruling.stands { return none }
  if ruling.winner is :plaintiff { hearing.case.plaintiff } else { hearing.case.defendant }
}

// A point for each standing ruling that one of these villagers won.
pub fn points(game: Game, villagers: [Villager]) -> Int {
  spec heard = range_list(0, game.hearings.size)
  claim result
    == heard.count(at => standing_winner(game, at) is some(winner) and villagers.has(winner))

  var total = 0
  for at, ruling in game.record.rulings {
    if ruling.stands and villagers.has(game.hearings[at].case.party(ruling.winner)) { total += 1 }
  }

  total
}

pub data Score { seat: Seat, clients: List<Villager>, points: Int, reputation: Int }

// Points decide, and unspent reputation breaks a tie.
pub fn Score.beats(self, other: Score) -> Bool {
  (@points, @reputation) > (other.points, other.reputation)
}

// Reveals every judge's clients and score, in the order of seats, but only once the game is over.
pub fn Clients.final_scores(self, game: Game) -> List<Score>? {
  require @by_seat.size == game.judges.size

  claim (result is not none) == game.is_over()
  claim if result is some(scores) {
    scores.size == game.judges.size and every seat, score in scores {
      score.seat == seat
        and score.reputation == game.judges[seat].reputation
        and score.clients == @of(seat)
        and score.points == points(game, @of(seat))
    }
  }

  if not game.is_over() { return none }
  List.filled_by(game.judges.size, seat => Score {
    seat,
    clients: copy @of(seat),
    points: points(game, @of(seat)),
    reputation: game.judges[seat].reputation,
  })
}

spec fn is_no_worse(score: Score, other: Score) -> Bool {
  score.points > other.points
    or (score.points == other.points and score.reputation >= other.reputation)
}

// For proofs: the position of a score that no other beats.
spec fn best_of(scores: [Score]) -> Int {
  claim if not scores.is_empty() {
    0 <= result < scores.size and every other in scores { is_no_worse(scores[result], other) }
  }

  if scores.size <= 1 { return 0 }
  last = scores.size - 1
  best = best_of(scores[..last])
  if is_no_worse(scores[best], scores[last]) { best } else { last }
}

// The judges whom nobody beats.
pub fn winners(scores: [Score]) -> List<Score> {
  claim result == scores.filter(score => scores.all(other => is_no_worse(score, other)))
  claim if not scores.is_empty() { not result.is_empty() } by {
    prove result.has(scores[best_of(scores)])
  }

  scores.filter(score => not scores.any(other => other.beats(score)))
}
