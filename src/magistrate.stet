// How a magistrate, which is a judge that the server plays, chooses its ruling.
import ./cases { Villager }
import ./clients { standing_winner }
import ./facts { Side }
import ./game { Decision, Game }
import ./record { demands }

// A timid magistrate never overturns.
pub type Temper = bold | timid

pub data Magistrate { name: Text, temper: Temper }

// For claims: the sitting judge may make this decision.
pub spec fn is_allowed(game: Game, decision: Decision) -> Bool {
  case = game.docket().get(decision.slot) else return false
  cost =
    game.record.rulings.count(ruling => demands(ruling, case.facts, decision.winner.opponent()))
  cost == 0 or (decision.may_overturn and cost <= game.sitting_judge().reputation)
}

// Chooses for the sitting judge, whose clients are `own`.
pub fn choose(game: Game, temper: Temper, own: [Villager]) -> Decision {
  require not game.is_over()

  claim is_allowed(game, result) and result.may_overturn == (temper is :bold)

  best_decision(game.as_seen(), temper, own)
}

// **Fair play.** The cases that haven't reached the docket make no difference.
pub proof fn later_cases_are_ignored(a: Game, b: Game, temper: Temper, own: [Villager]) {
  require a.looks_like(b) and not a.is_over()

  claim if choose(a, temper, own) returns one and choose(b, temper, own) returns other {
    one == other
  }
}

fn best_decision(game: Game, temper: Temper, own: [Villager]) -> Decision {
  claim is_allowed(game, result) and result.may_overturn == (temper is :bold)

  // **Choice.** No other decision that it could make ranks higher.
  claim weigh(game, result, own) is some(best) and every slot in 0..game.docket().size {
    every winner: Side {
      if weigh(game, Decision { slot, winner, may_overturn: temper is :bold }, own) is some(other) {
        not outranks(other, best)
      }
    }
  }

  var prospects = List<Prospect>()
  for slot in 0..game.docket().size {
    for winner in Side.all {
      decision = Decision { slot, winner, may_overturn: temper is :bold }
      if weigh(game, decision, own) is some(prospect) { prospects.push(prospect) }
    }
  }

  // Of those that are level, this takes the first: the earliest letter, and then the plaintiff.
  best = prospects.max_by(prospect => (prospect.lead, prospect.reputation))
    else panic("no case is bound both ways")
  best.decision
}

// What a decision would leave the sitting judge with.
data Prospect { decision: Decision, lead: Int, reputation: Int }

spec fn outranks(a: Prospect, b: Prospect) -> Bool {
  if a.lead != b.lead { return a.lead > b.lead }
  if a.reputation != b.reputation { return a.reputation > b.reputation }
  if a.decision.slot != b.decision.slot { return a.decision.slot < b.decision.slot }
  a.decision.winner is :plaintiff and b.decision.winner is :defendant
}

// Tries the decision on a copy of the game, and returns none if it's refused.
fn weigh(game: Game, decision: Decision, own: [Villager]) -> Prospect? {
  claim (result is not none) == is_allowed(game, decision)
  claim if result is some(prospect) { prospect.decision == decision }

  var after = copy game
  _ = after.decide(game.turn(), decision) catch _ { return none }
  Prospect { decision, lead: lead(after, own), reputation: after.judges[game.turn()].reputation }
}

fn lead(game: Game, own: [Villager]) -> Int {
  spec heard = range_list(0, game.hearings.size)
  spec own_wins = heard.count(at => standing_winner(game, at) is some(winner) and own.has(winner))
  spec other_wins =
    heard.count(at => standing_winner(game, at) is some(winner) and not own.has(winner))
  claim result == own_wins * (game.judges.size - 1) - other_wins

  others = Villager.all.filter(villager => not own.has(villager))
  clients.points(game, own) * (game.judges.size - 1) - clients.points(game, others)
}
