// How a magistrate, which is a judge that the server plays, chooses its ruling.
import ./cases { Villager }
import ./clients
import ./facts { Side }
import ./game { Decision, Game }

// A timid magistrate never overturns.
pub type Temper = bold | timid

pub data Magistrate { name: Text, temper: Temper }

// Chooses for the sitting judge, whose clients are `own`.
pub fn choose(game: Game, temper: Temper, own: [Villager]) -> Decision {
  require not game.is_over()

  best_decision(game.as_seen(), temper, own)
}

fn best_decision(game: Game, temper: Temper, own: [Villager]) -> Decision {
  var prospects = List<Prospect>()
  for slot in 0..game.docket().size {
    for winner in Side.all {
      decision = Decision { slot, winner, may_overturn: temper is :bold }
      if weigh(game, decision, own) is some(prospect) { prospects.push(prospect) }
    }
  }

  // Of those that are level, this takes the first: the earliest letter, and then the plaintiff.
  best = prospects.max_by(prospect => (prospect.lead, prospect.reputation))
    else panic("no case is bound both ways")
  best.decision
}

// What a decision would leave the sitting judge with.
data Prospect { decision: Decision, lead: Int, reputation: Int }

// Tries the decision on a copy of the game, and returns none if it's refused.
fn weigh(game: Game, decision: Decision, own: [Villager]) -> Prospect? {
  var after = copy game
  _ = after.decide(game.turn(), decision) catch _ { return none }
  Prospect { decision, lead: lead(after, own), reputation: after.judges[game.turn()].reputation }
}

fn lead(game: Game, own: [Villager]) -> Int {
  others = Villager.all.filter(villager => not own.has(villager))
  clients.points(game, own) * (game.judges.size - 1) - clients.points(game, others)
}
