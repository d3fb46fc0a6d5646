// The record of a game's rulings, and the law of precedent. Other modules can't write to it.
import ./facts { Facts, Side, is_at_least_as_strong, is_no_weaker }

// Rulings are numbered from 1, in the order that they were made.
pub type Number = Int where it >= 1

pub data Ruling { facts: Facts, winner: Side }

// For claims: the ruling, if it stands, requires this side to win a case with these facts.
pub spec fn demands(ruling: Ruling, facts: Facts, side: Side) -> Bool {
  ruling.winner == side and is_no_weaker(facts, ruling.facts, side)
}

pub type Record { pub readonly rulings: List<Ruling> = [] }
  // **Consistency.** No two rulings demand opposite results for any case, heard or not.
  claim every a in @rulings {
    every b in @rulings {
      every facts: Facts {
        not (demands(a, facts, :plaintiff) and demands(b, facts, :defendant))
      }
    }
  }

pub fn Record.new() -> Record { Record {} }

// Returns the rulings that require `side` to win a case with these facts, oldest first.
pub fn Record.precedents_for(self, side: Side, facts: Facts) -> List<Number> {
  claim every number: Number {
    result.has(number) == (number <= @rulings.size and demands(@rulings[number - 1], facts, side))
  }

  var numbers = List<Number>()
  for at, ruling in @rulings {
    if ruling.winner == side and is_at_least_as_strong(facts, ruling.facts, side) {
      numbers.push(at + 1)
    }
  }

  numbers
}

pub data Contradiction { precedents: List<Number> }

// Enters a ruling, unless a precedent is against it.
pub fn Record.rule(edit self, facts: Facts, winner: Side) fails Contradiction {
  claim fails == any ruling in old @rulings { demands(ruling, facts, winner.opponent()) }
  claim if fails { identical(self, old self) }
  claim if fails Contradiction { precedents: named } {
    named == old @precedents_for(winner.opponent(), facts)
  }

  claim if succeeds { @rulings == old @rulings + [Ruling { facts, winner }] }

  precedents = @precedents_for(winner.opponent(), facts)
  if not precedents.is_empty() { fail Contradiction { precedents } }
  @rulings.push(Ruling { facts, winner })
}
