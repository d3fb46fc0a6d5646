// The record of a game's rulings, and the law of precedent. Other modules can't write to it.
import ./facts { Facts, Side, is_at_least_as_strong, is_no_weaker }

// Rulings are numbered from 1, in the order that they were made.
pub type Number = Int where it >= 1

// `overturned_by` has every ruling that has ever overturned this one, even if it was revived since.
pub data Ruling {
  facts: Facts,
  winner: Side,
  stands: Bool = true,
  overturned_by: List<Number> = [],
}

// For claims: the ruling requires this side to win a case with these facts.
pub spec fn demands(ruling: Ruling, facts: Facts, side: Side) -> Bool {
  ruling.stands and ruling.winner == side and is_no_weaker(facts, ruling.facts, side)
}

// For claims: every ruling is still under its number, with its facts and its winner.
pub spec fn keeps_rulings(before: [Ruling], after: [Ruling]) -> Bool {
  before.size <= after.size and every at, ruling in before {
    identical(after[at].facts, ruling.facts) and after[at].winner == ruling.winner
  }
}

// For claims: oldest first, and none twice.
pub spec fn is_in_order(numbers: [Number]) -> Bool {
  every at in 1..numbers.size { numbers[at - 1] < numbers[at] }
}

pub type Record { pub readonly rulings: List<Ruling> = [] }
  // **Consistency.** No two standing rulings demand opposite results for any case, heard or not.
  claim every a in @rulings {
    every b in @rulings {
      every facts: Facts {
        not (demands(a, facts, :plaintiff) and demands(b, facts, :defendant))
      }
    }
  }
  // What overturned a ruling is in the record too, and went to the other side.
  claim every ruling in @rulings {
    (ruling.stands or not ruling.overturned_by.is_empty())
      and every number in ruling.overturned_by {
        number <= @rulings.size and @rulings[number - 1].winner != ruling.winner
      }
  }
  // **Permanence.** Nothing removes, renumbers or rewrites a ruling.
  claim every method { keeps_rulings(old @rulings, @rulings) }

pub fn Record.new() -> Record { Record {} }

pub fn Record.ruling(self, number: Number) -> read Ruling { @rulings[number - 1] }

fn Record.numbers_where(self, matches: fn(Ruling) -> Bool) -> List<Number> {
  var numbers = List<Number>()
  for at, ruling in @rulings {
    invariant is_in_order(numbers) and every number in numbers { number <= at }

    if matches(ruling) { numbers.push(at + 1) }
  }

  numbers
}

// Returns the standing rulings that require `side` to win a case with these facts, oldest first.
pub fn Record.precedents_for(self, side: Side, facts: Facts) -> List<Number> {
  claim every number: Number {
    result.has(number) == (number <= @rulings.size and demands(@rulings[number - 1], facts, side))
  }

  claim result.size == @rulings.count(ruling => demands(ruling, facts, side))
  claim is_in_order(result)

  @numbers_where(ruling => {
    ruling.stands and ruling.winner == side and is_at_least_as_strong(facts, ruling.facts, side)
  })
}

pub data Contradiction { precedents: List<Number> }

// Enters a ruling, unless a standing precedent is against it.
pub fn Record.rule(edit self, facts: Facts, winner: Side) fails Contradiction {
  claim fails == any ruling in old @rulings { demands(ruling, facts, winner.opponent()) }
  claim if fails { identical(self, old self) }
  claim if fails Contradiction { precedents: named } {
    named == old @precedents_for(winner.opponent(), facts)
  }

  claim if succeeds { @rulings == old @rulings + [Ruling { facts, winner }] }

  precedents = @precedents_for(winner.opponent(), facts)
  if not precedents.is_empty() { fail Contradiction { precedents } }
  @rulings.push(Ruling { facts, winner })
}

// For claims: one of these rulings has overturned this one, whether or not it was the last to.
pub spec fn was_displaced(ruling: Ruling, displacers: [Number]) -> Bool {
  any number in ruling.overturned_by { displacers.has(number) }
}

spec fn is_freed(rulings: [Ruling], ruling: Ruling, fallen: [Number]) -> Bool {
  not ruling.stands and was_displaced(ruling, fallen) and every at, other in rulings {
    if demands(other, ruling.facts, ruling.winner.opponent()) { fallen.has(at + 1) }
  }
}

// Returns the rulings that would stand again if these fell: those that they displaced, and that no
// other standing ruling contradicts.
fn Record.revived_without(self, fallen: [Number]) -> List<Number> {
  claim every number: Number {
    result.has(number)
      == (number <= @rulings.size and is_freed(@rulings, @rulings[number - 1], fallen))
  }

  claim is_in_order(result)

  @numbers_where(ruling => @would_revive(ruling, fallen))
}

fn Record.would_revive(self, ruling: Ruling, fallen: [Number]) -> Bool {
  claim result == is_freed(@rulings, ruling, fallen)

  not ruling.stands
    and ruling.overturned_by.any(number => fallen.has(number))
    and @precedents_for(ruling.winner.opponent(), ruling.facts).all(number => fallen.has(number))
}

pub data Reversal { overturned: List<Number> = [], revived: List<Number> = [] }

// Enters a ruling, and overturns every standing precedent that's against it.
pub fn Record.overturn(edit self, facts: Facts, winner: Side) -> Reversal {
  spec before = old @rulings

  claim @rulings.size == before.size + 1 and @rulings[before.size] == Ruling { facts, winner }

  // **Overturning.** A standing ruling falls exactly when it's in the way.
  claim result.overturned == old @precedents_for(winner.opponent(), facts)
  claim every at, ruling in before {
    if ruling.stands {
      @rulings[at].stands != demands(ruling, facts, winner.opponent())
    }
  }

  // **Revival.** An overturned ruling stands again exactly when one that had displaced it has just
  // fallen, and nothing that now stands contradicts it.
  claim every at, ruling in before {
    if not ruling.stands {
      @rulings[at].stands
        == (was_displaced(ruling, result.overturned)
          and not any other in @rulings { demands(other, ruling.facts, ruling.winner.opponent()) })
    }
  }

  // The record remembers all that displaced each ruling, and the result says what was revived.
  claim every at, ruling in before {
    @rulings[at].overturned_by
      == if result.overturned.has(at + 1) {
        ruling.overturned_by + [before.size + 1]
      } else {
        ruling.overturned_by
      }
  }

  claim every number: Number {
    result.revived.has(number)
      == (number <= before.size and not before[number - 1].stands and @ruling(number).stands)
  }

  claim is_in_order(result.revived)

  overturned = @precedents_for(winner.opponent(), facts)
  revived = @revived_without(overturned)
  new_number = @rulings.size + 1
  for at, edit ruling in @rulings {
    if overturned.has(at + 1) {
      ruling.stands = false
      ruling.overturned_by.push(new_number)
    } else if revived.has(at + 1) {
      ruling.stands = true
    }
  }

  @rulings.push(Ruling { facts, winner })
  Reversal { overturned, revived }
}
