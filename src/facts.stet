// The facts that a case can have, and when one case is at least as strong as another.
must not panic

pub type Side = plaintiff | defendant

pub table Side.opponent(self) -> Side {
  :plaintiff => :defendant
  :defendant => :plaintiff
}

claim every side: Side { side.opponent() != side }

pub table Fact | favors: Side | label: Str {
  night        | :plaintiff   | "dead of night"
  warned       | :plaintiff   | "fair warning"
  damage       | :plaintiff   | "ruined marrow"
  custom       | :defendant   | "ancient custom"
  provoked     | :defendant   | "provocation"
  apology      | :defendant   | "apology cake"
}

pub type Facts = Set<Fact>

// The spec's "at least as strong", for claims. Going from `earlier` to `later`, the side loses no
// fact that favors it, and its opponent gains none.
pub spec fn is_no_weaker(later: Facts, earlier: Facts, side: Side) -> Bool {
  every fact: Fact {
    (if earlier.has(fact) and not later.has(fact) { fact.favors != side })
      and (if later.has(fact) and not earlier.has(fact) { fact.favors == side })
  }
}

pub fn is_at_least_as_strong(later: Facts, earlier: Facts, side: Side) -> Bool {
  claim result == is_no_weaker(later, earlier, side)

  earlier.all(fact => fact.favors != side or later.has(fact))
    and later.all(fact => fact.favors == side or earlier.has(fact))
}
