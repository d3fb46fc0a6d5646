// Other modules' tests write their cases with this.
pub fn suit(
  plaintiff: Villager,
  defendant: Villager,
  facts: [Fact],
  charge: Charge = :snoring_pie,
) -> Case {
  Case { charge, plaintiff, defendant, facts: Set.of(facts) }
}

test "every villager sues and is sued equally often, and every case has two sides" (seed: Int) {
  var rng = random.new(seed)
  cast = Villager.all[..each(6, 8, 10)]
  cases = deal(edit rng, cast, 3)

  expect cases.size == 3 * cast.size
  for side in Side.all {
    expect cast.all(villager => cases.count(case => case.party(side) == villager) == 3)
    expect cases.all(case => case.facts.any(fact => fact.favors == side))
  }

  expect cases.all(case => case.plaintiff != case.defendant)
  expect Set.of(cases.map(case => case.charge)).size == cases.size
}

// Before the last shuffle, each case's defendant is the next one's plaintiff.
test "one case doesn't give away who is in the next" {
  var rng = random.new(1)
  deals = List.filled_by(600, _ => deal(edit rng, Villager.all[..6], 3))
  expect deals.count(cases => cases[0].defendant == cases[1].plaintiff) < 200
}
