const earlier: Facts = Set.of([Fact.night, Fact.custom])

fn is_as_strong_for(side: Side, facts: [Fact]) -> Bool {
  is_at_least_as_strong(Set.of(facts), earlier, side)
}

test "the same facts are as strong for either side" {
  expect is_as_strong_for(each(Side.all), [:custom, :night])
}

test "a case is stronger with more facts for its side, or fewer against it" {
  expect is_as_strong_for(:plaintiff, [:night, :damage, :custom])
  expect is_as_strong_for(:plaintiff, [:night])
  expect not is_as_strong_for(:defendant, [:night, :damage, :custom])
  expect not is_as_strong_for(:defendant, [:night])
}

test "other facts don't make up for a missing one, however many there are" {
  expect not is_as_strong_for(each(Side.all), [:warned, :damage])
}
