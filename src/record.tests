import ./facts { Fact }

fn with_facts(facts: [Fact]) -> Facts { Set.of(facts) }

test "a ruling against precedent is refused, and every precedent is named" {
  var record = Record()
  record.rule(with_facts([:night, :custom]), :plaintiff)
  record.rule(with_facts([:damage, :apology]), :defendant)
  record.rule(with_facts([:warned, :custom, :provoked]), :plaintiff)

  stronger = with_facts([:night, :warned, :custom])
  expect record.rule(stronger, :defendant) fails Contradiction { precedents: [1, 3] }
  expect record.rulings.size == 3
  record.rule(stronger, :plaintiff)
}

test "a case that's weaker for the earlier winner can go either way" {
  var record = Record()
  record.rule(with_facts([:night, :custom]), :plaintiff)
  record.rule(with_facts([:night, :custom, :apology]), each(Side.all))
}
