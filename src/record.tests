import ./facts { Fact }

fn with_facts(facts: [Fact]) -> Facts { Set.of(facts) }

test "a ruling against precedent is refused, and every precedent is named" {
  var record = Record()
  record.rule(with_facts([:night, :custom]), :plaintiff)
  record.rule(with_facts([:damage, :apology]), :defendant)
  record.rule(with_facts([:warned, :custom, :provoked]), :plaintiff)

  stronger = with_facts([:night, :warned, :custom])
  expect record.rule(stronger, :defendant) fails Contradiction { precedents: [1, 3] }
  expect record.rulings.size == 3
  record.rule(stronger, :plaintiff)
}

test "a case that's weaker for the earlier winner can go either way" {
  var record = Record()
  record.rule(with_facts([:night, :custom]), :plaintiff)
  record.rule(with_facts([:night, :custom, :apology]), each(Side.all))
}

// ## Overturning

fn Record.standing(self) -> List<Number> { @numbers_where(ruling => ruling.stands) }

test "an overturned ruling keeps its number, and binds nobody" {
  var record = Record()
  record.rule(with_facts([:night, :custom]), :plaintiff)
  record.rule(with_facts([:warned, :custom]), :plaintiff)
  expect record.overturn(with_facts([:night, :warned, :custom]), :defendant)
    == Reversal { overturned: [1, 2] }
  expect record.ruling(1) == Ruling {
    facts: with_facts([:night, :custom]),
    winner: :plaintiff,
    stands: false,
    overturned_by: [3],
  }

  expect record.precedents_for(:plaintiff, with_facts([:night, :custom])) == []
}

test "a feud over the same facts revives each side's rulings in turn" {
  var record = Record()
  facts = with_facts([:night, :custom])
  record.rule(facts, :plaintiff)
  expect record.overturn(facts, :defendant) == Reversal { overturned: [1] }
  expect record.overturn(facts, :plaintiff) == Reversal { overturned: [2], revived: [1] }
  expect record.overturn(facts, :defendant) == Reversal { overturned: [1, 3], revived: [2] }
  expect record.standing() == [2, 4]
}

test "a ruling isn't revived while another contradicts it, or when that one falls" {
  var record = Record()
  record.rule(with_facts([:night, :custom]), :plaintiff)
  _ = record.overturn(with_facts([:night, :warned, :custom]), :defendant)
  record.rule(with_facts([:night, :damage, :custom]), :defendant)

  expect record.overturn(with_facts([:night, :warned, :custom]), :plaintiff)
    == Reversal { overturned: [2] }
  expect record.overturn(with_facts([:night, :damage, :custom]), :plaintiff)
    == Reversal { overturned: [3] }
  expect record.standing() == [4, 5]
}

test "a ruling that was overturned twice is revived when the first to overturn it falls" {
  var record = Record()
  plain = with_facts([:night, :custom])
  warned = with_facts([:night, :warned, :custom])
  damaged = with_facts([:night, :damage, :custom])
  record.rule(plain, :plaintiff)
  expect record.overturn(warned, :defendant) == Reversal { overturned: [1] }
  expect record.overturn(plain, :plaintiff) == Reversal { overturned: [2], revived: [1] }
  expect record.overturn(damaged, :defendant) == Reversal { overturned: [1, 3], revived: [2] }

  // When #4 falls, #2 is still in the way. It had overturned #1, but never #3.
  expect record.overturn(damaged, :plaintiff) == Reversal { overturned: [4] }
  expect record.overturn(warned, :plaintiff) == Reversal { overturned: [2], revived: [1] }
}

test "whatever is overturned, none of the 64 possible cases is bound both ways" (
  steps: List<(Facts, Side)>,
) {
  var record = Record()
  for (facts, winner) in steps { _ = record.overturn(facts, winner) }

  for bits in 0..64 {
    facts = with_facts(Fact.all.filter(fact => ((bits >> Int(fact)) & 1) == 1))
    expect Side.all.any(side => record.precedents_for(side, facts).is_empty())
  }
}

// ## Revival, by the rule that players are told

// Few enough facts that the same rulings are fought over again and again.
table Quarrel | facts: List<Fact> {
  plain       | [:night, :custom]
  warned      | [:night, :warned, :custom]
  damaged     | [:night, :damage, :custom]
  provoked    | [:night, :custom, :provoked]
}

// This keeps its own list of what each ruling overturned, from what was announced at the time.
test "when a ruling falls, all that it ever overturned stand again, unless they're contradicted" (
  steps: List<(Quarrel, Side)>,
) {
  var record = Record(), victims = List<List<Number>>()
  for (quarrel, winner) in steps {
    stood = record.standing()
    reversal = record.overturn(with_facts(quarrel.facts), winner)
    displaced = Set.of(reversal.overturned.flat_map(number => victims[number - 1]))
    expect reversal.revived == displaced.keys().sorted().filter(number => {
      ruling = record.ruling(number)
      not stood.has(number)
        and record.precedents_for(ruling.winner.opponent(), ruling.facts).is_empty()
    })

    victims.push(reversal.overturned)
  }
}
