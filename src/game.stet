// The public part of a game: whose turn it is, the docket, the record and the judges' reputations.
// It knows nothing of clients, so nothing that's worked out from a Game can give them away.
import ./cases { Case }
import ./facts { Facts, Side }
import ./record { Number, Record, Reversal, demands, is_in_order, keeps_rulings, was_displaced }

pub const docket_size = 3
pub const starting_reputation = 2

// A judge's place in the order of turns, from 0.
pub type Seat = Size

pub data Judge { name: Text, reputation: Int = starting_reputation }

// The case behind a ruling, and whose turn it was.
pub data Hearing { case: Case, seat: Seat }

pub type Game {
  pub readonly judges: List<Judge>,
  pub readonly record: Record = Record(),
  pub readonly hearings: List<Hearing> = [],
  pending: List<Case>,  // Only the first few, which are the docket, may be shown.
} where judges.size > 0
  claim every judge in @judges { judge.reputation >= 0 }
  // Each ruling has its hearing, at the same position, and was made on that case's facts.
  claim @hearings.size == @record.rulings.size
  claim every at, hearing in @hearings { hearing.case.facts == @record.rulings[at].facts }
  // **Order of turns.** They go round the bench from its first seat.
  claim every at, hearing in @hearings { hearing.seat == at % @judges.size }
  claim every method { @continues(old self) }

// For claims: this is the same game, with the same judges in the same seats, and nothing that had
// been heard or ruled has been removed or rewritten.
pub spec fn Game.continues(self, earlier: Game) -> Bool {
  @judges.size == earlier.judges.size
    and (every seat, judge in earlier.judges { @judges[seat].name == judge.name })
    and earlier.hearings.size <= @hearings.size
    and (every at, hearing in earlier.hearings { @hearings[at] == hearing })
    and keeps_rulings(earlier.record.rulings, @record.rulings)
}

pub fn Game.new(names: [Text], take cases: List<Case>) -> Game {
  require names.size > 0

  claim result.judges.size == names.size
    and every seat, judge in result.judges { judge.name == names[seat] and judge.reputation == 2 }

  claim result.hearings.is_empty() and identical(result.pending, old cases)

  Game { judges: names.map(name => Judge { name }), pending: cases }
}

pub fn Game.is_over(self) -> Bool {
  claim result == (@hearings.size == @case_count()) and result == @docket().is_empty()

  @pending.is_empty()
}

pub fn Game.case_count(self) -> Int { @hearings.size + @pending.size }

pub fn Game.turn(self) -> Seat { @hearings.size % @judges.size }

pub fn Game.sitting_judge(self) -> read Judge {
  claim result == @judges[@hearings.size % @judges.size]

  @judges[@turn()]
}

// Whether it's the turn of a judge who isn't one of these.
pub fn Game.waits_for_other(self, names: [Text]) -> Bool {
  not @is_over() and not names.has(@sitting_judge().name)
}

// For claims: from this position in the record on, no turn was that of one of these judges.
pub spec fn Game.had_only_others(self, from: Int, names: [Text]) -> Bool {
  every at, hearing in @hearings {
    if at >= from { not names.has(@judges[hearing.seat].name) }
  }
}

// The cases that the sitting judge may choose from.
pub fn Game.docket(self) -> [Case] {
  claim identical(result, @pending[..min(@pending.size, 3)])

  @pending.first_items(docket_size)
}

// For claims: all that a judge can see is the same in both.
pub spec fn Game.looks_like(self, other: Game) -> Bool {
  @judges == other.judges
    and identical(@record, other.record)
    and identical(@hearings, other.hearings)
    and identical(@docket(), other.docket())
}

// The game without the cases that have yet to reach the docket, which no judge can see.
pub fn Game.as_seen(self) -> Game {
  claim result.looks_like(self) and identical(result.pending, @docket())

  Game { judges: @judges, record: @record, hearings: @hearings, pending: copy @docket() }
}

pub fn Game.hearing(self, number: Number) -> read Hearing { @hearings[number - 1] }

// `slot` is a position on the docket. Precedents are only overturned if the judge asks for that.
pub data Decision { slot: Size, winner: Side, may_overturn: Bool = false }

pub type Objection =
  | out_of_turn
  | no_such_case
  | bound_by(precedents: List<Number>)
  | cannot_afford(precedents: List<Number>)

// What a decision did. Its ruling is the last in the record.
pub data Outcome { followed: List<Number>, reversal: Reversal }

// For claims: how many standing rulings require this side to win the case.
spec fn binding_count(game: Game, case: Case, side: Side) -> Int {
  game.record.rulings.count(ruling => demands(ruling, case.facts, side))
}

// For claims: the outcome lists just the rulings that bound the latest case for its winner, those
// that fell and those that came back.
pub spec fn is_true_of(outcome: Outcome, before: Record, after: Record) -> Bool {
  latest = after.rulings.get(before.rulings.size) else return false
  is_in_order(outcome.followed)
    and is_in_order(outcome.reversal.overturned)
    and is_in_order(outcome.reversal.revived)
    and every number: Number {
      outcome.followed.has(number)
          == (before.rulings.get(number - 1) is some(ruling)
            and demands(ruling, latest.facts, latest.winner))
        and outcome.reversal.overturned.has(number)
          == (stands_in(before, number) and not stands_in(after, number))
        and outcome.reversal.revived.has(number)
          == (number <= before.rulings.size
            and not stands_in(before, number)
            and stands_in(after, number))
    }
}

spec fn stands_in(record: Record, number: Number) -> Bool {
  record.rulings.get(number - 1) is some(ruling) and ruling.stands
}

// Takes a judge's turn. Overturning costs 1 reputation for each precedent, and following earns 1.
pub fn Game.decide(edit self, seat: Seat, decision: Decision) -> Outcome fails Objection {
  spec before = old self
  spec may_hear = seat == before.turn() and decision.slot < before.docket().size

  // **Turns.** Only the sitting judge may rule, and a refusal changes nothing.
  claim if not may_hear { fails }
  claim if fails { identical(self, before) }

  // **Precedent.** A ruling against precedent is refused, and the precedents are named, unless the
  // judge asks to overturn them and can pay. Any other ruling is allowed.
  claim if may_hear {
    spec against =
      before.record.precedents_for(decision.winner.opponent(), before.docket()[decision.slot].facts)

    if against.is_empty()
        or (decision.may_overturn and against.size <= before.judges[seat].reputation) {
      succeeds
    } else if decision.may_overturn {
      fails :cannot_afford(named) and named == against
    } else {
      fails :bound_by(named) and named == against
    }
  }

  // **Payment.** The ruling is entered as it was given, at exactly its price.
  claim if succeeds {
    spec case = before.docket()[decision.slot]
    spec cost = binding_count(before, case, decision.winner.opponent())
    spec earned = min(binding_count(before, case, decision.winner), 1)

    @hearings == before.hearings + [Hearing { case, seat }]
      and @record.rulings[before.hearings.size].winner == decision.winner
      and @judges[seat].reputation == before.judges[seat].reputation - cost + earned
  }

  // **Outcome.** What's reported is what happened, and only the case that was heard leaves the
  // list.
  claim if succeeds {
    is_true_of(result, before.record, @record) and @pending == before.pending.without(decision.slot)
  }

  // **Reversal.** The new ruling stands, and those in its way fall. Those that they had displaced
  // stand again, unless a standing ruling contradicts them.
  claim if succeeds {
    spec facts = before.docket()[decision.slot].facts

    stands_in(@record, @hearings.size) and every at, ruling in before.record.rulings {
      spec now = @record.rulings[at]

      if demands(ruling, facts, decision.winner.opponent()) {
        not now.stands and now.overturned_by == ruling.overturned_by + [@hearings.size]
      } else {
        now.overturned_by == ruling.overturned_by
          and now.stands
            == (ruling.stands
              or (was_displaced(ruling, result.reversal.overturned)
                and not any other in @record.rulings {
                  demands(other, ruling.facts, ruling.winner.opponent())
                }))
      }
    }
  }

  // No ruling falls for free, and nobody else pays.
  claim every at, ruling in before.record.rulings {
    if ruling.stands and not @record.rulings[at].stands {
      decision.may_overturn and @judges[seat].reputation < before.judges[seat].reputation
    }
  }

  claim every at, judge in before.judges {
    if at != seat { @judges[at] == judge }
  }

  if seat != @turn() { fail Objection.out_of_turn }
  if decision.slot >= @docket().size { fail Objection.no_such_case }
  facts = @pending[decision.slot].facts
  followed = @record.precedents_for(decision.winner, facts)

  var reversal = Reversal {}
  if decision.may_overturn {
    against = @record.precedents_for(decision.winner.opponent(), facts)
    if against.size > @judges[seat].reputation { fail Objection.cannot_afford(against) }
    reversal = @record.overturn(facts, decision.winner)
    @judges[seat].reputation -= against.size
  } else {
    @record.rule(facts, decision.winner) catch e { fail Objection.bound_by(e.precedents) }
  }

  if not followed.is_empty() { @judges[seat].reputation += 1 }
  @hearings.push(Hearing { case: @pending.remove(decision.slot), seat })
  Outcome { followed, reversal }
}

// For claims: the side that precedent requires, or else the one with more facts, or the defendant.
spec fn clerks_choice(record: Record, facts: Facts) -> Side {
  if any ruling in record.rulings { demands(ruling, facts, :plaintiff) } { return :plaintiff }
  if any ruling in record.rulings { demands(ruling, facts, :defendant) } { return :defendant }
  for_plaintiff = facts.count(fact => fact.favors is :plaintiff)
  for_defendant = facts.count(fact => fact.favors is :defendant)
  if for_plaintiff > for_defendant { :plaintiff } else { :defendant }
}

// Takes the turn of a judge who is absent. The clerk hears the first case, and follows precedent.
// If there's none, the plaintiff has to have more facts than the defendant to win.
pub fn Game.decide_by_clerk(edit self) -> Outcome {
  require not @is_over()

  // The clerk can always rule, and does so without overturning anything or touching a reputation.
  claim never panics
  claim @hearings.size == old @hearings.size + 1
  claim @record.rulings[..old @hearings.size] == old @record.rulings
  claim @judges == old @judges

  // It hears case A on the absent judge's turn, and reports truly.
  spec case = (old self).docket()[0]
  claim @hearings == old @hearings + [Hearing { case, seat: (old self).turn() }]
  claim @pending == (old @pending).without(0)
  claim @record.rulings[old @hearings.size].winner == clerks_choice(old @record, case.facts)
  claim stands_in(@record, @hearings.size) and is_true_of(result, old @record, @record)

  seat = @turn()
  facts = @pending[0].facts
  for_plaintiff = facts.count(fact => fact.favors is :plaintiff)
  stronger: Side = if for_plaintiff > facts.size - for_plaintiff { :plaintiff } else { :defendant }
  is_barred = not @record.precedents_for(stronger.opponent(), facts).is_empty()
  winner = if is_barred { stronger.opponent() } else { stronger }

  followed = @record.precedents_for(winner, facts)
  @record.rule(facts, winner) catch _ { panic("no case is bound both ways") }
  @hearings.push(Hearing { case: @pending.remove(0), seat })
  Outcome { followed, reversal: Reversal {} }
}
