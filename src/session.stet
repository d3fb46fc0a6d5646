// A game together with its secrets, as the judges see it. A method that takes a judge's name
// returns text for that judge alone, except that a verdict is for everyone.
part replay

import random
import ./cases { Case }
import ./clients { Clients }
import ./facts { Side }
import ./game { Decision, Game, Hearing, Objection, Outcome, Seat, is_true_of }
import ./magistrate { Magistrate }
import ./mail { Refused }
import ./protocol { Finding, Page, Party }
import ./wording

// With two clients for each judge, this makes six turns each.
const suits_per_villager = 3

pub type Session {
  pub readonly game: Game,
  clients: Clients,
  pub readonly last_run: ProofOnly<Run>,
}
  // A name stands for one seat.
  claim @game.judges.all_distinct(judge => judge.name)
  claim every method { @continues(old self) }

// For claims: this is the same game, and no client has changed hands.
pub spec fn Session.continues(self, earlier: Session) -> Bool {
  @game.continues(earlier.game) and identical(@clients, earlier.clients)
}

// The clients have a seed of their own, so that the cases say nothing about them.
pub fn Session.deal(names: [Text], public_seed: u64, secret_seed: u64) -> Session {
  proved require names.all_distinct(name => name)

  claim is_permutation(result.game.judges.map(judge => judge.name), names)
  claim result.game.hearings.is_empty()

  var public = random.new(public_seed), secret = random.new(secret_seed), order = copy names
  public.shuffle(edit order)
  dealt = cases.deal(edit public, clients.cast_for(names.size), suits_per_villager)
  game = Game(order, dealt)
  Session {
    game,
    clients: clients.deal(edit secret, names.size),
    last_run: proof_only(Run { from: game }),
  }
}

// The order of turns and the cases come from one seed alone, and the clients from the other.
pub proof fn seeds_are_kept_apart(names: [Text], public: u64, secret: u64, other: u64) {
  require names.all_distinct(name => name)

  claim if Session.deal(names, public, secret) returns a {
    (if Session.deal(names, public, other) returns b { identical(a.game, b.game) })
      and (if Session.deal(names, other, secret) returns c { identical(a.clients, c.clients) })
  }
}

// Nobody joins during a game, so a judge's name is then just as it was dealt. After the game, a
// newcomer has no seat, unless they've taken a departed judge's name, which may be in any capitals.
fn seat_of(game: Game, name: Str) -> Seat? {
  game.judges.find_where(judge => {
    judge.name == name or (game.is_over() and judge.name.equals_no_case_ascii(name))
  })
}

// ## What a judge is shown

pub fn Session.briefing(self, name: Str) -> Text {
  order = @game.judges.map(judge => judge.name[..]).join(", ")
  "\nAll rise! The judges sit in this order: {order}.\n{@own_clients(name)}"
}

pub fn Session.page(self, name: Str, page: Page) -> Text {
  match page {
    :docket => @position(name)
    :record => wording.full_record(@game)
    :bench => wording.standings(@game)
    :clients => @own_clients(name)
  }
}

fn Session.own_clients(self, name: Str) -> Text {
  seat = seat_of(@game, name) else return "You have no clients until the next game."
  "Your secret clients are {wording.villagers(@clients.of(seat))}."
}

// The docket, with a prompt for the sitting judge, or the scores if the game is over.
pub fn Session.position(self, name: Str) -> Text {
  if not @game.is_over() { return next_turn(@game, name, @own_clients(name)) }
  scores = @clients.final_scores(@game) else panic("the game is over")
  "{wording.final_scores(@game, scores)}\nType `start` to play again."
}

fn next_turn(game: Game, name: Str, reminder: Str) -> Text {
  docket = wording.docket(game)
  if game.sitting_judge().name != name { return docket }
  example = "rule A {game.docket()[0].plaintiff.title}"
  "{docket}\nYour turn. {reminder}\nPick a case and a winner, as in `{example}`."
}

// For claims: the clients that this judge may know of are the same in both. Those are the judge's
// own, and everyone's once the game is over.
pub spec fn Session.has_same_clients_for(self, name: Str, other: Session) -> Bool {
  if @game.is_over() { return identical(@clients, other.clients) }
  every seat, judge in @game.judges {
    if judge.name == name { @clients.agrees_at(seat, other.clients) }
  }
}

// ## Ruling

// For claims: the side that a judge means, or none for a villager who isn't in the case.
spec fn side_meant(party: Party, case: Case) -> Side? {
  match party {
    :side(side) => side
    :villager(villager) if villager == case.plaintiff => Side.plaintiff
    :villager(villager) if villager == case.defendant => Side.defendant
    :villager(_) => none
  }
}

// Returns the verdict.
pub fn Session.rule(edit self, name: Str, finding: Finding) -> Text fails Refused {
  spec before = old @game

  claim Clients.of never called and Clients.final_scores never called
  claim if fails { identical(self, old self) }

  // **As typed.** What's entered is the case and the party that were typed, on that judge's turn.
  claim if succeeds {
    before.sitting_judge().name == name
      and before.docket().get(finding.slot) is some(case)
      and @game.hearings == before.hearings + [Hearing { case, seat: before.turn() }]
      and side_meant(finding.winner, case) == @game.record.rulings[before.hearings.size].winner
  }

  // **Precedent.** Such a ruling is only refused if it's against precedent, and the judge doesn't
  // ask to overturn or can't pay. The refusal then cites each precedent.
  claim if before.sitting_judge().name == name
      and before.docket().get(finding.slot) is some(case)
      and side_meant(finding.winner, case) is some(winner) {
    spec against = before.record.precedents_for(winner.opponent(), case.facts)

    if against.is_empty()
        or (finding.may_overturn and against.size <= before.sitting_judge().reputation) {
      succeeds
    } else {
      fails Refused { reason } and wording.cites(reason, "Standing:", against)
    }
  }

  // The verdict is written from what really happened.
  claim if succeeds {
    last Game.decide returned outcome
      and is_true_of(outcome, before.record, @game.record)
      and result == verdict_by(name, @game, outcome)
  }

  // It depends on the public game alone, which secrecy.stet needs to know.
  claim if succeeds {
    identical((@game, result), after_judge_rules(before, name, finding))
  }

  judge_rules(edit @game, name, finding)
}

// For claims, which can't make a call that edits.
fn after_judge_rules(game: Game, name: Str, finding: Finding) -> (Game, Text) {
  var after = copy game
  verdict = judge_rules(edit after, name, finding)
  (after, verdict)
}

fn judge_rules(edit game: Game, name: Str, finding: Finding) -> Text {
  case = game.docket().get(finding.slot) else fail refusal(game, :no_such_case)
  decision = Decision {
    slot: finding.slot,
    winner: side_of(finding.winner, case),
    may_overturn: finding.may_overturn,
  }

  seat = seat_of(game, name) else panic("nobody joins a court during a game")
  outcome = game.decide(seat, decision) catch objection { fail refusal(game, objection) }
  verdict_by(name, game, outcome)
}

fn verdict_by(name: Str, game: Game, outcome: Outcome) -> Text {
  wording.verdict(game, "Judge {name}", outcome)
}

// Returns the verdict.
pub fn Session.rule_by_clerk(edit self) -> Text {
  claim Clients.of never called and Clients.final_scores never called
  claim Game.decide never called
  claim @game.hearings.size == old @game.hearings.size + 1

  // It depends on the public game alone, which secrecy.stet needs to know.
  claim identical(some((@game, result)), after_server_rules(old @game, none))

  clerk_rules(edit @game)
}

// Takes turns until it's the turn of one of these people. A magistrate takes its own, and the clerk
// takes those of the judges who have left. Returns the verdicts.
pub fn Session.play_on(edit self, people: [Text], magistrates: [Magistrate]) -> List<Text> {
  claim Clients.final_scores never called
  claim @game.had_only_others(old @game.hearings.size, people)
  claim not @game.waits_for_other(people)
  claim if (old @game).waits_for_other(people) { @game.hearings.size > old @game.hearings.size }

  // **Own turns.** A magistrate chooses on each of its turns, and on no other.
  claim before server_rules(game, choice) {
    (choice is not none) == magistrates.any(each => each.name == game.sitting_judge().name)
  }

  // What's entered is what it chose for that game, with its own temper and its own clients.
  claim before server_rules(game, choice) {
    if choice is some(decision) {
      last magistrate.choose(seen, temper, own) returned chosen
        and chosen == decision
        and identical(seen, game)
        and magistrates.has(Magistrate { name: game.sitting_judge().name, temper })
        and own == (old @clients).of(game.turn())
    }
  }

  // **Secrecy.** The game and the verdicts follow from the choices, with no more use of clients.
  claim identical(@last_run.from, old @game) and @last_run.verdicts == result
  claim @follows_from_last_run(people)
  claim if magistrates.is_empty() {
    every choice in @last_run.choices { choice is none }
  }

  var verdicts = List<Text>()
  spec var choices: List<Decision?> = []
  while @game.waits_for_other(people) {
    invariant @game.hearings.size == old @game.hearings.size + choices.size
    invariant identical(replayed(old @game, people, choices, verdicts), some(@game))

    choice = @magistrates_choice(magistrates)
    verdicts.push(server_rules(edit @game, choice))
    spec choices += [choice]
  }

  @last_run = proof_only(Run { from: old @game, choices, verdicts })
  verdicts
}

// This is none unless the sitting judge is a magistrate.
fn Session.magistrates_choice(self, magistrates: [Magistrate]) -> Decision? {
  claim (result is not none) == magistrates.any(each => each.name == @game.sitting_judge().name)
  claim if result is some(decision) { magistrate.is_allowed(@game, decision) }

  sitting = try magistrates.first_where(each => each.name == @game.sitting_judge().name)
  magistrate.choose(@game, sitting.temper, @clients.of(@game.turn()))
}

// **Fair play.** A magistrate's choice depends on its temper, its own clients and what every judge
// can see, and on nothing else.
pub proof fn magistrates_never_cheat(a: Session, b: Session, magistrates: [Magistrate]) {
  require a.game.looks_like(b.game) and not a.game.is_over()
  require a.clients.agrees_at(a.game.turn(), b.clients)

  claim if a.magistrates_choice(magistrates) returns one
      and b.magistrates_choice(magistrates) returns other {
    one == other
  }
}

// Enters a magistrate's choice, or with none, the clerk's ruling.
fn server_rules(edit game: Game, choice: Decision?) -> Text {
  proved require if choice is some(decision) { magistrate.is_allowed(game, decision) }

  // A magistrate's ruling goes the way of a person's, and is never refused.
  claim before Game.decide(_, seat, decision) { seat == (old game).turn() and choice == decision }
  claim Game.decide never failed _
  claim if choice is none {
    Game.decide never called
  } else {
    Game.decide_by_clerk never called
      and last Game.decide returned outcome
      and result == verdict_by((old game).sitting_judge().name, game, outcome)
  }

  claim game.hearings.size == old game.hearings.size + 1 and game.continues(old game)

  decision = choice else return clerk_rules(edit game)
  name = game.sitting_judge().name
  outcome = game.decide(game.turn(), decision) catch _ { panic("the choice was tried on a copy") }
  verdict_by(name, game, outcome)
}

fn clerk_rules(edit game: Game) -> Text {
  author = "The clerk, sitting in for Judge {game.sitting_judge().name},"
  outcome = game.decide_by_clerk()
  wording.verdict(game, author, outcome)
}

fn side_of(party: Party, case: Case) -> Side {
  match party {
    :side(side) => side
    :villager(villager) => Side.all.first_where(side => case.party(side) == villager)
      else fail Refused { reason: "{villager.title} isn't a party to that case." }
  }
}

fn refusal(game: Game, objection: Objection) -> Refused {
  Refused {
    reason: match objection {
      :out_of_turn => "It's Judge {game.sitting_judge().name}'s turn."
      :no_such_case => "No case on the docket has that letter."
      :bound_by(precedents) | :cannot_afford(precedents) =>
        wording.precedents_against(game, precedents)
    },
  }
}

// ## Pondering

// Shows a judge what a ruling would do, without making it.
pub fn Session.ponder(self, name: Str, finding: Finding) -> Text fails Refused {
  try_out(@game.as_seen(), @game.case_count(), name, finding)
}

// This is given neither the clients nor the later cases, so it can't give them away.
fn try_out(take seen: Game, case_count: Int, name: Str, finding: Finding) -> Text {
  verdict = judge_rules(edit seen, name, finding)
  wording.preview(verdict, seen, finding.slot, case_count)
}

// **No peeking.** The answer depends on what every judge can see, and on how many cases the game
// has, which each docket says. Clients and later cases make no difference.
pub proof fn pondering_shows_nothing_hidden(a: Session, b: Session, name: Str, finding: Finding) {
  require a.game.looks_like(b.game) and a.game.case_count() == b.game.case_count()

  claim if answer_to_ponder(a, name, finding) returns one
      and answer_to_ponder(b, name, finding) returns other {
    one == other
  }
}

// For claims: a text or a refusal.
type Answer = shown(Text) | refused(Refused)

fn answer_to_ponder(session: Session, name: Str, finding: Finding) -> Answer {
  :shown(session.ponder(name, finding) catch e { return :refused(e) })
}

// **Foresight.** Making a ruling gives the verdict and standings that pondering it showed, or the
// same refusal. Nothing calls this proof.
pub fn pondering_foretells_the_ruling(
  edit session: Session,
  name: Str,
  finding: Finding,
) -> ProofOnly<Bool> fails nothing {
  claim result

  answer = answer_to_ponder(session, name, finding)
  verdict = session.rule(name, finding) catch e { return proof_only(answer == :refused(e)) }
  opening = wording.marked(verdict) + wording.marked(wording.standings(session.game))
  proof_only(answer is :shown(text) and text.starts_with(opening))
}
