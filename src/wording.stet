// How the court puts things. Cases on the docket have letters, and rulings have numbers.
import ./cases { Case, Villager }
import ./clients { Score }
import ./facts { Fact, Facts, Side }
import ./game { Game, Outcome }
import ./record { Number }

// Joins items as "a, b and c".
pub fn series(items: [Text]) -> Text {
  if items.size < 2 { return items.join("") }
  "{items[..items.size - 1].join(", ")} and {items[items.size - 1]}"
}

pub fn villagers(group: [Villager]) -> Text { series(group.map(villager => "{villager.title}")) }

fn title(case: Case) -> Text { "{case.plaintiff.title} v. {case.defendant.title}" }

fn facts_for(side: Side, facts: Facts) -> Text {
  Fact.all
    .filter(fact => fact.favors == side and facts.has(fact))
    .map(fact => fact.label)
    .join(" + ")
}

fn numbers(rulings: [Number]) -> Text { series(rulings.map(number => "#{number}")) }

// ## The docket

pub fn docket(game: Game) -> Text {
  var text = turn_heading(game, game.case_count())
  for slot, case in game.docket() { text.add(listing(game, slot, case)) }
  text
}

fn turn_heading(game: Game, case_count: Int) -> Text {
  judge = game.sitting_judge()
  progress = "Turn {game.hearings.size + 1} of {case_count}"
  "\n=== {progress}: Judge {judge.name}, reputation {judge.reputation} ==="
}

fn listing(game: Game, slot: Size, case: Case) -> Text {
  var text = "\n{Char(u8('A' + slot))}. {title(case)}, over {case.charge.text}"
  for side in Side.all {
    text.add("\n     {"for {case.party(side).title}:".pad_end(13)}{facts_for(side, case.facts)}")
  }

  "{text}\n     {binding(game, case)}"
}

fn binding(game: Game, case: Case) -> Text {
  for side in Side.all {
    precedents = game.record.precedents_for(side, case.facts)
    if not precedents.is_empty() {
      return "BOUND for {case.party(side).title} by {numbers(precedents)}"
    }
  }

  "open: no precedent binds it"
}

// ## Rulings

// A ruling's number and case, and what it decided.
fn citation(game: Game, number: Number) -> Text {
  ruling = game.record.ruling(number)
  winning = facts_for(ruling.winner, ruling.facts)
  losing = facts_for(ruling.winner.opponent(), ruling.facts)
  "#{number} {title(game.hearing(number).case)}: {winning} outweighs {losing}"
}

// For claims: the text has a line for each of these rulings, with the label and its whole number.
pub spec fn cites(text: [u8], label: [u8], rulings: [Number]) -> Bool {
  every number in rulings {
    text.contains("\n  " + label + " #" + signed_decimal(number) + " ")
  }
}

fn citations(game: Game, label: Str, rulings: [Number]) -> Text {
  claim cites(result, label, rulings)

  rulings.map(number => "\n  {label} {citation(game, number)}").join("")
}

// Announces the latest ruling.
pub fn verdict(game: Game, author: Str, outcome: Outcome) -> Text {
  claim cites(result, "Overturned:", outcome.reversal.overturned)
  claim cites(result, "Revived:   ", outcome.reversal.revived)

  number = game.hearings.size
  winner = game.hearing(number).case.party(game.record.ruling(number).winner)
  cost = outcome.reversal.overturned.size
  manner = if cost > 0 {
    ", and pays {cost} reputation for a REVERSAL"
  } else if not outcome.followed.is_empty() {
    ", following {numbers(outcome.followed)}"
  } else {
    ", and makes new law"
  }

  "\n{author} finds for {winner.title}{manner}."
    + citations(game, "Entered:   ", [number])
    + citations(game, "Overturned:", outcome.reversal.overturned)
    + citations(game, "Revived:   ", outcome.reversal.revived)
}

// Names the precedents that are in a judge's way, and says what overturning them would cost.
pub fn precedents_against(game: Game, precedents: [Number]) -> Text {
  claim cites(result, "Standing:", precedents)

  reputation = game.sitting_judge().reputation
  advice = if precedents.size <= reputation {
    " To pay, type `overturn` in place of `rule`."
  } else {
    ""
  }

  "That contradicts {numbers(precedents)}."
    + citations(game, "Standing:", precedents)
    + "\nOverturning costs {precedents.size} reputation, and you have {reputation}.{advice}"
}

// Lists every ruling, including those that have been overturned.
pub fn full_record(game: Game) -> Text {
  if game.hearings.is_empty() { return "The record is empty." }
  var lines = List<Text>()
  for at, ruling in game.record.rulings {
    hearing = game.hearings[at]
    status = if ruling.stands { "stands" } else { "OVERTURNED by {numbers(ruling.overturned_by)}" }
    lines.push(citation(game, at + 1))
    lines.push(
      "     won by {hearing.case.party(ruling.winner).title} on Judge {game.judges[hearing.seat].name}'s turn; {status}"
    )
  }

  lines.join("\n")
}

// ## The score

// Each judge's reputation, and how many standing rulings each villager has won.
pub fn standings(game: Game) -> Text {
  reputations = game.judges.map(judge => "{judge.name} {judge.reputation}")
  wins = clients.cast_for(game.judges.size)
    .map(villager => "{villager.title} {clients.points(game, [villager])}")
  "Reputation: {reputations.join(", ")}.\nStanding wins: {wins.join(", ")}."
}

pub fn final_scores(game: Game, scores: [Score]) -> Text {
  var lines: List<Text> = ["", "=== The court rises, and the clients are revealed ==="]
  for score in scores.sorted_by(each => (-each.points, -each.reputation)) {
    wins = score.clients.map(client => "{client.title} ({clients.points(game, [client])})")
    total = score.points.with_noun("point", "points")
    lines.push(
      "Judge {game.judges[score.seat].name}: {total} from {series(wins)}, reputation {score.reputation}"
    )
  }

  names = clients.winners(scores).map(score => "Judge {game.judges[score.seat].name}")
  lines.push("{series(names)} {if names.size == 1 { "wins" } else { "share the win" }}.")
  lines.join("\n")
}

// ## Pondering

// What a judge is shown of a ruling on the case in `slot`, which would leave the game as `after`.
// That has only the cases that are already on the docket, so it can't tell how many the game has.
pub fn preview(verdict_text: Str, after: Game, slot: Size, case_count: Int) -> Text {
  marked(verdict_text)
    + marked(standings(after))
    + marked(remaining_docket(after, slot, case_count))
    + "Nothing has been entered. It's still your turn."
}

// Each case keeps the letter that it had before the one in `slot` was heard.
fn remaining_docket(after: Game, slot: Size, case_count: Int) -> Text {
  if after.is_over() {
    return "That would end the game. The clients and scores stay secret until then."
  }

  var text = turn_heading(after, case_count)
  for at, case in after.docket() {
    text.add(listing(after, if at < slot { at } else { at + 1 }, case))
  }

  text
}

// Drops the blank lines and marks the rest, so that they can't be taken for the real thing.
pub fn marked(text: Str) -> Text {
  text.lines().filter(line => not line.is_empty()).map(line => "? {line}\n").join("")
}
