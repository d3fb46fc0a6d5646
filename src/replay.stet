// Proves that magistrates' clients show only through their choices. Nothing calls this code.
//
// The server's turns can be replayed from the public game and those choices, without any clients.
part of session

// For claims: the turns that the server took in a row, and the game before them. A choice is a
// magistrate's, or none for the clerk.
pub data Run { from: Game, choices: List<Decision?> = [], verdicts: List<Text> = [] }

// For claims, which can't make a call that edits.
fn after_server_rules(take game: Game, choice: Decision?) -> (Game, Text)? {
  proved require if choice is some(decision) { magistrate.is_allowed(game, decision) }

  verdict = server_rules(edit game, choice)
  (game, verdict)
}

// The game that these choices lead to, provided that they give these verdicts and take no person's
// turn.
spec fn replayed(from: Game, people: [Text], choices: [Decision?], verdicts: [Text]) -> Game? {
  if choices.size != verdicts.size { return none }
  if choices.is_empty() { return from }
  last = choices.size - 1
  game = try replayed(from, people, choices[..last], verdicts[..last])
  if game.is_over() or people.has(game.sitting_judge().name) { return none }
  if choices[last] is some(decision) and not magistrate.is_allowed(game, decision) { return none }
  (after, verdict) = try after_server_rules(game, choices[last])
  if verdict == verdicts[last] { after } else { none }
}

pub spec fn Session.follows_from_last_run(self, people: [Text]) -> Bool {
  opaque
  identical(replayed(@last_run.from, people, @last_run.choices, @last_run.verdicts), some(@game))
    and (@game.is_over() or people.has(@game.sitting_judge().name))
}

// For claims: there's no turn on which a magistrate chose differently in the two runs.
pub spec fn Run.chose_like(self, other: Run) -> Bool {
  every at in 0..min(@choices.size, other.choices.size) { @choices[at] == other.choices[at] }
}

// Whatever their clients, magistrates who choose alike leave the same game and the same verdicts.
pub proof fn only_choices_show(a: Session, b: Session, people: [Text]) {
  require a.follows_from_last_run(people) and b.follows_from_last_run(people)
  require identical(a.last_run.from, b.last_run.from) and a.last_run.chose_like(b.last_run)

  claim identical(a.game, b.game) and identical(a.last_run, b.last_run)

  shared = min(a.last_run.choices.size, b.last_run.choices.size)
  replays_in_part(a.last_run.from, people, a.last_run.choices, a.last_run.verdicts, shared)
  replays_in_part(a.last_run.from, people, b.last_run.choices, b.last_run.verdicts, shared)
  same_verdicts(
    a.last_run.from,
    people,
    a.last_run.choices[..shared],
    a.last_run.verdicts[..shared],
    b.last_run.verdicts[..shared],
  )
}

proof fn replays_in_part(
  from: Game,
  people: [Text],
  choices: [Decision?],
  verdicts: [Text],
  count: Int,
) {
  require replayed(from, people, choices, verdicts) is not none and 0 <= count <= choices.size
  require choices.size == verdicts.size

  claim replayed(from, people, choices[..count], verdicts[..count]) is some(game)
    and if count < choices.size {
      not game.is_over() and not people.has(game.sitting_judge().name)
    }

  last = choices.size - 1
  if count <= last {
    replays_in_part(from, people, choices[..last], verdicts[..last], count)
  }
}

proof fn same_verdicts(from: Game, people: [Text], choices: [Decision?], a: [Text], b: [Text]) {
  require replayed(from, people, choices, a) is not none
  require replayed(from, people, choices, b) is not none

  claim a == b

  last = choices.size - 1
  if last >= 0 {
    same_verdicts(from, people, choices[..last], a[..last], b[..last])
  }
}
