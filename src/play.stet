// A court's game: starting it, and going from one turn to the next.
part of court

const time_to_think = 2m  // After this, anyone in the court may have the clerk take the turn.

fn Court.start(edit self, now: MonotonicTime) -> List<Letter> {
  // **Chance.** Each seed is a draw of its own, so neither can be known from the other or from an
  // earlier game.
  claim before Session.deal(_, public_seed, secret_seed) {
    Random.bytes.calls.size == 2
      and is_seed_from(Random.bytes.calls[0], public_seed)
      and is_seed_from(Random.bytes.calls[1], secret_seed)
  }

  // The game is the one that was dealt, to the members who aren't away.
  claim fails == ((old self).is_playing() or present(old @members).size < 3)
  claim @members == if (old self).is_playing() { old @members } else { present(old @members) }
  claim if succeeds {
    last Session.deal(names, _, _) returned dealt
      and names == @names()
      and @session is some(latest)
      and latest.continues(dealt)
      and identical(latest.last_run.from, dealt.game)
      and @took_no_persons_turn(after: 0)
  }

  claim if succeeds { @has_played_on() and @announces(:opening, result) }

  if @is_playing() { fail Refused { reason: "The game has already started." } }
  @release_empty_seats()
  if @members.size < min_judges {
    fail Refused { reason: "A game takes at least {min_judges} judges. {how_to_appoint}" }
  }

  @session = Session.deal(@names(), public_seed: new_seed(), secret_seed: new_seed())
  @call_next_case(:opening, now)
}

spec fn is_seed_from(draw: CallOf<Random.bytes>, seed: u64) -> Bool {
  draw.result is some(bytes) and bytes.size == 8 and seed == little_endian(bytes)
}

fn new_seed() -> u64 { Random.bytes(8).load_le64(0) }

fn Court.rule(edit self, name: Name, finding: Finding, now: MonotonicTime) -> List<Letter> {
  verdict = @session_in_play().rule(name, finding)
  @call_next_case(:ruling(verdict), now)
}

fn Court.call_clerk(edit self, now: MonotonicTime) -> List<Letter> {
  time_left = time_to_think - (now - @turn_began)
  edit latest = @session_in_play()
  if time_left > 0s {
    seconds = time_left.ms().ceil_div(1000).with_noun("second", "seconds")
    fail Refused {
      reason: "Judge {latest.game.sitting_judge().name} may think for another {seconds}.",
    }
  }

  verdict = latest.rule_by_clerk()
  @call_next_case(:ruling(verdict), now)
}

// Whether it's the turn of a magistrate, or of a judge who has left.
fn Court.is_servers_turn(self) -> Bool {
  @session is some(latest) and latest.game.waits_for_other(@people())
}

// Goes on to the next person's turn, and announces it.
fn Court.call_next_case(edit self, occasion: Occasion, now: MonotonicTime) -> List<Letter> {
  claim identical(self, Court { ..old self, session: @session, turn_began: now })
  claim old @session is some(earlier)
    and @session is some(later)
    and later.continues(earlier)
    and later.game.had_only_others(earlier.game.hearings.size, @people())
    and identical(later.last_run.from, earlier.game)

  claim @has_played_on() and not @is_servers_turn() and @announces(occasion, result)
  claim if (old self).is_servers_turn() { @turns_taken() > (old self).turns_taken() }

  verdicts = @play_on(now)
  @announcement(occasion, verdicts)
}

// Has the magistrates and the clerk rule until a person's turn begins. Returns the verdicts.
fn Court.play_on(edit self, now: MonotonicTime) -> List<Text> {
  claim identical(self, Court { ..old self, session: @session, turn_began: now })
  claim @has_played_on() and not @is_servers_turn()
  claim before Session.play_on(_, people, magistrates) {
    people == (old self).people() and magistrates == (old self).magistrates()
  }

  people = @people()
  magistrates = @magistrates()
  @turn_began = now
  edit latest = @session else panic("a game has started")
  latest.play_on(people, magistrates)
}

// The game is as the server's latest turns left it, in which only magistrates had any choice.
spec fn Court.has_played_on(self) -> Bool {
  @session is some(latest)
    and latest.follows_from_last_run(@people())
    and (@has_magistrates() or every choice in latest.last_run.choices { choice is none })
}

fn Court.session_in_play(self) -> edit Session fails Refused {
  edit latest = @session else fail no_game()
  if latest.game.is_over() { fail no_game() }
  latest
}

fn no_game() -> Refused {
  Refused { reason: "No game is under way. Type `start` to begin one." }
}
