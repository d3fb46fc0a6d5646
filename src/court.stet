// One court: the judges who have joined it, their game, and what each of them is told.
part letters, secrecy

import codec
import sha256
import ./magistrate { Magistrate, Temper }
import ./mail { Kind, Letter, Refused, VisitorId, mail_for }
import ./protocol { Action, Finding, Name, Page }
import ./session { Session }

const min_judges = 3
const max_judges = 5
const time_to_think = 2m  // After this, anyone in the court may have the clerk take the turn.
const how_to_appoint = "Type `appoint NAME` to add a magistrate."

// A person who is cut off during a game is away, and has no visitor until they resume with the key.
type Role = person(key: Text, visitor: VisitorId?) | magistrate(Temper)

data Member { name: Name, role: Role }

fn Member.key(self) -> Text? {
  if @role is :person(key, _) { key } else { none }
}

fn Member.visitor(self) -> VisitorId? {
  if @role is :person(_, visitor) { visitor } else { none }
}

fn Member.temper(self) -> Temper? {
  if @role is :magistrate(temper) { temper } else { none }
}

fn Member.is_magistrate(self) -> Bool { @role is :magistrate(_) }

fn Member.is_away(self) -> Bool { @role is :person(_, none) }

// Returns the visitor that had the seat.
fn Member.replace_visitor(edit self, visitor: VisitorId?) -> VisitorId? {
  :person(_, seated) = edit @role else panic("a magistrate has no key or connection")
  replace(edit seated, visitor)
}

// A session that's over is kept until the next one starts.
pub type Court {
  name: Name,
  members: List<Member> = [],
  session: Session? = none,
  turn_began: MonotonicTime,
}
  claim @members.size <= 5
  // No two members share a name, or a connection.
  claim @members.all_distinct(member => member.name)
  claim every at, member in @members {
    every other in 0..at {
      member.visitor() is none or @members[other].visitor() != member.visitor()
    }
  }
  // **Seats.** Joining and resuming are the only ways for a person to get a seat, and a magistrate
  // only gets one between games.
  claim every pub method except [join, resume] {
    every member in @members {
      (member.is_magistrate() and not (old self).is_playing()) or any was in old @members {
        was.name == member.name
          and was.temper() == member.temper()
          and was.key() == member.key()
          and (member.visitor() is none or member.visitor() == was.visitor())
      }
    }
  }
  // A game in progress is never replaced, and none of its rulings is lost.
  claim every pub method {
    if (old self).is_playing() and old @session is some(earlier) {
      @session is some(later) and later.continues(earlier)
    }
  }
  // **Turns.** Except by `act`, a turn is only taken for a magistrate or a judge who has left.
  claim every pub method except [act] { @took_no_persons_turn(after: (old self).turns_taken()) }
  // The time to think only starts again with a new turn or a new game.
  claim every pub method {
    if (old self).is_playing() and @turns_taken() == (old self).turns_taken() {
      @turn_began == old @turn_began
    }
  }
  // Within a turn, nothing changes the game, so what was pondered still holds.
  claim every pub method {
    if (old self).is_playing() and @turns_taken() == (old self).turns_taken() {
      old @session is some(earlier)
        and @session is some(later)
        and identical(later.game, earlier.game)
    }
  }
  // The game never waits for a magistrate, or for a judge who has left.
  claim every pub method { (old self).is_servers_turn() or not @is_servers_turn() }

spec fn Court.turns_taken(self) -> Int {
  if @session is some(latest) { latest.game.hearings.size } else { 0 }
}

spec fn Court.took_no_persons_turn(self, after: Int) -> Bool {
  if @session is some(latest) { latest.game.had_only_others(after, @people()) }
}

pub fn Court.new(name: Name, now: MonotonicTime) -> Court { Court { name, turn_began: now } }

pub fn Court.has_people(self) -> Bool { @members.any(member => not member.is_magistrate()) }

fn Court.has_magistrates(self) -> Bool { @members.any(member => member.is_magistrate()) }

pub fn Court.is_deserted(self) -> Bool { @members.all(member => member.visitor() is none) }

fn Court.is_playing(self) -> Bool {
  claim result == (@session is some(latest) and not latest.game.docket().is_empty())

  @session is some(latest) and not latest.game.is_over()
}

fn Court.names(self) -> List<Text> {
  claim result.size == @members.size and every at, member in @members { result[at] == member.name }

  @members.map(member => "{member.name}")
}

fn Court.people(self) -> List<Text> {
  claim every name: Text {
    result.has(name)
      == any member in @members { member.name == name and member.role is :person(_, _) }
  }

  @members.filter_map(member => if member.is_magistrate() { none } else { "{member.name}" })
}

fn Court.magistrates(self) -> List<Magistrate> {
  claim every each: Magistrate {
    result.has(each) == any member in @members {
      member.name == each.name and member.role == :magistrate(each.temper)
    }
  }

  @members.filter_map(member => Magistrate { name: member.name, temper: try member.temper() })
}

spec fn present(members: [Member]) -> [Member] { members.filter(member => not member.is_away()) }

// For claims: the position of the magistrate, if any, that would step down for a newcomer.
spec fn giving_way(members: [Member]) -> Int? {
  if members.size >= 5 { members.find_last_where(member => member.is_magistrate()) } else { none }
}

spec fn with_room_made(members: [Member]) -> [Member] {
  if giving_way(members) is some(at) { members.without(at) } else { members }
}

// ## Coming and going

pub fn Court.join(edit self, visitor: VisitorId, name: Name) -> List<Letter> {
  require not @has_visitor(visitor)

  // Nobody joins during a game. Otherwise there's room for five people, under different names.
  spec here = present(old @members)
  claim fails
    == ((old self).is_playing()
      or (here.size >= 5 and not here.any(member => member.is_magistrate()))
      or here.any(member => member.name.equals_no_case_ascii(name)))

  claim if fails {
    @members == if (old self).is_playing() { old @members } else { here }
  }

  // The new seat's key is 16 bytes that were drawn for it. Only a full bench loses a magistrate.
  claim if succeeds {
    last Random.bytes(16) returned drawn
      and @members
        == with_room_made(here) + [Member { name, role: :person(codec.hex(drawn), visitor) }]
  }

  claim if succeeds {
    @members.last()?.key() is some(drawn)
      and after_making_room(old self) is some((_, letters))
      and result == letters + @greetings(visitor, name, drawn)
  }

  @check_between_games()
  @release_empty_seats()
  if not @has_magistrates() { @check_not_full() }
  @check_name_is_free(name)

  farewells = @make_room()
  key = codec.hex(Random.bytes(16))
  @members.push(Member { name, role: :person(key, visitor) })
  farewells + @greetings(visitor, name, key)
}

// On a full bench, the magistrate that was appointed last steps down.
fn Court.make_room(edit self) -> List<Letter> {
  claim @members == with_room_made(old @members)

  last_appointed = @members.find_last_where(member => member.is_magistrate())
  if @is_full() and last_appointed is some(at) { @step_down(at) } else { [] }
}

fn Court.appoint(edit self, name: Name, temper: Temper) -> List<Letter> {
  spec here = present(old @members)
  claim fails
    == ((old self).is_playing()
      or here.size >= 5
      or here.any(member => member.name.equals_no_case_ascii(name)))

  claim if succeeds {
    @members == here + [Member { name, role: :magistrate(temper) }]
  }

  @check_between_games()
  @release_empty_seats()
  @check_not_full()
  @check_name_is_free(name)
  @members.push(Member { name, role: :magistrate(temper) })
  @welcome("Judge {name} is appointed as a {temper.name} magistrate.")
}

fn Court.dismiss(edit self, name: Str) -> List<Letter> {
  // Between games, the magistrate of that name steps down. Nobody else ever does.
  claim fails
    == ((old self).is_playing()
      or not (old @members).any(
        member => member.is_magistrate() and member.name.equals_no_case_ascii(name)
      ))
  claim if succeeds { @members.size == old @members.size - 1 }
  claim every member in old @members {
    @members.has(member) or (member.is_magistrate() and member.name.equals_no_case_ascii(name))
  }

  @check_between_games()
  at = @members.find_where(
    member => member.is_magistrate() and member.name.equals_no_case_ascii(name)
  ) else fail Refused { reason: "No magistrate has that name." }
  @step_down(at)
}

fn Court.step_down(edit self, at: Size) -> List<Letter> {
  member = @members.remove(at)
  @farewells(member.name)
}

fn Court.check_between_games(self) {
  if @is_playing() {
    fail Refused { reason: "That court is in the middle of a game." }
  }
}

fn Court.is_full(self) -> Bool { @members.size >= max_judges }

fn Court.check_not_full(self) {
  if @is_full() { fail Refused { reason: "That bench is full." } }
}

fn Court.check_name_is_free(self, name: Name) {
  if @members.any(member => member.name.equals_no_case_ascii(name)) {
    fail Refused { reason: "That court already has a judge of that name." }
  }
}

// In a game, the clerk takes the rest of this judge's turns.
pub fn Court.leave(edit self, visitor: VisitorId, now: MonotonicTime) -> List<Letter> {
  claim not @has_visitor(visitor)
  claim if @turns_taken() != (old self).turns_taken() { @turn_began == now }
  claim every member in old @members { @members.has(member) == (member.visitor() != visitor) }

  member = @members.remove(@position_of(visitor))
  farewells = @chatter("Judge {member.name} has left.")
  if @is_servers_turn() { farewells + @call_next_case(:departure, now) } else { farewells }
}

pub fn Court.disconnect(edit self, visitor: VisitorId, now: MonotonicTime) -> List<Letter> {
  claim not @has_visitor(visitor)

  // In a game, the seat is kept.
  claim if (old self).is_playing() { @names() == (old self).names() }

  if not @is_playing() { return @leave(visitor, now) }
  at = @position_of(visitor)
  _ = @members[at].replace_visitor(none)
  @chatter("Judge {@members[at].name} has been cut off, and their seat is being kept.")
}

// `replaced` is the connection that had the seat, which may have died without our noticing.
pub data Resumption { letters: List<Letter>, replaced: VisitorId? }

// Gives the visitor the seat that has this key, or returns none if no seat does.
pub fn Court.resume(edit self, visitor: VisitorId, key: Str) -> Resumption? {
  require not @has_visitor(visitor)

  claim (result is not none) == (old @members).any(member => member.key() == key)
  claim if result is none { identical(self, old self) }
  claim if result is some(resumption) {
    any at, was in old @members {
      was.key() == key
        and resumption.replaced == was.visitor()
        and @members
          == (old @members).with_item_at(at, Member { ..was, role: :person(key, visitor) })
    }
  }

  at = try @members.find_where(member => {
    member.role is :person(own, _) and sha256.constant_time_eq(own, key)
  })

  replaced = @members[at].replace_visitor(visitor)
  name = @members[at].name
  var letters = @chatter("Judge {name} is back.")
  if @session is some(latest) {
    letters.push(Letter { to: visitor, text: latest.position(name) })
  }

  Resumption { letters, replaced }
}

// Once a game is over, those who are away can still come back for the scores, until the court
// begins to gather for another.
fn Court.release_empty_seats(edit self) { @members.retain(member => not member.is_away()) }

fn Court.has_visitor(self, visitor: VisitorId) -> Bool {
  @members.any(member => member.visitor() == visitor)
}

spec fn Court.name_of(self, visitor: VisitorId) -> Name? {
  @members.first_where(member => member.visitor() == visitor)?.name
}

spec fn Court.is_seated_as(self, visitor: VisitorId, name: Str) -> Bool {
  any member in @members { member.visitor() == visitor and member.name == name }
}

fn Court.position_of(self, visitor: VisitorId) -> Size {
  @members.find_where(member => member.visitor() == visitor)
    else panic("the courthouse only sends a visitor to their own court")
}

// ## Playing

pub fn Court.act(
  edit self,
  visitor: VisitorId,
  action: Action,
  now: MonotonicTime,
) -> List<Letter> {
  spec before = old self

  // A ruling is passed on as it was typed, in the name of whoever has this visitor's seat.
  claim before Session.rule(_, judge, finding) {
    before.is_seated_as(visitor, judge) and action == :rule(finding)
  }

  claim if succeeds and action is :rule(_) { Session.rule returned _ }

  // **Turns.** Nobody else takes the turn of a person who is still a member, except that the clerk
  // can be called once they've had two minutes.
  claim if before.is_playing() and before.session is some(earlier) {
    spec may_take_turn = match action {
      :rule(_) => before.is_seated_as(visitor, earlier.game.sitting_judge().name)
      :call_clerk => now - before.turn_began >= 2m
      :appoint(_, _) | :dismiss(_) | :start | :ponder(_) | :show(_) | :say(_) => false
    }

    @took_no_persons_turn(after: before.turns_taken() + if may_take_turn { 1 } else { 0 })
  }

  // Each turn has its full time to think, and after that the clerk does come.
  claim if succeeds and (action is :start or @turns_taken() != before.turns_taken()) {
    @turn_began == now
  }

  claim if action is :call_clerk {
    succeeds == (before.is_playing() and now - before.turn_began >= 2m)
  }

  claim if action is :call_clerk and succeeds { @turns_taken() > before.turns_taken() }

  // **Pondering.** It changes nothing, not even the time to think, and only this visitor hears of
  // it.
  claim if action is :ponder(_) { identical(self, before) }
  claim if action is :ponder(_) and succeeds {
    last Session.ponder returned text and result == [Letter { to: visitor, text }]
  }

  // It's passed on as a ruling is, and in a game the court has no refusal of its own for it.
  claim before Session.ponder(pondered, judge, finding) {
    identical(before.session, some(pondered))
      and before.is_seated_as(visitor, judge)
      and action == :ponder(finding)
  }

  claim if action is :ponder(_) and before.is_playing() and fails { Session.ponder failed _ }

  name = @members[@position_of(visitor)].name
  match action {
    :appoint(appointee, temper) => @appoint(appointee, temper)
    :dismiss(appointee) => @dismiss(appointee)
    :start => @start(now)
    :rule(finding) => @rule(name, finding, now)
    :ponder(finding) => [Letter { to: visitor, text: @session_in_play().ponder(name, finding) }]
    :call_clerk => @call_clerk(now)
    :show(page) => [Letter { to: visitor, text: @page(name, page) }]
    :say(remark) => @chatter("{name} says: {remark}")
  }
}

fn Court.start(edit self, now: MonotonicTime) -> List<Letter> {
  // **Chance.** Each seed is a draw of its own, so neither can be known from the other or from an
  // earlier game.
  claim before Session.deal(_, public_seed, secret_seed) {
    Random.bytes.calls.size == 2
      and is_seed_from(Random.bytes.calls[0], public_seed)
      and is_seed_from(Random.bytes.calls[1], secret_seed)
  }

  // The game is the one that was dealt, to the members who aren't away.
  claim fails == ((old self).is_playing() or present(old @members).size < 3)
  claim @members == if (old self).is_playing() { old @members } else { present(old @members) }
  claim if succeeds {
    last Session.deal(names, _, _) returned dealt
      and names == @names()
      and @session is some(latest)
      and latest.continues(dealt)
      and identical(latest.last_run.from, dealt.game)
      and @took_no_persons_turn(after: 0)
  }

  claim if succeeds { @has_played_on() and @announces(:opening, result) }

  if @is_playing() { fail Refused { reason: "The game has already started." } }
  @release_empty_seats()
  if @members.size < min_judges {
    fail Refused { reason: "A game takes at least {min_judges} judges. {how_to_appoint}" }
  }

  @session = Session.deal(@names(), public_seed: new_seed(), secret_seed: new_seed())
  @call_next_case(:opening, now)
}

spec fn is_seed_from(draw: CallOf<Random.bytes>, seed: u64) -> Bool {
  draw.result is some(bytes) and bytes.size == 8 and seed == little_endian(bytes)
}

fn new_seed() -> u64 { Random.bytes(8).load_le64(0) }

fn Court.rule(edit self, name: Name, finding: Finding, now: MonotonicTime) -> List<Letter> {
  verdict = @session_in_play().rule(name, finding)
  @call_next_case(:ruling(verdict), now)
}

fn Court.call_clerk(edit self, now: MonotonicTime) -> List<Letter> {
  time_left = time_to_think - (now - @turn_began)
  edit latest = @session_in_play()
  if time_left > 0s {
    seconds = time_left.ms().ceil_div(1000).with_noun("second", "seconds")
    fail Refused {
      reason: "Judge {latest.game.sitting_judge().name} may think for another {seconds}.",
    }
  }

  verdict = latest.rule_by_clerk()
  @call_next_case(:ruling(verdict), now)
}

// Whether it's the turn of a magistrate, or of a judge who has left.
fn Court.is_servers_turn(self) -> Bool {
  @session is some(latest) and latest.game.waits_for_other(@people())
}

// Goes on to the next person's turn, and announces it.
fn Court.call_next_case(edit self, occasion: Occasion, now: MonotonicTime) -> List<Letter> {
  claim identical(self, Court { ..old self, session: @session, turn_began: now })
  claim old @session is some(earlier)
    and @session is some(later)
    and later.continues(earlier)
    and later.game.had_only_others(earlier.game.hearings.size, @people())
    and identical(later.last_run.from, earlier.game)

  claim @has_played_on() and not @is_servers_turn() and @announces(occasion, result)
  claim if (old self).is_servers_turn() { @turns_taken() > (old self).turns_taken() }

  verdicts = @play_on(now)
  @announcement(occasion, verdicts)
}

// Has the magistrates and the clerk rule until a person's turn begins. Returns the verdicts.
fn Court.play_on(edit self, now: MonotonicTime) -> List<Text> {
  claim identical(self, Court { ..old self, session: @session, turn_began: now })
  claim @has_played_on() and not @is_servers_turn()
  claim before Session.play_on(_, people, magistrates) {
    people == (old self).people() and magistrates == (old self).magistrates()
  }

  people = @people()
  magistrates = @magistrates()
  @turn_began = now
  edit latest = @session else panic("a game has started")
  latest.play_on(people, magistrates)
}

// The game is as the server's latest turns left it, in which only magistrates had any choice.
spec fn Court.has_played_on(self) -> Bool {
  @session is some(latest)
    and latest.follows_from_last_run(@people())
    and (@has_magistrates() or every choice in latest.last_run.choices { choice is none })
}

fn Court.session_in_play(self) -> edit Session fails Refused {
  edit latest = @session else fail no_game()
  if latest.game.is_over() { fail no_game() }
  latest
}

fn no_game() -> Refused {
  Refused { reason: "No game is under way. Type `start` to begin one." }
}
