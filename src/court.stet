// One court: the judges who have joined it, their game, and what each of them is told.
//
// This file has the state, and the rules that every method keeps. seats.stet has coming and going,
// play.stet has the turns, and letters.stet writes what the judges are told.
part seats, play, letters, secrecy

import codec
import sha256
import ./magistrate { Magistrate, Temper }
import ./mail { Kind, Letter, Refused, VisitorId, mail_for }
import ./protocol { Action, Finding, Name, Page }
import ./session { Session }

const min_judges = 3
const max_judges = 5
const how_to_appoint = "Type `appoint NAME` to add a magistrate."

// A person who is cut off during a game is away, and has no visitor until they resume with the key.
type Role = person(key: Text, visitor: VisitorId?) | magistrate(Temper)

data Member { name: Name, role: Role }

fn Member.key(self) -> Text? {
  if @role is :person(key, _) { key } else { none }
}

fn Member.visitor(self) -> VisitorId? {
  if @role is :person(_, visitor) { visitor } else { none }
}

fn Member.temper(self) -> Temper? {
  if @role is :magistrate(temper) { temper } else { none }
}

fn Member.is_magistrate(self) -> Bool { @role is :magistrate(_) }

fn Member.is_away(self) -> Bool { @role is :person(_, none) }

// Returns the visitor that had the seat.
fn Member.replace_visitor(edit self, visitor: VisitorId?) -> VisitorId? {
  :person(_, seated) = edit @role else panic("a magistrate has no key or connection")
  replace(edit seated, visitor)
}

// A session that's over is kept until the next one starts.
pub type Court {
  name: Name,
  members: List<Member> = [],
  session: Session? = none,
  turn_began: MonotonicTime,
}
  claim @members.size <= 5
  // No two members share a name, or a connection.
  claim @members.all_distinct(member => member.name)
  claim every at, member in @members {
    every other in 0..at {
      member.visitor() is none or @members[other].visitor() != member.visitor()
    }
  }
  // **Seats.** Joining and resuming are the only ways for a person to get a seat, and a magistrate
  // only gets one between games.
  claim every pub method except [join, resume] {
    every member in @members {
      (member.is_magistrate() and not (old self).is_playing()) or any was in old @members {
        was.name == member.name
          and was.temper() == member.temper()
          and was.key() == member.key()
          and (member.visitor() is none or member.visitor() == was.visitor())
      }
    }
  }
  // A game in progress is never replaced, and none of its rulings is lost.
  claim every pub method {
    if (old self).is_playing() and old @session is some(earlier) {
      @session is some(later) and later.continues(earlier)
    }
  }
  // **Turns.** Except by `act`, a turn is only taken for a magistrate or a judge who has left.
  claim every pub method except [act] { @took_no_persons_turn(after: (old self).turns_taken()) }
  // The time to think only starts again with a new turn or a new game.
  claim every pub method {
    if (old self).is_playing() and @turns_taken() == (old self).turns_taken() {
      @turn_began == old @turn_began
    }
  }
  // Within a turn, nothing changes the game, so what was pondered still holds.
  claim every pub method {
    if (old self).is_playing() and @turns_taken() == (old self).turns_taken() {
      old @session is some(earlier)
        and @session is some(later)
        and identical(later.game, earlier.game)
    }
  }
  // The game never waits for a magistrate, or for a judge who has left.
  claim every pub method { (old self).is_servers_turn() or not @is_servers_turn() }

spec fn Court.turns_taken(self) -> Int {
  if @session is some(latest) { latest.game.hearings.size } else { 0 }
}

spec fn Court.took_no_persons_turn(self, after: Int) -> Bool {
  if @session is some(latest) { latest.game.had_only_others(after, @people()) }
}

pub fn Court.new(name: Name, now: MonotonicTime) -> Court { Court { name, turn_began: now } }

pub fn Court.has_people(self) -> Bool { @members.any(member => not member.is_magistrate()) }

fn Court.has_magistrates(self) -> Bool { @members.any(member => member.is_magistrate()) }

pub fn Court.is_deserted(self) -> Bool { @members.all(member => member.visitor() is none) }

fn Court.is_playing(self) -> Bool {
  claim result == (@session is some(latest) and not latest.game.docket().is_empty())

  @session is some(latest) and not latest.game.is_over()
}

fn Court.names(self) -> List<Text> {
  claim result.size == @members.size and every at, member in @members { result[at] == member.name }

  @members.map(member => "{member.name}")
}

fn Court.people(self) -> List<Text> {
  claim every name: Text {
    result.has(name)
      == any member in @members { member.name == name and member.role is :person(_, _) }
  }

  @members.filter_map(member => if member.is_magistrate() { none } else { "{member.name}" })
}

fn Court.magistrates(self) -> List<Magistrate> {
  claim every each: Magistrate {
    result.has(each) == any member in @members {
      member.name == each.name and member.role == :magistrate(each.temper)
    }
  }

  @members.filter_map(member => Magistrate { name: member.name, temper: try member.temper() })
}

// ## Finding a visitor

fn Court.has_visitor(self, visitor: VisitorId) -> Bool {
  @members.any(member => member.visitor() == visitor)
}

spec fn Court.name_of(self, visitor: VisitorId) -> Name? {
  @members.first_where(member => member.visitor() == visitor)?.name
}

spec fn Court.is_seated_as(self, visitor: VisitorId, name: Str) -> Bool {
  any member in @members { member.visitor() == visitor and member.name == name }
}

fn Court.position_of(self, visitor: VisitorId) -> Size {
  @members.find_where(member => member.visitor() == visitor)
    else panic("the courthouse only sends a visitor to their own court")
}

// ## Commands

pub fn Court.act(
  edit self,
  visitor: VisitorId,
  action: Action,
  now: MonotonicTime,
) -> List<Letter> {
  spec before = old self

  // A ruling is passed on as it was typed, in the name of whoever has this visitor's seat.
  claim before Session.rule(_, judge, finding) {
    before.is_seated_as(visitor, judge) and action == :rule(finding)
  }

  claim if succeeds and action is :rule(_) { Session.rule returned _ }

  // **Turns.** Nobody else takes the turn of a person who is still a member, except that the clerk
  // can be called once they've had two minutes.
  claim if before.is_playing() and before.session is some(earlier) {
    spec may_take_turn = match action {
      :rule(_) => before.is_seated_as(visitor, earlier.game.sitting_judge().name)
      :call_clerk => now - before.turn_began >= 2m
      :appoint(_, _) | :dismiss(_) | :start | :ponder(_) | :show(_) | :say(_) => false
    }

    @took_no_persons_turn(after: before.turns_taken() + if may_take_turn { 1 } else { 0 })
  }

  // Each turn has its full time to think, and after that the clerk does come.
  claim if succeeds and (action is :start or @turns_taken() != before.turns_taken()) {
    @turn_began == now
  }

  claim if action is :call_clerk {
    succeeds == (before.is_playing() and now - before.turn_began >= 2m)
  }

  claim if action is :call_clerk and succeeds { @turns_taken() > before.turns_taken() }

  // **Pondering.** It changes nothing, not even the time to think, and only this visitor hears of
  // it.
  claim if action is :ponder(_) { identical(self, before) }
  claim if action is :ponder(_) and succeeds {
    last Session.ponder returned text and result == [Letter { to: visitor, text }]
  }

  // It's passed on as a ruling is, and in a game the court has no refusal of its own for it.
  claim before Session.ponder(pondered, judge, finding) {
    identical(before.session, some(pondered))
      and before.is_seated_as(visitor, judge)
      and action == :ponder(finding)
  }

  claim if action is :ponder(_) and before.is_playing() and fails { Session.ponder failed _ }

  name = @members[@position_of(visitor)].name
  match action {
    :appoint(appointee, temper) => @appoint(appointee, temper)
    :dismiss(appointee) => @dismiss(appointee)
    :start => @start(now)
    :rule(finding) => @rule(name, finding, now)
    :ponder(finding) => [Letter { to: visitor, text: @session_in_play().ponder(name, finding) }]
    :call_clerk => @call_clerk(now)
    :show(page) => [Letter { to: visitor, text: @page(name, page) }]
    :say(remark) => @chatter("{name} says: {remark}")
  }
}
