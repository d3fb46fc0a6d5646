// Who sits in a court: joining, appointing and dismissing, leaving, being cut off and resuming.
part of court

spec fn present(members: [Member]) -> [Member] { members.filter(member => not member.is_away()) }

// For claims: the position of the magistrate, if any, that would step down for a newcomer.
spec fn giving_way(members: [Member]) -> Int? {
  if members.size >= 5 { members.find_last_where(member => member.is_magistrate()) } else { none }
}

spec fn with_room_made(members: [Member]) -> [Member] {
  if giving_way(members) is some(at) { members.without(at) } else { members }
}

// ## Taking a seat

pub fn Court.join(edit self, visitor: VisitorId, name: Name) -> List<Letter> {
  require not @has_visitor(visitor)

  // Nobody joins during a game. Otherwise there's room for five people, under different names.
  spec here = present(old @members)
  claim fails
    == ((old self).is_playing()
      or (here.size >= 5 and not here.any(member => member.is_magistrate()))
      or here.any(member => member.name.equals_no_case_ascii(name)))

  claim if fails {
    @members == if (old self).is_playing() { old @members } else { here }
  }

  // The new seat's key is 16 bytes that were drawn for it. Only a full bench loses a magistrate.
  claim if succeeds {
    last Random.bytes(16) returned drawn
      and @members
        == with_room_made(here) + [Member { name, role: :person(codec.hex(drawn), visitor) }]
  }

  claim if succeeds {
    @members.last()?.key() is some(drawn)
      and after_making_room(old self) is some((_, letters))
      and result == letters + @greetings(visitor, name, drawn)
  }

  @check_between_games()
  @release_empty_seats()
  if not @has_magistrates() { @check_not_full() }
  @check_name_is_free(name)

  farewells = @make_room()
  key = codec.hex(Random.bytes(16))
  @members.push(Member { name, role: :person(key, visitor) })
  farewells + @greetings(visitor, name, key)
}

// On a full bench, the magistrate that was appointed last steps down.
fn Court.make_room(edit self) -> List<Letter> {
  claim @members == with_room_made(old @members)

  last_appointed = @members.find_last_where(member => member.is_magistrate())
  if @is_full() and last_appointed is some(at) { @step_down(at) } else { [] }
}

fn Court.appoint(edit self, name: Name, temper: Temper) -> List<Letter> {
  spec here = present(old @members)
  claim fails
    == ((old self).is_playing()
      or here.size >= 5
      or here.any(member => member.name.equals_no_case_ascii(name)))

  claim if succeeds {
    @members == here + [Member { name, role: :magistrate(temper) }]
  }

  @check_between_games()
  @release_empty_seats()
  @check_not_full()
  @check_name_is_free(name)
  @members.push(Member { name, role: :magistrate(temper) })
  @welcome("Judge {name} is appointed as a {temper.name} magistrate.")
}

fn Court.check_between_games(self) {
  if @is_playing() {
    fail Refused { reason: "That court is in the middle of a game." }
  }
}

fn Court.is_full(self) -> Bool { @members.size >= max_judges }

fn Court.check_not_full(self) {
  if @is_full() { fail Refused { reason: "That bench is full." } }
}

fn Court.check_name_is_free(self, name: Name) {
  if @members.any(member => member.name.equals_no_case_ascii(name)) {
    fail Refused { reason: "That court already has a judge of that name." }
  }
}

// Once a game is over, those who are away can still come back for the scores, until the court
// begins to gather for another.
fn Court.release_empty_seats(edit self) { @members.retain(member => not member.is_away()) }

// ## Going, and coming back

fn Court.dismiss(edit self, name: Str) -> List<Letter> {
  // Between games, the magistrate of that name steps down. Nobody else ever does.
  claim fails
    == ((old self).is_playing()
      or not (old @members).any(
        member => member.is_magistrate() and member.name.equals_no_case_ascii(name)
      ))
  claim if succeeds { @members.size == old @members.size - 1 }
  claim every member in old @members {
    @members.has(member) or (member.is_magistrate() and member.name.equals_no_case_ascii(name))
  }

  @check_between_games()
  at = @members.find_where(
    member => member.is_magistrate() and member.name.equals_no_case_ascii(name)
  ) else fail Refused { reason: "No magistrate has that name." }
  @step_down(at)
}

fn Court.step_down(edit self, at: Size) -> List<Letter> {
  member = @members.remove(at)
  @farewells(member.name)
}

// In a game, the clerk takes the rest of this judge's turns.
pub fn Court.leave(edit self, visitor: VisitorId, now: MonotonicTime) -> List<Letter> {
  claim not @has_visitor(visitor)
  claim if @turns_taken() != (old self).turns_taken() { @turn_began == now }
  claim every member in old @members { @members.has(member) == (member.visitor() != visitor) }

  member = @members.remove(@position_of(visitor))
  farewells = @chatter("Judge {member.name} has left.")
  if @is_servers_turn() { farewells + @call_next_case(:departure, now) } else { farewells }
}

pub fn Court.disconnect(edit self, visitor: VisitorId, now: MonotonicTime) -> List<Letter> {
  claim not @has_visitor(visitor)

  // In a game, the seat is kept.
  claim if (old self).is_playing() { @names() == (old self).names() }

  if not @is_playing() { return @leave(visitor, now) }
  at = @position_of(visitor)
  _ = @members[at].replace_visitor(none)
  @chatter("Judge {@members[at].name} has been cut off, and their seat is being kept.")
}

// `replaced` is the connection that had the seat, which may have died without our noticing.
pub data Resumption { letters: List<Letter>, replaced: VisitorId? }

// Gives the visitor the seat that has this key, or returns none if no seat does.
pub fn Court.resume(edit self, visitor: VisitorId, key: Str) -> Resumption? {
  require not @has_visitor(visitor)

  claim (result is not none) == (old @members).any(member => member.key() == key)
  claim if result is none { identical(self, old self) }
  claim if result is some(resumption) {
    any at, was in old @members {
      was.key() == key
        and resumption.replaced == was.visitor()
        and @members
          == (old @members).with_item_at(at, Member { ..was, role: :person(key, visitor) })
    }
  }

  at = try @members.find_where(member => {
    member.role is :person(own, _) and sha256.constant_time_eq(own, key)
  })

  replaced = @members[at].replace_visitor(visitor)
  name = @members[at].name
  var letters = @chatter("Judge {name} is back.")
  if @session is some(latest) {
    letters.push(Letter { to: visitor, text: latest.position(name) })
  }

  Resumption { letters, replaced }
}
