// Proves that a court keeps its judges' clients and keys secret. Nothing calls this code.
//
// Each proof takes two courts that differ only in their secrets, and does the same thing in both.
// They then still differ only in their secrets, so the proofs apply again to whatever comes next.
// A listener is sent the same by both, provided that the secrets of their own seat are the same.
//
// The exception is a magistrate that chooses differently in the two. It only can if its own clients
// differ (`magistrates_never_cheat`).
//
// There's a proof for each `pub` method that returns letters, so add one along with a new method.
part of court

// ## What may differ

// The courts are the same, except for any keys and clients.
spec fn are_alike(a: Court, b: Court) -> Bool {
  a.name == b.name
    and a.turn_began == b.turn_began
    and are_same_members(a.members, b.members)
    and have_same_game(a, b)
}

spec fn are_same_members(a: [Member], b: [Member]) -> Bool {
  a.size == b.size and every at, member in a {
    member.name == b[at].name
      and member.visitor() == b[at].visitor()
      and member.temper() == b[at].temper()
  }
}

spec fn have_same_game(a: Court, b: Court) -> Bool {
  match (a.session, b.session) {
    (some(one), some(other)) =>
      identical(one.game, other.game) and identical(one.last_run, other.last_run)
    (none, none) => true
    else => false
  }
}

spec fn magistrate_chose_otherwise(a: Court, b: Court) -> Bool {
  a.has_magistrates()
    and a.session is some(one)
    and b.session is some(other)
    and not one.last_run.chose_like(other.last_run)
}

spec fn played_on_from_same_game(a: Court, b: Court) -> Bool {
  a.session is some(one)
    and b.session is some(other)
    and identical(one.last_run.from, other.last_run.from)
}

// The listener's own key and clients are the same in both. After a game, all the clients count.
spec fn have_same_secrets_for(listener: VisitorId, a: Court, b: Court) -> Bool {
  every at, member in a.members {
    if member.visitor() == listener and b.members.get(at) is some(twin) {
      member.key() == twin.key()
        and if a.session is some(one) and b.session is some(other) {
          one.has_same_clients_for(member.name, other)
        }
    }
  }
}

// ## Lemmas

// Keys make no difference to who is found, named or kept.
proof fn keys_are_ignored(a: Court, b: Court) {
  require are_same_members(a.members, b.members)

  claim a.names() == b.names() and a.people() == b.people()
  claim a.roll_call() == b.roll_call()
  claim every visitor: VisitorId { a.name_of(visitor) == b.name_of(visitor) }
}

proof fn same_clients(listener: VisitorId, a: Court, b: Court) {
  require are_alike(a, b) and have_same_secrets_for(listener, a, b)

  claim if a.name_of(listener) is some(name)
      and a.session is some(one)
      and b.session is some(other) {
    one.has_same_clients_for(name, other)
  }
}

proof fn same_position(listener: VisitorId, a: Court, b: Court) {
  claim if are_alike(a, b)
      and have_same_secrets_for(listener, a, b)
      and a.name_of(listener) is some(name)
      and a.session is some(one)
      and b.session is some(other)
      and one.position(name) returns x
      and other.position(name) returns y {
    x == y
  }
}

// On any occasion, the listener gets the same bulletin and then the same position.
proof fn same_announcement(listener: VisitorId, a: Court, b: Court) {
  claim every occasion: Occasion {
    if are_alike(a, b)
        and have_same_secrets_for(listener, a, b)
        and a.session is some(latest)
        and a.announcement(occasion, latest.last_run.verdicts) returns one
        and b.announcement(occasion, latest.last_run.verdicts) returns other {
      mail_for(listener, one) == mail_for(listener, other)
    }
  }

  if are_alike(a, b) and have_same_secrets_for(listener, a, b) {
    keys_are_ignored(a, b)
    same_clients(listener, a, b)
    same_position(listener, a, b)
  }
}

proof fn same_run(a: Court, b: Court) {
  require are_same_members(a.members, b.members)

  spec is_comparable = a.has_played_on() and b.has_played_on() and played_on_from_same_game(a, b)
  claim if is_comparable { magistrate_chose_otherwise(a, b) or have_same_game(a, b) }

  keys_are_ignored(a, b)
  if is_comparable
      and not magistrate_chose_otherwise(a, b)
      and a.session is some(one)
      and b.session is some(other) {
    session.only_choices_show(one, other, a.people())
  }
}

proof fn same_members_stay(a: [Member], b: [Member]) {
  require are_same_members(a, b)

  claim are_same_members(present(a), present(b))

  if a.size > 0 { same_members_stay(a[..a.size - 1], b[..b.size - 1]) }
}

proof fn same_room_is_made(a: [Member], b: [Member]) {
  require are_same_members(a, b)

  claim giving_way(a) == giving_way(b)
  claim are_same_members(with_room_made(a), with_room_made(b))
}

proof fn same_newcomer(a: [Member], b: [Member], one: Member, other: Member) {
  require are_same_members(a, b)

  claim if one.name == other.name
      and one.visitor() == other.visitor()
      and one.temper() == other.temper() {
    are_same_members(a + [one], b + [other])
  }
}

// For claims, which can't make a call that edits.
fn after_making_room(court: Court) -> (Court, List<Letter>)? {
  spec here = present(court.members)
  claim if result is some((later, letters)) {
    later.members == with_room_made(here)
      and if giving_way(here) is some(at) {
        later.farewells(here[at].name) returns _ and letters == later.farewells(here[at].name)
      } else {
        letters.is_empty()
      }
  }

  var after = copy court
  after.release_empty_seats()
  farewells = after.make_room()
  (after, farewells)
}

proof fn same_farewells(listener: VisitorId, a: Court, b: Court) {
  require are_alike(a, b)

  claim if after_making_room(a) is some((_, one)) and after_making_room(b) is some((_, other)) {
    mail_for(listener, one) == mail_for(listener, other)
  }

  same_members_stay(a.members, b.members)
  same_room_is_made(present(a.members), present(b.members))
  if after_making_room(a) is some((one, _)) and after_making_room(b) is some((other, _)) {
    keys_are_ignored(one, other)
  }
}

proof fn same_greetings(listener: VisitorId, a: Court, b: Court, visitor: VisitorId, name: Name) {
  require are_alike(a, b)

  claim if a.members.last()?.key() is some(key)
      and b.members.last()?.key() is some(twin)
      and (listener != visitor or key == twin)
      and a.greetings(visitor, name, key) returns one
      and b.greetings(visitor, name, twin) returns other {
    mail_for(listener, one) == mail_for(listener, other)
  }

  keys_are_ignored(a, b)
}

// ## The proofs

type Reply = sent(List<Letter>) | refused(Refused)

fn reply_to_join(edit court: Court, visitor: VisitorId, name: Name) -> Reply {
  :sent(court.join(visitor, name) catch refusal { return :refused(refusal) })
}

fn reply_to_act(
  edit court: Court,
  visitor: VisitorId,
  action: Action,
  now: MonotonicTime,
) -> Reply {
  :sent(court.act(visitor, action, now) catch refusal { return :refused(refusal) })
}

// What has to hold after a call. A refusal may depend on no secret at all.
spec fn gave_nothing_away(
  listener: VisitorId,
  a: Court,
  from_a: Reply,
  b: Court,
  from_b: Reply,
) -> Bool {
  are_alike(a, b) and match (from_a, from_b) {
    (:sent(one), :sent(other)) => if have_same_secrets_for(listener, a, b) {
      mail_for(listener, one) == mail_for(listener, other)
    }
    (:refused(one), :refused(other)) => one == other
    else => false
  }
}

// The same, for a call in which magistrates may rule.
spec fn gave_only_choices_away(
  listener: VisitorId,
  a: Court,
  from_a: Reply,
  b: Court,
  from_b: Reply,
) -> Bool {
  (from_a is :sent(_) and from_b is :sent(_) and magistrate_chose_otherwise(a, b))
    or gave_nothing_away(listener, a, from_a, b, from_b)
}

// Each court draws a key of its own.
pub fn joining_keeps_secrets(
  edit a: Court,
  edit b: Court,
  visitor: VisitorId,
  name: Name,
  listener: VisitorId,
) -> ProofOnly<Bool> fails nothing {
  proved require are_alike(a, b)
  claim result

  proof same_members_stay(a.members, b.members)
  proof same_room_is_made(present(a.members), present(b.members))
  from_a = reply_to_join(edit a, visitor, name)
  from_b = reply_to_join(edit b, visitor, name)
  prove (from_a is :sent(_)) == (from_b is :sent(_))
  prove if from_a is :refused(_) { are_same_members(a.members, b.members) }
  prove if from_a is :sent(_) { are_same_members(a.members, b.members) } by {
    same_newcomer(
      with_room_made(present((old a).members)),
      with_room_made(present((old b).members)),
      a.members[a.members.size - 1],
      b.members[b.members.size - 1],
    )
  }

  proof keys_are_ignored(a, b)
  prove if from_a is :refused(one) and from_b is :refused(other) { one == other }
  proof same_farewells(listener, old a, old b)
  proof same_greetings(listener, a, b, visitor, name)
  prove if from_a is :sent(_) and have_same_secrets_for(visitor, a, b) {
    a.members.last()?.key() == b.members.last()?.key()
  }

  proof_only(gave_nothing_away(listener, a, from_a, b, from_b))
}

pub fn leaving_keeps_secrets(
  edit a: Court,
  edit b: Court,
  visitor: VisitorId,
  now: MonotonicTime,
  listener: VisitorId,
) -> ProofOnly<Bool> fails nothing {
  proved require are_alike(a, b)
  claim result

  from_a: Reply = :sent(a.leave(visitor, now))
  from_b: Reply = :sent(b.leave(visitor, now))
  proof keys_are_ignored(a, b)
  proof same_run(a, b)
  prove magistrate_chose_otherwise(a, b) or are_alike(a, b)
  proof same_announcement(listener, a, b)
  proof_only(gave_only_choices_away(listener, a, from_a, b, from_b))
}

pub fn disconnecting_keeps_secrets(
  edit a: Court,
  edit b: Court,
  visitor: VisitorId,
  now: MonotonicTime,
  listener: VisitorId,
) -> ProofOnly<Bool> fails nothing {
  proved require are_alike(a, b)
  claim result

  from_a: Reply = :sent(a.disconnect(visitor, now))
  from_b: Reply = :sent(b.disconnect(visitor, now))
  proof keys_are_ignored(a, b)
  proof_only(gave_nothing_away(listener, a, from_a, b, from_b))
}

// The visitor gives each court its key to the same seat, or gives both a wrong one.
pub fn resuming_keeps_secrets(
  edit a: Court,
  edit b: Court,
  visitor: VisitorId,
  keys: (Text, Text),
  listener: VisitorId,
) -> ProofOnly<Bool> fails nothing {
  proved require are_alike(a, b)
  proved require every at, member in a.members {
    (member.key() == keys.0) == (b.members[at].key() == keys.1)
  }

  claim result

  match (a.resume(visitor, keys.0), b.resume(visitor, keys.1)) {
    (some(one), some(other)) => {
      prove one.replaced == other.replaced
      prove are_same_members(a.members, b.members)
      prove are_alike(a, b)
      proof keys_are_ignored(a, b)
      proof same_position(listener, a, b)
      prove if listener != visitor {
        mail_for(listener, one.letters) == mail_for(listener, other.letters)
      }

      proof_only(
        one.replaced == other.replaced
          and gave_nothing_away(listener, a, :sent(one.letters), b, :sent(other.letters))
      )
    }
    (none, none) => proof_only(are_alike(a, b))
    else => proof_only(false)
  }
}

pub fn acting_keeps_secrets(
  edit a: Court,
  edit b: Court,
  visitor: VisitorId,
  action: Action,
  now: MonotonicTime,
  listener: VisitorId,
) -> ProofOnly<Bool> fails nothing {
  proved require are_alike(a, b)
  claim result

  match action {
    :appoint(name, temper) =>
      appointing_keeps_secrets(edit a, edit b, visitor, name, temper, now, listener)
    :dismiss(name) => dismissing_keeps_secrets(edit a, edit b, visitor, name, now, listener)
    :start => starting_keeps_secrets(edit a, edit b, visitor, now, listener)
    :rule(finding) => ruling_keeps_secrets(edit a, edit b, visitor, finding, now, listener)
    :ponder(finding) => pondering_keeps_secrets(edit a, edit b, visitor, finding, now, listener)
    :call_clerk => clerk_keeps_secrets(edit a, edit b, visitor, now, listener)
    :show(page) => showing_keeps_secrets(edit a, edit b, visitor, page, now, listener)
    :say(remark) => saying_keeps_secrets(edit a, edit b, visitor, remark, now, listener)
  }
}

fn appointing_keeps_secrets(
  edit a: Court,
  edit b: Court,
  visitor: VisitorId,
  name: Name,
  temper: Temper,
  now: MonotonicTime,
  listener: VisitorId,
) -> ProofOnly<Bool> fails nothing {
  proved require are_alike(a, b)
  claim result

  proof same_members_stay(a.members, b.members)
  from_a = reply_to_act(edit a, visitor, :appoint(name, temper), now)
  from_b = reply_to_act(edit b, visitor, :appoint(name, temper), now)
  proof keys_are_ignored(a, b)
  proof_only(gave_nothing_away(listener, a, from_a, b, from_b))
}

fn dismissing_keeps_secrets(
  edit a: Court,
  edit b: Court,
  visitor: VisitorId,
  name: Text,
  now: MonotonicTime,
  listener: VisitorId,
) -> ProofOnly<Bool> fails nothing {
  proved require are_alike(a, b)
  claim result

  from_a = reply_to_act(edit a, visitor, :dismiss(name), now)
  from_b = reply_to_act(edit b, visitor, :dismiss(name), now)
  proof keys_are_ignored(a, b)
  proof_only(gave_nothing_away(listener, a, from_a, b, from_b))
}

fn ruling_keeps_secrets(
  edit a: Court,
  edit b: Court,
  visitor: VisitorId,
  finding: Finding,
  now: MonotonicTime,
  listener: VisitorId,
) -> ProofOnly<Bool> fails nothing {
  proved require are_alike(a, b)
  claim result

  from_a = reply_to_act(edit a, visitor, :rule(finding), now)
  from_b = reply_to_act(edit b, visitor, :rule(finding), now)
  spec at = (old a).position_of(visitor)
  prove at == (old b).position_of(visitor)
  prove (old a).members[at].name == (old b).members[at].name
  proof keys_are_ignored(a, b)
  proof same_run(a, b)
  proof same_announcement(listener, a, b)
  proof_only(gave_only_choices_away(listener, a, from_a, b, from_b))
}

fn pondering_keeps_secrets(
  edit a: Court,
  edit b: Court,
  visitor: VisitorId,
  finding: Finding,
  now: MonotonicTime,
  listener: VisitorId,
) -> ProofOnly<Bool> fails nothing {
  proved require are_alike(a, b)
  claim result

  proof keys_are_ignored(a, b)
  from_a = reply_to_act(edit a, visitor, :ponder(finding), now)
  from_b = reply_to_act(edit b, visitor, :ponder(finding), now)
  proof_only(gave_nothing_away(listener, a, from_a, b, from_b))
}

fn clerk_keeps_secrets(
  edit a: Court,
  edit b: Court,
  visitor: VisitorId,
  now: MonotonicTime,
  listener: VisitorId,
) -> ProofOnly<Bool> fails nothing {
  proved require are_alike(a, b)
  claim result

  from_a = reply_to_act(edit a, visitor, :call_clerk, now)
  from_b = reply_to_act(edit b, visitor, :call_clerk, now)
  prove (from_a is :sent(_)) == (from_b is :sent(_))
  prove if from_a is :refused(one) and from_b is :refused(other) { one == other }
  proof keys_are_ignored(a, b)
  proof same_run(a, b)
  proof same_announcement(listener, a, b)
  proof_only(gave_only_choices_away(listener, a, from_a, b, from_b))
}

fn showing_keeps_secrets(
  edit a: Court,
  edit b: Court,
  visitor: VisitorId,
  page: Page,
  now: MonotonicTime,
  listener: VisitorId,
) -> ProofOnly<Bool> fails nothing {
  proved require are_alike(a, b)
  claim result

  proof keys_are_ignored(a, b)
  from_a = reply_to_act(edit a, visitor, :show(page), now)
  from_b = reply_to_act(edit b, visitor, :show(page), now)
  prove are_alike(a, b)
  prove a.position_of(visitor) == b.position_of(visitor)
  prove (from_a is :sent(_)) == (from_b is :sent(_))
  prove if from_a is :refused(one) and from_b is :refused(other) { one == other }
  prove if listener != visitor { gave_nothing_away(listener, a, from_a, b, from_b) }
  spec name = a.members[a.position_of(visitor)].name
  prove if have_same_secrets_for(visitor, a, b)
      and a.session is some(one)
      and b.session is some(other) {
    one.has_same_clients_for(name, other)
  }

  prove if have_same_secrets_for(visitor, a, b)
      and a.session is some(one)
      and b.session is some(other)
      and one.page(name, page) returns x
      and other.page(name, page) returns y {
    x == y
  }

  proof_only(gave_nothing_away(listener, a, from_a, b, from_b))
}

fn saying_keeps_secrets(
  edit a: Court,
  edit b: Court,
  visitor: VisitorId,
  remark: Text,
  now: MonotonicTime,
  listener: VisitorId,
) -> ProofOnly<Bool> fails nothing {
  proved require are_alike(a, b)
  claim result

  proof keys_are_ignored(a, b)
  from_a = reply_to_act(edit a, visitor, :say(remark), now)
  from_b = reply_to_act(edit b, visitor, :say(remark), now)
  proof_only(gave_nothing_away(listener, a, from_a, b, from_b))
}

// Each court draws seeds of its own. So this compares two that drew the same order and cases, which
// they can do with any clients (`seeds_are_kept_apart`).
fn starting_keeps_secrets(
  edit a: Court,
  edit b: Court,
  visitor: VisitorId,
  now: MonotonicTime,
  listener: VisitorId,
) -> ProofOnly<Bool> fails nothing {
  proved require are_alike(a, b)
  claim result

  from_a = reply_to_act(edit a, visitor, :start, now)
  from_b = reply_to_act(edit b, visitor, :start, now)
  spec drew_other_games =
    from_a is :sent(_) and from_b is :sent(_) and not played_on_from_same_game(a, b)
  proof same_members_stay((old a).members, (old b).members)
  prove (from_a is :sent(_)) == (from_b is :sent(_))
  prove if from_a is :refused(one) and from_b is :refused(other) { one == other }
  proof same_run(a, b)
  proof same_announcement(listener, a, b)
  prove if from_a is :sent(letters) { a.announces(:opening, letters) }
  prove if from_b is :sent(letters) { b.announces(:opening, letters) }
  prove drew_other_games or magistrate_chose_otherwise(a, b) or are_alike(a, b)

  proof_only(drew_other_games or gave_only_choices_away(listener, a, from_a, b, from_b))
}
