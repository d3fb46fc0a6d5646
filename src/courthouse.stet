// The state that all connections share: the courts, and what each visitor has yet to be sent.
// A change runs on a draft, so one that's refused or panics leaves the state as it was.
import rate_limit { Bucket, BucketLimit }
import shared_state { SharedState, Table, Tx }
import tasks
import ./court { Court }
import ./mail { Letter, Refused, VisitorId }
import ./protocol { Action, Name }

const max_deserted_courts = 1000  // The others are limited by the number of connections.
const deserted_court_life = 1h
const mail_arrived = tasks.Notify.new()

// If `is_last` is set, the connection ends after this text.
pub data Outbox { text: Text = "", is_last: Bool = false, has_missed_chatter: Bool = false }

data Visitor {
  court: Name? = none,
  outbox: Outbox = Outbox {},
  allowance: Bucket,
  told_of_noise_at: MonotonicTime? = none,
}

pub type Courthouse {
  courts: Table<Name, Court> = Table(),
  deserted_since: Table<Name, MonotonicTime> = Table(),  // The courts whose people are all away.
  visitors: Table<VisitorId, Visitor> = Table(),
  visitors_admitted: Int = 0,
}

pub shared port Shared = SharedState<Courthouse>

fn Courthouse.visit_tables(edit self, edit visitor: shared_state.Visitor) {
  @courts.visit(edit visitor)
  @deserted_since.visit(edit visitor)
  @visitors.visit(edit visitor)
}

pub fn new() -> SharedState<Courthouse> { shared_state.new(Courthouse {}, Courthouse.visit_tables) }

// The server's background work.
pub fn sweep() {
  while tasks.sleep(1m) is :woke {
    shared_state.change(Shared, (house, _) => house.close_forgotten_courts())
  }
}

// ## Visitors

pub fn Courthouse.visitor_count(self) -> Size { @visitors.size() }

pub fn Courthouse.admit(edit self) -> VisitorId {
  @visitors_admitted += 1
  id = VisitorId(@visitors_admitted)
  @visitors.put(id, Visitor { allowance: Bucket.full(chatter_allowance, Clock.monotonic()) })
  id
}

pub fn Courthouse.disconnect(edit self, edit tx: Tx, id: VisitorId) {
  if @visitors.at_to_edit(id).court.take() is some(name) {
    @deliver(edit tx, id, @courts.at_to_edit(name).disconnect(id, Clock.monotonic()))
    @note_departure(name)
  }

  @visitors.remove(id)
}

// ## Courts

// Opens the court if nobody is in it yet.
pub fn Courthouse.join(edit self, edit tx: Tx, id: VisitorId, name: Name, judge: Name) {
  @check_not_seated(id)

  // allow(slow-guard): checking that the visitor is new to the court looks at five seats at most.
  letters = @courts.get_or_insert(name, Court(name, Clock.monotonic())).join(id, judge)
  @seat(id, name)
  @deliver(edit tx, id, letters)
}

// A wrong key ends the connection.
pub fn Courthouse.resume(edit self, edit tx: Tx, id: VisitorId, name: Name, key: Str) {
  claim before Court.resume(_, visitor, given) { visitor == id and given == key }

  @check_not_seated(id)

  // allow(slow-guard): checking that the visitor is new to the court looks at five seats at most.
  resumption = @courts.get_to_edit(name)?.resume(id, key)
    else return @tell_and_hang_up(edit tx, id, "Refused: No seat is being kept for that key.")

  if resumption.replaced is some(other) {
    @visitors.at_to_edit(other).court = none
    @tell_and_hang_up(edit tx, other, "Your seat has been resumed from another connection.")
  }

  @seat(id, name)
  @deliver(edit tx, id, resumption.letters)
}

fn Courthouse.seat(edit self, id: VisitorId, name: Name) {
  @visitors.at_to_edit(id).court = name
  @deserted_since.remove(name)
}

pub fn Courthouse.leave(edit self, edit tx: Tx, id: VisitorId) {
  name = @court_of(id)
  @visitors.at_to_edit(id).court = none
  @deliver(edit tx, id, @courts.at_to_edit(name).leave(id, Clock.monotonic()))
  @note_departure(name)
  @tell(edit tx, id, "You have left the court of {name}.")
}

fn Courthouse.check_not_seated(self, id: VisitorId) {
  if @visitors.at(id).court is not none { fail Refused { reason: "You're already in a court." } }
}

fn Courthouse.court_of(self, id: VisitorId) -> Name {
  @visitors.at(id).court else fail Refused { reason: "First type `join COURT NAME`." }
}

pub fn Courthouse.act(edit self, edit tx: Tx, id: VisitorId, action: Action) {
  claim before Court.act(_, visitor, asked, _) { visitor == id and asked == action }

  name = @court_of(id)
  @deliver(edit tx, id, @courts.at_to_edit(name).act(id, action, Clock.monotonic()))
}

// ## Closing courts

fn Courthouse.note_departure(edit self, name: Name) {
  if not @courts.at(name).has_people() { return @close(name) }
  if not @courts.at(name).is_deserted() { return }

  @deserted_since.put(name, Clock.monotonic())
  if @deserted_since.size() > max_deserted_courts {
    names = @deserted_since.keys()
    @close(names.min_by(each => @deserted_since.at(each)) else panic("a court is deserted"))
  }
}

pub fn Courthouse.close_forgotten_courts(edit self) {
  now = Clock.monotonic()
  for name in @deserted_since.keys_where((_, since) => now - since >= deserted_court_life) {
    @close(name)
  }
}

fn Courthouse.close(edit self, name: Name) {
  @courts.remove(name)
  @deserted_since.remove(name)
}

// ## Mail

// Wakes a visitor's task when there's something in their outbox.
pub fn bell(id: VisitorId) -> tasks.Notify { mail_arrived.derive(Int(id)) }

pub fn Courthouse.has_mail(self, id: VisitorId) -> Bool { @visitors.at(id).outbox.text != "" }

pub fn Courthouse.take_outbox(edit self, id: VisitorId) -> Outbox {
  replace(edit @visitors.at_to_edit(id).outbox, Outbox {})
}

pub fn Courthouse.tell(edit self, edit tx: Tx, id: VisitorId, text: Str) {
  @post(edit tx, id, Letter { to: id, text }, Clock.monotonic())
}

// `sender` is the visitor whose command or hang-up the letter comes of.
fn Courthouse.post(edit self, edit tx: Tx, sender: VisitorId, letter: Letter, now: MonotonicTime) {
  claim every other: VisitorId {
    if other != letter.to { @visitors.get(other) == (old @visitors).get(other) }
  }

  // This visitor is told, unless their connection is ending or they're too far behind, or it's
  // another's chatter and doesn't fit their allowance. Only such chatter is charged, and it cuts
  // nobody off.
  claim if (old @visitors).get(letter.to) is some(was) and not was.outbox.is_last {
    spec counts = letter.kind is :chatter and sender != letter.to
    spec has_room = was.outbox.text.size + letter.text.size
      <= if counts { 32 << 10 } else { 64 << 10 }
    spec limit = BucketLimit { n: 50, per: 1s, burst: 16 << 10 }
    spec cost = letter.text.size + 1

    @visitors.get(letter.to) is some(later)
      and if has_room and (not counts or cost <= was.allowance.remaining(limit, now)) {
        not later.outbox.is_last and later.outbox.text == was.outbox.text + letter.text + "\n"
      } else if counts {
        not later.outbox.is_last
          and (later.outbox.text == was.outbox.text
            or later.outbox.text == was.outbox.text + if has_room { too_noisy } else { behind })
      } else {
        later.outbox.is_last
      }
      and if has_room and counts {
        later.allowance.is_after_take(was.allowance, limit, now, cost)
      } else {
        later.allowance == was.allowance
      }
  }

  edit visitor = @visitors.at_to_edit(letter.to)
  if visitor.outbox.is_last { return }
  earlier_size = visitor.outbox.text.size
  if letter.kind is :chatter and sender != letter.to {
    visitor.queue_chatter(letter.text, now)
  } else {
    visitor.queue_business(letter.text)
  }

  if visitor.outbox.text.size > earlier_size { tx.wake_all(bell(letter.to)) }
}

// Tells a visitor one last thing, after which their connection ends.
pub fn Courthouse.tell_and_hang_up(edit self, edit tx: Tx, id: VisitorId, text: Str) {
  @tell(edit tx, id, text)
  @visitors.at_to_edit(id).outbox.is_last = true
}

fn Courthouse.deliver(edit self, edit tx: Tx, sender: VisitorId, letters: [Letter]) {
  // Each letter is posted once, in order, and nothing else is.
  claim before Courthouse.post(_, _, from, letter, _) {
    from == sender and letters.get(Courthouse.post.calls.size) == letter
  }

  claim Courthouse.post.calls.size == letters.size

  now = Clock.monotonic()
  for letter in letters { @post(edit tx, sender, letter, now) }
}

// ## Limits on mail

pub const max_outbox_size = 64 << 10   // A visitor who falls further behind is disconnected.
const max_size_for_chatter = 32 << 10  // The rest of an outbox is kept for business.

// The bytes of others' chatter that a visitor is sent. An outbox's size can't limit that, since the
// network takes far more than has been read.
const chatter_allowance = BucketLimit { n: 50, per: 1s, burst: 16 << 10 }
const time_between_noise_notices = 1m

const too_far_behind = "You fell too far behind.\n"
const behind = "You're behind, and have missed some remarks, comings or goings.\n"
const too_noisy = "The court is too noisy, so you have missed some remarks, comings or goings.\n"

// Business is never skipped, so the connection ends if there's no room for it.
fn Visitor.queue_business(edit self, text: Str) {
  if @outbox.has_room(text, max_outbox_size) { return @outbox.add_line(text) }
  @outbox.text.add(too_far_behind)
  @outbox.is_last = true
}

// Others' chatter is skipped unless it fits both the outbox and the allowance. Room is checked
// first, so that what's skipped is never charged for.
fn Visitor.queue_chatter(edit self, text: Str, now: MonotonicTime) {
  if not @outbox.has_room(text, max_size_for_chatter) { return @warn_of_being_behind() }
  if not try_spend(edit @allowance, text.size + 1, now) { return @warn_of_noise(now) }
  @outbox.add_line(text)
}

fn Outbox.has_room(self, text: Str, limit: Size) -> Bool { @text.size + text.size <= limit }

fn Outbox.add_line(edit self, text: Str) { @text.add("{text}\n") }

// Spends nothing if the bytes don't fit, as more than a whole allowance never would.
fn try_spend(edit allowance: Bucket, bytes: Int, now: MonotonicTime) -> Bool {
  (allowance.try_take_many(chatter_allowance, now, bytes) catch _ { return false }) is :allowed
}

// An outbox has this notice at most once.
fn Visitor.warn_of_being_behind(edit self) {
  if @outbox.has_missed_chatter { return }
  @outbox.has_missed_chatter = true
  @outbox.text.add(behind)
}

fn Visitor.warn_of_noise(edit self, now: MonotonicTime) {
  if @told_of_noise_at is some(then) and now - then < time_between_noise_notices { return }
  @told_of_noise_at = now
  @outbox.text.add(too_noisy)
}
