// The state that all connections share: the courts, and what each visitor has yet to be sent.
// A change runs on a draft, so one that's refused or panics leaves the state as it was.
import shared_state { SharedState, Table, Tx }
import tasks
import ./court { Court }
import ./mail { Letter, Refused, VisitorId }
import ./protocol { Action, Name }

const max_outbox_size = 64 << 10  // A visitor who falls further behind is disconnected.
const mail_arrived = tasks.Notify.new()

// If `is_last` is set, the connection ends after this text.
pub data Outbox { text: Text = "", is_last: Bool = false }

data Visitor { court: Name? = none, outbox: Outbox = Outbox {} }

pub type Courthouse {
  courts: Table<Name, Court> = Table(),
  visitors: Table<VisitorId, Visitor> = Table(),
  visitors_admitted: Int = 0,
}

pub shared port Shared = SharedState<Courthouse>

fn Courthouse.visit_tables(edit self, edit visitor: shared_state.Visitor) {
  @courts.visit(edit visitor)
  @visitors.visit(edit visitor)
}

pub fn new() -> SharedState<Courthouse> { shared_state.new(Courthouse {}, Courthouse.visit_tables) }

// ## Visitors

pub fn Courthouse.admit(edit self) -> VisitorId {
  @visitors_admitted += 1
  id = VisitorId(@visitors_admitted)
  @visitors.put(id, Visitor {})
  id
}

pub fn Courthouse.disconnect(edit self, edit tx: Tx, id: VisitorId) {
  @give_up_seat(edit tx, id)
  @visitors.remove(id)
}

// ## Courts

// Opens the court if nobody is in it yet.
pub fn Courthouse.join(edit self, edit tx: Tx, id: VisitorId, name: Name, judge: Name) {
  if @visitors.at(id).court is not none { fail Refused { reason: "You're already in a court." } }
  letters = @courts.get_or_insert(name, Court(name)).join(id, judge)
  @visitors.at_to_edit(id).court = name
  @deliver(edit tx, letters)
}

pub fn Courthouse.leave(edit self, edit tx: Tx, id: VisitorId) {
  name = @court_of(id)
  @give_up_seat(edit tx, id)
  @tell(edit tx, id, "You have left the court of {name}.")
}

fn Courthouse.give_up_seat(edit self, edit tx: Tx, id: VisitorId) {
  name = @visitors.at_to_edit(id).court.take() else return
  @deliver(edit tx, @courts.at_to_edit(name).leave(id))
  if @courts.at(name).is_empty() { @courts.remove(name) }
}

fn Courthouse.court_of(self, id: VisitorId) -> Name {
  @visitors.at(id).court else fail Refused { reason: "First type `join COURT NAME`." }
}

pub fn Courthouse.act(edit self, edit tx: Tx, id: VisitorId, action: Action) {
  name = @court_of(id)
  @deliver(edit tx, @courts.at_to_edit(name).act(id, action))
}

// ## Mail

// Wakes a visitor's task when there's something in their outbox.
pub fn bell(id: VisitorId) -> tasks.Notify { mail_arrived.derive(Int(id)) }

pub fn Courthouse.has_mail(self, id: VisitorId) -> Bool { @visitors.at(id).outbox.text != "" }

pub fn Courthouse.take_outbox(edit self, id: VisitorId) -> Outbox {
  replace(edit @visitors.at_to_edit(id).outbox, Outbox {})
}

pub fn Courthouse.tell(edit self, edit tx: Tx, id: VisitorId, text: Str) {
  edit outbox = @visitors.at_to_edit(id).outbox
  if outbox.is_last { return }
  outbox.is_last = outbox.text.size + text.size > max_outbox_size
  outbox.text.add(if outbox.is_last { "You fell too far behind.\n" } else { "{text}\n" })
  tx.wake_all(bell(id))
}

// Tells a visitor one last thing, after which their connection ends.
pub fn Courthouse.dismiss(edit self, edit tx: Tx, id: VisitorId, text: Str) {
  @tell(edit tx, id, text)
  @visitors.at_to_edit(id).outbox.is_last = true
}

fn Courthouse.deliver(edit self, edit tx: Tx, letters: [Letter]) {
  for letter in letters { @tell(edit tx, letter.to, letter.text) }
}
