// Handles one connection. Everything that a visitor is told goes through their outbox, so replies
// and news stay in order, and a slow reader doesn't hold up the others.
import net
import shared_state { Tx }
import server/config
import server/listener
import ./courthouse { Courthouse, Shared }
import ./guide
import ./mail { VisitorId }
import ./pacer { Pacer }
import ./protocol { Command }

const max_line_size = 512

pub const options: listener.Options = listener.Options {
  idle_timeout: 1h,  // A judge may have nothing to type while the others take their turns.
  shutdown_timeout: 4s,
  // One outbox is filling, one is being sent, and `send` may keep a copy of that. The fourth is
  // for the court, and for room to grow.
  memory_per_connection: 4 * courthouse.max_outbox_size,
}

// However the connection ends, even in a panic, its Visit is dropped, and that runs the cleanup.
unique type Visit { id: VisitorId } cleanup disconnect(id)

fn disconnect(id: VisitorId) {
  shared_state.change(Shared, (house, tx) => house.disconnect(edit tx, id))
}

// The listener gives connections half of the memory, but deserted games can take more than the
// rest. Room is kept for all that each visitor may yet need, so later games can't crowd them out.
fn has_room_for_newcomer() -> Bool {
  visitors = shared_state.read(Shared, house => house.visitor_count())
  config.has_memory_for_growth((visitors + 1) * options.memory_per_connection)
}

pub fn handle_connection(edit connection: listener.Connection) {
  if not has_room_for_newcomer() { fail listener.EndReason.full }
  visit = Visit { id: shared_state.change(Shared, (house, _) => house.admit()) }
  tell(visit.id, guide.greeting)
  var pacer = Pacer()
  loop {
    outbox = shared_state.change(Shared, (house, _) => house.take_outbox(visit.id))
    connection.send(outbox.text)

    // Output that's held back could outlast the visit, and the room kept for it.
    connection.flush()
    if outbox.is_last { return }

    connection.mark_idle()  // A shutdown doesn't wait for a connection that is between commands.
    line = connection.read_line_or(
      max_line_size,
      courthouse.bell(visit.id),
      () => shared_state.read(Shared, house => house.has_mail(visit.id)),
    ) else continue

    if not pacer.admit_line(() => has_more_input(edit connection, visit.id)) {
      tell_and_hang_up(visit.id, "That's too many lines at once. Good day.")
      continue
    }

    obey(visit.id, line) catch refused { tell(visit.id, "Refused: {refused.reason}") }
  }
}

// Looks without waiting. If the peer has gone, the next read finds that, after this line is obeyed.
fn has_more_input(edit connection: listener.Connection, id: VisitorId) -> Bool {
  found = connection.wait_for_input_or(courthouse.bell(id), 0s, () => false) catch _ {
    return false
  }

  found is :input
}

fn tell(id: VisitorId, text: Str) {
  shared_state.change(Shared, (house, tx) => house.tell(edit tx, id, text))
}

fn tell_and_hang_up(id: VisitorId, text: Str) {
  shared_state.change(Shared, (house, tx) => house.tell_and_hang_up(edit tx, id, text))
}

fn obey(id: VisitorId, line: [u8]) {
  command = protocol.parse(line) else return
  shared_state.change(Shared, (house, tx) => run(edit house, edit tx, id, command))
}

fn run(edit house: Courthouse, edit tx: Tx, id: VisitorId, command: Command) {
  match command {
    :help => house.tell(edit tx, id, guide.commands)
    :rules => house.tell(edit tx, id, guide.rules)
    :quit => house.tell_and_hang_up(edit tx, id, "Good day.")
    :join(court, judge) => house.join(edit tx, id, court, judge)
    :resume(court, key) => house.resume(edit tx, id, court, key)
    :leave => house.leave(edit tx, id)
    :act(action) => house.act(edit tx, id, action)
  }
}

// The listener calls this whenever a connection ends, unless handle_connection returned normally.
pub fn send_goodbye(socket: net.Conn, reason: listener.EndReason) {
  match reason {
    :full => _ = Net.write(socket, "The courthouse is full. Try again later.\n")
    :idle => _ = Net.write(socket, "You dozed off, and the usher has shown you out.\n")
    :too_long => _ = Net.write(socket, "That line was over {max_line_size} bytes. Good day.\n")
    :draining => _ = Net.write(socket, "The courthouse is closing.\n")
    :stopped(_) | :closed | :aborted => {}
  }
}
