// The steps that scenes share.
import server/scenarios { write_bytes, write_bytes_until }

// ## Connections

// Sends a line on the named connection, which stays open, and returns all that has arrived on it.
pub fn send(connection: Str, line: Str) -> Text {
  write_bytes(connection, "{line}\n", 1s).bytes().utf8_lossy()
}

pub fn receive(connection: Str) -> Text { write_bytes(connection, "", 200ms).bytes().utf8_lossy() }

// Like `send`, for a line that has to end the connection.
pub fn send_last(connection: Str, line: Str) -> Text {
  reply = write_bytes(connection, "{line}\n", 1s)
  expect reply.is_closed()
  reply.bytes().utf8_lossy()
}

// Sends the lines, and waits for this many to arrive, however much they're slowed.
pub fn send_for_lines(connection: Str, lines: Str, count: Size) -> Text {
  reply = write_bytes_until(
    connection,
    lines,
    1m,
    so_far => so_far.bytes().count(byte => byte == '\n') >= count,
  )
  reply.bytes().utf8_lossy()
}

pub fn between(text: Str, start: Str, end: Str) -> Text {
  (text.cut_text(start).1 else panic("no `{start}` in {text}")).cut_text(end).0
}

// ## Games

// Each judge has a connection of the same name.
pub fn join(judge: Str) -> Text { send(judge, "join garden {judge}") }

// Joins, and returns the line that resumes the seat.
pub fn join_for_ticket(judge: Str) -> Text { between(join(judge), "reconnect and type `", "`") }

// Ann joins, and appoints Owl and Mole. Returns the line that resumes her seat.
pub fn sit_alone() -> Text {
  ticket = join_for_ticket("Ann")
  _ = send("Ann", "appoint Owl\nappoint Mole timid")
  ticket
}

// `order` has the judges in the order of their turns, and `tickets` the lines that resume seats.
pub data StartedGame { order: List<Text>, tickets: Map<Text, Text> }

// These judges join any who are there, start a game, and read its opening.
pub fn start_game(judges: [Str]) -> StartedGame {
  tickets = Map.of(judges, judge => ("{judge}", join_for_ticket(judge)))
  opening = send(judges[0], "start")
  for judge in judges { _ = receive(judge) }
  StartedGame { order: order_of_turns(opening), tickets }
}

pub fn order_of_turns(opening: Str) -> List<Text> {
  between(opening, "in this order: ", ".").split_text(", ").map(name => "{name}")
}

// Lets the sitting judge rule, whoever that is, until the game is over.
pub fn play_out(judges: [Str]) {
  loop {
    for judge in judges {
      if send(judge, "rule a plaintiff\nrule a defendant").contains("The court rises") { return }
    }
  }
}

// The verdicts' authors and numbers, the dockets' turns and the scores' heading, in order.
pub fn outline(heard: Str) -> List<Text> {
  var items = List<Text>()
  for line in heard.lines() {
    if line.cut_text(" finds for ") is (author, some(_)) { items.push(author) }
    if line.starts_with("  Entered:") { items.push("#{between(line, "#", " ")}") }
    if line.starts_with("=== Turn ") { items.push(between(line, "=== ", ":")) }
    if line.starts_with("=== The court rises") { items.push("scores") }
  }

  items
}
