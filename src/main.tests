// These tests run the real main on a simulated network and clock.
import tasks
import server/scenarios { checkpoint, close, send_sigterm, wait, write_bytes }

with scenarios

fn with_server(scenario: fn()) {
  scenarios.run(main, settings: ["--listen", "127.0.0.1:8090"], scenario)
}

// Sends a line on the named connection, which stays open, and returns all that has arrived on it.
fn send(connection: Str, line: Str) -> Text {
  write_bytes(connection, "{line}\n", 1s).bytes().utf8_lossy()
}

fn receive(connection: Str) -> Text { write_bytes(connection, "", 200ms).bytes().utf8_lossy() }

// Like `send`, for a line that has to end the connection.
fn send_last(connection: Str, line: Str) -> Text {
  reply = write_bytes(connection, "{line}\n", 1s)
  expect reply.is_closed()
  reply.bytes().utf8_lossy()
}

// Each judge has a connection of the same name.
fn join(judge: Str) -> Text { send(judge, "join garden {judge}") }

// ## Joining

test "judges hear who joins and leaves their own court" {
  with_server(() => {
    expect receive("Ann").starts_with("Welcome to the Court of Reversals.\n")
    expect join("Ann").contains("Judge Ann joins the court of garden. On the bench: Ann.\n")
    expect send("Bo", "JOIN Garden Bo\r").contains("On the bench: Ann, Bo.\n")
    expect send("Cy", "join attic Cy").contains("On the bench: Cy.\n")
    close("Bo")
    wait(1s)
    expect receive("Ann")
      == "Judge Bo joins the court of garden. On the bench: Ann, Bo.\nJudge Bo has left.\n"
    expect receive("Cy") == ""
  })
}

test "a name has to be plain, and new to the court" {
  with_server(() => {
    _ = join("Ann")
    _ = receive("other")
    expect send("other", "join garden aNN")
      == "Refused: That court already has a judge of that name.\n"
    expect send("other", "join garden Bo:") == "Refused: A name is 1 to 16 letters or digits.\n"
    expect send("other", "join garden") == "Refused: Type it as `join COURT NAME`.\n"
    expect send("Ann", "join attic Ann") == "Refused: You're already in a court.\n"
  })
}

test "of six judges who join at once, five get a seat" {
  with_server(() => {
    replies = simulate(only: [], () => tasks.map_index(6, i => join("judge{i}")))
    expect replies.count(reply => reply.contains("joins the court")) == 5
    expect replies.count(reply => reply.ends_with("Refused: That bench is full.\n")) == 1
  })
}

// ## Connections

test "a typing slip keeps the connection open, and quit closes it" {
  with_server(() => {
    _ = receive("Ann")
    expect send("Ann", "jion").starts_with("Refused: The court doesn't follow.")
    expect send("Ann", " ") == ""
    expect send("Ann", "help").contains("join COURT NAME")
    expect send_last("Ann", "quit\nhelp") == "Good day.\n"
  })
}

test "a web page's request runs no command" {
  with_server(() => {
    _ = join("Ann")
    _ = send("browser", "POST / HTTP/1.1\r\nHost: a\r\n\r\njoin garden Eve")
    expect receive("Ann") == ""
  })
}

test "a shutdown doesn't wait for an idle judge" {
  with_server(() => {
    _ = join("Ann")
    since = checkpoint()
    send_sigterm()
    expect since.exit_codes() == [0]
    elapsed_ms = checkpoint().at - since.at
    expect elapsed_ms < 1000
    expect receive("Ann") == "The courthouse is closing.\n"
  })
}
