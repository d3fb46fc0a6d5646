// What happens to a connection that sends lines too fast.
import server/scenarios { checkpoint, close, wait, write_bytes_until }
import ../main { with_server }
import ./helpers { join, join_for_ticket, receive, send, send_for_lines, start_game }

with scenarios

const too_many_lines = "That's too many lines at once. Good day.\n"

// Sends the lines, and returns all that arrives in this time or until the connection is closed.
fn send_and_listen(connection: Str, lines: Str, time: Duration) -> Text {
  write_bytes_until(connection, lines, time, reply => reply.is_closed()).bytes().utf8_lossy()
}

test "a flood is slowed down, and nobody is cut off for it" {
  with_server(() => {
    for judge in ["Ann", "Bo", "Cy"] { _ = join(judge) }
    _ = receive("Ann")
    flood = "say {"honk".repeat(125)}\n".repeat(100)
    started = checkpoint().at
    for _ in 1..=4 {
      expect send_for_lines("Ann", flood, 100).count("Ann says: honk") == 100
    }

    elapsed_ms = checkpoint().at - started
    expect elapsed_ms > 35_000
    wait(70s)
    expect send("Ann", "bench") == "On the bench: Ann, Bo, Cy.\n"
  })
}

test "a judge who waits for each backlog to be answered is never cut off" {
  with_server(() => {
    _ = join("Ann")
    count = each(1, 45, 500)
    for _ in 0..1000 / count {
      expect send_for_lines("Ann", "bench\n".repeat(count), count)
        == "On the bench: Ann.\n".repeat(count)
    }
  })
}

// After the burst of 50, a minute is enough for 600 lines.
test "any backlog is over in about a minute: a shorter one is obeyed, and a longer one is dropped" {
  with_server(() => {
    for judge in ["Ann", "Bob"] { _ = join(judge) }
    _ = receive("Ann")
    wait(5s)

    line = each("\n", "{" ".repeat(127)}\n", "bench\n", "jion\n")
    count = each(49, 640, 660, 1500)
    heard = send_and_listen("Bob", "{line.repeat(count)}leave\n", 62s)
    expect receive("Ann") == "Judge Bob has left.\n"
    if count < 650 {
      expect heard.ends_with("You have left the court of garden.\n")
      expect heard.count("\n") == 1 + if line.is_blank() { 0 } else { count }
    } else {
      expect heard.ends_with(too_many_lines) and not heard.contains("You have left")
    }
  })
}

test "a judge who is slowed for a minute is told so and cut off, and can resume" {
  with_server(() => {
    ticket = join_for_ticket("Bob")
    _ = start_game(["Ann", "Cy"])
    _ = receive("Bob")
    expect send_and_listen("Bob", "{"\n".repeat(5000)}say unheard\n", 70s) == too_many_lines
    expect send("Ann", "bench").starts_with(
      "Judge Bob has been cut off, and their seat is being kept.\nOn the bench: Bob (away), Ann, Cy."
    )
    expect send("new", ticket).contains("Judge Bob is back.\n")
  })
}

test "someone who hangs up behind thousands of lines is gone within 70 seconds" {
  with_server(() => {
    for judge in ["Ann", "Bob"] { _ = join(judge) }
    _ = receive("Ann")
    _ = send("Bob", "\n".repeat(each(5000, 50_000)))
    close("Bob")
    wait(68s)
    expect receive("Ann") == "Judge Bob has left.\n"
    expect join("Bob").contains("On the bench: Ann, Bob.\n")
  })
}
