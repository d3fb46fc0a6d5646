// What ends a connection, apart from a flood, and what doesn't.
import server/scenarios { wait, write_bytes }
import ../main { with_server }
import ./helpers { join, receive, send, send_last }

with scenarios

test "a typing slip keeps the connection open, and quit closes it" {
  with_server(() => {
    _ = receive("Ann")
    expect send("Ann", "jion").starts_with("Refused: The court doesn't follow.")
    expect send("Ann", " ") == ""
    expect send("Ann", "help").contains("join COURT NAME")
    expect send("Ann", "rules").starts_with("You are a judge,")
    expect send_last("Ann", "quit\nhelp") == "Good day.\n"
  })
}

test "a connection that has stopped reading is closed after a minute" {
  with_server(() => {
    for judge in ["Ann", "Bo", "Cy"] { _ = join(judge) }
    _ = receive("Ann")

    // Only Cy's own commands can leave more waiting than the network will hold.
    _ = write_bytes("Cy", "rules\n".repeat(100), 0s)
    wait(50s)
    expect send("Ann", "bench") == "On the bench: Ann, Bo, Cy.\n"
    wait(20s)
    expect send("Ann", "bench").ends_with("On the bench: Ann, Bo.\n")
  })
}

test "an hour of silence ends the connection" {
  with_server(() => {
    _ = join("Ann")
    wait(59m, jumps: 10)
    expect receive("Ann") == ""
    wait(2m, jumps: 10)
    expect receive("Ann") == "You dozed off, and the usher has shown you out.\n"
  })
}

test "a line that's too long ends the connection" {
  with_server(() => {
    expect send("Ann", "x".repeat(512)).ends_with("Type `help` for the commands.\n")
    expect send_last("Ann", "x".repeat(513)).ends_with("That line was over 512 bytes. Good day.\n")
  })
}

test "a web page's request runs no command" {
  with_server(() => {
    _ = join("Ann")
    _ = send("browser", "POST / HTTP/1.1\r\nHost: a\r\n\r\njoin garden Eve")
    expect receive("Ann") == ""
  })
}
