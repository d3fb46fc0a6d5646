// Judges who take too long, leave, or are cut off and resume.
import tasks
import server/scenarios { close, wait, write_bytes }
import ../main { with_server }
import ./helpers {
  StartedGame, join, join_for_ticket, play_out, receive, send, send_last, start_game,
}

with scenarios

test "a judge has two minutes, and then three calls for the clerk take just that turn" {
  with_server(() => {
    order = start_game(["Ann", "Bo", "Cy"]).order
    wait(100s)
    expect send(order[1], "clerk")
      == "Refused: Judge {order[0]} may think for another 20 seconds.\n"
    wait(20s)

    replies = simulate(only: [], () => tasks.map(order, judge => send(judge, "clerk")))
    expect replies.all(reply => reply.count("The clerk, sitting in for Judge {order[0]},") == 1)
    expect replies.count(reply => reply.contains("Refused: Judge {order[1]} may think")) == 2
  })
}

test "the clerk takes every turn of a judge who has left" {
  with_server(() => {
    order = start_game(["Ann", "Bo", "Cy"]).order
    expect send(order[2], "leave") == "You have left the court of garden.\n"
    expect send(order[2], "join garden {order[2]}").contains("in the middle of a game")
    expect receive(order[1]) == "Judge {order[2]} has left.\n"
    _ = send(order[0], "leave")
    expect receive(order[1]).contains("=== Turn 2 of 18: Judge {order[1]}")

    var heard = ""
    while not heard.contains("The court rises") {
      heard += send(order[1], "rule a plaintiff\nrule a defendant")
    }

    expect heard.count("Judge {order[1]} finds for") == 6
    expect heard.count("The clerk, sitting in") == 11
    expect send(order[2], "join garden Di\nclients")
      .ends_with("You have no clients until the next game.\n")
  })
}

test "after a game, a departed judge's name shows the same clients in any capitals" {
  with_server(() => {
    _ = start_game(["Ann", "Bo", "Cy"])
    clients = send("Cy", "clients")
    _ = send("Cy", "leave")
    play_out(["Ann", "Bo"])
    expect send("Cy", "join garden {each("Cy", "cy", "CY")}\nclients").ends_with(clients)
  })
}

test "a court closes when its last judge leaves" {
  with_server(() => {
    for judge in start_game(["Ann", "Bo", "Cy"]).order { _ = send(judge, "leave") }
    expect join("Ann").contains("On the bench: Ann.\n")
    expect send("Ann", "record").starts_with("Refused: No game")
  })
}

test "a judge who is cut off resumes with their key, and with nothing else" {
  with_server(() => {
    ticket = join_for_ticket("Ann")
    _ = start_game(["Bo", "Cy"])
    _ = receive("Ann")
    clients = send("Ann", "clients")
    close("Ann")
    wait(1s)
    expect send("Bo", "bench").starts_with(
      "Judge Ann has been cut off, and their seat is being kept.\nOn the bench: Ann (away), Bo, Cy."
    )

    expect send("Eve", "join garden Ann").ends_with("in the middle of a game.\n")
    for guess in [
      ticket[..ticket.size - 1],
      "resume garden {"0".repeat(32)}",
      ticket.replace("garden", "attic"),
    ] {
      expect send_last("Eve", guess).ends_with("Refused: No seat is being kept for that key.\n")
    }

    expect send("Ann", ticket).contains("Judge Ann is back.\n\n=== Turn 1 of 18")
    expect send("Ann", "clients") == clients
  })
}

test "a judge who quits a game keeps their seat" {
  with_server(() => {
    StartedGame { order, tickets } = start_game(["Ann", "Bob", "Cy"])
    docket = send(order[1], "docket")
    expect docket.starts_with("\n=== Turn 1 of 18")
    expect send_last(order[1], "quit") == "Good day.\n"
    expect receive(order[0]) == "Judge {order[1]} has been cut off, and their seat is being kept.\n"
    _ = receive("new")
    expect send("new", tickets[order[1]]) == "Judge {order[1]} is back.\n{docket}"
  })
}

test "others' remarks don't keep a silent judge connected, but their seat is kept" {
  with_server(() => {
    StartedGame { order, tickets } = start_game(["Ann", "Bob", "Cy"])
    hello = "{order[1]} says: hello\n"
    cut_off = "Judge {order[0]} has been cut off, and their seat is being kept.\n"
    for minutes in [21, 42, 63] {
      wait(21m, jumps: 10)
      expect send(order[1], "say hello") == if minutes < 60 { hello } else { cut_off + hello }
      _ = send(order[2], "bench")
      expect receive(order[0])
        == if minutes < 60 { hello } else { "You dozed off, and the usher has shown you out.\n" }
    }

    expect send("new", tickets[order[0]]).contains("Judge {order[0]} is back.\n")
  })
}

test "between games, a seat can be resumed in any capitals, but not from inside a court" {
  with_server(() => {
    ticket = join_for_ticket("Ann")
    for line in [ticket, "resume garden nope"] {
      expect send("Ann", line) == "Refused: You're already in a court.\n"
    }

    _ = receive("new")
    expect send("new", ticket.upper_ascii()) == "Judge Ann is back.\n"
    last_words = write_bytes("Ann", "", 1s)
    expect last_words.is_closed()
    expect last_words.bytes() == "Your seat has been resumed from another connection.\n"
    expect send("new", "bench") == "On the bench: Ann.\n"
  })
}

test "when several connections resume one seat at once, one is left in it" {
  with_server(() => {
    ticket = join_for_ticket("Ann")
    _ = start_game(["Bo", "Cy"])
    replies =
      simulate(only: [], () => tasks.map_index(3, i => write_bytes("new{i}", "{ticket}\n", 1s)))
    expect replies.count(reply => not reply.is_closed()) == 1
    expect receive("Ann").ends_with("Your seat has been resumed from another connection.\n")
    expect send("Bo", "bench").contains("On the bench: Ann, Bo, Cy.\n")
  })
}

test "a deserted game is kept for an hour, and for as long as anyone is back" {
  with_server(() => {
    ticket = join_for_ticket("Ann")
    for judge in start_game(["Bo", "Cy"]).order { close(judge) }
    wait(58m, jumps: 10)
    expect send("Ann", ticket).contains("Judge Ann is back.")
    wait(10m, jumps: 10)
    expect send("Ann", "bench").starts_with("On the bench: Ann, Bo (away), Cy (away).")

    close("Ann")
    wait(1s)
    wait(62m, jumps: 10)
    expect send_last("Ann", ticket).ends_with("No seat is being kept for that key.\n")
    expect join("Di").contains("On the bench: Di.\n")
  })
}

test "after a game, a seat is kept until someone joins or starts another" {
  with_server(() => {
    ticket = join_for_ticket("Ann")
    _ = start_game(["Bo", "Cy", "Di"])
    close("Ann")
    for judge in ["Cy", "Di"] { _ = send(judge, "leave") }
    var heard = ""
    while not heard.contains("The court rises") {
      wait(2m)
      heard = send("Bo", "clerk")
    }

    // Commands that are refused give up nobody's seat.
    expect send("Bo", "start")
      == "Refused: A game takes at least 3 judges. Type `appoint NAME` to add a magistrate.\n"
    expect send("Cy", "join garden Bo").ends_with("already has a judge of that name.\n")
    if each(true, false) {
      expect send("Ann", ticket).contains("Judge Ann is back.\n\n=== The court rises")
    } else {
      expect join("Cy").contains("On the bench: Bo, Cy.\n")
      expect send_last("Ann", ticket).ends_with("No seat is being kept for that key.\n")
    }
  })
}

test "talking and resuming buy a judge no time, and the next turn has its own two minutes" {
  with_server(() => {
    StartedGame { order, tickets } = start_game(["Ann", "Bo", "Cy"])
    wait(119s)
    _ = send("new", "{tickets[order[0]]}\nsay one moment")
    expect send(order[1], "clerk").ends_with("may think for another 1 second.\n")
    wait(1s)
    expect send(order[1], "clerk").contains("The clerk, sitting in for Judge {order[0]},")
    expect send(order[1], "clerk").ends_with("may think for another 120 seconds.\n")
  })
}
