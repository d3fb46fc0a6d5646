// Taking a seat in a court, and what is refused before a game.
import tasks
import server/scenarios { close, wait, write_bytes }
import ../main { with_server }
import ./helpers { join, receive, send }

with scenarios

test "judges hear who joins and leaves their own court" {
  with_server(() => {
    expect receive("Ann").starts_with("Welcome to the Court of Reversals.\n")
    expect join("Ann").contains("Judge Ann joins the court of garden. On the bench: Ann.\n")
    expect send("Bo", "JOIN Garden Bo\r").contains("On the bench: Ann, Bo.\n")
    expect send("Cy", "join attic Cy").contains("On the bench: Cy.\n")
    close("Bo")
    wait(1s)
    expect receive("Ann").lines() == [
      "Judge Bo joins the court of garden. On the bench: Ann, Bo.",
      "A game takes 3 to 5 judges. Type `appoint NAME` to add a magistrate.",
      "Judge Bo has left.",
    ]
    expect receive("Cy") == ""
  })
}

test "a name has to be plain, and new to the court" {
  with_server(() => {
    _ = join("Ann")
    _ = receive("other")
    expect send("other", "join garden aNN")
      == "Refused: That court already has a judge of that name.\n"
    expect send("other", "join garden Bo:") == "Refused: A name is 1 to 16 letters or digits.\n"
    expect send("other", "join garden") == "Refused: Type it as `join COURT NAME`.\n"
    expect send("Ann", "join attic Ann") == "Refused: You're already in a court.\n"
  })
}

test "outside a court, a line that can be read is told to join, and any other is told its fault" {
  with_server(() => {
    _ = receive("Ann")
    for line in ["leave", "say hi"] {
      expect send("Ann", line) == "Refused: First type `join COURT NAME`.\n"
    }

    for line in ["rule ab ivy", "rule ab goose"] {
      expect send("Ann", line) == "Refused: Give the case's letter from the docket, such as A.\n"
    }

    expect send("Ann", "rule a goose")
      == "Refused: The winner is a villager's name, `plaintiff` or `defendant`.\n"
    expect write_bytes("Ann", concat(["say ", [0xff], "\n"]), 1s).bytes().utf8_lossy()
      == "Refused: The court only reads UTF-8.\n"
  })
}

test "before a game, there's no clerk to call, and no clients or record to see" {
  with_server(() => {
    _ = join("Ann")
    for line in ["clerk", "clients", "record"] {
      expect send("Ann", line) == "Refused: No game is under way. Type `start` to begin one.\n"
    }
  })
}

test "of six judges who join at once, five get a seat" {
  with_server(() => {
    replies = simulate(only: [], () => tasks.map_index(6, i => join("judge{i}")))
    expect replies.count(reply => reply.contains("joins the court")) == 5
    expect replies.count(reply => reply.ends_with("Refused: That bench is full.\n")) == 1
  })
}
