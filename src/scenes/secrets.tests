// That nobody hears another's clients or key, through whole games.
import server/scenarios { close, wait }
import ../main { with_server }
import ./helpers { between, receive, send, send_last }

with scenarios

// All that each connection has been sent.
type Transcripts { heard: Map<Text, Text> = Map() }

fn Transcripts.send(edit self, connection: Str, line: Str) {
  @heard.get_or_insert(connection, "").add(send(connection, line))
}

// The connections look at every page, and try to ponder and rule, until the game is over.
fn Transcripts.play_out(edit self, connections: [Str]) {
  while not @heard[connections[0]].contains("The court rises") {
    for connection in connections {
      @send(connection, "ponder a plaintiff\nponder a defendant")
      @send(connection, "clients\ndocket\nbench\nrule a plaintiff\nrule a defendant")
      wait(1s)
    }
  }

  for connection in connections { @send(connection, "record") }
}

// Expects each connection to have been told just the clients that the scores reveal for its judge.
fn Transcripts.expect_own_clients(self, judges: [(Str, Str)]) {
  for (connection, judge) in judges {
    score = between(@heard["Cy"].cut_text("are revealed ===").1 else "", "Judge {judge}: ", "\n")
    own = "{between(score, " from ", " (")} and {between(score, ") and ", " (")}"
    told = @heard[connection].split_text("secret clients are ").list()[1..]
    expect told.size > 0 and told.all(rest => rest.starts_with("{own}.\n"))
  }
}

test "through leaving, resuming and a second game, nobody hears another's clients or key" {
  with_server(() => {
    var first = Transcripts {}, second = Transcripts {}
    first.send("Eve", "join attic Ann")
    for judge in ["Ann", "Bo", "Cy", "Di"] { first.send(judge, "join garden {judge}") }
    var tickets =
      Map.of(first.heard.keys(), name => (name, between(first.heard[name], "and type `", "`")))
    first.send("Cy", "start")

    // Di leaves, Ann is cut off and comes back, and Bo moves to a new connection.
    first.send("Di", "leave\njoin garden Di\nclients")
    first.send("Ann", "clients")
    close("Ann")
    first.send("Ann again", tickets["Ann"])
    first.send("Bo again", tickets["Bo"])
    first.heard["Bo"].add(receive("Bo"))
    expect send_last("late Di", tickets["Di"]).ends_with("No seat is being kept for that key.\n")
    first.play_out(["Cy", "Ann again", "Bo again"])
    first.expect_own_clients([
      ("Ann", "Ann"),
      ("Ann again", "Ann"),
      ("Bo", "Bo"),
      ("Bo again", "Bo"),
      ("Cy", "Cy"),
      ("Di", "Di"),
    ])

    // Someone else takes Di's name.
    second.send("Flo", "join garden Di\nstart")
    second.send("Cy", "bench")
    second.play_out(["Cy", "Ann again", "Bo again", "Flo"])
    second.expect_own_clients([
      ("Ann again", "Ann"),
      ("Bo again", "Bo"),
      ("Cy", "Cy"),
      ("Flo", "Di"),
    ])
    expect receive("Di") == "" and receive("Eve") == ""

    tickets["Flo"] = between(second.heard["Flo"], "and type `", "`")
    for owner, ticket in tickets {
      key = ticket.last_bytes(32)
      for transcripts in [first, second] {
        expect transcripts.heard.all(
          (connection, text) => connection == owner or not text.contains(key)
        )
      }
    }
  })
}

test "with magistrates, nobody hears another's clients or key either" {
  with_server(() => {
    var transcripts = Transcripts {}
    transcripts.send("Cy", "join garden Cy\nappoint A\nappoint B\nappoint C timid\nappoint D")
    transcripts.send("Bo", "join garden Bo\ndismiss A\nappoint E\nstart")
    transcripts.play_out(["Cy", "Bo"])
    transcripts.expect_own_clients([("Bo", "Bo"), ("Cy", "Cy")])
    for (owner, other) in [("Bo", "Cy"), ("Cy", "Bo")] {
      key = between(transcripts.heard[owner], "resume garden ", "`")
      expect not transcripts.heard[other].contains(key)
    }
  })
}
