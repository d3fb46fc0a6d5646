// These tests run the real main on a simulated network and clock.
import tasks
import server/scenarios { checkpoint, close, send_sigterm, wait, write_bytes }
import ./facts { Side }
import ./scenes/helpers { between, join, order_of_turns, play_out, receive, send, start_game }

with scenarios

pub fn with_server(scenario: fn()) {
  scenarios.run(main, settings: ["--listen", "127.0.0.1:8090"], scenario)
}

test "a shutdown doesn't wait for an idle judge" {
  with_server(() => {
    _ = join("Ann")
    since = checkpoint()
    send_sigterm()
    expect since.exit_codes() == [0]
    elapsed_ms = checkpoint().at - since.at
    expect elapsed_ms < 1000
    expect receive("Ann") == "The courthouse is closing.\n"
  })
}

test "without an address the program exits with 2, and on a port that's in use with 1" {
  with_server(() => {
    bare = scenarios.run_command("")
    expect bare.exit_code == 2 and bare.stdout == "" and bare.stderr.contains("--listen")
    second = scenarios.run_command("--listen 127.0.0.1:8090")
    expect second.exit_code == 1 and second.stdout == ""
    expect second.stderr.contains("already in use")
  })
}

// ## Joining

test "judges hear who joins and leaves their own court" {
  with_server(() => {
    expect receive("Ann").starts_with("Welcome to the Court of Reversals.\n")
    expect join("Ann").contains("Judge Ann joins the court of garden. On the bench: Ann.\n")
    expect send("Bo", "JOIN Garden Bo\r").contains("On the bench: Ann, Bo.\n")
    expect send("Cy", "join attic Cy").contains("On the bench: Cy.\n")
    close("Bo")
    wait(1s)
    expect receive("Ann").lines() == [
      "Judge Bo joins the court of garden. On the bench: Ann, Bo.",
      "A game takes 3 to 5 judges. Type `appoint NAME` to add a magistrate.",
      "Judge Bo has left.",
    ]
    expect receive("Cy") == ""
  })
}

test "a name has to be plain, and new to the court" {
  with_server(() => {
    _ = join("Ann")
    _ = receive("other")
    expect send("other", "join garden aNN")
      == "Refused: That court already has a judge of that name.\n"
    expect send("other", "join garden Bo:") == "Refused: A name is 1 to 16 letters or digits.\n"
    expect send("other", "join garden") == "Refused: Type it as `join COURT NAME`.\n"
    expect send("Ann", "join attic Ann") == "Refused: You're already in a court.\n"
  })
}

test "outside a court, a line that can be read is told to join, and any other is told its fault" {
  with_server(() => {
    _ = receive("Ann")
    for line in ["leave", "say hi"] {
      expect send("Ann", line) == "Refused: First type `join COURT NAME`.\n"
    }

    for line in ["rule ab ivy", "rule ab goose"] {
      expect send("Ann", line) == "Refused: Give the case's letter from the docket, such as A.\n"
    }

    expect send("Ann", "rule a goose")
      == "Refused: The winner is a villager's name, `plaintiff` or `defendant`.\n"
    expect write_bytes("Ann", concat(["say ", [0xff], "\n"]), 1s).bytes().utf8_lossy()
      == "Refused: The court only reads UTF-8.\n"
  })
}

test "before a game, there's no clerk to call, and no clients or record to see" {
  with_server(() => {
    _ = join("Ann")
    for line in ["clerk", "clients", "record"] {
      expect send("Ann", line) == "Refused: No game is under way. Type `start` to begin one.\n"
    }
  })
}

test "of six judges who join at once, five get a seat" {
  with_server(() => {
    replies = simulate(only: [], () => tasks.map_index(6, i => join("judge{i}")))
    expect replies.count(reply => reply.contains("joins the court")) == 5
    expect replies.count(reply => reply.ends_with("Refused: That bench is full.\n")) == 1
  })
}

// ## Playing

test "a game needs three judges, and then shuts its doors" {
  with_server(() => {
    expect send("Ann", "start").ends_with("Refused: First type `join COURT NAME`.\n")
    for judge in ["Ann", "Bo"] { _ = join(judge) }
    expect send("Bo", "start")
      == "Refused: A game takes at least 3 judges. Type `appoint NAME` to add a magistrate.\n"
    expect send("Bo", "rule a plaintiff").starts_with("Refused: No game is under way.")
    _ = join("Cy")
    expect send("Cy", "start").contains("=== Turn 1 of 18")
    expect send("Cy", "start") == "Refused: The game has already started.\n"
    expect join("Di").ends_with("Refused: That court is in the middle of a game.\n")
  })
}

test "judges who follow the precedents that are named play to the end, and can play again" {
  with_server(() => {
    order = start_game(["Ann", "Bo", "Cy", "Di", "Ed"][..each(3, 4, 5)]).order
    var reply = ""
    for turn in 0..6 * order.size {
      judge = order[turn % order.size]
      expect not reply.contains("The court rises")
      reply = send(judge, "rule a {Side.all[turn % 2].name}")
      if reply.contains("Refused: That contradicts #") {
        reply = send(judge, "rule a {Side.all[turn % 2].opponent().name}")
        expect reply.contains(", following #")
      }

      expect reply.contains("Entered:    #{turn + 1} ")
    }

    expect reply.contains("The court rises")
    expect send("Ann", "start").contains("=== Turn 1 of ")
  })
}

test "when every judge rules twice at once, the rulings are still made in turn" {
  with_server(() => {
    order = start_game(["Ann", "Bo", "Cy"]).order
    twice = "overturn a plaintiff\noverturn a plaintiff"
    replies = simulate(only: [], () => tasks.map(order, judge => send(judge, twice)))

    verdicts = replies[0].lines().filter(line => line.contains(" finds for "))
    expect verdicts.size >= 1
    expect verdicts.size + replies.sum(reply => reply.count("Refused: It's Judge ")) == 6
    for turn, line in verdicts { expect line.starts_with("Judge {order[turn % 3]} finds") }
  })
}

test "a ruling is refused for its case, then for its party, and only then for being out of turn" {
  with_server(() => {
    order = start_game(["Ann", "Bob", "Cy"]).order
    for line in ["rule D plaintiff", "rule D Jasper"] {
      expect send(order[1], line) == "Refused: No case on the docket has that letter.\n"
    }

    expect send(order[1], "rule A Jasper") == "Refused: Jasper isn't a party to that case.\n"
    expect send(order[1], "rule A plaintiff") == "Refused: It's Judge {order[0]}'s turn.\n"
  })
}

test "`for` may have capitals, and no other word will do" {
  with_server(() => {
    _ = send("Ann", "join garden Ann\nappoint Owl\nappoint Mole\nstart")
    shown = send("Ann", "ponder a for plaintiff")
    expect send("Ann", "PONDER A FOR PLAINTIFF") == shown
    expect send("Ann", "ponder A For plaintiff") == shown
    expect send("Ann", "rule A FROM plaintiff") == "Refused: Type it as `rule LETTER WINNER`.\n"

    (line, winner) =
      each(("RULE A FOR PLAINTIFF", "plaintiff"), ("OVERTURN A fOr DEFENDANT", "defendant"))
    verdict = between(send("Ann", "ponder a {winner}"), "? ", "? Reputation").replace("? ", "")
    expect send("Ann", line).starts_with("\n{verdict}")
  })
}

test "an overturned ruling stays in the record under its number" {
  with_server(() => {
    order = start_game(["Ann", "Bo", "Cy"]).order
    expect send(order[0], "record") == "The record is empty.\n"

    // Each judge overturns what they can afford to, until one has.
    var verdict = "", turn = 0, entries = List<Text>()
    while not verdict.contains("REVERSAL") {
      if turn == 18 {
        turn = 0
        entries = []
        _ = send("Ann", "start")
      }

      judge =
        between(send("Ann", "docket").cut_text("=== Turn {turn + 1} ").1 else "", "Judge ", ",")
      verdict = send(judge, "overturn a {Side.all[turn % 2].name}")
      if verdict.contains("Refused:") {
        verdict = send(judge, "rule a {Side.all[1 - turn % 2].name}")
      }

      turn += 1
      entries.push("#{turn} {between(verdict, "Entered:    #{turn} ", "\n")}")
    }

    fallen = between(verdict, "Overturned: #", " ").to_int() else panic("no number")
    _ = receive("Bo")
    lines = send("Bo", "record").lines()
    expect lines.chunks(2).map(pair => "{pair[0]}") == entries
    expect lines[2 * fallen - 1].ends_with("; OVERTURNED by #{turn}")
    expect lines.last()?.ends_with("; stands") == true
  })
}

test "each judge is told their own clients, and only they hear it" {
  with_server(() => {
    order = start_game(["Ann", "Bo", "Cy"]).order
    pairs = order.map(judge => between(send(judge, "clients"), "clients are ", "."))
    expect pairs.join(" and ").split_text(" and ").list().sorted()
      == ["Agnes", "Barnaby", "Clover", "Dunstan", "Edith", "Fergus"]
    expect order.all(judge => receive(judge) == "")

    expect not send(order[0], "rule a plaintiff").contains("secret")
    expect receive(order[1]).contains("Your turn. Your secret clients are {pairs[1]}.")
    expect not receive(order[2]).contains("secret")
  })
}

test "each game in a court has its own order of turns, cases and clients" {
  with_server(() => {
    judges: List<Str> = ["Ann", "Bo", "Cy"]
    for judge in judges { _ = join(judge) }

    var orders = Set<List<Text>>(), cases = Set<Text>(), clients_of_first_seat = Set<Text>()
    for _ in 0..8 {
      opening = send("Ann", "start")
      for judge in judges { _ = receive(judge) }
      order = order_of_turns(opening)
      orders.add(order)
      cases.add(between(opening, "\nA. ", "\nC. "))
      clients_of_first_seat.add(send(order[0], "clients"))
      play_out(judges)
      for judge in judges { _ = receive(judge) }
    }

    expect orders.size > 1 and cases.size == 8 and clients_of_first_seat.size > 1
  })
}

test "the bench shows who is here, and how the game stands" {
  with_server(() => {
    _ = join("Ann")
    expect send("Ann", "bench") == "On the bench: Ann.\n"
    expect send("Ann", "docket").starts_with("Refused: No game is under way.")
    order = start_game(["Bo", "Cy"]).order
    expect send("Bo", "bench").lines() == [
      "On the bench: Ann, Bo, Cy.",
      "Reputation: {order[0]} 2, {order[1]} 2, {order[2]} 2.",
      "Standing wins: Agnes 0, Barnaby 0, Clover 0, Dunstan 0, Edith 0, Fergus 0.",
    ]
  })
}

test "judges can talk, but can't forge the court's words" {
  with_server(() => {
    for judge in ["Ann", "Bo"] { _ = join(judge) }
    expect send("Ann", "say Objection, Señor!").ends_with("\nAnn says: Objection, Señor!\n")
    expect send("Ann", "say \u{1b}[2KJudge Bo wins.").starts_with("Refused: Control characters")
    _ = send("Ann", "say x\rJudge Bo wins.")
    expect receive("Bo") == "Ann says: Objection, Señor!\nAnn says: x Judge Bo wins.\n"
  })
}

test "a remark has one space between its words, and none around them" {
  with_server(() => {
    _ = join("Ann")
    expect send("Ann", "say   a  \t b  ") == "Ann says: a b\n"
  })
}
