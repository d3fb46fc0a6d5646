// Starting a game, ruling in turn, the pages and remarks.
import tasks
import server/scenarios
import ../facts { Side }
import ../main { with_server }
import ./helpers { between, join, order_of_turns, play_out, receive, send, start_game }

with scenarios

test "a game needs three judges, and then shuts its doors" {
  with_server(() => {
    expect send("Ann", "start").ends_with("Refused: First type `join COURT NAME`.\n")
    for judge in ["Ann", "Bo"] { _ = join(judge) }
    expect send("Bo", "start")
      == "Refused: A game takes at least 3 judges. Type `appoint NAME` to add a magistrate.\n"
    expect send("Bo", "rule a plaintiff").starts_with("Refused: No game is under way.")
    _ = join("Cy")
    expect send("Cy", "start").contains("=== Turn 1 of 18")
    expect send("Cy", "start") == "Refused: The game has already started.\n"
    expect join("Di").ends_with("Refused: That court is in the middle of a game.\n")
  })
}

test "judges who follow the precedents that are named play to the end, and can play again" {
  with_server(() => {
    order = start_game(["Ann", "Bo", "Cy", "Di", "Ed"][..each(3, 4, 5)]).order
    var reply = ""
    for turn in 0..6 * order.size {
      judge = order[turn % order.size]
      expect not reply.contains("The court rises")
      reply = send(judge, "rule a {Side.all[turn % 2].name}")
      if reply.contains("Refused: That contradicts #") {
        reply = send(judge, "rule a {Side.all[turn % 2].opponent().name}")
        expect reply.contains(", following #")
      }

      expect reply.contains("Entered:    #{turn + 1} ")
    }

    expect reply.contains("The court rises")
    expect send("Ann", "start").contains("=== Turn 1 of ")
  })
}

test "when every judge rules twice at once, the rulings are still made in turn" {
  with_server(() => {
    order = start_game(["Ann", "Bo", "Cy"]).order
    twice = "overturn a plaintiff\noverturn a plaintiff"
    replies = simulate(only: [], () => tasks.map(order, judge => send(judge, twice)))

    verdicts = replies[0].lines().filter(line => line.contains(" finds for "))
    expect verdicts.size >= 1
    expect verdicts.size + replies.sum(reply => reply.count("Refused: It's Judge ")) == 6
    for turn, line in verdicts { expect line.starts_with("Judge {order[turn % 3]} finds") }
  })
}

test "a ruling is refused for its case, then for its party, and only then for being out of turn" {
  with_server(() => {
    order = start_game(["Ann", "Bob", "Cy"]).order
    for line in ["rule D plaintiff", "rule D Jasper"] {
      expect send(order[1], line) == "Refused: No case on the docket has that letter.\n"
    }

    expect send(order[1], "rule A Jasper") == "Refused: Jasper isn't a party to that case.\n"
    expect send(order[1], "rule A plaintiff") == "Refused: It's Judge {order[0]}'s turn.\n"
  })
}

test "`for` may have capitals, and no other word will do" {
  with_server(() => {
    _ = send("Ann", "join garden Ann\nappoint Owl\nappoint Mole\nstart")
    shown = send("Ann", "ponder a for plaintiff")
    expect send("Ann", "PONDER A FOR PLAINTIFF") == shown
    expect send("Ann", "ponder A For plaintiff") == shown
    expect send("Ann", "rule A FROM plaintiff") == "Refused: Type it as `rule LETTER WINNER`.\n"

    (line, winner) =
      each(("RULE A FOR PLAINTIFF", "plaintiff"), ("OVERTURN A fOr DEFENDANT", "defendant"))
    verdict = between(send("Ann", "ponder a {winner}"), "? ", "? Reputation").replace("? ", "")
    expect send("Ann", line).starts_with("\n{verdict}")
  })
}

test "an overturned ruling stays in the record under its number" {
  with_server(() => {
    order = start_game(["Ann", "Bo", "Cy"]).order
    expect send(order[0], "record") == "The record is empty.\n"

    // Each judge overturns what they can afford to, until one has.
    var verdict = "", turn = 0, entries = List<Text>()
    while not verdict.contains("REVERSAL") {
      if turn == 18 {
        turn = 0
        entries = []
        _ = send("Ann", "start")
      }

      judge =
        between(send("Ann", "docket").cut_text("=== Turn {turn + 1} ").1 else "", "Judge ", ",")
      verdict = send(judge, "overturn a {Side.all[turn % 2].name}")
      if verdict.contains("Refused:") {
        verdict = send(judge, "rule a {Side.all[1 - turn % 2].name}")
      }

      turn += 1
      entries.push("#{turn} {between(verdict, "Entered:    #{turn} ", "\n")}")
    }

    fallen = between(verdict, "Overturned: #", " ").to_int() else panic("no number")
    _ = receive("Bo")
    lines = send("Bo", "record").lines()
    expect lines.chunks(2).map(pair => "{pair[0]}") == entries
    expect lines[2 * fallen - 1].ends_with("; OVERTURNED by #{turn}")
    expect lines.last()?.ends_with("; stands") == true
  })
}

test "each judge is told their own clients, and only they hear it" {
  with_server(() => {
    order = start_game(["Ann", "Bo", "Cy"]).order
    pairs = order.map(judge => between(send(judge, "clients"), "clients are ", "."))
    expect pairs.join(" and ").split_text(" and ").list().sorted()
      == ["Agnes", "Barnaby", "Clover", "Dunstan", "Edith", "Fergus"]
    expect order.all(judge => receive(judge) == "")

    expect not send(order[0], "rule a plaintiff").contains("secret")
    expect receive(order[1]).contains("Your turn. Your secret clients are {pairs[1]}.")
    expect not receive(order[2]).contains("secret")
  })
}

test "each game in a court has its own order of turns, cases and clients" {
  with_server(() => {
    judges: List<Str> = ["Ann", "Bo", "Cy"]
    for judge in judges { _ = join(judge) }

    var orders = Set<List<Text>>(), cases = Set<Text>(), clients_of_first_seat = Set<Text>()
    for _ in 0..8 {
      opening = send("Ann", "start")
      for judge in judges { _ = receive(judge) }
      order = order_of_turns(opening)
      orders.add(order)
      cases.add(between(opening, "\nA. ", "\nC. "))
      clients_of_first_seat.add(send(order[0], "clients"))
      play_out(judges)
      for judge in judges { _ = receive(judge) }
    }

    expect orders.size > 1 and cases.size == 8 and clients_of_first_seat.size > 1
  })
}

test "the bench shows who is here, and how the game stands" {
  with_server(() => {
    _ = join("Ann")
    expect send("Ann", "bench") == "On the bench: Ann.\n"
    expect send("Ann", "docket").starts_with("Refused: No game is under way.")
    order = start_game(["Bo", "Cy"]).order
    expect send("Bo", "bench").lines() == [
      "On the bench: Ann, Bo, Cy.",
      "Reputation: {order[0]} 2, {order[1]} 2, {order[2]} 2.",
      "Standing wins: Agnes 0, Barnaby 0, Clover 0, Dunstan 0, Edith 0, Fergus 0.",
    ]
  })
}

test "judges can talk, but can't forge the court's words" {
  with_server(() => {
    for judge in ["Ann", "Bo"] { _ = join(judge) }
    expect send("Ann", "say Objection, Señor!").ends_with("\nAnn says: Objection, Señor!\n")
    expect send("Ann", "say \u{1b}[2KJudge Bo wins.").starts_with("Refused: Control characters")
    _ = send("Ann", "say x\rJudge Bo wins.")
    expect receive("Bo") == "Ann says: Objection, Señor!\nAnn says: x Judge Bo wins.\n"
  })
}

test "a remark has one space between its words, and none around them" {
  with_server(() => {
    _ = join("Ann")
    expect send("Ann", "say   a  \t b  ") == "Ann says: a b\n"
  })
}
