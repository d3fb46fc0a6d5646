// Appointing and dismissing magistrates, and playing beside them.
import tasks
import server/scenarios { close, wait }
import ../main { with_server }
import ./helpers { join, order_of_turns, outline, play_out, receive, send, send_last, sit_alone }

with scenarios

const full_roll_call = "On the bench: Ann, Owl (bold magistrate), Mole (timid magistrate)."

test "help and the rules tell of magistrates" {
  with_server(() => {
    help = send("Ann", "help")
    expect help.contains("\nappoint NAME ") and help.contains("\ndismiss NAME ")
    expect send("Ann", "rules").contains("ruling that leaves it the greatest lead")
  })
}

test "an appointment is announced as a join is, without a key" {
  with_server(() => {
    _ = join("Ann")
    expect send("Ann", "appoint Owl").lines() == [
      "Judge Owl is appointed as a bold magistrate. On the bench: Ann, Owl (bold magistrate).",
      "A game takes 3 to 5 judges. Type `appoint NAME` to add a magistrate.",
    ]
    expect send("Ann", "appoint Mole timid").lines() == [
      "Judge Mole is appointed as a timid magistrate. {full_roll_call}",
      "Type `start` when everyone is here.",
    ]
    expect send("Ann", "bench") == "{full_roll_call}\n"
  })
}

test "an appointment is refused as a join is" {
  with_server(() => {
    expect send("Ann", "appoint Owl").ends_with("Refused: First type `join COURT NAME`.\n")
    _ = sit_alone()
    for name in ["owl", "ANN"] {
      expect send("Ann", "appoint {name}")
        == "Refused: That court already has a judge of that name.\n"
    }

    for line in ["appoint", "appoint Toad sleepy", "appoint Toad bold timid"] {
      expect send("Ann", line)
        == "Refused: Type it as `appoint NAME`, `appoint NAME bold` or `appoint NAME timid`.\n"
    }

    expect send("Ann", "appoint Toad:") == "Refused: A name is 1 to 16 letters or digits.\n"
    _ = send("Ann", "appoint Toad\nappoint Wren")
    expect send("Ann", "appoint Newt") == "Refused: That bench is full.\n"
    _ = send("Ann", "start")
    expect send("Ann", "appoint Newt") == "Refused: That court is in the middle of a game.\n"
  })
}

test "anyone in the court can dismiss a magistrate, but only between games" {
  with_server(() => {
    _ = sit_alone()
    for name in ["Ann", "Toad", "Owl!"] {
      expect send("Ann", "dismiss {name}") == "Refused: No magistrate has that name.\n"
    }

    expect send("Ann", "dismiss") == "Refused: Type it as `dismiss NAME`.\n"
    expect send("Ann", "dismiss MOLE")
      == "Judge Mole steps down. On the bench: Ann, Owl (bold magistrate).\n"
    expect send("Ann", "start").starts_with("Refused: A game takes at least 3 judges.")

    _ = join("Bob")
    expect send("Bob", "dismiss Owl") == "Judge Owl steps down. On the bench: Ann, Bob.\n"
    _ = send("Bob", "appoint Owl\nstart")
    for name in ["Owl", "Toad"] {
      expect send("Bob", "dismiss {name}") == "Refused: That court is in the middle of a game.\n"
    }
  })
}

test "on a full bench, the magistrate appointed last makes room for a person with a new name" {
  with_server(() => {
    _ = sit_alone()
    _ = send("Ann", "appoint Toad\nappoint Wren")
    expect send("Bob", "join garden Wren").ends_with("already has a judge of that name.\n")
    expect receive("Ann") == ""

    _ = join("Bob")
    staying = "Ann, Owl (bold magistrate), Mole (timid magistrate), Toad (bold magistrate)"
    expect receive("Ann").lines() == [
      "Judge Wren steps down. On the bench: {staying}.",
      "Judge Bob joins the court of garden. On the bench: {staying}, Bob.",
      "Type `start` when everyone is here.",
    ]
    _ = join("Cy")
    expect receive("Ann").starts_with("Judge Toad steps down.")
  })
}

test "when five people join and appoint at once, people get every seat" {
  with_server(() => {
    _ = sit_alone()
    _ = simulate(only: [], () => tasks.map_index(5, i => {
      send("judge{i}", "join garden judge{i}\nappoint stooge{i}")
    }))

    _ = receive("Ann")
    bench = send("Ann", "bench")
    expect bench.count(", judge") == 4 and not bench.contains("magistrate")
  })
}

test "one person plays whole games, and gets the verdicts in order and then one docket" {
  with_server(() => {
    _ = sit_alone()
    var places = Set<Int>()
    while places.size < 3 {
      var heard = send("Ann", "start")
      expect heard.starts_with("\nAll rise! ")
        and heard.lines()[2].starts_with("Your secret clients")
      order = order_of_turns(heard)
      expect order.sorted() == ["Ann", "Mole", "Owl"]

      var expected = List<Text>()
      for turn in 0..18 {
        if order[turn % 3] == "Ann" {
          places.add(turn % 3)
          expect outline(heard) == expected + ["Turn {turn + 1} of 18"]
          expected = []
          heard = send("Ann", "rule a plaintiff")
          if heard.starts_with("Refused: That contradicts") {
            heard = send("Ann", "rule a defendant")
          }
        }

        expected += ["Judge {order[turn % 3]}", "#{turn + 1}"]
      }

      expect outline(heard) == expected + ["scores"]
      expect order.all(judge => heard.contains("\nJudge {judge}: "))
    }
  })
}

// At most two rulings come before Ann's first turn, and she has the reputation to overturn both.
test "the first game in README.md can be played as it says, on one deal after another" {
  with_server(() => {
    for game in 0..60 {
      ann = "Ann{game}"
      opening = send(ann, "join garden Ann\nappoint Owl\nappoint Mole timid\nstart")
      expect opening.contains("\nAll rise! ") and opening.contains("\nYour turn. ")
      expect send(ann, "ponder A plaintiff")
        .ends_with("\nNothing has been entered. It's still your turn.\n")
      reply = send(ann, "overturn A plaintiff")
      expect reply.starts_with("\nJudge Ann finds for ") and reply.contains("\nYour turn. ")
      _ = send(ann, "leave")
    }
  })
}

test "a magistrate rules straight after the clerk" {
  with_server(() => {
    _ = join("Ann")
    _ = send("Bob", "join garden Bob\nappoint Owl")
    while not send("Ann", "start").contains("order: Bob, Owl, Ann.") {
      play_out(["Ann", "Bob"])
      _ = receive("Bob")
    }

    var heard = ""
    if each(true, false) {
      _ = send("Bob", "leave")
      heard = receive("Ann")
      expect heard.starts_with("Judge Bob has left.\n\nThe clerk, ")
    } else {
      wait(2m)
      heard = send("Ann", "clerk")
    }

    expect outline(heard)
      == ["The clerk, sitting in for Judge Bob,", "#1", "Judge Owl", "#2", "Turn 3 of 18"]
    expect send("Ann", "clerk") == "Refused: Judge Ann may think for another 120 seconds.\n"
  })
}

test "a game whose only person is cut off waits an hour at their turn" {
  with_server(() => {
    ticket = sit_alone()
    _ = send("Ann", "start")
    docket = send("Ann", "docket")
    close("Ann")
    wait(1s)
    if each(true, false) {
      wait(59m, jumps: 10)
      expect send("Ann", ticket).ends_with("Judge Ann is back.\n{docket}")
    } else {
      wait(62m, jumps: 10)
      expect send_last("Ann", ticket).ends_with("No seat is being kept for that key.\n")
    }
  })
}

test "magistrates don't keep a court open" {
  with_server(() => {
    _ = sit_alone()
    _ = send("Ann", each("start\nleave", "leave", "quit"))
    expect join("Cy").contains("On the bench: Cy.\n")
    expect send("Cy", "record").starts_with("Refused: No game")
  })
}

test "after a game, an appointment ends a kept seat as a join does, and a dismissal doesn't" {
  with_server(() => {
    _ = sit_alone()
    _ = send("Bo", "join garden Bo\nappoint Toad\nstart")
    close("Ann")
    while not send("Bo", "clerk").contains("The court rises") { wait(2m) }

    expect send("Bo", "appoint Owl").ends_with("already has a judge of that name.\n")
    if each(true, false) {
      expect send("Bo", "dismiss Toad").contains("On the bench: Ann (away), Owl")
    }

    expect send("Bo", "appoint Wren").contains("On the bench: Owl")
  })
}
