// Looking at a ruling before making it.
import tasks
import server/scenarios { wait }
import ../main { with_server }
import ./helpers { between, join, outline, play_out, receive, send, sit_alone, start_game }

with scenarios

const nothing_entered = "Nothing has been entered. It's still your turn.\n"

test "help lists pondering, which is refused as overturning is" {
  with_server(() => {
    expect send("Ann", "help").contains("\nponder A Agnes ")
    expect send("Ann", "ponder A plaintiff") == "Refused: First type `join COURT NAME`.\n"
    _ = join("Ann")
    no_game = "Refused: No game is under way. Type `start` to begin one.\n"
    expect send("Ann", "ponder A plaintiff") == no_game

    order = start_game(["Bo", "Cy"]).order
    _ = receive("Ann")
    expect send(order[1], "ponder A plaintiff") == "Refused: It's Judge {order[0]}'s turn.\n"
    expect send(order[0], "ponder D plaintiff")
      == "Refused: No case on the docket has that letter.\n"
    expect send(order[0], "ponder A") == "Refused: Type it as `ponder LETTER WINNER`.\n"

    play_out(["Ann", "Bo", "Cy"])
    _ = receive("Ann")
    expect send("Ann", "ponder A plaintiff") == no_game
  })
}

test "pondering changes no page, nobody else hears of it, and overturning gives everyone its verdict" {
  with_server(() => {
    order = start_game(["Ann", "Bo", "Cy"]).order
    pages = send(order[0], "docket\nrecord\nbench")
    shown = send(order[0], "ponder b plaintiff")
    expect send(order[0], "ponder a defendant\nponder c plaintiff").count(nothing_entered) == 2
    expect send(order[0], "docket\nrecord\nbench") == pages
    expect order.all(judge => receive(judge) == "")

    verdict = shown.lines()[..2].map(line => "\n{line[2..]}").join("") + "\n\n"
    expect send(order[0], "overturn b plaintiff").starts_with(verdict)
    expect order[1..].all(judge => receive(judge).starts_with(verdict))
  })
}

test "pondering stops before the turn of a judge who has left" {
  with_server(() => {
    order = start_game(["Ann", "Bo", "Cy"]).order
    shown = send(order[0], "ponder b plaintiff")
    _ = send(order[1], "leave")
    expect send(order[0], "ponder b plaintiff") == "Judge {order[1]} has left.\n{shown}"
  })
}

test "pondering stops before a magistrate's turn" {
  with_server(() => {
    _ = sit_alone()
    turn = between(send("Ann", "start"), "=== Turn ", " ").to_int() else panic("no number")
    expect outline(send("Ann", "ponder a defendant").replace("? ", ""))
      == ["Judge Ann", "#{turn}", "Turn {turn + 1} of 18"]
  })
}

test "pondering buys a judge no time" {
  with_server(() => {
    order = start_game(["Ann", "Bo", "Cy"]).order
    wait(119s)
    expect send(order[1], "clerk").ends_with("may think for another 1 second.\n")
    expect send(order[0], "ponder a plaintiff").ends_with(nothing_entered)
    wait(2s)
    expect send(order[1], "clerk").starts_with("\nThe clerk, sitting in for Judge {order[0]},")
  })
}

test "until the clerk is called, a judge may ponder and rule however long they've taken" {
  with_server(() => {
    order = start_game(["Ann", "Bob", "Cy"]).order
    wait(each(3m, 11m, 50m), jumps: 10)
    expect send(order[0], "ponder A plaintiff").ends_with(nothing_entered)
    expect send(order[0], "{each("rule", "overturn")} A plaintiff").contains("\n  Entered:    #1 ")
    _ = receive(order[2])
    expect send(order[2], "clerk")
      == "Refused: Judge {order[1]} may think for another 120 seconds.\n"
  })
}

test "when every judge ponders and rules at once, each is shown only their own ruling, as it's then made" {
  with_server(() => {
    order = start_game(["Ann", "Bo", "Cy"]).order
    lines = "ponder a plaintiff\noverturn a plaintiff"
    replies = simulate(only: [], () => tasks.map(order, judge => send(judge, lines)))

    expect replies[0].count(nothing_entered) == 1
    for seat, reply in replies {
      if not reply.contains(nothing_entered) { continue }
      verdict = between(reply, "? ", "? Reputation").replace("? ", "")
      expect reply.count(nothing_entered) == 1
      expect verdict.starts_with("Judge {order[seat]} finds") and reply.contains("\n{verdict}\n")
    }
  })
}
