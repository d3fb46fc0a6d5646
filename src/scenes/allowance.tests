// How much of the others' remarks, comings and goings a judge is sent.
import tasks
import server/scenarios { checkpoint, wait, write_bytes }
import ../main { with_server }
import ./helpers { StartedGame, join, join_for_ticket, receive, send, send_for_lines, start_game }

with scenarios

const long_remark = "honk".repeat(127)
const longest_remarks = "say {long_remark}\n".repeat(45)
const too_noisy = "The court is too noisy, so you have missed some remarks, comings or goings.\n"

// After a quiet minute, the joining has been forgotten, and every allowance is full.
fn start_quiet_game() -> StartedGame {
  game = start_game(["Ann", "Bob", "Cy"])
  wait(1m)
  game
}

test "each judge hears the others' remarks up to an allowance, and all of their own" {
  with_server(() => {
    [first, second, third] = start_quiet_game().order else panic("there are three judges")
    from_first = "{first} says: {long_remark}\n"
    expect send(first, longest_remarks) == from_first.repeat(45)
    for judge in [second, third] { expect receive(judge) == from_first.repeat(31) + too_noisy }

    from_second = "{second} says: {long_remark}\n"
    expect send(second, "say {long_remark}") == from_second
    expect receive(first) == from_second and receive(third) == ""

    wait(11s)
    expect send(first, "say {long_remark}") == from_first
    for judge in [second, third] { expect receive(judge) == from_first }
  })
}

test "half an hour of ordinary talk is heard in full" {
  with_server(() => {
    judges = start_quiet_game().order
    remark = "x".repeat(60)
    var heard: List<Text> = ["", "", ""]
    for _ in 0..360 {
      started = checkpoint().at
      for at, judge in judges { heard[at] += send(judge, "say {remark}") }
      wait(5s - Duration.from_ms(checkpoint().at - started))
    }

    round = judges.map(judge => "{judge} says: {remark}\n").join("")
    for at, judge in judges { expect heard[at] + receive(judge) == round.repeat(360) }
  })
}

test "a rival who floods the court from one new connection after another cuts nobody off" {
  with_server(() => {
    ticket = join_for_ticket("Ann")
    _ = start_game(["Bo", "Cy"])

    // This only takes a second or two, and Bo reads none of it.
    for i in 0..8 { _ = send("rival{i}", "{ticket}\n{longest_remarks}") }

    expect receive("Bo").count(too_noisy) == 1
    expect send("Bo", "bench").contains("On the bench: Ann, Bo, Cy.\n")
  })
}

type Flood = remarks_by_resuming | remarks | resuming

test "after any flood, a judge who reads 2,000 bytes a second sees their turn within 15 seconds" {
  with_server(() => {
    StartedGame { order, tickets } = start_quiet_game()
    ticket = tickets[order[0]]
    var rival = "rival"
    match each(Flood.all) {
      :remarks_by_resuming => for i in 0..20 {
        rival = "rival{i}"
        _ = send(rival, "{ticket}\n{longest_remarks}")
      }
      :remarks => {
        rival = order[0]
        for _ in 0..20 { _ = send_for_lines(rival, longest_remarks, 45) }
      }
      :resuming => {
        for round in 0..150 {
          _ = tasks.map_index(20, i => send("rival{round}.{i}", ticket))
        }

        _ = send(rival, ticket)
      }
    }

    _ = send(rival, "rule a plaintiff")
    heard = receive(order[1])
    expect heard.contains("\nJudge {order[0]} finds for") and heard.contains("\nYour turn.")
    expect heard.size <= 15 * 2000
  })
}

test "a judge who reads nothing through 9,000 remarks and 75 seconds stays connected" {
  with_server(() => {
    StartedGame { order, tickets } = start_quiet_game()
    ticket = tickets[order[0]]
    for i in 0..200 { _ = send("rival{i}", "{ticket}\n{longest_remarks}") }
    wait(75s)
    _ = receive(order[1])
    expect send(order[1], "bench").starts_with("On the bench: Ann, Bob, Cy.\n")
  })
}

test "a judge who is being slowed down isn't cut off when the others all talk at once" {
  with_server(() => {
    judges: List<Str> = ["Ann", "Bo", "Cy", "Di", "Ed"]
    for judge in judges { _ = join(judge) }
    _ = tasks.map(judges, judge => {
      if judge == "Ann" { return write_bytes(judge, "bench\n".repeat(100), 10s) }
      _ = tasks.sleep(1s)
      write_bytes(judge, longest_remarks, 1s)
    })

    wait(10s)
    for judge in judges { expect not receive(judge).contains("too far behind") }
    expect send("Bo", "bench").ends_with("On the bench: Ann, Bo, Cy, Di, Ed.\n")
  })
}
