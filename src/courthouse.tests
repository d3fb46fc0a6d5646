import ./protocol { Finding, Page }

// Three judges start a game, and are all cut off.
fn Courthouse.abandon_game(edit self, name: Name) {
  var tx = Tx.for_test()
  ids = List.filled_by(3, _ => @admit())
  for id in ids { @join(edit tx, id, name, "judge{Int(id)}") }
  @act(edit tx, ids[0], :start)
  for id in ids { @disconnect(edit tx, id) }
}

test "with too many deserted courts, the one that has waited longest is closed" {
  var house = Courthouse {}
  for number in 0..=max_deserted_courts {
    house.abandon_game("court{number}")
    _ = tasks.sleep(1ms)
  }

  expect house.courts.size() == max_deserted_courts
  expect not house.courts.has("court0")
}

type Player = Int where 0 <= it < 4

type Move =
  | join
  | resume(as_player: Player)
  | leave
  | reconnect
  | appoint(namesake: Player)
  | dismiss(namesake: Player)
  | start
  | clerk
  | say
  | rule(for_plaintiff: Bool)
  | ponder(Finding)
  | wait

// Makes a move as the server would, and returns whether it was allowed.
fn Courthouse.try_move(
  edit self,
  edit id: VisitorId,
  judge: Name,
  keys: [Text],
  move: Move,
) -> Bool {
  var tx = Tx.for_test(), draft = copy self
  {
    match move {
      :join => draft.join(edit tx, id, "garden", judge)
      :resume(player) => draft.resume(edit tx, id, "garden", keys[player])
      :leave => draft.leave(edit tx, id)
      :reconnect => {
        draft.disconnect(edit tx, id)
        id = draft.admit()
      }
      :appoint(namesake) => draft.act(edit tx, id, :appoint("judge{namesake}", :bold))
      :dismiss(namesake) => draft.act(edit tx, id, :dismiss("judge{namesake}"))
      :start => draft.act(edit tx, id, :start)
      :clerk => draft.act(edit tx, id, :call_clerk)
      :say => draft.act(edit tx, id, :say("honk".repeat(127)))
      :rule(for_plaintiff) => draft.act(edit tx, id, :rule(Finding {
        slot: 0,
        winner: :side(if for_plaintiff { :plaintiff } else { :defendant }),
        may_overturn: true,
      }))
      :ponder(finding) => draft.act(edit tx, id, :ponder(finding))
      :wait => {
        _ = tasks.sleep(40m)
        draft.close_forgotten_courts()
      }
    }
  } catch _ {
    return false
  }

  self = draft
  true
}

// Four players, who read all their mail and remember their keys.
type Players { ids: List<VisitorId>, keys: List<Text> = ["", "", "", ""] }

fn Players.new(edit house: Courthouse) -> Players {
  Players { ids: List.filled_by(4, _ => house.admit()) }
}

fn Players.play(edit self, edit house: Courthouse, moves: [(Player, Move)]) {
  for (player, move) in moves {
    _ = house.try_move(edit @ids[player], "judge{player}", @keys, move)
    mail = house.take_outbox(@ids[player]).text
    if mail.cut_text("`resume garden ").1 is some(rest) { @keys[player] = rest[..32] }
  }
}

test "however judges come and go, nothing panics, and nothing is left an hour after they've gone" (
  moves: List<(Player, Move)>,
  has_magistrate: Bool,
  is_playing: Bool,
) {
  var house = Courthouse {}
  var players = Players(edit house)
  players.play(edit house, [(0, :join), (1, :join), (2, :join)])
  if has_magistrate { players.play(edit house, [(0, :appoint(3))]) }
  if is_playing { players.play(edit house, [(0, :start)]) }
  players.play(edit house, moves)

  var tx = Tx.for_test()
  for id in players.ids { house.disconnect(edit tx, id) }
  _ = tasks.sleep(1h)
  house.close_forgotten_courts()
  expect house.courts.is_empty() and house.deserted_since.is_empty() and house.visitors.is_empty()
}

type Routine = List<(Player, Move)> where it.size <= 8

test "nothing that the others do over and over in an instant cuts off a judge who is behind" (
  routine: Routine,
  is_playing: Bool,
) {
  var house = Courthouse {}, tx = Tx.for_test()
  var players = Players(edit house)
  victim = house.admit()
  house.join(edit tx, victim, "garden", "victim")
  players.play(edit house, [(0, :join), (1, :join), (2, :join)])
  if is_playing { players.play(edit house, [(0, :start)]) }
  house.tell(edit tx, victim, "x".repeat(48 << 10))

  for _ in 0..120 {
    players.play(edit house, routine.filter(((_, move)) => move is not :wait))
  }

  expect not house.take_outbox(victim).is_last
}

// What a visitor would be shown if they asked now, or nothing if they'd be refused.
fn Courthouse.peek(self, id: VisitorId, page: Page) -> Text {
  var draft = copy self, tx = Tx.for_test()
  _ = draft.take_outbox(id)
  draft.act(edit tx, id, :show(page)) catch _ { return "" }
  draft.take_outbox(id).text
}

// This goes by the words, and not by how the court has marked them.
fn size_of_chatter(mail: Str) -> Int {
  signs = [
    " says: ",
    " joins the court",
    " is appointed",
    "A game takes",
    "when everyone is here",
    " steps down",
    " has left",
    " has been cut off",
    " is back",
  ]

  mail.lines().sum(line => if signs.any(sign => line.contains(sign)) { line.size + 1 } else { 0 })
}

type Pause = Int where 0 <= it <= 20

test "however others talk, come and go, I get no more than my allowance, and all of the game" (
  routine: Routine,
  is_playing: Bool,
  pause_seconds: Pause,
) {
  var house = Courthouse {}
  var players = Players(edit house)
  players.play(edit house, [(1, :join), (2, :join), (3, :join), (0, :join)])
  if is_playing { players.play(edit house, [(0, :start)]) }

  // I'm player 0. The others begin by using up nearly all of my allowance.
  me = players.ids[0]
  var allowance = 16_384
  for round in 0..12 {
    moves: List<(Player, Move)> = if round == 0 { List.filled(31, (1, :say)) } else { routine }
    for (player, move) in moves {
      if player == 0 {
        if move is :reconnect | :wait { continue }
        if house.try_move(edit players.ids[0], "judge0", players.keys, move) {
          answer = house.take_outbox(me)
          if answer.is_last { return }
          expect answer.text != "" and not answer.text.contains("you have missed")
        }

        continue
      }

      docket = house.peek(me, :docket)
      rulings = house.peek(me, :record).count("won by")
      players.play(edit house, [(player, move)])
      outbox = house.take_outbox(me)
      if outbox.is_last { return }  // Someone has used my key.

      if move is :wait { allowance = 16_384 }
      allowance -= size_of_chatter(outbox.text)
      expect allowance >= 0

      if house.peek(me, :docket) != docket {
        earlier = if move is :start { 0 } else { rulings }
        expect outbox.text.count("Entered:") == house.peek(me, :record).count("won by") - earlier
        expect outbox.text.ends_with(house.peek(me, :docket))
      }
    }

    _ = tasks.sleep(1s * pause_seconds)
    allowance = min(allowance + 50 * pause_seconds, 16_384)
  }
}

// Ann, who reads all her mail, and a rival.
type Pair { house: Courthouse, ann: VisitorId, rival: VisitorId }

fn Pair.new() -> Pair {
  var house = Courthouse {}, tx = Tx.for_test()
  (ann, rival) = (house.admit(), house.admit())
  house.join(edit tx, rival, "garden", "Bob")
  house.join(edit tx, ann, "garden", "Ann")
  _ = house.take_outbox(ann)
  Pair { house, ann, rival }
}

// Has the rival make a remark that comes to this many bytes, and returns what Ann is sent.
fn Pair.hear_remark(edit self, size: Size) -> Text {
  var tx = Tx.for_test()
  @house.act(edit tx, @rival, :say("x".repeat(size - "Bob says: \n".size)))
  _ = @house.take_outbox(@rival)
  @house.take_outbox(@ann).text
}

test "the allowance is 16 KB and 50 bytes a second, and a message that doesn't fit costs nothing" {
  var pair = Pair()
  _ = tasks.sleep(each(0s, 1h))
  for _ in 0..31 { expect pair.hear_remark(512).size == 512 }
  expect pair.hear_remark(513) == too_noisy
  expect pair.hear_remark(512).size == 512
  expect pair.hear_remark(12) == ""

  _ = tasks.sleep(2s)
  expect pair.hear_remark(101) == ""
  expect pair.hear_remark(100).size == 100
}

test "a judge is told of the noise at a drop, and at most once a minute" {
  var pair = Pair(), told_at = List<Int>()
  for _ in 0..32 { _ = pair.hear_remark(512) }
  for second in 0..150 {
    heard = pair.hear_remark(512) + pair.hear_remark(512)
    if heard.contains(too_noisy) { told_at.push(second) }
    _ = tasks.sleep(1s)
  }

  expect told_at == [0, 60, 120]
}

test "when a judge leaves on their turn, their going counts, and the clerk's verdict doesn't" {
  var pair = Pair(), tx = Tx.for_test()
  pair.house.act(edit tx, pair.ann, :appoint("Owl", :timid))
  pair.house.act(edit tx, pair.ann, :start)
  while pair.house.peek(pair.ann, :docket).contains("Your turn") {
    _ = tasks.sleep(2m)
    pair.house.act(edit tx, pair.ann, :call_clerk)
  }

  for _ in 0..32 { _ = pair.hear_remark(512) }
  pair.house.leave(edit tx, pair.rival)
  heard = pair.house.take_outbox(pair.ann).text
  expect heard.starts_with("{too_noisy}\nThe clerk, sitting in for Judge Bob,")
  expect heard.contains("\nYour turn.")
}

test "a judge who is behind still hears their own remarks, and isn't charged for those missed" {
  var pair = Pair(), tx = Tx.for_test()
  pair.house.tell(edit tx, pair.ann, "x".repeat(32 << 10))
  pair.house.act(edit tx, pair.ann, :say("hello"))
  expect pair.hear_remark(512).ends_with("x\nAnn says: hello\n{behind}")
  for _ in 0..32 { expect pair.hear_remark(512).size == 512 }
}

test "a judge who is behind misses appointments and dismissals" {
  var house = Courthouse {}, tx = Tx.for_test()
  var players = Players(edit house)
  laggard = house.admit()
  house.join(edit tx, laggard, "garden", "laggard")
  house.act(edit tx, laggard, :appoint("Owl", :timid))
  house.tell(edit tx, laggard, "x".repeat(32 << 10))
  players.play(edit house, [
    (0, :join),
    (0, :appoint(2)),
    (0, :appoint(3)),
    (1, :join),
    (1, :dismiss(2)),
  ])

  expect house.take_outbox(players.ids[0]).text.count(" steps down.") == 2
  expect house.take_outbox(laggard).text
    .ends_with("x\nYou're behind, and have missed some remarks, comings or goings.\n")
}

test "a judge who is behind misses chatter but none of the game, until they're 64 KB behind" {
  var house = Courthouse {}, tx = Tx.for_test()
  var players = Players(edit house)
  laggard = house.admit()
  house.join(edit tx, laggard, "garden", "laggard")
  house.tell(edit tx, laggard, "x".repeat(32 << 10))
  players.play(edit house, [(0, :join), (1, :join), (0, :say), (0, :start)])
  players.play(edit house, [(0, :wait), (0, :clerk), (0, :say)])

  heard = house.take_outbox(laggard).text.cut_text("xx\n").1 else panic("the filler was sent")
  expect heard.starts_with("You're behind, and have missed some remarks, comings or goings.\n\nAll")
  expect heard.contains("Entered:    #1 ") and heard.contains("=== Turn 2 of 18")
  expect heard.count("You're behind") == 1 and not heard.contains(" says: ")

  players.play(edit house, [(0, :say)])
  expect house.take_outbox(laggard).text.starts_with("judge0 says: honk")

  house.tell(edit tx, laggard, "x".repeat(64 << 10))
  players.play(edit house, [(0, :wait), (0, :clerk)])
  outbox = house.take_outbox(laggard)
  expect outbox.is_last and outbox.text.ends_with("x\nYou fell too far behind.\n")
}
