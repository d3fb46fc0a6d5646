test "a ruling takes a letter and a winner, in any capitals" {
  for_ivy = Finding { slot: 1, winner: :villager(:ivy), may_overturn: false }
  expect parse(each("rule b ivy", "  RULE B for Ivy ")) == :act(:rule(for_ivy))
  expect parse("Overturn a Defendant")
    == :act(:rule(Finding { slot: 0, winner: :side(:defendant), may_overturn: true }))
}

test "pondering takes the same forms, and tries out an overturning" {
  expect parse(each("ponder b ivy", "PONDER B for Ivy"))
    == :act(:ponder(Finding { slot: 1, winner: :villager(:ivy), may_overturn: true }))
  expect parse("PONDER a for plaintiff")
    == :act(:ponder(Finding { slot: 0, winner: :side(:plaintiff), may_overturn: true }))
}

test "a magistrate is bold unless it's appointed as timid" {
  expect parse(each("appoint Owl", "APPOINT Owl Bold")) == :act(:appoint("Owl", :bold))
  expect parse("appoint Owl TIMID") == :act(:appoint("Owl", :timid))
  expect parse("appoint timid") == :act(:appoint("timid", :bold))
}

test "a malformed command is refused" {
  line = each(
    "rule",
    "rule 1 ivy",
    "rule ab ivy",
    "rule a goose",
    "rule é ivy",
    "say",
    "start now",
    "join a b c",
    "join a seventeenlettersxx",
  )
  expect parse(line) fails Refused { .. }
  expect parse([0xff]) fails Refused { .. }
}

test "no line makes the parser panic" (rest: List<u8>) {
  _ = parse(concat([
    each("", "rule ", "rule a ", "ponder ", "join ", "appoint ", "dismiss ", "say "),
    rest,
  ])) catch _ {}
}
