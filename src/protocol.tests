import random { Rng }
import ./guide

test "a ruling takes a letter and a winner, in any capitals" {
  for_ivy = Finding { slot: 1, winner: :villager(:ivy), may_overturn: false }
  expect parse(each("rule b ivy", "  RULE B for Ivy ")) == :act(:rule(for_ivy))
  expect parse("Overturn a Defendant")
    == :act(:rule(Finding { slot: 0, winner: :side(:defendant), may_overturn: true }))
}

test "pondering takes the same forms, and tries out an overturning" {
  expect parse(each("ponder b ivy", "PONDER B for Ivy"))
    == :act(:ponder(Finding { slot: 1, winner: :villager(:ivy), may_overturn: true }))
  expect parse("PONDER a for plaintiff")
    == :act(:ponder(Finding { slot: 0, winner: :side(:plaintiff), may_overturn: true }))
}

test "a magistrate is bold unless it's appointed as timid" {
  expect parse(each("appoint Owl", "APPOINT Owl Bold")) == :act(:appoint("Owl", :bold))
  expect parse("appoint Owl TIMID") == :act(:appoint("Owl", :timid))
  expect parse("appoint timid") == :act(:appoint("timid", :bold))
}

type Reading = command(Command?) | refused(Refused)

fn reading_of(words: [Text]) -> Reading {
  :command(parse(words.join(" ")) catch refusal { return :refused(refusal) })
}

// Puts in the names or the remark, as these words have them.
fn Reading.with_names_from(self, words: [Text]) -> Reading {
  :command(some(command)) = self else return self
  :command(match command {
    :join(court, _) => :join(court, words[2])
    :act(:appoint(_, temper)) => :act(:appoint(words[1], temper))
    :act(:dismiss(_)) => :act(:dismiss(words[1]))
    :act(:say(_)) => :act(:say(words[1..].join(" ")))
    else => command
  })
}

fn with_some_capitals(edit rng: Rng, word: Str) -> Text {
  var typed = ""
  for at in 0..word.size {
    letter = word[at..at + 1]
    typed.add(if rng.chance(0.5) { letter.upper_ascii() } else { letter })
  }

  typed
}

test "capitals make no difference to a line, except that names and remarks are kept as typed" {
  var rng = random.new(1)
  verbs = guide.commands.lines().map(line => "{line.cut(' ').0.trim_suffix(",")}") + ["help"]
  arguments: List<Text> = ["", "a", "for", "ivy", "defendant", "bold", "timid", "what?"]
  for verb in verbs {
    for first in arguments {
      for second in arguments {
        for third in arguments {
          words = [verb, first, second, third].filter(word => word != "")
          var typed = List<Text>()
          for word in words { typed.push(with_some_capitals(edit rng, word)) }
          expect reading_of(typed) == reading_of(words).with_names_from(typed)
        }
      }
    }
  }
}

test "a malformed command is refused" {
  line = each(
    "rule",
    "rule 1 ivy",
    "rule ab ivy",
    "rule a goose",
    "rule é ivy",
    "say",
    "start now",
    "join a b c",
    "join a seventeenlettersxx",
  )
  expect parse(line) fails Refused { .. }
  expect parse([0xff]) fails Refused { .. }
}

test "no line makes the parser panic" (rest: List<u8>) {
  _ = parse(concat([
    each("", "rule ", "rule a ", "ponder ", "join ", "appoint ", "dismiss ", "say "),
    rest,
  ])) catch _ {}
}
