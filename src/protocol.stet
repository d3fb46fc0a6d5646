// Parses the lines that players type. Capitals don't matter.
import ./cases { Villager }
import ./facts { Side }
import ./magistrate { Temper }
import ./mail { Refused }

const max_name_size = 16

// The name of a court or a judge. Others see it, so it mustn't be able to pass for a message.
pub type Name = Text
  where 1 <= it.size <= max_name_size and it.bytes.all(byte => byte.is_letter() or byte.is_digit())

// A judge can name the winner, or say which side it is.
pub type Party = side(Side) | villager(Villager)

// `slot` is the position that the case's letter stands for.
pub data Finding { slot: Size, winner: Party, may_overturn: Bool }

// What a judge can ask to see.
pub type Page = docket | record | bench | clients

// What a judge can do inside a court.
pub type Action =
  | appoint(Name, Temper)
  | dismiss(name: Text)
  | start
  | rule(Finding)
  | ponder(Finding)
  | call_clerk
  | show(Page)
  | say(Text)

pub type Command =
  | help
  | rules
  | quit
  | join(court: Name, judge: Name)
  | resume(court: Name, key: Text)
  | leave
  | act(Action)

// Returns none for a blank line.
pub fn parse(line: [u8]) -> Command? fails Refused {
  text = line.utf8() else fail Refused { reason: "The court only reads UTF-8." }

  // The line is read in small letters. Only a judge's name or a remark is taken as it was typed.
  typed = text.words().list()
  lowered = text.lower_ascii()
  words = lowered.words().list()
  verb = try words.first()
  if words.size == 1 and Page.from_name(verb) is some(page) { return :act(:show(page)) }
  match (verb, words[1..]) {
    ("help", []) => :help
    ("rules", []) => :rules
    ("quit", []) => :quit
    ("join", [court, _]) => :join(parse_name(court), parse_name(typed[2]))
    ("join", _) => fail usage("join COURT NAME")
    ("resume", [court, key]) => :resume(parse_name(court), key)
    ("resume", _) => fail usage("resume COURT KEY")
    ("leave", []) => :leave
    ("appoint", [_]) => :act(:appoint(parse_name(typed[1]), :bold))
    ("appoint", [_, word]) if Temper.from_name(word) is some(temper) =>
      :act(:appoint(parse_name(typed[1]), temper))
    ("appoint", _) => fail Refused {
      reason: "Type it as `appoint NAME`, `appoint NAME bold` or `appoint NAME timid`.",
    }
    ("dismiss", [_]) => :act(:dismiss(typed[1]))
    ("dismiss", _) => fail usage("dismiss NAME")
    ("clerk", []) => :act(:call_clerk)
    ("start", []) => :act(:start)
    ("rule" | "overturn" | "ponder", [letter, winner] | [letter, "for", winner]) => {
      finding = Finding {
        slot: parse_letter(letter),
        winner: parse_party(winner),
        may_overturn: verb != "rule",
      }

      :act(if verb == "ponder" { :ponder(finding) } else { :rule(finding) })
    }
    ("rule" | "overturn" | "ponder", _) => fail usage("{verb} LETTER WINNER")
    ("say", []) => fail usage("say WORDS")
    ("say", _) => :act(:say(parse_remark(typed[1..].join(" "))))
    else => fail Refused { reason: "The court doesn't follow. Type `help` for the commands." }
  }
}

fn usage(form: Str) -> Refused { Refused { reason: "Type it as `{form}`." } }

fn parse_name(word: Str) -> Name {
  Name.of(word) else fail Refused { reason: "A name is 1 to {max_name_size} letters or digits." }
}

fn parse_letter(word: Str) -> Size {
  if word.size != 1 or word[0] is not 'a'..='z' {
    fail Refused { reason: "Give the case's letter from the docket, such as A." }
  }

  word[0] - 'a'
}

fn parse_party(name: Str) -> Party {
  if Side.from_name(name) is some(side) { return :side(side) }
  :villager(Villager.from_name(name)
    else fail Refused { reason: "The winner is a villager's name, `plaintiff` or `defendant`." })
}

// With a control character, a remark could pass for the court's own words.
fn parse_remark(text: Str) -> Text {
  if text.char_list().any(char => char.is_unsafe_to_print()) {
    fail Refused { reason: "Control characters are contempt of court." }
  }

  text
}
