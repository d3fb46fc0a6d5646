// Parses the lines that players type. Capitals don't matter.
import ./mail { Refused }

const max_name_size = 16

// The name of a court or a judge. Others see it, so it mustn't be able to pass for a message.
pub type Name = Text
  where 1 <= it.size <= max_name_size and it.bytes.all(byte => byte.is_letter() or byte.is_digit())

pub type Command = help | quit | join(court: Name, judge: Name)

// Returns none for a blank line.
pub fn parse(line: [u8]) -> Command? fails Refused {
  text = line.utf8() else fail Refused { reason: "The court only reads UTF-8." }
  words = text.words().list()
  verb = (try words.first()).lower_ascii()
  match (verb[..], words[1..]) {
    ("help", []) => :help
    ("quit", []) => :quit
    ("join", [court, judge]) => :join(parse_name(court.lower_ascii()), parse_name(judge))
    ("join", _) => fail usage("join COURT NAME")
    else => fail Refused { reason: "The court doesn't follow. Type `help` for the commands." }
  }
}

fn usage(form: Str) -> Refused { Refused { reason: "Type it as `{form}`." } }

fn parse_name(word: Str) -> Name {
  Name.of(word) else fail Refused { reason: "A name is 1 to {max_name_size} letters or digits." }
}
