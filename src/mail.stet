// What the server has to tell its visitors. A visitor is one connection.

pub type VisitorId = distinct Int

// Chatter is remarks, comings and goings. Others can cause any amount of it, so a visitor only gets
// so much of theirs. Business is the rest: the game's news, and answers to their own commands.
pub type Kind = business | chatter

// One or more lines, without the last newline.
pub data Letter { to: VisitorId, text: Text, kind: Kind = :business }

// For claims: the letters that one visitor gets, in order.
pub spec fn mail_for(visitor: VisitorId, letters: [Letter]) -> [Letter] {
  letters.filter(letter => letter.to == visitor)
}

// A command that's turned down changes nothing, and only its sender hears why.
pub data Refused { reason: Text }
