// One court: the judges who have joined it, and what each of them is told.
import ./mail { Letter, Refused, VisitorId }
import ./protocol { Name }

const max_judges = 5

data Member { name: Name, visitor: VisitorId }

pub type Court { name: Name, members: List<Member> = [] }

pub fn Court.new(name: Name) -> Court { Court { name } }

pub fn Court.is_empty(self) -> Bool { @members.is_empty() }

pub fn Court.join(edit self, visitor: VisitorId, name: Name) -> List<Letter> {
  if @members.size >= max_judges { fail Refused { reason: "That bench is full." } }
  if @members.any(member => member.name.equals_no_case_ascii(name)) {
    fail Refused { reason: "That court already has a judge of that name." }
  }

  @members.push(Member { name, visitor })
  bench = @members.map(member => "{member.name}").join(", ")
  @announce("Judge {name} joins the court of {@name}. On the bench: {bench}.")
}

pub fn Court.leave(edit self, visitor: VisitorId) -> List<Letter> {
  member = @members.remove(@position_of(visitor))
  @announce("Judge {member.name} has left.")
}

fn Court.position_of(self, visitor: VisitorId) -> Size {
  @members.find_where(member => member.visitor == visitor)
    else panic("the courthouse only sends a visitor to their own court")
}

fn Court.announce(self, text: Str) -> List<Letter> {
  @members.map(member => Letter { to: member.visitor, text })
}
