// One court: the judges who have joined it, their game, and what each of them is told.
import ./mail { Letter, Refused, VisitorId }
import ./protocol { Action, Finding, Name, Page }
import ./session { Session }

const min_judges = 3
const max_judges = 5
const time_to_think = 2m  // After this, anyone in the court may have the clerk take the turn.

data Member { name: Name, visitor: VisitorId }

// A session that's over is kept until the next one starts.
pub type Court {
  name: Name,
  members: List<Member> = [],
  session: Session? = none,
  turn_began: MonotonicTime,
}

pub fn Court.new(name: Name) -> Court { Court { name, turn_began: Clock.monotonic() } }

pub fn Court.is_empty(self) -> Bool { @members.is_empty() }

fn Court.is_playing(self) -> Bool { @session is some(latest) and not latest.game.is_over() }

// ## Coming and going

pub fn Court.join(edit self, visitor: VisitorId, name: Name) -> List<Letter> {
  if @is_playing() {
    fail Refused { reason: "That court is in the middle of a game." }
  }

  if @members.size >= max_judges { fail Refused { reason: "That bench is full." } }
  if @members.any(member => member.name.equals_no_case_ascii(name)) {
    fail Refused { reason: "That court already has a judge of that name." }
  }

  @members.push(Member { name, visitor })
  advice = if @members.size < min_judges {
    "A game takes {min_judges} to {max_judges} judges."
  } else {
    "Type `start` when everyone is here."
  }

  @announce("Judge {name} joins the court of {@name}. {@roll_call()}\n{advice}")
}

// In a game, the clerk takes the rest of this judge's turns.
pub fn Court.leave(edit self, visitor: VisitorId) -> List<Letter> {
  member = @members.remove(@position_of(visitor))
  farewell = @announce("Judge {member.name} has left.")
  if @is_bench_vacant() { farewell + @call_next_case() } else { farewell }
}

fn Court.position_of(self, visitor: VisitorId) -> Size {
  @members.find_where(member => member.visitor == visitor)
    else panic("the courthouse only sends a visitor to their own court")
}

// ## Playing

pub fn Court.act(edit self, visitor: VisitorId, action: Action) -> List<Letter> {
  name = @members[@position_of(visitor)].name
  match action {
    :start => @start()
    :rule(finding) => @rule(name, finding)
    :call_clerk => @call_clerk()
    :show(page) => [Letter { to: visitor, text: @page(name, page) }]
    :say(remark) => @announce("{name} says: {remark}")
  }
}

fn Court.page(self, name: Name, page: Page) -> Text {
  if page is not :bench { return (@session else fail no_game()).page(name, page) }
  latest = @session else return @roll_call()
  "{@roll_call()}\n{latest.page(name, page)}"
}

fn Court.roll_call(self) -> Text {
  "On the bench: {@members.map(member => "{member.name}").join(", ")}."
}

fn Court.start(edit self) -> List<Letter> {
  if @is_playing() { fail Refused { reason: "The game has already started." } }
  if @members.size < min_judges {
    fail Refused { reason: "A game takes at least {min_judges} judges." }
  }

  names = @members.map(member => "{member.name}")
  @begin(Session.deal(names, public_seed: new_seed(), secret_seed: new_seed()))
}

fn new_seed() -> u64 { Random.bytes(8).load_le64(0) }

fn Court.begin(edit self, take session: Session) -> List<Letter> {
  briefings = @tell_each(name => session.briefing(name))
  @session = session
  briefings + @call_next_case()
}

fn Court.rule(edit self, name: Name, finding: Finding) -> List<Letter> {
  verdict = @session_in_play().rule(name, finding)
  @announce(verdict) + @call_next_case()
}

fn Court.call_clerk(edit self) -> List<Letter> {
  time_left = time_to_think - (Clock.monotonic() - @turn_began)
  edit latest = @session_in_play()
  if time_left > 0s {
    seconds = time_left.ms().ceil_div(1000).with_noun("second", "seconds")
    fail Refused {
      reason: "Judge {latest.game.sitting_judge().name} may think for another {seconds}.",
    }
  }

  verdict = latest.rule_by_clerk()
  @announce(verdict) + @call_next_case()
}

// Whether it's the turn of a judge who has left.
fn Court.is_bench_vacant(self) -> Bool {
  @session is some(latest)
    and not latest.game.is_over()
    and not @members.any(member => member.name == latest.game.sitting_judge().name)
}

fn Court.call_next_case(edit self) -> List<Letter> {
  var letters = List<Letter>()
  while @is_bench_vacant() {
    edit latest = @session else panic("a game has started")
    verdict = latest.rule_by_clerk()
    letters += @announce(verdict)
  }

  @turn_began = Clock.monotonic()
  latest = @session else panic("a game has started")
  letters + @tell_each(name => latest.position(name))
}

fn Court.session_in_play(edit self) -> edit Session fails Refused {
  edit latest = @session else fail no_game()
  if latest.game.is_over() { fail no_game() }
  latest
}

fn no_game() -> Refused {
  Refused { reason: "No game is under way. Type `start` to begin one." }
}

// ## Letters

fn Court.announce(self, text: Str) -> List<Letter> { @tell_each(_ => text) }

// Sends each judge the text that's written for their name.
fn Court.tell_each(self, write: fn(Name) -> Text) -> List<Letter> {
  @members.map(member => Letter { to: member.visitor, text: write(member.name) })
}
