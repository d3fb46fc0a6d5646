// What a court writes to its judges. Nothing here changes the court.
part of court

// ## Comings and goings

fn Court.greetings(self, visitor: VisitorId, name: Name, key: Str) -> List<Letter> {
  ticket = "If you're cut off during a game, reconnect and type `resume {@name} {key}`."
  [Letter { to: visitor, text: ticket }] + @welcome("Judge {name} joins the court of {@name}.")
}

fn Court.welcome(self, news: Str) -> List<Letter> {
  advice = if @members.size < min_judges {
    "A game takes {min_judges} to {max_judges} judges. {how_to_appoint}"
  } else {
    "Type `start` when everyone is here."
  }

  @chatter("{news} {@roll_call()}\n{advice}")
}

fn Court.farewells(self, name: Name) -> List<Letter> {
  @chatter("Judge {name} steps down. {@roll_call()}")
}

fn Court.roll_call(self) -> Text {
  names = @members.map(member => match member.role {
    :person(_, some(_)) => "{member.name}"
    :person(_, none) => "{member.name} (away)"
    :magistrate(temper) => "{member.name} ({temper.name} magistrate)"
  })

  "On the bench: {names.join(", ")}."
}

// ## The game

// What has just happened, when the next case is called.
type Occasion = opening | ruling(verdict: Text) | departure

// Each judge gets a bulletin of what has happened, and then the docket or the scores.
fn Court.announcement(self, occasion: Occasion, verdicts: [Text]) -> List<Letter> {
  claim every visitor: VisitorId {
    spec mail = mail_for(visitor, result)

    if @name_of(visitor) is some(name) and @session is some(latest) {
      mail == [
        Letter { to: visitor, text: bulletin(latest, name, occasion, verdicts) },
        Letter { to: visitor, text: latest.position(name) },
      ]
    } else {
      mail.is_empty()
    }
  }

  // The bulletin leads with that judge's own briefing, or with the verdict.
  claim every visitor: VisitorId {
    if @name_of(visitor) is some(name) and @session is some(latest) {
      spec text = mail_for(visitor, result)[0].text

      match occasion {
        :opening => text.starts_with(latest.briefing(name))
        :ruling(verdict) => text.starts_with(verdict)
        :departure => text == verdicts.join("\n")
      }
    }
  }

  latest = @session else panic("a game has started")
  @tell_each(:business, name => bulletin(latest, name, occasion, verdicts))
    + @tell_each(:business, name => latest.position(name))
}

// `verdicts` are those that the magistrates and the clerk have given since the occasion.
fn bulletin(latest: Session, name: Str, occasion: Occasion, verdicts: [Text]) -> Text {
  news: List<Text> = match occasion {
    :opening => [latest.briefing(name)]
    :ruling(verdict) => [verdict]
    :departure => []
  }

  (news + verdicts).join("\n")
}

// For claims: these letters announce the occasion, and the server's latest turns.
spec fn Court.announces(self, occasion: Occasion, letters: [Letter]) -> Bool {
  @session is some(latest)
    and @announcement(occasion, latest.last_run.verdicts) returns _
    and letters == @announcement(occasion, latest.last_run.verdicts)
}

fn Court.page(self, name: Name, page: Page) -> Text {
  if page is not :bench { return (@session else fail no_game()).page(name, page) }
  latest = @session else return @roll_call()
  "{@roll_call()}\n{latest.page(name, page)}"
}

// ## Addressing

fn Court.chatter(self, text: Str) -> List<Letter> { @tell_each(:chatter, _ => text) }

// Sends each judge who is connected the text that's written for their name.
fn Court.tell_each(self, kind: Kind, write: fn(Name) -> Text) -> List<Letter> {
  claim every visitor: VisitorId {
    if @members.first_where(member => member.visitor() == visitor) is some(member) {
      mail_for(visitor, result) == [Letter { to: visitor, text: write(member.name), kind }]
    } else {
      mail_for(visitor, result).is_empty()
    }
  }

  @members.filter_map(member => Letter { to: try member.visitor(), text: write(member.name), kind })
}
