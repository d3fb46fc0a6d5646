// The villagers, their quarrels, and how a game's cases are dealt.
import random { Rng }
import ./facts { Fact, Facts, Side }

pub table Villager | title: Str {
  agnes            | "Agnes"
  barnaby          | "Barnaby"
  clover           | "Clover"
  dunstan          | "Dunstan"
  edith            | "Edith"
  fergus           | "Fergus"
  gertie           | "Gertie"
  horace           | "Horace"
  ivy              | "Ivy"
  jasper           | "Jasper"
}

// The charge is only color. A precedent binds by its facts, whatever the quarrel was about.
pub table Charge | text: Str {
  tall_hedge     | "a hedge that blocks out most of Tuesday"
  rude_hedge     | "a hedge clipped into an unflattering likeness"
  creeping_hedge | "a hedge that has moved four feet since Easter"
  biting_hedge   | "a hedge that swallowed the postman's hat"
  maze_hedge     | "a hedge maze that has yet to return the curate"
  peacock_hedge  | "a topiary peacock that frightens the real one"
  leaning_hedge  | "a hedge that leans in to listen"
  borrowed_hedge | "a hedge that was borrowed and returned shorter"
  bus_hedge      | "a hedge that has grown across the bus stop"
  painted_hedge  | "a hedge painted green to fool the show judges"
  toll_goose     | "a goose that charges a toll at the stile"
  choir_goose    | "a goose that joined the choir uninvited"
  staring_goose  | "a goose that stares through the pantry window"
  vicar_goose    | "a goose that has been passing as the vicar"
  bath_goose     | "a goose that has taken possession of the bath"
  umpire_goose   | "a goose that overruled the cricket umpire"
  laundry_goose  | "a goose seen wearing the Sunday laundry"
  voting_goose   | "a goose that voted twice at the parish meeting"
  bell_goose     | "a goose that rings doorbells and waddles off"
  heir_goose     | "a goose that was left the good teapot"
  whistling_pie  | "a pie that whistles sea shanties as it cools"
  heckling_pie   | "a pie that heckled a christening"
  snoring_pie    | "a pork pie that snores"
  booming_pie    | "a rhubarb pie that went off like a cannon"
  blackbird_pie  | "a pie with four and twenty blackbirds, all tenors"
  ticking_pie    | "a plum pie that ticks"
  gossip_pie     | "a cottage pie that repeats what it hears"
  yodeling_pie   | "a cheese pie that yodels when sliced"
  honking_pie    | "a pie that honks, and a goose that wants to know why"
  sighing_pie    | "a humble pie that sighs all through supper"
}

pub data Case { charge: Charge, plaintiff: Villager, defendant: Villager, facts: Facts }

pub fn Case.party(self, side: Side) -> Villager {
  match side {
    :plaintiff => @plaintiff
    :defendant => @defendant
  }
}

// Returns shuffled cases in which each villager sues `suits_each` times, and is sued as often.
pub fn deal(edit rng: Rng, cast: [Villager], suits_each: Size) -> List<Case> {
  require cast.size >= 2

  var cases = List<Case>(), ring = copy cast, charges = copy Charge.all[..]
  rng.shuffle(edit charges)
  for _ in 0..suits_each {
    rng.shuffle(edit ring)
    for at, plaintiff in ring {
      cases.push(Case {
        charge: charges[cases.size % charges.size],
        plaintiff,
        defendant: ring[(at + 1) % ring.size],
        facts: draw_facts(edit rng),
      })
    }
  }

  rng.shuffle(edit cases)
  cases
}

// Each side gets at least one fact, so that there's always something to be said for it.
fn draw_facts(edit rng: Rng) -> Facts {
  loop {
    facts = Set.of(Fact.all.filter(_ => rng.chance(0.5)))
    if Side.all.all(side => facts.any(fact => fact.favors == side)) { return facts }
  }
}
