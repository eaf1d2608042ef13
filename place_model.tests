// A slow and plain way to give out places, written from the description of the rules.

import random
import ./rows { Row }
import ./season { Ban, CupWinner, Season }

// A plain model of a line that gives places. `cup` is empty for a line that goes by the table.
pub data Offer { competition: Text, count: Int, cup: Text = "", passes_down: Bool = true }

// The lines that give places from each end of the table.
pub data Offers { top: List<Offer>, bottom: List<Offer> }

pub fn Offers.source(self) -> Text {
  lines = @top.map(offer => offer.source("top")) + @bottom.map(offer => offer.source("bottom"))
  lines.join("\n")
}

fn Offer.source(self, end: Str) -> Text {
  if @cup == "" { return "{end} {@count}: {@competition}" }
  "winner of {@cup}: {@competition}{if @passes_down { "" } else { "; never passed down" }}"
}

// Returns each club's competition, for a table that has no ties.
pub fn model_places(offers: [Offer], order: [Text], season: Season) -> Map<Text, Text> {
  var given = Map<Text, Text>()
  for offer in offers {
    var queue = copy order
    if offer.cup != "" {
      winner = season.cup_winners.first_where(winner => winner.cup == offer.cup) else continue
      if not offer.passes_down { queue.clear() }
      queue.insert(0, winner.team)
    }

    queue.retain(team => not season.bans.has(Ban { team, competition: offer.competition }))
    for _ in 0..offer.count {
      club = queue.first_where(club => not given.has(club)) else break
      given[club] = offer.competition
    }
  }

  given
}

// Returns every table that settling the ties could give.
pub fn settlements(rows: [Row]) -> List<List<Text>> {
  if rows.is_empty() { return [[]] }
  rows.filter(row => row.position == rows[0].position).flat_map(first => {
    settlements(rows.filter(row => row.team != first.team)).map(rest => [first.team] + rest)
  })
}

// The two ends share their names for competitions, so that a ban could be mistaken for a reprieve.
pub fn random_offers(edit rng: random.Rng) -> Offers {
  top = List.filled_by(rng.between(1, 5), _ => random_offer(edit rng))
  bottom = List.filled_by(rng.between(1, 3), _ => Offer {
    competition: "C{rng.below(3)}",
    count: rng.between(1, 3),
  })

  Offers { top, bottom }
}

fn random_offer(edit rng: random.Rng) -> Offer {
  cup = ["", "", "P", "Q"][rng.below(4)]
  count = if cup == "" { rng.between(1, 2) } else { 1 }
  Offer { competition: "C{rng.below(3)}", count, cup, passes_down: rng.chance(0.7) }
}

// Gives the season some outsiders, cup winners and bans.
pub fn add_cups_and_bans(edit season: Season, offers: Offers, edit rng: random.Rng) {
  season.outsiders = ["X", "Y"]
  clubs = season.teams + season.outsiders
  for cup in ["P", "Q"] {
    if offers.top.any(offer => offer.cup == cup) and rng.chance(0.9) {
      season.cup_winners.push(CupWinner { cup, team: clubs[rng.below(clubs.size)] })
    }
  }

  for _ in 0..rng.below(7) {
    competition = offers.top[rng.below(offers.top.size)].competition
    season.bans.push(Ban { team: clubs[rng.below(clubs.size)], competition })
  }
}
