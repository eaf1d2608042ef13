import random
import ./helpers { season_of }
import ./rules { compile }
import ./season { Ban, CupWinner, Penalty, Season, SeasonError }
import ./tiebreak { Row, standings }

// Returns a season that ends in the given order. In "A BC D", B and C are tied.
fn season_ending(order: Str) -> Season {
  var season = season_of(order.replace(" ", ""))
  for points, tier in order.words().list() {
    for letter in tier.chars { season.penalties.push(Penalty { team: "{letter}", points }) }
  }

  season
}

fn table_of(rules: Str, season: Season) -> List<Row> {
  standings(compile("points: win 3, draw 1, loss 0\noverall: points\n{rules}"), season)
}

// Returns each team that has a place, with ? for an uncertain one, as in "A:CL B:CL?EL?".
fn places_of(rules: Str, season: Season) -> Text {
  table_of(rules, season)
    .map(row => (row.team, words_for(row.qualification + row.relegation)))
    .filter(((_, places)) => places != "")
    .map(((team, places)) => "{team}:{places}")
    .join(" ")
}

fn words_for(places: [Place]) -> Text {
  places.map(place => place.competition + if place.is_certain { "" } else { "?" }).join("")
}

const ladder = "top 2: CL\ntop 1: EL\nbottom 1: Down\nbottom 1: Playoff"

test "each line takes the next teams from its end of the table" {
  expect places_of(ladder, season_ending("F E D C B A")) == "F:CL E:CL D:EL B:Playoff A:Down"
}

test "a tie that's all inside one line leaves its places certain" {
  expect places_of("top 1: CL\ntop 1: CL\ntop 1: EL", season_ending("AB C D")) == "A:CL B:CL C:EL"
}

test "a tie across a line is left open, and the teams around it aren't" {
  expect places_of(ladder, season_ending("A BC D EF"))
    == "A:CL B:CL?EL? C:CL?EL? E:Down?Playoff? F:Down?Playoff?"
  expect places_of("top 2: CL", season_ending("A BC D")) == "A:CL B:CL? C:CL?"
}

test "there may be more places than teams" {
  expect places_of("top 65535: CL\ntop 1: EL", season_ending("A BC")) == "A:CL B:CL C:CL"
  expect places_of(ladder, season_ending("")) == ""
}

const europe = "top 2: CL\nwinner of FA Cup: EL\ntop 1: EL\nwinner of League Cup: Conf"

fn with_winners(order: Str, fa_cup: Str, league_cup: Str) -> Season {
  var season = season_ending(order)
  season.cup_winners = [
    CupWinner { cup: "FA Cup", team: fa_cup },
    CupWinner { cup: "League Cup", team: league_cup },
  ]
  season
}

test "a cup's winner takes its place from anywhere in the table, even if it's relegated" {
  expect places_of("{europe}\nbottom 1: Down", with_winners("A B C D E F", "F", "E"))
    == "A:CL B:CL C:EL E:Conf F:ELDown"
}

test "a place passes down from a winner that has already qualified" {
  expect places_of(europe, with_winners("A B C D E F", "A", "B")) == "A:CL B:CL C:EL D:EL E:Conf"
  expect places_of(europe, with_winners("A B C D E F", "F", "F")) == "A:CL B:CL C:EL D:Conf F:EL"
}

test "the league's place passes down from a team that has one from a cup" {
  expect places_of(europe, with_winners("A B C D E F", "C", "F")) == "A:CL B:CL C:EL D:EL F:Conf"
}

test "a place skips a team that's banned from it, even a cup's winner" {
  var season = with_winners("A B C D E F", "D", "A")
  season.bans = [Ban { team: "A", competition: "CL" }, Ban { team: "D", competition: "EL" }]
  expect places_of(europe, season) == "A:EL B:CL C:CL D:Conf E:EL"
}

test "a cup with no winner yet holds its place back" {
  expect places_of(europe, season_ending("A B C D E F")) == "A:CL B:CL C:EL"
}

test "a winner from outside the league uses up one place" {
  var season = with_winners("A B C D E F", "X", "X")
  season.outsiders = ["X"]
  expect places_of(europe, season) == "A:CL B:CL C:EL D:Conf"
}

test "a place that's never passed down lapses" {
  rules = "top 1: CL\nwinner of CL: CL; never passed down"
  var season = season_ending("A B C")
  season.cup_winners = [CupWinner { cup: "CL", team: "A" }]
  expect places_of(rules, season) == "A:CL"
  season.cup_winners = [CupWinner { cup: "CL", team: "C" }]
  expect places_of(rules, season) == "A:CL C:CL"
}

test "a tie with a cup's winner in it can decide the places of teams below" {
  // If C takes the last CL place, B uses its cup's, and the League Cup's passes down as far as D.
  rules = "top 2: CL\nwinner of FA Cup: EL; never passed down\nwinner of League Cup: Conf"
  expect places_of(rules, with_winners("A BC D", "B", "A")) == "A:CL B:CL?EL? C:CL?Conf? D:Conf?"
}

test "a ban can make a tied team's place certain" {
  var season = season_ending("AB C")
  season.bans = [Ban { team: "A", competition: "CL" }]
  expect places_of("top 1: CL", season) == "B:CL"
}

test "a cup, a competition or a club that's unknown is refused" {
  var season = with_winners("A B", "X", "A")
  expect table_of(europe, season) fails SeasonError {
    message: "\"X\" isn't one of the season's teams or outsiders",
  }

  season.cup_winners = [CupWinner { cup: "FA cup", team: "A" }]
  expect table_of(europe, season) fails SeasonError {
    message: "the rules have no place for the winner of \"FA cup\"",
  }

  season = season_ending("A B")
  season.bans = [Ban { team: "A", competition: "UCL" }]
  expect table_of(europe, season) fails SeasonError {
    message: "the rules have no \"UCL\" to be banned from",
  }

  season.bans = [Ban { team: "X", competition: "CL" }]
  expect table_of(europe, season) fails SeasonError {
    message: "\"X\" isn't one of the season's teams or outsiders",
  }
}

test "a cup has one winner, and an outsider has a name of its own" {
  var season = with_winners("A B", "A", "B")
  season.cup_winners[1].cup = "FA Cup"
  expect table_of(europe, season) fails SeasonError {
    message: "the winner of \"FA Cup\" is given twice",
  }

  season = season_ending("A B")
  season.outsiders = ["B"]
  expect table_of(europe, season) fails SeasonError { message: "\"B\" is listed twice" }
  season.outsiders = [""]
  expect table_of(europe, season) fails SeasonError { message: "an outsider has no name" }
}

// A plain model of a line that gives places. `cup` is empty for a line that goes by the table.
data Offer { competition: Text, count: Int, cup: Text, passes_down: Bool }

fn Offer.source(self) -> Text {
  if @cup == "" { return "top {@count}: {@competition}" }
  "winner of {@cup}: {@competition}{if @passes_down { "" } else { "; never passed down" }}"
}

// Returns each club's competition, for a table that has no ties.
fn model_places(offers: [Offer], order: [Text], season: Season) -> Map<Text, Text> {
  var given = Map<Text, Text>()
  for offer in offers {
    var queue = copy order
    if offer.cup != "" {
      winner = season.cup_winners.first_where(winner => winner.cup == offer.cup) else continue
      if not offer.passes_down { queue.clear() }
      queue.insert(0, winner.team)
    }

    queue.retain(team => not season.bans.has(Ban { team, competition: offer.competition }))
    for _ in 0..offer.count {
      club = queue.first_where(club => not given.has(club)) else break
      given[club] = offer.competition
    }
  }

  given
}

// Returns every table that settling the ties could give.
fn settlements(rows: [Row]) -> List<List<Text>> {
  if rows.is_empty() { return [[]] }
  rows.filter(row => row.position == rows[0].position).flat_map(first => {
    settlements(rows.filter(row => row.team != first.team)).map(rest => [first.team] + rest)
  })
}

fn random_offer(edit rng: random.Rng) -> Offer {
  cup = ["", "", "P", "Q"][rng.below(4)]
  count = if cup == "" { rng.between(1, 2) } else { 1 }
  Offer { competition: "C{rng.below(3)}", count, cup, passes_down: rng.chance(0.7) }
}

fn random_season(edit rng: random.Rng, offers: [Offer]) -> Season {
  var season = season_of("ABCDE")
  season.outsiders = ["X"]
  season.penalties = season.teams.map(team => Penalty { team, points: rng.below(3) })
  clubs = season.teams + season.outsiders
  for cup in ["P", "Q"] {
    if offers.any(offer => offer.cup == cup) and rng.chance(0.9) {
      season.cup_winners.push(CupWinner { cup, team: clubs[rng.below(clubs.size)] })
    }
  }

  for _ in 0..rng.below(5) {
    competition = offers[rng.below(offers.size)].competition
    season.bans.push(Ban { team: clubs[rng.below(clubs.size)], competition })
  }

  season
}

// Checks a row's places against what it gets in each settlement, where "" is no place.
fn expect_places(places: [Place], outcomes: [Text]) {
  distinct = Set.of(outcomes).keys()
  expect places.map(place => place.competition).sorted()
    == distinct.filter(name => name != "").sorted()
  expect places.all(place => place.is_certain == (distinct.size == 1))
}

test "a team's places are exactly those that it gets in some way of settling the ties" {
  var rng = random.new(each(0..20))
  for _ in 0..100 {
    offers = List.filled_by(rng.between(1, 5), _ => random_offer(edit rng))
    season = random_season(edit rng, offers)
    rows = table_of(offers.map(offer => offer.source()).join("\n") + "\nbottom 2: Down", season)
    orders = settlements(rows)
    outcomes = orders.map(order => model_places(offers, order, season))
    for row in rows {
      expect_places(row.qualification, outcomes.map(given => given.get(row.team) else ""))
      expect_places(row.relegation, orders.map(order => if order[3..].has(row.team) {
        "Down"
      } else {
        ""
      }))
    }
  }
}
