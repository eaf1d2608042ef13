import random
import ./helpers { by_points, europe, places_of, round_robin, season_ending, season_of, table_of }
import ./model { add_demotions }
import ./place_model { Offers, add_cups_and_bans, model_places, random_offers, settlements }
import ./rows { Row }
import ./season { Ban, CupWinner, Penalty, Season }

const ladder = by_points("top 2: CL\ntop 1: EL\nbottom 1: Down\nbottom 1: Playoff")

test "each line takes the next teams from its end of the table" {
  expect places_of(table_of(ladder, season_ending("F E D C B A")))
    == "F:CL E:CL D:EL B:Playoff A:Down"
}

test "an honor that's written as a place is the team's only one" {
  rows = table_of(by_points("top 1: Champion\ntop 2: Europe"), season_of("ABCD", round_robin))
  expect places_of(rows) == "A:Champion B:Europe C:Europe"
}

test "a tie that's all inside one line leaves its places certain" {
  expect places_of(table_of(by_points("top 1: CL\ntop 1: CL\ntop 1: EL"), season_ending("AB C D")))
    == "A:CL B:CL C:EL"
}

test "a tie across a line is left open, and the teams around it aren't" {
  expect places_of(table_of(ladder, season_ending("A BC D EF")))
    == "A:CL B:CL?EL? C:CL?EL? E:Down?Playoff? F:Down?Playoff?"
  expect places_of(table_of(by_points("top 2: CL"), season_ending("A BC D"))) == "A:CL B:CL? C:CL?"
}

test "a row lists its places in the order of the rules, and not of their names" {
  end = each("top", "bottom")
  rules = by_points(["M", "Z", "M", "A"].map(name => "{end} 1: {name}").join("\n"))
  expect places_of(table_of(rules, season_ending("WXYZ"))) == "W:M?Z?A? X:M?Z?A? Y:M?Z?A? Z:M?Z?A?"
}

test "there may be more places than teams" {
  expect places_of(table_of(by_points("top 65535: CL\ntop 1: EL"), season_ending("A BC")))
    == "A:CL B:CL C:CL"
  expect places_of(table_of(ladder, season_ending(""))) == ""
}

fn with_winners(order: Str, fa_cup: Str, league_cup: Str) -> Season {
  var season = season_ending(order)
  season.cup_winners = [
    CupWinner { cup: "FA Cup", team: fa_cup },
    CupWinner { cup: "League Cup", team: league_cup },
  ]
  season
}

test "a cup's winner takes its place from anywhere in the table, even if it's relegated" {
  expect places_of(table_of("{europe}\nbottom 1: Down", with_winners("A B C D E F", "F", "E")))
    == "A:CL B:CL C:EL E:Conf F:ELDown"
}

test "a place passes down from a winner that has already qualified" {
  expect places_of(table_of(europe, with_winners("A B C D E F", "A", "B")))
    == "A:CL B:CL C:EL D:EL E:Conf"
  expect places_of(table_of(europe, with_winners("A B C D E F", "F", "F")))
    == "A:CL B:CL C:EL D:Conf F:EL"
}

test "the league's place passes down from a team that has one from a cup" {
  expect places_of(table_of(europe, with_winners("A B C D E F", "C", "F")))
    == "A:CL B:CL C:EL D:EL F:Conf"
}

test "a place skips a team that's banned from it, even a cup's winner" {
  var season = with_winners("A B C D E F", "D", "A")
  season.bans = [Ban { team: "A", competition: "CL" }, Ban { team: "D", competition: "EL" }]
  expect places_of(table_of(europe, season)) == "A:EL B:CL C:CL D:Conf E:EL"
}

test "a cup with no winner yet holds its place back" {
  expect places_of(table_of(europe, season_ending("A B C D E F"))) == "A:CL B:CL C:EL"
}

test "a cup's winner can change a place that was certain" {
  rules = by_points("top 1: CL\nwinner of Cup: EL\ntop 1: Conf")
  var season = season_of("ABCD", round_robin)
  expect places_of(table_of(rules, season)) == "A:CL B:Conf"
  season.cup_winners = [CupWinner { cup: "Cup", team: "A" }]
  expect places_of(table_of(rules, season)) == "A:CL B:EL C:Conf"
}

test "a winner from outside the league uses up one place" {
  var season = with_winners("A B C D E F", "X", "X")
  season.outsiders = ["X"]
  expect places_of(table_of(europe, season)) == "A:CL B:CL C:EL D:Conf"
}

test "a place that's never passed down lapses" {
  rules = by_points("top 1: CL\nwinner of CL: CL; never passed down")
  var season = season_ending("A B C")
  season.cup_winners = [CupWinner { cup: "CL", team: "A" }]
  expect places_of(table_of(rules, season)) == "A:CL"
  season.cup_winners = [CupWinner { cup: "CL", team: "C" }]
  expect places_of(table_of(rules, season)) == "A:CL C:CL"
}

test "a tie with a cup's winner in it can decide the places of teams below" {
  // If C takes the last CL place, B uses its cup's, and the League Cup's passes down as far as D.
  rules =
    by_points("top 2: CL\nwinner of FA Cup: EL; never passed down\nwinner of League Cup: Conf")
  expect places_of(table_of(rules, with_winners("A BC D", "B", "A")))
    == "A:CL B:CL?EL? C:CL?Conf? D:Conf?"
}

test "a ban can make a tied team's place certain" {
  var season = season_ending("AB C")
  season.bans = [Ban { team: "A", competition: "CL" }]
  expect places_of(table_of(by_points("top 1: CL"), season)) == "B:CL"
}

// Checks a row's places against what it gets in each settlement, where "" is no place.
fn expect_places(places: [Place], outcomes: [Text]) {
  distinct = Set.of(outcomes).keys()
  expect places.map(place => place.competition).sorted()
    == distinct.filter(name => name != "").sorted()
  expect places.all(place => place.is_certain == (distinct.size == 1))
}

test "a team's places are exactly those that it gets in some way of settling the ties" {
  var rng = random.new(each(0..20))
  has_demotions = each(false, true)
  for _ in 0..100 {
    offers = random_offers(edit rng)
    var season = season_of("ABCDE")
    season.penalties = season.teams.map(team => Penalty { team, points: rng.below(3) })
    if has_demotions { add_demotions(edit season, edit rng) }
    add_cups_and_bans(edit season, offers, edit rng)
    check_every_settlement(table_of(by_points(offers.source()), season), offers, season)
  }
}

test "the same goes for a season that has split, whose ties are all inside its groups" {
  var rng = random.new(each(0..10))
  has_demotions = each(false, true)
  for _ in 0..100 {
    offers = random_offers(edit rng)
    var season = Season { ..season_ending("A B C D E"), has_split: true }
    season.penalties += season.teams.map(team => Penalty {
      team,
      points: rng.below(4),
      is_after_split: true,
    })

    if has_demotions { add_demotions(edit season, edit rng) }
    add_cups_and_bans(edit season, offers, edit rng)

    upper = rng.between(1, 4)
    groups = "group of {upper}: Upper; points halved, rounded up\ngroup of {5 - upper}: Lower\n"
    check_every_settlement(table_of(by_points(groups + offers.source()), season), offers, season)
  }
}

fn check_every_settlement(rows: [Row], offers: Offers, season: Season) {
  orders = settlements(rows)
  qualified = orders.map(order => model_places(offers.top, order, season))
  without_bans = Season { teams: season.teams }
  relegated = orders.map(order => model_places(offers.bottom, order.reversed(), without_bans))
  for row in rows {
    expect_places(row.qualification, qualified.map(given => given.get(row.team) else ""))
    expect_places(row.relegation, relegated.map(given => given.get(row.team) else ""))
  }
}
