import ./helpers {
  by_points, europe, groups_of, halved_groups, idle_lots, lot_since_split, order_of, places_of,
  refusal_of, round_robin, season_ending, season_of, split_season, table_of, up_and_low,
}
import ./season { Ban, CupWinner }

const with_lots = by_points("overall: lots")

test "a season with several faults is refused for its lots, then its size, results and bans" {
  var season = season_of("ABCDE", "A 1-0 X")
  season.lots = [Lot { team: "A", number: 1 }]
  season.bans = [Ban { team: "A", competition: "Asia" }]
  expect refusal_of(up_and_low, season) == idle_lots
  season.lots = []
  expect refusal_of(up_and_low, season) == "the groups are for 4 teams, but the season has 5"
  season.teams.retain(team => team != "E")
  expect refusal_of(up_and_low, season) == "A v X: \"X\" isn't one of the season's teams"
  season.results = []
  expect refusal_of(up_and_low, season) == "the rules have no \"Asia\" to be banned from"
}

test "a play-off isn't ignored by rules that don't rank by lots" {
  var season = season_of("AB")
  season.lots = [Lot { team: "A", number: 2 }, Lot { team: "B", number: 1 }]
  expect table_of(by_points("top 1: Europe"), season) fails SeasonError { message }
    and message == idle_lots

  rows = table_of(by_points("top 1: Europe\noverall: lots"), season)
  expect order_of(rows) == "1B 2A" and places_of(rows) == "B:Europe"
}

test "fair play points are accepted by rules that don't rank by them" {
  season = Season { ..season_of("AB"), penalties: [Penalty { team: "A", fair_play_points: 2 }] }
  expect order_of(table_of(by_points("top 1: Europe"), season)) == "1A= 1B="
}

test "a lot from either side of the split needs rules that rank by lots" {
  // With one result, a tie crosses the boundary too, but the lots were meant to settle that.
  var season = split_season(each(round_robin, "A 1-0 D"))
  season.lots = [Lot { team: "A", number: 1, is_after_split: each(true, false) }]
  expect refusal_of(up_and_low, season) == idle_lots
}

test "the groups have to hold just the season's teams" {
  teams = each("", "ABC", "ABCDE")
  expect refusal_of(halved_groups, Season { ..season_of(teams), has_split: each(false, true) })
    == "the groups are for 4 teams, but the season has {teams.size}"
}

test "nothing can be marked until the split" {
  problem = "it's from after the split, but the season hasn't split"
  season = season_of("ABCD", round_robin)
  expect refusal_of(halved_groups, Season {
    ..split_season(round_robin, "A 1-0 B"),
    has_split: false,
  }) == "A v B: {problem}"

  expect refusal_of(halved_groups, Season {
    ..season,
    penalties: [Penalty { team: "C", is_after_split: true }],
  }) == "penalty for C: {problem}"

  expect refusal_of(halved_groups, Season { ..season, lots: [lot_since_split("D", 1)] })
    == "lot for D: {problem}"
}

test "a season can't split under rules with no groups" {
  expect refusal_of(by_points(), split_season(round_robin))
    == "the season has split, but the rules have no groups"
}

test "each team gets its side of a match, and the teams come in order of name" {
  expect gather_teams(season_of("CBA", "B 2-1 A")) == [
    Team { name: "A", games: [Game { opponent: "B", scored: 1, conceded: 2, is_away: true }] },
    Team { name: "B", games: [Game { opponent: "A", scored: 2, conceded: 1, is_away: false }] },
    Team { name: "C" },
  ]
}

test "a team's penalties add up" {
  var season = season_of("AB")
  season.penalties = [
    Penalty { team: "A", points: 6, fair_play_points: 1 },
    Penalty { team: "A", points: 2, fair_play_points: 3 },
  ]
  expect gather_teams(season)
    == [Team { name: "A", deducted: 8, fair_play_points: 4 }, Team { name: "B" }]
}

test "teams need names of their own" {
  expect refusal_of(with_lots, season_of("ABA")) == "\"A\" is listed twice"
  expect refusal_of(with_lots, season_of("A ")) == "a team has no name"
}

test "an impossible result is refused" {
  expect refusal_of(with_lots, season_of("AB", "A 1-0 X"))
    == "A v X: \"X\" isn't one of the season's teams"
  expect refusal_of(with_lots, season_of("AB", "X 1-0 A"))
    == "X v A: \"X\" isn't one of the season's teams"
  expect refusal_of(with_lots, season_of("AB", "A 1-0 A")) == "A v A: a team can't play itself"
  expect refusal_of(with_lots, season_of("AB", "A 65535-65535 B")) == "nothing"

  var season = season_of("AB", "A 0-0 B")
  goals = each(-1, 65536)
  if each(true, false) {
    season.results[0].home_goals = goals
  } else {
    season.results[0].away_goals = goals
  }

  expect refusal_of(with_lots, season) == "A v B: goals must be from 0 to 65535, not {goals}"
}

test "an impossible penalty is refused" {
  var season = season_of("AB")
  season.penalties = [Penalty { team: "X" }]
  expect refusal_of(with_lots, season) == "penalty for X: \"X\" isn't one of the season's teams"
  season.penalties = [Penalty { team: "A", points: -6 }]
  expect refusal_of(with_lots, season) == "penalty for A: points must be from 0 to 65535, not -6"
  season.penalties = [Penalty { team: "A", fair_play_points: -1 }]
  expect refusal_of(with_lots, season)
    == "penalty for A: fair play points must be from 0 to 65535, not -1"
}

test "an impossible lot is refused" {
  var season = season_of("AB")
  season.lots = [Lot { team: "X", number: 1 }]
  expect refusal_of(with_lots, season) == "lot for X: \"X\" isn't one of the season's teams"
  season.lots = [Lot { team: "A", number: -1 }]
  expect refusal_of(with_lots, season) == "lot for A: the number must be from 0 to 65535, not -1"
  season.lots = [Lot { team: "A", number: 1 }, Lot { team: "A", number: 2 }]
  expect refusal_of(with_lots, season) == "lot for A: the team already has one"
}

test "a season can't split until each tie across a boundary is settled" {
  var season = split_season("A 1-0 D")
  message = "a tie at the split crosses a group's boundary: B, C"
  expect refusal_of(halved_groups, season) == message

  season.lots = [lot_since_split("C", 1), lot_since_split("B", 2)]
  expect refusal_of(halved_groups, season) == message

  season.lots = [Lot { team: "C", number: 1 }, Lot { team: "B", number: 2 }]
  expect groups_of(table_of(halved_groups, season)) == "1A:Upper 2C:Upper 3B:Lower 4D:Lower"
}

test "each tie that crosses a boundary is named" {
  three = halved_groups
    .replace("group of 2: Upper", "group of 1: Top\ngroup of 2: Upper")
    .replace("group of 2: Lower", "group of 1: Lower")
  expect refusal_of(three, split_season("C 1-0 A, D 1-0 B"))
    == "a tie at the split crosses a group's boundary: C, D; A, B"
}

test "teams of different groups can't meet after the split" {
  expect refusal_of(halved_groups, split_season(round_robin, "B 1-0 C"))
    == "B v C: the teams are in different groups after the split"
  expect refusal_of(halved_groups, split_season(round_robin, "B 1-0 X"))
    == "B v X: \"X\" isn't one of the season's teams"
}

test "a cup, a competition or a club that's unknown is refused" {
  var season = season_ending("A B")
  season.cup_winners = [
    CupWinner { cup: "FA Cup", team: "X" },
    CupWinner { cup: "League Cup", team: "A" },
  ]
  expect refusal_of(europe, season) == "\"X\" isn't one of the season's teams or outsiders"

  season.cup_winners = [CupWinner { cup: "FA cup", team: "A" }]
  expect refusal_of(europe, season) == "the rules have no place for the winner of \"FA cup\""

  season = season_ending("A B")
  season.bans = [Ban { team: "A", competition: "UCL" }]
  expect refusal_of(europe, season) == "the rules have no \"UCL\" to be banned from"

  season.bans = [Ban { team: "X", competition: "CL" }]
  expect refusal_of(europe, season) == "\"X\" isn't one of the season's teams or outsiders"
}

test "a cup has one winner, and an outsider has a name of its own" {
  var season = season_ending("A B")
  season.cup_winners = [
    CupWinner { cup: "FA Cup", team: "A" },
    CupWinner { cup: "FA Cup", team: "B" },
  ]
  expect refusal_of(europe, season) == "the winner of \"FA Cup\" is given twice"

  season = season_ending("A B")
  season.outsiders = ["B"]
  expect refusal_of(europe, season) == "\"B\" is listed twice"
  season.outsiders = [""]
  expect refusal_of(europe, season) == "an outsider has no name"
}
