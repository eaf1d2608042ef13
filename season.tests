import ./helpers { by_points, refusal_of, season_of }

const with_lots = by_points("overall: lots")

test "each team gets its side of a match, and the teams come in order of name" {
  expect season_of("CBA", "B 2-1 A").gather_teams() == [
    Team { name: "A", games: [Game { opponent: "B", scored: 1, conceded: 2, is_away: true }] },
    Team { name: "B", games: [Game { opponent: "A", scored: 2, conceded: 1, is_away: false }] },
    Team { name: "C" },
  ]
}

test "a team's penalties add up" {
  var season = season_of("AB")
  season.penalties = [
    Penalty { team: "A", points: 6, fair_play_points: 1 },
    Penalty { team: "A", points: 2, fair_play_points: 3 },
  ]
  expect season.gather_teams()
    == [Team { name: "A", deducted: 8, fair_play_points: 4 }, Team { name: "B" }]
}

test "teams need names of their own" {
  expect refusal_of(with_lots, season_of("ABA")) == "\"A\" is listed twice"
  expect refusal_of(with_lots, season_of("A ")) == "a team has no name"
}

test "an impossible result is refused" {
  expect refusal_of(with_lots, season_of("AB", "A 1-0 X"))
    == "A v X: \"X\" isn't one of the season's teams"
  expect refusal_of(with_lots, season_of("AB", "X 1-0 A"))
    == "X v A: \"X\" isn't one of the season's teams"
  expect refusal_of(with_lots, season_of("AB", "A 1-0 A")) == "A v A: a team can't play itself"
  expect refusal_of(with_lots, season_of("AB", "A 65535-65535 B")) == "nothing"

  var season = season_of("AB", "A 0-0 B")
  goals = each(-1, 65536)
  if each(true, false) {
    season.results[0].home_goals = goals
  } else {
    season.results[0].away_goals = goals
  }

  expect refusal_of(with_lots, season) == "A v B: goals must be from 0 to 65535, not {goals}"
}

test "an impossible penalty is refused" {
  var season = season_of("AB")
  season.penalties = [Penalty { team: "X" }]
  expect refusal_of(with_lots, season) == "penalty for X: \"X\" isn't one of the season's teams"
  season.penalties = [Penalty { team: "A", points: -6 }]
  expect refusal_of(with_lots, season) == "penalty for A: points must be from 0 to 65535, not -6"
  season.penalties = [Penalty { team: "A", fair_play_points: -1 }]
  expect refusal_of(with_lots, season)
    == "penalty for A: fair play points must be from 0 to 65535, not -1"
}

test "an impossible lot is refused" {
  var season = season_of("AB")
  season.lots = [Lot { team: "X", number: 1 }]
  expect refusal_of(with_lots, season) == "lot for X: \"X\" isn't one of the season's teams"
  season.lots = [Lot { team: "A", number: -1 }]
  expect refusal_of(with_lots, season) == "lot for A: the number must be from 0 to 65535, not -1"
  season.lots = [Lot { team: "A", number: 1 }, Lot { team: "A", number: 2 }]
  expect refusal_of(with_lots, season) == "lot for A: the team already has one"
}
