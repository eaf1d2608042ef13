import ./helpers {
  by_points, order_of, places_of, round_robin, season_of, season_with_tie, table_of,
}
import ./season { Lot, Penalty }

test "a league may have no teams, or one" {
  expect table_of(by_points(), season_of("")).is_empty()
  expect order_of(table_of(by_points(), season_of("A"))) == "1A"
}

test "each team is above the next for the first rule that separates them" {
  rows = table_of(
    by_points("overall: goal difference, goals scored"),
    season_of("ABCD", "D 3-2 A, C 1-0 B"),
  )
  expect order_of(rows) == "1D 2C 3A 4B"
  expect rows[0].reason == Reason { line: 3, measure: :goals_scored, value: 3, next_value: 1 }
  expect rows[1].reason == Reason { line: 2, measure: :points, value: 3, next_value: 0 }
  expect rows[2].reason == Reason { line: 3, measure: :goals_scored, value: 2, next_value: 0 }
  expect rows[3].reason is none
}

test "teams that no rule separates share a position, whatever their input order" {
  teams = each("ABCD", "DCBA", "CADB")
  rows = table_of(by_points("overall: goal difference"), season_of(teams, "C 1-1 B, D 1-0 A"))
  expect order_of(rows) == "1D 2B= 2C= 4A"
  expect rows.map(row => row.reason is not none) == [true, false, true, false]
}

test "a loss may be worth something, and a draw as much as a win or as little as a loss" {
  (system, points) = each(
    ("win 3, draw 2, loss 1", "A 8, B 7, C 5, D 4"),
    ("win 1, draw 0, loss 0", "A 2, B 2, C 1, D 0"),
    ("win 1, draw 1, loss 0", "A 3, B 2, C 1, D 1"),
  )
  season = season_of("ABCD", round_robin)
  rows = table_of("points: {system}\noverall: points", season)
  expect rows.map(row => "{row.team} {row.record.points}").join(", ") == points
}

test "a deduction can take a team below zero" {
  var season = season_of("AB", "A 1-0 B")
  season.penalties = [Penalty { team: "A", points: 10 }]
  rows = table_of(by_points(), season)
  expect order_of(rows) == "1B 2A" and rows[1].record.points == -7
}

test "fewer goals conceded and fewer fair play points are better" {
  var season = season_of("ABCD", "A 2-2 B, C 1-1 D")
  season.penalties = [Penalty { team: "C", fair_play_points: 1 }]
  expect order_of(table_of(by_points("overall: goals conceded, fair play points"), season))
    == "1D 2C 3A= 3B="
}

test "a head-to-head comparison ignores matches against teams outside the tie" {
  season = season_with_tie("AB", "ABC", "B 1-0 A, A 9-0 C, C 9-0 B")
  rows = table_of(by_points("head-to-head: goal difference"), season)
  expect order_of(rows) == "1B 2A 3C"
  expect rows[0].reason == Reason {
    line: 3,
    measure: :goal_difference,
    among: some(["A", "B"]),
    value: 1,
    next_value: -1,
  }
}

test "teams that beat each other in a circle stay tied, even with a restart" {
  option = each("", "; restart at once", "; restart after the table")
  season = season_of("ABC", "A 1-0 B, B 1-0 C, C 1-0 A")
  expect order_of(table_of(by_points("head-to-head: points, goal difference{option}"), season))
    == "1A= 1B= 1C="
}

test "a restart at once drops the matches of a team that has separated" {
  // C is last on points in the small table. A beat C by more, but B beat A.
  season = season_with_tie("ABC", "ABC", "B 1-0 A, A 9-0 C, A 9-0 C, B 1-0 C")
  rule = "head-to-head: points, goal difference"
  expect order_of(table_of(by_points(rule), season)) == "1A 2B 3C"
  expect order_of(table_of(by_points("{rule}; restart after the table"), season)) == "1A 2B 3C"

  rows = table_of(by_points("{rule}; restart at once"), season)
  expect order_of(rows) == "1B 2A 3C"
  expect rows[0].reason is some(Reason { measure: :points, among: some(["A", "B"]), .. })
  expect rows[1].reason is some(Reason { measure: :points, among: some(["A", "B", "C"]), .. })
}

test "a restart after the table is for teams that all of its measures leave level" {
  // A and B both have 6 points and a goal difference of 2 in the small table.
  season = season_with_tie("ABC", "ABC", "B 1-0 A, A 2-0 C, A 1-0 C, B 1-0 C")
  rule = "head-to-head: points, goal difference"
  expect order_of(table_of(by_points(rule), season)) == "1A= 1B= 3C"
  expect order_of(table_of(by_points("{rule}; restart after the table"), season)) == "1B 2A 3C"
}

test "each line makes a new small table, of the teams that are tied by then" {
  season = season_with_tie("ABC", "ABC", "B 1-0 A, A 9-0 C, A 9-0 C, B 1-0 C")
  expect order_of(
    table_of(by_points("head-to-head: points\nhead-to-head: goal difference"), season)
  ) == "1B 2A 3C"
}

test "a line restarts as often as the tie shrinks" {
  // Only the last team in the chain has no win, so each table separates just that one.
  season = season_with_tie("ABCDE", "ABCDE", "E 1-0 D, D 1-0 C, C 1-0 B, B 1-0 A")
  expect order_of(table_of(by_points("head-to-head: wins; restart at once"), season))
    == "1E 2D 3C 4B 5A"
}

test "Euro 2020's group B, where three teams had 3 points" {
  // Belgium, Denmark, Finland and Russia.
  season = season_of("BDFR", "D 0-1 F, B 3-0 R, F 0-1 R, D 1-2 B, R 1-4 D, F 0-2 B")
  rows = table_of(
    by_points("head-to-head: points, goal difference, goals scored; restart after the table"),
    season,
  )
  expect order_of(rows) == "1B 2D 3F 4R"
  expect rows[1].reason is some(Reason { measure: :goal_difference, value: 2, next_value: 0, .. })
}

test "a head-to-head line can wait until the tied teams have all met often enough" {
  rules = by_points("head-to-head: points; after 2 meetings\noverall: goal difference")
  expect order_of(table_of(rules, season_with_tie("AB", "ABC", "B 1-0 A, A 9-0 C"))) == "1A 2B 3C"

  twice = "B 1-0 A, A 0-0 B, A 9-0 C"
  expect order_of(table_of(rules, season_with_tie("AB", "ABC", twice))) == "1B 2A 3C"
  expect order_of(table_of(rules, season_with_tie("ABC", "ABC", twice))) == "1A 2B 3C"
}

test "a head-to-head line can be just for small ties" {
  rules = by_points("head-to-head: wins; at most 2 teams")
  expect order_of(table_of(rules, season_with_tie("AB", "ABC", "B 1-0 A"))) == "1B 2A 3C"
  expect order_of(table_of(rules, season_with_tie("ABC", "ABC", "B 1-0 A"))) == "1A= 1B= 1C="
}

test "lots settle a tie only when all of its teams have drawn" {
  var season = season_of("ABC")
  season.lots = [Lot { team: "C", number: 1 }, Lot { team: "A", number: 2 }]
  expect order_of(table_of(by_points("overall: lots"), season)) == "1A= 1B= 1C="
  season.lots.push(Lot { team: "B", number: 3 })
  expect order_of(table_of(by_points("overall: lots"), season)) == "1C 2A 3B"
}

test "lots from two draws are compared as one" {
  var season = season_of("ABCD")
  for at, team in season.teams { season.lots.push(Lot { team, number: [1, 2, 1, 2][at] }) }
  season.penalties = [Penalty { team: "A", points: 3 }, Penalty { team: "D", points: 3 }]
  rows = table_of(by_points("overall: lots\ntop 1: Europe"), season)
  expect order_of(rows) == "1C 2B 3A 4D" and places_of(rows) == "C:Europe"
  expect rows[0].explanation == "C is above B on lots: 1 to 2."
}
