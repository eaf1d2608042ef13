import ./helpers { season_of }
import ./rules { compile }
import ./season { Penalty }

// Points are compared on line 2, so the tiebreakers begin on line 3.
fn table_of(tiebreakers: Str, season: Season) -> List<Row> {
  standings(compile("points: win 3, draw 1, loss 0\noverall: points\n{tiebreakers}"), season)
}

// Returns each team's position and name, with = for a tie, as in "1A 2B= 2C=".
fn order_of(rows: [Row]) -> Text {
  rows.map(row => "{row.position}{row.team}{if row.is_tied { "=" } else { "" }}").join(" ")
}

test "a league may have no teams, or one" {
  expect table_of("", season_of("")).is_empty()
  expect order_of(table_of("", season_of("A"))) == "1A"
}

test "a row has the team's record" {
  var season = season_of("AB", "A 4-1 B, B 0-2 A, A 1-0 B, B 3-3 A, B 2-1 A, A 0-1 B")
  season.penalties = [Penalty { team: "A", points: 1 }]
  expect table_of("", season)[0].record == Record {
    played: 6,
    won: 3,
    drawn: 1,
    lost: 2,
    goals_scored: 11,
    goals_conceded: 7,
    deducted: 1,
    points: 9,
  }
}

test "each team is above the next for the first rule that separates them" {
  rows = table_of("overall: goal difference, goals scored", season_of("ABCD", "D 3-2 A, C 1-0 B"))
  expect order_of(rows) == "1D 2C 3A 4B"
  expect rows[0].reason == Reason { line: 3, measure: :goals_scored, value: 3, next_value: 1 }
  expect rows[1].reason == Reason { line: 2, measure: :points, value: 3, next_value: 0 }
  expect rows[2].reason == Reason { line: 3, measure: :goals_scored, value: 2, next_value: 0 }
  expect rows[3].reason is none
}

test "teams that no rule separates share a position, whatever their input order" {
  teams = each("ABCD", "DCBA", "CADB")
  rows = table_of("overall: goal difference", season_of(teams, "C 1-1 B, D 1-0 A"))
  expect order_of(rows) == "1D 2B= 2C= 4A"
  expect rows.map(row => row.reason is not none) == [true, false, true, false]
}

test "a deduction can take a team below zero" {
  var season = season_of("AB", "A 1-0 B")
  season.penalties = [Penalty { team: "A", points: 10 }]
  rows = table_of("", season)
  expect order_of(rows) == "1B 2A" and rows[1].record.points == -7
}

test "fewer goals conceded and fewer fair play points are better" {
  var season = season_of("ABCD", "A 2-2 B, C 1-1 D")
  season.penalties = [Penalty { team: "C", fair_play_points: 1 }]
  expect order_of(table_of("overall: goals conceded, fair play points", season)) == "1D 2C 3A= 3B="
}
