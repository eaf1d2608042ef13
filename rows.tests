import ./helpers { by_points, season_of, table_of }
import ./season { Penalty }

test "a row has the team's record" {
  var season = season_of("AB", "A 4-1 B, B 0-2 A, A 1-0 B, B 3-3 A, B 2-1 A, A 0-1 B")
  season.penalties = [Penalty { team: "A", points: 1 }]
  expect table_of(by_points(), season)[0].record == Record {
    played: 6,
    won: 3,
    drawn: 1,
    lost: 2,
    goals_scored: 11,
    goals_conceded: 7,
    deducted: 1,
    points: 9,
  }
}
