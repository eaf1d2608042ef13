import ./checks { gather_teams }
import ./helpers { season_of }
import ./season { Lot, Penalty }

const points = PointsSystem { win: 100, draw: 10, loss: 1 }

// Returns a team that has won three, drawn one and lost one, and has lost 7 points.
fn sample_team() -> Team {
  var season = season_of("ABC", "A 4-1 B, B 0-2 A, A 1-0 C, C 3-3 A, C 2-1 A, B 9-0 C")
  season.penalties = [Penalty { team: "A", points: 7, fair_play_points: 12 }]
  season.lots = [Lot { team: "A", number: 2 }]
  Team { ..gather_teams(season)[0], start: Start { group: 8, position: 9 } }
}

test "each measure totals the whole season" {
  team = sample_team()
  expect Measure.all.map(measure => "{measure.title} {measure.overall(team, points)}") == [
    "points 304",
    "goal difference 5",
    "goals scored 11",
    "goals conceded 6",
    "wins 3",
    "away wins 1",
    "away goals 6",
    "fair play points 12",
    "lots 2",
    "unrounded points 608",
    "position at the split 9",
    "group 8",
    "demotion 0",
  ]
}

test "halving takes points from the whole season, and none from a head-to-head total" {
  start = Start { group: 1, position: 1, halved_points: 101, lost_to_halving: 50 }
  team = Team { ..sample_team(), start }
  expect Measure.unrounded_points.overall(team, points) == 507
  expect Measure.points.overall(team, points) == 254
  expect Measure.points.head_to_head(team, points, Set.of(season_of("AC").teams)) == 111
}

test "a head-to-head total leaves out other opponents and penalties" {
  rivals = Set.of(season_of("AC").teams)
  expect Measure.points.head_to_head(sample_team(), points, rivals) == 111
  expect Measure.away_goals.head_to_head(sample_team(), points, rivals) == 4
}
