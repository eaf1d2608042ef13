// Ranks a league's teams by its own rules, and explains the order.

import ./eligibility { entrant_for }
import ./measure { Measure, PointsSystem }
import ./places { Entrant, Place }
import ./ranking { Reason, Tier }
import ./rules { Rules }
import ./season { Season, SeasonError, Team }

// One team's line in the table.
pub data Row {
  // One more than the number of teams above it, so tied teams have the same position.
  position: Int,
  team: Text,
  is_tied: Bool,
  record: Record,
  // Why it stands above the next row. It's none in the last row, or if the two are tied.
  reason: Reason?,
  // The reason as a sentence, or that the two are tied. It's empty in the last row.
  explanation: Text = "",
  // Each of these has either one certain place, or every place that a tie leaves possible.
  qualification: List<Place> = [],
  relegation: List<Place> = [],
}

// A team's whole season. `points` is what's left once `deducted` has been taken off.
pub data Record {
  played: Int,
  won: Int,
  drawn: Int,
  lost: Int,
  goals_scored: Int,
  goals_conceded: Int,
  deducted: Int,
  points: Int,
}

// Returns the table as the season stands, best team first. Tied teams are listed by name.
export fn standings(rules: Rules, season: Season) -> List<Row> fails SeasonError {
  tiers = ranking.rank(rules, season)
  eligibility.check(rules, season)
  var rows = rows_of(tiers, rules.points)

  entrants = rows.map(row => entrant_for(row.team, row.position, season))
    + season.outsiders.map(club => entrant_for(club, none, season))
  qualification = places.award(rules.qualification, entrants)

  // Relegation reads the table upside down, and no cup or ban saves a team from it.
  relegation = places.award(rules.relegation, rows.map(row => Entrant { position: -row.position }))
  for at, edit row in rows {
    row.qualification = qualification[at]
    row.relegation = relegation[at]
  }

  for at in 1..rows.size {
    rows[at - 1].explanation = explain(rows[at - 1], rows[at].team)
  }

  rows
}

fn rows_of(tiers: [Tier], points: PointsSystem) -> List<Row> {
  var rows = List<Row>()
  for tier in tiers {
    position = rows.size + 1
    for at, team in tier.teams {
      rows.push(Row {
        position,
        team: team.name,
        is_tied: tier.teams.size > 1,
        record: record_of(team, points),
        reason: if at == tier.teams.size - 1 { tier.reason } else { none },
      })
    }
  }

  rows
}

fn record_of(team: Team, points: PointsSystem) -> Record {
  Record {
    played: team.games.size,
    won: Measure.wins.overall(team, points),
    drawn: team.games.count(game => game.scored == game.conceded),
    lost: team.games.count(game => game.scored < game.conceded),
    goals_scored: Measure.goals_scored.overall(team, points),
    goals_conceded: Measure.goals_conceded.overall(team, points),
    deducted: team.deducted,
    points: Measure.points.overall(team, points),
  }
}

fn explain(row: Row, next_team: Str) -> Text {
  reason = row.reason else return "{row.team} is tied with {next_team}: no rule separates them."
  title = reason.measure.title
  comparison = match reason.among {
    some([_, _]) => "head-to-head {title}"
    some(teams) => "head-to-head {title} among {teams.join(", ")}"
    none => title
  }

  "{row.team} is above {next_team} on {comparison}: {reason.value} to {reason.next_value}."
}
