// Turns the ranking into the rows of a table, each with its position and record.

import ./measure { Measure, PointsSystem }
import ./places { Place }
import ./ranking { Reason, Tier, appearances, is_ranking }
import ./rules { Rules }
import ./season { Team }
import ./specs/promises { are_true_rows, is_true_record, is_true_table, rows_for }
import ./specs/stages { Stage, are_teams_of, is_team_of }
import ./specs/totals { results_add_up }

// One team's line in the table.
pub data Row {
  // One more than the number of teams above it, so tied teams have the same position.
  position: Int,
  team: Text,
  is_tied: Bool,
  is_demoted: Bool,
  record: Record,
  // Why it stands above the next row. It's none in the last row, or if the two are tied.
  reason: Reason?,
  // The reason as a sentence, or that the two are tied. It's empty in the last row.
  explanation: Text = "",
  // Each of these has either one certain place, or every place that a tie leaves possible.
  groups: List<Place> = [],
  qualification: List<Place> = [],
  relegation: List<Place> = [],
}

// A team's whole season. `points` is what's left once `deducted` and `lost_to_halving` have been
// taken off.
pub data Record {
  played: Int,
  won: Int,
  drawn: Int,
  lost: Int,
  goals_scored: Int,
  goals_conceded: Int,
  deducted: Int,
  // This is negative if halving raised a total that was below zero.
  lost_to_halving: Int = 0,
  points: Int,
}

// Returns the rows in order, with no sentences, groups or places yet.
pub fn rank_rows(rules: Rules, teams: [Team], stage: ProofOnly<Stage>) -> List<Row> {
  proved require are_teams_of(teams, stage)

  claim is_true_table(result, rules, stage)

  rows_of(ranking.rank(rules, teams, proof_only(stage)), rules, proof_only(stage))
}

fn rows_of(tiers: [Tier], rules: Rules, stage: ProofOnly<Stage>) -> List<Row> {
  proved require is_ranking(tiers, rules, stage)
  claim is_true_table(result, rules, stage)

  var rows = List<Row>()
  for done, tier in tiers {
    invariant are_true_rows(rows, rules, stage)
    invariant every name: Text { rows_for(rows, name) == appearances(tiers[..done], name) }
    invariant every row in rows { row.position <= rows.size }
    invariant if done == 0 { rows.is_empty() } else { ends_with(rows, tiers[done - 1]) }

    spec above = rows
    position = rows.size + 1
    for at, team in tier.teams {
      invariant are_true_rows(rows, rules, stage) and rows.size == above.size + at
      invariant every name: Text {
        rows_for(rows, name)
          == rows_for(above, name) + tier.teams[..at].count(each => each.name == name)
      }

      invariant identical(rows[..above.size], above)
      invariant every added in above.size..rows.size {
        rows[added].position == position and rows[added].is_tied == (tier.teams.size > 1)
      }

      invariant if at == 0 {
        identical(rows, above)
      } else {
        rows.last() is some(last)
          and last.team == tier.teams[at - 1].name
          and if at == tier.teams.size {
            identical(last.reason, tier.reason)
          } else {
            last.reason is none
          }
      }

      rows.push(Row {
        position,
        team: team.name,
        is_tied: tier.teams.size > 1,
        is_demoted: team.is_demoted,
        record: record_of(team, rules.points),
        reason: if at == tier.teams.size - 1 { tier.reason } else { none },
      })
    }
  }

  rows
}

fn record_of(team: Team, points: PointsSystem) -> Record {
  claim every stage: Stage {
    if is_team_of(team, stage) { is_true_record(result, team.name, points, stage) }
  } by {
    results_add_up(stage.results, points, team.name)
  }

  Record {
    played: team.games.size,
    won: Measure.wins.overall(team, points),
    drawn: team.games.count(game => game.scored == game.conceded),
    lost: team.games.count(game => game.scored < game.conceded),
    goals_scored: Measure.goals_scored.overall(team, points),
    goals_conceded: Measure.goals_conceded.overall(team, points),
    deducted: team.deducted,
    lost_to_halving: team.lost_to_halving(),
    points: Measure.points.overall(team, points),
  }
}

spec fn ends_with(rows: [Row], tier: Tier) -> Bool {
  rows.last() is some(last)
    and identical(last.reason, tier.reason)
    and tier.teams.last()?.name == last.team
}
