// Ranks a league's teams by its own rules, and explains the order.

import ./eligibility { entrant_for }
import ./groups
import ./measure { Measure, PointsSystem }
import ./places { Entrant, Place }
import ./proofs/clubs { cups_are_own }
import ./proofs/demotions { demoted_are_last }
import ./proofs/groups as lemmas { groups_stay_apart, positions_are_true }
import ./proofs/harm { places_do_no_harm }
import ./proofs/order { record_adds_up, table_is_in_order }
import ./ranking { Reason, Tier, appearances, is_ranking }
import ./rules { Rules }
import ./season { Ban, Season, SeasonError, Team }
import ./specs/promises {
  adds_up, are_clubs, are_true_rows, has_true_groups, has_true_places, keeps_to_groups, is_in_order,
  is_not_overbooked, is_true_record, is_true_table, puts_demoted_last, relegates_from_the_bottom,
  rows_for, skips_nobody,
}
import ./specs/splits { current_stage }
import ./specs/stages { Stage, are_teams_of, is_team_of }
import ./specs/totals { results_add_up }
import ./specs/validity { is_valid }

// One team's line in the table.
pub data Row {
  // One more than the number of teams above it, so tied teams have the same position.
  position: Int,
  team: Text,
  is_tied: Bool,
  is_demoted: Bool,
  record: Record,
  // Why it stands above the next row. It's none in the last row, or if the two are tied.
  reason: Reason?,
  // The reason as a sentence, or that the two are tied. It's empty in the last row.
  explanation: Text = "",
  // Each of these has either one certain place, or every place that a tie leaves possible.
  groups: List<Place> = [],
  qualification: List<Place> = [],
  relegation: List<Place> = [],
}

// A team's whole season. `points` is what's left once `deducted` and `lost_to_halving` have been
// taken off.
pub data Record {
  played: Int,
  won: Int,
  drawn: Int,
  lost: Int,
  goals_scored: Int,
  goals_conceded: Int,
  deducted: Int,
  // This is negative if halving raised a total that was below zero.
  lost_to_halving: Int = 0,
  points: Int,
}

// Returns the table as the season stands, best team first. Tied teams are listed by name.
export fn standings(rules: Rules, season: Season) -> List<Row> fails SeasonError {
  spec stage = current_stage(rules, season)

  // A season is refused just if something in it makes no sense.
  claim succeeds == is_valid(rules, season)

  // Each team is there once, with its true totals, and with a true reason or a true tie below it.
  claim if succeeds { is_true_table(result, rules, stage) }

  // Every two teams stand as the rules put them, and just those that no rule separates are tied.
  claim if succeeds { is_in_order(result, rules, stage) } by {
    table_is_in_order(result, rules, stage)
  }

  // A row's points are those of its matches, less its deductions, less what halving took.
  claim if succeeds {
    every row in result { adds_up(row.record, rules.points) }
  } by {
    record_adds_up(row, rules, stage)
  }

  // Each row shows the groups that its team could be in. After the split, nobody leaves theirs.
  claim if succeeds { has_true_groups(result, rules, stage) }
  claim if succeeds and season.has_split { keeps_to_groups(result, rules, season) } by {
    groups_stay_apart(result, rules, season)
  }

  // No result lifts a demoted team above one that isn't, unless that's in a later group.
  claim if succeeds { puts_demoted_last(result, rules, season) } by {
    demoted_are_last(result, rules, season)
  }

  // However the rules restart, the call comes to an end.
  claim terminates

  // Each place goes to the next eligible team, however ties are settled, from both ends of the
  // table.
  claim if succeeds { has_true_places(result, rules, season) }

  // No place is promised twice, and nobody is passed over.
  claim if succeeds {
    is_not_overbooked(result.map(row => row.qualification), rules.qualification)
      and is_not_overbooked(result.map(row => row.relegation), rules.relegation)
      and skips_nobody(result, season)
      and relegates_from_the_bottom(result)
  }

  // Nobody is shown in a competition that it's banned from.
  claim if succeeds {
    every row in result {
      every place in row.qualification {
        not season.bans.has(Ban { team: row.team, competition: place.competition })
      }
    }
  }

  check_lots(rules, season)
  groups.check(rules, season)
  teams = if season.has_split { groups.divide(rules, season) } else { season.gather_teams() }
  eligibility.check(rules, season)
  var rows = rank_rows(rules, teams, proof_only(stage))
  for at in 1..rows.size {
    rows[at - 1].explanation = explain(rows[at - 1], rows[at].team, rules)
  }

  proof positions_are_true(rows, rules, stage)
  shown_groups = rows.map(row => groups.shown_for(row, rows, rules))
  entrants = rows.map(row => entrant_for(row.team, row.position, season))
    + season.outsiders.map(club => entrant_for(club, none, season))
  prove are_clubs(entrants, rows, season)
  proof cups_are_own(entrants, rows, season)
  qualification = places.award(rules.qualification, entrants)

  // Relegation reads the table upside down, and no cup or ban saves a team from it.
  upside_down = rows.map(row => Entrant { position: -row.position })
  relegation = places.award(rules.relegation, upside_down)
  for at, edit row in rows {
    row.groups = shown_groups[at]
    row.qualification = qualification[at]
    row.relegation = relegation[at]
  }

  proof places_do_no_harm(rows, entrants, upside_down, rules, season)
  rows
}

// A play-off that the rules don't rank by would leave its teams tied, with nothing to say why.
fn check_lots(rules: Rules, season: Season) {
  if not season.lots.is_empty() and not rules.comparisons.any(each => each.measure is :lots) {
    fail SeasonError { message: "the season has lots, but the rules don't rank by lots" }
  }
}

// Returns the rows in order, with no sentences, groups or places yet.
pub fn rank_rows(rules: Rules, teams: [Team], stage: ProofOnly<Stage>) -> List<Row> {
  proved require are_teams_of(teams, stage)

  claim is_true_table(result, rules, stage)

  rows_of(ranking.rank(rules, teams, proof_only(stage)), rules, proof_only(stage))
}

fn rows_of(tiers: [Tier], rules: Rules, stage: ProofOnly<Stage>) -> List<Row> {
  proved require is_ranking(tiers, rules, stage)
  claim is_true_table(result, rules, stage)

  var rows = List<Row>()
  for done, tier in tiers {
    invariant are_true_rows(rows, rules, stage)
    invariant every name: Text { rows_for(rows, name) == appearances(tiers[..done], name) }
    invariant every row in rows { row.position <= rows.size }
    invariant if done == 0 { rows.is_empty() } else { ends_with(rows, tiers[done - 1]) }

    spec above = rows
    position = rows.size + 1
    for at, team in tier.teams {
      invariant are_true_rows(rows, rules, stage) and rows.size == above.size + at
      invariant every name: Text {
        rows_for(rows, name)
          == rows_for(above, name) + tier.teams[..at].count(each => each.name == name)
      }

      invariant identical(rows[..above.size], above)
      invariant every added in above.size..rows.size {
        rows[added].position == position and rows[added].is_tied == (tier.teams.size > 1)
      }

      invariant if at == 0 {
        identical(rows, above)
      } else {
        rows.last() is some(last)
          and last.team == tier.teams[at - 1].name
          and if at == tier.teams.size {
            identical(last.reason, tier.reason)
          } else {
            last.reason is none
          }
      }

      rows.push(Row {
        position,
        team: team.name,
        is_tied: tier.teams.size > 1,
        is_demoted: team.is_demoted,
        record: record_of(team, rules.points),
        reason: if at == tier.teams.size - 1 { tier.reason } else { none },
      })
    }
  }

  rows
}

fn record_of(team: Team, points: PointsSystem) -> Record {
  claim every stage: Stage {
    if is_team_of(team, stage) { is_true_record(result, team.name, points, stage) }
  } by {
    results_add_up(stage.results, points, team.name)
  }

  Record {
    played: team.games.size,
    won: Measure.wins.overall(team, points),
    drawn: team.games.count(game => game.scored == game.conceded),
    lost: team.games.count(game => game.scored < game.conceded),
    goals_scored: Measure.goals_scored.overall(team, points),
    goals_conceded: Measure.goals_conceded.overall(team, points),
    deducted: team.deducted,
    lost_to_halving: team.lost_to_halving(),
    points: Measure.points.overall(team, points),
  }
}

fn explain(row: Row, next_team: Str, rules: Rules) -> Text {
  reason = row.reason else return "{row.team} is tied with {next_team}: no rule separates them."
  if reason.measure is :group {
    upper = "{row.team} is in {rules.groups[reason.value - 1].name}"
    lower = "{next_team} is in {rules.groups[reason.next_value - 1].name}"
    return "{row.team} is above {next_team} after the split: {upper}, and {lower}."
  }

  if reason.measure is :demotion {
    return "{row.team} is above {next_team} because {next_team} is demoted."
  }

  title = reason.measure.title
  comparison = match reason.among {
    some([_, _]) => "head-to-head {title}"
    some(teams) => "head-to-head {title} among {teams.join(", ")}"
    none => title
  }

  values = [reason.value, reason.next_value].map(value => words_for(value, reason.measure))
  "{row.team} is above {next_team} on {comparison}: {values.join(" to ")}."
}

// Unrounded points are counted in halves, and told as points.
fn words_for(value: Int, measure: Measure) -> Text {
  if measure is not :unrounded_points { return "{value}" }
  "{if value < 0 { "-" } else { "" }}{value.abs() / 2}{if value % 2 == 0 { "" } else { ".5" }}"
}

spec fn ends_with(rows: [Row], tier: Tier) -> Bool {
  rows.last() is some(last)
    and identical(last.reason, tier.reason)
    and tier.teams.last()?.name == last.team
}
