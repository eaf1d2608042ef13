// Divides a table into the rules' groups.

import ./places { Place }
import ./proofs/groups as lemmas {
  are_groups_full, groups_are_full, has_true_positions, is_end_of_tie, outcome_is_kept,
  positions_are_true,
}
import ./rows { Row, rank_rows }
import ./rules { Rules }
import ./season { MatchResult, Season, SeasonError, Start, Team }
import ./specs/promises { are_true_groups, is_true_record, is_true_table }
import ./specs/splits {
  crosses_boundary, current_stage, first_stage, last_position_of, outcome_of, position_of,
}
import ./specs/stages { Stage, are_starts_of, are_teams_of, is_start_of }
import ./specs/validity { can_be_divided, suits_groups }

// Checks that the season is one that the rules' groups are for.
pub fn check(rules: Rules, season: Season) fails SeasonError {
  claim succeeds == suits_groups(rules, season)

  if rules.groups.last() is some(bottom) and bottom.last != season.teams.size {
    fail SeasonError {
      message: "the groups are for {bottom.last} teams, but the season has {season.teams.size}",
    }
  }

  if not season.has_split {
    check_nothing_is_marked(season)
  } else if rules.groups.is_empty() {
    fail SeasonError { message: "the season has split, but the rules have no groups" }
  }
}

fn check_nothing_is_marked(season: Season) {
  if season.results.first_where(played => played.is_after_split) is some(played) {
    fail too_early("{played.home} v {played.away}")
  }

  if season.penalties.first_where(penalty => penalty.is_after_split) is some(penalty) {
    fail too_early("penalty for {penalty.team}")
  }

  if season.lots.first_where(lot => lot.is_after_split) is some(lot) {
    fail too_early("lot for {lot.team}")
  }
}

fn too_early(entry: Str) -> SeasonError {
  SeasonError { message: "{entry}: it's from after the split, but the season hasn't split" }
}

// Returns the teams of a season that has split, each with its start from the table at the split.
pub fn divide(rules: Rules, season: Season) -> List<Team> fails SeasonError {
  spec first = first_stage(season)
  spec stage = current_stage(rules, season)

  proved require season.has_split and suits_groups(rules, season)

  claim succeeds == can_be_divided(rules, season)
  claim if succeeds {
    are_teams_of(result, stage) and are_groups_full(rules, stage)
  }

  rows = rank_rows(rules, season.at_split().gather_teams(), proof_only(first))
  proof positions_are_true(rows, rules, first)
  teams = season.within_groups().gather_teams()
  check_boundaries(rows, rules, proof_only(first))
  prove every name in season.teams { stage.outcome(name) == outcome_of(rules, first, name) } by {
    outcome_is_kept(rules, season, name)
  }

  proof groups_are_full(rows, rules, first, stage)
  starts = starts_from(rows, rules, proof_only(first))
  check_results(season.results, starts, proof_only(stage))
  with_starts(teams, starts, proof_only(stage))
}

fn check_results(results: [MatchResult], starts: Map<Text, Start>, stage: ProofOnly<Stage>)
    fails SeasonError {
  proved require are_starts_of(starts, stage)
  proved require every played in results {
    stage.teams.has(played.home) and stage.teams.has(played.away)
  }

  claim succeeds == every played in results {
    if played.is_after_split {
      stage.outcome(played.home).group == stage.outcome(played.away).group
    }
  }

  for played in results {
    if played.is_after_split and starts[played.home].group != starts[played.away].group {
      fail SeasonError {
        message: "{played.home} v {played.away}: the teams are in different groups after the split",
      }
    }
  }
}

fn with_starts(teams: [Team], starts: Map<Text, Start>, stage: ProofOnly<Stage>) -> List<Team> {
  proved require are_teams_of(teams, Stage { ..stage, has_split: false, outcomes: proof_only([]) })
  proved require stage.has_split and are_starts_of(starts, stage)

  claim are_teams_of(result, stage)

  teams.map(team => Team { ..team, start: starts[team.name] })
}

fn check_boundaries(rows: [Row], rules: Rules, stage: ProofOnly<Stage>) fails SeasonError {
  proved require has_true_positions(rows, rules, stage)

  claim succeeds == every name in stage.teams { not crosses_boundary(rules, stage, name) }

  undecided = rows.filter(row => crosses_a_boundary(row, rows, rules))
  if undecided.is_empty() { return }
  ties = undecided.chunks_by(row => row.position).map(tie => tie.map(row => row.team).join(", "))
  fail SeasonError { message: "a tie at the split crosses a group's boundary: {ties.join("; ")}" }
}

fn crosses_a_boundary(row: Row, rows: [Row], rules: Rules) -> Bool {
  claim every stage: Stage {
    if row.position == position_of(rules, stage, row.team)
        and is_end_of_tie(last_position_of(rules, stage, row.team), row, rows) {
      result == crosses_boundary(rules, stage, row.team)
    }
  }

  last = end_of_tie(row, rows)
  rules.groups.any(group => row.position <= group.last < last)
}

fn starts_from(rows: [Row], rules: Rules, stage: ProofOnly<Stage>) -> Map<Text, Start> {
  proved require is_true_table(rows, rules, stage) and has_true_positions(rows, rules, stage)

  claim every name in stage.teams {
    result.get(name) is some(start) and is_start_of(start, outcome_of(rules, stage, name))
  }

  var starts = Map<Text, Start>()
  for at, row in rows {
    invariant every done in rows[..at] {
      starts.get(done.team) is some(start)
        and is_start_of(start, outcome_of(rules, stage, done.team))
    }

    starts[row.team] = start_for(row, rules)
  }

  starts
}

fn start_for(row: Row, rules: Rules) -> Start {
  claim every stage: Stage {
    if row.position == position_of(rules, stage, row.team)
        and is_true_record(row.record, row.team, rules.points, stage) {
      is_start_of(result, outcome_of(rules, stage, row.team))
    }
  }

  at = rules.groups.find_where(group => row.position <= group.last)
    else panic("the groups hold every position")
  start = Start { group: at + 1, position: row.position }
  points = row.record.points
  carried = match rules.groups[at].halving {
    some(:rounded_up) => points.ceil_div(2)
    some(:rounded_down) => points.floor_div(2)
    none => return start
  }

  Start { ..start, halved_points: points, lost_to_halving: points - carried }
}

// Returns the groups that the row's position is in. A tie across a boundary has more than one.
pub fn shown_for(row: Row, rows: [Row], rules: Rules) -> List<Place> {
  claim every stage: Stage {
    if row.position == position_of(rules, stage, row.team)
        and is_end_of_tie(last_position_of(rules, stage, row.team), row, rows) {
      are_true_groups(result, row.team, rules, stage)
    }
  }

  last = end_of_tie(row, rows)
  possible = rules.groups.filter(group => group.first <= last and row.position <= group.last)
  possible.map(group => Place { competition: group.name, is_certain: possible.size == 1 })
}

// Returns the lowest position that the row's team could have, once its tie is settled.
fn end_of_tie(row: Row, rows: [Row]) -> Int {
  claim every last: Int {
    if is_end_of_tie(last, row, rows) { result == last }
  }

  rows.partition_point(other => other.position <= row.position)
}
