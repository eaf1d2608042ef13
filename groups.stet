// Divides a table into the rules' groups.

import ./places { Place }
import ./proofs/groups as lemmas { has_true_positions, is_end_of_tie, positions_are_true }
import ./rows { Row }
import ./rules { Rules }
import ./season { Start, Team }
import ./specs/promises { are_true_groups, has_true_groups, is_true_record, is_true_table }
import ./specs/splits { crosses_boundary, last_position_of, outcome_of, position_of }
import ./specs/stages { Stage, are_starts_of, are_teams_of, is_start_of }

pub fn is_group_undecided(row: Row, rows: [Row], rules: Rules) -> Bool {
  claim every stage: Stage {
    if row.position == position_of(rules, stage, row.team)
        and is_end_of_tie(last_position_of(rules, stage, row.team), row, rows) {
      result == crosses_boundary(rules, stage, row.team)
    }
  }

  last = end_of_tie(row, rows)
  rules.groups.any(group => row.position <= group.last < last)
}

pub fn starts_from(rows: [Row], rules: Rules, stage: ProofOnly<Stage>) -> Map<Text, Start> {
  proved require is_true_table(rows, rules, stage) and has_true_positions(rows, rules, stage)

  claim every name in stage.teams {
    result.get(name) is some(start) and is_start_of(start, outcome_of(rules, stage, name))
  }

  var starts = Map<Text, Start>()
  for at, row in rows {
    invariant every done in rows[..at] {
      starts.get(done.team) is some(start)
        and is_start_of(start, outcome_of(rules, stage, done.team))
    }

    starts[row.team] = start_for(row, rules)
  }

  starts
}

pub fn with_starts(teams: [Team], starts: Map<Text, Start>, stage: ProofOnly<Stage>) -> List<Team> {
  proved require are_teams_of(teams, Stage { ..stage, has_split: false, outcomes: proof_only([]) })
  proved require stage.has_split and are_starts_of(starts, stage)

  claim are_teams_of(result, stage)

  teams.map(team => Team { ..team, start: starts[team.name] })
}

fn start_for(row: Row, rules: Rules) -> Start {
  claim every stage: Stage {
    if row.position == position_of(rules, stage, row.team)
        and is_true_record(row.record, row.team, rules.points, stage) {
      is_start_of(result, outcome_of(rules, stage, row.team))
    }
  }

  at = rules.groups.find_where(group => row.position <= group.last)
    else panic("the groups hold every position")
  start = Start { group: at + 1, position: row.position }
  points = row.record.points
  carried = match rules.groups[at].halving {
    some(:rounded_up) => points.ceil_div(2)
    some(:rounded_down) => points.floor_div(2)
    none => return start
  }

  Start { ..start, halved_points: points, lost_to_halving: points - carried }
}

// Shows in each row the groups that its team could be in.
pub fn add_groups(edit rows: List<Row>, rules: Rules, stage: ProofOnly<Stage>) {
  proved require is_true_table(rows, rules, stage) and stage.teams.all_distinct(name => name)

  claim has_true_groups(rows, rules, stage)
  claim rows.size == (old rows).size
    and every at, row in rows { identical(row, Row { ..(old rows)[at], groups: row.groups }) }

  proof positions_are_true(rows, rules, stage)
  shown = rows.map(row => shown_for(row, rows, rules))
  for at, edit row in rows { row.groups = shown[at] }
}

// Returns the groups that the row's position is in. A tie across a boundary has more than one.
fn shown_for(row: Row, rows: [Row], rules: Rules) -> List<Place> {
  claim every stage: Stage {
    if row.position == position_of(rules, stage, row.team)
        and is_end_of_tie(last_position_of(rules, stage, row.team), row, rows) {
      are_true_groups(result, row.team, rules, stage)
    }
  }

  last = end_of_tie(row, rows)
  possible = rules.groups.filter(group => group.first <= last and row.position <= group.last)
  possible.map(group => Place { competition: group.name, is_certain: possible.size == 1 })
}

// Returns the lowest position that the row's team could have, once its tie is settled.
fn end_of_tie(row: Row, rows: [Row]) -> Int {
  claim every last: Int {
    if is_end_of_tie(last, row, rows) { result == last }
  }

  rows.partition_point(other => other.position <= row.position)
}
