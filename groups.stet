// Divides a table into the rules' groups.

import ./places { Place }
import ./rules { Group, Rules }
import ./season { Season, SeasonError, Start, Team }
import ./splits { first_stage }
import ./tiebreak { Row, rank_rows }

// Checks that the season is one that the rules' groups are for.
pub fn check(rules: Rules, season: Season) fails SeasonError {
  if rules.groups.last() is some(bottom) and bottom.last != season.teams.size {
    fail SeasonError {
      message: "the groups are for {bottom.last} teams, but the season has {season.teams.size}",
    }
  }

  if not season.has_split {
    check_nothing_is_marked(season)
  } else if rules.groups.is_empty() {
    fail SeasonError { message: "the season has split, but the rules have no groups" }
  }
}

fn check_nothing_is_marked(season: Season) {
  if season.results.first_where(played => played.is_after_split) is some(played) {
    fail too_early("{played.home} v {played.away}")
  }

  if season.penalties.first_where(penalty => penalty.is_after_split) is some(penalty) {
    fail too_early("penalty for {penalty.team}")
  }

  if season.lots.first_where(lot => lot.is_after_split) is some(lot) {
    fail too_early("lot for {lot.team}")
  }
}

fn too_early(entry: Str) -> SeasonError {
  SeasonError { message: "{entry}: it's from after the split, but the season hasn't split" }
}

// Returns the teams of a season that has split, each with its start from the table at the split.
pub fn divide(rules: Rules, season: Season) -> List<Team> fails SeasonError {
  rows = rank_rows(rules, season.at_split().gather_teams(), proof_only(first_stage(season)))
  teams = season.within_groups().gather_teams()
  check_boundaries(rows, rules)
  starts = Map.of(rows, row => (row.team, start_for(row, rules)))
  for played in season.results {
    if played.is_after_split and starts[played.home].group != starts[played.away].group {
      fail SeasonError {
        message: "{played.home} v {played.away}: the teams are in different groups after the split",
      }
    }
  }

  teams.map(team => Team { ..team, start: starts[team.name] })
}

fn check_boundaries(rows: [Row], rules: Rules) fails SeasonError {
  undecided = rows.filter(row => crosses_a_boundary(row, rows, rules))
  if undecided.is_empty() { return }
  ties = undecided.chunks_by(row => row.position).map(tie => tie.map(row => row.team).join(", "))
  fail SeasonError { message: "a tie at the split crosses a group's boundary: {ties.join("; ")}" }
}

fn crosses_a_boundary(row: Row, rows: [Row], rules: Rules) -> Bool {
  last = end_of_tie(row, rows)
  rules.groups.any(group => row.position <= group.last < last)
}

fn start_for(row: Row, rules: Rules) -> Start {
  at = rules.groups.find_where(group => row.position <= group.last)
    else panic("the groups hold every position")
  start = Start { group: at + 1, position: row.position }
  points = row.record.points
  carried = match rules.groups[at].halving {
    some(:rounded_up) => points.ceil_div(2)
    some(:rounded_down) => points.floor_div(2)
    none => return start
  }

  Start { ..start, halved_points: points, lost_to_halving: points - carried }
}

// Returns the groups that the row's position is in. A tie across a boundary has more than one.
pub fn shown_for(row: Row, rows: [Row], rules: Rules) -> List<Place> {
  last = end_of_tie(row, rows)
  possible = rules.groups.filter(group => group.first <= last and row.position <= group.last)
  possible.map(group => Place { competition: group.name, is_certain: possible.size == 1 })
}

// Returns the lowest position that the row's team could have, once its tie is settled.
fn end_of_tie(row: Row, rows: [Row]) -> Int {
  rows.partition_point(other => other.position <= row.position)
}
