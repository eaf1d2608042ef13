// Divides a table into the rules' groups.

import ./places { Place }
import ./rules { Group, Rules }
import ./season { Season, SeasonError }
import ./tiebreak { Row }

// Checks that the season is one that the rules' groups are for.
pub fn check(rules: Rules, season: Season) fails SeasonError {
  if rules.groups.last() is some(bottom) and bottom.last != season.teams.size {
    fail SeasonError {
      message: "the groups are for {bottom.last} teams, but the season has {season.teams.size}",
    }
  }
}

// Returns the groups that the row's position is in. A tie across a boundary has more than one.
pub fn shown_for(row: Row, rows: [Row], rules: Rules) -> List<Place> {
  last = end_of_tie(row, rows)
  possible = rules.groups.filter(group => group.first <= last and row.position <= group.last)
  possible.map(group => Place { competition: group.name, is_certain: possible.size == 1 })
}

// Returns the lowest position that the row's team could have, once its tie is settled.
fn end_of_tie(row: Row, rows: [Row]) -> Int {
  rows.partition_point(other => other.position <= row.position)
}
