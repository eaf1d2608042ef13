// Shows that the table at the split fills each group exactly, and that the groups then stay apart.

import /proofs/order { positions_are_in_order }
import /rows { Row }
import /rules { Rules }
import /season { Season }
import /specs/procedure { is_above }
import /specs/promises { has_true_groups, is_in_group, is_true_table, keeps_to_groups, rows_for }
import /specs/splits {
  crosses_boundary, current_stage, first_stage, groups_between, last_position_of, outcome_of,
  position_of,
}
import /specs/stages { Stage }

// True if the rows are the stage's teams, and each row's tie begins and ends where the rules say.
pub spec fn has_true_positions(rows: [Row], rules: Rules, stage: Stage) -> Bool {
  is_permutation(rows.map(row => row.team), stage.teams) and every at, row in rows {
    row.position == position_of(rules, stage, row.team)
      and 1 <= row.position <= at + 1
      and is_end_of_tie(last_position_of(rules, stage, row.team), row, rows)
  }
}

pub spec fn is_end_of_tie(last: Int, row: Row, rows: [Row]) -> Bool {
  0 <= last <= rows.size
    and every at, other in rows { (other.position <= row.position) == (at < last) }
}

pub proof fn positions_are_true(rows: [Row], rules: Rules, stage: Stage) {
  require is_true_table(rows, rules, stage), stage.teams.all_distinct(name => name)
  claim has_true_positions(rows, rules, stage)

  spec names = rows.map(row => row.team)
  prove every name in names + stage.teams {
    names.count_of(name) == stage.teams.count_of(name)
  } by {
    prove rows_for(rows, name) == names.count_of(name)
  }

  prove is_permutation(names, stage.teams)
  positions_are_in_order(rows, rules, stage)
  prove every row in rows { row.position == position_of(rules, stage, row.team) } by {
    prove names.count(other => is_above(rules, stage, other, row.team))
      == stage.teams.count(other => is_above(rules, stage, other, row.team))
  }

  prove every row in rows {
    is_end_of_tie(last_position_of(rules, stage, row.team), row, rows)
  } by {
    prove names.count(other => not is_above(rules, stage, row.team, other))
      == stage.teams.count(other => not is_above(rules, stage, row.team, other))
    tie_ends(rows, row)
  }
}

proof fn tie_ends(rows: [Row], row: Row) {
  require every lower in 0..rows.size {
    every upper in 0..lower { rows[upper].position <= rows[lower].position }
  }

  claim is_end_of_tie(rows.count(other => other.position <= row.position), row, rows)

  if not rows.is_empty() { tie_ends(rows[..rows.size - 1], row) }
}

pub proof fn outcome_is_kept(rules: Rules, season: Season, name: Text) {
  require season.has_split, season.teams.has(name)
  claim current_stage(rules, season).outcome(name) == outcome_of(rules, first_stage(season), name)
}

// True if every team has a group, and each group has as many teams as its line says.
pub spec fn are_groups_full(rules: Rules, stage: Stage) -> Bool {
  opaque

  (every name in stage.teams { 1 <= stage.outcome(name).group <= rules.groups.size })
    and every at, group in rules.groups {
      stage.teams.count(name => stage.outcome(name).group <= at + 1) == group.last
    }
}

pub proof fn groups_are_full(rows: [Row], rules: Rules, first: Stage, stage: Stage) {
  require has_true_positions(rows, rules, first), identical(first.teams, stage.teams)
  require rules.groups.last()?.last == first.teams.size
  require every name in first.teams {
    stage.outcome(name) == outcome_of(rules, first, name)
      and not crosses_boundary(rules, first, name)
  }

  claim are_groups_full(rules, stage)

  spec names = rows.map(row => row.team)
  prove every row in rows { first.teams.has(row.team) }
  prove every name in stage.teams { 1 <= stage.outcome(name).group <= rules.groups.size } by {
    prove names.has(name)
  }

  prove every number, group in rules.groups {
    stage.teams.count(name => stage.outcome(name).group <= number + 1) == group.last
  } by {
    prove every at, name in names {
      (stage.outcome(name).group <= number + 1) == (at < group.last)
    } by {
      prove (rows[at].position <= group.last) == (at < group.last)
    }

    prove names[..group.last].count(name => stage.outcome(name).group <= number + 1) == group.last
    prove names[group.last..].count(name => stage.outcome(name).group <= number + 1) == 0
    prove names.count(name => stage.outcome(name).group <= number + 1) == group.last
  }
}

proof fn stays_in_group(rules: Rules, stage: Stage, name: Text) {
  require stage.has_split, are_groups_full(rules, stage), stage.teams.has(name)

  spec number = stage.outcome(name).group
  claim rules.groups.get(number - 1) is some(group)
    and group.first <= position_of(rules, stage, name)
    and last_position_of(rules, stage, name) <= group.last

  // The group is the first comparison, so only the team's own group can change its position.
  prove every other in stage.teams {
    (if stage.outcome(other).group < number { is_above(rules, stage, other, name) })
      and if stage.outcome(other).group > number { is_above(rules, stage, name, other) }
  }
}

proof fn one_group_is_between(rules: Rules, at: Int, first: Int, last: Int) {
  require 0 <= at < rules.groups.size,
    rules.groups[at].first <= first <= last <= rules.groups[at].last
  claim groups_between(rules, first, last) == [rules.groups[at]]

  spec groups = rules.groups
  prove groups[..at].filter(group => group.first <= last and first <= group.last).is_empty()
  prove groups[at + 1..].filter(group => group.first <= last and first <= group.last).is_empty()
}

pub proof fn groups_stay_apart(rows: [Row], rules: Rules, season: Season) {
  spec stage = current_stage(rules, season)

  require season.has_split, season.teams.all_distinct(name => name), are_groups_full(rules, stage)
  require is_true_table(rows, rules, stage), has_true_groups(rows, rules, stage)

  claim keeps_to_groups(rows, rules, season)

  positions_are_true(rows, rules, stage)
  prove every row in rows { season.teams.has(row.team) } by { prove rows_for(rows, row.team) > 0 }
  prove every row in rows {
    stage.outcome(row.team) == outcome_of(rules, first_stage(season), row.team)
  } by {
    outcome_is_kept(rules, season, row.team)
  }

  prove every row in rows { is_in_group(row, stage.outcome(row.team).group, rules) } by {
    stays_in_group(rules, stage, row.team)
    one_group_is_between(
      rules,
      stage.outcome(row.team).group - 1,
      position_of(rules, stage, row.team),
      last_position_of(rules, stage, row.team),
    )
  }
}
