// Shows that the rules order teams consistently, so that a table whose neighbors are right is right
// all through.

import /rows { Row }
import /rules { Rules }
import /specs/procedure { Step, are_tied, first_step, is_above }
import /specs/promises {
  adds_up, are_ties_marked, are_true_rows, is_in_order, is_true_record, is_true_table,
}
import /specs/stages { Stage }
import /specs/totals { points_add_up }

pub proof fn table_is_in_order(rows: [Row], rules: Rules, stage: Stage) {
  require is_true_table(rows, rules, stage)
  claim is_in_order(rows, rules, stage)

  pairs_are_right(rows, rules, stage)

  prove every at, row in rows {
    row.position == 1 + rows.count(other => is_above(rules, stage, other.team, row.team))
  } by {
    position_counts_those_above(rows, at)
    count_same(
      rows,
      other => is_above(rules, stage, other.team, row.team),
      other => other.position < row.position,
    )
  }

  prove every at, row in rows {
    row.is_tied == any other in rows {
      other.team != row.team and are_tied(rules, stage, other.team, row.team)
    }
  } by {
    mark_is_right(rows, at, rules, stage)
  }
}

// Positions never fall from one row to the next, and say who is above whom.
pub proof fn positions_are_in_order(rows: [Row], rules: Rules, stage: Stage) {
  require is_true_table(rows, rules, stage)
  claim every at, row in rows {
    1 <= row.position <= at + 1
      and row.position == 1 + rows.count(other => is_above(rules, stage, other.team, row.team))
  }

  claim every lower in 0..rows.size {
    every upper in 0..lower { rows[upper].position <= rows[lower].position }
  }

  claim every one in rows {
    every other in rows {
      is_above(rules, stage, one.team, other.team) == (one.position < other.position)
    }
  }

  table_is_in_order(rows, rules, stage)
  pairs_are_right(rows, rules, stage)
}

pub proof fn record_adds_up(row: Row, rules: Rules, stage: Stage) {
  require is_true_record(row.record, row.team, rules.points, stage)
  claim adds_up(row.record, rules.points)

  points_add_up(stage.results, rules.points, row.team)
}

proof fn pairs_are_right(rows: [Row], rules: Rules, stage: Stage) {
  require are_true_rows(rows, rules, stage)
  claim are_numbered(rows)
  claim every lower in 0..rows.size {
    every upper in 0..lower { are_placed(rows[upper], rows[lower], rules, stage) }
  }

  claim every one in rows {
    every other in rows { agree(one, other, rules, stage) }
  }

  neighbors_are_right(rows, rules, stage)
  prove every lower in 0..rows.size {
    every upper in 0..lower { are_placed(rows[upper], rows[lower], rules, stage) }
  } by {
    pair_is_right(rows, upper, lower, rules, stage)
  }

  prove every one in rows {
    every other in rows { agree(one, other, rules, stage) }
  } by {
    has_one_verdict(first_step(stage), rules, stage, one.team, other.team)
  }
}

spec fn are_placed(upper: Row, lower: Row, rules: Rules, stage: Stage) -> Bool {
  if upper.position == lower.position {
    are_tied(rules, stage, upper.team, lower.team) and upper.team < lower.team
  } else {
    upper.position < lower.position and is_above(rules, stage, upper.team, lower.team)
  }
}

spec fn agree(one: Row, other: Row, rules: Rules, stage: Stage) -> Bool {
  is_above(rules, stage, one.team, other.team) == (one.position < other.position)
    and are_tied(rules, stage, one.team, other.team) == (one.position == other.position)
}

spec fn are_numbered(rows: [Row]) -> Bool {
  every at, row in rows {
    1 <= row.position <= at + 1
      and (row.position == at + 1 or at > 0 and row.position == rows[at - 1].position)
  }
}

proof fn neighbors_are_right(rows: [Row], rules: Rules, stage: Stage) {
  require are_true_rows(rows, rules, stage)
  claim are_numbered(rows)
  claim every at in 1..rows.size { are_placed(rows[at - 1], rows[at], rules, stage) }
}

proof fn pair_is_right(rows: [Row], upper: Int, lower: Int, rules: Rules, stage: Stage) {
  require 0 <= upper < lower < rows.size
  require every at in 1..rows.size { are_placed(rows[at - 1], rows[at], rules, stage) }
  claim are_placed(rows[upper], rows[lower], rules, stage)

  if upper + 1 < lower {
    pair_is_right(rows, upper, lower - 1, rules, stage)
    is_transitive(
      first_step(stage),
      rules,
      stage,
      rows[upper].team,
      rows[lower - 1].team,
      rows[lower].team,
    )
  }
}

proof fn position_counts_those_above(rows: [Row], at: Int) {
  require 0 <= at < rows.size, are_numbered(rows)
  require every lower in 0..rows.size {
    every upper in 0..lower { rows[upper].position <= rows[lower].position }
  }

  claim rows[at].position == 1 + rows.count(other => other.position < rows[at].position)

  spec position = rows[at].position
  if position <= at { position_counts_those_above(rows, at - 1) }
}

proof fn mark_is_right(rows: [Row], at: Int, rules: Rules, stage: Stage) {
  require 0 <= at < rows.size, are_ties_marked(rows)
  require every lower in 0..rows.size {
    every upper in 0..lower { are_placed(rows[upper], rows[lower], rules, stage) }
  }

  require every other in rows { agree(other, rows[at], rules, stage) }
  claim rows[at].is_tied == any other in rows {
    other.team != rows[at].team and are_tied(rules, stage, other.team, rows[at].team)
  }
}

// Of two teams, one is above the other or they're tied, whichever is named first.
pub proof fn has_one_verdict(step: Step, rules: Rules, stage: Stage, one: Text, other: Text) {
  decreases (max(step.tied.size, step.rivals.size), max(rules.comparisons.size - step.next, 0))
  claim identical(
    step.first_to_separate(rules, stage, one, other),
    step.first_to_separate(rules, stage, other, one),
  )
  claim not (step.puts_above(rules, stage, one, other)
    and step.puts_above(rules, stage, other, one))

  if rules.comparisons.get(step.next) is some(made) {
    spec level = step.level_on(step.score(rules, stage, one), rules, stage)
    has_one_verdict(step.then(made, rules, level), rules, stage, one, other)
  }
}

// Head-to-head results can go round in a circle, but the order that the rules give can't.
proof fn is_transitive(step: Step, rules: Rules, stage: Stage, a: Text, b: Text, c: Text) {
  decreases (max(step.tied.size, step.rivals.size), max(rules.comparisons.size - step.next, 0))

  spec first_tied = step.first_to_separate(rules, stage, a, b) is none
  spec second_tied = step.first_to_separate(rules, stage, b, c) is none

  require first_tied or step.puts_above(rules, stage, a, b)
  require second_tied or step.puts_above(rules, stage, b, c)

  claim if first_tied and second_tied {
    step.first_to_separate(rules, stage, a, c) is none
  } else {
    step.puts_above(rules, stage, a, c)
  }

  spec value = step.score(rules, stage, b)
  if rules.comparisons.get(step.next) is some(made)
      and step.score(rules, stage, a) == value
      and step.score(rules, stage, c) == value {
    is_transitive(step.then(made, rules, step.level_on(value, rules, stage)), rules, stage, a, b, c)
  }
}
