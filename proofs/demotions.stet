// Shows that a demotion decides between two teams before any ranking line can.

import /proofs/groups { outcome_is_kept }
import /proofs/order { positions_are_in_order }
import /rows { Row }
import /rules { Rules }
import /season { Season }
import /specs/procedure { deciding_step, is_above }
import /specs/promises { is_true_table, must_be_below, puts_demoted_last, rows_for }
import /specs/splits { current_stage, first_stage, outcome_of }
import /specs/stages { Stage, has_demotion }

pub proof fn demoted_are_last(rows: [Row], rules: Rules, season: Season) {
  spec stage = current_stage(rules, season)

  require is_true_table(rows, rules, stage)

  claim puts_demoted_last(rows, rules, season)

  positions_are_in_order(rows, rules, stage)
  prove every row in rows { season.teams.has(row.team) } by { prove rows_for(rows, row.team) > 0 }
  prove every row in rows {
    if season.has_split {
      stage.outcome(row.team) == outcome_of(rules, first_stage(season), row.team)
    }
  } by {
    if season.has_split { outcome_is_kept(rules, season, row.team) }
  }

  prove every row in rows {
    every other in rows {
      if must_be_below(row, other, rules, season) {
        is_decided_by_demotion(rules, stage, other.team, row.team)
      }
    }
  } by {
    if must_be_below(row, other, rules, season) {
      demotion_decides(rules, stage, other.team, row.team)
    }
  }
}

spec fn is_decided_by_demotion(rules: Rules, stage: Stage, upper: Text, lower: Text) -> Bool {
  is_above(rules, stage, upper, lower)
    and deciding_step(rules, stage, upper, lower) is some(step)
    and step.next == if rules.groups.is_empty() { 0 } else { 1 }
}

proof fn demotion_decides(rules: Rules, stage: Stage, upper: Text, lower: Text) {
  require stage.teams.has(lower), stage.outcome(upper).group == stage.outcome(lower).group
  require has_demotion(stage.penalties, lower), not has_demotion(stage.penalties, upper)
  claim is_decided_by_demotion(rules, stage, upper, lower)
}
