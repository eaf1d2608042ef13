// Claims that compare two tables.

part proofs/input_order

import ./measure { Measure, PointsSystem }
import ./procedure { Step, are_tied, deciding_step, first_step, is_above }
import ./promises {
  comes_before, is_first_reason, is_in_order, is_true_reason, is_true_record, is_true_table,
}
import ./proofs/order { has_one_verdict }
import ./ranking { Reason }
import ./rules { Rules }
import ./season { Season, Stage }
import ./tiebreak { Row, standings }
import ./totals { meetings_of, total }

// The order of the input changes no row's team, position, tie, record or reason. Nor do the bans,
// cup winners and outsiders, which may be different altogether.
pub proof fn input_order_is_ignored(rules: Rules, season: Season, shuffled: Season) {
  require is_shuffled(season.as_stage(), shuffled.as_stage())
  claim if standings(rules, season) succeeds and standings(rules, shuffled) succeeds {
    are_ranked_alike(standings(rules, season), standings(rules, shuffled))
  } by {
    tables_agree(
      standings(rules, season),
      standings(rules, shuffled),
      rules,
      season.as_stage(),
      shuffled.as_stage(),
    )
  }
}

spec fn is_shuffled(stage: Stage, shuffled: Stage) -> Bool {
  is_permutation(stage.teams, shuffled.teams)
    and is_permutation(stage.results, shuffled.results)
    and is_permutation(stage.penalties, shuffled.penalties)
    and is_permutation(stage.lots, shuffled.lots)
}

spec fn are_ranked_alike(rows: [Row], others: [Row]) -> Bool {
  rows.size == others.size and every at, row in rows {
    row.team == others[at].team
      and row.position == others[at].position
      and row.is_tied == others[at].is_tied
      and row.record == others[at].record
      and row.reason == others[at].reason
  }
}
