// Claims that compare two tables, or two scores.

part proofs/input_order

import ./measure { Measure, PointsSystem }
import ./proofs/order { has_one_verdict }
import ./ranking { Reason }
import ./rows { Row }
import ./rules { Rules }
import ./season { Season }
import ./specs/procedure { Step, are_tied, deciding_step, first_step, is_above }
import ./specs/promises {
  comes_before, has_true_groups, keeps_to_groups, is_first_reason, is_in_order, is_true_reason,
  is_true_table, rows_for,
}
import ./specs/splits { current_stage, first_stage, last_position_of, outcome_of, position_of }
import ./specs/stages { Stage, stage_of }
import ./specs/totals { meetings_of, total, worth }
import ./tiebreak { standings }

// The order of the input changes no row's team, position, tie, demotion, record, reason or groups.
// Nor do the bans, cup winners and outsiders, which may be different altogether.
pub proof fn input_order_is_ignored(rules: Rules, season: Season, shuffled: Season) {
  require is_shuffled(stage_of(season), stage_of(shuffled)), season.has_split == shuffled.has_split
  claim if standings(rules, season) succeeds and standings(rules, shuffled) succeeds {
    are_ranked_alike(standings(rules, season), standings(rules, shuffled))
      and show_the_same_groups(standings(rules, season), standings(rules, shuffled))
  } by {
    spec rows = standings(rules, season)
    spec others = standings(rules, shuffled)
    stages_agree(rules, season, shuffled)
    tables_agree(rows, others, rules, current_stage(rules, season), current_stage(rules, shuffled))
    shown_groups_agree(
      rows,
      others,
      rules,
      current_stage(rules, season),
      current_stage(rules, shuffled),
    )
  }
}

// Two seasons that differ only in what's from after the split put each team in the same group.
pub proof fn groups_are_fixed_at_the_split(rules: Rules, season: Season, later: Season) {
  require season.has_split, later.has_split, is_shuffled(first_stage(season), first_stage(later))
  claim if standings(rules, season) succeeds and standings(rules, later) succeeds {
    show_the_same_groups(standings(rules, season), standings(rules, later))
  } by {
    splits_agree(standings(rules, season), standings(rules, later), rules, season, later)
  }
}

// Under any rules that compile, a team never earns less from a match by scoring more or conceding
// less, and a match's winner earns more than its loser.
pub proof fn better_scores_earn_no_less(rules: Rules, scored: Int, conceded: Int, is_away: Bool) {
  spec earned = worth(:points, rules.points, scored, conceded, is_away)

  claim every more: Int, fewer: Int {
    if more >= scored and fewer <= conceded {
      worth(:points, rules.points, more, fewer, is_away) >= earned
    }
  }

  claim if scored > conceded {
    earned > worth(:points, rules.points, conceded, scored, not is_away)
  }
}

spec fn is_shuffled(stage: Stage, shuffled: Stage) -> Bool {
  is_permutation(stage.teams, shuffled.teams)
    and is_permutation(stage.results, shuffled.results)
    and is_permutation(stage.penalties, shuffled.penalties)
    and is_permutation(stage.lots, shuffled.lots)
    and stage.has_split == shuffled.has_split
    and identical(stage.outcomes, shuffled.outcomes)
}

spec fn show_the_same_groups(rows: [Row], others: [Row]) -> Bool {
  every row in rows {
    every other in others {
      if row.team == other.team { row.groups == other.groups }
    }
  }
}

spec fn are_ranked_alike(rows: [Row], others: [Row]) -> Bool {
  rows.size == others.size and every at, row in rows {
    row.team == others[at].team
      and row.position == others[at].position
      and row.is_tied == others[at].is_tied
      and row.is_demoted == others[at].is_demoted
      and row.record == others[at].record
      and row.reason == others[at].reason
  }
}
