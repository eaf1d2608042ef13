// Ranks a league's teams by its own rules, and explains the order.

import ./checks { checked_teams }
import ./eligibility { add_places }
import ./explanations { add_explanations }
import ./groups { add_groups }
import ./proofs/demotions { demoted_are_last }
import ./proofs/groups as lemmas { groups_stay_apart }
import ./proofs/order { record_adds_up, table_is_in_order }
import ./rows { Row, rank_rows }
import ./rules { Rules }
import ./season { Season, SeasonError }
import ./specs/promises {
  adds_up, has_true_groups, has_true_places, is_in_order, is_not_overbooked, is_true_table,
  keeps_to_bans, keeps_to_groups, puts_demoted_last, relegates_from_the_bottom, skips_nobody,
}
import ./specs/splits { current_stage }
import ./specs/validity { is_valid }

// Returns the table as the season stands, best team first. Tied teams are listed by name.
export fn standings(rules: Rules, season: Season) -> List<Row> fails SeasonError {
  spec stage = current_stage(rules, season)

  // A season is refused just if something in it makes no sense.
  claim succeeds == is_valid(rules, season)

  // Each team is there once, with its true totals, and with a true reason or a true tie below it.
  claim if succeeds { is_true_table(result, rules, stage) }

  // Every two teams stand as the rules put them, and just those that no rule separates are tied.
  claim if succeeds { is_in_order(result, rules, stage) } by {
    table_is_in_order(result, rules, stage)
  }

  // A row's points are those of its matches, less its deductions, less what halving took.
  claim if succeeds {
    every row in result { adds_up(row.record, rules.points) }
  } by {
    record_adds_up(row, rules, stage)
  }

  // Each row shows the groups that its team could be in. After the split, nobody leaves theirs.
  claim if succeeds { has_true_groups(result, rules, stage) }
  claim if succeeds and season.has_split { keeps_to_groups(result, rules, season) } by {
    groups_stay_apart(result, rules, season)
  }

  // No result lifts a demoted team above one that isn't, unless that's in a later group.
  claim if succeeds { puts_demoted_last(result, rules, season) } by {
    demoted_are_last(result, rules, season)
  }

  // However the rules restart, the call comes to an end.
  claim terminates

  // Each place goes to the next eligible team, however ties are settled, from both ends of the
  // table.
  claim if succeeds { has_true_places(result, rules, season) }

  // No place is promised twice, and nobody is passed over.
  claim if succeeds {
    is_not_overbooked(result.map(row => row.qualification), rules.qualification)
      and is_not_overbooked(result.map(row => row.relegation), rules.relegation)
      and skips_nobody(result, season)
      and relegates_from_the_bottom(result)
  }

  // Nobody is shown in a competition that it's banned from.
  claim if succeeds { keeps_to_bans(result, season) }

  teams = checked_teams(rules, season)
  var rows = rank_rows(rules, teams, proof_only(stage))
  add_explanations(edit rows, rules)
  add_groups(edit rows, rules, proof_only(stage))
  add_places(edit rows, rules, season)
  rows
}
