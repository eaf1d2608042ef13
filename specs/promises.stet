// Defines what it means for a table to be right. Only claims use this.

import ../measure { PointsSystem }
import ../places { Entrant, Place }
import ../ranking { Reason }
import ../rows { Record, Row }
import ../rules { Allocation, Comparison, Rules }
import ../season { Ban, Season }
import ./procedure { are_tied, deciding_step, is_above, waits_for_split }
import ./runs { are_true_places, offers_of }
import ./splits { first_stage, groups_between, last_position_of, outcome_of, position_of }
import ./stages { Stage, deducted_from, has_demotion }
import ./totals { draws_of, losses_of, total }

// True if `reason` is a true reason, under the rules, for `upper` to stand above `lower`.
pub spec fn is_true_reason(
  reason: Reason,
  rules: Rules,
  stage: Stage,
  upper: Text,
  lower: Text,
) -> Bool {
  Reason { line, measure, among, value, next_value } = reason
  value == total(stage, rules.points, upper, measure, among)
    and next_value == total(stage, rules.points, lower, measure, among)
    and (if measure.is_more_better { value > next_value } else { value < next_value })
    and (among is not some(names) or names.has(upper) and names.has(lower))
    and (any comparison in rules.comparisons {
      cited_line(comparison, value, rules) == line
        and comparison.measure == measure
        and comparison.is_head_to_head == (among is not none)
    })
    // Groups are compared first, wherever their lines are.
    and (measure is :group or are_level_above_line(line, rules, stage, upper, lower))
}

// Returns the line that a reason gives, where `value` is the upper team's.
pub spec fn cited_line(comparison: Comparison, value: Int, rules: Rules) -> Int {
  if comparison.measure is :group {
    rules.groups.get(value - 1)?.line else 0
  } else {
    comparison.line
  }
}

// True if `reason` names the first comparison that separates the two teams, and if that's
// head-to-head, just the teams that were tied when its line began or restarted.
pub spec fn is_first_reason(
  reason: Reason,
  rules: Rules,
  stage: Stage,
  upper: Text,
  lower: Text,
) -> Bool {
  opaque

  step = deciding_step(rules, stage, upper, lower) else return false
  comparison = rules.comparisons.get(step.next) else return false
  reason.line == cited_line(comparison, reason.value, rules)
    and reason.measure == comparison.measure
    and match reason.among {
      some(names) => comparison.is_head_to_head and names == step.rivals
      none => not comparison.is_head_to_head
    }
}

// True if none of the rules' first `count` comparisons separates the two teams overall.
//
// This is a check on `are_tied`, which implies it only if procedure.stet is right. That file skips
// and restarts much as the code does, so both could pass over a comparison by the same slip. This
// follows no steps, and would then fail.
pub spec fn are_level(count: Int, rules: Rules, stage: Stage, one: Text, other: Text) -> Bool {
  every at, comparison in rules.comparisons {
    at >= count or is_level(comparison, rules, stage, one, other)
  }
}

// True if no line above this one separates the two teams overall. It's the same check on
// `is_first_reason`.
spec fn are_level_above_line(
  line: Int,
  rules: Rules,
  stage: Stage,
  one: Text,
  other: Text,
) -> Bool {
  every comparison in rules.comparisons {
    comparison.line >= line or is_level(comparison, rules, stage, one, other)
  }
}

// This says nothing of a head-to-head comparison or of lots, which depend on who else is tied.
spec fn is_level(
  comparison: Comparison,
  rules: Rules,
  stage: Stage,
  one: Text,
  other: Text,
) -> Bool {
  comparison.is_head_to_head
    or comparison.measure is :lots
    or waits_for_split(comparison, stage)
    or total(stage, rules.points, one, comparison.measure, none)
      == total(stage, rules.points, other, comparison.measure, none)
}

// True if each team has one row, with its true totals, and each row rightly follows the one above.
pub spec fn is_true_table(rows: [Row], rules: Rules, stage: Stage) -> Bool {
  (every name: Text {
    rows_for(rows, name) == if stage.teams.has(name) { 1 } else { 0 }
  })
    and are_true_rows(rows, rules, stage)
    and are_ties_marked(rows)
    and (rows.last() is not some(bottom) or bottom.reason is none)
}

// True if every two rows, and not just neighbors, stand as the rules put them, and the positions
// and the marks for ties follow from that.
pub spec fn is_in_order(rows: [Row], rules: Rules, stage: Stage) -> Bool {
  opaque

  (every lower in 0..rows.size {
    every upper in 0..lower {
      comes_before(rules, stage, rows[upper].team, rows[lower].team)
    }
  })
    and every row in rows {
      row.position == 1 + rows.count(other => is_above(rules, stage, other.team, row.team))
        and row.is_tied == any other in rows {
          other.team != row.team and are_tied(rules, stage, other.team, row.team)
        }
    }
}

pub spec fn comes_before(rules: Rules, stage: Stage, one: Text, other: Text) -> Bool {
  is_above(rules, stage, one, other) or are_tied(rules, stage, one, other) and one < other
}

// True if just those rows are marked as tied that share their position with a neighbor.
pub spec fn are_ties_marked(rows: [Row]) -> Bool {
  every at, row in rows {
    row.is_tied
      == (at > 0 and rows[at - 1].position == row.position
        or at + 1 < rows.size and rows[at + 1].position == row.position)
  }
}

pub spec fn rows_for(rows: [Row], name: Text) -> Int {
  rows.map(row => row.team).count(team => team == name)
}

pub spec fn are_true_rows(rows: [Row], rules: Rules, stage: Stage) -> Bool {
  every at, row in rows {
    is_true_record(row.record, row.team, rules.points, stage)
      and row.is_demoted == has_demotion(stage.penalties, row.team)
      and if at == 0 { row.position == 1 } else { follows(row, at, rows[at - 1], rules, stage) }
  }
}

pub spec fn is_true_record(record: Record, name: Text, points: PointsSystem, stage: Stage) -> Bool {
  opaque

  record.points == total(stage, points, name, :points, none)
    and record.won == total(stage, points, name, :wins, none)
    and record.goals_scored == total(stage, points, name, :goals_scored, none)
    and record.goals_conceded == total(stage, points, name, :goals_conceded, none)
    and record.drawn == draws_of(stage.results, name)
    and record.lost == losses_of(stage.results, name)
    and record.played == record.won + record.drawn + record.lost
    and record.deducted == deducted_from(stage.penalties, name)
    and record.lost_to_halving == stage.outcome(name).lost_to_halving
}

// True if `row`, which has `at` rows before it, is rightly below `above` or tied with it.
spec fn follows(row: Row, at: Int, above: Row, rules: Rules, stage: Stage) -> Bool {
  if above.reason is some(reason) {
    row.position == at + 1
      and is_true_reason(reason, rules, stage, above.team, row.team)
      and is_first_reason(reason, rules, stage, above.team, row.team)
  } else {
    row.position == above.position
      and row.is_tied
      and above.is_tied
      and above.team < row.team
      and are_tied(rules, stage, above.team, row.team)
      and are_level(rules.comparisons.size, rules, stage, above.team, row.team)
  }
}

// True if the row's points are those of its matches, less its deductions, less what halving took.
pub spec fn adds_up(record: Record, points: PointsSystem) -> Bool {
  record.points
    == record.won * points.win
      + record.drawn * points.draw
      + record.lost * points.loss
      - record.deducted
      - record.lost_to_halving
}

// True if just the teams that a penalty demotes are marked, and each is below every team that
// isn't, or after the split, every one in its group. If one of those is next above it, that's the
// reason.
pub spec fn puts_demoted_last(rows: [Row], rules: Rules, season: Season) -> Bool {
  opaque

  (every row in rows {
    row.is_demoted
      == season.penalties.any(penalty => penalty.team == row.team and penalty.is_demotion)
  })
    and (every row in rows {
      every other in rows {
        if must_be_below(row, other, rules, season) { row.position > other.position }
      }
    })
    and every at in 1..rows.size {
      if must_be_below(rows[at], rows[at - 1], rules, season) {
        rows[at - 1].reason == Reason { line: 0, measure: :demotion, value: 0, next_value: 1 }
      }
    }
}

// True if just the first is demoted, and no split has put the two in different groups.
pub spec fn must_be_below(row: Row, other: Row, rules: Rules, season: Season) -> Bool {
  row.is_demoted
    and not other.is_demoted
    and if season.has_split {
      outcome_of(rules, first_stage(season), row.team).group
        == outcome_of(rules, first_stage(season), other.team).group
    }
}

// True if each row shows just the groups that its position could be in, once its tie is settled.
pub spec fn has_true_groups(rows: [Row], rules: Rules, stage: Stage) -> Bool {
  every row in rows { are_true_groups(row.groups, row.team, rules, stage) }
}

pub spec fn are_true_groups(shown: [Place], name: Text, rules: Rules, stage: Stage) -> Bool {
  opaque

  possible =
    groups_between(rules, position_of(rules, stage, name), last_position_of(rules, stage, name))
  shown.size == possible.size and every at, place in shown {
    place.competition == possible[at].name and place.is_certain == (shown.size == 1)
  }
}

// True if each team is in the group that the table at the split gives it, has lost what that
// group's halving takes, and stands above every team of a later group.
pub spec fn keeps_to_groups(rows: [Row], rules: Rules, season: Season) -> Bool {
  opaque

  every row in rows {
    outcome = outcome_of(rules, first_stage(season), row.team)
    is_in_group(row, outcome.group, rules)
      and row.record.lost_to_halving == outcome.lost_to_halving
      and every other in rows {
        if outcome.group < outcome_of(rules, first_stage(season), other.team).group {
          row.position < other.position
        }
      }
  }
}

// True if the row is certain of the group with this number, and has one of its positions.
pub spec fn is_in_group(row: Row, number: Int, rules: Rules) -> Bool {
  rules.groups.get(number - 1) is some(group)
    and row.groups is [place]
    and place.competition == group.name
    and place.is_certain
    and group.first <= row.position <= group.last
}

// True if each row shows just the places that the rules could give its team, and which are certain.
pub spec fn has_true_places(rows: [Row], rules: Rules, season: Season) -> Bool {
  (any entrants: List<Entrant> {
    are_clubs(entrants, rows, season)
      and are_shown(rows.map(row => row.qualification), rules.qualification, entrants)
  })
    and any entrants: List<Entrant> {
      are_upside_down(entrants, rows)
        and are_shown(rows.map(row => row.relegation), rules.relegation, entrants)
    }
}

pub spec fn are_shown(
  places: [List<Place>],
  allocations: [Allocation],
  entrants: [Entrant],
) -> Bool {
  every at, shown in places { are_true_places(shown, offers_of(allocations), entrants, at) }
}

// True if the entrants are the table's teams and then the outsiders, with their own cups and bans.
pub spec fn are_clubs(entrants: [Entrant], rows: [Row], season: Season) -> Bool {
  entrants.size == rows.size + season.outsiders.size and every at, entrant in entrants {
    entrant.position == rows.get(at)?.position
      and has_history_of(entrant, club_at(at, rows, season), season)
  }
}

pub spec fn club_at(at: Int, rows: [Row], season: Season) -> Text {
  row = rows.get(at) else return season.outsiders.get(at - rows.size) else ""
  row.team
}

spec fn has_history_of(entrant: Entrant, team: Text, season: Season) -> Bool {
  (every cup: Text {
    entrant.cups.has(cup)
      == season.cup_winners.any(winner => winner.cup == cup and winner.team == team)
  })
    and every competition: Text {
      entrant.bans.has(competition)
        == season.bans.any(ban => ban.team == team and ban.competition == competition)
    }
}

// True if the entrants are the table's teams, with the lowest served first and no cups or bans.
pub spec fn are_upside_down(entrants: [Entrant], rows: [Row]) -> Bool {
  entrants.size == rows.size and every at, entrant in entrants {
    entrant.position is some(position)
      and position == -rows[at].position
      and entrant.cups.is_empty()
      and entrant.bans.is_empty()
  }
}

// True if no competition has more teams that are certain of a place than it has places.
pub spec fn is_not_overbooked(places: [List<Place>], allocations: [Allocation]) -> Bool {
  every competition: Text {
    places.count(shown => shown.any(place => place.is_certain and place.competition == competition))
      <= allocations.sum(allocation => if allocation.competition == competition {
        allocation.count
      } else {
        0
      })
  }
}

// True if no team is left with nothing while a team below it, with no cup, is shown in a
// competition that both could enter.
pub spec fn skips_nobody(rows: [Row], season: Season) -> Bool {
  every upper in rows {
    every lower in rows {
      if upper.position < lower.position and upper.qualification.is_empty() {
        season.cup_winners.any(winner => winner.team == lower.team)
          or every place in lower.qualification {
            season.bans.any(ban => ban.team == upper.team and ban.competition == place.competition)
          }
      }
    }
  }
}

// True if no team is shown as going down while a team below it is safe.
pub spec fn relegates_from_the_bottom(rows: [Row]) -> Bool {
  every upper in rows {
    every lower in rows {
      if upper.position < lower.position and lower.relegation.is_empty() {
        upper.relegation.is_empty()
      }
    }
  }
}

// True if no team is shown in a competition that it's banned from.
pub spec fn keeps_to_bans(rows: [Row], season: Season) -> Bool {
  every row in rows {
    every place in row.qualification {
      not season.bans.has(Ban { team: row.team, competition: place.competition })
    }
  }
}
