// Defines what it means for a table's order to be right. Only claims use this.

import ./ranking { Reason }
import ./rules { Comparison, Rules }
import ./season { Season }
import ./totals { total }

// True if `reason` is a true reason, under the rules, for `upper` to stand above `lower`.
pub spec fn is_true_reason(
  reason: Reason,
  rules: Rules,
  season: Season,
  upper: Text,
  lower: Text,
) -> Bool {
  Reason { line, measure, among, value, next_value } = reason
  value == total(season, rules.points, upper, measure, among)
    and next_value == total(season, rules.points, lower, measure, among)
    and (if measure.is_more_better { value > next_value } else { value < next_value })
    and (among is not some(names) or names.has(upper) and names.has(lower))
    and (any comparison in rules.comparisons {
      comparison.line == line
        and comparison.measure == measure
        and comparison.is_head_to_head == (among is not none)
    })
    and every comparison in rules.comparisons {
      comparison.line >= line or is_level(comparison, rules, season, upper, lower)
    }
}

// True if none of the rules' first `count` comparisons separates the two teams overall.
pub spec fn are_level(count: Int, rules: Rules, season: Season, one: Text, other: Text) -> Bool {
  every at, comparison in rules.comparisons {
    at >= count or is_level(comparison, rules, season, one, other)
  }
}

// This says nothing of a head-to-head comparison or of lots, which depend on who else is tied.
spec fn is_level(
  comparison: Comparison,
  rules: Rules,
  season: Season,
  one: Text,
  other: Text,
) -> Bool {
  comparison.is_head_to_head
    or comparison.measure is :lots
    or total(season, rules.points, one, comparison.measure, none)
      == total(season, rules.points, other, comparison.measure, none)
}
