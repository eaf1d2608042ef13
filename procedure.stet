// Defines which comparison decides between two teams, by following just those two through the rules
// from the start. It reads the caller's season directly, and only claims use it.

import ./rules { Comparison, Rules }
import ./season { Season, has_lot }
import ./totals { meetings_of, total }

// A point in the rules that some teams have reached while still level. Both lists are by name.
pub spec data Step {
  tied: [Text],
  // The teams that were tied when the line began, or last restarted.
  rivals: [Text],
  // The position of the comparison that comes next.
  next: Int,
}

// True if `upper` does better than `lower` in the first comparison that separates them.
pub spec fn is_above(rules: Rules, season: Season, upper: Text, lower: Text) -> Bool {
  first_step(season).puts_above(rules, season, upper, lower)
}

// True if no rule separates the two teams.
pub spec fn are_tied(rules: Rules, season: Season, one: Text, other: Text) -> Bool {
  deciding_step(rules, season, one, other) is none
}

// Returns the first step that separates the two teams, or none if no rule does.
pub spec fn deciding_step(rules: Rules, season: Season, one: Text, other: Text) -> Step? {
  first_step(season).first_to_separate(rules, season, one, other)
}

pub spec fn first_step(season: Season) -> Step {
  Step { tied: season.teams.sorted(), rivals: season.teams.sorted(), next: 0 }
}

pub spec fn Step.puts_above(self, rules: Rules, season: Season, upper: Text, lower: Text) -> Bool {
  step = @first_to_separate(rules, season, upper, lower) else return false
  comparison = rules.comparisons.get(step.next) else return false
  lead = step.score(rules, season, upper) - step.score(rules, season, lower)
  if comparison.measure.is_more_better { lead > 0 } else { lead < 0 }
}

pub spec fn Step.first_to_separate(
  self,
  rules: Rules,
  season: Season,
  one: Text,
  other: Text,
) -> Step? {
  decreases (max(@tied.size, @rivals.size), max(rules.comparisons.size - @next, 0))
  claim if one == other { result is none }
  claim if result is some(step) {
    step.score(rules, season, one) != step.score(rules, season, other)
  }

  comparison = rules.comparisons.get(@next) else return none
  value = @score(rules, season, one)
  if value != @score(rules, season, other) { return self }
  @then(comparison, rules, @level_on(value, rules, season))
    .first_to_separate(rules, season, one, other)
}

// Returns the step that follows `made`, for the teams that it left `level`.
pub spec fn Step.then(self, made: Comparison, rules: Rules, level: [Text]) -> Step {
  if made.restarts and level.size < @rivals.size {
    return Step { tied: level, rivals: level, next: made.line_start }
  }

  is_same_line = rules.comparisons.get(@next + 1)?.line_start == made.line_start
  Step { tied: level, rivals: if is_same_line { @rivals } else { level }, next: @next + 1 }
}

pub spec fn Step.level_on(self, value: Int, rules: Rules, season: Season) -> [Text] {
  @tied.filter(name => @score(rules, season, name) == value)
}

// Returns what the team is compared on at this step. A comparison that's skipped gives everyone 0.
pub spec fn Step.score(self, rules: Rules, season: Season, name: Text) -> Int {
  opaque

  comparison = rules.comparisons.get(@next) else return 0
  if is_skipped(comparison, @tied, season) { return 0 }
  if comparison.is_head_to_head {
    total(season, rules.points, name, comparison.measure, @rivals)
  } else {
    total(season, rules.points, name, comparison.measure, none)
  }
}

pub spec fn is_skipped(comparison: Comparison, tied: [Text], season: Season) -> Bool {
  (comparison.measure is :lots and any name in tied { not has_lot(season.lots, name) })
    or (comparison.conditions.max_teams is some(most) and tied.size > most)
    or comparison.conditions.min_meetings is some(least) and any one in tied {
      any other in tied {
        one != other and meetings_of(season.results, one, other) < least
      }
    }
}
