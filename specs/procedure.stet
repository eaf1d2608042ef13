// Defines which comparison decides between two teams, by following just those two through the rules
// from the start. It reads a stage's results directly, and only claims use it.

import ../rules { Comparison, Rules }
import ./stages { Stage, has_demotion, has_lot }
import ./totals { meetings_of, total }

// A point in the rules that some teams have reached while still level. Both lists are by name.
pub spec data Step {
  tied: [Text],
  // The teams that were tied when the line began, or last restarted.
  rivals: [Text],
  // The position of the comparison that comes next.
  next: Int,
}

// True if `upper` does better than `lower` in the first comparison that separates them.
pub spec fn is_above(rules: Rules, stage: Stage, upper: Text, lower: Text) -> Bool {
  first_step(stage).puts_above(rules, stage, upper, lower)
}

// True if no rule separates the two teams.
pub spec fn are_tied(rules: Rules, stage: Stage, one: Text, other: Text) -> Bool {
  deciding_step(rules, stage, one, other) is none
}

// Returns the first step that separates the two teams, or none if no rule does.
pub spec fn deciding_step(rules: Rules, stage: Stage, one: Text, other: Text) -> Step? {
  first_step(stage).first_to_separate(rules, stage, one, other)
}

pub spec fn first_step(stage: Stage) -> Step {
  Step { tied: stage.teams.sorted(), rivals: stage.teams.sorted(), next: 0 }
}

pub spec fn Step.puts_above(self, rules: Rules, stage: Stage, upper: Text, lower: Text) -> Bool {
  step = @first_to_separate(rules, stage, upper, lower) else return false
  comparison = rules.comparisons.get(step.next) else return false
  lead = step.score(rules, stage, upper) - step.score(rules, stage, lower)
  if comparison.measure.is_more_better { lead > 0 } else { lead < 0 }
}

pub spec fn Step.first_to_separate(
  self,
  rules: Rules,
  stage: Stage,
  one: Text,
  other: Text,
) -> Step? {
  decreases (max(@tied.size, @rivals.size), max(rules.comparisons.size - @next, 0))
  claim if one == other { result is none }
  claim if result is some(step) {
    step.score(rules, stage, one) != step.score(rules, stage, other)
  }

  comparison = rules.comparisons.get(@next) else return none
  value = @score(rules, stage, one)
  if value != @score(rules, stage, other) { return self }
  @then(comparison, rules, @level_on(value, rules, stage))
    .first_to_separate(rules, stage, one, other)
}

// Returns the step that follows `made`, for the teams that it left `level`.
pub spec fn Step.then(self, made: Comparison, rules: Rules, level: [Text]) -> Step {
  if made.restarts and level.size < @rivals.size {
    return Step { tied: level, rivals: level, next: made.line_start }
  }

  is_same_line = rules.comparisons.get(@next + 1)?.line_start == made.line_start
  Step { tied: level, rivals: if is_same_line { @rivals } else { level }, next: @next + 1 }
}

pub spec fn Step.level_on(self, value: Int, rules: Rules, stage: Stage) -> [Text] {
  @tied.filter(name => @score(rules, stage, name) == value)
}

// Returns what the team is compared on at this step. A comparison that's skipped gives everyone 0.
pub spec fn Step.score(self, rules: Rules, stage: Stage, name: Text) -> Int {
  opaque

  comparison = rules.comparisons.get(@next) else return 0
  if is_skipped(comparison, @tied, stage) { return 0 }
  if comparison.is_head_to_head {
    total(stage, rules.points, name, comparison.measure, @rivals)
  } else {
    total(stage, rules.points, name, comparison.measure, none)
  }
}

// True if the comparison isn't made for this tie. Demotions are skipped only where they'd give
// everyone 0 anyway.
pub spec fn is_skipped(comparison: Comparison, tied: [Text], stage: Stage) -> Bool {
  (comparison.measure is :lots and any name in tied { not has_lot(stage.lots, name) })
    or (comparison.measure is :demotion
      and every name in tied { not has_demotion(stage.penalties, name) })
    or waits_for_split(comparison, stage)
    or (comparison.conditions.max_teams is some(most) and tied.size > most)
    or comparison.conditions.min_meetings is some(least) and any one in tied {
      any other in tied {
        one != other and meetings_of(stage.results, one, other) < least
      }
    }
}

pub spec fn waits_for_split(comparison: Comparison, stage: Stage) -> Bool {
  comparison.measure is :unrounded_points | :split_position | :group and not stage.has_split
}
