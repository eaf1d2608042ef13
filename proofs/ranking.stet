// Terms and lemmas that only the proof of `rank` uses.

part of ranking

spec fn is_sound(tie: Tie, rules: Rules, stage: Stage) -> Bool {
  tie.next <= rules.comparisons.size
    and is_tie(tie.tier, tie.next, rules, stage)
    and is_reached(tie.step(), rules, stage)
    and are_ascending(tie.rivals.keys())
    and tie.tier.teams.size <= tie.rivals.size
    and every team in tie.tier.teams { tie.rivals.has(team.name) }
}

spec fn names_of(teams: [Frozen<Team>]) -> [Text] { teams.map(team => team.name) }

spec fn Tie.step(self) -> Step {
  Step { tied: names_of(@tier.teams), rivals: @rivals.keys(), next: @next }
}

// True if no comparison before this step separates any of its teams.
spec fn is_reached(step: Step, rules: Rules, stage: Stage) -> Bool {
  opaque

  are_ascending(step.tied) and every one in step.tied {
    every other in step.tied {
      identical(
        deciding_step(rules, stage, one, other),
        step.first_to_separate(rules, stage, one, other),
      )
    }
  }
}

proof fn same_names(some_names: [Text], others: [Text]) {
  require are_ascending(some_names), are_ascending(others)
  require every name: Text { some_names.has(name) == others.has(name) }
  claim some_names == others

  // The prover can find this by itself, but only after a long search.
  same_members_sorted(some_names, others, (a, b) => a < b)
}

proof fn everyone_is_reached(tie: Tie, rules: Rules, stage: Stage) {
  spec step = tie.step()

  require stage.teams.all_distinct(name => name), are_ascending(step.tied)
  require every name: Text {
    step.tied.count(each => each == name) == if stage.teams.has(name) { 1 } else { 0 }
  }

  require step.rivals == step.tied, step.next == 0

  claim is_reached(step, rules, stage)

  same_names(names_of(tie.tier.teams), stage.teams.sorted())
}

proof fn ends_tied(tie: Tie, rules: Rules, stage: Stage) {
  require is_sound(tie, rules, stage),
    tie.tier.teams.size == 1 or tie.next == rules.comparisons.size
  claim is_final(tie.tier, rules, stage)

  prove every one in tie.tier.teams { tie.step().tied.has(one.name) }
}

proof fn level_is_reached(step: Step, value: Int, rules: Rules, stage: Stage) {
  require is_reached(step, rules, stage), 0 <= step.next < rules.comparisons.size

  spec level = step.level_on(value, rules, stage)
  claim are_ascending(level)
  claim is_reached(step.then(rules.comparisons[step.next], rules, level), rules, stage)

  spec following = step.then(rules.comparisons[step.next], rules, level)
  prove every one in level {
    every other in level {
      identical(
        step.first_to_separate(rules, stage, one, other),
        following.first_to_separate(rules, stage, one, other),
      )
    }
  }
}

proof fn whole_tie_is_its_rivals(tie: Tie, part: Tier, rules: Rules, stage: Stage) {
  require is_sound(tie, rules, stage), is_part(part, tie, rules, stage)
  require tie.next < rules.comparisons.size
  claim are_ascending(names_of(part.teams))
  claim if part.teams.size == tie.rivals.size { names_of(part.teams) == tie.rivals.keys() }

  level_is_reached(tie.step(), tie.step().score(rules, stage, part.teams[0].name), rules, stage)
  pigeonhole(names_of(part.teams), name => name, tie.rivals.keys())
  if part.teams.size == tie.rivals.size { same_names(names_of(part.teams), tie.rivals.keys()) }
}

proof fn goes_on(tie: Tie, part: Tier, advanced: Tie, rules: Rules, stage: Stage) {
  require is_reached(tie.step(), rules, stage),
    tie.next < rules.comparisons.size,
    is_one_level(part.teams, tie, rules, stage)
  require if are_ascending(names_of(part.teams)) {
    identical(
      advanced.step(),
      tie.step().then(rules.comparisons[tie.next], rules, names_of(part.teams)),
    )
  }

  claim is_reached(advanced.step(), rules, stage)
  claim part.teams.size <= tie.tier.teams.size

  level_is_reached(tie.step(), tie.step().score(rules, stage, part.teams[0].name), rules, stage)
}

// True if `teams` are all those of the tie that have some one score in its next comparison.
spec fn is_one_level(teams: [Frozen<Team>], tie: Tie, rules: Rules, stage: Stage) -> Bool {
  opaque

  teams.size > 0
    and names_of(teams)
      == tie.step().level_on(tie.step().score(rules, stage, teams[0].name), rules, stage)
}

proof fn skipped_is_level(tie: Tie, rules: Rules, stage: Stage) {
  require tie.tier.teams.size > 0, tie.next < rules.comparisons.size
  require is_skipped(rules.comparisons[tie.next], names_of(tie.tier.teams), stage)
  claim is_one_level(tie.tier.teams, tie, rules, stage)
}

spec fn are_by_name(scores: [Score]) -> Bool {
  every later in 0..scores.size {
    every earlier in 0..later { scores[earlier].team.name < scores[later].team.name }
  }
}

spec fn are_scores_of(scores: [Score], tie: Tie, rules: Rules, stage: Stage) -> Bool {
  are_by_name(scores) and scores.size == tie.tier.teams.size and every at, score in scores {
    score.team.name == tie.tier.teams[at].name
      and score.value == tie.step().score(rules, stage, score.team.name)
  }
}

spec fn is_scope_of(among: List<Text>?, tie: Tie, made: Comparison) -> Bool {
  match among {
    some(names) => made.is_head_to_head and names == tie.rivals.keys()
    none => not made.is_head_to_head
  }
}

spec fn Level.is_by_name(self) -> Bool {
  every later in 0..@teams.size {
    every earlier in 0..later { @teams[earlier].name < @teams[later].name }
  }
}

spec fn Level.has_all_of(self, scores: [Score]) -> Bool {
  every score in scores {
    score.value != @value or any team in @teams { team.name == score.team.name }
  }
}

spec fn is_whole_level(level: Level, tie: Tie, rules: Rules, stage: Stage) -> Bool {
  is_one_level(level.teams, tie, rules, stage)
    and every team in level.teams { tie.step().score(rules, stage, team.name) == level.value }
}

proof fn level_is_whole(level: Level, scores: [Score], tie: Tie, rules: Rules, stage: Stage) {
  require are_scores_of(scores, tie, rules, stage)
  require level.is_from(scores), level.has_all_of(scores), level.is_by_name()
  claim is_whole_level(level, tie, rules, stage)

  spec step = tie.step()
  prove are_ascending(step.tied)
  prove every team in level.teams {
    step.score(rules, stage, team.name) == level.value and step.tied.has(team.name)
  }

  same_names(names_of(level.teams), step.level_on(level.value, rules, stage))
}

spec fn is_part(part: Tier, tie: Tie, rules: Rules, stage: Stage) -> Bool {
  is_tie(part, tie.next + 1, rules, stage)
    and is_one_level(part.teams, tie, rules, stage)
    and every team in part.teams { tie.tier.teams.has(team) }
}

spec fn Level.is_from(self, scores: [Score]) -> Bool {
  not @teams.is_empty() and every team in @teams { scores.has(Score { team, value: @value }) }
}

spec fn are_in_order(levels: [Level], is_more_better: Bool) -> Bool {
  every at in 1..levels.size {
    if is_more_better {
      levels[at - 1].value > levels[at].value
    } else {
      levels[at - 1].value < levels[at].value
    }
  }
}

spec fn members(levels: [Level], name: Text) -> Int {
  levels.sum(level => level.teams.count(team => team.name == name))
}

// True if the level has some of the tie's teams, with their true total in the tie's next
// comparison.
spec fn is_level_of(
  level: Level,
  tie: Tie,
  among: List<Text>?,
  rules: Rules,
  stage: Stage,
) -> Bool {
  comparison = rules.comparisons.get(tie.next) else return false
  not level.teams.is_empty()
    and is_scope_of(among, tie, comparison)
    and is_whole_level(level, tie, rules, stage)
    and every team in level.teams {
      tie.tier.teams.has(team)
        and (among is not some(names) or names.has(team.name))
        and total(stage, rules.points, team.name, comparison.measure, among) == level.value
    }
}

proof fn level_has_totals(
  level: Level,
  scores: [Score],
  tie: Tie,
  among: List<Text>?,
  rules: Rules,
  stage: Stage,
) {
  require tie.next < rules.comparisons.size,
    level.is_from(scores),
    is_whole_level(level, tie, rules, stage)

  spec made = rules.comparisons[tie.next]

  require is_scope_of(among, tie, made), every team in tie.tier.teams { tie.rivals.has(team.name) }
  require every score in scores {
    tie.tier.teams.has(score.team)
      and score.value == total(stage, rules.points, score.team.name, made.measure, among)
  }

  claim is_level_of(level, tie, among, rules, stage)
}

proof fn level_is_part(
  part: Tier,
  level: Level,
  tie: Tie,
  among: List<Text>?,
  rules: Rules,
  stage: Stage,
) {
  require is_sound(tie, rules, stage),
    is_level_of(level, tie, among, rules, stage),
    identical(part.teams, level.teams)
  claim is_part(part, tie, rules, stage)
}

proof fn levels_are_separated(
  upper: Tier,
  lower: Tier,
  high: Level,
  low: Level,
  tie: Tie,
  among: List<Text>?,
  rules: Rules,
  stage: Stage,
) {
  require is_sound(tie, rules, stage),
    is_level_of(high, tie, among, rules, stage),
    is_level_of(low, tie, among, rules, stage)
  require identical(upper.teams, high.teams), identical(lower.teams, low.teams)
  require tie.next < rules.comparisons.size

  spec made = rules.comparisons[tie.next]

  require are_in_order([high, low], made.measure.is_more_better)
  require upper.reason is some(reason)
    and reason.line == cited_line(made, high.value, rules)
    and reason.measure == made.measure
    and identical(reason.among, among)
    and reason.value == high.value
    and reason.next_value == low.value

  claim stands_above(upper, lower, rules, stage)

  prove every one in tie.tier.teams { tie.step().tied.has(one.name) }
  prove every one in upper.teams {
    every other in lower.teams {
      deciding_step(rules, stage, one.name, other.name) is some(step)
        and identical(step, tie.step())
    }
  } by {
    step_decides(tie.step(), rules, stage, one.name, other.name)
  }
}

proof fn step_decides(step: Step, rules: Rules, stage: Stage, one: Text, other: Text) {
  require is_reached(step, rules, stage), step.tied.has(one), step.tied.has(other)
  require 0 <= step.next < rules.comparisons.size,
    step.score(rules, stage, one) != step.score(rules, stage, other)
  claim deciding_step(rules, stage, one, other) is some(decider) and identical(decider, step)
}

// True if the finished tiers, followed by the pending ones from last to first, are rightly ordered.
spec fn is_under_way(finished: [Tier], pending: [Tie], rules: Rules, stage: Stage) -> Bool {
  (every tier in finished { is_final(tier, rules, stage) })
    and (every tie in pending { is_sound(tie, rules, stage) })
    and is_chain(finished, rules, stage)
    and (every at in 1..pending.size {
      stands_above(pending[at].tier, pending[at - 1].tier, rules, stage)
    })
    and (finished.is_empty()
      or pending.is_empty()
      or stands_above(finished[finished.size - 1], pending[pending.size - 1].tier, rules, stage))
    and if pending.is_empty() {
      finished.last() is some(bottom) and bottom.reason is none
    } else {
      pending[0].tier.reason is none
    }
}

// True if `pending` is `before`, followed by a tie for each of `parts` from last to first.
spec fn is_stacked(
  pending: [Tie],
  before: [Tie],
  parts: [Tier],
  rules: Rules,
  stage: Stage,
) -> Bool {
  pending.size == before.size + parts.size
    and identical(pending[..before.size], before)
    and every at in before.size..pending.size {
      identical(pending[at].tier, parts[pending.size - 1 - at])
        and is_sound(pending[at], rules, stage)
    }
}

spec fn still_tied(pending: [Tie], name: Text) -> Int { pending.sum(tie => tie.tier.count(name)) }

spec fn team_count(tiers: [Tier]) -> Int { tiers.sum(tier => tier.teams.size) }

spec fn separations_left(pending: [Tie]) -> Int { pending.sum(tie => tie.tier.teams.size - 1) }

spec fn is_further_on(later: Tie, tie: Tie) -> Bool {
  later.rivals.size < tie.rivals.size
    or later.rivals.size == tie.rivals.size and later.next > tie.next
}
