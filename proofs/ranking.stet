// Terms and lemmas that only the proof of `rank` uses.

part of ranking

spec fn is_sound(tie: Tie, rules: Rules, season: Season) -> Bool {
  tie.next <= rules.comparisons.size
    and is_tie(tie.tier, tie.next, rules, season)
    and every team in tie.tier.teams { tie.rivals.has(team.name) }
}

spec fn is_part(part: Tier, tie: Tie, rules: Rules, season: Season) -> Bool {
  is_tie(part, tie.next + 1, rules, season)
    and every team in part.teams { tie.tier.teams.has(team) }
}

spec fn Level.is_from(self, scores: [Score]) -> Bool {
  not @teams.is_empty() and every team in @teams { scores.has(Score { team, value: @value }) }
}

spec fn are_in_order(levels: [Level], is_more_better: Bool) -> Bool {
  every at in 1..levels.size {
    if is_more_better {
      levels[at - 1].value > levels[at].value
    } else {
      levels[at - 1].value < levels[at].value
    }
  }
}

spec fn members(levels: [Level], name: Text) -> Int {
  levels.sum(level => level.teams.count(team => team.name == name))
}

// True if the level has some of the tie's teams, with their true total in the tie's next
// comparison.
spec fn is_level_of(
  level: Level,
  tie: Tie,
  among: List<Text>?,
  rules: Rules,
  season: Season,
) -> Bool {
  comparison = rules.comparisons.get(tie.next) else return false
  not level.teams.is_empty()
    and comparison.is_head_to_head == (among is not none)
    and every team in level.teams {
      tie.tier.teams.has(team)
        and (among is not some(names) or names.has(team.name))
        and total(season, rules.points, team.name, comparison.measure, among) == level.value
    }
}

proof fn level_is_part(
  part: Tier,
  level: Level,
  tie: Tie,
  among: List<Text>?,
  rules: Rules,
  season: Season,
) {
  require is_sound(tie, rules, season),
    is_level_of(level, tie, among, rules, season),
    identical(part.teams, level.teams)
  claim is_part(part, tie, rules, season)
}

proof fn levels_are_separated(
  upper: Tier,
  lower: Tier,
  high: Level,
  low: Level,
  tie: Tie,
  among: List<Text>?,
  rules: Rules,
  season: Season,
) {
  require is_sound(tie, rules, season),
    is_level_of(high, tie, among, rules, season),
    is_level_of(low, tie, among, rules, season)
  require identical(upper.teams, high.teams), identical(lower.teams, low.teams)
  require tie.next < rules.comparisons.size

  spec made = rules.comparisons[tie.next]

  require are_in_order([high, low], made.measure.is_more_better)
  require upper.reason is some(reason)
    and reason.line == made.line
    and reason.measure == made.measure
    and identical(reason.among, among)
    and reason.value == high.value
    and reason.next_value == low.value

  claim stands_above(upper, lower, rules, season)
}

// True if the finished tiers, followed by the pending ones from last to first, are rightly ordered.
spec fn is_under_way(finished: [Tier], pending: [Tie], rules: Rules, season: Season) -> Bool {
  (every tier in finished { is_tie(tier, rules.comparisons.size, rules, season) })
    and (every tie in pending { is_sound(tie, rules, season) })
    and is_chain(finished, rules, season)
    and (every at in 1..pending.size {
      stands_above(pending[at].tier, pending[at - 1].tier, rules, season)
    })
    and (finished.is_empty()
      or pending.is_empty()
      or stands_above(finished[finished.size - 1], pending[pending.size - 1].tier, rules, season))
    and if pending.is_empty() {
      finished.last() is some(bottom) and bottom.reason is none
    } else {
      pending[0].tier.reason is none
    }
}

// True if `pending` is `before`, followed by a tie for each of `parts` from last to first.
spec fn is_stacked(
  pending: [Tie],
  before: [Tie],
  parts: [Tier],
  rules: Rules,
  season: Season,
) -> Bool {
  pending.size == before.size + parts.size
    and identical(pending[..before.size], before)
    and every at in before.size..pending.size {
      identical(pending[at].tier, parts[pending.size - 1 - at])
        and is_sound(pending[at], rules, season)
    }
}

spec fn still_tied(pending: [Tie], name: Text) -> Int { pending.sum(tie => tie.tier.count(name)) }
