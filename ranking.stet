// Puts teams in order, by separating those that are tied until the rules run out.

part proofs/ranking

import ./measure { Measure, PointsSystem }
import ./rules { Comparison, Rules }
import ./season { Team }
import ./specs/procedure { Step, are_tied, deciding_step, is_skipped }
import ./specs/promises { are_level, cited_line, is_first_reason, is_true_reason }
import ./specs/stages { Stage, are_ascending, are_teams_of, games_of, is_team_of }
import ./specs/totals { meetings_add_up, meetings_of, total }

// Teams that share a position, and why they stand above the next tier, if there is one.
pub data Tier { teams: List<Frozen<Team>>, reason: Reason? }

// The comparison that put a team above the next one.
pub data Reason {
  // The line of the rules that asked for it. Between two groups, it's the upper one's, and for a
  // demotion it's 0.
  line: Int,
  measure: Measure,
  // The teams whose matches with each other were counted, or none if the whole season was.
  among: List<Text>? = none,
  value: Int,
  next_value: Int,
}

// A tier that the comparisons from `next` on may yet separate.
type Tie {
  tier: Tier,
  next: Size,
  // The teams that were tied when the line that `next` is on began, or last restarted.
  rivals: Frozen<Set<Text>>,
}

type Score { team: Frozen<Team>, value: Int }
type Level { value: Int, teams: List<Frozen<Team>> }

// Returns the tiers, best first. Within a tier, teams are in order of name.
pub fn rank(rules: Rules, teams: [Team], stage: ProofOnly<Stage>) -> List<Tier> {
  proved require are_teams_of(teams, stage)

  claim is_ranking(result, rules, stage)
  claim terminates

  if teams.is_empty() { return [] }

  // The best tie is last, so that tiers are finished in order.
  everyone = Tier { teams: teams.map(team => Frozen.of(team)), reason: none }
  var pending: List<Tie> = [begin_line(everyone, 0)], finished = List<Tier>()
  prove pending[0].step().tied == teams.map(team => team.name)
  prove every name: Text {
    pending[0].step().tied.count(each => each == name) == teams.count(team => team.name == name)
  }

  proof everyone_is_reached(pending[0], rules, stage)
  while pending.pop() is some(tie) {
    // Each pass separates a tie, finishes one, restarts it with a smaller table, or moves it on.
    decreases (
      separations_left(pending),
      pending.size,
      pending.last()?.rivals.size else 0,
      rules.comparisons.size - (pending.last()?.next else 0),
    )

    invariant is_under_way(finished, pending, rules, stage)
    invariant every name: Text {
      appearances(finished, name) + still_tied(pending, name)
        == if stage.teams.has(name) { 1 } else { 0 }
    }

    if tie.tier.teams.size == 1 or tie.next == rules.comparisons.size {
      proof ends_tied(tie, rules, stage)
      finished.push(tie.tier)
      continue
    }

    parts = separate(rules, tie, proof_only(stage))
    spec before = pending
    for at, part in reverse parts {
      invariant is_stacked(pending, before, parts[at..], rules, stage)
      invariant separations_left(pending)
        == separations_left(before) + team_count(parts[at..]) - (parts.size - at)
      invariant at == parts.size or is_further_on(pending[pending.size - 1], tie)
      invariant every name: Text {
        still_tied(pending, name) == still_tied(before, name) + appearances(parts[at..], name)
      }

      proof whole_tie_is_its_rivals(tie, part, rules, stage)
      advanced = advance(rules, tie, part)
      proof goes_on(tie, part, advanced, rules, stage)
      pending.push(advanced)
    }
  }

  finished
}

fn begin_line(take tier: Tier, line_start: Size) -> Tie {
  claim identical(result.tier, old tier) and result.next == line_start
  claim result.rivals.size <= result.tier.teams.size
  claim every name: Text {
    result.rivals.has(name) == result.tier.teams.any(team => team.name == name)
  }

  claim if are_ascending(names_of(result.tier.teams)) {
    result.rivals.keys() == names_of(result.tier.teams)
  }

  rivals = Frozen.of(Set.of(tier.teams.map(team => team.name)))
  Tie { tier, next: line_start, rivals }
}

// Decides how one part of a tie goes on, once the tie's comparison has been made.
fn advance(rules: Rules, tie: Tie, take part: Tier) -> Tie {
  proved require if part.teams.size == tie.rivals.size { names_of(part.teams) == tie.rivals.keys() }

  claim identical(result.tier, old part)
    and result.next <= min(tie.next + 1, rules.comparisons.size)

  // It goes to the step that the procedure gives.
  claim if are_ascending(names_of(result.tier.teams)) {
    identical(
      result.step(),
      tie.step().then(rules.comparisons[tie.next], rules, names_of(result.tier.teams)),
    )
  }

  claim result.tier.teams.size > tie.rivals.size or is_further_on(result, tie)

  // A line that begins or restarts has a new small table, of just the teams that are tied now.
  spec begins = result.next != tie.next + 1
    or rules.comparisons.get(result.next)?.line_start != rules.comparisons[tie.next].line_start
  claim every name: Text {
    result.rivals.has(name)
      == if begins {
        result.tier.teams.any(team => team.name == name)
      } else {
        tie.rivals.has(name)
      }
  }

  made = rules.comparisons[tie.next]
  if made.restarts and part.teams.size < tie.rivals.size {
    return begin_line(part, made.line_start)
  }

  // If nobody has left the tie, a new line has the same rivals, and they needn't be gathered again.
  next = tie.next + 1
  is_same_line = rules.comparisons.get(next)?.line_start == made.line_start
  if is_same_line or part.teams.size == tie.rivals.size {
    return Tie { tier: part, next, rivals: tie.rivals }
  }

  begin_line(part, next)
}

// Makes the tie's next comparison, and returns a tier for each value, best first.
fn separate(rules: Rules, tie: Tie, stage: ProofOnly<Stage>) -> List<Tier> {
  proved require is_sound(tie, rules, stage)

  claim every part in result { is_part(part, tie, rules, stage) }
  claim is_chain(result, rules, stage)
  claim team_count(result) == tie.tier.teams.size
  claim result.last() is some(bottom) and identical(bottom.reason, tie.tier.reason)
  claim every name: Text { appearances(result, name) == tie.tier.count(name) }

  comparison = rules.comparisons[tie.next]
  if not applies(comparison, tie.tier.teams) {
    proof skipped_is_level(tie, rules, stage)
    return [tie.tier]
  }

  measure = comparison.measure
  among = if comparison.is_head_to_head { some(tie.rivals.keys()) } else { none }
  scores = tie.tier.teams.map(team => Score {
    team,
    value: value_of(team, comparison, rules.points, tie.rivals),
  })

  prove are_scores_of(scores, tie, rules, stage) by {
    prove every score in scores {
      score.value == total(stage, rules.points, score.team.name, measure, among)
    }
  }

  levels = levels_of(scores, measure.is_more_better)
  prove every level in levels { is_whole_level(level, tie, rules, stage) } by {
    level_is_whole(level, scores, tie, rules, stage)
  }

  prove every level in levels { is_level_of(level, tie, among, rules, stage) } by {
    level_has_totals(level, scores, tie, among, rules, stage)
  }

  parts = List.filled_by(levels.size, at => {
    level = levels[at]

    // The last part stands above whatever the whole tie stood above, for the same reason.
    next = levels.get(at + 1) else return Tier { teams: level.teams, reason: tie.tier.reason }
    line = rules.line_for_reason(comparison, level.value)
    Tier {
      teams: level.teams,
      reason: Reason { line, measure, among, value: level.value, next_value: next.value },
    }
  })

  prove every at in 0..parts.size { is_part(parts[at], tie, rules, stage) } by {
    level_is_part(parts[at], levels[at], tie, among, rules, stage)
  }

  prove every at in 1..parts.size { stands_above(parts[at - 1], parts[at], rules, stage) } by {
    levels_are_separated(
      parts[at - 1],
      parts[at],
      levels[at - 1],
      levels[at],
      tie,
      among,
      rules,
      stage,
    )
  }

  parts
}

// Groups the teams by their values, best first.
fn levels_of(scores: [Score], is_more_better: Bool) -> List<Level> {
  claim every level in result { level.is_from(scores) }
  claim every level in result { level.has_all_of(scores) }
  claim if are_by_name(scores) {
    every level in result { level.is_by_name() }
  }

  claim are_in_order(result, is_more_better)
  claim result.sum(level => level.teams.size) == scores.size
  claim every name: Text {
    members(result, name) == scores.count(score => score.team.name == name)
  }

  sorted = scores.sorted_by(score => if is_more_better { -score.value } else { score.value })
  prove if are_by_name(scores) {
    every later in 0..sorted.size {
      every earlier in 0..later {
        sorted[earlier].value != sorted[later].value
          or sorted[earlier].team.name < sorted[later].team.name
      }
    }
  }

  var levels = List<Level>()
  for at, score in sorted {
    invariant every level in levels { level.is_from(scores) }
    invariant are_in_order(levels, is_more_better)
    invariant levels.sum(level => level.teams.size) == at
    invariant every level in levels { level.has_all_of(sorted[..at]) }
    invariant every earlier in 0..levels.size - 1 {
      every score in sorted[at..] { score.value != levels[earlier].value }
    }

    invariant if at > 0 {
      levels[levels.size - 1].teams.last()?.name == sorted[at - 1].team.name
    }

    invariant if are_by_name(scores) {
      every level in levels { level.is_by_name() }
    }

    invariant if at == 0 { levels.is_empty() } else { levels.last()?.value == sorted[at - 1].value }
    invariant every name: Text {
      members(levels, name) == sorted[..at].count(done => done.team.name == name)
    }

    if levels.last()?.value == score.value {
      levels[levels.size - 1].teams.push(score.team)
    } else {
      levels.push(Level { value: score.value, teams: [score.team] })
    }
  }

  levels
}

// A condition that holds for a tie holds for each part of it, so a line is never left half done.
fn applies(comparison: Comparison, teams: [Frozen<Team>]) -> Bool {
  claim every stage: Stage {
    if every team in teams { is_team_of(team, stage) } {
      result == not is_skipped(comparison, names_of(teams), stage)
    }
  }

  // This one is only for speed. Every table compares demotions, and few have any. With none,
  // scoring and sorting the teams would just leave them all level.
  if comparison.measure is :demotion and not teams.any(team => team.is_demoted) { return false }

  if comparison.measure.needs_split() and teams[0].start is none { return false }
  if comparison.measure is :lots and teams.any(team => team.lot is none) { return false }
  if comparison.conditions.max_teams is some(most) and teams.size > most { return false }
  least = comparison.conditions.min_meetings else return true
  teams.all(team => has_met_all(team, teams, least))
}

fn has_met_all(team: Team, teams: [Frozen<Team>], least: Int) -> Bool {
  claim every stage: Stage {
    if is_team_of(team, stage) {
      result == every other in teams {
        other.name == team.name or meetings_of(stage.results, team.name, other.name) >= least
      }
    }
  } by {
    prove every other in teams {
      games_of(stage.results, team.name).count(game => game.opponent == other.name)
        == meetings_of(stage.results, team.name, other.name)
    } by {
      meetings_add_up(stage.results, team.name, other.name)
    }
  }

  var meetings = Map<Text, Int>()
  for at, game in team.games {
    invariant every name: Text {
      (meetings.get(name) else 0) == team.games[..at].count(done => done.opponent == name)
    }

    meetings.increment(game.opponent)
  }

  teams.all(other => other.name == team.name or (meetings.get(other.name) else 0) >= least)
}

fn value_of(team: Team, comparison: Comparison, points: PointsSystem, rivals: Set<Text>) -> Int {
  if comparison.is_head_to_head {
    comparison.measure.head_to_head(team, points, rivals)
  } else {
    comparison.measure.overall(team, points)
  }
}

// True if each team is in one tier, and each tier is level and has a true reason to be above the
// next.
pub spec fn is_ranking(tiers: [Tier], rules: Rules, stage: Stage) -> Bool {
  (every name: Text {
    appearances(tiers, name) == if stage.teams.has(name) { 1 } else { 0 }
  })
    and (every tier in tiers { is_final(tier, rules, stage) })
    and is_chain(tiers, rules, stage)
    and (tiers.last() is not some(bottom) or bottom.reason is none)
}

pub spec fn appearances(tiers: [Tier], name: Text) -> Int { tiers.sum(tier => tier.count(name)) }

pub spec fn Tier.count(self, name: Text) -> Int { @teams.count(team => team.name == name) }

// True if the tier's teams are in order of name, and no rule separates any of them.
spec fn is_final(tier: Tier, rules: Rules, stage: Stage) -> Bool {
  is_tie(tier, rules.comparisons.size, rules, stage)
    and (every at in 1..tier.teams.size { tier.teams[at - 1].name < tier.teams[at].name })
    and every one in tier.teams {
      every other in tier.teams { are_tied(rules, stage, one.name, other.name) }
    }
}

// True if the tier has some of the season's teams, which the first `count` comparisons leave level.
spec fn is_tie(tier: Tier, count: Int, rules: Rules, stage: Stage) -> Bool {
  not tier.teams.is_empty() and every team in tier.teams {
    is_team_of(team, stage)
      and every other in tier.teams { are_level(count, rules, stage, team.name, other.name) }
  }
}

spec fn is_chain(tiers: [Tier], rules: Rules, stage: Stage) -> Bool {
  every at in 1..tiers.size { stands_above(tiers[at - 1], tiers[at], rules, stage) }
}

spec fn stands_above(upper: Tier, lower: Tier, rules: Rules, stage: Stage) -> Bool {
  upper.reason is some(reason) and every one in upper.teams {
    every other in lower.teams {
      is_true_reason(reason, rules, stage, one.name, other.name)
        and is_first_reason(reason, rules, stage, one.name, other.name)
    }
  }
}
