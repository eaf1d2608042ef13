// Puts teams in order, by splitting ties until the rules run out.

import ./measure { Measure, PointsSystem }
import ./rules { Comparison, Rules }
import ./season { Team }

// Teams that share a position, and why they stand above the next tier, if there is one.
pub data Tier { teams: List<Frozen<Team>>, reason: Reason? }

// The comparison that put a team above the next one.
pub data Reason {
  // The line of the rules that asked for it.
  line: Int,
  measure: Measure,
  // The teams whose matches with each other were counted, or none if the whole season was.
  among: List<Text>? = none,
  value: Int,
  next_value: Int,
}

// A tier that the comparisons from `next` on may yet split.
type Tie {
  tier: Tier,
  next: Size,
  // The teams that were tied when the line that `next` is on began, or last restarted.
  rivals: Frozen<Set<Text>>,
}

type Score { team: Frozen<Team>, value: Int }

// Returns the tiers, best first. Within a tier, teams stay in the order that they were given.
pub fn rank(rules: Rules, teams: [Team]) -> List<Tier> {
  if teams.is_empty() { return [] }

  // The best tie is last, so that tiers are finished in order.
  everyone = Tier { teams: teams.map(team => Frozen.of(team)), reason: none }
  var pending: List<Tie> = [begin_line(everyone, 0)], finished = List<Tier>()
  while pending.pop() is some(tie) {
    if tie.tier.teams.size == 1 or tie.next == rules.comparisons.size {
      finished.push(tie.tier)
      continue
    }

    for tier in reverse split(rules, tie) { pending.push(advance(rules, tie, tier)) }
  }

  finished
}

fn begin_line(take tier: Tier, line_start: Size) -> Tie {
  rivals = Frozen.of(Set.of(tier.teams.map(team => team.name)))
  Tie { tier, next: line_start, rivals }
}

// Decides how one part of a tie goes on, once the tie's comparison has been made.
fn advance(rules: Rules, tie: Tie, take part: Tier) -> Tie {
  made = rules.comparisons[tie.next]
  if made.restarts and part.teams.size < tie.rivals.size {
    return begin_line(part, made.line_start)
  }

  next = tie.next + 1
  if rules.comparisons.get(next) is some(following) and following.line_start == made.line_start {
    return Tie { tier: part, next, rivals: tie.rivals }
  }

  begin_line(part, next)
}

// Makes the tie's next comparison, and returns a tier for each value, best first.
fn split(rules: Rules, tie: Tie) -> List<Tier> {
  comparison = rules.comparisons[tie.next]
  if not applies(comparison, tie.tier.teams) { return [tie.tier] }

  measure = comparison.measure
  scores = tie.tier.teams
    .map(team => Score { team, value: value_of(team, comparison, rules.points, tie.rivals) })
    .sorted_by(score => if measure.is_more_better { -score.value } else { score.value })

  among = if comparison.is_head_to_head { some(tie.rivals.keys()) } else { none }
  var tiers = List<Tier>(), level = List<Frozen<Team>>()
  for at, score in scores {
    level.push(score.team)
    if scores.get(at + 1) is some(next) and next.value != score.value {
      reason = Reason {
        line: comparison.line,
        measure,
        among,
        value: score.value,
        next_value: next.value,
      }

      tiers.push(Tier { teams: replace(edit level, []), reason })
    }
  }

  // The last of them stands above whatever the whole tie stood above, for the same reason.
  tiers.push(Tier { teams: level, reason: tie.tier.reason })
  tiers
}

// A condition that holds for a tie holds for each part of it, so a line is never left half done.
fn applies(comparison: Comparison, teams: [Frozen<Team>]) -> Bool {
  if comparison.measure is :lots and teams.any(team => team.lot is none) { return false }
  if comparison.conditions.max_teams is some(most) and teams.size > most { return false }
  least = comparison.conditions.min_meetings else return true
  teams.all(team => has_met_all(team, teams, least))
}

fn has_met_all(team: Team, teams: [Frozen<Team>], least: Int) -> Bool {
  var meetings = Map<Text, Int>()
  for game in team.games { meetings.increment(game.opponent) }
  teams.all(other => other.name == team.name or (meetings.get(other.name) else 0) >= least)
}

fn value_of(team: Team, comparison: Comparison, points: PointsSystem, rivals: Set<Text>) -> Int {
  if comparison.is_head_to_head {
    comparison.measure.head_to_head(team, points, rivals)
  } else {
    comparison.measure.overall(team, points)
  }
}
