// Puts teams in order, by splitting ties until the rules run out.

import ./measure { Measure }
import ./rules { Rules }
import ./season { Team }

// Teams that share a position, and why they stand above the next tier, if there is one.
pub data Tier { teams: List<Frozen<Team>>, reason: Reason? }

// The comparison that put a team above the next one.
pub data Reason {
  // The line of the rules that asked for it.
  line: Int,
  measure: Measure,
  value: Int,
  next_value: Int,
}

// A tier that the comparisons from `next` on may yet split.
type Tie { tier: Tier, next: Size }

type Score { team: Frozen<Team>, value: Int }

// Returns the tiers, best first. Within a tier, teams stay in the order that they were given.
pub fn rank(rules: Rules, teams: [Team]) -> List<Tier> {
  if teams.is_empty() { return [] }

  // The best tie is last, so that tiers are finished in order.
  everyone = Tier { teams: teams.map(team => Frozen.of(team)), reason: none }
  var pending: List<Tie> = [Tie { tier: everyone, next: 0 }], finished = List<Tier>()
  while pending.pop() is some(tie) {
    if tie.tier.teams.size == 1 or tie.next == rules.comparisons.size {
      finished.push(tie.tier)
      continue
    }

    for tier in reverse split(rules, tie) { pending.push(Tie { tier, next: tie.next + 1 }) }
  }

  finished
}

// Makes the tie's next comparison, and returns a tier for each value, best first.
fn split(rules: Rules, tie: Tie) -> List<Tier> {
  comparison = rules.comparisons[tie.next]
  measure = comparison.measure
  scores = tie.tier.teams
    .map(team => Score { team, value: measure.overall(team, rules.points) })
    .sorted_by(score => if measure.is_more_better { -score.value } else { score.value })

  var tiers = List<Tier>(), level = List<Frozen<Team>>()
  for at, score in scores {
    level.push(score.team)
    if scores.get(at + 1) is some(next) and next.value != score.value {
      reason = Reason { line: comparison.line, measure, value: score.value, next_value: next.value }
      tiers.push(Tier { teams: replace(edit level, []), reason })
    }
  }

  // The last of them stands above whatever the whole tie stood above, for the same reason.
  tiers.push(Tier { teams: level, reason: tie.tier.reason })
  tiers
}
