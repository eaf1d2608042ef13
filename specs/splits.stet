// Defines what a split does to a season, from the order that procedure.stet gives. Only claims use
// this.

import ../rules { Group, Halving, Rules }
import ../season { Season }
import ./procedure { is_above }
import ./stages { Outcome, Stage, stage_of }
import ./totals { total }

// Returns what the season's table is ranked on.
pub spec fn current_stage(rules: Rules, season: Season) -> Stage {
  if not season.has_split { return stage_of(season) }
  Stage {
    teams: season.teams,
    results: season.results,
    penalties: season.penalties,
    lots: season.lots.filter(lot => lot.is_after_split),
    has_split: true,
    outcomes: proof_only(
      season.teams.sorted().map(name => outcome_of(rules, first_stage(season), name))
    ),
  }
}

// Returns what the table at the split is ranked on.
pub spec fn first_stage(season: Season) -> Stage {
  Stage {
    teams: season.teams,
    results: season.results.filter(played => not played.is_after_split),
    penalties: season.penalties.filter(penalty => not penalty.is_after_split),
    lots: season.lots.filter(lot => not lot.is_after_split),
    has_split: false,
    outcomes: proof_only([]),
  }
}

// Returns how the team comes out of a split at the end of `stage`.
pub spec fn outcome_of(rules: Rules, stage: Stage, name: Text) -> Outcome {
  opaque

  position = position_of(rules, stage, name)
  at = rules.groups.find_where(group => position <= group.last) else return Outcome { team: name }
  points = total(stage, rules.points, name, :points, none)
  halving = rules.groups[at].halving
  Outcome {
    team: name,
    group: at + 1,
    position,
    halved_points: if halving is none { 0 } else { points },
    lost_to_halving: points - carried(points, halving),
  }
}

spec fn carried(points: Int, halving: Halving?) -> Int {
  // Up is toward the higher number, on both sides of zero.
  claim if halving is some(:rounded_up) { points <= 2 * result <= points + 1 }
  claim if halving is some(:rounded_down) { points - 1 <= 2 * result <= points }

  odd = if points % 2 == 0 { 0 } else { 1 }
  match halving {
    some(:rounded_up) => (points + odd) / 2
    some(:rounded_down) => (points - odd) / 2
    none => points
  }
}

pub spec fn position_of(rules: Rules, stage: Stage, name: Text) -> Int {
  1 + stage.teams.count(other => is_above(rules, stage, other, name))
}

// Returns the lowest position that the team could have, once its tie is settled.
pub spec fn last_position_of(rules: Rules, stage: Stage, name: Text) -> Int {
  stage.teams.count(other => not is_above(rules, stage, name, other))
}

// Returns the groups that have any of the positions from `first` to `last`.
pub spec fn groups_between(rules: Rules, first: Int, last: Int) -> [Group] {
  rules.groups.filter(group => group.first <= last and first <= group.last)
}

pub spec fn crosses_boundary(rules: Rules, stage: Stage, name: Text) -> Bool {
  any group in rules.groups {
    position_of(rules, stage, name) <= group.last < last_position_of(rules, stage, name)
  }
}
