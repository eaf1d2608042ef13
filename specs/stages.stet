// Defines a stage, and what it says about each team. Only claims use this.

import ../season { Game, Lot, MatchResult, Penalty, Season, Start, Team }

// All that one table is ranked on. A season that has split has two: one for the table at the split,
// and one for the table now.
pub data Stage {
  teams: List<Text>,
  results: List<MatchResult>,
  penalties: List<Penalty>,
  lots: List<Lot>,
  has_split: Bool,
  outcomes: ProofOnly<List<Outcome>>,
}

// What a team's Start has to be.
pub spec data Outcome {
  team: Text,
  group: Int = 0,
  position: Int = 0,
  halved_points: Int = 0,
  lost_to_halving: Int = 0,
}

// Until the split, every number in this is 0.
pub spec fn Stage.outcome(self, name: Text) -> Outcome {
  opaque

  claim if not @has_split { result == Outcome { team: name } }

  if not @has_split { return Outcome { team: name } }
  @outcomes.first_where(outcome => outcome.team == name) else Outcome { team: name }
}

// This takes no notice of the split, or of any marks.
pub spec fn stage_of(season: Season) -> Stage {
  Stage {
    teams: season.teams,
    results: season.results,
    penalties: season.penalties,
    lots: season.lots,
    has_split: false,
    outcomes: proof_only([]),
  }
}

// True if each of the stage's teams is there once, in order of name.
pub spec fn are_teams_of(teams: [Team], stage: Stage) -> Bool {
  stage.teams.all_distinct(name => name)
    and (every team in teams { is_team_of(team, stage) })
    and are_ascending(teams.map(team => team.name))
    and every name: Text {
      teams.count(team => team.name == name) == if stage.teams.has(name) { 1 } else { 0 }
    }
}

// True if the team holds exactly what the stage says about it.
pub spec fn is_team_of(team: Team, stage: Stage) -> Bool {
  holds(team, stage.results, stage.penalties, stage.lots) and match team.start {
    some(start) => stage.has_split and is_start_of(start, stage.outcome(team.name))
    none => not stage.has_split
  }
}

pub spec fn are_starts_of(starts: Map<Text, Start>, stage: Stage) -> Bool {
  every name in stage.teams {
    starts.get(name) is some(start) and is_start_of(start, stage.outcome(name))
  }
}

pub spec fn is_start_of(start: Start, outcome: Outcome) -> Bool {
  start.group == outcome.group
    and start.position == outcome.position
    and start.halved_points == outcome.halved_points
    and start.lost_to_halving == outcome.lost_to_halving
}

spec fn holds(team: Team, results: [MatchResult], penalties: [Penalty], lots: [Lot]) -> Bool {
  team.games == games_of(results, team.name)
    and team.deducted == deducted_from(penalties, team.name)
    and team.fair_play_points == fair_play_points_of(penalties, team.name)
    and team.is_demoted == has_demotion(penalties, team.name)
    and (team.lot is not none) == has_lot(lots, team.name)
    and (team.lot else 0) == lot_of(lots, team.name)
}

// True if there's a team for each name, which holds just these results, penalties and lots.
pub spec fn are_gathered(
  teams: Map<Text, Team>,
  names: [Text],
  results: [MatchResult],
  penalties: [Penalty],
  lots: [Lot],
) -> Bool {
  (every name: Text { teams.has(name) == names.has(name) }) and every name, team in teams {
    team.name == name and team.start is none and holds(team, results, penalties, lots)
  }
}

pub spec fn games_of(results: [MatchResult], name: Text) -> List<Game> {
  MatchResult { home, away, home_goals, away_goals, .. } = results.last() else return []
  earlier = games_of(results[..results.size - 1], name)
  if home == name {
    earlier + [Game { opponent: away, scored: home_goals, conceded: away_goals, is_away: false }]
  } else if away == name {
    earlier + [Game { opponent: home, scored: away_goals, conceded: home_goals, is_away: true }]
  } else {
    earlier
  }
}

pub spec fn deducted_from(penalties: [Penalty], name: Text) -> Int {
  penalties.sum(penalty => if penalty.team == name { penalty.points } else { 0 })
}

pub spec fn fair_play_points_of(penalties: [Penalty], name: Text) -> Int {
  penalties.sum(penalty => if penalty.team == name { penalty.fair_play_points } else { 0 })
}

pub spec fn has_demotion(penalties: [Penalty], name: Text) -> Bool {
  penalties.count(penalty => penalty.team == name and penalty.is_demotion) > 0
}

pub spec fn lot_of(lots: [Lot], name: Text) -> Int {
  lots.sum(lot => if lot.team == name { lot.number } else { 0 })
}

pub spec fn has_lot(lots: [Lot], name: Text) -> Bool { lots.count(lot => lot.team == name) > 0 }

// True if the names are in order, and none is repeated.
pub spec fn are_ascending(names: [Text]) -> Bool {
  every later in 0..names.size {
    every earlier in 0..later { names[earlier] < names[later] }
  }
}
