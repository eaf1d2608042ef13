// The things that teams can be compared on.

import ./season { Game, Start, Team }
import ./specs/stages { Stage, is_team_of }
import ./specs/totals { games_add_up, total, worth }

// `title` is the measure's name in the rules and in explanations.
pub table Measure  | title: Str              | is_more_better: Bool | named_in: Lines {
  points           | "points"                | true                 | :any_line
  goal_difference  | "goal difference"       | true                 | :any_line
  goals_scored     | "goals scored"          | true                 | :any_line
  goals_conceded   | "goals conceded"        | false                | :any_line
  wins             | "wins"                  | true                 | :any_line
  away_wins        | "away wins"             | true                 | :any_line
  away_goals       | "away goals"            | true                 | :any_line
  fair_play        | "fair play points"      | false                | :overall_lines
  lots             | "lots"                  | false                | :overall_lines
  unrounded_points | "unrounded points"      | true                 | :overall_lines
  split_position   | "position at the split" | false                | :overall_lines
  group            | "group"                 | false                | :no_line
  demotion         | "demotion"              | false                | :no_line
}

// The ranking lines that may name a measure. A head-to-head line can only compare what comes from
// matches. No line names groups or demotions, since the rules always compare those first.
pub type Lines = any_line | overall_lines | no_line

// The ranking and its claims both read `is_more_better`, so they'd agree on a slip in it.
claim every measure: Measure {
  measure.is_more_better
    == (measure is not :goals_conceded | :fair_play | :lots | :split_position | :group | :demotion)
}

// These measures are skipped until the split.
pub fn Measure.needs_split(self) -> Bool { self is :unrounded_points | :split_position | :group }

// What a match is worth.
pub data PointsSystem { win: u16, draw: u16, loss: u16 }

// Returns the team's total for the whole season, with its penalties and any halving.
pub fn Measure.overall(self, team: Team, points: PointsSystem) -> Int {
  claim every stage: Stage {
    if is_team_of(team, stage) { result == total(stage, points, team.name, self, none) }
  } by {
    games_add_up(stage.results, points, team.name, self, none)
  }

  earned = team.games.sum(game => @earned_in(game, points))
  match self {
    :points => earned - team.deducted - team.lost_to_halving()
    :fair_play => team.fair_play_points
    :lots => team.lot else panic("lots are only compared among teams that all have one")
    // This counts half points, of which an exact halving takes one for each point that it halves.
    :unrounded_points => 2 * (earned - team.deducted) - start_of(team).halved_points
    :split_position => start_of(team).position
    :group => start_of(team).group
    :demotion => if team.is_demoted { 1 } else { 0 }
    else => earned
  }
}

fn start_of(team: Team) -> Start {
  team.start else panic("this measure is only compared after the split")
}

// Returns the team's total from just its matches against `rivals`. Penalties and halving don't
// count there.
pub fn Measure.head_to_head(self, team: Team, points: PointsSystem, rivals: Set<Text>) -> Int {
  claim every stage: Stage {
    if is_team_of(team, stage) {
      result == total(stage, points, team.name, self, rivals.keys())
    }
  } by {
    games_add_up(stage.results, points, team.name, self, rivals.keys())
  }

  team.games.sum(game => if rivals.has(game.opponent) { @earned_in(game, points) } else { 0 })
}

fn Measure.earned_in(self, game: Game, points: PointsSystem) -> Int {
  claim result == worth(self, points, game.scored, game.conceded, game.is_away)

  is_win = game.scored > game.conceded
  match self {
    :points | :unrounded_points if is_win => points.win
    :points | :unrounded_points => if game.scored == game.conceded {
      points.draw
    } else {
      points.loss
    }
    :goal_difference => game.scored - game.conceded
    :goals_scored => game.scored
    :goals_conceded => game.conceded
    :wins => if is_win { 1 } else { 0 }
    :away_wins => if is_win and game.is_away { 1 } else { 0 }
    :away_goals => if game.is_away { game.scored } else { 0 }
    :fair_play | :lots | :split_position | :group | :demotion => 0
  }
}

// Returns the measure's name, as the rules spell it.
export fn measure_title(measure: Measure) -> Str { measure.title }
