// Defines a team's totals straight from the caller's results and penalties. Only claims use this.

import ../measure { Measure, PointsSystem }
import ../season { Game, MatchResult }
import ./stages { Stage, deducted_from, fair_play_points_of, games_of, has_demotion, lot_of }

// With `among`, a match counts only if the opponent is one of those teams, and no penalty or
// halving counts.
pub spec fn total(
  stage: Stage,
  points: PointsSystem,
  name: Text,
  measure: Measure,
  among: List<Text>?,
) -> Int {
  from_matches = earned(stage.results, points, name, measure, among)
  if among is not none { return from_matches }
  match measure {
    :points =>
      from_matches - deducted_from(stage.penalties, name) - stage.outcome(name).lost_to_halving
    :fair_play => fair_play_points_of(stage.penalties, name)
    :lots => lot_of(stage.lots, name)
    :unrounded_points =>
      2 * (from_matches - deducted_from(stage.penalties, name)) - stage.outcome(name).halved_points
    :split_position => stage.outcome(name).position
    :group => stage.outcome(name).group
    :demotion => if has_demotion(stage.penalties, name) { 1 } else { 0 }
    else => from_matches
  }
}

spec fn earned(
  results: [MatchResult],
  points: PointsSystem,
  name: Text,
  measure: Measure,
  among: List<Text>?,
) -> Int {
  results.sum(played => {
    if played.home == name and is_counted(played.away, among) {
      worth(measure, points, played.home_goals, played.away_goals, false)
    } else if played.away == name and is_counted(played.home, among) {
      worth(measure, points, played.away_goals, played.home_goals, true)
    } else {
      0
    }
  })
}

spec fn is_counted(opponent: Text, among: List<Text>?) -> Bool {
  among is not some(names) or names.has(opponent)
}

// What one match adds to a measure.
pub spec fn worth(
  measure: Measure,
  points: PointsSystem,
  scored: Int,
  conceded: Int,
  is_away: Bool,
) -> Int {
  margin = scored - conceded
  match measure {
    :points | :unrounded_points if margin < 0 => points.loss
    :points | :unrounded_points if margin == 0 => points.draw
    :points | :unrounded_points => points.win
    :goal_difference => margin
    :goals_scored => scored
    :goals_conceded => conceded
    :wins if margin > 0 => 1
    :away_wins if margin > 0 and is_away => 1
    :away_goals if is_away => scored
    else => 0
  }
}

pub spec fn draws_of(results: [MatchResult], name: Text) -> Int {
  results.count(
    played => (played.home == name or played.away == name)
      and played.home_goals == played.away_goals
  )
}

pub spec fn losses_of(results: [MatchResult], name: Text) -> Int {
  results.count(played => if played.home == name {
    played.home_goals < played.away_goals
  } else {
    played.away == name and played.away_goals < played.home_goals
  })
}

pub spec fn meetings_of(results: [MatchResult], one: Text, other: Text) -> Int {
  results.count(played => {
    played.home == one and played.away == other or played.home == other and played.away == one
  })
}

// The same sum as `earned`, over the games that were gathered for one team.
pub spec fn earned_in_games(
  games: [Game],
  points: PointsSystem,
  measure: Measure,
  among: List<Text>?,
) -> Int {
  games.sum(game => if is_counted(game.opponent, among) {
    worth(measure, points, game.scored, game.conceded, game.is_away)
  } else {
    0
  })
}

pub proof fn games_add_up(
  results: [MatchResult],
  points: PointsSystem,
  name: Text,
  measure: Measure,
  among: List<Text>?,
) {
  claim earned_in_games(games_of(results, name), points, measure, among)
    == earned(results, points, name, measure, among)

  if not results.is_empty() {
    games_add_up(results[..results.size - 1], points, name, measure, among)
  }
}

pub proof fn meetings_add_up(results: [MatchResult], one: Text, other: Text) {
  claim games_of(results, one).count(game => game.opponent == other)
    == meetings_of(results, one, other)

  if not results.is_empty() { meetings_add_up(results[..results.size - 1], one, other) }
}

pub proof fn results_add_up(results: [MatchResult], points: PointsSystem, name: Text) {
  spec games = games_of(results, name)
  claim games.count(game => game.scored == game.conceded) == draws_of(results, name)
  claim games.count(game => game.scored < game.conceded) == losses_of(results, name)
  claim games.size
    == earned(results, points, name, :wins, none)
      + draws_of(results, name)
      + losses_of(results, name)

  if not results.is_empty() { results_add_up(results[..results.size - 1], points, name) }
}

pub proof fn points_add_up(results: [MatchResult], points: PointsSystem, name: Text) {
  claim earned(results, points, name, :points, none)
    == earned(results, points, name, :wins, none) * points.win
      + draws_of(results, name) * points.draw
      + losses_of(results, name) * points.loss

  if not results.is_empty() { points_add_up(results[..results.size - 1], points, name) }
}
