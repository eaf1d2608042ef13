// Checks what the caller says about a season, and gathers it by team.

import ./specs/stages { are_ascending, are_gathered, are_teams_of, stage_of }
import ./specs/validity {
  are_good_lots, are_good_names, is_good_penalty, is_good_result, makes_sense,
}

// The state of a season. The order of these lists makes no difference to the table.
pub data Season {
  teams: List<Text>,
  results: List<MatchResult> = [],
  penalties: List<Penalty> = [],
  lots: List<Lot> = [],
  bans: List<Ban> = [],
  // A cup that isn't here has no winner yet, and its place is held back.
  cup_winners: List<CupWinner> = [],
  // Clubs from outside this league that `cup_winners` or `bans` name.
  outsiders: List<Text> = [],
  // Once this is true, results, penalties and lots may be marked with `is_after_split`.
  has_split: Bool = false,
}

// The final score of a match, or the score so far of one that's being played.
pub data MatchResult {
  home: Text,
  away: Text,
  home_goals: Int,
  away_goals: Int,
  is_after_split: Bool = false,
}

// A team's penalties add up.
pub data Penalty {
  team: Text,
  // These are taken off the team's points.
  points: Int = 0,
  // These are for cards, and count only where the rules rank by them.
  fair_play_points: Int = 0,
  // This puts the team last, or last in its group after the split. A second one changes nothing.
  is_demotion: Bool = false,
  is_after_split: Bool = false,
}

// Where a team came in a drawing of lots, or in a play-off. A lower number is better.
pub data Lot { team: Text, number: Int, is_after_split: Bool = false }

// The team can't qualify for this competition. It keeps its position in the table.
pub data Ban { team: Text, competition: Text }

pub data CupWinner { cup: Text, team: Text }

// Says which part of a Season is wrong, and how.
pub data SeasonError { message: Text }

// All that a team can be ranked on.
pub data Team {
  name: Text,
  games: List<Game> = [],
  deducted: Int = 0,
  fair_play_points: Int = 0,
  is_demoted: Bool = false,
  lot: Int? = none,
  // This is none until the season splits.
  start: Start? = none,
}

// How a team came out of the split.
pub data Start {
  // Both count from 1.
  group: Int,
  position: Int,
  // The points that were halved, and what that took. Both are 0 in a group that isn't halved.
  halved_points: Int = 0,
  lost_to_halving: Int = 0,
}

// A match, as one of its two teams saw it.
pub data Game { opponent: Text, scored: Int, conceded: Int, is_away: Bool }

pub fn Team.lost_to_halving(self) -> Int { @start?.lost_to_halving else 0 }

// Returns what the table at the split counts.
pub fn Season.at_split(self) -> Season {
  Season {
    teams: @teams,
    results: @results.filter(played => not played.is_after_split),
    penalties: @penalties.filter(penalty => not penalty.is_after_split),
    lots: @lots.filter(lot => not lot.is_after_split),
  }
}

// Returns what counts within the groups: the whole season, but just the lots drawn since the split.
pub fn Season.within_groups(self) -> Season {
  Season { ..self, lots: @lots.filter(lot => lot.is_after_split) }
}

// Returns the teams in order of name, so that nothing later can depend on the caller's order.
pub fn Season.gather_teams(self) -> List<Team> fails SeasonError {
  claim succeeds == makes_sense(stage_of(self))
  claim if succeeds { are_teams_of(result, stage_of(self)) }

  var teams = Map<Text, Team>()
  for at, name in @teams {
    invariant every key, team in teams { team == Team { name: key } }
    invariant every key: Text { teams.has(key) == @teams[..at].has(key) }
    invariant are_good_names(@teams[..at])

    if name.is_blank() { fail SeasonError { message: "a team has no name" } }
    if teams.has(name) { fail SeasonError { message: "\"{name}\" is listed twice" } }
    teams[name] = Team { name }
  }

  for at, played in @results {
    invariant are_gathered(teams, @teams, @results[..at], [], [])
    invariant every done in @results[..at] { is_good_result(done, @teams) }

    add_result(edit teams, played) catch error {
      fail SeasonError { message: "{played.home} v {played.away}: {error.message}" }
    }
  }

  for at, penalty in @penalties {
    invariant are_gathered(teams, @teams, @results, @penalties[..at], [])
    invariant every done in @penalties[..at] { is_good_penalty(done, @teams) }

    add_penalty(edit teams, penalty) catch error {
      fail SeasonError { message: "penalty for {penalty.team}: {error.message}" }
    }
  }

  for at, lot in @lots {
    invariant are_gathered(teams, @teams, @results, @penalties, @lots[..at])
    invariant are_good_lots(@lots[..at], @teams)

    add_lot(edit teams, lot) catch error {
      fail SeasonError { message: "lot for {lot.team}: {error.message}" }
    }
  }

  sorted_by_name(teams)
}

fn sorted_by_name(teams: Map<Text, Team>) -> List<Team> {
  proved require every name, team in teams { team.name == name }

  claim every team in result {
    teams.get(team.name) is some(listed) and identical(listed, team)
  }

  claim every name: Text {
    result.count(team => team.name == name) == if teams.has(name) { 1 } else { 0 }
  }

  claim are_ascending(result.map(team => team.name))

  teams.values().sorted_by(team => team.name[..])
}

fn add_result(edit teams: Map<Text, Team>, played: MatchResult) {
  MatchResult { home, away, home_goals, away_goals, .. } = played
  if home == away { fail SeasonError { message: "a team can't play itself" } }
  check_amount(home_goals, "goals")
  check_amount(away_goals, "goals")

  edit host = teams.get(home) else fail unknown_team(home)
  host.games.push(Game { opponent: away, scored: home_goals, conceded: away_goals, is_away: false })
  edit guest = teams.get(away) else fail unknown_team(away)
  guest.games.push(Game { opponent: home, scored: away_goals, conceded: home_goals, is_away: true })
}

fn add_penalty(edit teams: Map<Text, Team>, penalty: Penalty) {
  check_amount(penalty.points, "points")
  check_amount(penalty.fair_play_points, "fair play points")

  edit team = teams.get(penalty.team) else fail unknown_team(penalty.team)
  team.deducted += penalty.points
  team.fair_play_points += penalty.fair_play_points
  if penalty.is_demotion { team.is_demoted = true }
}

fn add_lot(edit teams: Map<Text, Team>, lot: Lot) {
  check_amount(lot.number, "the number")

  edit team = teams.get(lot.team) else fail unknown_team(lot.team)
  if team.lot is not none { fail SeasonError { message: "the team already has one" } }
  team.lot = lot.number
}

// The upper limit keeps a season's totals far from overflowing.
fn check_amount(amount: Int, unit: Str) {
  if u16.of(amount) is none {
    fail SeasonError { message: "{unit} must be from 0 to {u16.max_value()}, not {amount}" }
  }
}

fn unknown_team(name: Str) -> SeasonError {
  SeasonError { message: "\"{name}\" isn't one of the season's teams" }
}
