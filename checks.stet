// Checks a season against the rules, and gathers it by team. Every refusal of a season is here.

import ./groups { is_group_undecided, starts_from, with_starts }
import ./proofs/groups as lemmas {
  are_groups_full, groups_are_full, has_true_positions, outcome_is_kept, positions_are_true,
}
import ./rows { Row, rank_rows }
import ./rules { Rules }
import ./season { Game, Lot, MatchResult, Penalty, Season, SeasonError, Start, Team }
import ./specs/splits { crosses_boundary, current_stage, first_stage, outcome_of }
import ./specs/stages { Stage, are_ascending, are_gathered, are_starts_of, are_teams_of, stage_of }
import ./specs/validity {
  are_entries_known, are_good_lots, are_good_names, can_split, can_use_lots, is_good_penalty,
  is_good_result, is_known_winner, is_valid, makes_sense, suits_groups,
}

// Returns the teams to rank. A season with several faults is refused for the first that's found
// here, so callers would notice a change of order.
pub fn checked_teams(rules: Rules, season: Season) -> List<Team> fails SeasonError {
  spec stage = current_stage(rules, season)

  claim succeeds == is_valid(rules, season)
  claim if succeeds { are_teams_of(result, stage) }
  claim if succeeds and season.has_split { are_groups_full(rules, stage) }

  check_lots(rules, season)
  check_groups(rules, season)
  teams = if season.has_split { gather_split_teams(rules, season) } else { gather_teams(season) }
  check_entries(rules, season)
  teams
}

// A play-off that the rules don't rank by would leave its teams tied, with nothing to say why.
fn check_lots(rules: Rules, season: Season) fails SeasonError {
  claim succeeds == can_use_lots(rules, season)

  if not season.lots.is_empty() and not rules.comparisons.any(each => each.measure is :lots) {
    fail SeasonError { message: "the season has lots, but the rules don't rank by lots" }
  }
}

// Checks that the season is one that the rules' groups are for.
fn check_groups(rules: Rules, season: Season) fails SeasonError {
  claim succeeds == suits_groups(rules, season)

  if rules.groups.last() is some(bottom) and bottom.last != season.teams.size {
    fail SeasonError {
      message: "the groups are for {bottom.last} teams, but the season has {season.teams.size}",
    }
  }

  if not season.has_split {
    check_nothing_is_marked(season)
  } else if rules.groups.is_empty() {
    fail SeasonError { message: "the season has split, but the rules have no groups" }
  }
}

fn check_nothing_is_marked(season: Season) {
  if season.results.first_where(played => played.is_after_split) is some(played) {
    fail too_early("{played.home} v {played.away}")
  }

  if season.penalties.first_where(penalty => penalty.is_after_split) is some(penalty) {
    fail too_early("penalty for {penalty.team}")
  }

  if season.lots.first_where(lot => lot.is_after_split) is some(lot) {
    fail too_early("lot for {lot.team}")
  }
}

fn too_early(entry: Str) -> SeasonError {
  SeasonError { message: "{entry}: it's from after the split, but the season hasn't split" }
}

// Checks the names, results, penalties and lots, in that order, as it gives each to its team.
// Returns the teams in order of name, so that nothing later can depend on the caller's order.
pub fn gather_teams(season: Season) -> List<Team> fails SeasonError {
  claim succeeds == makes_sense(stage_of(season))
  claim if succeeds { are_teams_of(result, stage_of(season)) }

  var teams = Map<Text, Team>()
  for at, name in season.teams {
    invariant every key, team in teams { team == Team { name: key } }
    invariant every key: Text { teams.has(key) == season.teams[..at].has(key) }
    invariant are_good_names(season.teams[..at])

    if name.is_blank() { fail SeasonError { message: "a team has no name" } }
    if teams.has(name) { fail SeasonError { message: "\"{name}\" is listed twice" } }
    teams[name] = Team { name }
  }

  for at, played in season.results {
    invariant are_gathered(teams, season.teams, season.results[..at], [], [])
    invariant every done in season.results[..at] { is_good_result(done, season.teams) }

    add_result(edit teams, played) catch error {
      fail SeasonError { message: "{played.home} v {played.away}: {error.message}" }
    }
  }

  for at, penalty in season.penalties {
    invariant are_gathered(teams, season.teams, season.results, season.penalties[..at], [])
    invariant every done in season.penalties[..at] { is_good_penalty(done, season.teams) }

    add_penalty(edit teams, penalty) catch error {
      fail SeasonError { message: "penalty for {penalty.team}: {error.message}" }
    }
  }

  for at, lot in season.lots {
    invariant are_gathered(teams, season.teams, season.results, season.penalties, season.lots[..at])
    invariant are_good_lots(season.lots[..at], season.teams)

    add_lot(edit teams, lot) catch error {
      fail SeasonError { message: "lot for {lot.team}: {error.message}" }
    }
  }

  sorted_by_name(teams)
}

fn sorted_by_name(teams: Map<Text, Team>) -> List<Team> {
  proved require every name, team in teams { team.name == name }

  claim every team in result {
    teams.get(team.name) is some(listed) and identical(listed, team)
  }

  claim every name: Text {
    result.count(team => team.name == name) == if teams.has(name) { 1 } else { 0 }
  }

  claim are_ascending(result.map(team => team.name))

  teams.values().sorted_by(team => team.name[..])
}

fn add_result(edit teams: Map<Text, Team>, played: MatchResult) {
  MatchResult { home, away, home_goals, away_goals, .. } = played
  if home == away { fail SeasonError { message: "a team can't play itself" } }
  check_amount(home_goals, "goals")
  check_amount(away_goals, "goals")

  edit host = teams.get(home) else fail unknown_team(home)
  host.games.push(Game { opponent: away, scored: home_goals, conceded: away_goals, is_away: false })
  edit guest = teams.get(away) else fail unknown_team(away)
  guest.games.push(Game { opponent: home, scored: away_goals, conceded: home_goals, is_away: true })
}

fn add_penalty(edit teams: Map<Text, Team>, penalty: Penalty) {
  check_amount(penalty.points, "points")
  check_amount(penalty.fair_play_points, "fair play points")

  edit team = teams.get(penalty.team) else fail unknown_team(penalty.team)
  team.deducted += penalty.points
  team.fair_play_points += penalty.fair_play_points
  if penalty.is_demotion { team.is_demoted = true }
}

fn add_lot(edit teams: Map<Text, Team>, lot: Lot) {
  check_amount(lot.number, "the number")

  edit team = teams.get(lot.team) else fail unknown_team(lot.team)
  if team.lot is not none { fail SeasonError { message: "the team already has one" } }
  team.lot = lot.number
}

// The upper limit keeps a season's totals far from overflowing.
fn check_amount(amount: Int, unit: Str) {
  if u16.of(amount) is none {
    fail SeasonError { message: "{unit} must be from 0 to {u16.max_value()}, not {amount}" }
  }
}

fn unknown_team(name: Str) -> SeasonError {
  SeasonError { message: "\"{name}\" isn't one of the season's teams" }
}

// Returns the teams of a season that has split, each with its start from the table at the split.
// That table has to be ranked here, since the last two checks depend on it.
fn gather_split_teams(rules: Rules, season: Season) -> List<Team> fails SeasonError {
  spec first = first_stage(season)
  spec stage = current_stage(rules, season)

  proved require season.has_split and suits_groups(rules, season)

  claim succeeds == can_split(rules, season)
  claim if succeeds {
    are_teams_of(result, stage) and are_groups_full(rules, stage)
  }

  rows = rank_rows(rules, gather_teams(season.at_split()), proof_only(first))
  proof positions_are_true(rows, rules, first)
  teams = gather_teams(season.within_groups())
  check_boundaries(rows, rules, proof_only(first))
  prove every name in season.teams { stage.outcome(name) == outcome_of(rules, first, name) } by {
    outcome_is_kept(rules, season, name)
  }

  proof groups_are_full(rows, rules, first, stage)
  starts = starts_from(rows, rules, proof_only(first))
  check_results_keep_to_groups(season.results, starts, proof_only(stage))
  with_starts(teams, starts, proof_only(stage))
}

fn check_boundaries(rows: [Row], rules: Rules, stage: ProofOnly<Stage>) fails SeasonError {
  proved require has_true_positions(rows, rules, stage)

  claim succeeds == every name in stage.teams { not crosses_boundary(rules, stage, name) }

  undecided = rows.filter(row => is_group_undecided(row, rows, rules))
  if undecided.is_empty() { return }
  ties = undecided.chunks_by(row => row.position).map(tie => tie.map(row => row.team).join(", "))
  fail SeasonError { message: "a tie at the split crosses a group's boundary: {ties.join("; ")}" }
}

fn check_results_keep_to_groups(
  results: [MatchResult],
  starts: Map<Text, Start>,
  stage: ProofOnly<Stage>,
) fails SeasonError {
  proved require are_starts_of(starts, stage)
  proved require every played in results {
    stage.teams.has(played.home) and stage.teams.has(played.away)
  }

  claim succeeds == every played in results {
    if played.is_after_split {
      stage.outcome(played.home).group == stage.outcome(played.away).group
    }
  }

  for played in results {
    if played.is_after_split and starts[played.home].group != starts[played.away].group {
      fail SeasonError {
        message: "{played.home} v {played.away}: the teams are in different groups after the split",
      }
    }
  }
}

// Checks the outsiders, cup winners and bans, in that order. A misspelled name would silently give
// a place to the wrong team, so every name has to be known.
fn check_entries(rules: Rules, season: Season) fails SeasonError {
  claim succeeds == are_entries_known(rules, season)

  var clubs = Set.of(season.teams)
  for at, name in season.outsiders {
    invariant every club: Text {
      clubs.has(club) == (season.teams.has(club) or season.outsiders[..at].has(club))
    }

    invariant season.outsiders[..at].all_distinct(club => club)
      and every club in season.outsiders[..at] { not season.teams.has(club) }

    invariant every club in season.outsiders[..at] { not club.is_blank() }

    if name.is_blank() { fail SeasonError { message: "an outsider has no name" } }
    if clubs.has(name) { fail SeasonError { message: "\"{name}\" is listed twice" } }
    clubs.add(name)
  }

  for at, winner in season.cup_winners {
    invariant every done in season.cup_winners[..at] {
      season.cup_winners.count(other => other.cup == done.cup) <= 1
    }

    invariant every done in season.cup_winners[..at] { is_known_winner(done, rules, season) }

    if not rules.qualification.any(allocation => allocation.cup?.name == winner.cup) {
      fail SeasonError { message: "the rules have no place for the winner of \"{winner.cup}\"" }
    }

    if season.cup_winners.count(other => other.cup == winner.cup) > 1 {
      fail SeasonError { message: "the winner of \"{winner.cup}\" is given twice" }
    }

    check_club(winner.team, clubs)
  }

  for ban in season.bans {
    if not rules.qualification.any(allocation => allocation.competition == ban.competition) {
      fail SeasonError { message: "the rules have no \"{ban.competition}\" to be banned from" }
    }

    check_club(ban.team, clubs)
  }
}

fn check_club(name: Str, clubs: Set<Text>) {
  if not clubs.has(name) {
    fail SeasonError { message: "\"{name}\" isn't one of the season's teams or outsiders" }
  }
}
