// Defines which seasons get a table. Only claims use this.

import ../rules { Rules }
import ../season { CupWinner, Lot, MatchResult, Penalty, Season }
import ./splits { crosses_boundary, current_stage, first_stage, outcome_of }
import ./stages { Stage, stage_of }

// True if nothing in the season has to be refused.
pub spec fn is_valid(rules: Rules, season: Season) -> Bool {
  can_use_lots(rules, season)
    and suits_groups(rules, season)
    and (if season.has_split { can_split(rules, season) } else { makes_sense(stage_of(season)) })
    and are_entries_known(rules, season)
}

pub spec fn can_use_lots(rules: Rules, season: Season) -> Bool {
  season.lots.is_empty() or any comparison in rules.comparisons { comparison.measure is :lots }
}

pub spec fn suits_groups(rules: Rules, season: Season) -> Bool {
  (rules.groups.is_empty() or rules.groups.last()?.last == season.teams.size)
    and if season.has_split {
      not rules.groups.is_empty()
    } else {
      (every played in season.results { not played.is_after_split })
        and (every penalty in season.penalties { not penalty.is_after_split })
        and every lot in season.lots { not lot.is_after_split }
    }
}

pub spec fn can_split(rules: Rules, season: Season) -> Bool {
  opaque

  first = first_stage(season)
  makes_sense(first)
    and makes_sense(current_stage(rules, season))
    and (every name in season.teams { not crosses_boundary(rules, first, name) })
    and every played in season.results {
      if played.is_after_split {
        outcome_of(rules, first, played.home).group == outcome_of(rules, first, played.away).group
      }
    }
}

// True if the teams, results, penalties and lots could be those of a real season.
pub spec fn makes_sense(stage: Stage) -> Bool {
  are_good_names(stage.teams)
    and (every played in stage.results { is_good_result(played, stage.teams) })
    and (every penalty in stage.penalties { is_good_penalty(penalty, stage.teams) })
    and are_good_lots(stage.lots, stage.teams)
}

pub spec fn are_good_names(names: [Text]) -> Bool {
  names.all_distinct(name => name) and every name in names { not name.is_blank() }
}

pub spec fn is_good_result(played: MatchResult, teams: [Text]) -> Bool {
  teams.has(played.home)
    and teams.has(played.away)
    and played.home != played.away
    and is_amount(played.home_goals)
    and is_amount(played.away_goals)
}

pub spec fn is_good_penalty(penalty: Penalty, teams: [Text]) -> Bool {
  teams.has(penalty.team) and is_amount(penalty.points) and is_amount(penalty.fair_play_points)
}

pub spec fn are_good_lots(lots: [Lot], teams: [Text]) -> Bool {
  lots.all_distinct(lot => lot.team)
    and every lot in lots { teams.has(lot.team) and is_amount(lot.number) }
}

spec fn is_amount(amount: Int) -> Bool { 0 <= amount <= 65_535 }

// True if each cup has one winner, and every club, cup and competition that's named is known.
pub spec fn are_entries_known(rules: Rules, season: Season) -> Bool {
  are_outsiders_apart(season)
    and season.cup_winners.all_distinct(winner => winner.cup)
    and (every winner in season.cup_winners { is_known_winner(winner, rules, season) })
    and every ban in season.bans {
      is_club(ban.team, season)
        and any allocation in rules.qualification { allocation.competition == ban.competition }
    }
}

pub spec fn is_known_winner(winner: CupWinner, rules: Rules, season: Season) -> Bool {
  is_club(winner.team, season) and any allocation in rules.qualification {
    allocation.cup is some(cup) and cup.name == winner.cup
  }
}

spec fn is_club(name: Text, season: Season) -> Bool {
  season.teams.has(name) or season.outsiders.has(name)
}

pub spec fn are_outsiders_apart(season: Season) -> Bool {
  are_good_names(season.outsiders) and every name in season.outsiders { not season.teams.has(name) }
}
