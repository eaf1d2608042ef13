// Ranks a league's teams by its own rules, and explains the order.

import ./checks { checked_teams }
import ./eligibility { entrant_for }
import ./groups
import ./measure { Measure }
import ./places { Entrant }
import ./proofs/clubs { cups_are_own }
import ./proofs/demotions { demoted_are_last }
import ./proofs/groups as lemmas { groups_stay_apart, positions_are_true }
import ./proofs/harm { places_do_no_harm }
import ./proofs/order { record_adds_up, table_is_in_order }
import ./rows { Row, rank_rows }
import ./rules { Rules }
import ./season { Ban, Season, SeasonError }
import ./specs/promises {
  adds_up, are_clubs, has_true_groups, has_true_places, is_in_order, is_not_overbooked,
  is_true_table, keeps_to_groups, puts_demoted_last, relegates_from_the_bottom, skips_nobody,
}
import ./specs/splits { current_stage }
import ./specs/validity { is_valid }

// Returns the table as the season stands, best team first. Tied teams are listed by name.
export fn standings(rules: Rules, season: Season) -> List<Row> fails SeasonError {
  spec stage = current_stage(rules, season)

  // A season is refused just if something in it makes no sense.
  claim succeeds == is_valid(rules, season)

  // Each team is there once, with its true totals, and with a true reason or a true tie below it.
  claim if succeeds { is_true_table(result, rules, stage) }

  // Every two teams stand as the rules put them, and just those that no rule separates are tied.
  claim if succeeds { is_in_order(result, rules, stage) } by {
    table_is_in_order(result, rules, stage)
  }

  // A row's points are those of its matches, less its deductions, less what halving took.
  claim if succeeds {
    every row in result { adds_up(row.record, rules.points) }
  } by {
    record_adds_up(row, rules, stage)
  }

  // Each row shows the groups that its team could be in. After the split, nobody leaves theirs.
  claim if succeeds { has_true_groups(result, rules, stage) }
  claim if succeeds and season.has_split { keeps_to_groups(result, rules, season) } by {
    groups_stay_apart(result, rules, season)
  }

  // No result lifts a demoted team above one that isn't, unless that's in a later group.
  claim if succeeds { puts_demoted_last(result, rules, season) } by {
    demoted_are_last(result, rules, season)
  }

  // However the rules restart, the call comes to an end.
  claim terminates

  // Each place goes to the next eligible team, however ties are settled, from both ends of the
  // table.
  claim if succeeds { has_true_places(result, rules, season) }

  // No place is promised twice, and nobody is passed over.
  claim if succeeds {
    is_not_overbooked(result.map(row => row.qualification), rules.qualification)
      and is_not_overbooked(result.map(row => row.relegation), rules.relegation)
      and skips_nobody(result, season)
      and relegates_from_the_bottom(result)
  }

  // Nobody is shown in a competition that it's banned from.
  claim if succeeds {
    every row in result {
      every place in row.qualification {
        not season.bans.has(Ban { team: row.team, competition: place.competition })
      }
    }
  }

  teams = checked_teams(rules, season)
  var rows = rank_rows(rules, teams, proof_only(stage))
  for at in 1..rows.size {
    rows[at - 1].explanation = explain(rows[at - 1], rows[at].team, rules)
  }

  proof positions_are_true(rows, rules, stage)
  shown_groups = rows.map(row => groups.shown_for(row, rows, rules))
  entrants = rows.map(row => entrant_for(row.team, row.position, season))
    + season.outsiders.map(club => entrant_for(club, none, season))
  prove are_clubs(entrants, rows, season)
  proof cups_are_own(entrants, rows, season)
  qualification = places.award(rules.qualification, entrants)

  // Relegation reads the table upside down, and no cup or ban saves a team from it.
  upside_down = rows.map(row => Entrant { position: -row.position })
  relegation = places.award(rules.relegation, upside_down)
  for at, edit row in rows {
    row.groups = shown_groups[at]
    row.qualification = qualification[at]
    row.relegation = relegation[at]
  }

  proof places_do_no_harm(rows, entrants, upside_down, rules, season)
  rows
}

fn explain(row: Row, next_team: Str, rules: Rules) -> Text {
  reason = row.reason else return "{row.team} is tied with {next_team}: no rule separates them."
  if reason.measure is :group {
    upper = "{row.team} is in {rules.groups[reason.value - 1].name}"
    lower = "{next_team} is in {rules.groups[reason.next_value - 1].name}"
    return "{row.team} is above {next_team} after the split: {upper}, and {lower}."
  }

  if reason.measure is :demotion {
    return "{row.team} is above {next_team} because {next_team} is demoted."
  }

  title = reason.measure.title
  comparison = match reason.among {
    some([_, _]) => "head-to-head {title}"
    some(teams) => "head-to-head {title} among {teams.join(", ")}"
    none => title
  }

  values = [reason.value, reason.next_value].map(value => words_for(value, reason.measure))
  "{row.team} is above {next_team} on {comparison}: {values.join(" to ")}."
}

// Unrounded points are counted in halves, and told as points.
fn words_for(value: Int, measure: Measure) -> Text {
  if measure is not :unrounded_points { return "{value}" }
  "{if value < 0 { "-" } else { "" }}{value.abs() / 2}{if value % 2 == 0 { "" } else { ".5" }}"
}
