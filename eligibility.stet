// Works out who can enter what, and gives each row its places.

import ./places { Entrant }
import ./proofs/clubs { cups_are_own }
import ./proofs/harm { places_do_no_harm }
import ./rows { Row }
import ./rules { Rules }
import ./season { Ban, CupWinner, Season }
import ./specs/promises {
  are_clubs, has_true_places, is_not_overbooked, keeps_to_bans, relegates_from_the_bottom, rows_for,
  skips_nobody,
}
import ./specs/stages { are_ascending }
import ./specs/validity { are_entries_known }

pub fn add_places(edit rows: List<Row>, rules: Rules, season: Season) {
  proved require are_entries_known(rules, season)
  proved require every name: Text {
    rows_for(rows, name) == if season.teams.has(name) { 1 } else { 0 }
  }

  claim has_true_places(rows, rules, season)
  claim is_not_overbooked(rows.map(row => row.qualification), rules.qualification)
  claim is_not_overbooked(rows.map(row => row.relegation), rules.relegation)
  claim skips_nobody(rows, season)
    and relegates_from_the_bottom(rows)
    and keeps_to_bans(rows, season)
  claim rows.size == (old rows).size and every at, row in rows {
    identical(row, Row {
      ..(old rows)[at],
      qualification: row.qualification,
      relegation: row.relegation,
    })
  }

  entrants = rows.map(row => entrant_for(row.team, row.position, season))
    + season.outsiders.map(club => entrant_for(club, none, season))
  prove are_clubs(entrants, rows, season)
  proof cups_are_own(entrants, rows, season)
  qualification = places.award(rules.qualification, entrants)

  // Relegation reads the table upside down, and no cup or ban saves a team from it.
  upside_down = rows.map(row => Entrant { position: -row.position })
  relegation = places.award(rules.relegation, upside_down)
  for at, edit row in rows {
    row.qualification = qualification[at]
    row.relegation = relegation[at]
  }

  proof places_do_no_harm(rows, entrants, upside_down, rules, season)
}

// Clubs with the same history make equal entrants, which are much cheaper to give places to.
fn entrant_for(club: Text, position: Int?, season: Season) -> Entrant {
  claim result.position == position
  claim every competition: Text {
    result.bans.has(competition) == season.bans.has(Ban { team: club, competition })
  }

  // There's just one such list for a set of bans, however the season lists them.
  claim are_ascending(result.bans)

  claim every cup: Text {
    result.cups.has(cup) == season.cup_winners.has(CupWinner { cup, team: club })
  }

  var bans = season.bans.filter(ban => ban.team == club).map(ban => ban.competition).sorted()
  bans.dedup()
  Entrant {
    position,
    cups: season.cup_winners
      .filter(winner => winner.team == club)
      .map(winner => winner.cup)
      .sorted(),
    bans,
  }
}
