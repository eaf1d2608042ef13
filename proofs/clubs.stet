// Carries what's proved of entrants over to the rows of a table.

import /places { Entrant }
import /rows { Row }
import /season { Season }
import /specs/promises { are_clubs, rows_for }
import /specs/runs { have_own_cups }
import /specs/validity { are_outsiders_apart }

pub proof fn cups_are_own(entrants: [Entrant], rows: [Row], season: Season) {
  require are_clubs(entrants, rows, season), are_outsiders_apart(season)
  require season.cup_winners.all_distinct(winner => winner.cup)
  require every name: Text {
    rows_for(rows, name) == if season.teams.has(name) { 1 } else { 0 }
  }

  claim have_own_cups(entrants)

  prove every row in rows { season.teams.has(row.team) } by { prove rows_for(rows, row.team) > 0 }
}
