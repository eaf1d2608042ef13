// Works out who can enter what, from a season's cup winners and bans.

import ./places { Entrant }
import ./season { Ban, CupWinner, Season }
import ./specs/stages { are_ascending }

// Clubs with the same history make equal entrants, which are much cheaper to give places to.
pub fn entrant_for(club: Text, position: Int?, season: Season) -> Entrant {
  claim result.position == position
  claim every competition: Text {
    result.bans.has(competition) == season.bans.has(Ban { team: club, competition })
  }

  // There's just one such list for a set of bans, however the season lists them.
  claim are_ascending(result.bans)

  claim every cup: Text {
    result.cups.has(cup) == season.cup_winners.has(CupWinner { cup, team: club })
  }

  var bans = season.bans.filter(ban => ban.team == club).map(ban => ban.competition).sorted()
  bans.dedup()
  Entrant {
    position,
    cups: season.cup_winners
      .filter(winner => winner.team == club)
      .map(winner => winner.cup)
      .sorted(),
    bans,
  }
}
