// Checks a season's cup winners and bans against the rules, and works out who can enter what.

import ./places { Entrant }
import ./rules { Rules }
import ./season { Ban, CupWinner, Season, SeasonError }
import ./specs/stages { are_ascending }
import ./specs/validity { are_entries_known, is_known_winner }

// A misspelled name would silently give a place to the wrong team, so every name has to be known.
pub fn check(rules: Rules, season: Season) fails SeasonError {
  claim succeeds == are_entries_known(rules, season)

  var clubs = Set.of(season.teams)
  for at, name in season.outsiders {
    invariant every club: Text {
      clubs.has(club) == (season.teams.has(club) or season.outsiders[..at].has(club))
    }

    invariant season.outsiders[..at].all_distinct(club => club)
      and every club in season.outsiders[..at] { not season.teams.has(club) }

    invariant every club in season.outsiders[..at] { not club.is_blank() }

    if name.is_blank() { fail SeasonError { message: "an outsider has no name" } }
    if clubs.has(name) { fail SeasonError { message: "\"{name}\" is listed twice" } }
    clubs.add(name)
  }

  for at, winner in season.cup_winners {
    invariant every done in season.cup_winners[..at] {
      season.cup_winners.count(other => other.cup == done.cup) <= 1
    }

    invariant every done in season.cup_winners[..at] { is_known_winner(done, rules, season) }

    if not rules.qualification.any(allocation => allocation.cup?.name == winner.cup) {
      fail SeasonError { message: "the rules have no place for the winner of \"{winner.cup}\"" }
    }

    if season.cup_winners.count(other => other.cup == winner.cup) > 1 {
      fail SeasonError { message: "the winner of \"{winner.cup}\" is given twice" }
    }

    check_club(winner.team, clubs)
  }

  for ban in season.bans {
    if not rules.qualification.any(allocation => allocation.competition == ban.competition) {
      fail SeasonError { message: "the rules have no \"{ban.competition}\" to be banned from" }
    }

    check_club(ban.team, clubs)
  }
}

fn check_club(name: Str, clubs: Set<Text>) {
  if not clubs.has(name) {
    fail SeasonError { message: "\"{name}\" isn't one of the season's teams or outsiders" }
  }
}

// Clubs with the same history make equal entrants, which are much cheaper to give places to.
pub fn entrant_for(club: Text, position: Int?, season: Season) -> Entrant {
  claim result.position == position
  claim every competition: Text {
    result.bans.has(competition) == season.bans.has(Ban { team: club, competition })
  }

  // There's just one such list for a set of bans, however the season lists them.
  claim are_ascending(result.bans)

  claim every cup: Text {
    result.cups.has(cup) == season.cup_winners.has(CupWinner { cup, team: club })
  }

  var bans = season.bans.filter(ban => ban.team == club).map(ban => ban.competition).sorted()
  bans.dedup()
  Entrant {
    position,
    cups: season.cup_winners
      .filter(winner => winner.team == club)
      .map(winner => winner.cup)
      .sorted(),
    bans,
  }
}
