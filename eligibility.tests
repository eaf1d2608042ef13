import ./helpers { by_points, europe, places_of, refusal_of, season_ending, season_of, table_of }

test "a ban that's listed many times costs no more than one" {
  // All of these are tied, and have the same ban, which each has listed a different number of
  // times.
  var season = season_of("ABCDEFGHIJKLMNOPQRSTUVWXYZ")
  for repeats, team in season.teams {
    for _ in 0..=repeats { season.bans.push(Ban { team, competition: "EL" }) }
  }

  expect places_of(table_of(by_points("top 13: CL\ntop 1: EL"), season))
    == season.teams.map(team => "{team}:CL?").join(" ")
}

test "a cup, a competition or a club that's unknown is refused" {
  var season = season_ending("A B")
  season.cup_winners = [
    CupWinner { cup: "FA Cup", team: "X" },
    CupWinner { cup: "League Cup", team: "A" },
  ]
  expect refusal_of(europe, season) == "\"X\" isn't one of the season's teams or outsiders"

  season.cup_winners = [CupWinner { cup: "FA cup", team: "A" }]
  expect refusal_of(europe, season) == "the rules have no place for the winner of \"FA cup\""

  season = season_ending("A B")
  season.bans = [Ban { team: "A", competition: "UCL" }]
  expect refusal_of(europe, season) == "the rules have no \"UCL\" to be banned from"

  season.bans = [Ban { team: "X", competition: "CL" }]
  expect refusal_of(europe, season) == "\"X\" isn't one of the season's teams or outsiders"
}

test "a cup has one winner, and an outsider has a name of its own" {
  var season = season_ending("A B")
  season.cup_winners = [
    CupWinner { cup: "FA Cup", team: "A" },
    CupWinner { cup: "FA Cup", team: "B" },
  ]
  expect refusal_of(europe, season) == "the winner of \"FA Cup\" is given twice"

  season = season_ending("A B")
  season.outsiders = ["B"]
  expect refusal_of(europe, season) == "\"B\" is listed twice"
  season.outsiders = [""]
  expect refusal_of(europe, season) == "an outsider has no name"
}
