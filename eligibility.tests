import ./helpers { by_points, places_of, season_of, table_of }

test "a ban that's listed many times costs no more than one" {
  // All of these are tied, and have the same ban, which each has listed a different number of
  // times.
  var season = season_of("ABCDEFGHIJKLMNOPQRSTUVWXYZ")
  for repeats, team in season.teams {
    for _ in 0..=repeats { season.bans.push(Ban { team, competition: "EL" }) }
  }

  expect places_of(table_of(by_points("top 13: CL\ntop 1: EL"), season))
    == season.teams.map(team => "{team}:CL?").join(" ")
}
