import ./helpers {
  by_points, demotions_of, groups_of, halved_groups, lot_since_split, places_of, points_of,
  refusal_of, round_robin, season_of, split_season, table_of, up_and_low,
}
import ./ranking { Reason }
import ./rules { RulesError, compile }
import ./season { Ban, Lot, Penalty, Season }

test "until the split, each row shows the group that its team is heading for" {
  rows = table_of(halved_groups, season_of("ABCD", round_robin))
  expect rows.map(row => row.record.points) == [7, 6, 3, 1]
  expect groups_of(rows) == "1A:Upper 2B:Upper 3C:Lower 4D:Lower"
}

test "a tie across a boundary is heading for each group that it touches" {
  expect groups_of(table_of(halved_groups, season_of("ABCD", "A 1-0 D")))
    == "1A:Upper 2B:Upper?Lower? 2C:Upper?Lower? 4D:Lower"

  three = halved_groups.replace("group of 2: Upper", "group of 1: Top\ngroup of 1: Upper")
  expect groups_of(table_of(three, season_of("ABCD", "A 1-0 D, B 1-0 D, C 1-0 D")))
    == "1A:Top?Upper?Lower? 1B:Top?Upper?Lower? 1C:Top?Upper?Lower? 4D:Lower"
}

test "a tie inside a group is certain of it" {
  expect groups_of(table_of(halved_groups, season_of("ABCD", "C 1-0 A, D 1-0 B")))
    == "1C:Upper 1D:Upper 3A:Lower 3B:Lower"
}

test "rules without groups show none" {
  rows = table_of(by_points(), season_of("AB"))
  expect groups_of(rows) == "1A: 1B:"
}

test "after the split, nobody leaves their group" {
  var season = split_season(round_robin, "C 1-0 D, D 1-0 C, D 1-0 C, D 1-0 C, D 1-0 C")
  season.penalties = [Penalty { team: "A", points: 20, is_after_split: true }]
  expect groups_of(table_of(halved_groups, season)) == "1B:Upper 2A:Upper 3D:Lower 4C:Lower"
}

test "a group's last team is above the next for being in that group" {
  rows = table_of(halved_groups, split_season(round_robin, "C 1-0 D"))
  expect rows[1].reason == Reason { line: 3, measure: :group, value: 1, next_value: 2 }
  expect rows[1].explanation == "B is above C after the split: B is in Upper, and C is in Lower."
}

test "places go out across the groups" {
  var season = split_season(round_robin, "C 1-0 D")
  expect places_of(table_of(halved_groups, season)) == "A:Europe D:Down"
  season.bans = [Ban { team: "A", competition: "Europe" }, Ban { team: "B", competition: "Europe" }]
  expect places_of(table_of(halved_groups, season)) == "C:Europe D:Down"
}

test "only the lots drawn since the split count within the groups" {
  var season = split_season("")
  for at, team in season.teams { season.lots.push(Lot { team, number: at + 1 }) }
  rows = table_of(halved_groups, season)
  expect groups_of(rows) == "1A:Upper 1B:Upper 3C:Lower 3D:Lower"
  expect places_of(rows) == "A:Europe? B:Europe? C:Down? D:Down?"

  season.lots += [lot_since_split("A", 2), lot_since_split("B", 1)]
  expect table_of(halved_groups, season)[0].explanation == "B is above A on lots: 1 to 2."

  season.lots.push(Lot { team: "A", number: 9, is_after_split: each(false, true) })
  expect refusal_of(halved_groups, season) == "lot for A: the team already has one"
}

test "a match that's postponed past the split is an earlier result, and can change the groups" {
  played = "A 1-0 B, A 2-0 C, A 0-0 D, B 1-0 D, C 0-0 D"
  expect groups_of(table_of(up_and_low, split_season(played))) == "1A:Up 2B:Up 3D:Low 4C:Low"
  expect refusal_of(up_and_low, split_season(played, "B 0-1 C"))
    == "B v C: the teams are in different groups after the split"

  rows = table_of(up_and_low, split_season("{played}, B 0-1 C"))
  expect groups_of(rows) == "1A:Up 2C:Up 3B:Low 4D:Low"
  expect rows.map(row => row.record.points) == [7, 4, 3, 2]
}

test "a demotion from before the split decides the team's group, and keeps it last there" {
  var season = Season { ..split_season(round_robin), penalties: demotions_of("A") }
  rows = table_of(halved_groups, season)
  expect groups_of(rows) == "1B:Upper 2C:Upper 3D:Lower 4A:Lower"
  expect points_of(rows) == "B 3 (3), C 2 (1), D 1 (0), A 4 (3)"
  expect rows[2].explanation == "D is above A because A is demoted."

  season.has_split = false
  expect groups_of(table_of(halved_groups, season)) == groups_of(rows)
}

test "a demotion after the split puts a team last in its group, and no lower" {
  season = Season {
    ..split_season(round_robin),
    penalties: demotions_of("A", is_after_split: true),
  }

  rows = table_of(halved_groups, season)
  expect groups_of(rows) == "1B:Upper 2A:Upper 3C:Lower 4D:Lower"
  expect rows.map(row => row.is_demoted) == [false, true, false, false]
  expect rows[0].explanation == "B is above A because A is demoted."
  expect rows[1].explanation == "A is above C after the split: A is in Upper, and C is in Lower."
  expect places_of(rows) == "B:Europe D:Down"
  expect refusal_of(halved_groups, Season { ..season, has_split: false })
    == "penalty for A: it's from after the split, but the season hasn't split"
}

test "a demotion after the split puts a team of the last group at the bottom of the table" {
  season = Season {
    ..split_season(round_robin),
    penalties: demotions_of("C", is_after_split: true),
  }

  expect groups_of(table_of(halved_groups, season)) == "1A:Upper 2B:Upper 3D:Lower 4C:Lower"
}

test "a team that's demoted after the split needs a ban to be kept out of a competition" {
  source = by_points("""
    group of 2: Up; points halved, rounded up
    group of 2: Low
    top 2: Europe
    bottom 1: Down
    """)
  var season = split_season(round_robin)
  season.penalties = demotions_of("A", is_after_split: true)
  expect places_of(table_of(source, season)) == "B:Europe A:Europe D:Down"

  season.bans = [Ban { team: "A", competition: "Europe" }]
  rows = table_of(source, season)
  expect points_of(rows) == "B 3 (3), A 4 (3), C 3 (0), D 1 (0)"
  expect places_of(rows) == "B:Europe C:Europe D:Down"
}

test "the reason between two groups is the group, whoever is demoted" {
  (demoted, order) = each(
    ("AB", "1C:Upper 2D:Upper 3A:Lower 4B:Lower"),
    ("ABC", "1D:Upper 2A:Upper 3B:Lower 4C:Lower"),
  )
  rows = table_of(halved_groups, Season {
    ..split_season(round_robin),
    penalties: demotions_of(demoted),
  })

  expect groups_of(rows) == order
  expect rows[1].reason == Reason { line: 3, measure: :group, value: 1, next_value: 2 }
}

test "a halved group's teams carry half of their points" {
  season = split_season(round_robin)
  expect points_of(table_of(halved_groups, season)) == "A 4 (3), B 3 (3), C 2 (1), D 1 (0)"
  expect points_of(
    table_of(halved_groups.replace("Lower; points halved, rounded up", "Lower"), season)
  ) == "A 4 (3), B 3 (3), C 3 (0), D 1 (0)"
}

test "a later result counts in full, and lifts nobody above an earlier group" {
  rows = table_of(halved_groups, split_season(round_robin, "C 1-0 D"))
  expect points_of(rows) == "A 4 (3), B 3 (3), C 5 (1), D 1 (0)"
  expect rows.map(row => row.position) == [1, 2, 3, 4]
}

test "up means toward the higher number, also below zero" {
  var season = split_season(round_robin)
  season.penalties = [Penalty { team: "D", points: 4 }]
  expect points_of(table_of(halved_groups, season)[3..]) == "D -1 (-2)"

  down =
    halved_groups.replace("Lower; points halved, rounded up", "Lower; points halved, rounded down")
  expect points_of(table_of(down, season)[3..]) == "D -2 (-1)"
}

test "a deduction from before the split is halved with the points" {
  var season = split_season(round_robin)
  season.penalties = [Penalty { team: "A", points: 1 }]
  rows = table_of(halved_groups, season)
  expect points_of(rows[..2]) == "A 3 (3), B 3 (3)"
  expect rows[0].explanation == "A is above B on goal difference: 3 to 1."
}

test "a team whose half was rounded up is below one that has the points in full" {
  var season = split_season(round_robin)
  season.penalties = [Penalty { team: "A", points: 1, is_after_split: true }]
  rows = table_of(halved_groups, season)
  expect points_of(rows[..2]) == "B 3 (3), A 3 (3)"
  expect rows[0].reason == Reason { line: 2, measure: :unrounded_points, value: 6, next_value: 5 }
  expect rows[0].explanation == "B is above A on unrounded points: 3 to 2.5."
}

test "head-to-head points are never halved, and the position at the split can settle a tie" {
  season = split_season(round_robin, "B 0-0 A")
  source = halved_groups
    .replace("rounded up", "rounded down")
    .replace(
      "overall: points, unrounded points, goal difference, lots",
      "overall: points\nhead-to-head: points\noverall: position at the split",
    )
  rows = table_of(source, season)
  expect points_of(rows[..2]) == "A 4 (4), B 4 (3)"
  expect rows[0].explanation == "A is above B on head-to-head points: 4 to 1."
  expect table_of(source.replace("head-to-head: points\n", ""), season)[0].explanation
    == "A is above B on position at the split: 1 to 2."
}

test "the split's measures are skipped until the split, and in the table at the split" {
  source = halved_groups.replace(
    "points, unrounded points, goal difference, lots",
    "unrounded points, position at the split",
  )
  expect table_of(source, season_of("ABCD", round_robin)).all(row => row.position == 1)
  expect refusal_of(source, split_season(round_robin)).ends_with(": A, B, C, D")
}

test "rules are refused with one group, an empty one, or a split's measure head-to-head" {
  lower = "group of 2: Lower; points halved, rounded up"
  expect compile(halved_groups.replace("{lower}\n", "")) fails RulesError { line: 3, .. }
  expect compile(halved_groups.replace(lower, "group of 0: Lower")) fails RulesError { line: 4, .. }
  expect compile("{halved_groups}\nhead-to-head: unrounded points") fails RulesError { line: 7, .. }
}
