// A demotion has no module of its own, since it takes a little from each. groups.tests has what it
// does to a split.

import ./helpers {
  by_points, demotions_of, order_of, places_of, round_robin, season_of, table_of, three_for_a_win,
}
import ./measure { Measure }
import ./ranking { Reason }
import ./rows { Row }
import ./rules { RulesError }
import ./season { CupWinner, Penalty, Season, SeasonError }

const with_places = by_points("""
  head-to-head: points
  overall: goal difference
  top 1: Europe
  winner of Cup: Shield
  bottom 1: Down
  """)

// Returns a season in which A has 7 points, B 6, C 3 and D 1.
fn season_demoting(letters: Str) -> Season {
  season = season_of("ABCD", round_robin)
  Season { ..season, penalties: demotions_of(letters) }
}

const for_demotion = Reason { line: 0, measure: :demotion, value: 0, next_value: 1 }

test "a demoted team is last, and everyone keeps their record" {
  rows = table_of(with_places, season_demoting("A"))
  expect order_of(rows) == "1B 2C 3D 4A"
  expect rows.map(row => row.record.points) == [6, 3, 1, 7]
  expect places_of(rows) == "B:Europe A:Down"
  expect rows.map(row => row.is_demoted) == [false, false, false, true]
  expect rows[3].record.deducted == 0
  expect rows[2].reason == for_demotion
  expect rows[2].explanation == "D is above A because A is demoted."
  expect rows.sorted_by(row => row.team[..]).map(row => row.record)
    == table_of(with_places, season_demoting("")).map(row => row.record)
}

test "the ranking lines order the demoted teams among themselves" {
  rows = table_of(with_places, season_demoting("AB"))
  expect order_of(rows) == "1C 2D 3A 4B"
  expect places_of(rows) == "C:Europe B:Down"
  expect rows[1].explanation == "D is above A because A is demoted."
  expect rows[2].explanation == "A is above B on points: 7 to 6."
}

test "two demotions count as one, and a deduction still counts" {
  var season = season_demoting("AA")
  season.penalties.insert(each(0..3), Penalty { team: "A", points: 2 })
  rows = table_of(with_places, season)
  expect order_of(rows) == "1B 2C 3D 4A"
  expect rows[2].reason == for_demotion and rows[3].record.points == 5
  expect order_of(table_of(with_places, season_demoting("AAB"))) == "1C 2D 3A 4B"
}

test "a demoted team isn't in the others' head-to-head table" {
  var season = season_of("ABC", "A 1-0 B, B 1-0 C, C 3-0 A")
  before = table_of(with_places, season)
  expect order_of(before) == "1C 2B 3A"
  expect before[..2].all(row => row.reason?.measure == Measure.goal_difference)

  season.penalties = demotions_of("A")
  rows = table_of(with_places, season)
  expect order_of(rows) == "1B 2C 3A"
  expect rows[0].explanation == "B is above C on head-to-head points: 3 to 0."

  head_to_head_first = "{three_for_a_win}head-to-head: points"
  expect table_of(head_to_head_first, season)[0].explanation == rows[0].explanation
}

test "a demotion isn't a ban" {
  season = Season { ..season_demoting("A"), cup_winners: [CupWinner { cup: "Cup", team: "A" }] }
  rows = table_of(with_places, season)
  expect order_of(rows) == "1B 2C 3D 4A"
  expect places_of(rows) == "B:Europe A:ShieldDown"
}

test "demoted teams can be tied, but only with each other" {
  rows = table_of(with_places, Season { ..season_of("ABCD"), penalties: demotions_of("AB") })
  expect order_of(rows) == "1C= 1D= 3A= 3B="
  expect places_of(rows) == "C:Europe? D:Europe? A:Down? B:Down?"
}

test "demoting every team moves none" {
  expect table_of(with_places, season_demoting("ABCD"))
    == table_of(with_places, season_demoting("")).map(row => Row { ..row, is_demoted: true })
}

test "only the season's teams can be demoted, and only by a penalty" {
  var season = season_demoting("E")
  if each(false, true) { season.outsiders = ["E"] }
  expect table_of(with_places, season) fails SeasonError {
    message: "penalty for E: \"E\" isn't one of the season's teams",
  }

  expect table_of("{with_places}\noverall: demotion", season_demoting("")) fails RulesError {
    line: 8,
    ..,
  }
}
