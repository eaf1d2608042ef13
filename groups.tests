import ./helpers { season_of }
import ./rules { compile }
import ./tiebreak { standings }

const six_lines = """
  points: win 3, draw 1, loss 0
  overall: points, goal difference, lots
  group of 2: Upper; points halved, rounded up
  group of 2: Lower; points halved, rounded up
  top 1: Europe
  bottom 1: Down
  """

// A has 7 points, B 6, C 3 and D 1.
const first_half = "A 1-0 B, A 2-0 C, A 0-0 D, B 1-0 C, B 1-0 D, C 1-0 D"

fn table_of(season: Season, source: Str = six_lines) -> List<Row> {
  standings(compile(source), season)
}

fn refusal_of(season: Season, source: Str = six_lines) -> Text {
  _ = table_of(season, source) catch SeasonError(error) { return error.message }
  "nothing"
}

// Returns each team's position and groups, with ? for an uncertain one, as in "1A:Upper?Lower?".
fn groups_of(rows: [Row]) -> Text {
  rows.map(row => "{row.position}{row.team}:{words_for(row.groups)}").join(" ")
}

fn words_for(places: [Place]) -> Text {
  places.map(place => place.competition + if place.is_certain { "" } else { "?" }).join("")
}

test "until the split, each row shows the group that its team is heading for" {
  rows = table_of(season_of("ABCD", first_half))
  expect rows.map(row => row.record.points) == [7, 6, 3, 1]
  expect groups_of(rows) == "1A:Upper 2B:Upper 3C:Lower 4D:Lower"
}

test "a tie across a boundary is heading for each group that it touches" {
  expect groups_of(table_of(season_of("ABCD", "A 1-0 D")))
    == "1A:Upper 2B:Upper?Lower? 2C:Upper?Lower? 4D:Lower"

  three = six_lines.replace("group of 2: Upper", "group of 1: Top\ngroup of 1: Upper")
  expect groups_of(table_of(season_of("ABCD", "A 1-0 D, B 1-0 D, C 1-0 D"), three))
    == "1A:Top?Upper?Lower? 1B:Top?Upper?Lower? 1C:Top?Upper?Lower? 4D:Lower"
}

test "a tie inside a group is certain of it" {
  expect groups_of(table_of(season_of("ABCD", "C 1-0 A, D 1-0 B")))
    == "1C:Upper 1D:Upper 3A:Lower 3B:Lower"
}

test "rules without groups show none" {
  rows = table_of(season_of("AB"), "points: win 3, draw 1, loss 0\noverall: points")
  expect groups_of(rows) == "1A: 1B:"
}

test "the groups have to hold just the season's teams" {
  teams = each("", "ABC", "ABCDE")
  expect refusal_of(season_of(teams))
    == "the groups are for 4 teams, but the season has {teams.size}"
}
