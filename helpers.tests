// What the tests share: short ways to write rules and seasons, and to read a table.

import ./places { Place }
import ./rows { Row }
import ./rules { compile }
import ./season { Lot, MatchResult, Penalty, Season, SeasonError }
import ./tiebreak { standings }

pub const three_for_a_win = "points: win 3, draw 1, loss 0\n"

// Returns rules that compare points on line 2, so `lines` begin on line 3.
pub fn by_points(lines: Str = "") -> Text { "{three_for_a_win}overall: points\n{lines}" }

// These rules have places from the table, and from two cups.
pub const europe =
  by_points("top 2: CL\nwinner of FA Cup: EL\ntop 1: EL\nwinner of League Cup: Conf")

// These rules split four teams in two, and halve nothing.
pub const up_and_low = by_points("group of 2: Up\ngroup of 2: Low")

// These halve both of their groups, and have a place at each end of the table.
pub const halved_groups = """
  points: win 3, draw 1, loss 0
  overall: points, unrounded points, goal difference, lots
  group of 2: Upper; points halved, rounded up
  group of 2: Lower; points halved, rounded up
  top 1: Europe
  bottom 1: Down
  """

// These give A 7 points, B 6, C 3 and D 1.
pub const round_robin = "A 1-0 B, A 2-0 C, A 0-0 D, B 1-0 C, B 1-0 D, C 1-0 D"

// Makes a season of teams with one-letter names, as in `season_of("ABC", "A 2-1 B, C 0-0 A")`.
pub fn season_of(letters: Str, scores: Str = "") -> Season {
  Season {
    teams: letters.char_list().map(letter => "{letter}"),
    results: scores.split(',').filter(score => not score.is_blank()).map(score => result_of(score)),
  }
}

// Returns a season of A, B, C and D that has split between the two lists of scores.
pub fn split_season(before: Str, after: Str = "") -> Season {
  var season = season_of("ABCD", before)
  season.has_split = true
  for played in season_of("", after).results {
    season.results.push(MatchResult { ..played, is_after_split: true })
  }

  season
}

// Returns a season in which deductions leave all of `tied` on no points, and the rest below them.
pub fn season_with_tie(tied: Str, teams: Str, scores: Str) -> Season {
  var season = season_of(teams, scores)
  for row in table_of(by_points(), copy season) {
    points = row.record.points + if tied.contains(row.team) { 0 } else { 1 }
    season.penalties.push(Penalty { team: row.team, points })
  }

  season
}

// Returns a season that ends in the given order. In "A BC D", B and C are tied.
pub fn season_ending(order: Str) -> Season {
  var season = season_of(order.replace(" ", ""))
  for points, tier in order.words().list() {
    for letter in tier.chars { season.penalties.push(Penalty { team: "{letter}", points }) }
  }

  season
}

// Returns a demotion for each letter.
pub fn demotions_of(letters: Str, is_after_split: Bool = false) -> List<Penalty> {
  letters.char_list().map(letter => Penalty { team: "{letter}", is_demotion: true, is_after_split })
}

pub fn lot_since_split(team: Text, number: Int) -> Lot {
  Lot { team, number, is_after_split: true }
}

fn result_of(score: Str) -> MatchResult {
  [home, home_goals, away_goals, away] = score.replace("-", " ").words().list() else {
    panic("a score looks like A 2-1 B")
  }

  MatchResult { home, away, home_goals: goals_of(home_goals), away_goals: goals_of(away_goals) }
}

fn goals_of(text: Str) -> Int { text.to_int() else panic("goals are a number") }

pub fn table_of(source: Str, season: Season) -> List<Row> { standings(compile(source), season) }

// Returns what's wrong with the season, or "nothing".
pub fn refusal_of(source: Str, season: Season) -> Text {
  _ = table_of(source, season) catch SeasonError(error) { return error.message }
  "nothing"
}

pub const idle_lots = "the season has lots, but the rules don't rank by lots"

// Returns what's wrong with a rule that follows a good points line.
pub fn mistake_in(rule: Str) -> Text {
  _ = compile(three_for_a_win + rule) catch error {
    expect error.line == 2
    return error.message
  }

  "nothing"
}

// Returns each team's position and name, with = for a tie, as in "1A 2B= 2C=".
pub fn order_of(rows: [Row]) -> Text {
  rows.map(row => "{row.position}{row.team}{if row.is_tied { "=" } else { "" }}").join(" ")
}

// Returns each team's points, and what halving took, as in "A 4 (3), B 3 (0)".
pub fn points_of(rows: [Row]) -> Text {
  rows.map(row => "{row.team} {row.record.points} ({row.record.lost_to_halving})").join(", ")
}

// Returns each team's position and groups, with ? for an uncertain one, as in "1A:Upper?Lower?".
pub fn groups_of(rows: [Row]) -> Text {
  rows.map(row => "{row.position}{row.team}:{words_for(row.groups)}").join(" ")
}

// Returns each team that has a place, with ? for an uncertain one, as in "A:CL B:CL?EL?".
pub fn places_of(rows: [Row]) -> Text {
  rows
    .map(row => (row.team, words_for(row.qualification + row.relegation)))
    .filter(((_, places)) => places != "")
    .map(((team, places)) => "{team}:{places}")
    .join(" ")
}

fn words_for(places: [Place]) -> Text {
  places.map(place => place.competition + if place.is_certain { "" } else { "?" }).join("")
}
