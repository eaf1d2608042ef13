import random
import ./helpers {
  by_points, demotions_of, idle_lots, order_of, places_of, refusal_of, round_robin, season_of,
  table_of, three_for_a_win,
}
import ./model { League, add_demotions, random_league, random_league_with_groups }
import ./place_model { add_cups_and_bans, random_offers }
import ./rules { RulesError, compile }
import ./season { CupWinner, Lot, Penalty }

test "a league may have no teams, or one" {
  expect table_of(by_points(), season_of("")).is_empty()
  expect order_of(table_of(by_points(), season_of("A"))) == "1A"
}

test "a row has the team's record" {
  var season = season_of("AB", "A 4-1 B, B 0-2 A, A 1-0 B, B 3-3 A, B 2-1 A, A 0-1 B")
  season.penalties = [Penalty { team: "A", points: 1 }]
  expect table_of(by_points(), season)[0].record == Record {
    played: 6,
    won: 3,
    drawn: 1,
    lost: 2,
    goals_scored: 11,
    goals_conceded: 7,
    deducted: 1,
    points: 9,
  }
}

test "each team is above the next for the first rule that separates them" {
  rows = table_of(
    by_points("overall: goal difference, goals scored"),
    season_of("ABCD", "D 3-2 A, C 1-0 B"),
  )
  expect order_of(rows) == "1D 2C 3A 4B"
  expect rows[0].reason == Reason { line: 3, measure: :goals_scored, value: 3, next_value: 1 }
  expect rows[1].reason == Reason { line: 2, measure: :points, value: 3, next_value: 0 }
  expect rows[2].reason == Reason { line: 3, measure: :goals_scored, value: 2, next_value: 0 }
  expect rows[3].reason is none
}

test "teams that no rule separates share a position, whatever their input order" {
  teams = each("ABCD", "DCBA", "CADB")
  rows = table_of(by_points("overall: goal difference"), season_of(teams, "C 1-1 B, D 1-0 A"))
  expect order_of(rows) == "1D 2B= 2C= 4A"
  expect rows.map(row => row.reason is not none) == [true, false, true, false]
}

test "a loss may be worth something, and a draw as much as a win or as little as a loss" {
  (system, points) = each(
    ("win 3, draw 2, loss 1", "A 8, B 7, C 5, D 4"),
    ("win 1, draw 0, loss 0", "A 2, B 2, C 1, D 0"),
    ("win 1, draw 1, loss 0", "A 3, B 2, C 1, D 1"),
  )
  season = season_of("ABCD", round_robin)
  rows = table_of("points: {system}\noverall: points", season)
  expect rows.map(row => "{row.team} {row.record.points}").join(", ") == points
}

test "a deduction can take a team below zero" {
  var season = season_of("AB", "A 1-0 B")
  season.penalties = [Penalty { team: "A", points: 10 }]
  rows = table_of(by_points(), season)
  expect order_of(rows) == "1B 2A" and rows[1].record.points == -7
}

test "fewer goals conceded and fewer fair play points are better" {
  var season = season_of("ABCD", "A 2-2 B, C 1-1 D")
  season.penalties = [Penalty { team: "C", fair_play_points: 1 }]
  expect order_of(table_of(by_points("overall: goals conceded, fair play points"), season))
    == "1D 2C 3A= 3B="
}

// Returns a season in which deductions leave all of `tied` on no points, and the rest below them.
fn season_with_tie(tied: Str, teams: Str, scores: Str) -> Season {
  var season = season_of(teams, scores)
  for row in table_of(by_points(), copy season) {
    points = row.record.points + if tied.contains(row.team) { 0 } else { 1 }
    season.penalties.push(Penalty { team: row.team, points })
  }

  season
}

test "a head-to-head comparison ignores matches against teams outside the tie" {
  season = season_with_tie("AB", "ABC", "B 1-0 A, A 9-0 C, C 9-0 B")
  rows = table_of(by_points("head-to-head: goal difference"), season)
  expect order_of(rows) == "1B 2A 3C"
  expect rows[0].reason == Reason {
    line: 3,
    measure: :goal_difference,
    among: some(["A", "B"]),
    value: 1,
    next_value: -1,
  }
}

test "teams that beat each other in a circle stay tied, even with a restart" {
  option = each("", "; restart at once", "; restart after the table")
  season = season_of("ABC", "A 1-0 B, B 1-0 C, C 1-0 A")
  expect order_of(table_of(by_points("head-to-head: points, goal difference{option}"), season))
    == "1A= 1B= 1C="
}

test "a restart at once drops the matches of a team that has separated" {
  // C is last on points in the small table. A beat C by more, but B beat A.
  season = season_with_tie("ABC", "ABC", "B 1-0 A, A 9-0 C, A 9-0 C, B 1-0 C")
  rule = "head-to-head: points, goal difference"
  expect order_of(table_of(by_points(rule), season)) == "1A 2B 3C"
  expect order_of(table_of(by_points("{rule}; restart after the table"), season)) == "1A 2B 3C"

  rows = table_of(by_points("{rule}; restart at once"), season)
  expect order_of(rows) == "1B 2A 3C"
  expect rows[0].reason is some(Reason { measure: :points, among: some(["A", "B"]), .. })
  expect rows[1].reason is some(Reason { measure: :points, among: some(["A", "B", "C"]), .. })
}

test "a restart after the table is for teams that all of its measures leave level" {
  // A and B both have 6 points and a goal difference of 2 in the small table.
  season = season_with_tie("ABC", "ABC", "B 1-0 A, A 2-0 C, A 1-0 C, B 1-0 C")
  rule = "head-to-head: points, goal difference"
  expect order_of(table_of(by_points(rule), season)) == "1A= 1B= 3C"
  expect order_of(table_of(by_points("{rule}; restart after the table"), season)) == "1B 2A 3C"
}

test "each line makes a new small table, of the teams that are tied by then" {
  season = season_with_tie("ABC", "ABC", "B 1-0 A, A 9-0 C, A 9-0 C, B 1-0 C")
  expect order_of(
    table_of(by_points("head-to-head: points\nhead-to-head: goal difference"), season)
  ) == "1B 2A 3C"
}

test "a line restarts as often as the tie shrinks" {
  // Only the last team in the chain has no win, so each table separates just that one.
  season = season_with_tie("ABCDE", "ABCDE", "E 1-0 D, D 1-0 C, C 1-0 B, B 1-0 A")
  expect order_of(table_of(by_points("head-to-head: wins; restart at once"), season))
    == "1E 2D 3C 4B 5A"
}

test "Euro 2020's group B, where three teams had 3 points" {
  // Belgium, Denmark, Finland and Russia.
  season = season_of("BDFR", "D 0-1 F, B 3-0 R, F 0-1 R, D 1-2 B, R 1-4 D, F 0-2 B")
  rows = table_of(
    by_points("head-to-head: points, goal difference, goals scored; restart after the table"),
    season,
  )
  expect order_of(rows) == "1B 2D 3F 4R"
  expect rows[1].reason is some(Reason { measure: :goal_difference, value: 2, next_value: 0, .. })
}

test "a head-to-head line can wait until the tied teams have all met often enough" {
  rules = by_points("head-to-head: points; after 2 meetings\noverall: goal difference")
  expect order_of(table_of(rules, season_with_tie("AB", "ABC", "B 1-0 A, A 9-0 C"))) == "1A 2B 3C"

  twice = "B 1-0 A, A 0-0 B, A 9-0 C"
  expect order_of(table_of(rules, season_with_tie("AB", "ABC", twice))) == "1B 2A 3C"
  expect order_of(table_of(rules, season_with_tie("ABC", "ABC", twice))) == "1A 2B 3C"
}

test "a head-to-head line can be just for small ties" {
  rules = by_points("head-to-head: wins; at most 2 teams")
  expect order_of(table_of(rules, season_with_tie("AB", "ABC", "B 1-0 A"))) == "1B 2A 3C"
  expect order_of(table_of(rules, season_with_tie("ABC", "ABC", "B 1-0 A"))) == "1A= 1B= 1C="
}

test "lots settle a tie only when all of its teams have drawn" {
  var season = season_of("ABC")
  season.lots = [Lot { team: "C", number: 1 }, Lot { team: "A", number: 2 }]
  expect order_of(table_of(by_points("overall: lots"), season)) == "1A= 1B= 1C="
  season.lots.push(Lot { team: "B", number: 3 })
  expect order_of(table_of(by_points("overall: lots"), season)) == "1C 2A 3B"
}

test "a play-off isn't ignored by rules that don't rank by lots" {
  var season = season_of("AB")
  season.lots = [Lot { team: "A", number: 2 }, Lot { team: "B", number: 1 }]
  expect table_of(by_points("top 1: Europe"), season) fails SeasonError { message }
    and message == idle_lots

  rows = table_of(by_points("top 1: Europe\noverall: lots"), season)
  expect order_of(rows) == "1B 2A" and places_of(rows) == "B:Europe"
}

test "fair play points are accepted by rules that don't rank by them" {
  season = Season { ..season_of("AB"), penalties: [Penalty { team: "A", fair_play_points: 2 }] }
  expect order_of(table_of(by_points("top 1: Europe"), season)) == "1A= 1B="
}

test "each row but the last explains itself in a sentence" {
  season = season_with_tie("ABC", "ABCDE", "B 1-0 A, A 9-0 C, A 9-0 C, B 1-0 C")
  expect table_of(by_points("head-to-head: points; restart at once"), season)
      .map(row => row.explanation)
    == [
      "B is above A on head-to-head points: 3 to 0.",
      "A is above C on head-to-head points among A, B, C: 6 to 0.",
      "C is above D on points: 0 to -1.",
      "D is tied with E: no rule separates them.",
      "",
    ]
}

const with_places = by_points("""
  head-to-head: points
  overall: goal difference
  top 1: Europe
  winner of Cup: Shield
  bottom 1: Down
  """)

// Returns a season in which A has 7 points, B 6, C 3 and D 1.
fn season_demoting(letters: Str) -> Season {
  season = season_of("ABCD", round_robin)
  Season { ..season, penalties: demotions_of(letters) }
}

const for_demotion = Reason { line: 0, measure: :demotion, value: 0, next_value: 1 }

test "a demoted team is last, and everyone keeps their record" {
  rows = table_of(with_places, season_demoting("A"))
  expect order_of(rows) == "1B 2C 3D 4A"
  expect rows.map(row => row.record.points) == [6, 3, 1, 7]
  expect places_of(rows) == "B:Europe A:Down"
  expect rows.map(row => row.is_demoted) == [false, false, false, true]
  expect rows[3].record.deducted == 0
  expect rows[2].reason == for_demotion
  expect rows[2].explanation == "D is above A because A is demoted."
  expect rows.sorted_by(row => row.team[..]).map(row => row.record)
    == table_of(with_places, season_demoting("")).map(row => row.record)
}

test "the ranking lines order the demoted teams among themselves" {
  rows = table_of(with_places, season_demoting("AB"))
  expect order_of(rows) == "1C 2D 3A 4B"
  expect places_of(rows) == "C:Europe B:Down"
  expect rows[1].explanation == "D is above A because A is demoted."
  expect rows[2].explanation == "A is above B on points: 7 to 6."
}

test "two demotions count as one, and a deduction still counts" {
  var season = season_demoting("AA")
  season.penalties.insert(each(0..3), Penalty { team: "A", points: 2 })
  rows = table_of(with_places, season)
  expect order_of(rows) == "1B 2C 3D 4A"
  expect rows[2].reason == for_demotion and rows[3].record.points == 5
  expect order_of(table_of(with_places, season_demoting("AAB"))) == "1C 2D 3A 4B"
}

test "a demoted team isn't in the others' head-to-head table" {
  var season = season_of("ABC", "A 1-0 B, B 1-0 C, C 3-0 A")
  before = table_of(with_places, season)
  expect order_of(before) == "1C 2B 3A"
  expect before[..2].all(row => row.reason?.measure == Measure.goal_difference)

  season.penalties = demotions_of("A")
  rows = table_of(with_places, season)
  expect order_of(rows) == "1B 2C 3A"
  expect rows[0].explanation == "B is above C on head-to-head points: 3 to 0."

  head_to_head_first = "{three_for_a_win}head-to-head: points"
  expect table_of(head_to_head_first, season)[0].explanation == rows[0].explanation
}

test "a demotion isn't a ban" {
  season = Season { ..season_demoting("A"), cup_winners: [CupWinner { cup: "Cup", team: "A" }] }
  rows = table_of(with_places, season)
  expect order_of(rows) == "1B 2C 3D 4A"
  expect places_of(rows) == "B:Europe A:ShieldDown"
}

test "demoted teams can be tied, but only with each other" {
  rows = table_of(with_places, Season { ..season_of("ABCD"), penalties: demotions_of("AB") })
  expect order_of(rows) == "1C= 1D= 3A= 3B="
  expect places_of(rows) == "C:Europe? D:Europe? A:Down? B:Down?"
}

test "demoting every team moves none" {
  expect table_of(with_places, season_demoting("ABCD"))
    == table_of(with_places, season_demoting("")).map(row => Row { ..row, is_demoted: true })
}

test "only the season's teams can be demoted, and only by a penalty" {
  var season = season_demoting("E")
  if each(false, true) { season.outsiders = ["E"] }
  expect table_of(with_places, season) fails SeasonError {
    message: "penalty for E: \"E\" isn't one of the season's teams",
  }

  expect table_of("{with_places}\noverall: demotion", season_demoting("")) fails RulesError {
    line: 8,
    ..,
  }
}

// Words a row's reason as the model does.
fn verdict_of(row: Row) -> Text {
  reason = row.reason else return "tied"
  scope = reason.among.map(names => names.join("")) else "all"
  "line {reason.line}, {reason.measure.title}, {scope}, {reason.value}, {reason.next_value}"
}

fn check_against_model(league: League) {
  (rules, season) = (league.source(), league.acceptable_season())
  if season != league.season { expect refusal_of(rules, league.season) == idle_lots }

  rows = table_of(rules, season)
  teams = league.season.teams
  expect rows.map(row => row.team).sorted() == teams.sorted()
  for at, row in rows {
    expect row.position == league.position(row.team)
    expect row.is_tied == (teams.count(other => league.compare(row.team, other) == "tied") > 1)
    expect row.is_demoted == league.is_demoted(row.team)
    expect row.record.points == league.points(row.team)
    expect row.record.lost_to_halving == league.halving_took(row.team)
    if rows.get(at + 1) is some(next) {
      expect verdict_of(row) == league.compare(row.team, next.team)
    }

    possible = match league.at_split.get(row.team) {
      some(standing) => [standing.group]
      none => if league.groups.is_empty() { List<Int>() } else { league.heading_for(row.team) }
    }

    expect row.groups
      == possible.map(group => Place { competition: "G{group}", is_certain: possible.size == 1 })
  }
}

test "positions and reasons agree with a plain model" {
  var rng = random.new(each(0..20))
  has_demotions = each(false, true)
  for _ in 0..150 {
    var league = random_league(edit rng)
    if has_demotions { add_demotions(edit league.season, edit rng) }
    check_against_model(league)
  }
}

test "a league with groups agrees with the model, before its split and after it" {
  var rng = random.new(each(0..20)), splits = 0
  has_demotions = each(false, true)
  for _ in 0..100 {
    var league = random_league_with_groups(edit rng)
    if has_demotions { add_demotions(edit league.season, edit rng) }
    check_against_model(league)
    undecided = league.season.teams.filter(team => league.heading_for(team).size > 1)
    league.split()
    if undecided.is_empty() {
      league.play_on(edit rng)
      if has_demotions { add_demotions(edit league.season, edit rng) }
      check_against_model(league)
      splits += 1
    } else {
      expect table_of(league.source(), league.acceptable_season()) fails SeasonError { message }
        and league.season.teams.all(team => message.contains(team) == undecided.has(team))
    }
  }

  expect splits >= 50
}

fn shuffled(take season: Season, edit rng: random.Rng) -> Season {
  rng.shuffle(edit season.teams)
  rng.shuffle(edit season.results)
  rng.shuffle(edit season.penalties)
  rng.shuffle(edit season.lots)
  rng.shuffle(edit season.bans)
  rng.shuffle(edit season.cup_winners)
  rng.shuffle(edit season.outsiders)
  season
}

test "the order of the input changes nothing" (seed: u32) {
  var rng = random.new(seed)
  for _ in 0..10 {
    var league = random_league(edit rng)
    offers = random_offers(edit rng)
    add_cups_and_bans(edit league.season, offers, edit rng)
    if rng.chance(0.5) { add_demotions(edit league.season, edit rng) }

    // With few matches played, more places fall among tied teams.
    if rng.chance(0.5) { league.season.results.truncate(rng.below(3)) }

    rules = league.source() + offers.source()
    season = league.acceptable_season()
    expect table_of(rules, shuffled(season, edit rng)) == table_of(rules, season)
  }
}

test "the order of the input changes nothing in a season that has split, or in its refusal" (
  seed: u32,
) {
  var rng = random.new(seed)
  for _ in 0..5 {
    var league = random_league_with_groups(edit rng)
    offers = random_offers(edit rng)
    add_cups_and_bans(edit league.season, offers, edit rng)
    if rng.chance(0.5) { add_demotions(edit league.season, edit rng) }
    league.split()
    if not league.at_split.is_empty() { league.play_on(edit rng) }
    if rng.chance(0.5) { add_demotions(edit league.season, edit rng) }

    rules = league.source() + offers.source()
    for season in [league.season, league.acceptable_season()] {
      (reordered, refusal) = (shuffled(season, edit rng), refusal_of(rules, season))
      if refusal == "nothing" {
        expect table_of(rules, reordered) == table_of(rules, season)
      } else {
        expect refusal_of(rules, reordered) == refusal
      }
    }
  }
}
