// Tests of whole tables, most of them for random leagues.

import random
import ./helpers { idle_lots, refusal_of, table_of }
import ./model { League, add_demotions, random_league, random_league_with_groups }
import ./place_model { add_cups_and_bans, random_offers }
import ./places { Place }

// Words a row's reason as the model does.
fn verdict_of(row: Row) -> Text {
  reason = row.reason else return "tied"
  scope = reason.among.map(names => names.join("")) else "all"
  "line {reason.line}, {reason.measure.title}, {scope}, {reason.value}, {reason.next_value}"
}

fn check_against_model(league: League) {
  (rules, season) = (league.source(), league.acceptable_season())
  if season != league.season { expect refusal_of(rules, league.season) == idle_lots }

  rows = table_of(rules, season)
  teams = league.season.teams
  expect rows.map(row => row.team).sorted() == teams.sorted()
  for at, row in rows {
    expect row.position == league.position(row.team)
    expect row.is_tied == (teams.count(other => league.compare(row.team, other) == "tied") > 1)
    expect row.is_demoted == league.is_demoted(row.team)
    expect row.record.points == league.points(row.team)
    expect row.record.lost_to_halving == league.halving_took(row.team)
    if rows.get(at + 1) is some(next) {
      expect verdict_of(row) == league.compare(row.team, next.team)
    }

    possible = match league.at_split.get(row.team) {
      some(standing) => [standing.group]
      none => if league.groups.is_empty() { List<Int>() } else { league.heading_for(row.team) }
    }

    expect row.groups
      == possible.map(group => Place { competition: "G{group}", is_certain: possible.size == 1 })
  }
}

test "positions and reasons agree with a plain model" {
  var rng = random.new(each(0..20))
  has_demotions = each(false, true)
  for _ in 0..150 {
    var league = random_league(edit rng)
    if has_demotions { add_demotions(edit league.season, edit rng) }
    check_against_model(league)
  }
}

test "a league with groups agrees with the model, before its split and after it" {
  var rng = random.new(each(0..20)), splits = 0
  has_demotions = each(false, true)
  for _ in 0..100 {
    var league = random_league_with_groups(edit rng)
    if has_demotions { add_demotions(edit league.season, edit rng) }
    check_against_model(league)
    undecided = league.season.teams.filter(team => league.heading_for(team).size > 1)
    league.split()
    if undecided.is_empty() {
      league.play_on(edit rng)
      if has_demotions { add_demotions(edit league.season, edit rng) }
      check_against_model(league)
      splits += 1
    } else {
      expect table_of(league.source(), league.acceptable_season()) fails SeasonError { message }
        and league.season.teams.all(team => message.contains(team) == undecided.has(team))
    }
  }

  expect splits >= 50
}

fn shuffled(take season: Season, edit rng: random.Rng) -> Season {
  rng.shuffle(edit season.teams)
  rng.shuffle(edit season.results)
  rng.shuffle(edit season.penalties)
  rng.shuffle(edit season.lots)
  rng.shuffle(edit season.bans)
  rng.shuffle(edit season.cup_winners)
  rng.shuffle(edit season.outsiders)
  season
}

test "the order of the input changes nothing" (seed: u32) {
  var rng = random.new(seed)
  for _ in 0..10 {
    var league = random_league(edit rng)
    offers = random_offers(edit rng)
    add_cups_and_bans(edit league.season, offers, edit rng)
    if rng.chance(0.5) { add_demotions(edit league.season, edit rng) }

    // With few matches played, more places fall among tied teams.
    if rng.chance(0.5) { league.season.results.truncate(rng.below(3)) }

    rules = league.source() + offers.source()
    season = league.acceptable_season()
    expect table_of(rules, shuffled(season, edit rng)) == table_of(rules, season)
  }
}

test "the order of the input changes nothing in a season that has split, or in its refusal" (
  seed: u32,
) {
  var rng = random.new(seed)
  for _ in 0..5 {
    var league = random_league_with_groups(edit rng)
    offers = random_offers(edit rng)
    add_cups_and_bans(edit league.season, offers, edit rng)
    if rng.chance(0.5) { add_demotions(edit league.season, edit rng) }
    league.split()
    if not league.at_split.is_empty() { league.play_on(edit rng) }
    if rng.chance(0.5) { add_demotions(edit league.season, edit rng) }

    rules = league.source() + offers.source()
    for season in [league.season, league.acceptable_season()] {
      (reordered, refusal) = (shuffled(season, edit rng), refusal_of(rules, season))
      if refusal == "nothing" {
        expect table_of(rules, reordered) == table_of(rules, season)
      } else {
        expect refusal_of(rules, reordered) == refusal
      }
    }
  }
}
