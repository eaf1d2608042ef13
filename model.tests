// A slow and plain ranking, written from the description of the rules. It shares no logic with the
// library, and reads the season's results directly.

import random
import ./season { Lot, MatchResult, Penalty, Season }

// A ranking rule, as it's written. An empty `restart` and a 0 mean that the option is left out.
pub data Line {
  measures: List<Text>,
  is_head_to_head: Bool = false,
  restart: Text = "",
  meetings: Int = 0,
  most_teams: Int = 0,
}

// A group's line. `rounding` is "up", "down", or empty if the points aren't halved.
pub data Section { size: Int, rounding: Text }

// Where a team stood at the split. `group` counts from 0.
pub data Standing { position: Int, points: Int, group: Int }

pub data League {
  win: Int,
  draw: Int,
  loss: Int,
  lines: List<Line>,
  season: Season,
  groups: List<Section> = [],
  // This is empty until the split.
  at_split: Map<Text, Standing> = Map(),
}

pub fn League.source(self) -> Text {
  var source = "points: win {@win}, draw {@draw}, loss {@loss}\n"
  for line in @lines {
    source.add(if line.is_head_to_head { "head-to-head: " } else { "overall: " })
    source.add(line.measures.join(", "))
    if line.restart != "" { source.add("; restart {line.restart}") }
    if line.meetings > 0 { source.add("; after {line.meetings} meetings") }
    if line.most_teams > 0 { source.add("; at most {line.most_teams} teams") }
    source.add("\n")
  }

  for at, group in @groups {
    halving = if group.rounding == "" { "" } else { "; points halved, rounded {group.rounding}" }
    source.add("group of {group.size}: G{at}{halving}\n")
  }

  source
}

// Returns the season without its lots, if no line ranks by them. With them, it has to be refused.
pub fn League.acceptable_season(self) -> Season {
  if @lines.any(line => line.measures.has("lots")) { return @season }
  Season { ..@season, lots: [] }
}

pub fn League.position(self, team: Str) -> Int {
  1 + @season.teams.count(other => @compare(team, other) == "below")
}

// Returns the group of each position that the team could have, once its tie is settled.
pub fn League.heading_for(self, team: Str) -> List<Int> {
  var seats = List<Int>()
  for at, group in @groups { seats.grow_by(group.size, at) }
  tied = @season.teams.count(other => @compare(team, other) == "tied")
  Set.of(seats[@position(team) - 1..][..tied]).keys()
}

// Splits the season as it stands. If a tie crosses a boundary, only the season says that it has.
pub fn League.split(edit self) {
  if @season.teams.all(team => @heading_for(team).size == 1) {
    @at_split = Map.of(
      @season.teams,
      team => (
        team,
        Standing { position: @position(team), points: @points(team), group: @heading_for(team)[0] },
      ),
    )
  }

  @season.has_split = true
}

pub fn League.points(self, team: Str) -> Int {
  @value("points", team, @season.teams, Line { measures: [] })
}

pub fn League.halving_took(self, team: Str) -> Int {
  standing = @at_split.get(team) else return 0
  half = F64(standing.points) / 2.0
  carried = match @groups[standing.group].rounding {
    "up" => half.ceil()
    "down" => half.floor()
    else => return 0
  }

  standing.points - (carried.to_int() else panic("points are small"))
}

// Returns why `team` is above `other`, or "below", or "tied".
pub fn League.compare(self, team: Str, other: Str) -> Text {
  var tied = @season.teams.sorted(), at = 0
  if @season.has_split {
    (group, other_group) = (@at_split[team].group, @at_split[other].group)
    if group > other_group { return "below" }
    if group < other_group {
      return "line {@lines.size + 2 + group}, group, all, {group + 1}, {other_group + 1}"
    }

    tied.retain(name => @at_split[name].group == group)
  }

  if @is_demoted(team) != @is_demoted(other) {
    return if @is_demoted(team) { "below" } else { "line 0, demotion, all, 0, 1" }
  }

  tied.retain(name => @is_demoted(name) == @is_demoted(team))
  while @lines.get(at) is some(line) {
    began_with = copy tied
    among = if line.is_head_to_head { copy began_with } else { copy @season.teams }
    for measure in if @is_open(line, tied) { line.measures[..] } else { [] } {
      if measure == "lots" and tied.any(name => @lot(name) is none) { continue }
      if split_measures.has(measure) and not @season.has_split { continue }

      value = @value(measure, team, among, line)
      other_value = @value(measure, other, among, line)
      if value != other_value {
        is_fewer_better =
          measure is "goals conceded" | "fair play points" | "lots" | "position at the split"
        if (value < other_value) != is_fewer_better { return "below" }
        scope = if line.is_head_to_head { among.join("") } else { "all" }
        return "line {at + 2}, {measure}, {scope}, {value}, {other_value}"
      }

      tied.retain(name => @value(measure, name, among, line) == value)
      if line.restart == "at once" and tied.size < began_with.size { break }
    }

    if line.restart == "" or tied.size == began_with.size { at += 1 }
  }

  "tied"
}

pub fn League.is_demoted(self, team: Str) -> Bool {
  @season.penalties.any(penalty => penalty.team == team and penalty.is_demotion)
}

fn League.is_open(self, line: Line, tied: [Text]) -> Bool {
  if line.most_teams > 0 and tied.size > line.most_teams { return false }
  tied.all(a => tied.all(b => a == b or @hosted(a, b) + @hosted(b, a) >= line.meetings))
}

fn League.lot(self, team: Str) -> Int? {
  @season.lots.first_where(
    lot => lot.team == team and lot.is_after_split == @season.has_split
  )?.number
}

fn League.hosted(self, home: Str, away: Str) -> Int {
  @season.results.count(played => played.home == home and played.away == away)
}

fn League.value(self, measure: Str, team: Str, among: [Text], line: Line) -> Int {
  counted = @season.results.filter(played => among.has(played.home) and among.has(played.away))
  home = counted.filter(played => played.home == team).map(r => (r.home_goals, r.away_goals))
  away = counted.filter(played => played.away == team).map(r => (r.away_goals, r.home_goals))
  scores = home + away
  penalties = @season.penalties.filter(penalty => penalty.team == team)
  match measure {
    "points" => {
      deducted = if line.is_head_to_head {
        0
      } else {
        penalties.sum(penalty => penalty.points) + @halving_took(team)
      }

      scores.sum(score => [@loss, @draw, @win][(score.0 - score.1).sign() + 1]) - deducted
    }
    "goal difference" => scores.sum(score => score.0 - score.1)
    "goals scored" => scores.sum(score => score.0)
    "goals conceded" => scores.sum(score => score.1)
    "wins" => scores.count(score => score.0 > score.1)
    "away wins" => away.count(score => score.0 > score.1)
    "away goals" => away.sum(score => score.0)
    "fair play points" => penalties.sum(penalty => penalty.fair_play_points)
    "lots" => @lot(team) else panic("lots are skipped unless everyone has one")
    "unrounded points" => {
      Standing { points, group, .. } = @at_split[team]
      since = @points(team) - (points - @halving_took(team))
      2 * since + if @groups[group].rounding == "" { 2 * points } else { points }
    }
    "position at the split" => @at_split[team].position
    else => panic("the model has no such measure")
  }
}

const match_measures: List<Text> = [
  "points", "goal difference", "goals scored", "goals conceded", "wins", "away wins", "away goals",
]

const split_measures: List<Text> = ["unrounded points", "position at the split"]

// Few teams and low scores make for many ties.
pub fn random_league(edit rng: random.Rng) -> League {
  lines = List.filled_by(rng.between(1, 4), _ => random_line(edit rng))
  season = random_season(edit rng)
  League { win: rng.between(2, 3), draw: rng.between(1, 2), loss: rng.below(2), lines, season }
}

fn random_line(edit rng: random.Rng) -> Line {
  count = rng.between(1, 3)
  if rng.chance(0.35) {
    return Line { measures: rng.sample(match_measures + ["fair play points", "lots"], count) }
  }

  Line {
    measures: rng.sample(match_measures, count),
    is_head_to_head: true,
    restart: ["", "at once", "after the table"][rng.below(3)],
    meetings: [0, 0, 0, 0, 1, 2][rng.below(6)],
    most_teams: [0, 0, 0, 0, 2, 3][rng.below(6)],
  }
}

fn random_season(edit rng: random.Rng) -> Season {
  var season = Season {
    teams: rng.sample(["A", "B", "C", "D", "E", "F"].map(name => "{name}"), rng.between(2, 6)),
  }

  for _ in 0..rng.below(25) {
    pair = rng.sample(season.teams, 2)
    season.results.push(MatchResult {
      home: pair[0],
      away: pair[1],
      home_goals: rng.below(3),
      away_goals: rng.below(2),
    })
  }

  for _ in 0..rng.below(3) {
    team = season.teams[rng.below(season.teams.size)]
    season.penalties.push(Penalty { team, points: rng.below(4), fair_play_points: rng.below(2) })
  }

  for team in season.teams {
    if rng.chance(0.8) { season.lots.push(Lot { team, number: rng.below(4) }) }
  }

  season
}

// Demotes some teams, perhaps twice or with a deduction. These are marked if the season has split.
pub fn add_demotions(edit season: Season, edit rng: random.Rng) {
  for _ in 0..rng.below(5) {
    season.penalties.push(Penalty {
      team: season.teams[rng.below(season.teams.size)],
      points: [0, 0, 1][rng.below(3)],
      is_demotion: true,
      is_after_split: season.has_split,
    })
  }
}

// Returns a league with groups, which hasn't split yet.
pub fn random_league_with_groups(edit rng: random.Rng) -> League {
  var league = random_league(edit rng)
  for _ in 0..rng.below(3) {
    measures = rng.sample(split_measures + ["points", "lots"], rng.between(1, 3))
    league.lines.insert(rng.below(league.lines.size + 1), Line { measures })
  }

  var left = league.season.teams.size
  while left > 0 {
    size = rng.between(1, if league.groups.is_empty() { left - 1 } else { left })
    league.groups.push(Section { size, rounding: ["", "up", "down"][rng.below(3)] })
    left -= size
  }

  league
}

// Adds results, penalties and lots to a league that has split, with every match inside a group.
pub fn League.play_on(edit self, edit rng: random.Rng) {
  for _ in 0..rng.below(12) {
    pair = rng.sample(@season.teams, 2)
    if @at_split[pair[0]].group != @at_split[pair[1]].group { continue }
    @season.results.push(MatchResult {
      home: pair[0],
      away: pair[1],
      home_goals: rng.below(3),
      away_goals: rng.below(2),
      is_after_split: true,
    })
  }

  for team in copy @season.teams {
    if rng.chance(0.3) {
      (points, fair_play_points) = (rng.below(4), rng.below(2))
      @season.penalties.push(Penalty { team, points, fair_play_points, is_after_split: true })
    }

    if rng.chance(0.8) {
      @season.lots.push(Lot { team, number: rng.below(4), is_after_split: true })
    }
  }
}
