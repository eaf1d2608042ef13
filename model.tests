// A slow and plain ranking, written from the description of the rules. It shares no logic with the
// library, and reads the season's results directly.

import random
import ./season { Lot, MatchResult, Penalty, Season }

// A ranking rule, as it's written. An empty `restart` and a 0 mean that the option is left out.
pub data Line {
  measures: List<Text>,
  is_head_to_head: Bool = false,
  restart: Text = "",
  meetings: Int = 0,
  most_teams: Int = 0,
}

pub data League { win: Int, draw: Int, loss: Int, lines: List<Line>, season: Season }

pub fn League.source(self) -> Text {
  var source = "points: win {@win}, draw {@draw}, loss {@loss}\n"
  for line in @lines {
    source.add(if line.is_head_to_head { "head-to-head: " } else { "overall: " })
    source.add(line.measures.join(", "))
    if line.restart != "" { source.add("; restart {line.restart}") }
    if line.meetings > 0 { source.add("; after {line.meetings} meetings") }
    if line.most_teams > 0 { source.add("; at most {line.most_teams} teams") }
    source.add("\n")
  }

  source
}

// Returns why `team` is above `other`, or "below", or "tied".
pub fn League.compare(self, team: Str, other: Str) -> Text {
  var tied = @season.teams.sorted(), at = 0
  while @lines.get(at) is some(line) {
    began_with = copy tied
    among = if line.is_head_to_head { copy began_with } else { copy @season.teams }
    for measure in if @is_open(line, tied) { line.measures[..] } else { [] } {
      if measure == "lots" and not tied.all(name => @season.lots.any(lot => lot.team == name)) {
        continue
      }

      value = @value(measure, team, among, line)
      other_value = @value(measure, other, among, line)
      if value != other_value {
        is_fewer_better = measure is "goals conceded" | "fair play points" | "lots"
        if (value < other_value) != is_fewer_better { return "below" }
        scope = if line.is_head_to_head { among.join("") } else { "all" }
        return "line {at + 2}, {measure}, {scope}, {value}, {other_value}"
      }

      tied.retain(name => @value(measure, name, among, line) == value)
      if line.restart == "at once" and tied.size < began_with.size { break }
    }

    if line.restart == "" or tied.size == began_with.size { at += 1 }
  }

  "tied"
}

fn League.is_open(self, line: Line, tied: [Text]) -> Bool {
  if line.most_teams > 0 and tied.size > line.most_teams { return false }
  tied.all(a => tied.all(b => a == b or @hosted(a, b) + @hosted(b, a) >= line.meetings))
}

fn League.hosted(self, home: Str, away: Str) -> Int {
  @season.results.count(played => played.home == home and played.away == away)
}

fn League.value(self, measure: Str, team: Str, among: [Text], line: Line) -> Int {
  counted = @season.results.filter(played => among.has(played.home) and among.has(played.away))
  home = counted.filter(played => played.home == team).map(r => (r.home_goals, r.away_goals))
  away = counted.filter(played => played.away == team).map(r => (r.away_goals, r.home_goals))
  scores = home + away
  penalties = @season.penalties.filter(penalty => penalty.team == team)
  match measure {
    "points" => {
      deducted = if line.is_head_to_head { 0 } else { penalties.sum(penalty => penalty.points) }
      scores.sum(score => [@loss, @draw, @win][(score.0 - score.1).sign() + 1]) - deducted
    }
    "goal difference" => scores.sum(score => score.0 - score.1)
    "goals scored" => scores.sum(score => score.0)
    "goals conceded" => scores.sum(score => score.1)
    "wins" => scores.count(score => score.0 > score.1)
    "away wins" => away.count(score => score.0 > score.1)
    "away goals" => away.sum(score => score.0)
    "fair play points" => penalties.sum(penalty => penalty.fair_play_points)
    "lots" => @season.lots.filter(lot => lot.team == team).sum(lot => lot.number)
    else => panic("the model has no such measure")
  }
}

const match_measures: List<Text> = [
  "points", "goal difference", "goals scored", "goals conceded", "wins", "away wins", "away goals",
]

// Few teams and low scores make for many ties.
pub fn random_league(edit rng: random.Rng) -> League {
  lines = List.filled_by(rng.between(1, 4), _ => random_line(edit rng))
  season = random_season(edit rng)
  League { win: rng.between(2, 3), draw: rng.between(1, 2), loss: rng.below(2), lines, season }
}

fn random_line(edit rng: random.Rng) -> Line {
  count = rng.between(1, 3)
  if rng.chance(0.35) {
    return Line { measures: rng.sample(match_measures + ["fair play points", "lots"], count) }
  }

  Line {
    measures: rng.sample(match_measures, count),
    is_head_to_head: true,
    restart: ["", "at once", "after the table"][rng.below(3)],
    meetings: [0, 0, 0, 0, 1, 2][rng.below(6)],
    most_teams: [0, 0, 0, 0, 2, 3][rng.below(6)],
  }
}

fn random_season(edit rng: random.Rng) -> Season {
  var season = Season {
    teams: rng.sample(["A", "B", "C", "D", "E", "F"].map(name => "{name}"), rng.between(2, 6)),
  }

  for _ in 0..rng.below(25) {
    pair = rng.sample(season.teams, 2)
    season.results.push(MatchResult {
      home: pair[0],
      away: pair[1],
      home_goals: rng.below(3),
      away_goals: rng.below(2),
    })
  }

  for _ in 0..rng.below(3) {
    team = season.teams[rng.below(season.teams.size)]
    season.penalties.push(Penalty { team, points: rng.below(4), fair_play_points: rng.below(2) })
  }

  for team in season.teams {
    if rng.chance(0.8) { season.lots.push(Lot { team, number: rng.below(4) }) }
  }

  season
}
