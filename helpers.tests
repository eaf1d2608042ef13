import ./season { MatchResult, Penalty, Season }

// Makes a season of teams with one-letter names, as in `season_of("ABC", "A 2-1 B, C 0-0 A")`.
pub fn season_of(letters: Str, scores: Str = "") -> Season {
  Season {
    teams: letters.char_list().map(letter => "{letter}"),
    results: scores.split(',').filter(score => not score.is_blank()).map(score => result_of(score)),
  }
}

// Returns a demotion for each letter.
pub fn demotions_of(letters: Str, is_after_split: Bool = false) -> List<Penalty> {
  letters.char_list().map(letter => Penalty { team: "{letter}", is_demotion: true, is_after_split })
}

fn result_of(score: Str) -> MatchResult {
  [home, home_goals, away_goals, away] = score.replace("-", " ").words().list() else {
    panic("a score looks like A 2-1 B")
  }

  MatchResult { home, away, home_goals: goals_of(home_goals), away_goals: goals_of(away_goals) }
}

fn goals_of(text: Str) -> Int { text.to_int() else panic("goals are a number") }
