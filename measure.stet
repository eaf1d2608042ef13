// The things that teams can be compared on.

// `title` is the measure's name in the rules and in explanations.
pub table Measure | title: Str         | is_more_better: Bool {
  points          | "points"           | true
  goal_difference | "goal difference"  | true
  goals_scored    | "goals scored"     | true
  goals_conceded  | "goals conceded"   | false
  wins            | "wins"             | true
  away_wins       | "away wins"        | true
  away_goals      | "away goals"       | true
  fair_play       | "fair play points" | false
}

// What a match is worth.
pub data PointsSystem { win: u16, draw: u16, loss: u16 }
