// What the caller says about a season, and the same facts as they're gathered for one team.

// The state of a season. The order of these lists makes no difference to the table.
pub data Season {
  teams: List<Text>,
  results: List<MatchResult> = [],
  penalties: List<Penalty> = [],
  lots: List<Lot> = [],
  bans: List<Ban> = [],
  // A cup that isn't here has no winner yet, and its place is held back.
  cup_winners: List<CupWinner> = [],
  // Clubs from outside this league that `cup_winners` or `bans` name.
  outsiders: List<Text> = [],
  // Once this is true, results, penalties and lots may be marked with `is_after_split`.
  has_split: Bool = false,
}

// The final score of a match, or the score so far of one that's being played.
pub data MatchResult {
  home: Text,
  away: Text,
  home_goals: Int,
  away_goals: Int,
  is_after_split: Bool = false,
}

// A team's penalties add up.
pub data Penalty {
  team: Text,
  // These are taken off the team's points.
  points: Int = 0,
  // These are for cards, and count only where the rules rank by them.
  fair_play_points: Int = 0,
  // This puts the team last, or last in its group after the split. A second one changes nothing.
  is_demotion: Bool = false,
  is_after_split: Bool = false,
}

// Where a team came in a drawing of lots, or in a play-off. A lower number is better.
pub data Lot { team: Text, number: Int, is_after_split: Bool = false }

// The team can't qualify for this competition. It keeps its position in the table.
pub data Ban { team: Text, competition: Text }

pub data CupWinner { cup: Text, team: Text }

// Says which part of a Season is wrong, and how.
pub data SeasonError { message: Text }

// All that a team can be ranked on.
pub data Team {
  name: Text,
  games: List<Game> = [],
  deducted: Int = 0,
  fair_play_points: Int = 0,
  is_demoted: Bool = false,
  lot: Int? = none,
  // This is none until the season splits.
  start: Start? = none,
}

// How a team came out of the split.
pub data Start {
  // Both count from 1.
  group: Int,
  position: Int,
  // The points that were halved, and what that took. Both are 0 in a group that isn't halved.
  halved_points: Int = 0,
  lost_to_halving: Int = 0,
}

// A match, as one of its two teams saw it.
pub data Game { opponent: Text, scored: Int, conceded: Int, is_away: Bool }

pub fn Team.lost_to_halving(self) -> Int { @start?.lost_to_halving else 0 }

// Returns what the table at the split counts.
pub fn Season.at_split(self) -> Season {
  Season {
    teams: @teams,
    results: @results.filter(played => not played.is_after_split),
    penalties: @penalties.filter(penalty => not penalty.is_after_split),
    lots: @lots.filter(lot => not lot.is_after_split),
  }
}

// Returns what counts within the groups: the whole season, but just the lots drawn since the split.
pub fn Season.within_groups(self) -> Season {
  Season { ..self, lots: @lots.filter(lot => lot.is_after_split) }
}
