import ./helpers { by_points, halved_groups, round_robin, season_with_tie, split_season, table_of }
import ./season { Penalty }

test "each row but the last explains itself in a sentence" {
  season = season_with_tie("ABC", "ABCDE", "B 1-0 A, A 9-0 C, A 9-0 C, B 1-0 C")
  expect table_of(by_points("head-to-head: points; restart at once"), season)
      .map(row => row.explanation)
    == [
      "B is above A on head-to-head points: 3 to 0.",
      "A is above C on head-to-head points among A, B, C: 6 to 0.",
      "C is above D on points: 0 to -1.",
      "D is tied with E: no rule separates them.",
      "",
    ]
}

test "half points below zero keep their sign" {
  (deducted, values) = each((3, "0 to -0.5"), (4, "-1 to -1.5"))
  var season = split_season(round_robin)
  season.penalties = [
    Penalty { team: "A", points: deducted + 1, is_after_split: true },
    Penalty { team: "B", points: deducted, is_after_split: true },
  ]
  expect table_of(halved_groups, season)[0].explanation
    == "B is above A on unrounded points: {values}."
}
