import ./helpers { mistake_in, three_for_a_win }

test "each measure becomes a comparison that remembers its line" {
  rules = compile("points: win 2, draw 1, loss 0\noverall: points\n\noverall: wins, away goals")
  expect rules.points == PointsSystem { win: 2, draw: 1, loss: 0 }
  expect rules.comparisons.map(comparison => (comparison.line, comparison.measure))
    == [(0, Measure.demotion), (2, Measure.points), (4, Measure.wins), (4, Measure.away_goals)]
}

test "comments, spacing and Windows line ends don't matter" {
  rules =
    compile("# 2027\r\n points :win 3 ,draw  1,loss 0 # usual\r\noverall:\tgoal   difference\r\n")
  expect rules.points == PointsSystem { win: 3, draw: 1, loss: 0 }
  expect rules.comparisons.map(comparison => comparison.measure)
    == [Measure.demotion, Measure.goal_difference]
}

test "a byte order mark is ignored" {
  expect compile("\u{feff}{three_for_a_win}overall: points").points.win == 3
}

test "the rules need a points system and something to rank by" {
  expect compile("overall: points") fails RulesError {
    line: 0,
    message: "the rules have no points line",
  }

  expect compile(three_for_a_win) fails RulesError {
    line: 0,
    message: "the rules have nothing to rank teams by",
  }
}

test "a bad points line is refused" {
  points = each(
    "win 3, draw 1",
    "win 3, loss 0, draw 1",
    "win 3, draw 1, loss -1",
    "win 65536, draw 1, loss 0",
    "win 1.5, draw 1, loss 0",
  )
  expect compile("points: {points}\noverall: points") fails RulesError { line: 1, .. }
}

test "points in the wrong order are refused" {
  (points, problem) = each(
    ("win 0, draw 1, loss 3", "a win has to be worth more than a loss"),
    ("win 1, draw 3, loss 0", "a draw can't be worth more than a win"),
    ("win 3, draw 0, loss 1", "a draw can't be worth less than a loss"),
    ("win 1, draw 1, loss 1", "a win has to be worth more than a loss"),
  )
  expect compile("points: {points}\noverall: points") fails RulesError { line: 1, message }
    and message == problem
}

test "points are accepted just if they rise from a loss to a win" {
  amounts: List<u16> = [0, 1, 2, 3, 65535]
  (win, draw, loss) = (each(amounts), each(amounts), each(amounts))
  source = "overall: points\npoints: win {win}, draw {draw}, loss {loss}"
  if [loss, draw, win].is_sorted() and loss != win {
    expect compile(source).points == PointsSystem { win, draw, loss }
  } else {
    expect compile(source) fails RulesError { line: 2, .. }
  }
}

test "a mistake is reported with its line" {
  expect mistake_in("overall points") == "a rule needs a colon, as in \"overall: points\""
  expect mistake_in("overal: points") == "\"overal\" isn't a kind of rule"
  expect mistake_in(three_for_a_win) == "there's already a points line"
  expect mistake_in("overall: corners")
    .starts_with("\"corners\" isn't a measure (choose from points,")
  expect mistake_in("overall: points,").starts_with("\"\" isn't a measure")
}

test "rules with several mistakes are refused for a comment, then its line, then the whole text" {
  start = "group of 2: Up\noverall: unrounded points\n"
  expect compile("{start}top 0: Pot #1") fails RulesError { line: 3, message }
    and message.starts_with("\"#1\" would be a comment")
  expect compile("{start}top 0: Pot") fails RulesError {
    line: 3,
    message: "\"0\" isn't a whole number from 1 to 65535",
  }

  expect compile("{start}top 1: Pot") fails RulesError {
    line: 0,
    message: "the rules have no points line",
  }

  expect compile("{start}top 1: Pot\n{three_for_a_win}") fails RulesError {
    line: 1,
    message: "a season can't split into just one group",
  }
}

test "a place's second spelling is reported before its count, and after its option" {
  (rule, problem) = each(
    ("top 0: europe", "differ only"),
    ("bottom 0: europe", "differ only"),
    ("winner of Cup: europe; never", "isn't an option"),
    ("top 1: europe; never", "has no options"),
  )
  expect compile("top 1: Europe\n{rule}") fails RulesError { line: 2, message }
    and message.contains(problem)
}

test "a head-to-head line that makes no sense is refused" {
  expect mistake_in("head-to-head: fair play points")
    == "\"fair play points\" can't be compared head-to-head"
  expect mistake_in("head-to-head: points; restart")
    == "\"restart\" isn't an option of a head-to-head rule"
  expect mistake_in("head-to-head: points; restart at once; restart after the table")
    == "\"restart after the table\" repeats or contradicts an earlier option"
  expect mistake_in("head-to-head: points; at most 1 teams")
    == "\"1\" isn't a whole number from 2 to 65535"
  expect mistake_in("head-to-head: points; after 0 meetings")
    == "\"0\" isn't a whole number from 1 to 65535"
  expect mistake_in("head-to-head: lots") == "\"lots\" can't be compared head-to-head"
  expect mistake_in("overall: points; restart at once").contains("isn't a measure")
}

test "a place that makes no sense is refused" {
  expect mistake_in("top 0: Cup") == "\"0\" isn't a whole number from 1 to 65535"
  expect mistake_in("bottom 3: ") == "the place needs a name, after the colon"
  expect mistake_in("winner of: Cup") == "\"winner of\" isn't a kind of rule"
  expect mistake_in("winner of FA Cup: EL; never") == "\"never\" isn't an option of a cup's place"
  expect mistake_in("top 1: Cup; restart at once") == "this kind of place has no options"
}

test "each group takes the next positions, wherever its line is" {
  rules = compile("""
    group of 6: Title  Race; points halved ,rounded up
    {three_for_a_win}group of 1: Middle
    overall: points
    group of 4: Drop; points halved, rounded down
    """)
  expect rules.groups == [
    Group { name: "Title Race", line: 1, first: 1, last: 6, halving: :rounded_up },
    Group { name: "Middle", line: 3, first: 7, last: 7, halving: none },
    Group { name: "Drop", line: 5, first: 8, last: 11, halving: :rounded_down },
  ]
}

test "a group that makes no sense is refused" {
  expect mistake_in("group of 2: Upper\noverall: points")
    == "a season can't split into just one group"
  expect mistake_in("group of 0: Lower") == "\"0\" isn't a whole number from 1 to 65535"
  expect mistake_in("group of 2: ; points halved, rounded up")
    == "the group needs a name, after the colon"

  option = each("", "points halved", "points halved, rounded up; points halved, rounded down")
  expect mistake_in("group of 2: Upper; {option}") == "\"{option}\" isn't an option of a group"
}

test "no line can rank by group" {
  expect mistake_in("overall: group").starts_with("\"group\" isn't a measure")
  expect not mistake_in("overall: corners").contains("group")
}

test "no line can rank by demotion" {
  kind = each("overall", "head-to-head")
  expect mistake_in("{kind}: demotion").starts_with("\"demotion\" isn't a measure")
  expect not mistake_in("{kind}: corners").contains("demotion")
}

test "the split's measures are for overall lines, in rules with groups" {
  title = each("unrounded points", "position at the split")
  groups = "group of 2: Upper\ngroup of 2: Lower"
  expect mistake_in("overall: points, {title}\n{groups}") == "nothing"
  expect mistake_in("overall: points, {title}") == "\"{title}\" is for rules with groups"
  expect mistake_in("head-to-head: {title}\n{groups}")
    == "\"{title}\" can't be compared head-to-head"
}

test "groups need names of their own" {
  expect compile("group of 2: Top Six\ngroup of 2: Rest\ngroup of 2: Top  Six") fails RulesError {
    line: 3,
    message: "there's already a group called \"Top Six\"",
  }
}

test "any text is compiled or refused" (head: Text, body: Text) {
  _ = compile("{three_for_a_win}{head}:{body}") catch error { expect not error.message.is_empty() }
}
