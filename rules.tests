import ./helpers { three_for_a_win }

// Returns what's wrong with a rule that follows a good points line.
fn mistake_in(rule: Str) -> Text {
  _ = compile(three_for_a_win + rule) catch error {
    expect error.line == 2
    return error.message
  }

  "nothing"
}

test "each measure becomes a comparison that remembers its line" {
  rules = compile("points: win 2, draw 1, loss 0\noverall: points\n\noverall: wins, away goals")
  expect rules.points == PointsSystem { win: 2, draw: 1, loss: 0 }
  expect rules.comparisons.map(comparison => (comparison.line, comparison.measure))
    == [(0, Measure.demotion), (2, Measure.points), (4, Measure.wins), (4, Measure.away_goals)]
}

test "comments, spacing and Windows line ends don't matter" {
  rules =
    compile("# 2027\r\n points :win 3 ,draw  1,loss 0 # usual\r\noverall:\tgoal   difference\r\n")
  expect rules.points == PointsSystem { win: 3, draw: 1, loss: 0 }
  expect rules.comparisons.map(comparison => comparison.measure)
    == [Measure.demotion, Measure.goal_difference]
}

test "a rule after a stray carriage return isn't lost in the line before" {
  message = "a line has to end with LF or CR LF, and this one has another kind of line break"
  expect mistake_in("# Tiebreakers\rhead-to-head: points\noverall: wins") == message
  expect mistake_in("top 1: CL\rtop 1: EL\noverall: wins") == message
}

test "whatever ends a line, the rules are read in full or refused at that line" {
  lines: List<Text> = [
    "points: win 3, draw 1, loss 0",
    "# Tiebreakers",
    "overall: points # first",
    "head-to-head: wins; restart at once",
    "top 1: CL",
    "winner of Cup: EL",
    "bottom 1: Down",
    "overall: lots",
  ]

  // These are all that Unicode counts as ending a line.
  ending = each("\n", "\r\n", "\r", "\u{b}", "\u{c}", "\u{85}", "\u{2028}", "\u{2029}")
  line = each(1..8)
  source = lines[..line].join("\n") + ending + lines[line..].join("\n")
  if ending.ends_with("\n") {
    expect compile(source) == compile(lines.join("\n"))
  } else {
    expect compile(source) fails RulesError { line: found, .. } and found == line
  }
}

test "a byte order mark is ignored" {
  expect compile("\u{feff}{three_for_a_win}overall: points").points.win == 3
}

test "the rules need a points system and something to rank by" {
  expect compile("overall: points") fails RulesError {
    line: 0,
    message: "the rules have no points line",
  }

  expect compile(three_for_a_win) fails RulesError {
    line: 0,
    message: "the rules have nothing to rank teams by",
  }
}

test "a bad points line is refused" {
  points = each(
    "win 3, draw 1",
    "win 3, loss 0, draw 1",
    "win 3, draw 1, loss -1",
    "win 65536, draw 1, loss 0",
    "win 1.5, draw 1, loss 0",
  )
  expect compile("points: {points}\noverall: points") fails RulesError { line: 1, .. }
}

test "points in the wrong order are refused" {
  (points, problem) = each(
    ("win 0, draw 1, loss 3", "a win has to be worth more than a loss"),
    ("win 1, draw 3, loss 0", "a draw can't be worth more than a win"),
    ("win 3, draw 0, loss 1", "a draw can't be worth less than a loss"),
    ("win 1, draw 1, loss 1", "a win has to be worth more than a loss"),
  )
  expect compile("points: {points}\noverall: points") fails RulesError { line: 1, message }
    and message == problem
}

test "points are accepted just if they rise from a loss to a win" {
  amounts: List<u16> = [0, 1, 2, 3, 65535]
  (win, draw, loss) = (each(amounts), each(amounts), each(amounts))
  source = "overall: points\npoints: win {win}, draw {draw}, loss {loss}"
  if [loss, draw, win].is_sorted() and loss != win {
    expect compile(source).points == PointsSystem { win, draw, loss }
  } else {
    expect compile(source) fails RulesError { line: 2, .. }
  }
}

test "a mistake is reported with its line" {
  expect mistake_in("overall points") == "a rule needs a colon, as in \"overall: points\""
  expect mistake_in("overal: points") == "\"overal\" isn't a kind of rule"
  expect mistake_in(three_for_a_win) == "there's already a points line"
  expect mistake_in("overall: corners")
    .starts_with("\"corners\" isn't a measure (choose from points,")
  expect mistake_in("overall: points,").starts_with("\"\" isn't a measure")
}

test "rules with several mistakes are refused for a comment, then its line, then the whole text" {
  start = "group of 2: Up\noverall: unrounded points\n"
  expect compile("{start}top 0: Pot #1") fails RulesError { line: 3, message }
    and message.starts_with("\"#1\" would be a comment")
  expect compile("{start}top 0: Pot") fails RulesError {
    line: 3,
    message: "\"0\" isn't a whole number from 1 to 65535",
  }

  expect compile("{start}top 1: Pot") fails RulesError {
    line: 0,
    message: "the rules have no points line",
  }

  expect compile("{start}top 1: Pot\n{three_for_a_win}") fails RulesError {
    line: 1,
    message: "a season can't split into just one group",
  }
}

test "a place's second spelling is reported before its count, and after its option" {
  (rule, problem) = each(
    ("top 0: europe", "differ only"),
    ("bottom 0: europe", "differ only"),
    ("winner of Cup: europe; never", "isn't an option"),
    ("top 1: europe; never", "has no options"),
  )
  expect compile("top 1: Europe\n{rule}") fails RulesError { line: 2, message }
    and message.contains(problem)
}

test "a head-to-head line that makes no sense is refused" {
  expect mistake_in("head-to-head: fair play points")
    == "\"fair play points\" can't be compared head-to-head"
  expect mistake_in("head-to-head: points; restart")
    == "\"restart\" isn't an option of a head-to-head rule"
  expect mistake_in("head-to-head: points; restart at once; restart after the table")
    == "\"restart after the table\" repeats or contradicts an earlier option"
  expect mistake_in("head-to-head: points; at most 1 teams")
    == "\"1\" isn't a whole number from 2 to 65535"
  expect mistake_in("head-to-head: points; after 0 meetings")
    == "\"0\" isn't a whole number from 1 to 65535"
  expect mistake_in("head-to-head: lots") == "\"lots\" can't be compared head-to-head"
  expect mistake_in("overall: points; restart at once").contains("isn't a measure")
}

test "a place that makes no sense is refused" {
  expect mistake_in("top 0: Cup") == "\"0\" isn't a whole number from 1 to 65535"
  expect mistake_in("bottom 3: ") == "the place needs a name, after the colon"
  expect mistake_in("winner of: Cup") == "\"winner of\" isn't a kind of rule"
  expect mistake_in("winner of FA Cup: EL; never") == "\"never\" isn't an option of a cup's place"
  expect mistake_in("top 1: Cup; restart at once") == "this kind of place has no options"
}

test "each group takes the next positions, wherever its line is" {
  rules = compile("""
    group of 6: Title  Race; points halved ,rounded up
    {three_for_a_win}group of 1: Middle
    overall: points
    group of 4: Drop; points halved, rounded down
    """)
  expect rules.groups == [
    Group { name: "Title Race", line: 1, first: 1, last: 6, halving: :rounded_up },
    Group { name: "Middle", line: 3, first: 7, last: 7, halving: none },
    Group { name: "Drop", line: 5, first: 8, last: 11, halving: :rounded_down },
  ]
}

test "a group that makes no sense is refused" {
  expect mistake_in("group of 2: Upper\noverall: points")
    == "a season can't split into just one group"
  expect mistake_in("group of 0: Lower") == "\"0\" isn't a whole number from 1 to 65535"
  expect mistake_in("group of 2: ; points halved, rounded up")
    == "the group needs a name, after the colon"

  option = each("", "points halved", "points halved, rounded up; points halved, rounded down")
  expect mistake_in("group of 2: Upper; {option}") == "\"{option}\" isn't an option of a group"
}

test "no line can rank by group" {
  expect mistake_in("overall: group").starts_with("\"group\" isn't a measure")
  expect not mistake_in("overall: corners").contains("group")
}

test "no line can rank by demotion" {
  kind = each("overall", "head-to-head")
  expect mistake_in("{kind}: demotion").starts_with("\"demotion\" isn't a measure")
  expect not mistake_in("{kind}: corners").contains("demotion")
}

test "the split's measures are for overall lines, in rules with groups" {
  title = each("unrounded points", "position at the split")
  groups = "group of 2: Upper\ngroup of 2: Lower"
  expect mistake_in("overall: points, {title}\n{groups}") == "nothing"
  expect mistake_in("overall: points, {title}") == "\"{title}\" is for rules with groups"
  expect mistake_in("head-to-head: {title}\n{groups}")
    == "\"{title}\" can't be compared head-to-head"
}

test "groups need names of their own" {
  expect compile("group of 2: Top Six\ngroup of 2: Rest\ngroup of 2: Top  Six") fails RulesError {
    line: 3,
    message: "there's already a group called \"Top Six\"",
  }
}

test "an option or a second rule isn't taken for part of a name" {
  halved = "can't be a name, since \"points halved\" belongs in a group's option, after a semicolon"
  expect mistake_in("group of 2: Up, points halved, rounded up\ngroup of 2: Low\noverall: points")
    == "\"Up, points halved, rounded up\" {halved}"
  expect mistake_in("group of 2: Up Points Halved\ngroup of 2: Low\noverall: points")
    == "\"Up Points Halved\" {halved}"
  expect mistake_in("winner of Cup: Shield, never passed down\noverall: points")
    == "\"Shield, never passed down\" can't be a name, since \"never passed down\" belongs in a "
      + "cup's option, after a semicolon"
  expect mistake_in("top 1: Europe bottom 1: Down\noverall: points")
    == "\"Europe bottom 1: Down\" can't be a name, since it has a colon (give each rule its own line)"
}

test "a number isn't cut off a name as a comment" {
  expect mistake_in("top 1: {each("Pot #1", "Pot#1")}\noverall: points")
    == "\"#1\" would be a comment (leave the # out of a name, or put a space after it for a comment)"
}

// Every kind of rule and option is here, and every kind of name is followed by another line.
const every_kind = """
  group of 2: Up; points halved, rounded up
  group of 2: Middle
  group of 2: Low; points halved, rounded down
  winner of Cup: Shield; never passed down
  winner of League Cup: Plate
  top 1: Europe
  bottom 1: Down
  head-to-head: points, wins; restart at once; after 2 meetings; at most 3 teams
  points: win 3, draw 1, loss 0
  overall: points, lots
  """

test "whichever mark is mistyped or left out, the rules are refused at its line" {
  typed = each("", " ", ",", ";", ":", ".", " -", "/", " (", "\u{a0}", "\u{ff1b}")
  for at, mark in every_kind.bytes {
    if mark is not ',' | ';' | ':' | '\n' or typed.bytes == [mark] { continue }

    (before, after) = (every_kind[..at], every_kind[at + 1..])
    expect compile(before + typed + after) fails RulesError { line, .. }
      and line == 1 + before.count("\n")
  }
}

// Each of these is followed by a name, which it reads in its own way.
const naming_rules: List<Text> = ["top 1", "bottom 1", "winner of Cup", "group of 2"]

// Returns the names that the rules give, if `rule` is their second line and has this name.
fn names_from(rule: Str, name: Str) -> List<Text> {
  rules = compile("{three_for_a_win}{rule}: {name}\noverall: points\ngroup of 1: Y\ngroup of 1: Z")
  (rules.qualification + rules.relegation).map(allocation => allocation.competition)
    + rules.groups.map(group => group.name)
}

test "no name holds an option, however that's spaced or capitalized" {
  option = each("points halved", "Points Halved", "never passed down", "NEVER PASSED DOWN")
  spaced = option.replace(" ", each(" ", " \t ", "\u{a0}"))
  name = each("{spaced}", "Up,{spaced},up", "Up ({spaced})")
  expect names_from(each(naming_rules), name) fails RulesError { line: 2, .. }
}

test "no name loses its number to a comment" {
  name = "Pot{each("", " ")}#{each("0123456789٢２".char_list())}{each("", "0 East")}"
  expect names_from(each(naming_rules), name) fails RulesError { line: 2, .. }
}

test "a name that only resembles a slip is kept whole" {
  name = each(
    "Points, Halved",
    "Halved Points",
    "Checkpoints Halved",
    "Never Passed Downhill",
    "Passed Down",
    "Top 2 (rounded up)",
  )
  expect names_from(each(naming_rules), name + each("", "#", " # 1", " ##1", " #a1"))[0] == name
}

// Each list has spellings of one competition, and no two lists are for the same one.
const spellings: List<List<Text>> = [
  ["Europe", "europe", "EUROPE", "Europe\u{a0}", "\u{a0}Europe"],
  ["Europa League", "Europa\u{a0}League", "europa \u{a0}league", "Europa\u{202f}League"],
  ["Pot 1", "Pot\u{2007}1"],
  ["Pot1"],
  ["Pot-1"],
  ["Élite", "élite"],
  ["Elite"],
  ["Fußball", "FUSSBALL"],
  ["Süper Lig", "SÜPER LİG", "SÜPER LIG"],
  ["Kupası", "KUPASI"],
  ["Κύπελλο Ελλάδας", "ΚΎΠΕΛΛΟ ΕΛΛΆΔΑΣ"],
]

test "two lines that give places are refused just if they spell one competition two ways" {
  first = each("top 1: ", "bottom 1: ", "winner of Cup: ")
  second = each("top 2: ", "bottom 2: ", "winner of Vase: ")
  for alike in spellings {
    for one in alike {
      for other in spellings.flat_map(names => names) {
        source = "{three_for_a_win}{first}{one}\ntop 1: X\n{second}{other}\noverall: points"
        if one != other and alike.has(other) {
          expect compile(source) fails RulesError { line: 4, message }
            and message.starts_with("\"{one}\" and \"{other}\" ")
        } else {
          rules = compile(source)
          expect (rules.qualification + rules.relegation).map(each => each.competition).sorted()
            == [one, "X", other].sorted()
        }
      }
    }
  }
}

test "groups and cups aren't competitions, and their names may differ by case alone" {
  rules = compile("""
    {three_for_a_win}overall: points
    winner of EUROPE: Europe
    winner of europe: Europe
    group of 1: europe
    group of 1: EUROPE
    """)
  expect rules.qualification.filter_map(each => each.cup?.name) == ["EUROPE", "europe"]
  expect rules.groups.map(group => group.name) == ["europe", "EUROPE"]
}

test "any text is compiled or refused" (head: Text, body: Text) {
  _ = compile("{three_for_a_win}{head}:{body}") catch error { expect not error.message.is_empty() }
}
