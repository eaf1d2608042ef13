import ./helpers {
  by_points, mistake_in, places_of, points_of, round_robin, season_of, split_season, table_of,
  three_for_a_win,
}
import ./rules { RulesError, compile }
import ./season { Ban }

test "a rule after a stray carriage return isn't lost in the line before" {
  message = "a line has to end with LF or CR LF, and this one has another kind of line break"
  expect mistake_in("# Tiebreakers\rhead-to-head: points\noverall: wins") == message
  expect mistake_in("top 1: CL\rtop 1: EL\noverall: wins") == message
}

test "whatever ends a line, the rules are read in full or refused at that line" {
  lines: List<Text> = [
    "points: win 3, draw 1, loss 0",
    "# Tiebreakers",
    "overall: points # first",
    "head-to-head: wins; restart at once",
    "top 1: CL",
    "winner of Cup: EL",
    "bottom 1: Down",
    "overall: lots",
  ]

  // These are all that Unicode counts as ending a line.
  ending = each("\n", "\r\n", "\r", "\u{b}", "\u{c}", "\u{85}", "\u{2028}", "\u{2029}")
  line = each(1..8)
  source = lines[..line].join("\n") + ending + lines[line..].join("\n")
  if ending.ends_with("\n") {
    expect compile(source) == compile(lines.join("\n"))
  } else {
    expect compile(source) fails RulesError { line: found, .. } and found == line
  }
}

test "an option or a second rule isn't taken for part of a name" {
  halved = "can't be a name, since \"points halved\" belongs in a group's option, after a semicolon"
  expect mistake_in("group of 2: Up, points halved, rounded up\ngroup of 2: Low\noverall: points")
    == "\"Up, points halved, rounded up\" {halved}"
  expect mistake_in("group of 2: Up Points Halved\ngroup of 2: Low\noverall: points")
    == "\"Up Points Halved\" {halved}"
  expect mistake_in("winner of Cup: Shield, never passed down\noverall: points")
    == "\"Shield, never passed down\" can't be a name, since \"never passed down\" belongs in a "
      + "cup's option, after a semicolon"
  expect mistake_in("top 1: Europe bottom 1: Down\noverall: points")
    == "\"Europe bottom 1: Down\" can't be a name, since it has a colon (give each rule its own line)"
}

test "a number isn't cut off a name as a comment" {
  expect mistake_in("top 1: {each("Pot #1", "Pot#1")}\noverall: points")
    == "\"#1\" would be a comment (leave the # out of a name, or put a space after it for a comment)"
}

// Every kind of rule and option is here, and every kind of name is followed by another line.
const every_kind = """
  group of 2: Up; points halved, rounded up
  group of 2: Middle
  group of 2: Low; points halved, rounded down
  winner of Cup: Shield; never passed down
  winner of League Cup: Plate
  top 1: Europe
  bottom 1: Down
  head-to-head: points, wins; restart at once; after 2 meetings; at most 3 teams
  points: win 3, draw 1, loss 0
  overall: points, lots
  """

test "whichever mark is mistyped or left out, the rules are refused at its line" {
  typed = each("", " ", ",", ";", ":", ".", " -", "/", " (", "\u{a0}", "\u{ff1b}")
  for at, mark in every_kind.bytes {
    if mark is not ',' | ';' | ':' | '\n' or typed.bytes == [mark] { continue }

    (before, after) = (every_kind[..at], every_kind[at + 1..])
    expect compile(before + typed + after) fails RulesError { line, .. }
      and line == 1 + before.count("\n")
  }
}

// Each of these is followed by a name, which it reads in its own way.
const naming_rules: List<Text> = ["top 1", "bottom 1", "winner of Cup", "group of 2"]

// Returns the names that the rules give, if `rule` is their second line and has this name.
fn names_from(rule: Str, name: Str) -> List<Text> {
  rules = compile("{three_for_a_win}{rule}: {name}\noverall: points\ngroup of 1: Y\ngroup of 1: Z")
  (rules.qualification + rules.relegation).map(allocation => allocation.competition)
    + rules.groups.map(group => group.name)
}

test "no name holds an option, however that's spaced or capitalized" {
  option = each("points halved", "Points Halved", "never passed down", "NEVER PASSED DOWN")
  spaced = option.replace(" ", each(" ", " \t ", "\u{a0}"))
  name = each("{spaced}", "Up,{spaced},up", "Up ({spaced})")
  expect names_from(each(naming_rules), name) fails RulesError { line: 2, .. }
}

test "no name loses its number to a comment" {
  name = "Pot{each("", " ")}#{each("0123456789٢２".char_list())}{each("", "0 East")}"
  expect names_from(each(naming_rules), name) fails RulesError { line: 2, .. }
}

test "a name that only resembles a slip is kept whole" {
  name = each(
    "Points, Halved",
    "Halved Points",
    "Checkpoints Halved",
    "Never Passed Downhill",
    "Passed Down",
    "Top 2 (rounded up)",
  )
  expect names_from(each(naming_rules), name + each("", "#", " # 1", " ##1", " #a1"))[0] == name
}

test "a name may have a comma, and a comment a number" {
  source = """
    points: win 3, draw 1, loss 0
    overall: points
    #1 is the best place
    top 1: Champions League, league phase # 1 place, see #2
    top 1: Pot 2 #second
    group of 2: Up; points halved, rounded up
    group of 2: Low
    """
  rows = table_of(source, split_season(round_robin))
  expect points_of(rows[..2]) == "A 4 (3), B 3 (3)"
  expect places_of(rows) == "A:Champions League, league phase B:Pot 2"
}

test "a ban can't be missed by spelling its competition another way" {
  var season = season_of("ABCD", round_robin)
  season.bans = [Ban { team: "A", competition: "Europe" }]
  expect places_of(table_of(by_points("top 1: Europe\ntop 1: Europe"), season))
    == "B:Europe C:Europe"

  problem = "differ only in upper and lower case, or by a no-break space"
  expect table_of(by_points("top 1: Europe\ntop 1: europe"), season) fails RulesError {
    line: 4,
    message,
  } and message == "\"Europe\" and \"europe\" {problem}"

  season.bans = [Ban { team: "A", competition: "Europa League" }]
  expect table_of(
    by_points("top 1: Europa League\nwinner of Cup: Europa\u{a0}League"),
    season,
  ) fails RulesError { line: 4, message }
    and message == "\"Europa League\" and \"Europa\u{a0}League\" {problem}"
}

// Each list has spellings of one competition, and no two lists are for the same one.
const spellings: List<List<Text>> = [
  ["Europe", "europe", "EUROPE", "Europe\u{a0}", "\u{a0}Europe"],
  ["Europa League", "Europa\u{a0}League", "europa \u{a0}league", "Europa\u{202f}League"],
  ["Pot 1", "Pot\u{2007}1"],
  ["Pot1"],
  ["Pot-1"],
  ["Élite", "élite"],
  ["Elite"],
  ["Fußball", "FUSSBALL"],
  ["Süper Lig", "SÜPER LİG", "SÜPER LIG"],
  ["Kupası", "KUPASI"],
  ["Κύπελλο Ελλάδας", "ΚΎΠΕΛΛΟ ΕΛΛΆΔΑΣ"],
]

test "two lines that give places are refused just if they spell one competition two ways" {
  first = each("top 1: ", "bottom 1: ", "winner of Cup: ")
  second = each("top 2: ", "bottom 2: ", "winner of Vase: ")
  for alike in spellings {
    for one in alike {
      for other in spellings.flat_map(names => names) {
        source = "{three_for_a_win}{first}{one}\ntop 1: X\n{second}{other}\noverall: points"
        if one != other and alike.has(other) {
          expect compile(source) fails RulesError { line: 4, message }
            and message.starts_with("\"{one}\" and \"{other}\" ")
        } else {
          rules = compile(source)
          expect (rules.qualification + rules.relegation).map(each => each.competition).sorted()
            == [one, "X", other].sorted()
        }
      }
    }
  }
}

test "groups and cups aren't competitions, and their names may differ by case alone" {
  rules = compile("""
    {three_for_a_win}overall: points
    winner of EUROPE: Europe
    winner of europe: Europe
    group of 1: europe
    group of 1: EUROPE
    """)
  expect rules.qualification.filter_map(each => each.cup?.name) == ["EUROPE", "europe"]
  expect rules.groups.map(group => group.name) == ["europe", "EUROPE"]
}
