// Compiles the text of a competition's rules. README.md describes the language.

import unicode
import ./measure { Measure, PointsSystem }

pub type Rules {
  pub readonly points: PointsSystem,
  // Tied teams go through these in order. The first compare their groups, if any, and their
  // demotions.
  pub readonly comparisons: List<Comparison>,
  // These go out in order, from the top of the table and from its bottom.
  pub readonly qualification: List<Allocation>,
  pub readonly relegation: List<Allocation>,
  // These are from the top of the table down. A league that doesn't split has none.
  pub readonly groups: List<Group>,
}
  claim rewards_winning(@points)
  claim are_well_formed(@comparisons)
  claim are_consecutive(@groups)
  claim @groups.is_empty() or @comparisons.first() == by_group
  claim @comparisons.get(if @groups.is_empty() { 0 } else { 1 }) is some(comparison)
    and comparison == Comparison { ..by_demotion, line_start: comparison.line_start }

// One measure from one line of the rules.
pub data Comparison {
  line: Int,
  measure: Measure,
  is_head_to_head: Bool = false,
  // The position of its line's first comparison. Those of one line share one small table.
  line_start: Size,
  // If the tie has shrunk since its line began, this comparison sends it back to `line_start`.
  restarts: Bool = false,
  conditions: Conditions = Conditions {},
}

// A comparison is skipped for a tie that doesn't meet these.
pub data Conditions {
  // Each pair of tied teams has to have played each other at least this often.
  min_meetings: u16? = none,
  max_teams: u16? = none,
}

// The places that one line of the rules hands out.
pub data Allocation { competition: Text, count: u16, cup: Cup? = none }

// The cup whose winner is offered a place. If the winner can't take it, it passes down or lapses.
pub data Cup { name: Text, passes_down: Bool }

// The teams that are in positions `first` to `last` when the season splits.
pub data Group { name: Text, line: Int, first: Int, last: Int, halving: Halving? }

pub type Halving = rounded_up | rounded_down

// When a head-to-head line starts again with a new small table, for the teams that are still tied.
type Restart = at_once | after_table

// What may follow the measures on a head-to-head line.
type Options { restart: Restart? = none, conditions: Conditions = Conditions {} }

// `line` counts from 1, and is 0 if the mistake is something that's missing from the whole text.
pub data RulesError { line: Int, message: Text }

// What the lines so far have said.
type Draft {
  points: PointsSystem? = none,
  comparisons: List<Comparison> = [],
  qualification: List<Allocation> = [],
  relegation: List<Allocation> = [],
  groups: List<Group> = [],
  // Each competition's name as it's written, by its plain spelling.
  spellings: Map<Text, Text> = Map(),
}

// What's wrong with the line that's being read.
type Mistake { message: Text }

// These have no lines of their own, and come before those that do.
pub const by_group = Comparison { line: 0, measure: :group, line_start: 0 }
const by_demotion = Comparison { line: 0, measure: :demotion, line_start: 0 }

// Some editors put this at the start of a file.
const byte_order_mark = "\u{feff}"

// Compiles a competition's rules, or says which line is wrong.
export fn compile(source: Str) -> Rules fails RulesError {
  claim terminates

  var draft = Draft {}
  for index, text in source.trim_prefix(byte_order_mark).lines() {
    invariant are_well_formed_up_to(draft.comparisons, index)
    invariant if draft.points is some(given) { rewards_winning(given) }

    line = index + 1
    if has_line_break(text.trim()) {
      fail RulesError {
        line,
        message: "a line has to end with LF or CR LF, and this one has another kind of line break",
      }
    }

    (rule, comment) = text.cut('#')
    if rule.is_blank() { continue }
    if comment is some(remark) and remark.chars.first() is some(c) and unicode.is_digit(c) {
      advice = "leave the # out of a name, or put a space after it for a comment"
      fail RulesError { line, message: "\"#{remark.trim()}\" would be a comment ({advice})" }
    }

    draft.add_rule(rule, line) catch mistake { fail RulesError { line, message: mistake.message } }
  }

  points = draft.points else fail RulesError { line: 0, message: "the rules have no points line" }
  if draft.comparisons.is_empty() {
    fail RulesError { line: 0, message: "the rules have nothing to rank teams by" }
  }

  if draft.groups is [lone] {
    fail RulesError { line: lone.line, message: "a season can't split into just one group" }
  }

  if draft.groups.is_empty()
      and draft.comparisons.first_where(each => each.measure.needs_split()) is some(idle) {
    fail RulesError {
      line: idle.line,
      message: "\"{idle.measure.title}\" is for rules with groups",
    }
  }

  // Groups come before demotions, since nothing may put a team below a later group.
  within_group = led_by(by_demotion, draft.comparisons)
  Rules {
    points,
    comparisons: if draft.groups.is_empty() {
      within_group
    } else {
      led_by(by_group, within_group)
    },
    qualification: draft.qualification,
    relegation: draft.relegation,
    groups: draft.groups,
  }
}

// Once `first` has been compared, the others order each part that it leaves by itself.
fn led_by(first: Comparison, comparisons: [Comparison]) -> List<Comparison> {
  claim result.first() == first
  claim if are_well_formed([first])
      and are_well_formed(comparisons)
      and every each in comparisons { first.line <= each.line } {
    are_well_formed(result)
  }

  [first] + comparisons.map(each => Comparison { ..each, line_start: each.line_start + 1 })
}

// An editor may show what follows one of these as a rule, when it's part of a comment or a name.
fn has_line_break(text: Str) -> Bool {
  text.chars.any(c => c is '\r' | '\u{b}' | '\u{c}' | '\u{85}' | '\u{2028}' | '\u{2029}')
}

fn Draft.add_rule(edit self, rule: Str, line: Int) {
  claim if line > 0 and are_well_formed_up_to(old @comparisons, line) {
    are_well_formed_up_to(@comparisons, line)
  }

  claim if are_consecutive(old @groups) { are_consecutive(@groups) }

  (head, rest) = rule.cut(':')
  body = rest else fail Mistake { message: "a rule needs a colon, as in \"overall: points\"" }
  words = head.words().list()
  match words {
    ["points"] => {
      if @points is not none { fail Mistake { message: "there's already a points line" } }
      @points = parse_points(body)
    }
    ["overall"] => @add_overall(body, line)
    ["head-to-head"] => @add_head_to_head(body, line)
    ["top", count] => @qualification.push(parse_table_places(count, body, edit @spellings))
    ["bottom", count] => @relegation.push(parse_table_places(count, body, edit @spellings))
    ["winner", "of", _, ..] =>
      @qualification.push(parse_cup_place(words[2..].join(" "), body, edit @spellings))
    ["group", "of", size] => @add_group(size, body, line)
    else => fail Mistake { message: "\"{head.trim()}\" isn't a kind of rule" }
  }
}

fn Draft.add_overall(edit self, body: Str, line: Int) {
  line_start = @comparisons.size
  for measure in parse_measures(body) {
    @comparisons.push(Comparison { line, measure, line_start })
  }
}

fn Draft.add_head_to_head(edit self, body: Str, line: Int) {
  parts = body.split(';').list()
  measures = parse_measures(parts[0])
  var options = Options {}
  for option in parts[1..] { options.add(option) }

  line_start = @comparisons.size
  for at, measure in measures {
    if not measure.is_from_matches {
      fail Mistake { message: "\"{measure.title}\" can't be compared head-to-head" }
    }

    restarts = match options.restart {
      some(:at_once) => true
      some(:after_table) => at == measures.size - 1
      none => false
    }

    @comparisons.push(Comparison {
      line,
      measure,
      is_head_to_head: true,
      line_start,
      restarts,
      conditions: options.conditions,
    })
  }
}

fn Draft.add_group(edit self, size: Str, body: Str, line: Int) {
  (title, option) = body.cut(';')
  name = parse_name(title)
  if name.is_empty() {
    fail Mistake { message: "the group needs a name, after the colon" }
  }

  if @groups.any(group => group.name == name) {
    fail Mistake { message: "there's already a group called \"{name}\"" }
  }

  above = @groups.last()?.last else 0
  last = above + parse_number(size, 1)
  halving = option.map(text => parse_halving(text))
  @groups.push(Group { name, line, first: above + 1, last, halving })
}

fn parse_halving(text: Str) -> Halving {
  match text.replace(",", " , ").words().list() {
    ["points", "halved", ",", "rounded", "up"] => :rounded_up
    ["points", "halved", ",", "rounded", "down"] => :rounded_down
    else => fail Mistake { message: "\"{text.trim()}\" isn't an option of a group" }
  }
}

fn Options.add(edit self, text: Str) {
  match text.words().list() {
    ["restart", "at", "once"] => set_once(edit @restart, Restart.at_once, text)
    ["restart", "after", "the", "table"] => set_once(edit @restart, Restart.after_table, text)
    ["after", count, "meeting" | "meetings"] =>
      set_once(edit @conditions.min_meetings, parse_number(count, 1), text)
    ["at", "most", count, "teams"] =>
      set_once(edit @conditions.max_teams, parse_number(count, 2), text)
    else => fail Mistake { message: "\"{text.trim()}\" isn't an option of a head-to-head rule" }
  }
}

fn set_once<T>(edit option: T?, take value: T, text: Str) {
  if option is not none {
    fail Mistake { message: "\"{text.trim()}\" repeats or contradicts an earlier option" }
  }

  option = value
}

fn parse_table_places(count: Str, body: Str, edit spellings: Map<Text, Text>) -> Allocation {
  Allocation { competition: parse_competition(body, edit spellings), count: parse_number(count, 1) }
}

fn parse_cup_place(name: Str, body: Str, edit spellings: Map<Text, Text>) -> Allocation {
  (competition, option) = body.cut(';')
  if option is some(text) and text.words().list() is not ["never", "passed", "down"] {
    fail Mistake { message: "\"{text.trim()}\" isn't an option of a cup's place" }
  }

  cup = Cup { name, passes_down: option is none }
  Allocation { competition: parse_competition(competition, edit spellings), count: 1, cup }
}

fn parse_competition(text: Str, edit spellings: Map<Text, Text>) -> Text {
  if text.is_blank() {
    fail Mistake { message: "the place needs a name, after the colon" }
  }

  if text.has(';') {
    fail Mistake { message: "this kind of place has no options" }
  }

  // Names are matched exactly, so a ban from one spelling wouldn't keep a team out of the other.
  name = parse_name(text)
  earlier = spellings.get_or_insert(plain_spelling(name), name)
  if earlier != name {
    problem = "differ only in upper and lower case, or by a no-break space"
    fail Mistake { message: "\"{earlier}\" and \"{name}\" {problem}" }
  }

  name
}

// Reads a competition's or a group's name. A slip in punctuation would leave an option or a second
// rule in it, where that would have no effect.
fn parse_name(text: Str) -> Text {
  name = text.words().list().join(" ")
  problem = if name.has(':') {
    "it has a colon (give each rule its own line)"
  } else if has_phrase(name, "points halved") {
    "\"points halved\" belongs in a group's option, after a semicolon"
  } else if has_phrase(name, "never passed down") {
    "\"never passed down\" belongs in a cup's option, after a semicolon"
  } else {
    return name
  }

  fail Mistake { message: "\"{name}\" can't be a name, since {problem}" }
}

// The phrase is in lower case, and has to be there as whole words.
fn has_phrase(name: Str, phrase: Str) -> Bool {
  unicode
    .split_where(plain_spelling(name), c => c != ' ' and not unicode.is_letter(c))
    .any(clause => " {clause} ".contains(" {phrase} "))
}

// Returns the name in lower case, with one plain space between its words.
fn plain_spelling(name: Str) -> Text {
  spaced = unicode.split_where(name, c => c is '\u{a0}' | '\u{2007}' | '\u{202f}').join(" ")

  // Turkish pairs İ with i and I with ı, which Unicode's folding doesn't.
  unicode.fold_full(spaced.replace("İ", "i").replace("ı", "i")).words().list().join(" ")
}

fn parse_points(text: Str) -> PointsSystem {
  ["win", win, ",", "draw", draw, ",", "loss", loss] = text.replace(",", " , ").words().list()
    else fail Mistake { message: "write the points as in \"points: win 3, draw 1, loss 0\"" }

  points = PointsSystem {
    win: parse_number(win, 0),
    draw: parse_number(draw, 0),
    loss: parse_number(loss, 0),
  }

  if points.win <= points.loss {
    fail Mistake { message: "a win has to be worth more than a loss" }
  }

  if points.draw > points.win {
    fail Mistake { message: "a draw can't be worth more than a win" }
  }

  if points.draw < points.loss {
    fail Mistake { message: "a draw can't be worth less than a loss" }
  }

  points
}

fn parse_measures(text: Str) -> List<Measure> { text.split(',').map(name => parse_measure(name)) }

fn parse_measure(text: Str) -> Measure {
  title = text.words().list().join(" ")
  choices = Measure.all.filter(measure => measure is not :group | :demotion)
  choices.first_where(measure => measure.title == title) else {
    known = choices.map(measure => measure.title).join(", ")
    fail Mistake { message: "\"{title}\" isn't a measure (choose from {known})" }
  }
}

fn parse_number(text: Str, least: u16) -> u16 {
  if text.to_int() is some(number) and least <= number <= u16.max_value() { return u16(number) }
  fail Mistake { message: "\"{text}\" isn't a whole number from {least} to {u16.max_value()}" }
}

pub spec fn rewards_winning(points: PointsSystem) -> Bool {
  points.loss <= points.draw <= points.win and points.loss < points.win
}

// Comparisons are in the order of their lines, a restart never jumps ahead, and only those that are
// head-to-head have conditions.
pub spec fn are_well_formed(comparisons: [Comparison]) -> Bool {
  every at, comparison in comparisons {
    comparison.line_start <= at
      and (comparison.is_head_to_head or comparison.conditions == Conditions {})
      and every earlier in 0..at { comparisons[earlier].line <= comparison.line }
  }
}

spec fn are_well_formed_up_to(comparisons: [Comparison], line: Int) -> Bool {
  are_well_formed(comparisons) and every comparison in comparisons { 0 < comparison.line <= line }
}

// The groups take the positions in turn, from the first, and none is empty.
pub spec fn are_consecutive(groups: [Group]) -> Bool {
  every at, group in groups {
    group.first == (if at == 0 { 1 } else { groups[at - 1].last + 1 })
      and 1 <= group.first <= group.last
      and every earlier in 0..at { groups[earlier].last < group.first }
  }
}
