// Compiles the text of a competition's rules. README.md describes the language.

import ./measure { Measure, PointsSystem }
import ./slips { Mistake, Spellings, parse_name, rule_in }

pub type Rules {
  pub readonly points: PointsSystem,
  // Tied teams go through these in order. The first compare their groups, if any, and their
  // demotions.
  pub readonly comparisons: List<Comparison>,
  // These go out in order, from the top of the table and from its bottom.
  pub readonly qualification: List<Allocation>,
  pub readonly relegation: List<Allocation>,
  // These are from the top of the table down. A league that doesn't split has none.
  pub readonly groups: List<Group>,
}
  claim rewards_winning(@points)
  claim are_well_formed(@comparisons)
  claim are_consecutive(@groups)
  claim @groups.is_empty() or @comparisons.first() == by_group
  claim @comparisons.get(if @groups.is_empty() { 0 } else { 1 }) is some(comparison)
    and comparison == Comparison { ..by_demotion, line_start: comparison.line_start }

// One measure from one line of the rules.
pub data Comparison {
  line: Int,
  measure: Measure,
  is_head_to_head: Bool = false,
  // The position of its line's first comparison. Those of one line share one small table.
  line_start: Size,
  // If the tie has shrunk since its line began, this comparison sends it back to `line_start`.
  restarts: Bool = false,
  conditions: Conditions = Conditions {},
}

// A comparison is skipped for a tie that doesn't meet these.
pub data Conditions {
  // Each pair of tied teams has to have played each other at least this often.
  min_meetings: u16? = none,
  max_teams: u16? = none,
}

// The places that one line of the rules hands out.
pub data Allocation { competition: Text, count: u16, cup: Cup? = none }

// The cup whose winner is offered a place. If the winner can't take it, it passes down or lapses.
pub data Cup { name: Text, passes_down: Bool }

// The teams that are in positions `first` to `last` when the season splits.
pub data Group { name: Text, line: Int, first: Int, last: Int, halving: Halving? }

pub type Halving = rounded_up | rounded_down

// When a head-to-head line starts again with a new small table, for the teams that are still tied.
type Restart = at_once | after_table

// What may follow the measures on a head-to-head line.
type Options { restart: Restart? = none, conditions: Conditions = Conditions {} }

// `line` counts from 1, and is 0 if the mistake is something that's missing from the whole text.
pub data RulesError { line: Int, message: Text }

// What the lines so far have said.
type Draft {
  points: PointsSystem? = none,
  comparisons: List<Comparison> = [],
  qualification: List<Allocation> = [],
  relegation: List<Allocation> = [],
  groups: List<Group> = [],
  spellings: Spellings = Spellings(),
}

// These have no lines of their own, and come before those that do.
pub const by_group = Comparison { line: 0, measure: :group, line_start: 0 }
const by_demotion = Comparison { line: 0, measure: :demotion, line_start: 0 }

// Some editors put this at the start of a file.
const byte_order_mark = "\u{feff}"

// Compiles a competition's rules, or says which line is wrong.
export fn compile(source: Str) -> Rules fails RulesError {
  claim terminates

  var draft = Draft {}
  for index, text in source.trim_prefix(byte_order_mark).lines() {
    invariant are_well_formed_up_to(draft.comparisons, index)
    invariant if draft.points is some(given) { rewards_winning(given) }

    line = index + 1
    draft.add_line(text, line) catch mistake { fail RulesError { line, message: mistake.message } }
  }

  points = draft.points else fail RulesError { line: 0, message: "the rules have no points line" }
  draft.check_as_a_whole()
  Rules {
    points,
    comparisons: draft.all_comparisons(),
    qualification: draft.qualification,
    relegation: draft.relegation,
    groups: draft.groups,
  }
}

// Finds the mistakes that only show once every line has been read.
fn Draft.check_as_a_whole(self) {
  if @comparisons.is_empty() {
    fail RulesError { line: 0, message: "the rules have nothing to rank teams by" }
  }

  if @groups is [lone] {
    fail RulesError { line: lone.line, message: "a season can't split into just one group" }
  }

  if @groups.is_empty()
      and @comparisons.first_where(each => each.measure.needs_split()) is some(idle) {
    fail RulesError {
      line: idle.line,
      message: "\"{idle.measure.title}\" is for rules with groups",
    }
  }
}

// Puts the comparisons that have no line before those that do. Groups come before demotions, since
// nothing may put a team below a later group.
fn Draft.all_comparisons(self) -> List<Comparison> {
  within_group = led_by(by_demotion, @comparisons)
  if @groups.is_empty() { within_group } else { led_by(by_group, within_group) }
}

// Once `first` has been compared, the others order each part that it leaves by itself.
fn led_by(first: Comparison, comparisons: [Comparison]) -> List<Comparison> {
  claim result.first() == first
  claim if are_well_formed([first])
      and are_well_formed(comparisons)
      and every each in comparisons { first.line <= each.line } {
    are_well_formed(result)
  }

  [first] + comparisons.map(each => Comparison { ..each, line_start: each.line_start + 1 })
}

// Returns the line to give in a reason, where `value` is the upper team's. One comparison stands
// for all of the groups, so there it's the line of that team's own group.
pub fn Rules.line_for_reason(self, comparison: Comparison, value: Int) -> Int {
  if comparison.measure is :group { @groups[value - 1].line } else { comparison.line }
}

fn Draft.add_line(edit self, text: Str, line: Int) {
  claim if line > 0 and are_well_formed_up_to(old @comparisons, line) {
    are_well_formed_up_to(@comparisons, line)
  }

  claim if are_consecutive(old @groups) { are_consecutive(@groups) }

  rule = rule_in(text) else return
  (head, rest) = rule.cut(':')
  body = rest else fail Mistake { message: "a rule needs a colon, as in \"overall: points\"" }
  words = head.words().list()
  match words {
    ["points"] => {
      if @points is not none { fail Mistake { message: "there's already a points line" } }
      @points = parse_points(body)
    }
    ["overall"] => @add_overall(body, line)
    ["head-to-head"] => @add_head_to_head(body, line)
    ["top" | "bottom", count] => @add_table_places(words[0], count, body)
    ["winner", "of", _, ..] => @add_cup_place(words[2..].join(" "), body)
    ["group", "of", size] => @add_group(size, body, line)
    else => fail Mistake { message: "\"{head.trim()}\" isn't a kind of rule" }
  }
}

fn Draft.add_overall(edit self, body: Str, line: Int) {
  line_start = @comparisons.size
  for measure in parse_measures(body) {
    @comparisons.push(Comparison { line, measure, line_start })
  }
}

fn Draft.add_head_to_head(edit self, body: Str, line: Int) {
  parts = body.split(';').list()
  measures = parse_measures(parts[0])
  var options = Options {}
  for option in parts[1..] { options.add(option) }

  line_start = @comparisons.size
  for at, measure in measures {
    if measure.named_in is not :any_line {
      fail Mistake { message: "\"{measure.title}\" can't be compared head-to-head" }
    }

    restarts = match options.restart {
      some(:at_once) => true
      some(:after_table) => at == measures.size - 1
      none => false
    }

    @comparisons.push(Comparison {
      line,
      measure,
      is_head_to_head: true,
      line_start,
      restarts,
      conditions: options.conditions,
    })
  }
}

fn Draft.add_table_places(edit self, end: Str, count: Str, body: Str) {
  places = Allocation { competition: @read_competition(body), count: parse_number(count, 1) }
  if end == "top" { @qualification.push(places) } else { @relegation.push(places) }
}

fn Draft.add_cup_place(edit self, name: Str, body: Str) {
  (title, option) = body.cut(';')
  if option is some(text) and text.words().list() is not ["never", "passed", "down"] {
    fail Mistake { message: "\"{text.trim()}\" isn't an option of a cup's place" }
  }

  competition = @read_competition(title)
  cup = Cup { name, passes_down: option is none }
  @qualification.push(Allocation { competition, count: 1, cup })
}

// Returns the competition's name, and notes how it's spelled.
fn Draft.read_competition(edit self, text: Str) -> Text {
  if text.is_blank() {
    fail Mistake { message: "the place needs a name, after the colon" }
  }

  if text.has(';') {
    fail Mistake { message: "this kind of place has no options" }
  }

  name = parse_name(text)
  @spellings.add(name)
  name
}

fn Draft.add_group(edit self, size: Str, body: Str, line: Int) {
  (title, option) = body.cut(';')
  name = parse_name(title)
  if name.is_empty() {
    fail Mistake { message: "the group needs a name, after the colon" }
  }

  if @groups.any(group => group.name == name) {
    fail Mistake { message: "there's already a group called \"{name}\"" }
  }

  above = @groups.last()?.last else 0
  last = above + parse_number(size, 1)
  halving = option.map(text => parse_halving(text))
  @groups.push(Group { name, line, first: above + 1, last, halving })
}

fn parse_halving(text: Str) -> Halving {
  match text.replace(",", " , ").words().list() {
    ["points", "halved", ",", "rounded", "up"] => :rounded_up
    ["points", "halved", ",", "rounded", "down"] => :rounded_down
    else => fail Mistake { message: "\"{text.trim()}\" isn't an option of a group" }
  }
}

fn Options.add(edit self, text: Str) {
  match text.words().list() {
    ["restart", "at", "once"] => set_once(edit @restart, Restart.at_once, text)
    ["restart", "after", "the", "table"] => set_once(edit @restart, Restart.after_table, text)
    ["after", count, "meeting" | "meetings"] =>
      set_once(edit @conditions.min_meetings, parse_number(count, 1), text)
    ["at", "most", count, "teams"] =>
      set_once(edit @conditions.max_teams, parse_number(count, 2), text)
    else => fail Mistake { message: "\"{text.trim()}\" isn't an option of a head-to-head rule" }
  }
}

fn set_once<T>(edit option: T?, take value: T, text: Str) {
  if option is not none {
    fail Mistake { message: "\"{text.trim()}\" repeats or contradicts an earlier option" }
  }

  option = value
}

fn parse_points(text: Str) -> PointsSystem {
  ["win", win, ",", "draw", draw, ",", "loss", loss] = text.replace(",", " , ").words().list()
    else fail Mistake { message: "write the points as in \"points: win 3, draw 1, loss 0\"" }

  points = PointsSystem {
    win: parse_number(win, 0),
    draw: parse_number(draw, 0),
    loss: parse_number(loss, 0),
  }

  if points.win <= points.loss {
    fail Mistake { message: "a win has to be worth more than a loss" }
  }

  if points.draw > points.win {
    fail Mistake { message: "a draw can't be worth more than a win" }
  }

  if points.draw < points.loss {
    fail Mistake { message: "a draw can't be worth less than a loss" }
  }

  points
}

fn parse_measures(text: Str) -> List<Measure> { text.split(',').map(name => parse_measure(name)) }

fn parse_measure(text: Str) -> Measure {
  title = text.words().list().join(" ")
  choices = Measure.all.filter(measure => measure.named_in is not :no_line)
  choices.first_where(measure => measure.title == title) else {
    known = choices.map(measure => measure.title).join(", ")
    fail Mistake { message: "\"{title}\" isn't a measure (choose from {known})" }
  }
}

fn parse_number(text: Str, least: u16) -> u16 {
  if text.to_int() is some(number) and least <= number <= u16.max_value() { return u16(number) }
  fail Mistake { message: "\"{text}\" isn't a whole number from {least} to {u16.max_value()}" }
}

pub spec fn rewards_winning(points: PointsSystem) -> Bool {
  points.loss <= points.draw <= points.win and points.loss < points.win
}

// Comparisons are in the order of their lines, a restart never jumps ahead, and only those that are
// head-to-head have conditions.
pub spec fn are_well_formed(comparisons: [Comparison]) -> Bool {
  every at, comparison in comparisons {
    comparison.line_start <= at
      and (comparison.is_head_to_head or comparison.conditions == Conditions {})
      and every earlier in 0..at { comparisons[earlier].line <= comparison.line }
  }
}

spec fn are_well_formed_up_to(comparisons: [Comparison], line: Int) -> Bool {
  are_well_formed(comparisons) and every comparison in comparisons { 0 < comparison.line <= line }
}

// The groups take the positions in turn, from the first, and none is empty.
pub spec fn are_consecutive(groups: [Group]) -> Bool {
  every at, group in groups {
    group.first == (if at == 0 { 1 } else { groups[at - 1].last + 1 })
      and 1 <= group.first <= group.last
      and every earlier in 0..at { groups[earlier].last < group.first }
  }
}
