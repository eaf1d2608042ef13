// Reads the parts of the rules in which any text would do, which are comments and names, and
// refuses the slips that could hide there.

import unicode

// What's wrong with the line that's being read.
pub data Mistake { message: Text }

// Each competition's name as it was first written, by its plain spelling.
pub type Spellings { names: Map<Text, Text> }

// Returns the line without its comment, or none if that leaves nothing.
pub fn rule_in(line: Str) -> Str? {
  if has_line_break(line.trim()) {
    fail Mistake {
      message: "a line has to end with LF or CR LF, and this one has another kind of line break",
    }
  }

  (rule, comment) = line.cut('#')
  if rule.is_blank() { return none }
  if comment is some(remark) and remark.chars.first() is some(c) and unicode.is_digit(c) {
    advice = "leave the # out of a name, or put a space after it for a comment"
    fail Mistake { message: "\"#{remark.trim()}\" would be a comment ({advice})" }
  }

  rule
}

// An editor may show what follows one of these as a rule, when it's part of a comment or a name.
fn has_line_break(text: Str) -> Bool {
  text.chars.any(c => c is '\r' | '\u{b}' | '\u{c}' | '\u{85}' | '\u{2028}' | '\u{2029}')
}

// Reads a competition's or a group's name. A slip in punctuation would leave an option or a second
// rule in it, where that would have no effect.
pub fn parse_name(text: Str) -> Text {
  name = text.words().list().join(" ")
  problem = if name.has(':') {
    "it has a colon (give each rule its own line)"
  } else if has_phrase(name, "points halved") {
    "\"points halved\" belongs in a group's option, after a semicolon"
  } else if has_phrase(name, "never passed down") {
    "\"never passed down\" belongs in a cup's option, after a semicolon"
  } else {
    return name
  }

  fail Mistake { message: "\"{name}\" can't be a name, since {problem}" }
}

// The phrase is in lower case, and has to be there as whole words.
fn has_phrase(name: Str, phrase: Str) -> Bool {
  unicode
    .split_where(plain_spelling(name), c => c != ' ' and not unicode.is_letter(c))
    .any(clause => " {clause} ".contains(" {phrase} "))
}

pub fn Spellings.new() -> Spellings { Spellings { names: Map() } }

// Refuses a second spelling of a competition. Names are matched exactly, so a ban from one spelling
// wouldn't keep a team out of the other.
pub fn Spellings.add(edit self, name: Text) {
  earlier = @names.get_or_insert(plain_spelling(name), name)
  if earlier != name {
    problem = "differ only in upper and lower case, or by a no-break space"
    fail Mistake { message: "\"{earlier}\" and \"{name}\" {problem}" }
  }
}

// Returns the name in lower case, with one plain space between its words.
fn plain_spelling(name: Str) -> Text {
  spaced = unicode.split_where(name, c => c is '\u{a0}' | '\u{2007}' | '\u{202f}').join(" ")

  // Turkish pairs İ with i and I with ı, which Unicode's folding doesn't.
  unicode.fold_full(spaced.replace("İ", "i").replace("ı", "i")).words().list().join(" ")
}
