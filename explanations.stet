// Says in a sentence why each team stands above the next.

import ./measure { Measure }
import ./rows { Row }
import ./rules { Rules }

pub fn add_explanations(edit rows: List<Row>, rules: Rules) {
  claim rows.size == (old rows).size and every at, row in rows {
    identical(row, Row { ..(old rows)[at], explanation: row.explanation })
  }

  for at in 1..rows.size {
    rows[at - 1].explanation = explain(rows[at - 1], rows[at].team, rules)
  }
}

fn explain(row: Row, next_team: Str, rules: Rules) -> Text {
  reason = row.reason else return "{row.team} is tied with {next_team}: no rule separates them."
  if reason.measure is :group {
    upper = "{row.team} is in {rules.groups[reason.value - 1].name}"
    lower = "{next_team} is in {rules.groups[reason.next_value - 1].name}"
    return "{row.team} is above {next_team} after the split: {upper}, and {lower}."
  }

  if reason.measure is :demotion {
    return "{row.team} is above {next_team} because {next_team} is demoted."
  }

  title = reason.measure.title
  comparison = match reason.among {
    some([_, _]) => "head-to-head {title}"
    some(teams) => "head-to-head {title} among {teams.join(", ")}"
    none => title
  }

  values = [reason.value, reason.next_value].map(value => words_for(value, reason.measure))
  "{row.team} is above {next_team} on {comparison}: {values.join(" to ")}."
}

// Unrounded points are counted in halves, and told as points.
fn words_for(value: Int, measure: Measure) -> Text {
  if measure is not :unrounded_points { return "{value}" }
  "{if value < 0 { "-" } else { "" }}{value.abs() / 2}{if value % 2 == 0 { "" } else { ".5" }}"
}
