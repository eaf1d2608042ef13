// Lemmas that only the proof of `input_order_is_ignored` uses.

part of proved

proof fn tables_agree(rows: [Row], others: [Row], rules: Rules, season: Season, shuffled: Season) {
  require is_shuffled(season, shuffled)
  require is_true_table(rows, rules, season), is_in_order(rows, rules, season)
  require is_true_table(others, rules, shuffled), is_in_order(others, rules, shuffled)
  claim are_ranked_alike(rows, others)

  teams_agree(rows, others, rules, season, shuffled)
  prove every at in 0..rows.size { rows[at].record == others[at].record } by {
    records_agree(rows[at], others[at], rules.points, season, shuffled)
  }

  prove every at in 0..rows.size { rows[at].reason == others[at].reason } by {
    if at + 1 < rows.size {
      reasons_agree(
        rows[at].reason,
        others[at].reason,
        rules,
        season,
        shuffled,
        rows[at].team,
        rows[at + 1].team,
      )
    }
  }
}

proof fn teams_agree(rows: [Row], others: [Row], rules: Rules, season: Season, shuffled: Season) {
  require is_shuffled(season, shuffled)
  require is_true_table(rows, rules, season), is_in_order(rows, rules, season)
  require is_true_table(others, rules, shuffled), is_in_order(others, rules, shuffled)
  claim rows.size == others.size and every at in 0..rows.size { rows[at].team == others[at].team }

  spec names = rows.map(row => row.team)
  spec other_names = others.map(row => row.team)
  prove every name: Text { names.has(name) == other_names.has(name) }

  prove every one: Text {
    every other: Text {
      comes_before(rules, season, one, other) == comes_before(rules, shuffled, one, other)
        and not (comes_before(rules, season, one, other)
          and comes_before(rules, season, other, one))
    }
  } by {
    verdicts_agree(rules, season, shuffled, one, other)
    has_one_verdict(first_step(season), rules, season, one, other)
  }

  same_members_sorted(names, other_names, (one, other) => comes_before(rules, season, one, other))
}

proof fn records_agree(
  row: Row,
  other: Row,
  points: PointsSystem,
  season: Season,
  shuffled: Season,
) {
  require is_shuffled(season, shuffled), row.team == other.team
  require is_true_record(row.record, row.team, points, season),
    is_true_record(other.record, other.team, points, shuffled)
  claim row.record == other.record
}

spec fn is_right(reason: Reason?, rules: Rules, season: Season, upper: Text, lower: Text) -> Bool {
  match reason {
    some(given) => is_true_reason(given, rules, season, upper, lower)
      and is_first_reason(given, rules, season, upper, lower)
    none => are_tied(rules, season, upper, lower)
  }
}

proof fn reasons_agree(
  reason: Reason?,
  other: Reason?,
  rules: Rules,
  season: Season,
  shuffled: Season,
  upper: Text,
  lower: Text,
) {
  require is_shuffled(season, shuffled)
  require is_right(reason, rules, season, upper, lower),
    is_right(other, rules, shuffled, upper, lower)
  claim reason == other

  verdicts_agree(rules, season, shuffled, upper, lower)
  if reason is some(given) {
    totals_agree(season, shuffled, rules.points, upper, given.measure, given.among)
    totals_agree(season, shuffled, rules.points, lower, given.measure, given.among)
  }
}

proof fn verdicts_agree(rules: Rules, season: Season, shuffled: Season, one: Text, other: Text) {
  require is_shuffled(season, shuffled)
  claim identical(
    deciding_step(rules, season, one, other),
    deciding_step(rules, shuffled, one, other),
  )
  claim is_above(rules, season, one, other) == is_above(rules, shuffled, one, other)

  prove season.teams.sorted() == shuffled.teams.sorted()

  steps_agree(first_step(season), rules, season, shuffled, one, other)
  if deciding_step(rules, season, one, other) is some(step) {
    scores_agree(step, rules, season, shuffled, one)
  }
}

proof fn steps_agree(
  step: Step,
  rules: Rules,
  season: Season,
  shuffled: Season,
  one: Text,
  other: Text,
) {
  decreases (max(step.tied.size, step.rivals.size), max(rules.comparisons.size - step.next, 0))
  require is_shuffled(season, shuffled)
  claim identical(
    step.first_to_separate(rules, season, one, other),
    step.first_to_separate(rules, shuffled, one, other),
  )

  if rules.comparisons.get(step.next) is some(made) {
    scores_agree(step, rules, season, shuffled, one)
    prove every name in step.tied {
      step.score(rules, season, name) == step.score(rules, shuffled, name)
    }

    spec value = step.score(rules, season, one)
    prove identical(step.level_on(value, rules, season), step.level_on(value, rules, shuffled))
    steps_agree(
      step.then(made, rules, step.level_on(value, rules, season)),
      rules,
      season,
      shuffled,
      one,
      other,
    )
  }
}

proof fn scores_agree(step: Step, rules: Rules, season: Season, shuffled: Season, name: Text) {
  require is_shuffled(season, shuffled)
  claim step.score(rules, season, name) == step.score(rules, shuffled, name)

  if rules.comparisons.get(step.next) is some(made) {
    prove every one in step.tied {
      every other in step.tied {
        meetings_of(season.results, one, other) == meetings_of(shuffled.results, one, other)
      }
    }
  }
}

proof fn totals_agree(
  season: Season,
  shuffled: Season,
  points: PointsSystem,
  name: Text,
  measure: Measure,
  among: List<Text>?,
) {
  require is_shuffled(season, shuffled)
  claim total(season, points, name, measure, among) == total(shuffled, points, name, measure, among)
}
