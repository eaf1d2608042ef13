// Lemmas that only the proofs in proved.stet use.

part of proved

proof fn tables_agree(rows: [Row], others: [Row], rules: Rules, stage: Stage, shuffled: Stage) {
  require is_shuffled(stage, shuffled)
  require is_true_table(rows, rules, stage), is_in_order(rows, rules, stage)
  require is_true_table(others, rules, shuffled), is_in_order(others, rules, shuffled)
  claim are_ranked_alike(rows, others)

  teams_agree(rows, others, rules, stage, shuffled)
  prove every at in 0..rows.size { rows[at].record == others[at].record }

  prove every at in 0..rows.size { rows[at].reason == others[at].reason } by {
    if at + 1 < rows.size {
      reasons_agree(
        rows[at].reason,
        others[at].reason,
        rules,
        stage,
        shuffled,
        rows[at].team,
        rows[at + 1].team,
      )
    }
  }
}

proof fn teams_agree(rows: [Row], others: [Row], rules: Rules, stage: Stage, shuffled: Stage) {
  require is_shuffled(stage, shuffled)
  require is_true_table(rows, rules, stage), is_in_order(rows, rules, stage)
  require is_true_table(others, rules, shuffled), is_in_order(others, rules, shuffled)
  claim rows.size == others.size and every at in 0..rows.size { rows[at].team == others[at].team }

  spec names = rows.map(row => row.team)
  spec other_names = others.map(row => row.team)
  prove every name: Text { names.has(name) == other_names.has(name) } by {
    prove rows_for(rows, name) == rows_for(others, name)
  }

  prove every one: Text {
    every other: Text {
      comes_before(rules, stage, one, other) == comes_before(rules, shuffled, one, other)
        and not (comes_before(rules, stage, one, other) and comes_before(rules, stage, other, one))
    }
  } by {
    verdicts_agree(rules, stage, shuffled, one, other)
    has_one_verdict(first_step(stage), rules, stage, one, other)
  }

  same_members_sorted(names, other_names, (one, other) => comes_before(rules, stage, one, other))
}

spec fn is_right(reason: Reason?, rules: Rules, stage: Stage, upper: Text, lower: Text) -> Bool {
  match reason {
    some(given) => is_true_reason(given, rules, stage, upper, lower)
      and is_first_reason(given, rules, stage, upper, lower)
    none => are_tied(rules, stage, upper, lower)
  }
}

proof fn reasons_agree(
  reason: Reason?,
  other: Reason?,
  rules: Rules,
  stage: Stage,
  shuffled: Stage,
  upper: Text,
  lower: Text,
) {
  require is_shuffled(stage, shuffled)
  require is_right(reason, rules, stage, upper, lower),
    is_right(other, rules, shuffled, upper, lower)
  claim reason == other

  verdicts_agree(rules, stage, shuffled, upper, lower)
  if reason is some(given) {
    totals_agree(stage, shuffled, rules.points, upper, given.measure, given.among)
  }
}

proof fn verdicts_agree(rules: Rules, stage: Stage, shuffled: Stage, one: Text, other: Text) {
  require is_shuffled(stage, shuffled)
  claim identical(
    deciding_step(rules, stage, one, other),
    deciding_step(rules, shuffled, one, other),
  )
  claim is_above(rules, stage, one, other) == is_above(rules, shuffled, one, other)

  steps_agree(first_step(stage), rules, stage, shuffled, one, other)
  if deciding_step(rules, stage, one, other) is some(step) {
    scores_agree(step, rules, stage, shuffled, one)
  }
}

proof fn steps_agree(
  step: Step,
  rules: Rules,
  stage: Stage,
  shuffled: Stage,
  one: Text,
  other: Text,
) {
  decreases (max(step.tied.size, step.rivals.size), max(rules.comparisons.size - step.next, 0))
  require is_shuffled(stage, shuffled)
  claim identical(
    step.first_to_separate(rules, stage, one, other),
    step.first_to_separate(rules, shuffled, one, other),
  )

  if rules.comparisons.get(step.next) is some(made) {
    scores_agree(step, rules, stage, shuffled, one)
    prove every name in step.tied {
      step.score(rules, stage, name) == step.score(rules, shuffled, name)
    }

    spec value = step.score(rules, stage, one)
    prove identical(step.level_on(value, rules, stage), step.level_on(value, rules, shuffled))
    steps_agree(
      step.then(made, rules, step.level_on(value, rules, stage)),
      rules,
      stage,
      shuffled,
      one,
      other,
    )
  }
}

proof fn scores_agree(step: Step, rules: Rules, stage: Stage, shuffled: Stage, name: Text) {
  require is_shuffled(stage, shuffled)
  claim step.score(rules, stage, name) == step.score(rules, shuffled, name)

  if rules.comparisons.get(step.next) is some(made) {
    prove every one in step.tied {
      every other in step.tied {
        meetings_of(stage.results, one, other) == meetings_of(shuffled.results, one, other)
      }
    }
  }
}

proof fn totals_agree(
  stage: Stage,
  shuffled: Stage,
  points: PointsSystem,
  name: Text,
  measure: Measure,
  among: List<Text>?,
) {
  require is_shuffled(stage, shuffled)
  claim total(stage, points, name, measure, among) == total(shuffled, points, name, measure, among)
}

proof fn stages_agree(rules: Rules, season: Season, shuffled: Season) {
  require is_shuffled(stage_of(season), stage_of(shuffled)), season.has_split == shuffled.has_split
  claim is_shuffled(current_stage(rules, season), current_stage(rules, shuffled))

  prove is_shuffled(first_stage(season), first_stage(shuffled))
  prove season.teams.sorted() == shuffled.teams.sorted()
  prove every name: Text {
    outcome_of(rules, first_stage(season), name) == outcome_of(rules, first_stage(shuffled), name)
  } by {
    outcomes_agree(rules, first_stage(season), first_stage(shuffled), name)
  }
}

proof fn outcomes_agree(rules: Rules, stage: Stage, shuffled: Stage, name: Text) {
  require is_shuffled(stage, shuffled)
  claim outcome_of(rules, stage, name) == outcome_of(rules, shuffled, name)

  positions_agree(rules, stage, shuffled, name)
}

proof fn positions_agree(rules: Rules, stage: Stage, shuffled: Stage, name: Text) {
  require is_shuffled(stage, shuffled)
  claim position_of(rules, stage, name) == position_of(rules, shuffled, name)
  claim last_position_of(rules, stage, name) == last_position_of(rules, shuffled, name)

  prove every other: Text {
    is_above(rules, stage, other, name) == is_above(rules, shuffled, other, name)
      and is_above(rules, stage, name, other) == is_above(rules, shuffled, name, other)
  } by {
    verdicts_agree(rules, stage, shuffled, other, name)
    verdicts_agree(rules, stage, shuffled, name, other)
  }

  count_same(
    stage.teams,
    other => is_above(rules, stage, other, name),
    other => is_above(rules, shuffled, other, name),
  )
  count_same(
    stage.teams,
    other => not is_above(rules, stage, name, other),
    other => not is_above(rules, shuffled, name, other),
  )
}

proof fn shown_groups_agree(
  rows: [Row],
  others: [Row],
  rules: Rules,
  stage: Stage,
  shuffled: Stage,
) {
  require is_shuffled(stage, shuffled)
  require has_true_groups(rows, rules, stage), has_true_groups(others, rules, shuffled)
  claim show_the_same_groups(rows, others)

  prove every row in rows {
    every other in others {
      if row.team == other.team { row.groups == other.groups }
    }
  } by {
    positions_agree(rules, stage, shuffled, row.team)
  }
}

proof fn splits_agree(rows: [Row], others: [Row], rules: Rules, season: Season, later: Season) {
  require is_shuffled(first_stage(season), first_stage(later))
  require keeps_to_groups(rows, rules, season), keeps_to_groups(others, rules, later)
  claim show_the_same_groups(rows, others)

  prove every row in rows {
    every other in others {
      if row.team == other.team { row.groups == other.groups }
    }
  } by {
    outcomes_agree(rules, first_stage(season), first_stage(later), row.team)
  }
}
