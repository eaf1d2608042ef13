// Terms and lemmas that only the proof of `award` uses. They tie each scenario to the fair runs
// that leave that many of each kind of entrant waiting.

part of places

spec fn are_kinds_of(kinds: [Entrant], entrants: [Entrant]) -> Bool {
  kinds.all_distinct(kind => kind)
    and (every kind in kinds { entrants.has(kind) })
    and (every entrant in entrants { kinds.has(entrant) })
    and have_own_cups(entrants)
}

// How many entrants of this kind have no place yet.
spec fn left_of(kind: Entrant, entrants: [Entrant], served: [Int]) -> Int {
  claim result >= 0
  claim (result > 0) == any at, entrant in entrants { entrant == kind and not served.has(at) }

  last = entrants.last() else return 0
  at = entrants.size - 1
  left_of(kind, entrants[..at], served) + if last == kind and not served.has(at) { 1 } else { 0 }
}

spec fn is_tally(waiting: [Size], kinds: [Entrant], entrants: [Entrant], served: [Int]) -> Bool {
  opaque

  waiting.size == kinds.size
    and every kind in 0..kinds.size { waiting[kind] == left_of(kinds[kind], entrants, served) }
}

// The same question as `may_take`, for a kind of entrant.
spec fn is_offered(kind: Int, offer: Allocation, kinds: [Entrant], waiting: [Size]) -> Bool {
  opaque

  claim if result { is_free(offer.competition, kinds, waiting, kind) }

  if not is_free(offer.competition, kinds, waiting, kind) { return false }
  cup = offer.cup else return is_best_placed(kind, offer, kinds, waiting)
  winner = kinds.find_where(entrant => entrant.cups.has(cup.name)) else return false
  if is_free(offer.competition, kinds, waiting, winner) { return kind == winner }
  cup.passes_down and is_best_placed(kind, offer, kinds, waiting)
}

spec fn is_best_placed(kind: Int, offer: Allocation, kinds: [Entrant], waiting: [Size]) -> Bool {
  kinds.get(kind)?.position is some(position) and every other, rival in kinds {
    not (is_free(offer.competition, kinds, waiting, other)
      and rival.position is some(ahead)
      and ahead < position)
  }
}

proof fn offer_is_fair(
  at: Int,
  kind: Int,
  offer: Allocation,
  kinds: [Entrant],
  waiting: [Size],
  entrants: [Entrant],
  served: [Int],
) {
  require are_kinds_of(kinds, entrants), is_tally(waiting, kinds, entrants, served)
  require 0 <= at < entrants.size, 0 <= kind < kinds.size, entrants[at] == kinds[kind]
  claim may_take(at, offer, entrants, served)
    == (not served.has(at) and is_offered(kind, offer, kinds, waiting))
}

// True if the offer may go to `kind`, or to nobody if that's `nobody`, and then leaves `rest`.
spec fn leads_to(
  rest: [Size],
  kind: Int,
  offer: Allocation,
  kinds: [Entrant],
  waiting: [Size],
) -> Bool {
  is_choice(kind, offer, kinds, waiting)
    and rest.size == waiting.size
    and every each in 0..rest.size {
      rest[each] == waiting[each] - if each == kind { 1 } else { 0 }
    }
}

spec fn is_choice(kind: Int, offer: Allocation, kinds: [Entrant], waiting: [Size]) -> Bool {
  if kind != nobody { return is_offered(kind, offer, kinds, waiting) }
  every each in 0..kinds.size { not is_offered(each, offer, kinds, waiting) }
}

spec fn comes_from(rest: [Size], offer: Allocation, kinds: [Entrant], waiting: [Size]) -> Bool {
  any kind in nobody..kinds.size { leads_to(rest, kind, offer, kinds, waiting) }
}

spec fn has_choice(
  outcomes: Set<Waiting>,
  kind: Int,
  offer: Allocation,
  kinds: [Entrant],
  waiting: [Size],
) -> Bool {
  any rest in outcomes { leads_to(rest, kind, offer, kinds, waiting) }
}

// True if each way to give the offer, from `waiting`, is among the outcomes.
spec fn is_followed(
  waiting: [Size],
  outcomes: Set<Waiting>,
  offer: Allocation,
  kinds: [Entrant],
) -> Bool {
  every kind in nobody..kinds.size {
    if is_choice(kind, offer, kinds, waiting) { has_choice(outcomes, kind, offer, kinds, waiting) }
  }
}

spec fn are_outcomes(
  outcomes: Set<Waiting>,
  offer: Allocation,
  kinds: [Entrant],
  scenarios: Set<Waiting>,
) -> Bool {
  (every waiting in scenarios { is_followed(waiting, outcomes, offer, kinds) })
    and every rest in outcomes {
      any waiting in scenarios { comes_from(rest, offer, kinds, waiting) }
    }
}

spec fn are_noted(
  possible: [List<Text>],
  before: [List<Text>],
  offer: Allocation,
  kinds: [Entrant],
  scenarios: Set<Waiting>,
) -> Bool {
  possible.size == before.size and every kind in 0..possible.size {
    every competition: Text {
      possible[kind].has(competition)
        == (before[kind].has(competition)
          or competition == offer.competition
            and any waiting in scenarios { is_offered(kind, offer, kinds, waiting) })
    }
  }
}

spec fn have_no_repeats(possible: [List<Text>]) -> Bool {
  every competitions in possible { competitions.all_distinct(competition => competition) }
}

spec fn is_reachable(
  waiting: [Size],
  offers: [Allocation],
  kinds: [Entrant],
  entrants: [Entrant],
) -> Bool {
  any run: Run {
    is_fair(run.takers, offers, entrants) and is_tally(waiting, kinds, entrants, run.takers)
  }
}

spec fn has_run(
  scenarios: Set<Waiting>,
  takers: [Int],
  kinds: [Entrant],
  entrants: [Entrant],
) -> Bool {
  any waiting in scenarios { is_tally(waiting, kinds, entrants, takers) }
}

// True if the scenarios are just what the fair runs leave.
spec fn are_scenarios(
  scenarios: Set<Waiting>,
  offers: [Allocation],
  kinds: [Entrant],
  entrants: [Entrant],
) -> Bool {
  opaque

  (every waiting in scenarios { is_reachable(waiting, offers, kinds, entrants) })
    and every run: Run {
      if is_fair(run.takers, offers, entrants) { has_run(scenarios, run.takers, kinds, entrants) }
    }
}

spec fn kind_may_get(
  kind: Entrant,
  competition: Text,
  offers: [Allocation],
  entrants: [Entrant],
) -> Bool {
  any at, entrant in entrants {
    entrant == kind and may_get(offers, entrants, at, competition)
  }
}

// True if each kind has just the competitions that some fair run gives one of its entrants.
spec fn are_possible(
  possible: [List<Text>],
  offers: [Allocation],
  kinds: [Entrant],
  entrants: [Entrant],
) -> Bool {
  opaque

  possible.size == kinds.size and every kind in 0..kinds.size {
    every competition: Text {
      possible[kind].has(competition) == kind_may_get(kinds[kind], competition, offers, entrants)
    }
  }
}

proof fn nothing_is_given(
  everyone: Waiting,
  scenarios: Set<Waiting>,
  possible: [List<Text>],
  kinds: [Entrant],
  entrants: [Entrant],
) {
  require everyone.size == kinds.size,
    every kind in 0..kinds.size {
      everyone[kind] == entrants.count(entrant => entrant == kinds[kind])
    }

  require scenarios.has(everyone), every waiting in scenarios { waiting == everyone }
  require possible.size == kinds.size, every competitions in possible { competitions.is_empty() }
  claim are_scenarios(scenarios, [], kinds, entrants)
    and are_possible(possible, [], kinds, entrants)
}

// Returns an entrant that a choice of this kind could mean.
spec fn taker_for(kind: Int, kinds: [Entrant], entrants: [Entrant], served: [Int]) -> Int {
  opaque

  claim if 0 <= kind < kinds.size and left_of(kinds[kind], entrants, served) > 0 {
    0 <= result < entrants.size and entrants[result] == kinds[kind] and not served.has(result)
  } else {
    result == nobody
  }

  wanted = kinds.get(kind) else return nobody
  for at, entrant in entrants {
    invariant every earlier in 0..at { entrants[earlier] != wanted or served.has(earlier) }

    if entrant == wanted and not served.has(at) { return at }
  }

  nobody
}

spec fn kind_of(taker: Int, kinds: [Entrant], entrants: [Entrant]) -> Int {
  entrant = entrants.get(taker) else return nobody
  kinds.find(entrant) else nobody
}

spec fn is_of_kind(
  taker: Int,
  kind: Int,
  kinds: [Entrant],
  entrants: [Entrant],
  served: [Int],
) -> Bool {
  if taker == nobody { return kind == nobody }
  0 <= taker < entrants.size
    and 0 <= kind < kinds.size
    and entrants[taker] == kinds[kind]
    and not served.has(taker)
}

proof fn turn_is_a_choice(
  taker: Int,
  kind: Int,
  offer: Allocation,
  kinds: [Entrant],
  waiting: [Size],
  entrants: [Entrant],
  served: [Int],
) {
  require are_kinds_of(kinds, entrants),
    is_tally(waiting, kinds, entrants, served),
    is_of_kind(taker, kind, kinds, entrants, served)
  claim is_fair_turn(taker, offer, entrants, served) == is_choice(kind, offer, kinds, waiting)

  if taker == nobody {
    prove every at in 0..entrants.size {
      if may_take(at, offer, entrants, served) {
        is_offered(kind_of(at, kinds, entrants), offer, kinds, waiting)
      }
    } by {
      offer_is_fair(at, kind_of(at, kinds, entrants), offer, kinds, waiting, entrants, served)
    }

    prove every each in 0..kinds.size {
      if is_offered(each, offer, kinds, waiting) {
        may_take(taker_for(each, kinds, entrants, served), offer, entrants, served)
      }
    } by {
      offer_is_fair(
        taker_for(each, kinds, entrants, served),
        each,
        offer,
        kinds,
        waiting,
        entrants,
        served,
      )
    }
  }
}

proof fn turn_is_tallied(
  taker: Int,
  kind: Int,
  rest: [Size],
  offer: Allocation,
  kinds: [Entrant],
  waiting: [Size],
  entrants: [Entrant],
  served: [Int],
) {
  require are_kinds_of(kinds, entrants),
    is_tally(waiting, kinds, entrants, served),
    is_of_kind(taker, kind, kinds, entrants, served)
  require leads_to(rest, kind, offer, kinds, waiting)
  claim is_tally(rest, kinds, entrants, served + [taker])
}

// Any choice from a scenario can be made by a fair run that leads to that scenario.
proof fn choice_has_a_run(
  takers: [Int],
  kind: Int,
  offers: [Allocation],
  offer: Allocation,
  kinds: [Entrant],
  waiting: [Size],
  entrants: [Entrant],
) {
  require are_kinds_of(kinds, entrants),
    is_fair(takers, offers, entrants),
    is_tally(waiting, kinds, entrants, takers)
  require is_choice(kind, offer, kinds, waiting)

  spec taker = taker_for(kind, kinds, entrants, takers)
  claim is_of_kind(taker, kind, kinds, entrants, takers)
    and is_fair(takers + [taker], offers + [offer], entrants)

  turn_is_a_choice(taker, kind, offer, kinds, waiting, entrants, takers)
}

// The last turn of any fair run is a choice from the scenario before it.
proof fn run_makes_a_choice(
  takers: [Int],
  offers: [Allocation],
  offer: Allocation,
  kinds: [Entrant],
  waiting: [Size],
  entrants: [Entrant],
) {
  require are_kinds_of(kinds, entrants), is_fair(takers, offers + [offer], entrants)

  spec served = takers[..offers.size]
  spec taker = takers[offers.size]
  spec kind = kind_of(taker, kinds, entrants)

  require is_tally(waiting, kinds, entrants, served)

  claim is_of_kind(taker, kind, kinds, entrants, served) and is_choice(kind, offer, kinds, waiting)

  turn_is_a_choice(taker, kind, offer, kinds, waiting, entrants, served)
}

proof fn outcome_is_reachable(
  rest: [Size],
  waiting: [Size],
  offers: [Allocation],
  offer: Allocation,
  kinds: [Entrant],
  entrants: [Entrant],
) {
  require are_kinds_of(kinds, entrants),
    is_reachable(waiting, offers, kinds, entrants),
    comes_from(rest, offer, kinds, waiting)
  claim is_reachable(rest, offers + [offer], kinds, entrants)

  prove every kind in nobody..kinds.size {
    every run: Run {
      if leads_to(rest, kind, offer, kinds, waiting)
          and is_fair(run.takers, offers, entrants)
          and is_tally(waiting, kinds, entrants, run.takers) {
        is_reachable(rest, offers + [offer], kinds, entrants)
      }
    }
  } by {
    spec taker = taker_for(kind, kinds, entrants, run.takers)
    choice_has_a_run(run.takers, kind, offers, offer, kinds, waiting, entrants)
    turn_is_tallied(taker, kind, rest, offer, kinds, waiting, entrants, run.takers)
  }
}

proof fn run_has_a_scenario(
  run: Run,
  scenarios: Set<Waiting>,
  offers: [Allocation],
  kinds: [Entrant],
  entrants: [Entrant],
) {
  require are_scenarios(scenarios, offers, kinds, entrants), is_fair(run.takers, offers, entrants)
  claim has_run(scenarios, run.takers, kinds, entrants)
}

proof fn run_has_an_outcome(
  takers: [Int],
  outcomes: Set<Waiting>,
  scenarios: Set<Waiting>,
  offers: [Allocation],
  offer: Allocation,
  kinds: [Entrant],
  entrants: [Entrant],
) {
  require are_kinds_of(kinds, entrants), are_scenarios(scenarios, offers, kinds, entrants)
  require every waiting in scenarios { is_followed(waiting, outcomes, offer, kinds) }
  require is_fair(takers, offers + [offer], entrants)
  claim has_run(outcomes, takers, kinds, entrants)

  spec served = takers[..offers.size]
  spec taker = takers[offers.size]
  spec kind = kind_of(taker, kinds, entrants)
  prove every waiting in scenarios {
    if is_tally(waiting, kinds, entrants, served) { has_run(outcomes, takers, kinds, entrants) }
  } by {
    run_makes_a_choice(takers, offers, offer, kinds, waiting, entrants)
    prove every rest in outcomes {
      if leads_to(rest, kind, offer, kinds, waiting) { is_tally(rest, kinds, entrants, takers) }
    } by {
      turn_is_tallied(taker, kind, rest, offer, kinds, waiting, entrants, served)
    }
  }
}

proof fn scenarios_go_on(
  outcomes: Set<Waiting>,
  scenarios: Set<Waiting>,
  offers: [Allocation],
  offer: Allocation,
  kinds: [Entrant],
  entrants: [Entrant],
) {
  require are_kinds_of(kinds, entrants),
    are_scenarios(scenarios, offers, kinds, entrants),
    are_outcomes(outcomes, offer, kinds, scenarios)
  claim are_scenarios(outcomes, offers + [offer], kinds, entrants)

  prove every rest in outcomes {
    every waiting in scenarios {
      if comes_from(rest, offer, kinds, waiting) {
        is_reachable(rest, offers + [offer], kinds, entrants)
      }
    }
  } by {
    outcome_is_reachable(rest, waiting, offers, offer, kinds, entrants)
  }

  prove every run: Run {
    if is_fair(run.takers, offers + [offer], entrants) {
      has_run(outcomes, run.takers, kinds, entrants)
    }
  } by {
    run_has_an_outcome(run.takers, outcomes, scenarios, offers, offer, kinds, entrants)
  }
}

proof fn offer_may_be_got(
  kind: Int,
  waiting: [Size],
  offers: [Allocation],
  offer: Allocation,
  kinds: [Entrant],
  entrants: [Entrant],
) {
  require are_kinds_of(kinds, entrants),
    is_reachable(waiting, offers, kinds, entrants),
    is_offered(kind, offer, kinds, waiting)
  claim kind_may_get(kinds[kind], offer.competition, offers + [offer], entrants)

  prove every run: Run {
    if is_fair(run.takers, offers, entrants) and is_tally(waiting, kinds, entrants, run.takers) {
      kind_may_get(kinds[kind], offer.competition, offers + [offer], entrants)
    }
  } by {
    choice_has_a_run(run.takers, kind, offers, offer, kinds, waiting, entrants)
  }
}

proof fn new_place_was_offered(
  at: Int,
  kind: Int,
  competition: Text,
  scenarios: Set<Waiting>,
  offers: [Allocation],
  offer: Allocation,
  kinds: [Entrant],
  entrants: [Entrant],
) {
  require are_kinds_of(kinds, entrants), are_scenarios(scenarios, offers, kinds, entrants)
  require 0 <= at < entrants.size, 0 <= kind < kinds.size, entrants[at] == kinds[kind]
  require may_get(offers + [offer], entrants, at, competition),
    not may_get(offers, entrants, at, competition)

  spec was_offered = any waiting in scenarios { is_offered(kind, offer, kinds, waiting) }
  claim competition == offer.competition and was_offered

  prove every run: Run {
    if is_fair(run.takers, offers + [offer], entrants)
        and gives(run.takers, offers + [offer], at, competition) {
      competition == offer.competition and was_offered
    }
  } by {
    spec served = run.takers[..offers.size]
    run_ends(run.takers, offers, offer, entrants)
    last_turn_gives(served, run.takers[offers.size], offers, offer, at, competition)
    if gives(served, offers, at, competition) {
      shows_it_may_get(Run { takers: served }, offers, entrants, at, competition)
    }

    prove run.takers[offers.size] == at
    run_has_a_scenario(Run { takers: served }, scenarios, offers, kinds, entrants)
    prove every waiting in scenarios {
      if is_tally(waiting, kinds, entrants, served) { is_offered(kind, offer, kinds, waiting) }
    } by {
      offer_is_fair(at, kind, offer, kinds, waiting, entrants, served)
    }
  }
}

proof fn chances_go_on(
  kind: Int,
  competition: Text,
  scenarios: Set<Waiting>,
  offers: [Allocation],
  offer: Allocation,
  kinds: [Entrant],
  entrants: [Entrant],
) {
  require are_kinds_of(kinds, entrants),
    are_scenarios(scenarios, offers, kinds, entrants),
    0 <= kind < kinds.size
  claim kind_may_get(kinds[kind], competition, offers + [offer], entrants)
    == (kind_may_get(kinds[kind], competition, offers, entrants)
      or competition == offer.competition
        and any waiting in scenarios { is_offered(kind, offer, kinds, waiting) })

  prove every at in 0..entrants.size {
    if may_get(offers, entrants, at, competition) {
      may_get(offers + [offer], entrants, at, competition)
    }
  } by {
    place_is_kept(at, competition, offers, offer, entrants)
  }

  prove every waiting in scenarios {
    if is_offered(kind, offer, kinds, waiting) {
      kind_may_get(kinds[kind], offer.competition, offers + [offer], entrants)
    }
  } by {
    offer_may_be_got(kind, waiting, offers, offer, kinds, entrants)
  }

  prove every at, entrant in entrants {
    if entrant == kinds[kind]
        and may_get(offers + [offer], entrants, at, competition)
        and not may_get(offers, entrants, at, competition) {
      competition == offer.competition
        and any waiting in scenarios { is_offered(kind, offer, kinds, waiting) }
    }
  } by {
    new_place_was_offered(at, kind, competition, scenarios, offers, offer, kinds, entrants)
  }
}

proof fn possibilities_go_on(
  possible: [List<Text>],
  before: [List<Text>],
  scenarios: Set<Waiting>,
  offers: [Allocation],
  offer: Allocation,
  kinds: [Entrant],
  entrants: [Entrant],
) {
  require are_kinds_of(kinds, entrants), are_scenarios(scenarios, offers, kinds, entrants)
  require are_possible(before, offers, kinds, entrants),
    are_noted(possible, before, offer, kinds, scenarios)
  claim are_possible(possible, offers + [offer], kinds, entrants)

  prove every kind in 0..kinds.size {
    every competition: Text {
      possible[kind].has(competition)
        == kind_may_get(kinds[kind], competition, offers + [offer], entrants)
    }
  } by {
    chances_go_on(kind, competition, scenarios, offers, offer, kinds, entrants)
  }
}

proof fn waiting_means_missing(
  at: Int,
  kind: Int,
  scenarios: Set<Waiting>,
  offers: [Allocation],
  kinds: [Entrant],
  entrants: [Entrant],
) {
  require are_scenarios(scenarios, offers, kinds, entrants)
  require 0 <= at < entrants.size, 0 <= kind < kinds.size, entrants[at] == kinds[kind]
  claim every waiting in scenarios { waiting.size == kinds.size }
  claim may_miss(offers, entrants, at) == any waiting in scenarios { waiting.get(kind) != 0 }

  prove every waiting in scenarios {
    every run: Run {
      if is_fair(run.takers, offers, entrants)
          and is_tally(waiting, kinds, entrants, run.takers)
          and waiting.get(kind) != 0 {
        may_miss(offers, entrants, at)
      }
    }
  } by {
    spec other = taker_for(kind, kinds, entrants, run.takers)
    equals_fare_alike(other, at, offers, entrants)
  }
}

proof fn kind_has_own_chances(
  at: Int,
  kind: Int,
  possible: [List<Text>],
  offers: [Allocation],
  kinds: [Entrant],
  entrants: [Entrant],
) {
  require are_possible(possible, offers, kinds, entrants)
  require 0 <= at < entrants.size, 0 <= kind < kinds.size, entrants[at] == kinds[kind]
  claim possible.size == kinds.size
  claim every competition: Text {
    possible[kind].has(competition) == may_get(offers, entrants, at, competition)
  }

  prove every other, entrant in entrants {
    every competition: Text {
      if entrant == kinds[kind] and may_get(offers, entrants, other, competition) {
        may_get(offers, entrants, at, competition)
      }
    }
  } by {
    equals_fare_alike(other, at, offers, entrants)
  }
}
