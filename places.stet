// Hands out places, without separating teams that are tied.
//
// Places go out one at a time, in the order of the rules. Where tied teams are next in line, each
// choice among them is followed, and a place is certain only if all the choices agree on it.

part proofs/places

import ./proofs/fairness {
  equals_fare_alike, last_turn_gives, misses_or_gets, place_is_kept, run_ends, shows_it_may_get,
}
import ./rules { Allocation }
import ./specs/runs {
  Run, are_true_places, gives, have_own_cups, is_fair, is_fair_turn, may_get, may_miss, may_take,
  nobody, offers_of, repeated,
}

// A place that a team has, or may have, in a competition or in one of the split's groups.
pub data Place {
  // In a row's `groups`, this is the group's name.
  competition: Text,
  // If this is false, the team gets the place only if a tie is settled in some ways and not others.
  is_certain: Bool,
}

// All that decides a club's place.
pub data Entrant {
  // A lower position is served first. A club from outside the league has none.
  position: Int?,
  // The cups that it has won, and the competitions that it's banned from.
  cups: List<Text> = [],
  bans: List<Text> = [],
}

// For each kind of entrant, how many have no place yet. Equal entrants are counted and not told
// apart, or a league that's all tied would have a scenario for each subset of its teams.
type Waiting = List<Size>

// Returns the places that each entrant may get, in the order of the rules.
pub fn award(allocations: [Allocation], entrants: [Entrant]) -> List<List<Place>> {
  proved require have_own_cups(entrants)

  claim result.size == entrants.size

  // Each entrant is shown just what it gets in some fair run, and as certain if it does in all.
  claim every at, shown in result { are_true_places(shown, offers_of(allocations), entrants, at) }

  // Nobody is offered a competition that it's banned from, or anything beside a certain place.
  claim every at, offered in result {
    every place in offered {
      not entrants[at].bans.has(place.competition) and (offered.size == 1 or not place.is_certain)
    }
  }

  kinds = Set.of(entrants).keys()
  everyone: Waiting = kinds.map(kind => entrants.count(entrant => entrant == kind))
  spec start = everyone
  var scenarios = Set.of([everyone]), possible = List.filled(kinds.size, List<Text>())
  proof nothing_is_given(start, scenarios, possible, kinds, entrants)
  for at, allocation in allocations {
    invariant respects_bans(kinds, possible) and have_no_repeats(possible)

    // The scenarios are just the ways in which the lines so far could have gone.
    invariant are_scenarios(scenarios, offers_of(allocations[..at]), kinds, entrants)
    invariant are_possible(possible, offers_of(allocations[..at]), kinds, entrants)

    spec earlier = offers_of(allocations[..at])
    for given in 0..allocation.count {
      invariant are_scenarios(scenarios, earlier + repeated(allocation, given), kinds, entrants)
      invariant are_possible(possible, earlier + repeated(allocation, given), kinds, entrants)

      spec offers = earlier + repeated(allocation, given)
      spec before = scenarios
      spec noted = possible
      scenarios = give_place(allocation, kinds, scenarios, edit possible)
      proof scenarios_go_on(scenarios, before, offers, allocation, kinds, entrants)
      proof possibilities_go_on(possible, noted, before, offers, allocation, kinds, entrants)
      prove identical(earlier + repeated(allocation, given + 1), offers + [allocation])
    }

    prove identical(
      offers_of(allocations[..at + 1]),
      earlier + repeated(allocation, allocation.count),
    )
  }

  spec offers = offers_of(allocations)
  List.filled_by(entrants.size, at => {
    kind = kinds.find(entrants[at]) else panic("every entrant has a kind")
    proof waiting_means_missing(at, kind, scenarios, offers, kinds, entrants)
    proof misses_or_gets(at, offers, entrants)
    proof kind_has_own_chances(at, kind, possible, offers, kinds, entrants)
    is_certain = possible[kind].size == 1 and scenarios.all(waiting => waiting[kind] == 0)
    shown = possible[kind].map(competition => Place { competition, is_certain })
    prove every competition: Text {
      shown.any(place => place.competition == competition) == possible[kind].has(competition)
    }

    prove are_true_places(shown, offers, entrants, at)
    shown
  })
}

// Gives out one place in every way that it could go, and notes in `possible` who could get it.
fn give_place(
  allocation: Allocation,
  kinds: [Entrant],
  scenarios: Set<Waiting>,
  edit possible: List<List<Text>>,
) -> Set<Waiting> {
  claim if respects_bans(kinds, old possible) { respects_bans(kinds, possible) }
  claim if have_no_repeats(old possible) { have_no_repeats(possible) }
  claim are_outcomes(result, allocation, kinds, scenarios)
  claim are_noted(possible, old possible, allocation, kinds, scenarios)

  var outcomes = Set<Waiting>()
  for waiting in scenarios {
    invariant if have_no_repeats(old possible) { have_no_repeats(possible) }
    invariant every done in scenarios {
      _rest.has(done) or is_followed(done, outcomes, allocation, kinds)
    }

    invariant every rest in outcomes {
      any done in scenarios { comes_from(rest, allocation, kinds, done) }
    }

    invariant possible.size == (old possible).size and every kind in 0..possible.size {
      every competition: Text {
        possible[kind].has(competition)
          == ((old possible)[kind].has(competition)
            or competition == allocation.competition and any done in scenarios {
              not _rest.has(done) and is_offered(kind, allocation, kinds, done)
            })
      }
    }

    follow(waiting, allocation, kinds, edit outcomes, edit possible)
  }

  outcomes
}

// Gives out one place in every way that it could go from one scenario.
fn follow(
  waiting: Waiting,
  allocation: Allocation,
  kinds: [Entrant],
  edit outcomes: Set<Waiting>,
  edit possible: List<List<Text>>,
) {
  claim if respects_bans(kinds, old possible) { respects_bans(kinds, possible) }
  claim if have_no_repeats(old possible) { have_no_repeats(possible) }
  claim is_followed(waiting, outcomes, allocation, kinds)
  claim every rest in old outcomes { outcomes.has(rest) }
  claim every rest in outcomes {
    (old outcomes).has(rest) or comes_from(rest, allocation, kinds, waiting)
  }

  claim possible.size == (old possible).size and every kind in 0..possible.size {
    every competition: Text {
      possible[kind].has(competition)
        == ((old possible)[kind].has(competition)
          or competition == allocation.competition and is_offered(kind, allocation, kinds, waiting))
    }
  }

  choices = takers(allocation, kinds, waiting)
  if choices.is_empty() {
    prove leads_to(waiting, nobody, allocation, kinds, waiting)
    outcomes.add(waiting)
  }

  for at, kind in choices {
    invariant not choices.is_empty() or has_choice(outcomes, nobody, allocation, kinds, waiting)
    invariant every done in choices[..at] { has_choice(outcomes, done, allocation, kinds, waiting) }
    invariant possible.size == (old possible).size and every each in 0..possible.size {
      every competition: Text {
        possible[each].has(competition)
          == ((old possible)[each].has(competition)
            or competition == allocation.competition and choices[..at].has(each))
      }
    }

    possible[kind].push_unique(allocation.competition)
    var rest = copy waiting
    rest[kind] -= 1
    prove leads_to(rest, kind, allocation, kinds, waiting)
    outcomes.add(rest)
  }
}

// Returns the kinds of entrant that could get the allocation's next place.
fn takers(allocation: Allocation, kinds: [Entrant], waiting: [Size]) -> List<Size> {
  // However a place is given, it isn't a club's second, or one that it's banned from.
  claim every kind in result {
    kind < kinds.size and is_free(allocation.competition, kinds, waiting, kind)
  }

  claim every kind in 0..kinds.size {
    result.has(kind) == is_offered(kind, allocation, kinds, waiting)
  }

  // A place from the table goes to whoever is next.
  claim if allocation.cup is none { are_next(allocation.competition, kinds, waiting, result) }

  // A cup's place is held back until there's a winner, and only passes down if that can't take it.
  claim if allocation.cup is some(cup) {
    match kinds.find_where(entrant => entrant.cups.has(cup.name)) {
      none => result.is_empty()
      some(winner) if is_free(allocation.competition, kinds, waiting, winner) => result == [winner]
      some(_) if cup.passes_down => are_next(allocation.competition, kinds, waiting, result)
      some(_) => result.is_empty()
    }
  }

  if allocation.cup is some(cup) {
    winner = kinds.find_where(entrant => entrant.cups.has(cup.name)) else return []
    if is_eligible(kinds[winner], waiting[winner], allocation.competition) { return [winner] }
    if not cup.passes_down { return [] }
  }

  next_in_line(allocation.competition, kinds, waiting)
}

// Returns the best-placed kinds that are eligible. There are several only if they're tied.
fn next_in_line(competition: Text, kinds: [Entrant], waiting: [Size]) -> List<Size> {
  claim are_next(competition, kinds, waiting, result)

  var best = List<Size>(), best_position = Int.max_value()
  for kind, entrant in kinds {
    invariant every chosen in best {
      chosen < kind
        and kinds[chosen].position == best_position
        and is_free(competition, kinds, waiting, chosen)
    }

    invariant if best.is_empty() { best_position == Int.max_value() }

    position = entrant.position else continue
    if position > best_position or not is_eligible(entrant, waiting[kind], competition) { continue }
    if position < best_position { (best, best_position) = ([], position) }
    best.push(kind)
  }

  best
}

fn is_eligible(entrant: Entrant, waiting: Size, competition: Text) -> Bool {
  waiting > 0 and not entrant.bans.has(competition)
}

spec fn is_free(competition: Text, kinds: [Entrant], waiting: [Size], kind: Int) -> Bool {
  0 <= kind < min(kinds.size, waiting.size)
    and waiting[kind] > 0
    and not kinds[kind].bans.has(competition)
}

// True if `chosen` has just those in the league that are free, with nobody who's free above them.
spec fn are_next(competition: Text, kinds: [Entrant], waiting: [Size], chosen: [Size]) -> Bool {
  (every kind in chosen {
    is_free(competition, kinds, waiting, kind) and kinds[kind].position is not none
  })
    and every other, entrant in kinds {
      if is_free(competition, kinds, waiting, other) and entrant.position is some(position) {
        not chosen.is_empty() and every kind in chosen {
          kinds[kind].position is some(best)
            and (best < position or best == position and chosen.has(other))
        }
      }
    }
}

spec fn respects_bans(kinds: [Entrant], possible: [List<Text>]) -> Bool {
  possible.size == kinds.size and every kind, competitions in possible {
    every competition in competitions { not kinds[kind].bans.has(competition) }
  }
}
