// Hands out places, without separating teams that are tied.
//
// Places go out one at a time, in the order of the rules. Where tied teams are next in line, each
// choice among them is followed, and a place is certain only if all the choices agree on it.

import ./rules { Allocation }

// A place that a team has, or may have.
pub data Place {
  competition: Text,
  // If this is false, the team gets the place only if a tie is settled in some ways and not others.
  is_certain: Bool,
}

// All that decides a club's place.
pub data Entrant {
  // A lower position is served first. A club from outside the league has none.
  position: Int?,
  // The cups that it has won, and the competitions that it's banned from.
  cups: List<Text> = [],
  bans: List<Text> = [],
}

// For each kind of entrant, how many have no place yet. Equal entrants are counted and not told
// apart, or a league that's all tied would have a scenario for each subset of its teams.
type Waiting = List<Size>

// Returns the places that each entrant may get, in the order of the rules.
pub fn award(allocations: [Allocation], entrants: [Entrant]) -> List<List<Place>> {
  claim result.size == entrants.size

  // Nobody is offered a competition that it's banned from, or anything beside a certain place.
  claim every at, offered in result {
    every place in offered {
      not entrants[at].bans.has(place.competition) and (offered.size == 1 or not place.is_certain)
    }
  }

  kinds = Set.of(entrants).keys()
  everyone: Waiting = kinds.map(kind => entrants.count(entrant => entrant == kind))
  var scenarios = Set.of([everyone]), possible = List.filled(kinds.size, List<Text>())
  for allocation in allocations {
    invariant respects_bans(kinds, possible)

    for _ in 0..allocation.count {
      scenarios = give_place(allocation, kinds, scenarios, edit possible)
    }
  }

  entrants.map(entrant => {
    kind = kinds.find(entrant) else panic("every entrant has a kind")
    is_certain = possible[kind].size == 1 and scenarios.all(waiting => waiting[kind] == 0)
    possible[kind].map(competition => Place { competition, is_certain })
  })
}

// Gives out one place in every way that it could go, and notes in `possible` who could get it.
fn give_place(
  allocation: Allocation,
  kinds: [Entrant],
  scenarios: Set<Waiting>,
  edit possible: List<List<Text>>,
) -> Set<Waiting> {
  claim if respects_bans(kinds, old possible) { respects_bans(kinds, possible) }

  var outcomes = Set<Waiting>()
  for waiting in scenarios {
    choices = takers(allocation, kinds, waiting)
    if choices.is_empty() { outcomes.add(waiting) }
    for kind in choices {
      possible[kind].push_unique(allocation.competition)
      var rest = copy waiting
      rest[kind] -= 1
      outcomes.add(rest)
    }
  }

  outcomes
}

// Returns the kinds of entrant that could get the allocation's next place.
fn takers(allocation: Allocation, kinds: [Entrant], waiting: [Size]) -> List<Size> {
  // However a place is given, it isn't a club's second, or one that it's banned from.
  claim every kind in result {
    kind < kinds.size and is_free(allocation.competition, kinds, waiting, kind)
  }

  // A place from the table goes to whoever is next.
  claim if allocation.cup is none { are_next(allocation.competition, kinds, waiting, result) }

  // A cup's place is held back until there's a winner, and only passes down if that can't take it.
  claim if allocation.cup is some(cup) {
    match kinds.find_where(entrant => entrant.cups.has(cup.name)) {
      none => result.is_empty()
      some(winner) if is_free(allocation.competition, kinds, waiting, winner) => result == [winner]
      some(_) if cup.passes_down => are_next(allocation.competition, kinds, waiting, result)
      some(_) => result.is_empty()
    }
  }

  if allocation.cup is some(cup) {
    winner = kinds.find_where(entrant => entrant.cups.has(cup.name)) else return []
    if is_eligible(kinds[winner], waiting[winner], allocation.competition) { return [winner] }
    if not cup.passes_down { return [] }
  }

  next_in_line(allocation.competition, kinds, waiting)
}

// Returns the best-placed kinds that are eligible. There are several only if they're tied.
fn next_in_line(competition: Text, kinds: [Entrant], waiting: [Size]) -> List<Size> {
  claim are_next(competition, kinds, waiting, result)

  var best = List<Size>(), best_position = Int.max_value()
  for kind, entrant in kinds {
    invariant every chosen in best {
      chosen < kind
        and kinds[chosen].position == best_position
        and is_free(competition, kinds, waiting, chosen)
    }

    invariant if best.is_empty() { best_position == Int.max_value() }

    position = entrant.position else continue
    if position > best_position or not is_eligible(entrant, waiting[kind], competition) { continue }
    if position < best_position { (best, best_position) = ([], position) }
    best.push(kind)
  }

  best
}

fn is_eligible(entrant: Entrant, waiting: Size, competition: Text) -> Bool {
  waiting > 0 and not entrant.bans.has(competition)
}

spec fn is_free(competition: Text, kinds: [Entrant], waiting: [Size], kind: Int) -> Bool {
  0 <= kind < min(kinds.size, waiting.size)
    and waiting[kind] > 0
    and not kinds[kind].bans.has(competition)
}

// True if `chosen` has just those in the league that are free, with nobody who's free above them.
spec fn are_next(competition: Text, kinds: [Entrant], waiting: [Size], chosen: [Size]) -> Bool {
  (every kind in chosen {
    is_free(competition, kinds, waiting, kind) and kinds[kind].position is not none
  })
    and every other, entrant in kinds {
      if is_free(competition, kinds, waiting, other) and entrant.position is some(position) {
        not chosen.is_empty() and every kind in chosen {
          kinds[kind].position is some(best)
            and (best < position or best == position and chosen.has(other))
        }
      }
    }
}

spec fn respects_bans(kinds: [Entrant], possible: [List<Text>]) -> Bool {
  possible.size == kinds.size and every kind, competitions in possible {
    every competition in competitions { not kinds[kind].bans.has(competition) }
  }
}
