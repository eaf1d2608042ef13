// Hands out places, without separating teams that are tied.
//
// Places go out one at a time, in the order of the rules. Where tied teams are next in line, each
// choice among them is followed, and a place is certain only if all the choices agree on it.

import ./rules { Allocation }

// A place that a team has, or may have.
pub data Place {
  competition: Text,
  // If this is false, the team gets the place only if a tie is settled in some ways and not others.
  is_certain: Bool,
}

// All that decides a team's place. A lower position is served first.
pub data Entrant { position: Int }

// For each kind of entrant, how many have no place yet. Equal entrants are counted and not told
// apart, or a league that's all tied would have a scenario for each subset of its teams.
type Waiting = List<Size>

// Returns the places that each entrant may get, in the order of the rules.
pub fn award(allocations: [Allocation], entrants: [Entrant]) -> List<List<Place>> {
  kinds = Set.of(entrants).keys()
  everyone: Waiting = kinds.map(kind => entrants.count(entrant => entrant == kind))
  var scenarios = Set.of([everyone]), possible = List.filled(kinds.size, List<Text>())
  for allocation in allocations {
    for _ in 0..allocation.count {
      scenarios = give_place(allocation, kinds, scenarios, edit possible)
    }
  }

  entrants.map(entrant => {
    kind = kinds.find(entrant) else panic("every entrant has a kind")
    is_certain = possible[kind].size == 1 and scenarios.all(waiting => waiting[kind] == 0)
    possible[kind].map(competition => Place { competition, is_certain })
  })
}

// Gives out one place in every way that it could go, and notes in `possible` who could get it.
fn give_place(
  allocation: Allocation,
  kinds: [Entrant],
  scenarios: Set<Waiting>,
  edit possible: List<List<Text>>,
) -> Set<Waiting> {
  var outcomes = Set<Waiting>()
  for waiting in scenarios {
    choices = next_in_line(kinds, waiting)
    if choices.is_empty() { outcomes.add(waiting) }
    for kind in choices {
      possible[kind].push_unique(allocation.competition)
      var rest = copy waiting
      rest[kind] -= 1
      outcomes.add(rest)
    }
  }

  outcomes
}

// Returns the best-placed kinds that are still waiting. There are several only if they're tied.
fn next_in_line(kinds: [Entrant], waiting: [Size]) -> List<Size> {
  var best = List<Size>()
  for kind, entrant in kinds {
    if waiting[kind] == 0 { continue }
    if best.first() is some(leader) {
      if kinds[leader].position < entrant.position { continue }
      if kinds[leader].position > entrant.position { best.clear() }
    }

    best.push(kind)
  }

  best
}
