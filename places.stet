// Hands out places, without separating teams that are tied.
//
// Places go out one at a time, in the order of the rules. Where tied teams are next in line, each
// choice among them is followed, and a place is certain only if all the choices agree on it.

import ./rules { Allocation }

// A place that a team has, or may have.
pub data Place {
  competition: Text,
  // If this is false, the team gets the place only if a tie is settled in some ways and not others.
  is_certain: Bool,
}

// All that decides a club's place.
pub data Entrant {
  // A lower position is served first. A club from outside the league has none.
  position: Int?,
  // The cups that it has won, and the competitions that it's banned from.
  cups: List<Text> = [],
  bans: List<Text> = [],
}

// For each kind of entrant, how many have no place yet. Equal entrants are counted and not told
// apart, or a league that's all tied would have a scenario for each subset of its teams.
type Waiting = List<Size>

// Returns the places that each entrant may get, in the order of the rules.
pub fn award(allocations: [Allocation], entrants: [Entrant]) -> List<List<Place>> {
  kinds = Set.of(entrants).keys()
  everyone: Waiting = kinds.map(kind => entrants.count(entrant => entrant == kind))
  var scenarios = Set.of([everyone]), possible = List.filled(kinds.size, List<Text>())
  for allocation in allocations {
    for _ in 0..allocation.count {
      scenarios = give_place(allocation, kinds, scenarios, edit possible)
    }
  }

  entrants.map(entrant => {
    kind = kinds.find(entrant) else panic("every entrant has a kind")
    is_certain = possible[kind].size == 1 and scenarios.all(waiting => waiting[kind] == 0)
    possible[kind].map(competition => Place { competition, is_certain })
  })
}

// Gives out one place in every way that it could go, and notes in `possible` who could get it.
fn give_place(
  allocation: Allocation,
  kinds: [Entrant],
  scenarios: Set<Waiting>,
  edit possible: List<List<Text>>,
) -> Set<Waiting> {
  var outcomes = Set<Waiting>()
  for waiting in scenarios {
    choices = takers(allocation, kinds, waiting)
    if choices.is_empty() { outcomes.add(waiting) }
    for kind in choices {
      possible[kind].push_unique(allocation.competition)
      var rest = copy waiting
      rest[kind] -= 1
      outcomes.add(rest)
    }
  }

  outcomes
}

// Returns the kinds of entrant that could get the allocation's next place.
fn takers(allocation: Allocation, kinds: [Entrant], waiting: [Size]) -> List<Size> {
  if allocation.cup is some(cup) {
    winner = kinds.find_where(entrant => entrant.cups.has(cup.name)) else return []
    if is_eligible(kinds[winner], waiting[winner], allocation.competition) { return [winner] }
    if not cup.passes_down { return [] }
  }

  next_in_line(allocation.competition, kinds, waiting)
}

// Returns the best-placed kinds that are eligible. There are several only if they're tied.
fn next_in_line(competition: Text, kinds: [Entrant], waiting: [Size]) -> List<Size> {
  var best = List<Size>(), best_position = Int.max_value()
  for kind, entrant in kinds {
    position = entrant.position else continue
    if position > best_position or not is_eligible(entrant, waiting[kind], competition) { continue }
    if position < best_position { (best, best_position) = ([], position) }
    best.push(kind)
  }

  best
}

fn is_eligible(entrant: Entrant, waiting: Size, competition: Text) -> Bool {
  waiting > 0 and not entrant.bans.has(competition)
}
