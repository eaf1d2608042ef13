// Defines who may get which place, by handing the places to single clubs, one at a time. Only
// claims use this.

import ../places { Entrant, Place }
import ../rules { Allocation }

// One way for the places to go out: for each, the index of the entrant that takes it, or `nobody`.
// Without ties there's just one fair run.
pub spec data Run { takers: [Int] }

pub const nobody = -1

// True if `shown` has just the places that some fair run gives the entrant at `at`, and calls one
// certain just if every fair run gives it that one.
pub spec fn are_true_places(
  shown: [Place],
  offers: [Allocation],
  entrants: [Entrant],
  at: Int,
) -> Bool {
  opaque

  spec may_miss_out = may_miss(offers, entrants, at)
  (every competition: Text {
    shown.any(place => place.competition == competition)
      == may_get(offers, entrants, at, competition)
  })
    and shown.all_distinct(place => place.competition)
    and (may_miss_out or not shown.is_empty())
    and (every place in shown { place.is_certain == (shown.size == 1 and not may_miss_out) })
}

pub spec fn may_get(offers: [Allocation], entrants: [Entrant], at: Int, competition: Text) -> Bool {
  any run: Run {
    is_fair(run.takers, offers, entrants) and gives(run.takers, offers, at, competition)
  }
}

pub spec fn may_miss(offers: [Allocation], entrants: [Entrant], at: Int) -> Bool {
  any run: Run {
    is_fair(run.takers, offers, entrants) and not run.takers.has(at)
  }
}

pub spec fn gives(takers: [Int], offers: [Allocation], at: Int, competition: Text) -> Bool {
  any turn in 0..min(takers.size, offers.size) {
    takers[turn] == at and offers[turn].competition == competition
  }
}

// Returns an offer for each single place, in the order of the rules.
pub spec fn offers_of(allocations: [Allocation]) -> [Allocation] {
  last = allocations.last() else return []
  offers_of(allocations[..allocations.size - 1]) + repeated(last, last.count)
}

pub spec fn repeated(offer: Allocation, count: Int) -> [Allocation] {
  if count <= 0 { [] } else { repeated(offer, count - 1) + [offer] }
}

// True if each place goes to an entrant that may take it, and to nobody only if there's none.
pub spec fn is_fair(takers: [Int], offers: [Allocation], entrants: [Entrant]) -> Bool {
  claim if result { takers.size == offers.size }

  if takers.size != offers.size { return false }
  if takers.is_empty() { return true }
  turn = takers.size - 1
  is_fair(takers[..turn], offers[..turn], entrants)
    and is_fair_turn(takers[turn], offers[turn], entrants, takers[..turn])
}

pub spec fn is_fair_turn(
  taker: Int,
  offer: Allocation,
  entrants: [Entrant],
  served: [Int],
) -> Bool {
  if taker != nobody { return may_take(taker, offer, entrants, served) }
  every at in 0..entrants.size { not may_take(at, offer, entrants, served) }
}

pub spec fn may_take(at: Int, offer: Allocation, entrants: [Entrant], served: [Int]) -> Bool {
  opaque

  claim if result { is_eligible(at, offer, entrants, served) }

  if not is_eligible(at, offer, entrants, served) { return false }
  cup = offer.cup else return is_first_in_line(at, offer, entrants, served)
  if entrants[at].cups.has(cup.name) { return true }

  // A cup's place passes down only once the cup has a winner, and that can't take it.
  cup.passes_down
    and (any winner in entrants { winner.cups.has(cup.name) })
    and (every other, winner in entrants {
      not (winner.cups.has(cup.name) and is_eligible(other, offer, entrants, served))
    })
    and is_first_in_line(at, offer, entrants, served)
}

pub spec fn is_eligible(at: Int, offer: Allocation, entrants: [Entrant], served: [Int]) -> Bool {
  0 <= at < entrants.size and not served.has(at) and not entrants[at].bans.has(offer.competition)
}

// True if the entrant is in the league, and nobody above it is eligible.
pub spec fn is_first_in_line(
  at: Int,
  offer: Allocation,
  entrants: [Entrant],
  served: [Int],
) -> Bool {
  entrants.get(at)?.position is some(position) and every other, rival in entrants {
    not (is_eligible(other, offer, entrants, served)
      and rival.position is some(ahead)
      and ahead < position)
  }
}

// True if no cup was won by two entrants that differ.
pub spec fn have_own_cups(entrants: [Entrant]) -> Bool {
  every one in entrants {
    every other in entrants {
      every cup in one.cups { not other.cups.has(cup) or one == other }
    }
  }
}
