// Facts about fair runs, which don't depend on how the code finds them.

import /places { Entrant }
import /rules { Allocation }
import /specs/runs {
  Run, gives, is_eligible, is_fair, is_fair_turn, may_get, may_miss, may_take, nobody,
}

// Returns someone who may take the offer, or else `nobody`.
pub spec fn some_taker(offer: Allocation, entrants: [Entrant], served: [Int]) -> Int {
  opaque

  claim is_fair_turn(result, offer, entrants, served)

  for at in 0..entrants.size {
    invariant every earlier in 0..at { not may_take(earlier, offer, entrants, served) }

    if may_take(at, offer, entrants, served) { return at }
  }

  nobody
}

pub proof fn run_goes_on(
  takers: [Int],
  taker: Int,
  offers: [Allocation],
  offer: Allocation,
  entrants: [Entrant],
) {
  claim is_fair(takers + [taker], offers + [offer], entrants)
    == (is_fair(takers, offers, entrants) and is_fair_turn(taker, offer, entrants, takers))
}

pub proof fn last_turn_gives(
  takers: [Int],
  taker: Int,
  offers: [Allocation],
  offer: Allocation,
  at: Int,
  competition: Text,
) {
  require takers.size == offers.size
  claim gives(takers + [taker], offers + [offer], at, competition)
    == (gives(takers, offers, at, competition) or taker == at and offer.competition == competition)
}

pub proof fn shows_it_may_get(
  run: Run,
  offers: [Allocation],
  entrants: [Entrant],
  at: Int,
  competition: Text,
) {
  require is_fair(run.takers, offers, entrants), gives(run.takers, offers, at, competition)
  claim may_get(offers, entrants, at, competition)
}

pub proof fn shows_it_may_miss(run: Run, offers: [Allocation], entrants: [Entrant], at: Int) {
  require is_fair(run.takers, offers, entrants), not run.takers.has(at)
  claim may_miss(offers, entrants, at)
}

// Equal entrants can trade places in any run, so they have the same chances.
pub proof fn equals_fare_alike(one: Int, other: Int, offers: [Allocation], entrants: [Entrant]) {
  require are_equal(one, other, entrants)
  claim if may_miss(offers, entrants, one) { may_miss(offers, entrants, other) }
  claim every competition: Text {
    if may_get(offers, entrants, one, competition) { may_get(offers, entrants, other, competition) }
  }

  prove every run: Run {
    if is_fair(run.takers, offers, entrants) and not run.takers.has(one) {
      may_miss(offers, entrants, other)
    }
  } by {
    trade_is_fair(run.takers, one, other, offers, entrants)
  }

  prove every competition: Text {
    every run: Run {
      if is_fair(run.takers, offers, entrants) and gives(run.takers, offers, one, competition) {
        may_get(offers, entrants, other, competition)
      }
    }
  } by {
    // The run in which the two have traded is fair too, and gives `other` the place.
    trade_is_fair(run.takers, one, other, offers, entrants)
  }
}

pub spec fn are_equal(one: Int, other: Int, entrants: [Entrant]) -> Bool {
  0 <= one < entrants.size and 0 <= other < entrants.size and entrants[one] == entrants[other]
}

spec fn partner(at: Int, one: Int, other: Int) -> Int {
  if at == one { other } else if at == other { one } else { at }
}

spec fn traded(takers: [Int], one: Int, other: Int) -> [Int] {
  takers.map(at => partner(at, one, other))
}

proof fn trade_is_fair(
  takers: [Int],
  one: Int,
  other: Int,
  offers: [Allocation],
  entrants: [Entrant],
) {
  require are_equal(one, other, entrants), is_fair(takers, offers, entrants)
  claim is_fair(traded(takers, one, other), offers, entrants)

  if not takers.is_empty() {
    spec turn = takers.size - 1
    spec served = traded(takers[..turn], one, other)
    trade_is_fair(takers[..turn], one, other, offers[..turn], entrants)
    prove every at in 0..entrants.size {
      may_take(at, offers[turn], entrants, served)
        == may_take(partner(at, one, other), offers[turn], entrants, takers[..turn])
    } by {
      trade_keeps_rights(at, one, other, offers[turn], entrants, takers[..turn])
    }
  }
}

proof fn trade_keeps_rights(
  at: Int,
  one: Int,
  other: Int,
  offer: Allocation,
  entrants: [Entrant],
  served: [Int],
) {
  require are_equal(one, other, entrants), 0 <= at < entrants.size

  spec after = traded(served, one, other)
  claim may_take(at, offer, entrants, after)
    == may_take(partner(at, one, other), offer, entrants, served)

  prove every each in 0..entrants.size {
    is_eligible(each, offer, entrants, after)
        == is_eligible(partner(each, one, other), offer, entrants, served)
      and is_eligible(each, offer, entrants, served)
        == is_eligible(partner(each, one, other), offer, entrants, after)
      and are_equal(each, partner(each, one, other), entrants)
  }
}

pub proof fn run_ends(takers: [Int], offers: [Allocation], offer: Allocation, entrants: [Entrant]) {
  require is_fair(takers, offers + [offer], entrants)

  spec served = takers[..offers.size]
  claim takers == served + [takers[offers.size]]
  claim is_fair(served, offers, entrants)
    and is_fair_turn(takers[offers.size], offer, entrants, served)
}

// A later offer takes nobody's place away.
pub proof fn place_is_kept(
  at: Int,
  competition: Text,
  offers: [Allocation],
  offer: Allocation,
  entrants: [Entrant],
) {
  require may_get(offers, entrants, at, competition)
  claim may_get(offers + [offer], entrants, at, competition)

  prove every run: Run {
    if is_fair(run.takers, offers, entrants) and gives(run.takers, offers, at, competition) {
      may_get(offers + [offer], entrants, at, competition)
    }
  } by {
    spec taker = some_taker(offer, entrants, run.takers)
    run_goes_on(run.takers, taker, offers, offer, entrants)
    last_turn_gives(run.takers, taker, offers, offer, at, competition)
    shows_it_may_get(
      Run { takers: run.takers + [taker] },
      offers + [offer],
      entrants,
      at,
      competition,
    )
  }
}

// Returns one fair run, which shows that there always is one.
pub spec fn some_run(offers: [Allocation], entrants: [Entrant]) -> [Int] {
  opaque

  claim is_fair(result, offers, entrants)

  offer = offers.last() else return []
  served = some_run(offers[..offers.size - 1], entrants)
  served + [some_taker(offer, entrants, served)]
}

pub proof fn misses_or_gets(at: Int, offers: [Allocation], entrants: [Entrant]) {
  claim may_miss(offers, entrants, at)
    or any offer in offers { may_get(offers, entrants, at, offer.competition) }

  spec run = Run { takers: some_run(offers, entrants) }
  if run.takers.find(at) is some(turn) {
    shows_it_may_get(run, offers, entrants, at, offers[turn].competition)
  } else {
    shows_it_may_miss(run, offers, entrants, at)
  }
}
