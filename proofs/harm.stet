// Shows that places which follow the fair runs promise nothing twice, and pass nobody over.

import /places { Entrant, Place }
import /proofs/fairness { shows_it_may_get, some_run }
import /rows { Row }
import /rules { Allocation, Rules }
import /season { Season }
import /specs/promises {
  are_clubs, are_shown, are_upside_down, is_not_overbooked, relegates_from_the_bottom, skips_nobody,
}
import /specs/runs { Run, are_true_places, gives, is_fair, may_get, offers_of, repeated }

pub proof fn places_do_no_harm(
  rows: [Row],
  clubs: [Entrant],
  upside_down: [Entrant],
  rules: Rules,
  season: Season,
) {
  spec qualification = rows.map(row => row.qualification)
  spec relegation = rows.map(row => row.relegation)

  require are_clubs(clubs, rows, season), are_shown(qualification, rules.qualification, clubs)
  require are_upside_down(upside_down, rows), are_shown(relegation, rules.relegation, upside_down)

  claim is_not_overbooked(qualification, rules.qualification)
    and is_not_overbooked(relegation, rules.relegation)
  claim skips_nobody(rows, season) and relegates_from_the_bottom(rows)

  nothing_is_overbooked(qualification, rules.qualification, clubs)
  nobody_is_skipped(qualification, rules.qualification, clubs)
  nobody_is_skipped(relegation, rules.relegation, upside_down)
  prove every at, row in rows {
    identical(qualification[at], row.qualification) and identical(relegation[at], row.relegation)
  }

  prove every at, row in rows {
    clubs[at].cups.is_empty() or season.cup_winners.any(winner => winner.team == row.team)
  } by {
    if clubs[at].cups.first() is some(cup) { prove clubs[at].cups.has(cup) }
  }
}

proof fn nothing_is_overbooked(
  places: [List<Place>],
  allocations: [Allocation],
  entrants: [Entrant],
) {
  require are_shown(places, allocations, entrants)
  claim is_not_overbooked(places, allocations)

  spec offers = offers_of(allocations)
  spec takers = some_run(offers, entrants)
  prove every competition: Text {
    places.count(shown => shown.any(place => place.is_certain and place.competition == competition))
      <= allocations.sum(allocation => if allocation.competition == competition {
        allocation.count
      } else {
        0
      })
  } by {
    prove every at, shown in places {
      if is_certain_of(shown, competition) { gives(takers, offers, at, competition) }
    } by {
      certain_place_is_given(shown, competition, takers, offers, entrants, at)
    }

    served_fit(places.size, takers, offers, competition)
    offers_add_up(allocations, competition)
  }
}

spec fn is_certain_of(shown: [Place], competition: Text) -> Bool {
  shown.any(place => place.is_certain and place.competition == competition)
}

// How many of the first `count` entrants the run puts in the competition.
spec fn served_of(count: Int, takers: [Int], offers: [Allocation], competition: Text) -> Int {
  if count <= 0 { return 0 }
  served_of(count - 1, takers, offers, competition)
    + if gives(takers, offers, count - 1, competition) { 1 } else { 0 }
}

proof fn certain_place_is_given(
  shown: [Place],
  competition: Text,
  takers: [Int],
  offers: [Allocation],
  entrants: [Entrant],
  at: Int,
) {
  require are_true_places(shown, offers, entrants, at),
    is_certain_of(shown, competition),
    is_fair(takers, offers, entrants)
  claim gives(takers, offers, at, competition)

  if takers.find(at) is some(turn) {
    shows_it_may_get(Run { takers }, offers, entrants, at, offers[turn].competition)
  }
}

proof fn served_fit(count: Int, takers: [Int], offers: [Allocation], competition: Text) {
  require takers.size == offers.size
  claim served_of(count, takers, offers, competition)
    <= offers.count(offer => offer.competition == competition)

  if not takers.is_empty() {
    spec turn = takers.size - 1
    served_fit(count, takers[..turn], offers[..turn], competition)
    turn_serves_one(count, takers[..turn], takers[turn], offers[..turn], offers[turn], competition)
  }
}

proof fn turn_serves_one(
  count: Int,
  takers: [Int],
  taker: Int,
  offers: [Allocation],
  offer: Allocation,
  competition: Text,
) {
  require takers.size == offers.size
  claim served_of(count, takers + [taker], offers + [offer], competition)
    <= served_of(count, takers, offers, competition)
      + if taker < count and offer.competition == competition { 1 } else { 0 }

  if count > 0 {
    turn_serves_one(count - 1, takers, taker, offers, offer, competition)
  }
}

proof fn offers_add_up(allocations: [Allocation], competition: Text) {
  claim offers_of(allocations).count(offer => offer.competition == competition)
    == allocations.sum(allocation => if allocation.competition == competition {
      allocation.count
    } else {
      0
    })

  if allocations.last() is some(last) {
    offers_add_up(allocations[..allocations.size - 1], competition)
    repeats_add_up(last, last.count, competition)
  }
}

proof fn repeats_add_up(allocation: Allocation, count: Int, competition: Text) {
  require count >= 0
  claim repeated(allocation, count).count(offer => offer.competition == competition)
    == if allocation.competition == competition { count } else { 0 }

  if count > 0 { repeats_add_up(allocation, count - 1, competition) }
}

// True if `lower` can only get the competition's place once `upper` has some place.
spec fn has_priority(upper: Int, lower: Int, competition: Text, entrants: [Entrant]) -> Bool {
  0 <= upper < entrants.size
    and 0 <= lower < entrants.size
    and entrants[upper].position is some(ahead)
    and entrants[lower].position is some(behind)
    and ahead < behind
    and entrants[lower].cups.is_empty()
    and not entrants[upper].bans.has(competition)
}

proof fn nobody_is_skipped(places: [List<Place>], allocations: [Allocation], entrants: [Entrant]) {
  require are_shown(places, allocations, entrants)
  claim every upper in 0..places.size {
    every lower in 0..places.size {
      every place in places[lower] {
        if has_priority(upper, lower, place.competition, entrants) { not places[upper].is_empty() }
      }
    }
  } by {
    upper_is_shown(places[upper], upper, lower, place.competition, offers_of(allocations), entrants)
  }
}

proof fn upper_is_shown(
  shown: [Place],
  upper: Int,
  lower: Int,
  competition: Text,
  offers: [Allocation],
  entrants: [Entrant],
) {
  require are_true_places(shown, offers, entrants, upper),
    has_priority(upper, lower, competition, entrants),
    may_get(offers, entrants, lower, competition)
  claim not shown.is_empty()

  prove every run: Run {
    if is_fair(run.takers, offers, entrants) and gives(run.takers, offers, lower, competition) {
      not shown.is_empty()
    }
  } by {
    if run.takers.find(upper) is some(turn) {
      shows_it_may_get(run, offers, entrants, upper, offers[turn].competition)
    }
  }
}
