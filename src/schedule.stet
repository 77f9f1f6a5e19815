// Splits a store's offers by date. Each stretch of days on which the same offers run is settled
// once, and then neighboring stretches are joined wherever they came out the same.

import time
import ./checkout { Group }
import ./conflicts { Conflict }
import ./plan { Offer, Plan }
import ./settle { Dropped, Needed, discounted }

pub data Period { first: time.Date, last: time.Date } where first <= last
pub data Dated<T> { period: Period, value: T }

// Each list is in order of first day. The groups overlap if there are any conflicts.
pub data Schedule {
  groups: List<Group>,
  dropped: List<Dated<Dropped>>,
  conflicts: List<Dated<Conflict>>,
}

pub fn of(plan: Plan) -> Schedule {
  // Nobody pays more for a discount that's dropped or split. On any day that it saves something on
  // a product, that product is in a group whose discount saves as much.
  claim if succeeds { keeps_discounts(plan, result.groups) }

  var needed = Timeline<Needed> {}, dropped = Timeline<Dropped> {}, clashing = Timeline<Conflict> {}
  stretches = periods(plan.offers)
  for at, period in stretches {
    invariant every done in 0..at { has_discounts(plan, needed.entries, stretches[done]) }

    day = settle.day(plan, period.first)
    clashing.add(period, conflicts.explain(plan, day))
    needed.add(period, day.needed)
    dropped.add(period, day.dropped)
  }

  Schedule {
    groups: groups_of(plan, needed.entries),
    dropped: dropped.entries,
    conflicts: clashing.entries,
  }
}

pub spec fn keeps_discounts(plan: Plan, groups: [Group]) -> Bool {
  every offer in plan.offers {
    every day: time.Date {
      every product, shelf in plan.shelf {
        if discounted(offer, day, product, shelf) is some(price) and price < shelf {
          any group in groups {
            group.first <= day <= group.last
              and group.products.has(product)
              and group.deal is :discount(kept)
              and kept.unit_price(shelf) <= price
          }
        }
      }
    }
  }
}

// The same, for the discounts of one period, before its entries are made into groups.
spec fn has_discounts(plan: Plan, entries: [Dated<Needed>], period: Period) -> Bool {
  every offer in plan.offers {
    every product, shelf in plan.shelf {
      if discounted(offer, period.first, product, shelf) is some(price) and price < shelf {
        any entry in entries {
          entry.period.covers(period)
            and entry.value.products.has(product)
            and plan.offers.get(entry.value.offer)?.deal is some(:discount(kept))
            and kept.unit_price(shelf) <= price
        }
      }
    }
  }
}

spec fn Period.covers(self, other: Period) -> Bool { @first <= other.first and other.last <= @last }

fn groups_of(plan: Plan, entries: [Dated<Needed>]) -> List<Group> {
  entries.map(entry => Group {
    offer: plan.offers[entry.value.offer].id,
    first: entry.period.first,
    last: entry.period.last,
    deal: plan.offers[entry.value.offer].deal,
    products: entry.value.products,
  })
}

// Cuts the calendar before each offer's first day and after its last. Day numbers are used because
// the last date of all has no date after it.
fn periods(offers: [Offer]) -> List<Period> {
  // Each day of an offer is in a period that the offer runs throughout.
  claim every offer in offers {
    every day: time.Date {
      if offer.runs_on(day) {
        any period in result {
          offer.first <= period.first <= day <= period.last <= offer.last
        }
      }
    }
  }

  var cuts = List<Int>()
  for offer in offers {
    cuts.extend([offer.first.day_number(), offer.last.day_number() + 1])
  }

  cuts.sort()
  cuts.dedup()
  prove every offer in offers {
    cuts.has(offer.first.day_number()) and cuts.has(offer.last.day_number() + 1)
  }

  prove every j in 0..cuts.size {
    every i in 0..j { cuts[i] < cuts[j] }
  }

  var found = List<Period>()
  for at in 1..cuts.size {
    invariant every offer in offers {
      every day: time.Date {
        if offer.runs_on(day) and day.day_number() < cuts[at - 1] {
          any period in found {
            offer.first <= period.first <= day <= period.last <= offer.last
          }
        }
      }
    }

    found.push(Period {
      first: time.Date.from_day_number(cuts[at - 1]),
      last: time.Date.from_day_number(cuts[at] - 1),
    })
  }

  found
}

// `latest` has the position of each value's most recent entry.
type Timeline<T: Key + Copy + Owned> { entries: List<Dated<T>> = [], latest: Map<T, Size> = Map() }
  claim every value, at in @latest { at < @entries.size and @entries[at].value == value }

// Records that the values hold during a period, which comes after all the earlier ones.
fn Timeline.add(edit self, period: Period, values: [T]) {
  claim every value in values { holds(@entries, value, period) }
  claim grows(old @entries, @entries)

  for turn, value in values {
    invariant every known, at in @latest { at < @entries.size and @entries[at].value == known }
    invariant every done in 0..turn { holds(@entries, values[done], period) }
    invariant grows(old @entries, @entries)

    if @latest.get(value) is some(at) and @entries[at].period.last.plus_days(1) == period.first {
      @entries[at].period.last = period.last
    } else {
      @latest[value] = @entries.size
      @entries.push(Dated { period, value })
    }
  }
}

spec fn holds<T: Equal>(entries: [Dated<T>], value: T, period: Period) -> Bool {
  any entry in entries { entry.value == value and entry.period.covers(period) }
}

// No entry has lost a day.
spec fn grows<T: Equal>(was: [Dated<T>], now: [Dated<T>]) -> Bool {
  was.size <= now.size and every at, entry in was {
    now[at].value == entry.value and now[at].period.covers(entry.period)
  }
}
