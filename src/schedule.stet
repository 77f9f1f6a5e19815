// Splits a store's offers by date. Each stretch of days on which the same offers run is settled
// once, and then neighboring stretches are joined wherever they came out the same.

import time
import ./checkout { Group }
import ./conflicts { Conflict }
import ./plan { Offer, Plan }
import ./settle { Dropped, Needed }

pub data Period { first: time.Date, last: time.Date }
pub data Dated<T> { period: Period, value: T }

// Each list is in order of first day. The groups overlap if there are any conflicts.
pub data Schedule {
  groups: List<Group>,
  dropped: List<Dated<Dropped>>,
  conflicts: List<Dated<Conflict>>,
}

pub fn of(plan: Plan) -> Schedule {
  var needed = Timeline<Needed> {}, dropped = Timeline<Dropped> {}, clashing = Timeline<Conflict> {}
  for period in periods(plan.offers) {
    day = settle.day(plan, period.first)
    clashing.add(period, conflicts.explain(plan, day))
    needed.add(period, day.needed)
    dropped.add(period, day.dropped)
  }

  groups = needed.entries.map(entry => Group {
    offer: plan.offers[entry.value.offer].id,
    first: entry.period.first,
    last: entry.period.last,
    deal: plan.offers[entry.value.offer].deal,
    products: entry.value.products,
  })

  Schedule { groups, dropped: dropped.entries, conflicts: clashing.entries }
}

// Cuts the calendar before each offer's first day and after its last. Day numbers are used because
// the last date of all has no date after it.
fn periods(offers: [Offer]) -> List<Period> {
  var cuts = List<Int>()
  for offer in offers {
    cuts.extend([offer.first.day_number(), offer.last.day_number() + 1])
  }

  cuts.sort()
  cuts.dedup()

  var found = List<Period>()
  for at in 1..cuts.size {
    found.push(Period {
      first: time.Date.from_day_number(cuts[at - 1]),
      last: time.Date.from_day_number(cuts[at] - 1),
    })
  }

  found
}

// `latest` has the position of each value's most recent entry.
type Timeline<T: Key + Copy + Owned> { entries: List<Dated<T>> = [], latest: Map<T, Size> = Map() }

// Records that the values hold during a period, which comes after all the earlier ones.
fn Timeline.add(edit self, period: Period, values: [T]) {
  for value in values {
    if @latest.get(value) is some(at) and @entries[at].period.last.plus_days(1) == period.first {
      @entries[at].period.last = period.last
    } else {
      @latest[value] = @entries.size
      @entries.push(Dated { period, value })
    }
  }
}
