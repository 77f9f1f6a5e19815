// Splits a store's offers by date. Each stretch of days on which the same offers run is settled
// once, and then neighboring stretches are joined wherever they came out the same.

part proofs/schedule

import time
import ./advertised { runs }
import ./checkout { Group }
import ./conflicts { Conflict }
import ./cutting { is_cut_from }
import ./deals { Product }
import ./decisions { Decided }
import ./giving_way
import ./plain_conflicts
import ./plan { Offer, OfferIndex, Plan }
import ./proofs/buying { match_in_turn, more_offers_match }
import ./receipts { are_matched }
import ./settle { Dropped, Needed, discounted, is_kept }
import ./withdrawals { Withdrawal, is_left, is_left_on, takes, takes_on }

pub data Period { first: time.Date, last: time.Date } where first <= last
pub data Dated<T> { period: Period, value: T }

pub fn Period.has(self, day: time.Date) -> Bool { @first <= day <= @last }

// Each list is in order of first day. The groups overlap if there are any conflicts. All but
// `withdrawn` describe what's left of the plan.
pub data Schedule {
  groups: List<Group>,
  dropped: List<Dated<Dropped>>,
  conflicts: List<Dated<Conflict>>,
  withdrawn: List<Dated<Withdrawal>> = [],
}

pub fn of(plan: Plan, decided: Decided = Set()) -> Schedule {
  // On every day, nobody pays more than the plan promises, less that day's withdrawals.
  claim if succeeds { keeps_prices(plan, result.withdrawn, result.groups) }

  // On each of its days, a withdrawal was decided, and is of products that its winner wants too.
  claim if succeeds { are_called_for(plan, decided, result.withdrawn) }

  var needed = Timeline<Needed> {}, dropped = Timeline<Dropped> {}, clashing = Timeline<Conflict> {}
  var withdrawn = Timeline<Withdrawal> {}
  stretches = periods(plan.offers)
  spec var lefts: [Plan] = []
  for at, period in stretches {
    invariant every done in 0..at { has_discounts(lefts[done], needed.entries, stretches[done]) }
    invariant every done in 0..at { has_mixes(lefts[done], needed.entries, stretches[done]) }

    // Each period's plan is what the withdrawals so far leave on its days.
    invariant every done in 0..at {
      is_left_during(lefts[done], plan, withdrawn.entries, stretches[done])
    }

    judged = giving_way.judge(plan, period.first, decided)
    left = if judged.left is some(smaller) { smaller } else { plan }
    clashing.add(period, conflicts.explain(left, judged.day))
    needed.add(period, judged.day.needed)
    dropped.add(period, judged.day.dropped)
    spec earlier = withdrawn.entries
    withdrawn.add(period, judged.withdrawn)
    proof period_is_added(
      plan, stretches, at, lefts, left, judged.withdrawn, earlier, withdrawn.entries,
    )
    proof period_is_called_for(plan, decided, period, judged.withdrawn, earlier, withdrawn.entries)
    prove has_discounts(left, needed.entries, period)
    prove is_recorded(left, needed.entries, period, judged.day.needed)
    spec lefts = lefts + [left]
  }

  groups = needed.entries.map(entry => Group {
    offer: plan.offers[entry.value.offer].id,
    first: entry.period.first,
    last: entry.period.last,
    deal: plan.offers[entry.value.offer].deal,
    products: entry.value.products,
  })

  proof every_day_keeps_prices(plan, stretches, lefts, needed.entries, withdrawn.entries, groups)

  Schedule {
    groups,
    dropped: dropped.entries,
    conflicts: clashing.entries,
    withdrawn: withdrawn.entries,
  }
}

// What can still be reported, for all of its days, of a plan that's too tangled to have a schedule.
pub fn plain_conflicts_of(plan: Plan) -> List<Dated<Conflict>> {
  var clashing = Timeline<Conflict> {}
  for period in periods(plan.offers) {
    clashing.add(period, plain_conflicts.on(plan, period.first))
  }

  clashing.entries
}

pub spec fn are_called_for(plan: Plan, decided: Decided, withdrawn: [Dated<Withdrawal>]) -> Bool {
  every one in withdrawn {
    every day: time.Date {
      if one.period.first <= day <= one.period.last {
        giving_way.is_called_for(plan, day, decided, one.value)
      }
    }
  }
}

pub spec fn keeps_prices(plan: Plan, withdrawn: [Dated<Withdrawal>], groups: [Group]) -> Bool {
  every day: time.Date { keeps_prices_on(plan, withdrawn, groups, day) }
}

spec fn keeps_prices_on(
  plan: Plan,
  withdrawn: [Dated<Withdrawal>],
  groups: [Group],
  day: time.Date,
) -> Bool {
  any left: Plan {
    is_left_on(left, plan, withdrawn, day)
      and keeps_discounts(left, groups, day)
      and keeps_mixes(left, groups, day)
  }
}

// Whatever a day's offers let a customer buy, they can buy for no more with its discounts and the
// mix-and-match offers that have a whole group that day.
spec fn keeps_mixes(plan: Plan, groups: [Group], day: time.Date) -> Bool {
  are_matched(plan, at => runs(plan, at, day), at => is_written(plan, groups, day, at))
}

spec fn is_written(plan: Plan, groups: [Group], day: time.Date, at: OfferIndex) -> Bool {
  runs(plan, at, day)
    and (plan.offers[at].deal is :discount(_) or any group in groups {
      group.first <= day <= group.last
        and group.deal == plan.offers[at].deal
        and every product in plan.offers[at].products { group.products.has(product) }
    })
}

// If a discount saves something on a product, that product is in a group whose discount saves as
// much.
spec fn keeps_discounts(plan: Plan, groups: [Group], day: time.Date) -> Bool {
  every offer in plan.offers {
    every product, shelf in plan.shelf {
      if discounted(offer, day, product, shelf) is some(price) and price < shelf {
        any group in groups {
          group.first <= day <= group.last
            and group.products.has(product)
            and group.deal is :discount(kept)
            and kept.unit_price(shelf) <= price
        }
      }
    }
  }
}

// Cuts the calendar before each offer's first day and after its last. Day numbers are used because
// the last date of all has no date after it.
fn periods(offers: [Offer]) -> List<Period> {
  claim are_periods_of(result, offers)
  claim are_in_order(result)

  var cuts = List<Int>()
  for offer in offers {
    cuts.extend([offer.first.day_number(), offer.last.day_number() + 1])
  }

  cuts.sort()
  cuts.dedup()
  prove every offer in offers {
    cuts.has(offer.first.day_number()) and cuts.has(offer.last.day_number() + 1)
  }

  prove every j in 0..cuts.size {
    every i in 0..j { cuts[i] < cuts[j] }
  }

  var found = List<Period>()
  for at in 1..cuts.size {
    invariant every period in found { period.last.day_number() < cuts[at - 1] }
    invariant every period in found { is_steady(period, offers) }
    invariant every offer in offers {
      every day: time.Date {
        if offer.runs_on(day) and day.day_number() < cuts[at - 1] {
          any period in found {
            offer.first <= period.first <= day <= period.last <= offer.last
          }
        }
      }
    }

    found.push(Period {
      first: time.Date.from_day_number(cuts[at - 1]),
      last: time.Date.from_day_number(cuts[at] - 1),
    })
  }

  found
}

// `latest` has the position of each value's most recent entry.
type Timeline<T: Key + Copy + Owned> { entries: List<Dated<T>> = [], latest: Map<T, Size> = Map() }
  claim every value, at in @latest { at < @entries.size and @entries[at].value == value }

// Records that the values hold during a period, which comes after all the earlier ones.
fn Timeline.add(edit self, period: Period, values: [T]) {
  claim every value in values { holds(@entries, value, period) }
  claim grows(old @entries, @entries)
  claim adds_only(old @entries, @entries, period, values)

  for turn, value in values {
    invariant every known, at in @latest { at < @entries.size and @entries[at].value == known }
    invariant every done in 0..turn { holds(@entries, values[done], period) }
    invariant adds_only(old @entries, @entries, period, values)

    if @latest.get(value) is some(at) and @entries[at].period.last.plus_days(1) == period.first {
      @entries[at].period.last = period.last
    } else {
      @latest[value] = @entries.size
      @entries.push(Dated { period, value })
    }
  }
}
