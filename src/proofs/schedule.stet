// Proves that what's settled for a period's first day holds in the groups on each of its days.

part of schedule

// Each day of an offer is in some period, and no offer begins or ends inside one.
spec fn are_periods_of(found: [Period], offers: [Offer]) -> Bool {
  every period in found { is_steady(period, offers) } and every offer in offers {
    every day: time.Date {
      if offer.first <= day <= offer.last {
        any period in found {
          offer.first <= period.first <= day <= period.last <= offer.last
        }
      }
    }
  }
}

spec fn is_steady(period: Period, offers: [Offer]) -> Bool {
  every offer in offers {
    offer.last < period.first
      or period.last < offer.first
      or (offer.first <= period.first and period.last <= offer.last)
  }
}

// What `keeps_discounts` says, of one period, before the entries are made into groups.
spec fn has_discounts(plan: Plan, entries: [Dated<Needed>], period: Period) -> Bool {
  every offer in plan.offers {
    every product, shelf in plan.shelf {
      if discounted(offer, period.first, product, shelf) is some(price) and price < shelf {
        any entry in entries {
          entry.period.covers(period)
            and entry.value.products.has(product)
            and plan.offers.get(entry.value.offer)?.deal is some(:discount(kept))
            and kept.unit_price(shelf) <= price
        }
      }
    }
  }
}

spec fn Period.covers(self, other: Period) -> Bool { @first <= other.first and other.last <= @last }

spec fn holds<T: Equal>(entries: [Dated<T>], value: T, period: Period) -> Bool {
  any entry in entries { entry.value == value and entry.period.covers(period) }
}

// No entry has lost a day.
spec fn grows<T: Equal>(was: [Dated<T>], now: [Dated<T>]) -> Bool {
  was.size <= now.size and every at, entry in was {
    now[at].value == entry.value and now[at].period.covers(entry.period)
  }
}

spec fn has_mixes(plan: Plan, entries: [Dated<Needed>], period: Period) -> Bool {
  any needed: List<Needed> { is_recorded(plan, entries, period, needed) }
}

spec fn is_recorded(
  plan: Plan,
  entries: [Dated<Needed>],
  period: Period,
  needed: [Needed],
) -> Bool {
  settle.keeps_mixes(plan, period.first, needed)
    and every wanted in needed { holds(entries, wanted, period) }
}

proof fn every_day_keeps_mixes(
  plan: Plan,
  found: [Period],
  entries: [Dated<Needed>],
  groups: [Group],
) {
  require are_periods_of(found, plan.offers),
    every period in found { has_mixes(plan, entries, period) }
  require groups.size == entries.size,
    every at, entry in entries {
      groups[at].first == entry.period.first
        and groups[at].last == entry.period.last
        and groups[at].products == entry.value.products
        and plan.offers.get(entry.value.offer)?.deal == groups[at].deal
    }

  claim keeps_mixes(plan, groups)

  prove every day: time.Date {
    are_matched(plan, at => runs(plan, at, day), at => is_written(plan, groups, day, at))
  } by {
    if found.first_where(period => period.first <= day <= period.last) is some(period) {
      prove has_mixes(plan, entries, period) and is_steady(period, plan.offers)
      prove every needed: List<Needed> {
        if is_recorded(plan, entries, period, needed) {
          are_matched(plan, at => runs(plan, at, day), at => is_written(plan, groups, day, at))
        }
      } by {
        match_in_turn(
          plan,
          at => runs(plan, at, day),
          at => runs(plan, at, period.first),
          at => is_kept(plan, period.first, needed, at),
        )
        more_offers_match(
          plan,
          at => is_kept(plan, period.first, needed, at),
          at => is_written(plan, groups, day, at),
        )
        match_in_turn(
          plan,
          at => runs(plan, at, day),
          at => is_kept(plan, period.first, needed, at),
          at => is_written(plan, groups, day, at),
        )
      }
    }
  }
}
