// Proves that what's settled for a period's first day holds in the groups on each of its days.

part of schedule

// Each day of an offer is in some period, and no offer begins or ends inside one.
spec fn are_periods_of(found: [Period], offers: [Offer]) -> Bool {
  every period in found { is_steady(period, offers) } and every offer in offers {
    every day: time.Date {
      if offer.first <= day <= offer.last {
        any period in found {
          offer.first <= period.first <= day <= period.last <= offer.last
        }
      }
    }
  }
}

spec fn are_in_order(found: [Period]) -> Bool {
  every j in 0..found.size {
    every i in 0..j { found[i].last < found[j].first }
  }
}

spec fn is_steady(period: Period, offers: [Offer]) -> Bool {
  every offer in offers {
    offer.last < period.first
      or period.last < offer.first
      or (offer.first <= period.first and period.last <= offer.last)
  }
}

// What `keeps_discounts` says, of one period, before the entries are made into groups.
spec fn has_discounts(plan: Plan, entries: [Dated<Needed>], period: Period) -> Bool {
  every offer in plan.offers {
    every product, shelf in plan.shelf {
      if discounted(offer, period.first, product, shelf) is some(price) and price < shelf {
        any entry in entries {
          entry.period.covers(period)
            and entry.value.products.has(product)
            and plan.offers.get(entry.value.offer)?.deal is some(:discount(kept))
            and kept.unit_price(shelf) <= price
        }
      }
    }
  }
}

spec fn Period.covers(self, other: Period) -> Bool { @first <= other.first and other.last <= @last }

spec fn holds<T: Equal>(entries: [Dated<T>], value: T, period: Period) -> Bool {
  any entry in entries { entry.value == value and entry.period.covers(period) }
}

// No entry has lost a day.
spec fn grows<T: Equal>(was: [Dated<T>], now: [Dated<T>]) -> Bool {
  was.size <= now.size and every at, entry in was {
    now[at].value == entry.value and now[at].period.covers(entry.period)
  }
}

// No entry has gained a day, but for these values in this period.
spec fn adds_only<T: Equal>(was: [Dated<T>], now: [Dated<T>], period: Period, values: [T]) -> Bool {
  every at, entry in now {
    every day: time.Date {
      if entry.period.first <= day <= entry.period.last {
        (period.first <= day <= period.last and values.has(entry.value))
          or (at < was.size
            and was[at].value == entry.value
            and was[at].period.first <= day <= was[at].period.last)
      }
    }
  }
}

spec fn has_mixes(plan: Plan, entries: [Dated<Needed>], period: Period) -> Bool {
  any needed: List<Needed> { is_recorded(plan, entries, period, needed) }
}

spec fn is_recorded(
  plan: Plan,
  entries: [Dated<Needed>],
  period: Period,
  needed: [Needed],
) -> Bool {
  settle.keeps_mixes(plan, period.first, needed)
    and every wanted in needed { holds(entries, wanted, period) }
}

spec fn is_left_during(
  left: Plan,
  plan: Plan,
  withdrawn: [Dated<Withdrawal>],
  period: Period,
) -> Bool {
  every day: time.Date {
    if period.first <= day <= period.last { is_left_on(left, plan, withdrawn, day) }
  }
}

spec fn are_within(withdrawn: [Dated<Withdrawal>], found: [Period]) -> Bool {
  every one in withdrawn {
    every day: time.Date {
      if one.period.first <= day <= one.period.last {
        any period in found { period.first <= day <= period.last }
      }
    }
  }
}

// A period's withdrawals say what's left on its own days, and change no other's.
proof fn period_is_added(
  plan: Plan,
  found: [Period],
  at: Size,
  lefts: [Plan],
  left: Plan,
  added: [Withdrawal],
  was: [Dated<Withdrawal>],
  now: [Dated<Withdrawal>],
) {
  require at < found.size, lefts.size == at, are_in_order(found), is_left(left, plan, added)
  require are_within(was, found[..at]),
    every done in 0..at { is_left_during(lefts[done], plan, was, found[done]) }
  require grows(was, now),
    adds_only(was, now, found[at], added),
    every one in added { holds(now, one, found[at]) }
  claim are_within(now, found[..at + 1])
  claim every done in 0..at { is_left_during(lefts[done], plan, now, found[done]) }
  claim is_left_during(left, plan, now, found[at])

  prove every day: time.Date {
    every offer: OfferIndex {
      every product: Product {
        takes_on(now, day, offer, product)
          == (takes_on(was, day, offer, product)
            or (found[at].first <= day <= found[at].last and takes(added, offer, product)))
      }
    }
  }

  prove every one in was {
    every day: time.Date {
      if one.period.first <= day <= one.period.last { day < found[at].first }
    }
  }
}

proof fn period_is_called_for(
  plan: Plan,
  decided: Decided,
  period: Period,
  added: [Withdrawal],
  was: [Dated<Withdrawal>],
  now: [Dated<Withdrawal>],
) {
  require is_steady(period, plan.offers),
    are_called_for(plan, decided, was),
    adds_only(was, now, period, added)
  require every one in added { giving_way.is_called_for(plan, period.first, decided, one) }
  claim are_called_for(plan, decided, now)
}

spec fn are_groups_of(groups: [Group], plan: Plan, entries: [Dated<Needed>]) -> Bool {
  groups.size == entries.size and every at, entry in entries {
    groups[at].first == entry.period.first
      and groups[at].last == entry.period.last
      and groups[at].products == entry.value.products
      and plan.offers.get(entry.value.offer)?.deal == groups[at].deal
  }
}

proof fn every_day_keeps_prices(
  plan: Plan,
  found: [Period],
  lefts: [Plan],
  entries: [Dated<Needed>],
  withdrawn: [Dated<Withdrawal>],
  groups: [Group],
) {
  require are_periods_of(found, plan.offers),
    lefts.size == found.size,
    are_groups_of(groups, plan, entries),
    are_within(withdrawn, found)
  require every at, period in found { has_discounts(lefts[at], entries, period) }
  require every at, period in found { has_mixes(lefts[at], entries, period) }
  require every at, period in found { is_left_during(lefts[at], plan, withdrawn, period) }
  claim keeps_prices(plan, withdrawn, groups)

  prove every day: time.Date { keeps_prices_on(plan, withdrawn, groups, day) } by {
    if found.find_where(period => period.first <= day <= period.last) is some(at) {
      prove is_left_on(lefts[at], plan, withdrawn, day)
      day_keeps_prices(lefts[at], found[at], entries, groups, day)
    } else {
      // No offer runs that day.
      prove every offer in plan.offers { not offer.runs_on(day) }
    }
  }
}

proof fn day_keeps_prices(
  plan: Plan,
  period: Period,
  entries: [Dated<Needed>],
  groups: [Group],
  day: time.Date,
) {
  require period.first <= day <= period.last,
    is_steady(period, plan.offers),
    are_groups_of(groups, plan, entries)
  require has_discounts(plan, entries, period), has_mixes(plan, entries, period)
  claim keeps_discounts(plan, groups, day)
  claim keeps_mixes(plan, groups, day)

  prove every needed: List<Needed> {
    if is_recorded(plan, entries, period, needed) { keeps_mixes(plan, groups, day) }
  } by {
    match_in_turn(
      plan,
      at => runs(plan, at, day),
      at => runs(plan, at, period.first),
      at => is_kept(plan, period.first, needed, at),
    )
    more_offers_match(
      plan,
      at => is_kept(plan, period.first, needed, at),
      at => is_written(plan, groups, day, at),
    )
    match_in_turn(
      plan,
      at => runs(plan, at, day),
      at => is_kept(plan, period.first, needed, at),
      at => is_written(plan, groups, day, at),
    )
  }
}

// Cutting a schedule's groups makes nobody pay more.
pub proof fn pieces_keep_prices(
  plan: Plan,
  withdrawn: [Dated<Withdrawal>],
  groups: [Group],
  pieces: [Group],
) {
  require keeps_prices(plan, withdrawn, groups), is_cut_from(pieces, groups)
  claim keeps_prices(plan, withdrawn, pieces)

  prove every day: time.Date {
    every left: Plan {
      if keeps_discounts(left, groups, day) and keeps_mixes(left, groups, day) {
        keeps_discounts(left, pieces, day) and keeps_mixes(left, pieces, day)
      }
    }
  } by {
    pieces_keep_day(left, groups, pieces, day)
  }
}

proof fn pieces_keep_day(plan: Plan, groups: [Group], pieces: [Group], day: time.Date) {
  require keeps_discounts(plan, groups, day),
    keeps_mixes(plan, groups, day),
    is_cut_from(pieces, groups)
  claim keeps_discounts(plan, pieces, day)
  claim keeps_mixes(plan, pieces, day)

  more_offers_match(
    plan,
    at => is_written(plan, groups, day, at),
    at => is_written(plan, pieces, day, at),
  )
  match_in_turn(
    plan,
    at => runs(plan, at, day),
    at => is_written(plan, groups, day, at),
    at => is_written(plan, pieces, day, at),
  )
}
