// The gate that a file has to pass. It trusts nothing about how the groups were made, and only this
// module can create a Release.

import time
import ./checkout { BadFile, Basket, Checkout, Group }
import ./cutting { MaxProducts }
import ./deals { OfferId, Product, Reais, Store }
import ./file_format
import ./plan { Offer, Plan }
import ./schedule { Dated, Period }
import ./test_baskets { TestBasket }
import ./withdrawals { Withdrawal }

pub type Release {
  pub readonly store: Store,
  pub readonly file: List<u8>,
  pub readonly basket_count: Size,
  pub readonly withdrawal_count: Size,
}

pub data Mismatch { expected: TestBasket, charged: Reais }

// Head office's own baskets can be mispriced, and a mix-and-match can be too long, since it's never
// cut. Anything else here would be a bug.
pub type Refusal =
  | product_in_two_groups
  | not_as_offered
  | too_long(Set<OfferId>)
  | unreadable(BadFile)
  | mispriced(List<Mismatch>)

// The groups have to be in order of first day. `given` has head office's own test baskets. The rest
// are generated here, so that no caller can leave them out.
pub fn approve(
  plan: Plan,
  groups: [Group],
  given: [TestBasket],
  withdrawn: [Dated<Withdrawal>] = [],
  max_products: MaxProducts? = none,
) -> Release {
  claim if succeeds { result.store == plan.store }
  claim if succeeds { result.file == file_format.encode(plan.store, groups) }

  // No product belongs to two groups on one day.
  claim if succeeds { is_exclusive(groups) }

  // Each group keeps to an offer's deal, days and products, and a mix-and-match is whole.
  claim if succeeds {
    every group in groups {
      any offer in plan.offers { keeps_to(group, offer) }
    }
  }

  // No group has a product on a day that it was withdrawn from that offer.
  claim if succeeds {
    every group in groups { leaves_out(group, plan, withdrawn) }
  }

  // No group is over the limit, and the limit refuses nothing else.
  claim if succeeds {
    every group in groups { cutting.fits(group, max_products) }
  }

  claim if fails Refusal.too_long(_) {
    any group in groups { not cutting.fits(group, max_products) }
  }

  // The checkout has read these very bytes, and charged the advertised price for every one of head
  // office's baskets and every generated one.
  claim if succeeds {
    any Checkout.ring_up(file, store, baskets) returned totals {
      file == result.file
        and store == plan.store
        and are_charged(given + test_baskets.generate(plan, withdrawn), baskets, totals)
    }
  }

  if not has_one_group_a_day(groups) { fail Refusal.product_in_two_groups }
  if not are_as_offered(groups, plan.offers) { fail Refusal.not_as_offered }
  if has_withdrawn(groups, plan, withdrawn) { fail Refusal.not_as_offered }
  if max_products is some(limit) {
    long = groups.filter(group => group.products.size > limit)
    if not long.is_empty() {
      fail Refusal.too_long(Set.of(long.map(group => group.offer)))
    }
  }

  file = file_format.encode(plan.store, groups)
  tests = given + test_baskets.generate(plan, withdrawn)
  totals = Checkout.ring_up(file, plan.store, tests.map(tested => tested.basket)) catch e {
    fail Refusal.unreadable(e)
  }

  mismatches = find_mismatches(tests, totals)
  if not mismatches.is_empty() { fail Refusal.mispriced(mismatches) }
  Release { store: plan.store, file, basket_count: tests.size, withdrawal_count: withdrawn.size }
}

spec fn are_charged(tests: [TestBasket], baskets: [Basket], totals: [Reais]) -> Bool {
  baskets.size == tests.size and totals.size == tests.size and every at, expected in tests {
    baskets[at] == expected.basket and totals[at] == expected.advertised
  }
}

fn find_mismatches(tests: [TestBasket], totals: [Reais]) -> List<Mismatch> {
  require totals.size == tests.size
  claim result.is_empty() == every at in 0..tests.size { totals[at] == tests[at].advertised }

  var mismatches = List<Mismatch>()
  for at, expected in tests {
    charged = totals[at]
    if charged != expected.advertised { mismatches.push(Mismatch { expected, charged }) }
  }

  mismatches
}

// Of two groups that have the same product, one ends before the other begins.
pub spec fn is_exclusive(groups: [Group]) -> Bool {
  every later in 0..groups.size {
    every earlier in 0..later {
      every product in groups[later].products {
        if groups[earlier].products.has(product) { groups[earlier].last < groups[later].first }
      }
    }
  }
}

fn has_one_group_a_day(groups: [Group]) -> Bool {
  claim if result { is_exclusive(groups) }

  var taken_until = Map<Product, time.Date>()
  for at, group in groups {
    invariant every earlier in 0..at {
      every product in groups[earlier].products {
        taken_until.get(product) is some(last) and groups[earlier].last <= last
      }
    }

    if not reserve(edit taken_until, group) { return false }
  }

  true
}

// Takes a group's products until its last day, unless one is still taken on its first.
fn reserve(edit taken_until: Map<Product, time.Date>, group: Group) -> Bool {
  claim if result {
    every product in group.products {
      taken_until.get(product) == group.last
        and if (old taken_until).get(product) is some(last) { last < group.first }
    }
  }

  claim every other: Product {
    if not group.products.has(other) { taken_until.get(other) == (old taken_until).get(other) }
  }

  for product in group.products {
    if taken_until.get(product) is some(last) and group.first <= last { return false }
  }

  for product in group.products { taken_until[product] = group.last }
  true
}

pub spec fn keeps_to(group: Group, offer: Offer) -> Bool {
  group.offer == offer.id
    and group.deal == offer.deal
    and offer.first <= group.first
    and group.last <= offer.last
    and every product in group.products { offer.products.has(product) }
    and if offer.deal is :mix(_) {
      every product in offer.products { group.products.has(product) }
    }
}

fn are_as_offered(groups: [Group], offers: [Offer]) -> Bool {
  claim if result {
    every group in groups {
      any offer in offers { keeps_to(group, offer) }
    }
  }

  var position = Map<OfferId, Size>()
  for at, offer in offers { position[offer.id] = at }

  for group in groups {
    at = position.get(group.offer) else return false
    if not is_as_offered(group, offers[at]) { return false }
  }

  true
}

fn is_as_offered(group: Group, offer: Offer) -> Bool {
  claim result == keeps_to(group, offer)

  if group.offer != offer.id or group.deal != offer.deal { return false }
  if group.first < offer.first or offer.last < group.last { return false }

  products = Set.of(group.products)
  offer.products.has_all(products)
    and (offer.deal is not :mix(_) or products.has_all(offer.products))
}

pub spec fn leaves_out(group: Group, plan: Plan, withdrawn: [Dated<Withdrawal>]) -> Bool {
  every one in withdrawn {
    if plan.offers.get(one.value.offer)?.id == group.offer {
      one.period.last < group.first
        or group.last < one.period.first
        or every product in group.products { not one.value.part.covers(product) }
    }
  }
}

// Whether any group gives a deal on a product and a day that its offer was withdrawn from.
fn has_withdrawn(groups: [Group], plan: Plan, withdrawn: [Dated<Withdrawal>]) -> Bool {
  claim result or every group in groups { leaves_out(group, plan, withdrawn) }

  // A wide offer may have thousands of withdrawals, and be cut into thousands of groups.
  lost = days_lost(plan, withdrawn)
  groups.any(group => {
    is_lost(lost, group, none) or group.products.any(product => is_lost(lost, group, product))
  })
}

// The days on which an offer lost a product. With no product, it was withdrawn whole.
type DaysLost = Map<(OfferId, Product?), List<Period>>

fn days_lost(plan: Plan, withdrawn: [Dated<Withdrawal>]) -> DaysLost {
  claim every one in withdrawn { is_listed(result, plan, one) }

  var lost = DaysLost()
  for at, one in withdrawn {
    invariant every done in 0..at { is_listed(lost, plan, withdrawn[done]) }

    id = plan.offers[one.value.offer].id
    match one.value.part {
      :whole => lost.get_or_insert((id, none), []).push(one.period)
      :products(listed) => for turn, product in listed {
        invariant every done in 0..at { is_listed(lost, plan, withdrawn[done]) }
        invariant every done in 0..turn { has_period(lost, id, listed[done], one.period) }

        lost.get_or_insert((id, product), []).push(one.period)
      }
    }
  }

  lost
}

spec fn is_listed(lost: DaysLost, plan: Plan, one: Dated<Withdrawal>) -> Bool {
  plan.offers.get(one.value.offer) is some(offer) and match one.value.part {
    :whole => has_period(lost, offer.id, none, one.period)
    :products(listed) => every product in listed { has_period(lost, offer.id, product, one.period) }
  }
}

spec fn has_period(lost: DaysLost, id: OfferId, product: Product?, period: Period) -> Bool {
  lost.get((id, product)) is some(periods) and periods.has(period)
}

fn is_lost(lost: DaysLost, group: Group, product: Product?) -> Bool {
  periods = lost.get((group.offer, product)) else return false
  periods.any(period => period.first <= group.last and group.first <= period.last)
}
