import ./checkout { Basket, Checkout }
import ./model { crowded_plan, model_price, random_plan }
import ./samples {
  basket, grape, group, juice_plan, mango, march, offer, orange, pay_for, percent_off,
}
import ./settle

test "the baskets show what the old writer got wrong, whichever offer came last" {
  plan = juice_plan([
    offer(1, pay_for(3, 2), [orange, grape, mango]),
    offer(2, percent_off(10), [grape]),
  ])
  mixed = basket(plan, [(2, orange), (1, grape)])
  single = basket(plan, [(1, grape)])
  expect explain(plan, settle.day(plan, march(1))) == [
    Conflict {
      shared: [grape],
      first: Sample { offer: 0, lines: mixed.lines, advertised: 14.00, without_offer: 19.20 },
      second: Sample { offer: 1, lines: single.lines, advertised: 7.20, without_offer: 8.00 },
    },
  ]

  groups = plan.offers.map(each => group(each.id, each.deal, each.products.keys()))
  expect Checkout.ring_up(Checkout.old_write(7, groups), 7, [mixed, single]) == [19.20, 7.20]
  expect Checkout.ring_up(Checkout.old_write(7, groups.reversed()), 7, [mixed, single])
    == [14.00, 8.00]
}

test "each side of a conflict has a basket that would be overcharged" (seed: u64) {
  plan = each(random_plan(seed, days: 2), crowded_plan(seed, days: 2))
  day = settle.day(plan, march(1))
  conflicts = explain(plan, day)
  expect conflicts.size == day.clashes.size

  // A discount's basket is one unit, which the other offer's group would charge in full.
  for at, clash in day.clashes {
    Conflict { shared, first, second } = conflicts[at]
    expect (first.offer, second.offer, shared) == (clash.first, clash.second, clash.shared)
    if plan.is_mix(second.offer) { continue }

    [line] = second.lines else panic("a discount's basket has one line")
    expect shared.has(line.product) and line.count == 1
    exposed = Basket { day: march(1), lines: second.lines }
    expect second.advertised == model_price([plan.offers[second.offer]], exposed)
    expect second.without_offer == model_price([plan.offers[first.offer]], exposed)
  }

  for found in conflicts.flat_map(conflict => [conflict.first, conflict.second]) {
    exposed = Basket { day: march(1), lines: found.lines }
    expect found.advertised == model_price(plan.offers, exposed)
    expect found.advertised < found.without_offer

    others = day.needed
      .filter(needed => needed.offer != found.offer)
      .map(needed => plan.offers[needed.offer])
    if plan.is_mix(found.offer) { expect found.without_offer == model_price(others, exposed) }
  }
}
