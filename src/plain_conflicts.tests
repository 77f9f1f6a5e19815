import ./deals { Price }
import ./model { crowded_plan, random_plan }
import ./notation
import ./samples {
  bundle, grape, juice_plan, lime, mango, march, offer, orange, pay_for, percent_off,
}
import ./settle { Clash }

test "two equal offers aren't plainly needed, since either could go" {
  equals = [offer(1, pay_for(3, 2), [grape]), offer(2, bundle(3, 16.00), [grape])]
  expect on(juice_plan(equals + [offer(3, percent_off(10), [grape])]), march(1)) == []
}

test "an offer that's only needed when flavors are mixed isn't plainly needed" {
  plan = juice_plan([
    offer(1, pay_for(3, 2), [orange, grape]),
    offer(2, pay_for(2, 1), [orange]),
    offer(3, percent_off(34), [grape]),
  ])
  expect on(plan, march(1)) == [] and settle.day(plan, march(1)).clashes != []
}

test "an offer's basket has the shared product, if its dearest product can carry that" {
  offers = [offer(1, bundle(2, 9.00), [lime, mango, grape]), offer(2, percent_off(10), [lime])]
  lime_prices: List<Price> = [2.00, 1.00]
  baskets = lime_prices.map(price => {
    on(juice_plan(offers, [6.00, 8.00, 7.00, price]), march(1))
      .map(found => notation.items_text(found.first.lines))
  })

  expect baskets == [["1x12 1x14"], ["2x12"]]
}

test "a plain conflict is one that the full search would report too" (seed: u64) {
  plan = each(random_plan(seed, days: 2), crowded_plan(seed, days: 2))
  clashes = settle.day(plan, march(1)).clashes
  for found in on(plan, march(1)) {
    clash = Clash { first: found.first.offer, second: found.second.offer, shared: found.shared }
    expect clashes.has(clash)
  }
}
