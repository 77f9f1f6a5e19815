import ./model { all_baskets, model_price, random_plan }
import ./samples {
  basket, bundle, grape, juice_plan, mango, march, offer, orange, pay_for, percent_off,
}

test "a customer gets the better of overlapping offers, but not both on one unit" {
  plan = juice_plan([
    offer(1, pay_for(3, 2), [orange, grape, mango]),
    offer(2, percent_off(10), [grape], last: 3),
  ])
  expect price(plan, basket(plan, [(1, grape)])) == 7.20
  expect price(plan, basket(plan, [(2, orange), (1, grape)])) == 14.00
  expect price(plan, basket(plan, [(3, orange), (1, grape)])) == 19.20
  expect price(plan, basket(plan, [(1, grape)], day: 4)) == 8.00
  expect price(plan, basket(plan, [(3, grape)], day: 8)) == 24.00
  expect price(plan, basket(plan, [])) == 0.00
}

test "a large basket is shared between sets of different sizes" {
  plan = juice_plan([offer(1, bundle(12, 48.00), [orange]), offer(2, bundle(5, 22.00), [orange])])
  expect price(plan, basket(plan, [(1000, orange)])) == 4008.00  // 83 dozen, and 4 alone.
  expect price(plan, basket(plan, [(1001, orange)])) == 4006.00  // 83 dozen, and a set of 5.
}

test "the price is the lowest of all the ways to use the offers" (seed: u64) {
  plan = random_plan(seed, days: 2)
  for each in all_baskets(plan, march(1), most_units: 5) {
    expect price(plan, each) == model_price(plan.offers, each)
  }
}
