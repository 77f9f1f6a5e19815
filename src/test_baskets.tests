import ./checkout { Checkout, Group }
import ./file_format
import ./model { model_price, random_plan }
import ./samples { grape, group, juice_plan, lime, mango, offer, orange, pay_for, percent_off }

fn passes(groups: [Group]) -> Bool {
  tests = generate(juice_plan([
    offer(1, pay_for(3, 2), [orange, grape, mango]),
    offer(2, percent_off(10), [lime]),
  ]))
  Checkout.ring_up(file_format.encode(7, groups), 7, tests.map(each => each.basket))
    == tests.map(each => each.advertised)
}

test "the baskets catch a group that's missing, split, mispriced or off by a day" {
  flavors = [orange, grape, mango]
  juice = group(1, pay_for(3, 2), flavors)
  limes = group(2, percent_off(10), [lime])
  expect passes([juice, limes])

  expect not passes([each(juice, limes)])
  expect not passes([group(1, juice.deal, [orange, grape]), group(1, juice.deal, [mango]), limes])
  expect not passes([group(1, pay_for(3, 1), flavors), limes])
  expect not passes([juice, group(2, percent_off(11), [lime])])

  (first, last) = each((0, 7), (2, 7), (1, 6), (1, 8))
  expect not passes([group(1, juice.deal, flavors, first, last), limes])
  expect not passes([juice, group(2, limes.deal, [lime], first, last)])
}

test "each basket has the model's price" (seed: u64) {
  plan = random_plan(seed, days: 3)
  for each in generate(plan) {
    if each.basket.lines.sum(line => Int(line.count)) > 5 { continue }  // The model is exponential.
    expect each.advertised == model_price(plan.offers, each.basket)
  }
}
