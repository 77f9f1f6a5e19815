import ./checkout { Checkout, Group }
import ./file_format
import ./model { model_price, random_plan }
import ./samples {
  during, grape, group, juice_plan, lime, mango, offer, orange, pay_for, percent_off,
}

fn passes(groups: [Group]) -> Bool {
  tests = generate(juice_plan([
    offer(1, pay_for(3, 2), [orange, grape, mango]),
    offer(2, percent_off(10), [lime]),
  ]))
  Checkout.ring_up(file_format.encode(7, groups), 7, tests.map(each => each.basket))
    == tests.map(each => each.advertised)
}

test "the baskets catch a group that's missing, split, mispriced or off by a day" {
  flavors = [orange, grape, mango]
  juice = group(1, pay_for(3, 2), flavors)
  limes = group(2, percent_off(10), [lime])
  expect passes([juice, limes])

  expect not passes([each(juice, limes)])
  expect not passes([group(1, juice.deal, [orange, grape]), group(1, juice.deal, [mango]), limes])
  expect not passes([group(1, pay_for(3, 1), flavors), limes])
  expect not passes([juice, group(2, percent_off(11), [lime])])

  (first, last) = each((0, 7), (2, 7), (1, 6), (1, 8))
  expect not passes([group(1, juice.deal, flavors, first, last), limes])
  expect not passes([juice, group(2, limes.deal, [lime], first, last)])
}

test "the baskets catch a withdrawal that's ignored, or off by a day" {
  plan = juice_plan([
    offer(1, pay_for(3, 2), [orange, grape], 1, 20),
    offer(2, percent_off(10), [mango, lime], 1, 20),
  ])
  tests = generate(plan, [
    during(5, 9, Withdrawal { offer: 0, winner: 1, part: :whole }),
    during(12, 16, Withdrawal { offer: 1, winner: 0, part: :products([lime]) }),
  ])
  (mix_slip, discount_slip) = (each(0..=5), each(0..=5))
  slips = [(0, 0), (-1, 0), (1, 0), (0, -1), (0, 1), (4, -1)]
  (mix_ends, mix_returns) = (4 + slips[mix_slip].0, 10 + slips[mix_slip].1)
  (lime_ends, lime_returns) = (11 + slips[discount_slip].0, 17 + slips[discount_slip].1)
  file = file_format.encode(7, [
    group(1, pay_for(3, 2), [orange, grape], 1, mix_ends),
    group(1, pay_for(3, 2), [orange, grape], mix_returns, 20),
    group(2, percent_off(10), [mango], 1, 20),
    group(2, percent_off(10), [lime], 1, lime_ends),
    group(2, percent_off(10), [lime], lime_returns, 20),
  ])
  totals = Checkout.ring_up(file, 7, tests.map(tested => tested.basket))
  expect (totals == tests.map(tested => tested.advertised))
    == (mix_slip == 0 and discount_slip == 0)
}

test "each basket has the model's price" (seed: u64) {
  plan = random_plan(seed, days: 3)
  for each in generate(plan) {
    if each.basket.lines.sum(line => Int(line.count)) > 5 { continue }  // The model is exponential.
    expect each.advertised == model_price(plan.offers, each.basket)
  }
}
