import ./model { all_baskets, largest_set, model_price, random_plan }
import ./plan { Offer }
import ./samples {
  bundle, grape, juice_plan, lime, mango, march, offer, orange, pay_for, percent_off, special,
}

fn settled(offers: [Offer]) -> Day { day(juice_plan(copy offers), march(1)) }

test "three for two on juice clashes with a discount on one flavor" {
  juice = offer(1, pay_for(3, 2), [orange, grape, mango])
  flavor = offer(2, percent_off(10), [grape, lime])
  expect settled([juice, flavor]).clashes == [Clash { first: 0, second: 1, shared: [grape] }]
  expect settled([flavor, juice]).clashes == [Clash { first: 1, second: 0, shared: [grape] }]
}

test "mix-and-match offers clash even if their deals are the same" {
  offers = [offer(1, pay_for(2, 1), [orange, grape]), offer(2, pay_for(2, 1), [grape, mango])]
  expect settled(offers).clashes == [Clash { first: 0, second: 1, shared: [grape] }]
}

test "discounts are split by product, and the earlier wins a tie" {
  expect settled([
    offer(1, percent_off(25), [orange, grape, mango]),
    offer(2, special(4.50), [orange, grape, lime]),
    offer(3, percent_off(10), [mango]),
  ])
    == Day {
      needed: [
        Needed { offer: 0, products: [orange, mango] },
        Needed { offer: 1, products: [grape] },
      ],
      dropped: [Dropped { offer: 2, beaten_by: [0] }],
      clashes: [],
    }
}

test "of two equal offers, one is kept" {
  expect settled([offer(1, pay_for(3, 2), [grape]), offer(2, bundle(3, 16.00), [grape])]) == Day {
    needed: [Needed { offer: 0, products: [grape] }],
    dropped: [Dropped { offer: 1, beaten_by: [0] }],
    clashes: [],
  }
}

test "an offer that saves nothing is dropped, and clashes with nothing" {
  expect settled([
    offer(1, pay_for(3, 2), [grape]),
    offer(2, special(8.00), [grape]),
    offer(3, pay_for(2, 1), [999]),
  ])
    == Day {
      needed: [Needed { offer: 0, products: [grape] }],
      dropped: [Dropped { offer: 1, beaten_by: [] }, Dropped { offer: 2, beaten_by: [] }],
      clashes: [],
    }
}

test "nobody pays more for what was dropped or split" (seed: u64) {
  plan = random_plan(seed, days: 2)
  kept = day(plan, march(1)).needed.map(needed => {
    Offer { ..plan.offers[needed.offer], products: Set.of(needed.products) }
  })

  for basket in all_baskets(plan, march(1), most_units: largest_set + 1) {
    expect model_price(kept, basket) == model_price(plan.offers, basket)
  }
}

// Lime is too cheap for either bundle to help it, so the two are equal, but only one is in the way.
test "of two equal offers, the one that would clash is dropped" {
  wide = offer(1, bundle(2, 11.00), [grape, lime])
  narrow = offer(2, bundle(2, 11.00), [grape])
  limes = offer(3, percent_off(10), [lime])
  result = settled(each([wide, narrow, limes], [narrow, wide, limes]))
  expect result.clashes == []
  expect result.needed.map(needed => needed.products) == [[grape], [lime]]
}

// Whether the checkout is always right with just these mix-and-match offers, each of them whole,
// and with the discounts on all other products.
fn is_workable(plan: Plan, mixes: [Offer]) -> Bool {
  grouped = mixes.flat_map(mix => mix.products.keys())
  taken = Set.of(grouped)
  if taken.size < grouped.size { return false }

  discounts = plan.offers
    .filter(other => other.deal is :discount(_))
    .map(other => Offer { ..other, products: other.products.difference(taken) })
  all_baskets(plan, march(1), most_units: largest_set)
    .all(basket => model_price(discounts + mixes, basket) == model_price(plan.offers, basket))
}

test "there's a clash only if no choice of whole offers would work" (seed: u64) {
  plan = random_plan(seed)
  var choices: List<List<Offer>> = [[]]
  for mix in plan.offers.filter(other => other.deal is :mix(_)) {
    choices += choices.map(choice => choice + [mix])
  }

  expect day(plan, march(1)).clashes.is_empty() == choices.any(choice => is_workable(plan, choice))
}
