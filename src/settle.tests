import random
import ./deals { Deal, Price, SetSize }
import ./model {
  all_baskets, crowded_plan, largest_crowded_set, largest_set, model_price, random_plan,
}
import ./plan { Offer }
import ./samples {
  basket, beer_offers, beer_plan, beer_prices, beers, bundle, grape, juice_plan, lime, mango, march,
  offer, orange, pay_for, percent_off, special,
}

fn settled(offers: [Offer]) -> Day { day(juice_plan(copy offers), march(1)) }

test "three for two on juice clashes with a discount on one flavor" {
  juice = offer(1, pay_for(3, 2), [orange, grape, mango])
  flavor = offer(2, percent_off(10), [grape, lime])
  expect settled([juice, flavor]).clashes == [Clash { first: 0, second: 1, shared: [grape] }]
  expect settled([flavor, juice]).clashes == [Clash { first: 1, second: 0, shared: [grape] }]
}

test "mix-and-match offers clash even if their deals are the same" {
  offers = [offer(1, pay_for(2, 1), [orange, grape]), offer(2, pay_for(2, 1), [grape, mango])]
  expect settled(offers).clashes == [Clash { first: 0, second: 1, shared: [grape] }]
}

test "discounts are split by product, and the earlier wins a tie" {
  expect settled([
    offer(1, percent_off(25), [orange, grape, mango]),
    offer(2, special(4.50), [orange, grape, lime]),
    offer(3, percent_off(10), [mango]),
  ])
    == Day {
      needed: [
        Needed { offer: 0, products: [orange, mango] },
        Needed { offer: 1, products: [grape] },
      ],
      dropped: [Dropped { offer: 2, beaten_by: [0] }],
      clashes: [],
    }
}

test "of two equal offers, one is kept" {
  expect settled([offer(1, pay_for(3, 2), [grape]), offer(2, bundle(3, 16.00), [grape])]) == Day {
    needed: [Needed { offer: 0, products: [grape] }],
    dropped: [Dropped { offer: 1, beaten_by: [0] }],
    clashes: [],
  }
}

test "an offer that saves nothing is dropped, and clashes with nothing" {
  expect settled([
    offer(1, pay_for(3, 2), [grape]),
    offer(2, special(8.00), [grape]),
    offer(3, pay_for(2, 1), [999]),
  ])
    == Day {
      needed: [Needed { offer: 0, products: [grape] }],
      dropped: [Dropped { offer: 1, beaten_by: [] }, Dropped { offer: 2, beaten_by: [] }],
      clashes: [],
    }
}

test "nobody pays more for what was dropped or split" (seed: u64) {
  plan = random_plan(seed, days: 2)
  kept = day(plan, march(1)).needed.map(needed => {
    Offer { ..plan.offers[needed.offer], products: Set.of(needed.products) }
  })

  for basket in all_baskets(plan, march(1), most_units: largest_set + 1) {
    expect model_price(kept, basket) == model_price(plan.offers, basket)
  }
}

// Lime is too cheap for either bundle to help it, so the two are equal, but only one is in the way.
test "of two equal offers, the one that would clash is dropped" {
  wide = offer(1, bundle(2, 11.00), [grape, lime])
  narrow = offer(2, bundle(2, 11.00), [grape])
  limes = offer(3, percent_off(10), [lime])
  result = settled(each([wide, narrow, limes], [narrow, wide, limes]))
  expect result.clashes == []
  expect result.needed.map(needed => needed.products) == [[grape], [lime]]
}

// Twelve beers of nine brands always have two pairs, so the brands' offers beat both of the others.
test "two large offers that are both beaten are dropped, whichever comes first" {
  large: List<Deal> = [pay_for(12, 10), pay_for(12, 11)]
  result = day(beer_plan(each(large, large.reversed()), pay_for(2, 1), brands: 9), march(1))
  expect result.dropped.map(dropped => dropped.offer) == [0, 1] and result.clashes == []
}

// The model can't judge large sets, so these plans are built from their answer. Each brand has a
// small offer. A large set can leave only so many units of each brand outside the small sets, so an
// offer that gives no more units away than the rest would earn is always beaten.
test "a fair plan is settled, however its beaten large offers overlap" (seed: u64) {
  var rng = random.new(seed)
  (brands, small) = if rng.below(2) == 0 { (6 + rng.below(4), 2) } else { (4, 3) }
  prices = beer_prices(4 * brands, _ => 300 + rng.below(200))
  var offers = beer_offers([], pay_for(small, small - 1), brands)
  for id in brands + 1..=brands + 2 + rng.below(3) {
    size: SetSize = [12, 12, 15][rng.below(3)]
    free = 1 + rng.below((size - brands * (small - 1)).ceil_div(small))
    most_beers = beers(4 * brands).filter(_ => rng.below(4) > 0)
    offers.push(offer(id, pay_for(size, size - free), most_beers))
  }

  rng.shuffle(edit offers)
  result = day(juice_plan(offers, prices), march(1))
  expect result.clashes == []
  expect result.needed.map(needed => Int(offers[needed.offer].id)).sorted()
    == List.filled_by(brands, brand => 1 + brand)
}

// Whether the checkout is always right with just these mix-and-match offers, each of them whole,
// and with the discounts on all other products.
fn is_workable(plan: Plan, mixes: [Offer]) -> Bool {
  grouped = mixes.flat_map(mix => mix.products.keys())
  taken = Set.of(grouped)
  if taken.size < grouped.size { return false }

  discounts = plan.offers
    .filter(other => other.deal is :discount(_))
    .map(other => Offer { ..other, products: other.products.difference(taken) })
  all_baskets(plan, march(1), most_units: largest_set)
    .all(basket => model_price(discounts + mixes, basket) == model_price(plan.offers, basket))
}

test "there's a clash only if no choice of whole offers would work" (seed: u64) {
  plan = random_plan(seed)
  var choices: List<List<Offer>> = [[]]
  for mix in plan.offers.filter(other => other.deal is :mix(_)) {
    choices += choices.map(choice => choice + [mix])
  }

  expect day(plan, march(1)).clashes.is_empty() == choices.any(choice => is_workable(plan, choice))
}

test "a clash that can be avoided isn't reported beside one that can't" {
  equals: List<Offer> = [
    offer(1, bundle(2, 11.00), [grape, lime]),
    offer(2, bundle(2, 11.00), [grape]),
  ]
  limes: List<Offer> = [offer(3, percent_off(10), [lime])]
  real: List<Offer> = [offer(4, pay_for(3, 2), [orange, mango]), offer(5, percent_off(10), [mango])]
  offers = each(equals + limes + real, real + equals + limes, limes + real + equals.reversed())
  expect settled(offers).clashes.map(clash => clash.shared) == [[mango]]
}

test "a clash is reported just where it's real, if its offer has a narrower equal" {
  expect settled([
    offer(1, bundle(2, 11.00), [grape, lime]),
    offer(2, bundle(2, 11.00), [grape]),
    offer(3, percent_off(10), [lime]),
    offer(4, percent_off(10), [grape]),
  ]).clashes == [Clash { first: 1, second: 3, shared: [grape] }]
}

// Either bundle could go, but not both.
test "one clash is reported if avoiding it would only cause another" {
  plan = juice_plan(
    [
      offer(1, bundle(2, 11.00), [grape, lime]),
      offer(2, bundle(2, 11.00), [grape, mango]),
      offer(3, percent_off(10), [lime, mango]),
    ],
    [6.00, 8.00, 2.00, 2.00],
  )
  expect day(plan, march(1)).clashes == [Clash { first: 0, second: 2, shared: [lime] }]
}

test "if one offer of a clash has no better equal, the other's is tried" {
  plan = juice_plan(
    [
      offer(1, bundle(2, 11.00), [grape, lime]),
      offer(2, bundle(2, 11.00), [orange, lime]),
      offer(3, bundle(2, 11.00), [grape, mango]),
      offer(4, bundle(2, 11.00), [orange]),
      offer(5, percent_off(10), [mango]),
    ],
    [8.00, 8.00, 2.00, 2.00],
  )
  expect day(plan, march(1)).needed.map(needed => needed.offer) == [0, 3, 4]
}

test "forty avoidable clashes don't have to be tried in every combination" {
  var offers = List<Offer>(), prices = List<Price>()
  for aisle in 0..40 {
    (dear, cheap, id) = (orange + 2 * aisle, orange + 2 * aisle + 1, 4 * aisle)
    prices.extend([8.00, 2.00])
    offers.push(offer(id + 1, bundle(2, 11.00), [dear, cheap]))
    offers.push(offer(id + 2, bundle(2, 11.00), [dear]))
    offers.push(offer(id + 3, percent_off(10), [cheap]))
    offers.push(offer(id + 4, percent_off(10), [dear], first: if aisle == 39 { 1 } else { 2 }))
  }

  expect day(juice_plan(offers, prices), march(1)).clashes
    == [Clash { first: 157, second: 159, shared: [orange + 78] }]
}

test "one offer comes back in place of several that equal it together" {
  pairs: List<Offer> = [
    offer(1, pay_for(2, 1), [orange, grape]),
    offer(2, pay_for(2, 1), [grape, mango]),
    offer(3, pay_for(2, 1), [mango, orange]),
  ]
  result = settled(pairs + [offer(4, pay_for(2, 1), [orange, grape, mango])])
  expect result.needed == [Needed { offer: 3, products: [orange, grape, mango] }]
}

test "an offer that doesn't run that day can't come back to avoid a clash" {
  result = settled([
    offer(1, bundle(2, 11.00), [grape, lime]),
    offer(2, bundle(2, 11.00), [grape], first: 2),
    offer(3, percent_off(10), [lime]),
  ])
  expect result.clashes == [Clash { first: 0, second: 2, shared: [lime] }]
}

// How many groups too many each product is in, if these mix-and-match offers are kept whole. One
// unit never makes a set, so a product that's cheaper alone always needs a group for its discount.
fn excess_groups(plan: Plan, mixes: [Offer]) -> List<Int> {
  plan.shelf.map((product, shelf) => {
    is_discounted = model_price(plan.offers, basket(plan, [(1, product)])) < shelf
    max(mixes.count(mix => mix.products.has(product)) + Int(is_discounted) - 1, 0)
  })
}

// Sets a day of a crowded plan against every choice of whole offers, and returns it.
fn checked_day(plan: Plan) -> Day {
  found = day(plan, march(1))
  baskets = all_baskets(plan, march(1), most_units: largest_crowded_set)
  prices = baskets.map(each => model_price(plan.offers, each))

  // Nobody pays more for what was dropped.
  groups = found.needed.map(needed => {
    Offer { ..plan.offers[needed.offer], products: Set.of(needed.products) }
  })

  expect baskets.map(each => model_price(groups, each)) == prices

  // Somebody would pay more without any one of the groups.
  for left_out in groups {
    others = groups.filter(group => group.id != left_out.id)
    expect any at, each in baskets { model_price(others, each) > prices[at] }
  }

  // Each two groups that share products are reported once, with just those products.
  var overlaps = List<(Int, Int, List<Product>)>()
  for at, one in groups {
    for other in groups[at + 1..] {
      shared = one.products.intersection(other.products).keys().sorted()
      if not shared.is_empty() {
        overlaps.push((min(one.id, other.id), max(one.id, other.id), shared))
      }
    }
  }

  reported = found.clashes.map(clash => {
    (one, other) = (plan.offers[clash.first].id, plan.offers[clash.second].id)
    (min(one, other), max(one, other), clash.shared.sorted())
  })

  expect reported.sorted() == overlaps.sorted()

  // Any choice that eases one of those, and makes no other worse, overcharges some basket.
  excess = excess_groups(plan, groups.filter(group => group.deal is :mix(_)))
  discounts = plan.offers.filter(other => other.deal is :discount(_))
  var choices: List<List<Offer>> = [[]]
  for mix in plan.offers.filter(other => other.deal is :mix(_)) {
    choices += choices.map(choice => choice + [mix]).filter(choice => {
      after = excess_groups(plan, choice)
      every at in 0..excess.size { after[at] <= excess[at] }
    })
  }

  for choice in choices {
    if excess_groups(plan, choice) == excess { continue }
    expect any at, each in baskets { model_price(discounts + choice, each) > prices[at] }
  }

  found
}

test "on a crowded day, every clash is reported, and each one is real" (seed: u64) {
  _ = checked_day(crowded_plan(seed, days: each(1, 2)))
}

// Two clashes that have no offer in common.
fn has_separate_clashes(found: Day) -> Bool {
  any one in found.clashes {
    any other in found.clashes {
      Set.of([one.first, one.second, other.first, other.second]).size == 4
    }
  }
}

// The counts keep the plans from drifting into ones that would pass whatever the search did.
test "the same holds on many days that have separate clashes, or one that can be avoided" {
  set_time_limit(120s)
  var separate = 0, partly_avoided = 0
  for seed in 0..3000 {
    plan = crowded_plan(u64(seed), days: 1 + seed % 2)
    found = checked_day(plan)
    first_try = arrange(plan, march(1), selection.of(plan, march(1)))
    if has_separate_clashes(found) { separate += 1 }
    if not found.clashes.is_empty() and found != first_try { partly_avoided += 1 }
  }

  expect separate > 400 and partly_avoided > 30
}
