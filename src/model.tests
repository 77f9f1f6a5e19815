// Small random plans, and a slow, obvious price to judge them by. The price is written from the
// words of README.md, and calls none of the program's code.

import random
import time
import ./checkout { Basket, Line }
import ./deals { Deal, OfferId, Price, Product, Reais }
import ./plan { Offer, Plan }
import ./samples { bundle, juice_plan, offer, orange, pay_for, percent_off, special }
import ./settle

pub const product_count = 4
pub const largest_set = 4

// Offers run between March 1 and `days`. There are few values of everything, so that overlaps and
// ties are common.
pub fn random_plan(seed: u64, days: Int = 1) -> Plan {
  var rng = random.new(seed), prices = List<Price>(), offers = List<Offer>()
  for _ in 0..product_count {
    prices.push(Reais.units(100 * (1 + rng.below(6)) - rng.below(2)))
  }

  for id in 1..=1 + rng.below(5) {
    members = 1 + rng.below((1 << product_count) - 1)
    var products = List<Product>()
    for at in 0..product_count {
      if ((members >> at) & 1) == 1 { products.push(orange + at) }
    }

    (a, b) = (1 + rng.below(days), 1 + rng.below(days))
    offers.push(offer(id, random_deal(edit rng), products, min(a, b), max(a, b)))
  }

  juice_plan(offers, prices)
}

fn random_deal(edit rng: random.Rng) -> Deal {
  size = 2 + rng.below(largest_set - 1)
  match rng.below(6) {
    0 => percent_off([10, 25, 34, 50, 70][rng.below(5)])
    1 => special(Reais.units(100 * (1 + rng.below(5))))
    2 | 3 => pay_for(size, 1 + rng.below(size - 1))
    else => bundle(size, Reais.units(100 * size * (1 + rng.below(4))))
  }
}

pub const largest_crowded_set = 3

// Six to twelve offers on neighbors among four to eight products, so that a day often has several
// conflicts. Some products are too cheap for a bundle to help, and an offer often repeats the one
// before it on nearly the same products, so that there's often a choice of which to drop.
pub fn crowded_plan(seed: u64, days: Int = 1) -> Plan {
  var rng = random.new(seed), prices = List<Price>(), offers = List<Offer>()
  for _ in 0..4 + rng.below(5) {
    prices.push(if rng.below(2) == 0 { 2.00 } else { 8.00 })
  }

  deals = [
    percent_off(10),
    special(5.50),
    special(7.00),
    pay_for(2, 1),
    pay_for(3, 2),
    bundle(2, 8.00),
    bundle(2, 11.00),
    bundle(2, 11.00),
    bundle(2, 11.00),
    bundle(3, 16.00),
    bundle(3, 18.00),
  ]
  var deal = deals[0], middle = 0
  for id in 1..=6 + rng.below(7) {
    if rng.below(5) < 3 {
      (deal, middle) = (deals[rng.below(deals.size)], rng.below(prices.size))
    }

    var products: List<Product> = [orange + middle]
    for at in [middle - 1, middle + 1] {
      if 0 <= at < prices.size and rng.below(2) == 0 { products.push(orange + at) }
    }

    (a, b) = (1 + rng.below(days), 1 + rng.below(days))
    offers.push(offer(id, deal, products, min(a, b), max(a, b)))
  }

  rng.shuffle(edit offers)
  juice_plan(offers, prices)
}

fn centavos(edit rng: random.Rng, low: Int, high: Int) -> Price {
  Price.of(Reais.units(low + rng.below(high - low))) else panic("fits")
}

fn close_mix(edit rng: random.Rng, size: Int) -> Deal {
  if rng.below(3) == 0 {
    return bundle(size, centavos(edit rng, 150 * size, 450 * size))
  }

  pay_for(size, max(1, size - 1 - rng.below(2)))
}

// The first offer is on five products of similar price, and has many rivals that come close to it.
pub fn close_contest(edit rng: random.Rng) -> Plan {
  flavors: List<Product> = [11, 12, 13, 14, 15]
  size = 2 + rng.below(4)
  var offers: List<Offer> = [offer(1, close_mix(edit rng, size), flavors)]
  for id in 2..4 + rng.below(5) {
    rival_size = 2 + rng.below(3)
    deal = match rng.below(4) {
      0 => percent_off(10 + rng.below(50))
      1 => special(centavos(edit rng, 200, 500))
      else => close_mix(edit rng, rival_size)
    }

    offers.push(offer(id, deal, flavors.filter(_ => rng.below(2) == 0)))
  }

  juice_plan(offers, flavors.map(_ => centavos(edit rng, 300, 700)))
}

// Each has the offer that gives way, and then the winner. The offers are ranked at random, so that
// there's no circle, and about half of the plans have every pair decided.
pub fn random_decisions(plan: Plan, seed: u64) -> Set<(OfferId, OfferId)> {
  var rng = random.new(~seed), ranked = plan.offers.map(each => each.id)
  var decided = Set<(OfferId, OfferId)>()
  rng.shuffle(edit ranked)
  is_complete = rng.below(2) == 0
  for at, loser in ranked {
    for winner in ranked[at + 1..] {
      if is_complete or rng.below(4) > 0 { decided.add((loser, winner)) }
    }
  }

  decided
}

// `lost` has each offer that gave way, its winner and a product that it lost.
pub data Rounds { left: List<Offer>, lost: List<(OfferId, OfferId, Product)> }

// The rounds of giving way, as NOTES.md describes them. Each round's conflicts are found by the
// program, from a plan that has only what's left, and settle.tests judges those.
pub fn model_rounds(plan: Plan, day: time.Date, decided: Set<(OfferId, OfferId)>) -> Rounds {
  var left = copy plan.offers, lost = List<(OfferId, OfferId, Product)>()
  loop {
    var conflicts = List<(OfferId, OfferId, List<Product>)>()
    for clash in settle.day(Plan.new(plan.store, plan.shelf, left), day).clashes {
      (one, other) = (left[clash.first].id, left[clash.second].id)
      if decided.has((one, other)) { conflicts.push((one, other, clash.shared)) }
      if decided.has((other, one)) { conflicts.push((other, one, clash.shared)) }
    }

    if conflicts.is_empty() { return Rounds { left, lost } }

    for (loser, winner, shared) in conflicts {
      if conflicts.any(another => another.0 == winner) { continue }
      planned = plan.offers.first_where(each => each.id == loser) else panic("it's in the plan")
      products = if planned.deal is :mix(_) { planned.products.keys() } else { shared }
      for product in products { lost.push((loser, winner, product)) }
    }

    for edit each in left {
      id = each.id
      each.products.retain(product => not lost.any(one => one.0 == id and one.2 == product))
    }

    left.retain(each => not each.products.is_empty())
  }
}

// Every basket of the plan's products that has up to this many units.
pub fn all_baskets(plan: Plan, day: time.Date, most_units: Int) -> List<Basket> {
  var baskets: List<Basket> = [Basket { day, lines: [] }]
  for product, shelf in plan.shelf {
    for smaller in copy baskets {
      for count in 1..=most_units - smaller.lines.sum(line => Int(line.count)) {
        baskets.push(Basket { day, lines: smaller.lines + [Line { product, count, shelf }] })
      }
    }
  }

  baskets
}

// Each two offers that are plainly needed for the same products on a day, with those products. A
// pair is listed both ways round.
pub fn plain_overlaps(plan: Plan, day: time.Date) -> List<(OfferId, OfferId, List<Product>)> {
  running = plan.offers.filter(each => each.first <= day and day <= each.last)
  wanted = running.map(each => plainly_needed_for(plan, running, each))
  var overlaps = List<(OfferId, OfferId, List<Product>)>()
  for at, one in running {
    for other_at, other in running {
      shared = wanted[at].filter(product => wanted[other_at].has(product)).sorted()
      if at != other_at and not shared.is_empty() { overlaps.push((one.id, other.id, shared)) }
    }
  }

  overlaps
}

fn plainly_needed_for(plan: Plan, running: [Offer], judged: Offer) -> List<Product> {
  products = judged.products.keys()
  if judged.deal is :mix(mix) {
    others = running.filter(each => each.id != judged.id)
    is_needed = products.any(product => {
      set = List.filled(mix.size, Unit { product, centavos: plan.price_of(product).units })
      cheapest(running, set) < cheapest(others, set)
    })

    return if is_needed { products } else { [] }
  }

  products.filter(product => {
    unit = Unit { product, centavos: plan.price_of(product).units }
    lowest = cheapest(running, [unit])
    lowest < unit.centavos
      and running.first_where(each => offer_price(each, [unit]) == lowest)?.id == judged.id
  })
}

type Unit { product: Product, centavos: Int }

// Tries every way to share the basket's units among the offers.
pub fn model_price(offers: [Offer], basket: Basket) -> Reais {
  var units = List<Unit>()
  for line in basket.lines {
    units.grow_by(line.count, Unit { product: line.product, centavos: line.shelf.units })
  }

  running = offers.filter(each => each.first <= basket.day and basket.day <= each.last)
  Reais.units(cheapest(running, units))
}

fn cheapest(offers: [Offer], units: [Unit]) -> Int {
  first = units.first() else return 0
  var best = first.centavos + cheapest(offers, units[1..])

  // Each odd number picks the first unit and some of the others.
  for picks in 1..(1 << units.size) by 2 {
    var picked = List<Unit>(), rest = List<Unit>()
    for at, unit in units {
      if ((picks >> at) & 1) == 1 { picked.push(unit) } else { rest.push(unit) }
    }

    if offers.filter_map(each => offer_price(each, picked)).min() is some(price) {
      best = min(best, price + cheapest(offers, rest))
    }
  }

  best
}

// What an offer charges for exactly these units, if it applies to them.
fn offer_price(applied: Offer, units: [Unit]) -> Int? {
  size = if applied.deal is :mix(mix) { mix.size } else { 1 }
  if units.size != size or units.any(unit => not applied.products.has(unit.product)) { return none }

  prices = units.map(unit => unit.centavos).sorted()
  match applied.deal {
    :discount(:percent_off(percent)) => prices[0] - (prices[0] * percent).ceil_div(100)
    :discount(:special(price)) => price.units
    :mix(mix) => match mix.charge {
      :pay_for(paid) => prices[size - paid..].sum()
      :bundle(price) => price.units
    }
  }
}
