// Small random plans, and a slow, obvious price to judge them by. The price is written from the
// words of README.md, and calls none of the program's code.

import random
import time
import ./checkout { Basket, Line }
import ./deals { Deal, Price, Product, Reais }
import ./plan { Offer, Plan }
import ./samples { bundle, juice_plan, offer, orange, pay_for, percent_off, special }

pub const product_count = 4
pub const largest_set = 4

// Offers run between March 1 and `days`. There are few values of everything, so that overlaps and
// ties are common.
pub fn random_plan(seed: u64, days: Int = 1) -> Plan {
  var rng = random.new(seed), prices = List<Price>(), offers = List<Offer>()
  for _ in 0..product_count {
    prices.push(Reais.units(100 * (1 + rng.below(6)) - rng.below(2)))
  }

  for id in 1..=1 + rng.below(5) {
    members = 1 + rng.below((1 << product_count) - 1)
    var products = List<Product>()
    for at in 0..product_count {
      if ((members >> at) & 1) == 1 { products.push(orange + at) }
    }

    (a, b) = (1 + rng.below(days), 1 + rng.below(days))
    offers.push(offer(id, random_deal(edit rng), products, min(a, b), max(a, b)))
  }

  juice_plan(offers, prices)
}

fn random_deal(edit rng: random.Rng) -> Deal {
  size = 2 + rng.below(largest_set - 1)
  match rng.below(6) {
    0 => percent_off([10, 25, 34, 50, 70][rng.below(5)])
    1 => special(Reais.units(100 * (1 + rng.below(5))))
    2 | 3 => pay_for(size, 1 + rng.below(size - 1))
    else => bundle(size, Reais.units(100 * size * (1 + rng.below(4))))
  }
}

// Every basket of the plan's products that has up to this many units.
pub fn all_baskets(plan: Plan, day: time.Date, most_units: Int) -> List<Basket> {
  var baskets: List<Basket> = [Basket { day, lines: [] }]
  for product, shelf in plan.shelf {
    for smaller in copy baskets {
      for count in 1..=most_units - smaller.lines.sum(line => Int(line.count)) {
        baskets.push(Basket { day, lines: smaller.lines + [Line { product, count, shelf }] })
      }
    }
  }

  baskets
}

type Unit { product: Product, centavos: Int }

// Tries every way to share the basket's units among the offers.
pub fn model_price(offers: [Offer], basket: Basket) -> Reais {
  var units = List<Unit>()
  for line in basket.lines {
    units.grow_by(line.count, Unit { product: line.product, centavos: line.shelf.units })
  }

  running = offers.filter(each => each.first <= basket.day and basket.day <= each.last)
  Reais.units(cheapest(running, units))
}

fn cheapest(offers: [Offer], units: [Unit]) -> Int {
  first = units.first() else return 0
  var best = first.centavos + cheapest(offers, units[1..])

  // Each odd number picks the first unit and some of the others.
  for picks in 1..(1 << units.size) by 2 {
    var picked = List<Unit>(), rest = List<Unit>()
    for at, unit in units {
      if ((picks >> at) & 1) == 1 { picked.push(unit) } else { rest.push(unit) }
    }

    if offers.filter_map(each => offer_price(each, picked)).min() is some(price) {
      best = min(best, price + cheapest(offers, rest))
    }
  }

  best
}

// What an offer charges for exactly these units, if it applies to them.
fn offer_price(applied: Offer, units: [Unit]) -> Int? {
  size = if applied.deal is :mix(mix) { mix.size } else { 1 }
  if units.size != size or units.any(unit => not applied.products.has(unit.product)) { return none }

  prices = units.map(unit => unit.centavos).sorted()
  match applied.deal {
    :discount(:percent_off(percent)) => prices[0] - (prices[0] * percent).ceil_div(100)
    :discount(:special(price)) => price.units
    :mix(mix) => match mix.charge {
      :pay_for(paid) => prices[size - paid..].sum()
      :bundle(price) => price.units
    }
  }
}
