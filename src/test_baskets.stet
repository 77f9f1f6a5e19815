// Makes the baskets that a file is tested with. They come from the plan and not from the groups, so
// that they can catch a group that's missing or has the wrong days.

import time
import ./advertised
import ./checkout { Basket, Line }
import ./deals { Product, Reais }
import ./plan { Offer, Plan }

pub data TestBasket { basket: Basket, advertised: Reais }

// Every product on offer is bought alone, on both sides of each day that its offers change. In a
// mix-and-match it's also bought with the next product, which links them all in a ring.
pub fn generate(plan: Plan) -> List<TestBasket> {
  var baskets = List<Basket>()
  for product, _ in plan.offers_by_product {
    for day in days_of_change(plan, product) {
      baskets.push(Basket { day, lines: [plan.line(product, 1)] })
    }
  }

  for offer in plan.offers {
    :mix(mix) = offer.deal else continue
    products = offer.products.keys()
    edges = edge_days(offer)
    for at, product in products {
      partner = products[(at + 1) % products.size]
      for day in days_of_change(plan, product) {
        if not (offer.runs_on(day) or edges.has(day)) { continue }
        for lines in sets(plan, mix.size, product, partner) { baskets.push(Basket { day, lines }) }
      }
    }
  }

  baskets.map(basket => TestBasket { basket, advertised: advertised.price(plan, basket) })
}

// A set of one product, a mixed set, and two sets with a unit left over.
fn sets(plan: Plan, size: Int, product: Product, partner: Product) -> List<List<Line>> {
  [
    [plan.line(product, size)],
    [plan.line(product, size - 1), plan.line(partner, 1)],
    [plan.line(product, size + 1), plan.line(partner, size)],
  ]
}

fn days_of_change(plan: Plan, product: Product) -> Set<time.Date> {
  Set.of(plan.offers_of(product).flat_map(at => edge_days(plan.offers[at])))
}

// The first and last days, and those just outside them, if the calendar has any.
fn edge_days(offer: Offer) -> List<time.Date> {
  [
    offer.first.plus_days(-1),
    some(offer.first),
    some(offer.last),
    offer.last.plus_days(1),
  ].filter_map(day => day)
}
