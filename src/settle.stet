// Settles one store's offers for one day: which get a group, which are dropped and which conflict.

import time
import ./advantage
import ./deals { Product, Reais }
import ./plan { OfferIndex, Plan }

// An offer that some basket needs, and the products that its group has to hold.
pub data Needed { offer: OfferIndex, products: List<Product> }

// An offer that no basket needs. It's beaten by nothing if it never lowers a shelf price.
pub data Dropped { offer: OfferIndex, beaten_by: List<OfferIndex> }

// Two needed offers that want the same products. The first is a mix-and-match.
pub data Clash { first: OfferIndex, second: OfferIndex, shared: List<Product> }

// The needed offers can be written as groups only if there are no clashes.
pub data Day { needed: List<Needed>, dropped: List<Dropped>, clashes: List<Clash> }

pub fn day(plan: Plan, date: time.Date) -> Day { day_without(plan, date, Set()) }

// The offers that are `gone` have been dropped already, and the rest match them on every basket.
fn day_without(plan: Plan, date: time.Date, gone: Set<OfferIndex>) -> Day {
  // Offers are dropped one at a time, so that two equal ones can't each excuse the other.
  var beaten = copy gone
  for at in mixes_in_turn(plan, date) {
    if not gone.has(at) and is_beaten(plan, date, at, beaten) { beaten.add(at) }
  }

  settled = arrange(plan, date, beaten)
  clash = settled.clashes.first() else return settled

  // An offer in the clash may only be needed because its equal was dropped in its place.
  for at in [clash.first, clash.second] {
    if not is_beaten(plan, date, at, gone) { continue }
    other_way = day_without(plan, date, Set.of(gone.keys() + [at]))
    if other_way.clashes.is_empty() { return other_way }
  }

  settled
}

// Small sets go first, since they're quick to judge and leave the large ones fewer rivals. Later
// offers go before earlier ones, so that the earlier of two equals is kept.
fn mixes_in_turn(plan: Plan, date: time.Date) -> List<OfferIndex> {
  var mixes = List<(Int, OfferIndex)>()
  for at, offer in plan.offers {
    if offer.deal is :mix(mix) and offer.runs_on(date) { mixes.push((mix.size, at)) }
  }

  mixes.sorted_by(((size, at)) => (size, -at)).map(((_, at)) => at)
}

// Whether this is a mix-and-match offer that the day's others match on every basket, with no help
// from those that are gone.
fn is_beaten(plan: Plan, date: time.Date, at: OfferIndex, gone: Set<OfferIndex>) -> Bool {
  :mix(mix) = plan.offers[at].deal else return false
  found = advantage.find(plan, at, mix, other => {
    other != at and plan.offers[other].runs_on(date) and not gone.has(other)
  })

  found is none
}

fn arrange(plan: Plan, date: time.Date, beaten: Set<OfferIndex>) -> Day {
  var needed = List<Needed>(), unneeded = List<OfferIndex>()
  for at, offer in plan.offers {
    if not offer.runs_on(date) { continue }
    products = if beaten.has(at) { [] } else { products_for(plan, date, at) }
    if products.is_empty() {
      unneeded.push(at)
    } else {
      needed.push(Needed { offer: at, products })
    }
  }

  kept = Set.of(needed.map(wanted => wanted.offer))
  dropped = unneeded.map(at => {
    // Only a discount can beat a discount, since one unit never makes a set.
    beaten_by = plan.overlapping(at)
      .filter(other => kept.has(other) and (plan.is_mix(at) or not plan.is_mix(other)))
    Dropped { offer: at, beaten_by }
  })

  Day { clashes: clashes(plan, needed), needed, dropped }
}

// A mix-and-match keeps all its products. A discount keeps those for which it's the best.
fn products_for(plan: Plan, date: time.Date, at: OfferIndex) -> List<Product> {
  products = plan.offers[at].products.keys()
  if plan.is_mix(at) { return products }
  products.filter(product => best_discount(plan, date, product) == at)
}

// Returns the earliest of the discounts that take the most off a product, if any takes something.
fn best_discount(plan: Plan, date: time.Date, product: Product) -> OfferIndex? {
  shelf = plan.price_of(product)
  var best: OfferIndex? = none, lowest: Reais = shelf
  for at in plan.offers_of(product) {
    offer = plan.offers[at]
    if offer.deal is :discount(discount) and offer.runs_on(date) {
      price = discount.unit_price(shelf)
      if price < lowest { (best, lowest) = (some(at), price) }
    }
  }

  best
}

fn clashes(plan: Plan, needed: [Needed]) -> List<Clash> {
  // Two discounts never want the same product, so every clash has a mix-and-match.
  var mixes_of = Map<Product, List<OfferIndex>>()
  for wanted in needed {
    if not plan.is_mix(wanted.offer) { continue }
    for product in wanted.products { mixes_of.get_or_insert(product, []).push(wanted.offer) }
  }

  var shared_by = Map<(OfferIndex, OfferIndex), List<Product>>()
  for wanted in needed {
    for product in wanted.products {
      for mix in mixes_of.get(product) else continue {
        if mix < wanted.offer or not plan.is_mix(wanted.offer) {
          shared_by.get_or_insert((mix, wanted.offer), []).push(product)
        }
      }
    }
  }

  shared_by.map(((first, second), shared) => Clash { first, second, shared })
}
