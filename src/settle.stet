// Settles one store's offers for one day: which get a group, which are dropped and which conflict.

import time
import ./deals { Product, Reais }
import ./plan { OfferIndex, Plan }
import ./selection { Kept }

// An offer that some basket needs, and the products that its group has to hold.
pub data Needed { offer: OfferIndex, products: List<Product> }

// An offer that no basket needs. It's beaten by nothing if it never lowers a shelf price.
pub data Dropped { offer: OfferIndex, beaten_by: List<OfferIndex> }

// Two needed offers that want the same products. The first is a mix-and-match.
pub data Clash { first: OfferIndex, second: OfferIndex, shared: List<Product> }

// The needed offers can be written as groups only if there are no clashes.
pub data Day { needed: List<Needed>, dropped: List<Dropped>, clashes: List<Clash> }

pub fn day(plan: Plan, date: time.Date) -> Day {
  mixes = selection.of(plan, date)
  settled = arrange(plan, date, mixes)
  if settled.clashes.is_empty() { return settled }

  eased = selection.eased(plan, date, mixes, settled.clashes.flat_map(clash => clash.shared))
  if eased == mixes { settled } else { arrange(plan, date, eased) }
}

fn arrange(plan: Plan, date: time.Date, mixes: Kept) -> Day {
  var needed = List<Needed>(), unneeded = List<OfferIndex>()
  for at, offer in plan.offers {
    if not offer.runs_on(date) { continue }
    products = if plan.is_mix(at) and not mixes.has(at) { [] } else { products_for(plan, date, at) }
    if products.is_empty() {
      unneeded.push(at)
    } else {
      needed.push(Needed { offer: at, products })
    }
  }

  kept = Set.of(needed.map(wanted => wanted.offer))
  dropped = unneeded.map(at => {
    // Only a discount can beat a discount, since one unit never makes a set.
    beaten_by = plan.overlapping(at)
      .filter(other => kept.has(other) and (plan.is_mix(at) or not plan.is_mix(other)))
    Dropped { offer: at, beaten_by }
  })

  Day { clashes: clashes(plan, needed), needed, dropped }
}

// A mix-and-match keeps all its products. A discount keeps those for which it's the best.
fn products_for(plan: Plan, date: time.Date, at: OfferIndex) -> List<Product> {
  products = plan.offers[at].products.keys()
  if plan.is_mix(at) { return products }
  products.filter(product => best_discount(plan, date, product) == at)
}

// Returns the earliest of the discounts that take the most off a product, if any takes something.
fn best_discount(plan: Plan, date: time.Date, product: Product) -> OfferIndex? {
  shelf = plan.price_of(product)
  var best: OfferIndex? = none, lowest: Reais = shelf
  for at in plan.offers_of(product) {
    offer = plan.offers[at]
    if offer.deal is :discount(discount) and offer.runs_on(date) {
      price = discount.unit_price(shelf)
      if price < lowest { (best, lowest) = (some(at), price) }
    }
  }

  best
}

fn clashes(plan: Plan, needed: [Needed]) -> List<Clash> {
  // Two discounts never want the same product, so every clash has a mix-and-match.
  var mixes_of = Map<Product, List<OfferIndex>>()
  for wanted in needed {
    if not plan.is_mix(wanted.offer) { continue }
    for product in wanted.products { mixes_of.get_or_insert(product, []).push(wanted.offer) }
  }

  var shared_by = Map<(OfferIndex, OfferIndex), List<Product>>()
  for wanted in needed {
    for product in wanted.products {
      for mix in mixes_of.get(product) else continue {
        if mix < wanted.offer or not plan.is_mix(wanted.offer) {
          shared_by.get_or_insert((mix, wanted.offer), []).push(product)
        }
      }
    }
  }

  shared_by.map(((first, second), shared) => Clash { first, second, shared })
}
