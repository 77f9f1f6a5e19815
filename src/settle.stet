// Settles one store's offers for one day: which get a group, which are dropped and which conflict.

import time
import ./advertised { runs }
import ./deals { Price, Product, Reais }
import ./plan { Offer, OfferIndex, Plan }
import ./proofs/buying { match_in_turn, more_offers_match }
import ./receipts { are_matched }
import ./selection { Kept }

// An offer that some basket needs, and the products that its group has to hold.
pub data Needed { offer: OfferIndex, products: List<Product> }

// An offer that no basket needs. It's beaten by nothing if it never lowers a shelf price.
pub data Dropped { offer: OfferIndex, beaten_by: List<OfferIndex> }

// Two needed offers that want the same products. The first is a mix-and-match.
pub data Clash { first: OfferIndex, second: OfferIndex, shared: List<Product> }

// The needed offers can be written as groups only if there are no clashes.
pub data Day { needed: List<Needed>, dropped: List<Dropped>, clashes: List<Clash> }

pub fn day(plan: Plan, date: time.Date) -> Day {
  // No offer goes missing without being reported.
  claim if succeeds {
    every at, offer in plan.offers {
      if offer.runs_on(date) { is_listed(result, at) }
    }
  }

  // Nobody pays more for a discount that's dropped or split.
  claim if succeeds {
    every product, shelf in plan.shelf {
      has_best_discount(plan, date, result.needed, product, shelf)
    }
  }

  // Nobody pays more for a mix-and-match that's dropped, whatever they buy.
  claim if succeeds { keeps_mixes(plan, date, result.needed) }

  // Each clash is between two needed offers that both want all of its products.
  claim if succeeds {
    every clash in result.clashes {
      is_overlap(result.needed, clash.first, clash.second, clash.shared)
    }
  }

  // A needed offer runs that day, and wants only its own products.
  claim if succeeds {
    every wanted in result.needed { is_offered(plan, date, wanted) }
  }

  mixes = selection.of(plan, date)
  settled = arrange(plan, date, mixes)
  if settled.clashes.is_empty() { return settled }

  eased = selection.eased(plan, date, mixes, settled.clashes.flat_map(clash => clash.shared))
  if eased == mixes { settled } else { arrange(plan, date, eased) }
}

pub spec fn keeps_mixes(plan: Plan, date: time.Date, needed: [Needed]) -> Bool {
  are_matched(plan, at => runs(plan, at, date), at => is_kept(plan, date, needed, at))
}

// One of the day's discounts, or a mix-and-match that's needed with all of its products.
pub spec fn is_kept(plan: Plan, date: time.Date, needed: [Needed], at: OfferIndex) -> Bool {
  runs(plan, at, date)
    and (plan.offers[at].deal is :discount(_) or any wanted in needed {
      wanted.offer == at
        and every product in plan.offers[at].products { wanted.products.has(product) }
    })
}

pub spec fn is_offered(plan: Plan, date: time.Date, wanted: Needed) -> Bool {
  runs(plan, wanted.offer, date)
    and every product in wanted.products { plan.offers[wanted.offer].products.has(product) }
}

spec fn is_listed(day: Day, at: OfferIndex) -> Bool {
  (any wanted in day.needed { wanted.offer == at })
    or (any left in day.dropped { left.offer == at })
}

// If any of the day's discounts saves something on this product, a needed one saves as much.
pub spec fn has_best_discount(
  plan: Plan,
  date: time.Date,
  needed: [Needed],
  product: Product,
  shelf: Price,
) -> Bool {
  every offer in plan.offers {
    if discounted(offer, date, product, shelf) is some(price) and price < shelf {
      any at, kept in plan.offers {
        wants(needed, at, product)
          and discounted(kept, date, product, shelf) is some(charged)
          and charged <= price
      }
    }
  }
}

// What a unit costs with this offer, if it's a discount on that product on that day.
pub spec fn discounted(offer: Offer, date: time.Date, product: Product, shelf: Price) -> Reais? {
  :discount(discount) = offer.deal else return none
  if offer.first <= date <= offer.last and offer.products.has(product) {
    discount.unit_price(shelf)
  } else {
    none
  }
}

pub spec fn is_overlap(
  needed: [Needed],
  first: OfferIndex,
  second: OfferIndex,
  shared: [Product],
) -> Bool {
  first != second and shared.size > 0 and every product in shared {
    wants(needed, first, product) and wants(needed, second, product)
  }
}

spec fn wants(needed: [Needed], at: OfferIndex, product: Product) -> Bool {
  any wanted in needed { wanted.offer == at and wanted.products.has(product) }
}

fn arrange(plan: Plan, date: time.Date, mixes: Kept) -> Day {
  proved require selection.is_enough(plan, date, mixes)
  claim keeps_mixes(plan, date, result.needed)
  claim every at, offer in plan.offers {
    if offer.runs_on(date) { is_listed(result, at) }
  }

  claim every product, shelf in plan.shelf {
    has_best_discount(plan, date, result.needed, product, shelf)
  }

  claim every clash in result.clashes {
    is_overlap(result.needed, clash.first, clash.second, clash.shared)
  }

  claim every wanted in result.needed { is_offered(plan, date, wanted) }

  var needed = List<Needed>(), unneeded = List<OfferIndex>()
  for at, offer in plan.offers {
    invariant every wanted in needed { is_offered(plan, date, wanted) }
    invariant every done in 0..at {
      if plan.offers[done].runs_on(date) {
        (any wanted in needed { wanted.offer == done }) or unneeded.has(done)
      }
    }

    invariant every product, shelf in plan.shelf {
      if best_discount(plan, date, product, shelf) is some(best) and best < at {
        wants(needed, best, product)
      }
    }

    invariant every done in 0..at {
      if selection.is_selected(plan, date, mixes, done)
          and not plan.offers[done].products.is_empty() {
        is_kept(plan, date, needed, done)
      }
    }

    if not offer.runs_on(date) { continue }
    products = if plan.is_mix(at) and not mixes.has(at) { [] } else { products_for(plan, date, at) }
    if products.is_empty() {
      unneeded.push(at)
    } else {
      needed.push(Needed { offer: at, products })
    }
  }

  proof more_offers_match(
    plan,
    at => selection.is_selected(plan, date, mixes, at),
    at => is_kept(plan, date, needed, at),
  )
  proof match_in_turn(
    plan,
    at => runs(plan, at, date),
    at => selection.is_selected(plan, date, mixes, at),
    at => is_kept(plan, date, needed, at),
  )

  kept = Set.of(needed.map(wanted => wanted.offer))
  dropped = unneeded.map(at => {
    // Only a discount can beat a discount, since one unit never makes a set.
    beaten_by = plan.overlapping(at)
      .filter(other => kept.has(other) and (plan.is_mix(at) or not plan.is_mix(other)))
    Dropped { offer: at, beaten_by }
  })

  Day { clashes: clashes(plan, needed), needed, dropped }
}

// A mix-and-match keeps all its products. A discount keeps those for which it's the best.
pub fn products_for(plan: Plan, date: time.Date, at: OfferIndex) -> List<Product> {
  claim every product in result { plan.offers[at].products.has(product) }
  claim if plan.is_mix(at) {
    every product in plan.offers[at].products { result.has(product) }
  }

  claim every product, shelf in plan.shelf {
    if best_discount(plan, date, product, shelf) == at { result.has(product) }
  }

  products = plan.offers[at].products.keys()
  if plan.is_mix(at) { return products }

  var best_for = List<Product>()
  for turn, product in products {
    invariant every done in products[..turn] {
      if plan.shelf.get(done) is some(shelf) and best_discount(plan, date, done, shelf) == at {
        best_for.has(done)
      }
    }

    if best_discount(plan, date, product, plan.price_of(product)) == at { best_for.push(product) }
  }

  best_for
}

// Returns the earliest of the discounts that take the most off a product, if any takes something.
fn best_discount(plan: Plan, date: time.Date, product: Product, shelf: Price) -> OfferIndex? {
  claim if result is some(best) {
    best < plan.offers.size and discounted(plan.offers[best], date, product, shelf) is not none
  }

  claim every offer in plan.offers {
    if discounted(offer, date, product, shelf) is some(price) and price < shelf {
      result is some(best)
        and discounted(plan.offers[best], date, product, shelf) is some(lowest)
        and lowest <= price
    }
  }

  var best: OfferIndex? = none, lowest: Reais = shelf
  named = plan.offers_of(product)
  for turn, at in named {
    invariant match best {
      some(found) =>
        found < plan.offers.size and discounted(plan.offers[found], date, product, shelf) == lowest
      none => lowest == shelf
    }

    invariant every done in 0..turn {
      if discounted(plan.offers[named[done]], date, product, shelf) is some(price) {
        lowest <= price
      }
    }

    offer = plan.offers[at]
    if offer.deal is :discount(discount) and offer.runs_on(date) {
      price = discount.unit_price(shelf)
      if price < lowest { (best, lowest) = (some(at), price) }
    }
  }

  best
}

pub fn clashes(plan: Plan, needed: [Needed]) -> List<Clash> {
  claim every clash in result { is_overlap(needed, clash.first, clash.second, clash.shared) }

  // Two discounts never want the same product, so every clash has a mix-and-match.
  var mixes_of = Map<Product, List<OfferIndex>>()
  for wanted in needed {
    invariant are_wanted(plan, needed, mixes_of)

    if not plan.is_mix(wanted.offer) { continue }
    for product in wanted.products {
      invariant are_wanted(plan, needed, mixes_of)

      mixes_of.get_or_insert(product, []).push(wanted.offer)
    }
  }

  var shared_by = Map<(OfferIndex, OfferIndex), List<Product>>()
  for wanted in needed {
    invariant are_overlaps(needed, shared_by)

    for product in wanted.products {
      for mix in mixes_of.get(product) else continue {
        if mix < wanted.offer or not plan.is_mix(wanted.offer) {
          shared_by.get_or_insert((mix, wanted.offer), []).push(product)
        }
      }
    }
  }

  shared_by.map(((first, second), shared) => Clash { first, second, shared })
}

spec fn are_wanted(plan: Plan, needed: [Needed], mixes_of: Map<Product, List<OfferIndex>>) -> Bool {
  every product, mixes in mixes_of {
    every mix in mixes {
      plan.offers.get(mix)?.deal is some(:mix(_)) and wants(needed, mix, product)
    }
  }
}

spec fn are_overlaps(
  needed: [Needed],
  shared_by: Map<(OfferIndex, OfferIndex), List<Product>>,
) -> Bool {
  every pair, shared in shared_by { is_overlap(needed, pair.0, pair.1, shared) }
}
