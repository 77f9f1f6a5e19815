// What head office has planned for one store.

import time
import ./checkout { Line }
import ./deals { Count, Deal, OfferId, Price, Product, Store }

pub data Offer {
  id: OfferId,
  name: Text,
  deal: Deal,
  products: Set<Product>,
  first: time.Date,
  last: time.Date,
} where first <= last

pub fn Offer.runs_on(self, day: time.Date) -> Bool { @first <= day <= @last }

// An offer's position in its plan.
pub type OfferIndex = Size

pub type Plan {
  pub readonly store: Store,
  pub readonly shelf: Map<Product, Price>,
  pub readonly offers: List<Offer>,  // Each has just the products that the store sells.
  pub readonly offers_by_product: Map<Product, List<OfferIndex>>,
}

pub fn Plan.new(store: Store, take shelf: Map<Product, Price>, take offers: List<Offer>) -> Plan {
  // Each offer keeps its terms, and every one of its products that the store sells.
  claim result.store == store and result.offers.size == (old offers).size
  claim every at, planned in old offers { is_local(result.offers[at], planned, old shelf) }

  var offers_by_product = Map<Product, List<OfferIndex>>()
  for at, edit offer in offers {
    offer.products.retain(product => shelf.has(product))
    for product in offer.products { offers_by_product.get_or_insert(product, []).push(at) }
  }

  Plan { store, shelf, offers, offers_by_product }
}

spec fn is_local(offer: Offer, planned: Offer, shelf: Map<Product, Price>) -> Bool {
  (offer.id, offer.deal, offer.first, offer.last)
      == (planned.id, planned.deal, planned.first, planned.last)
    and every product: Product {
      offer.products.has(product) == (planned.products.has(product) and shelf.has(product))
    }
}

// The offers that name a product, on any day, in the order of the plan.
pub fn Plan.offers_of(self, product: Product) -> [OfferIndex] {
  if @offers_by_product.get(product) is some(found) { found } else { [] }
}

pub fn Plan.price_of(self, product: Product) -> Price {
  @shelf.get(product) else panic("the store sells every product of its offers")
}

pub fn Plan.line(self, product: Product, count: Count) -> Line {
  Line { product, count, shelf: @price_of(product) }
}

pub fn Plan.is_mix(self, at: OfferIndex) -> Bool { @offers[at].deal is :mix(_) }

// The other offers that share a product with this one, on any day, in the order of the plan.
pub fn Plan.overlapping(self, at: OfferIndex) -> List<OfferIndex> {
  var others = Set<OfferIndex>()
  for product in @offers[at].products { others.extend(@offers_of(product)) }
  others.keys().filter(other => other != at).sorted()
}
