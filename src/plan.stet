// What head office has planned for one store.

import time
import ./checkout { Line }
import ./deals { Count, Deal, OfferId, Price, Product, Store }

pub data Offer {
  id: OfferId,
  name: Text,
  deal: Deal,
  products: Set<Product>,
  first: time.Date,
  last: time.Date,
} where first <= last

pub fn Offer.runs_on(self, day: time.Date) -> Bool { @first <= day <= @last }

// An offer's position in its plan.
pub type OfferIndex = Size

pub type Plan {
  pub readonly store: Store,
  pub readonly shelf: Map<Product, Price>,
  pub readonly offers: List<Offer>,  // Each has just the products that the store sells.
  pub readonly offers_by_product: Map<Product, List<OfferIndex>>,
}
  claim every offer in @offers {
    every product in offer.products { @shelf.has(product) }
  }

  // The index lists just the offers that name each product, once each and in order. The groups, the
  // advertised price and the test baskets all read it, so none of them would notice a slip here.
  claim every product: Product {
    lists_offers(listed(@offers_by_product, product), @offers, product)
  }

spec fn listed(index: Map<Product, List<OfferIndex>>, product: Product) -> [OfferIndex] {
  if index.get(product) is some(found) { found } else { [] }
}

spec fn lists_offers(found: [OfferIndex], offers: [Offer], product: Product) -> Bool {
  every at in found { at < offers.size and offers[at].products.has(product) }
    and every at in 0..offers.size {
      if offers[at].products.has(product) { found.has(at) }
    }
    and every j in 0..found.size {
      every i in 0..j { found[i] < found[j] }
    }
}

pub fn Plan.new(store: Store, take shelf: Map<Product, Price>, take offers: List<Offer>) -> Plan {
  claim result.store == store and result.shelf == old shelf

  // Each offer keeps its terms, and every one of its products that the store sells.
  claim result.offers.size == (old offers).size
  claim every at, planned in old offers { is_local(result.offers[at], planned, old shelf) }

  for edit offer in offers { offer.products.retain(product => shelf.has(product)) }
  Plan { store, shelf, offers_by_product: index_of(offers), offers }
}

fn index_of(offers: [Offer]) -> Map<Product, List<OfferIndex>> {
  claim every product: Product { lists_offers(listed(result, product), offers, product) }

  var index = Map<Product, List<OfferIndex>>()
  for at, offer in offers {
    invariant every product: Product { lists_offers(listed(index, product), offers[..at], product) }

    add_offer(edit index, offer.products, at)
  }

  index
}

fn add_offer(edit index: Map<Product, List<OfferIndex>>, products: Set<Product>, at: OfferIndex) {
  claim every product: Product {
    listed(index, product)
      == listed(old index, product) + if products.has(product) { [at] } else { [] }
  }

  for product in products { index.get_or_insert(product, []).push(at) }
}

pub spec fn is_local(offer: Offer, planned: Offer, shelf: Map<Product, Price>) -> Bool {
  (offer.id, offer.name, offer.deal, offer.first, offer.last)
      == (planned.id, planned.name, planned.deal, planned.first, planned.last)
    and every product: Product {
      offer.products.has(product) == (planned.products.has(product) and shelf.has(product))
    }
}

// The offers that name a product, on any day, in the order of the plan.
pub fn Plan.offers_of(self, product: Product) -> [OfferIndex] {
  claim lists_offers(result, @offers, product)

  if @offers_by_product.get(product) is some(found) { found } else { [] }
}

pub fn Plan.price_of(self, product: Product) -> Price {
  claim @shelf.get(product) == result

  @shelf.get(product) else panic("the store sells every product of its offers")
}

pub fn Plan.line(self, product: Product, count: Count) -> Line {
  Line { product, count, shelf: @price_of(product) }
}

pub fn Plan.is_mix(self, at: OfferIndex) -> Bool { @offers[at].deal is :mix(_) }

// The other offers that share a product with this one, on any day, in the order of the plan.
pub fn Plan.overlapping(self, at: OfferIndex) -> List<OfferIndex> {
  claim every other: OfferIndex {
    result.has(other)
      == (other != at
        and other < @offers.size
        and any product in @offers[at].products { @offers[other].products.has(product) })
  }

  products = @offers[at].products
  var others = Set<OfferIndex>()
  for product in products {
    invariant every other: OfferIndex {
      others.has(other)
        == any done in products { not _rest.has(done) and @offers_of(done).has(other) }
    }

    others.extend(@offers_of(product))
  }

  others.keys().filter(other => other != at).sorted()
}
