// What's taken out of a plan when one offer gives way to another, and the plan that's left.

import time
import ./deals { Product }
import ./plan { Offer, OfferIndex, Plan }
import ./schedule { Dated }

// All that an offer loses to one winner on one day.
pub data Withdrawal { offer: OfferIndex, winner: OfferIndex, part: Part }

// A mix-and-match goes whole. A discount loses some products, by ascending barcode.
pub type Part = whole | products(List<Product>)

pub spec fn Part.covers(self, product: Product) -> Bool {
  match self {
    :whole => true
    :products(lost) => lost.has(product)
  }
}

// `left` has the plan's offers, each with all its products but those that are withdrawn from it.
pub spec fn is_left(left: Plan, plan: Plan, withdrawn: [Withdrawal]) -> Bool {
  has_same_terms(left, plan) and every at, offer in plan.offers {
    every product: Product {
      left.offers[at].products.has(product)
        == (offer.products.has(product) and not takes(withdrawn, at, product))
    }
  }
}

// The same, for the withdrawals of one day.
pub spec fn is_left_on(
  left: Plan,
  plan: Plan,
  withdrawn: [Dated<Withdrawal>],
  day: time.Date,
) -> Bool {
  has_same_terms(left, plan) and every at, offer in plan.offers {
    every product: Product {
      left.offers[at].products.has(product)
        == (offer.products.has(product) and not takes_on(withdrawn, day, at, product))
    }
  }
}

pub spec fn takes(withdrawn: [Withdrawal], at: OfferIndex, product: Product) -> Bool {
  any one in withdrawn { one.offer == at and one.part.covers(product) }
}

pub spec fn takes_on(
  withdrawn: [Dated<Withdrawal>],
  day: time.Date,
  at: OfferIndex,
  product: Product,
) -> Bool {
  any one in withdrawn {
    one.period.first <= day <= one.period.last
      and one.value.offer == at
      and one.value.part.covers(product)
  }
}

spec fn has_same_terms(left: Plan, plan: Plan) -> Bool {
  left.store == plan.store
    and left.shelf == plan.shelf
    and left.offers.size == plan.offers.size
    and every at, offer in plan.offers {
      left.offers[at].id == offer.id
        and left.offers[at].deal == offer.deal
        and left.offers[at].first == offer.first
        and left.offers[at].last == offer.last
    }
}

// The plan that's advertised on one day.
pub fn left_on(plan: Plan, withdrawn: [Dated<Withdrawal>], day: time.Date) -> Plan {
  claim is_left_on(result, plan, withdrawn, day)

  subtract(plan, withdrawn.filter(one => one.period.has(day)).map(one => one.value))
}

// Every offer keeps its position, even with no products, so an OfferIndex suits both plans.
pub fn subtract(plan: Plan, withdrawn: [Withdrawal]) -> Plan {
  claim is_left(result, plan, withdrawn)

  if withdrawn.is_empty() { return plan }

  by_offer = withdrawn.group_by(one => one.offer)
  var offers = copy plan.offers
  for at in 0..plan.offers.size {
    invariant every done in 0..at { is_rest(offers[done], plan.offers[done], done, withdrawn) }

    if by_offer.get(at) is some(own) {
      prove every one in own { withdrawn.has(one) and one.offer == at }
      prove every one in withdrawn {
        if one.offer == at { own.has(one) }
      }

      remove_lost(edit offers[at].products, own)
    }
  }

  Plan.new(plan.store, plan.shelf, offers)
}

spec fn is_rest(rest: Offer, offer: Offer, at: OfferIndex, withdrawn: [Withdrawal]) -> Bool {
  (rest.id, rest.deal, rest.first, rest.last) == (offer.id, offer.deal, offer.first, offer.last)
    and every product: Product {
      rest.products.has(product)
        == (offer.products.has(product) and not takes(withdrawn, at, product))
    }
}

fn remove_lost(edit products: Set<Product>, own: [Withdrawal]) {
  claim every product: Product {
    products.has(product)
      == ((old products).has(product) and every one in own { not one.part.covers(product) })
  }

  var lost = Set<Product>()
  for turn, one in own {
    invariant every product: Product {
      lost.has(product) == any done in 0..turn { own[done].part.covers(product) }
    }

    :products(listed) = one.part else {
      products = Set()
      return
    }

    lost.extend(listed)
  }

  products.retain(product => not lost.has(product))
}
