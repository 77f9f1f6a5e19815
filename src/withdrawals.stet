// What's taken out of a plan when one offer gives way to another, and the plan that's left.

import time
import ./deals { Product }
import ./plan { OfferIndex, Plan }
import ./schedule { Dated }

// All that an offer loses to one winner on one day.
pub data Withdrawal { offer: OfferIndex, winner: OfferIndex, part: Part }

// A mix-and-match goes whole. A discount loses some products, by ascending barcode.
pub type Part = whole | products(List<Product>)

// The plan that's advertised on one day.
pub fn left_on(plan: Plan, withdrawn: [Dated<Withdrawal>], day: time.Date) -> Plan {
  subtract(plan, withdrawn.filter(one => one.period.has(day)).map(one => one.value))
}

// Every offer keeps its position, even with no products, so an OfferIndex suits both plans.
pub fn subtract(plan: Plan, withdrawn: [Withdrawal]) -> Plan {
  if withdrawn.is_empty() { return plan }

  var offers = copy plan.offers
  for at, own in withdrawn.group_by(one => one.offer) {
    var lost = Set<Product>()
    for one in own {
      match one.part {
        :whole => offers[at].products = Set()
        :products(products) => lost.extend(products)
      }
    }

    offers[at].products.retain(product => not lost.has(product))
  }

  Plan.new(plan.store, plan.shelf, offers)
}
