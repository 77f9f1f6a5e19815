// Finds the conflicts that take no search to show, for a store that's too tangled to settle. They
// are between offers that no others can stand in for, so no choice of offers avoids them.

import time
import ./advantage { matches_every_set }
import ./advertised { runs }
import ./conflicts { Conflict, Sample }
import ./deals { Mix, Product }
import ./plan { OfferIndex, Plan }
import ./receipts { can_buy, set_price }
import ./settle { Needed }
import ./simple_sets { SimpleSet }
import ./ways { Unit }

// The set that makes each mix-and-match plainly needed.
type PlainSets = Map<OfferIndex, SimpleSet>

pub fn on(plan: Plan, date: time.Date) -> List<Conflict> {
  // No conflict could be avoided by dropping one of its mix-and-match offers.
  claim every conflict in result {
    is_irreplaceable(plan, date, conflict.first.offer)
      and is_irreplaceable(plan, date, conflict.second.offer)
  }

  var needed = List<Needed>(), sets: PlainSets = Map()
  for at, offer in plan.offers {
    invariant every wanted in needed { is_irreplaceable(plan, date, wanted.offer) }

    if not offer.runs_on(date) { continue }
    if offer.deal is :mix(mix) { sets[at] = plain_set(plan, date, at, mix) else continue }
    needed.push(Needed { offer: at, products: settle.products_for(plan, date, at) })
  }

  settle.clashes(plan, needed).map(clash => Conflict {
    shared: clash.shared,
    first: sample(plan, date, sets, clash.first, clash.shared[0]),
    second: sample(plan, date, sets, clash.second, clash.shared[0]),
  })
}

// The offer runs that day. If it's a mix-and-match, some set would cost more with all the others.
spec fn is_irreplaceable(plan: Plan, date: time.Date, offer: OfferIndex) -> Bool {
  runs(plan, offer, date)
    and if plan.offers[offer].deal is :mix(mix) {
      not matches_every_set(plan, offer, mix, at => is_rival(plan, date, offer, at))
    }
}

// A set, all of one product, that would cost more without the offer. The dearest goes first, since
// it's the likeliest to still need the offer once another product is mixed in.
fn plain_set(plan: Plan, date: time.Date, offer: OfferIndex, mix: Mix) -> SimpleSet? {
  claim if result is not none {
    not matches_every_set(plan, offer, mix, at => is_rival(plan, date, offer, at))
  }

  var products = plan.offers[offer].products.keys()
  products.sort_by_int(product => -plan.price_of(product).units)
  for product in products {
    set = SimpleSet { mix, bulk: product, last: product }
    if set_sample(plan, date, offer, set) is not none {
      spec units = List.filled(mix.size, Unit { product, shelf: plan.price_of(product) })
      prove set.is_plain(plan, units) and plan.offers[offer].products.has(product)
      return set
    }
  }

  none
}

// As in any conflict, a set that mixes in the shared product is preferred. Only two are tried,
// since an offer may have thousands of products and hundreds of conflicts.
fn sample(
  plan: Plan,
  date: time.Date,
  sets: PlainSets,
  offer: OfferIndex,
  shared: Product,
) -> Sample {
  claim result.offer == offer

  plain = sets.get(offer)
    else return conflicts.unit_sample(plan, offer, shared, at => plan.offers[at].runs_on(date))
  other = first_other(plan.offers[offer].products, shared) else shared
  for set in [
    SimpleSet { ..plain, bulk: other, last: shared },
    SimpleSet { ..plain, last: shared },
    plain,
  ] {
    if set_sample(plan, date, offer, set) is some(found) { return found }
  }

  panic("the plain set needs its offer")
}

// This makes no list of the products, which would be done for each conflict of each day.
fn first_other(products: Set<Product>, than: Product) -> Product? {
  for product in products {
    if product != than { return product }
  }

  none
}

// Returns none unless the set would cost more without its offer, even with all the day's others.
fn set_sample(plan: Plan, date: time.Date, offer: OfferIndex, set: SimpleSet) -> Sample? {
  claim if result is some(found) {
    found.offer == offer and every units: List<Unit> {
      if set.is_plain(plan, units) {
        not can_buy(plan, at => is_rival(plan, date, offer, at), units, set_price(set.mix, units))
      }
    }
  }

  advertised = set.price(plan)
  without_offer = set.lowest_total(plan, at => is_rival(plan, date, offer, at))
  if without_offer <= advertised { return none }
  Sample { offer, lines: set.lines(plan), advertised, without_offer }
}

fn is_rival(plan: Plan, date: time.Date, offer: OfferIndex, at: OfferIndex) -> Bool {
  claim result == (at != offer and runs(plan, at, date))

  at != offer and plan.offers.get(at) is some(other) and other.runs_on(date)
}
