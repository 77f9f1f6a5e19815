// Prices a set whose units are all of one product, but for the last, which may be of another.
//
// advertised.lowest_total gives the same answers, but its time multiplies with each mix-and-match
// on a product. That's bearable once the beaten ones have been dropped, and in a tangled store none
// has been. Here the time only adds up.

import ./advertised { price_alone }
import ./checkout { Line }
import ./deals { Mix, Price, Product, Reais }
import ./plan { OfferIndex, Plan }

pub data SimpleSet { mix: Mix, bulk: Product, last: Product }

pub fn SimpleSet.lines(self, plan: Plan) -> List<Line> {
  if @bulk == @last { return [plan.line(@bulk, @mix.size)] }
  [plan.line(@bulk, @mix.size - 1), plan.line(@last, 1)]
}

// What the set's own deal charges for it.
pub fn SimpleSet.price(self, plan: Plan) -> Reais {
  (bulk, last) = (plan.price_of(@bulk), plan.price_of(@last))
  match @mix.charge {
    :pay_for(paid) => max(bulk, last) + bulk * (paid - 1)
    :bundle(price) => price
  }
}

// The lowest total that these offers allow for the set's units.
pub fn SimpleSet.lowest_total(self, plan: Plan, may_use: fn(OfferIndex) -> Bool) -> Reais {
  of_bulk = packs(plan, @bulk, @bulk, may_use)
  var totals: List<Reais> = [0.00]
  for _ in 1..@mix.size { totals.push(with_one_more(totals, of_bulk)) }
  with_one_more(totals, packs(plan, @bulk, @last, may_use))
}

// Units that are sold together: one alone, or one set.
type Pack { units: Int, price: Reais }

// The ways to buy a unit of `last`: alone, or in a set that's filled up with `bulk`.
fn packs(plan: Plan, bulk: Product, last: Product, may_use: fn(OfferIndex) -> Bool) -> List<Pack> {
  var found: List<Pack> = [Pack { units: 1, price: price_alone(plan, last, may_use) }]
  for at in plan.offers_of(last) {
    if plan.offers[at].deal is :mix(mix) and may_use(at) and plan.offers[at].products.has(bulk) {
      found.push(Pack { units: mix.size, price: SimpleSet { mix, bulk, last }.price(plan) })
    }
  }

  found
}

// `totals` has the lowest total for each number of units so far. The next unit ends one of the
// packs.
fn with_one_more(totals: [Reais], choices: [Pack]) -> Reais {
  choices.filter_map(pack => pack.price + try totals.get(totals.size - pack.units)).min()
    else panic("a unit can always be bought alone")
}
