// Prices a set whose units are all of one product, but for the last, which may be of another.
//
// advertised.lowest_total gives the same answers, but its time multiplies with each mix-and-match
// on a product. That's bearable once the beaten ones have been dropped, and in a tangled store none
// has been. Here the time only adds up.

part proofs/simple_sets

import ./advertised { price_alone }
import ./checkout { Line }
import ./deals { Mix, Price, Product, Reais }
import ./plan { OfferIndex, Plan }
import ./proofs/cutoffs { some_cutoff_is_exact }
import ./receipts {
  Item, Receipt, can_buy, is_item, is_stocked, is_valid, price_of, set_price, total_of, units_on,
}
import ./ways { Unit }

pub data SimpleSet { mix: Mix, bulk: Product, last: Product }

// These units make up the set, and it's all of one product.
pub spec fn SimpleSet.is_plain(self, plan: Plan, units: [Unit]) -> Bool {
  @bulk == @last
    and units.size == @mix.size
    and every unit in units { unit.product == @bulk and is_stocked(plan, unit) }
}

pub fn SimpleSet.lines(self, plan: Plan) -> List<Line> {
  if @bulk == @last { return [plan.line(@bulk, @mix.size)] }
  [plan.line(@bulk, @mix.size - 1), plan.line(@last, 1)]
}

// What the set's own deal charges for it.
pub fn SimpleSet.price(self, plan: Plan) -> Reais {
  claim every units: List<Unit> {
    if @is_plain(plan, units) { set_price(@mix, units) == result.units }
  } by {
    price_of_plain_set(@mix, units, plan.price_of(@bulk))
  }

  (bulk, last) = (plan.price_of(@bulk), plan.price_of(@last))
  match @mix.charge {
    :pay_for(paid) => max(bulk, last) + bulk * (paid - 1)
    :bundle(price) => price
  }
}

// The lowest total that these offers allow for the set's units.
pub fn SimpleSet.lowest_total(self, plan: Plan, may_use: fn(OfferIndex) -> Bool) -> Reais {
  // If the set is all of one product, there's no cheaper way to buy it.
  claim every units: List<Unit> {
    every most: Int {
      if @is_plain(plan, units) and can_buy(plan, may_use, units, most) { result.units <= most }
    }
  }

  of_bulk = packs(plan, @bulk, @bulk, may_use)
  var totals: List<Reais> = [0.00]
  for count in 1..@mix.size {
    invariant totals.size == count and are_floors(totals, of_bulk)

    totals.push(with_one_more(totals, of_bulk))
  }

  lowest = with_one_more(totals, packs(plan, @bulk, @last, may_use))
  prove every units: List<Unit> {
    if @is_plain(plan, units) {
      every most: Int {
        if can_buy(plan, may_use, units, most) { lowest.units <= most }
      }
    }
  } by {
    no_way_is_lower(plan, may_use, @bulk, of_bulk, totals, lowest, units)
  }

  lowest
}

// Units that are sold together: one alone, or one set.
type Pack { units: Int, price: Reais }

// The ways to buy a unit of `last`: alone, or in a set that's filled up with `bulk`.
fn packs(plan: Plan, bulk: Product, last: Product, may_use: fn(OfferIndex) -> Bool) -> List<Pack> {
  claim if bulk == last { has_every_pack(plan, may_use, last, result) }

  var found: List<Pack> = [Pack { units: 1, price: price_alone(plan, last, may_use) }]
  named = plan.offers_of(last)
  for turn, at in named {
    invariant if bulk == last {
      every item: Item {
        if is_item(plan, may_use, item)
            and are_all(item.units, last)
            and (if item.use is :in_set(offer, _) { named[..turn].has(offer.at) }) {
          any pack in found {
            pack.units == item.units.size and pack.price.units <= price_of(item)
          }
        }
      }
    }

    if plan.offers[at].deal is :mix(mix) and may_use(at) and plan.offers[at].products.has(bulk) {
      found.push(Pack { units: mix.size, price: SimpleSet { mix, bulk, last }.price(plan) })
    }
  }

  found
}

// `totals` has the lowest total for each number of units so far. The next unit ends one of the
// packs.
fn with_one_more(totals: [Reais], choices: [Pack]) -> Reais {
  claim is_next(totals, choices, result)

  choices.filter_map(pack => pack.price + try totals.get(totals.size - pack.units)).min()
    else panic("a unit can always be bought alone")
}
