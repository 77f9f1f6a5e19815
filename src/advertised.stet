// The price that customers are promised: the lowest total that the offers allow, with each unit in
// one offer at most. This knows nothing of groups or files.

import ./checkout { Basket, Line }
import ./deals { Mix, Product, Reais }
import ./plan { OfferIndex, Plan }

pub fn price(plan: Plan, basket: Basket) -> Reais {
  lowest_total(plan, basket.lines, at => plan.offers[at].runs_on(basket.day))
}

// What one unit costs outside any set.
pub fn price_alone(plan: Plan, product: Product, may_use: fn(OfferIndex) -> Bool) -> Reais {
  shelf = plan.price_of(product)
  var lowest: Reais = shelf
  for at in plan.offers_of(product) {
    if plan.offers[at].deal is :discount(discount) and may_use(at) {
      lowest = min(lowest, discount.unit_price(shelf))
    }
  }

  lowest
}

// How many units are in the unfinished set of each mix-and-match offer.
type Filled = List<Int>

// An offer does best by making sets from its dearest units down. So this takes the units in that
// order, and keeps the lowest total so far for each way that sets can be left unfinished.
pub fn lowest_total(plan: Plan, lines: [Line], may_use: fn(OfferIndex) -> Bool) -> Reais {
  mixes = mixes_for(plan, lines, may_use)
  none_filled: Filled = List.filled(mixes.size, 0)
  var totals = Map<Filled, Reais>(), units_left = lines.sum(line => Int(line.count))
  totals[none_filled] = 0.00

  for line in lines.sorted_by(line => -line.shelf.units) {
    alone = price_alone(plan, line.product, may_use)
    for _ in 0..line.count {
      units_left -= 1
      var next = Map<Filled, Reais>()
      for filled, total in totals {
        if units_missing(mixes, filled) <= units_left {
          keep_lower(edit next, filled, total + alone)
        }

        for slot, (at, mix) in mixes {
          if not plan.offers_of(line.product).has(at) { continue }
          var joined = copy filled
          joined[slot] = (filled[slot] + 1) % mix.size
          if units_missing(mixes, joined) > units_left { continue }
          keep_lower(edit next, joined, total + mix.share(filled[slot], line.shelf))
        }
      }

      totals = next
    }
  }

  totals.get(none_filled) else panic("a basket can always be bought without any sets")
}

fn mixes_for(
  plan: Plan,
  lines: [Line],
  may_use: fn(OfferIndex) -> Bool,
) -> List<(OfferIndex, Mix)> {
  var mixes = List<(OfferIndex, Mix)>()
  for line in lines {
    for at in plan.offers_of(line.product) {
      if plan.offers[at].deal is :mix(mix) and may_use(at) { mixes.push_unique((at, mix)) }
    }
  }

  mixes
}

fn units_missing(mixes: [(OfferIndex, Mix)], filled: [Int]) -> Int {
  var missing = 0
  for slot, (_, mix) in mixes {
    if filled[slot] > 0 { missing += mix.size - filled[slot] }
  }

  missing
}

fn keep_lower(edit totals: Map<Filled, Reais>, take filled: Filled, total: Reais) {
  edit lowest = totals.get_or_insert(filled, total)
  lowest = min(lowest, total)
}
