// Defines the advertised price, for proofs: the lowest total of any way to buy a basket's units
// with the offers. None of this runs but `units_of`.

import ./checkout { Line }
import ./deals { Deal, Discount, Mix, Price, Product, Reais }
import ./plan { OfferIndex, Plan }

pub data Unit { product: Product, shelf: Price }
pub data MixOffer { at: OfferIndex, mix: Mix }

// An offer's sets are told apart by their numbers, which may be any at all.
pub type Use = full_price | discounted(OfferIndex, Discount) | in_set(MixOffer, number: Size)

// A way to buy some units is a list of these, in the order of the units, which is dearest first.
pub data Bought { unit: Unit, use: Use }

// A basket's units, dearest first.
pub fn units_of(lines: [Line]) -> List<Unit> {
  claim every j in 0..result.size {
    every i in 0..j { result[i].shelf >= result[j].shelf }
  }

  claim every unit: Unit {
    result.count_of(unit) == lines.sum(line => units_like(line, unit))
  }

  claim every unit in result {
    any line in lines { line.product == unit.product }
  }

  var units = List<Unit>()
  sorted = lines.sorted_by(line => -line.shelf.units)
  for at, line in sorted {
    invariant every unit: Unit {
      units.count_of(unit) == sorted[..at].sum(line => units_like(line, unit))
    }

    units.grow_by(line.count, Unit { product: line.product, shelf: line.shelf })
  }

  units
}

pub spec fn units_like(line: Line, unit: Unit) -> Int {
  if line.product == unit.product and line.shelf == unit.shelf { line.count } else { 0 }
}

// Some way to buy the units costs this much, and none costs less.
pub spec fn is_lowest(
  plan: Plan,
  units: [Unit],
  may_use: fn(OfferIndex) -> Bool,
  total: Reais,
) -> Bool {
  (any way: List<Bought> {
    buys(plan, units, may_use, way) and has_whole_sets(way) and cost(way) == total.units
  })
    and every way: List<Bought> {
      if buys(plan, units, may_use, way) and has_whole_sets(way) { total.units <= cost(way) }
    }
}

// Each unit is in one offer at most, which names its product and may be used.
pub spec fn buys(
  plan: Plan,
  units: [Unit],
  may_use: fn(OfferIndex) -> Bool,
  way: [Bought],
) -> Bool {
  way.size == units.size and every at, bought in way {
    bought.unit == units[at] and is_allowed(plan, bought, may_use)
  }
}

pub spec fn is_allowed(plan: Plan, bought: Bought, may_use: fn(OfferIndex) -> Bool) -> Bool {
  match bought.use {
    :full_price => true
    :discounted(at, discount) =>
      offers(plan, at, :discount(discount), bought.unit.product) and may_use(at)
    :in_set(offer, _) =>
      offers(plan, offer.at, :mix(offer.mix), bought.unit.product) and may_use(offer.at)
  }
}

pub spec fn offers(plan: Plan, at: OfferIndex, deal: Deal, product: Product) -> Bool {
  plan.offers.get(at) is some(offer) and offer.deal == deal and offer.products.has(product)
}

pub spec fn is_dearest_first(way: [Bought]) -> Bool {
  every j in 0..way.size {
    every i in 0..j { way[i].unit.shelf >= way[j].unit.shelf }
  }
}

// Every set has just as many units as its offer says.
pub spec fn has_whole_sets(way: [Bought]) -> Bool {
  every bought in way {
    if bought.use is :in_set(offer, _) { users(way, bought.use) == offer.mix.size }
  }
}

pub spec fn users(way: [Bought], use: Use) -> Int { way.count(bought => bought.use == use) }

// The total in centavos.
pub spec fn cost(way: [Bought]) -> Int {
  last = way.last() else return 0
  dearer = way[..way.size - 1]
  cost(dearer) + charge(last, users(dearer, last.use))
}

// What one unit adds, if it's in a set after `place` dearer ones.
pub spec fn charge(bought: Bought, place: Int) -> Int {
  match bought.use {
    :full_price => bought.unit.shelf.units
    :discounted(_, discount) => discount.unit_price(bought.unit.shelf).units
    :in_set(offer, _) => match offer.mix.charge {
      :pay_for(paid) => if place < paid { bought.unit.shelf.units } else { 0 }
      :bundle(price) => if place == 0 { price.units } else { 0 }
    }
  }
}
