// Defines what it means for some offers to match others, for proofs. None of this runs.
//
// src/ways.stet lists a purchase unit by unit, as the pricer does. A receipt lists it set by set
// and in any order, so that one set can be bought another way without disturbing the rest.

import ./deals { Mix }
import ./plan { OfferIndex, Plan }
import ./ways { Bought, Unit, Use, charge, is_allowed }

// One set, or one unit outside any set.
pub spec data Item { use: Use, units: List<Unit> }
pub spec data Receipt { items: List<Item> }

// Whatever a customer can buy with the first offers, they can buy with the second for no more.
pub spec fn are_matched(
  plan: Plan,
  offered: fn(OfferIndex) -> Bool,
  kept: fn(OfferIndex) -> Bool,
) -> Bool {
  every receipt: Receipt {
    if is_valid(plan, offered, receipt.items) {
      can_buy(plan, kept, units_on(receipt.items), total_of(receipt.items))
    }
  }
}

// Some receipt has just these units, for at most so many centavos.
pub spec fn can_buy(plan: Plan, may_use: fn(OfferIndex) -> Bool, units: [Unit], most: Int) -> Bool {
  opaque
  any receipt: Receipt {
    is_valid(plan, may_use, receipt.items)
      and is_permutation(units_on(receipt.items), units)
      and total_of(receipt.items) <= most
  }
}

pub spec fn is_valid(plan: Plan, may_use: fn(OfferIndex) -> Bool, items: [Item]) -> Bool {
  every item in items { is_item(plan, may_use, item) }
}

pub spec fn is_item(plan: Plan, may_use: fn(OfferIndex) -> Bool, item: Item) -> Bool {
  item.units.size == (if item.use is :in_set(offer, _) { offer.mix.size } else { 1 })
    and every unit in item.units {
      is_stocked(plan, unit) and is_allowed(plan, Bought { unit, use: item.use }, may_use)
    }
}

pub spec fn is_stocked(plan: Plan, unit: Unit) -> Bool {
  plan.shelf.get(unit.product) == unit.shelf
}

pub spec fn units_on(items: [Item]) -> [Unit] { items.flat_map(item => item.units) }
pub spec fn total_of(items: [Item]) -> Int { items.sum(item => price_of(item)) }

pub spec fn price_of(item: Item) -> Int {
  if item.use is :in_set(offer, _) { return set_price(offer.mix, item.units) }
  item.units.sum(unit => charge(Bought { unit, use: item.use }, 0))
}

pub spec fn set_price(mix: Mix, units: [Unit]) -> Int {
  match mix.charge {
    :pay_for(paid) => dearest_first(units).first_items(paid).sum(unit => unit.shelf.units)
    :bundle(price) => price.units
  }
}

pub spec fn dearest_first(units: [Unit]) -> [Unit] {
  claim is_permutation(result, units) and result.size == units.size
  claim every j in 0..result.size {
    every i in 0..j { result[i].shelf >= result[j].shelf }
  }

  last = units.last() else return []
  sorted = dearest_first(units[..units.size - 1])
  at = sorted.find_where(unit => unit.shelf < last.shelf) else sorted.size
  sorted[..at] + [last] + sorted[at..]
}
