// Proves that no receipt for a set that's all of one product is below the total that was found.

part of simple_sets

spec fn are_all(units: [Unit], product: Product) -> Bool {
  every unit in units { unit.product == product }
}

// Whatever these offers sell of the product in one go, one of the packs sells for no more.
spec fn has_every_pack(
  plan: Plan,
  may_use: fn(OfferIndex) -> Bool,
  product: Product,
  choices: [Pack],
) -> Bool {
  every item: Item {
    if is_item(plan, may_use, item) and are_all(item.units, product) {
      any pack in choices {
        pack.units == item.units.size and pack.price.units <= price_of(item)
      }
    }
  }
}

// No pack would lower the total for one more unit than `totals` has.
spec fn is_next(totals: [Reais], choices: [Pack], next: Reais) -> Bool {
  every pack in choices {
    if 1 <= pack.units <= totals.size {
      next.units <= totals[totals.size - pack.units].units + pack.price.units
    }
  }
}

spec fn are_floors(totals: [Reais], choices: [Pack]) -> Bool {
  totals.size > 0 and totals[0] == 0.00 and every units in 1..totals.size {
    every pack in choices {
      if 1 <= pack.units <= units {
        totals[units].units <= totals[units - pack.units].units + pack.price.units
      }
    }
  }
}

proof fn price_of_plain_set(mix: Mix, units: [Unit], shelf: Price) {
  require units.size == mix.size, every unit in units { unit.shelf == shelf }
  claim set_price(mix, units) == match mix.charge {
    :pay_for(paid) => shelf.units * paid
    :bundle(price) => price.units
  }

  if mix.charge is :pay_for(_) { some_cutoff_is_exact(mix, units) }
}

proof fn no_receipt_is_lower(
  plan: Plan,
  may_use: fn(OfferIndex) -> Bool,
  product: Product,
  choices: [Pack],
  totals: [Reais],
  items: [Item],
) {
  require has_every_pack(plan, may_use, product, choices), are_floors(totals, choices)
  require is_valid(plan, may_use, items),
    are_all(units_on(items), product),
    units_on(items).size < totals.size
  claim totals[units_on(items).size].units <= total_of(items)
  decreases items.size

  if items.last() is some(last) {
    earlier = items[..items.size - 1]
    no_receipt_is_lower(plan, may_use, product, choices, totals, earlier)
  }
}

// `totals` stops one unit short of the set, and `lowest` is the next.
proof fn no_way_is_lower(
  plan: Plan,
  may_use: fn(OfferIndex) -> Bool,
  product: Product,
  choices: [Pack],
  totals: [Reais],
  lowest: Reais,
  set: [Unit],
) {
  require has_every_pack(plan, may_use, product, choices),
    are_floors(totals, choices),
    is_next(totals, choices, lowest)
  require set.size == totals.size, are_all(set, product)
  claim every most: Int {
    if can_buy(plan, may_use, set, most) { lowest.units <= most }
  }

  prove every receipt: Receipt {
    if is_valid(plan, may_use, receipt.items) and is_permutation(units_on(receipt.items), set) {
      lowest.units <= total_of(receipt.items)
    }
  } by {
    no_receipt_is_lower(plan, may_use, product, choices, totals + [lowest], receipt.items)
  }
}
