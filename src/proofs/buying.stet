// Lemmas about receipts: how to join them, how to make one from the pricer's answer, and that
// offers which match each of another's sets match it on every basket.

import ../plan { OfferIndex, Plan }
import ../receipts {
  Item, Receipt, are_matched, can_buy, is_item, is_stocked, is_valid, price_of, set_price, total_of,
  units_on,
}
import ../ways {
  Bought, MixOffer, Unit, Use, buys, charge, cost, has_whole_sets, is_allowed, is_dearest_first,
  is_lowest, users,
}
import ../deals { Reais }
import ./cutoffs { any_cutoff_is_enough, cutoff_of_sorted }

pub proof fn buy_items(
  plan: Plan,
  may_use: fn(OfferIndex) -> Bool,
  items: [Item],
  units: [Unit],
  most: Int,
) {
  require is_valid(plan, may_use, items),
    is_permutation(units_on(items), units),
    total_of(items) <= most
  claim can_buy(plan, may_use, units, most)

  receipt = Receipt { items }
  prove is_valid(plan, may_use, receipt.items)
    and is_permutation(units_on(receipt.items), units)
    and total_of(receipt.items) <= most
}

pub proof fn buy_nothing(plan: Plan, may_use: fn(OfferIndex) -> Bool) {
  claim can_buy(plan, may_use, [], 0)

  buy_items(plan, may_use, [], [], 0)
}

pub proof fn buy_item(plan: Plan, may_use: fn(OfferIndex) -> Bool, item: Item) {
  require is_item(plan, may_use, item)
  claim can_buy(plan, may_use, item.units, price_of(item))

  prove units_on([item]) == item.units

  buy_items(plan, may_use, [item], item.units, price_of(item))
}

// The units may come in any order, and paying more is no harder.
pub proof fn buy_again(
  plan: Plan,
  may_use: fn(OfferIndex) -> Bool,
  units: [Unit],
  price: Int,
  same: [Unit],
  most: Int,
) {
  require can_buy(plan, may_use, units, price), is_permutation(units, same), price <= most
  claim can_buy(plan, may_use, same, most)

  prove every receipt: Receipt {
    if is_valid(plan, may_use, receipt.items)
        and is_permutation(units_on(receipt.items), units)
        and total_of(receipt.items) <= price {
      can_buy(plan, may_use, same, most)
    }
  } by {
    permutation_transitive(units_on(receipt.items), units, same)
    buy_items(plan, may_use, receipt.items, same, most)
  }
}

pub proof fn buy_both(
  plan: Plan,
  may_use: fn(OfferIndex) -> Bool,
  these: [Unit],
  price: Int,
  those: [Unit],
  more: Int,
) {
  require can_buy(plan, may_use, these, price), can_buy(plan, may_use, those, more)
  claim can_buy(plan, may_use, these + those, price + more)

  prove every one: Receipt {
    every other: Receipt {
      if is_valid(plan, may_use, one.items)
          and is_permutation(units_on(one.items), these)
          and total_of(one.items) <= price
          and is_valid(plan, may_use, other.items)
          and is_permutation(units_on(other.items), those)
          and total_of(other.items) <= more {
        can_buy(plan, may_use, these + those, price + more)
      }
    }
  } by {
    prove units_on(one.items + other.items) == units_on(one.items) + units_on(other.items)
    buy_items(plan, may_use, one.items + other.items, these + those, price + more)
  }
}

// Replaces a receipt's items one at a time.
pub proof fn match_items(
  plan: Plan,
  offered: fn(OfferIndex) -> Bool,
  kept: fn(OfferIndex) -> Bool,
) {
  require every item: Item {
    if is_item(plan, offered, item) { can_buy(plan, kept, item.units, price_of(item)) }
  }

  claim are_matched(plan, offered, kept)

  prove every receipt: Receipt {
    if is_valid(plan, offered, receipt.items) {
      can_buy(plan, kept, units_on(receipt.items), total_of(receipt.items))
    }
  } by {
    buy_each(plan, kept, receipt.items)
  }
}

proof fn buy_each(plan: Plan, may_use: fn(OfferIndex) -> Bool, items: [Item]) {
  require every item in items { can_buy(plan, may_use, item.units, price_of(item)) }
  claim can_buy(plan, may_use, units_on(items), total_of(items))
  decreases items.size

  if items.last() is some(last) {
    earlier = items[..items.size - 1]
    buy_each(plan, may_use, earlier)
    buy_both(plan, may_use, units_on(earlier), total_of(earlier), last.units, price_of(last))
    prove earlier + [last] == items
    prove units_on(items) == units_on(earlier) + last.units
  } else {
    buy_nothing(plan, may_use)
  }
}

pub proof fn buy_with_match(
  plan: Plan,
  offered: fn(OfferIndex) -> Bool,
  kept: fn(OfferIndex) -> Bool,
  units: [Unit],
  most: Int,
) {
  require are_matched(plan, offered, kept), can_buy(plan, offered, units, most)
  claim can_buy(plan, kept, units, most)

  prove every receipt: Receipt {
    if is_valid(plan, offered, receipt.items)
        and is_permutation(units_on(receipt.items), units)
        and total_of(receipt.items) <= most {
      can_buy(plan, kept, units, most)
    }
  } by {
    buy_again(plan, kept, units_on(receipt.items), total_of(receipt.items), units, most)
  }
}

pub proof fn match_in_turn(
  plan: Plan,
  first: fn(OfferIndex) -> Bool,
  second: fn(OfferIndex) -> Bool,
  third: fn(OfferIndex) -> Bool,
) {
  require are_matched(plan, first, second), are_matched(plan, second, third)
  claim are_matched(plan, first, third)

  prove every receipt: Receipt {
    if is_valid(plan, first, receipt.items) {
      can_buy(plan, third, units_on(receipt.items), total_of(receipt.items))
    }
  } by {
    buy_with_match(plan, second, third, units_on(receipt.items), total_of(receipt.items))
  }
}

// Having more offers never costs a customer anything.
pub proof fn more_offers_match(
  plan: Plan,
  fewer: fn(OfferIndex) -> Bool,
  more: fn(OfferIndex) -> Bool,
) {
  require every at, offer in plan.offers {
    if fewer(at) and not offer.products.is_empty() { more(at) }
  }

  claim are_matched(plan, fewer, more)

  prove every item: Item {
    if is_item(plan, fewer, item) { can_buy(plan, more, item.units, price_of(item)) }
  } by {
    buy_item(plan, more, item)
  }

  match_items(plan, fewer, more)
}

// The pricer's answer is the total of some receipt.
pub proof fn buy_at_lowest(
  plan: Plan,
  may_use: fn(OfferIndex) -> Bool,
  units: [Unit],
  total: Reais,
) {
  require is_lowest(plan, units, may_use, total), every unit in units { is_stocked(plan, unit) }
  require every j in 0..units.size {
    every i in 0..j { units[i].shelf >= units[j].shelf }
  }

  claim can_buy(plan, may_use, units, total.units)

  prove every way: List<Bought> {
    if buys(plan, units, may_use, way) and has_whole_sets(way) {
      can_buy(plan, may_use, units, cost(way))
    }
  } by {
    buy_way(plan, may_use, way)
    prove units_in(way) == units
  }
}

spec fn units_in(way: [Bought]) -> [Unit] { way.map(bought => bought.unit) }
spec fn with_use(way: [Bought], use: Use) -> [Bought] { way.filter(bought => bought.use == use) }
spec fn without_use(way: [Bought], use: Use) -> [Bought] { way.filter(bought => bought.use != use) }

proof fn buy_way(plan: Plan, may_use: fn(OfferIndex) -> Bool, way: [Bought]) {
  require is_dearest_first(way), has_whole_sets(way)
  require every bought in way {
    is_stocked(plan, bought.unit) and is_allowed(plan, bought, may_use)
  }

  claim can_buy(plan, may_use, units_in(way), cost(way))
  decreases way.size

  if way.last() is some(last) {
    if last.use is :in_set(offer, _) {
      set = with_use(way, last.use)
      rest = without_use(way, last.use)
      split_by_use(way, last.use)
      split_keeps_order(way, last.use)
      prove set.size == offer.mix.size and rest.size < way.size
      prove has_whole_sets(rest)
      buy_way(plan, may_use, rest)
      item = Item { use: last.use, units: units_in(set) }
      buy_item(plan, may_use, item)
      cost_of_set(set, last.use, offer)
      buy_both(plan, may_use, units_in(set), price_of(item), units_in(rest), cost(rest))
      buy_again(
        plan,
        may_use,
        units_in(set) + units_in(rest),
        price_of(item) + cost(rest),
        units_in(way),
        cost(way),
      )
    } else {
      dearer = way[..way.size - 1]
      prove every use: Use {
        if use != last.use { users(dearer, use) == users(way, use) }
      }

      buy_way(plan, may_use, dearer)
      item = Item { use: last.use, units: [last.unit] }
      buy_item(plan, may_use, item)
      buy_both(plan, may_use, units_in(dearer), cost(dearer), [last.unit], price_of(item))
      prove units_in(dearer) + [last.unit] == units_in(way)
    }
  } else {
    buy_nothing(plan, may_use)
    prove units_in(way) == []
  }
}

proof fn split_by_use(way: [Bought], use: Use) {
  claim cost(way) == cost(with_use(way, use)) + cost(without_use(way, use))
  claim with_use(way, use).size == users(way, use)
    and users(with_use(way, use), use) == users(way, use)
  claim every other: Use {
    if other != use { users(without_use(way, use), other) == users(way, other) }
  }

  claim is_permutation(
    units_in(with_use(way, use)) + units_in(without_use(way, use)),
    units_in(way),
  )
  decreases way.size

  if way.last() is some(last) {
    dearer = way[..way.size - 1]
    split_by_use(dearer, use)
    prove dearer + [last] == way
    if last.use == use {
      prove with_use(way, use) == with_use(dearer, use) + [last]
        and without_use(way, use) == without_use(dearer, use)
      prove with_use(way, use)[..with_use(dearer, use).size] == with_use(dearer, use)
    } else {
      prove with_use(way, use) == with_use(dearer, use)
        and without_use(way, use) == without_use(dearer, use) + [last]
      prove without_use(way, use)[..without_use(dearer, use).size] == without_use(dearer, use)
    }
  }
}

proof fn split_keeps_order(way: [Bought], use: Use) {
  require is_dearest_first(way)
  claim is_dearest_first(with_use(way, use)) and is_dearest_first(without_use(way, use))
}

proof fn cost_of_set(set: [Bought], use: Use, offer: MixOffer) {
  require use is :in_set(its, _) and its == offer, set.size == offer.mix.size, is_dearest_first(set)
  require every bought in set { bought.use == use }
  claim set_price(offer.mix, units_in(set)) <= cost(set)

  cost_of_part(set, use, offer)
  if offer.mix.charge is :pay_for(paid) {
    any_cutoff_is_enough(offer.mix, units_in(set), units_in(set)[paid].shelf)
    cutoff_of_sorted(units_in(set), paid)
  }
}

proof fn cost_of_part(set: [Bought], use: Use, offer: MixOffer) {
  require use is :in_set(its, _) and its == offer, every bought in set { bought.use == use }
  claim cost(set) == match offer.mix.charge {
    :pay_for(paid) => units_in(set)[..min(paid, set.size)].sum(unit => unit.shelf.units)
    :bundle(price) => if set.size == 0 { 0 } else { price.units }
  }

  decreases set.size

  if set.size > 0 {
    dearer = set[..set.size - 1]
    cost_of_part(dearer, use, offer)
  }
}
