// Proves that the shortlists lose nothing. If the rivals can match every set of shortlisted
// products, they can match every set, since each other unit can be swapped in for one that replaces
// it.

part of candidates

pub spec fn has_product(candidates: [Candidate], product: Product) -> Bool {
  any candidate in candidates { candidate.product == product }
}

pub spec fn are_accurate(
  plan: Plan,
  mix: Mix,
  is_rival: fn(OfferIndex) -> Bool,
  candidates: [Candidate],
) -> Bool {
  every candidate in candidates { is_accurate(plan, mix, is_rival, candidate) }
}

spec fn is_accurate(
  plan: Plan,
  mix: Mix,
  is_rival: fn(OfferIndex) -> Bool,
  candidate: Candidate,
) -> Bool {
  is_stocked(plan, candidate.unit())
    and is_lowest_alone(plan, candidate.unit(), is_rival, candidate.alone)
    and every at, offer in plan.offers {
      candidate.rival_mixes.has(at)
        == (offer.products.has(candidate.product)
          and offer.deal is :mix(rival)
          and rival.size <= mix.size
          and is_rival(at))
    }
}

spec fn Candidate.unit(self) -> Unit { Unit { product: @product, shelf: @shelf } }

pub spec fn has_cutoffs(mix: Mix, candidates: [Candidate], prices: [Price]) -> Bool {
  every candidate in candidates {
    match mix.charge {
      :pay_for(_) => prices.has(candidate.shelf)
      :bundle(_) => prices.size == 1 and candidate.shelf <= prices[0]
    }
  }
}

spec fn rise(one: Candidate, other: Candidate, cutoff: Price) -> Int {
  max(one.shelf.units, cutoff.units) - max(other.shelf.units, cutoff.units)
}

spec fn replaces(one: Candidate, other: Candidate, cutoff: Price) -> Bool {
  one.alone.units - other.alone.units >= rise(one, other, cutoff)
    and if one.rival_mixes.size > 0 {
      min(one.shelf.units - other.shelf.units, 0) >= rise(one, other, cutoff)
        and every rival in one.rival_mixes { other.rival_mixes.has(rival) }
    }
}

pub spec fn is_replaced(
  candidate: Candidate,
  among: [Candidate],
  listed: [Product],
  cutoff: Price,
) -> Bool {
  any better in among {
    listed.has(better.product) and replaces(better, candidate, cutoff)
  }
}

// The rivals can sell these units for at most their weight and this much more.
pub spec fn is_within(
  plan: Plan,
  is_rival: fn(OfferIndex) -> Bool,
  units: [Unit],
  cutoff: Price,
  score: Int,
) -> Bool {
  can_buy(plan, is_rival, units, weight_of(units, cutoff) + score)
}

pub spec fn are_from(plan: Plan, units: [Unit], products: [Product]) -> Bool {
  every unit in units { is_stocked(plan, unit) and products.has(unit.product) }
}

pub spec fn is_set_of(plan: Plan, mix: Mix, candidates: [Candidate], set: [Unit]) -> Bool {
  set.size == mix.size and every unit in set {
    is_stocked(plan, unit) and has_product(candidates, unit.product)
  }
}

pub proof fn every_set_has_a_cutoff(
  plan: Plan,
  mix: Mix,
  is_rival: fn(OfferIndex) -> Bool,
  candidates: [Candidate],
  prices: [Price],
  set: [Unit],
) {
  require are_accurate(plan, mix, is_rival, candidates),
    has_cutoffs(mix, candidates, prices),
    is_set_of(plan, mix, candidates, set)
  claim any cutoff in prices {
    set_price(mix, set) == weight_of(set, cutoff) - allowance_of(mix, cutoff)
  }

  if mix.charge is :pay_for(_) {
    some_cutoff_is_exact(mix, set)
  } else {
    weight_bounds(set, prices[0])
  }
}

pub proof fn shortlists_are_enough(
  plan: Plan,
  mix: Mix,
  is_rival: fn(OfferIndex) -> Bool,
  candidates: [Candidate],
  listed: [Product],
  cutoff: Price,
  score: Int,
) {
  require are_accurate(plan, mix, is_rival, candidates)
  require every candidate in candidates { is_replaced(candidate, candidates, listed, cutoff) }
  require every set: List<Unit> {
    if set.size == mix.size and are_from(plan, set, listed) {
      is_within(plan, is_rival, set, cutoff, score)
    }
  }

  claim every set: List<Unit> {
    if is_set_of(plan, mix, candidates, set) { is_within(plan, is_rival, set, cutoff, score) }
  }

  prove every set: List<Unit> {
    if is_set_of(plan, mix, candidates, set) { is_within(plan, is_rival, set, cutoff, score) }
  } by {
    swap_in_from(plan, mix, is_rival, candidates, listed, cutoff, score, set, 0)
  }
}

// The units before `at` are all shortlisted.
proof fn swap_in_from(
  plan: Plan,
  mix: Mix,
  is_rival: fn(OfferIndex) -> Bool,
  candidates: [Candidate],
  listed: [Product],
  cutoff: Price,
  score: Int,
  set: [Unit],
  at: Int,
) {
  require are_accurate(plan, mix, is_rival, candidates)
  require every candidate in candidates { is_replaced(candidate, candidates, listed, cutoff) }
  require every units: List<Unit> {
    if units.size == mix.size and are_from(plan, units, listed) {
      is_within(plan, is_rival, units, cutoff, score)
    }
  }

  require is_set_of(plan, mix, candidates, set),
    0 <= at <= set.size,
    every done in 0..at { listed.has(set[done].product) }
  claim is_within(plan, is_rival, set, cutoff, score)
  decreases set.size - at

  if at < set.size {
    prove has_product(candidates, set[at].product)
    prove every candidate in candidates {
      every better in candidates {
        if candidate.product == set[at].product
            and listed.has(better.product)
            and replaces(better, candidate, cutoff) {
          is_within(plan, is_rival, set, cutoff, score)
        }
      }
    } by {
      swapped = set.with_item_at(at, better.unit())
      swap_in_from(plan, mix, is_rival, candidates, listed, cutoff, score, swapped, at + 1)
      sum_with(set, at, better.unit(), unit => max(unit.shelf.units, cutoff.units))
      swap_unit(
        plan,
        mix,
        is_rival,
        better,
        candidate,
        cutoff,
        swapped,
        at,
        weight_of(swapped, cutoff) + score,
      )
      prove swapped.with_item_at(at, candidate.unit()) == set
    }
  }
}

proof fn swap_unit(
  plan: Plan,
  mix: Mix,
  is_rival: fn(OfferIndex) -> Bool,
  better: Candidate,
  other: Candidate,
  cutoff: Price,
  set: [Unit],
  at: Int,
  most: Int,
) {
  require is_accurate(plan, mix, is_rival, better),
    is_accurate(plan, mix, is_rival, other),
    replaces(better, other, cutoff)
  require set.size == mix.size,
    0 <= at < set.size,
    set[at] == better.unit(),
    can_buy(plan, is_rival, set, most)
  claim can_buy(
    plan,
    is_rival,
    set.with_item_at(at, other.unit()),
    most - rise(better, other, cutoff),
  )

  goal = set.with_item_at(at, other.unit())
  prove every receipt: Receipt {
    if is_valid(plan, is_rival, receipt.items)
        and is_permutation(units_on(receipt.items), set)
        and total_of(receipt.items) <= most {
      can_buy(plan, is_rival, goal, most - rise(better, other, cutoff))
    }
  } by {
    items = receipt.items
    prove units_on(items).has(better.unit())
    prove any item in items { item.units.has(better.unit()) }
    prove every line, item in items {
      every place, unit in item.units {
        if unit == better.unit() {
          can_buy(plan, is_rival, goal, most - rise(better, other, cutoff))
        }
      }
    } by {
      rest = items.without(line)
      take_out(items, line)
      permutation_size(units_on(items), set)
      swap_in_item(plan, mix, is_rival, better, other, cutoff, item, place)
      buy_items(plan, is_rival, rest, units_on(rest), total_of(rest))
      changed = item.units.with_item_at(place, other.unit())
      buy_both(
        plan,
        is_rival,
        units_on(rest),
        total_of(rest),
        changed,
        price_of(item) - rise(better, other, cutoff),
      )
      permutation_transitive(units_on(rest) + item.units, units_on(items), set)
      swap_in_both(units_on(rest), item.units, place, set, at, other.unit())
      buy_again(
        plan,
        is_rival,
        units_on(rest) + changed,
        total_of(items) - rise(better, other, cutoff),
        goal,
        most - rise(better, other, cutoff),
      )
    }
  }
}

proof fn take_out(items: [Item], line: Int) {
  require 0 <= line < items.size
  claim is_permutation(units_on(items.without(line)) + items[line].units, units_on(items))
  claim units_on(items.without(line)).size + items[line].units.size == units_on(items).size
  claim total_of(items.without(line)) + price_of(items[line]) == total_of(items)

  prove items == items[..line] + [items[line]] + items[line + 1..]
}

proof fn swap_in_both(rest: [Unit], part: [Unit], place: Int, whole: [Unit], at: Int, unit: Unit) {
  require is_permutation(rest + part, whole),
    0 <= place < part.size,
    0 <= at < whole.size,
    part[place] == whole[at]
  claim is_permutation(rest + part.with_item_at(place, unit), whole.with_item_at(at, unit))
}

proof fn swap_in_item(
  plan: Plan,
  mix: Mix,
  is_rival: fn(OfferIndex) -> Bool,
  better: Candidate,
  other: Candidate,
  cutoff: Price,
  item: Item,
  place: Int,
) {
  require is_accurate(plan, mix, is_rival, better),
    is_accurate(plan, mix, is_rival, other),
    replaces(better, other, cutoff)
  require is_item(plan, is_rival, item),
    item.units.size <= mix.size,
    0 <= place < item.units.size,
    item.units[place] == better.unit()
  claim can_buy(
    plan,
    is_rival,
    item.units.with_item_at(place, other.unit()),
    price_of(item) - rise(better, other, cutoff),
  )

  units = item.units.with_item_at(place, other.unit())
  most = price_of(item) - rise(better, other, cutoff)
  if item.use is :in_set(offer, _) {
    prove better.rival_mixes.has(offer.at) and other.rival_mixes.has(offer.at)
    buy_item(plan, is_rival, Item { use: item.use, units })
    one_unit_changes_little(offer.mix, item.units, place, other.unit())
    buy_again(plan, is_rival, units, set_price(offer.mix, units), units, most)
  } else {
    prove item.units == [better.unit()] and units == [other.unit()]
    prove is_alone(plan, Bought { unit: better.unit(), use: item.use }, is_rival)
      and price_of(item) >= better.alone.units
    prove every use: Use {
      if is_alone(plan, Bought { unit: other.unit(), use }, is_rival)
          and charge(Bought { unit: other.unit(), use }, 0) == other.alone.units {
        can_buy(plan, is_rival, units, most)
      }
    } by {
      buy_item(plan, is_rival, Item { use, units })
      buy_again(plan, is_rival, units, other.alone.units, units, most)
    }
  }
}
