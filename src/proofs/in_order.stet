// Proves that an offer does best by filling one set at a time, from its dearest units down. This is
// why the pricer only has to decide which offer each unit goes to.

import ../deals { Mix, Price }
import ../ways { Bought, MixOffer, charge, cost, has_whole_sets, is_dearest_first, users }

pub spec fn is_in(bought: Bought, offer: MixOffer) -> Bool {
  bought.use is :in_set(its, _) and its == offer
}

pub spec fn units_in(way: [Bought], offer: MixOffer) -> Int {
  way.count(bought => is_in(bought, offer))
}

// What the way would cost if these offers ignored its set numbers, and filled their sets in order.
pub spec fn cost_in_order(way: [Bought], offers: [MixOffer]) -> Int {
  last = way.last() else return 0
  dearer = way[..way.size - 1]
  place = if last.use is :in_set(offer, _) and offers.has(offer) {
    units_in(dearer, offer) % offer.mix.size
  } else {
    users(dearer, last.use)
  }

  cost_in_order(dearer, offers) + charge(last, place)
}

pub proof fn in_order_is_no_dearer(way: [Bought], offers: [MixOffer]) {
  require is_dearest_first(way), has_whole_sets(way)
  claim cost_in_order(way, offers) <= cost(way)
  decreases offers.size

  if offers.last() is some(offer) {
    others = offers[..offers.size - 1]
    in_order_is_no_dearer(way, others)
    if not others.has(offer) { saving_covers_surplus(way, others, offer, 0) }
  }
}

pub proof fn whole_sets_leave_none_over(way: [Bought], offer: MixOffer) {
  require has_whole_sets(way)
  claim units_in(way, offer) % offer.mix.size == 0

  none_over_below(way, offer, set_numbers)
}

// Both kinds of deal charge an amount for each of a set's first few units, and nothing for the
// rest.
spec fn paid_places(mix: Mix) -> Int {
  claim 1 <= result < mix.size

  if mix.charge is :pay_for(paid) { paid } else { 1 }
}

spec fn amount(mix: Mix, shelf: Price) -> Int {
  claim result >= 0

  if mix.charge is :bundle(price) { price.units } else { shelf.units }
}

// How many of so many units are charged, if the sets are filled in order.
spec fn paid_in_order(mix: Mix, units: Int) -> Int {
  (units / mix.size) * paid_places(mix) + min(units % mix.size, paid_places(mix))
}

const set_numbers = (1 << 56) + 1

spec fn is_below(bought: Bought, offer: MixOffer, limit: Int) -> Bool {
  bought.use is :in_set(its, number) and its == offer and number < limit
}

// How many units are in the sets that are numbered below the limit, and how many of them are
// charged.
spec fn units_below(way: [Bought], offer: MixOffer, limit: Int) -> Int {
  way.count(bought => is_below(bought, offer, limit))
}

spec fn paid_below(way: [Bought], offer: MixOffer, limit: Int) -> Int {
  claim result >= 0

  last = way.last() else return 0
  dearer = way[..way.size - 1]
  paid_below(dearer, offer, limit)
    + Int(is_below(last, offer, limit) and users(dearer, last.use) < paid_places(offer.mix))
}

spec fn has_no_overfull_set(way: [Bought], offer: MixOffer) -> Bool {
  every number: Size { users(way, :in_set(offer, number)) <= offer.mix.size }
}

// So far, the way has charged for this many more units than filling the sets in order would have.
spec fn surplus(way: [Bought], offer: MixOffer) -> Int {
  paid_below(way, offer, set_numbers) - paid_in_order(offer.mix, units_in(way, offer))
}

// The heart of it. The surplus is never negative, and each unit of it was charged at no less than
// the latest amount, so it pays for any later unit that only the ordered sets charge for.
proof fn saving_covers_surplus(way: [Bought], others: [MixOffer], offer: MixOffer, floor: Int) {
  require is_dearest_first(way), has_no_overfull_set(way, offer), not others.has(offer)
  require floor >= 0, every bought in way { amount(offer.mix, bought.unit.shelf) >= floor }
  claim cost_in_order(way, others) - cost_in_order(way, others + [offer])
    >= surplus(way, offer) * floor
  decreases way.size

  if way.last() is some(last) {
    dearer = way[..way.size - 1]
    latest = amount(offer.mix, last.unit.shelf)
    if is_in(last, offer) {
      saving_covers_surplus(dearer, others, offer, latest)
      one_more_unit(offer.mix, units_in(dearer, offer))
      change = Int(users(dearer, last.use) < paid_places(offer.mix))
        - Int(units_in(dearer, offer) % offer.mix.size < paid_places(offer.mix))

      // The surplus and the saving move together, by this unit's amount.
      prove surplus(way, offer) == surplus(dearer, offer) + change
      prove cost_in_order(way, others) - cost_in_order(way, others + [offer])
        == cost_in_order(dearer, others) - cost_in_order(dearer, others + [offer]) + change * latest
      surplus_below(way, offer, set_numbers)
      all_are_below(way, offer)
      prove surplus(way, offer) >= 0
    } else {
      saving_covers_surplus(dearer, others, offer, floor)
    }
  }
}

proof fn one_more_unit(mix: Mix, units: Int) {
  require units >= 0
  claim paid_in_order(mix, units + 1)
    == paid_in_order(mix, units) + Int(units % mix.size < paid_places(mix))
}

pub proof fn count_up(units: Int, size: Int) {
  require units >= 0, size >= 2
  claim if units % size + 1 == size {
    (units + 1) % size == 0 and (units + 1) / size == units / size + 1
  } else {
    (units + 1) % size == units % size + 1 and (units + 1) / size == units / size
  }
}

proof fn one_more_set(mix: Mix, units: Int, more: Int) {
  require units >= 0, 0 <= more <= mix.size
  claim paid_in_order(mix, units + more) <= paid_in_order(mix, units) + min(more, paid_places(mix))
}

proof fn all_are_below(way: [Bought], offer: MixOffer) {
  claim units_below(way, offer, set_numbers) == units_in(way, offer)
}

proof fn next_number(way: [Bought], offer: MixOffer, number: Size) {
  claim units_below(way, offer, number + 1)
    == units_below(way, offer, number) + users(way, :in_set(offer, number))
  claim paid_below(way, offer, number + 1)
    == paid_below(way, offer, number)
      + min(users(way, :in_set(offer, number)), paid_places(offer.mix))
  decreases way.size

  if way.size > 0 { next_number(way[..way.size - 1], offer, number) }
}

proof fn surplus_below(way: [Bought], offer: MixOffer, limit: Int) {
  require has_no_overfull_set(way, offer), 0 <= limit <= set_numbers
  claim paid_below(way, offer, limit) >= paid_in_order(offer.mix, units_below(way, offer, limit))
  decreases limit

  if limit > 0 {
    surplus_below(way, offer, limit - 1)
    next_number(way, offer, limit - 1)
    one_more_set(
      offer.mix,
      units_below(way, offer, limit - 1),
      users(way, :in_set(offer, limit - 1)),
    )
  }
}

proof fn none_over_below(way: [Bought], offer: MixOffer, limit: Int) {
  require every number: Size {
    users(way, :in_set(offer, number)) == 0 or users(way, :in_set(offer, number)) == offer.mix.size
  }

  require 0 <= limit <= set_numbers
  claim units_below(way, offer, limit) % offer.mix.size == 0
  decreases limit

  if limit > 0 {
    none_over_below(way, offer, limit - 1)
    next_number(way, offer, limit - 1)
  }
}
